// Finds the pages that are contested by unrelated writes, which is known as false sharing.
//
// A move is *unrelated* if it takes a page that has been written, and the new owner then
// overwrites no other node's value during its stay. With smaller pages, those writers wouldn't have
// taken anything from each other.
//
// A copy is *needless* if its node already knows each cell that it reads, until its next chase on
// that page. With smaller pages, it would still have had those cells.
import ./messages { NodeId, Tick }

// Numbers a run's reads, writes and outages from 1, as several can share a tick. 0 means never.
type Serial = Int

type Write { node: NodeId, serial: Serial }

// A node *knows* a cell if it has read or written it since it last went down, and since any other
// node last wrote it. Only the cell's last write can matter.
fn knows(id: NodeId, last_read: Serial, last_write: Write?, last_down: Serial) -> Bool {
  (own_write, others_write) = match last_write {
    some(write) if write.node == id => (write.serial, 0)
    some(write) => (0, write.serial)
    none => (0, 0)
  }

  last_use = max(last_read, own_write)
  last_use > last_down and last_use > others_write
}

// Counts the stays or the copies that were wasted. They come one after another, and the current one
// may yet turn out to be needed.
type Waste { earlier: Int = 0, is_current_wasted: Bool = false }

fn Waste.count(self) -> Int { @earlier + Int(@is_current_wasted) }
fn Waste.note_need(edit self) { @is_current_wasted = false }

fn Waste.begin_next(edit self, may_be_wasted: Bool) {
  self = Waste { earlier: @count(), is_current_wasted: may_be_wasted }
}

// What one node has read on a page.
pub type Reads {
  last_reads: Map<Int, Serial> = Map(),  // by address
  copies: Waste = Waste {},
}

pub fn Reads.addresses(self) -> List<Int> { @last_reads.keys() }
pub fn Reads.needless_copies(self) -> Int { @copies.count() }

// What has happened to one page in the whole run.
pub type PageUse {
  pub readonly moves: Int = 0,
  pub readonly longest_hold: Tick = 0,
  pub readonly written_by: Map<NodeId, Set<Int>> = Map(),
  pub readonly read_by: Map<NodeId, Reads> = Map(),
  last_writes: Map<Int, Write> = Map(),  // by address
  stays: Waste = Waste {},
}

pub fn PageUse.unrelated_moves(self) -> Int { @stays.count() }

pub fn PageUse.needless_copies(self) -> Int {
  @read_by.map((_, reads) => reads.needless_copies()).sum()
}

// One completed read or write.
pub data Use { node: NodeId, page: Int, address: Int, has_chased: Bool }

// Tell it of each move, outage, read and write, in the order that they happen.
pub type Contention {
  pub readonly pages: Map<Int, PageUse> = Map(),
  last_downs: Map<NodeId, Serial> = Map(),
  serial: Serial = 0,
}

pub fn Contention.new() -> Contention { Contention {} }

pub fn Contention.note_move(edit self, number: Int, hold: Tick) {
  edit page = @pages.get_or_insert_by(number, () => PageUse {})
  page.moves += 1
  page.longest_hold = max(page.longest_hold, hold)
  page.stays.begin_next(may_be_wasted: not page.last_writes.is_empty())
}

pub fn Contention.note_down(edit self, id: NodeId) {
  @serial += 1
  @last_downs[id] = @serial
}

pub fn Contention.note_write(edit self, write: Use) {
  @serial += 1
  edit page = @pages.get_or_insert_by(write.page, () => PageUse {})

  // Later reads are of the page that this chase brought, so they can't show that a copy was needed.
  if write.has_chased and edit page.read_by.get(write.node) is some(reads) {
    reads.copies.begin_next(may_be_wasted: false)
  }

  page.written_by.get_or_insert(write.node, Set()).add(write.address)
  previous = page.last_writes.put(write.address, Write { node: write.node, serial: @serial })
  if previous is some(overwritten) and overwritten.node != write.node { page.stays.note_need() }
}

pub fn Contention.note_read(edit self, reading: Use) {
  @serial += 1
  edit page = @pages.get_or_insert_by(reading.page, () => PageUse {})
  edit reads = page.read_by.get_or_insert_by(reading.node, () => Reads {})
  if reading.has_chased { reads.copies.begin_next(may_be_wasted: true) }

  last_read = reads.last_reads.put(reading.address, @serial) else 0
  last_down = @last_downs.get(reading.node) else 0
  if not knows(reading.node, last_read, page.last_writes.get(reading.address), last_down) {
    reads.copies.note_need()
  }
}
