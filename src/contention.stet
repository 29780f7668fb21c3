// Finds the pages that are contested by unrelated writes, which is known as false sharing.
//
// A move is *unrelated* if it takes a page that has been written, and the new owner then
// overwrites no other node's value during its stay. With smaller pages, those writers wouldn't have
// taken anything from each other.
//
// A copy is *needless* if its node already knows each cell that it reads, until its next chase on
// that page. With smaller pages, it would still have had those cells.
import ./messages { NodeId }

// One completed read or write.
pub data Use {
  serial: Int,  // counts the run's operations from 1, as several can share a tick
  node: NodeId,
  address: Int,
  has_chased: Bool,
}

// What one node has read on a page.
pub type Reader {
  pub readonly last_reads: Map<Int, Int> = Map(),  // their serials, by address
  pub readonly needless_copies: Int = 0,  // The current copy counts until it turns out needed.
  is_copy_needless: Bool = false,
}

// What the writers and readers of one page have done.
pub type Contention {
  pub readonly moves: Int = 0,
  pub readonly unrelated_moves: Int = 0,  // The current stay counts until it turns out related.
  pub readonly written_by: Map<NodeId, Set<Int>> = Map(),
  pub readonly readers: Map<NodeId, Reader> = Map(),
  last_writes: Map<Int, Use> = Map(),  // by address
  is_stay_unrelated: Bool = false,
}

pub fn Contention.new() -> Contention { Contention {} }

pub fn Contention.needless_copies(self) -> Int {
  @readers.map((_, reader) => reader.needless_copies).sum()
}

pub fn Contention.note_move(edit self) {
  @moves += 1
  @is_stay_unrelated = not @last_writes.is_empty()
  if @is_stay_unrelated { @unrelated_moves += 1 }
}

pub fn Contention.note_write(edit self, write: Use) {
  // Later reads are of the page that this chase brought, so they can't show that a copy was needed.
  if write.has_chased and edit @readers.get(write.node) is some(reader) {
    reader.is_copy_needless = false
  }

  @written_by.get_or_insert(write.node, Set()).add(write.address)
  previous = @last_writes.put(write.address, write) else return
  if previous.node != write.node and @is_stay_unrelated {
    @is_stay_unrelated = false
    @unrelated_moves -= 1
  }
}

// The node has forgotten all operations up to the serial `down_after`.
pub fn Contention.note_read(edit self, reading: Use, down_after: Int) {
  edit reader = @readers.get_or_insert_by(reading.node, () => Reader {})
  if reading.has_chased {
    reader.is_copy_needless = true
    reader.needless_copies += 1
  }

  last_read = reader.last_reads.put(reading.address, reading.serial) else 0
  is_known = match @last_writes.get(reading.address) {
    some(write) if write.serial > last_read =>
      write.node == reading.node and write.serial > down_after
    else => last_read > down_after
  }

  if reader.is_copy_needless and not is_known {
    reader.is_copy_needless = false
    reader.needless_copies -= 1
  }
}
