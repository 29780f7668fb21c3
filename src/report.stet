// Turns a simulation's events into the lines that the user reads, and adds them up for a summary.
import unicode
import ./contention { Contention, PageUse, Use }
import ./messages { Body, NodeId, Page, Tick }
import ./script { Shape }
import ./simulation { Arrival, Event, Finish, Stuck }
import ./waits { Tally }

pub fn event_line(time: Tick, event: Event) -> Text {
  text = match event {
    :finished(finish) => describe_finish(finish)
    :moved(move) => {
      hold = if move.hold > 0 {
        ", which holds it for {move.hold.with_noun("tick", "ticks")}"
      } else {
        ""
      }

      "page {move.page} moves from node {move.from} to node {move.to}{hold}"
    }
    :down(id) => "node {id} goes down"
    :up(id) => "node {id} reboots from its saved state"
    :arrived(arrival) => describe_arrival(arrival)
  }

  "{"{time}".pad_start(6)}  {text}\n"
}

pub fn stuck_line(stuck: Stuck) -> Text {
  "Node {stuck.node} is stuck at line {stuck.line}, waiting on [{stuck.address}] = {stuck.value}.\n"
}

fn describe_finish(finish: Finish) -> Text {
  done = finish.completion
  verb: Str = match done.operation {
    :read(_) => if finish.must_wait { "waits on" } else { "reads" }
    :write(_, _) => "writes"
    :add(_, amount) => "adds {amount}, making"
    :try_lock(_) => if done.has_failed { "fails to lock" } else { "locks" }
  }

  var text = "node {finish.node} {verb} [{done.operation.address()}] = {done.value}"
  if finish.took > 0 { text += " after {finish.took.with_noun("tick", "ticks")}" }
  if not done.chase.is_empty() {
    text += ", chase {done.chase.size}: {joined([finish.node] + done.chase, " > ")}"
  }

  text
}

fn describe_arrival(arrival: Arrival) -> Text {
  message = arrival.message
  var text =
    "    {message.from} -> {message.to}, page {arrival.page}: {describe_body(message.body)}"
  text += ", guess {message.guess.node}@{message.guess.epoch}"
  if arrival.is_repeat { text += " (repeat)" }
  if arrival.is_lost { text += " (lost)" }
  text
}

fn describe_body(body: Body) -> Text {
  match body {
    :request(request) => "node {request.from} asks to {request.access.name}"
    :grant(page) => "grant, {page.queue.size()} queued"
    :accepted(_) => "grant accepted"
    :queued(_) => "already queued"
    :share(shared, _) => "copy of version {shared.version}"
    :invalidate(version) => "invalidate version {version}"
    :invalidated(version) => "version {version} invalidated"
    :hint => "hint"
  }
}

fn joined(numbers: [Int], separator: Str) -> Text { numbers.map(n => "{n}").join(separator) }

// The awaits and locks that have finished on one cell.
type CellWaits {
  count: Int = 0,
  reads: Int = 0,
  failed_locks: Int = 0,
  total_ticks: i128 = 0,  // Many nodes wait at once, so this can go far beyond the clock.
  longest: Tick = 0,
}

fn CellWaits.add(edit self, tally: Tally, ended_at: Tick) {
  took = ended_at - tally.started_at
  @count += 1
  @reads += tally.reads
  @failed_locks += tally.failed_locks
  @total_ticks += took
  @longest = max(@longest, took)
}

pub type Summary {
  shape: Shape,
  end: Tick = 0,  // when the last operation completed
  reads: Int = 0,
  writes: Int = 0,
  slowest_operation: Tick = 0,
  messages: Int = 0,
  repeats: Int = 0,
  losses: Int = 0,
  chases: Map<Int, Int> = Map(),  // how many operations had a chase of each length
  contention: Contention = Contention(),
  waits: Map<Int, CellWaits> = Map(),  // by address
}

pub fn Summary.new(shape: Shape) -> Summary { Summary { shape } }

pub fn Summary.add(edit self, time: Tick, event: Event) {
  match event {
    :finished(finish) => @add_finish(time, finish)
    :moved(move) => @contention.note_move(move.page, move.hold)
    :arrived(arrival) => {
      if arrival.is_repeat { @repeats += 1 } else { @messages += 1 }
      if arrival.is_lost { @losses += 1 }
    }
    :down(id) => @contention.note_down(id)
    :up(_) => {}
  }
}

fn Summary.add_finish(edit self, time: Tick, finish: Finish) {
  @end = time
  @slowest_operation = max(@slowest_operation, finish.took)
  @chases.increment(finish.completion.chase.size)
  address = finish.completion.operation.address()
  has_chased = not finish.completion.chase.is_empty()
  use = Use { node: finish.node, page: @shape.page_of(address), address, has_chased }
  match finish.completion.operation.access() {
    :read => {
      @reads += 1
      @contention.note_read(use)
    }
    :write => {
      @writes += 1
      @contention.note_write(use)
    }
  }

  if finish.ended_wait is some(tally) {
    @waits.get_or_insert(address, CellWaits {}).add(tally, time)
  }
}

// `pages` has each page that was used, as its last owner has it.
pub fn Summary.text(self, pages: Map<Int, Page>) -> Text {
  if pages.is_empty() { return "The script has no reads or writes.\n" }
  var sections: List<Text> = [@totals(), @chase_table(), @page_table(pages)]
  if not @waits.is_empty() { sections.push(@wait_table()) }
  sections.push(@contested_pages())
  sections.join("\n")
}

fn Summary.totals(self) -> Text {
  reads = @reads.with_noun("read", "reads")
  writes = @writes.with_noun("write", "writes")
  slowest = @slowest_operation.with_noun("tick", "ticks")
  messages = @messages.with_noun("message", "messages")
  "{reads} and {writes} by tick {@end}. The longest took {slowest}.\n"
    + "{messages}, {@repeats.with_commas()} repeated. Nodes that were down missed {@losses.with_commas()}.\n"
}

fn Summary.chase_table(self) -> Text {
  var rows: List<List<Text>> = [["chase", "operations"]]
  for length in @chases.keys().sorted() { rows.push(["{length}", "{@chases[length]}"]) }
  unicode.format_table(rows, [:right, :right])
}

fn Summary.page_table(self, pages: Map<Int, Page>) -> Text {
  var rows: List<List<Text>> = [["page", "owner", "moves", "longest hold", "values"]]
  for number in pages.keys().sorted() {
    page = pages[number]
    values = page.cells.entries().sorted().map(((address, value)) => "[{address}]={value}")
    hold = @contention.pages[number].longest_hold
    rows.push(["{number}", "{page.owner}", "{page.epoch}", "{hold}", values.join(" ")])
  }

  unicode.format_table(rows, [:right, :right, :right, :right])
}

fn Summary.wait_table(self) -> Text {
  var rows: List<List<Text>> = [
    ["cell", "waits", "reads", "failed locks", "total ticks", "longest"],
  ]
  for address in @waits.keys().sorted() {
    cell = @waits[address]
    numbers: List<i128> = [
      address,
      cell.count,
      cell.reads,
      cell.failed_locks,
      cell.total_ticks,
      cell.longest,
    ]
    rows.push(numbers.map(number => "{number}"))
  }

  unicode.format_table(rows, [:right, :right, :right, :right, :right, :right])
}

fn Summary.contested_pages(self) -> Text {
  text = @contention.pages.keys()
    .sorted()
    .map(number => describe_contest(number, @contention.pages[number]))
    .join("")
  if text.is_empty() { "No page is contested by unrelated writes.\n" } else { text }
}

// This is empty for a page that isn't contested.
fn describe_contest(number: Int, page: PageUse) -> Text {
  var costs = List<Text>()
  moves = page.unrelated_moves()
  if moves > 0 {
    costs.push("{moves.with_commas()} of {page.moves.with_noun("move", "moves")}")
  }

  copies = page.needless_copies()
  if copies > 0 {
    costs.push(copies.with_noun("needless copy", "needless copies"))
  }

  if costs.is_empty() { return "" }

  var text = "Page {number} is contested by unrelated writes, which caused {costs.join(" and ")}.\n"
  for id in page.written_by.keys().sorted() {
    text += "  node {id} wrote {describe_cells(page.written_by[id].keys())}\n"
  }

  for id in page.read_by.keys().sorted() {
    reads = page.read_by[id]
    if reads.needless_copies() > 0 {
      text += "  node {id} read {describe_cells(reads.addresses())}\n"
    }
  }

  text
}

fn describe_cells(addresses: [Int]) -> Text { "[{joined(addresses.sorted(), "] [")}]" }
