import ./messages { Guess, Message, ReadCopy, Request }
import ./node { Completion }
import ./samples { random_cooperation, random_locking, random_run }
import ./script { Script }
import ./simulation { Move }

test "each kind of message has its own line" {
  request = Request { from: 3, access: :read, ticket: 8, attempt: 9 }
  var page = Page { owner: 2, readers: Frozen.of(Map.of_pairs([(4, 0), (5, 1)])) }
  page.queue.push(request)
  bodies: List<(Body, Str)> = [
    (:request(request), "node 3 asks to read"),
    (:request(Request { ..request, access: :write }), "node 3 asks to write"),
    (:grant(page), "grant, 1 queued"),
    (:accepted(5), "grant accepted"),
    (:queued(8), "already queued"),
    (:share(ReadCopy { version: 6, cells: :empty }, request), "copy of version 6"),
    (:invalidate(6), "invalidate version 6"),
    (:invalidated(6), "version 6 invalidated"),
    (:hint, "hint"),
  ]
  for (body, text) in bodies {
    message = Message { from: 1, to: 2, guess: Guess { node: 4, epoch: 5 }, body }
    for (is_repeat, is_lost, marks) in [
      (false, false, ""),
      (true, false, " (repeat)"),
      (false, true, " (lost)"),
      (true, true, " (repeat) (lost)"),
    ] {
      expect event_line(30, :arrived(Arrival { page: 7, message, is_repeat, is_lost }))
        == "    30      1 -> 2, page 7: {text}, guess 4@5{marks}\n"
    }
  }
}

test "a line shows a negative value, and a time of any width" {
  completion = Completion { operation: :write(3, -9), value: -9, chase: [] }
  expect event_line(1_234_567, :finished(Finish { node: 2, took: 1, completion }))
    == "1234567  node 2 writes [3] = -9 after 1 tick\n"
}

test "the total of a cell's waits can pass 64 bits" {
  var summary = Summary(Shape { nodes: 3, pages: 1, page_size: 1 })
  completion = Completion { operation: :read(0), value: 1, chase: [] }
  for id in 0..3 {
    ended_wait = Tally { started_at: 0, reads: 2 }
    summary.add(9_000_000_000_000_000_000, :finished(Finish {
      node: id,
      took: 0,
      completion,
      ended_wait,
    }))
  }

  expect summary.wait_table().lines()[1]
    == "   0      3      6             0  27000000000000000000  9000000000000000000"
}

// The rest of this file is a slow model of the summary. It searches the whole run for each number,
// where the real one keeps running totals.
data Write { index: Int, node: NodeId, address: Int, value: Int }
data Read { index: Int, node: NodeId, address: Int, has_chased: Bool }

data History {
  finishes: List<(Tick, Finish)> = [],
  arrivals: List<Arrival> = [],
  moves: List<(Int, Move)> = [],  // Like a write, each has its index among the events.
  writes: List<Write> = [],
  reads: List<Read> = [],
  chases: List<(Int, NodeId, Int)> = [],  // an index, a node and an address
  downs: List<(Int, NodeId)> = [],
}

fn History.add(edit self, index: Int, time: Tick, event: Event) {
  match event {
    :finished(finish) => {
      @finishes.push((time, finish))
      (operation, value) = (finish.completion.operation, finish.completion.value)
      (id, address, has_chased) = (finish.node, operation.address(), finish.completion.chase != [])
      if has_chased { @chases.push((index, id, address)) }
      if operation is :read(_) {
        @reads.push(Read { index, node: id, address, has_chased })
      } else {
        @writes.push(Write { index, node: id, address, value })
      }
    }
    :arrived(arrival) => @arrivals.push(arrival)
    :moved(move) => @moves.push((index, move))
    :down(id) => @downs.push((index, id))
    :up(_) => {}
  }
}

fn in_order(numbers: [Int]) -> List<Int> { Set.of(numbers).keys().sorted() }

fn History.totals(self) -> Text {
  reads = (@finishes.size - @writes.size).with_noun("read", "reads")
  writes = @writes.size.with_noun("write", "writes")
  end = @finishes.map(finish => finish.0).max() else 0
  longest = (@finishes.map(finish => finish.1.took).max() else 0).with_noun("tick", "ticks")
  sent = @arrivals.count(arrival => not arrival.is_repeat).with_noun("message", "messages")
  repeated = @arrivals.count(arrival => arrival.is_repeat).with_commas()
  lost = @arrivals.count(arrival => arrival.is_lost).with_commas()
  "{reads} and {writes} by tick {end}. The longest took {longest}.\n"
    + "{sent}, {repeated} repeated. Nodes that were down missed {lost}.\n"
}

fn History.chase_rows(self) -> Text {
  lengths = @finishes.map(finish => finish.1.completion.chase.size)
  in_order(lengths).map(length => "{length} {lengths.count(each => each == length)}\n").join("")
}

fn History.of_page(self, page: Int, shape: Shape) -> History {
  History {
    moves: @moves.filter(move => move.1.page == page),
    writes: @writes.filter(write => write.address / shape.page_size == page),
    reads: @reads.filter(reading => reading.address / shape.page_size == page),
    chases: @chases.filter(chase => chase.2 / shape.page_size == page),
    downs: @downs,
  }
}

fn History.page_row(self, page: Int, shape: Shape) -> Text {
  owner = @moves.last()?.1.to else page % shape.nodes
  var row = "{page} {owner} {@moves.size} {@moves.map(move => move.1.hold).max() else 0}"
  for address in in_order(@writes.map(write => write.address)) {
    if @writes.last_where(write => write.address == address) is some(latest) {
      row += " [{address}]={latest.value}"
    }
  }

  "{row}\n"
}

// simulation.tests checks each tally against the script.
fn History.wait_rows(self) -> Text {
  var waits = List<(Int, Tally, Tick)>(), rows = ""
  for (time, finish) in @finishes {
    tally = finish.ended_wait else continue
    waits.push((finish.completion.operation.address(), tally, time - tally.started_at))
  }

  for address in in_order(waits.map(wait => wait.0)) {
    here = waits.filter(wait => wait.0 == address)
    (reads, failed) = (here.sum(wait => wait.1.reads), here.sum(wait => wait.1.failed_locks))
    ticks = here.map(wait => wait.2)
    rows += "{address} {here.size} {reads} {failed} {ticks.sum()} {ticks.max() else 0}\n"
  }

  rows
}

fn History.overwrites_another(self, write: Write) -> Bool {
  @writes.last_where(each => each.index < write.index and each.address == write.address)
      is some(previous)
    and previous.node != write.node
}

// The move took the page from an earlier writer, and its stay overwrote no other node's value.
fn History.is_unrelated(self, start: Int) -> Bool {
  end = @moves.first_where(move => move.0 > start)?.0 else Int.max_value()
  @writes.any(write => write.index < start)
    and not @writes.any(write => start < write.index < end and @overwrites_another(write))
}

// The node has read or written the cell since it last went down, and since any other node last
// wrote it.
fn History.knows(self, reading: Read) -> Bool {
  Read { index: now, node: id, address, .. } = reading
  earlier = @reads
      .filter(each => each.node == id and each.address == address)
      .map(each => each.index)
    + @writes.filter(each => each.node == id and each.address == address).map(each => each.index)
  latest = earlier.filter(index => index < now).max() else return false
  not @downs.any(down => latest < down.0 < now and down.1 == id)
    and not @writes.any(
      write => latest < write.index < now and write.address == address and write.node != id
    )
}

// The read fetched a copy, and its node knew each cell that it read until its next chase.
fn History.is_needless(self, fetch: Read) -> Bool {
  if not fetch.has_chased { return false }
  end = @chases.first_where(chase => chase.0 > fetch.index and chase.1 == fetch.node)?.0
    else Int.max_value()
  @reads
    .filter(reading => reading.node == fetch.node and fetch.index <= reading.index < end)
    .all(reading => @knows(reading))
}

fn cell_list(addresses: [Int]) -> Text {
  in_order(addresses).map(address => " [{address}]").join("")
}

fn History.contest(self, page: Int) -> Text {
  unrelated = @moves.count(move => @is_unrelated(move.0))
  needless = @reads.filter(reading => @is_needless(reading))
  moves = "{unrelated} of {@moves.size.with_noun("move", "moves")}"
  copies = "{needless.size} needless {if needless.size == 1 { "copy" } else { "copies" }}"
  caused = match (unrelated, needless.size) {
    (0, 0) => return ""
    (_, 0) => moves
    (0, _) => copies
    else => "{moves} and {copies}"
  }

  var text = "Page {page} is contested by unrelated writes, which caused {caused}.\n"
  for id in in_order(@writes.map(write => write.node)) {
    own = @writes.filter(write => write.node == id)
    text += "node {id} wrote{cell_list(own.map(write => write.address))}\n"
  }

  for id in in_order(needless.map(reading => reading.node)) {
    own = @reads.filter(reading => reading.node == id)
    text += "node {id} read{cell_list(own.map(reading => reading.address))}\n"
  }

  text
}

fn History.summary(self, shape: Shape) -> Text {
  if @finishes.is_empty() { return "The script has no reads or writes.\n" }
  var page_rows = "", contests = ""
  addresses = @finishes.map(finish => finish.1.completion.operation.address())
  for page in in_order(addresses.map(address => address / shape.page_size)) {
    history = @of_page(page, shape)
    page_rows += history.page_row(page, shape)
    contests += history.contest(page)
  }

  if contests.is_empty() { contests = "No page is contested by unrelated writes.\n" }
  var waits = @wait_rows()
  if not waits.is_empty() {
    waits = "cell waits reads failed locks total ticks longest\n{waits}\n"
  }

  "{@totals()}\nchase operations\n{@chase_rows()}\n"
    + "page owner moves longest hold values\n{page_rows}\n{waits}{contests}"
}

// The tests in main.tests have the exact layout, so this leaves out the padding.
test "the summary of any run agrees with its events" (seed: u32) {
  (script, settings) = if each(false, true) { random_cooperation(seed) } else { random_run(seed) }
  var summary = Summary(script.shape), history = History {}, count = 0
  outcome = simulation.run(script, settings, (time, event) => {
    summary.add(time, event)
    history.add(count, time, event)
    count += 1
  })

  lines = summary.text(outcome.pages).lines().map(line => line.words().list().join(" "))
  expect lines.join("\n") + "\n" == history.summary(script.shape)
}

test "with one cell to a page, no page is ever called contested" (seed: u32) {
  (script, settings) = match each(0..3) {
    0 => random_run(seed)
    1 => random_cooperation(seed)
    else => random_locking(seed)
  }

  shape = Shape { ..script.shape, pages: script.shape.pages * script.shape.page_size, page_size: 1 }
  var summary = Summary(shape)
  _ = simulation.run(
    Script { ..script, shape },
    settings,
    (time, event) => summary.add(time, event),
  )
  expect summary.contested_pages() == "No page is contested by unrelated writes.\n"
}
