// These tests play the network by hand, and check the rules after every step.
import random

const timing = Timing { patience: 10, first_hold: 3, hold_limit: 20 }

type Rig {
  cluster: Cluster = Cluster(0, timing),
  now: Tick = 0,
  memory: Map<Int, Int> = Map(),  // what one plain array would hold
  running: Map<NodeId, Operation> = Map(),
  delivered: List<MessageId> = [],  // These stay in flight, since they may be repeated.
  completions: List<(NodeId, Completion)> = [],
}

fn Rig.step(edit self, input: Input) {
  could_read = @readers()
  step = @cluster.step(input, @now)
  expect @cluster.frames.count((_, frame) => frame.is_owner()) <= 1
  completion = step.completion else return
  expect @running.swap_remove(step.node) == completion.operation
  expect Set.of([step.node] + completion.chase).size == 1 + completion.chase.size
  @completions.push((step.node, completion))
  address = completion.operation.address()
  found = @memory.get(address) else 0
  match completion.operation {
    :read(_) => expect completion.value == found
    :write(_, value) => expect completion.value == value
    :add(_, amount) => expect completion.value == found +% amount
    :try_lock(_) => expect (completion.value, completion.has_failed)
      == if found == 0 { (step.node + 1, false) } else { (found, true) }
  }

  if completion.operation is not :read(_) {
    expect could_read.all(id => id == step.node)
    @memory[address] = completion.value
  }
}

// The nodes that could read the page without asking.
fn Rig.readers(self) -> List<NodeId> {
  @cluster.frames.keys().filter(id => @cluster.frames[id].readable() is not none).sorted()
}

fn Rig.begin(edit self, id: NodeId, operation: Operation) {
  @running[id] = operation
  @step(:begin(id, operation))
}

fn Rig.deliver(edit self, id: MessageId) {
  @step(:deliver(id))
  @delivered.push_unique(id)
}

// The messages that have yet to arrive, oldest first.
fn Rig.undelivered(self) -> List<MessageId> {
  @cluster.in_flight.keys().filter(id => not @delivered.has(id)).sorted()
}

// Returns the oldest message that's on its way to a node.
fn Rig.next_for(self, id: NodeId) -> MessageId {
  @undelivered().first_where(key => @cluster.in_flight[key].to == id)
    else panic("nothing is on its way to node {id}")
}

// Lets time pass until the node's next timer, if it has one.
fn Rig.wake(edit self, id: NodeId) {
  time = @cluster.frames.get(id)?.wake_time(@cluster.timing) else return
  @now = max(@now, time)
  @step(:wake(id))
}

// Delivers everything in the order that it was sent, and runs timers when nothing else is left.
// That has to finish every operation.
fn Rig.settle(edit self) {
  loop {
    while @undelivered().min() is some(id) { @deliver(id) }
    timers = @cluster.frames.filter_map(
      (id, frame) => frame.wake_time(@cluster.timing).map(time => (time, id))
    )
    (_, id) = timers.min() else break
    @wake(id)
  }

  expect @running.is_empty()
  pages = @cluster.frames.values().filter_map(frame => frame.saved.page)
  expect pages.map(page => Map.of_pairs(page.cells.entries())) == [@memory]

  // The page moved once for each write that had to ask for it, and for nothing else.
  asked = @completions.count(((_, done)) => done.operation is not :read(_) and done.chase != [])
  expect pages[0].epoch == asked
}

// Runs one operation on a quiet network.
fn Rig.run(edit self, id: NodeId, operation: Operation) -> ignorable Completion {
  @begin(id, operation)
  @settle()
  @completions[@completions.size - 1].1
}

test "a page moves to its latest writer, who then writes without asking" {
  var rig = Rig {}
  expect rig.run(0, :write(0, 5)).chase == []
  expect rig.run(1, :write(1, 6)).chase == [0]
  expect rig.cluster.frames[1].is_owner()
  expect rig.run(1, :write(1, 7)).chase == []
}

test "a chase follows the chain of guesses, and shortens it for every node on the way" {
  var rig = Rig {}

  // Node 0 hears of every move, as each chase starts there. The others only know their successor.
  for id in 1..=4 { rig.run(id, :write(0, id)) }
  expect rig.run(1, :write(0, 9)).chase == [2, 3, 4]
  for id in 2..=4 { expect rig.cluster.frames[id].saved.guess.node == 1 }
  expect rig.run(2, :write(0, 9)).chase == [1]
}

test "a request that overtakes the page waits for it" {
  var rig = Rig {}
  rig.begin(1, :write(0, 1))
  rig.begin(2, :write(0, 2))
  for _ in 0..2 { rig.deliver(rig.next_for(0)) }
  rig.deliver(rig.cluster.next_id - 1)
  expect rig.cluster.frames[1].saved.inbox.requests().size == 1
  rig.settle()
  expect rig.completions.map(done => done.0) == [1, 2]
}

test "readers collect copies, and a write waits for the last of them to be invalidated" {
  var rig = Rig {}
  rig.run(0, :write(0, 5))
  for id in 1..=2 { expect rig.run(id, :read(0)).chase == [0] }
  expect rig.run(1, :read(0)).chase == []
  expect rig.readers() == [0, 1, 2]

  rig.begin(0, :write(0, 6))
  for id in [1, 0, 2] { rig.deliver(rig.next_for(id)) }
  expect rig.running.has(0)
  rig.deliver(rig.next_for(0))
  expect rig.running.is_empty() and rig.readers() == [0]
  expect rig.run(2, :read(0)).value == 6
}

test "invalidations go out in the order that their readers came, also when they're sent again" {
  var rig = Rig {}
  for id in [3, 1, 4, 2] { rig.run(id, :read(0)) }
  rig.begin(0, :write(0, 6))
  for id in [3, 0] { rig.deliver(rig.next_for(id)) }
  rig.wake(0)
  expect rig.undelivered().map(id => rig.cluster.in_flight[id].to) == [1, 4, 2, 1, 4, 2]
}

test "a copy that arrives after its invalidation is refused" {
  var rig = Rig {}
  rig.begin(1, :read(0))
  rig.deliver(rig.next_for(0))
  late_copy = rig.next_for(1)
  rig.begin(0, :write(0, 6))
  rig.deliver(rig.cluster.next_id - 1)
  rig.deliver(rig.next_for(0))
  rig.deliver(late_copy)
  expect rig.running.keys() == [1]
  rig.settle()
  expect rig.completions.last()?.1.value == 6
}

test "repeating every message that was ever sent changes no value and doesn't move the page" {
  var rig = Rig {}
  for id in [1, 2, 1, 3, 0] {
    rig.run(id, :write(0, 10 + id))
    rig.run(2, :read(0))
  }

  history = copy rig.delivered
  for id in history + history.reversed() { rig.deliver(id) }
  rig.settle()
  expect rig.cluster.frames[0].is_owner()
  for id in 0..=3 { expect rig.run(id, :read(0)).value == 10 }
}

test "a reboot loses a node's read copy, but not its page" {
  var rig = Rig {}
  rig.run(1, :write(0, 5))
  rig.run(2, :read(0))
  for id in 0..=2 { rig.step(:reboot(id)) }
  expect rig.readers() == [1]
  expect rig.run(2, :read(0)) == Completion { operation: :read(0), value: 5, chase: [1] }
}

test "a page whose grant is lost is sent again, even after its sender reboots" {
  var rig = Rig {}
  rig.run(0, :write(1, 5))
  rig.begin(1, :write(0, 6))
  rig.deliver(rig.next_for(0))
  rig.cluster.forget(rig.next_for(1))
  expect rig.readers() == []
  rig.step(:reboot(0))
  rig.settle()
  expect rig.run(1, :read(1)).value == 5
}

test "a rebooted node still refuses a copy that it invalidated" {
  var rig = Rig {}
  rig.run(1, :read(0))
  rig.run(0, :write(0, 6))
  rig.step(:reboot(1))
  for id in copy rig.delivered { rig.deliver(id) }
  expect rig.run(1, :read(0)).value == 6
}

test "a node keeps asking, however long it goes unanswered" {
  var rig = Rig {}
  rig.begin(2, :read(0))
  for _ in 0..100 { rig.wake(2) }
  expect rig.undelivered().size == 101 and rig.now < 100 * 10_240
  rig.settle()
}

fn Rig.page(self) -> Page {
  owners = @cluster.frames.values().filter(frame => frame.is_owner())
  owners[0].saved.page else panic("an owner has its page")
}

fn Rig.queued(self) -> List<NodeId> {
  var queue = copy @page().queue
  List.filled_by(queue.size(), _ => queue.pop().from)
}

test "a bouncing page's hold doubles up to the limit, and a quiet stay ends it" {
  var rig = Rig {}, holds = List<Tick>()
  for turn in 0..7 {
    rig.run(1 + turn % 2, :write(0, turn))
    holds.push(rig.page().hold)
  }

  expect holds == [0, 3, 6, 12, 20, 20, 20]
  rig.now += 31
  rig.run(2, :write(0, 9))
  expect rig.page().hold == 0
}

test "writers wait out a hold in order, through a reboot, while readers are served" {
  var rig = Rig {}
  for id in [2, 1] { rig.run(id, :write(0, id)) }
  expect rig.page().hold == 3
  for (id, operation) in [(3, Operation.write(0, 30)), (2, :write(0, 20)), (0, :read(0))] {
    rig.begin(id, operation)
    while rig.undelivered().min() is some(message) { rig.deliver(message) }
  }

  rig.now = 2
  rig.step(:reboot(1))
  expect rig.queued() == [3, 2] and not rig.running.has(0)
  expect rig.cluster.frames[1].wake_time(timing) == 3
  rig.settle()
  expect rig.completions.last_items(2).map(done => done.0) == [3, 2]
}

test "a writer that's told it's queued stops asking, but still repeats its invalidations" {
  var rig = Rig {}
  for id in [3, 1] { rig.run(id, :write(0, id)) }
  rig.run(2, :read(0))
  rig.begin(3, :write(0, 9))
  rig.deliver(rig.next_for(1))
  rig.wake(3)
  rig.deliver(rig.next_for(1))
  queued = rig.next_for(3)
  rig.deliver(queued)
  expect rig.running.has(3) and rig.cluster.frames[3].wake_time(timing) is none

  rig.deliver(rig.next_for(3))
  rig.cluster.forget(rig.next_for(2))
  rig.deliver(queued)
  rig.settle()
}

test "a read whose copy is invalidated on the way asks again at once" {
  var rig = Rig {}
  rig.begin(1, :read(0))
  rig.deliver(rig.next_for(0))
  rig.begin(0, :write(0, 6))
  rig.deliver(rig.cluster.next_id - 1)
  while rig.undelivered().min() is some(id) { rig.deliver(id) }
  expect rig.running.is_empty() and rig.now == 0
}

test "a repeated request is passed on only once" {
  var rig = Rig {}
  rig.run(1, :write(0, 1))
  rig.begin(2, :read(0))
  request = rig.next_for(0)
  for _ in 0..3 { rig.deliver(request) }
  expect rig.undelivered().size == 1
}

// Node 0 passes node 2's request on to node 1, and then gets the page before that arrives. Returns
// the message that it overtook.
fn Rig.overtake(edit self, operation: Operation, reboots: Bool) -> MessageId {
  @run(1, :write(0, 1))
  @begin(2, operation)
  @deliver(@next_for(0))
  overtaken = @next_for(1)
  if reboots { @step(:reboot(0)) }
  @begin(0, :write(0, 5))
  @deliver(@cluster.next_id - 1)
  @deliver(@next_for(0))
  overtaken
}

test "a request waits where it missed the page, even through a reboot, and never goes back" {
  var rig = Rig {}
  overtaken = rig.overtake(each(Operation.read(0), :write(0, 9)), reboots: each(false, true))
  sent = rig.cluster.next_id
  rig.deliver(overtaken)
  expect rig.cluster.next_id == sent
  rig.settle()
  expect rig.completions.last()?.1.chase == [0]
  expect rig.cluster.frames[2].saved.attempt == 1
}

test "a read that was answered further on isn't answered again where it missed the page" {
  var rig = Rig {}
  rig.run(1, :write(0, 1))
  expect rig.run(2, :read(0)).chase == [0, 1]
  rig.run(0, :write(0, 2))
  expect rig.readers() == [0]
}

test "a read that has to ask again also waits where it missed the page" {
  var rig = Rig {}
  rig.begin(2, :read(0))
  rig.deliver(rig.next_for(0))
  rig.cluster.forget(rig.next_for(2))
  rig.wake(2)
  second_attempt = rig.next_for(0)
  rig.begin(1, :write(0, 1))
  rig.deliver(rig.cluster.next_id - 1)
  rig.deliver(second_attempt)
  rig.cluster.forget(rig.cluster.next_id - 1)
  for id in [1, 0, 2] { rig.deliver(rig.next_for(id)) }
  rig.cluster.forget(rig.cluster.next_id - 1)  // The invalidation made node 2 ask a third time.

  rig.begin(0, :write(0, 5))
  while rig.undelivered().min() is some(id) { rig.deliver(id) }
  expect rig.completions.last() == (2, Completion { operation: :read(0), value: 5, chase: [0] })
}

test "an add works on the page that it's granted, and not on its node's old copy" {
  var rig = Rig {}
  rig.run(2, :read(0))
  rig.begin(1, :add(0, 5))
  rig.begin(2, :add(0, 7))
  rig.settle()
  expect rig.completions.map(done => done.1.value) == [0, 5, 12]
}

test "a try at a taken lock fails, even for its holder, and is still a write" {
  var rig = Rig {}
  expect not rig.run(1, :try_lock(0)).has_failed
  rig.step(:reboot(1))
  for id in [1, 2] {
    rig.run(3, :read(0))
    done = rig.run(id, :try_lock(0))
    expect done.has_failed and done.value == 2 and rig.readers() == [id]
  }
}

fn Rig.new(hold_locks: Bool) -> Rig { Rig { cluster: Cluster(0, Timing { ..timing, hold_locks }) } }

// Begins an operation and delivers all that follows, with no time passing.
fn Rig.start(edit self, id: NodeId, operation: Operation) {
  @begin(id, operation)
  while @undelivered().min() is some(message) { @deliver(message) }
}

test "a lock keeps its page from writers, but not from readers, until the step that frees it" {
  var rig = Rig(hold_locks: true)
  rig.start(1, :try_lock(0))
  for id in [3, 2] { rig.start(id, :write(1, id)) }
  rig.start(0, :read(0))
  rig.step(:reboot(1))
  rig.start(1, :try_lock(0))
  rig.start(1, :write(1, 0))
  expect rig.queued() == [3, 2] and not rig.running.has(0)

  rig.begin(1, each(Operation.write(0, 0), :add(0, -2)))
  expect rig.cluster.page().owner == 3
  rig.settle()
}

test "a lock that's never freed holds its page until the limit, counted from the page's arrival" {
  var rig = Rig(hold_locks: true)
  rig.now = 100
  rig.run(1, :write(1, 1))
  rig.now = 110
  rig.run(1, :try_lock(0))
  rig.run(2, :write(1, 2))
  expect rig.now == 100 + timing.hold_limit
}

test "a lock from an earlier stay doesn't hold the page" {
  var rig = Rig(hold_locks: true)
  rig.run(1, :try_lock(0))
  rig.run(2, :write(1, 2))
  rig.now = 100
  expect rig.run(1, :try_lock(0)).has_failed
  rig.run(2, :write(1, 3))
  expect rig.now == 100
}

type FewNodes = Int where 0 <= it <= 3
type FewCells = Int where 0 <= it <= 1

type Move =
  | read(FewNodes, FewCells)
  | write(FewNodes, FewCells)
  | add(FewNodes, FewCells, amount: Int)
  | try_lock(FewNodes, FewCells)
  | free(FewNodes, FewCells)
  | deliver(u8)
  | repeat(u8)
  | lose(u8)
  | wake(FewNodes)
  | reboot(FewNodes)

fn pick(ids: [MessageId], choice: u8) -> MessageId? {
  if ids.is_empty() { none } else { ids[Int(choice) % ids.size] }
}

// `serial` gives each write a value of its own.
fn Rig.play(edit self, move: Move, serial: Int) {
  match move {
    :read(id, address) => if not @running.has(id) { @begin(id, :read(address)) }
    :write(id, address) => if not @running.has(id) { @begin(id, :write(address, serial)) }
    :add(id, address, amount) => if not @running.has(id) { @begin(id, :add(address, amount)) }
    :try_lock(id, address) => if not @running.has(id) { @begin(id, :try_lock(address)) }
    :free(id, address) => if not @running.has(id) { @begin(id, :write(address, 0)) }
    :deliver(choice) => if pick(@undelivered(), choice) is some(id) { @deliver(id) }
    :repeat(choice) => if pick(@delivered, choice) is some(id) { @deliver(id) }
    :lose(choice) => if pick(@undelivered(), choice) is some(id) { @cluster.forget(id) }
    :wake(id) => @wake(id)
    :reboot(id) => @step(:reboot(id))
  }
}

test "the rules hold whatever the network does, and every operation completes" (moves: List<Move>) {
  var rig = Rig(hold_locks: each(false, true))
  for index, move in moves { rig.play(move, index + 1) }
  rig.settle()
}

// Generated lists are short, and the hard states take a while to reach.
test "the rules hold through a long run in which most messages arrive" (seed: u32) {
  var rig = Rig(hold_locks: each(false, true)), rng = random.new(seed)
  for serial in 1..=200 {
    (id, address, choice) = (rng.below(4), rng.below(2), u8(rng.below(256)))
    move: Move = match rng.below(25) {
      0..=1 => :read(id, address)
      2..=3 => :write(id, address)
      4..=5 => :repeat(choice)
      6 => :lose(choice)
      7 => :wake(id)
      8 => :reboot(id)
      9 => :add(id, address, serial)
      10 => :try_lock(id, address)
      11 => :free(id, address)
      else => :deliver(choice)
    }

    rig.play(move, serial)
  }

  rig.settle()
}
