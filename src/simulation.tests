// Nearly every run here also goes through the checks in run_checks.tests.
import ./hold_model { HoldModel }
import ./run_checks { are_distinct, checked_run }
import ./samples { random_cooperation, random_locking, random_run }
import ./script { Reboot, parse }

const steady = Settings { seed: 1, min_delay: 2, max_delay: 2, repeat: 0, hold_limit: 40 }

fn events_of(lines: Str, settings: Settings = steady) -> List<(Tick, Event)> {
  checked_run(parse("nodes 4 pages 2 page-size 4\n{lines}"), settings)
}

fn finish_times(lines: Str) -> List<Tick> {
  events_of(lines).filter(event => event.1 is :finished(_)).map(event => event.0)
}

fn finishes_of(text: Str, settings: Settings) -> List<Finish> {
  checked_run(parse(text), settings)
    .filter_map(event => if event.1 is :finished(finish) { finish } else { none })
}

// Whole runs

test "a local operation takes a tick, and a remote one a round trip" {
  expect finish_times("0 write 0 1 times 2\n0 wait 5\n0 read 0") == [0, 1, 7]
  expect finish_times("1 read 0\nsync\n0 write 0 1") == [4, 9]
}

test "a node may be listed with nothing to do" {
  phase = Phase { actions: Map.of_pairs([(0, List<Action>())]) }
  shape = Shape { nodes: 1, pages: 1, page_size: 1 }
  expect checked_run(Script { shape, phases: [phase] }, steady) == []
}

test "any script, on any network, acts on one array and runs each operation once" (seed: u32) {
  (script, settings) = random_run(seed)
  expect checked_run(script, settings) == checked_run(script, settings)
}

test "any script with awaits and locks ends, and only nodes that can't go on are stuck" (
  seed: u32,
) {
  (script, settings) = random_cooperation(seed)
  _ = checked_run(script, settings)
}

test "four nodes that add at once count to 200, through repeats and reboots" (seed: u32) {
  adds = [0, 1, 2, 3].map(id => "{id} add 0 1 times 50\n{id} reboot at {20 * id} for {id}\n")
  settings = Settings { seed, min_delay: 1, max_delay: 5, repeat: 50, hold_limit: 0 }
  finishes = finishes_of("nodes 4 pages 1 page-size 1\n{adds.join("")}", settings)
  expect finishes.map(finish => finish.completion.value) == List.filled_by(200, i => i + 1)
}

test "no two nodes are ever inside one lock, through repeats and reboots" (seed: u32) {
  var text = "nodes 5 pages 2 page-size {each(1, 2)}\n"
  for id in 0..5 {
    text += "{id} lock 0\n{id} add 1 1\n{id} add 1 -1\n{id} write 0 0\n".repeat(4)
    text += "{id} reboot at {30 * id + 10} for {5 * id}\n"
  }

  (hold_limit, hold_locks) = each((0, false), (80, false), (80, true))
  settings = Settings { seed, min_delay: 1, max_delay: 5, repeat: 50, hold_limit, hold_locks }
  inside = finishes_of(text, settings).filter(finish => finish.completion.operation == :add(1, 1))
  expect inside.map(finish => finish.completion.value) == List.filled(20, 1)
}

// Reboots

test "a node that's down runs nothing, and others ask until it's back" {
  expect finish_times("0 reboot at 0 for 20\n0 read 0") == [20]
  expect finish_times("0 reboot at 0 for 20\n1 read 0") == [28]
  expect finish_times("0 reboot at 0 for 10\n0 reboot at 5 for 10\n0 read 0") == [15]
}

test "a write waits for a reader that's down" {
  expect finish_times("1 read 0\nsync\n1 reboot at 0 for 20\n0 write 0 1") == [4, 33]
}

test "a reboot loses a node's copy of every page, but not a page that it owns" {
  before = "2 read 0\n2 read 4\nsync\n"
  after = "2 read 0\n2 read 4"
  expect finish_times("{before}{after}") == [4, 9, 10, 11]
  expect finish_times("{before}2 reboot at 0 for 0\n{after}") == [4, 9, 14, 19]
  expect finish_times("{before}3 reboot at 0 for 0\n{after}") == [4, 9, 10, 11]
  expect finish_times("2 write 0 1\nsync\n2 reboot at 0 for 0\n2 read 0") == [4, 6]
}

test "each reboot loses what the node has gained since the one before" {
  reboot = "2 reboot at 0 for 0\nsync\n"
  expect finish_times("2 read 0\nsync\n{reboot}{reboot}2 read 0\nsync\n{reboot}2 read 0")
    == [4, 9, 14]

  // A timer that runs through one reboot still starts afresh at the next.
  unanswered = "0 reboot at 0 for 50\n1 read 0\n1 reboot at 12 for 0\n1 reboot at 25 for 0"
  expect request_times(unanswered) == [2, 10, 14, 22, 27, 35, 51]
}

test "reboots that overlap or touch are one outage" {
  outages = events_of("0 reboot at 5 for 10\n0 reboot at 0 for 5\n0 reboot at 7 for 1")
  expect outages == [(0, :down(0)), (15, :up(0))]
}

fn request_times(lines: Str, settings: Settings = steady) -> List<Tick> {
  events_of(lines, settings)
    .filter(event => event.1 is :arrived(arrival) and arrival.message.body is :request(_))
    .map(event => event.0)
}

test "a node sends nothing while it's down, and its timers start afresh when it's back" {
  unanswered = "0 reboot at 0 for 50\n1 read 0\n"
  expect request_times(unanswered) == [2, 10, 26, 58]
  expect request_times("{unanswered}1 reboot at 20 for 10") == [2, 10, 32, 40, 56]
  expect request_times("{unanswered}1 reboot at 12 for 0") == [2, 10, 14, 22, 38, 70]
}

test "a node asks again after four of the greatest delays, doubling up to 1,024 times that" {
  times = request_times("0 reboot at 0 for 70000\n1 read 0", Settings { ..steady, max_delay: 5 })
  expect times.size == 14
  var sent_at = 0
  for index, time in times {
    expect 2 <= time - sent_at <= 5
    sent_at += 20 * min(2.pow(index), 1024)
  }
}

test "requests that wait out a long outage are answered once, and in the order that they came" {
  outage = "1 read 0\nsync\n1 reboot at 0 for 100000\n0 write 0 2\n3 read 0\n2 read 0"
  answered = events_of(outage)
    .filter_map(
      ((_, event)) => if event is :arrived(arrival) and arrival.message.body is :share(_, _) {
        arrival.message.to
      } else {
        none
      }
    )
  expect answered == [1, 3, 2]
}

// Runs on to the first moment after `time` at which no message is on its way. Returns how many
// requests and timers are being kept then.
fn Simulation.kept_after(edit self, time: Tick) -> Int {
  while @now < time or @clusters.any((_, cluster) => not cluster.in_flight.is_empty()) {
    if not @run_next_task() { break }
  }

  saved = @clusters.values().flat_map(cluster => cluster.frames.map((_, frame) => frame.saved))
  @agenda.size + saved.sum(
    each => each.inbox.requests().size + each.missed.size + (each.page?.queue.size() else 0)
  )
}

test "whichever node is down, and whoever waits for it, nothing piles up meanwhile" (seed: u32) {
  (script, settings) = if each(false, true) { random_cooperation(seed) } else { random_run(seed) }
  var rng = random.new(seed), phase = copy script.phases[0]
  for _ in 0..each(1, 2) {
    (id, at) = (rng.below(script.shape.nodes), rng.below(100))
    phase.reboots.push(Reboot { node: id, at, down_for: 1_000_000_000 })
  }

  var simulation = Simulation { shape: script.shape, settings, rng }
  simulation.start(phase)
  longest_retry = 1024 * 4 * settings.max_delay
  early = simulation.kept_after(10 * longest_retry)
  expect simulation.kept_after(30 * longest_retry) <= early
}

// The network

// Sends `count` messages at tick 100. Returns the ticks at which each of them arrives.
fn arrival_times(count: Int, settings: Settings) -> List<List<Tick>> {
  shape = Shape { nodes: 2, pages: 1, page_size: 1 }
  var simulation = Simulation { shape, settings, rng: random.new(settings.seed), now: 100 }
  for id in 0..count { simulation.send(0, id) }

  var times = List.filled(count, List<Tick>()), forgotten = Set<MessageId>()
  while simulation.agenda.pop(is_earlier) is some(next) {
    :deliver(_, id, is_repeat, is_last) = next.task else panic("only messages were scheduled")
    expect is_repeat == (times[id] != []) and not forgotten.has(id)
    times[id].push(next.time)
    if is_last { forgotten.add(id) }
  }

  expect forgotten.size == count
  times
}

test "a message takes any delay from the least to the greatest, and its repeat one more" {
  (min_delay, max_delay) = each((1, 1), (1, 2), (3, 7), (999_999_999, 1_000_000_000))
  times = arrival_times(1000, Settings { ..steady, min_delay, max_delay, repeat: 100 })
  var delays = Set<(Tick, Tick)>()
  for arrivals in times {
    expect arrivals.size == 2
    delays.add((arrivals[0] - 100, arrivals[1] - arrivals[0]))
  }

  // The two are drawn apart, so every pair turns up.
  expect delays.size == (max_delay - min_delay + 1).pow(2)
  for (first, second) in delays {
    expect min_delay <= first <= max_delay and min_delay <= second <= max_delay
  }
}

test "the chosen percentage of messages arrives twice" {
  repeat: Percent = each(0, 1, 10, 50, 99, 100)
  times = arrival_times(10_000, Settings { ..steady, repeat })
  expect times.all(arrivals => 1 <= arrivals.size <= 2)

  // This allows four standard deviations, which is nothing at 0 and at 100.
  error = times.count(arrivals => arrivals.size == 2) - 100 * repeat
  expect error * error <= 16 * repeat * (100 - repeat)
}

test "a repeat reaches its node, which answers it again" {
  events = events_of("1 read 0\nsync\n0 write 0 1", Settings { ..steady, repeat: 100 })
  answers = events.count(
    event => event.1 is :arrived(arrival)
      and arrival.message.body is :invalidated(_)
      and not arrival.is_repeat
  )
  expect answers == 2
}

test "a message is forgotten once it has arrived for the last time, even at a node that's down" {
  script = parse("nodes 2 pages 1 page-size 1\n0 reboot at 0 for 9\n1 write 0 1\n0 read 0")
  settings = Settings { ..steady, repeat: 50 }
  var simulation = Simulation(script.shape, settings)
  expect simulation.play(script.phases, _ => {}) == []
  expect simulation.clusters[0].moves() == 1 and simulation.clusters[0].in_flight.is_empty()
}

// Chases

fn asked_by(id: NodeId, lines: Str, settings: Settings) -> List<Finish> {
  finishes_of("nodes 4 pages 1 page-size 1\n{lines}", settings)
    .filter(finish => finish.node == id and finish.completion.chase != [])
}

// Node 3's first read is slow enough to ask twice, and so is answered twice.
test "a read doesn't show the chase of an earlier read that was answered twice" {
  reads = asked_by(3, "1 read 0 times 3\n2 write 0 1 times 3\n3 read 0 times 3", steady)
  expect reads.map(read => read.completion.chase) == [[0, 2], [2], [2]]
}

test "a read after a reboot doesn't show the chase of an earlier read whose copy is repeated" {
  moves = "1 write 0 1\nsync\n2 write 0 2\nsync\n3 write 0 3\nsync\n"
  lines = "{moves}1 read 0 times 2\n1 reboot at 7 for 0"
  reads = asked_by(1, lines, Settings { ..steady, repeat: 100 }).last_items(2)
  expect reads.map(read => (read.took, read.completion.chase)) == [(6, [2, 3]), (4, [3])]
}

fn busy_writers(ids: [NodeId], times: Int) -> Text {
  ids.map(id => "{id} write {id} 1 times {times}\n").join("")
}

fn expect_no_circles_among_four(reboots: Str, repeat: Percent) {
  text = "nodes 4 pages 1 page-size 4\n{busy_writers([0, 1, 2, 3], 100)}{reboots}"
  (seed, hold_limit) = (each(1..=100), each(80, 0))
  finishes = finishes_of(text, Settings { seed, min_delay: 1, max_delay: 5, repeat, hold_limit })
  expect finishes.size == 400
  for finish in finishes { expect are_distinct([finish.node] + finish.completion.chase) }
}

test "no chase among four busy writers names a node twice" { expect_no_circles_among_four("", 10) }

test "no chase names a node twice through reboots and repeats" {
  expect_no_circles_among_four("0 reboot at 10 for 0\n2 reboot at 30 for 25", 100)
}

test "a request catches a page that moves as fast as it does" {
  busy = busy_writers([1, 2, 3, 4, 5, 6, 7, 8], 1000)
  text = "nodes 9 pages 1 page-size 9\n{busy}0 wait 10000\n0 {each("write 0 9", "read 0")}"
  settings = Settings { seed: 1, min_delay: 1000, max_delay: 1000, repeat: 0, hold_limit: 0 }
  for finish in finishes_of(text, settings) {
    expect finish.took <= 72_000
    expect finish.completion.chase.size <= 8
  }
}

// Some nodes write without a pause. The others ask now and then, and so follow old guesses.
fn busy_phase(edit rng: random.Rng, nodes: Int, max_delay: Delay) -> Phase {
  var phase = Phase {}
  for id in 0..nodes {
    edit actions = phase.actions.get_or_insert(id, [])
    if rng.below(3) > 0 {
      actions.push(:run(:write(id, 1), 60))
      continue
    }

    for value in 1..=6 {
      actions.push(:pause(rng.below(20 * max_delay)))
      actions.push(:run(if rng.below(2) == 0 { :read(0) } else { :write(0, value) }, 1))
    }
  }

  phase
}

test "however busy the writers are, no chase circles and no request waits too long" (seed: u32) {
  var rng = random.new(seed)
  (nodes, max_delay) = (rng.between(2, 10), rng.between(1, 30))
  settings = Settings {
    seed,
    min_delay: if rng.below(2) == 0 { max_delay } else { rng.between(1, max_delay) },
    max_delay,
    repeat: 50 * rng.below(3),
    hold_limit: if rng.below(2) == 0 { 0 } else { rng.below(40 * max_delay) },
  }

  shape = Shape { nodes, pages: 1, page_size: nodes }
  _ = checked_run(Script { shape, phases: [busy_phase(edit rng, nodes, max_delay)] }, settings)
}

// Holds

test "holds let two busy writers finish with far fewer moves" {
  duel = "1 write 0 1 times 200\n2 write 1 2 times 200"
  moves = [0, 40].map(
    limit => events_of(duel, Settings { ..steady, hold_limit: limit })
      .count(event => event.1 is :moved(_))
  )
  expect moves[0] > 300 and moves[1] < 20
}

test "however busy the others are, a writer waits for at most one hold of each" {
  busy = [1, 2, 3].map(id => "{id} write {id} 1 times 500\n").join("")
  for (_, event) in events_of("{busy}0 wait 300\n0 write 0 1") {
    // Each of three owners has a hold of 40, and the rest is for messages.
    if event is :finished(finish) { expect finish.took <= 3 * 40 + 20 }
  }
}

test "a page is held just as long as its ordinary hold and its locks call for" (seed: u32) {
  (script, drawn) = random_locking(seed)
  settings = Settings { ..drawn, hold_locks: each(true, false) }
  var simulation = Simulation(script.shape, settings), model = HoldModel(script.shape, settings)
  _ = simulation.play(
    script.phases,
    after => model.check_task(after.now, after.events, after.clusters),
  )
}

test "locks that hold pages break no other rule, even if they're never freed" (seed: u32) {
  (script, settings) = if each(true, false) {
    random_locking(seed)
  } else {
    random_cooperation(seed)
  }

  _ = checked_run(script, Settings { ..settings, hold_locks: true })
}

test "a lock's hold ends at the limit, so that the writes which wait for it aren't lost" {
  holder = each(
    "1 lock 0",                            // It's never freed,
    "1 lock 0\n1 wait 500\n1 write 0 0",   // or it's freed late,
    "1 lock 0\n1 await 1 7\n1 write 0 0",  // or only after the write that waits,
    "1 lock 0\n1 reboot at 20 for 5",      // and a reboot doesn't start the limit again.
  )
  events = events_of("{holder}\n2 wait 10\n2 write 1 7", Settings { ..steady, hold_locks: true })
  moves = events.filter(event => event.1 is :moved(_)).map(event => event.0)
  expect moves[..2] == [9, 9 + steady.hold_limit + steady.max_delay]
}

test "two holders that each write to the other's page both finish" {
  lines = "0 lock 0\n0 write 5 1\n0 write 0 0\n1 lock 4\n1 write 1 1\n1 write 4 0"
  events = events_of(lines, Settings { ..steady, hold_locks: true })
  expect events.count(event => event.1 is :finished(_)) == 8
}

test "with a hold limit of 0, locks hold nothing" (seed: u32) {
  (script, settings) = random_locking(seed)
  unheld = Settings { ..settings, hold_limit: 0 }
  expect checked_run(script, unheld)
    == checked_run(script, Settings { ..unheld, hold_locks: false })
}
