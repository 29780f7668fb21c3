// Runs a script on a simulated network, and reports what happens as a stream of events.
//
// This only chooses when things happen. All that the nodes do goes through Cluster.step.
import random
import ./cluster { Cluster, Input, MessageId }
import ./messages { Message, NodeId, Page, Tick }
import ./node { Completion, Timing }
import ./script { Action, Phase, Script, Shape, Span }
import ./waits { Tally, Wait }

pub type Delay = Int where 1 <= it <= 1_000_000_000
pub type Percent = Int where 0 <= it <= 100

pub data Settings {
  seed: Int,
  min_delay: Delay,
  max_delay: Delay,
  repeat: Percent,  // the chance that a message arrives twice
  hold_limit: Span,
  hold_locks: Bool = false,
} where min_delay <= max_delay

// A node waits for two of the slowest round trips before it sends again.
fn Settings.timing(self) -> Timing {
  Timing {
    patience: 4 * @max_delay,
    first_hold: @max_delay,
    hold_limit: @hold_limit,
    hold_locks: @hold_locks,
  }
}

// `is_lost` says that the message found its node down.
pub data Arrival { page: Int, message: Message, is_repeat: Bool, is_lost: Bool }
pub data Move { page: Int, from: NodeId, to: NodeId, hold: Tick }

pub data Finish {
  node: NodeId,
  took: Tick,
  completion: Completion,
  must_wait: Bool = false,    // It's a read that found a value that doesn't let its node go on.
  ended_wait: Tally? = none,  // It's the last operation of an await or a lock.
}

pub type Event = arrived(Arrival) | moved(Move) | finished(Finish) | down(NodeId) | up(NodeId)

type Task =
  | next_action(NodeId)
  | deliver(page: Int, id: MessageId, is_repeat: Bool, is_last: Bool)
  | wake(page: Int, node: NodeId)
  | go_down(NodeId)
  | come_up(NodeId)

// `serial` breaks ties, so that tasks of the same tick run in the order that they were scheduled.
type Scheduled { time: Tick, serial: Int, task: Task }

fn is_earlier(a: Scheduled, b: Scheduled) -> Bool { (a.time, a.serial) < (b.time, b.serial) }

// A node's place in the script, and the pages that it has in use.
type Machine {
  actions: Deque<Action> = Deque(),
  started_at: Tick? = none,           // when its unfinished operation began
  wait: Wait? = none,                 // its unfinished await or lock
  is_stalled: Bool = false,           // Its next action came due while it was down.
  pages_to_reboot: Set<Int> = Set(),  // those on which it may have a copy or a timer to lose
}

// Ends the node's operation. If that's part of an await or a lock, moves that on.
fn Machine.finish(edit self, id: NodeId, take completion: Completion, now: Tick) -> Finish {
  started_at = @started_at.take() else panic("an operation completed twice")
  var finish = Finish { node: id, took: now - started_at, completion }
  if edit @wait is some(wait) {
    wait.advance(finish.completion)
    finish.must_wait = wait.stage is :watching
    if wait.stage is :done { finish.ended_wait = @wait.take()?.tally }
  }

  finish
}

type Simulation {
  shape: Shape,
  settings: Settings,
  rng: random.Rng,
  now: Tick = 0,
  agenda: Heap<Scheduled> = Heap(),
  serial: Int = 0,
  machines: Map<NodeId, Machine> = Map(),
  clusters: Map<Int, Cluster> = Map(),
  outages: Map<NodeId, Int> = Map(),  // for each node that's down, since its reboots may overlap
  timers: Map<(Int, NodeId), Tick> = Map(),  // those that are running, by page and node
  events: List<Event> = [],  // those of the latest task
}

// A node that waits when nothing more can happen, and its cell's latest value.
pub data Stuck { node: NodeId, line: Int, address: Int, value: Int }

// The pages that were used, and the stuck nodes in order.
pub data Outcome { pages: Map<Int, Page>, stuck: List<Stuck> }

// Calls `report` with each event and its time, in order. Stops at a sync where a node is stuck.
pub fn run<E>(script: Script, settings: Settings, report: fn(Tick, Event) fails E) -> Outcome {
  var simulation = Simulation(script.shape, settings)
  stuck = simulation.play(script.phases, after => {
    for event in after.events { report(after.now, event) }
  })

  Outcome {
    pages: Map.of(
      simulation.clusters.keys(),
      number => (number, simulation.clusters[number].page()),
    ),
    stuck: stuck.sorted_by(waiter => waiter.node),
  }
}

fn Simulation.new(shape: Shape, settings: Settings) -> Simulation {
  Simulation { shape, settings, rng: random.new(settings.seed) }
}

// Runs each phase until nothing more can happen, and calls `observe` after each task. Returns the
// nodes that are stuck, if a phase ends with any.
fn Simulation.play<E>(edit self, phases: [Phase], observe: fn(Simulation) fails E) -> List<Stuck> {
  var stuck = List<Stuck>()
  for phase in phases {
    @start(phase)
    while @run_next_task() { observe(self) }
    for id, _ in phase.actions {
      if @machines[id].started_at is not none { panic("node {id}'s request was lost") }
      if @stuck(id) is some(waiter) { stuck.push(waiter) }
    }

    if not stuck.is_empty() { break }
  }

  stuck
}

// Returns false if nothing more can happen.
fn Simulation.run_next_task(edit self) -> Bool {
  @events.clear()
  while @agenda.pop(is_earlier) is some(next) {
    if @is_canceled(next) { continue }
    @now = next.time
    @perform(next.task)
    return true
  }

  false
}

// Returns none if the node isn't waiting. Call it when nothing more can happen.
fn Simulation.stuck(self, id: NodeId) -> Stuck? {
  condition = (try @machines[id].wait).condition
  value = @clusters[@shape.page_of(condition.address)].page().cells.get(condition.address) else 0
  if condition.is_met_by(value) { panic("node {id} missed the write that it waits for") }
  Stuck { node: id, line: condition.line, address: condition.address, value }
}

fn Simulation.machine(edit self, id: NodeId) -> edit Machine {
  @machines.get_or_insert_by(id, () => Machine {})
}

fn Simulation.schedule(edit self, time: Tick, task: Task) {
  @agenda.push(Scheduled { time, serial: @serial, task }, is_earlier)
  @serial += 1
}

// Reboots are scheduled first, so that a node is already down at the tick when one begins.
fn Simulation.start(edit self, phase: Phase) {
  for reboot in phase.reboots { @schedule(@now + reboot.at, :go_down(reboot.node)) }
  for reboot in phase.reboots {
    @schedule(@now + reboot.at + reboot.down_for, :come_up(reboot.node))
  }

  for id, actions in phase.actions {
    edit machine = @machine(id)
    for action in actions { machine.actions.push_back(action) }
    @schedule(@now, :next_action(id))
  }
}

// A timer that was reset stays on the agenda, but mustn't move the clock.
fn Simulation.is_canceled(self, next: Scheduled) -> Bool {
  next.task is :wake(page, id) and @timers.get((page, id)) != next.time
}

fn Simulation.perform(edit self, task: Task) {
  match task {
    :next_action(id) => @next_action(id)
    :deliver(page, id, is_repeat, is_last) => {
      @deliver(page, id, is_repeat)
      if is_last { @clusters[page].forget(id) }
    }
    :wake(page, id) => if not @outages.has(id) { @step(page, :wake(id)) }
    :go_down(id) => @go_down(id)
    :come_up(id) => @come_up(id)
  }
}

fn Simulation.next_action(edit self, id: NodeId) {
  edit machine = @machines[id]
  machine.is_stalled = @outages.has(id)
  if machine.is_stalled { return }
  operation = if machine.wait is some(wait) {
    wait.next_operation()
  } else {
    match machine.actions.pop_front() else return {
      :pause(ticks) => return @schedule(@now + ticks, :next_action(id))
      :run(operation, times) => {
        if times > 1 { machine.actions.push_front(:run(operation, times - 1)) }
        operation
      }
      :until(condition) => {
        machine.wait = Wait(condition, @now)
        return @next_action(id)
      }
    }
  }

  machine.started_at = @now
  @step(@shape.page_of(operation.address()), :begin(id, operation))
}

fn Simulation.go_down(edit self, id: NodeId) {
  @outages.increment(id)
  if @outages[id] == 1 { @events.push(:down(id)) }
}

fn Simulation.come_up(edit self, id: NodeId) {
  @outages[id] -= 1
  if @outages[id] > 0 { return }
  _ = @outages.swap_remove(id)

  edit machine = @machine(id)
  (pages, is_stalled) = (machine.pages_to_reboot.keys(), machine.is_stalled)
  @events.push(:up(id))
  @end_watch(id, :came_up)
  for page in pages { @step(page, :reboot(id)) }

  // A frame that's idle now has only its saved state, so later reboots skip it until it's used.
  @machines[id].pages_to_reboot.retain(page => @timers.has((page, id)))
  if is_stalled { @schedule(@now, :next_action(id)) }
}

fn Simulation.deliver(edit self, page: Int, id: MessageId, is_repeat: Bool) {
  message = @clusters[page].in_flight[id]
  is_lost = @outages.has(message.to)
  @events.push(:arrived(Arrival { page, message, is_repeat, is_lost }))
  if is_lost { return }
  if message.body is :grant(granted) and granted.epoch > @clusters[page].moves() {
    @events.push(:moved(Move { page, from: message.from, to: message.to, hold: granted.hold }))
  }

  @step(page, :deliver(id))
}

// Lets one node take a step, and passes what it did to the network, its timer and its script.
fn Simulation.step(edit self, page: Int, input: Input) {
  edit cluster =
    @clusters.get_or_insert_by(page, () => Cluster(@shape.home_of(page), @settings.timing()))
  step = cluster.step(input, @now)
  wake_time = cluster.frames[step.node].wake_time(cluster.timing)
  for id in step.sent { @send(page, id) }
  @set_timer(page, step.node, wake_time)
  @follow_step(page, step.node, take step.completion)
}

// Reports an operation that has completed. Its node goes on at the next tick, unless it now watches
// its copy. An owner can read its page and hand it over in one step, so that watch may end at once.
inline fn Simulation.follow_step(edit self, page: Int, id: NodeId, take completion: Completion?) {
  edit machine = @machines.get_or_insert_by(id, () => Machine {})
  machine.pages_to_reboot.add(page)
  has_completed = completion is not none
  if take completion is some(done) { @events.push(:finished(machine.finish(id, done, @now))) }
  if machine.wait?.stage is some(:watching) {
    @end_watch(id, :stepped(page))
  } else if has_completed {
    @schedule(@now + 1, :next_action(id))
  }
}

// What has just happened to a node. Nothing else can take away the copy that it watches.
type Change = stepped(page: Int) | came_up

// A node that watches its copy has nothing on the agenda, and only this makes it read again. It
// does so one tick after a step leaves it nothing to read, or at the tick when it comes up.
fn Simulation.end_watch(edit self, id: NodeId, change: Change) {
  edit wait = @machines[id].wait else return
  if wait.stage is not :watching { return }
  due = match change {
    :came_up => @now
    :stepped(page) => {
      if page != @shape.page_of(wait.condition.address) or @clusters[page].can_read(id) { return }
      @now + 1
    }
  }

  wait.stop_watching()
  @schedule(due, :next_action(id))
}

inline fn Simulation.set_timer(edit self, page: Int, id: NodeId, time: Tick?) {
  due = time else {
    _ = @timers.swap_remove((page, id))
    return
  }

  if @timers.put((page, id), due) != due { @schedule(due, :wake(page, id)) }
}

// A repeat comes one more delay after its original, so it can arrive well out of date.
fn Simulation.send(edit self, page: Int, id: MessageId) {
  arrival = @now + @draw_delay()
  will_repeat = @rng.below(100) < @settings.repeat
  @schedule(arrival, :deliver(page, id, is_repeat: false, is_last: not will_repeat))
  if will_repeat {
    @schedule(arrival + @draw_delay(), :deliver(page, id, is_repeat: true, is_last: true))
  }
}

fn Simulation.draw_delay(edit self) -> Tick {
  @rng.between(@settings.min_delay, @settings.max_delay)
}
