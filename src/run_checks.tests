// Checks a whole run against the rules, going only by its script, its events and its outcome.
import ./messages { NodeId, Tick }
import ./script { Script, Shape }
import ./simulation { Arrival, Event, Finish, Settings, Stuck }
import ./waits { Condition, Tally }

// Runs a script, and checks its events against one plain array.
pub fn checked_run(script: Script, settings: Settings) -> List<(Tick, Event)> {
  var events = List<(Tick, Event)>()
  outcome = simulation.run(script, settings, (time, event) => events.push((time, event)))
  expect events.map(event => event.0).is_sorted()

  var memory = Map<Int, Int>(), owners = Map<Int, NodeId>(), down = Set<NodeId>()
  size = script.shape.page_size
  for (_, event) in events {
    match event {
      :down(id) => {
        expect not down.has(id)
        down.add(id)
      }
      :up(id) => expect down.swap_remove(id)
      :arrived(arrival) => expect arrival.is_lost == down.has(arrival.message.to)
      :moved(move) => {
        expect move.from == (owners.get(move.page) else move.page % script.shape.nodes)
        expect 0 <= move.hold <= settings.hold_limit
        owners[move.page] = move.to
      }
      :finished(Finish { node: id, completion, .. }) => {
        expect not down.has(id)
        address = completion.operation.address()
        found = memory.get(address) else 0
        match completion.operation {
          :read(_) => expect completion.value == found
          :write(_, value) => expect completion.value == value
          :add(_, amount) => expect completion.value == found +% amount
          :try_lock(_) => expect (completion.value, completion.has_failed)
            == if found == 0 { (id + 1, false) } else { (found, true) }
        }

        if completion.operation is not :read(_) {
          expect id == (owners.get(address / size) else address / size % script.shape.nodes)
          memory[address] = completion.value
        }
      }
    }
  }

  cells = outcome.pages.values().flat_map(page => page.cells.entries())
  expect Map.of_pairs(cells) == memory
  expect outcome.stuck == follow_script(script, events, memory)
  check_await_and_lock_times(events, script.shape, settings)
  check_chases(events, script.shape)
  check_chase_times(events, settings)
  check_copies(events, script.shape)
  if script.phases.all(phase => phase.reboots.is_empty()) {
    check_time_bound(events, script.shape, settings)
  }

  events
}

pub fn are_distinct(ids: [NodeId]) -> Bool { Set.of(ids).size == ids.size }

// No request reaches a node twice, whether or not it's answered. The chase that an operation
// reports is a path that one of its own requests took over the network, hop by hop.
fn check_chases(events: [(Tick, Event)], shape: Shape) {
  var traveled = Set<(Int, Int, List<NodeId>)>()  // a page, a ticket, and a path from the asker
  var finished = Map<(Int, NodeId), Int>()        // how many operations, by page and node
  for (_, event) in events {
    if event is :arrived(Arrival { page, message, is_lost: false, .. })
        and message.body is :request(request) {
      so_far = [request.from] + request.chase
      expect so_far.last() == message.from
      expect request.chase.is_empty() or traveled.has((page, request.ticket, so_far))
      expect are_distinct(so_far + [message.to])
      traveled.add((page, request.ticket, so_far + [message.to]))
    }

    if event is :finished(Finish { node: id, completion, .. }) {
      page = shape.page_of(completion.operation.address())
      finished.increment((page, id))
      expect completion.chase == []
        or traveled.has((page, finished[(page, id)], [id] + completion.chase))
    }
  }
}

// An operation lasts long enough for each hop that it reports, and for the answer. A read that had
// to wait reports a chase.
fn check_chase_times(events: [(Tick, Event)], settings: Settings) {
  for (_, event) in events {
    :finished(Finish { took, completion, .. }) = event else continue
    if completion.chase != [] {
      expect took >= (completion.chase.size + 1) * settings.min_delay
    } else if completion.operation is :read(_) {
      expect took == 0
    }
  }
}

// A node reads only a page that it owns, or that it has been sent a copy of since it last rebooted.
fn check_copies(events: [(Tick, Event)], shape: Shape) {
  var copies = Map<NodeId, Set<Int>>(), owners = Map<Int, NodeId>()
  for (_, event) in events {
    match event {
      :arrived(Arrival { page, message, is_lost, .. }) => {
        if message.body is :share(_, _) and not is_lost {
          copies.get_or_insert(message.to, Set()).add(page)
        }
      }
      :moved(move) => owners[move.page] = move.to
      :finished(Finish { node: id, completion, .. }) => {
        page = completion.operation.address() / shape.page_size
        expect id == (owners.get(page) else page % shape.nodes) or copies.get(id)?.has(page) == true
      }
      :down(id) => _ = copies.swap_remove(id)
      :up(_) => {}
    }
  }
}

// Rule 7 of NOTES.md, for a run with no reboots.
fn check_time_bound(events: [(Tick, Event)], shape: Shape, settings: Settings) {
  for (_, event) in events {
    :finished(finish) = event else continue
    if finish.completion.operation is not :read(_) or settings.min_delay == settings.max_delay {
      expect finish.took <= shape.nodes * (settings.hold_limit + 8 * settings.max_delay)
    }
  }
}

// Follows a node's await or lock through its next operations. Returns false if they run out first.
fn follow_wait(condition: Condition, edit finishes: Deque<(Tick, Finish)>) -> Bool {
  (first_time, first) = finishes.first() else panic("a wait begins with a read")
  var tally = Tally { started_at: first_time - first.took }
  while finishes.pop_front() is some((_, reading)) {
    expect reading.completion.operation == :read(condition.address)
    tally.reads += 1
    expect reading.must_wait == is_blocked(condition, reading.completion.value)
    if not reading.must_wait and condition.goal is :at_least(_) {
      expect reading.ended_wait == tally
      return true
    }

    expect reading.ended_wait is none
    if reading.must_wait { continue }
    (_, attempt) = finishes.pop_front() else panic("a read of 0 is followed by a try")
    expect attempt.completion.operation == :try_lock(condition.address) and not attempt.must_wait
    if not attempt.completion.has_failed {
      expect attempt.ended_wait == tally
      return true
    }

    expect attempt.ended_wait is none and not finishes.is_empty()
    tally.failed_locks += 1
  }

  false
}

fn is_blocked(condition: Condition, value: Int) -> Bool {
  if condition.goal is :at_least(least) { value < least } else { value != 0 }
}

// Each node's operations are just those that its lines call for. Returns the nodes that are stuck.
fn follow_script(script: Script, events: [(Tick, Event)], memory: Map<Int, Int>) -> List<Stuck> {
  var finished = Map<NodeId, Deque<(Tick, Finish)>>(), stuck = List<Stuck>()
  for (time, event) in events {
    if event is :finished(finish) {
      finished.get_or_insert(finish.node, Deque()).push_back((time, finish))
    }
  }

  for phase in script.phases {
    for id in phase.actions.keys().sorted() {
      edit finishes = finished.get_or_insert(id, Deque())
      for action in phase.actions[id] {
        match action {
          :run(operation, times) => for _ in 0..times {
            (_, finish) = finishes.pop_front() else panic("node {id} left a line undone")
            expect finish.completion.operation == operation
            expect not finish.must_wait and finish.ended_wait is none
          }
          :until(condition) => if not follow_wait(condition, edit finishes) {
            value = memory.get(condition.address) else 0
            expect is_blocked(condition, value)
            stuck.push(Stuck { node: id, line: condition.line, address: condition.address, value })
            break
          }
          :pause(_) => {}
        }
      }
    }

    if not stuck.is_empty() { break }
  }

  expect finished.all((_, finishes) => finishes.is_empty())
  stuck
}

// The first tick from `time` on at which a node is up.
fn up_from(time: Tick, id: NodeId, events: [(Tick, Event)]) -> Tick {
  latest =
    events.last_where(((at, event)) => at <= time and (event == :down(id) or event == :up(id)))
  if latest?.1 != :down(id) { return time }
  events.first_where(((at, event)) => at > time and event == :up(id))?.0
    else panic("a node comes back")
}

// When the node that printed `waits on` at `index` is due to read again, if it ever is. Only a
// grant's arrival is reported, so this takes it that the grant took `delay` ticks.
fn due_to_read(index: Int, events: [(Tick, Event)], shape: Shape, delay: Tick) -> Tick? {
  :finished(reading) = events[index].1 else panic("it's a read")
  (id, page) = (reading.node, reading.completion.operation.address() / shape.page_size)
  moves = events[..index].count(((_, event)) => event is :moved(move) and move.page == page)
  writes = events[..index].count(
    ((_, event)) => event is :finished(Finish { completion, .. })
      and completion.operation is not :read(_)
      and completion.operation.address() / shape.page_size == page
  )

  var times = List<Tick>()
  for (time, event) in events[index..] {
    if event == :down(id) { times.push(time) }
    :arrived(arrival) = event else continue
    message = arrival.message
    if arrival.page != page { continue }
    if message.to == id and message.body == :invalidate(writes) { times.push(time + 1) }
    if message.from == id and message.body is :grant(granted) and granted.epoch > moves {
      times.push(time - delay + 1)
    }
  }

  times.min()
}

// Within an await or a lock, each operation starts at just the tick that it should.
fn check_await_and_lock_times(events: [(Tick, Event)], shape: Shape, settings: Settings) {
  for index, (time, event) in events {
    :finished(finish) = event else continue
    (id, done) = (finish.node, finish.completion)
    next = events[index + 1..].first_where(
      ((_, later)) => later is :finished(other) and other.node == id
    )
    if finish.must_wait {
      earliest = due_to_read(index, events, shape, settings.max_delay)
      latest = due_to_read(index, events, shape, settings.min_delay)
      expect (next is none) == (latest is none)
      if next is some((end, :finished(reading))) and (earliest, latest) is (some(low), some(high)) {
        expect up_from(max(low, time), id, events)
          <= end - reading.took
          <= up_from(high, id, events)
      }
    } else if next is some((end, :finished(following))) {
      if done.has_failed or following.completion.operation is :try_lock(_) {
        expect end - following.took == up_from(time + 1, id, events)
      }
    }
  }
}
