// These tests run whole scripts, since a wait ends by what the other nodes do.
import ./messages { NodeId, Tick }
import ./script { parse }
import ./simulation { Settings }

const steady = Settings { seed: 1, min_delay: 2, max_delay: 2, repeat: 0, hold_limit: 0 }

// The ticks at which each of a node's operations began.
fn start_times(id: NodeId, lines: Str, settings: Settings = steady) -> List<Tick> {
  var times = List<Tick>()
  _ = simulation.run(parse("nodes 3 pages 2 page-size 2\n{lines}"), settings, (time, event) => {
    if event is :finished(finish) and finish.node == id { times.push(time - finish.took) }
  })

  times
}

test "a node reads again one tick after its copy is invalidated, for any cell of the page" {
  expect start_times(1, "1 await 0 1\n0 wait 10\n0 write {each(0, 1)} 1") == [0, 13]
}

test "an owner serves readers while it waits, and reads again one tick after it hands over" {
  expect start_times(0, "0 await 0 1\n2 read 0\n1 wait 10\n1 write 0 1") == [0, 13]
}

test "a node doesn't read again for what happens to another page" {
  expect start_times(1, "1 await 0 1\n2 wait 10\n2 write 2 1") == [0]
}

test "a node that goes down reads again once, at the tick when it's back" {
  id = each(0, 1)  // the owner, or a node with a copy
  expect start_times(id, "{id} await 0 1\n{id} reboot at 10 for 5") == [0, 15]
  expect start_times(id, "{id} await 0 1\n{id} reboot at 10 for 0") == [0, 10]
  expect start_times(id, "{id} await 0 1\n{id} reboot at 10 for 5\n{id} reboot at 12 for 8")
    == [0, 20]
}

test "a reboot and an invalidation together cause one read" {
  lines = "1 await 0 1\n0 wait 10\n0 write 0 1\n"
  expect start_times(1, "{lines}1 reboot at 12 for 0") == [0, 12]
  expect start_times(1, "{lines}1 reboot at 13 for 0") == [0, 13]
  expect start_times(1, "{lines}1 reboot at 13 for 7") == [0, 20]
}

test "a reboot during a read doesn't cause another" {
  expect start_times(1, "1 await 0 1\n1 reboot at 1 for 9") == [0]
}

// Node 1 gets the page at tick 18, with a hold of 3. It reads at 21, just before its timer is run.
test "an owner that hands the page over in the step of its read still reads again" {
  bounce = "1 write 0 0\nsync\n2 write 0 0\nsync\n1 write 0 0\n"
  lines = "{bounce}1 wait 2\n1 await 0 1\n2 wait 4\n2 write 0 1"
  expect start_times(1, lines, Settings { ..steady, hold_limit: 3 }) == [0, 14, 21, 22]
}

test "a lock is tried one tick after a read of 0, or when its node is back" {
  expect start_times(1, "1 lock 0") == [0, 5]
  expect start_times(1, "1 lock 0\n1 reboot at 5 for 10") == [0, 15]
}
