// Random scripts and networks, for the tests of the simulation and of its report.
import random
import ./messages { NodeId }
import ./script { Action, Phase, Reboot, Script, Shape }
import ./simulation { Settings }
import ./waits { Condition }

fn random_amount(edit rng: random.Rng) -> Int {
  match rng.below(8) {
    0 => Int.max_value()
    1 => Int.min_value()
    else => rng.between(-3, 3)
  }
}

fn random_phase(edit rng: random.Rng, shape: Shape) -> Phase {
  var phase = Phase {}
  for _ in 0..rng.below(60) {
    (id, address) = (rng.below(shape.nodes), rng.below(shape.pages * shape.page_size))
    edit actions = phase.actions.get_or_insert(id, [])
    match rng.below(12) {
      0..=3 => actions.push(:run(:read(address), rng.between(1, 4)))
      4..=7 => actions.push(:run(:write(address, rng.below(1_000_000)), rng.between(1, 4)))
      8 => actions.push(:pause(rng.below(30)))
      9..=10 => actions.push(:run(:add(address, random_amount(edit rng)), rng.between(1, 4)))
      else => phase.reboots.push(Reboot { node: id, at: rng.below(150), down_for: rng.below(40) })
    }
  }

  phase
}

pub fn random_run(seed: u32) -> (Script, Settings) {
  var rng = random.new(seed)
  shape = Shape { nodes: rng.between(1, 7), pages: rng.between(1, 3), page_size: rng.between(1, 3) }
  script = Script { shape, phases: [random_phase(edit rng, shape), random_phase(edit rng, shape)] }
  (script, random_settings(edit rng, seed))
}

fn random_settings(edit rng: random.Rng, seed: u32) -> Settings {
  Settings {
    seed,
    min_delay: 1,
    max_delay: rng.between(1, 12),
    repeat: 25 * rng.below(5),
    hold_limit: 10 * rng.below(4),
  }
}

// Even addresses are mostly locks and odd ones counters, so that most waits end.
fn cooperating_phase(edit rng: random.Rng, shape: Shape, first_line: Int) -> Phase {
  var phase = Phase {}
  cells = shape.pages * shape.page_size
  for line in first_line..first_line + rng.below(40) {
    (id, lock) = (rng.below(shape.nodes), 2 * rng.below(cells / 2))
    (counter, any_cell) = (2 * rng.below(cells / 2) + 1, rng.below(cells))
    edit actions = phase.actions.get_or_insert(id, [])
    match rng.below(20) {
      0..=5 => actions.extend([
        Action.until(Condition { line, address: lock, goal: :lock }),
        :run(:add(counter, 1), 1),
        :run(:write(lock, 0), 1),
      ])
      6..=8 => actions.push(:run(:add(counter, 1), rng.between(1, 3)))
      9..=11 => actions.push(:until(Condition {
        line,
        address: counter,
        goal: :at_least(rng.between(-1, 4)),
      }))
      12 => actions.push(:run(:write(any_cell, max(rng.between(-6, 3), 0)), 1))
      13 => actions.push(:run(:read(any_cell), 1))
      14..=15 => actions.push(:pause(rng.below(30)))
      else => phase.reboots.push(Reboot { node: id, at: rng.below(150), down_for: rng.below(20) })
    }
  }

  phase
}

// A script with awaits and locks. Some get stuck, some have no reboots, and some have even delays.
pub fn random_cooperation(seed: u32) -> (Script, Settings) {
  var rng = random.new(seed)
  shape = Shape { nodes: rng.between(1, 7), pages: 2, page_size: rng.between(1, 3) }
  var phases: List<Phase> = [
    cooperating_phase(edit rng, shape, 2),
    cooperating_phase(edit rng, shape, 100),
  ]
  if rng.below(3) == 0 {
    for edit phase in phases { phase.reboots.clear() }
  }

  settings = random_settings(edit rng, seed)
  min_delay = if rng.below(2) == 0 { settings.max_delay } else { 1 }
  (Script { shape, phases }, Settings { ..settings, min_delay })
}

// A turn under one lock or two. Some outlast the limit, and some never free their lock.
fn random_turn(edit rng: random.Rng, id: NodeId, cells: Int, line: Int) -> List<Action> {
  addresses =
    Set.of([rng.below(cells), rng.below(cells)]).keys().first_items(rng.between(1, 2)).sorted()
  var actions = addresses.map(address => Action.until(Condition { line, address, goal: :lock }))
  for address in addresses {
    actions.push(:pause(rng.below(30)))
    match rng.below(16) {
      0 => {}
      1..=3 => actions.push(:run(:add(address, -(id + 1)), 1))
      4..=5 => actions.extend([Action.run(:write(address, 1), 1), :run(:add(address, -1), 1)])
      else => actions.push(:run(:write(address, 0), 1))
    }
  }

  actions
}

fn locking_phase(edit rng: random.Rng, shape: Shape, first_line: Int, reboots: Bool) -> Phase {
  var phase = Phase {}
  cells = shape.pages * shape.page_size
  for line in first_line..first_line + rng.below(25) {
    (id, address) = (rng.below(shape.nodes), rng.below(cells))
    edit actions = phase.actions.get_or_insert(id, [])
    match rng.below(10) {
      0..=4 => actions.append(random_turn(edit rng, id, cells, line))
      5..=6 => actions.push(:run(:write(address, if rng.below(8) == 0 { id + 1 } else { 0 }), 1))
      7 => actions.push(:run(:read(address), 1))
      else => if reboots {
        phase.reboots.push(Reboot { node: id, at: rng.below(200), down_for: rng.below(40) })
      }
    }
  }

  phase
}

// A script in which nodes keep locks for a while, with `--hold-locks`.
pub fn random_locking(seed: u32) -> (Script, Settings) {
  var rng = random.new(seed)
  shape = Shape { nodes: rng.between(2, 6), pages: rng.between(1, 2), page_size: rng.between(1, 3) }
  reboots = rng.below(2) == 0
  phases = [2, 100].map(first_line => locking_phase(edit rng, shape, first_line, reboots))
  settings = random_settings(edit rng, seed)
  (
    Script { shape, phases },
    Settings { ..settings, hold_limit: 30 * rng.below(5), hold_locks: true },
  )
}
