// Random scripts and networks, for the tests of the simulation and of its report.
import random
import ./script { Phase, Reboot, Script, Shape }
import ./simulation { Settings }

fn random_amount(edit rng: random.Rng) -> Int {
  match rng.below(8) {
    0 => Int.max_value()
    1 => Int.min_value()
    else => rng.between(-3, 3)
  }
}

fn random_phase(edit rng: random.Rng, shape: Shape) -> Phase {
  var phase = Phase {}
  for _ in 0..rng.below(60) {
    (id, address) = (rng.below(shape.nodes), rng.below(shape.pages * shape.page_size))
    edit actions = phase.actions.get_or_insert(id, [])
    match rng.below(12) {
      0..=3 => actions.push(:run(:read(address), rng.between(1, 4)))
      4..=7 => actions.push(:run(:write(address, rng.below(1_000_000)), rng.between(1, 4)))
      8 => actions.push(:wait(rng.below(30)))
      9..=10 => actions.push(:run(:add(address, random_amount(edit rng)), rng.between(1, 4)))
      else => phase.reboots.push(Reboot { node: id, at: rng.below(150), down_for: rng.below(40) })
    }
  }

  phase
}

pub fn random_run(seed: u32) -> (Script, Settings) {
  var rng = random.new(seed)
  shape = Shape { nodes: rng.between(1, 7), pages: rng.between(1, 3), page_size: rng.between(1, 3) }
  script = Script { shape, phases: [random_phase(edit rng, shape), random_phase(edit rng, shape)] }
  settings = Settings {
    seed,
    min_delay: 1,
    max_delay: rng.between(1, 12),
    repeat: 25 * rng.below(5),
    hold_limit: 10 * rng.below(4),
  }

  (script, settings)
}
