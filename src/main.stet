// The command: reads a script, simulates it, and prints what happened.
import cli
import io
import system
import ./report { Summary }
import ./script { Script, Span }
import ./simulation { Delay, Percent, Settings }

// Simulates nodes that share one array by moving each page to its latest writer.
data Options {
  file: cli.File?,             // the script, or else standard input
  seed: Int = 1,               // chooses the network's delays and repeats
  min_delay: Delay = 1,        // the fewest ticks that a message takes
  max_delay: Delay = 5,        // the most ticks that a message takes
  repeat: Percent = 10,        // the percentage of messages that arrive twice
  hold_limit: Span = 80,       // the longest hold on a page, or 0 for no holds
  hold_locks: Bool,            // a lock's holder keeps the page, up to --hold-limit
  show: Detail = :operations,  // how much to print
} where min_delay <= max_delay, "--min-delay is above --max-delay"

type Detail = summary | operations | messages

Options is cli.Cli { file as "SCRIPT", show as "--show" }

fn Options.settings(self) -> Settings {
  Settings {
    seed: @seed,
    min_delay: @min_delay,
    max_delay: @max_delay,
    repeat: @repeat,
    hold_limit: @hold_limit,
    hold_locks: @hold_locks,
  }
}

fn Detail.includes(self, event: simulation.Event) -> Bool {
  match self {
    :summary => false
    :operations => event is not :arrived(_)
    :messages => true
  }
}

// Returns true if some node got stuck.
fn print_run(loaded: Script, options: Options) -> Bool {
  var is_stuck = false
  io.with_stdout(add => {
    var summary = Summary(loaded.shape), has_printed = false
    outcome = simulation.run(loaded, options.settings(), (time, event) => {
      summary.add(time, event)
      if options.show.includes(event) {
        add(report.event_line(time, event))
        has_printed = true
      }
    })

    if has_printed { add("\n") }
    add(summary.text(outcome.pages))
    is_stuck = not outcome.stuck.is_empty()
    if is_stuck { add("\n") }
    for stuck in outcome.stuck { add(report.stuck_line(stuck)) }
  })

  is_stuck
}

fn main() -> u8 {
  options = cli.read<Options>("pages") catch e { return cli.report(e) }
  bytes = io.reader_or_stdin(options.file?.path()).read_all() catch e {
    return io.report(2, "pages: {e}")
  }

  loaded = script.parse(bytes.utf8_lossy()) catch e {
    return io.report(1, "pages: line {e.line}: {system.unquoted_line(e.problem)}")
  }

  is_stuck = print_run(loaded, options) catch e {
    return io.report(3, "pages: output was lost: {e}")
  }

  if is_stuck { 4 } else { 0 }
}
