// These tests run the real main on a simulated machine. This file has the helpers, and the tests of
// the options and exit codes. Each other subject has a file in runs/.
import server/scenarios { CommandResult, run_command }

const tour: [u8] = embed "../examples/tour.txt"
const chain: [u8] = embed "../examples/chain.txt"
const bounce: [u8] = embed "../examples/bounce.txt"
const lock: [u8] = embed "../examples/lock.txt"
const contest: [u8] = embed "../examples/contest.txt"
const counters: [u8] = embed "../examples/counters.txt"
const counters_apart: [u8] = embed "../examples/counters-apart.txt"
const readme: [u8] = embed "../README.md"

pub fn with_tool(scene: fn()) {
  scenarios.run(main, autostart: false, () => {
    scenarios.write_file("tour", tour)
    scenarios.write_file("chain", chain)
    scenarios.write_file("bounce", bounce)
    scenarios.write_file("lock", lock)
    scenarios.write_file("contest", contest)
    scene()
  })
}

// With these options every message takes one tick, so each line can be worked out by hand.
pub const one_tick = "--max-delay 1 --repeat 0"

// Runs a script, and checks all that it prints.
pub fn expect_output(options: Str, input: Str, expected: Str, exit_code: u8 = 0) {
  with_tool(() => {
    expect run_command(options, input: input) == CommandResult { exit_code, stdout: expected }
  })
}

// A script with a sync after each operation.
pub fn one_at_a_time(shape: Str, operations: [Str]) -> Text {
  "{shape}\n{operations.join("\nsync\n")}\nsync\n"
}

test "a run shows values, chases, moves, reboots and contested pages" with scenarios {
  expected = """
         2  page 0 moves from node 0 to node 1
         2  node 1 writes [0] = 42 after 2 ticks, chase 1: 1 > 0
         5  node 0 reads [0] = 42 after 2 ticks, chase 1: 0 > 1
         6  node 2 reads [0] = 42 after 3 ticks, chase 2: 2 > 0 > 1
         7  node 1 goes down
        22  node 1 reboots from its saved state
        37  page 0 moves from node 1 to node 2
        39  node 2 writes [1] = 7 after 32 ticks, chase 1: 2 > 1
        42  node 0 reads [1] = 7 after 2 ticks, chase 1: 0 > 2

    3 reads and 2 writes by tick 42. The longest took 32 ticks.
    19 messages, 0 repeated. Nodes that were down missed 3.

    chase  operations
        1           4
        2           1

    page  owner  moves  longest hold  values
       0      2      2             0  [0]=42 [1]=7

    Page 0 is contested by unrelated writes, which caused 1 of 2 moves.
      node 1 wrote [0]
      node 2 wrote [1]

    """
  with_tool(() => {
    expect run_command("tour {one_tick}") == CommandResult { stdout: expected }
  })
}

// As README.md shows it, with a blank line after.
fn indented(text: Str) -> Text {
  text.lines().map(line => if line.is_empty() { "\n" } else { "    {line}\n" }).join("") + "\n"
}

test "README.md shows its first script whole, and both runs just as they print" with scenarios {
  expect readme.contains(indented(counters.utf8_lossy()))
  with_tool(() => {
    scenarios.write_file("examples/counters.txt", counters)
    scenarios.write_file("examples/counters-apart.txt", counters_apart)
    for args in ["examples/counters.txt", "examples/counters-apart.txt --show summary"] {
      expect readme.contains(indented("$ tmp/main {args}\n{run_command(args).stdout}"))
    }
  })
}

test "--show chooses how much is printed" with scenarios {
  with_tool(() => {
    expect run_command("tour --show summary").stdout.starts_with("3 reads and 2 writes")
    output = run_command("tour --show messages --max-delay 1 --repeat 100").stdout
    expect output.starts_with("     1      1 -> 0, page 0: node 1 asks to write, guess 0@0\n")
    expect output.contains("2 -> 1, page 0: node 2 asks to write, guess 1@1 (repeat) (lost)\n")
  })
}

// Node 1 reads 200 of node 0's pages, so each read is one round trip.
fn round_trips(options: Str) -> Text {
  var input = "nodes 2 pages 400 page-size 1\n"
  for page in 0..400 by 2 { input += "1 read {page}\n" }
  run_command(options, input: input).stdout
}

test "--min-delay and --max-delay set how long a round trip can take" with scenarios {
  with_tool(() => {
    for (options, least, greatest) in [
      ("", 2, 10),
      ("--min-delay 5", 10, 10),
      ("--min-delay 3 --max-delay 4", 6, 8),
    ] {
      output = round_trips(options)
      for ticks in 0..20 {
        expect output.contains(" after {ticks} tick") == (least <= ticks <= greatest)
      }
    }
  })
}

test "--repeat sets how many of 400 messages arrive twice" with scenarios {
  with_tool(() => {
    // These are four standard deviations each way.
    for (percent, least, most) in [(0, 0, 0), (10, 16, 64), (50, 160, 240), (100, 400, 400)] {
      output = round_trips("--repeat {percent} --show messages")
      repeats = output.count("(repeat)")
      expect least <= repeats <= most
      expect output.contains("\n400 messages, {repeats} repeated.")
    }
  })
}

test "with --repeat 100, a request and its copy each arrive twice, for one read" with scenarios {
  input = """
    nodes 2 pages 1 page-size 1
    1 read 0

    """
  expected = """
         1      1 -> 0, page 0: node 1 asks to read, guess 0@0
         2      1 -> 0, page 0: node 1 asks to read, guess 0@0 (repeat)
         2      0 -> 1, page 0: copy of version 0, guess 0@0
         2  node 1 reads [0] = 0 after 2 ticks, chase 1: 1 > 0
         3      0 -> 1, page 0: copy of version 0, guess 0@0 (repeat)

    1 read and 0 writes by tick 2. The longest took 2 ticks.
    2 messages, 2 repeated. Nodes that were down missed 0.

    chase  operations
        1           1

    page  owner  moves  longest hold  values
       0      0      0             0

    No page is contested by unrelated writes.

    """
  expect_output("--max-delay 1 --repeat 100 --show messages", input, expected)
}

test "a least delay above the greatest is a bad option, and nothing runs" with scenarios {
  with_tool(() => {
    result = run_command("--min-delay 6", input: "nodes 1 pages 1 page-size 1\n0 read 0\n")
    expect result.exit_code == 2 and result.stdout == "" and result.stderr.contains("--max-delay")
  })
}

test "each option has its default" with scenarios {
  with_tool(() => {
    defaults = "--seed 1 --min-delay 1 --max-delay 5 --repeat 10 --hold-limit 80 --show operations"
    output = run_command("bounce").stdout
    expect output == run_command("bounce {defaults}").stdout
    expect output.contains("holds it for 80 ticks")
  })
}

test "the help lists --hold-locks, which takes no value" with scenarios {
  with_tool(() => {
    expect run_command("--help").stdout
      .contains("\n  --hold-locks    a lock's holder keeps the page")
    expect run_command("--hold-locks lock").exit_code == 0
    expect run_command("--hold-locks=1 lock").exit_code == 2
  })
}

test "a seed repeats its run, and another seed gives another" with scenarios {
  with_tool(() => {
    expect run_command("tour --seed 5") == run_command("tour --seed 5")
    expect run_command("tour --seed 5") != run_command("tour --seed 6")
  })
}

test "standard input, and each exit code" with scenarios {
  with_tool(() => {
    expect run_command("", input: "nodes 1 pages 1 page-size 1")
      == CommandResult { stdout: "The script has no reads or writes.\n" }
    expect run_command("", input: "nodes 2 pages 1 page-size 1\n2 read 0") == CommandResult {
      exit_code: 1,
      stderr: "pages: line 2: a node must be a whole number from 0 to 1, not '2'\n",
    }

    expect run_command("x")
      == CommandResult { exit_code: 2, stderr: "pages: \"x\": no such file or folder\n" }
    expect run_command("tour --min-delay 6").stderr.contains("--min-delay is above --max-delay")
    for option in ["--min-delay 0", "--repeat 101", "--hold-limit -1", "--show all"] {
      expect run_command("tour {option}").exit_code == 2
    }
  })
}

test "a reader that goes away ends the tool with 141" with scenarios {
  with_tool(() => {
    process = scenarios.start_command("tour")
    process.close_output()
    expect process.wait_for_exit(1m) == 141
  })
}
