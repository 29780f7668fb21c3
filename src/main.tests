// These tests run the real main on a simulated machine.
import server/scenarios { CommandResult, run_command }

const tour: [u8] = embed "../examples/tour.txt"
const chain: [u8] = embed "../examples/chain.txt"
const bounce: [u8] = embed "../examples/bounce.txt"
const lock: [u8] = embed "../examples/lock.txt"
const contest: [u8] = embed "../examples/contest.txt"

fn with_tool(scene: fn()) {
  scenarios.run(main, autostart: false, () => {
    scenarios.write_file("tour", tour)
    scenarios.write_file("chain", chain)
    scenarios.write_file("bounce", bounce)
    scenarios.write_file("lock", lock)
    scenarios.write_file("contest", contest)
    scene()
  })
}

// With these options every message takes one tick, so each line can be worked out by hand.
const one_tick = "--max-delay 1 --repeat 0"

// Runs a script, and checks all that it prints.
fn expect_output(options: Str, input: Str, expected: Str, exit_code: u8 = 0) {
  with_tool(() => {
    expect run_command(options, input: input) == CommandResult { exit_code, stdout: expected }
  })
}

// A script with a sync after each operation.
fn one_at_a_time(shape: Str, operations: [Str]) -> Text {
  "{shape}\n{operations.join("\nsync\n")}\nsync\n"
}

test "a run shows values, chases, moves, reboots and contested pages" with scenarios {
  expected = """
         2  page 0 moves from node 0 to node 1
         2  node 1 writes [0] = 42 after 2 ticks, chase 1: 1 > 0
         5  node 0 reads [0] = 42 after 2 ticks, chase 1: 0 > 1
         6  node 2 reads [0] = 42 after 3 ticks, chase 2: 2 > 0 > 1
         7  node 1 goes down
        22  node 1 reboots from its saved state
        37  page 0 moves from node 1 to node 2
        39  node 2 writes [1] = 7 after 32 ticks, chase 1: 2 > 1
        42  node 0 reads [1] = 7 after 2 ticks, chase 1: 0 > 2

    3 reads and 2 writes by tick 42. The longest took 32 ticks.
    19 messages, 0 repeated. Nodes that were down missed 3.

    chase  operations
        1           4
        2           1

    page  owner  moves  longest hold  values
       0      2      2             0  [0]=42 [1]=7

    Page 0 is contested by unrelated writes, which caused 1 of 2 moves.
      node 1 wrote [0]
      node 2 wrote [1]

    """
  with_tool(() => {
    expect run_command("tour {one_tick}") == CommandResult { stdout: expected }
  })
}

test "writes, one at a time, each chase the last writer" with scenarios {
  input = one_at_a_time("nodes 3 pages 1 page-size 2", [
    "1 write 0 1", "2 write 0 2", "0 write 0 3", "1 read 0",
  ])
  expected = """
         2  page 0 moves from node 0 to node 1
         2  node 1 writes [0] = 1 after 2 ticks, chase 1: 1 > 0
         6  page 0 moves from node 1 to node 2
         6  node 2 writes [0] = 2 after 3 ticks, chase 2: 2 > 0 > 1
         9  page 0 moves from node 2 to node 0
         9  node 0 writes [0] = 3 after 2 ticks, chase 1: 0 > 2
        13  node 1 reads [0] = 3 after 3 ticks, chase 2: 1 > 2 > 0

    1 read and 3 writes by tick 13. The longest took 3 ticks.
    15 messages, 0 repeated. Nodes that were down missed 0.

    chase  operations
        1           2
        2           2

    page  owner  moves  longest hold  values
       0      0      3             0  [0]=3

    No page is contested by unrelated writes.

    """
  expect_output("{one_tick} --hold-limit 0", input, expected)
}

test "a read, on its own, points the nodes on its way at the owner" with scenarios {
  input = one_at_a_time("nodes 3 pages 1 page-size 2", [
    "1 write 0 1", "2 read 0", "0 write 0 2", "0 write 0 3",
  ])
  expected = """
         2  page 0 moves from node 0 to node 1
         2  node 1 writes [0] = 1 after 2 ticks, chase 1: 1 > 0
         6  node 2 reads [0] = 1 after 3 ticks, chase 2: 2 > 0 > 1
         9  page 0 moves from node 1 to node 0
        11  node 0 writes [0] = 2 after 4 ticks, chase 1: 0 > 1
        12  node 0 writes [0] = 3

    1 read and 3 writes by tick 12. The longest took 4 ticks.
    12 messages, 0 repeated. Nodes that were down missed 0.

    chase  operations
        0           1
        1           2
        2           1

    page  owner  moves  longest hold  values
       0      0      2             0  [0]=3

    No page is contested by unrelated writes.

    """
  expect_output("{one_tick} --hold-limit 0", input, expected)
}

test "reads, one at a time, shorten the chain for each other" with scenarios {
  input = one_at_a_time("nodes 4 pages 1 page-size 2", [
    "1 write 0 1", "2 write 0 2", "3 write 0 3", "1 read 0", "2 read 0", "0 read 0",
  ])
  expected = """
         2  page 0 moves from node 0 to node 1
         2  node 1 writes [0] = 1 after 2 ticks, chase 1: 1 > 0
         6  page 0 moves from node 1 to node 2
         6  node 2 writes [0] = 2 after 3 ticks, chase 2: 2 > 0 > 1
        10  page 0 moves from node 2 to node 3
        10  node 3 writes [0] = 3 after 3 ticks, chase 2: 3 > 0 > 2
        14  node 1 reads [0] = 3 after 3 ticks, chase 2: 1 > 2 > 3
        17  node 2 reads [0] = 3 after 2 ticks, chase 1: 2 > 3
        20  node 0 reads [0] = 3 after 2 ticks, chase 1: 0 > 3

    3 reads and 3 writes by tick 20. The longest took 3 ticks.
    21 messages, 0 repeated. Nodes that were down missed 0.

    chase  operations
        1           3
        2           3

    page  owner  moves  longest hold  values
       0      3      3             0  [0]=3

    No page is contested by unrelated writes.

    """
  expect_output("{one_tick} --hold-limit 0", input, expected)
}

test "writes, one at a time, can still make a page bounce" with scenarios {
  input = one_at_a_time("nodes 3 pages 1 page-size 2", [
    "1 write 0 1", "2 write 1 2", "1 write 0 3", "0 read 1",
  ])
  expected = """
         2  page 0 moves from node 0 to node 1
         2  node 1 writes [0] = 1 after 2 ticks, chase 1: 1 > 0
         6  page 0 moves from node 1 to node 2, which holds it for 1 tick
         6  node 2 writes [1] = 2 after 3 ticks, chase 2: 2 > 0 > 1
         9  page 0 moves from node 2 to node 1, which holds it for 2 ticks
         9  node 1 writes [0] = 3 after 2 ticks, chase 1: 1 > 2
        13  node 0 reads [1] = 2 after 3 ticks, chase 2: 0 > 2 > 1

    1 read and 3 writes by tick 13. The longest took 3 ticks.
    15 messages, 0 repeated. Nodes that were down missed 0.

    chase  operations
        1           2
        2           2

    page  owner  moves  longest hold  values
       0      1      3             2  [0]=3 [1]=2

    Page 0 is contested by unrelated writes, which caused 2 of 3 moves.
      node 1 wrote [0]
      node 2 wrote [1]

    """
  expect_output("{one_tick} --hold-limit 80", input, expected)
}

test "the summary has a page's longest hold, after a quiet stay has ended it" with scenarios {
  input = "nodes 3 pages 1 page-size 1\n"
    + ["1 write 0 1", "2 write 0 2", "1 write 0 3", "2 wait 50\n2 write 0 4"].join("\nsync\n")
  with_tool(() => {
    output = run_command(one_tick, input: input).stdout
    expect output.contains("    62  page 0 moves from node 1 to node 2\n")
    expect output.contains("longest hold  values\n   0      2      4             2  [0]=4\n")
  })
}

test "a long chase shortens the next one" with scenarios {
  with_tool(() => {
    output = run_command("chain").stdout
    expect output.contains("chase 4: 1 > 2 > 3 > 4 > 5\n") and output.contains("chase 1: 2 > 5\n")
    expect output.ends_with("No page is contested by unrelated writes.\n")
  })
}

test "both pages bounce up to the hold limit, but only one for unrelated writes" with scenarios {
  with_tool(() => {
    output = run_command("bounce --hold-limit 33").stdout
    expect output.contains("holds it for 20 ticks") and output.contains("holds it for 33 ticks")
    expect not output.contains("holds it for 40 ticks")
    expect output.contains("Page 0 is contested") and not output.contains("Page 1 is contested")
  })
}

test "--show chooses how much is printed" with scenarios {
  with_tool(() => {
    expect run_command("tour --show summary").stdout.starts_with("3 reads and 2 writes")
    output = run_command("tour --show messages --max-delay 1 --repeat 100").stdout
    expect output.starts_with("     1      1 -> 0, page 0: node 1 asks to write, guess 0@0\n")
    expect output.contains("2 -> 1, page 0: node 2 asks to write, guess 1@1 (repeat) (lost)\n")
  })
}

// Node 1 reads 200 of node 0's pages, so each read is one round trip.
fn round_trips(options: Str) -> Text {
  var input = "nodes 2 pages 400 page-size 1\n"
  for page in 0..400 by 2 { input += "1 read {page}\n" }
  run_command(options, input: input).stdout
}

test "--min-delay and --max-delay set how long a round trip can take" with scenarios {
  with_tool(() => {
    for (options, least, greatest) in [
      ("", 2, 10),
      ("--min-delay 5", 10, 10),
      ("--min-delay 3 --max-delay 4", 6, 8),
    ] {
      output = round_trips(options)
      for ticks in 0..20 {
        expect output.contains(" after {ticks} tick") == (least <= ticks <= greatest)
      }
    }
  })
}

test "--repeat sets how many of 400 messages arrive twice" with scenarios {
  with_tool(() => {
    // These are four standard deviations each way.
    for (percent, least, most) in [(0, 0, 0), (10, 16, 64), (50, 160, 240), (100, 400, 400)] {
      output = round_trips("--repeat {percent} --show messages")
      repeats = output.count("(repeat)")
      expect least <= repeats <= most
      expect output.contains("\n400 messages, {repeats} repeated.")
    }
  })
}

test "each option has its default" with scenarios {
  with_tool(() => {
    defaults = "--seed 1 --min-delay 1 --max-delay 5 --repeat 10 --hold-limit 80 --show operations"
    output = run_command("bounce").stdout
    expect output == run_command("bounce {defaults}").stdout
    expect output.contains("holds it for 80 ticks")
  })
}

test "a seed repeats its run, and another seed gives another" with scenarios {
  with_tool(() => {
    expect run_command("tour --seed 5") == run_command("tour --seed 5")
    expect run_command("tour --seed 5") != run_command("tour --seed 6")
  })
}

test "standard input, and each exit code" with scenarios {
  with_tool(() => {
    expect run_command("", input: "nodes 1 pages 1 page-size 1")
      == CommandResult { stdout: "The script has no reads or writes.\n" }
    expect run_command("", input: "nodes 2 pages 1 page-size 1\n2 read 0") == CommandResult {
      exit_code: 1,
      stderr: "pages: line 2: a node must be a whole number from 0 to 1, not '2'\n",
    }

    expect run_command("x")
      == CommandResult { exit_code: 2, stderr: "pages: \"x\": no such file or folder\n" }
    expect run_command("tour --min-delay 6").stderr.contains("--min-delay is above --max-delay")
    for option in ["--min-delay 0", "--repeat 101", "--hold-limit -1", "--show all"] {
      expect run_command("tour {option}").exit_code == 2
    }
  })
}

test "a reader that goes away ends the tool with 141" with scenarios {
  with_tool(() => {
    process = scenarios.start_command("tour")
    process.close_output()
    expect process.wait_for_exit(1m) == 141
  })
}

test "an add counts as a write, and its sum wraps around" with scenarios {
  input = """
    nodes 3 pages 1 page-size 2
    1 add 0 5 times 2
    sync
    2 add 0 -12
    sync
    0 write 1 9223372036854775807
    0 add 1 1
    0 read 0

    """
  expected = """
         2  page 0 moves from node 0 to node 1
         2  node 1 adds 5, making [0] = 5 after 2 ticks, chase 1: 1 > 0
         3  node 1 adds 5, making [0] = 10
         7  page 0 moves from node 1 to node 2
         7  node 2 adds -12, making [0] = -2 after 3 ticks, chase 2: 2 > 0 > 1
        10  page 0 moves from node 2 to node 0
        10  node 0 writes [1] = 9223372036854775807 after 2 ticks, chase 1: 0 > 2
        11  node 0 adds 1, making [1] = -9223372036854775808
        12  node 0 reads [0] = -2

    1 read and 5 writes by tick 12. The longest took 3 ticks.
    11 messages, 0 repeated. Nodes that were down missed 0.

    chase  operations
        0           3
        1           2
        2           1

    page  owner  moves  longest hold  values
       0      0      3             0  [0]=-2 [1]=-9223372036854775808

    Page 0 is contested by unrelated writes, which caused 1 of 3 moves.
      node 0 wrote [1]
      node 1 wrote [0]
      node 2 wrote [0]

    """
  expect_output("{one_tick} --hold-limit 0", input, expected)
}

test "a repeated await is a mistake, and nothing runs" with scenarios {
  with_tool(() => {
    result =
      run_command("", input: "nodes 2 pages 1 page-size 2\n0 write 0 1\n1 await 0 1 times 2\n")
    expect result.exit_code == 1 and result.stdout == "" and result.stderr.contains("line 3")
  })
}

test "stuck nodes stop the run at a sync, and are listed in order" with scenarios {
  input = """
    nodes 3 pages 1 page-size 2
    2 await 1 1
    2 write 0 9
    0 write 0 -5
    0 await 0 -4
    sync
    1 write 1 1

    """
  expected = """
         0  node 0 writes [0] = -5
         1  node 0 waits on [0] = -5
         2  node 2 waits on [1] = 0 after 2 ticks, chase 1: 2 > 0

    2 reads and 1 write by tick 2. The longest took 2 ticks.
    2 messages, 0 repeated. Nodes that were down missed 0.

    chase  operations
        0           2
        1           1

    page  owner  moves  longest hold  values
       0      0      0             0  [0]=-5

    No page is contested by unrelated writes.

    Node 0 is stuck at line 5, waiting on [0] = -5.
    Node 2 is stuck at line 2, waiting on [1] = 0.

    """
  expect_output("{one_tick} --hold-limit 0", input, expected, exit_code: 4)
  with_tool(() => {
    result = run_command("--show summary", input: input)
    expect result.exit_code == 4 and result.stdout.ends_with("line 2, waiting on [1] = 0.\n")
  })
}

test "a node fails to lock a cell that has been set to its own mark" with scenarios {
  with_tool(() => {
    input = "nodes 2 pages 1 page-size 1\n1 lock 0\n0 wait 1\n0 write 0 2"
    result = run_command(one_tick, input: input)
    expect result.stdout.contains("node 1 fails to lock [0] = 2 ")
    expect result.exit_code == 4
    expect result.stdout.ends_with("\n\nNode 1 is stuck at line 2, waiting on [0] = 2.\n")
  })
}

test "in the example, one node at a time has the lock" with scenarios {
  with_tool(() => {
    result = run_command("lock --seed {each(1..=10)}")
    expect result.exit_code == 0 and result.stdout.contains("node 0 reads [2] = 6")

    // Each turn is three lines by one node.
    marks = [" locks [0]", " making [2]", " writes [0] = 0"]
    turns = result.stdout.lines().filter(line => marks.any(mark => line.contains(mark)))
    expect turns.size == 18
    for turn in turns.chunks(3) {
      for at, line in turn {
        expect line.contains(marks[at]) and line.words().get(2) == turn[0].words().get(2)
      }
    }
  })
}

test "a node waits a billion ticks for a flag, and sends nothing meanwhile" with scenarios {
  input = """
    nodes 3 pages 2 page-size 1
    2 await 1 2
    2 read 0
    0 wait 10
    0 write 0 42
    0 write 1 1
    0 wait 1000000000
    0 add 1 5

    """
  expected = """
         2  node 2 waits on [1] = 0 after 2 ticks, chase 1: 2 > 1
        10  node 0 writes [0] = 42
        13  page 1 moves from node 1 to node 0
        15  node 0 writes [1] = 1 after 4 ticks, chase 1: 0 > 1
        17  node 2 waits on [1] = 1 after 2 ticks, chase 1: 2 > 0
    1000000018  node 0 adds 5, making [1] = 6 after 2 ticks
    1000000020  node 2 reads [1] = 6 after 2 ticks, chase 1: 2 > 0
    1000000023  node 2 reads [0] = 42 after 2 ticks, chase 1: 2 > 0

    4 reads and 3 writes by tick 1000000023. The longest took 4 ticks.
    15 messages, 0 repeated. Nodes that were down missed 0.

    chase  operations
        0           2
        1           5

    page  owner  moves  longest hold  values
       0      0      0             0  [0]=42
       1      0      1             0  [1]=6

    cell  waits  reads  failed locks  total ticks     longest
       1      1      3             0   1000000020  1000000020

    No page is contested by unrelated writes.

    """
  expect_output("{one_tick} --hold-limit 0", input, expected)
}

test "two nodes read a free lock, and one of them fails to take it" with scenarios {
  input = """
    nodes 3 pages 2 page-size 1
    1 lock 0
    1 add 1 10
    1 wait 20
    1 write 0 0
    2 wait 1
    2 lock 0
    2 add 1 1
    2 write 0 0

    """
  expected = """
         2  node 1 reads [0] = 0 after 2 ticks, chase 1: 1 > 0
         3  node 2 reads [0] = 0 after 2 ticks, chase 1: 2 > 0
         5  page 0 moves from node 0 to node 1
         7  node 1 locks [0] = 2 after 4 ticks, chase 1: 1 > 0
         8  page 0 moves from node 1 to node 2, which holds it for 1 tick
         8  node 2 fails to lock [0] = 2 after 4 ticks, chase 2: 2 > 0 > 1
         8  node 1 adds 10, making [1] = 10
         9  node 2 waits on [0] = 2
        31  page 0 moves from node 2 to node 1
        31  node 1 writes [0] = 0 after 2 ticks, chase 1: 1 > 2
        33  node 2 reads [0] = 0 after 2 ticks, chase 1: 2 > 1
        36  page 0 moves from node 1 to node 2, which holds it for 1 tick
        36  node 2 locks [0] = 3 after 2 ticks, chase 1: 2 > 1
        39  page 1 moves from node 1 to node 2
        39  node 2 adds 1, making [1] = 11 after 2 ticks, chase 1: 2 > 1
        40  node 2 writes [0] = 0

    4 reads and 7 writes by tick 40. The longest took 4 ticks.
    26 messages, 0 repeated. Nodes that were down missed 0.

    chase  operations
        0           3
        1           7
        2           1

    page  owner  moves  longest hold  values
       0      2      4             1  [0]=0
       1      2      1             0  [1]=11

    cell  waits  reads  failed locks  total ticks  longest
       0      2      4             1           42       35

    No page is contested by unrelated writes.

    """
  expect_output("{one_tick} --hold-limit 80", input, expected)
}

test "an await can succeed at once, and an owner that waits hands its page over" with scenarios {
  input = """
    nodes 2 pages 1 page-size 2
    0 await 0 0
    0 await 0 1
    1 wait 5
    1 write 1 7
    1 wait 10
    1 add 0 1

    """
  expected = """
         0  node 0 reads [0] = 0
         1  node 0 waits on [0] = 0
         7  page 0 moves from node 0 to node 1
         7  node 1 writes [1] = 7 after 2 ticks, chase 1: 1 > 0
         9  node 0 waits on [0] = 0 after 2 ticks, chase 1: 0 > 1
        20  node 1 adds 1, making [0] = 1 after 2 ticks
        22  node 0 reads [0] = 1 after 2 ticks, chase 1: 0 > 1

    4 reads and 2 writes by tick 22. The longest took 2 ticks.
    9 messages, 0 repeated. Nodes that were down missed 0.

    chase  operations
        0           3
        1           3

    page  owner  moves  longest hold  values
       0      1      1             0  [0]=1 [1]=7

    cell  waits  reads  failed locks  total ticks  longest
       0      2      4             0           21       21

    Page 0 is contested by unrelated writes, which caused 1 needless copy.
      node 1 wrote [0] [1]
      node 0 read [0]

    """
  expect_output("{one_tick} --hold-limit 0", input, expected)
}

test "an add and an await each outlast a reboot" with scenarios {
  input = """
    nodes 3 pages 1 page-size 1
    1 add 0 1
    1 reboot at 2 for 2
    sync
    2 await 0 2
    2 reboot at 10 for 5
    1 wait 30
    1 add 0 1

    """
  expected = """
         2  node 1 goes down
         4  node 1 reboots from its saved state
         6  page 0 moves from node 0 to node 1
         6  node 1 adds 1, making [0] = 1 after 6 ticks, chase 1: 1 > 0
        10  node 2 waits on [0] = 1 after 3 ticks, chase 2: 2 > 0 > 1
        17  node 2 goes down
        22  node 2 reboots from its saved state
        24  node 2 waits on [0] = 1 after 2 ticks, chase 1: 2 > 1
        39  node 1 adds 1, making [0] = 2 after 2 ticks
        41  node 2 reads [0] = 2 after 2 ticks, chase 1: 2 > 1

    3 reads and 2 writes by tick 41. The longest took 6 ticks.
    15 messages, 0 repeated. Nodes that were down missed 1.

    chase  operations
        0           1
        1           3
        2           1

    page  owner  moves  longest hold  values
       0      1      1             0  [0]=2

    cell  waits  reads  failed locks  total ticks  longest
       0      1      3             0           34       34

    No page is contested by unrelated writes.

    """
  expect_output("{one_tick} --hold-limit 0", input, expected)
}

test "three nodes meet at a barrier" with scenarios {
  input = """
    nodes 3 pages 1 page-size 1
    1 add 0 1
    1 await 0 3
    2 wait 10
    2 add 0 1
    2 await 0 3
    0 wait 30
    0 add 0 1
    0 await 0 3
    sync
    0 read 0

    """
  expected = """
         2  page 0 moves from node 0 to node 1
         2  node 1 adds 1, making [0] = 1 after 2 ticks, chase 1: 1 > 0
         3  node 1 waits on [0] = 1
        13  page 0 moves from node 1 to node 2
        13  node 2 adds 1, making [0] = 2 after 3 ticks, chase 2: 2 > 0 > 1
        14  node 2 waits on [0] = 2
        15  node 1 waits on [0] = 2 after 2 ticks, chase 1: 1 > 2
        32  page 0 moves from node 2 to node 0
        34  node 0 adds 1, making [0] = 3 after 4 ticks, chase 1: 0 > 2
        35  node 2 reads [0] = 3 after 3 ticks, chase 1: 2 > 0
        35  node 0 reads [0] = 3
        36  node 1 reads [0] = 3 after 2 ticks, chase 1: 1 > 0
        37  node 0 reads [0] = 3

    7 reads and 3 writes by tick 37. The longest took 4 ticks.
    19 messages, 0 repeated. Nodes that were down missed 0.

    chase  operations
        0           4
        1           5
        2           1

    page  owner  moves  longest hold  values
       0      0      3             0  [0]=3

    cell  waits  reads  failed locks  total ticks  longest
       0      3      6             0           54       33

    No page is contested by unrelated writes.

    """
  expect_output("{one_tick} --hold-limit 80", input, expected)
}

test "two nodes that take two locks in opposite orders are stuck" with scenarios {
  input = """
    nodes 3 pages 2 page-size 1
    # Each takes the two locks in its own order.
    1 lock 1
    1 wait 5
    1 lock 0
    0 lock 0
    0 wait 10
    0 lock 1
    0 write 0 0
    2 wait 20
    2 read 0
    sync
    2 write 0 0

    """
  expected = """
         0  node 1 reads [1] = 0
         0  node 0 reads [0] = 0
         1  node 1 locks [1] = 2
         1  node 0 locks [0] = 1
         9  node 1 waits on [0] = 1 after 2 ticks, chase 1: 1 > 0
        14  node 0 waits on [1] = 2 after 2 ticks, chase 1: 0 > 1
        22  node 2 reads [0] = 1 after 2 ticks, chase 1: 2 > 0

    5 reads and 2 writes by tick 22. The longest took 2 ticks.
    6 messages, 0 repeated. Nodes that were down missed 0.

    chase  operations
        0           4
        1           3

    page  owner  moves  longest hold  values
       0      0      0             0  [0]=1
       1      1      0             0  [1]=2

    cell  waits  reads  failed locks  total ticks  longest
       0      1      1             0            1        1
       1      1      1             0            1        1

    No page is contested by unrelated writes.

    Node 0 is stuck at line 8, waiting on [1] = 2.
    Node 1 is stuck at line 5, waiting on [0] = 1.

    """
  expect_output("{one_tick} --hold-limit 0", input, expected, exit_code: 4)
}

test "with --hold-locks, each contender keeps the page for its turn, and no try fails"
    with scenarios {
  input = """
    nodes 4 pages 1 page-size 2
    1 lock 0
    1 wait 20
    1 write 0 0
    2 lock 0
    2 wait 20
    2 write 0 0
    3 lock 0
    3 wait 20
    3 write 0 0

    """
  expected = """
         2  node 1 reads [0] = 0 after 2 ticks, chase 1: 1 > 0
         2  node 2 reads [0] = 0 after 2 ticks, chase 1: 2 > 0
         2  node 3 reads [0] = 0 after 2 ticks, chase 1: 3 > 0
         5  page 0 moves from node 0 to node 1
         7  node 1 locks [0] = 2 after 4 ticks, chase 1: 1 > 0
        28  node 1 writes [0] = 0
        29  page 0 moves from node 1 to node 2
        29  node 2 locks [0] = 3 after 26 ticks, chase 2: 2 > 0 > 1
        50  node 2 writes [0] = 0
        51  page 0 moves from node 2 to node 3
        51  node 3 locks [0] = 4 after 48 ticks, chase 2: 3 > 0 > 1
        72  node 3 writes [0] = 0

    3 reads and 6 writes by tick 72. The longest took 48 ticks.
    28 messages, 0 repeated. Nodes that were down missed 0.

    chase  operations
        0           3
        1           4
        2           2

    page  owner  moves  longest hold  values
       0      3      3             0  [0]=0

    cell  waits  reads  failed locks  total ticks  longest
       0      3      3             0           87       51

    No page is contested by unrelated writes.

    """
  expect_output("{one_tick} --hold-locks", input, expected)
}

test "without --hold-locks, a lock's holder loses its page to another writer" with scenarios {
  input = """
    nodes 3 pages 1 page-size 2
    1 lock 0
    1 wait 20
    1 write 0 0
    2 wait 10
    2 write 1 7

    """
  expected = """
         2  node 1 reads [0] = 0 after 2 ticks, chase 1: 1 > 0
         5  page 0 moves from node 0 to node 1
         5  node 1 locks [0] = 2 after 2 ticks, chase 1: 1 > 0
        13  page 0 moves from node 1 to node 2
        13  node 2 writes [1] = 7 after 3 ticks, chase 2: 2 > 0 > 1
        28  page 0 moves from node 2 to node 1
        28  node 1 writes [0] = 0 after 2 ticks, chase 1: 1 > 2

    1 read and 3 writes by tick 28. The longest took 3 ticks.
    13 messages, 0 repeated. Nodes that were down missed 0.

    chase  operations
        1           3
        2           1

    page  owner  moves  longest hold  values
       0      1      3             0  [0]=0 [1]=7

    cell  waits  reads  failed locks  total ticks  longest
       0      1      1             0            5        5

    Page 0 is contested by unrelated writes, which caused 2 of 3 moves.
      node 1 wrote [0]
      node 2 wrote [1]

    """
  expect_output(one_tick, input, expected)
}

test "a lock's hold lets reads through, and other pages move" with scenarios {
  input = """
    nodes 4 pages 2 page-size 2
    1 lock 0
    1 add 2 5
    1 wait 30
    1 write 0 0
    2 wait 10
    2 write 1 7
    3 wait 15
    3 read 0
    3 add 2 1

    """
  expected = """
         2  node 1 reads [0] = 0 after 2 ticks, chase 1: 1 > 0
         5  page 0 moves from node 0 to node 1
         5  node 1 locks [0] = 2 after 2 ticks, chase 1: 1 > 0
         6  node 1 adds 5, making [2] = 5
        18  node 3 reads [0] = 2 after 3 ticks, chase 2: 3 > 0 > 1
        21  page 1 moves from node 1 to node 3
        21  node 3 adds 1, making [2] = 6 after 2 ticks, chase 1: 3 > 1
        39  node 1 writes [0] = 0 after 2 ticks
        40  page 0 moves from node 1 to node 2
        40  node 2 writes [1] = 7 after 30 ticks, chase 2: 2 > 0 > 1

    2 reads and 5 writes by tick 40. The longest took 30 ticks.
    22 messages, 0 repeated. Nodes that were down missed 0.

    chase  operations
        0           2
        1           3
        2           2

    page  owner  moves  longest hold  values
       0      2      2             0  [0]=0 [1]=7
       1      3      1             0  [2]=6

    cell  waits  reads  failed locks  total ticks  longest
       0      1      1             0            5        5

    Page 0 is contested by unrelated writes, which caused 1 of 2 moves.
      node 1 wrote [0]
      node 2 wrote [1]

    """
  expect_output("{one_tick} --hold-locks", input, expected)
}

test "two locks hold their page until both are freed, by a write or an add" with scenarios {
  input = """
    nodes 3 pages 1 page-size 3
    1 lock 0
    1 lock 1
    1 wait 10
    1 write 0 0
    1 write 1 9
    1 wait 10
    1 add 1 -9
    2 wait 10
    2 write 2 7

    """
  expected = """
         2  node 1 reads [0] = 0 after 2 ticks, chase 1: 1 > 0
         5  page 0 moves from node 0 to node 1
         5  node 1 locks [0] = 2 after 2 ticks, chase 1: 1 > 0
         6  node 1 reads [1] = 0
         7  node 1 locks [1] = 2
        18  node 1 writes [0] = 0
        19  node 1 writes [1] = 9
        30  node 1 adds -9, making [1] = 0
        31  page 0 moves from node 1 to node 2
        31  node 2 writes [2] = 7 after 21 ticks, chase 2: 2 > 0 > 1

    2 reads and 6 writes by tick 31. The longest took 21 ticks.
    13 messages, 0 repeated. Nodes that were down missed 0.

    chase  operations
        0           5
        1           2
        2           1

    page  owner  moves  longest hold  values
       0      2      2             0  [0]=0 [1]=0 [2]=7

    cell  waits  reads  failed locks  total ticks  longest
       0      1      1             0            5        5
       1      1      1             0            1        1

    Page 0 is contested by unrelated writes, which caused 1 of 2 moves.
      node 1 wrote [0] [1]
      node 2 wrote [2]

    """
  expect_output("{one_tick} --hold-locks", input, expected)
}

test "a lock's hold outlasts a reboot" with scenarios {
  input = """
    nodes 3 pages 1 page-size 2
    1 lock 0
    1 wait 30
    1 write 0 0
    1 reboot at 15 for 6
    2 wait 9
    2 write 1 7

    """
  expected = """
         2  node 1 reads [0] = 0 after 2 ticks, chase 1: 1 > 0
         5  page 0 moves from node 0 to node 1
         5  node 1 locks [0] = 2 after 2 ticks, chase 1: 1 > 0
        15  node 1 goes down
        21  node 1 reboots from its saved state
        36  node 1 writes [0] = 0
        37  page 0 moves from node 1 to node 2
        37  node 2 writes [1] = 7 after 28 ticks, chase 2: 2 > 0 > 1

    1 read and 3 writes by tick 37. The longest took 28 ticks.
    15 messages, 0 repeated. Nodes that were down missed 1.

    chase  operations
        0           1
        1           2
        2           1

    page  owner  moves  longest hold  values
       0      2      2             0  [0]=0 [1]=7

    cell  waits  reads  failed locks  total ticks  longest
       0      1      1             0            5        5

    Page 0 is contested by unrelated writes, which caused 1 of 2 moves.
      node 1 wrote [0]
      node 2 wrote [1]

    """
  expect_output("{one_tick} --hold-locks", input, expected)
}

test "a plain write of a node's own mark doesn't hold the page" with scenarios {
  input = """
    nodes 4 pages 1 page-size 2
    1 write 0 2
    1 wait 20
    1 write 0 0
    2 lock 0
    2 write 0 0
    3 wait 9
    3 write 1 7

    """
  expected = """
         4  page 0 moves from node 0 to node 1
         4  node 1 writes [0] = 2 after 4 ticks, chase 1: 1 > 0
         6  node 2 waits on [0] = 2 after 6 ticks, chase 2: 2 > 0 > 1
        15  page 0 moves from node 1 to node 3
        19  node 3 writes [1] = 7 after 10 ticks, chase 2: 3 > 0 > 1
        22  node 2 waits on [0] = 2 after 4 ticks, chase 1: 2 > 3
        29  page 0 moves from node 3 to node 1
        33  node 1 writes [0] = 0 after 8 ticks, chase 1: 1 > 3
        36  node 2 reads [0] = 0 after 4 ticks, chase 1: 2 > 1
        41  page 0 moves from node 1 to node 2
        41  node 2 locks [0] = 3 after 4 ticks, chase 1: 2 > 1
        42  node 2 writes [0] = 0

    3 reads and 5 writes by tick 42. The longest took 10 ticks.
    26 messages, 0 repeated. Nodes that were down missed 0.

    chase  operations
        0           1
        1           5
        2           2

    page  owner  moves  longest hold  values
       0      2      4             0  [0]=0 [1]=7

    cell  waits  reads  failed locks  total ticks  longest
       0      1      3             0           41       41

    Page 0 is contested by unrelated writes, which caused 2 of 4 moves and 1 needless copy.
      node 1 wrote [0]
      node 2 wrote [0]
      node 3 wrote [1]
      node 2 read [0]

    """
  expect_output("--min-delay 2 --max-delay 2 --repeat 0 --hold-locks", input, expected)
}

test "the ordinary hold runs on after a lock is freed" with scenarios {
  input = """
    nodes 4 pages 1 page-size 2
    1 write 1 1
    2 wait 1
    2 write 1 2
    2 lock 0
    2 write 0 0
    3 wait 2
    3 write 1 3

    """
  expected = """
        10  page 0 moves from node 0 to node 1
        10  node 1 writes [1] = 1 after 10 ticks, chase 1: 1 > 0
        16  page 0 moves from node 1 to node 2, which holds it for 5 ticks
        16  node 2 writes [1] = 2 after 15 ticks, chase 2: 2 > 0 > 1
        17  node 2 reads [0] = 0
        18  node 2 locks [0] = 3
        19  node 2 writes [0] = 0
        26  page 0 moves from node 2 to node 3, which holds it for 10 ticks
        26  node 3 writes [1] = 3 after 24 ticks, chase 3: 3 > 0 > 1 > 2

    1 read and 5 writes by tick 26. The longest took 24 ticks.
    16 messages, 0 repeated. Nodes that were down missed 0.

    chase  operations
        0           3
        1           1
        2           1
        3           1

    page  owner  moves  longest hold  values
       0      3      3            10  [0]=0 [1]=3

    cell  waits  reads  failed locks  total ticks  longest
       0      1      1             0            1        1

    No page is contested by unrelated writes.

    """
  expect_output("--min-delay 5 --max-delay 5 --repeat 0 --hold-locks", input, expected)
}

test "the help lists --hold-locks, which takes no value" with scenarios {
  with_tool(() => {
    expect run_command("--help").stdout
      .contains("\n  --hold-locks    a lock's holder keeps the page")
    expect run_command("--hold-locks lock").exit_code == 0
    expect run_command("--hold-locks=1 lock").exit_code == 2
  })
}

test "--hold-locks speeds up a contested lock, if its turns fit in the limit" with scenarios {
  with_tool(() => {
    for (options, end) in [
      ("", 740),
      ("--hold-locks", 262),
      ("--hold-locks --hold-limit 20", 829),
    ] {
      output = run_command("contest {one_tick} {options}").stdout
      expect output.contains(" writes by tick {end}.")
    }
  })
}

test "a node that waits on one cell fetches needless copies while another is written"
    with scenarios {
  input = """
    nodes 2 pages 1 page-size 2
    0 write 0 1 times 1000
    0 write 1 1
    1 await 1 1

    """
  expected = """
    501 reads and 1,001 writes by tick 2002. The longest took 2 ticks.
    2,002 messages, 0 repeated. Nodes that were down missed 0.

    chase  operations
        0        1001
        1         501

    page  owner  moves  longest hold  values
       0      0      0             0  [0]=1 [1]=1

    cell  waits  reads  failed locks  total ticks  longest
       1      1    501             0         2002     2002

    Page 0 is contested by unrelated writes, which caused 499 needless copies.
      node 0 wrote [0] [1]
      node 1 read [1]

    """
  expect_output("{one_tick} --show summary", input, expected)
}

test "with a page for each cell, that node fetches no needless copy" with scenarios {
  input = """
    nodes 2 pages 2 page-size 1
    0 write 0 1 times 1000
    0 write 1 1
    1 await 1 1

    """
  expected = """
    2 reads and 1,001 writes by tick 1004. The longest took 2 ticks.
    5 messages, 0 repeated. Nodes that were down missed 0.

    chase  operations
        0        1001
        1           2

    page  owner  moves  longest hold  values
       0      0      0             0  [0]=1
       1      0      1             0  [1]=1

    cell  waits  reads  failed locks  total ticks  longest
       1      1      2             0         1004     1004

    No page is contested by unrelated writes.

    """
  expect_output("{one_tick} --show summary", input, expected)
}

test "a page can have both unrelated moves and needless copies" with scenarios {
  input = """
    nodes 3 pages 1 page-size 3
    0 write 0 5
    sync
    1 write 1 6
    sync
    0 read 0
    sync
    2 read 2

    """
  expected = """
         0  node 0 writes [0] = 5
         3  page 0 moves from node 0 to node 1
         3  node 1 writes [1] = 6 after 2 ticks, chase 1: 1 > 0
         6  node 0 reads [0] = 5 after 2 ticks, chase 1: 0 > 1
        10  node 2 reads [2] = 0 after 3 ticks, chase 2: 2 > 0 > 1

    2 reads and 2 writes by tick 10. The longest took 3 ticks.
    9 messages, 0 repeated. Nodes that were down missed 0.

    chase  operations
        0           1
        1           2
        2           1

    page  owner  moves  longest hold  values
       0      1      1             0  [0]=5 [1]=6

    Page 0 is contested by unrelated writes, which caused 1 of 1 move and 1 needless copy.
      node 0 wrote [0]
      node 1 wrote [1]
      node 0 read [0]

    """
  expect_output("{one_tick} --hold-limit 0", input, expected)
}

test "a copy is needed for a new cell, a cell that was written again, or after a reboot"
    with scenarios {
  input = """
    nodes 2 pages 1 page-size 3
    1 read 0
    sync
    0 write 1 7
    sync
    1 read 0
    1 read 1
    sync
    0 write 0 0
    sync
    1 read 0
    sync
    0 write 2 8
    sync
    1 reboot at 0 for 3
    sync
    1 read 0

    """
  expected = """
         2  node 1 reads [0] = 0 after 2 ticks, chase 1: 1 > 0
         5  node 0 writes [1] = 7 after 2 ticks
         8  node 1 reads [0] = 0 after 2 ticks, chase 1: 1 > 0
         9  node 1 reads [1] = 7
        12  node 0 writes [0] = 0 after 2 ticks
        15  node 1 reads [0] = 0 after 2 ticks, chase 1: 1 > 0
        18  node 0 writes [2] = 8 after 2 ticks
        19  node 1 goes down
        22  node 1 reboots from its saved state
        24  node 1 reads [0] = 0 after 2 ticks, chase 1: 1 > 0

    5 reads and 3 writes by tick 24. The longest took 2 ticks.
    14 messages, 0 repeated. Nodes that were down missed 0.

    chase  operations
        0           4
        1           4

    page  owner  moves  longest hold  values
       0      0      0             0  [0]=0 [1]=7 [2]=8

    No page is contested by unrelated writes.

    """
  expect_output(one_tick, input, expected)
}

test "needless copies are listed by page and node, and a write's chase ends a copy's reads"
    with scenarios {
  input = """
    nodes 3 pages 2 page-size 3
    2 read 4
    2 read 3
    2 read 0
    sync
    0 read 3
    sync
    1 write 5 1
    sync
    2 read 3
    2 read 4
    sync
    0 read 3
    sync
    0 write 5 2
    0 read 4
    0 write 1 9
    sync
    2 read 0

    """
  expected = """
         2  node 2 reads [4] = 0 after 2 ticks, chase 1: 2 > 1
         3  node 2 reads [3] = 0
         6  node 2 reads [0] = 0 after 2 ticks, chase 1: 2 > 0
         9  node 0 reads [3] = 0 after 2 ticks, chase 1: 0 > 1
        12  node 1 writes [5] = 1 after 2 ticks
        15  node 2 reads [3] = 0 after 2 ticks, chase 1: 2 > 1
        16  node 2 reads [4] = 0
        19  node 0 reads [3] = 0 after 2 ticks, chase 1: 0 > 1
        22  page 1 moves from node 1 to node 0
        24  node 0 writes [5] = 2 after 4 ticks, chase 1: 0 > 1
        25  node 0 reads [4] = 0
        28  node 0 writes [1] = 9 after 2 ticks
        31  node 2 reads [0] = 0 after 2 ticks, chase 1: 2 > 0

    9 reads and 3 writes by tick 31. The longest took 4 ticks.
    23 messages, 0 repeated. Nodes that were down missed 0.

    chase  operations
        0           5
        1           7

    page  owner  moves  longest hold  values
       0      0      0             0  [1]=9
       1      0      1             0  [5]=2

    Page 0 is contested by unrelated writes, which caused 1 needless copy.
      node 0 wrote [1]
      node 2 read [0]
    Page 1 is contested by unrelated writes, which caused 2 needless copies.
      node 0 wrote [5]
      node 1 wrote [5]
      node 0 read [3] [4]
      node 2 read [3] [4]

    """
  expect_output("{one_tick} --hold-limit 0", input, expected)
}

test "on the default network, 398 of a waiting node's 400 reads fetch needless copies"
    with scenarios {
  input = "nodes 2 pages 1 page-size 2\n0 write 0 1 times 1000\n0 write 1 1\n1 await 1 1\n"
  with_tool(() => {
    output = run_command("--show summary", input: input).stdout
    expect output.starts_with("400 reads and ") and output.contains("\n2,472 messages")
    expect output.contains(" which caused 398 needless copies.\n")
  })
}

test "a page is sent again until its next owner is back from the longest outage" with scenarios {
  input = """
    nodes 2 pages 1 page-size 4
    0 write 0 1
    0 write 1 1
    0 write 2 1
    0 write 3 1
    sync
    1 write 0 2
    1 reboot at 1 for 1000000000

    """
  expected = """
    0 reads and 5 writes by tick 1000001538. The longest took 1,000,001,534 ticks.
    244,162 messages, 0 repeated. Nodes that were down missed 244,150.

    chase  operations
        0           4
        1           1

    page  owner  moves  longest hold  values
       0      1      1             0  [0]=2 [1]=1 [2]=1 [3]=1

    No page is contested by unrelated writes.

    """
  expect_output("{one_tick} --show summary", input, expected)
}
