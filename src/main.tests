// These tests run the real main on a simulated machine.
import server/scenarios { CommandResult, run_command }

const tour: [u8] = embed "../examples/tour.txt"
const chain: [u8] = embed "../examples/chain.txt"
const bounce: [u8] = embed "../examples/bounce.txt"

fn with_tool(scene: fn()) {
  scenarios.run(main, autostart: false, () => {
    scenarios.write_file("tour", tour)
    scenarios.write_file("chain", chain)
    scenarios.write_file("bounce", bounce)
    scene()
  })
}

// Every message takes one tick, so each line can be worked out by hand.
test "a run shows values, chases, moves, reboots and contested pages" with scenarios {
  expected = """
         2  page 0 moves from node 0 to node 1
         2  node 1 writes [0] = 42 after 2 ticks, chase 1: 1 > 0
         5  node 0 reads [0] = 42 after 2 ticks, chase 1: 0 > 1
         6  node 2 reads [0] = 42 after 3 ticks, chase 2: 2 > 0 > 1
         7  node 1 goes down
        22  node 1 reboots from its saved state
        37  page 0 moves from node 1 to node 2
        39  node 2 writes [1] = 7 after 32 ticks, chase 1: 2 > 1
        42  node 0 reads [1] = 7 after 2 ticks, chase 1: 0 > 2

    3 reads and 2 writes by tick 42. The longest took 32 ticks.
    19 messages, 0 repeated. Nodes that were down missed 3.

    chase  operations
        1           4
        2           1

    page  owner  moves  longest hold  values
       0      2      2             0  [0]=42 [1]=7

    Page 0 is contested by unrelated writes, which caused 1 of 2 moves.
      node 1 wrote [0]
      node 2 wrote [1]

    """
  with_tool(() => {
    expect run_command("tour --max-delay 1 --repeat 0") == CommandResult { stdout: expected }
  })
}

test "a long chase shortens the next one" with scenarios {
  with_tool(() => {
    output = run_command("chain").stdout
    expect output.contains("chase 4: 1 > 2 > 3 > 4 > 5\n") and output.contains("chase 1: 2 > 5\n")
    expect output.ends_with("No page is contested by unrelated writes.\n")
  })
}

test "both pages bounce up to the hold limit, but only one for unrelated writes" with scenarios {
  with_tool(() => {
    output = run_command("bounce --hold-limit 33").stdout
    expect output.contains("holds it for 20 ticks") and output.contains("holds it for 33 ticks")
    expect not output.contains("holds it for 40 ticks")
    expect output.contains("Page 0 is contested") and not output.contains("Page 1 is contested")
  })
}

test "--show chooses how much is printed" with scenarios {
  with_tool(() => {
    expect run_command("tour --show summary").stdout.starts_with("3 reads and 2 writes")
    output = run_command("tour --show messages --max-delay 1 --repeat 100").stdout
    expect output.starts_with("     1      1 -> 0, page 0: node 1 asks to write, guess 0@0\n")
    expect output.contains("2 -> 1, page 0: node 2 asks to write, guess 1@1 (repeat) (lost)\n")
  })
}

test "a seed repeats its run, and another seed gives another" with scenarios {
  with_tool(() => {
    expect run_command("tour --seed 5") == run_command("tour --seed 5")
    expect run_command("tour --seed 5") != run_command("tour --seed 6")
  })
}

test "standard input, and each exit code" with scenarios {
  with_tool(() => {
    expect run_command("", input: "nodes 1 pages 1 page-size 1")
      == CommandResult { stdout: "The script has no reads or writes.\n" }
    expect run_command("", input: "nodes 2 pages 1 page-size 1\n2 read 0") == CommandResult {
      exit_code: 1,
      stderr: "pages: line 2: a node must be a whole number from 0 to 1, not '2'\n",
    }

    expect run_command("x")
      == CommandResult { exit_code: 2, stderr: "pages: \"x\": no such file or folder\n" }
    expect run_command("tour --min-delay 6").stderr.contains("--min-delay is above --max-delay")
    for option in ["--min-delay 0", "--repeat 101", "--hold-limit -1", "--show all"] {
      expect run_command("tour {option}").exit_code == 2
    }
  })
}

test "a reader that goes away ends the tool with 141" with scenarios {
  with_tool(() => {
    process = scenarios.start_command("tour")
    process.close_output()
    expect process.wait_for_exit(1m) == 141
  })
}
