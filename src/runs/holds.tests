// How long a bouncing page stays with each owner.
import server/scenarios { run_command }
import ../main { expect_output, one_at_a_time, one_tick, with_tool }

test "writes, one at a time, can still make a page bounce" with scenarios {
  input = one_at_a_time("nodes 3 pages 1 page-size 2", [
    "1 write 0 1", "2 write 1 2", "1 write 0 3", "0 read 1",
  ])
  expected = """
         2  page 0 moves from node 0 to node 1
         2  node 1 writes [0] = 1 after 2 ticks, chase 1: 1 > 0
         6  page 0 moves from node 1 to node 2, which holds it for 1 tick
         6  node 2 writes [1] = 2 after 3 ticks, chase 2: 2 > 0 > 1
         9  page 0 moves from node 2 to node 1, which holds it for 2 ticks
         9  node 1 writes [0] = 3 after 2 ticks, chase 1: 1 > 2
        13  node 0 reads [1] = 2 after 3 ticks, chase 2: 0 > 2 > 1

    1 read and 3 writes by tick 13. The longest took 3 ticks.
    15 messages, 0 repeated. Nodes that were down missed 0.

    chase  operations
        1           2
        2           2

    page  owner  moves  longest hold  values
       0      1      3             2  [0]=3 [1]=2

    Page 0 is contested by unrelated writes, which caused 2 of 3 moves.
      node 1 wrote [0]
      node 2 wrote [1]

    """
  expect_output("{one_tick} --hold-limit 80", input, expected)
}

test "the summary has a page's longest hold, after a quiet stay has ended it" with scenarios {
  input = "nodes 3 pages 1 page-size 1\n"
    + ["1 write 0 1", "2 write 0 2", "1 write 0 3", "2 wait 50\n2 write 0 4"].join("\nsync\n")
  with_tool(() => {
    output = run_command(one_tick, input: input).stdout
    expect output.contains("    62  page 0 moves from node 1 to node 2\n")
    expect output.contains("longest hold  values\n   0      2      4             2  [0]=4\n")
  })
}

test "both pages bounce up to the hold limit, but only one for unrelated writes" with scenarios {
  with_tool(() => {
    output = run_command("bounce --hold-limit 33").stdout
    expect output.contains("holds it for 20 ticks") and output.contains("holds it for 33 ticks")
    expect not output.contains("holds it for 40 ticks")
    expect output.contains("Page 0 is contested") and not output.contains("Page 1 is contested")
  })
}
