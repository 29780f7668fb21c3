// How a request finds the owner, and shortens the chain for the next one.
import server/scenarios { run_command }
import ../main { expect_output, one_at_a_time, one_tick, with_tool }

test "writes, one at a time, each chase the last writer" with scenarios {
  input = one_at_a_time("nodes 3 pages 1 page-size 2", [
    "1 write 0 1", "2 write 0 2", "0 write 0 3", "1 read 0",
  ])
  expected = """
         2  page 0 moves from node 0 to node 1
         2  node 1 writes [0] = 1 after 2 ticks, chase 1: 1 > 0
         6  page 0 moves from node 1 to node 2
         6  node 2 writes [0] = 2 after 3 ticks, chase 2: 2 > 0 > 1
         9  page 0 moves from node 2 to node 0
         9  node 0 writes [0] = 3 after 2 ticks, chase 1: 0 > 2
        13  node 1 reads [0] = 3 after 3 ticks, chase 2: 1 > 2 > 0

    1 read and 3 writes by tick 13. The longest took 3 ticks.
    15 messages, 0 repeated. Nodes that were down missed 0.

    chase  operations
        1           2
        2           2

    page  owner  moves  longest hold  values
       0      0      3             0  [0]=3

    No page is contested by unrelated writes.

    """
  expect_output("{one_tick} --hold-limit 0", input, expected)
}

test "a read, on its own, points the nodes on its way at the owner" with scenarios {
  input = one_at_a_time("nodes 3 pages 1 page-size 2", [
    "1 write 0 1", "2 read 0", "0 write 0 2", "0 write 0 3",
  ])
  expected = """
         2  page 0 moves from node 0 to node 1
         2  node 1 writes [0] = 1 after 2 ticks, chase 1: 1 > 0
         6  node 2 reads [0] = 1 after 3 ticks, chase 2: 2 > 0 > 1
         9  page 0 moves from node 1 to node 0
        11  node 0 writes [0] = 2 after 4 ticks, chase 1: 0 > 1
        12  node 0 writes [0] = 3

    1 read and 3 writes by tick 12. The longest took 4 ticks.
    12 messages, 0 repeated. Nodes that were down missed 0.

    chase  operations
        0           1
        1           2
        2           1

    page  owner  moves  longest hold  values
       0      0      2             0  [0]=3

    No page is contested by unrelated writes.

    """
  expect_output("{one_tick} --hold-limit 0", input, expected)
}

test "reads, one at a time, shorten the chain for each other" with scenarios {
  input = one_at_a_time("nodes 4 pages 1 page-size 2", [
    "1 write 0 1", "2 write 0 2", "3 write 0 3", "1 read 0", "2 read 0", "0 read 0",
  ])
  expected = """
         2  page 0 moves from node 0 to node 1
         2  node 1 writes [0] = 1 after 2 ticks, chase 1: 1 > 0
         6  page 0 moves from node 1 to node 2
         6  node 2 writes [0] = 2 after 3 ticks, chase 2: 2 > 0 > 1
        10  page 0 moves from node 2 to node 3
        10  node 3 writes [0] = 3 after 3 ticks, chase 2: 3 > 0 > 2
        14  node 1 reads [0] = 3 after 3 ticks, chase 2: 1 > 2 > 3
        17  node 2 reads [0] = 3 after 2 ticks, chase 1: 2 > 3
        20  node 0 reads [0] = 3 after 2 ticks, chase 1: 0 > 3

    3 reads and 3 writes by tick 20. The longest took 3 ticks.
    21 messages, 0 repeated. Nodes that were down missed 0.

    chase  operations
        1           3
        2           3

    page  owner  moves  longest hold  values
       0      3      3             0  [0]=3

    No page is contested by unrelated writes.

    """
  expect_output("{one_tick} --hold-limit 0", input, expected)
}

test "a long chase shortens the next one" with scenarios {
  with_tool(() => {
    output = run_command("chain").stdout
    expect output.contains("chase 4: 1 > 2 > 3 > 4 > 5\n") and output.contains("chase 1: 2 > 5\n")
    expect output.ends_with("No page is contested by unrelated writes.\n")
  })
}
