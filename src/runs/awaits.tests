// Nodes that wait for a cell to reach a value.
import server/scenarios { run_command }
import ../main { expect_output, one_tick, with_tool }

test "a node waits a billion ticks for a flag, and sends nothing meanwhile" with scenarios {
  input = """
    nodes 3 pages 2 page-size 1
    2 await 1 2
    2 read 0
    0 wait 10
    0 write 0 42
    0 write 1 1
    0 wait 1000000000
    0 add 1 5

    """
  expected = """
         2  node 2 waits on [1] = 0 after 2 ticks, chase 1: 2 > 1
        10  node 0 writes [0] = 42
        13  page 1 moves from node 1 to node 0
        15  node 0 writes [1] = 1 after 4 ticks, chase 1: 0 > 1
        17  node 2 waits on [1] = 1 after 2 ticks, chase 1: 2 > 0
    1000000018  node 0 adds 5, making [1] = 6 after 2 ticks
    1000000020  node 2 reads [1] = 6 after 2 ticks, chase 1: 2 > 0
    1000000023  node 2 reads [0] = 42 after 2 ticks, chase 1: 2 > 0

    4 reads and 3 writes by tick 1000000023. The longest took 4 ticks.
    15 messages, 0 repeated. Nodes that were down missed 0.

    chase  operations
        0           2
        1           5

    page  owner  moves  longest hold  values
       0      0      0             0  [0]=42
       1      0      1             0  [1]=6

    cell  waits  reads  failed locks  total ticks     longest
       1      1      3             0   1000000020  1000000020

    No page is contested by unrelated writes.

    """
  expect_output("{one_tick} --hold-limit 0", input, expected)
}

test "an await can succeed at once, and an owner that waits hands its page over" with scenarios {
  input = """
    nodes 2 pages 1 page-size 2
    0 await 0 0
    0 await 0 1
    1 wait 5
    1 write 1 7
    1 wait 10
    1 add 0 1

    """
  expected = """
         0  node 0 reads [0] = 0
         1  node 0 waits on [0] = 0
         7  page 0 moves from node 0 to node 1
         7  node 1 writes [1] = 7 after 2 ticks, chase 1: 1 > 0
         9  node 0 waits on [0] = 0 after 2 ticks, chase 1: 0 > 1
        20  node 1 adds 1, making [0] = 1 after 2 ticks
        22  node 0 reads [0] = 1 after 2 ticks, chase 1: 0 > 1

    4 reads and 2 writes by tick 22. The longest took 2 ticks.
    9 messages, 0 repeated. Nodes that were down missed 0.

    chase  operations
        0           3
        1           3

    page  owner  moves  longest hold  values
       0      1      1             0  [0]=1 [1]=7

    cell  waits  reads  failed locks  total ticks  longest
       0      2      4             0           21       21

    Page 0 is contested by unrelated writes, which caused 1 needless copy.
      node 1 wrote [0] [1]
      node 0 read [0]

    """
  expect_output("{one_tick} --hold-limit 0", input, expected)
}

test "three nodes meet at a barrier" with scenarios {
  input = """
    nodes 3 pages 1 page-size 1
    1 add 0 1
    1 await 0 3
    2 wait 10
    2 add 0 1
    2 await 0 3
    0 wait 30
    0 add 0 1
    0 await 0 3
    sync
    0 read 0

    """
  expected = """
         2  page 0 moves from node 0 to node 1
         2  node 1 adds 1, making [0] = 1 after 2 ticks, chase 1: 1 > 0
         3  node 1 waits on [0] = 1
        13  page 0 moves from node 1 to node 2
        13  node 2 adds 1, making [0] = 2 after 3 ticks, chase 2: 2 > 0 > 1
        14  node 2 waits on [0] = 2
        15  node 1 waits on [0] = 2 after 2 ticks, chase 1: 1 > 2
        32  page 0 moves from node 2 to node 0
        34  node 0 adds 1, making [0] = 3 after 4 ticks, chase 1: 0 > 2
        35  node 2 reads [0] = 3 after 3 ticks, chase 1: 2 > 0
        35  node 0 reads [0] = 3
        36  node 1 reads [0] = 3 after 2 ticks, chase 1: 1 > 0
        37  node 0 reads [0] = 3

    7 reads and 3 writes by tick 37. The longest took 4 ticks.
    19 messages, 0 repeated. Nodes that were down missed 0.

    chase  operations
        0           4
        1           5
        2           1

    page  owner  moves  longest hold  values
       0      0      3             0  [0]=3

    cell  waits  reads  failed locks  total ticks  longest
       0      3      6             0           54       33

    No page is contested by unrelated writes.

    """
  expect_output("{one_tick} --hold-limit 80", input, expected)
}

test "a repeated await is a mistake, and nothing runs" with scenarios {
  with_tool(() => {
    result =
      run_command("", input: "nodes 2 pages 1 page-size 2\n0 write 0 1\n1 await 0 1 times 2\n")
    expect result.exit_code == 1 and result.stdout == "" and result.stderr.contains("line 3")
  })
}
