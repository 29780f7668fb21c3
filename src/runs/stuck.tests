// Runs that stop because a node waits for a value that will never come.
import server/scenarios { run_command }
import ../main { expect_output, one_tick, with_tool }

test "stuck nodes stop the run at a sync, and are listed in order" with scenarios {
  input = """
    nodes 3 pages 1 page-size 2
    2 await 1 1
    2 write 0 9
    0 write 0 -5
    0 await 0 -4
    sync
    1 write 1 1

    """
  expected = """
         0  node 0 writes [0] = -5
         1  node 0 waits on [0] = -5
         2  node 2 waits on [1] = 0 after 2 ticks, chase 1: 2 > 0

    2 reads and 1 write by tick 2. The longest took 2 ticks.
    2 messages, 0 repeated. Nodes that were down missed 0.

    chase  operations
        0           2
        1           1

    page  owner  moves  longest hold  values
       0      0      0             0  [0]=-5

    No page is contested by unrelated writes.

    Node 0 is stuck at line 5, waiting on [0] = -5.
    Node 2 is stuck at line 2, waiting on [1] = 0.

    """
  expect_output("{one_tick} --hold-limit 0", input, expected, exit_code: 4)
  with_tool(() => {
    result = run_command("--show summary", input: input)
    expect result.exit_code == 4 and result.stdout.ends_with("line 2, waiting on [1] = 0.\n")
  })
}

test "two nodes that take two locks in opposite orders are stuck" with scenarios {
  input = """
    nodes 3 pages 2 page-size 1
    # Each takes the two locks in its own order.
    1 lock 1
    1 wait 5
    1 lock 0
    0 lock 0
    0 wait 10
    0 lock 1
    0 write 0 0
    2 wait 20
    2 read 0
    sync
    2 write 0 0

    """
  expected = """
         0  node 1 reads [1] = 0
         0  node 0 reads [0] = 0
         1  node 1 locks [1] = 2
         1  node 0 locks [0] = 1
         9  node 1 waits on [0] = 1 after 2 ticks, chase 1: 1 > 0
        14  node 0 waits on [1] = 2 after 2 ticks, chase 1: 0 > 1
        22  node 2 reads [0] = 1 after 2 ticks, chase 1: 2 > 0

    5 reads and 2 writes by tick 22. The longest took 2 ticks.
    6 messages, 0 repeated. Nodes that were down missed 0.

    chase  operations
        0           4
        1           3

    page  owner  moves  longest hold  values
       0      0      0             0  [0]=1
       1      1      0             0  [1]=2

    cell  waits  reads  failed locks  total ticks  longest
       0      1      1             0            1        1
       1      1      1             0            1        1

    No page is contested by unrelated writes.

    Node 0 is stuck at line 8, waiting on [1] = 2.
    Node 1 is stuck at line 5, waiting on [0] = 1.

    """
  expect_output("{one_tick} --hold-limit 0", input, expected, exit_code: 4)
}

test "an await misses a value that's soon overwritten, and is stuck" with scenarios {
  input = """
    nodes 2 pages 1 page-size 1
    0 wait 20
    0 write 0 1
    0 write 0 0
    1 await 0 1

    """
  expected = """
         2  node 1 waits on [0] = 0 after 2 ticks, chase 1: 1 > 0
        22  node 0 writes [0] = 1 after 2 ticks
        23  node 0 writes [0] = 0
        24  node 1 waits on [0] = 0 after 2 ticks, chase 1: 1 > 0

    2 reads and 2 writes by tick 24. The longest took 2 ticks.
    6 messages, 0 repeated. Nodes that were down missed 0.

    chase  operations
        0           2
        1           2

    page  owner  moves  longest hold  values
       0      0      0             0  [0]=0

    No page is contested by unrelated writes.

    Node 1 is stuck at line 5, waiting on [0] = 0.

    """
  expect_output(one_tick, input, expected, exit_code: 4)
}
