// Which pages the summary calls contested by unrelated writes.
import server/scenarios { run_command }
import ../main { expect_output, one_tick, with_tool }

test "a node that waits on one cell fetches needless copies while another is written"
    with scenarios {
  input = """
    nodes 2 pages 1 page-size 2
    0 write 0 1 times 1000
    0 write 1 1
    1 await 1 1

    """
  expected = """
    501 reads and 1,001 writes by tick 2002. The longest took 2 ticks.
    2,002 messages, 0 repeated. Nodes that were down missed 0.

    chase  operations
        0        1001
        1         501

    page  owner  moves  longest hold  values
       0      0      0             0  [0]=1 [1]=1

    cell  waits  reads  failed locks  total ticks  longest
       1      1    501             0         2002     2002

    Page 0 is contested by unrelated writes, which caused 499 needless copies.
      node 0 wrote [0] [1]
      node 1 read [1]

    """
  expect_output("{one_tick} --show summary", input, expected)
}

test "with a page for each cell, that node fetches no needless copy" with scenarios {
  input = """
    nodes 2 pages 2 page-size 1
    0 write 0 1 times 1000
    0 write 1 1
    1 await 1 1

    """
  expected = """
    2 reads and 1,001 writes by tick 1004. The longest took 2 ticks.
    5 messages, 0 repeated. Nodes that were down missed 0.

    chase  operations
        0        1001
        1           2

    page  owner  moves  longest hold  values
       0      0      0             0  [0]=1
       1      0      1             0  [1]=1

    cell  waits  reads  failed locks  total ticks  longest
       1      1      2             0         1004     1004

    No page is contested by unrelated writes.

    """
  expect_output("{one_tick} --show summary", input, expected)
}

test "on the default network, 398 of a waiting node's 400 reads fetch needless copies"
    with scenarios {
  input = "nodes 2 pages 1 page-size 2\n0 write 0 1 times 1000\n0 write 1 1\n1 await 1 1\n"
  with_tool(() => {
    output = run_command("--show summary", input: input).stdout
    expect output.starts_with("400 reads and ") and output.contains("\n2,472 messages")
    expect output.contains(" which caused 398 needless copies.\n")
  })
}

test "a page can have both unrelated moves and needless copies" with scenarios {
  input = """
    nodes 3 pages 1 page-size 3
    0 write 0 5
    sync
    1 write 1 6
    sync
    0 read 0
    sync
    2 read 2

    """
  expected = """
         0  node 0 writes [0] = 5
         3  page 0 moves from node 0 to node 1
         3  node 1 writes [1] = 6 after 2 ticks, chase 1: 1 > 0
         6  node 0 reads [0] = 5 after 2 ticks, chase 1: 0 > 1
        10  node 2 reads [2] = 0 after 3 ticks, chase 2: 2 > 0 > 1

    2 reads and 2 writes by tick 10. The longest took 3 ticks.
    9 messages, 0 repeated. Nodes that were down missed 0.

    chase  operations
        0           1
        1           2
        2           1

    page  owner  moves  longest hold  values
       0      1      1             0  [0]=5 [1]=6

    Page 0 is contested by unrelated writes, which caused 1 of 1 move and 1 needless copy.
      node 0 wrote [0]
      node 1 wrote [1]
      node 0 read [0]

    """
  expect_output("{one_tick} --hold-limit 0", input, expected)
}

test "a copy is needed for a new cell, a cell that was written again, or after a reboot"
    with scenarios {
  input = """
    nodes 2 pages 1 page-size 3
    1 read 0
    sync
    0 write 1 7
    sync
    1 read 0
    1 read 1
    sync
    0 write 0 0
    sync
    1 read 0
    sync
    0 write 2 8
    sync
    1 reboot at 0 for 3
    sync
    1 read 0

    """
  expected = """
         2  node 1 reads [0] = 0 after 2 ticks, chase 1: 1 > 0
         5  node 0 writes [1] = 7 after 2 ticks
         8  node 1 reads [0] = 0 after 2 ticks, chase 1: 1 > 0
         9  node 1 reads [1] = 7
        12  node 0 writes [0] = 0 after 2 ticks
        15  node 1 reads [0] = 0 after 2 ticks, chase 1: 1 > 0
        18  node 0 writes [2] = 8 after 2 ticks
        19  node 1 goes down
        22  node 1 reboots from its saved state
        24  node 1 reads [0] = 0 after 2 ticks, chase 1: 1 > 0

    5 reads and 3 writes by tick 24. The longest took 2 ticks.
    14 messages, 0 repeated. Nodes that were down missed 0.

    chase  operations
        0           4
        1           4

    page  owner  moves  longest hold  values
       0      0      0             0  [0]=0 [1]=7 [2]=8

    No page is contested by unrelated writes.

    """
  expect_output(one_tick, input, expected)
}

test "needless copies are listed by page and node, and a write's chase ends a copy's reads"
    with scenarios {
  input = """
    nodes 3 pages 2 page-size 3
    2 read 4
    2 read 3
    2 read 0
    sync
    0 read 3
    sync
    1 write 5 1
    sync
    2 read 3
    2 read 4
    sync
    0 read 3
    sync
    0 write 5 2
    0 read 4
    0 write 1 9
    sync
    2 read 0

    """
  expected = """
         2  node 2 reads [4] = 0 after 2 ticks, chase 1: 2 > 1
         3  node 2 reads [3] = 0
         6  node 2 reads [0] = 0 after 2 ticks, chase 1: 2 > 0
         9  node 0 reads [3] = 0 after 2 ticks, chase 1: 0 > 1
        12  node 1 writes [5] = 1 after 2 ticks
        15  node 2 reads [3] = 0 after 2 ticks, chase 1: 2 > 1
        16  node 2 reads [4] = 0
        19  node 0 reads [3] = 0 after 2 ticks, chase 1: 0 > 1
        22  page 1 moves from node 1 to node 0
        24  node 0 writes [5] = 2 after 4 ticks, chase 1: 0 > 1
        25  node 0 reads [4] = 0
        28  node 0 writes [1] = 9 after 2 ticks
        31  node 2 reads [0] = 0 after 2 ticks, chase 1: 2 > 0

    9 reads and 3 writes by tick 31. The longest took 4 ticks.
    23 messages, 0 repeated. Nodes that were down missed 0.

    chase  operations
        0           5
        1           7

    page  owner  moves  longest hold  values
       0      0      0             0  [1]=9
       1      0      1             0  [5]=2

    Page 0 is contested by unrelated writes, which caused 1 needless copy.
      node 0 wrote [1]
      node 2 read [0]
    Page 1 is contested by unrelated writes, which caused 2 needless copies.
      node 0 wrote [5]
      node 1 wrote [5]
      node 0 read [3] [4]
      node 2 read [3] [4]

    """
  expect_output("{one_tick} --hold-limit 0", input, expected)
}
