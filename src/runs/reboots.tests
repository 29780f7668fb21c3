// What waits for a node that's down, and what carries on when it's back.
import server/scenarios
import ../main { expect_output, one_tick }

test "an add and an await each outlast a reboot" with scenarios {
  input = """
    nodes 3 pages 1 page-size 1
    1 add 0 1
    1 reboot at 2 for 2
    sync
    2 await 0 2
    2 reboot at 10 for 5
    1 wait 30
    1 add 0 1

    """
  expected = """
         2  node 1 goes down
         4  node 1 reboots from its saved state
         6  page 0 moves from node 0 to node 1
         6  node 1 adds 1, making [0] = 1 after 6 ticks, chase 1: 1 > 0
        10  node 2 waits on [0] = 1 after 3 ticks, chase 2: 2 > 0 > 1
        17  node 2 goes down
        22  node 2 reboots from its saved state
        24  node 2 waits on [0] = 1 after 2 ticks, chase 1: 2 > 1
        39  node 1 adds 1, making [0] = 2 after 2 ticks
        41  node 2 reads [0] = 2 after 2 ticks, chase 1: 2 > 1

    3 reads and 2 writes by tick 41. The longest took 6 ticks.
    15 messages, 0 repeated. Nodes that were down missed 1.

    chase  operations
        0           1
        1           3
        2           1

    page  owner  moves  longest hold  values
       0      1      1             0  [0]=2

    cell  waits  reads  failed locks  total ticks  longest
       0      1      3             0           34       34

    No page is contested by unrelated writes.

    """
  expect_output("{one_tick} --hold-limit 0", input, expected)
}

test "a page is sent again until its next owner is back from the longest outage" with scenarios {
  input = """
    nodes 2 pages 1 page-size 4
    0 write 0 1
    0 write 1 1
    0 write 2 1
    0 write 3 1
    sync
    1 write 0 2
    1 reboot at 1 for 1000000000

    """
  expected = """
    0 reads and 5 writes by tick 1000001538. The longest took 1,000,001,534 ticks.
    244,162 messages, 0 repeated. Nodes that were down missed 244,150.

    chase  operations
        0           4
        1           1

    page  owner  moves  longest hold  values
       0      1      1             0  [0]=2 [1]=1 [2]=1 [3]=1

    No page is contested by unrelated writes.

    """
  expect_output("{one_tick} --show summary", input, expected)
}

test "a write waits out a reader's two overlapping reboots, and others wait behind it"
    with scenarios {
  input = """
    nodes 4 pages 1 page-size 2
    1 read 0
    sync
    1 reboot at 0 for 30
    1 reboot at 20 for 20
    0 write 0 2
    3 read 0
    2 write 1 7

    """
  expected = """
         2  node 1 reads [0] = 0 after 2 ticks, chase 1: 1 > 0
         3  node 1 goes down
        43  node 1 reboots from its saved state
        65  node 0 writes [0] = 2 after 62 ticks
        66  node 3 reads [0] = 2 after 63 ticks, chase 1: 3 > 0
        66  page 0 moves from node 0 to node 2
        68  node 2 writes [1] = 7 after 65 ticks, chase 1: 2 > 0

    2 reads and 2 writes by tick 68. The longest took 65 ticks.
    23 messages, 0 repeated. Nodes that were down missed 4.

    chase  operations
        0           1
        1           3

    page  owner  moves  longest hold  values
       0      2      1             0  [0]=2 [1]=7

    Page 0 is contested by unrelated writes, which caused 1 of 1 move.
      node 0 wrote [0]
      node 2 wrote [1]

    """
  expect_output(one_tick, input, expected)
}

test "a reboot counts from the last sync, even with no reads or writes" with scenarios {
  input = """
    nodes 2 pages 1 page-size 1
    0 wait 5
    sync
    1 reboot at 2 for 3

    """
  expected = """
         7  node 1 goes down
        10  node 1 reboots from its saved state

    The script has no reads or writes.

    """
  expect_output(one_tick, input, expected)
}
