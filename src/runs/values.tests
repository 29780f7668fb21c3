// What reads, writes and adds do to the array.
import server/scenarios { CommandResult, run_command }
import ../main { expect_output, one_tick, with_tool }

test "an add counts as a write, and its sum wraps around" with scenarios {
  input = """
    nodes 3 pages 1 page-size 2
    1 add 0 5 times 2
    sync
    2 add 0 -12
    sync
    0 write 1 9223372036854775807
    0 add 1 1
    0 read 0

    """
  expected = """
         2  page 0 moves from node 0 to node 1
         2  node 1 adds 5, making [0] = 5 after 2 ticks, chase 1: 1 > 0
         3  node 1 adds 5, making [0] = 10
         7  page 0 moves from node 1 to node 2
         7  node 2 adds -12, making [0] = -2 after 3 ticks, chase 2: 2 > 0 > 1
        10  page 0 moves from node 2 to node 0
        10  node 0 writes [1] = 9223372036854775807 after 2 ticks, chase 1: 0 > 2
        11  node 0 adds 1, making [1] = -9223372036854775808
        12  node 0 reads [0] = -2

    1 read and 5 writes by tick 12. The longest took 3 ticks.
    11 messages, 0 repeated. Nodes that were down missed 0.

    chase  operations
        0           3
        1           2
        2           1

    page  owner  moves  longest hold  values
       0      0      3             0  [0]=-2 [1]=-9223372036854775808

    Page 0 is contested by unrelated writes, which caused 1 of 3 moves.
      node 0 wrote [1]
      node 1 wrote [0]
      node 2 wrote [0]

    """
  expect_output("{one_tick} --hold-limit 0", input, expected)
}

test "a write invalidates a read copy, and another takes the page, message by message"
    with scenarios {
  text = """
    nodes 2 pages 1 page-size 1
    1 read 0
    sync
    0 write 0 5
    sync
    1 write 0 6

    """
  expected = """
         1      1 -> 0, page 0: node 1 asks to read, guess 0@0
         2      0 -> 1, page 0: copy of version 0, guess 0@0
         2  node 1 reads [0] = 0 after 2 ticks, chase 1: 1 > 0
         4      0 -> 1, page 0: invalidate version 0, guess 0@0
         5      1 -> 0, page 0: version 0 invalidated, guess 0@0
         5  node 0 writes [0] = 5 after 2 ticks
         7      1 -> 0, page 0: node 1 asks to write, guess 0@0
         8      0 -> 1, page 0: grant, 0 queued, guess 1@1
         8  page 0 moves from node 0 to node 1
         8  node 1 writes [0] = 6 after 2 ticks, chase 1: 1 > 0
         9      1 -> 0, page 0: grant accepted, guess 1@1

    1 read and 2 writes by tick 8. The longest took 2 ticks.
    7 messages, 0 repeated. Nodes that were down missed 0.

    chase  operations
        0           1
        1           2

    page  owner  moves  longest hold  values
       0      1      1             0  [0]=6

    No page is contested by unrelated writes.

    """
  with_tool(() => {
    scenarios.write_file("run.txt", text)
    expect run_command("run.txt {one_tick} --show messages") == CommandResult { stdout: expected }
  })
}
