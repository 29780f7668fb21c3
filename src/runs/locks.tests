// Taking and freeing locks, and then how `--hold-locks` keeps a page with a lock's holder.
import server/scenarios { run_command }
import ../main { expect_output, one_tick, with_tool }

test "in the example, one node at a time has the lock" with scenarios {
  with_tool(() => {
    result = run_command("lock --seed {each(1..=10)}")
    expect result.exit_code == 0 and result.stdout.contains("node 0 reads [2] = 6")

    // Each turn is three lines by one node.
    marks = [" locks [0]", " making [2]", " writes [0] = 0"]
    turns = result.stdout.lines().filter(line => marks.any(mark => line.contains(mark)))
    expect turns.size == 18
    for turn in turns.chunks(3) {
      for at, line in turn {
        expect line.contains(marks[at]) and line.words().get(2) == turn[0].words().get(2)
      }
    }
  })
}

test "two nodes read a free lock, and one of them fails to take it" with scenarios {
  input = """
    nodes 3 pages 2 page-size 1
    1 lock 0
    1 add 1 10
    1 wait 20
    1 write 0 0
    2 wait 1
    2 lock 0
    2 add 1 1
    2 write 0 0

    """
  expected = """
         2  node 1 reads [0] = 0 after 2 ticks, chase 1: 1 > 0
         3  node 2 reads [0] = 0 after 2 ticks, chase 1: 2 > 0
         5  page 0 moves from node 0 to node 1
         7  node 1 locks [0] = 2 after 4 ticks, chase 1: 1 > 0
         8  page 0 moves from node 1 to node 2, which holds it for 1 tick
         8  node 2 fails to lock [0] = 2 after 4 ticks, chase 2: 2 > 0 > 1
         8  node 1 adds 10, making [1] = 10
         9  node 2 waits on [0] = 2
        31  page 0 moves from node 2 to node 1
        31  node 1 writes [0] = 0 after 2 ticks, chase 1: 1 > 2
        33  node 2 reads [0] = 0 after 2 ticks, chase 1: 2 > 1
        36  page 0 moves from node 1 to node 2, which holds it for 1 tick
        36  node 2 locks [0] = 3 after 2 ticks, chase 1: 2 > 1
        39  page 1 moves from node 1 to node 2
        39  node 2 adds 1, making [1] = 11 after 2 ticks, chase 1: 2 > 1
        40  node 2 writes [0] = 0

    4 reads and 7 writes by tick 40. The longest took 4 ticks.
    26 messages, 0 repeated. Nodes that were down missed 0.

    chase  operations
        0           3
        1           7
        2           1

    page  owner  moves  longest hold  values
       0      2      4             1  [0]=0
       1      2      1             0  [1]=11

    cell  waits  reads  failed locks  total ticks  longest
       0      2      4             1           42       35

    No page is contested by unrelated writes.

    """
  expect_output("{one_tick} --hold-limit 80", input, expected)
}

test "a node fails to lock a cell that has been set to its own mark" with scenarios {
  with_tool(() => {
    input = "nodes 2 pages 1 page-size 1\n1 lock 0\n0 wait 1\n0 write 0 2"
    result = run_command(one_tick, input: input)
    expect result.stdout.contains("node 1 fails to lock [0] = 2 ")
    expect result.exit_code == 4
    expect result.stdout.ends_with("\n\nNode 1 is stuck at line 2, waiting on [0] = 2.\n")
  })
}

test "without --hold-locks, a lock's holder loses its page to another writer" with scenarios {
  input = """
    nodes 3 pages 1 page-size 2
    1 lock 0
    1 wait 20
    1 write 0 0
    2 wait 10
    2 write 1 7

    """
  expected = """
         2  node 1 reads [0] = 0 after 2 ticks, chase 1: 1 > 0
         5  page 0 moves from node 0 to node 1
         5  node 1 locks [0] = 2 after 2 ticks, chase 1: 1 > 0
        13  page 0 moves from node 1 to node 2
        13  node 2 writes [1] = 7 after 3 ticks, chase 2: 2 > 0 > 1
        28  page 0 moves from node 2 to node 1
        28  node 1 writes [0] = 0 after 2 ticks, chase 1: 1 > 2

    1 read and 3 writes by tick 28. The longest took 3 ticks.
    13 messages, 0 repeated. Nodes that were down missed 0.

    chase  operations
        1           3
        2           1

    page  owner  moves  longest hold  values
       0      1      3             0  [0]=0 [1]=7

    cell  waits  reads  failed locks  total ticks  longest
       0      1      1             0            5        5

    Page 0 is contested by unrelated writes, which caused 2 of 3 moves.
      node 1 wrote [0]
      node 2 wrote [1]

    """
  expect_output(one_tick, input, expected)
}

test "with --hold-locks, each contender keeps the page for its turn, and no try fails"
    with scenarios {
  input = """
    nodes 4 pages 1 page-size 2
    1 lock 0
    1 wait 20
    1 write 0 0
    2 lock 0
    2 wait 20
    2 write 0 0
    3 lock 0
    3 wait 20
    3 write 0 0

    """
  expected = """
         2  node 1 reads [0] = 0 after 2 ticks, chase 1: 1 > 0
         2  node 2 reads [0] = 0 after 2 ticks, chase 1: 2 > 0
         2  node 3 reads [0] = 0 after 2 ticks, chase 1: 3 > 0
         5  page 0 moves from node 0 to node 1
         7  node 1 locks [0] = 2 after 4 ticks, chase 1: 1 > 0
        28  node 1 writes [0] = 0
        29  page 0 moves from node 1 to node 2
        29  node 2 locks [0] = 3 after 26 ticks, chase 2: 2 > 0 > 1
        50  node 2 writes [0] = 0
        51  page 0 moves from node 2 to node 3
        51  node 3 locks [0] = 4 after 48 ticks, chase 2: 3 > 0 > 1
        72  node 3 writes [0] = 0

    3 reads and 6 writes by tick 72. The longest took 48 ticks.
    28 messages, 0 repeated. Nodes that were down missed 0.

    chase  operations
        0           3
        1           4
        2           2

    page  owner  moves  longest hold  values
       0      3      3             0  [0]=0

    cell  waits  reads  failed locks  total ticks  longest
       0      3      3             0           87       51

    No page is contested by unrelated writes.

    """
  expect_output("{one_tick} --hold-locks", input, expected)
}

test "a lock's hold lets reads through, and other pages move" with scenarios {
  input = """
    nodes 4 pages 2 page-size 2
    1 lock 0
    1 add 2 5
    1 wait 30
    1 write 0 0
    2 wait 10
    2 write 1 7
    3 wait 15
    3 read 0
    3 add 2 1

    """
  expected = """
         2  node 1 reads [0] = 0 after 2 ticks, chase 1: 1 > 0
         5  page 0 moves from node 0 to node 1
         5  node 1 locks [0] = 2 after 2 ticks, chase 1: 1 > 0
         6  node 1 adds 5, making [2] = 5
        18  node 3 reads [0] = 2 after 3 ticks, chase 2: 3 > 0 > 1
        21  page 1 moves from node 1 to node 3
        21  node 3 adds 1, making [2] = 6 after 2 ticks, chase 1: 3 > 1
        39  node 1 writes [0] = 0 after 2 ticks
        40  page 0 moves from node 1 to node 2
        40  node 2 writes [1] = 7 after 30 ticks, chase 2: 2 > 0 > 1

    2 reads and 5 writes by tick 40. The longest took 30 ticks.
    22 messages, 0 repeated. Nodes that were down missed 0.

    chase  operations
        0           2
        1           3
        2           2

    page  owner  moves  longest hold  values
       0      2      2             0  [0]=0 [1]=7
       1      3      1             0  [2]=6

    cell  waits  reads  failed locks  total ticks  longest
       0      1      1             0            5        5

    Page 0 is contested by unrelated writes, which caused 1 of 2 moves.
      node 1 wrote [0]
      node 2 wrote [1]

    """
  expect_output("{one_tick} --hold-locks", input, expected)
}

test "two locks hold their page until both are freed, by a write or an add" with scenarios {
  input = """
    nodes 3 pages 1 page-size 3
    1 lock 0
    1 lock 1
    1 wait 10
    1 write 0 0
    1 write 1 9
    1 wait 10
    1 add 1 -9
    2 wait 10
    2 write 2 7

    """
  expected = """
         2  node 1 reads [0] = 0 after 2 ticks, chase 1: 1 > 0
         5  page 0 moves from node 0 to node 1
         5  node 1 locks [0] = 2 after 2 ticks, chase 1: 1 > 0
         6  node 1 reads [1] = 0
         7  node 1 locks [1] = 2
        18  node 1 writes [0] = 0
        19  node 1 writes [1] = 9
        30  node 1 adds -9, making [1] = 0
        31  page 0 moves from node 1 to node 2
        31  node 2 writes [2] = 7 after 21 ticks, chase 2: 2 > 0 > 1

    2 reads and 6 writes by tick 31. The longest took 21 ticks.
    13 messages, 0 repeated. Nodes that were down missed 0.

    chase  operations
        0           5
        1           2
        2           1

    page  owner  moves  longest hold  values
       0      2      2             0  [0]=0 [1]=0 [2]=7

    cell  waits  reads  failed locks  total ticks  longest
       0      1      1             0            5        5
       1      1      1             0            1        1

    Page 0 is contested by unrelated writes, which caused 1 of 2 moves.
      node 1 wrote [0] [1]
      node 2 wrote [2]

    """
  expect_output("{one_tick} --hold-locks", input, expected)
}

test "a lock's hold outlasts a reboot" with scenarios {
  input = """
    nodes 3 pages 1 page-size 2
    1 lock 0
    1 wait 30
    1 write 0 0
    1 reboot at 15 for 6
    2 wait 9
    2 write 1 7

    """
  expected = """
         2  node 1 reads [0] = 0 after 2 ticks, chase 1: 1 > 0
         5  page 0 moves from node 0 to node 1
         5  node 1 locks [0] = 2 after 2 ticks, chase 1: 1 > 0
        15  node 1 goes down
        21  node 1 reboots from its saved state
        36  node 1 writes [0] = 0
        37  page 0 moves from node 1 to node 2
        37  node 2 writes [1] = 7 after 28 ticks, chase 2: 2 > 0 > 1

    1 read and 3 writes by tick 37. The longest took 28 ticks.
    15 messages, 0 repeated. Nodes that were down missed 1.

    chase  operations
        0           1
        1           2
        2           1

    page  owner  moves  longest hold  values
       0      2      2             0  [0]=0 [1]=7

    cell  waits  reads  failed locks  total ticks  longest
       0      1      1             0            5        5

    Page 0 is contested by unrelated writes, which caused 1 of 2 moves.
      node 1 wrote [0]
      node 2 wrote [1]

    """
  expect_output("{one_tick} --hold-locks", input, expected)
}

test "a plain write of a node's own mark doesn't hold the page" with scenarios {
  input = """
    nodes 4 pages 1 page-size 2
    1 write 0 2
    1 wait 20
    1 write 0 0
    2 lock 0
    2 write 0 0
    3 wait 9
    3 write 1 7

    """
  expected = """
         4  page 0 moves from node 0 to node 1
         4  node 1 writes [0] = 2 after 4 ticks, chase 1: 1 > 0
         6  node 2 waits on [0] = 2 after 6 ticks, chase 2: 2 > 0 > 1
        15  page 0 moves from node 1 to node 3
        19  node 3 writes [1] = 7 after 10 ticks, chase 2: 3 > 0 > 1
        22  node 2 waits on [0] = 2 after 4 ticks, chase 1: 2 > 3
        29  page 0 moves from node 3 to node 1
        33  node 1 writes [0] = 0 after 8 ticks, chase 1: 1 > 3
        36  node 2 reads [0] = 0 after 4 ticks, chase 1: 2 > 1
        41  page 0 moves from node 1 to node 2
        41  node 2 locks [0] = 3 after 4 ticks, chase 1: 2 > 1
        42  node 2 writes [0] = 0

    3 reads and 5 writes by tick 42. The longest took 10 ticks.
    26 messages, 0 repeated. Nodes that were down missed 0.

    chase  operations
        0           1
        1           5
        2           2

    page  owner  moves  longest hold  values
       0      2      4             0  [0]=0 [1]=7

    cell  waits  reads  failed locks  total ticks  longest
       0      1      3             0           41       41

    Page 0 is contested by unrelated writes, which caused 2 of 4 moves and 1 needless copy.
      node 1 wrote [0]
      node 2 wrote [0]
      node 3 wrote [1]
      node 2 read [0]

    """
  expect_output("--min-delay 2 --max-delay 2 --repeat 0 --hold-locks", input, expected)
}

test "the ordinary hold runs on after a lock is freed" with scenarios {
  input = """
    nodes 4 pages 1 page-size 2
    1 write 1 1
    2 wait 1
    2 write 1 2
    2 lock 0
    2 write 0 0
    3 wait 2
    3 write 1 3

    """
  expected = """
        10  page 0 moves from node 0 to node 1
        10  node 1 writes [1] = 1 after 10 ticks, chase 1: 1 > 0
        16  page 0 moves from node 1 to node 2, which holds it for 5 ticks
        16  node 2 writes [1] = 2 after 15 ticks, chase 2: 2 > 0 > 1
        17  node 2 reads [0] = 0
        18  node 2 locks [0] = 3
        19  node 2 writes [0] = 0
        26  page 0 moves from node 2 to node 3, which holds it for 10 ticks
        26  node 3 writes [1] = 3 after 24 ticks, chase 3: 3 > 0 > 1 > 2

    1 read and 5 writes by tick 26. The longest took 24 ticks.
    16 messages, 0 repeated. Nodes that were down missed 0.

    chase  operations
        0           3
        1           1
        2           1
        3           1

    page  owner  moves  longest hold  values
       0      3      3            10  [0]=0 [1]=3

    cell  waits  reads  failed locks  total ticks  longest
       0      1      1             0            1        1

    No page is contested by unrelated writes.

    """
  expect_output("--min-delay 5 --max-delay 5 --repeat 0 --hold-locks", input, expected)
}

test "the limit takes the page from a lock that's never freed" with scenarios {
  input = """
    nodes 3 pages 1 page-size 2
    1 lock 0
    2 wait 10
    2 write 1 7

    """
  expected = """
         2  node 1 reads [0] = 0 after 2 ticks, chase 1: 1 > 0
         5  page 0 moves from node 0 to node 1
         5  node 1 locks [0] = 2 after 2 ticks, chase 1: 1 > 0
        26  page 0 moves from node 1 to node 2
        26  node 2 writes [1] = 7 after 16 ticks, chase 2: 2 > 0 > 1

    1 read and 2 writes by tick 26. The longest took 16 ticks.
    13 messages, 0 repeated. Nodes that were down missed 0.

    chase  operations
        1           2
        2           1

    page  owner  moves  longest hold  values
       0      2      2             0  [0]=2 [1]=7

    cell  waits  reads  failed locks  total ticks  longest
       0      1      1             0            5        5

    Page 0 is contested by unrelated writes, which caused 1 of 2 moves.
      node 1 wrote [0]
      node 2 wrote [1]

    """
  expect_output("{one_tick} --hold-limit 20 --hold-locks", input, expected)
}

test "a lock doesn't hold a page that its node has already had for the limit" with scenarios {
  input = """
    nodes 2 pages 1 page-size 2
    0 wait 100
    0 lock 0
    0 wait 30
    0 write 0 0
    1 wait 105
    1 write 1 7

    """
  expected = """
       100  node 0 reads [0] = 0
       101  node 0 locks [0] = 1
       107  page 0 moves from node 0 to node 1
       107  node 1 writes [1] = 7 after 2 ticks, chase 1: 1 > 0
       134  page 0 moves from node 1 to node 0
       134  node 0 writes [0] = 0 after 2 ticks, chase 1: 0 > 1

    1 read and 3 writes by tick 134. The longest took 2 ticks.
    6 messages, 0 repeated. Nodes that were down missed 0.

    chase  operations
        0           2
        1           2

    page  owner  moves  longest hold  values
       0      0      2             0  [0]=0 [1]=7

    cell  waits  reads  failed locks  total ticks  longest
       0      1      1             0            1        1

    Page 0 is contested by unrelated writes, which caused 2 of 2 moves.
      node 0 wrote [0]
      node 1 wrote [1]

    """
  expect_output("{one_tick} --hold-locks", input, expected)
}

test "--hold-locks speeds up a contested lock, if its turns fit in the limit" with scenarios {
  with_tool(() => {
    for (options, end) in [
      ("", 740),
      ("--hold-locks", 262),
      ("--hold-locks --hold-limit 20", 829),
    ] {
      output = run_command("contest {one_tick} {options}").stdout
      expect output.contains(" writes by tick {end}.")
    }
  })
}
