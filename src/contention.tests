// Plays (node, address) writes on a page whose home is node 0. Returns its moves, and how many of
// them were unrelated.
fn counts(writes: [(NodeId, Int)]) -> (Int, Int) {
  var contention = Contention(), owner = 0
  for (writer, address) in writes {
    has_chased = writer != owner
    if has_chased { contention.note_move(0, hold: 0) }
    owner = writer
    contention.note_write(Use { node: writer, page: 0, address, has_chased })
  }

  (contention.pages[0].moves, contention.pages[0].unrelated_moves())
}

test "writers of different cells contest the page" {
  expect counts([(0, 0), (1, 1), (0, 0), (1, 1)]) == (3, 3)
}

test "writers of the same cell really share it" {
  expect counts([(0, 0), (1, 0), (0, 0), (1, 0)]) == (3, 0)
}

test "a lone writer contests nothing by taking the page from its home" {
  expect counts([(1, 0), (1, 1)]) == (1, 0)
}

test "a stay is related if any of its writes is" {
  expect counts([(0, 0), (0, 2), (1, 1), (1, 0), (1, 2), (0, 3)]) == (2, 1)
}

test "a node knows a cell that it has used since it went down, and since another wrote it" {
  (own, others) = (Write { node: 1, serial: 5 }, Write { node: 2, serial: 5 })
  expect not knows(1, last_read: 0, last_write: none, last_down: 0)
  expect knows(1, last_read: 3, last_write: none, last_down: 2)
  expect not knows(1, last_read: 3, last_write: none, last_down: 4)
  expect knows(1, last_read: 3, last_write: own, last_down: 4)
  expect not knows(1, last_read: 3, last_write: own, last_down: 6)
  expect knows(1, last_read: 6, last_write: others, last_down: 0)
  expect not knows(1, last_read: 3, last_write: others, last_down: 0)
}
