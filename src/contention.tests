// Plays (node, address) writes on a page whose home is node 0. Returns its moves, and how many of
// them were unrelated.
fn counts(writes: [(NodeId, Int)]) -> (Int, Int) {
  var contention = Contention(), owner = 0
  for index, (writer, address) in writes {
    has_chased = writer != owner
    if has_chased { contention.note_move() }
    owner = writer
    contention.note_write(Use { serial: index + 1, node: writer, address, has_chased })
  }

  (contention.moves, contention.unrelated_moves)
}

test "writers of different cells contest the page" {
  expect counts([(0, 0), (1, 1), (0, 0), (1, 1)]) == (3, 3)
}

test "writers of the same cell really share it" {
  expect counts([(0, 0), (1, 0), (0, 0), (1, 0)]) == (3, 0)
}

test "a lone writer contests nothing by taking the page from its home" {
  expect counts([(1, 0), (1, 1)]) == (1, 0)
}

test "a stay is related if any of its writes is" {
  expect counts([(0, 0), (0, 2), (1, 1), (1, 0), (1, 2), (0, 3)]) == (2, 1)
}
