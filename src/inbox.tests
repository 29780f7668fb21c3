fn reading(from: NodeId, ticket: Int, attempt: Int) -> Request {
  Request { from, access: :read, ticket, attempt }
}

test "an operation's newest request waits in the place of its first" {
  var inbox = Inbox()
  inbox.add_all([reading(7, 1, 1), reading(5, 1, 1), reading(7, 1, 3), reading(7, 1, 2)])
  expect inbox.requests() == [reading(7, 1, 3), reading(5, 1, 1)]
}

test "a node's next operation has a place of its own" {
  var inbox = Inbox()
  inbox.add_all([reading(7, 1, 1), reading(5, 1, 1), reading(7, 2, 2)])
  expect inbox.requests() == [reading(7, 1, 1), reading(5, 1, 1), reading(7, 2, 2)]
}
