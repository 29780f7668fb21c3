fn reading(from: NodeId, ticket: Int, attempt: Int) -> Request {
  Request { from, access: :read, ticket, attempt }
}

test "an operation's first request keeps its place and chase, and counts for the newest" {
  var inbox = Inbox()
  first = Request { ..reading(7, 1, 1), chase: [4, 0] }
  inbox.add_all([first, reading(5, 1, 1), reading(7, 1, 3), reading(7, 1, 2)])
  expect inbox.requests() == [Request { ..first, attempt: 3 }, reading(5, 1, 1)]
}

test "a node's next operation has a place of its own" {
  var inbox = Inbox()
  inbox.add_all([reading(7, 1, 1), reading(5, 1, 1), reading(7, 2, 2)])
  expect inbox.requests() == [reading(7, 1, 1), reading(5, 1, 1), reading(7, 2, 2)]
}
