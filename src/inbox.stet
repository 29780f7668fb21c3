// The requests that wait for a node to answer them, in the order that they came.
//
// A node asks again and again until it's answered, which may take a whole outage. So only the
// newest request of each operation is kept, in the place of the first.
import ./messages { NodeId, Request }

pub type Inbox { by_operation: Map<(NodeId, Int), Request> = Map() }
  claim every key, request in @by_operation { key == (request.from, request.ticket) }

pub fn Inbox.new() -> Inbox {
  claim result.items().is_empty()

  Inbox {}
}

// `newer` is this request, or a later attempt at the same operation.
pub spec fn stands_for(newer: Request, request: Request) -> Bool {
  newer.from == request.from and newer.ticket == request.ticket and newer.attempt >= request.attempt
}

pub spec fn Inbox.items(self) -> [Request] { @by_operation.values() }

pub spec fn Inbox.covers(self, request: Request) -> Bool {
  any waiting in @items() { stands_for(waiting, request) }
}

pub spec fn Inbox.covers_all(self, earlier: Inbox) -> Bool {
  every request in earlier.items() { @covers(request) }
}

pub fn Inbox.requests(self) -> List<Request> {
  claim result == @items()

  @by_operation.values()
}

pub fn Inbox.add(edit self, take request: Request) {
  claim @covers(request) and @covers_all(old self)
  claim every waiting in @items() { waiting == request or (old self).items().has(waiting) }

  key = (request.from, request.ticket)
  if @by_operation.get(key) is some(kept) and kept.attempt > request.attempt { return }
  @by_operation[key] = request
}

pub fn Inbox.add_all(edit self, requests: [Request]) {
  claim (every request in requests { @covers(request) }) and @covers_all(old self)
  claim every waiting in @items() { requests.has(waiting) or (old self).items().has(waiting) }

  for request in requests { @add(request) }
}
