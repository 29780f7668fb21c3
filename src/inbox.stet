// The requests that wait for a node to answer them, in the order that they came.
//
// A node asks again and again until it's answered, which may take a whole outage. So each operation
// has one request here. It's the first that came, with the number of the newest attempt, so that
// its answer counts for them all.
import ./messages { NodeId, Request }

pub type Inbox { by_operation: Map<(NodeId, Int), Request> = Map() }
  claim every key, request in @by_operation { key == (request.from, request.ticket) }

pub fn Inbox.new() -> Inbox {
  claim result.items().is_empty()

  Inbox {}
}

// `newer` is this request, or a later attempt at the same operation.
pub spec fn stands_for(newer: Request, request: Request) -> Bool {
  newer.from == request.from and newer.ticket == request.ticket and newer.attempt >= request.attempt
}

// It's one of these requests, with its chase whole. Only its attempt may differ.
pub spec fn is_one_of(waiting: Request, requests: [Request]) -> Bool {
  any first in requests { waiting == Request { ..first, attempt: waiting.attempt } }
}

// Neither the request nor its attempt is made up.
pub spec fn is_merged_from(waiting: Request, requests: [Request]) -> Bool {
  is_one_of(waiting, requests) and any newest in requests { stands_for(newest, waiting) }
}

pub spec fn Inbox.items(self) -> [Request] { @by_operation.values() }

pub spec fn Inbox.covers(self, request: Request) -> Bool {
  any waiting in @items() { stands_for(waiting, request) }
}

pub spec fn Inbox.covers_all(self, earlier: Inbox) -> Bool {
  every request in earlier.items() { @covers(request) }
}

// Each request that was waiting has the same place and the same chase.
pub spec fn Inbox.keeps_places(self, earlier: Inbox) -> Bool {
  opaque
  items = @items()
  earlier.items().size <= items.size and every at, request in earlier.items() {
    items[at] == Request { ..request, attempt: items[at].attempt }
  }
}

pub fn Inbox.requests(self) -> List<Request> {
  claim result == @items()

  @by_operation.values()
}

pub fn Inbox.add(edit self, take request: Request) {
  claim @covers(request) and @covers_all(old self)
  claim @keeps_places(old self)
  claim every waiting in @items() { is_merged_from(waiting, (old self).items() + [request]) }

  edit waiting = @by_operation.get_or_insert((request.from, request.ticket), request)
  waiting.attempt = max(waiting.attempt, request.attempt)
}

pub fn Inbox.add_all(edit self, requests: [Request]) {
  claim (every request in requests { @covers(request) }) and @covers_all(old self)
  claim @keeps_places(old self)
  claim every waiting in @items() { is_merged_from(waiting, (old self).items() + requests) }

  for request in requests { @add(request) }
}
