// What nodes say to each other about one page.
import ./shared_map { SharedMap }
import ./shared_queue { SharedQueue }

pub type NodeId = Int
pub type Tick = Int

// The cells of a page that have been written, by address. The others hold 0.
pub type Cells = SharedMap<Int>

// A page's probable owner. A page's epoch counts its moves, so this says that the page's move
// number `epoch` took it to `node`. That stays true for good, and the higher epoch is the better
// guess.
pub data Guess { node: NodeId, epoch: Int }

pub type Access = read | write

pub type Serial = Int where it >= 1

pub data Request {
  from: NodeId,
  access: Access,
  ticket: Serial,            // numbers the operations of the node that asks
  attempt: Serial,           // numbers its requests, of which an operation may need several
  chase: List<NodeId> = [],  // the nodes that it has reached so far, in order
}

// All that moves with a page's ownership.
pub data Page {
  owner: NodeId,
  epoch: Int = 0,
  version: Int = 0,  // how many writes it has had
  cells: Cells = :empty,
  // The nodes that may have a read copy, or get one, each with its place in the order that they
  // came. None is added once a write has begun to invalidate them.
  readers: Frozen<Map<NodeId, Int>> = Frozen.of(Map()),
  queue: SharedQueue<Request> = SharedQueue.new(),  // the writers that wait for the page, in order
  chase: Frozen<List<NodeId>> = Frozen.of([]),  // the chase that won the page for this owner
  hold: Tick = 0,  // how long this owner keeps it from other writers
  // Each writer's last ticket to join the queue, so that a repeat doesn't move the page again.
  admitted: SharedMap<Int> = :empty,
  // Each reader's last attempt to be sent a copy. A ticket won't do, as one read may need several.
  served: SharedMap<Int> = :empty,
}

// A page is sent at each move, and again and again while its next owner is down. So all that can
// grow in it has to be shared with its copies, and not copied.
pub fn Page.snapshot(self) -> Page {
  claim identical(result, self)
  claim never allocates

  self
}

// Whether an owner has dealt with this request, or with a later one from the same node.
pub fn Page.has_dealt_with(self, request: Request) -> Bool {
  (@admitted.get(request.from) is some(ticket) and request.ticket <= ticket)
    or (request.access is :read
      and @served.get(request.from) is some(attempt)
      and request.attempt <= attempt)
}

pub spec fn Page.last_admitted(self, id: NodeId) -> Int { @admitted.at(id) else 0 }
pub spec fn Page.last_served(self, id: NodeId) -> Int { @served.at(id) else 0 }

// How often a node appears among the page's owner and the writers in its queue.
pub spec fn Page.turns(self, id: NodeId) -> Int {
  Int(@owner == id) + @queue.items().count(request => request.from == id)
}

pub data ReadCopy { version: Int, cells: Cells }

pub type Body =
  | request(Request)
  | grant(Page)           // You own the page now.
  | accepted(epoch: Int)  // I've saved the page, so you can let go of it.
  | queued(ticket: Int)   // Your write is in the page's queue, so you can stop asking.
  | share(ReadCopy, answered: Request)
  | invalidate(version: Int)
  | invalidated(version: Int)  // I'll never again read a copy of this version.
  | hint                       // This only brings the sender's guess, to shorten a chain.

// Every message carries its sender's guess, so that any of them can shorten a chain.
pub data Message { from: NodeId, to: NodeId, guess: Guess, body: Body }
