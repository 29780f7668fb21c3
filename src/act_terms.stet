// The facts that `Frame.act` and its helpers claim, in the order of its claims. None of this runs.
part of node

// The node's own operation

// In all of these claims, an add or a try at a lock is a write of the value that it leaves.
pub spec fn is_write(completion: Completion?) -> Bool {
  completion is some(done) and done.operation is not :read(_)
}

// An operation runs until it completes, and then it's over. Nothing else completes.
pub spec fn runs_once(before: Operation?, after: Operation?, completion: Completion?) -> Bool {
  if completion is some(done) {
    before == done.operation
      and after is none
      and if done.operation is :write(_, value) { done.value == value }
  } else {
    after == before
  }
}

// An operation's result comes from the cells that its node could read.
pub spec fn works_on_readable_cells(before: Frame, completion: Completion?) -> Bool {
  done = completion else return true
  before.readable() is some(cells)
    and follows_from(done, before.id, cells.at(done.operation.address()) else 0)
}

// The operation of node `id` has the right result for a cell that held `found`.
pub spec fn follows_from(done: Completion, id: NodeId, found: Int) -> Bool {
  done.has_failed == (done.operation is :try_lock(_) and found != 0) and match done.operation {
    :read(_) => done.value == found
    :write(_, value) => done.value == value
    :add(_, amount) => (found + amount - done.value) % (1 << 64) == 0
    :try_lock(_) => done.value == if found == 0 { id + 1 } else { found }
  }
}

// The node completes its operation if it can. When a timer is due, it sends what's unanswered
// again: its request, an invalidation for each reader, or the page that it's handing over.
pub spec fn keeps_trying(before: Frame, after: Frame, now: Tick, sent: [Message]) -> Bool {
  opaque
  (if before.running() is some(operation) and before.can_run(operation) { after.running() is none })
    and if after.running() is not none and is_due(before.volatile.ask_timer, now) {
      if after.saved.page is some(page) and page.owner == after.id {
        every reader, _ in page.readers.value {
          any message in sent {
            message.to == reader and message.body == :invalidate(page.version)
          }
        }
      } else {
        any message in sent {
          message.body is :request(request)
            and after.means(message)
            and request.attempt > before.saved.attempt
        }
      }
    }
    and if after.saved.page is some(page)
        and page.owner != after.id
        and is_due(if before.is_owner() { Retry {} } else { before.volatile.grant_timer }, now) {
          any message in sent {
            message.to == page.owner
              and message.body is :grant(granted)
              and identical(granted, page)
          }
        }
}

spec fn is_due(timer: Retry?, now: Tick) -> Bool { timer is some(retry) and retry.due <= now }

spec fn Frame.can_run(self, operation: Operation) -> Bool {
  match operation {
    :read(_) => @readable() is not none
    else => @saved.page is some(page) and page.owner == @id and page.readers.is_empty()
  }
}

// Each request that a node makes is a new attempt at the same operation, and sets out along the
// node's guess.
pub spec fn asks_along_guess(before: Frame, after: Frame, sent: [Message]) -> Bool {
  opaque
  after.saved.ticket == before.saved.ticket
    and after.saved.attempt >= before.saved.attempt
    and every message in sent {
      if message.body is :request(request) {
        request.attempt > before.saved.attempt
          and request.chase.is_empty()
          and message.guess == after.saved.guess
          and message.to == message.guess.node
      }
    }
}

// The page

// A node that isn't the owner leaves the page and its guess alone, and answers no request.
pub spec fn leaves_page_to_owner(before: Frame, after: Frame, output: Output) -> Bool {
  if not before.is_owner() {
    identical(after.saved.page, before.saved.page)
      and after.saved.guess == before.saved.guess
      and not is_write(output.completion)
      and every message in output.messages { message.body is not :share(_, _) | :queued(_) }
  }
}

// The page, if this node owns it.
spec fn Frame.owned_page(self) -> Page? {
  if @is_owner() { @saved.page } else { none }
}

pub spec fn changes_cells_only_by_write(
  before: Frame,
  after: Frame,
  completion: Completion?,
) -> Bool {
  was = before.owned_page() else return true
  after.saved.page is some(page) and changed_by(was, page, completion)
}

// Only a write changes a page's cells, and it needs a page that has no readers.
pub spec fn changed_by(before: Page, after: Page, completion: Completion?) -> Bool {
  if completion is some(done) and is_write(done) {
    address = done.operation.address()
    before.readers.is_empty() and after.cells.at(address) == done.value and every other: Int {
      other == address or after.cells.at(other) == before.cells.at(other)
    }
  } else {
    has_same_contents(before, after)
  }
}

pub spec fn has_same_contents(before: Page, after: Page) -> Bool {
  after.version == before.version
    and identical(after.cells, before.cells)
    and every reader, _ in before.readers.value { after.readers.has(reader) }
}

// The page stays, or makes one move to the writer whose turn it is. Its old owner then guesses that
// writer.
pub spec fn moves_page_in_turn(before: Frame, after: Frame) -> Bool {
  was = before.owned_page() else return true
  after.saved.page is some(page)
    and keeps_turns(was, page)
    and if page.epoch == was.epoch {
      page.owner == was.owner and after.saved.guess == before.saved.guess
    } else {
      page.epoch == was.epoch + 1
        and after.saved.guess == Guess { node: page.owner, epoch: page.epoch }
    }
}

// Every writer keeps its place in the queue, except that the first may get the page.
pub spec fn keeps_turns(before: Page, after: Page) -> Bool {
  if after.epoch == before.epoch or before.queue.items().is_empty() {
    before.queue.items().is_prefix_of(after.queue.items())
  } else {
    after.owner == before.queue.items()[0].from
      and before.queue.items()[1..].is_prefix_of(after.queue.items())
  }
}

// The page doesn't leave before its hold is over, and isn't kept once it is. Only a move changes
// the hold, and never to more than the limit.
pub spec fn keeps_page_for_hold(before: Frame, after: Frame, now: Tick, timing: Timing) -> Bool {
  was = before.owned_page() else return true
  page = after.saved.page else return false
  if page.epoch == was.epoch {
    return page.hold == was.hold and not after.is_overdue(now, timing)
  }

  now >= after.saved.arrived_at + was.hold
    and (was.epoch <= 0 or page.hold == next_hold(was.hold, now - after.saved.arrived_at, timing))
    and (page.hold == was.hold or page.hold <= timing.hold_limit)
}

// The owner has nothing of its own to finish, and yet keeps a request waiting that it shouldn't.
pub spec fn Frame.is_overdue(self, now: Tick, timing: Timing) -> Bool {
  @saved.page is some(page)
    and page.owner == @id
    and @saved.pending is none
    and (not @saved.inbox.items().is_empty()
      or (not page.queue.items().is_empty() and now >= @hold_ends_at(page, timing)))
}

// A hold ends when its time is up. If locks hold the page, it runs on until the limit.
pub spec fn Frame.hold_ends_at(self, page: Page, timing: Timing) -> Tick {
  ordinary = @saved.arrived_at + page.hold
  if @saved.locks.is_empty() { return ordinary }
  max(ordinary, @saved.arrived_at + timing.hold_limit)
}

// The page records a write only as that joins the queue, and a read only as that is sent a copy.
pub spec fn records_what_it_answers(before: Frame, after: Frame, sent: [Message]) -> Bool {
  opaque
  was = before.owned_page() else return true
  after.saved.page is some(page) and records(was, page, before.saved.inbox.items(), sent)
}

// How an owner's step may change the page's record, given the requests that it had to answer.
pub spec fn records(before: Page, after: Page, requests: [Request], sent: [Message]) -> Bool {
  keeps_own_record(before, after, before.owner)
    and (every id: NodeId {
      id == before.owner or records_write(before, after, id, requests)
    })
    and every id: NodeId { records_read(before, after, id, requests, sent) }
}

// An owner has no requests of its own to record.
spec fn keeps_own_record(before: Page, after: Page, id: NodeId) -> Bool {
  after.last_admitted(id) == before.last_admitted(id)
    and if before.turns(id) == 1 { after.turns(id) == Int(after.owner == id) }
}

// A write is recorded just when it joins the queue. Only a second new ticket could queue a node
// twice.
pub spec fn records_write(before: Page, after: Page, id: NodeId, requests: [Request]) -> Bool {
  opaque
  (was, ticket) = (before.last_admitted(id), after.last_admitted(id))
  if ticket == was { return after.turns(id) == before.turns(id) }
  ticket > was
    and (any request in requests { is_write_by(request, id) and request.ticket == ticket })
    and (after.turns(id) == before.turns(id) + 1
      or any request in requests { is_write_by(request, id) and was < request.ticket < ticket })
}

spec fn is_write_by(request: Request, id: NodeId) -> Bool {
  request.from == id and request.access is :write
}

// A read is recorded only when its node is sent a copy in answer to it.
pub spec fn records_read(
  before: Page,
  after: Page,
  id: NodeId,
  requests: [Request],
  sent: [Message],
) -> Bool {
  opaque
  (was, attempt) = (before.last_served(id), after.last_served(id))
  attempt == was
    or (attempt > was and any request in requests {
      request.from == id
        and request.access is :read
        and request.attempt == attempt
        and is_sent_copy(request, sent)
    })
}

// The page leaves before the limit only if no lock holds it, and no lock holds it once it has left.
pub spec fn keeps_locks(
  before: Frame,
  after: Frame,
  completion: Completion?,
  now: Tick,
  timing: Timing,
) -> Bool {
  opaque
  has_left = before.is_owner() and after.saved.page?.epoch != before.saved.page?.epoch
  every address: Int {
    holds = holds_page(address, before.saved.locks.has(address), completion, timing)
    after.saved.locks.has(address) == (holds and not has_left)
      and if holds and has_left { now >= before.saved.arrived_at + timing.hold_limit }
  }
}

// Whether the lock at `address` holds its page after `completion`, given whether it did before.
// Only a successful try starts that, and only a write or an add that leaves 0 ends it.
pub spec fn holds_page(address: Int, did: Bool, completion: Completion?, timing: Timing) -> Bool {
  done = completion else return did
  if not timing.hold_locks or done.operation.address() != address { return did }
  match done.operation {
    :read(_) => did
    :try_lock(_) => (did or not done.has_failed) and done.value != 0
    :write(_, _) | :add(_, _) => did and done.value != 0
  }
}

// Other nodes' requests

// Requests stay in the inbox until an owner with no operation of its own answers them all. It does
// that before the page leaves.
pub spec fn keeps_inbox_until_answered(before: Frame, after: Frame, sent: [Message]) -> Bool {
  opaque
  (identical(after.saved.inbox, before.saved.inbox)
      and after.saved.guess == before.saved.guess
      and after.is_owner() == before.is_owner())
    or (before.is_owner()
      and after.saved.inbox.items().is_empty()
      and after.running() is none
      and after.saved.page is some(page)
      and every request in before.saved.inbox.items() {
        after.has_answered(request, sent)
          and (request.from == before.id or page.has_dealt_with(request))
      })
}

// A reader has been sent a copy. A writer has been let into the queue, now or earlier.
pub spec fn Frame.has_answered(self, request: Request, sent: [Message]) -> Bool {
  request.from == @id or match request.access {
    :read => is_sent_copy(request, sent)
    :write => @saved.page is some(page)
      and page.admitted.at(request.from) is some(ticket)
      and ticket >= request.ticket
  }
}

spec fn is_sent_copy(request: Request, sent: [Message]) -> Bool {
  any message in sent {
    message.to == request.from and message.body is :share(_, answered) and answered == request
  }
}

// Answering requests only adds to a page's readers and its queue.
spec fn only_answered(before: Frame, after: Frame) -> Bool {
  before.saved.page is some(was)
    and after.saved.page is some(page)
    and after.id == before.id
    and identical(after.volatile, before.volatile)
    and identical(after.saved, Saved {
      ..before.saved,
      page: after.saved.page,
      inbox: after.saved.inbox,
    })
    and after.saved.inbox.items().is_empty()
    and has_same_contents(was, page)
    and (page.owner, page.epoch, page.hold) == (was.owner, was.epoch, was.hold)
    and was.queue.items().is_prefix_of(page.queue.items())
}

// No chase changes while its request waits. The page leaves with that of the writer that gets it,
// and an operation reports the one that its answer brought.
pub spec fn keeps_chases(before: Frame, after: Frame, completion: Completion?) -> Bool {
  opaque
  (every request in after.waiting() { before.waiting().has(request) })
    and if before.is_owner() and after.saved.page is some(page) and page.owner != before.id {
      any request in before.waiting() {
        request.from == page.owner and request.chase == page.chase.value
      }
    }
    and if completion is some(done) {
      before.saved.pending?.chase == done.chase
    } else {
      after.saved.pending == before.saved.pending
    }
}

// The requests in the node's inbox, and in its page's queue.
pub spec fn Frame.waiting(self) -> [Request] {
  if @saved.page is some(page) {
    page.queue.items() + @saved.inbox.items()
  } else {
    @saved.inbox.items()
  }
}

// The owner shortens the chase of each read that it answers, and of the writer that gets the page.
pub spec fn shortens_answered_chases(before: Frame, after: Frame, sent: [Message]) -> Bool {
  opaque
  if before.is_owner() and after.running() is none {
    (every request in before.saved.inbox.items() {
      request.access is :write
        or request.from == before.id
        or shortens(request.chase, before.saved.guess, before.id, request.from, sent)
    })
      and if after.saved.page is some(page) and page.owner != before.id {
        shortens(page.chase.value, after.saved.guess, before.id, page.owner, sent)
      }
  }
}

// Each node that passed a request on is sent a guess that names the page's owner.
pub spec fn shortens(
  chase: [NodeId],
  guess: Guess,
  sender: NodeId,
  asker: NodeId,
  sent: [Message],
) -> Bool {
  every id in chase {
    id == sender
      or id == asker
      or any message in sent { message.to == id and message.guess == guess }
  }
}

// What it sends, and what it leaves alone

// What `act` sends agrees with what the node has saved.
pub spec fn Frame.can_vouch_for(self, message: Message, earlier_guess: Guess) -> Bool {
  (message.guess == @saved.guess or message.guess == earlier_guess) and match message.body {
    :grant(sent) => @saved.page is some(page) and identical(sent, page) and message.to == page.owner
    :share(shared, _) => @saved.page is some(page) and is_copy_of(shared, page, message.to)
    :accepted(_) | :invalidated(_) => false
    :request(_) | :queued(_) | :invalidate(_) | :hint => true
  }
}

pub spec fn is_copy_of(shared: ReadCopy, page: Page, reader: NodeId) -> Bool {
  shared.version == page.version
    and identical(shared.cells, page.cells)
    and page.readers.has(reader)
}

// A node asks only for the operation that it's running, and tells a writer that it's queued only if
// the page says so.
pub spec fn Frame.means(self, message: Message) -> Bool {
  opaque
  match message.body {
    :request(request) => not @is_owner()
      and @running() is some(operation)
      and request.access == operation.access()
      and (request.from, request.ticket, request.attempt) == (@id, @saved.ticket, @saved.attempt)
    :queued(ticket) => @saved.page is some(page) and ticket <= page.last_admitted(message.to)
    else => true
  }
}

// `act` changes none of what a node only learns from messages.
pub spec fn keeps_what_it_received(before: Frame, after: Frame) -> Bool {
  after.id == before.id
    and after.saved.arrived_at == before.saved.arrived_at
    and after.saved.oldest_valid == before.saved.oldest_valid
    and identical(after.volatile.read_copy, before.volatile.read_copy)
    and identical(after.saved.missed, before.saved.missed)
    and identical(after.saved.routed, before.saved.routed)
    and (after.volatile.ask_timer is none) == (before.volatile.ask_timer is none)
}
