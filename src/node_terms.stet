// The terms that the claims in node.stet use. None of this runs.
part of node

pub spec fn is_write(completion: Completion?) -> Bool {
  completion is some(done) and done.operation is :write(_, _)
}

// The operation that this node has begun, and not yet completed.
pub spec fn Frame.running(self) -> Operation? { @saved.pending?.operation }

// An operation runs until it completes, and then it's over. Nothing else completes.
pub spec fn runs_once(before: Operation?, after: Operation?, completion: Completion?) -> Bool {
  if completion is some(done) {
    before == done.operation
      and after is none
      and if done.operation is :write(_, value) { done.value == value }
  } else {
    after == before
  }
}

// Only a write changes a page's cells, and it needs a page that has no readers.
pub spec fn changed_by(before: Page, after: Page, completion: Completion?) -> Bool {
  if completion is some(done) and done.operation is :write(address, value) {
    before.readers.is_empty() and after.cells.get(address) == value and every other: Int {
      other == address or after.cells.get(other) == before.cells.get(other)
    }
  } else {
    has_same_contents(before, after)
  }
}

pub spec fn has_same_contents(before: Page, after: Page) -> Bool {
  after.version == before.version
    and identical(after.cells, before.cells)
    and every reader in before.readers { after.readers.has(reader) }
}

pub spec fn is_copy_of(shared: ReadCopy, page: Page, reader: NodeId) -> Bool {
  shared.version == page.version
    and identical(shared.cells, page.cells)
    and page.readers.has(reader)
}

// Every writer keeps its place in the queue, except that the first may get the page.
pub spec fn keeps_turns(before: Page, after: Page) -> Bool {
  if after.epoch == before.epoch or before.queue.is_empty() {
    before.queue.is_prefix_of(after.queue)
  } else {
    after.owner == before.queue[0].from and before.queue[1..].is_prefix_of(after.queue)
  }
}

// The owner has nothing of its own to finish, and yet keeps a request waiting that it shouldn't.
pub spec fn Frame.is_overdue(self, now: Tick) -> Bool {
  @saved.page is some(page)
    and page.owner == @id
    and @saved.pending is none
    and (not @saved.inbox.is_empty()
      or (not page.queue.is_empty() and now >= @saved.arrived_at + page.hold))
}

// A reader has been sent a copy. A writer has been let into the queue, now or earlier.
pub spec fn Frame.has_answered(self, request: Request, sent: [Message]) -> Bool {
  request.from == @id or match request.access {
    :read => any message in sent { message.to == request.from and message.body is :share(_, _) }
    :write => @saved.page is some(page)
      and page.admitted.get(request.from) is some(ticket)
      and ticket >= request.ticket
  }
}

// Only a new grant brings a page. Any other message can only change an owner's list of readers, or
// make an old owner let go.
pub spec fn has_received(before: Frame, after: Frame, message: Message, now: Tick) -> Bool {
  after.id == before.id
    and if message.body is :grant(page)
        and page.epoch > before.saved.guess.epoch
        and (message.guess.node == before.id or page.epoch > message.guess.epoch) {
          after.saved.page is some(kept)
            and identical(kept, Page { ..page, readers: kept.readers })
            and after.saved.arrived_at == now
        } else {
          after.saved.arrived_at == before.saved.arrived_at
            and if after.saved.page is some(kept) {
              before.saved.page is some(was)
                and identical(kept, Page { ..was, readers: kept.readers })
            } else if before.saved.page is some(was) {
              was.owner != before.id and message.body is :accepted(epoch) and epoch == was.epoch
            }
        }
}

// What `act` sends agrees with what the node has saved.
pub spec fn Frame.can_vouch_for(self, message: Message, earlier_guess: Guess) -> Bool {
  (message.guess == @saved.guess or message.guess == earlier_guess) and match message.body {
    :grant(sent) => @saved.page is some(page) and identical(sent, page) and message.to == page.owner
    :share(shared, _) => @saved.page is some(page) and is_copy_of(shared, page, message.to)
    :accepted(_) | :invalidated(_) => false
    :request(_) | :queued(_) | :invalidate(_) | :hint => true
  }
}

// Answering requests only adds to a page's readers and its queue.
spec fn only_answered(before: Frame, after: Frame) -> Bool {
  before.saved.page is some(was)
    and after.saved.page is some(page)
    and after.id == before.id
    and identical(after.volatile, before.volatile)
    and identical(after.saved, Saved { ..before.saved, page: after.saved.page, inbox: [] })
    and has_same_contents(was, page)
    and (page.owner, page.epoch, page.hold) == (was.owner, was.epoch, was.hold)
    and was.queue.is_prefix_of(page.queue)
}
