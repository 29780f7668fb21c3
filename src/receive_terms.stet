// The facts that `Frame.receive` claims, in the order of its claims. None of this runs.
part of node

// No message starts, changes or drops an operation.
pub spec fn keeps_operation(before: Frame, after: Frame) -> Bool {
  after.id == before.id
    and after.running() == before.running()
    and (after.saved.ticket, after.saved.attempt) == (before.saved.ticket, before.saved.attempt)
}

// A node only stops asking when it's told that its write is in the queue.
pub spec fn asks_until_queued(before: Frame, after: Frame, message: Message) -> Bool {
  opaque
  if after.volatile.ask_timer is none {
    (before.volatile.ask_timer is none and after.is_owner() == before.is_owner())
      or (message.body is :queued(ticket) and ticket == after.saved.ticket and not after.is_owner())
  }
}

// An operation gets its chase only from the page, or from a copy that answers that same operation.
// No other copy can complete it.
pub spec fn takes_own_chase(before: Frame, after: Frame, message: Message) -> Bool {
  opaque
  if after.saved.pending is some(pending) {
    if message.body is :grant(page) and is_new_grant(message, before) {
      pending.chase == page.chase.value
    } else if message.body is :share(shared, answered)
        and answered.ticket == before.saved.ticket
        and shared.version >= before.saved.oldest_valid {
      pending.chase == answered.chase
    } else {
      before.saved.pending == pending
        and (after.volatile.read_copy is none
          or identical(after.volatile.read_copy, before.volatile.read_copy))
    }
  }
}

// The message brings the page, and isn't a repeat of a grant that the node has accepted.
pub spec fn is_new_grant(message: Message, frame: Frame) -> Bool {
  message.body is :grant(page)
    and page.epoch > frame.saved.guess.epoch
    and (message.guess.node == frame.id or page.epoch > message.guess.epoch)
}

// Only a new grant brings a page, and starts its stay. Any other message can only change an owner's
// list of readers, or make an old owner let go.
pub spec fn takes_page_only_from_grant(
  before: Frame,
  after: Frame,
  message: Message,
  now: Tick,
) -> Bool {
  if is_new_grant(message, before) and message.body is :grant(page) {
    after.saved.page is some(kept)
      and identical(kept, Page { ..page, readers: kept.readers })
      and after.saved.arrived_at == now
  } else {
    after.saved.arrived_at == before.saved.arrived_at
      and if after.saved.page is some(kept) {
        before.saved.page is some(was)
          and identical(kept, Page { ..was, readers: kept.readers })
          and (before.is_owner() or identical(kept.readers, was.readers))
      } else if before.saved.page is some(was) {
        was.owner != before.id and message.body is :accepted(epoch) and epoch == was.epoch
      }
  }
}

// A node takes any newer guess that it's sent, and never an older one. Only a new grant can make it
// guess itself.
pub spec fn takes_newer_guess(before: Frame, after: Frame, message: Message) -> Bool {
  opaque
  if is_new_grant(message, before) and message.body is :grant(page) {
    return after.saved.guess == Guess { node: before.id, epoch: page.epoch }
  }

  is_news = message.guess.node != before.id and message.guess.epoch > before.saved.guess.epoch
  after.saved.guess == if is_news { message.guess } else { before.saved.guess }
}

// A node never takes or keeps a copy that it has promised to refuse. When the page itself comes, it
// promises to refuse every copy so far.
pub spec fn refuses_stale_copies(before: Frame, after: Frame, message: Message) -> Bool {
  opaque
  oldest_valid = after.saved.oldest_valid
  oldest_valid >= before.saved.oldest_valid
    and if after.volatile.read_copy is some(held) {
      (identical(before.volatile.read_copy, held)
          and (oldest_valid == before.saved.oldest_valid or held.version >= oldest_valid))
        or (message.body is :share(shared, _)
          and identical(shared, held)
          and held.version >= oldest_valid)
    }
    and if is_new_grant(message, before) and message.body is :grant(page) {
      oldest_valid > page.version
    }
}

// A reader leaves the page's list only when it says that its copy has gone, or gets the page.
pub spec fn keeps_readers_until_invalidated(before: Frame, after: Frame, message: Message) -> Bool {
  opaque
  kept = after.saved.page else return true
  if is_new_grant(message, before) and message.body is :grant(page) {
    every reader, _ in page.readers.value { reader == before.id or kept.readers.has(reader) }
  } else if before.saved.page is some(was) {
    every reader, _ in was.readers.value {
      kept.readers.has(reader)
        or (reader == message.from
          and message.body is :invalidated(version)
          and version == was.version)
    }
  }
}

// A request in the inbox keeps its place and its chase, though it may come to count for a later
// attempt. One that missed the page waits until its node asks again, or the page comes. Then it
// joins the inbox, unless the page has dealt with it.
pub spec fn keeps_waiting_requests(before: Frame, after: Frame, message: Message) -> Bool {
  (inbox, missed) = (after.saved.inbox, after.saved.missed)
  inbox.covers_all(before.saved.inbox)
    and inbox.keeps_places(before.saved.inbox)
    and every asker, request in before.saved.missed {
      missed.get(asker) == request
        or (message.body is :request(newer) and newer.from == asker and missed.has(asker))
        or (message.body is :grant(page)
          and (page.has_dealt_with(request) or inbox.covers(request)))
    }
}

pub spec fn makes_up_no_request(before: Frame, after: Frame, message: Message) -> Bool {
  opaque
  (every request in after.saved.inbox.items() { came_from(request, before, message) })
    and every _, request in after.saved.missed { came_from(request, before, message) }
}

// The request was already at the node, or has just come and gained the node on its chase. Or else
// it was waiting, and now counts for the attempt that has just come.
pub spec fn came_from(request: Request, frame: Frame, message: Message) -> Bool {
  waiting = frame.saved.inbox.items()
  is_merged_from(request, waiting + frame.saved.missed.values())
    or (message.body is :request(arrived)
      and ((is_same_request(request, arrived) and request.chase == arrived.chase + [frame.id])
        or (stands_for(arrived, request) and is_one_of(request, waiting))))
}

// `passed` is `request`, further along its chase.
pub spec fn is_same_request(passed: Request, request: Request) -> Bool {
  passed.from == request.from
    and passed.access == request.access
    and passed.ticket == request.ticket
    and passed.attempt == request.attempt
}

// A node takes in each attempt at a request once, and passes on no other request. Apart from that,
// only the page's arrival changes which requests wait there.
pub spec fn routes_each_request_once(
  before: Frame,
  after: Frame,
  message: Message,
  replies: [Message],
) -> Bool {
  opaque
  if message.body is :request(request) and request.attempt > before.last_routed(request.from) {
    return takes_in(before, after, request, message.guess.epoch, replies)
  }

  identical(after.saved.routed, before.saved.routed)
    and (every reply in replies { reply.body is not :request(_) })
    and if is_new_grant(message, before) {
      after.saved.missed.is_empty()
    } else {
      identical(after.saved.inbox, before.saved.inbox)
        and identical(after.saved.missed, before.saved.missed)
    }
}

pub spec fn Frame.last_routed(self, asker: NodeId) -> Int { @saved.routed.get(asker) else 0 }

// A request that's new to a node waits there. It goes on too if the node has a later guess than the
// one that it came by, unless that would take it back. Its chase gains this node and loses none.
spec fn takes_in(
  before: Frame,
  after: Frame,
  request: Request,
  epoch: Int,
  replies: [Message],
) -> Bool {
  next = after.saved.guess
  after.last_routed(request.from) == request.attempt
    and (every other: NodeId {
      other == request.from
        or (after.last_routed(other) == before.last_routed(other)
          and after.saved.missed.get(other) == before.saved.missed.get(other))
    })
    and if before.is_owner() or next.epoch <= epoch {
      after.saved.inbox.covers(request)
        and identical(after.saved.missed, before.saved.missed)
        and replies.is_empty()
    } else {
      identical(after.saved.inbox, before.saved.inbox)
        and after.saved.missed.get(request.from) is some(passed)
        and is_same_request(passed, request)
        and passed.chase == request.chase + [before.id]
        and if next.node == request.from or passed.chase.has(next.node) {
          replies.is_empty()
        } else {
          replies.size == 1
            and replies[0].to == next.node
            and replies[0].body is :request(sent)
            and sent == passed
        }
    }
}

// A node answers what it has to, and takes in the answers that it waits for.
pub spec fn heeds_message(after: Frame, message: Message, replies: [Message]) -> Bool {
  opaque
  match message.body {
    :invalidate(_) | :grant(_) => acknowledges(replies, message)
    :invalidated(version) => if after.saved.page is some(page)
        and page.owner == after.id
        and page.version == version {
      not page.readers.has(message.from)
    }
    :accepted(epoch) => if after.saved.page is some(page) and page.epoch == epoch {
      page.owner == after.id
    }
    :share(shared, answered) => answered.ticket != after.saved.ticket
      or shared.version < after.saved.oldest_valid
      or after.volatile.read_copy is not none
    :request(_) | :queued(_) | :hint => true
  }
}

// An invalidation or a grant gets its answer, however often it comes.
pub spec fn acknowledges(replies: [Message], message: Message) -> Bool {
  match message.body {
    :invalidate(version) => any reply in replies {
      reply.to == message.from and reply.body == :invalidated(version)
    }
    :grant(page) => any reply in replies {
      reply.to == message.from and reply.body == :accepted(page.epoch)
    }
    else => true
  }
}

// What `receive` sends agrees with what the node has saved.
pub spec fn Frame.may_reply(self, reply: Message, message: Message) -> Bool {
  reply.from == @id and reply.guess == @saved.guess and match reply.body {
    :request(_) => true
    :accepted(epoch) => message.body is :grant(page) and epoch == page.epoch <= reply.guess.epoch
    :invalidated(version) => version < @saved.oldest_valid
    else => false
  }
}
