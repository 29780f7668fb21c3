// What `receive` and `act` do to a frame, in the detail that the lemmas in proofs/ need. With
// these, the lemmas never have to look inside the code. None of this runs.
part of node

// What `act` does to a node's operation, to the requests that wait there, and to the page's record.
pub spec fn has_acted(before: Frame, after: Frame, output: Output) -> Bool {
  opaque
  after.id == before.id
    and runs_once(before.running(), after.running(), output.completion)
    and after.saved.ticket == before.saved.ticket
    and after.saved.attempt >= before.saved.attempt
    and (after.volatile.ask_timer is none) == (before.volatile.ask_timer is none)
    and identical(after.saved.missed, before.saved.missed)
    and (identical(after.saved.inbox, before.saved.inbox) or after.saved.inbox.items().is_empty())
    and (every message in output.messages { after.means(message) })
    and if before.saved.page is some(was) and was.owner == before.id {
      after.saved.page is some(page)
        and records(was, page, before.saved.inbox.items(), output.messages)
        and (page.owner == was.owner or after.running() is none)
    } else {
      identical(after.saved.page, before.saved.page)
        and not is_write(output.completion)
        and every message in output.messages { message.body is not :queued(_) }
    }
}

// `passed` is `request`, further along its chase.
pub spec fn is_same_request(passed: Request, request: Request) -> Bool {
  passed.from == request.from
    and passed.access == request.access
    and passed.ticket == request.ticket
    and passed.attempt == request.attempt
}

// `receive` makes up no request, and only stops a node from asking when it's told that it's queued.
pub spec fn has_listened(
  before: Frame,
  after: Frame,
  message: Message,
  replies: [Message],
) -> Bool {
  opaque
  after.running() == before.running()
    and (after.saved.ticket, after.saved.attempt) == (before.saved.ticket, before.saved.attempt)
    and if after.volatile.ask_timer is none {
      (before.volatile.ask_timer is none and after.is_owner() == before.is_owner())
        or (message.body is :queued(ticket)
          and ticket == after.saved.ticket
          and not after.is_owner())
    }
    and (every request in after.saved.inbox.items() { came_from(request, before, message) })
    and (every _, request in after.saved.missed { came_from(request, before, message) })
    and every reply in replies {
      reply.body is not :queued(_)
        and if reply.body is :request(passed) {
          message.body is :request(request) and is_same_request(passed, request)
        }
    }
}

// The request was already at the node, or has just come and gained the node on its chase. Or else
// it was waiting, and now counts for the attempt that has just come.
pub spec fn came_from(request: Request, frame: Frame, message: Message) -> Bool {
  waiting = frame.saved.inbox.items()
  is_merged_from(request, waiting + frame.saved.missed.values())
    or (message.body is :request(arrived)
      and ((is_same_request(request, arrived) and request.chase == arrived.chase + [frame.id])
        or (stands_for(arrived, request) and is_one_of(request, waiting))))
}

pub spec fn is_new_grant(message: Message, frame: Frame) -> Bool {
  message.body is :grant(page)
    and page.epoch > frame.saved.guess.epoch
    and (message.guess.node == frame.id or page.epoch > message.guess.epoch)
}

// What a message can do to a node's guess, to its read copy, and to its page's list of readers.
pub spec fn has_learned(before: Frame, after: Frame, message: Message) -> Bool {
  opaque
  oldest_valid = after.saved.oldest_valid
  oldest_valid >= before.saved.oldest_valid
    and if after.volatile.read_copy is some(held) {
      (identical(before.volatile.read_copy, held)
          and (oldest_valid == before.saved.oldest_valid or held.version >= oldest_valid))
        or (message.body is :share(shared, _)
          and identical(shared, held)
          and held.version >= oldest_valid)
    }
    and if is_new_grant(message, before) and message.body is :grant(page) {
      after.saved.guess == Guess { node: before.id, epoch: page.epoch }
        and oldest_valid > page.version
        and after.saved.page is some(kept)
        and every reader, _ in page.readers.value {
          reader == before.id or kept.readers.has(reader)
        }
    } else {
      is_news = message.guess.node != before.id and message.guess.epoch > before.saved.guess.epoch
      after.saved.guess == (if is_news { message.guess } else { before.saved.guess })
        and if before.saved.page is some(was) and after.saved.page is some(kept) {
          (before.is_owner() or identical(kept, was)) and every reader, _ in was.readers.value {
            kept.readers.has(reader)
              or (reader == message.from
                and message.body is :invalidated(version)
                and version == was.version)
          }
        }
    }
}

// What `receive` sends agrees with what the node has saved.
pub spec fn Frame.may_reply(self, reply: Message, message: Message) -> Bool {
  reply.from == @id and reply.guess == @saved.guess and match reply.body {
    :request(_) => true
    :accepted(epoch) => message.body is :grant(page) and epoch == page.epoch <= reply.guess.epoch
    :invalidated(version) => version < @saved.oldest_valid
    else => false
  }
}

// What `act` can do to a node's guess, its read copy and its page.
pub spec fn has_kept_faith(before: Frame, after: Frame, output: Output) -> Bool {
  opaque
  after.id == before.id
    and after.saved.oldest_valid == before.saved.oldest_valid
    and identical(after.volatile.read_copy, before.volatile.read_copy)
    and (every message in output.messages { after.can_vouch_for(message, before.saved.guess) })
    and if before.saved.page is some(was) and was.owner == before.id {
      after.saved.page is some(page)
        and (was.readers.is_empty() or has_same_contents(was, page))
        and if page.epoch == was.epoch {
          page.owner == was.owner and after.saved.guess == before.saved.guess
        } else {
          page.epoch == was.epoch + 1
            and after.saved.guess == Guess { node: page.owner, epoch: page.epoch }
        }
    } else {
      identical(after.saved.page, before.saved.page)
        and after.saved.guess == before.saved.guess
        and every message in output.messages { message.body is not :share(_, _) }
    }
}

pub spec fn Frame.last_routed(self, asker: NodeId) -> Int { @saved.routed.get(asker) else 0 }

// Where a request goes, and what becomes of those that already wait at the node.
pub spec fn has_routed(before: Frame, after: Frame, message: Message, replies: [Message]) -> Bool {
  opaque
  if message.body is :request(request) and request.attempt > before.last_routed(request.from) {
    return takes_in(before, after, request, message.guess.epoch, replies)
  }

  identical(after.saved.routed, before.saved.routed)
    and (every reply in replies { reply.body is not :request(_) })
    and if is_new_grant(message, before) and message.body is :grant(page) {
      after.saved.inbox.covers_all(before.saved.inbox)
        and after.saved.missed.is_empty()
        and every _, request in before.saved.missed {
          page.has_dealt_with(request) or after.saved.inbox.covers(request)
        }
    } else {
      identical(after.saved.inbox, before.saved.inbox)
        and identical(after.saved.missed, before.saved.missed)
    }
}

// A request that's new to a node waits there. It goes on too if the page has left, unless that
// would take it back.
spec fn takes_in(
  before: Frame,
  after: Frame,
  request: Request,
  epoch: Int,
  replies: [Message],
) -> Bool {
  next = after.saved.guess
  after.last_routed(request.from) == request.attempt
    and (every other: NodeId {
      other == request.from
        or (after.last_routed(other) == before.last_routed(other)
          and after.saved.missed.get(other) == before.saved.missed.get(other))
    })
    and if before.is_owner() or next.epoch <= epoch {
      after.saved.inbox.covers_all(before.saved.inbox)
        and after.saved.inbox.covers(request)
        and identical(after.saved.missed, before.saved.missed)
        and replies.is_empty()
    } else {
      identical(after.saved.inbox, before.saved.inbox)
        and after.saved.missed.get(request.from) is some(passed)
        and is_same_request(passed, request)
        and passed.chase == request.chase + [before.id]
        and if next.node == request.from or passed.chase.has(next.node) {
          replies.is_empty()
        } else {
          replies.size == 1
            and replies[0].to == next.node
            and replies[0].body is :request(sent)
            and sent == passed
        }
    }
}

// A new request sets out along its node's guess. Those in the inbox stay until the owner deals with
// them all, as it does before the page leaves.
pub spec fn has_asked(before: Frame, after: Frame, sent: [Message]) -> Bool {
  opaque
  identical(after.saved.routed, before.saved.routed)
    and (every message in sent {
      if message.body is :request(request) {
        request.attempt > before.saved.attempt
          and request.chase.is_empty()
          and message.guess == after.saved.guess
          and message.to == message.guess.node
      }
    })
    and ((identical(after.saved.inbox, before.saved.inbox)
        and after.saved.guess == before.saved.guess
        and after.is_owner() == before.is_owner())
      or (before.is_owner()
        and after.saved.inbox.items().is_empty()
        and after.running() is none
        and after.saved.page is some(page)
        and every request in before.saved.inbox.items() {
          request.from == before.id or page.has_dealt_with(request)
        }))
}
