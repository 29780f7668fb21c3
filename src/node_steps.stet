// What `receive` and `act` do to a frame, in the detail that the lemmas in proofs/ need. With
// these, the lemmas never have to look inside the code. None of this runs.
part of node

// What `act` does to a node's operation, to the requests that wait there, and to the page's record.
pub spec fn has_acted(before: Frame, after: Frame, output: Output) -> Bool {
  opaque
  after.id == before.id
    and runs_once(before.running(), after.running(), output.completion)
    and after.saved.ticket == before.saved.ticket
    and after.saved.attempt >= before.saved.attempt
    and (after.volatile.ask_timer is none) == (before.volatile.ask_timer is none)
    and identical(after.saved.missed, before.saved.missed)
    and (identical(after.saved.inbox, before.saved.inbox) or after.saved.inbox.items().is_empty())
    and (every message in output.messages { after.means(message) })
    and if before.saved.page is some(was) and was.owner == before.id {
      after.saved.page is some(page)
        and records(was, page, before.saved.inbox.items(), output.messages)
        and (page.owner == was.owner or after.running() is none)
    } else {
      identical(after.saved.page, before.saved.page)
        and not is_write(output.completion)
        and every message in output.messages { message.body is not :queued(_) }
    }
}

// What `act` can do to a node's guess, its read copy and its page.
pub spec fn has_kept_faith(before: Frame, after: Frame, output: Output) -> Bool {
  opaque
  after.id == before.id
    and after.saved.oldest_valid == before.saved.oldest_valid
    and identical(after.volatile.read_copy, before.volatile.read_copy)
    and (every message in output.messages { after.can_vouch_for(message, before.saved.guess) })
    and if before.saved.page is some(was) and was.owner == before.id {
      after.saved.page is some(page)
        and (was.readers.is_empty() or has_same_contents(was, page))
        and if page.epoch == was.epoch {
          page.owner == was.owner and after.saved.guess == before.saved.guess
        } else {
          page.epoch == was.epoch + 1
            and after.saved.guess == Guess { node: page.owner, epoch: page.epoch }
        }
    } else {
      identical(after.saved.page, before.saved.page)
        and after.saved.guess == before.saved.guess
        and every message in output.messages { message.body is not :share(_, _) }
    }
}

// A new request sets out along its node's guess. Those in the inbox stay until the owner deals with
// them all, as it does before the page leaves.
pub spec fn has_asked(before: Frame, after: Frame, sent: [Message]) -> Bool {
  opaque
  identical(after.saved.routed, before.saved.routed)
    and (every message in sent {
      if message.body is :request(request) {
        request.attempt > before.saved.attempt
          and request.chase.is_empty()
          and message.guess == after.saved.guess
          and message.to == message.guess.node
      }
    })
    and ((identical(after.saved.inbox, before.saved.inbox)
        and after.saved.guess == before.saved.guess
        and after.is_owner() == before.is_owner())
      or (before.is_owner()
        and after.saved.inbox.items().is_empty()
        and after.running() is none
        and after.saved.page is some(page)
        and every request in before.saved.inbox.items() {
          request.from == before.id or page.has_dealt_with(request)
        }))
}
