// Each kind of step keeps the facts in coherence.stet true.
part of coherence

// Guesses and promises that were true still are, and so are the grants and copies on their way.
spec fn stays_sound(before: State, after: State) -> Bool {
  (after.page.epoch > before.page.epoch
      or (after.page.epoch == before.page.epoch
        and after.page.owner == before.page.owner
        and (before.keeper != before.page.owner or after.keeper == before.keeper)))
    and (every id: NodeId {
      known_epoch(after.frames, id) >= known_epoch(before.frames, id)
    })
    and (every id: NodeId {
      oldest_valid(after.frames, id) >= oldest_valid(before.frames, id)
    })
    and (identical(after.page, before.page)
      or before.page.epoch <= known_epoch(after.frames, before.page.owner))
    and every reader, _ in before.page.readers.value {
      before.page.version < oldest_valid(after.frames, reader)
        or (after.page.version == before.page.version
          and identical(after.page.cells, before.page.cells)
          and after.page.readers.has(reader))
    }
}

proof fn others_stay_sound(before: State, after: State, id: NodeId, in_flight: Map<Int, Message>) {
  require stays_sound(before, after), differ_at(before, after, id)
  require every other, frame in before.frames {
    frame.id == other and agrees(frame, before.page, before.keeper, before.frames)
  }

  require every _, message in in_flight { before.trusts(message) }
  require after.keeper == before.keeper
    or (after.has_page(id)
      and before.page.owner == id
      and before.page.epoch == known_epoch(after.frames, id)
      and before.frames.get(before.keeper) is some(kept)
      and identical(kept.saved.page, before.page))
  claim every _, message in in_flight { after.trusts(message) }
  claim every other, frame in after.frames {
    other == id or (frame.id == other and agrees(frame, after.page, after.keeper, after.frames))
  }
}

pub proof fn receiving_keeps_coherence(
  before: State,
  after: State,
  in_flight: Map<Int, Message>,
  message: Message,
  replies: [Message],
  now: Int,
) {
  require before.is_coherent(), before.trusts(message), differ_at(before, after, message.to)
  require every _, other in in_flight { before.trusts(other) }

  spec (was, frame) = (before.frames[message.to], after.frames[message.to])

  require keeps_operation(was, frame), takes_page_only_from_grant(was, frame, message, now)
  require takes_newer_guess(was, frame, message), refuses_stale_copies(was, frame, message)
  require keeps_readers_until_invalidated(was, frame, message)
  require every reply in replies { frame.may_reply(reply, message) }
  require after.keeper == if frame.is_owner() { message.to } else { before.keeper }
  require identical(after.page, kept_page(after.frames, after.keeper))

  claim after.is_coherent()
    and is_receipt(before, after, message.to)
    and is_arrival(before, after, message)
  claim after.frames[after.keeper].saved.arrived_at
    == if after.keeper == before.keeper {
      before.frames[before.keeper].saved.arrived_at
    } else {
      now
    }

  claim every _, other in in_flight { after.trusts(other) }
  claim every reply in replies { after.trusts(reply) }

  id = message.to
  prove agrees(was, before.page, before.keeper, before.frames)
  prove if is_new_grant(message, was) {
    message.body is :grant(page) and identical(page, before.page) and before.keeper != id
  }

  prove after.frames.get(after.keeper) is some(kept) and identical(kept.saved.page, after.page)
  prove is_receipt(before, after, id)
  others_stay_sound(before, after, id, in_flight)
  prove agrees(frame, after.page, after.keeper, after.frames)
}

pub proof fn acting_keeps_coherence(
  before: State,
  after: State,
  in_flight: Map<Int, Message>,
  id: NodeId,
  output: Output,
) {
  require before.is_coherent(), differ_at(before, after, id), after.keeper == before.keeper
  require every _, message in in_flight { before.trusts(message) }
  require identical(after.page, kept_page(after.frames, after.keeper))

  spec (was, frame) = (before.frames[id], after.frames[id])

  require keeps_what_it_received(was, frame), leaves_page_to_owner(was, frame, output)
  require changes_cells_only_by_write(was, frame, output.completion), moves_page_in_turn(was, frame)
  require every message in output.messages { frame.can_vouch_for(message, was.saved.guess) }

  claim after.is_coherent() and is_action(before, after, id)
  claim every _, message in in_flight { after.trusts(message) }
  claim every message in output.messages { after.trusts(message) }

  prove agrees(was, before.page, before.keeper, before.frames)

  // Nobody has heard of the next move yet, so the new owner won't take its grant for a repeat.
  prove if after.page.owner != id {
    known_epoch(before.frames, after.page.owner) <= before.page.epoch
  }

  others_stay_sound(before, after, id, in_flight)
}

// A page that has no readers can only be read by its owner, even once that has acted.
pub proof fn has_no_copies(before: State, after: State, id: NodeId) {
  require before.is_coherent(), before.has_page(id), before.page.readers.is_empty()
  require differ_at(before, after, id), after.frames[id].id == id
  require identical(after.frames[id].volatile.read_copy, before.frames[id].volatile.read_copy)
  claim every other, frame in after.frames {
    frame.volatile.read_copy is none and (other == id or frame.readable() is none)
  }
}

// Whatever a node can read is what the page now holds.
pub proof fn copies_are_current(state: State, id: NodeId) {
  require state.is_coherent(), state.frames.has(id)
  claim if state.frames[id].readable() is some(cells) { identical(cells, state.page.cells) }
}
