// Why the protocol is safe: the facts that every step keeps true, for the claims on Cluster.
//
// One node, the keeper, has the current page. All else that's saved or in flight either agrees with
// that page, or is so old that its receiver will refuse it.
import ./messages { Guess, Message, NodeId, Page }
import ./node {
  Frame, Output, Saved, has_kept_faith, has_learned, has_received, is_copy_of, is_new_grant,
}

pub spec fn kept_page(frames: Map<NodeId, Frame>, keeper: NodeId) -> Page {
  if frames.get(keeper) is some(frame) and frame.saved.page is some(page) {
    page
  } else {
    Page { owner: keeper }
  }
}

// A node that has no frame yet knows what a new frame does.
pub spec fn known_epoch(frames: Map<NodeId, Frame>, id: NodeId) -> Int {
  if frames.get(id) is some(frame) { frame.saved.guess.epoch } else { 0 }
}

pub spec fn oldest_valid(frames: Map<NodeId, Frame>, id: NodeId) -> Int {
  if frames.get(id) is some(frame) { frame.saved.oldest_valid } else { 0 }
}

// A guess is out of date, or else it names the owner.
pub spec fn is_true(guess: Guess, page: Page) -> Bool {
  guess.epoch < page.epoch or (guess.epoch == page.epoch and guess.node == page.owner)
}

// The page is with its owner, or on its way to one that will accept it.
pub spec fn is_placed(page: Page, keeper: NodeId, frames: Map<NodeId, Frame>) -> Bool {
  if keeper == page.owner {
    known_epoch(frames, page.owner) == page.epoch
  } else {
    known_epoch(frames, page.owner) < page.epoch
  }
}

// This grant has been accepted, so it never will be again.
pub spec fn is_spent(granted: Page, page: Page, frames: Map<NodeId, Frame>) -> Bool {
  granted.epoch <= known_epoch(frames, granted.owner)
    and is_true(Guess { node: granted.owner, epoch: granted.epoch }, page)
}

pub spec fn agrees(frame: Frame, page: Page, keeper: NodeId, frames: Map<NodeId, Frame>) -> Bool {
  opaque
  is_true(frame.saved.guess, page)
    and if frame.volatile.read_copy is some(held) {
      held.version >= frame.saved.oldest_valid and is_copy_of(held, page, frame.id)
    }
    and if frame.id != keeper and frame.saved.page is some(granted) {
      granted.owner != frame.id and is_spent(granted, page, frames)
    }
}

pub spec fn is_sound(
  message: Message,
  page: Page,
  keeper: NodeId,
  frames: Map<NodeId, Frame>,
) -> Bool {
  opaque
  is_true(message.guess, page) and match message.body {
    :grant(granted) =>
      granted.owner == message.to and (identical(granted, page) or is_spent(granted, page, frames))
    :accepted(epoch) => epoch < page.epoch or (epoch == page.epoch and keeper == page.owner)
    :share(shared, _) =>
      shared.version < oldest_valid(frames, message.to) or is_copy_of(shared, page, message.to)
    :invalidated(version) => version < oldest_valid(frames, message.from)
    :request(_) | :queued(_) | :invalidate(_) | :hint => true
  }
}

// The nodes at one moment, as the lemmas see them.
pub spec data State { frames: Map<NodeId, Frame>, keeper: NodeId, page: Page }

pub spec fn state_of(frames: Map<NodeId, Frame>, keeper: NodeId) -> State {
  State { frames, keeper, page: kept_page(frames, keeper) }
}

pub spec fn State.has_page(self, id: NodeId) -> Bool { id == @keeper and id == @page.owner }

pub spec fn State.is_coherent(self) -> Bool {
  @frames.get(@keeper) is some(kept)
    and identical(kept.saved.page, @page)
    and @page.epoch >= 0
    and is_placed(@page, @keeper, @frames)
    and every id, frame in @frames { frame.id == id and agrees(frame, @page, @keeper, @frames) }
}

pub spec fn State.trusts(self, message: Message) -> Bool {
  is_sound(message, @page, @keeper, @frames)
}

// Only the frame of node `id` differs.
pub spec fn differ_at(before: State, after: State, id: NodeId) -> Bool {
  before.frames.has(id)
    and after.frames.has(id)
    and before.frames[id].id == id
    and every other: NodeId {
      other == id or identical(after.frames.get(other), before.frames.get(other))
    }
}

// A message can bring the page to its owner, but changes nothing in it except its readers.
pub spec fn is_receipt(before: State, after: State, id: NodeId) -> Bool {
  differ_at(before, after, id)
    and identical(after.page, Page { ..before.page, readers: after.page.readers })
    and before.frames[id].is_owner() == before.has_page(id)
    and after.frames[id].is_owner() == after.has_page(id)
    and (after.keeper == before.keeper or after.has_page(id))
}

// Only the grant of the current page is ever accepted.
pub spec fn is_arrival(before: State, after: State, message: Message) -> Bool {
  if before.frames.get(message.to) is some(frame) and is_new_grant(message, frame) {
    message.body is :grant(page)
      and identical(page, before.page)
      and before.keeper != message.to
      and after.has_page(message.to)
  } else {
    after.keeper == before.keeper
  }
}

// The page only changes when its owner acts.
pub spec fn is_action(before: State, after: State, id: NodeId) -> Bool {
  differ_at(before, after, id)
    and after.keeper == before.keeper
    and before.frames[id].is_owner() == before.has_page(id)
    and if before.has_page(id) {
      identical(before.frames[id].saved.page, before.page)
        and identical(after.frames[id].saved.page, after.page)
    } else {
      identical(after.page, before.page)
    }
}

// A node gets its frame, begins an operation or reboots. Either way, it's ready to ask.
pub spec fn is_restart(before: State, after: State, id: NodeId) -> Bool {
  after.keeper == before.keeper
    and identical(after.page, before.page)
    and (every other: NodeId {
      other == id or identical(after.frames.get(other), before.frames.get(other))
    })
    and after.frames.get(id) is some(frame)
    and frame.volatile.ask_timer is not none
    and if before.frames.get(id) is some(was) {
      identical(frame.saved, was.saved)
        or (was.running() is none
          and frame.saved.ticket == was.saved.ticket + 1
          and identical(frame.saved, Saved {
            ..was.saved,
            pending: frame.saved.pending,
            ticket: frame.saved.ticket,
          }))
    } else {
      identical(frame.saved, Saved { guess: frame.saved.guess }) and frame.saved.guess.epoch == 0
    }
}

// Guesses and promises that were true still are, and so are the grants and copies on their way.
spec fn stays_sound(before: State, after: State) -> Bool {
  (after.page.epoch > before.page.epoch
      or (after.page.epoch == before.page.epoch
        and after.page.owner == before.page.owner
        and (before.keeper != before.page.owner or after.keeper == before.keeper)))
    and (every id: NodeId {
      known_epoch(after.frames, id) >= known_epoch(before.frames, id)
    })
    and (every id: NodeId {
      oldest_valid(after.frames, id) >= oldest_valid(before.frames, id)
    })
    and (identical(after.page, before.page)
      or before.page.epoch <= known_epoch(after.frames, before.page.owner))
    and every reader in before.page.readers {
      before.page.version < oldest_valid(after.frames, reader)
        or (after.page.version == before.page.version
          and identical(after.page.cells, before.page.cells)
          and after.page.readers.has(reader))
    }
}

proof fn others_stay_sound(before: State, after: State, id: NodeId, in_flight: Map<Int, Message>) {
  require stays_sound(before, after), differ_at(before, after, id)
  require every other, frame in before.frames {
    frame.id == other and agrees(frame, before.page, before.keeper, before.frames)
  }

  require every _, message in in_flight { before.trusts(message) }
  require after.keeper == before.keeper
    or (after.has_page(id)
      and before.page.owner == id
      and before.page.epoch == known_epoch(after.frames, id)
      and before.frames.get(before.keeper) is some(kept)
      and identical(kept.saved.page, before.page))
  claim every _, message in in_flight { after.trusts(message) }
  claim every other, frame in after.frames {
    other == id or (frame.id == other and agrees(frame, after.page, after.keeper, after.frames))
  }
}

pub proof fn receiving_keeps_coherence(
  before: State,
  after: State,
  in_flight: Map<Int, Message>,
  message: Message,
  replies: [Message],
  now: Int,
) {
  require before.is_coherent(), before.trusts(message), differ_at(before, after, message.to)
  require every _, other in in_flight { before.trusts(other) }
  require has_received(before.frames[message.to], after.frames[message.to], message, now)
  require has_learned(before.frames[message.to], after.frames[message.to], message)
  require every reply in replies { after.frames[message.to].may_reply(reply, message) }
  require after.keeper
    == if after.frames[message.to].is_owner() { message.to } else { before.keeper }
  require identical(after.page, kept_page(after.frames, after.keeper))
  claim after.is_coherent()
    and is_receipt(before, after, message.to)
    and is_arrival(before, after, message)
  claim after.frames[after.keeper].saved.arrived_at
    == if after.keeper == before.keeper {
      before.frames[before.keeper].saved.arrived_at
    } else {
      now
    }

  claim every _, other in in_flight { after.trusts(other) }
  claim every reply in replies { after.trusts(reply) }

  (id, was, frame) = (message.to, before.frames[message.to], after.frames[message.to])
  prove agrees(was, before.page, before.keeper, before.frames)
  unfold agrees(was, before.page, before.keeper, before.frames)
  unfold is_sound(message, before.page, before.keeper, before.frames)
  unfold has_learned(was, frame, message)
  prove if is_new_grant(message, was) {
    message.body is :grant(page) and identical(page, before.page) and before.keeper != id
  }

  prove after.frames.get(after.keeper) is some(kept) and identical(kept.saved.page, after.page)
  prove is_receipt(before, after, id)
  prove stays_sound(before, after) by { cases is_new_grant(message, was) }
  others_stay_sound(before, after, id, in_flight)
  prove agrees(frame, after.page, after.keeper, after.frames) by {
    cases is_new_grant(message, was)
  }
}

pub proof fn acting_keeps_coherence(
  before: State,
  after: State,
  in_flight: Map<Int, Message>,
  id: NodeId,
  output: Output,
) {
  require before.is_coherent(), differ_at(before, after, id), after.keeper == before.keeper
  require every _, message in in_flight { before.trusts(message) }
  require identical(after.page, kept_page(after.frames, after.keeper))
  require has_kept_faith(before.frames[id], after.frames[id], output)
  claim after.is_coherent() and is_action(before, after, id)
  claim every _, message in in_flight { after.trusts(message) }
  claim every message in output.messages { after.trusts(message) }

  (was, frame) = (before.frames[id], after.frames[id])
  prove agrees(was, before.page, before.keeper, before.frames)
  unfold agrees(was, before.page, before.keeper, before.frames)
  unfold has_kept_faith(was, frame, output)
  prove is_action(before, after, id)
  prove if after.page.owner != id {
    known_epoch(before.frames, after.page.owner) <= before.page.epoch
  }

  prove is_placed(after.page, after.keeper, after.frames)
  prove stays_sound(before, after)
  others_stay_sound(before, after, id, in_flight)
  prove agrees(frame, after.page, after.keeper, after.frames)
}

// A page that has no readers can only be read by its owner, even once that has acted.
pub proof fn has_no_copies(before: State, after: State, id: NodeId) {
  require before.is_coherent(), before.has_page(id), before.page.readers.is_empty()
  require differ_at(before, after, id), after.frames[id].id == id
  require identical(after.frames[id].volatile.read_copy, before.frames[id].volatile.read_copy)
  claim every other, frame in after.frames {
    frame.volatile.read_copy is none and (other == id or frame.readable() is none)
  }
}

// Whatever a node can read is what the page now holds.
pub proof fn copies_are_current(state: State, id: NodeId) {
  require state.is_coherent(), state.frames.has(id)
  claim if state.frames[id].readable() is some(cells) { identical(cells, state.page.cells) }
}
