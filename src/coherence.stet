// Why the protocol is safe: the facts that every step keeps true, for the claims on Cluster.
//
// One node, the keeper, has the current page. All else that's saved or in flight either agrees with
// that page, or is so old that its receiver will refuse it.
import ./messages { Guess, Message, NodeId, Page }
import ./node {
  Frame, Output, Saved, changes_cells_only_by_write, is_copy_of, is_new_grant, keeps_operation,
  keeps_readers_until_invalidated, keeps_what_it_received, leaves_page_to_owner, moves_page_in_turn,
  refuses_stale_copies, takes_newer_guess, takes_page_only_from_grant,
}

part proofs/coherence

pub spec fn kept_page(frames: Map<NodeId, Frame>, keeper: NodeId) -> Page {
  if frames.get(keeper) is some(frame) and frame.saved.page is some(page) {
    page
  } else {
    Page { owner: keeper }
  }
}

// A node that has no frame yet knows what a new frame does.
pub spec fn known_epoch(frames: Map<NodeId, Frame>, id: NodeId) -> Int {
  if frames.get(id) is some(frame) { frame.saved.guess.epoch } else { 0 }
}

pub spec fn oldest_valid(frames: Map<NodeId, Frame>, id: NodeId) -> Int {
  if frames.get(id) is some(frame) { frame.saved.oldest_valid } else { 0 }
}

// A guess is out of date, or else it names the owner.
pub spec fn is_true(guess: Guess, page: Page) -> Bool {
  guess.epoch < page.epoch or (guess.epoch == page.epoch and guess.node == page.owner)
}

// The page is with its owner, or on its way to one that will accept it.
pub spec fn is_placed(page: Page, keeper: NodeId, frames: Map<NodeId, Frame>) -> Bool {
  if keeper == page.owner {
    known_epoch(frames, page.owner) == page.epoch
  } else {
    known_epoch(frames, page.owner) < page.epoch
  }
}

// This grant has been accepted, so it never will be again.
pub spec fn is_spent(granted: Page, page: Page, frames: Map<NodeId, Frame>) -> Bool {
  granted.epoch <= known_epoch(frames, granted.owner)
    and is_true(Guess { node: granted.owner, epoch: granted.epoch }, page)
}

pub spec fn agrees(frame: Frame, page: Page, keeper: NodeId, frames: Map<NodeId, Frame>) -> Bool {
  opaque
  is_true(frame.saved.guess, page)
    and if frame.volatile.read_copy is some(held) {
      held.version >= frame.saved.oldest_valid and is_copy_of(held, page, frame.id)
    }
    and if frame.id != keeper and frame.saved.page is some(granted) {
      granted.owner != frame.id and is_spent(granted, page, frames)
    }
}

pub spec fn is_sound(
  message: Message,
  page: Page,
  keeper: NodeId,
  frames: Map<NodeId, Frame>,
) -> Bool {
  opaque
  is_true(message.guess, page) and match message.body {
    :grant(granted) =>
      granted.owner == message.to and (identical(granted, page) or is_spent(granted, page, frames))
    :accepted(epoch) => epoch < page.epoch or (epoch == page.epoch and keeper == page.owner)
    :share(shared, _) =>
      shared.version < oldest_valid(frames, message.to) or is_copy_of(shared, page, message.to)
    :invalidated(version) => version < oldest_valid(frames, message.from)
    :request(_) | :queued(_) | :invalidate(_) | :hint => true
  }
}

// The nodes at one moment, as the lemmas see them.
pub spec data State { frames: Map<NodeId, Frame>, keeper: NodeId, page: Page }

pub spec fn state_of(frames: Map<NodeId, Frame>, keeper: NodeId) -> State {
  State { frames, keeper, page: kept_page(frames, keeper) }
}

pub spec fn State.has_page(self, id: NodeId) -> Bool { id == @keeper and id == @page.owner }

pub spec fn State.is_coherent(self) -> Bool {
  @frames.get(@keeper) is some(kept)
    and identical(kept.saved.page, @page)
    and @page.epoch >= 0
    and is_placed(@page, @keeper, @frames)
    and every id, frame in @frames { frame.id == id and agrees(frame, @page, @keeper, @frames) }
}

pub spec fn State.trusts(self, message: Message) -> Bool {
  is_sound(message, @page, @keeper, @frames)
}

// Only the frame of node `id` differs.
pub spec fn differ_at(before: State, after: State, id: NodeId) -> Bool {
  before.frames.has(id)
    and after.frames.has(id)
    and before.frames[id].id == id
    and every other: NodeId {
      other == id or identical(after.frames.get(other), before.frames.get(other))
    }
}

// A message can bring the page to its owner, but changes nothing in it except its readers.
pub spec fn is_receipt(before: State, after: State, id: NodeId) -> Bool {
  differ_at(before, after, id)
    and identical(after.page, Page { ..before.page, readers: after.page.readers })
    and before.frames[id].is_owner() == before.has_page(id)
    and after.frames[id].is_owner() == after.has_page(id)
    and (after.keeper == before.keeper or after.has_page(id))
}

// Only the grant of the current page is ever accepted.
pub spec fn is_arrival(before: State, after: State, message: Message) -> Bool {
  if before.frames.get(message.to) is some(frame) and is_new_grant(message, frame) {
    message.body is :grant(page)
      and identical(page, before.page)
      and before.keeper != message.to
      and after.has_page(message.to)
  } else {
    after.keeper == before.keeper
  }
}

// The page only changes when its owner acts.
pub spec fn is_action(before: State, after: State, id: NodeId) -> Bool {
  differ_at(before, after, id)
    and after.keeper == before.keeper
    and before.frames[id].is_owner() == before.has_page(id)
    and if before.has_page(id) {
      identical(before.frames[id].saved.page, before.page)
        and identical(after.frames[id].saved.page, after.page)
    } else {
      identical(after.page, before.page)
    }
}

// A node gets its frame, begins an operation or reboots. Either way, it's ready to ask.
pub spec fn is_restart(before: State, after: State, id: NodeId) -> Bool {
  after.keeper == before.keeper
    and identical(after.page, before.page)
    and (every other: NodeId {
      other == id or identical(after.frames.get(other), before.frames.get(other))
    })
    and after.frames.get(id) is some(frame)
    and frame.volatile.ask_timer is not none
    and if before.frames.get(id) is some(was) {
      identical(frame.saved, was.saved)
        or (was.running() is none
          and frame.saved.ticket == was.saved.ticket + 1
          and identical(frame.saved, Saved {
            ..was.saved,
            pending: frame.saved.pending,
            ticket: frame.saved.ticket,
          }))
    } else {
      identical(frame.saved, Saved { guess: frame.saved.guess }) and frame.saved.guess.epoch == 0
    }
}
