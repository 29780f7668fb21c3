// Why the protocol is safe: the facts that every step keeps true, for the claims on Cluster.
//
// One node, the keeper, has the current page. All else that's saved or in flight either agrees with
// that page, or is so old that its receiver will refuse it.
import ./messages { Guess, Message, NodeId, Page }
import ./node { Frame, is_copy_of }

pub spec fn kept_page(frames: Map<NodeId, Frame>, keeper: NodeId) -> Page {
  if frames.get(keeper) is some(frame) and frame.saved.page is some(page) {
    page
  } else {
    Page { owner: keeper }
  }
}

// A node that has no frame yet knows what a new frame does.
pub spec fn known_epoch(frames: Map<NodeId, Frame>, id: NodeId) -> Int {
  if frames.get(id) is some(frame) { frame.saved.guess.epoch } else { 0 }
}

pub spec fn oldest_valid(frames: Map<NodeId, Frame>, id: NodeId) -> Int {
  if frames.get(id) is some(frame) { frame.saved.oldest_valid } else { 0 }
}

// A guess is out of date, or else it names the owner.
pub spec fn is_true(guess: Guess, page: Page) -> Bool {
  guess.epoch < page.epoch or (guess.epoch == page.epoch and guess.node == page.owner)
}

// The page is with its owner, or on its way to one that will accept it.
pub spec fn is_placed(page: Page, keeper: NodeId, frames: Map<NodeId, Frame>) -> Bool {
  if keeper == page.owner {
    known_epoch(frames, page.owner) == page.epoch
  } else {
    known_epoch(frames, page.owner) < page.epoch
  }
}

// This grant has been accepted, so it never will be again.
pub spec fn is_spent(granted: Page, page: Page, frames: Map<NodeId, Frame>) -> Bool {
  granted.epoch <= known_epoch(frames, granted.owner)
    and is_true(Guess { node: granted.owner, epoch: granted.epoch }, page)
}

pub spec fn agrees(frame: Frame, page: Page, keeper: NodeId, frames: Map<NodeId, Frame>) -> Bool {
  opaque
  is_true(frame.saved.guess, page)
    and if frame.volatile.read_copy is some(held) {
      held.version >= frame.saved.oldest_valid and is_copy_of(held, page, frame.id)
    }
    and if frame.id != keeper and frame.saved.page is some(granted) {
      granted.owner != frame.id and is_spent(granted, page, frames)
    }
}

pub spec fn is_sound(
  message: Message,
  page: Page,
  keeper: NodeId,
  frames: Map<NodeId, Frame>,
) -> Bool {
  opaque
  is_true(message.guess, page) and match message.body {
    :grant(granted) =>
      granted.owner == message.to and (identical(granted, page) or is_spent(granted, page, frames))
    :accepted(epoch) => epoch < page.epoch or (epoch == page.epoch and keeper == page.owner)
    :share(shared, _) =>
      shared.version < oldest_valid(frames, message.to) or is_copy_of(shared, page, message.to)
    :invalidated(version) => version < oldest_valid(frames, message.from)
    :request(_) | :queued(_) | :invalidate(_) | :hint => true
  }
}
