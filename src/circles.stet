// Why no chase goes round in circles: none that's saved or in flight has one. None of this runs.
import ./messages { Message, NodeId, Page }
import ./node { Frame }

// A chase names no node twice, counting the one that asks.
pub spec fn has_no_circle(asker: NodeId, chase: [NodeId]) -> Bool {
  not chase.has(asker) and chase.all_distinct(id => id)
}

pub spec fn page_has_no_circle(page: Page) -> Bool {
  has_no_circle(page.owner, page.chase.value)
    and every request in page.queue.items() { has_no_circle(request.from, request.chase) }
}

pub spec fn message_has_no_circle(message: Message) -> Bool {
  opaque
  match message.body {
    :request(request) => has_no_circle(request.from, request.chase + [message.to])
    :grant(page) => page.owner == message.to and page_has_no_circle(page)
    :share(_, answered) => has_no_circle(message.to, answered.chase)
    :accepted(_) | :queued(_) | :invalidate(_) | :invalidated(_) | :hint => true
  }
}

pub spec fn frame_has_no_circle(frame: Frame) -> Bool {
  opaque
  (frame.saved.guess.node != frame.id or frame.is_owner())  // so a node never asks itself
    and if frame.saved.page is some(page) { page_has_no_circle(page) }
    and if frame.saved.pending is some(pending) { has_no_circle(frame.id, pending.chase) }
    and every request in frame.saved.inbox.items() { has_no_circle(request.from, request.chase) }
    and every _, request in frame.saved.missed { has_no_circle(request.from, request.chase) }
}
