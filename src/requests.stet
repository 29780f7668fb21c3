// Why no waiting request is lost: the facts that tie each node's operation to the page's record,
// for the claims on Cluster. None of this runs.
//
// A node asks until it's answered, or until it hears that its write is in the queue. The page only
// records a write as it joins the queue, and it stays there until the page has reached its node.
import ./coherence { State, is_action, is_receipt, is_restart }
import ./messages { Access, Message, NodeId, Request }
import ./node { Frame, Output, has_acted, has_listened }

// What a node knows of its own latest operation. `access` is none once that has completed.
pub spec data Asker { ticket: Int, attempt: Int, access: Access?, will_ask: Bool }

pub spec fn asker(state: State, id: NodeId) -> Asker {
  opaque
  frame = state.frames.get(id)
    else return Asker { ticket: 0, attempt: 0, access: none, will_ask: true }
  Asker {
    ticket: frame.saved.ticket,
    attempt: frame.saved.attempt,
    access: frame.running()?.access(),
    will_ask: frame.volatile.ask_timer is not none,
  }
}

// The page's record of a node is right. It's never ahead of the node. If it has the node's running
// operation, that's a write, and has exactly one turn coming. No other node has a turn coming, or
// has stopped asking.
pub spec fn is_recorded(id: NodeId, state: State) -> Bool {
  opaque
  (node, page) = (asker(state, id), state.page)
  is_admitted = node.access is not none and page.last_admitted(id) == node.ticket
  0 <= page.last_admitted(id) <= node.ticket
    and 0 <= page.last_served(id) <= node.attempt
    and page.turns(id) == Int(state.has_page(id) or is_admitted)
    and if is_admitted { node.access == :write }
    and if node.access is not none and not node.will_ask { is_admitted and not state.has_page(id) }
}

// Its node really made this request. A write that the page hasn't recorded is still wanted.
pub spec fn is_genuine(request: Request, state: State) -> Bool {
  opaque
  (node, page) = (asker(state, request.from), state.page)
  is_running = request.ticket == node.ticket and node.access is not none
  request.ticket <= node.ticket
    and request.attempt <= node.attempt
    and if is_running { node.access == request.access }
    and if request.access is :write and request.ticket > page.last_admitted(request.from) {
      is_running and page.owner != request.from
    }
}

pub spec fn message_is_genuine(message: Message, state: State) -> Bool {
  opaque
  match message.body {
    :request(request) => is_genuine(request, state)
    :queued(ticket) => ticket <= state.page.last_admitted(message.to)
    else => true
  }
}

pub spec fn holds_genuine(frame: Frame, state: State) -> Bool {
  opaque
  (every request in frame.saved.inbox { is_genuine(request, state) })
    and every _, request in frame.saved.missed { is_genuine(request, state) }
}

pub spec fn record_is_right(state: State) -> Bool {
  opaque
  (every id: NodeId { is_recorded(id, state) })
    and every _, frame in state.frames { holds_genuine(frame, state) }
}

pub spec fn stays_genuine(before: State, after: State) -> Bool {
  (every id: NodeId {
    before.page.last_admitted(id) <= after.page.last_admitted(id)
  })
    and every request: Request {
      if is_genuine(request, before) { is_genuine(request, after) }
    }
}

proof fn all_stay_genuine(before: State, after: State, in_flight: Map<Int, Message>) {
  require stays_genuine(before, after)
  require every _, message in in_flight { message_is_genuine(message, before) }
  require every _, frame in after.frames { holds_genuine(frame, before) }
  claim every _, message in in_flight { message_is_genuine(message, after) }
  claim every _, frame in after.frames { holds_genuine(frame, after) }
}

pub proof fn restarting_keeps_record(
  before: State,
  after: State,
  in_flight: Map<Int, Message>,
  id: NodeId,
) {
  require record_is_right(before), is_restart(before, after, id)
  require every _, message in in_flight { message_is_genuine(message, before) }
  claim record_is_right(after) and stays_genuine(before, after)
  claim every _, message in in_flight { message_is_genuine(message, after) }

  prove every other: NodeId { other == id or asker(after, other) == asker(before, other) }
  prove is_recorded(id, before)
  prove stays_genuine(before, after)
  prove every other: NodeId { is_recorded(other, after) } by {
    prove is_recorded(other, before)
    cases other == id
  }

  prove holds_genuine(after.frames[id], before)

  all_stay_genuine(before, after, in_flight)
}

pub proof fn receiving_keeps_record(
  before: State,
  after: State,
  in_flight: Map<Int, Message>,
  message: Message,
  replies: [Message],
) {
  require record_is_right(before), message_is_genuine(message, before)
  require every _, other in in_flight { message_is_genuine(other, before) }
  require is_receipt(before, after, message.to)
  require has_listened(before.frames[message.to], after.frames[message.to], message, replies)
  claim record_is_right(after) and stays_genuine(before, after)
  claim every _, other in in_flight { message_is_genuine(other, after) }
  claim every reply in replies { message_is_genuine(reply, after) }

  id = message.to
  prove every other: NodeId { other == id or asker(after, other) == asker(before, other) }
  prove stays_genuine(before, after)
  prove every other: NodeId { is_recorded(other, after) } by {
    prove is_recorded(other, before)
    cases other == id
  }

  prove holds_genuine(before.frames[id], before)
  prove holds_genuine(after.frames[id], before)
  all_stay_genuine(before, after, in_flight)
}

pub proof fn acting_keeps_record(
  before: State,
  after: State,
  in_flight: Map<Int, Message>,
  id: NodeId,
  output: Output,
) {
  require record_is_right(before)
  require every _, message in in_flight { message_is_genuine(message, before) }
  require is_action(before, after, id), has_acted(before.frames[id], after.frames[id], output)
  claim record_is_right(after) and stays_genuine(before, after)
  claim every _, message in in_flight { message_is_genuine(message, after) }
  claim every message in output.messages { message_is_genuine(message, after) }

  prove every other: NodeId { other == id or asker(after, other) == asker(before, other) }
  prove holds_genuine(before.frames[id], before)
  prove is_recorded(id, before)
  prove is_recorded(id, after)
  prove every other: NodeId { is_recorded(other, after) } by {
    prove is_recorded(other, before)
    cases other == id, before.has_page(id)
  }

  prove every other: NodeId {
    before.page.last_admitted(other) <= after.page.last_admitted(other)
  }

  prove every request: Request {
    if is_genuine(request, before) { is_genuine(request, after) }
  } by {
    prove is_recorded(request.from, before)
    prove is_recorded(request.from, after)
  }

  prove holds_genuine(after.frames[id], before)

  all_stay_genuine(before, after, in_flight)
}
