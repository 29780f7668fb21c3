// Why no waiting request is lost: the facts that tie each node's operation to the page's record,
// for the claims on Cluster. None of this runs.
//
// A node asks until it's answered, or until it hears that its write is in the queue. The page only
// records a write as it joins the queue, and it stays there until the page has reached its node.
import ./coherence { State, is_action, is_receipt, is_restart }
import ./messages { Access, Message, NodeId, Request }
import ./node {
  Frame, Output, asks_along_guess, asks_until_queued, came_from, keeps_inbox_until_answered,
  keeps_operation, keeps_what_it_received, leaves_page_to_owner, makes_up_no_request,
  records_what_it_answers, routes_each_request_once, runs_once,
}

part proofs/requests

// What a node knows of its own latest operation. `access` is none once that has completed.
pub spec data Asker { ticket: Int, attempt: Int, access: Access?, will_ask: Bool }

pub spec fn asker(state: State, id: NodeId) -> Asker {
  opaque
  frame = state.frames.get(id)
    else return Asker { ticket: 0, attempt: 0, access: none, will_ask: true }
  Asker {
    ticket: frame.saved.ticket,
    attempt: frame.saved.attempt,
    access: frame.running()?.access(),
    will_ask: frame.volatile.ask_timer is not none,
  }
}

// The page's record of a node is right. It's never ahead of the node. If it has the node's running
// operation, that's a write, and has exactly one turn coming. No other node has a turn coming, or
// has stopped asking.
pub spec fn is_recorded(id: NodeId, state: State) -> Bool {
  opaque
  (node, page) = (asker(state, id), state.page)
  is_admitted = node.access is not none and page.last_admitted(id) == node.ticket
  0 <= page.last_admitted(id) <= node.ticket
    and 0 <= page.last_served(id) <= node.attempt
    and page.turns(id) == Int(state.has_page(id) or is_admitted)
    and if is_admitted { node.access == :write }
    and if node.access is not none and not node.will_ask { is_admitted and not state.has_page(id) }
}

// Its node really made this request. A write that the page hasn't recorded is still wanted.
pub spec fn is_genuine(request: Request, state: State) -> Bool {
  opaque
  (node, page) = (asker(state, request.from), state.page)
  is_running = request.ticket == node.ticket and node.access is not none
  request.ticket <= node.ticket
    and request.attempt <= node.attempt
    and if is_running { node.access == request.access }
    and if request.access is :write and request.ticket > page.last_admitted(request.from) {
      is_running and page.owner != request.from
    }
}

pub spec fn message_is_genuine(message: Message, state: State) -> Bool {
  opaque
  match message.body {
    :request(request) => is_genuine(request, state)
    :queued(ticket) => ticket <= state.page.last_admitted(message.to)
    else => true
  }
}

pub spec fn holds_genuine(frame: Frame, state: State) -> Bool {
  opaque
  (every request in frame.saved.inbox.items() { is_genuine(request, state) })
    and every _, request in frame.saved.missed { is_genuine(request, state) }
}

pub spec fn record_is_right(state: State) -> Bool {
  opaque
  (every id: NodeId { is_recorded(id, state) })
    and every _, frame in state.frames { holds_genuine(frame, state) }
}
