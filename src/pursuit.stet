// Why a request reaches the page unless the network loses it: the facts about its chase that every
// step keeps true, for the claims on Cluster. None of this runs.
//
// A request waits at each node that it passes. So if the page goes to one of them, it finds the
// request there. Until then no newer guess can name one of them, and the chase can go on.
import ./coherence { State, is_action, is_arrival, is_receipt, is_restart, known_epoch }
import ./inbox { stands_for }
import ./messages { Guess, Message, NodeId, Request }
import ./node {
  Output, asks_along_guess, is_same_request, keeps_inbox_until_answered, keeps_operation,
  keeps_waiting_requests, keeps_what_it_received, leaves_page_to_owner, moves_page_in_turn,
  records_what_it_answers, routes_each_request_once, runs_once, takes_newer_guess,
}
import ./requests { asker, is_genuine, is_recorded, message_is_genuine, record_is_right }

part proofs/pursuit

// What the proof remembers of each node, and no node knows.
pub spec data History {
  epochs: SpecMap<NodeId, Int>,      // the last move that took the page to it
  tickets: SpecMap<NodeId, Int>,     // the operation that its latest request was for
  targets: SpecMap<NodeId, NodeId>,  // where that request was last sent
}

pub spec fn History.new(home: NodeId) -> History {
  History {
    epochs: SpecMap<NodeId, Int>().with_entry(home, 0),
    tickets: SpecMap<NodeId, Int>(),
    targets: SpecMap<NodeId, NodeId>(),
  }
}

spec fn History.epoch_of(self, id: NodeId) -> Int { @epochs.get(id) else -1 }
spec fn History.bears_out(self, guess: Guess) -> Bool { guess.epoch <= @epoch_of(guess.node) }

pub spec fn History.after_receipt(self, before: State, replies: [Message]) -> History {
  if replies.first() is some(reply)
      and reply.body is :request(request)
      and request.attempt == asker(before, request.from).attempt {
    History { ..self, targets: @targets.with_entry(request.from, reply.to) }
  } else {
    self
  }
}

pub spec fn History.after_action(self, before: State, after: State, id: NodeId) -> History {
  epochs = @epochs.with_entry(after.page.owner, after.page.epoch)
  if after.frames.get(id) is some(frame) and frame.saved.attempt > asker(before, id).attempt {
    History {
      epochs,
      tickets: @tickets.with_entry(id, frame.saved.ticket),
      targets: @targets.with_entry(id, frame.saved.guess.node),
    }
  } else {
    History { ..self, epochs }
  }
}

spec fn routed_at(state: State, id: NodeId, from: NodeId) -> Int {
  opaque
  state.frames.get(id)?.last_routed(from) else 0
}

spec fn missed_at(state: State, id: NodeId, from: NodeId) -> Request? {
  opaque
  state.frames.get(id)?.saved.missed.get(from)
}

spec fn waits_at(request: Request, state: State, id: NodeId) -> Bool {
  missed_at(state, id, request.from) is some(waiting) and is_same_request(waiting, request)
}

// Its operation is still running, and its node hasn't asked again.
spec fn is_latest(request: Request, state: State) -> Bool {
  node = asker(state, request.from)
  node.access is not none and request.ticket == node.ticket and request.attempt == node.attempt
}

// The page has dealt with it, or else it waits where the page is or is going.
spec fn has_caught_up(request: Request, state: State) -> Bool {
  owner = state.page.owner
  state.page.has_dealt_with(request)
    or (state.frames.get(owner) is some(frame) and frame.saved.inbox.covers(request))
    or (not state.has_page(owner) and waits_at(request, state, owner))
}

// The request has no need to go further.
pub spec fn is_settled(request: Request, state: State) -> Bool {
  opaque
  not is_latest(request, state) or has_caught_up(request, state)
}

// The message takes this request to a node that won't drop it as a repeat.
pub spec fn carries(message: Message, request: Request, state: State) -> Bool {
  message.body is :request(carried)
    and is_same_request(carried, request)
    and routed_at(state, message.to, request.from) < request.attempt
}

// The page hasn't gone to this node since the move that the request is following.
spec fn is_behind(id: NodeId, epoch: Int, state: State, history: History) -> Bool {
  id != state.page.owner and history.epoch_of(id) <= epoch
}

// The request has been just where its chase says, and still waits there.
spec fn has_trail(request: Request, epoch: Int, state: State, history: History) -> Bool {
  opaque
  is_behind(request.from, epoch, state, history)
    and (every id in request.chase {
      is_behind(id, epoch, state, history) and waits_at(request, state, id)
    })
    and every id: NodeId {
      routed_at(state, id, request.from) < request.attempt or request.chase.has(id)
    }
}

pub spec fn is_on_course(message: Message, state: State, history: History) -> Bool {
  opaque
  history.bears_out(message.guess)
    and if message.body is :request(request) {
      message.to == message.guess.node
        and if request.attempt == asker(state, request.from).attempt {
          history.tickets.get(request.from) == request.ticket
        }
        and if carries(message, request, state) and not is_settled(request, state) {
          history.targets.get(request.from) == message.to
            and has_trail(request, message.guess.epoch, state, history)
        }
    }
}

// A node that the page has left knows that it has, and keeps no request in its inbox.
spec fn knows_its_place(id: NodeId, state: State, history: History) -> Bool {
  opaque
  history.epoch_of(id) <= state.page.epoch
    and if id == state.page.owner {
      history.epoch_of(id) == state.page.epoch
    } else {
      history.epoch_of(id) < known_epoch(state.frames, id)
    }
    and if state.frames.get(id) is some(frame) {
      history.bears_out(frame.saved.guess)
        and (id == state.page.owner or frame.saved.inbox.items().is_empty())
    }
}

// A node has only seen attempts that were made, so it won't take a new one for a repeat.
spec fn has_seen_rightly(id: NodeId, from: NodeId, state: State) -> Bool {
  routed_at(state, id, from) <= asker(state, from).attempt
    and if missed_at(state, id, from) is some(waiting) {
      waiting.attempt <= routed_at(state, id, from)
    }
}

pub spec fn trails_are_right(state: State, home: NodeId, history: History) -> Bool {
  opaque
  history.epoch_of(home) >= 0
    and (every id: NodeId { knows_its_place(id, state, history) })
    and every id: NodeId {
      every from: NodeId { has_seen_rightly(id, from, state) }
    }
}

// The request is settled, or a message is taking it further.
pub spec fn is_alive(request: Request, state: State, in_flight: Map<Int, Message>) -> Bool {
  opaque
  is_genuine(request, state)
    and (is_settled(request, state)
      or any _, message in in_flight { carries(message, request, state) })
}

// From one state to the next, no request is dropped. One that reaches a node is settled there, or
// goes on in a message that's sent.
pub spec fn drops_none(
  before: State,
  after: State,
  in_flight: Map<Int, Message>,
  sent: [Message],
) -> Bool {
  opaque
  (every request: Request {
    if is_alive(request, before, in_flight) {
      is_alive(request, after, in_flight)
        or (is_genuine(request, after) and any message in sent { carries(message, request, after) })
    }
  })
    and every message in sent {
      if message.body is :request(request) {
        is_genuine(request, after)
          and (is_settled(request, after) or carries(message, request, after))
      }
    }
}

// `later` has the messages that were in flight, those that were sent, and no others.
pub spec fn adds(in_flight: Map<Int, Message>, later: Map<Int, Message>, sent: [Message]) -> Bool {
  opaque
  (every id, message in in_flight { identical(later.get(id), message) })
    and (every message in sent {
      any _, posted in later { identical(posted, message) }
    })
    and every id, posted in later {
      in_flight.has(id) or any message in sent { identical(posted, message) }
    }
}
