// Each kind of step keeps the facts in pursuit.stet true.
part of pursuit

// A node gets its frame, begins an operation or reboots.

pub proof fn restarting_keeps_trails(
  before: State,
  after: State,
  in_flight: Map<Int, Message>,
  id: NodeId,
  home: NodeId,
  history: History,
) {
  require is_restart(before, after, id), trails_are_right(before, home, history)
  require before.frames.has(id) or after.frames[id].saved.guess.node == home
  require requests.stays_genuine(before, after)
  require every _, message in in_flight {
    message_is_genuine(message, before) and is_on_course(message, before, history)
  }

  claim trails_are_right(after, home, history)
  claim every _, message in in_flight { is_on_course(message, after, history) }
  claim every request: Request {
    if is_alive(request, before, in_flight) { is_alive(request, after, in_flight) }
  }

  prove every other: NodeId { other == id or asker(after, other) == asker(before, other) }
  prove asker(after, id).attempt == asker(before, id).attempt
  prove every at: NodeId {
    every from: NodeId {
      routed_at(after, at, from) == routed_at(before, at, from)
        and missed_at(after, at, from) == missed_at(before, at, from)
    }
  }

  prove every other: NodeId { knows_its_place(other, after, history) } by {
    prove knows_its_place(other, before, history)
  }

  prove every request: Request {
    if is_genuine(request, before) and is_settled(request, before) { is_settled(request, after) }
  }

  prove every _, message in in_flight { is_on_course(message, after, history) } by {
    prove message_is_genuine(message, before) and is_on_course(message, before, history)
  }
}

// A node receives a message.

spec fn is_delivery(before: State, after: State, message: Message, replies: [Message]) -> Bool {
  (was, frame) = (before.frames[message.to], after.frames[message.to])
  is_receipt(before, after, message.to)
    and is_arrival(before, after, message)
    and takes_newer_guess(was, frame, message)
    and keeps_waiting_requests(was, frame, message)
    and routes_each_request_once(was, frame, message, replies)
    and (every reply in replies { reply.guess == frame.saved.guess })
    and every id: NodeId {
      asker(after, id).ticket == asker(before, id).ticket
        and asker(after, id).attempt == asker(before, id).attempt
        and asker(after, id).access == asker(before, id).access
    }
}

// What a delivery changes of the requests that the nodes have seen.
spec fn sees(before: State, after: State, message: Message) -> Bool {
  every id: NodeId {
    every from: NodeId {
      if id == message.to
          and message.body is :request(request)
          and request.from == from
          and carries(message, request, before) {
        routed_at(after, id, from) == request.attempt
          and (missed_at(after, id, from) == missed_at(before, id, from)
            or waits_at(request, after, id))
      } else {
        routed_at(after, id, from) == routed_at(before, id, from)
          and (missed_at(after, id, from) == missed_at(before, id, from)
            or (id == message.to and after.has_page(id) and missed_at(after, id, from) is none))
      }
    }
  }
}

proof fn delivery_sees(before: State, after: State, message: Message, replies: [Message]) {
  require is_delivery(before, after, message, replies)
  claim sees(before, after, message)
}

proof fn delivery_keeps_settled(
  before: State,
  after: State,
  message: Message,
  replies: [Message],
  request: Request,
) {
  require is_delivery(before, after, message, replies), message_is_genuine(message, before)
  require has_seen_rightly(before.page.owner, request.from, before), is_settled(request, before)
  claim is_settled(request, after)

  delivery_sees(before, after, message, replies)
  (was, frame) = (before.frames[message.to], after.frames[message.to])
  unfold routes_each_request_once(was, frame, message, replies)
  prove after.page.has_dealt_with(request) == before.page.has_dealt_with(request)
}

proof fn delivery_keeps_places(
  before: State,
  after: State,
  message: Message,
  replies: [Message],
  home: NodeId,
  history: History,
) {
  require is_delivery(before, after, message, replies), trails_are_right(before, home, history)
  require message_is_genuine(message, before), is_on_course(message, before, history)
  claim trails_are_right(after, home, history.after_receipt(before, replies))

  (id, later) = (message.to, history.after_receipt(before, replies))
  delivery_sees(before, after, message, replies)
  prove identical(later.epochs, history.epochs)
  prove knows_its_place(id, after, later)
  prove every other: NodeId { knows_its_place(other, after, later) }

  prove every at: NodeId {
    every from: NodeId { has_seen_rightly(at, from, after) }
  } by {
    prove has_seen_rightly(at, from, before)
  }
}

// The heart of it: a request that's new to a node is settled there, or goes on to a new one.
proof fn delivery_moves_on(
  before: State,
  after: State,
  message: Message,
  replies: [Message],
  home: NodeId,
  history: History,
  request: Request,
) {
  require is_delivery(before, after, message, replies), trails_are_right(before, home, history)
  require message_is_genuine(message, before), is_on_course(message, before, history)
  require message.body is :request(carried) and carried == request,
    carries(message, request, before)
  claim is_settled(request, after)
    or (replies.size == 1
      and carries(replies[0], request, after)
      and replies[0].body is :request(passed)
      and has_trail(passed, replies[0].guess.epoch, after, history.after_receipt(before, replies)))

  (id, was, frame) = (message.to, before.frames[message.to], after.frames[message.to])
  delivery_sees(before, after, message, replies)
  if is_settled(request, before) { return }

  prove request.attempt > was.last_routed(request.from)
  prove message.guess.node == id
    and frame.saved.guess == was.saved.guess
    and after.keeper == before.keeper
  if id == before.page.owner { return }

  // The page has left this node, for one that has had it more lately than any on the trail.
  prove knows_its_place(id, before, history)
  next = was.saved.guess
  prove message.guess.epoch <= history.epoch_of(id) < next.epoch <= history.epoch_of(next.node)
  prove has_trail(request, message.guess.epoch, before, history)

  // So the request can go on without a circle.
  prove next.node != request.from and next.node != id and not request.chase.has(next.node)
  prove replies.size == 1 and replies[0].guess == next and replies[0].to == next.node
  prove waits_at(request, after, id)
  prove carries(replies[0], request, after)
  prove identical(history.after_receipt(before, replies).epochs, history.epochs)
}

// Another message's request keeps its trail, unless it's a copy of the one that has just arrived.
proof fn delivery_keeps_course(
  before: State,
  after: State,
  message: Message,
  replies: [Message],
  home: NodeId,
  history: History,
  other: Message,
) {
  require is_delivery(before, after, message, replies), trails_are_right(before, home, history)
  require message_is_genuine(message, before), is_on_course(message, before, history)
  require message_is_genuine(other, before), is_on_course(other, before, history)
  claim is_on_course(other, after, history.after_receipt(before, replies))

  later = history.after_receipt(before, replies)
  delivery_sees(before, after, message, replies)
  prove identical(later.epochs, history.epochs) and identical(later.tickets, history.tickets)
  if other.body is :request(request)
      and carries(other, request, after)
      and not is_settled(request, after) {
    if is_settled(request, before) {
      delivery_keeps_settled(before, after, message, replies, request)
    }

    prove carries(other, request, before) and is_latest(request, before)
    if message.body is :request(arrived)
        and arrived.from == request.from
        and carries(message, arrived, before) {
      prove if arrived.attempt == request.attempt { is_same_request(arrived, request) }
      prove if arrived.attempt == request.attempt { not is_settled(arrived, before) }
      prove arrived.attempt < request.attempt

      // An older attempt is a repeat to every node on the trail, so it can't replace this one
      // there.
      prove not request.chase.has(message.to)
    }

    prove has_trail(request, other.guess.epoch, after, later)
  }
}

proof fn reply_is_on_course(
  before: State,
  after: State,
  message: Message,
  replies: [Message],
  home: NodeId,
  history: History,
  reply: Message,
) {
  require is_delivery(before, after, message, replies), trails_are_right(before, home, history)
  require message_is_genuine(message, before), is_on_course(message, before, history)
  require replies.has(reply)
  claim is_on_course(reply, after, history.after_receipt(before, replies))
  claim if reply.body is :request(passed) {
    is_settled(passed, after) or carries(reply, passed, after)
  }

  if reply.body is :request(passed) {
    prove message.body is :request(request)
      and is_same_request(passed, request)
      and carries(message, request, before)
      and replies.size == 1
      and reply.to == reply.guess.node
    if message.body is :request(request) {
      delivery_moves_on(before, after, message, replies, home, history, request)
      prove is_settled(passed, after) == is_settled(request, after)
    }
  }
}

pub proof fn receiving_keeps_trails(
  before: State,
  after: State,
  in_flight: Map<Int, Message>,
  message: Message,
  replies: [Message],
  home: NodeId,
  history: History,
) {
  require is_receipt(before, after, message.to), is_arrival(before, after, message)

  spec (was, frame) = (before.frames[message.to], after.frames[message.to])

  require keeps_operation(was, frame), takes_newer_guess(was, frame, message)
  require keeps_waiting_requests(was, frame, message)
  require routes_each_request_once(was, frame, message, replies)
  require every reply in replies {
    reply.guess == frame.saved.guess and message_is_genuine(reply, after)
  }

  require trails_are_right(before, home, history), requests.stays_genuine(before, after)
  require message_is_genuine(message, before), is_on_course(message, before, history)
  require every _, other in in_flight {
    message_is_genuine(other, before) and is_on_course(other, before, history)
  }

  claim trails_are_right(after, home, history.after_receipt(before, replies))
  claim every _, other in in_flight {
    is_on_course(other, after, history.after_receipt(before, replies))
  }

  claim every reply in replies {
    is_on_course(reply, after, history.after_receipt(before, replies))
  }

  claim drops_none(before, after, in_flight, replies)

  later = history.after_receipt(before, replies)
  delivery_keeps_places(before, after, message, replies, home, history)
  prove every _, other in in_flight { is_on_course(other, after, later) } by {
    delivery_keeps_course(before, after, message, replies, home, history, other)
  }

  prove every reply in replies {
    is_on_course(reply, after, later)
      and if reply.body is :request(passed) {
        is_settled(passed, after) or carries(reply, passed, after)
      }
  } by {
    reply_is_on_course(before, after, message, replies, home, history, reply)
  }

  prove every request: Request {
    if is_alive(request, before, in_flight) {
      is_alive(request, after, in_flight)
        or (is_genuine(request, after) and any reply in replies { carries(reply, request, after) })
    }
  } by {
    delivery_keeps_alive(before, after, in_flight, message, replies, home, history, request)
  }
}

proof fn delivery_keeps_alive(
  before: State,
  after: State,
  in_flight: Map<Int, Message>,
  message: Message,
  replies: [Message],
  home: NodeId,
  history: History,
  request: Request,
) {
  require is_delivery(before, after, message, replies), trails_are_right(before, home, history)
  require message_is_genuine(message, before), is_on_course(message, before, history)
  require every _, other in in_flight { is_on_course(other, before, history) }
  require is_alive(request, before, in_flight), is_genuine(request, after)
  claim is_alive(request, after, in_flight)
    or any reply in replies { carries(reply, request, after) }

  if is_settled(request, before) {
    delivery_keeps_settled(before, after, message, replies, request)
  } else if message.body is :request(arrived)
      and arrived.from == request.from
      and arrived.attempt >= request.attempt
      and carries(message, arrived, before) {
    prove is_latest(request, before) and is_genuine(arrived, before)
    delivery_moves_on(before, after, message, replies, home, history, arrived)
  }
}

// A node acts.

spec fn is_own_step(before: State, after: State, id: NodeId, output: Output) -> Bool {
  (was, frame, sent) = (before.frames[id], after.frames[id], output.messages)
  is_action(before, after, id)
    and runs_once(was.running(), frame.running(), output.completion)
    and asks_along_guess(was, frame, sent)
    and leaves_page_to_owner(was, frame, output)
    and moves_page_in_turn(was, frame)
    and records_what_it_answers(was, frame, sent)
    and keeps_inbox_until_answered(was, frame, sent)
    and keeps_what_it_received(was, frame)
    and every message in sent {
      frame.can_vouch_for(message, was.saved.guess) and frame.means(message)
    }
}

// What the trails need to know of an action.
spec fn leaves_trails(before: State, after: State, id: NodeId) -> Bool {
  (every at: NodeId {
    every from: NodeId {
      routed_at(after, at, from) == routed_at(before, at, from)
        and missed_at(after, at, from) == missed_at(before, at, from)
    }
  })
    and (every other: NodeId { other == id or asker(after, other) == asker(before, other) })
    and asker(after, id).ticket == asker(before, id).ticket
    and asker(after, id).attempt >= asker(before, id).attempt
    and (asker(after, id).access is none or asker(after, id).access == asker(before, id).access)
    and after.keeper == before.keeper
    and ((after.page.owner == before.page.owner and after.page.epoch == before.page.epoch)
      or (before.has_page(id) and after.page.epoch == before.page.epoch + 1))
}

proof fn action_leaves_trails(before: State, after: State, id: NodeId, output: Output) {
  require is_own_step(before, after, id, output)
  claim leaves_trails(before, after, id)
}

proof fn action_keeps_settled(
  before: State,
  after: State,
  id: NodeId,
  output: Output,
  request: Request,
) {
  require is_own_step(before, after, id, output),
    record_is_right(before),
    is_genuine(request, before),
    is_settled(request, before)
  claim is_settled(request, after)

  // What waits in this request's place is for the same operation, so it's a read if this is.
  prove requests.holds_genuine(before.frames[id], before)
  prove every waiting in before.frames[id].saved.inbox.items() {
    if is_latest(request, before) and stands_for(waiting, request) {
      waiting.access == request.access
    }
  }

  prove if is_latest(request, after) { is_latest(request, before) }
  prove after.page.last_served(request.from) >= before.page.last_served(request.from)
}

proof fn action_keeps_places(
  before: State,
  after: State,
  id: NodeId,
  output: Output,
  home: NodeId,
  history: History,
) {
  require is_own_step(before, after, id, output),
    trails_are_right(before, home, history),
    before.page.epoch >= 0
  claim trails_are_right(after, home, history.after_action(before, after, id))
  claim every other: NodeId {
    history.after_action(before, after, id).epoch_of(other)
      == if other == after.page.owner { after.page.epoch } else { history.epoch_of(other) }
  }

  claim every other: NodeId {
    history.after_action(before, after, id).epoch_of(other) >= history.epoch_of(other)
  }

  later = history.after_action(before, after, id)
  action_leaves_trails(before, after, id, output)
  prove knows_its_place(after.page.owner, before, history) and knows_its_place(id, before, history)
  prove every other: NodeId { later.epoch_of(other) >= history.epoch_of(other) }
  prove every other: NodeId { knows_its_place(other, after, later) }
}

// The page only goes to a node whose write it has recorded.
proof fn asker_is_behind(request: Request, state: State) {
  require is_recorded(request.from, state),
    not state.has_page(request.from),
    not is_settled(request, state)
  claim request.from != state.page.owner
}

proof fn action_keeps_course(
  before: State,
  after: State,
  id: NodeId,
  output: Output,
  home: NodeId,
  history: History,
  message: Message,
) {
  require is_own_step(before, after, id, output),
    trails_are_right(before, home, history),
    before.page.epoch >= 0
  require record_is_right(before),
    record_is_right(after),
    message_is_genuine(message, before),
    is_on_course(message, before, history)
  claim is_on_course(message, after, history.after_action(before, after, id))

  action_leaves_trails(before, after, id, output)
  action_keeps_places(before, after, id, output, home, history)
  if message.body is :request(request) {
    prove is_genuine(request, before) and request.attempt <= asker(before, request.from).attempt

    if carries(message, request, after) and not is_settled(request, after) {
      if is_settled(request, before) { action_keeps_settled(before, after, id, output, request) }
      prove is_latest(request, after) and has_trail(request, message.guess.epoch, before, history)
      asker_is_behind(request, after)

      // If the page went to a node on the trail, the request would be waiting for it there.
      prove not request.chase.has(after.page.owner)
    }
  }
}

// A new request is new to every node, and has an empty trail.
proof fn sent_is_on_course(
  before: State,
  after: State,
  id: NodeId,
  output: Output,
  home: NodeId,
  history: History,
  message: Message,
) {
  require is_own_step(before, after, id, output),
    trails_are_right(before, home, history),
    before.page.epoch >= 0
  require record_is_right(after), output.messages.has(message)
  claim is_on_course(message, after, history.after_action(before, after, id))
  claim if message.body is :request(request) { carries(message, request, after) }

  (later, frame) = (history.after_action(before, after, id), after.frames[id])
  action_leaves_trails(before, after, id, output)
  action_keeps_places(before, after, id, output, home, history)
  prove knows_its_place(id, before, history) and knows_its_place(id, after, later)
  if message.body is :request(request) {
    prove frame.means(message)
    prove every at: NodeId { routed_at(after, at, id) < request.attempt }

    if not is_settled(request, after) { asker_is_behind(request, after) }
  }
}

pub proof fn acting_keeps_trails(
  before: State,
  after: State,
  in_flight: Map<Int, Message>,
  id: NodeId,
  output: Output,
  home: NodeId,
  history: History,
) {
  require is_own_step(before, after, id, output),
    trails_are_right(before, home, history),
    before.page.epoch >= 0
  require record_is_right(before), record_is_right(after), requests.stays_genuine(before, after)
  require every _, message in in_flight {
    message_is_genuine(message, before) and is_on_course(message, before, history)
  }

  require every message in output.messages { message_is_genuine(message, after) }
  claim trails_are_right(after, home, history.after_action(before, after, id))
  claim every _, message in in_flight {
    is_on_course(message, after, history.after_action(before, after, id))
  }

  claim every message in output.messages {
    is_on_course(message, after, history.after_action(before, after, id))
  }

  claim drops_none(before, after, in_flight, output.messages)

  later = history.after_action(before, after, id)
  action_leaves_trails(before, after, id, output)
  action_keeps_places(before, after, id, output, home, history)
  prove every _, message in in_flight { is_on_course(message, after, later) } by {
    action_keeps_course(before, after, id, output, home, history, message)
  }

  prove every message in output.messages {
    is_on_course(message, after, later)
      and if message.body is :request(request) { carries(message, request, after) }
  } by {
    sent_is_on_course(before, after, id, output, home, history, message)
  }

  prove every request: Request {
    if is_alive(request, before, in_flight) { is_alive(request, after, in_flight) }
  } by {
    if is_settled(request, before) { action_keeps_settled(before, after, id, output, request) }
  }
}

// What a node sends is put on the network.

pub proof fn posting_keeps_alive(
  before: State,
  after: State,
  in_flight: Map<Int, Message>,
  later: Map<Int, Message>,
  sent: [Message],
) {
  require drops_none(before, after, in_flight, sent), adds(in_flight, later, sent)
  claim every request: Request {
    if is_alive(request, before, in_flight) { is_alive(request, after, later) }
  }

  claim every id, message in in_flight { identical(later.get(id), message) }
  claim every id, message in later {
    if not in_flight.has(id) and message.body is :request(request) {
      is_alive(request, after, later)
    }
  }
}
