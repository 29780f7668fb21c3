// Each kind of step keeps the facts in requests.stet true.
part of requests

pub spec fn stays_genuine(before: State, after: State) -> Bool {
  (every id: NodeId {
    before.page.last_admitted(id) <= after.page.last_admitted(id)
  })
    and every request: Request {
      if is_genuine(request, before) { is_genuine(request, after) }
    }
}

proof fn all_stay_genuine(before: State, after: State, in_flight: Map<Int, Message>) {
  require stays_genuine(before, after)
  require every _, message in in_flight { message_is_genuine(message, before) }
  require every _, frame in after.frames { holds_genuine(frame, before) }
  claim every _, message in in_flight { message_is_genuine(message, after) }
  claim every _, frame in after.frames { holds_genuine(frame, after) }
}

pub proof fn restarting_keeps_record(
  before: State,
  after: State,
  in_flight: Map<Int, Message>,
  id: NodeId,
) {
  require record_is_right(before), is_restart(before, after, id)
  require every _, message in in_flight { message_is_genuine(message, before) }
  claim record_is_right(after) and stays_genuine(before, after)
  claim every _, message in in_flight { message_is_genuine(message, after) }

  all_stay_genuine(before, after, in_flight)
}

pub proof fn receiving_keeps_record(
  before: State,
  after: State,
  in_flight: Map<Int, Message>,
  message: Message,
  replies: [Message],
) {
  require record_is_right(before), message_is_genuine(message, before)
  require every _, other in in_flight { message_is_genuine(other, before) }
  require is_receipt(before, after, message.to)

  spec (was, frame) = (before.frames[message.to], after.frames[message.to])

  require keeps_operation(was, frame), asks_until_queued(was, frame, message)
  require makes_up_no_request(was, frame, message)
  require routes_each_request_once(was, frame, message, replies)
  require every reply in replies { frame.may_reply(reply, message) }

  claim record_is_right(after) and stays_genuine(before, after)
  claim every _, other in in_flight { message_is_genuine(other, after) }
  claim every reply in replies { message_is_genuine(reply, after) }

  id = message.to
  prove every other: NodeId { is_recorded(other, after) } by { prove is_recorded(other, before) }

  prove holds_genuine(before.frames[id], before)
  prove every request: Request {
    if came_from(request, before.frames[id], message) { is_genuine(request, before) }
  }

  all_stay_genuine(before, after, in_flight)
}

pub proof fn acting_keeps_record(
  before: State,
  after: State,
  in_flight: Map<Int, Message>,
  id: NodeId,
  output: Output,
) {
  require record_is_right(before)
  require every _, message in in_flight { message_is_genuine(message, before) }
  require is_action(before, after, id)

  spec (was, frame) = (before.frames[id], after.frames[id])

  require runs_once(was.running(), frame.running(), output.completion)
  require asks_along_guess(was, frame, output.messages), keeps_what_it_received(was, frame)
  require leaves_page_to_owner(was, frame, output)
  require records_what_it_answers(was, frame, output.messages)
  require keeps_inbox_until_answered(was, frame, output.messages)
  require every message in output.messages { frame.means(message) }

  claim record_is_right(after) and stays_genuine(before, after)
  claim every _, message in in_flight { message_is_genuine(message, after) }
  claim every message in output.messages { message_is_genuine(message, after) }

  prove every other: NodeId { other == id or asker(after, other) == asker(before, other) }
  prove holds_genuine(before.frames[id], before)
  prove is_recorded(id, before)
  prove is_recorded(id, after)
  prove every other: NodeId { is_recorded(other, after) } by { prove is_recorded(other, before) }

  prove every other: NodeId {
    before.page.last_admitted(other) <= after.page.last_admitted(other)
  }

  all_stay_genuine(before, after, in_flight)
}
