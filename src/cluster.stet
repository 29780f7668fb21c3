// One page across the whole system: each node's frame for it, and the messages in flight.
//
// This has no schedule of its own. Its caller chooses which message arrives, and when.
//
// Some of a node's claims aren't carried up to here. That this passes on a node's copies, hints and
// answers, and the chase that an operation reports, is only tested.
import ./circles { frame_has_no_circle, has_no_circle, message_has_no_circle }
import ./coherence { agrees, is_placed, is_sound, is_true, kept_page, state_of }
import ./messages { Guess, Message, NodeId, Page, Request, Tick }
import ./node {
  Completion, Frame, Operation, Timing, acknowledges, changed_by, follows_from, holds_page,
  is_write, keeps_trying, keeps_turns, runs_once,
}
import ./pursuit { History, is_alive, is_on_course, trails_are_right }
import ./requests { message_is_genuine, record_is_right }

part cluster_terms

pub type MessageId = Int

pub type Input = begin(NodeId, Operation) | deliver(MessageId) | wake(NodeId) | reboot(NodeId)

// What one node did in one step.
pub data Step { node: NodeId, sent: List<MessageId>, completion: Completion? }

pub type Cluster {
  home: NodeId,
  pub readonly timing: Timing,
  pub readonly frames: Map<NodeId, Frame>,  // A node gets its frame when it first needs one.
  pub readonly in_flight: Map<MessageId, Message> = Map(),
  next_id: MessageId = 0,
  // The last node to receive the page. No node reads this: it's the view from outside.
  keeper: NodeId,
  history: ProofOnly<History>,
}
  // The page is never lost.
  claim @frames.get(@keeper) is some(frame) and frame.saved.page is not none
  claim @frames.has(@home) and is_true(Guess { node: @home, epoch: 0 }, kept_page(@frames, @keeper))
  claim is_placed(kept_page(@frames, @keeper), @keeper, @frames)
  claim kept_page(@frames, @keeper).hold <= @timing.hold_limit
  claim every id, frame in @frames {
    frame.id == id and agrees(frame, kept_page(@frames, @keeper), @keeper, @frames)
  }
  claim every _, message in @in_flight {
    is_sound(message, kept_page(@frames, @keeper), @keeper, @frames)
  }
  claim every id, _ in @in_flight { id < @next_id }
  // A lock holds the page only under `hold_locks`, only with its owner, and only while it's taken.
  claim every _, frame in @frames {
    frame.saved.locks.is_empty() or (@timing.hold_locks and frame.is_owner())
  }
  claim every address in @frames[@keeper].saved.locks {
    (kept_page(@frames, @keeper).cells.at(address) else 0) != 0
  }
  // No request is ever sent to a node where it has already been.
  claim every _, message in @in_flight { message_has_no_circle(message) }
  claim every _, frame in @frames { frame_has_no_circle(frame) }
  // The page's record of the requests that it has dealt with is right. A writer has only one place
  // in its queue, and nobody has one without an unfinished write.
  claim record_is_right(state_of(@frames, @keeper))
  claim every _, message in @in_flight { message_is_genuine(message, state_of(@frames, @keeper)) }
  // A request waits at every node that it has passed, and is heading where the page went since.
  claim trails_are_right(state_of(@frames, @keeper), @home, @history)
  claim every _, message in @in_flight {
    is_on_course(message, state_of(@frames, @keeper), @history)
  }

pub proof fn has_one_owner(cluster: Cluster) {
  claim every id, frame in cluster.frames {
    if frame.is_owner() { id == cluster.keeper }
  }
}

// No waiting request is forgotten. Its node has a timer running, or else it has its turn coming and
// the node that has the page does.
pub proof fn never_goes_quiet(cluster: Cluster, id: NodeId) {
  require cluster.running(id) is not none
  claim cluster.frames[id].wake_time(cluster.timing) is not none
    or (cluster.page().turns(id) == 1
      and cluster.frames[cluster.keeper].wake_time(cluster.timing) is not none)

  state = state_of(cluster.frames, cluster.keeper)
  prove requests.is_recorded(id, state) and requests.is_recorded(cluster.keeper, state)
}

pub fn Cluster.new(home: NodeId, timing: Timing) -> Cluster {
  claim every address: Int { result.value_at(address) == 0 }
  claim every id: NodeId { result.running(id) is none }
  claim result.timing == timing

  var frames = Map<NodeId, Frame>()
  frames[home] = Frame(home, home)
  Cluster { home, timing, frames, keeper: home, history: proof_only(History(home)) }
}

// The page as it now is, whether it's with its owner or on its way there.
pub fn Cluster.page(self) -> read Page {
  @frames[@keeper].saved.page else panic("the keeper has the page")
}

// How many times the page has reached a new owner.
pub fn Cluster.moves(self) -> Int {
  page = @page()
  if page.owner == @keeper { page.epoch } else { page.epoch - 1 }
}

// Whether a node has the page, or a copy of it, to read without asking.
pub fn Cluster.can_read(self, id: NodeId) -> Bool {
  claim result
    == (@frames.get(id) is some(frame)
      and (frame.is_owner() or frame.volatile.read_copy is not none))

  @frames.get(id) is some(frame) and frame.readable() is not none
}

pub fn Cluster.step(edit self, input: Input, now: Tick) -> Step {
  // A completion is the operation that its node began, and ends it, so it can't come again. No
  // message or reboot starts, changes or drops an operation.
  claim if input is :begin(id, operation) {
    result.node == id
      and (old self).running(id) is none
      and runs_once(operation, @running(id), result.completion)
  } else {
    runs_once((old self).running(result.node), @running(result.node), result.completion)
  }

  claim every id: NodeId { id == result.node or @running(id) == (old self).running(id) }

  // A timer that's due sends again, and what it sends is on the network.
  claim if input is :wake(id) and (old self).frames.get(id) is some(frame) {
    @frames.get(id) is some(woken) and keeps_trying(frame, woken, now, @messages(result.sent))
  }

  // An invalidation or a grant that arrives is answered, and the answer is on the network.
  claim if input is :deliver(id) and (old @in_flight).get(id) is some(message) {
    acknowledges(@messages(result.sent), message)
  }

  // The caller hears of every message that was sent, so that it can deliver it.
  claim @lists_new(old @in_flight, result.sent)

  // No step drops a request that's still wanted, unless `Page.has_dealt_with` says so. That should
  // mean that a write has joined the queue, or a read has been sent a copy, but that it judges
  // rightly is only tested. The network can still lose a request, by `forget`.
  claim drops_nothing(old self, self)

  // An operation works on what the page holds, and only a completed write changes that.
  claim if result.completion is some(done) {
    follows_from(done, result.node, (old self).value_at(done.operation.address()))
  }

  claim every address: Int {
    @value_at(address)
      == if result.completion is some(done)
          and is_write(done)
          and done.operation.address() == address {
            done.value
          } else {
            (old self).value_at(address)
          }
  }

  // Nobody takes a lock that's held, or changes whose it is by trying.
  claim if result.completion is some(done) and done.operation is :try_lock(address) {
    (old self).value_at(address) == 0
      or (done.has_failed and @value_at(address) == (old self).value_at(address))
  }

  // A node that watches its copy misses nothing. Only a step of its own can take that copy away,
  // and no other node can change a cell first.
  claim every id: NodeId {
    if id != result.node and (old self).can_read(id) {
      @can_read(id) and every address: Int { @value_at(address) == (old self).value_at(address) }
    }
  }

  // When a write happens, no other node has a copy that it could read.
  claim if is_write(result.completion) { @is_only_reader(result.node) }

  // No chase names a node twice, counting the node that asks.
  claim if result.completion is some(done) { has_no_circle(result.node, done.chase) }

  // Waiting writers get the page in order, and none drops out of the queue.
  claim keeps_turns((old self).page(), @page())

  // A hold starts when the page arrives, and nothing else restarts it.
  claim @arrived_at() == if @keeper == old @keeper { (old self).arrived_at() } else { now }

  // The page doesn't move while it's held. These would allow a bouncing page's hold to grow by only
  // one tick, or never to shrink.
  claim @timing == old @timing and keeps_hold(old self, self, now)
  claim holds_for_locks(old self, self, result.completion, now)

  // An owner that's free hands the page over once it has had it for the limit, if anyone waits.
  claim @frames.has(result.node)
    and (@page().epoch > (old self).page().epoch or not @overstays(result.node, now))

  // It does so in the very step that frees its last lock, unless its ordinary hold is still
  // running.
  claim @page().epoch > (old self).page().epoch or not @frames[result.node].is_overdue(now, @timing)

  id = match input {
    :begin(id, _) | :wake(id) | :reboot(id) => id
    :deliver(message_id) => @in_flight[message_id].to
  }

  @join(id)
  spec joined = self
  var sent = List<MessageId>()
  match input {
    :begin(_, operation) => @begin(id, operation)
    :deliver(message_id) => sent = @deliver(message_id, now)
    :wake(_) => {}
    :reboot(_) => @reboot(id)
  }

  spec told = self
  acted = @act(id, now)
  proof {
    // No part of the step drops a request, so the whole doesn't.
    if input is not :wake(_) { drops_nothing_between(old self, joined, told) }
    drops_nothing_between(old self, told, self)
    replies_stay_sent(told, self, sent, acted.sent)
  }

  Step { ..acted, sent: sent + acted.sent }
}

fn Cluster.join(edit self, id: NodeId) {
  claim keeps_others_copies(old self, self, id)
  claim has_same_locks(old self, self)
  claim drops_nothing(old self, self)
  claim @frames.has(id) and identical(@page(), (old self).page())
  claim identical(@in_flight, old @in_flight)
  claim if (old @frames).has(id) { identical(@frames, old @frames) }
  claim every other: NodeId { @running(other) == (old self).running(other) }
  claim @keeper == old @keeper and @arrived_at() == (old self).arrived_at()

  if @frames.has(id) { return }
  spec before = state_of(@frames, @keeper)
  @frames[id] = Frame(id, @home)
  proof {
    after = state_of(@frames, @keeper)
    requests.restarting_keeps_record(before, after, @in_flight, id)
    pursuit.restarting_keeps_trails(before, after, @in_flight, id, @home, @history)
  }
}

fn Cluster.begin(edit self, id: NodeId, operation: Operation) {
  claim keeps_others_copies(old self, self, id)
  claim has_same_locks(old self, self)
  claim drops_nothing(old self, self) and identical(@in_flight, old @in_flight)
  claim identical(@page(), (old self).page())
  claim @keeper == old @keeper and @arrived_at() == (old self).arrived_at()
  claim (old self).running(id) is none and @running(id) == operation
  claim every other: NodeId { other == id or @running(other) == (old self).running(other) }

  spec before = state_of(@frames, @keeper)
  @frames[id].begin(operation)
  proof {
    after = state_of(@frames, @keeper)
    requests.restarting_keeps_record(before, after, @in_flight, id)
    pursuit.restarting_keeps_trails(before, after, @in_flight, id, @home, @history)
  }
}

fn Cluster.reboot(edit self, id: NodeId) {
  claim keeps_others_copies(old self, self, id)
  claim has_same_locks(old self, self)
  claim drops_nothing(old self, self) and identical(@in_flight, old @in_flight)
  claim identical(@page(), (old self).page())
  claim @keeper == old @keeper and @arrived_at() == (old self).arrived_at()
  claim every other: NodeId { @running(other) == (old self).running(other) }

  spec before = state_of(@frames, @keeper)
  @frames[id].reboot()
  proof {
    after = state_of(@frames, @keeper)
    requests.restarting_keeps_record(before, after, @in_flight, id)
    pursuit.restarting_keeps_trails(before, after, @in_flight, id, @home, @history)
  }
}

fn Cluster.deliver(edit self, id: MessageId, now: Tick) -> List<MessageId> {
  claim keeps_others_copies(old self, self, (old @in_flight)[id].to)
  claim has_same_locks(old self, self)
  claim drops_nothing(old self, self)
  claim @lists_new(old @in_flight, result)
  claim acknowledges(@messages(result), (old @in_flight)[id])
  claim identical(@page(), Page { ..(old self).page(), readers: @page().readers })
  claim every other: NodeId { @running(other) == (old self).running(other) }
  claim @arrived_at() == if @keeper == old @keeper { (old self).arrived_at() } else { now }

  spec before = state_of(@frames, @keeper)
  message = @in_flight[id]
  edit frame = @frames[message.to]
  replies = frame.receive(message, now)
  if frame.is_owner() { @keeper = message.to }
  spec after = state_of(@frames, @keeper)
  proof {
    coherence.receiving_keeps_coherence(before, after, @in_flight, message, replies, now)
    requests.receiving_keeps_record(before, after, @in_flight, message, replies)
    pursuit.receiving_keeps_trails(before, after, @in_flight, message, replies, @home, @history)
  }

  @history = proof_only(@history.after_receipt(before, replies))
  spec in_flight = @in_flight
  sent = @post(replies)
  proof pursuit.posting_keeps_alive(before, after, in_flight, @in_flight, replies)
  sent
}

fn Cluster.act(edit self, id: NodeId, now: Tick) -> Step {
  claim keeps_others_copies(old self, self, id)
  claim drops_nothing(old self, self)
  claim @lists_new(old @in_flight, result.sent)
  claim @keeper == old @keeper and @arrived_at() == (old self).arrived_at()
  claim runs_once((old self).running(id), @running(id), result.completion)
  claim keeps_trying((old @frames)[id], @frames[id], now, @messages(result.sent))
  claim every other: NodeId { other == id or @running(other) == (old self).running(other) }
  claim result.node == id and @frames.has(id) and keeps_turns((old self).page(), @page())
  claim keeps_hold(old self, self, now) and holds_for_locks(old self, self, result.completion, now)
  claim @page().epoch > (old self).page().epoch
    or not (@frames[id].is_overdue(now, @timing) or @overstays(id, now))
  claim if result.completion is some(done) {
    follows_from(done, id, (old self).value_at(done.operation.address()))
  }

  claim if result.completion is some(done) { has_no_circle(id, done.chase) }
  claim if is_write(result.completion) {
    changed_by((old self).page(), @page(), result.completion)
      and @is_only_reader(id)
      and every _, frame in @frames { frame.volatile.read_copy is none }
  } else {
    identical(@page().cells, (old self).page().cells)
  }

  spec before = state_of(@frames, @keeper)
  output = @frames[id].act(now, @timing)
  spec after = state_of(@frames, @keeper)
  proof {
    coherence.copies_are_current(before, id)
    coherence.acting_keeps_coherence(before, after, @in_flight, id, output)
    requests.acting_keeps_record(before, after, @in_flight, id, output)
    if is_write(output.completion) { coherence.has_no_copies(before, after, id) }
    pursuit.acting_keeps_trails(before, after, @in_flight, id, output, @home, @history)
  }

  @history = proof_only(@history.after_action(before, after, id))
  spec in_flight = @in_flight
  sent = @post(output.messages)
  proof pursuit.posting_keeps_alive(before, after, in_flight, @in_flight, output.messages)
  Step { node: id, sent, completion: output.completion }
}

fn Cluster.post(edit self, messages: [Message]) -> List<MessageId> {
  proved require every message in messages { is_sound(message, @page(), @keeper, @frames) }
  proved require every message in messages { message_has_no_circle(message) }
  proved require every message in messages {
    message_is_genuine(message, state_of(@frames, @keeper))
  }

  proved require every message in messages {
    is_on_course(message, state_of(@frames, @keeper), @history)
  }

  claim pursuit.adds(old @in_flight, @in_flight, messages)
  claim identical(self, Cluster { ..old self, in_flight: @in_flight, next_id: @next_id })
  claim identical(@messages(result), messages)
  claim @lists_new(old @in_flight, result)

  var ids = List<MessageId>()
  for at, message in messages {
    invariant pursuit.adds(old @in_flight, @in_flight, messages[..at])
    invariant ids.size == at
      and every i, id in ids { id < @next_id and identical(@in_flight.get(id), messages[i]) }

    @in_flight[@next_id] = message
    ids.push(@next_id)
    @next_id += 1
  }

  ids
}

// Takes a message off the network. Delivering it doesn't.
pub fn Cluster.forget(edit self, id: MessageId) {
  claim identical(self, Cluster { ..old self, in_flight: @in_flight })
  claim every other: MessageId {
    other == id or identical(@in_flight.get(other), (old @in_flight).get(other))
  }

  _ = @in_flight.swap_remove(id)
}
