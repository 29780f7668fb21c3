// One page across the whole system: each node's frame for it, and the messages in flight.
//
// This has no schedule of its own. Its caller chooses which message arrives, and when.
import ./circles { frame_has_no_circle, has_no_circle, message_has_no_circle }
import ./coherence { agrees, is_placed, is_sound, is_true, kept_page }
import ./messages { Guess, Message, NodeId, Page, Tick }
import ./node { Completion, Frame, Operation, Timing, changed_by, is_write, keeps_turns }

pub type MessageId = Int

pub type Input = begin(NodeId, Operation) | deliver(MessageId) | wake(NodeId) | reboot(NodeId)

// What one node did in one step.
pub data Step { node: NodeId, sent: List<MessageId>, completion: Completion? }

pub type Cluster {
  home: NodeId,
  timing: Timing,
  pub readonly frames: Map<NodeId, Frame>,  // A node gets its frame when it first needs one.
  pub readonly in_flight: Map<MessageId, Message> = Map(),
  next_id: MessageId = 0,
  // The last node to receive the page. No node reads this: it's the view from outside.
  keeper: NodeId,
}
  // The page is never lost.
  claim @frames.get(@keeper) is some(frame) and frame.saved.page is not none
  claim @frames.has(@home) and is_true(Guess { node: @home, epoch: 0 }, kept_page(@frames, @keeper))
  claim is_placed(kept_page(@frames, @keeper), @keeper, @frames)
  claim kept_page(@frames, @keeper).hold <= @timing.hold_limit
  claim every id, frame in @frames {
    frame.id == id and agrees(frame, kept_page(@frames, @keeper), @keeper, @frames)
  }
  claim every _, message in @in_flight {
    is_sound(message, kept_page(@frames, @keeper), @keeper, @frames)
  }
  // No request is ever sent to a node where it has already been.
  claim every _, message in @in_flight { message_has_no_circle(message) }
  claim every _, frame in @frames { frame_has_no_circle(frame) }

pub spec fn Cluster.value_at(self, address: Int) -> Int {
  kept_page(@frames, @keeper).cells.get(address) else 0
}

pub spec fn Cluster.arrived_at(self) -> Tick {
  if @frames.get(@keeper) is some(frame) { frame.saved.arrived_at } else { 0 }
}

pub proof fn has_one_owner(cluster: Cluster) {
  claim every id, frame in cluster.frames {
    if frame.is_owner() { id == cluster.keeper }
  }
}

pub fn Cluster.new(home: NodeId, timing: Timing) -> Cluster {
  claim every address: Int { result.value_at(address) == 0 }

  var frames = Map<NodeId, Frame>()
  frames[home] = Frame(home, home)
  Cluster { home, timing, frames, keeper: home }
}

// The page as it now is, whether it's with its owner or on its way there.
pub fn Cluster.page(self) -> read Page {
  @frames[@keeper].saved.page else panic("the keeper has the page")
}

// How many times the page has reached a new owner.
pub fn Cluster.moves(self) -> Int {
  page = @page()
  if page.owner == @keeper { page.epoch } else { page.epoch - 1 }
}

pub fn Cluster.step(edit self, input: Input, now: Tick) -> Step {
  // A read returns what the page holds, and only a completed write changes that.
  claim if result.completion is some(done) and done.operation is :read(address) {
    done.value == (old self).value_at(address)
  }

  claim every address: Int {
    @value_at(address)
      == if result.completion is some(done)
          and done.operation is :write(written, value)
          and written == address {
            value
          } else {
            (old self).value_at(address)
          }
  }

  // When a write happens, no other node has a copy that it could read.
  claim if is_write(result.completion) {
    every id, frame in @frames { id == result.node or frame.readable() is none }
  }

  claim if result.completion is some(done) { has_no_circle(result.node, done.chase) }

  // Waiting writers get the page in order, and none drops out of the queue.
  claim keeps_turns((old self).page(), @page())

  // A hold starts when the page arrives, and nothing else restarts it.
  claim @arrived_at() == if @keeper == old @keeper { (old self).arrived_at() } else { now }

  // An owner that's free hands the page over once it has had it for the limit, if anyone waits.
  claim @frames.get(result.node) is some(frame)
    and if frame.is_owner() and frame.saved.pending is none {
      @page().epoch > (old self).page().epoch
        or @page().queue.is_empty()
        or now < frame.saved.arrived_at + @timing.hold_limit
    }

  id = match input {
    :begin(id, _) | :wake(id) | :reboot(id) => id
    :deliver(message_id) => @in_flight[message_id].to
  }

  @join(id)
  var sent = List<MessageId>()
  match input {
    :begin(_, operation) => @frames[id].begin(operation)
    :deliver(message_id) => sent = @deliver(message_id, now)
    :wake(_) => {}
    :reboot(_) => @frames[id].reboot()
  }

  acted = @act(id, now)
  Step { ..acted, sent: sent + acted.sent }
}

fn Cluster.join(edit self, id: NodeId) {
  claim @frames.has(id) and identical(@page(), (old self).page())
  claim identical(@in_flight, old @in_flight)
  claim @keeper == old @keeper and @arrived_at() == (old self).arrived_at()

  if not @frames.has(id) { @frames[id] = Frame(id, @home) }
}

fn Cluster.deliver(edit self, id: MessageId, now: Tick) -> List<MessageId> {
  claim identical(@page(), Page { ..(old self).page(), readers: @page().readers })
  claim @arrived_at() == if @keeper == old @keeper { (old self).arrived_at() } else { now }

  message = @in_flight[id]
  edit frame = @frames[message.to]
  replies = frame.receive(message, now)
  if frame.is_owner() { @keeper = message.to }
  @post(replies)
}

fn Cluster.act(edit self, id: NodeId, now: Tick) -> Step {
  claim @keeper == old @keeper and @arrived_at() == (old self).arrived_at()
  claim result.node == id and keeps_turns((old self).page(), @page())
  claim @frames.get(id) is some(frame)
    and (@page().epoch > (old self).page().epoch or not frame.is_overdue(now))
  claim if result.completion is some(done) and done.operation is :read(address) {
    done.value == (old self).value_at(address)
  }

  claim if result.completion is some(done) { has_no_circle(id, done.chase) }
  claim if is_write(result.completion) {
    changed_by((old self).page(), @page(), result.completion)
      and every _, frame in @frames { frame.volatile.read_copy is none }
  } else {
    identical(@page().cells, (old self).page().cells)
  }

  output = @frames[id].act(now, @timing)
  Step { node: id, sent: @post(output.messages), completion: output.completion }
}

fn Cluster.post(edit self, messages: [Message]) -> List<MessageId> {
  proved require every message in messages { is_sound(message, @page(), @keeper, @frames) }
  proved require every message in messages { message_has_no_circle(message) }
  claim identical(self, Cluster { ..old self, in_flight: @in_flight, next_id: @next_id })

  var ids = List<MessageId>()
  for message in messages {
    @in_flight[@next_id] = message
    ids.push(@next_id)
    @next_id += 1
  }

  ids
}

// Takes a message off the network. Delivering it doesn't.
pub fn Cluster.forget(edit self, id: MessageId) { _ = @in_flight.swap_remove(id) }
