// One page across the whole system: each node's frame for it, and the messages in flight.
//
// This has no schedule of its own. Its caller chooses which message arrives, and when.
import ./messages { Message, NodeId, Page, Tick }
import ./node { Completion, Frame, Operation, Timing }

pub type MessageId = Int

pub type Input = begin(NodeId, Operation) | deliver(MessageId) | wake(NodeId) | reboot(NodeId)

// What one node did in one step.
pub data Step { node: NodeId, sent: List<MessageId>, completion: Completion? }

pub type Cluster {
  home: NodeId,
  timing: Timing,
  pub readonly frames: Map<NodeId, Frame>,  // A node gets its frame when it first needs one.
  pub readonly in_flight: Map<MessageId, Message> = Map(),
  next_id: MessageId = 0,
  // The last node to receive the page. No node reads this: it's the view from outside.
  keeper: NodeId,
}

pub fn Cluster.new(home: NodeId, timing: Timing) -> Cluster {
  var frames = Map<NodeId, Frame>()
  frames[home] = Frame(home, home)
  Cluster { home, timing, frames, keeper: home }
}

// The page as it now is, whether it's with its owner or on its way there.
pub fn Cluster.page(self) -> read Page {
  @frames[@keeper].saved.page else panic("the keeper has the page")
}

// How many times the page has reached a new owner.
pub fn Cluster.moves(self) -> Int {
  page = @page()
  if page.owner == @keeper { page.epoch } else { page.epoch - 1 }
}

pub fn Cluster.step(edit self, input: Input, now: Tick) -> Step {
  id = match input {
    :begin(id, _) | :wake(id) | :reboot(id) => id
    :deliver(message_id) => @in_flight[message_id].to
  }

  edit frame = @frames.get_or_insert(id, Frame(id, @home))
  var messages = List<Message>()
  match input {
    :begin(_, operation) => frame.begin(operation)
    :deliver(message_id) => messages = frame.receive(@in_flight[message_id], now)
    :wake(_) => {}
    :reboot(_) => frame.reboot()
  }

  if frame.is_owner() { @keeper = id }
  output = frame.act(now, @timing)
  Step { node: id, sent: @post(messages + output.messages), completion: output.completion }
}

fn Cluster.post(edit self, messages: [Message]) -> List<MessageId> {
  var ids = List<MessageId>()
  for message in messages {
    @in_flight[@next_id] = message
    ids.push(@next_id)
    @next_id += 1
  }

  ids
}

// Takes a message off the network. Delivering it doesn't.
pub fn Cluster.forget(edit self, id: MessageId) { _ = @in_flight.swap_remove(id) }
