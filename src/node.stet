// The rules that each node follows. Pages are independent, so a node keeps one Frame for each.
//
// A frame sees only its own state and its messages. Give it an input, then call `act`, and send
// the messages that both return.
import ./messages { Body, Guess, Message, NodeId, Page, Request }

pub type Operation = write(address: Int, value: Int)

// An operation that has taken effect, with the value that it wrote. Its chase is empty if the node
// didn't have to ask.
pub data Completion { operation: Operation, value: Int, chase: List<NodeId> }

pub data Output { messages: List<Message>, completion: Completion? }

pub data Pending { operation: Operation, chase: List<NodeId> = [] }

// What a node saves at each step.
pub data Saved {
  guess: Guess,
  page: Page? = none,
  pending: Pending? = none,
  // Requests whose chase has ended here, since this node has the page or is about to get it.
  inbox: List<Request> = [],
}

pub type Frame { pub readonly id: NodeId, pub readonly saved: Saved, has_asked: Bool = false }

// A page starts at its home, which is therefore everyone's first guess.
pub fn Frame.new(id: NodeId, home: NodeId) -> Frame {
  page: Page? = if id == home { Page { owner: id } } else { none }
  Frame { id, saved: Saved { guess: Guess { node: home, epoch: 0 }, page } }
}

pub fn Frame.is_owner(self) -> Bool { @saved.page is some(page) and page.owner == @id }

fn Frame.message(self, to: NodeId, take body: Body) -> Message {
  Message { from: @id, to, guess: @saved.guess, body }
}

// A node runs one operation at a time.
pub fn Frame.begin(edit self, operation: Operation) {
  require @saved.pending is none

  @saved.pending = Pending { operation }
  @has_asked = false
}

pub fn Frame.receive(edit self, message: Message) -> List<Message> {
  @learn(message.guess)
  match message.body {
    :request(request) => return @route(request, message.guess.epoch)
    :grant(page) => @accept_page(page)
    :hint => {}
  }

  []
}

// News that this node is the owner can overtake the page, so only a grant may say that.
fn Frame.learn(edit self, guess: Guess) {
  if guess.node != @id and guess.epoch > @saved.guess.epoch { @saved.guess = guess }
}

// Passes on a request that followed a guess from `epoch`, if the page has left since. Each hop
// follows a later guess than the one before, so a chase can't go round in circles.
fn Frame.route(edit self, request: Request, epoch: Int) -> List<Message> {
  arrived = Request { ..request, chase: request.chase + [@id] }
  if not @is_owner() and @saved.guess.epoch > epoch {
    return [@message(@saved.guess.node, :request(arrived))]
  }

  @saved.inbox.push(arrived)
  []
}

fn Frame.accept_page(edit self, page: Page) {
  @saved.guess = Guess { node: @id, epoch: page.epoch }
  @saved.page = page
  if edit @saved.pending is some(pending) { pending.chase = page.chase }
}

// Does all that the node now can. Its own operation comes first, so that a page never leaves
// without doing the write that it came for.
pub fn Frame.act(edit self) -> Output {
  completion = @complete()
  var messages = List<Message>()
  if @is_owner() {
    @answer_inbox()
    messages.append(@hand_over())
  }

  if @saved.pending is not none and not @has_asked {
    @has_asked = true
    messages.push(@message(@saved.guess.node, :request(Request { from: @id })))
  }

  Output { messages, completion }
}

fn Frame.complete(edit self) -> Completion? {
  pending = try @saved.pending
  :write(address, value) = pending.operation
  if not @write(address, value) { return none }
  @saved.pending = none
  Completion { operation: pending.operation, value, chase: pending.chase }
}

// Returns false if the node may not write yet.
fn Frame.write(edit self, address: Int, value: Int) -> Bool {
  edit page = @saved.page else return false
  page.cells[address] = value
  true
}

fn Frame.answer_inbox(edit self) {
  edit page = @saved.page else panic("only the owner answers requests")
  page.queue.append(replace(edit @saved.inbox, []))
}

// Gives the page to the writer that has waited longest. The rest of the queue goes with it.
fn Frame.hand_over(edit self) -> List<Message> {
  edit page = @saved.page else panic("only the owner hands a page over")
  if page.queue.is_empty() { return [] }
  next = page.queue.remove(0)
  page.owner = next.from
  page.epoch += 1
  page.chase = next.chase
  @saved.guess = Guess { node: page.owner, epoch: page.epoch }
  grant = @message(next.from, :grant(page))
  @saved.page = none
  [grant] + @shorten_chain(next)
}

// Tells the nodes that passed a request on where its chase ended.
fn Frame.shorten_chain(self, request: Request) -> List<Message> {
  request.chase.filter(id => id != @id and id != request.from).map(id => @message(id, :hint))
}
