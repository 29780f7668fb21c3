// The rules that each node follows. Pages are independent, so a node keeps one Frame for each.
//
// A frame sees only its own state and its messages. Give it an input, then call `act`, and send
// the messages that both return. Call `act` again at `wake_time`.
import ./circles { frame_has_no_circle, has_no_circle, message_has_no_circle }
import ./inbox { Inbox, is_merged_from, is_one_of, stands_for }
import ./messages { Access, Body, Cells, Guess, Message, NodeId, Page, ReadCopy, Request, Tick }

part act_terms, receive_terms

pub type Operation =
  | read(address: Int)
  | write(address: Int, value: Int)
  | add(address: Int, amount: Int)
  | try_lock(address: Int)

pub fn Operation.address(self) -> Int {
  match self {
    :read(address) | :write(address, _) | :add(address, _) | :try_lock(address) => address
  }
}

pub fn Operation.access(self) -> Access {
  if self is :read(_) { :read } else { :write }
}

// An operation that has taken effect, with the value that it read or left. Its chase is empty if
// the node didn't have to ask.
pub data Completion {
  operation: Operation,
  value: Int,
  chase: List<NodeId>,
  // It tried a lock that was taken. The value can't say so, since it may be this node's own mark.
  has_failed: Bool = false,
}

pub data Output { messages: List<Message>, completion: Completion? }

pub data Timing {
  patience: Tick,    // how long a node waits for an answer before it first sends again
  first_hold: Tick,  // the hold of a page that has just begun to bounce
  hold_limit: Tick,
  hold_locks: Bool = false,  // whether taking a lock lengthens the hold on its page
} where hold_limit >= 0

// The hold for a page's next owner, after a stay of `stay` ticks under `hold`. A page that leaves
// about as soon as it may is bouncing, so its hold doubles. One quiet stay ends that.
pub fn next_hold(hold: Tick, stay: Tick, timing: Timing) -> Tick {
  claim result <= timing.hold_limit
  claim if stay <= hold + timing.patience and timing.first_hold > 0 {
    result > hold or result == timing.hold_limit
  }

  if stay - hold > timing.patience { return 0 }
  min(max(2 * hold, timing.first_hold), timing.hold_limit)
}

// How long an owner keeps its page from other writers. Even a lock holds it only up to the limit,
// since the lock may never be freed, or only after one of those writers has had its turn.
fn whole_hold(page: Page, locks: Set<Int>, timing: Timing) -> Tick {
  if locks.is_empty() { page.hold } else { max(page.hold, timing.hold_limit) }
}

const max_backoff = 1024  // in multiples of `patience`

// A timer for a message that's sent until it's answered, since a node that's down loses what
// arrives. A new one is due at once.
pub data Retry { due: Tick = 0, interval: Tick = 0 }

// Returns true if it's time to send. The interval doubles, so a long outage costs few messages.
fn Retry.fire(edit self, now: Tick, timing: Timing) -> Bool {
  if now < @due { return false }
  @interval = (2 * @interval).clamp(timing.patience, max_backoff * timing.patience)
  @due = now + @interval
  true
}

pub data Pending { operation: Operation, chase: List<NodeId> = [] }

// What a node saves at each step, before that step's messages leave.
pub data Saved {
  guess: Guess,
  // The page, if this node owns it, or has handed it over and not yet heard that it arrived.
  page: Page? = none,
  arrived_at: Tick = 0,  // This is saved so that a reboot can't start a hold again.
  // The locks that it has taken during this stay and not yet freed, if those hold the page.
  locks: Set<Int> = Set(),
  // The node refuses copies of earlier versions. One can arrive after its own invalidation.
  oldest_valid: Int = 0,
  pending: Pending? = none,
  ticket: Int = 0,  // of the latest operation
  attempt: Int = 0,
  // Requests whose chase has ended here, since this node has the page or is about to get it.
  inbox: Inbox = Inbox(),
  // Each node's newest request that came after the page had left. It waits here as well as going
  // on, since a page that busy writers pass round moves as fast as a request can follow. Each
  // keeps its chase so far, so a chase's memory grows with the square of its length.
  missed: Map<NodeId, Request> = Map(),
  routed: Map<NodeId, Int> = Map(),  // each node's newest attempt that has come by
}

// What a reboot loses.
pub data Volatile {
  read_copy: ReadCopy? = none,
  ask_timer: Retry? = Retry {},  // This is none while the node's write is known to be in the queue.
  grant_timer: Retry = Retry {},
}

pub type Frame {
  pub readonly id: NodeId,
  pub readonly saved: Saved,
  pub readonly volatile: Volatile = Volatile {},
}

// A page starts at its home, which is therefore everyone's first guess.
pub fn Frame.new(id: NodeId, home: NodeId) -> Frame {
  page: Page? = if id == home { Page { owner: id } } else { none }
  Frame { id, saved: Saved { guess: Guess { node: home, epoch: 0 }, page } }
}

pub fn Frame.is_owner(self) -> Bool { @saved.page is some(page) and page.owner == @id }

// The operation that this node has begun, and not yet completed.
pub spec fn Frame.running(self) -> Operation? { @saved.pending?.operation }

// The cells that a read on this node would see, if it could go ahead without asking.
pub fn Frame.readable(self) -> read Cells? {
  if @saved.page is some(page) and page.owner == @id { return page.cells }
  if @volatile.read_copy is some(held) { return held.cells }
  none
}

fn Frame.message(self, to: NodeId, take body: Body) -> Message {
  Message { from: @id, to, guess: @saved.guess, body }
}

// A node runs one operation at a time.
pub fn Frame.begin(edit self, operation: Operation) {
  require @saved.pending is none
  claim @saved.pending == Pending { operation, chase: [] }

  @saved.pending = Pending { operation }
  @saved.ticket += 1
  @volatile.ask_timer = Retry {}
}

pub fn Frame.reboot(edit self) {
  claim identical(@saved, old @saved)

  @volatile = Volatile {}
}

// Takes in a message, and returns the replies. receive_terms.stet spells out each claim.
pub fn Frame.receive(edit self, message: Message, now: Tick) -> List<Message> {
  // The node's own operation and locks
  claim keeps_operation(old self, self)
  claim asks_until_queued(old self, self, message)
  claim takes_own_chase(old self, self, message)
  claim identical(@saved.locks, old @saved.locks)

  // The page and its copies
  claim takes_page_only_from_grant(old self, self, message, now)
  claim takes_newer_guess(old self, self, message)
  claim refuses_stale_copies(old self, self, message)
  claim keeps_readers_until_invalidated(old self, self, message)

  // Other nodes' requests, and the replies
  claim keeps_waiting_requests(old self, self, message)
  claim makes_up_no_request(old self, self, message)
  claim routes_each_request_once(old self, self, message, result)
  claim heeds_message(self, message, result)
  claim every reply in result { @may_reply(reply, message) }
  claim if frame_has_no_circle(old self) and message_has_no_circle(message) and message.to == @id {
    frame_has_no_circle(self) and every reply in result { message_has_no_circle(reply) }
  }

  @learn(message.guess)
  match message.body {
    :request(request) => return @route(request, message.guess.epoch)
    :grant(page) => {
      @accept_page(page, now)
      return [@message(message.from, :accepted(page.epoch))]
    }
    :accepted(epoch) => @let_go(epoch)
    :queued(ticket) => if ticket == @saved.ticket and not @is_owner() { @volatile.ask_timer = none }
    :share(shared, answered) => @accept_copy(shared, answered)
    :invalidate(version) => {
      @invalidate(version)
      return [@message(message.from, :invalidated(version))]
    }
    :invalidated(version) => @release_reader(message.from, version)
    :hint => {}
  }

  []
}

// News that this node is the owner can overtake the page, so only a grant may say that.
fn Frame.learn(edit self, guess: Guess) {
  if guess.node != @id and guess.epoch > @saved.guess.epoch { @saved.guess = guess }
}

// Passes on a request that followed a guess from `epoch`, if the page has left since.
fn Frame.route(edit self, request: Request, epoch: Int) -> List<Message> {
  // If repeats were passed on, and repeated in turn, they would double at every hop.
  if @saved.routed.get(request.from) is some(newest) and request.attempt <= newest { return [] }
  @saved.routed[request.from] = request.attempt

  arrived = Request { ..request, chase: request.chase + [@id] }
  if @is_owner() or @saved.guess.epoch <= epoch {
    @saved.inbox.add(arrived)
    return []
  }

  @saved.missed[request.from] = arrived

  // Each hop follows a later guess. So if this one leads back, the page reaches that node after the
  // request did, and finds it waiting. If that's the node that asked, it needs no more answers.
  next = @saved.guess.node
  if next == request.from or arrived.chase.has(next) { return [] }
  [@message(next, :request(arrived))]
}

fn Frame.accept_page(edit self, page: Page, now: Tick) {
  if page.epoch <= @saved.guess.epoch { return }  // It's a repeat of a grant that was accepted.
  @saved.guess = Guess { node: @id, epoch: page.epoch }
  @saved.page = page
  @saved.arrived_at = now
  @volatile.ask_timer = Retry {}
  if edit @saved.pending is some(pending) { pending.chase = page.chase.value }
  @saved.inbox.add_all(@saved.missed.values().filter(request => not page.has_dealt_with(request)))
  @saved.missed = Map()

  // The page came for a write, so this node's own read copy has to go too.
  @invalidate(page.version)
  @release_reader(@id, page.version)
}

fn Frame.let_go(edit self, epoch: Int) {
  if @saved.page is some(page) and page.owner != @id and page.epoch == epoch { @saved.page = none }
}

fn Frame.accept_copy(edit self, shared: ReadCopy, answered: Request) {
  // A read can be answered more than once, and a spare answer mustn't complete a later read.
  if answered.ticket != @saved.ticket or shared.version < @saved.oldest_valid { return }
  @volatile.read_copy = shared
  if edit @saved.pending is some(pending) { pending.chase = answered.chase }
}

fn Frame.invalidate(edit self, version: Int) {
  if version < @saved.oldest_valid { return }
  @saved.oldest_valid = version + 1
  if @volatile.read_copy is some(held) and held.version <= version { @volatile.read_copy = none }

  // A read that's still waiting will refuse the copy that's on its way, so it asks for a new one.
  if @saved.pending?.operation is some(:read(_)) { @volatile.ask_timer = Retry {} }
}

fn Frame.release_reader(edit self, reader: NodeId, version: Int) {
  edit page = @saved.page else return
  if page.owner != @id or page.version != version or not page.readers.has(reader) { return }
  page.readers.edit_value(readers => { _ = readers.swap_remove(reader) })
}

// Does all that the node now can. Its own operation comes first, so that a page never leaves
// without doing the write that it came for. act_terms.stet spells out each claim.
pub fn Frame.act(edit self, now: Tick, timing: Timing) -> Output {
  // The node's own operation
  claim runs_once((old self).running(), @running(), result.completion)
  claim works_on_readable_cells(old self, result.completion)
  claim keeps_trying(old self, self, now, result.messages)
  claim asks_along_guess(old self, self, result.messages)

  // The page
  claim leaves_page_to_owner(old self, self, result)
  claim changes_cells_only_by_write(old self, self, result.completion)
  claim moves_page_in_turn(old self, self)
  claim keeps_page_for_hold(old self, self, now, timing)
  claim records_what_it_answers(old self, self, result.messages)
  claim keeps_locks(old self, self, result.completion, now, timing)

  // Other nodes' requests
  claim keeps_inbox_until_answered(old self, self, result.messages)
  claim keeps_chases(old self, self, result.completion)
  claim shortens_answered_chases(old self, self, result.messages)

  // What it sends, and what it leaves alone
  claim every sent in result.messages { @can_vouch_for(sent, old @saved.guess) and @means(sent) }
  claim keeps_what_it_received(old self, self)
  claim if frame_has_no_circle(old self) {
    frame_has_no_circle(self)
      and every message in result.messages { message_has_no_circle(message) }
      and if result.completion is some(done) { has_no_circle(@id, done.chase) }
  }

  completion = @complete()
  if timing.hold_locks and completion is some(done) { @track_locks(done) }
  var messages = List<Message>()

  // While the owner's write waits for invalidations, new readers would keep it waiting for ever.
  if @is_owner() and @saved.pending is none {
    messages.append(@answer_inbox())
    messages.append(@hand_over(now, timing))
  }

  messages.append(@send_grant(now, timing))
  messages.append(@ask(now, timing))
  Output { messages, completion }
}

// When `act` next has something to do, if no input comes first.
pub fn Frame.wake_time(self, timing: Timing) -> Tick? {
  // A node wakes to ask again, and to send the page again.
  claim if @saved.pending is not none and @volatile.ask_timer is some(timer) {
    result is some(time) and time <= timer.due
  }

  claim if @saved.page is not none and not @is_owner() {
    result is some(time) and time <= @volatile.grant_timer.due
  }

  // An owner that keeps a writer waiting wakes when the hold ends.
  claim if @is_owner() and @saved.pending is none and @saved.page is some(page) {
    page.queue.items().is_empty() or result == @hold_ends_at(page, timing)
  }

  var times = List<Tick>()
  if @saved.pending is not none and @volatile.ask_timer is some(timer) { times.push(timer.due) }
  if @saved.page is some(page) {
    if page.owner != @id {
      times.push(@volatile.grant_timer.due)
    } else if @saved.pending is none and not page.queue.is_empty() {
      times.push(@saved.arrived_at + whole_hold(page, @saved.locks, timing))
    }
  }

  times.min()
}

fn Frame.send_grant(edit self, now: Tick, timing: Timing) -> List<Message> {
  page = @saved.page else return []
  if page.owner == @id or not @volatile.grant_timer.fire(now, timing) { return [] }
  [@message(page.owner, :grant(page.snapshot()))]
}

// Asks for what the pending operation lacks: a copy, the page, or its readers' invalidation.
fn Frame.ask(edit self, now: Tick, timing: Timing) -> List<Message> {
  pending = @saved.pending else return []
  edit timer = @volatile.ask_timer else return []
  if not timer.fire(now, timing) { return [] }
  if @saved.page is some(page) and page.owner == @id {
    readers = page.readers.keys().sorted_by(reader => page.readers.value[reader])
    return readers.map(reader => @message(reader, :invalidate(page.version)))
  }

  @saved.attempt += 1
  access = pending.operation.access()
  request = Request { from: @id, access, ticket: @saved.ticket, attempt: @saved.attempt }
  [@message(@saved.guess.node, :request(request))]
}

fn Frame.complete(edit self) -> Completion? {
  pending = try @saved.pending
  var has_failed = false
  value = match pending.operation {
    :read(address) => try @read(address)
    :write(_, value) => value
    :add(address, amount) => (try @read(address)) +% amount
    :try_lock(address) => {
      found = try @read(address)
      has_failed = found != 0
      if has_failed { found } else { @id + 1 }
    }
  }

  // The cell is read and written in one step, so no other write can come between.
  if pending.operation.access() is :write and not @write(pending.operation.address(), value) {
    return none
  }

  @saved.pending = none
  Completion { operation: pending.operation, value, chase: pending.chase, has_failed }
}

fn Frame.track_locks(edit self, done: Completion) {
  if done.operation is :read(_) { return }
  if done.value == 0 {
    @saved.locks.swap_remove(done.operation.address())
  } else if done.operation is :try_lock(address) and not done.has_failed {
    @saved.locks.add(address)
  }
}

// Returns none if the node has nothing to read from.
fn Frame.read(self, address: Int) -> Int? { (try @readable()).get(address) else 0 }

// Returns false if the node may not write yet.
fn Frame.write(edit self, address: Int, value: Int) -> Bool {
  edit page = @saved.page else return false
  if page.owner != @id or not page.readers.is_empty() { return false }
  page.cells.put(address, value)
  page.version += 1
  true
}

fn Frame.answer_inbox(edit self) -> List<Message> {
  require @is_owner()
  claim only_answered(old self, self)
  claim every request in @waiting() { (old self).waiting().has(request) }
  claim @saved.page is some(page) and every request in (old @saved.inbox).items() {
    request.from == @id or page.has_dealt_with(request)
  }

  claim every message in result { @means(message) and message.body is not :request(_) }
  claim old @saved.page is some(before)
    and @saved.page is some(after)
    and records(before, after, (old @saved.inbox).items(), result)
  claim every request in (old @saved.inbox).items() { @has_answered(request, result) }
  claim every request in (old @saved.inbox).items() {
    request.access is :write
      or request.from == @id
      or shortens(request.chase, @saved.guess, @id, request.from, result)
  }

  claim every message in result {
    @can_vouch_for(message, @saved.guess) and message.body is not :grant(_)
  }

  claim if frame_has_no_circle(old self) {
    frame_has_no_circle(self) and every message in result { message_has_no_circle(message) }
  }

  var messages = List<Message>()
  requests = replace(edit @saved.inbox, Inbox()).requests()
  for at, request in requests {
    invariant old @saved.page is some(before)
      and @saved.page is some(after)
      and records(before, after, requests[..at], messages)
    invariant every message in messages { @means(message) and message.body is not :request(_) }

    if request.from == @id { continue }  // It's an old one, since the owner never has to ask.
    match request.access {
      :read => messages.append(@share(request))
      :write => messages.append(@enqueue(request))
    }
  }

  messages
}

fn Frame.share(edit self, request: Request) -> List<Message> {
  edit page = @saved.page else panic("only the owner shares a page")
  page.readers.edit_value(readers => { _ = readers.get_or_insert(request.from, readers.size) })
  if not page.has_dealt_with(request) { page.served.put(request.from, request.attempt) }

  shared = ReadCopy { version: page.version, cells: page.cells }
  [@message(request.from, :share(shared, request))] + @shorten_chain(request)
}

fn Frame.enqueue(edit self, request: Request) -> List<Message> {
  edit page = @saved.page else panic("only the owner has the queue")
  if page.admitted.get(request.from) is some(ticket) and request.ticket <= ticket {
    return [@message(request.from, :queued(request.ticket))]
  }

  page.admitted.put(request.from, request.ticket)
  page.queue.push(request)
  []
}

// Once its hold is over, gives the page to the first writer in the queue. The rest of the queue
// goes with it.
fn Frame.hand_over(edit self, now: Tick, timing: Timing) -> List<Message> {
  edit page = @saved.page else panic("only the owner hands a page over")
  stay = now - @saved.arrived_at
  if page.queue.is_empty() or stay < whole_hold(page, @saved.locks, timing) { return [] }

  // Leaving home is no bounce.
  if page.epoch > 0 { page.hold = next_hold(page.hold, stay, timing) }
  next = page.queue.pop()
  page.owner = next.from
  page.epoch += 1
  page.chase = Frozen.of(next.chase)
  @saved.guess = Guess { node: page.owner, epoch: page.epoch }
  @saved.locks = Set()
  @volatile.grant_timer = Retry {}
  @shorten_chain(next)
}

// Tells the nodes that passed a request on where its chase ended.
fn Frame.shorten_chain(self, request: Request) -> List<Message> {
  claim every message in result { message.body is :hint and message.guess == @saved.guess }
  claim shortens(request.chase, @saved.guess, @id, request.from, result)

  request.chase.filter(id => id != @id and id != request.from).map(id => @message(id, :hint))
}
