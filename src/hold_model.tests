// A slow model of how long a page is held. It goes by the events, and not by the nodes' rules.
import ./cluster { Cluster }
import ./messages { NodeId, Tick }
import ./node { Completion }
import ./script { Shape }
import ./simulation { Event, Finish, Settings }

// A page's stay with one owner.
type Stay { owner: NodeId, arrived_at: Tick = 0, hold: Tick = 0, locks: List<Int> = [] }

fn Stay.note(edit self, done: Completion, settings: Settings) {
  address = done.operation.address()
  if settings.hold_locks and done.operation is :try_lock(_) and not done.has_failed {
    @locks.push(address)
  }

  if done.operation is not :read(_) and done.value == 0 { @locks.retain(held => held != address) }
}

fn Stay.is_held_at(self, time: Tick, settings: Settings) -> Bool {
  time < @arrived_at + @hold or (@locks != [] and time < @arrived_at + settings.hold_limit)
}

fn Stay.next_hold(self, left_at: Tick, settings: Settings) -> Tick {
  if left_at > @arrived_at + @hold + 4 * settings.max_delay { return 0 }
  min(if @hold == 0 { settings.max_delay } else { 2 * @hold }, settings.hold_limit)
}

// Follows a run one task at a time. No page leaves while it's held, or is kept once it isn't.
pub type HoldModel {
  shape: Shape,
  settings: Settings,
  stays: Map<Int, Stay>,  // by page, unless it's on its way to a new owner
  down: Set<NodeId> = Set(),
  could_leave: List<Int> = [],  // the pages that only a hold was keeping after the latest task
  now: Tick = 0,
}

pub fn HoldModel.new(shape: Shape, settings: Settings) -> HoldModel {
  pages = List.filled_by(shape.pages, page => page)
  stays = Map.of(pages, page => (page, Stay { owner: page % shape.nodes }))
  HoldModel { shape, settings, stays }
}

// Takes a task's time and events, and the pages as it left them.
pub fn HoldModel.check_task(edit self, now: Tick, events: [Event], clusters: Map<Int, Cluster>) {
  // At the end of the tick before this one, any page that could have gone was still held.
  if now > @now {
    for page in @could_leave { expect @stays[page].is_held_at(now - 1, @settings) }
  }

  @now = now
  for event in events { @note(event) }

  @could_leave.clear()
  for number, cluster in clusters {
    page = cluster.page()
    stay = @stays.get(number) else continue
    if page.owner != stay.owner {
      expect not stay.is_held_at(now, @settings)
      expect page.hold == if page.epoch == 1 { 0 } else { stay.next_hold(now, @settings) }
      _ = @stays.swap_remove(number)
    } else if @could_hand_over(cluster, stay.owner) {
      @could_leave.push(number)
    }
  }
}

fn HoldModel.note(edit self, event: Event) {
  match event {
    :moved(move) => @stays[move.page] = Stay { owner: move.to, arrived_at: @now, hold: move.hold }
    :finished(Finish { completion, .. }) => if completion.operation is not :read(_) {
      @stays[completion.operation.address() / @shape.page_size].note(completion, @settings)
    }
    :down(id) => @down.add(id)
    :up(id) => _ = @down.swap_remove(id)
    :arrived(_) => {}
  }
}

// Whether the page's owner is up, has no write to finish there, and has a writer waiting.
fn HoldModel.could_hand_over(self, cluster: Cluster, owner: NodeId) -> Bool {
  saved = cluster.frames[owner].saved
  not @down.has(owner)
    and saved.pending is none
    and (not cluster.page().queue.is_empty() or saved.inbox.requests() != [])
}
