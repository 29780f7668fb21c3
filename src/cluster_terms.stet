// The terms that the claims in cluster.stet use. None of this runs.
part of cluster

pub spec fn Cluster.value_at(self, address: Int) -> Int {
  kept_page(@frames, @keeper).cells.at(address) else 0
}

pub spec fn Cluster.arrived_at(self) -> Tick {
  if @frames.get(@keeper) is some(frame) { frame.saved.arrived_at } else { 0 }
}

// The operation that a node has begun on this page, and not yet completed.
pub spec fn Cluster.running(self, id: NodeId) -> Operation? { @frames.get(id)?.running() }

pub spec fn Cluster.is_only_reader(self, id: NodeId) -> Bool {
  opaque
  every other, frame in @frames { other == id or frame.readable() is none }
}

// No node but `id` gains or loses anything to read.
spec fn keeps_others_copies(before: Cluster, after: Cluster, id: NodeId) -> Bool {
  every other: NodeId {
    other == id or after.can_read(other) == before.can_read(other)
  }
}

// The node has nothing of its own to finish, and keeps a writer waiting beyond the limit.
pub spec fn Cluster.overstays(self, id: NodeId, now: Tick) -> Bool {
  opaque
  @frames.get(id) is some(frame)
    and frame.is_owner()
    and frame.saved.pending is none
    and not kept_page(@frames, @keeper).queue.items().is_empty()
    and now >= frame.saved.arrived_at + @timing.hold_limit
}

// The page leaves only once its hold is over. If it was bouncing, its next hold is longer, or is at
// the limit. Nothing else changes a hold.
pub spec fn keeps_hold(before: Cluster, after: Cluster, now: Tick) -> Bool {
  (was, page) = (kept_page(before.frames, before.keeper), kept_page(after.frames, after.keeper))
  if page.epoch == was.epoch { return page.hold == was.hold }
  (stay, timing) = (now - after.arrived_at(), before.timing)
  stay >= was.hold
    and if was.epoch > 0 and stay <= was.hold + timing.patience and timing.first_hold > 0 {
      page.hold > was.hold or page.hold == timing.hold_limit
    }
}

// Whether the lock at `address` holds the page with its owner.
pub spec fn Cluster.is_held_for(self, address: Int) -> Bool {
  @frames.get(@keeper) is some(frame) and frame.saved.locks.has(address)
}

spec fn has_same_locks(before: Cluster, after: Cluster) -> Bool {
  every address: Int { after.is_held_for(address) == before.is_held_for(address) }
}

// A lock holds the page from the try that takes it until it's freed, unless the page leaves first,
// which it can only do at the limit.
pub spec fn holds_for_locks(
  before: Cluster,
  after: Cluster,
  completion: Completion?,
  now: Tick,
) -> Bool {
  opaque
  (was, page) = (kept_page(before.frames, before.keeper), kept_page(after.frames, after.keeper))
  has_left = page.epoch != was.epoch
  every address: Int {
    holds = holds_page(address, before.is_held_for(address), completion, before.timing)
    after.is_held_for(address) == (holds and not has_left)
      and if holds and has_left { now >= after.arrived_at() + before.timing.hold_limit }
  }
}

pub spec fn Cluster.messages(self, ids: [MessageId]) -> [Message] {
  ids.filter_map(id => @in_flight.get(id))
}

pub spec fn Cluster.lists_new(self, earlier: Map<MessageId, Message>, ids: [MessageId]) -> Bool {
  every id, _ in @in_flight { earlier.has(id) or ids.has(id) }
}

// The request is in a message to a node that will take it in, or waits where the page is or is
// going, or has been dealt with. Or else its node is done with it.
pub spec fn Cluster.is_pursuing(self, request: Request) -> Bool {
  is_alive(request, state_of(@frames, @keeper), @in_flight)
}

// Each request that was being pursued still is, and so is each one that has been sent since.
pub spec fn drops_nothing(before: Cluster, after: Cluster) -> Bool {
  opaque
  (every request: Request {
    if before.is_pursuing(request) { after.is_pursuing(request) }
  })
    and (every id, message in before.in_flight { identical(after.in_flight.get(id), message) })
    and every id, message in after.in_flight {
      if not before.in_flight.has(id) and message.body is :request(request) {
        after.is_pursuing(request)
      }
    }
}

proof fn drops_nothing_between(first: Cluster, second: Cluster, third: Cluster) {
  require drops_nothing(first, second), drops_nothing(second, third)
  claim drops_nothing(first, third)
}

proof fn replies_stay_sent(told: Cluster, after: Cluster, replies: [MessageId], more: [MessageId]) {
  require drops_nothing(told, after)
  claim every reply in told.messages(replies) { after.messages(replies + more).has(reply) }
}
