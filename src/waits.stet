// What a node does on an await or a lock, which are made of ordinary operations.
//
// A node that can't go on watches its own copy of the page. Nobody can write the cell while that
// copy lasts, so the node misses nothing by not reading again until it has gone.
import ./messages { Tick }
import ./node { Completion, Operation }

pub type Goal = at_least(Int) | lock

// An await or a lock, and the line of the script that it's on.
pub data Condition { line: Int, address: Int, goal: Goal }

// Whether a read that finds this value lets the node go on.
pub fn Condition.is_met_by(self, value: Int) -> Bool {
  match @goal {
    :at_least(least) => value >= least
    :lock => value == 0
  }
}

pub type Stage = reading | watching | trying | done

// What a wait has cost, since its first read began.
pub data Tally { started_at: Tick, reads: Int = 0, failed_locks: Int = 0 }

// A node's progress through one await or lock.
pub type Wait {
  pub readonly condition: Condition,
  pub readonly stage: Stage = :reading,
  pub readonly tally: Tally,
}

pub fn Wait.new(condition: Condition, now: Tick) -> Wait {
  Wait { condition, tally: Tally { started_at: now } }
}

pub fn Wait.next_operation(self) -> Operation {
  require @stage is :reading | :trying

  if @stage is :trying { :try_lock(@condition.address) } else { :read(@condition.address) }
}

// Takes in the result of `next_operation`.
pub fn Wait.advance(edit self, completion: Completion) {
  claim @condition == old @condition

  // An await ends just when it reads enough. A lock is tried just when it reads 0, and ends just
  // when that try succeeds.
  claim @stage == match (old @stage, @condition.goal) {
    (:trying, _) => if completion.has_failed { :reading } else { :done }
    (_, :at_least(least)) => if completion.value < least { :watching } else { :done }
    (_, :lock) => if completion.value != 0 { :watching } else { :trying }
  }

  if @stage is :trying {
    if completion.has_failed { @tally.failed_locks += 1 }
    @stage = if completion.has_failed { :reading } else { :done }
    return
  }

  @tally.reads += 1
  if @condition.is_met_by(completion.value) {
    @stage = if @condition.goal is :lock { :trying } else { :done }
  } else {
    @stage = :watching
  }
}

// The node's copy has gone, or the node has rebooted.
pub fn Wait.stop_watching(edit self) {
  require @stage is :watching

  @stage = :reading
}
