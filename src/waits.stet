// What a node does on an await or a lock, which are made of ordinary operations.
//
// A node that can't go on watches its own copy of the page. Nobody can write the cell while that
// copy lasts, so the node misses nothing by not reading again until it has gone.
import ./node { Completion, Operation }

pub type Goal = at_least(Int) | lock

// An await or a lock, and the line of the script that it's on.
pub data Condition { line: Int, address: Int, goal: Goal }

// Whether a read that finds this value lets the node go on.
pub fn Condition.is_met_by(self, value: Int) -> Bool {
  match @goal {
    :at_least(least) => value >= least
    :lock => value == 0
  }
}

pub type Stage = reading | watching | trying | done

// A node's progress through one await or lock.
pub type Wait { pub readonly condition: Condition, pub readonly stage: Stage = :reading }

pub fn Wait.new(condition: Condition) -> Wait { Wait { condition } }

pub fn Wait.next_operation(self) -> Operation {
  require @stage is :reading | :trying

  if @stage is :trying { :try_lock(@condition.address) } else { :read(@condition.address) }
}

// Takes in the result of `next_operation`.
pub fn Wait.advance(edit self, completion: Completion) {
  if @stage is :trying {
    @stage = if completion.has_failed { :reading } else { :done }
  } else if @condition.is_met_by(completion.value) {
    @stage = if @condition.goal is :lock { :trying } else { :done }
  } else {
    @stage = :watching
  }
}

// The node's copy has gone, or the node has gone down.
pub fn Wait.stop_watching(edit self) {
  require @stage is :watching

  @stage = :reading
}
