// What a node does on an await, which is made of ordinary operations.
//
// A node that finds too little watches its own copy of the page. Nobody can write the cell while
// that copy lasts, so the node misses nothing by not reading again until it has gone.
import ./node { Completion, Operation }

pub type Goal = at_least(Int)

// An await, and the line of the script that it's on.
pub data Condition { line: Int, address: Int, goal: Goal }

// Whether a read that finds this value lets the node go on.
pub fn Condition.is_met_by(self, value: Int) -> Bool {
  match @goal {
    :at_least(least) => value >= least
  }
}

pub type Stage = reading | watching | done

// A node's progress through one await.
pub type Wait { pub readonly condition: Condition, pub readonly stage: Stage = :reading }

pub fn Wait.new(condition: Condition) -> Wait { Wait { condition } }

pub fn Wait.next_operation(self) -> Operation {
  require @stage is :reading

  :read(@condition.address)
}

// Takes in the result of `next_operation`.
pub fn Wait.advance(edit self, completion: Completion) {
  @stage = if @condition.is_met_by(completion.value) { :done } else { :watching }
}

// The node's copy has gone, or the node has gone down.
pub fn Wait.stop_watching(edit self) {
  require @stage is :watching

  @stage = :reading
}
