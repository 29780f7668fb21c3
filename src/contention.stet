// Finds the pages that are contested by unrelated writes, which is known as false sharing.
//
// A move is *unrelated* if it takes a page that has been written, and the new owner then
// overwrites no other node's value during its stay. With smaller pages, those writers wouldn't have
// taken anything from each other.
import ./messages { NodeId }

// What the writers of one page have done.
pub type Contention {
  pub readonly moves: Int = 0,
  pub readonly unrelated_moves: Int = 0,  // The current stay counts until it turns out related.
  pub readonly written_by: Map<NodeId, Set<Int>> = Map(),
  last_writers: Map<Int, NodeId> = Map(),
  is_stay_unrelated: Bool = false,
}

pub fn Contention.new() -> Contention { Contention {} }

pub fn Contention.note_move(edit self) {
  @moves += 1
  @is_stay_unrelated = not @last_writers.is_empty()
  if @is_stay_unrelated { @unrelated_moves += 1 }
}

pub fn Contention.note_write(edit self, writer: NodeId, address: Int) {
  @written_by.get_or_insert(writer, Set()).add(address)
  previous = @last_writers.put(address, writer) else return
  if previous != writer and @is_stay_unrelated {
    @is_stay_unrelated = false
    @unrelated_moves -= 1
  }
}
