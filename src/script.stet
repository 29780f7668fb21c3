// Reads a script: the shape of the memory, and what each node does. README.md has the format.
import ./messages { NodeId }
import ./node { Operation }
import ./waits { Condition, Goal }

// A length of time that the user gives. The limit keeps the clock far from overflowing.
pub type Span = Int where 0 <= it <= 1_000_000_000
pub type Count = Int where it >= 1

pub data Shape { nodes: Count, pages: Count, page_size: Count }

pub fn Shape.page_of(self, address: Int) -> Int { address / @page_size }
pub fn Shape.home_of(self, page: Int) -> NodeId { page % @nodes }

pub type Action =
  | run(Operation, times: Count)
  | pause(Span)       // a `wait` line
  | until(Condition)  // an await or a lock, which is what the code calls a Wait

// `at` counts from the start of the phase.
pub data Reboot { node: NodeId, at: Span, down_for: Span }

// The lines between two syncs. Each node runs its own actions in order, alongside the others.
pub data Phase { actions: Map<NodeId, List<Action>> = Map(), reboots: List<Reboot> = [] }

pub data Script { shape: Shape, phases: List<Phase> }

pub data Error { line: Int, problem: Text }

type Line { number: Int, words: List<Text> }

fn Line.error(self, problem: Str) -> Error { Error { line: @number, problem } }

fn Line.number_in(self, word: Str, what: Str, low: Int, high: Int) -> Int {
  claim if succeeds { low <= result <= high }

  if word.to_int() is some(number) and low <= number <= high { return number }
  fail @error("{what} must be a whole number from {low} to {high}, not '{word}'")
}

fn Line.count(self, word: Str, what: Str) -> Count { @number_in(word, what, 1, Int.max_value()) }
fn Line.span(self, word: Str) -> Span { @number_in(word, "a time", 0, 1_000_000_000) }

fn Line.address(self, word: Str, shape: Shape) -> Int {
  @number_in(word, "an address", 0, shape.pages * shape.page_size - 1)
}

fn Line.value(self, word: Str) -> Int {
  @number_in(word, "a value", Int.min_value(), Int.max_value())
}

fn Line.write(self, address: Str, value: Str, shape: Shape) -> Operation {
  :write(@address(address, shape), @value(value))
}

fn Line.add(self, address: Str, amount: Str, shape: Shape) -> Operation {
  :add(@address(address, shape), @value(amount))
}

fn Line.condition(self, address: Str, goal: Goal, shape: Shape) -> Condition {
  Condition { line: @number, address: @address(address, shape), goal }
}

const shape_form = "a script must begin with 'nodes N pages N page-size N'"
const action_forms = "expected 'sync', or a node and then 'read ADDRESS [times N]', 'write ADDRESS VALUE [times N]', 'add ADDRESS AMOUNT [times N]', 'await ADDRESS VALUE', 'lock ADDRESS', 'wait TICKS' or 'reboot at TICK for TICKS'"

fn parse_shape(line: Line) -> Shape {
  ["nodes", nodes, "pages", pages, "page-size", size] = line.words else fail line.error(shape_form)
  shape = Shape {
    nodes: line.count(nodes, "nodes"),
    pages: line.count(pages, "pages"),
    page_size: line.count(size, "page-size"),
  }

  if shape.pages.checked_mul(shape.page_size) is none {
    fail line.error("the array has too many cells for a 64-bit address")
  }

  shape
}

fn parse_action(line: Line, shape: Shape) -> Action {
  match line.words {
    [_, "read", address] => :run(:read(line.address(address, shape)), 1)
    [_, "read", address, "times", times] =>
      :run(:read(line.address(address, shape)), line.count(times, "times"))
    [_, "write", address, value] => :run(line.write(address, value, shape), 1)
    [_, "write", address, value, "times", times] =>
      :run(line.write(address, value, shape), line.count(times, "times"))
    [_, "add", address, amount] => :run(line.add(address, amount, shape), 1)
    [_, "add", address, amount, "times", times] =>
      :run(line.add(address, amount, shape), line.count(times, "times"))
    [_, "await", address, least] =>
      :until(line.condition(address, :at_least(line.value(least)), shape))
    [_, "lock", address] => :until(line.condition(address, :lock, shape))
    [_, "wait", ticks] => :pause(line.span(ticks))
    else => fail line.error(action_forms)
  }
}

fn Line.node(self, shape: Shape) -> NodeId { @number_in(@words[0], "a node", 0, shape.nodes - 1) }

fn Phase.add(edit self, line: Line, shape: Shape) {
  if line.words is [_, "reboot", "at", at, "for", ticks] {
    @reboots.push(Reboot { node: line.node(shape), at: line.span(at), down_for: line.span(ticks) })
  } else {
    action = parse_action(line, shape)
    @actions.get_or_insert(line.node(shape), []).push(action)
  }
}

pub fn parse(text: Str) -> Script {
  var shape: Shape? = none, phases = List<Phase>(), phase = Phase {}
  for index, content in text.lines() {
    line = Line { number: index + 1, words: content.cut('#').0.words().map(word => copy word) }
    if line.words.is_empty() { continue }
    known_shape = shape else {
      shape = parse_shape(line)
      continue
    }

    if line.words is ["sync"] {
      phases.push(replace(edit phase, Phase {}))
    } else {
      phase.add(line, known_shape)
    }
  }

  phases.push(phase)
  Script { shape: shape else fail Error { line: 1, problem: shape_form }, phases }
}
