const header = "nodes 2 pages 3 page-size 4\n"

test "a script is split into phases, and each node's actions keep their order" {
  script = parse(
    "# A comment\n\n{header}1 write 11 -7 times 3\r\n0 wait 5\n 1\tread 0 # why\nsync\n0 reboot at 2 for 9"
  )
  expect script.shape == Shape { nodes: 2, pages: 3, page_size: 4 }
  expect script.phases.size == 2
  expect script.phases[0].actions[0] == [:pause(5)]
  expect script.phases[0].actions[1] == [:run(:write(11, -7), 3), :run(:read(0), 1)]
  expect script.phases[1] == Phase { reboots: [Reboot { node: 0, at: 2, down_for: 9 }] }
}

test "an add takes any 64-bit amount, and can be repeated" {
  script = parse("{header}1 add 11 -9223372036854775808\n1 add 0 5 times 3")
  expect script.phases[0].actions[1] == [:run(:add(11, Int.min_value()), 1), :run(:add(0, 5), 3)]
  expect problem_with("{header}0 add 0 9223372036854775808").starts_with("2: a value")
  expect problem_with("{header}0 add 12 1").starts_with("2: an address")
  expect problem_with("{header}0 add 0 1 times 0").starts_with("2: times must be")
  expect problem_with("{header}0 add 0") == "2: {action_forms}"
}

test "an await knows its line, and can't be repeated" {
  script = parse("# A comment\n{header}\n1 await 11 -3")
  expect script.phases[0].actions[1]
    == [:until(Condition { line: 4, address: 11, goal: :at_least(-3) })]
  expect problem_with("{header}0 await 0 1 times 2") == "2: {action_forms}"
  expect problem_with("{header}0 await 12 1").starts_with("2: an address")
  expect problem_with("{header}0 await 0 x").starts_with("2: a value")
}

test "a lock knows its line, and can't be repeated" {
  expect parse("{header}1 lock 11").phases[0].actions[1]
    == [:until(Condition { line: 2, address: 11, goal: :lock })]
  expect problem_with("{header}0 lock 0 times 2") == "2: {action_forms}"
  expect problem_with("{header}0 lock 12").starts_with("2: an address")
}

fn problem_with(text: Str) -> Text {
  _ = parse(text) catch e { return "{e.line}: {e.problem}" }
  "none"
}

test "a mistake is reported with its line" {
  expect problem_with("") == "1: {shape_form}"
  expect problem_with("\n0 read 0") == "2: {shape_form}"
  expect problem_with("nodes 0 pages 1 page-size 1").starts_with("1: nodes must be")
  expect problem_with("nodes 1 pages 4294967296 page-size 4294967296").contains("too many cells")
  expect problem_with("{header}2 read 0") == "2: a node must be a whole number from 0 to 1, not '2'"
  expect problem_with("{header}0 read 12")
    == "2: an address must be a whole number from 0 to 11, not '12'"
  expect problem_with("{header}0 read -1").starts_with("2: an address")
  expect problem_with("{header}0 write 0 9223372036854775808").starts_with("2: a value")
  expect problem_with("{header}0 read 0 times 0").starts_with("2: times must be")
  expect problem_with("{header}0 wait 1000000001").starts_with("2: a time")
  expect problem_with("{header}0 reboot at -1 for 1").starts_with("2: a time")
  expect problem_with("{header}sync\n0 write 1") == "3: {action_forms}"
  expect problem_with("{header}{header}") == "2: {action_forms}"
}

test "a damaged script is read or refused, without a panic" (position: u16, character: Char) {
  text = "{header}1 write 11 -7 times 3\n0 wait 5\nsync\n1 read 0\n0 reboot at 2 for 9"
  index = Int(position) % text.size
  _ = problem_with("{text[..index]}{character}{text[index + 1..]}")
}
