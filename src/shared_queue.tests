fn drained(take shared: SharedQueue<Int>) -> List<Int> {
  var items = List<Int>()
  while not shared.is_empty() { items.push(shared.pop()) }
  expect shared.numbered is :empty  // Items that have left take no memory.
  items
}

test "a shared queue agrees with a list, and so does each earlier copy" (turns: List<(u8, u8)>) {
  var shared = SharedQueue.new<Int>(), plain = List<Int>()
  var copies = List<(SharedQueue<Int>, List<Int>)>()
  for (pushes, pops) in turns {
    for item in 0..Int(pushes) {
      shared.push(item)
      plain.push(item)
    }

    copies.push((shared, plain))
    for _ in 0..min(Int(pops), plain.size) { expect shared.pop() == plain.remove(0) }
    expect shared.size() == plain.size
  }

  for (earlier, expected) in copies { expect drained(earlier) == expected }
}
