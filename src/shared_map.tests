fn expect_same(shared: SharedMap<Int>, plain: Map<Int, Int>) {
  expect shared.entries().sorted() == plain.map((key, value) => (key, value)).sorted()
  for key, value in plain { expect shared.get(key) == value }
}

test "a shared map agrees with a plain one, and so does each earlier copy" (keys: List<Int>) {
  var shared: SharedMap<Int> = :empty, plain = Map<Int, Int>()
  var copies = List<(SharedMap<Int>, Map<Int, Int>)>()
  for index, key in keys + keys.reversed() {
    copies.push((shared, plain))
    expect shared.get(key) == plain.get(key)
    shared.put(key, index)
    plain[key] = index
  }

  for key in keys {
    copies.push((shared, plain))
    shared.put(key, none)
    _ = plain.swap_remove(key)
  }

  expect shared is :empty
  for (earlier, expected) in copies { expect_same(earlier, expected) }
}

test "keys may differ only in their highest bit" {
  var shared: SharedMap<Int> = :empty
  keys = [0, Int.min_value(), 1 << 62, -1, Int.max_value()]
  for key in keys { shared.put(key, key) }
  expect_same(shared, Map.of(keys, key => (key, key)))
}
