// A queue whose copies share all that they have in common, so that copying one costs nothing.
import ./shared_map { SharedMap }

// Each item gets the next number as it joins, and keeps it until it leaves.
pub type SharedQueue<V: Copy + Owned> {
  numbered: SharedMap<Frozen<V>> = :empty,
  first: Int = 0,
  end: Int = 0,
}
  claim @first <= @end and every number in @first..@end { @numbered.at(number) is not none }

pub spec fn SharedQueue.items(self) -> [V] {
  opaque
  listed(@numbered, @first, @end)
}

spec fn listed<V: Copy + Owned>(numbered: SharedMap<Frozen<V>>, first: Int, end: Int) -> [V] {
  decreases end - first
  claim if first <= end and every number in first..end { numbered.at(number) is not none } {
    result.size == end - first and every i, item in result {
      numbered.at(first + i) is some(kept) and identical(kept.value, item)
    }
  }

  if end <= first { return [] }
  last = numbered.at(end - 1) else return []
  listed(numbered, first, end - 1) + [last.value]
}

pub fn SharedQueue.new<V: Copy + Owned>() -> SharedQueue<V> {
  claim result.items().is_empty()

  SharedQueue {}
}

pub fn SharedQueue.size(self) -> Int {
  claim result == @items().size

  @end - @first
}

pub fn SharedQueue.is_empty(self) -> Bool {
  claim result == @items().is_empty()

  @first == @end
}

pub fn SharedQueue.push(edit self, take item: V) {
  claim identical(@items(), (old self).items() + [item])

  @numbered.put(@end, Frozen.of(item))
  @end += 1
}

pub fn SharedQueue.pop(edit self) -> V {
  require not @is_empty()
  claim identical((old self).items(), [result] + @items())

  item = @numbered.get(@first) else panic("each number has its item")
  @numbered.put(@first, none)
  @first += 1
  item.into_owned()
}
