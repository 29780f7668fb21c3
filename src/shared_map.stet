// A map from numbers, whose copies share all that they have in common. So copying one costs
// nothing, and changing a copy only takes time for the digits of the key.
//
// It's a trie. A leaf has a run of keys that differ only in their last digit, which keeps neighbors
// close in memory. A fork chooses its branch by the digit before that, and passes the others down.

const base = 16

pub type SharedMap<V: Copy + Owned> =
  | empty
  | leaf(run: Int, values: Frozen<[V?; base]>)
  | fork(Frozen<[SharedMap<V>; base]>)

fn last_digit(key: Int) -> Int { key.floor_mod(base) }
fn run_of(key: Int) -> Int { key.floor_div(base) }
fn branch_of(key: Int) -> Int { last_digit(run_of(key)) }
fn passed_down(key: Int) -> Int { run_of(run_of(key)) * base + last_digit(key) }

// What claims use in place of `get`, as the prover doesn't look inside code that recurses.
pub spec fn SharedMap.at(self, key: Int) -> V? {
  match self {
    :empty => none
    :leaf(run, values) => if run == run_of(key) { values.value[last_digit(key)] } else { none }
    :fork(branches) => branches.value[branch_of(key)].at(passed_down(key))
  }
}

pub fn SharedMap.get(self, key: Int) -> V? {
  claim identical(result, @at(key))

  match self {
    :empty => none
    :leaf(run, values) => if run == run_of(key) { values.value[last_digit(key)] } else { none }
    :fork(branches) => branches.value[branch_of(key)].get(passed_down(key))
  }
}

// A value of none removes the key.
pub fn SharedMap.put(edit self, key: Int, take value: V?) {
  claim identical(@at(key), value)
  claim every other: Int { other == key or identical(@at(other), (old self).at(other)) }

  if self is :empty { self = :leaf(run_of(key), Frozen.of([none; base])) }
  if self is :leaf(run, values) and run != run_of(key) {
    var branches: [SharedMap<V>; base] = [:empty; base]
    branches[last_digit(run)] = :leaf(run_of(run), values)
    self = :fork(Frozen.of(branches))
  }

  is_removal = value is none
  match edit self {
    :empty => {}
    :leaf(_, shared) => shared.edit_value(values => { values[last_digit(key)] = value })
    :fork(shared) =>
      shared.edit_value(branches => branches[branch_of(key)].put(passed_down(key), value))
  }

  if is_removal and @is_vacant() { self = :empty }
}

fn SharedMap.is_vacant(self) -> Bool {
  claim every key: Int {
    if result { @at(key) is none }
  }

  match self {
    :empty => true
    :leaf(_, values) => values.value.all(value => value is none)
    :fork(branches) => branches.value.all(branch => branch is :empty)
  }
}

// Its keys and their values, in no useful order.
pub fn SharedMap.entries(self) -> List<(Int, V)> {
  var entries = List<(Int, V)>()
  match self {
    :empty => {}
    :leaf(run, values) => for digit, slot in values.value {
      if slot is some(value) { entries.push((run * base + digit, value)) }
    }
    :fork(branches) => for digit, branch in branches.value {
      for (key, value) in branch.entries() {
        entries.push(((run_of(key) * base + digit) * base + last_digit(key), value))
      }
    }
  }

  entries
}
