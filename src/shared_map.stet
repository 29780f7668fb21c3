// A map from numbers, whose copies share all that they have in common. So copying one costs
// nothing, and changing a copy only takes time for the digits of the key.
//
// It's a trie. A fork chooses its branch by a key's last digit, and passes the rest of the key
// down.

const base = 8

pub type SharedMap<V: Copy + Owned> =
  | empty
  | leaf(key: Int, value: V)
  | fork(Frozen<[SharedMap<V>; base]>)

// What claims use in place of `get`, as the prover doesn't look inside code that recurses.
pub spec fn SharedMap.at(self, key: Int) -> V? {
  match self {
    :empty => none
    :leaf(own, value) => if own == key { value } else { none }
    :fork(branches) => branches.value[key.floor_mod(base)].at(key.floor_div(base))
  }
}

pub fn SharedMap.get(self, key: Int) -> V? {
  claim identical(result, @at(key))

  match self {
    :empty => none
    :leaf(own, value) => if own == key { value } else { none }
    :fork(branches) => branches.value[key.floor_mod(base)].get(key.floor_div(base))
  }
}

pub fn SharedMap.put(edit self, key: Int, take value: V) {
  claim identical(@at(key), value)
  claim every other: Int { other == key or identical(@at(other), (old self).at(other)) }

  if self is :leaf(own, kept) and own != key {
    var branches: [SharedMap<V>; base] = [:empty; base]
    branches[own.floor_mod(base)] = :leaf(own.floor_div(base), kept)
    self = :fork(Frozen.of(branches))
  }

  if edit self is :fork(shared) {
    shared.edit_value(branches => branches[key.floor_mod(base)].put(key.floor_div(base), value))
  } else {
    self = :leaf(key, value)
  }
}

pub fn SharedMap.remove(edit self, key: Int) {
  claim @at(key) is none
  claim every other: Int { other == key or identical(@at(other), (old self).at(other)) }

  if edit self is :fork(shared) {
    shared.edit_value(branches => branches[key.floor_mod(base)].remove(key.floor_div(base)))
    if shared.value.all(branch => branch is :empty) { self = :empty }
  } else if self is :leaf(own, _) and own == key {
    self = :empty
  }
}

// Its keys and their values, in no useful order.
pub fn SharedMap.entries(self) -> List<(Int, V)> {
  var entries = List<(Int, V)>()
  match self {
    :empty => {}
    :leaf(key, value) => entries.push((key, value))
    :fork(branches) => for digit, branch in branches.value {
      for (rest, value) in branch.entries() { entries.push((rest * base + digit, value)) }
    }
  }

  entries
}
