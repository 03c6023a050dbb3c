// The sets of faults that a survey tries, or a search for repairs. Each is a sorted list of names.
part proofs/fault_sets

import ./repeats { has_no_repeats }

// Whether `set` has `size` of the names, sorted.
pub spec fn is_set_of(names: [Text], size: Int, set: [Text]) -> Bool {
  set.size == size and (every name in set { names.has(name) }) and every j in 0..set.size {
    every i in 0..j { set[i] < set[j] }
  }
}

// Whether `sets` has each set of `size` names just once, and nothing else.
pub spec fn has_each_once(names: [Text], size: Int, sets: [List<Text>]) -> Bool {
  opaque

  has_no_repeats(sets)
    and (every set in sets { is_set_of(names, size, set) })
    and every set: List<Text> {
      if is_set_of(names, size, set) { sets.has(set) }
    }
}

pub spec fn with_one_more(names: [Text], set: [Text]) -> [List<Text>] {
  last = names.last() else return []
  before = with_one_more(names[..names.size - 1], set)
  if every each in set { each < last } { before + [set + [last]] } else { before }
}

pub spec fn each_with_one_more(names: [Text], sets: [List<Text>]) -> [List<Text>] {
  last = sets.last() else return []
  each_with_one_more(names, sets[..sets.size - 1]) + with_one_more(names, last)
}

pub spec fn all_sets(names: [Text], size: Int) -> [List<Text>] {
  if size <= 0 { [[]] } else { each_with_one_more(names, all_sets(names, size - 1)) }
}

// Returns each set that has one more of the names, after all of its own.
pub fn extensions(names: [Text], set: List<Text>) -> List<List<Text>> {
  claim result == with_one_more(names, set)

  names.filter(name => set.all(each => each < name)).map(name => set + [name])
}

// Returns each set of `size` names. If the names are sorted, so are the sets.
pub fn sets_of(names: [Text], size: Size) -> List<List<Text>> {
  claim result == all_sets(names, size)

  if size == 0 { return [[]] }

  // allow(may-not-terminate): the size is less each time, and no caller starts it above 12.
  smaller = sets_of(names, size - 1)
  var sets = List<List<Text>>()
  for at, set in smaller {
    invariant sets == each_with_one_more(names, smaller[..at])

    sets += extensions(names, set)
  }

  sets
}

// Returns each set within this one, including the empty set and itself.
pub fn subsets(set: [Text]) -> List<List<Text>> {
  claim every smaller in result {
    every name in smaller { set.has(name) }
  }

  var found: List<List<Text>> = [[]]
  for name in set { found += found.map(smaller => smaller + [name]) }
  found
}

// Whether that many names have more than `limit` sets of 1 to `largest`. It stops counting at the
// limit, since the whole number may not fit in an Int.
pub fn has_more_sets(name_count: Size, largest: Size, limit: Size) -> Bool {
  var of_this_size = 1, total = 0
  for size in 1..=largest {
    of_this_size = of_this_size * (name_count - size + 1) / size
    total += of_this_size
    if total > limit { return true }
  }

  false
}
