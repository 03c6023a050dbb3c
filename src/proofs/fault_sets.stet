part of fault_sets

// Whether `larger` is `set` with one of the names added after all of its own.
spec fn extends(names: [Text], set: [Text], larger: [Text]) -> Bool {
  larger.size == set.size + 1
    and larger[..set.size] == set
    and names.has(larger[set.size])
    and every each in set { each < larger[set.size] }
}

proof fn each_name_extends_once(names: [Text], set: [Text]) {
  require has_no_repeats(names)
  claim every larger in with_one_more(names, set) { extends(names, set, larger) }
  claim every name in names {
    if every each in set { each < name } { with_one_more(names, set).has(set + [name]) }
  }

  claim has_no_repeats(with_one_more(names, set))

  if names.size > 0 { each_name_extends_once(names[..names.size - 1], set) }
}

proof fn each_set_is_extended_once(names: [Text], sets: [List<Text>]) {
  require has_no_repeats(names), has_no_repeats(sets)
  claim every larger in each_with_one_more(names, sets) {
    any set in sets { extends(names, set, larger) }
  }

  claim every set in sets {
    every name in names {
      if every each in set { each < name } { each_with_one_more(names, sets).has(set + [name]) }
    }
  }

  claim has_no_repeats(each_with_one_more(names, sets))

  if sets.last() is some(last) {
    each_set_is_extended_once(names, sets[..sets.size - 1])
    each_name_extends_once(names, last)
  }
}

// Each set comes from just one smaller set, which is itself without its last name.
pub proof fn each_set_is_made_once(names: [Text], size: Int) {
  require has_no_repeats(names), size >= 0
  claim has_each_once(names, size, all_sets(names, size))

  if size > 0 {
    each_set_is_made_once(names, size - 1)
    smaller = all_sets(names, size - 1)
    each_set_is_extended_once(names, smaller)
    prove every set: List<Text> {
      if is_set_of(names, size, set) { each_with_one_more(names, smaller).has(set) }
    } by {
      prove is_set_of(names, size - 1, set[..size - 1])
      prove set == set[..size - 1] + [set[size - 1]]
    }
  }
}
