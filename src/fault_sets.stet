// The sets of faults that a survey tries. Each is a sorted list of names.

// Returns each set that has one more of the names, after all of its own.
pub fn extensions(names: [Text], set: List<Text>) -> List<List<Text>> {
  names.filter(name => set.all(each => each < name)).map(name => set + [name])
}

// Returns each set of `size` names. If the names are sorted, so are the sets.
pub fn sets_of(names: [Text], size: Size) -> List<List<Text>> {
  if size == 0 { return [[]] }
  sets_of(names, size - 1).flat_map(set => extensions(names, set))
}

// Returns each set within this one, including the empty set and itself.
pub fn subsets(set: [Text]) -> List<List<Text>> {
  var found: List<List<Text>> = [[]]
  for name in set { found += found.map(smaller => smaller + [name]) }
  found
}

// Whether that many names have more than `limit` sets of 1 to `largest`. It stops counting at the
// limit, since the whole number may not fit in an Int.
pub fn has_more_sets(name_count: Size, largest: Size, limit: Size) -> Bool {
  var of_this_size = 1, total = 0
  for size in 1..=largest {
    of_this_size = of_this_size * (name_count - size + 1) / size
    total += of_this_size
    if total > limit { return true }
  }

  false
}
