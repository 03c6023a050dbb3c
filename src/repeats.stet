// Whether a list has anything in it twice.

pub spec fn has_no_repeats<T: Exact + Equal>(items: [T]) -> Bool {
  every j in 0..items.size {
    every i in 0..j { items[i] != items[j] }
  }
}

// Returns a name that appears more than once, if there is one.
pub fn repeated_name(names: [Text]) -> Text? {
  claim (result is none) == has_no_repeats(names)

  var seen = Set<Text>()
  for at, name in names {
    invariant every each: Text { seen.has(each) == names[..at].has(each) }

    if not seen.add(name) { return name }
  }

  none
}
