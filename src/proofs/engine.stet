part of engine

// Whatever is out with some faults is out with more of them.
pub proof fn more_faults_put_more_out(items: [Item], fewer: SpecSet<Text>, more: SpecSet<Text>) {
  require more.has_all(fewer)
  claim out_with(items, more).has_all(out_with(items, fewer))

  if items.last() is some(last) {
    earlier = items[..items.size - 1]
    more_faults_put_more_out(earlier, fewer, more)
  }
}

pub proof fn same_faults_put_same_out(items: [Item], one: SpecSet<Text>, other: SpecSet<Text>) {
  require one == other
  claim out_with(items, one) == out_with(items, other)

  // `other` has all of `one`.
  more_faults_put_more_out(items, one, other)

  // And `one` has all of `other`.
  more_faults_put_more_out(items, other, one)
}

pub proof fn nothing_is_out_without_faults(items: [Item]) {
  require can_all_work(items)
  claim out_with(items, SpecSet<Text>()).is_empty()
}

pub proof fn same_faults_are_as_many(failed: Set<Text>, faults: SpecSet<Text>) {
  require members(failed) == faults
  claim failed.size == faults.size()
}

// What's said of `Engine.out`, for any set of faults.
pub proof fn what_lacks_inputs_is_out(items: [Item], failed: SpecSet<Text>) {
  require is_in_order(items)

  spec out = out_with(items, failed)
  claim every item in items {
    if item.inputs.count(input => out.has(input)) > item.inputs.size - item.at_least {
      out.has(item.name)
    }
  }

  if items.last() is some(last) {
    earlier = items[..items.size - 1]
    what_lacks_inputs_is_out(earlier, failed)
  }
}
