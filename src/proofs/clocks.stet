part of clocks

proof fn a_rank_is_a_count(counts: [Count], rank: Int, limit: Int) {
  require rank >= 0
  claim (rank < counts.size and counts.sorted()[rank] <= limit)
    == (counts.count(each => each <= limit) > rank)

  sorted = counts.sorted()
  if rank < counts.size {
    if sorted[rank] <= limit {
      prove sorted[..rank + 1].count(each => each <= limit) == rank + 1
    } else {
      count_join(sorted[..rank], sorted[rank..], each => each <= limit)
    }
  }
}

// Whatever is lost by some mark is lost by then with more out, or with earlier clocks.
proof fn older_outages_lose_no_less(
  item: Item,
  mark: Mark,
  older: Clocks,
  more: SpecSet<Text>,
  newer: Clocks,
  fewer: SpecSet<Text>,
) {
  require every input in item.inputs {
    if fewer.has(input) and is_by(newer.start(input), mark) {
      more.has(input) and is_by(older.start(input), mark)
    }
  }

  claim if newer.is_lost_by(item, fewer, mark) { older.is_lost_by(item, more, mark) }
}

pub proof fn same_clocks_lose_alike(
  item: Item,
  one: Clocks,
  out: SpecSet<Text>,
  other: Clocks,
  same_out: SpecSet<Text>,
) {
  require one.start_as(other), out == same_out
  claim one.lost_at(item, out) == other.lost_at(item, same_out)

  lost = item.inputs.filter(input => out.has(input))
  prove lost == item.inputs.filter(input => same_out.has(input))
  prove lost.map(input => one.start(input)) == lost.map(input => other.start(input))
}

// With more out, or with earlier clocks, no clock is passed on later.
pub proof fn older_outages_pass_on_older_clocks(
  items: [Item],
  older: Clocks,
  more: SpecSet<Text>,
  newer: Clocks,
  fewer: SpecSet<Text>,
) {
  require can_all_work(items), more.has_all(fewer), older.are_no_later_than(newer)
  claim older.passed_on(items, more).are_no_later_than(newer.passed_on(items, fewer))

  if items.last() is some(last) {
    earlier = items[..items.size - 1]
    older_outages_pass_on_older_clocks(earlier, older, more, newer, fewer)
    (one, other) = (older.passed_on(earlier, more), newer.passed_on(earlier, fewer))
    if other.lost_at(last, fewer) is some(began) {
      older_outages_lose_no_less(last, minutes_of(began), one, more, other, fewer)
      older_outages_lose_no_less(last, flights_of(began), one, more, other, fewer)
    }
  }
}

pub spec fn minutes_of(reading: Reading) -> Mark {
  Mark { is_flights: false, count: reading.hours.minutes }
}

pub spec fn flights_of(reading: Reading) -> Mark {
  Mark { is_flights: true, count: reading.flights }
}

pub proof fn same_outages_pass_on_the_same(
  items: [Item],
  one: Clocks,
  out: SpecSet<Text>,
  other: Clocks,
  same_out: SpecSet<Text>,
) {
  require can_all_work(items), out == same_out, one.start_as(other)
  claim one.passed_on(items, out).start_as(other.passed_on(items, same_out))

  older_outages_pass_on_older_clocks(items, one, out, other, same_out)
  older_outages_pass_on_older_clocks(items, other, same_out, one, out)
}

// One pass is enough, since no item changes the clock of an earlier one or of its inputs.
proof fn one_pass_times_all_from_causes(items: [Item], clocks: Clocks, out: SpecSet<Text>) {
  require can_all_work(items), is_in_order(items)
  claim clocks.passed_on(items, out).are_timed_from_causes(items, out)

  if items.last() is some(last) {
    earlier = items[..items.size - 1]
    one_pass_times_all_from_causes(earlier, clocks, out)
  }
}

proof fn a_second_pass_changes_nothing(items: [Item], clocks: Clocks, out: SpecSet<Text>) {
  require can_all_work(items), clocks.are_timed_from_causes(items, out)
  claim clocks.passed_on(items, out).start_as(clocks)

  if items.last() is some(last) {
    earlier = items[..items.size - 1]
    a_second_pass_changes_nothing(earlier, clocks, out)
    before = clocks.passed_on(earlier, out)
    if before.lost_at(last, out) is some(began) {
      older_outages_lose_no_less(last, minutes_of(began), clocks, out, before, out)
      older_outages_lose_no_less(last, flights_of(began), clocks, out, before, out)
    }
  }
}

// Whether the last event is a swap that moves a failed part.
spec fn moves_a_fault(events: [Event]) -> Bool {
  last = events.last() else return false
  any position: Text {
    faults_after(events[..events.size - 1]).has(position) and moved_by(last, position) != position
  }
}

// Whether this name keeps its clock from the last event until `now`.
pub spec fn keeps_clock(items: [Item], events: [Event], now: Reading, name: Text) -> Bool {
  last = events.last() else return false
  now == reading_of(last) or out_after(items, events).has(name) or held_after(events, now).has(name)
}

// What the last event, and the run since then, do to each clock.
pub proof fn the_last_step(items: [Item], events: [Event], now: Reading) {
  require events.size > 0

  spec last = events[events.size - 1]
  spec earlier = events[..events.size - 1]
  spec then = reading_of(last)
  claim every name: Text {
    clock_start(items, events, now, name)
      == if keeps_clock(items, events, now, name) {
        clock_start(items, events, then, name)
      } else {
        now
      }
  }

  claim every name: Text {
    clock_start(items, events, then, name).is_no_later_than(clock_start(items, earlier, then, name))
  }

  claim every name: Text {
    if faults_after(earlier).has(name) {
      clock_start(items, events, then, moved_by(last, name))
        .is_no_later_than(clock_start(items, earlier, then, name))
    }
  }
}

pub proof fn no_clock_starts_after_now(items: [Item], events: [Event], now: Reading) {
  require is_possible(items, events, now)
  claim every name: Text { clock_start(items, events, now, name).is_no_later_than(now) }

  if events.last() is some(last) {
    no_clock_starts_after_now(items, events[..events.size - 1], reading_of(last))
  }
}

proof fn fewer_outages_are_timed_too(
  items: [Item],
  clocks: Clocks,
  more: SpecSet<Text>,
  same: Clocks,
  fewer: SpecSet<Text>,
) {
  require clocks.are_timed_from_causes(items, more), more.has_all(fewer), same.start_as(clocks)
  claim same.are_timed_from_causes(items, fewer)
}

// After a run, everything is timed from its causes, whichever of them go out next, so long as none
// of those has kept a clock while it was working.
proof fn a_run_leaves_all_timed(
  items: [Item],
  faults: SpecSet<Text>,
  before: Clocks,
  after: Clocks,
  next: SpecSet<Text>,
) {
  spec out = engine.out_with(items, faults)

  require are_well_formed(items), before.are_timed_from_causes(items, out)
  require every name: Text { after.start(name).is_no_later_than(after.now) }
  require every name: Text {
    if out.has(name) {
      after.start(name) == before.start(name)
    } else {
      not next.has(name) or after.start(name) == after.now
    }
  }

  claim after.are_timed_from_causes(items, next)

  what_lacks_inputs_is_out(items, faults)
}

// Nothing that's out has a later clock than it gets from what puts it out. While no position is
// held, that would be so whatever else went out.
pub proof fn all_are_timed_from_causes(
  items: [Item],
  events: [Event],
  now: Reading,
  out: SpecSet<Text>,
) {
  require are_well_formed(items), is_possible(items, events, now)
  require out_after(items, events).has_all(out) or nothing_is_held(events, now)
  claim clocks_after(items, events, now).are_timed_from_causes(items, out)

  after = clocks_after(items, events, now)
  if events.last() is some(last) {
    earlier = events[..events.size - 1]
    swapped = clocks_after(items, earlier, reading_of(last)).swapped(faults_after(earlier), last)
    all_out = out_after(items, events)
    passed = swapped.passed_on(items, all_out)
    one_pass_times_all_from_causes(items, swapped, all_out)
    if now != reading_of(last) {
      no_clock_starts_after_now(items, events, now)
      prove every name: Text { after.start(name) == clock_start(items, events, now, name) }
      a_run_leaves_all_timed(items, faults_after(events), passed, after, out)
    } else if all_out.has_all(out) {
      fewer_outages_are_timed_too(items, passed, all_out, after, out)
    } else {
      all_are_timed_from_causes(items, earlier, now, all_out)
      an_event_that_moves_no_fault(items, events)
      all_are_timed_from_causes(items, earlier, now, out)
    }
  }
}

proof fn an_event_that_moves_no_fault(items: [Item], events: [Event]) {
  require can_all_work(items), events.size > 0, not moves_a_fault(events)

  spec last = events[events.size - 1]
  spec earlier = events[..events.size - 1]
  spec before = clocks_after(items, earlier, reading_of(last))

  require before.are_timed_from_causes(items, out_after(items, events))

  claim clocks_after(items, events, reading_of(last)).start_as(before)

  swapped = before.swapped(faults_after(earlier), last)
  a_second_pass_changes_nothing(items, swapped, out_after(items, events))
}

// An event changes no clock if no position is held after it, or if it moves no fault and adds none.
pub proof fn most_events_move_no_clock(items: [Item], events: [Event], now: Reading) {
  require are_well_formed(items), is_possible(items, events, now), events.size > 0

  spec earlier = events[..events.size - 1]
  spec then = reading_of(events[events.size - 1])

  require nothing_is_held(events, then)
    or (not moves_a_fault(events) and faults_after(earlier).has_all(faults_after(events)))

  claim every name: Text {
    clock_start(items, events, then, name) == clock_start(items, earlier, then, name)
  }

  if not nothing_is_held(events, then) {
    more_faults_put_more_out(items, faults_after(events), faults_after(earlier))
  }

  all_are_timed_from_causes(items, earlier, then, out_after(items, events))
  an_event_that_moves_no_fault(items, events)
}

// Whether `worse` has each fault and held position that `better` has, and no later clock.
spec fn is_at_least_as_faulty(
  items: [Item],
  worse: [Event],
  better: [Event],
  now: Reading,
) -> Bool {
  faults_after(worse).has_all(faults_after(better))
    and held_after(worse, now).has_all(held_after(better, now))
    and every name: Text {
      clock_start(items, worse, now, name).is_no_later_than(clock_start(items, better, now, name))
    }
}

// If two histories end in the same event, and one was at least as faulty before it, it still is.
pub proof fn a_worse_history_stays_worse(
  items: [Item],
  worse: [Event],
  better: [Event],
  now: Reading,
) {
  require can_all_work(items), worse.size > 0, better.size > 0
  require worse[worse.size - 1] == better[better.size - 1], is_possible(items, worse, now)

  spec then = reading_of(worse[worse.size - 1])

  require is_at_least_as_faulty(items, worse[..worse.size - 1], better[..better.size - 1], then)

  claim is_at_least_as_faulty(items, worse, better, now)

  last = worse[worse.size - 1]
  (earlier, other) = (worse[..worse.size - 1], better[..better.size - 1])
  prove held_after(worse, now).has_all(held_after(better, now))
  more_faults_put_more_out(items, faults_after(better), faults_after(worse))
  (older, newer) = (clocks_after(items, earlier, then), clocks_after(items, other, then))
  prove every name: Text {
    older.start(name) == clock_start(items, earlier, then, name)
      and newer.start(name) == clock_start(items, other, then, name)
  }

  older_outages_pass_on_older_clocks(
    items,
    older.swapped(faults_after(earlier), last),
    out_after(items, worse),
    newer.swapped(faults_after(other), last),
    out_after(items, better),
  )
  prove every name: Text {
    clock_start(items, worse, then, name).is_no_later_than(clock_start(items, better, then, name))
  }

  no_clock_starts_after_now(items, worse, now)
  the_last_step(items, worse, now)
  the_last_step(items, better, now)
}

// Running on from one reading to a later one, with no event between them.
pub proof fn running_on(items: [Item], events: [Event], then: Reading, now: Reading) {
  require can_all_work(items), is_possible(items, events, then), then.is_no_later_than(now)
  claim is_possible(items, events, now)
  claim every name: Text {
    held_after(events, now).has(name)
      == (held_after(events, then).has(name) and now.flights == then.flights)
  }

  claim every name: Text {
    is_kept = now == then or out_after(items, events).has(name) or held_after(events, now).has(name)
    clock_start(items, events, now, name)
      == if is_kept { clock_start(items, events, then, name) } else { now }
  }

  if events.size > 0 {
    the_last_step(items, events, then)
    the_last_step(items, events, now)
  } else {
    engine.nothing_is_out_without_faults(items)
  }
}
