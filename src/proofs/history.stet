part of history

proof fn a_run_is_followed(items: [Item], events: [Event], before: History, after: History) {
  require are_well_formed(items),
    before.follows(items, events),
    before.now.is_no_later_than(after.now)
  require identical(after.failed, before.failed)
  require every name: Text {
    after.held.has(name) == (before.held.has(name) and after.now.flights == before.now.flights)
  }

  require every name: Text {
    keeps_clock = out_with(items, members(after.failed)).has(name)
      or after.held.has(name)
      or after.now == before.now
    after.last_worked(name) == if keeps_clock { before.last_worked(name) } else { after.now }
  }

  claim after.follows(items, events)

  same_faults_put_same_out(items, members(after.failed), faults_after(events))
  clocks.running_on(items, events, before.now, after.now)
}

// This is why clocks needn't be passed on while no position is held.
proof fn an_event_is_followed(
  items: [Item],
  events: [Event],
  before: History,
  moved: Clocks,
  after: History,
) {
  require are_well_formed(items), events.size > 0

  spec event = events[events.size - 1]
  spec earlier = events[..events.size - 1]

  require before.follows(items, earlier), before.now == reading_of(event), after.now == before.now
  require is_possible(items, events, after.now), members(after.failed) == faults_after(events)
  require every position: Text {
    after.held.has(position)
      == (before.held.has(position)
        or (before.failed.has(position) and moved_by(event, position) != position))
  }

  require moved.start_as(before.all_clocks().swapped(members(before.failed), event))
  require after.all_clocks().start_as(
    if after.held.is_empty() {
      moved
    } else {
      moved.passed_on(items, out_with(items, members(after.failed)))
    }
  )

  claim after.follows(items, events)

  prove every name: Text {
    after.held.has(name) == held_after(events, after.now).has(name)
  }

  if after.held.is_empty() {
    prove nothing_is_held(events, after.now)
    clocks.most_events_move_no_clock(items, events, after.now)
    prove moved.start_as(before.all_clocks())
  } else {
    ran = clocks_after(items, earlier, after.now)
    prove every name: Text {
      ran.start(name) == clock_start(items, earlier, after.now, name)
    }

    swapped = ran.swapped(faults_after(earlier), event)
    clocks.same_outages_pass_on_the_same(
      items,
      moved,
      out_with(items, members(after.failed)),
      swapped,
      out_after(items, events),
    )
  }
}

proof fn a_history_is_timed_from_causes(items: [Item], events: [Event], history: History) {
  require are_well_formed(items), history.follows(items, events)
  claim history.is_timed_from_causes(items)

  out = out_with(items, members(history.failed))
  right = clocks_after(items, events, history.now)
  same_faults_put_same_out(items, members(history.failed), faults_after(events))
  clocks.all_are_timed_from_causes(items, events, history.now, out)
  prove every name: Text {
    right.start(name) == clock_start(items, events, history.now, name)
  }

  prove every item in items {
    every reading: Reading {
      lost = item.inputs.count(
        input => out.has(input) and history.last_worked(input).is_no_later_than(reading)
      )
      if item.inputs.size - lost < item.at_least {
        history.last_worked(item.name).is_no_later_than(reading)
      }
    }
  } by {
    lost = item.inputs.count(
      input => out.has(input) and history.last_worked(input).is_no_later_than(reading)
    )
    if item.inputs.size - lost < item.at_least {
      prove right.is_lost_by(item, out, clocks.minutes_of(reading))
      prove right.is_lost_by(item, out, clocks.flights_of(reading))
    }
  }
}

// What follows from `clock_start`, which is where `History.of` is proved to start each clock.

// Whether the engine ran with this item working, between the first `count` events and the next
// reading.
spec fn ran_with(items: [Item], events: [Event], now: Reading, name: Text, count: Int) -> Bool {
  require 1 <= count <= events.size

  next = if count == events.size { now } else { reading_of(events[count]) }
  next != reading_of(events[count - 1]) and not out_after(items, events[..count]).has(name)
}

// Whether a swap has moved a failed part since the count of flights last went up, as of this event.
spec fn follows_a_swap(events: [Event], at: Int) -> Bool {
  require 0 <= at < events.size

  not nothing_is_held(events[..at + 1], reading_of(events[at]))
}

// If an item worked up to some event, and the engine hasn't run with it working since, then its
// clock starts at that event's reading. It can only be earlier, and only if a fault was swapped
// since the last flight before that event.
pub proof fn a_clock_starts_where_the_outage_began(
  items: [Item],
  events: [Event],
  now: Reading,
  name: Text,
  at: Int,
) {
  require are_well_formed(items), is_possible(items, events, now), 0 <= at < events.size
  require at == 0 or ran_with(items, events, now, name, at)
  require every count in at + 1..=events.size { not ran_with(items, events, now, name, count) }
  claim clock_start(items, events, now, name).is_no_later_than(reading_of(events[at]))
  claim if every later in at..events.size { not follows_a_swap(events, later) } {
    clock_start(items, events, now, name) == reading_of(events[at])
  }

  last = events.size - 1
  (earlier, then) = (events[..last], reading_of(events[last]))
  prove not ran_with(items, events, now, name, events.size)
  clocks.the_last_step(items, events, now)
  if at < last {
    a_clock_starts_where_the_outage_began(items, earlier, then, name, at)
  } else {
    clocks.no_clock_starts_after_now(items, earlier, then)
    if at > 0 { clocks.the_last_step(items, earlier, then) }
  }

  if not follows_a_swap(events, last) { clocks.most_events_move_no_clock(items, events, now) }
}

// Once an item is out, no number of further faults restarts its clock. They don't move it at all,
// unless one comes between a swap and the next flight.
pub proof fn later_faults_never_restart_a_clock(
  items: [Item],
  events: [Event],
  now: Reading,
  name: Text,
  count: Int,
  then: Reading,
) {
  require are_well_formed(items), is_possible(items, events, now), 1 <= count <= events.size
  require out_after(items, events[..count]).has(name)
  require every at in count..events.size { events[at].event is :fault }
  claim out_after(items, events).has(name)
  claim clock_start(items, events, now, name)
    .is_no_later_than(clock_start(items, events[..count], then, name))
  claim if every at in count..events.size { not follows_a_swap(events, at) } {
    clock_start(items, events, now, name) == clock_start(items, events[..count], then, name)
  }

  last = events.size - 1
  clocks.the_last_step(items, events, now)
  if count <= last {
    later_faults_never_restart_a_clock(
      items,
      events[..last],
      reading_of(events[last]),
      name,
      count,
      then,
    )
    more_faults_put_more_out(items, faults_after(events[..last]), faults_after(events))

    if not follows_a_swap(events, last) { clocks.most_events_move_no_clock(items, events, now) }
  } else {
    clocks.the_last_step(items, events, then)
  }
}

// A fault that hasn't been repaired is never forgotten, and all the time since its report counts,
// wherever it has been moved.
pub proof fn an_open_fault_is_timed_from_its_report(
  items: [Item],
  events: [Event],
  now: Reading,
  at: Int,
) {
  require is_possible(items, events, now), 0 <= at < events.size
  claim if open_fault(events, at) is some(position) {
    faults_after(events).has(position)
      and clock_start(items, events, now, position).is_no_later_than(reading_of(events[at]))
  }

  last = events.size - 1
  clocks.the_last_step(items, events, now)
  if at < last {
    an_open_fault_is_timed_from_its_report(items, events[..last], reading_of(events[last]), at)
  } else {
    clocks.no_clock_starts_after_now(items, events[..last], reading_of(events[last]))
  }
}

proof fn earlier_part_is_possible(items: [Item], events: [Event], now: Reading, at: Int) {
  require 0 <= at < events.size
  claim if is_possible(items, events, now) {
    is_possible(items, events[..at + 1], reading_of(events[at]))
  }

  if at < events.size - 1 {
    earlier_part_is_possible(
      items,
      events[..events.size - 1],
      reading_of(events[events.size - 1]),
      at,
    )
  }
}

// With one more fault anywhere in a history, no fault goes away and no clock starts later.
pub proof fn one_more_fault_delays_no_clock(items: [Item], events: [Event], now: Reading, at: Int) {
  require are_well_formed(items), is_possible(items, events, now)
  require 0 <= at < events.size, events[at].event is :fault
  claim faults_after(events).has_all(faults_after(events.without(at)))
  claim held_after(events, now).has_all(held_after(events.without(at), now))
  claim every name: Text {
    clock_start(items, events, now, name)
      .is_no_later_than(clock_start(items, events.without(at), now, name))
  }

  last = events.size - 1
  (earlier, then) = (events[..last], reading_of(events[last]))
  if at < last {
    one_more_fault_delays_no_clock(items, earlier, then, at)
    clocks.a_worse_history_stays_worse(items, events, events.without(at), now)
  } else {
    clocks.the_last_step(items, events, now)
    clocks.no_clock_starts_after_now(items, events, now)
    clocks.running_on(items, earlier, then, now)
    more_faults_put_more_out(items, faults_after(earlier), faults_after(events))
  }
}

// The events after the first `count` are repairs at the present reading.
pub proof fn repairs_made_now_move_no_clock(
  items: [Item],
  events: [Event],
  now: Reading,
  count: Int,
) {
  require are_well_formed(items), is_possible(items, events, now), 0 <= count <= events.size
  require every event in events[count..] { event.event is :repair and reading_of(event) == now }
  claim every name: Text {
    clock_start(items, events, now, name) == clock_start(items, events[..count], now, name)
  }

  claim every name: Text {
    faults_after(events).has(name)
      == (faults_after(events[..count]).has(name)
        and every event in events[count..] { event.component != name })
  }

  if count < events.size {
    repairs_made_now_move_no_clock(items, events[..events.size - 1], now, count)
    clocks.most_events_move_no_clock(items, events, now)
  }
}

// A swap takes each fault to the other position, on a clock that started no later than it had.
pub proof fn a_swap_never_restarts_a_clock(
  items: [Item],
  events: [Event],
  now: Reading,
  position: Text,
) {
  require is_possible(items, events, now), events.size > 0, events[events.size - 1].event is :swap

  spec event = events[events.size - 1]
  spec earlier = events[..events.size - 1]
  claim faults_after(events).has(moved_by(event, position)) == faults_after(earlier).has(position)
  claim if faults_after(earlier).has(position) {
    clock_start(items, events, now, moved_by(event, position))
      .is_no_later_than(clock_start(items, earlier, reading_of(event), position))
  }

  clocks.the_last_step(items, events, now)
}

// Such a swap, anywhere in a history, can be left out without changing a fault or a clock.
pub proof fn swapping_sound_parts_moves_nothing(
  items: [Item],
  events: [Event],
  now: Reading,
  at: Int,
) {
  require are_well_formed(items), is_possible(items, events, now), swaps_sound_parts(events, at)
  claim is_possible(items, events.without(at), now)
  claim faults_after(events) == faults_after(events.without(at))
  claim every name: Text {
    clock_start(items, events, now, name) == clock_start(items, events.without(at), now, name)
  }

  claim held_after(events, now) == held_after(events.without(at), now)

  last = events.size - 1
  (earlier, then) = (events[..last], reading_of(events[last]))
  if at < last {
    swapping_sound_parts_moves_nothing(items, earlier, then, at)
    clocks.a_worse_history_stays_worse(items, events, events.without(at), now)
    clocks.a_worse_history_stays_worse(items, events.without(at), events, now)
  } else {
    clocks.most_events_move_no_clock(items, events, now)
    clocks.the_last_step(items, events, now)
    clocks.running_on(items, earlier, then, now)
    same_faults_put_same_out(items, faults_after(events), faults_after(earlier))
    prove every name: Text {
      held_after(events, now).has(name) == held_after(earlier, now).has(name)
    }
  }
}

// The position that a swap takes a failed part from keeps its clock until the count of flights goes
// up, whatever happens to it meanwhile, and after that for as long as it stays out.
pub proof fn a_position_keeps_its_clock_after_a_swap(
  items: [Item],
  events: [Event],
  now: Reading,
  position: Text,
  at: Int,
) {
  require is_possible(items, events, now), 0 <= at < events.size
  require faults_after(events[..at]).has(position), moved_by(events[at], position) != position
  require every count in at + 1..=events.size {
    next = if count == events.size { now } else { reading_of(events[count]) }
    next.flights == events[at].flights or not ran_with(items, events, now, position, count)
  }

  claim clock_start(items, events, now, position)
    .is_no_later_than(clock_start(items, events[..at], reading_of(events[at]), position))
  claim events[at].flights <= now.flights
  claim if now.flights == events[at].flights { held_after(events, now).has(position) }

  last = events.size - 1
  clocks.the_last_step(items, events, now)
  if at < last {
    a_position_keeps_its_clock_after_a_swap(
      items,
      events[..last],
      reading_of(events[last]),
      position,
      at,
    )
  }
}

// Where a clock would start if none were passed on or held. Looking back from `now`, that's the end
// of the first stretch between two readings in which the engine ran with the item working. If a
// fault was swapped in since then, and its clock had started earlier, it's that one.
spec fn own_clock_start(items: [Item], events: [Event], now: Reading, name: Text) -> Reading {
  last = events.last() else return now
  if now != reading_of(last) and not out_after(items, events).has(name) { return now }
  earlier = events[..events.size - 1]
  own = own_clock_start(items, earlier, reading_of(last), name)
  source = moved_by(last, name)
  if source == name or not faults_after(earlier).has(source) { return own }
  clocks.first_of(own, own_clock_start(items, earlier, reading_of(last), source))
}

// Passing clocks on and holding them never make one start later, and change none if there's no
// swap.
pub proof fn no_clock_starts_after_its_own(items: [Item], events: [Event], now: Reading) {
  require are_well_formed(items), is_possible(items, events, now)
  claim every name: Text {
    clock_start(items, events, now, name)
      .is_no_later_than(own_clock_start(items, events, now, name))
  }

  claim if every event in events { event.event is not :swap } {
    nothing_is_held(events, now) and every name: Text {
      clock_start(items, events, now, name) == own_clock_start(items, events, now, name)
    }
  }

  if events.last() is some(last) {
    no_clock_starts_after_its_own(items, events[..events.size - 1], reading_of(last))
    clocks.the_last_step(items, events, now)
    clocks.no_clock_starts_after_now(items, events, now)
    if every event in events { event.event is not :swap } {
      clocks.most_events_move_no_clock(items, events, now)
    }
  }
}
