part of clocks

// The rules that clocks must keep, in terms of `clock_start`, which is where `History.of` is proved
// to start each one.

// If an item worked up to some event, and the engine hasn't run with it working since, then its
// clock starts at that event's reading. It can only be earlier, and only if a fault was swapped
// during the outage, or before it with no flight between.
pub proof fn a_clock_starts_where_the_outage_began(
  items: [Item],
  events: [Event],
  now: Reading,
  name: Text,
  at: Int,
) {
  require are_well_formed(items), is_possible(items, events, now), 0 <= at < events.size
  require at == 0 or ran_with(items, events, now, name, at)
  require every count in at + 1..=events.size { not ran_with(items, events, now, name, count) }
  claim clock_start(items, events, now, name).is_no_later_than(reading_of(events[at]))
  claim if every later in at..events.size { not follows_a_swap(events, later) } {
    clock_start(items, events, now, name) == reading_of(events[at])
  }

  last = events.size - 1
  (earlier, then) = (events[..last], reading_of(events[last]))
  prove not ran_with(items, events, now, name, events.size)
  the_last_step(items, events, now)
  if at < last {
    a_clock_starts_where_the_outage_began(items, earlier, then, name, at)
  } else {
    no_clock_starts_after_now(items, earlier, then)
    if at > 0 { the_last_step(items, earlier, then) }
  }

  if not follows_a_swap(events, last) { most_events_move_no_clock(items, events, now) }
}

// Once an item is out, no number of further faults restarts its clock. They don't move it at all,
// unless one comes between a swap and the next flight.
pub proof fn later_faults_never_restart_a_clock(
  items: [Item],
  events: [Event],
  now: Reading,
  name: Text,
  count: Int,
  then: Reading,
) {
  require are_well_formed(items), is_possible(items, events, now), 1 <= count <= events.size
  require out_after(items, events[..count]).has(name)
  require every at in count..events.size { events[at].event is :fault }
  claim out_after(items, events).has(name)
  claim clock_start(items, events, now, name)
    .is_no_later_than(clock_start(items, events[..count], then, name))
  claim if every at in count..events.size { not follows_a_swap(events, at) } {
    clock_start(items, events, now, name) == clock_start(items, events[..count], then, name)
  }

  last = events.size - 1
  the_last_step(items, events, now)
  if count <= last {
    later_faults_never_restart_a_clock(
      items,
      events[..last],
      reading_of(events[last]),
      name,
      count,
      then,
    )
    more_faults_put_more_out(items, faults_after(events[..last]), faults_after(events))

    if not follows_a_swap(events, last) { most_events_move_no_clock(items, events, now) }
  } else {
    the_last_step(items, events, then)
  }
}

// A fault that hasn't been repaired is never forgotten, and all the time since its report counts,
// wherever it has been moved.
pub proof fn an_open_fault_is_timed_from_its_report(
  items: [Item],
  events: [Event],
  now: Reading,
  at: Int,
) {
  require is_possible(items, events, now), 0 <= at < events.size
  claim if open_fault(events, at) is some(position) {
    faults_after(events).has(position)
      and clock_start(items, events, now, position).is_no_later_than(reading_of(events[at]))
  }

  last = events.size - 1
  the_last_step(items, events, now)
  if at < last {
    an_open_fault_is_timed_from_its_report(items, events[..last], reading_of(events[last]), at)
  } else {
    no_clock_starts_after_now(items, events[..last], reading_of(events[last]))
  }
}

// With one more fault anywhere in a history, no fault goes away and no clock starts later.
pub proof fn one_more_fault_delays_no_clock(items: [Item], events: [Event], now: Reading, at: Int) {
  require are_well_formed(items), is_possible(items, events, now)
  require 0 <= at < events.size, events[at].event is :fault
  claim faults_after(events).has_all(faults_after(events.without(at)))
  claim held_after(events, now).has_all(held_after(events.without(at), now))
  claim every name: Text {
    clock_start(items, events, now, name)
      .is_no_later_than(clock_start(items, events.without(at), now, name))
  }

  last = events.size - 1
  (earlier, then) = (events[..last], reading_of(events[last]))
  if at < last {
    one_more_fault_delays_no_clock(items, earlier, then, at)
    a_worse_history_stays_worse(items, events, events.without(at), now)
  } else {
    the_last_step(items, events, now)
    no_clock_starts_after_now(items, events, now)
    running_on(items, earlier, then, now)
    more_faults_put_more_out(items, faults_after(earlier), faults_after(events))
  }
}

// The events after the first `count` are repairs at the present reading.
pub proof fn repairs_made_now_move_no_clock(
  items: [Item],
  events: [Event],
  now: Reading,
  count: Int,
) {
  require are_well_formed(items), is_possible(items, events, now), 0 <= count <= events.size
  require every event in events[count..] { event.event is :repair and reading_of(event) == now }
  claim every name: Text {
    clock_start(items, events, now, name) == clock_start(items, events[..count], now, name)
  }

  claim every name: Text {
    faults_after(events).has(name)
      == (faults_after(events[..count]).has(name)
        and every event in events[count..] { event.component != name })
  }

  if count < events.size {
    repairs_made_now_move_no_clock(items, events[..events.size - 1], now, count)
    most_events_move_no_clock(items, events, now)
  }
}

// A swap takes each fault to the other position, on a clock that started no later than it had.
pub proof fn a_swap_never_restarts_a_clock(
  items: [Item],
  events: [Event],
  now: Reading,
  position: Text,
) {
  require is_possible(items, events, now), events.size > 0, events[events.size - 1].event is :swap

  spec event = events[events.size - 1]
  spec earlier = events[..events.size - 1]
  claim faults_after(events).has(moved_by(event, position)) == faults_after(earlier).has(position)
  claim if faults_after(earlier).has(position) {
    clock_start(items, events, now, moved_by(event, position))
      .is_no_later_than(clock_start(items, earlier, reading_of(event), position))
  }

  the_last_step(items, events, now)
}

// Such a swap, anywhere in a history, can be left out without changing a fault or a clock.
pub proof fn swapping_sound_parts_moves_nothing(
  items: [Item],
  events: [Event],
  now: Reading,
  at: Int,
) {
  require are_well_formed(items), is_possible(items, events, now), swaps_sound_parts(events, at)
  claim is_possible(items, events.without(at), now)
  claim faults_after(events) == faults_after(events.without(at))
  claim every name: Text {
    clock_start(items, events, now, name) == clock_start(items, events.without(at), now, name)
  }

  claim held_after(events, now) == held_after(events.without(at), now)

  last = events.size - 1
  (earlier, then) = (events[..last], reading_of(events[last]))
  if at < last {
    swapping_sound_parts_moves_nothing(items, earlier, then, at)
    a_worse_history_stays_worse(items, events, events.without(at), now)
    a_worse_history_stays_worse(items, events.without(at), events, now)
  } else {
    most_events_move_no_clock(items, events, now)
    the_last_step(items, events, now)
    running_on(items, earlier, then, now)
    same_faults_put_same_out(items, faults_after(events), faults_after(earlier))
    prove every name: Text {
      held_after(events, now).has(name) == held_after(earlier, now).has(name)
    }
  }
}

// The position that a swap takes a failed part from keeps its clock until the count of flights goes
// up, whatever happens to it meanwhile, and after that for as long as it stays out.
pub proof fn a_position_keeps_its_clock_after_a_swap(
  items: [Item],
  events: [Event],
  now: Reading,
  position: Text,
  at: Int,
) {
  require is_possible(items, events, now), 0 <= at < events.size
  require faults_after(events[..at]).has(position), moved_by(events[at], position) != position
  require every count in at + 1..=events.size {
    next = if count == events.size { now } else { reading_of(events[count]) }
    next.flights == events[at].flights or not ran_with(items, events, now, position, count)
  }

  claim clock_start(items, events, now, position)
    .is_no_later_than(clock_start(items, events[..at], reading_of(events[at]), position))
  claim events[at].flights <= now.flights
  claim if now.flights == events[at].flights { held_after(events, now).has(position) }

  last = events.size - 1
  the_last_step(items, events, now)
  if at < last {
    a_position_keeps_its_clock_after_a_swap(
      items,
      events[..last],
      reading_of(events[last]),
      position,
      at,
    )
  }
}

// Passing clocks on and holding them never make one start later, and change none if there's no
// swap.
pub proof fn no_clock_starts_after_its_own(items: [Item], events: [Event], now: Reading) {
  require are_well_formed(items), is_possible(items, events, now)
  claim every name: Text {
    clock_start(items, events, now, name)
      .is_no_later_than(own_clock_start(items, events, now, name))
  }

  claim if every event in events { event.event is not :swap } {
    nothing_is_held(events, now) and every name: Text {
      clock_start(items, events, now, name) == own_clock_start(items, events, now, name)
    }
  }

  if events.last() is some(last) {
    no_clock_starts_after_its_own(items, events[..events.size - 1], reading_of(last))
    the_last_step(items, events, now)
    no_clock_starts_after_now(items, events, now)
    if every event in events { event.event is not :swap } {
      most_events_move_no_clock(items, events, now)
    }
  }
}
