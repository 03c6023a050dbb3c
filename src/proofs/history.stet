part of history

// What follows from `clock_start`, which is where `History.of` is proved to start each clock.

// Whether the engine ran with this item working, between the first `count` events and the next
// reading.
spec fn ran_with(items: [Item], events: [Event], now: Reading, name: Text, count: Int) -> Bool {
  require 1 <= count <= events.size

  next = if count == events.size { now } else { reading_of(events[count]) }
  next != reading_of(events[count - 1]) and not out_after(items, events[..count]).has(name)
}

// Whether this event is a swap that brings a failed part to the position.
spec fn brings_fault(events: [Event], at: Int, position: Text) -> Bool {
  require 0 <= at < events.size

  source = moved_by(events[at], position)
  source != position and faults_after(events[..at]).has(source)
}

// If an item worked up to some event, and the engine hasn't run with it working since, then its
// clock starts at that event's reading. It can only be earlier, and only if a fault was swapped in.
pub proof fn a_clock_starts_where_the_outage_began(
  items: [Item],
  events: [Event],
  now: Reading,
  name: Text,
  at: Int,
) {
  require 0 <= at < events.size
  require at == 0 or ran_with(items, events, now, name, at)
  require every count in at + 1..=events.size { not ran_with(items, events, now, name, count) }
  claim clock_start(items, events, now, name).is_no_later_than(reading_of(events[at]))
  claim if every later in at..events.size { not brings_fault(events, later, name) } {
    clock_start(items, events, now, name) == reading_of(events[at])
  }

  last = events.size - 1
  if at < last {
    a_clock_starts_where_the_outage_began(items, events[..last], reading_of(events[last]), name, at)
  }
}

// Once an item is out, no number of further faults moves its clock.
pub proof fn later_faults_never_restart_a_clock(
  items: [Item],
  events: [Event],
  now: Reading,
  name: Text,
  count: Int,
  then: Reading,
) {
  require 1 <= count <= events.size
  require out_after(items, events[..count]).has(name)
  require every at in count..events.size { events[at].event is :fault }
  claim out_after(items, events).has(name)
  claim clock_start(items, events, now, name) == clock_start(items, events[..count], then, name)

  last = events.size - 1
  if count <= last {
    later_faults_never_restart_a_clock(
      items,
      events[..last],
      reading_of(events[last]),
      name,
      count,
      then,
    )
    more_faults_put_more_out(items, faults_after(events[..last]), faults_after(events))
  }
}

// Follows the part that this event reports as failed, and returns the position that it's in now.
// That's none if it has been repaired, or the event isn't a fault.
pub spec fn open_fault(events: [Event], at: Int) -> Text? {
  if not 0 <= at < events.size { return none }
  last = events[events.size - 1]
  if at == events.size - 1 {
    return if last.event is :fault { last.component } else { none }
  }

  position = try open_fault(events[..events.size - 1], at)
  if last.event is :repair and last.component == position { none } else { moved_by(last, position) }
}

// A fault that hasn't been repaired is never forgotten, and all the time since its report counts,
// wherever it has been moved.
pub proof fn an_open_fault_is_timed_from_its_report(
  items: [Item],
  events: [Event],
  now: Reading,
  at: Int,
) {
  require is_possible(items, events, now), 0 <= at < events.size
  claim if open_fault(events, at) is some(position) {
    faults_after(events).has(position)
      and clock_start(items, events, now, position).is_no_later_than(reading_of(events[at]))
  }

  last = events.size - 1
  if at < last {
    an_open_fault_is_timed_from_its_report(items, events[..last], reading_of(events[last]), at)
  } else {
    no_clock_starts_after_now(items, events[..last], reading_of(events[last]), events[at].component)
  }
}

pub proof fn no_clock_starts_after_now(items: [Item], events: [Event], now: Reading, name: Text) {
  require is_possible(items, events, now)
  claim clock_start(items, events, now, name).is_no_later_than(now)
}

proof fn earlier_part_is_possible(items: [Item], events: [Event], now: Reading, at: Int) {
  require 0 <= at < events.size
  claim if is_possible(items, events, now) {
    is_possible(items, events[..at + 1], reading_of(events[at]))
  }

  if at < events.size - 1 {
    earlier_part_is_possible(
      items,
      events[..events.size - 1],
      reading_of(events[events.size - 1]),
      at,
    )
  }
}

// With one more fault anywhere in a history, no fault goes away and no clock starts later.
pub proof fn one_more_fault_delays_no_clock(items: [Item], events: [Event], now: Reading, at: Int) {
  require is_possible(items, events, now), 0 <= at < events.size, events[at].event is :fault
  claim faults_after(events).has_all(faults_after(events.without(at)))
  claim every name: Text {
    clock_start(items, events, now, name)
      .is_no_later_than(clock_start(items, events.without(at), now, name))
  }

  last = events.size - 1
  earlier = events[..last]
  if at < last {
    one_more_fault_delays_no_clock(items, earlier, reading_of(events[last]), at)
  } else {
    prove every name: Text {
      clock_start(items, earlier, reading_of(events[last]), name)
        .is_no_later_than(reading_of(events[last]))
    } by {
      no_clock_starts_after_now(items, earlier, reading_of(events[last]), name)
    }
  }

  more_faults_put_more_out(items, faults_after(events.without(at)), faults_after(events))
}

// The events after the first `count` are repairs at the present reading.
pub proof fn repairs_made_now_move_no_clock(
  items: [Item],
  events: [Event],
  now: Reading,
  count: Int,
) {
  require 0 <= count <= events.size
  require every event in events[count..] { event.event is :repair and reading_of(event) == now }
  claim every name: Text {
    clock_start(items, events, now, name) == clock_start(items, events[..count], now, name)
  }

  claim every name: Text {
    faults_after(events).has(name)
      == (faults_after(events[..count]).has(name)
        and every event in events[count..] { event.component != name })
  }

  if count < events.size {
    repairs_made_now_move_no_clock(items, events[..events.size - 1], now, count)
  }
}

// A swap takes each fault to the other position, on a clock that started no later than it had.
pub proof fn a_swap_never_restarts_a_clock(
  items: [Item],
  events: [Event],
  now: Reading,
  position: Text,
) {
  require is_possible(items, events, now), events.size > 0, events[events.size - 1].event is :swap

  spec event = events[events.size - 1]
  spec earlier = events[..events.size - 1]
  claim faults_after(events).has(moved_by(event, position)) == faults_after(earlier).has(position)
  claim if faults_after(earlier).has(position) {
    clock_start(items, events, now, moved_by(event, position))
      .is_no_later_than(clock_start(items, earlier, reading_of(event), position))
  }
}

// Whether this event swaps two components of which neither has failed.
pub spec fn swaps_sound_parts(events: [Event], at: Int) -> Bool {
  0 <= at < events.size
    and events[at].event is :swap
    and events[at].with is some(other)
    and not faults_after(events[..at]).has(events[at].component)
    and not faults_after(events[..at]).has(other)
}

// Such a swap, anywhere in a history, can be left out without changing a fault or a clock.
pub proof fn swapping_sound_parts_moves_nothing(
  items: [Item],
  events: [Event],
  now: Reading,
  at: Int,
) {
  require every item in items { item.at_least <= item.inputs.size }
  require is_possible(items, events, now), swaps_sound_parts(events, at)
  claim is_possible(items, events.without(at), now)
  claim faults_after(events) == faults_after(events.without(at))
  claim every name: Text {
    clock_start(items, events, now, name) == clock_start(items, events.without(at), now, name)
  }

  last = events.size - 1
  if at < last {
    swapping_sound_parts_moves_nothing(items, events[..last], reading_of(events[last]), at)
  }

  nothing_is_out_without_faults(items)
  same_faults_put_same_out(items, faults_after(events), faults_after(events.without(at)))
}
