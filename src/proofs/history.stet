part of history

proof fn a_run_is_followed(items: [Item], events: [Event], before: History, after: History) {
  require are_well_formed(items),
    before.follows(items, events),
    before.now.is_no_later_than(after.now)
  require identical(after.failed, before.failed)
  require every name: Text {
    after.held.has(name) == (before.held.has(name) and after.now.flights == before.now.flights)
  }

  require every name: Text {
    keeps_clock = out_with(items, members(after.failed)).has(name)
      or after.held.has(name)
      or after.now == before.now
    after.clock_start(name) == if keeps_clock { before.clock_start(name) } else { after.now }
  }

  claim after.follows(items, events)

  same_faults_put_same_out(items, members(after.failed), faults_after(events))
  clocks.running_on(items, events, before.now, after.now)
}

// This is why clocks needn't be passed on while no position is held.
proof fn an_event_is_followed(
  items: [Item],
  events: [Event],
  before: History,
  moved: Clocks,
  after: History,
) {
  require are_well_formed(items), events.size > 0

  spec event = events[events.size - 1]
  spec earlier = events[..events.size - 1]

  require before.follows(items, earlier), before.now == reading_of(event), after.now == before.now
  require is_possible(items, events, after.now), members(after.failed) == faults_after(events)
  require every position: Text {
    after.held.has(position)
      == (before.held.has(position)
        or (before.failed.has(position) and moved_by(event, position) != position))
  }

  require moved.start_as(before.all_clocks().swapped(members(before.failed), event))
  require after.all_clocks().start_as(
    if after.held.is_empty() {
      moved
    } else {
      moved.passed_on(items, out_with(items, members(after.failed)))
    }
  )

  claim after.follows(items, events)

  prove every name: Text {
    after.held.has(name) == held_after(events, after.now).has(name)
  }

  if after.held.is_empty() {
    prove nothing_is_held(events, after.now)
    clocks.most_events_move_no_clock(items, events, after.now)
    prove moved.start_as(before.all_clocks())
  } else {
    ran = clocks_after(items, earlier, after.now)
    prove every name: Text {
      ran.start(name) == clock_start(items, earlier, after.now, name)
    }

    swapped = ran.swapped(faults_after(earlier), event)
    clocks.same_outages_pass_on_the_same(
      items,
      moved,
      out_with(items, members(after.failed)),
      swapped,
      out_after(items, events),
    )
  }
}

proof fn a_history_is_timed_from_causes(items: [Item], events: [Event], history: History) {
  require are_well_formed(items), history.follows(items, events)
  claim history.is_timed_from_causes(items)

  out = out_with(items, members(history.failed))
  right = clocks_after(items, events, history.now)
  same_faults_put_same_out(items, members(history.failed), faults_after(events))
  clocks.all_are_timed_from_causes(items, events, history.now, out)
  prove every name: Text {
    right.start(name) == clock_start(items, events, history.now, name)
  }

  prove every item in items {
    every reading: Reading {
      lost = item.inputs.count(
        input => out.has(input) and history.clock_start(input).is_no_later_than(reading)
      )
      if item.inputs.size - lost < item.at_least {
        history.clock_start(item.name).is_no_later_than(reading)
      }
    }
  } by {
    lost = item.inputs.count(
      input => out.has(input) and history.clock_start(input).is_no_later_than(reading)
    )
    if item.inputs.size - lost < item.at_least {
      prove right.is_lost_by(item, out, clocks.minutes_of(reading))
      prove right.is_lost_by(item, out, clocks.flights_of(reading))
    }
  }
}

proof fn earlier_part_is_possible(items: [Item], events: [Event], now: Reading, at: Int) {
  require 0 <= at < events.size
  claim if is_possible(items, events, now) {
    is_possible(items, events[..at + 1], reading_of(events[at]))
  }

  if at < events.size - 1 {
    earlier_part_is_possible(
      items,
      events[..events.size - 1],
      reading_of(events[events.size - 1]),
      at,
    )
  }
}
