part of history

proof fn a_run_is_followed(items: [Item], events: [Event], before: History, after: History) {
  require are_well_formed(items),
    before.follows(items, events),
    before.now.is_no_later_than(after.now)
  require identical(after.failed, before.failed)
  require every name: Text {
    after.held.has(name) == (before.held.has(name) and after.now.flights == before.now.flights)
  }

  require every name: Text {
    keeps_clock = out_with(items, members(after.failed)).has(name)
      or after.held.has(name)
      or after.now == before.now
    after.clock_start(name) == if keeps_clock { before.clock_start(name) } else { after.now }
  }

  claim after.follows(items, events)

  same_faults_put_same_out(items, members(after.failed), faults_after(events))
  clocks.running_on(items, events, before.now, after.now)
}

// Whether this is `before`, with clocks passed on to the first `count` items.
spec fn History.has_passed_on(self, before: History, items: [Item], count: Int) -> Bool {
  require 0 <= count <= items.size

  out = out_with(items, members(before.failed))
  identical(self, History { ..before, clocks: @clocks })
    and @all_clocks().start_as(before.all_clocks().passed_on(items[..count], out))
}

// What the spec does to the next item is what a turn of `pass_on_clocks` does.
proof fn passing_on_to_one_more_item(
  items: [Item],
  at: Int,
  before: History,
  so_far: History,
  out: Set<Text>,
) {
  spec all_out = out_with(items, members(before.failed))

  require are_well_formed(items), 0 <= at < items.size, so_far.has_passed_on(before, items, at)
  require every name: Text { out.has(name) == all_out.has(name) }

  spec item = items[at]
  spec lost = so_far.all_clocks().lost_at(item, members(out))
  claim out.has(item.name) or lost is none
  claim every name: Text {
    own = so_far.clock_start(name)
    before.all_clocks().passed_on(items[..at + 1], all_out).start(name)
      == if name == item.name and lost is some(began) { earlier_of(own, began) } else { own }
  }

  right = before.all_clocks().passed_on(items[..at], all_out)
  clocks.same_clocks_lose_alike(item, so_far.all_clocks(), members(out), right, all_out)
  engine.what_lacks_inputs_is_out(items, members(before.failed))
  prove item.inputs.count(input => members(out).has(input))
    == item.inputs.count(input => all_out.has(input))
  prove items[..at + 1][..at] == items[..at]
}

// This is why clocks needn't be passed on while no position is held.
proof fn an_event_is_followed(
  items: [Item],
  event: Event,
  before: History,
  changed: Clocks,
  after: History,
) {
  require are_well_formed(items), has_right_names(items, event)
  require event.event is not :repair or before.failed.has(event.component)
  require before.now == reading_of(event), after.now == before.now
  require after.has_faults_after(before, event), after.has_held_after(before, event)
  require changed.start_as(before.all_clocks().swapped(members(before.failed), event))

  spec out = out_with(items, members(after.failed))

  require after.all_clocks()
    .start_as(if after.held.is_empty() { changed } else { changed.passed_on(items, out) })

  claim every events: List<Event> {
    if events.last() == event and before.follows(items, events[..events.size - 1]) {
      after.follows(items, events)
    }
  } by {
    earlier = events[..events.size - 1]
    prove is_possible(items, events, after.now) and members(after.failed) == faults_after(events)
    prove every name: Text {
      after.held.has(name) == held_after(events, after.now).has(name)
    }

    if after.held.is_empty() {
      prove nothing_is_held(events, after.now)
      clocks.most_events_move_no_clock(items, events, after.now)
      prove changed.start_as(before.all_clocks())
    } else {
      ran = clocks_after(items, earlier, after.now)
      prove every name: Text {
        ran.start(name) == clock_start(items, earlier, after.now, name)
      }

      swapped = ran.swapped(faults_after(earlier), event)
      clocks.same_outages_pass_on_the_same(items, changed, out, swapped, out_after(items, events))
    }
  }
}

proof fn a_history_is_timed_from_causes(items: [Item], events: [Event], history: History) {
  require are_well_formed(items), history.follows(items, events)
  claim history.is_timed_from_causes(items)

  out = out_with(items, members(history.failed))
  right = clocks_after(items, events, history.now)
  same_faults_put_same_out(items, members(history.failed), faults_after(events))
  clocks.all_are_timed_from_causes(items, events, history.now, out)
  prove every name: Text {
    right.start(name) == clock_start(items, events, history.now, name)
  }

  prove every item in items {
    every reading: Reading {
      lost = item.inputs.count(
        input => out.has(input) and history.clock_start(input).is_no_later_than(reading)
      )
      if item.inputs.size - lost < item.at_least {
        history.clock_start(item.name).is_no_later_than(reading)
      }
    }
  } by {
    lost = item.inputs.count(
      input => out.has(input) and history.clock_start(input).is_no_later_than(reading)
    )
    if item.inputs.size - lost < item.at_least {
      prove right.is_lost_by(item, out, clocks.minutes_of(reading))
      prove right.is_lost_by(item, out, clocks.flights_of(reading))
    }
  }
}

proof fn earlier_part_is_possible(items: [Item], events: [Event], now: Reading, at: Int) {
  require 0 <= at < events.size
  claim if is_possible(items, events, now) {
    is_possible(items, events[..at + 1], reading_of(events[at]))
  }

  if at < events.size - 1 {
    earlier_part_is_possible(
      items,
      events[..events.size - 1],
      reading_of(events[events.size - 1]),
      at,
    )
  }
}
