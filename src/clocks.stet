// Where each clock should start, in terms of the engine and its history alone. None of this runs.
//
// `clock_start` gives the answer. It goes through the history, and at each event takes three steps:
// `swapped`, `passed_on` and `run_to`. proofs/clock_rules.stet has the rules that follow from that.
part proofs/clock_rules, proofs/clocks

import ./engine {
  Item, are_well_formed, can_all_work, is_in_order, more_faults_put_more_out,
  same_faults_put_same_out, what_lacks_inputs_is_out,
}
import ./events { Event, Reading }
import ./history_meaning {
  faults_after, is_possible, moved_by, open_fault, out_after, reading_of, swaps_sound_parts,
}
import ./hours { Count, Hours }

// Where each clock started, as seen at the reading `now`.
pub spec data Clocks { now: Reading, started: SpecMap<Text, Reading> }

pub spec fn Clocks.start(self, name: Text) -> Reading { @started.get(name) else @now }

spec fn first_of(one: Reading, other: Reading) -> Reading {
  Reading {
    hours: if one.hours.minutes <= other.hours.minutes { one.hours } else { other.hours },
    flights: if one.flights <= other.flights { one.flights } else { other.flights },
  }
}

// Gives a name the clock that `began`, if that's earlier than its own.
spec fn Clocks.given(self, name: Text, began: Reading) -> Clocks {
  Clocks { now: @now, started: @started.with_entry(name, first_of(@start(name), began)) }
}

// The failed part that an event brings to this position, if any, brings the clock that it had.
spec fn Clocks.fitted(
  self,
  before: Clocks,
  faults: SpecSet<Text>,
  event: Event,
  position: Text,
) -> Clocks {
  source = moved_by(event, position)
  if source != position and faults.has(source) {
    @given(position, before.start(source))
  } else {
    self
  }
}

pub spec fn Clocks.swapped(self, faults: SpecSet<Text>, event: Event) -> Clocks {
  opaque

  claim result.now == @now
  claim every name: Text {
    source = moved_by(event, name)
    result.start(name)
      == if faults.has(source) { first_of(@start(name), @start(source)) } else { @start(name) }
  }

  @fitted(self, faults, event, event.component)
    .fitted(self, faults, event, moved_by(event, event.component))
}

// A number of minutes, or else of flights, on the engine's meters.
pub spec data Mark { is_flights: Bool, count: Int }

pub spec fn is_by(reading: Reading, mark: Mark) -> Bool {
  (if mark.is_flights { reading.flights } else { reading.hours.minutes }) <= mark.count
}

// Whether too few of an item's inputs were left by this mark, going by the clocks of those that are
// out. A component needs all of its inputs.
pub spec fn Clocks.is_lost_by(self, item: Item, out: SpecSet<Text>, mark: Mark) -> Bool {
  lost = item.inputs.count(input => out.has(input) and is_by(@start(input), mark))
  lost > item.inputs.size - item.at_least
}

// The first minute and flight at which that was so.
pub spec fn Clocks.lost_at(self, item: Item, out: SpecSet<Text>) -> Reading? {
  opaque

  claim every mark: Mark {
    if item.at_least <= item.inputs.size {
      (result is some(reading) and is_by(reading, mark)) == @is_lost_by(item, out, mark)
    }
  } by {
    starts = item.inputs.filter(input => out.has(input)).map(input => @start(input))
    spare = item.inputs.size - item.at_least
    a_rank_is_a_count(starts.map(began => began.hours.minutes), spare, mark.count)
    a_rank_is_a_count(starts.map(began => began.flights), spare, mark.count)
  }

  starts = item.inputs.filter(input => out.has(input)).map(input => @start(input))
  spare = item.inputs.size - item.at_least
  if not 0 <= spare < starts.size { return none }
  minutes = starts.map(began => began.hours.minutes).sorted()[spare]
  Reading { hours: Hours { minutes }, flights: starts.map(began => began.flights).sorted()[spare] }
}

// Each item in turn takes an earlier clock from what puts it out.
pub spec fn Clocks.passed_on(self, items: [Item], out: SpecSet<Text>) -> Clocks {
  claim result.now == @now
  claim every name: Text { result.start(name).is_no_later_than(@start(name)) }

  last = items.last() else return self
  before = @passed_on(items[..items.size - 1], out)
  if before.lost_at(last, out) is some(began) { before.given(last.name, began) } else { before }
}

// The engine runs on to a later reading, and just these names keep their clocks.
spec fn Clocks.run_to(self, reading: Reading, kept: [Text]) -> Clocks {
  claim result.now == reading
  claim every name: Text {
    result.start(name) == if kept.has(name) { @start(name) } else { reading }
  }

  last = kept.last() else return Clocks { now: reading, started: SpecMap<Text, Reading>() }
  others = @run_to(reading, kept[..kept.size - 1])
  Clocks { now: reading, started: others.started.with_entry(last, @start(last)) }
}

// The positions that a swap has taken a failed part from since the count of flights last went up.
pub spec fn held_after(events: [Event], now: Reading) -> SpecSet<Text> {
  last = events.last() else return SpecSet<Text>()
  if now.flights > last.flights { return SpecSet<Text>() }
  earlier = events[..events.size - 1]
  left = faults_after(earlier).filter(position => moved_by(last, position) != position)
  held_after(earlier, reading_of(last)).union(left)
}

pub spec fn nothing_is_held(events: [Event], now: Reading) -> Bool {
  every name: Text { not held_after(events, now).has(name) }
}

// At each event, a swap moves its faults' clocks, and then clocks are passed on. While the engine
// runs, whatever is out or held keeps its clock, and everything else is working.
pub spec fn clocks_after(items: [Item], events: [Event], now: Reading) -> Clocks {
  claim result.now == now

  last = events.last() else return Clocks { now, started: SpecMap<Text, Reading>() }
  earlier = events[..events.size - 1]
  out = out_after(items, events)
  clocks = clocks_after(items, earlier, reading_of(last))
    .swapped(faults_after(earlier), last)
    .passed_on(items, out)
  if now == reading_of(last) {
    clocks
  } else {
    clocks.run_to(now, out.union(held_after(events, now)).keys())
  }
}

// The reading from which the limits on this component or function are counted.
pub spec fn clock_start(items: [Item], events: [Event], now: Reading, name: Text) -> Reading {
  opaque

  clocks_after(items, events, now).start(name)
}

// The rest are the terms in which claims about clocks are stated.

// Whether the engine ran with this item working, between the first `count` events and the next
// reading.
spec fn ran_with(items: [Item], events: [Event], now: Reading, name: Text, count: Int) -> Bool {
  require 1 <= count <= events.size

  next = if count == events.size { now } else { reading_of(events[count]) }
  next != reading_of(events[count - 1]) and not out_after(items, events[..count]).has(name)
}

// Whether a swap has moved a failed part since the count of flights last went up, as of this event.
spec fn follows_a_swap(events: [Event], at: Int) -> Bool {
  require 0 <= at < events.size

  not nothing_is_held(events[..at + 1], reading_of(events[at]))
}

// Where a clock would start if none were passed on or held. Looking back from `now`, that's the end
// of the first stretch between two readings in which the engine ran with the item working. If a
// fault was swapped in since then, and its clock had started earlier, it's that one.
spec fn own_clock_start(items: [Item], events: [Event], now: Reading, name: Text) -> Reading {
  last = events.last() else return now
  if now != reading_of(last) and not out_after(items, events).has(name) { return now }
  earlier = events[..events.size - 1]
  own = own_clock_start(items, earlier, reading_of(last), name)
  source = moved_by(last, name)
  if source == name or not faults_after(earlier).has(source) { return own }
  first_of(own, own_clock_start(items, earlier, reading_of(last), source))
}

// Whether nothing has a later clock than it gets from what puts it out, in minutes or in flights.
pub spec fn Clocks.are_timed_from_causes(self, items: [Item], out: SpecSet<Text>) -> Bool {
  opaque

  every item in items {
    every mark: Mark {
      if @is_lost_by(item, out, mark) { is_by(@start(item.name), mark) }
    }
  }
}

pub spec fn Clocks.are_no_later_than(self, other: Clocks) -> Bool {
  every name: Text { @start(name).is_no_later_than(other.start(name)) }
}

pub spec fn Clocks.start_as(self, other: Clocks) -> Bool {
  every name: Text { @start(name) == other.start(name) }
}
