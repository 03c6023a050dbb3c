// Replays one engine's faults, repairs and swaps, and keeps the clock that each outage has started.
// history_meaning.stet and clocks.stet say what the result should be.
part proofs/history

import ./clocks { Clocks, clock_start, clocks_after, held_after, nothing_is_held }
import ./engine { Engine, Item, are_well_formed, members, same_faults_put_same_out, out_with }
import ./events { Event, Reading }
import ./history_meaning {
  faults_after, has_right_names, is_possible, moved_by, out_after, reading_of,
}
import ./hours { Hours }

pub type HistoryError =
  | goes_backward(Reading)
  | not_a_component(Text)
  | nothing_to_repair(Text)
  | missing_with(Text)
  | needless_with(Text)
  | swapped_with_itself(Text)

pub HistoryError is Shown {
  fn text(self) -> Text {
    match self {
      :goes_backward(reading) => {
        "hours {reading.hours}, flights {reading.flights} is less than an earlier reading"
      }
      :not_a_component(name) => "{name} isn't a declared component"
      :nothing_to_repair(name) => "{name} is repaired, but it hadn't failed"
      :missing_with(name) => "{name} is swapped, but there's no \"with\""
      :needless_with(name) => "a fault or a repair of {name} can't have a \"with\""
      :swapped_with_itself(name) => "{name} is swapped with itself"
    }
  }
}

pub type History {
  pub readonly now: Reading,
  pub readonly failed: Set<Text>,
  // When each clock started, for whatever was out on the way to the present reading, and for each
  // position that is held or has been given an earlier clock since.
  clocks: Map<Text, Reading>,
  // The positions that a swap has taken a failed part from since the count of flights last went up.
  // They keep their clocks, since the fault may yet turn out to be in the wiring.
  held: Set<Text>,
}
  claim every _, began in @clocks { began.is_no_later_than(@now) }

// The history of a new engine.
pub fn History.new() -> History {
  now = Reading { hours: Hours { minutes: 0 }, flights: 0 }
  History { now, failed: Set(), clocks: Map(), held: Set() }
}

// The reading from which the limits on this component or function are counted. That's when it went
// out, unless a swap has left it on an earlier clock. It's now for one that has no clock running.
pub fn History.clock_start(self, name: Str) -> Reading {
  claim result.is_no_later_than(@now)

  @clocks.get(name) else @now
}

// Runs the engine, with the faults that it has, up to a later reading. Nothing else stops a
// clock, so a repair or a swap only does if the engine then runs with that item working.
pub fn History.run_to(edit self, engine: Engine, reading: Reading) {
  claim succeeds == (old @now).is_no_later_than(reading)
  claim identical(@failed, old @failed)
  claim if succeeds { @now == reading }

  claim if fails { identical(self, old self) }
  claim if succeeds {
    every name: Text {
      @held.has(name) == ((old @held).has(name) and reading.flights == (old @now).flights)
    }
  }

  // Whatever is out or held keeps its clock, and everything else has worked up to the new reading.
  claim if succeeds {
    every name: Text {
      keeps_clock =
        out_with(engine.items, members(@failed)).has(name) or @held.has(name) or reading == old @now
      @clock_start(name) == if keeps_clock { (old self).clock_start(name) } else { reading }
    }
  }

  claim every events: List<Event> {
    if succeeds and (old self).follows(engine.items, events) { @follows(engine.items, events) }
  } by {
    a_run_is_followed(engine.items, events, old self, self)
  }

  if not @now.is_no_later_than(reading) { fail HistoryError.goes_backward(reading) }
  if reading == @now { return }

  if reading.flights > @now.flights { @held.clear() }
  var kept = Map<Text, Reading>()
  for name in engine.out(@failed).union(@held) { kept[name] = @clock_start(name) }

  @clocks = kept
  @now = reading
}

fn earlier_of(one: Reading, other: Reading) -> Reading {
  minutes = min(one.hours.minutes, other.hours.minutes)
  Reading { hours: Hours { minutes }, flights: min(one.flights, other.flights) }
}

// Puts a part in a position. A failed one brings the clock that `began`, since a new clock would
// let it be carried past its limits.
fn History.fit(edit self, position: Str, has_failed: Bool, began: Reading) {
  proved require began.is_no_later_than(@now)

  if @failed.has(position) { @held.add(position) }
  if has_failed {
    @clocks[position] = earlier_of(@clock_start(position), began)
    @failed.add(position)
  } else {
    @failed.swap_remove(position)
  }
}

fn History.swap_parts(edit self, one: Str, other: Str) {
  (one_failed, one_began) = (@failed.has(one), @clock_start(one))
  @fit(one, @failed.has(other), @clock_start(other))
  @fit(other, one_failed, one_began)
}

// Does what the event says to the parts that it names. Nothing that depends on them is touched.
fn History.change_parts(edit self, event: Event) {
  proved require (event.event is :swap) == (event.with is not none)
    and event.with != event.component
  claim @now == old @now
  claim @all_clocks().start_as((old self).all_clocks().swapped(members(old @failed), event))
  claim @has_held_after(old self, event)

  match event.event {
    :fault => @failed.add(event.component)
    :repair => @failed.swap_remove(event.component)
    :swap =>
      @swap_parts(event.component, event.with else panic("a swap has been checked for its `with`"))
  }
}

// The reading at which too few of an item's inputs were left, going by the clocks of those that are
// out, or none if it has enough.
fn History.lost_at(self, item: Item, out: Set<Text>) -> Reading? {
  proved require item.at_least <= item.inputs.size
  claim result == @all_clocks().lost_at(item, members(out))
  claim if result is some(began) { began.is_no_later_than(@now) }

  starts = item.inputs.filter(input => out.has(input)).map(input => @clock_start(input))
  prove item.inputs.filter(input => out.has(input))
    == item.inputs.filter(input => members(out).has(input))
  prove starts
    == item.inputs.filter(input => members(out).has(input)).map(input => @all_clocks().start(input))
  spare = item.inputs.size - item.at_least
  if starts.size <= spare { return none }

  minutes = starts.map(began => began.hours.minutes).sorted()[spare]
  Reading { hours: Hours { minutes }, flights: starts.map(began => began.flights).sorted()[spare] }
}

// Whatever is out takes an earlier clock from what puts it out. Each item comes after its inputs,
// so one pass takes a clock along any chain.
fn History.pass_on_clocks(edit self, engine: Engine) {
  claim identical(self, History { ..old self, clocks: @clocks })
  claim every name: Text {
    @clock_start(name).is_no_later_than((old self).clock_start(name))
  }

  claim @all_clocks().start_as(
    (old self).all_clocks().passed_on(engine.items, out_with(engine.items, members(@failed)))
  )

  out = engine.out(@failed)
  for at, item in engine.items {
    invariant @has_passed_on(old self, engine.items, at)

    proof passing_on_to_one_more_item(engine.items, at, old self, self, out)

    if out.has(item.name) and @lost_at(item, out) is some(began) {
      @clocks[item.name] = earlier_of(@clock_start(item.name), began)
    }
  }
}

fn check_component(engine: Engine, name: Str) {
  if engine.role(name) != :component { fail HistoryError.not_a_component(name) }
}

// Applies an event that has been checked, once the engine has run up to its reading.
fn History.apply(edit self, engine: Engine, event: Event) {
  proved require has_right_names(engine.items, event) and @now == reading_of(event)
  proved require event.event is not :repair or @failed.has(event.component)
  claim @now == old @now
  claim @has_faults_after(old self, event)
  claim every name: Text {
    @clock_start(name).is_no_later_than((old self).clock_start(name))
  }

  claim every name: Text {
    not @held.is_empty() or @clock_start(name) == (old self).clock_start(name)
  }

  claim every events: List<Event> {
    if events.last() == event and (old self).follows(engine.items, events[..events.size - 1]) {
      @follows(engine.items, events)
    }
  }

  @change_parts(event)
  spec changed = @all_clocks()

  // Only a swap can leave a clock later than its cause's, and only until the next flight. Looking
  // after every event would slow down long histories.
  if not @held.is_empty() { @pass_on_clocks(engine) }
  proof an_event_is_followed(engine.items, event, old self, changed, self)
}

// A fault that is already known may be reported again, and that changes nothing.
pub fn History.record(edit self, engine: Engine, event: Event) {
  claim succeeds
    == (has_right_names(engine.items, event)
      and (event.event is not :repair or (old @failed).has(event.component))
      and (old @now).is_no_later_than(reading_of(event)))
  claim if fails { identical(self, old self) }
  claim if succeeds { @now == reading_of(event) }
  claim if succeeds { @has_faults_after(old self, event) }

  // No event restarts the clock of an earlier fault, or of anything that was lost with it. It can
  // only be given an earlier one, and only if a fault has been swapped since the last flight.
  claim every earlier: Text {
    if (old @failed).has(earlier) or engine.out(old @failed).has(earlier) {
      began = (old self).clock_start(earlier)
      @clock_start(earlier) == began
        or (not @held.is_empty() and @clock_start(earlier).is_no_later_than(began))
    }
  }

  // Without such a swap, a component that was working until its fault is timed from that fault.
  claim if succeeds
      and @held.is_empty()
      and @now != old @now
      and not engine.out(old @failed).has(event.component) {
    @clock_start(event.component) == Reading { hours: event.hours, flights: event.flights }
  }

  // The faults, the held positions and the clocks are those of the history with this event added.
  claim every events: List<Event> {
    if succeeds
        and events.last() == event
        and (old self).follows(engine.items, events[..events.size - 1]) {
      @follows(engine.items, events)
    }
  }

  name = event.component
  check_component(engine, name)
  if event.with is some(other) {
    if event.event is not :swap { fail HistoryError.needless_with(name) }
    check_component(engine, other)
    if other == name { fail HistoryError.swapped_with_itself(name) }
  } else if event.event is :swap {
    fail HistoryError.missing_with(name)
  }

  // Such a repair suggests that the history has left out a fault, or names the wrong component.
  if event.event is :repair and not @failed.has(name) { fail HistoryError.nothing_to_repair(name) }

  @run_to(engine, Reading { hours: event.hours, flights: event.flights })
  @apply(engine, event)
}

// Replays the events, oldest first, and then runs on to the reading `now`.
pub fn History.of(engine: Engine, events: [Event], now: Reading) -> History {
  claim succeeds == is_possible(engine.items, events, now)
  claim if succeeds { result.now == now and result.follows(engine.items, events) }
  claim if succeeds { result.is_timed_from_causes(engine.items) }

  var history = History()
  for at, event in events {
    invariant history.follows(engine.items, events[..at])
    invariant history.now
      == if at == 0 {
        Reading { hours: Hours { minutes: 0 }, flights: 0 }
      } else {
        reading_of(events[at - 1])
      }

    proof earlier_part_is_possible(engine.items, events, now, at)
    history.record(engine, event)
    prove events[..at + 1][..at] == events[..at]
  }

  history.run_to(engine, now)
  proof a_history_is_timed_from_causes(engine.items, events, history)
  history
}

// The rest are the terms in which the claims above describe a History. None of it runs.

pub spec fn History.all_clocks(self) -> Clocks {
  claim every name: Text { result.start(name) == @clock_start(name) }

  Clocks { now: @now, started: SpecMap.of(@clocks) }
}

// The events are possible, and the faults, the held positions and the clocks are the ones they
// give.
pub spec fn History.follows(self, items: [Item], events: [Event]) -> Bool {
  is_possible(items, events, @now)
    and members(@failed) == faults_after(events)
    and every name: Text {
      @held.has(name) == held_after(events, @now).has(name)
        and @clock_start(name) == clock_start(items, events, @now, name)
    }
}

// Whether each item's clock had started by any reading at which too few of its inputs were left,
// going by the clocks of those that are out. A component needs all of its inputs.
pub spec fn History.is_timed_from_causes(self, items: [Item]) -> Bool {
  out = out_with(items, members(@failed))
  every item in items {
    every reading: Reading {
      lost =
        item.inputs.count(input => out.has(input) and @clock_start(input).is_no_later_than(reading))
      if item.inputs.size - lost < item.at_least {
        @clock_start(item.name).is_no_later_than(reading)
      }
    }
  }
}

// Whether the faults are those of `before`, with the one that the event adds, repairs or moves.
pub spec fn History.has_faults_after(self, before: History, event: Event) -> Bool {
  every position: Text {
    @failed.has(position)
      == if position == event.component and event.event is not :swap {
        event.event is :fault
      } else {
        before.failed.has(moved_by(event, position))
      }
  }
}

// Whether the held positions are those of `before`, and any that the event took a failed part from.
spec fn History.has_held_after(self, before: History, event: Event) -> Bool {
  every position: Text {
    @held.has(position)
      == (before.held.has(position)
        or (before.failed.has(position) and moved_by(event, position) != position))
  }
}
