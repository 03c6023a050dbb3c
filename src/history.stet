// One engine's faults and repairs, and the clock that each outage has started.
import json { Json }
import ./engine { Engine }
import ./hours { Count, Hours }

// The engine's running totals at some moment: its operating time, and the flights it has completed.
pub data Reading is Json { hours: Hours, flights: Count }

pub fn Reading.is_no_later_than(self, other: Reading) -> Bool {
  @hours.minutes <= other.hours.minutes and @flights <= other.flights
}

pub type Change = fault | repair

pub data Event is Json { event: Change, component: Text, hours: Hours, flights: Count }

pub type HistoryError = goes_backward(Reading) | not_a_component(Text) | nothing_to_repair(Text)

pub HistoryError is Shown {
  fn text(self) -> Text {
    match self {
      :goes_backward(reading) => {
        "hours {reading.hours}, flights {reading.flights} is less than an earlier reading"
      }
      :not_a_component(name) => "{name} isn't a declared component"
      :nothing_to_repair(name) => "{name} is repaired, but it hadn't failed"
    }
  }
}

pub type History {
  pub readonly now: Reading,
  pub readonly failed: Set<Text>,
  // When each outage began, for whatever was out on the way to the present reading.
  clocks: Map<Text, Reading>,
}
  claim every _, began in @clocks { began.is_no_later_than(@now) }

// The history of a new engine.
pub fn History.new() -> History {
  now = Reading { hours: Hours { minutes: 0 }, flights: 0 }
  History { now, failed: Set(), clocks: Map() }
}

// The last reading up to which this component or function worked. Its limits are counted from
// there.
pub fn History.last_worked(self, name: Str) -> Reading {
  claim result.is_no_later_than(@now)

  @clocks.get(name) else @now
}

// Runs the engine, with the faults that it has, up to a later reading. Nothing else touches the
// clocks, so a repair only stops one if the engine then runs with that item working.
pub fn History.run_to(edit self, engine: Engine, reading: Reading) {
  claim succeeds == (old @now).is_no_later_than(reading)
  claim identical(@failed, old @failed)
  claim if succeeds { @now == reading }

  // Whatever is out keeps its clock, and everything else has worked up to the new reading.
  claim if succeeds {
    every name: Text {
      keeps_clock = engine.out(@failed).has(name) or reading == old @now
      @last_worked(name) == if keeps_clock { (old self).last_worked(name) } else { reading }
    }
  }

  if not @now.is_no_later_than(reading) { fail HistoryError.goes_backward(reading) }
  if reading == @now { return }

  var clocks = Map<Text, Reading>()
  for name in engine.out(@failed) { clocks[name] = @last_worked(name) }

  @clocks = clocks
  @now = reading
}

// A fault that is already known may be reported again, and that changes nothing.
pub fn History.record(edit self, engine: Engine, event: Event) {
  claim if fails { identical(self, old self) }
  claim if succeeds {
    @failed.has(event.component) == (event.event is :fault) and every other: Text {
      other == event.component or @failed.has(other) == (old @failed).has(other)
    }
  }

  // No event restarts the clock of an earlier fault, or of anything that was lost with it.
  claim every earlier: Text {
    if (old @failed).has(earlier) or engine.out(old @failed).has(earlier) {
      @last_worked(earlier) == (old self).last_worked(earlier)
    }
  }

  // A component that was working until its fault is timed from that fault.
  claim if succeeds and @now != old @now and not engine.out(old @failed).has(event.component) {
    @last_worked(event.component) == Reading { hours: event.hours, flights: event.flights }
  }

  name = event.component
  if engine.role(name) != :component { fail HistoryError.not_a_component(name) }

  // Such a repair suggests that the history has left out a fault, or names the wrong component.
  if event.event is :repair and not @failed.has(name) { fail HistoryError.nothing_to_repair(name) }

  @run_to(engine, Reading { hours: event.hours, flights: event.flights })
  match event.event {
    :fault => @failed.add(name)
    :repair => @failed.swap_remove(name)
  }
}

// Replays the events, oldest first, and then runs on to the reading `now`.
pub fn History.of(engine: Engine, events: [Event], now: Reading) -> History {
  var history = History()
  for event in events { history.record(engine, event) }
  history.run_to(engine, now)
  history
}
