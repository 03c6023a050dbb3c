// What an engine's history is made of: faults, repairs and swaps, each at a reading of its meters.
import json { Json }
import ./hours { Count, Hours }

// The engine's running totals at some moment: its operating time, and the flights it has completed.
pub data Reading is Json { hours: Hours, flights: Count }

pub fn Reading.is_no_later_than(self, other: Reading) -> Bool {
  @hours.minutes <= other.hours.minutes and @flights <= other.flights
}

pub type Change = fault | repair | swap

// In a swap, the parts in the positions `component` and `with` change places. No other event has a
// `with`.
pub data Event { event: Change, component: Text, with: Text? = none, hours: Hours, flights: Count }

pub Event is Json { null_is_none = false }
