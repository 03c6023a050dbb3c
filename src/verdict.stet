// Decides whether an engine may be dispatched, and for how long.
import ./history { History }
import ./hours { Count, Hours }
import ./remaining { Amount, Remaining, best_shared, exactly, no_limits, unlimited }
import ./tables { Allowance, Entry, Tables }

pub type FlightTime = Hours where it.minutes > 0, "must be at least a minute"

// An engine that is waiting for its next flight, and the relief conditions that are met.
pub data Situation { history: History, conditions: Set<Text>, next_flight: FlightTime }

pub type Verdict = unrestricted | time_limited(Remaining) | forbidden

// Why an allowance can't be used. `too_few_minutes` holds the minutes that are left.
pub type Refusal = backup_out(Text) | condition_unmet(Text) | too_few_minutes(Int) | no_flights_left

pub type Standing = usable(Remaining) | refused(Refusal)

pub fn applies(entry: Entry, out: Set<Text>) -> Bool {
  entry.combination.all(name => out.has(name))
}

// An entry's clock starts when the last of its combination goes out. The entries for the earlier
// faults still apply, on their own clocks.
fn remaining_of(allowance: Allowance, entry: Entry, past: History) -> Remaining {
  var minutes_began: Count = 0, flights_began: Count = 0
  for name in entry.combination {
    began = past.last_worked(name)
    minutes_began = max(minutes_began, began.hours.minutes)
    flights_began = max(flights_began, began.flights)
  }

  Remaining {
    minutes: left_of(allowance.hours?.minutes, past.now.hours.minutes - minutes_began),
    flights: left_of(allowance.flights, past.now.flights - flights_began),
  }
}

fn left_of(limit: Count?, used: Int) -> Amount {
  if limit is some(allowed) { exactly(allowed - used) } else { unlimited }
}

// Says whether one of an entry's allowances can be used for the next flight.
pub fn Situation.standing(self, entry: Entry, allowance: Allowance, out: Set<Text>) -> Standing {
  if allowance.backups.first_where(name => out.has(name)) is some(backup) {
    return :refused(:backup_out(backup))
  }

  if allowance.conditions.first_where(name => not @conditions.has(name)) is some(condition) {
    return :refused(:condition_unmet(condition))
  }

  left = remaining_of(allowance, entry, @history)
  if left.minutes < exactly(@next_flight.minutes) {
    return :refused(:too_few_minutes(left.minutes.count))
  }

  if left.flights < exactly(1) { return :refused(:no_flights_left) }
  :usable(left)
}

fn Situation.choices(self, entry: Entry, out: Set<Text>) -> List<Remaining> {
  entry.allowances.filter_map(allowance => match @standing(entry, allowance, out) {
    :usable(left) => left
    :refused(_) => none
  })
}

// Judges the engine as if it carried just these of its faults, and the others had been repaired a
// moment ago.
pub fn judge(rules: Tables, situation: Situation, faults: Set<Text>) -> Verdict {
  if not rules.listed.has_all(faults) { return :forbidden }

  out = rules.engine.out(faults)
  if rules.engine.items.any(item => item.role is :essential_function and out.has(item.name)) {
    return :forbidden
  }

  var offers = List<List<Remaining>>()
  for entry in rules.entries {
    if applies(entry, out) { offers.push(situation.choices(entry, out)) }
  }

  left = best_shared(offers) else return :forbidden
  if left == no_limits { :unrestricted } else { :time_limited(left) }
}

pub fn Verdict.is_better_than(self, other: Verdict) -> Bool {
  match (self, other) {
    (:forbidden, _) | (_, :unrestricted) => false
    (:unrestricted, _) | (_, :forbidden) => true
    (:time_limited(mine), :time_limited(theirs)) => mine > theirs
  }
}
