// Decides whether an engine may be dispatched, and for how long.
part proofs/verdict

import ./engine { members, more_faults_put_more_out, out_with }
import ./history { History }
import ./hours { Count, Hours }
import ./remaining {
  Amount, Remaining, all_cover, are_trade_offs, covers_all, exactly, is_within_one, no_limits,
  shared_choices, unlimited,
}
import ./tables { Allowance, Entry, Tables, is_listed }

pub type FlightTime = Hours where it.minutes > 0, "must be at least a minute"

// An engine that is waiting for its next flight, and the relief conditions that are met.
pub data Situation { history: History, conditions: Set<Text>, next_flight: FlightTime }

// A time limited verdict has one or more choices of time left, with the most minutes first.
pub type Verdict = unrestricted | time_limited(List<Remaining>) | forbidden

// Why an allowance can't be used. `too_few_minutes` holds the minutes that are left.
pub type Refusal = backup_out(Text) | condition_unmet(Text) | too_few_minutes(Int) | no_flights_left

pub type Standing = usable(Remaining) | refused(Refusal)

pub data AllowanceFinding { name: Text, standing: Standing }

// An entry that applies, and how each of its allowances stands.
pub data EntryFinding { combination: List<Text>, allowances: List<AllowanceFinding> }

// Whether a limit leaves room for `wanted` more, after `used`.
pub spec fn has_room(limit: Count?, used: Int, wanted: Amount) -> Bool {
  if limit is some(allowed) {
    not wanted.is_unlimited and used + wanted.count <= allowed
  } else {
    true
  }
}

// A combination has been out only for as long as each of its members has.
pub spec fn lasts(allowance: Allowance, entry: Entry, past: History, wanted: Remaining) -> Bool {
  (any name in entry.combination {
    used = past.now.hours.minutes - past.clock_start(name).hours.minutes
    has_room(allowance.hours?.minutes, used, wanted.minutes)
  })
    and any name in entry.combination {
      has_room(allowance.flights, past.now.flights - past.clock_start(name).flights, wanted.flights)
    }
}

spec fn is_backed(allowance: Allowance, situation: Situation, out: SpecSet<Text>) -> Bool {
  (every backup in allowance.backups { not out.has(backup) })
    and every condition in allowance.conditions { situation.conditions.has(condition) }
}

spec fn is_excused(
  entry: Entry,
  situation: Situation,
  out: SpecSet<Text>,
  wanted: Remaining,
) -> Bool {
  any allowance in entry.allowances {
    is_backed(allowance, situation, out) and lasts(allowance, entry, situation.history, wanted)
  }
}

spec fn all_excused(
  entries: [Entry],
  situation: Situation,
  out: SpecSet<Text>,
  wanted: Remaining,
) -> Bool {
  every entry in entries {
    if entry.combination.all(name => out.has(name)) { is_excused(entry, situation, out, wanted) }
  }
}

pub spec fn fits_next_flight(situation: Situation, left: Remaining) -> Bool {
  (left.minutes.is_unlimited or left.minutes.count >= situation.next_flight.minutes)
    and (left.flights.is_unlimited or left.flights.count >= 1)
}

// The whole rule: whether the tables let the engine fly on for `wanted`.
pub spec fn permits(
  rules: Tables,
  situation: Situation,
  faults: SpecSet<Text>,
  wanted: Remaining,
) -> Bool {
  out = out_with(rules.engine.items, faults)
  fits_next_flight(situation, wanted)
    and (every fault: Text {
      if faults.has(fault) { is_listed(rules.entries, fault) }
    })
    and (every item in rules.engine.items {
      item.role != :essential_function or not out.has(item.name)
    })
    and all_excused(rules.entries, situation, out, wanted)
}

pub spec fn granted(outcome: Verdict) -> [Remaining] {
  match outcome {
    :unrestricted => [no_limits]
    :time_limited(choices) => choices
    :forbidden => []
  }
}

// A time limited verdict is neither of the others in disguise, and has no choice to spare.
pub spec fn is_well_formed(outcome: Verdict) -> Bool {
  are_trade_offs(granted(outcome))
    and if outcome is :time_limited(choices) { choices.size > 0 and not choices.has(no_limits) }
}

// Whether `outcome` grants just what the tables permit with these faults.
pub spec fn is_best(
  rules: Tables,
  situation: Situation,
  faults: SpecSet<Text>,
  outcome: Verdict,
) -> Bool {
  opaque

  is_well_formed(outcome)
    and (every left in granted(outcome) { permits(rules, situation, faults, left) })
    and every wanted: Remaining {
      if permits(rules, situation, faults, wanted) { is_within_one(wanted, granted(outcome)) }
    }
}

// Whether `other` grants all that `outcome` does.
pub spec fn is_no_better(outcome: Verdict, other: Verdict) -> Bool {
  every left in granted(outcome) { is_within_one(left, granted(other)) }
}

pub fn applies(entry: Entry, out: Set<Text>) -> Bool {
  entry.combination.all(name => out.has(name))
}

// An entry's clock starts when the last of its combination goes out. The entries for the earlier
// faults still apply, on their own clocks.
fn remaining_of(allowance: Allowance, entry: Entry, past: History) -> Remaining {
  claim every wanted: Remaining {
    result.covers(wanted) == lasts(allowance, entry, past, wanted)
  }

  var minutes_began: Count = 0, flights_began: Count = 0
  for at, name in entry.combination {
    invariant every done in entry.combination[..at] {
      past.clock_start(done).hours.minutes <= minutes_began
        and past.clock_start(done).flights <= flights_began
    }

    invariant if at == 0 {
      minutes_began == 0 and flights_began == 0
    } else {
      (any done in entry.combination[..at] {
        past.clock_start(done).hours.minutes == minutes_began
      }) and any done in entry.combination[..at] { past.clock_start(done).flights == flights_began }
    }

    began = past.clock_start(name)
    minutes_began = max(minutes_began, began.hours.minutes)
    flights_began = max(flights_began, began.flights)
  }

  Remaining {
    minutes: left_of(allowance.hours?.minutes, past.now.hours.minutes - minutes_began),
    flights: left_of(allowance.flights, past.now.flights - flights_began),
  }
}

fn left_of(limit: Count?, used: Int) -> Amount {
  if limit is some(allowed) { exactly(allowed - used) } else { unlimited }
}

spec fn one_flight(minutes: Count) -> Remaining {
  Remaining { minutes: exactly(minutes), flights: exactly(1) }
}

// Says whether one of an entry's allowances can be used for the next flight.
pub fn Situation.standing(self, entry: Entry, allowance: Allowance, out: Set<Text>) -> Standing {
  // A refusal only offers time if a flight of that length could really be made.
  claim if result is :refused(:too_few_minutes(minutes)) and minutes > 0 {
    is_backed(allowance, self, members(out))
      and lasts(allowance, entry, @history, one_flight(minutes))
  }

  // It only blames the flights if not even the shortest one could be.
  claim if result is :refused(:no_flights_left) {
    not lasts(allowance, entry, @history, one_flight(1))
  }

  if allowance.backups.first_where(name => out.has(name)) is some(backup) {
    return :refused(:backup_out(backup))
  }

  if allowance.conditions.first_where(name => not @conditions.has(name)) is some(condition) {
    return :refused(:condition_unmet(condition))
  }

  left = remaining_of(allowance, entry, @history)
  if left.minutes >= exactly(1) and left.flights < exactly(1) { return :refused(:no_flights_left) }
  if left.minutes < exactly(@next_flight.minutes) {
    return :refused(:too_few_minutes(left.minutes.count))
  }

  :usable(left)
}

pub fn Situation.finding(self, entry: Entry, out: Set<Text>) -> EntryFinding {
  allowances = entry.allowances.map(allowance => {
    AllowanceFinding { name: allowance.name, standing: @standing(entry, allowance, out) }
  })

  EntryFinding { combination: entry.combination, allowances }
}

pub fn Situation.choices(self, entry: Entry, out: Set<Text>) -> List<Remaining> {
  claim every choice in result { fits_next_flight(self, choice) }
  claim every wanted: Remaining {
    if fits_next_flight(self, wanted) {
      (any choice in result { choice.covers(wanted) })
        == is_excused(entry, self, members(out), wanted)
    }
  }

  entry.allowances.filter_map(allowance => match @standing(entry, allowance, out) {
    :usable(left) => left
    :refused(_) => none
  })
}

// Returns the choices of each entry that applies.
fn Situation.offers(self, entries: [Entry], out: Set<Text>) -> List<List<Remaining>> {
  claim every offer in result {
    every choice in offer { fits_next_flight(self, choice) }
  }

  claim every wanted: Remaining {
    if fits_next_flight(self, wanted) {
      all_cover(result, wanted) == all_excused(entries, self, members(out), wanted)
    }
  }

  var offers = List<List<Remaining>>()
  for entry in entries {
    if applies(entry, out) { offers.push(@choices(entry, out)) }
  }

  offers
}

// Judges the engine as if it carried just these of its faults, and the others had been repaired a
// moment ago.
pub fn judge(rules: Tables, situation: Situation, faults: Set<Text>) -> Verdict {
  // The tables permit what is granted, and all that they permit is granted.
  claim every left in granted(result) { permits(rules, situation, members(faults), left) }

  claim every wanted: Remaining {
    if permits(rules, situation, members(faults), wanted) { is_within_one(wanted, granted(result)) }
  }

  claim is_well_formed(result)
  claim is_best(rules, situation, members(faults), result)

  // No engine flies with a fault unless that fault has an allowance of its own with no failed
  // backup.
  claim if result is not :forbidden {
    every fault in faults {
      any entry in rules.entries {
        entry.combination == [fault] and any allowance in entry.allowances {
          every backup in allowance.backups { not faults.has(backup) }
        }
      }
    }
  } by {
    each_fault_has_a_sound_allowance(rules, situation, faults, granted(result)[0])
  }

  if not rules.listed.has_all(faults) { return :forbidden }

  out = rules.engine.out(faults)
  if rules.engine.items.any(item => item.role is :essential_function and out.has(item.name)) {
    return :forbidden
  }

  proof same_out_is_excused_alike(
    rules.entries,
    situation,
    members(out),
    out_with(rules.engine.items, members(faults)),
  )
  choices = shared_choices(situation.offers(rules.entries, out))
  if choices.is_empty() { return :forbidden }
  if choices.has(no_limits) { :unrestricted } else { :time_limited(choices) }
}

// The choices of time left, whatever the category.
pub fn Verdict.choices(self) -> List<Remaining> {
  claim result == granted(self)

  match self {
    :unrestricted => [no_limits]
    :time_limited(choices) => choices
    :forbidden => []
  }
}

// Whether this verdict permits all that the other does, and more. It may be that neither is better.
pub fn Verdict.is_better_than(self, other: Verdict) -> Bool {
  claim result == (is_no_better(other, self) and not is_no_better(self, other))

  (mine, theirs) = (@choices(), other.choices())
  covers_all(mine, theirs) and not covers_all(theirs, mine)
}
