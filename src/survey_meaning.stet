// What the right survey is, in terms of the tables alone. None of this runs. It's kept apart from
// the code that it checks, so that one slip can't change both. It does call `sets_of`, but checks
// the answer, and `is_at_once` looks inside a Situation. proofs/survey_rules.stet ties a survey to
// what `assess` gives.
part proofs/survey_meaning, proofs/survey_rules

import ../dispatch { Case, ListedSet, Survey, Tally, assess, survey }
import ./case_meaning { differ_only_in_conditions, is_valid, is_verdict, permits }
import ./clocks { clock_start }
import ./engine { has_role, more_faults_put_more_out, out_with, same_faults_put_same_out }
import ./events { Event, Reading }
import ./fault_sets { has_each_once, is_set_of, sets_of }
import ./history_meaning { faults_after, is_possible, reading_of }
import ./relief
import ./remaining { Remaining, is_within_one }
import ./tables { Entry, Tables, is_listed }
import ./verdict { Situation, Verdict, granted, has_room, is_no_better, is_well_formed }

// The least that a case asks for when it gives no next flight.
pub spec fn is_some_flight(wanted: Remaining) -> Bool {
  (wanted.minutes.is_unlimited or wanted.minutes.count >= 1)
    and (wanted.flights.is_unlimited or wanted.flights.count >= 1)
}

spec fn is_excused_at_once(
  entry: Entry,
  met: SpecSet<Text>,
  out: SpecSet<Text>,
  wanted: Remaining,
) -> Bool {
  any allowance in entry.allowances {
    (every backup in allowance.backups { not out.has(backup) })
      and (every condition in allowance.conditions { met.has(condition) })
      and has_room(allowance.hours?.minutes, 0, wanted.minutes)
      and has_room(allowance.flights, 0, wanted.flights)
  }
}

// Whether the tables let the engine fly on for `wanted`, if these faults have only just appeared.
pub spec fn permits_at_once(
  rules: Tables,
  met: SpecSet<Text>,
  faults: [Text],
  wanted: Remaining,
) -> Bool {
  opaque

  out = out_with(rules.engine.items, SpecSet.of(faults))
  is_some_flight(wanted)
    and (every fault in faults { is_listed(rules.entries, fault) })
    and (every item in rules.engine.items {
      item.role != :essential_function or not out.has(item.name)
    })
    and every entry in rules.entries {
      if entry.combination.all(name => out.has(name)) {
        is_excused_at_once(entry, met, out, wanted)
      }
    }
}

pub spec fn is_verdict_at_once(
  rules: Tables,
  met: SpecSet<Text>,
  faults: [Text],
  outcome: Verdict,
) -> Bool {
  opaque

  is_well_formed(outcome)
    and (every left in granted(outcome) { permits_at_once(rules, met, faults, left) })
    and every wanted: Remaining {
      if permits_at_once(rules, met, faults, wanted) { is_within_one(wanted, granted(outcome)) }
    }
}

// Whether no clock has run in this situation, and it gives no next flight.
pub spec fn is_at_once(situation: Situation, met: SpecSet<Text>) -> Bool {
  situation.next_flight.minutes == 1 and every name: Text {
    situation.history.clock_start(name) == situation.history.now
      and situation.conditions.has(name) == met.has(name)
  }
}

// Whether `tally` counts each of these sets under its verdict.
pub spec fn is_tally_of(
  rules: Tables,
  met: SpecSet<Text>,
  sets: [List<Text>],
  tally: Tally,
) -> Bool {
  tally.unrestricted == sets.count(set => is_verdict_at_once(rules, met, set, :unrestricted))
    and tally.forbidden == sets.count(set => is_verdict_at_once(rules, met, set, :forbidden))
    and tally.unrestricted + tally.time_limited + tally.forbidden == sets.size
}

// Whether `tally` counts each set of its size just once. `sets_of` only supplies a list of them,
// which `has_each_once` checks.
pub spec fn counts_each_once(
  rules: Tables,
  met: SpecSet<Text>,
  names: [Text],
  tally: Tally,
) -> Bool {
  opaque

  if sets_of(names, tally.size) returns sets {
    has_each_once(names, tally.size, sets) and is_tally_of(rules, met, sets, tally)
  }
}

// A listed set has the right verdict, and requires only conditions that are met.
pub spec fn is_right_line(rules: Tables, met: SpecSet<Text>, set: ListedSet) -> Bool {
  is_verdict_at_once(rules, met, set.faults, set.verdict)
    and every name in set.required_conditions { met.has(name) }
}

pub spec fn is_inside(smaller: [Text], faults: [Text]) -> Bool {
  every name in smaller { faults.has(name) }
}

// Whether each listed set within `faults` grants `wanted`, and requires only what's in `met`.
pub spec fn lines_allow(
  listed: [ListedSet],
  faults: [Text],
  met: SpecSet<Text>,
  wanted: Remaining,
) -> Bool {
  every set in listed {
    if is_inside(set.faults, faults) {
      is_within_one(wanted, granted(set.verdict))
        and every name in set.required_conditions { met.has(name) }
    }
  }
}

// Whoever keeps to the lines of the listed sets within `faults` does only what the tables permit,
// whichever other conditions are met.
pub spec fn hides_nothing(rules: Tables, listed: [ListedSet], faults: [Text]) -> Bool {
  opaque

  every met: SpecSet<Text> {
    every wanted: Remaining {
      if is_some_flight(wanted) and lines_allow(listed, faults, met, wanted) {
        permits_at_once(rules, met, faults, wanted)
      }
    }
  }
}

pub spec fn is_survey(
  rules: Tables,
  largest: Int,
  met: SpecSet<Text>,
  names: [Text],
  found: Survey,
) -> Bool {
  found.counts.size == largest
    and (every at, tally in found.counts {
      tally.size == at + 1 and counts_each_once(rules, met, names, tally)
    })
    and (every set in found.listed { is_right_line(rules, met, set) })
    and every faults: List<Text> {
      if 1 <= faults.size <= largest and is_set_of(names, faults.size, faults) {
        hides_nothing(rules, found.listed, faults)
      }
    }
}
