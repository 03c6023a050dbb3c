// What the right verdict for a whole case is, in terms of the tables and the case alone. None of
// this runs, and it calls nothing that `assess` does, so that one slip can't change both.
part proofs/meaning, proofs/at_once, proofs/survey_rules

import ../dispatch { Assessment, Case, ListedSet, Repair, Survey, Tally, assess, survey }
import ./clocks { clock_start }
import ./engine { has_role, members, more_faults_put_more_out, out_with, same_faults_put_same_out }
import ./events { Event, Reading }
import ./fault_sets { has_each_once, is_set_of, sets_of }
import ./history_meaning {
  faults_after, is_possible, open_fault, out_after, reading_of, swaps_sound_parts,
}
import ./remaining { Remaining, is_within_one }
import ./relief
import ./repairs
import ./tables { Allowance, Entry, Tables, is_listed }
import ./verdict { Situation, Verdict, granted, has_room, is_no_better, is_well_formed }

pub spec fn is_valid(rules: Tables, case: Case) -> Bool {
  is_possible(rules.engine.items, case.history, case.now)
    and every condition in case.conditions { rules.conditions.has(condition) }
}

// A combination has been out only for as long as each of its members has.
spec fn lasts(
  rules: Tables,
  case: Case,
  entry: Entry,
  allowance: Allowance,
  wanted: Remaining,
) -> Bool {
  (any name in entry.combination {
    began = clock_start(rules.engine.items, case.history, case.now, name)
    has_room(allowance.hours?.minutes, case.now.hours.minutes - began.hours.minutes, wanted.minutes)
  })
    and any name in entry.combination {
      began = clock_start(rules.engine.items, case.history, case.now, name)
      has_room(allowance.flights, case.now.flights - began.flights, wanted.flights)
    }
}

spec fn is_excused(
  rules: Tables,
  case: Case,
  out: SpecSet<Text>,
  entry: Entry,
  wanted: Remaining,
) -> Bool {
  any allowance in entry.allowances {
    (every backup in allowance.backups { not out.has(backup) })
      and (every condition in allowance.conditions { case.conditions.has(condition) })
      and lasts(rules, case, entry, allowance, wanted)
  }
}

// Whether the tables let the engine fly on for `wanted`, with these faults and the case's clocks.
spec fn permits(rules: Tables, case: Case, faults: SpecSet<Text>, wanted: Remaining) -> Bool {
  out = out_with(rules.engine.items, faults)
  (wanted.minutes.is_unlimited or wanted.minutes.count >= case.next_flight.minutes)
    and (wanted.flights.is_unlimited or wanted.flights.count >= 1)
    and (every fault: Text {
      if faults.has(fault) { is_listed(rules.entries, fault) }
    })
    and (every item in rules.engine.items {
      item.role != :essential_function or not out.has(item.name)
    })
    and every entry in rules.entries {
      if entry.combination.all(name => out.has(name)) {
        is_excused(rules, case, out, entry, wanted)
      }
    }
}

// The tables permit what `outcome` grants, and it grants all that they permit.
pub spec fn is_verdict_with(
  rules: Tables,
  case: Case,
  faults: SpecSet<Text>,
  outcome: Verdict,
) -> Bool {
  is_well_formed(outcome)
    and (every left in granted(outcome) { permits(rules, case, faults, left) })
    and every wanted: Remaining {
      if permits(rules, case, faults, wanted) { is_within_one(wanted, granted(outcome)) }
    }
}

pub spec fn is_verdict(rules: Tables, case: Case, outcome: Verdict) -> Bool {
  is_verdict_with(rules, case, faults_after(case.history), outcome)
}

spec fn differ_only_in_conditions(one: Case, other: Case) -> Bool {
  one.history == other.history and one.now == other.now and one.next_flight == other.next_flight
}

// The required conditions are some of the case's, sorted. If no others were met, the verdict would
// be the same with all of them, and wouldn't with just some.
pub spec fn requires_just(
  rules: Tables,
  case: Case,
  faults: SpecSet<Text>,
  outcome: Verdict,
  required: [Text],
) -> Bool {
  opaque

  (every name in required { case.conditions.any(each => each == name) })
    and (every i in 1..required.size { required[i - 1] < required[i] })
    and every other: Case {
      if differ_only_in_conditions(case, other)
          and every name in other.conditions { required.has(name) } {
        is_verdict_with(rules, other, faults, outcome)
          == every name in required { other.conditions.any(each => each == name) }
      }
    }
}

pub spec fn faults_left(case: Case, repaired: SpecSet<Text>) -> SpecSet<Text> {
  faults_after(case.history).difference(repaired)
}

// No set of repairs that would permit anything more is smaller than the first suggestion. None that
// would give unrestricted is smaller than all the suggestions that do.
pub spec fn suggests_the_smallest(
  rules: Tables,
  case: Case,
  present: Verdict,
  suggested: [Repair],
) -> Bool {
  opaque

  every repaired: SpecSet<Text> {
    every outcome: Verdict {
      if is_verdict_with(rules, case, faults_left(case, repaired), outcome)
          and not is_no_better(outcome, present) {
        suggested.size > 0
          and suggested[0].components.size <= repaired.size()
          and if outcome is :unrestricted {
            any repair in suggested {
              repair.verdict is :unrestricted and repair.components.size <= repaired.size()
            }
          }
      }
    }
  }
}

// Whether the fault that this event reports may be carried for `left` more, in the position that
// it's in now. It needs an allowance of that position's own, with no backup that is out or has an
// open fault, and whose limits aren't passed even when they're counted from that event.
pub spec fn may_be_carried(
  rules: Tables,
  case: Case,
  report: Event,
  position: Text,
  left: Remaining,
) -> Bool {
  any entry in rules.entries {
    entry.combination == [position] and any allowance in entry.allowances {
      (every backup in allowance.backups {
        not out_after(rules.engine.items, case.history).has(backup)
      })
        and (every at in 0..case.history.size {
          every backup in allowance.backups { open_fault(case.history, at) != backup }
        })
        and has_room(
          allowance.hours?.minutes,
          case.now.hours.minutes - report.hours.minutes,
          left.minutes,
        )
        and has_room(allowance.flights, case.now.flights - report.flights, left.flights)
    }
  }
}

// Whether an assessment's lists of faults and losses hold just the names that they should.
pub spec fn lists_what_is_out(rules: Tables, case: Case, found: Assessment) -> Bool {
  items = rules.engine.items
  every name: Text {
    has_failed = faults_after(case.history).has(name)
    is_lost = out_after(items, case.history).has(name) and not has_failed
    found.faults.has(name) == has_failed
      and found.unlisted_faults.has(name) == (has_failed and not is_listed(rules.entries, name))
      and found.lost_components.has(name) == (is_lost and has_role(items, name, :component))
      and found.lost_functions.has(name) == (is_lost and not has_role(items, name, :component))
      and found.lost_essential_functions.has(name)
        == (is_lost and has_role(items, name, :essential_function))
  }
}

// Whether a situation is the one that the case describes.
pub spec fn describes(rules: Tables, case: Case, situation: Situation) -> Bool {
  situation.history.now == case.now
    and situation.history.follows(rules.engine.items, case.history)
    and situation.next_flight == case.next_flight
    and every name: Text {
      situation.conditions.has(name) == any each in case.conditions { each == name }
    }
}

// The rest says what the right survey is. proofs/survey_rules.stet ties it to what `assess` gives.

// The least that a case asks for when it gives no next flight.
pub spec fn is_some_flight(wanted: Remaining) -> Bool {
  (wanted.minutes.is_unlimited or wanted.minutes.count >= 1)
    and (wanted.flights.is_unlimited or wanted.flights.count >= 1)
}

spec fn is_excused_at_once(
  entry: Entry,
  met: SpecSet<Text>,
  out: SpecSet<Text>,
  wanted: Remaining,
) -> Bool {
  any allowance in entry.allowances {
    (every backup in allowance.backups { not out.has(backup) })
      and (every condition in allowance.conditions { met.has(condition) })
      and has_room(allowance.hours?.minutes, 0, wanted.minutes)
      and has_room(allowance.flights, 0, wanted.flights)
  }
}

// Whether the tables let the engine fly on for `wanted`, if these faults have only just appeared.
pub spec fn permits_at_once(
  rules: Tables,
  met: SpecSet<Text>,
  faults: [Text],
  wanted: Remaining,
) -> Bool {
  opaque

  out = out_with(rules.engine.items, SpecSet.of(faults))
  is_some_flight(wanted)
    and (every fault in faults { is_listed(rules.entries, fault) })
    and (every item in rules.engine.items {
      item.role != :essential_function or not out.has(item.name)
    })
    and every entry in rules.entries {
      if entry.combination.all(name => out.has(name)) {
        is_excused_at_once(entry, met, out, wanted)
      }
    }
}

pub spec fn is_verdict_at_once(
  rules: Tables,
  met: SpecSet<Text>,
  faults: [Text],
  outcome: Verdict,
) -> Bool {
  opaque

  is_well_formed(outcome)
    and (every left in granted(outcome) { permits_at_once(rules, met, faults, left) })
    and every wanted: Remaining {
      if permits_at_once(rules, met, faults, wanted) { is_within_one(wanted, granted(outcome)) }
    }
}

// Whether no clock has run in this situation, and it gives no next flight.
pub spec fn is_at_once(situation: Situation, met: SpecSet<Text>) -> Bool {
  situation.next_flight.minutes == 1 and every name: Text {
    situation.history.clock_start(name) == situation.history.now
      and situation.conditions.has(name) == met.has(name)
  }
}

// Whether `tally` counts each of these sets under its verdict.
pub spec fn is_tally_of(
  rules: Tables,
  met: SpecSet<Text>,
  sets: [List<Text>],
  tally: Tally,
) -> Bool {
  tally.unrestricted == sets.count(set => is_verdict_at_once(rules, met, set, :unrestricted))
    and tally.forbidden == sets.count(set => is_verdict_at_once(rules, met, set, :forbidden))
    and tally.unrestricted + tally.time_limited + tally.forbidden == sets.size
}

// Whether `tally` counts each set of its size just once. `sets_of` only supplies a list of them,
// which `has_each_once` checks.
pub spec fn counts_each_once(
  rules: Tables,
  met: SpecSet<Text>,
  names: [Text],
  tally: Tally,
) -> Bool {
  opaque

  if sets_of(names, tally.size) returns sets {
    has_each_once(names, tally.size, sets) and is_tally_of(rules, met, sets, tally)
  }
}

// A listed set has the right verdict, and requires only conditions that are met.
pub spec fn is_right_line(rules: Tables, met: SpecSet<Text>, set: ListedSet) -> Bool {
  is_verdict_at_once(rules, met, set.faults, set.verdict)
    and every name in set.required_conditions { met.has(name) }
}

pub spec fn is_inside(smaller: [Text], faults: [Text]) -> Bool {
  every name in smaller { faults.has(name) }
}

// Whether each listed set within `faults` grants `wanted`, and requires only what's in `met`.
pub spec fn lines_allow(
  listed: [ListedSet],
  faults: [Text],
  met: SpecSet<Text>,
  wanted: Remaining,
) -> Bool {
  every set in listed {
    if is_inside(set.faults, faults) {
      is_within_one(wanted, granted(set.verdict))
        and every name in set.required_conditions { met.has(name) }
    }
  }
}

// Whoever keeps to the lines of the listed sets within `faults` does only what the tables permit,
// whichever other conditions are met.
pub spec fn hides_nothing(rules: Tables, listed: [ListedSet], faults: [Text]) -> Bool {
  opaque

  every met: SpecSet<Text> {
    every wanted: Remaining {
      if is_some_flight(wanted) and lines_allow(listed, faults, met, wanted) {
        permits_at_once(rules, met, faults, wanted)
      }
    }
  }
}

pub spec fn is_survey(
  rules: Tables,
  largest: Int,
  met: SpecSet<Text>,
  names: [Text],
  found: Survey,
) -> Bool {
  found.counts.size == largest
    and (every at, tally in found.counts {
      tally.size == at + 1 and counts_each_once(rules, met, names, tally)
    })
    and (every set in found.listed { is_right_line(rules, met, set) })
    and every faults: List<Text> {
      if 1 <= faults.size <= largest and is_set_of(names, faults.size, faults) {
        hides_nothing(rules, found.listed, faults)
      }
    }
}
