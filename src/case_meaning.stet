// What the right assessment of a case is, in terms of the tables and the case alone. None of this
// runs. It's kept apart from the code that it checks, however alike they look, so that one slip
// can't change both. Only `describes` looks inside that code, to tie a Situation to its case.
part proofs/case_meaning, proofs/case_rules

import ../dispatch { Assessment, Case, Repair, assess }
import ./clocks { clock_start }
import ./engine { has_role, members, more_faults_put_more_out, out_with, same_faults_put_same_out }
import ./events { Event }
import ./history_meaning {
  faults_after, is_possible, open_fault, out_after, reading_of, swaps_sound_parts,
}
import ./relief
import ./remaining { Remaining, is_within_one }
import ./repairs
import ./tables { Allowance, Entry, Tables, is_listed }
import ./verdict { Situation, Verdict, granted, has_room, is_no_better, is_well_formed }

pub spec fn is_valid(rules: Tables, case: Case) -> Bool {
  is_possible(rules.engine.items, case.history, case.now)
    and every condition in case.conditions { rules.conditions.has(condition) }
}

// A combination has been out only for as long as each of its members has.
spec fn lasts(
  rules: Tables,
  case: Case,
  entry: Entry,
  allowance: Allowance,
  wanted: Remaining,
) -> Bool {
  (any name in entry.combination {
    began = clock_start(rules.engine.items, case.history, case.now, name)
    has_room(allowance.hours?.minutes, case.now.hours.minutes - began.hours.minutes, wanted.minutes)
  })
    and any name in entry.combination {
      began = clock_start(rules.engine.items, case.history, case.now, name)
      has_room(allowance.flights, case.now.flights - began.flights, wanted.flights)
    }
}

spec fn is_excused(
  rules: Tables,
  case: Case,
  out: SpecSet<Text>,
  entry: Entry,
  wanted: Remaining,
) -> Bool {
  any allowance in entry.allowances {
    (every backup in allowance.backups { not out.has(backup) })
      and (every condition in allowance.conditions { case.conditions.has(condition) })
      and lasts(rules, case, entry, allowance, wanted)
  }
}

// Whether the tables let the engine fly on for `wanted`, with these faults and the case's clocks.
pub spec fn permits(rules: Tables, case: Case, faults: SpecSet<Text>, wanted: Remaining) -> Bool {
  out = out_with(rules.engine.items, faults)
  (wanted.minutes.is_unlimited or wanted.minutes.count >= case.next_flight.minutes)
    and (wanted.flights.is_unlimited or wanted.flights.count >= 1)
    and (every fault: Text {
      if faults.has(fault) { is_listed(rules.entries, fault) }
    })
    and (every item in rules.engine.items {
      item.role != :essential_function or not out.has(item.name)
    })
    and every entry in rules.entries {
      if entry.combination.all(name => out.has(name)) {
        is_excused(rules, case, out, entry, wanted)
      }
    }
}

// The tables permit what `outcome` grants, and it grants all that they permit.
pub spec fn is_verdict_with(
  rules: Tables,
  case: Case,
  faults: SpecSet<Text>,
  outcome: Verdict,
) -> Bool {
  is_well_formed(outcome)
    and (every left in granted(outcome) { permits(rules, case, faults, left) })
    and every wanted: Remaining {
      if permits(rules, case, faults, wanted) { is_within_one(wanted, granted(outcome)) }
    }
}

pub spec fn is_verdict(rules: Tables, case: Case, outcome: Verdict) -> Bool {
  is_verdict_with(rules, case, faults_after(case.history), outcome)
}

pub spec fn differ_only_in_conditions(one: Case, other: Case) -> Bool {
  one.history == other.history and one.now == other.now and one.next_flight == other.next_flight
}

// The required conditions are some of the case's, sorted. If no others were met, the verdict would
// be the same with all of them, and wouldn't with just some.
pub spec fn requires_just(
  rules: Tables,
  case: Case,
  faults: SpecSet<Text>,
  outcome: Verdict,
  required: [Text],
) -> Bool {
  opaque

  (every name in required { case.conditions.any(each => each == name) })
    and (every i in 1..required.size { required[i - 1] < required[i] })
    and every other: Case {
      if differ_only_in_conditions(case, other)
          and every name in other.conditions { required.has(name) } {
        is_verdict_with(rules, other, faults, outcome)
          == every name in required { other.conditions.any(each => each == name) }
      }
    }
}

pub spec fn faults_left(case: Case, repaired: SpecSet<Text>) -> SpecSet<Text> {
  faults_after(case.history).difference(repaired)
}

// No set of repairs that would permit anything more is smaller than the first suggestion. None that
// would give unrestricted is smaller than all the suggestions that do.
pub spec fn suggests_the_smallest(
  rules: Tables,
  case: Case,
  present: Verdict,
  suggested: [Repair],
) -> Bool {
  opaque

  every repaired: SpecSet<Text> {
    every outcome: Verdict {
      if is_verdict_with(rules, case, faults_left(case, repaired), outcome)
          and not is_no_better(outcome, present) {
        suggested.size > 0
          and suggested[0].components.size <= repaired.size()
          and if outcome is :unrestricted {
            any repair in suggested {
              repair.verdict is :unrestricted and repair.components.size <= repaired.size()
            }
          }
      }
    }
  }
}

// Whether the fault that this event reports may be carried for `left` more, in the position that
// it's in now. It needs an allowance of that position's own, with no backup that is out or has an
// open fault, and whose limits aren't passed even when they're counted from that event.
pub spec fn may_be_carried(
  rules: Tables,
  case: Case,
  report: Event,
  position: Text,
  left: Remaining,
) -> Bool {
  any entry in rules.entries {
    entry.combination == [position] and any allowance in entry.allowances {
      (every backup in allowance.backups {
        not out_after(rules.engine.items, case.history).has(backup)
      })
        and (every at in 0..case.history.size {
          every backup in allowance.backups { open_fault(case.history, at) != backup }
        })
        and has_room(
          allowance.hours?.minutes,
          case.now.hours.minutes - report.hours.minutes,
          left.minutes,
        )
        and has_room(allowance.flights, case.now.flights - report.flights, left.flights)
    }
  }
}

// Whether an assessment's lists of faults and losses hold just the names that they should.
pub spec fn lists_what_is_out(rules: Tables, case: Case, found: Assessment) -> Bool {
  items = rules.engine.items
  every name: Text {
    has_failed = faults_after(case.history).has(name)
    is_lost = out_after(items, case.history).has(name) and not has_failed
    found.faults.has(name) == has_failed
      and found.unlisted_faults.has(name) == (has_failed and not is_listed(rules.entries, name))
      and found.lost_components.has(name) == (is_lost and has_role(items, name, :component))
      and found.lost_functions.has(name) == (is_lost and not has_role(items, name, :component))
      and found.lost_essential_functions.has(name)
        == (is_lost and has_role(items, name, :essential_function))
  }
}

// Whether a situation is the one that the case describes.
pub spec fn describes(rules: Tables, case: Case, situation: Situation) -> Bool {
  situation.history.now == case.now
    and situation.history.follows(rules.engine.items, case.history)
    and situation.next_flight == case.next_flight
    and every name: Text {
      situation.conditions.has(name) == any each in case.conditions { each == name }
    }
}
