// What the right verdict for a whole case is, in terms of the tables and the case alone. None of
// this runs, and it calls nothing that `assess` does, so that one slip can't change both.
part proofs/meaning

import ../dispatch { Assessment, Case, Repair, assess }
import ./engine { has_role, members, more_faults_put_more_out, out_with, same_faults_put_same_out }
import ./history { Event, clock_start, faults_after, is_open_fault, is_possible, out_after }
import ./remaining { Remaining, is_within_one }
import ./relief
import ./repairs
import ./tables { Allowance, Entry, Tables, is_listed }
import ./verdict { Situation, Verdict, granted, has_room, is_no_better, is_well_formed }

pub spec fn is_valid(rules: Tables, case: Case) -> Bool {
  is_possible(rules.engine.items, case.history, case.now)
    and every condition in case.conditions { rules.conditions.has(condition) }
}

// A combination has been out only for as long as each of its members has.
spec fn lasts(
  rules: Tables,
  case: Case,
  entry: Entry,
  allowance: Allowance,
  wanted: Remaining,
) -> Bool {
  (any name in entry.combination {
    began = clock_start(rules.engine.items, case.history, case.now, name)
    has_room(allowance.hours?.minutes, case.now.hours.minutes - began.hours.minutes, wanted.minutes)
  })
    and any name in entry.combination {
      began = clock_start(rules.engine.items, case.history, case.now, name)
      has_room(allowance.flights, case.now.flights - began.flights, wanted.flights)
    }
}

spec fn is_excused(
  rules: Tables,
  case: Case,
  out: SpecSet<Text>,
  entry: Entry,
  wanted: Remaining,
) -> Bool {
  any allowance in entry.allowances {
    (every backup in allowance.backups { not out.has(backup) })
      and (every condition in allowance.conditions { case.conditions.has(condition) })
      and lasts(rules, case, entry, allowance, wanted)
  }
}

// Whether the tables let the engine fly on for `wanted`, with these faults and the case's clocks.
spec fn permits(rules: Tables, case: Case, faults: SpecSet<Text>, wanted: Remaining) -> Bool {
  out = out_with(rules.engine.items, faults)
  (wanted.minutes.is_unlimited or wanted.minutes.count >= case.next_flight.minutes)
    and (wanted.flights.is_unlimited or wanted.flights.count >= 1)
    and (every fault: Text {
      if faults.has(fault) { is_listed(rules.entries, fault) }
    })
    and (every item in rules.engine.items {
      item.role != :essential_function or not out.has(item.name)
    })
    and every entry in rules.entries {
      if entry.combination.all(name => out.has(name)) {
        is_excused(rules, case, out, entry, wanted)
      }
    }
}

// The tables permit what `outcome` grants, and it grants all that they permit.
pub spec fn is_verdict_with(
  rules: Tables,
  case: Case,
  faults: SpecSet<Text>,
  outcome: Verdict,
) -> Bool {
  is_well_formed(outcome)
    and (every left in granted(outcome) { permits(rules, case, faults, left) })
    and every wanted: Remaining {
      if permits(rules, case, faults, wanted) { is_within_one(wanted, granted(outcome)) }
    }
}

pub spec fn is_verdict(rules: Tables, case: Case, outcome: Verdict) -> Bool {
  is_verdict_with(rules, case, faults_after(case.history), outcome)
}

spec fn differ_only_in_conditions(one: Case, other: Case) -> Bool {
  one.history == other.history and one.now == other.now and one.next_flight == other.next_flight
}

// The required conditions are some of the case's, sorted. If no others were met, the verdict would
// be the same with all of them, and wouldn't with just some.
pub spec fn requires_just(
  rules: Tables,
  case: Case,
  faults: SpecSet<Text>,
  outcome: Verdict,
  required: [Text],
) -> Bool {
  opaque

  (every name in required { case.conditions.any(each => each == name) })
    and (every i in 1..required.size { required[i - 1] < required[i] })
    and every other: Case {
      if differ_only_in_conditions(case, other)
          and every name in other.conditions { required.has(name) } {
        is_verdict_with(rules, other, faults, outcome)
          == every name in required { other.conditions.any(each => each == name) }
      }
    }
}

pub spec fn faults_left(case: Case, repaired: SpecSet<Text>) -> SpecSet<Text> {
  faults_after(case.history).difference(repaired)
}

// Whether the fault that this event reports may be carried for `left` more. It needs an allowance
// of its own, with no backup that is out or has an open fault, and whose limits aren't passed even
// when they're counted from that event.
pub spec fn may_be_carried(rules: Tables, case: Case, report: Event, left: Remaining) -> Bool {
  any entry in rules.entries {
    entry.combination == [report.component] and any allowance in entry.allowances {
      (every backup in allowance.backups {
        not out_after(rules.engine.items, case.history).has(backup)
      })
        and (every at, event in case.history {
          not (is_open_fault(case.history, at)
            and allowance.backups.any(backup => backup == event.component))
        })
        and has_room(
          allowance.hours?.minutes,
          case.now.hours.minutes - report.hours.minutes,
          left.minutes,
        )
        and has_room(allowance.flights, case.now.flights - report.flights, left.flights)
    }
  }
}

// Whether an assessment's lists of faults and losses hold just the names that they should.
pub spec fn lists_what_is_out(rules: Tables, case: Case, found: Assessment) -> Bool {
  items = rules.engine.items
  every name: Text {
    has_failed = faults_after(case.history).has(name)
    is_lost = out_after(items, case.history).has(name) and not has_failed
    found.faults.has(name) == has_failed
      and found.unlisted_faults.has(name) == (has_failed and not is_listed(rules.entries, name))
      and found.lost_components.has(name) == (is_lost and has_role(items, name, :component))
      and found.lost_functions.has(name) == (is_lost and not has_role(items, name, :component))
      and found.lost_essential_functions.has(name)
        == (is_lost and has_role(items, name, :essential_function))
  }
}

// Whether a situation is the one that the case describes.
pub spec fn describes(rules: Tables, case: Case, situation: Situation) -> Bool {
  situation.history.now == case.now
    and situation.history.follows(rules.engine.items, case.history)
    and situation.next_flight == case.next_flight
    and every name: Text {
      situation.conditions.has(name) == any each in case.conditions { each == name }
    }
}
