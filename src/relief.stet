// Finds the relief conditions that a verdict requires.
part proofs/relief

import ./engine { members, out_with }
import ./history { History }
import ./remaining { Remaining, covers_all }
import ./tables { Entry, Tables }
import ./verdict { Situation, Verdict, applies, fits_next_flight, granted, is_best, lasts }

pub spec fn is_excused_under(
  entry: Entry,
  past: History,
  out: SpecSet<Text>,
  met: SpecSet<Text>,
  wanted: Remaining,
) -> Bool {
  any allowance in entry.allowances {
    (every backup in allowance.backups { not out.has(backup) })
      and (every condition in allowance.conditions { met.has(condition) })
      and lasts(allowance, entry, past, wanted)
  }
}

// Whether each entry that applies would still cover each choice, if just these conditions were met.
pub spec fn holds_under(
  entries: [Entry],
  past: History,
  out: SpecSet<Text>,
  met: SpecSet<Text>,
  choices: [Remaining],
) -> Bool {
  opaque

  every entry in entries {
    if entry.combination.all(name => out.has(name)) {
      every left in choices { is_excused_under(entry, past, out, met, left) }
    }
  }
}

// The choices hold under all of these conditions, but not under just some of them.
pub spec fn needs_just(
  entries: [Entry],
  past: History,
  out: SpecSet<Text>,
  required: SpecSet<Text>,
  choices: [Remaining],
) -> Bool {
  holds_under(entries, past, out, required, choices) and every met: SpecSet<Text> {
    if required.has_all(met) and holds_under(entries, past, out, met, choices) {
      met.has_all(required)
    }
  }
}

// `required` lists met conditions in order, and the verdict needs just those.
pub spec fn are_required(
  rules: Tables,
  situation: Situation,
  faults: SpecSet<Text>,
  outcome: Verdict,
  required: [Text],
) -> Bool {
  opaque

  out = out_with(rules.engine.items, faults)
  (every name in required { situation.conditions.has(name) })
    and (every i in 1..required.size { required[i - 1] < required[i] })
    and needs_just(rules.entries, situation.history, out, SpecSet.of(required), granted(outcome))
}

fn mentions(entry: Entry, condition: Text) -> Bool {
  entry.allowances.any(allowance => allowance.conditions.any(name => name == condition))
}

fn covers(entry: Entry, situation: Situation, out: Set<Text>, choices: [Remaining]) -> Bool {
  claim if every left in choices { fits_next_flight(situation, left) } {
    result == every left in choices {
      is_excused_under(entry, situation.history, members(out), members(situation.conditions), left)
    }
  }

  covers_all(situation.choices(entry, out), choices)
}

// Whether a choice has been lost, now that `dropped` is no longer met. Only the entries that
// mention it are looked at, which is far quicker than judging the whole engine again.
fn is_missed(
  dropped: Text,
  applicable: [Entry],
  situation: Situation,
  out: Set<Text>,
  choices: [Remaining],
) -> Bool {
  spec met = members(situation.conditions)
  proved require every entry in applicable { applies(entry, out) }
  claim if (every left in choices { fits_next_flight(situation, left) })
      and holds_under(applicable, situation.history, members(out), met.with_key(dropped), choices) {
    result == not holds_under(applicable, situation.history, members(out), met, choices)
  }

  applicable.any(entry => mentions(entry, dropped) and not covers(entry, situation, out, choices))
}

// Drops each met condition that the choices can do without. Fewer conditions never permit more, so
// one that's missed when it's tried is still needed at the end.
fn conditions_needed(
  situation: Situation,
  applicable: [Entry],
  out: Set<Text>,
  choices: [Remaining],
) -> Set<Text> {
  proved require every entry in applicable { applies(entry, out) }
  proved require every left in choices { fits_next_flight(situation, left) }
  proved require holds_under(
    applicable,
    situation.history,
    members(out),
    members(situation.conditions),
    choices,
  )
  claim members(situation.conditions).has_all(members(result))
  claim needs_just(applicable, situation.history, members(out), members(result), choices)

  names = situation.conditions.keys().sorted()
  prove every name: Text { names.has(name) == situation.conditions.has(name) }
  var trial = copy situation
  for at, name in reverse names {
    invariant identical(trial, Situation { ..situation, conditions: trial.conditions })
    invariant members(situation.conditions).has_all(members(trial.conditions))
    invariant holds_under(
      applicable,
      situation.history,
      members(out),
      members(trial.conditions),
      choices,
    )
    invariant every met: SpecSet<Text> {
      if members(trial.conditions).has_all(met)
          and holds_under(applicable, situation.history, members(out), met, choices) {
        every done in names[at..] {
          if trial.conditions.has(done) { met.has(done) }
        }
      }
    }

    spec before = members(trial.conditions)
    trial.conditions.swap_remove(name)
    spec fewer = members(trial.conditions)
    prove fewer.with_key(name).has_all(before)
    if is_missed(name, applicable, trial, out, choices) {
      trial.conditions.add(name)
      prove members(trial.conditions).has_all(before)
      prove every met: SpecSet<Text> {
        if members(trial.conditions).has_all(met) and not met.has(name) { fewer.has_all(met) }
      }
    }

    prove before.has_all(members(trial.conditions))
  }

  trial.conditions
}

// Returns met conditions that would still give `outcome`, the verdict with these faults, if no
// others were met. They're sorted, and none can be spared.
pub fn required_conditions(
  rules: Tables,
  situation: Situation,
  faults: Set<Text>,
  outcome: Verdict,
) -> List<Text> {
  proved require is_best(rules, situation, members(faults), outcome)
  claim are_required(rules, situation, members(faults), outcome, result)

  proof a_verdict_holds_under_its_conditions(rules, situation, members(faults), outcome)
  if situation.conditions.is_empty() { return [] }

  out = rules.engine.out(faults)
  applicable = rules.entries.filter(entry => applies(entry, out))
  spec all_out = out_with(rules.engine.items, members(faults))
  proof only_what_applies_counts(
    rules.entries,
    applicable,
    situation.history,
    all_out,
    members(out),
    granted(outcome),
  )
  needed = conditions_needed(situation, applicable, out, outcome.choices())
  required = needed.keys().sorted()
  prove every name: Text { required.has(name) == needed.has(name) }
  prove SpecSet.of(required) == members(needed)
  required
}
