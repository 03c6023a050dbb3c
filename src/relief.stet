// Finds the relief conditions that a verdict requires.
import ./remaining { covers_all }
import ./tables { Entry, Tables }
import ./verdict { Situation, Verdict, applies }

fn mentions(entry: Entry, condition: Text) -> Bool {
  entry.allowances.any(allowance => allowance.conditions.any(name => name == condition))
}

// Returns met conditions that would still give `outcome`, the verdict with these faults, if no
// others were met. They're sorted, and none can be spared.
//
// Doing without a condition can only take choices away, and only through the entries that mention
// it. So just those are looked at again, which is far quicker than judging the whole engine.
pub fn required_conditions(
  rules: Tables,
  situation: Situation,
  faults: Set<Text>,
  outcome: Verdict,
) -> List<Text> {
  if situation.conditions.is_empty() { return [] }

  out = rules.engine.out(faults)
  applicable = rules.entries.filter(entry => applies(entry, out))
  choices = outcome.choices()
  var trial = copy situation
  for name in reverse situation.conditions.keys().sorted() {
    trial.conditions.swap_remove(name)
    is_needed = applicable.any(entry => {
      mentions(entry, name) and not covers_all(trial.choices(entry, out), choices)
    })

    if is_needed { trial.conditions.add(name) }
  }

  trial.conditions.keys().sorted()
}
