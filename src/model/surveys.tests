// Checks surveys against the model.
import /dispatch { Case, ListedSet, OutWithNoEntry, Reasons, Tables, Tally, assess, survey }
import ./model {
  Choices, all_out, as_choices, fly, free, grounded, model_standing, model_verdict, permits_all,
  sets_within, works,
}
import ./worlds { all_at_once, component_names, condition_names, in_random_surveys, item_names }

// Every set of 1 to `largest` components, in a survey's order.
fn surveyed_sets(largest: Int) -> List<List<Text>> {
  sets_within(component_names).filter(set => 1 <= set.size <= largest)
}

// Whether `whole` permits just what all of `parts` do. Only the amounts at which one of them has a
// limit can make a difference.
fn permits_what_all_do(whole: Choices, parts: [Choices]) -> Bool {
  limits = whole + parts.flat_map(choices => choices)
  limits.all(one => limits.all(other => {
    wanted: Choices = [(one.0, other.1)]
    permits_all(whole, wanted) == parts.all(choices => permits_all(choices, wanted))
  }))
}

test "a survey's counts, and the sets that it lists, match the model" {
  var kinds = Map<Text, Int>()
  in_random_surveys((draft, case, largest) => {
    rules = Tables(draft)
    var counts = List.filled_by(largest, i => Tally { size: i + 1 }), listed = List<ListedSet>()
    for faults in surveyed_sets(largest) {
      set_case = all_at_once(faults, case.conditions, case.now)
      whole = model_verdict(draft, set_case)
      edit tally = counts[faults.size - 1]
      if whole == free {
        tally.unrestricted += 1
      } else if whole == grounded {
        tally.forbidden += 1
      } else {
        tally.time_limited += 1
      }

      inside = listed.filter(set => set.faults.all(name => faults.has(name)))
      named = condition_names.filter(name => inside.any(set => set.required_conditions.has(name)))
      kind = if faults.size == 1 {
        "single"
      } else if not permits_what_all_do(whole, inside.map(set => as_choices(set.verdict))) {
        "listed for its amounts"
      } else if model_verdict(draft, Case { ..set_case, conditions: named }) != whole {
        "listed for its conditions"
      } else {
        "told"
      }

      kinds.increment(kind)
      if kind == "told" { continue }
      found = assess(rules, set_case)
      expect as_choices(found.verdict) == whole
      listed.push(ListedSet {
        faults,
        verdict: found.verdict,
        required_conditions: found.required_conditions,
        reasons: Reasons {
          lost_essential_functions: found.lost_essential_functions,
          unlisted_faults: found.unlisted_faults,
          entries: found.entries.filter(
            entry => entry.allowances.all(each => each.standing is :refused(_))
          ),
        },
      })
    }

    surveyed = survey(rules, largest, case.conditions)
    expect surveyed.counts == counts and surveyed.listed == listed

    // A set has reasons just when it's forbidden.
    nothing = Reasons { lost_essential_functions: [], unlisted_faults: [], entries: [] }
    expect listed.all(set => (set.reasons != nothing) == (set.verdict is :forbidden))
  })

  expect kinds.size == 4 and kinds.all((_, count) => count >= 20)
}

test "what can be out with no entry, and the unused allowances, match the model" {
  var with_none = 0, unused = 0
  in_random_surveys((draft, case, largest) => {
    dispatched = surveyed_sets(largest).filter(faults => {
      model_verdict(draft, all_at_once(faults, case.conditions, case.now)) != grounded
    })

    var out_with_no_entry = List<OutWithNoEntry>(), unused_allowances = List<Text>()
    for name in item_names.sorted() {
      if draft.entries.any(entry => entry.combination == [name]) { continue }
      faults = dispatched.first_where(set => not works(draft, set, name)) else continue
      out_with_no_entry.push(OutWithNoEntry { name, faults })
    }

    for entry in draft.entries {
      for allowance in entry.allowances {
        is_used = dispatched.any(faults => {
          set_case = all_at_once(faults, case.conditions, case.now)
          words = model_standing(draft, set_case, fly(draft, set_case), (0, 0), allowance)
          all_out(draft, faults, entry) and words.starts_with("usable")
        })

        if not is_used { unused_allowances.push(allowance.name) }
      }
    }

    surveyed = survey(Tables(draft), largest, case.conditions)
    expect surveyed.out_with_no_entry == out_with_no_entry
    expect surveyed.unused_allowances == unused_allowances
    with_none += out_with_no_entry.size
    unused += unused_allowances.size
  })

  expect with_none >= 100 and unused >= 100
}

test "no history is given more than a listed set within its faults" {
  in_random_surveys((draft, case, largest) => {
    (failed, given) = (fly(draft, case).failed, model_verdict(draft, case))
    for set in survey(Tables(draft), largest, case.conditions).listed {
      if set.faults.all(name => failed.has(name)) {
        expect permits_all(as_choices(set.verdict), given)
      }
    }
  })
}
