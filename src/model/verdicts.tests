// Checks verdicts, and all that explains them, against the model.
import /dispatch { Case, Event, Name, Tables, assess }
import ../report
import ./model {
  after_repairs, all_out, as_choices, as_words, fly, is_better, model_standing, model_verdict,
  permits_all, works,
}
import ./worlds { component_names, condition_names, in_random_worlds, item_names }

test "the verdict, and what is lost, match the model" {
  var categories = Map<Text, Int>(), with_several_choices = 0
  in_random_worlds((draft, case) => {
    found = assess(Tables(draft), case)
    expect as_choices(found.verdict) == model_verdict(draft, case)

    failed = fly(draft, case).failed
    expect found.faults == failed.sorted()
    expect (found.faults + found.lost_components + found.lost_functions).sorted()
      == item_names.filter(name => not works(draft, failed, name)).sorted()

    if found.verdict.choices().size > 1 { with_several_choices += 1 }
    categories.increment(match found.verdict {
      :unrestricted => "unrestricted"
      :time_limited(_) => "time limited"
      :forbidden => "forbidden"
    })
  })

  expect categories.size == 3 and categories.all((_, count) => count >= 300)
  expect with_several_choices >= 300
}

test "the entries that apply, and how each allowance stands, match the model" {
  var kinds = Set<Text>()
  in_random_worlds((draft, case) => {
    run = fly(draft, case)
    var expected = List<(List<Text>, List<Text>)>()
    for i, entry in draft.entries {
      if not all_out(draft, run.failed, entry) { continue }
      var lines = List<Text>()
      for allowance in entry.allowances {
        words = model_standing(draft, case, run, run.stopwatches[i], allowance)
        kinds.add(words.cut(' ').0)
        lines.push("{allowance.name}: {words}")
      }

      expected.push((entry.combination, lines))
    }

    found = assess(Tables(draft), case).entries.map(entry => {
      (entry.combination, entry.allowances.map(each => "{each.name}: {as_words(each.standing)}"))
    })

    expect found == expected
  })

  expect kinds == Set.of(["backup", "condition", "minutes", "flights", "usable"])
}

test "one more fault, at any point in the history, never permits anything new" {
  in_random_worlds((draft, case) => {
    rules = Tables(draft)
    before = as_choices(assess(rules, case).verdict)
    for at, next in case.history {
      var worse = case
      component = component_names[(at + case.history.size) % component_names.size]
      worse.history.insert(at, Event { ..next, event: :fault, component, with: none })
      expect permits_all(before, as_choices(assess(rules, worse).verdict))
    }
  })
}

test "the deciding faults give the verdict by themselves, and none can be spared" {
  in_random_worlds((draft, case) => {
    found = assess(Tables(draft), case)
    present = model_verdict(draft, case)
    others = found.faults.filter(name => not found.deciding_faults.has(name))
    expect after_repairs(draft, case, others) == present
    for name in found.deciding_faults {
      expect is_better(after_repairs(draft, case, others + [name]), present)
    }
  })
}

// The conditions that a line of the report says are required.
fn conditions_on(line: Str) -> List<Name> {
  (_, some(rest)) = line.cut_text(" (requires ") else return []
  names = rest.strip_suffix(")") else panic("the conditions end the line")
  names.split_text(", ").map(name => Name("{name}"))
}

test "each verdict that's printed holds with just the conditions that it names, and needs them all" {
  var counts = Map<(Bool, Int), Int>()
  in_random_worlds((draft, case) => {
    found = assess(Tables(draft), case)
    text = report.render(case.name, found)
    lines =
      text.lines().filter(line => line.starts_with("random: ") or line.starts_with("  repair "))
    expect lines.size == 1 + found.repairs.size

    for i, line in lines {
      repaired: List<Text> = if i == 0 { [] } else { found.repairs[i - 1].components }
      required = conditions_on(line)
      expect required
        == condition_names.filter(name => required.has(name) and case.conditions.has(name))

      whole = after_repairs(draft, case, repaired)
      expect after_repairs(draft, Case { ..case, conditions: required }, repaired) == whole
      for name in required {
        fewer = Case { ..case, conditions: required.filter(each => each != name) }
        expect after_repairs(draft, fewer, repaired) != whole
      }

      counts.increment((i == 0, required.size))
    }
  })

  // Cases and repairs each come with no condition, with one and with two.
  expect counts.size == 6 and counts.all((_, count) => count >= 20)
}
