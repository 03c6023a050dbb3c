// Checks the suggested repairs against the model.
import /dispatch { Case, Draft, Tables, assess }
import ./model {
  Choices, Run, after_repairs, as_choices, fly, free, is_better, model_verdict, sets_within,
  verdict_after,
}
import ./worlds { in_random_worlds, in_tangled_worlds, without }

fn check_repairs(draft: Draft, case: Case) {
  found = assess(Tables(draft), case)
  present = model_verdict(draft, case)
  for repair in found.repairs {
    promised = as_choices(repair.verdict)
    expect promised == after_repairs(draft, case, repair.components)
      and is_better(promised, present)
    for name in repair.components {
      expect is_better(promised, after_repairs(draft, case, without(repair.components, name)))
    }
  }

  for name in found.faults {
    is_suggested = found.repairs.any(repair => repair.components == [name])
    expect is_suggested == is_better(after_repairs(draft, case, [name]), present)
  }

  // The smallest come first, and among those a better verdict, or else a greater first choice.
  // None is given twice.
  for i, later in found.repairs {
    for earlier in found.repairs[..i] {
      expect earlier.components.size <= later.components.size
      if earlier.components.size < later.components.size { continue }
      (first, second) = (as_choices(earlier.verdict), as_choices(later.verdict))
      expect not is_better(second, first) and first[0] >= second[0]
    }
  }

  expect found.repairs.all(repair => repair.components.is_sorted())
  expect Set.of(found.repairs.map(repair => repair.components)).size == found.repairs.size
  expect found.repairs.any(repair => repair.verdict is :unrestricted) == (present != free)
}

test "each repair gives what it promises, with no wasted work, and no single repair is missed" {
  in_tangled_worlds(check_repairs)
  in_random_worlds(check_repairs)
}

// This saves flying the history again for each of thousands of sets.
fn without_faults(draft: Draft, case: Case, run: Run, repaired: [Text]) -> Choices {
  verdict_after(draft, case, Run {
    ..run,
    failed: run.failed.filter(name => not repaired.has(name)),
  })
}

fn check_smallest_repairs(draft: Draft, case: Case) {
  found = assess(Tables(draft), case)
  present = model_verdict(draft, case)
  if present == free { return }
  (run, sets) = (fly(draft, case), sets_within(found.faults))
  to_better = sets.first_where(set => is_better(without_faults(draft, case, run, set), present))
  expect found.repairs[0].components.size == to_better?.size

  to_free = sets.first_where(set => without_faults(draft, case, run, set) == free)
  suggested = found.repairs.first_where(repair => repair.verdict is :unrestricted)
  expect suggested?.components.size == to_free?.size
}

test "no fewer repairs than are suggested give a better verdict, or unrestricted" {
  set_time_limit(120s)
  in_tangled_worlds(check_smallest_repairs)
  in_random_worlds(check_smallest_repairs)
}
