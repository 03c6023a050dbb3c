// Compares the library with a slow model on random tables and histories. The model shares only the
// input types with it: it flies the history a minute at a time, with a stopwatch for each entry,
// and then tries every way of choosing the allowances.
import random { Rng }
import /dispatch { Case, ListedSet, OutWithNoEntry, Reasons, Tally, assess, survey }
import ./engine { Component, Function, Name }
import ./history { Event, History, Reading }
import ./hours { Hours }
import ./remaining { Amount }
import ./report
import ./tables { Allowance, Draft, Entry, Tables }
import ./verdict { Standing, Verdict }

// An amount of minutes and of flights.
type Left = (Int, Int)

// The model's verdict is its choices, with the most minutes first.
type Choices = List<Left>

const endless = 1_000_000
const grounded: Choices = []
const free: Choices = [(endless, endless)]

fn fits(wanted: Left, choice: Left) -> Bool { wanted.0 <= choice.0 and wanted.1 <= choice.1 }

fn permits_all(choices: Choices, others: Choices) -> Bool {
  others.all(other => choices.any(choice => fits(other, choice)))
}

fn is_better(one: Choices, other: Choices) -> Bool {
  permits_all(one, other) and not permits_all(other, one)
}

fn works(draft: Draft, failed: [Text], name: Str) -> Bool {
  if failed.any(each => each == name) { return false }
  if draft.components.first_where(each => each.name == name) is some(component) {
    return component.needs.all(each => works(draft, failed, each))
  }

  function = draft.functions.first_where(each => each.name == name) else panic("it's declared")
  function.sources.count(each => works(draft, failed, each)) >= function.at_least
}

fn all_out(draft: Draft, failed: [Text], entry: Entry) -> Bool {
  entry.combination.all(name => not works(draft, failed, name))
}

type Run {
  failed: List<Text> = [],
  minutes: Int = 0,
  flights: Int = 0,
  stopwatches: List<Left>,
  time_out: Map<Text, Left>,  // For each component and function. Only an event looks at these.
  suspects: List<Text> = [],  // The positions that a fault has left since the last flight.
}

fn Run.fly_to(edit self, draft: Draft, minutes: Int, flights: Int) {
  while (@minutes, @flights) != (minutes, flights) {
    step = if @minutes < minutes { (1, 0) } else { (0, 1) }
    @minutes += step.0
    @flights += step.1
    if step.1 > 0 { @suspects.clear() }
    for i, entry in draft.entries {
      running = (@stopwatches[i].0 + step.0, @stopwatches[i].1 + step.1)
      @stopwatches[i] = if all_out(draft, @failed, entry) { running } else { (0, 0) }
    }

    for name, edit time in @time_out {
      is_cleared = works(draft, @failed, name) and not @suspects.has(name)
      time = if is_cleared { (0, 0) } else { (time.0 + step.0, time.1 + step.1) }
    }
  }
}

// Each fault takes the time that it has used to its new position.
fn Run.swap_parts(edit self, one: Text, other: Text) {
  before = copy @time_out
  for edit name in @failed {
    destination = if name == one { other } else if name == other { one } else { continue }
    @time_out[destination] = [before[name], before[destination]].max() else panic("there are two")
    @suspects.push(name)
    name = destination
  }
}

// Whatever would be out with just the outages of some age is at least that old itself.
fn Run.age_losses(edit self, draft: Draft) {
  outages =
    @time_out.keys().filter(name => @time_out[name] != (0, 0) and not works(draft, @failed, name))
  for age in Set.of(outages.map(name => @time_out[name])) {
    as_old = outages.filter(name => fits(age, @time_out[name]))
    for name, edit time in @time_out {
      if not works(draft, as_old, name) { time = max(time, age) }
    }
  }
}

fn Run.record(edit self, draft: Draft, event: Event) {
  before = copy @time_out
  if event.with is some(other) {
    @swap_parts(event.component, other)
  } else {
    @failed.retain(name => name != event.component)
    if event.event is :fault { @failed.push(event.component) }
  }

  @age_losses(draft)

  // An entry's stopwatch is put forward with those of its combination.
  for i, entry in draft.entries {
    if entry.combination.all(name => @time_out[name] == before[name] and not @suspects.has(name)) {
      continue
    }

    @stopwatches[i] = entry.combination.map(name => @time_out[name]).min() else panic("not empty")
  }
}

fn fly(draft: Draft, case: Case) -> Run {
  names = draft.components.map(each => each.name) + draft.functions.map(each => each.name)
  var run = Run {
    stopwatches: draft.entries.map(_ => (0, 0)),
    time_out: Map.of(names, name => ("{name}", (0, 0))),
  }

  for event in case.history {
    run.fly_to(draft, event.hours.minutes, event.flights)
    run.record(draft, event)
  }

  run.fly_to(draft, case.now.hours.minutes, case.now.flights)
  run
}

fn model_verdict(draft: Draft, case: Case) -> Choices {
  verdict_after(draft, case, fly(draft, case))
}

fn verdict_after(draft: Draft, case: Case, run: Run) -> Choices {
  for fault in run.failed {
    if not draft.entries.any(entry => entry.combination == [fault]) { return grounded }
  }

  for function in draft.functions {
    if function.essential and not works(draft, run.failed, function.name) { return grounded }
  }

  var plans = free
  for i, entry in draft.entries {
    if not all_out(draft, run.failed, entry) { continue }
    var extended = Set<Left>()
    for allowance in entry.allowances {
      if not allowance.backups.all(name => works(draft, run.failed, name)) { continue }
      if not allowance.conditions.all(name => case.conditions.has(name)) { continue }
      minutes = allowance.hours.map(limit => limit.minutes - run.stopwatches[i].0) else endless
      flights = allowance.flights.map(limit => limit - run.stopwatches[i].1) else endless
      for plan in plans { extended.add((min(plan.0, minutes), min(plan.1, flights))) }
    }

    plans = extended.keys()
  }

  usable = plans.filter(plan => plan.0 >= case.next_flight.minutes and plan.1 >= 1)
  unbeaten = usable.filter(plan => not usable.any(other => other != plan and fits(plan, other)))
  unbeaten.sorted().reversed()
}

fn plain(amount: Amount) -> Int {
  if amount.is_unlimited { endless } else { amount.count }
}

fn as_choices(outcome: Verdict) -> Choices {
  match outcome {
    :unrestricted => free
    :time_limited(choices) => choices.map(left => (plain(left.minutes), plain(left.flights)))
    :forbidden => grounded
  }
}

const component_names: List<Name> = ["a", "b", "c", "d", "e"]
const item_names: List<Name> = ["a", "b", "f", "c", "d", "e", "g"]
const condition_names: List<Name> = ["dry", "short"]

fn some_of(edit rng: Rng, names: [Name], one_in: Int) -> List<Name> {
  names.filter(_ => rng.below(one_in) == 0)
}

fn random_allowance(edit rng: Rng, name: Name) -> Allowance {
  hours: Hours? = if rng.below(3) > 0 { Hours { minutes: rng.below(60) } } else { none }
  flights: Int? = if rng.below(2) > 0 { rng.below(12) } else { none }
  Allowance {
    name,
    backups: some_of(edit rng, item_names, 8),
    conditions: some_of(edit rng, condition_names, 6),
    hours,
    flights,
    unrestricted: hours is none and flights is none,
  }
}

fn random_draft(edit rng: Rng) -> Draft {
  var draft = Draft { components: [], conditions: condition_names, entries: [] }
  for i, name in item_names {
    if component_names.has(name) {
      draft.components.push(Component { name, needs: some_of(edit rng, item_names[..i], 6) })
    } else {
      sources = some_of(edit rng, item_names[..i - 1], 2) + [item_names[i - 1]]
      at_least = 1 + rng.below(sources.size)
      draft.functions.push(Function { name, sources, at_least, essential: rng.below(5) == 0 })
    }
  }

  rng.shuffle(edit draft.components)
  var combinations = Set<List<Name>>()
  for name in item_names {
    if rng.below(12) > 0 { combinations.add([name]) }
    if rng.below(2) > 0 { combinations.add(some_of(edit rng, item_names, 3)) }
  }

  for combination in combinations {
    if combination.is_empty() { continue }
    count = if rng.below(20) == 0 { 0 } else { 1 + rng.below(4) }
    label = combination.join("")
    allowances = List.filled_by(count, i => random_allowance(edit rng, "{label}{i}"))
    draft.entries.push(Entry { combination, allowances })
  }

  draft
}

// Gives the allowances with more minutes fewer flights, so that many verdicts have several choices.
fn with_trade_offs(edit rng: Rng, take draft: Draft) -> Draft {
  for edit entry in draft.entries {
    for edit allowance in entry.allowances {
      if allowance.unrestricted { continue }
      step = rng.below(10)
      allowance = Allowance {
        ..allowance,
        hours: Hours { minutes: 20 + 5 * step },
        flights: 14 - step,
      }
    }
  }

  draft
}

// Half of the readings are the same as the one before, so that events often coincide.
fn a_little_later(edit rng: Rng, reading: Reading) -> Reading {
  if rng.below(2) == 0 { return reading }
  minutes = reading.hours.minutes + rng.below(8)
  Reading { hours: Hours { minutes }, flights: reading.flights + rng.below(2) }
}

fn random_case(edit rng: Rng, with_swaps: Bool = false) -> Case {
  var now = Reading { hours: Hours { minutes: 0 }, flights: 0 }
  var events = List<Event>(), failed = Set<Text>()
  for _ in 0..rng.below(if with_swaps { 13 } else { 9 }) {
    now = a_little_later(edit rng, now)
    component = component_names[rng.below(component_names.size)]
    if with_swaps and rng.below(2) == 0 {
      other = without(component_names, component)[rng.below(component_names.size - 1)]
      (had_failed, other_had_failed) = (failed.swap_remove(component), failed.swap_remove(other))
      if had_failed { failed.add(other) }
      if other_had_failed { failed.add(component) }
      events.push(Event {
        event: :swap,
        component,
        with: other,
        hours: now.hours,
        flights: now.flights,
      })

      continue
    }

    is_repair = rng.below(3) > 0 and failed.swap_remove(component)
    if not is_repair { failed.add(component) }
    events.push(Event {
      event: if is_repair { :repair } else { :fault },
      component,
      hours: now.hours,
      flights: now.flights,
    })
  }

  Case {
    name: "random",
    history: events,
    now: a_little_later(edit rng, now),
    conditions: some_of(edit rng, condition_names, 2),
    next_flight: Hours { minutes: 1 + rng.below(3) },
  }
}

// The model's verdict once these repairs have really been entered in the history.
fn after_repairs(draft: Draft, case: Case, components: [Text]) -> Choices {
  events = components.map(component => {
    Event { event: :repair, component, hours: case.now.hours, flights: case.now.flights }
  })

  model_verdict(draft, Case { ..case, history: case.history + events })
}

fn without(names: [Text], name: Str) -> List<Text> { names.filter(each => each != name) }

// Runs `check` on the same 3,000 random worlds each time, in which half of the events are swaps.
fn in_worlds_with_swaps<E>(check: fn(Draft, Case) fails E) {
  var rng = random.new(3)
  for i in 0..3000 {
    var draft = random_draft(edit rng)
    if i % 2 == 1 { draft = with_trade_offs(edit rng, draft) }
    check(draft, random_case(edit rng, with_swaps: true))
  }
}

// Runs `check` on the same 6,000 random worlds each time, and then on those with swaps.
fn in_random_worlds<E>(check: fn(Draft, Case) fails E) {
  var rng = random.new(1)
  for _ in 0..3000 { check(random_draft(edit rng), random_case(edit rng)) }
  for _ in 0..3000 {
    draft = random_draft(edit rng)
    check(with_trade_offs(edit rng, draft), random_case(edit rng))
  }

  in_worlds_with_swaps(check)
}

test "the verdict, and what is lost, match the model" {
  var categories = Map<Text, Int>(), with_several_choices = 0
  in_random_worlds((draft, case) => {
    found = assess(Tables(draft), case)
    expect as_choices(found.verdict) == model_verdict(draft, case)

    failed = fly(draft, case).failed
    expect found.faults == failed.sorted()
    expect (found.faults + found.lost_components + found.lost_functions).sorted()
      == item_names.filter(name => not works(draft, failed, name)).sorted()

    if found.verdict.choices().size > 1 { with_several_choices += 1 }
    categories.increment(match found.verdict {
      :unrestricted => "unrestricted"
      :time_limited(_) => "time limited"
      :forbidden => "forbidden"
    })
  })

  expect categories.size == 3 and categories.all((_, count) => count >= 300)
  expect with_several_choices >= 300
}

// An allowance's standing, in the model's words. Just one of its problems is given.
fn model_standing(draft: Draft, case: Case, run: Run, used: Left, allowance: Allowance) -> Text {
  for name in allowance.backups {
    if not works(draft, run.failed, name) { return "backup {name}" }
  }

  for name in allowance.conditions {
    if not case.conditions.has(name) { return "condition {name}" }
  }

  minutes = allowance.hours.map(limit => limit.minutes - used.0) else endless
  flights = allowance.flights.map(limit => limit - used.1) else endless
  if minutes >= 1 and flights < 1 { return "flights" }
  if minutes < case.next_flight.minutes {
    "minutes {minutes}"
  } else {
    "usable {minutes} {flights}"
  }
}

fn as_words(standing: Standing) -> Text {
  match standing {
    :usable(left) => "usable {plain(left.minutes)} {plain(left.flights)}"
    :refused(:backup_out(name)) => "backup {name}"
    :refused(:condition_unmet(name)) => "condition {name}"
    :refused(:too_few_minutes(minutes)) => "minutes {minutes}"
    :refused(:no_flights_left) => "flights"
  }
}

test "the entries that apply, and how each allowance stands, match the model" {
  var kinds = Set<Text>()
  in_random_worlds((draft, case) => {
    run = fly(draft, case)
    var expected = List<(List<Text>, List<Text>)>()
    for i, entry in draft.entries {
      if not all_out(draft, run.failed, entry) { continue }
      var lines = List<Text>()
      for allowance in entry.allowances {
        words = model_standing(draft, case, run, run.stopwatches[i], allowance)
        kinds.add(words.cut(' ').0)
        lines.push("{allowance.name}: {words}")
      }

      expected.push((entry.combination, lines))
    }

    found = assess(Tables(draft), case).entries.map(entry => {
      (entry.combination, entry.allowances.map(each => "{each.name}: {as_words(each.standing)}"))
    })

    expect found == expected
  })

  expect kinds == Set.of(["backup", "condition", "minutes", "flights", "usable"])
}

test "one more fault, at any point in the history, never permits anything new" {
  in_random_worlds((draft, case) => {
    rules = Tables(draft)
    before = as_choices(assess(rules, case).verdict)
    for at, next in case.history {
      var worse = case
      component = component_names[(at + case.history.size) % component_names.size]
      worse.history.insert(at, Event { ..next, event: :fault, component, with: none })
      expect permits_all(before, as_choices(assess(rules, worse).verdict))
    }
  })
}

// The case as it stood just after its first `count` events.
fn after_first(case: Case, count: Int) -> Case {
  events = copy case.history[..count]
  last = events.last() else return Case { ..case, history: [] }
  Case { ..case, history: events, now: Reading { hours: last.hours, flights: last.flights } }
}

test "a swap keeps the number of faults, and of two sound parts it changes nothing" {
  var by_failed_parts = [0, 0, 0]
  in_worlds_with_swaps((draft, case) => {
    rules = Tables(draft)
    for at, event in case.history {
      other = event.with else continue
      before = assess(rules, after_first(case, at)).faults
      expect assess(rules, after_first(case, at + 1)).faults.size == before.size

      failed_parts = before.count(name => name == event.component or name == other)
      by_failed_parts[failed_parts] += 1
      var changed = case
      if failed_parts == 0 {
        _ = changed.history.remove(at)
      } else {
        changed.history[at] = Event { ..event, component: other, with: event.component }
      }

      // It doesn't matter which is named first, either.
      expect assess(rules, changed) == assess(rules, case)
    }
  })

  expect by_failed_parts.all(count => count >= 300)
}

// This follows the parts, and knows nothing of the rule for clocks.
test "however its parts are swapped, no fault is flown past a limit counted from its report" {
  var moved = 0
  in_worlds_with_swaps((draft, case) => {
    var reports = Map<Text, Event>()
    for event in case.history {
      here = reports.swap_remove(event.component)
      if event.with is some(other) {
        if reports.swap_remove(other) is some(there) { reports[event.component] = there }
        if here is some(first) { reports[other] = first }
      } else if event.event is :fault {
        reports[event.component] = here else event
      }
    }

    for left in as_choices(assess(Tables(draft), case).verdict) {
      for position, first in reports {
        if position != first.component { moved += 1 }
        minutes = case.now.hours.minutes - first.hours.minutes + left.0
        flights = case.now.flights - first.flights + left.1
        entry = draft.entries.first_where(each => each.combination == [position])
        expect entry is some(own) and own.allowances.any(allowance => {
          (allowance.hours.map(limit => minutes <= limit.minutes) else true)
            and (allowance.flights.map(limit => flights <= limit) else true)
        })
      }
    }
  })

  expect moved >= 300
}

// This knows nothing of the rule for clocks either. Had the swap been left out, the position would
// have stayed out, on the clock that it had.
test "a position that's out again before the next flight has won no time by a swap" {
  var out_again = 0
  in_worlds_with_swaps((draft, case) => {
    engine = Tables(draft).engine
    for at, event in case.history {
      other = event.with else continue
      before = History.of(engine, case.history[..at], Reading {
        hours: event.hours,
        flights: event.flights,
      })

      for count in at + 1..=case.history.size {
        later = after_first(case, count)
        if later.now.flights > event.flights { break }
        after = History.of(engine, later.history, later.now)
        for position in [event.component, other] {
          if not before.failed.has(position) or works(draft, after.failed.keys(), position) {
            continue
          }

          expect after.last_worked(position).is_no_later_than(before.last_worked(position))
          if later.now != before.now { out_again += 1 }
        }
      }
    }
  })

  expect out_again >= 300
}

test "the deciding faults give the verdict by themselves, and none can be spared" {
  in_random_worlds((draft, case) => {
    found = assess(Tables(draft), case)
    present = model_verdict(draft, case)
    others = found.faults.filter(name => not found.deciding_faults.has(name))
    expect after_repairs(draft, case, others) == present
    for name in found.deciding_faults {
      expect is_better(after_repairs(draft, case, others + [name]), present)
    }
  })
}

// Runs `check` on the same 450 random worlds each time, in which 4 to 12 components have all just
// failed, and many are each other's backups.
fn in_tangled_worlds<E>(check: fn(Draft, Case) fails E) {
  var rng = random.new(4)
  for i in 0..450 {
    names = List.filled_by(4 + i % 9, n => Name("part{n}"))
    var draft = Draft { components: names.map(name => Component { name }), entries: [] }
    for name in names {
      allowances = List.filled_by(1 + rng.below(2), n => {
        backups = some_of(edit rng, names.filter(each => each != name), 4)
        hours: Hours? = if rng.below(3) == 0 { Hours { minutes: 1 + rng.below(3) } } else { none }
        Allowance { name: "{name}-{n}", backups, hours, unrestricted: hours is none }
      })

      draft.entries.push(Entry { combination: [name], allowances })
    }

    check(draft, all_at_once(names, [], Reading { hours: Hours { minutes: 0 }, flights: 0 }))
  }
}

// Each set of these names, with the smallest first.
fn sets_within(names: [Text]) -> List<List<Text>> {
  sets = List.filled_by(1 << names.size, mask => {
    var set = List<Text>()
    for i, name in names {
      if (mask >> i) % 2 == 1 { set.push(name) }
    }

    set
  })

  sets.sorted().sorted_by(set => set.size)
}

// This saves flying the history again for each of thousands of sets.
fn without_faults(draft: Draft, case: Case, run: Run, repaired: [Text]) -> Choices {
  verdict_after(draft, case, Run {
    ..run,
    failed: run.failed.filter(name => not repaired.has(name)),
  })
}

fn check_smallest_repairs(draft: Draft, case: Case) {
  found = assess(Tables(draft), case)
  present = model_verdict(draft, case)
  if present == free { return }
  (run, sets) = (fly(draft, case), sets_within(found.faults))
  to_better = sets.first_where(set => is_better(without_faults(draft, case, run, set), present))
  expect found.repairs[0].components.size == to_better?.size

  to_free = sets.first_where(set => without_faults(draft, case, run, set) == free)
  suggested = found.repairs.first_where(repair => repair.verdict is :unrestricted)
  expect suggested?.components.size == to_free?.size
}

test "no fewer repairs than are suggested give a better verdict, or unrestricted" {
  set_time_limit(120s)
  in_tangled_worlds(check_smallest_repairs)
  in_random_worlds(check_smallest_repairs)
}

test "each repair gives what it promises, with no wasted work, and no single repair is missed" {
  in_tangled_worlds(check_repairs)
  in_random_worlds(check_repairs)
}

fn check_repairs(draft: Draft, case: Case) {
  found = assess(Tables(draft), case)
  present = model_verdict(draft, case)
  for repair in found.repairs {
    promised = as_choices(repair.verdict)
    expect promised == after_repairs(draft, case, repair.components)
      and is_better(promised, present)
    for name in repair.components {
      expect is_better(promised, after_repairs(draft, case, without(repair.components, name)))
    }
  }

  for name in found.faults {
    is_suggested = found.repairs.any(repair => repair.components == [name])
    expect is_suggested == is_better(after_repairs(draft, case, [name]), present)
  }

  // The smallest come first, and among those a better verdict, or else a greater first choice.
  // None is given twice.
  for i, later in found.repairs {
    for earlier in found.repairs[..i] {
      expect earlier.components.size <= later.components.size
      if earlier.components.size < later.components.size { continue }
      (first, second) = (as_choices(earlier.verdict), as_choices(later.verdict))
      expect not is_better(second, first) and first[0] >= second[0]
    }
  }

  expect found.repairs.all(repair => repair.components.is_sorted())
  expect Set.of(found.repairs.map(repair => repair.components)).size == found.repairs.size
  expect found.repairs.any(repair => repair.verdict is :unrestricted) == (present != free)
}

// The conditions that a line of the report says are required.
fn conditions_on(line: Str) -> List<Name> {
  (_, some(rest)) = line.cut_text(" (requires ") else return []
  names = rest.strip_suffix(")") else panic("the conditions end the line")
  names.split_text(", ").map(name => Name("{name}"))
}

test "each verdict that's printed holds with just the conditions that it names, and needs them all" {
  var counts = Map<(Bool, Int), Int>()
  in_random_worlds((draft, case) => {
    found = assess(Tables(draft), case)
    text = report.render(case.name, found)
    lines =
      text.lines().filter(line => line.starts_with("random: ") or line.starts_with("  repair "))
    expect lines.size == 1 + found.repairs.size

    for i, line in lines {
      repaired: List<Text> = if i == 0 { [] } else { found.repairs[i - 1].components }
      required = conditions_on(line)
      expect required
        == condition_names.filter(name => required.has(name) and case.conditions.has(name))

      whole = after_repairs(draft, case, repaired)
      expect after_repairs(draft, Case { ..case, conditions: required }, repaired) == whole
      for name in required {
        fewer = Case { ..case, conditions: required.filter(each => each != name) }
        expect after_repairs(draft, fewer, repaired) != whole
      }

      counts.increment((i == 0, required.size))
    }
  })

  // Cases and repairs each come with no condition, with one and with two.
  expect counts.size == 6 and counts.all((_, count) => count >= 20)
}

// Every set of 1 to `largest` components, in a survey's order.
fn surveyed_sets(largest: Int) -> List<List<Text>> {
  sets_within(component_names).filter(set => 1 <= set.size <= largest)
}

// The case in which these faults all appear at the reading `now`.
fn all_at_once(faults: [Text], conditions: List<Name>, now: Reading) -> Case {
  history = faults.map(component => {
    Event { event: :fault, component, hours: now.hours, flights: now.flights }
  })

  Case { name: "set", history, now, conditions }
}

// Gives the allowances of each entry the same limits, so that only their conditions and backups
// tell them apart.
fn with_equal_limits(edit rng: Rng, take draft: Draft) -> Draft {
  for edit entry in draft.entries {
    first = copy entry.allowances.first() else continue
    for edit allowance in entry.allowances {
      allowance = Allowance {
        ..first,
        name: allowance.name,
        backups: allowance.backups,
        conditions: some_of(edit rng, condition_names, 2),
      }
    }
  }

  draft
}

// Runs `check` on the same 1,500 random surveys each time. Its case gives the conditions that are
// met, and a reading for the faults to appear at.
fn in_random_surveys<E>(check: fn(Draft, Case, Int) fails E) {
  var rng = random.new(2)
  for i in 0..1500 {
    var draft = random_draft(edit rng), case = random_case(edit rng)
    if i % 3 == 1 { draft = with_trade_offs(edit rng, draft) }
    if i % 3 == 2 {
      draft = with_equal_limits(edit rng, draft)
      case.conditions = condition_names
    }

    check(draft, case, 1 + rng.below(4))
  }
}

// Whether `whole` permits just what all of `parts` do. Only the amounts at which one of them has a
// limit can make a difference.
fn permits_what_all_do(whole: Choices, parts: [Choices]) -> Bool {
  limits = whole + parts.flat_map(choices => choices)
  limits.all(one => limits.all(other => {
    wanted: Choices = [(one.0, other.1)]
    permits_all(whole, wanted) == parts.all(choices => permits_all(choices, wanted))
  }))
}

test "a survey's counts, and the sets that it lists, match the model" {
  var kinds = Map<Text, Int>()
  in_random_surveys((draft, case, largest) => {
    rules = Tables(draft)
    var counts = List.filled_by(largest, i => Tally { size: i + 1 }), listed = List<ListedSet>()
    for faults in surveyed_sets(largest) {
      set_case = all_at_once(faults, case.conditions, case.now)
      whole = model_verdict(draft, set_case)
      edit tally = counts[faults.size - 1]
      if whole == free {
        tally.unrestricted += 1
      } else if whole == grounded {
        tally.forbidden += 1
      } else {
        tally.time_limited += 1
      }

      inside = listed.filter(set => set.faults.all(name => faults.has(name)))
      named = condition_names.filter(name => inside.any(set => set.required_conditions.has(name)))
      kind = if faults.size == 1 {
        "single"
      } else if not permits_what_all_do(whole, inside.map(set => as_choices(set.verdict))) {
        "listed for its amounts"
      } else if model_verdict(draft, Case { ..set_case, conditions: named }) != whole {
        "listed for its conditions"
      } else {
        "told"
      }

      kinds.increment(kind)
      if kind == "told" { continue }
      found = assess(rules, set_case)
      expect as_choices(found.verdict) == whole
      listed.push(ListedSet {
        faults,
        verdict: found.verdict,
        required_conditions: found.required_conditions,
        reasons: Reasons {
          lost_essential_functions: found.lost_essential_functions,
          unlisted_faults: found.unlisted_faults,
          entries: found.entries.filter(
            entry => entry.allowances.all(each => each.standing is :refused(_))
          ),
        },
      })
    }

    surveyed = survey(rules, largest, case.conditions)
    expect surveyed.counts == counts and surveyed.listed == listed

    // A set has reasons just when it's forbidden.
    nothing = Reasons { lost_essential_functions: [], unlisted_faults: [], entries: [] }
    expect listed.all(set => (set.reasons != nothing) == (set.verdict is :forbidden))
  })

  expect kinds.size == 4 and kinds.all((_, count) => count >= 20)
}

test "what can be out with no entry, and the unused allowances, match the model" {
  var with_none = 0, unused = 0
  in_random_surveys((draft, case, largest) => {
    dispatched = surveyed_sets(largest).filter(faults => {
      model_verdict(draft, all_at_once(faults, case.conditions, case.now)) != grounded
    })

    var out_with_no_entry = List<OutWithNoEntry>(), unused_allowances = List<Text>()
    for name in item_names.sorted() {
      if draft.entries.any(entry => entry.combination == [name]) { continue }
      faults = dispatched.first_where(set => not works(draft, set, name)) else continue
      out_with_no_entry.push(OutWithNoEntry { name, faults })
    }

    for entry in draft.entries {
      for allowance in entry.allowances {
        is_used = dispatched.any(faults => {
          set_case = all_at_once(faults, case.conditions, case.now)
          words = model_standing(draft, set_case, fly(draft, set_case), (0, 0), allowance)
          all_out(draft, faults, entry) and words.starts_with("usable")
        })

        if not is_used { unused_allowances.push(allowance.name) }
      }
    }

    surveyed = survey(Tables(draft), largest, case.conditions)
    expect surveyed.out_with_no_entry == out_with_no_entry
    expect surveyed.unused_allowances == unused_allowances
    with_none += out_with_no_entry.size
    unused += unused_allowances.size
  })

  expect with_none >= 100 and unused >= 100
}

test "no history is given more than a listed set within its faults" {
  in_random_surveys((draft, case, largest) => {
    (failed, given) = (fly(draft, case).failed, model_verdict(draft, case))
    for set in survey(Tables(draft), largest, case.conditions).listed {
      if set.faults.all(name => failed.has(name)) {
        expect permits_all(as_choices(set.verdict), given)
      }
    }
  })
}
