// The four kinds of random world that the tests in this folder run in. A world is a draft of the
// tables and a case. The seeds are fixed, so every run tries the same ones.
import random { Rng }
import /dispatch { Allowance, Case, Component, Draft, Entry, Event, Function, Hours, Name, Reading }

pub const component_names: List<Name> = ["a", "b", "c", "d", "e"]
pub const item_names: List<Name> = ["a", "b", "f", "c", "d", "e", "g"]
pub const condition_names: List<Name> = ["dry", "short"]

// Runs `check` on the same 3,000 random worlds each time, in which half of the events are swaps.
pub fn in_worlds_with_swaps<E>(check: fn(Draft, Case) fails E) {
  var rng = random.new(3)
  for i in 0..3000 {
    var draft = random_draft(edit rng)
    if i % 2 == 1 { draft = with_trade_offs(edit rng, draft) }
    check(draft, random_case(edit rng, with_swaps: true))
  }
}

// Runs `check` on the same 6,000 random worlds with no swaps each time, and then on those above.
pub fn in_random_worlds<E>(check: fn(Draft, Case) fails E) {
  var rng = random.new(1)
  for _ in 0..3000 { check(random_draft(edit rng), random_case(edit rng)) }
  for _ in 0..3000 {
    draft = random_draft(edit rng)
    check(with_trade_offs(edit rng, draft), random_case(edit rng))
  }

  in_worlds_with_swaps(check)
}

// Runs `check` on the same 450 random worlds each time, in which 4 to 12 components have all just
// failed, and many are each other's backups.
pub fn in_tangled_worlds<E>(check: fn(Draft, Case) fails E) {
  var rng = random.new(4)
  for i in 0..450 {
    names = List.filled_by(4 + i % 9, n => Name("part{n}"))
    var draft = Draft { components: names.map(name => Component { name }), entries: [] }
    for name in names {
      allowances = List.filled_by(1 + rng.below(2), n => {
        backups = some_of(edit rng, names.filter(each => each != name), 4)
        hours: Hours? = if rng.below(3) == 0 { Hours { minutes: 1 + rng.below(3) } } else { none }
        Allowance { name: "{name}-{n}", backups, hours, unrestricted: hours is none }
      })

      draft.entries.push(Entry { combination: [name], allowances })
    }

    check(draft, all_at_once(names, [], Reading { hours: Hours { minutes: 0 }, flights: 0 }))
  }
}

// Runs `check` on the same 1,500 random surveys each time. Its case gives the conditions that are
// met, and a reading for the faults to appear at.
pub fn in_random_surveys<E>(check: fn(Draft, Case, Int) fails E) {
  var rng = random.new(2)
  for i in 0..1500 {
    var draft = random_draft(edit rng), case = random_case(edit rng)
    if i % 3 == 1 { draft = with_trade_offs(edit rng, draft) }
    if i % 3 == 2 {
      draft = with_equal_limits(edit rng, draft)
      case.conditions = condition_names
    }

    check(draft, case, 1 + rng.below(4))
  }
}

fn some_of(edit rng: Rng, names: [Name], one_in: Int) -> List<Name> {
  names.filter(_ => rng.below(one_in) == 0)
}

fn random_allowance(edit rng: Rng, name: Name) -> Allowance {
  hours: Hours? = if rng.below(3) > 0 { Hours { minutes: rng.below(60) } } else { none }
  flights: Int? = if rng.below(2) > 0 { rng.below(12) } else { none }
  Allowance {
    name,
    backups: some_of(edit rng, item_names, 8),
    conditions: some_of(edit rng, condition_names, 6),
    hours,
    flights,
    unrestricted: hours is none and flights is none,
  }
}

fn random_draft(edit rng: Rng) -> Draft {
  var draft = Draft { components: [], conditions: condition_names, entries: [] }
  for i, name in item_names {
    if component_names.has(name) {
      draft.components.push(Component { name, needs: some_of(edit rng, item_names[..i], 6) })
    } else {
      sources = some_of(edit rng, item_names[..i - 1], 2) + [item_names[i - 1]]
      at_least = 1 + rng.below(sources.size)
      draft.functions.push(Function { name, sources, at_least, essential: rng.below(5) == 0 })
    }
  }

  rng.shuffle(edit draft.components)
  var combinations = Set<List<Name>>()
  for name in item_names {
    if rng.below(12) > 0 { combinations.add([name]) }
    if rng.below(2) > 0 { combinations.add(some_of(edit rng, item_names, 3)) }
  }

  for combination in combinations {
    if combination.is_empty() { continue }
    count = if rng.below(20) == 0 { 0 } else { 1 + rng.below(4) }
    label = combination.join("")
    allowances = List.filled_by(count, i => random_allowance(edit rng, "{label}{i}"))
    draft.entries.push(Entry { combination, allowances })
  }

  draft
}

// Gives the allowances with more minutes fewer flights, so that many verdicts have several choices.
fn with_trade_offs(edit rng: Rng, take draft: Draft) -> Draft {
  for edit entry in draft.entries {
    for edit allowance in entry.allowances {
      if allowance.unrestricted { continue }
      step = rng.below(10)
      allowance = Allowance {
        ..allowance,
        hours: Hours { minutes: 20 + 5 * step },
        flights: 14 - step,
      }
    }
  }

  draft
}

// Gives the allowances of each entry the same limits, so that only their conditions and backups
// tell them apart.
fn with_equal_limits(edit rng: Rng, take draft: Draft) -> Draft {
  for edit entry in draft.entries {
    first = copy entry.allowances.first() else continue
    for edit allowance in entry.allowances {
      allowance = Allowance {
        ..first,
        name: allowance.name,
        backups: allowance.backups,
        conditions: some_of(edit rng, condition_names, 2),
      }
    }
  }

  draft
}

// Half of the readings are the same as the one before, so that events often coincide.
fn a_little_later(edit rng: Rng, reading: Reading) -> Reading {
  if rng.below(2) == 0 { return reading }
  minutes = reading.hours.minutes + rng.below(8)
  Reading { hours: Hours { minutes }, flights: reading.flights + rng.below(2) }
}

pub fn without(names: [Text], name: Str) -> List<Text> { names.filter(each => each != name) }

fn random_case(edit rng: Rng, with_swaps: Bool = false) -> Case {
  var now = Reading { hours: Hours { minutes: 0 }, flights: 0 }
  var events = List<Event>(), failed = Set<Text>()
  for _ in 0..rng.below(if with_swaps { 13 } else { 9 }) {
    now = a_little_later(edit rng, now)
    component = component_names[rng.below(component_names.size)]
    if with_swaps and rng.below(2) == 0 {
      other = without(component_names, component)[rng.below(component_names.size - 1)]
      (had_failed, other_had_failed) = (failed.swap_remove(component), failed.swap_remove(other))
      if had_failed { failed.add(other) }
      if other_had_failed { failed.add(component) }
      events.push(Event {
        event: :swap,
        component,
        with: other,
        hours: now.hours,
        flights: now.flights,
      })

      continue
    }

    is_repair = rng.below(3) > 0 and failed.swap_remove(component)
    if not is_repair { failed.add(component) }
    events.push(Event {
      event: if is_repair { :repair } else { :fault },
      component,
      hours: now.hours,
      flights: now.flights,
    })
  }

  Case {
    name: "random",
    history: events,
    now: a_little_later(edit rng, now),
    conditions: some_of(edit rng, condition_names, 2),
    next_flight: Hours { minutes: 1 + rng.below(3) },
  }
}

// The case in which these faults all appear at the reading `now`.
pub fn all_at_once(faults: [Text], conditions: List<Name>, now: Reading) -> Case {
  history = faults.map(component => {
    Event { event: :fault, component, hours: now.hours, flights: now.flights }
  })

  Case { name: "set", history, now, conditions }
}
