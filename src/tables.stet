// The dispatch tables: what may be carried, with which backups, and for how long.
import json { Json }
import ./engine { Component, Engine, EngineError, Function, Item, Name, are_declared, is_made_of }
import ./hours { Count, Hours }
import ./repeats { repeated_name }

// One way to carry an entry's combination. It can be used while all its backups work, all its
// relief conditions are met and neither limit has run out.
//
// `backups` has no default and `unrestricted` has to be spelled out, so that an oversight can't
// grant anything.
pub data Allowance is Json {
  name: Name,
  backups: List<Name>,
  conditions: List<Name> = [],
  hours: Hours? = none,
  flights: Count? = none,
  unrestricted: Bool = false,
}
  where unrestricted == (hours is none and flights is none),
    "needs either a limit in hours or flights, or else \"unrestricted\": true"

pub type Combination = List<Name> where it.size > 0, "can't be empty"

// An entry applies while all the components and functions in its combination are out. Dispatch then
// needs one of its allowances, so an entry with none forbids the combination.
pub data Entry is Json { combination: Combination, allowances: List<Allowance> }

// The tables as engineers write them.
pub data Draft is Json {
  components: List<Component>,
  functions: List<Function> = [],
  conditions: List<Name> = [],
  entries: List<Entry>,
}

// Tables in which every name has been checked.
pub type Tables {
  pub readonly engine: Engine,
  pub readonly conditions: Set<Text>,
  pub readonly entries: List<Entry>,
  // The names that have an entry to themselves, with at least one allowance.
  pub readonly listed: Set<Text>,
}
  claim every name: Text { @listed.has(name) == is_listed(@entries, name) }
  // A misspelled backup would never be out, and a misspelled combination would never apply.
  claim every entry in @entries { is_all_declared(entry, @engine.items, @conditions) }

spec fn is_all_declared(entry: Entry, items: [Item], conditions: Set<Text>) -> Bool {
  are_declared(items, entry.combination) and every allowance in entry.allowances {
    are_declared(items, allowance.backups)
      and every condition in allowance.conditions { conditions.has(condition) }
  }
}

pub spec fn is_listed(entries: [Entry], name: Text) -> Bool {
  any entry in entries { entry.combination == [name] and entry.allowances.size > 0 }
}

pub type TablesError =
  | unknown_item(Text)
  | unknown_condition(Text)
  | repeated_in_combination(Text)
  | repeated_entry(List<Text>)
  | repeated_allowance(Text)

pub TablesError is Shown {
  fn text(self) -> Text {
    match self {
      :unknown_item(name) => "{name} isn't a declared component or function"
      :unknown_condition(name) => "{name} isn't a declared condition"
      :repeated_in_combination(name) => "a combination lists {name} twice"
      :repeated_entry(names) => "there are two entries for {names.join(" + ")}"
      :repeated_allowance(name) => "two allowances are named {name}"
    }
  }
}

fn check_items(engine: Engine, names: [Name]) {
  claim succeeds == are_declared(engine.items, names)

  for name in names {
    if engine.role(name) is none { fail TablesError.unknown_item(name) }
  }
}

pub fn check_conditions(declared: Set<Text>, names: [Text]) {
  for name in names {
    if not declared.has(name) { fail TablesError.unknown_condition(name) }
  }
}

fn check_entry(entry: Entry, engine: Engine, conditions: Set<Text>) {
  claim if succeeds { is_all_declared(entry, engine.items, conditions) }

  check_items(engine, entry.combination)
  if repeated_name(entry.combination) is some(name) {
    fail TablesError.repeated_in_combination(name)
  }

  for allowance in entry.allowances {
    check_items(engine, allowance.backups)
    check_conditions(conditions, allowance.conditions)
  }
}

// Two entries for one combination might be meant as alternatives or as two demands. Two allowances
// with one name couldn't be told apart in a report.
fn check_no_repeats(entries: [Entry]) {
  var combinations = Set<List<Text>>(), allowances = Set<Text>()
  for entry in entries {
    if not combinations.add(entry.combination.sorted()) {
      fail TablesError.repeated_entry(entry.combination)
    }

    for allowance in entry.allowances {
      if not allowances.add(allowance.name) { fail TablesError.repeated_allowance(allowance.name) }
    }
  }
}

fn listed_names(entries: [Entry]) -> Set<Text> {
  claim every name: Text { result.has(name) == is_listed(entries, name) }

  var listed = Set<Text>()
  for at, entry in entries {
    invariant every name: Text { listed.has(name) == is_listed(entries[..at], name) }

    if entry.combination.size == 1 and not entry.allowances.is_empty() {
      listed.add(entry.combination[0])
    }
  }

  listed
}

pub fn Tables.new(draft: Draft) -> Tables fails EngineError | TablesError {
  // The tables that are applied are the ones that were drafted.
  claim if succeeds {
    is_made_of(result.engine.items, draft.components, draft.functions)
      and result.entries == draft.entries
      and every name: Text {
        result.conditions.has(name) == any each in draft.conditions { each == name }
      }
  }

  system = Engine(draft.components, draft.functions)
  conditions = Set<Text>.of(draft.conditions)
  for entry in draft.entries { check_entry(entry, system, conditions) }
  check_no_repeats(draft.entries)
  Tables { engine: system, conditions, entries: draft.entries, listed: listed_names(draft.entries) }
}

// Unknown fields are refused, since a misspelled limit or condition would otherwise be dropped.
pub fn Tables.from_json(source: [u8]) -> Tables fails EngineError | TablesError | json.Error {
  Tables(json.decode_strict<Draft>(source))
}
