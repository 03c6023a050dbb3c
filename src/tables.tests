import ./engine { Item, Role }
import ./helpers { tables_json, with_null_field, without_field }

fn with_entries(entries: Str) -> Tables {
  declared = `"components": [{"name": "a"}, {"name": "b"}], "conditions": ["dry"]`
  Tables.from_json("\{{declared}, \"entries\": [{entries}]}")
}

fn with_allowances(allowances: Str) -> Tables {
  with_entries(`{"combination": ["a"], "allowances": [` + allowances + "]}")
}

test "an allowance is read with its limits" {
  tables = with_allowances(
    `{"name": "A", "backups": ["b"], "conditions": ["dry"], "hours": "2:30", "flights": 3}`
  )
  hours = Hours { minutes: 150 }
  expect tables.entries[0].allowances
    == [Allowance { name: "A", backups: ["b"], conditions: ["dry"], hours, flights: 3 }]
  expect tables.listed == Set.of(["a"])
}

test "a null limit is the same as one that's left out" {
  source = `{"name": "A", "backups": [], "hours": "2:30", "flights": 3}`
  field = each(`"hours": "2:30"`, `"flights": 3`)
  expect with_allowances(with_null_field(source, field)).entries
    == with_allowances(without_field(source, field)).entries
}

test "a combination or an entry with no allowance doesn't list a fault" {
  tables = with_entries(
    `{"combination": ["a"], "allowances": []}, {"combination": ["b", "a"], `
      + `"allowances": [{"name": "A", "backups": [], "unrestricted": true}]}`
  )
  expect tables.listed.is_empty()
}

test "an oversight in an allowance grants nothing" {
  allowance = each(
    `{"name": "A", "backups": []}`,
    `{"name": "A", "backups": [], "hours": null}`,
    `{"name": "A", "hours": "10"}`,
    `{"name": "A", "backups": null, "hours": "10"}`,
    `{"name": "A", "backups": [], "hours": "10", "unrestricted": true}`,
    `{"name": "A", "backups": [], "hours": "10", "flight": 1}`,
    `{"name": "A", "backups": [], "hours": "10", "hours": "500"}`,
    `{"name": "A", "backups": [], "flights": -1}`,
  )
  expect with_allowances(allowance) fails json.Error { .. }
}

test "every name has to be declared" {
  expect with_entries(`{"combination": ["c"], "allowances": []}`) fails TablesError.unknown_item(
    "c"
  )
  expect with_allowances(
    `{"name": "A", "backups": ["c"], "flights": 1}`
  ) fails TablesError.unknown_item("c")
  expect with_allowances(
    `{"name": "A", "backups": [], "conditions": ["wet"], "flights": 1}`
  ) fails TablesError.unknown_condition("wet")
}

test "an undeclared name is refused, wherever it is in the entries" {
  var draft = json.decode_strict<Draft>(tables_json)
  edit entry = draft.entries[each(0..draft.entries.size)]
  if entry.allowances.is_empty() or each(true, false) {
    entry.combination.insert(each(0..=entry.combination.size), "typo")
    expect Tables(draft) fails TablesError.unknown_item("typo")
    return
  }

  edit allowance = entry.allowances[each(0..entry.allowances.size)]
  if each(true, false) {
    allowance.backups.insert(each(0..=allowance.backups.size), "typo")
    expect Tables(draft) fails TablesError.unknown_item("typo")
  } else {
    allowance.conditions.insert(each(0..=allowance.conditions.size), "typo")
    expect Tables(draft) fails TablesError.unknown_condition("typo")
  }
}

test "an empty or ambiguous entry is refused" {
  expect with_entries(`{"combination": [], "allowances": []}`) fails json.Error { .. }
  expect with_entries(
    `{"combination": ["a", "a"], "allowances": []}`
  ) fails TablesError.repeated_in_combination("a")
  expect with_entries(
    `{"combination": ["a", "b"], "allowances": []}, `
      + `{"combination": ["b", "a"], "allowances": []}`
  ) fails TablesError.repeated_entry(["b", "a"])

  allowance = `{"name": "A", "backups": [], "flights": 1}`
  expect with_allowances("{allowance}, {allowance}") fails TablesError.repeated_allowance("A")
}

const component_list = `"components": [{"name": "a"}, {"name": "b"}]`
const entry_list = `"entries": [{"combination": ["a"], "allowances": []}]`

fn with_function(fields: Str) -> Text {
  "\{{component_list}, \"functions\": [\{{fields}}], {entry_list}}"
}

test "a function is read with its role, and needs one source unless it says otherwise" {
  (fields, role, at_least) = each(
    (`"essential": true`, Role.essential_function, 1),
    (`"essential": false`, Role.function, 1),
    (`"essential": true, "at_least": 2`, Role.essential_function, 2),
  )
  tables = Tables.from_json(with_function(`"name": "f", "sources": ["a", "b"], ` + fields))
  expect tables.engine.items.last() == Item { name: "f", role, inputs: ["a", "b"], at_least }
}

test "a function has to say whether it's essential, and no other needed field is guessed" {
  source = with_function(`"name": "f", "sources": ["a", "b"], "essential": true`)
  expect Tables.from_json(source) succeeds

  field = each(
    `"essential": true`,
    `"name": "f"`,
    `"sources": ["a", "b"]`,
    `"combination": ["a"]`,
    `"allowances": []`,
    component_list,
    entry_list,
  )
  expect Tables.from_json(without_field(source, field)) fails json.Error { .. }
  expect Tables.from_json(with_null_field(source, field)) fails json.Error { .. }
}

test "a misspelled field is refused, wherever it is" {
  field = each("needs", "at_least", "functions", "conditions", "flights")
  source = tables_json.replace("\"{field}\"", "\"{field}x\"")
  expect Tables.from_json(source) fails json.Error { .. }
}

test "a name can't be blank, and has to match exactly" {
  expect Tables.from_json(`{"components": [{"name": " "}], "entries": []}`) fails json.Error { .. }
  expect with_entries(`{"combination": ["A"], "allowances": []}`) fails TablesError.unknown_item(_)
}

test "allowances of different entries can't share a name" {
  rest = `"allowances": [{"name": "A", "backups": [], "flights": 1}]}`
  entries = `{"combination": ["a"], ` + rest + `, {"combination": ["b"], ` + rest
  expect with_entries(entries) fails TablesError.repeated_allowance("A")
}

test "each mistake has its own words" {
  (mistake, words) = each(
    (TablesError.unknown_item("a"), "a isn't a declared component or function"),
    (TablesError.unknown_condition("dry"), "dry isn't a declared condition"),
    (TablesError.repeated_in_combination("a"), "a combination lists a twice"),
    (TablesError.repeated_entry(["a", "b"]), "there are two entries for a + b"),
    (TablesError.repeated_allowance("A"), "two allowances are named A"),
  )
  expect "{mistake}" == words
}
