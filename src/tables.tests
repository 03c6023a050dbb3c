fn with_entries(entries: Str) -> Tables {
  declared = `"components": [{"name": "a"}, {"name": "b"}], "conditions": ["dry"]`
  Tables.from_json("\{{declared}, \"entries\": [{entries}]}")
}

fn with_allowances(allowances: Str) -> Tables {
  with_entries(`{"combination": ["a"], "allowances": [` + allowances + "]}")
}

test "an allowance is read with its limits" {
  tables = with_allowances(
    `{"name": "A", "backups": ["b"], "conditions": ["dry"], "hours": "2:30", "flights": 3}`
  )
  hours = Hours { minutes: 150 }
  expect tables.entries[0].allowances
    == [Allowance { name: "A", backups: ["b"], conditions: ["dry"], hours, flights: 3 }]
  expect tables.listed == Set.of(["a"])
}

test "a combination or an entry with no allowance doesn't list a fault" {
  tables = with_entries(
    `{"combination": ["a"], "allowances": []}, {"combination": ["b", "a"], `
      + `"allowances": [{"name": "A", "backups": [], "unrestricted": true}]}`
  )
  expect tables.listed.is_empty()
}

test "an oversight in an allowance grants nothing" {
  allowance = each(
    `{"name": "A", "backups": []}`,
    `{"name": "A", "backups": [], "hours": null}`,
    `{"name": "A", "hours": "10"}`,
    `{"name": "A", "backups": null, "hours": "10"}`,
    `{"name": "A", "backups": [], "hours": "10", "unrestricted": true}`,
    `{"name": "A", "backups": [], "hours": "10", "flight": 1}`,
    `{"name": "A", "backups": [], "hours": "10", "hours": "500"}`,
    `{"name": "A", "backups": [], "flights": -1}`,
  )
  expect with_allowances(allowance) fails json.Error { .. }
}

test "every name has to be declared" {
  expect with_entries(`{"combination": ["c"], "allowances": []}`) fails TablesError.unknown_item(
    "c"
  )
  expect with_allowances(
    `{"name": "A", "backups": ["c"], "flights": 1}`
  ) fails TablesError.unknown_item("c")
  expect with_allowances(
    `{"name": "A", "backups": [], "conditions": ["wet"], "flights": 1}`
  ) fails TablesError.unknown_condition("wet")
}

test "an empty or ambiguous entry is refused" {
  expect with_entries(`{"combination": [], "allowances": []}`) fails json.Error { .. }
  expect with_entries(
    `{"combination": ["a", "a"], "allowances": []}`
  ) fails TablesError.repeated_in_combination("a")
  expect with_entries(
    `{"combination": ["a", "b"], "allowances": []}, `
      + `{"combination": ["b", "a"], "allowances": []}`
  ) fails TablesError.repeated_entry(["b", "a"])

  allowance = `{"name": "A", "backups": [], "flights": 1}`
  expect with_allowances("{allowance}, {allowance}") fails TablesError.repeated_allowance("A")
}
