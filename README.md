# Dispatch With Known Faults

A library, and a small command, that judge engine control faults against dispatch tables. For each
fault history they say whether operation is unrestricted, time limited or forbidden, which faults
decide that, and which repairs would improve it. They're written in Stet.

    stet build
    tmp/main examples/tables.json examples/cases.json

That prints [examples/report.txt](examples/report.txt), which includes this case:

    Second probe: TIME LIMITED, 18:25 hours and 7 flights left
      faults: t2_a, t2_b
      deciding combination: t2_a, t2_b
      t2_a under T2-A: backup t2_b is out
      t2_a under T2-A-AIR: 18:25 hours and 7 flights left
      t2_b under T2-B: backup t2_a is out
      t2_b under T2-B-AIR: 48:15 hours and 19 flights left
      repair t2_a: TIME LIMITED, 498:15 hours left
      repair t2_b: TIME LIMITED, 468:25 hours left
      repair t2_a + t2_b: UNRESTRICTED

The command exits with 0 once every case is judged, **whatever the verdicts**. It exits with 1 for a
mistake in either file, 2 if one can't be read, and 3 if the report can't be written.

## The tables
[examples/tables.json](examples/tables.json) is a made-up engine that uses every field.

| List | Each one has | Meaning |
|-|-|-|
| `components` | `name`, and optionally `needs` | A sensor, channel, supply or anything else that can fail. It's *out* if it has failed, or if anything that it needs is out. |
| `functions` | `name`, `sources`, `essential`, and `at_least`, which is 1 by default | It's out if fewer than `at_least` sources work. Losing an essential one forbids dispatch. A component that can use either of two supplies needs a function of the two. |
| `conditions` | a name | A relief condition, such as `no_icing`. |
| `entries` | `combination` and `allowances` | It applies while every component and function in the combination is out. Dispatch then needs one of its allowances, so an entry with none forbids the combination. |

An allowance has a `name`, the `backups` that have to work, and any `conditions` that have to be met.
It has a limit in `hours`, `flights` or both, or else `"unrestricted": true`. Hours are text, such as
`"125"` or `"125:30"`.

Each failed component needs an entry to itself. Every other entry that applies has to be satisfied
too. An entry's clock starts when the last of its combination goes out.

## The cases
[examples/cases.json](examples/cases.json) is a list of cases. Each has a `name`, a `history` of
`fault` and `repair` events with the oldest first, and a reading `now`. The `hours` and `flights` of
an event and of `now` are the engine's running totals. A case may list the `conditions` that are met,
and the length of the `next_flight`, which then has to fit in the time that's left.

## The answer
- The **deciding combination** is a set of faults that gives the verdict by itself, with none to spare.
- The **repairs** include every single repair that helps, at least one way to a better verdict, and at
  least one way to unrestricted. No set has a repair that it could do without, but a smaller set may
  exist, and not every set is listed.

## The library
Add this folder with `stet add DIR controls/dispatch`. [dispatch.stet](dispatch.stet) has the whole
interface. Tables and cases can be read from JSON, as here, or built as a `Draft` and a `Case`.

```stet
import controls/dispatch

fn forbidden_cases(tables_json: [u8], cases_json: [u8]) -> List<Text> {
  tables = dispatch.Tables.from_json(tables_json)
  cases = dispatch.cases_from_json(cases_json)
  cases.filter(case => dispatch.assess(tables, case).verdict is :forbidden).map(case => case.name)
}
```

## What's proved
These hold for all loaded tables and all faults. Loading the tables, and passing a case's events and
conditions to the proved code, are only tested.
- A component or function is out exactly when it has failed or too few of its inputs work. This relies
  on their being sorted by dependency, which is checked whenever tables are loaded.
- Dispatch is only allowed if each fault has an allowance of its own, none of whose backups has failed.
- What a verdict grants, the tables permit: no essential function is lost, and each entry that applies
  has an allowance whose backups work, whose conditions are met, and whose limits cover the minutes
  and flights granted. Those cover the next flight.
- The tables permit nothing better, so the time left is exact to the minute, and dispatch is never
  forbidden without cause.
- Recording an event never changes the clock of an earlier fault, or of anything lost with it.
- The verdict shown with a repair is the one that the remaining faults get.

## What's only tested
On 3,000 random sets of tables and histories, against a model that flies a minute at a time:
- that a whole case, from its events to its assessment, gets the right verdict and lost functions
- that one more fault never makes a verdict better
- what's said above of the deciding combination and the repairs.

Reading and checking the JSON, the reasons given for each allowance and the printed report are tested
by examples. test/large.py runs 2,000 sensors with 300 faults, a history of 20,000 events and a batch
of 4,950 cases, each in well under a second.
