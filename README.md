# Dispatch With Known Faults

An aircraft may fly with some faults in its engine controls, so long as they're repaired in time.
Dispatch tables say which faults may be carried, with which backups, and for how long. This library,
and the small command that drives it, judge an engine's fault history against such tables. They say
whether operation is unrestricted, time limited or forbidden, which faults decide that, and which
repairs would improve it. They can also [survey](#the-survey) a draft of the tables, by trying every
small set of faults. They're for the engineers who draft the tables, and are written in Stet.

## Judging a case
The command takes a file of tables and a file of cases. [examples/tables.json](examples/tables.json)
describes a made-up engine. In this case, its two temperature probes have failed, about 30 hours apart.
Run these lines from the top of the project:

```sh
stet build
cat > tmp/case.json <<'EOF'
[
  {
    "name": "Second probe",
    "history": [
      {"event": "fault", "component": "t2_a", "hours": "1000:10", "flights": 400},
      {"event": "fault", "component": "t2_b", "hours": "1030:00", "flights": 412}
    ],
    "now": {"hours": "1031:45", "flights": 413},
    "conditions": ["no_icing"]
  }
]
EOF
tmp/main examples/tables.json tmp/case.json
```

The last one prints this answer:

```text
Second probe: TIME LIMITED, 18:25 hours and 7 flights left (requires no_icing)
  faults: t2_a, t2_b
  deciding combination: t2_a, t2_b
  t2_a under T2-A: backup t2_b is out
  t2_a under T2-A-AIR: 18:25 hours and 7 flights left
  t2_b under T2-B: backup t2_a is out
  t2_b under T2-B-AIR: 48:15 hours and 19 flights left
  repair t2_a: TIME LIMITED, 498:15 hours left
  repair t2_b: TIME LIMITED, 468:25 hours left
  repair t2_a + t2_b: UNRESTRICTED
```

It comes from the tables' entry for `t2_a`, and a similar one for `t2_b`:

```json
{"combination": ["t2_a"], "allowances": [
  {"name": "T2-A", "backups": ["t2_b"], "hours": "500"},
  {"name": "T2-A-AIR", "backups": ["air_data"], "conditions": ["no_icing"], "hours": "50", "flights": 20}
]}
```

`t2_a` could be carried for 500 hours with `t2_b` as its backup, but `t2_b` has failed too. That leaves
the allowance T2-A-AIR, which gives 50 hours and 20 flights while there's no icing. They're counted
from when `t2_a` failed, which was 31:35 hours and 13 flights ago, so 18:25 and 7 are left.
[examples/cases.json](examples/cases.json) has more cases, and [examples/report.txt](examples/report.txt)
has their answers.

The command exits with 0 once every case or set is judged, **whatever the verdicts**. It exits with 1
for a mistake in either file or a survey that's refused, and then prints no verdicts at all. It exits
with 2 for a usage error or a file that can't be read, and with 3 if the report can't be written.

## What an answer means
The first line gives one of three verdicts.
- **UNRESTRICTED** means that the engine may fly, and that the tables set no limit on its faults.
- **TIME LIMITED** means that it may fly for the hours and flights that are given.
- **FORBIDDEN** means that it may not make its next flight.

A time limited verdict gives every **choice** of time left, as in `TIME LIMITED, 1 flight left, or
482:00 hours left`. A choice is an amount of minutes and of flights, either of which may have no limit.
Each entry that applies has one usable allowance that covers both. No choice equals or beats another in
both numbers, and the one with the most minutes comes first.

A verdict ends with any conditions that it **requires**, sorted, as in `UNRESTRICTED (requires
no_icing, not_etops)`, and holds only while they stay met. They're a set of the case's met conditions
that would still give the whole verdict if no others were met, with none to spare. If several sets would
do, just one is given.

The lines below the verdict name the faults and whatever is lost with them. They say how each allowance
stands, for every entry that applies. They also give the deciding combination and the repairs.

The **deciding combination** is a set of faults that would still give the verdict, with just the same
choices, if all the others were repaired now. It has no fault to spare. Its clocks may have been started
by a fault outside it, such as a shared supply's. If several sets would do, just one is given.

Each **repair** line gives components to repair together, and the better verdict that would follow. A
verdict is **better** if it permits all that the other does, and more, so it may be that neither of two
is better. The conditions that they require don't count.
- The lines include every single repair that helps, even if it only adds or widens a later choice. They
  include at least one way to a better verdict, and at least one way to unrestricted.
- No set has a repair that it could do without, and not every set is listed.
- **With 12 faults or fewer,** they include a smallest set that gives a better verdict, and a smallest
  that gives unrestricted. With more faults, a smaller set may exist.
- The smallest sets come first, and among those a better verdict does.

## Writing the tables
The tables are a JSON object with up to four lists. [examples/tables.json](examples/tables.json) uses
every field.

| List | Each one has | Meaning |
|-|-|-|
| `components` | `name`, and optionally `needs` | A component is a sensor, a channel, a supply or anything else that can fail. It's *out* if it has failed, or if anything that it needs is out. |
| `functions` | `name`, `sources`, `essential`, and `at_least`, which is 1 by default | A function is out if fewer than `at_least` of its sources work. Losing an essential one forbids dispatch. A component that can use either of two supplies needs a function of the two. |
| `conditions` | a name | A relief condition, such as `no_icing`, is something that a case may say is met. |
| `entries` | `combination` and `allowances` | An entry applies while every component and function in its combination is out. Dispatch then needs one of its allowances, so an entry with none forbids the combination. |

An allowance has a `name`, the `backups` that have to work, and any `conditions` that have to be met.
It has a limit in `hours`, `flights` or both, or else `"unrestricted": true`. Hours are text, such as
`"125"` or `"125:30"`.

Each failed component needs an entry to itself. Every other entry that applies has to be satisfied
too, so to restrict or forbid a pair of faults, list it. An entry's limits are counted by its *clock*,
which starts when the last of its combination goes out.

## Writing the cases
The cases are a JSON list. Each has a `name`, a `history` of `fault`, `repair` and `swap` events with the
oldest first, and a reading `now`. A reading is the `hours` and `flights` on the engine's running totals,
and each event has one too. A case may list the `conditions` that are met. It may also give the length
of the `next_flight`, such as `"2:15"`, which then has to fit in the time that's left. Without one, a
minute has to be left.

### Swaps
A swap says that the parts in two positions changed places, as when a mechanic wants to see whether a
fault follows its part:

```json
{"event": "swap", "component": "t2_a", "with": "t2_b", "hours": "1000:10", "flights": 400}
```

- A swap names any two different components, in either order. No other event has a `with`.
- **A fault goes with its part.** If just one of the two had failed, the fault is now in the other
  position. If both had, both still have. If neither had, nothing changes, even if one is out.
- **Names are positions, and don't move.** A moved fault is judged by the entries, backups and
  combinations of its new position, and puts out whatever needs that. The report and any later event
  name it by its new position.
- **A swap never restarts a fault's clock.** A moved fault keeps the one that it had, and its new
  position's limits are counted from there, for combinations too. If that position was already on
  an earlier clock, the earlier one counts. So if `t2_a` fails at 1000:00 and is swapped with `t2_b` at
  1400:00, 100 of T2-B's 500 hours are left.
- **Whatever is out takes an earlier clock from what puts it out,** along any chain, in minutes and
  flights. A component's clock starts no later than that of anything that it needs that's out. A
  function's starts no later than the reading at which too few sources were left, going by the clocks
  of those that are out. So swapping a failed supply wins no time for the probes that need it.
- **The position that a failed part leaves keeps its clock until the count of flights next goes up,**
  since the fault may be in the wiring. If it's out again before then, for any reason and even after a
  repair, it's on that clock. So if a ground run shows that the fault hasn't moved, enter a repair of
  the new position and a fault in the old one.
- **If a fault is only found not to have moved after the count of flights has gone up, leave the swap
  out** of the history. A history can't show that it's the same fault, so it would get a new clock.
- **A swap can ground an engine early.** Whatever stays out keeps the earliest clock that it has had,
  even after the fault that brought it is repaired or swapped back. A combination that a swap brings
  about may also be charged for time before the swap.

## The survey
A survey shows what a draft of the tables allows, with no cases to write:

    tmp/main examples/tables.json --survey 3 --met no_icing --met not_etops

`--survey N` takes the place of the cases, and judges every set of 1 to N components, where N is from
1 to 4. A set is judged as a case in which all its faults appear now, with no next flight given, and
with just the conditions named by `--met`. That command prints
[examples/survey.txt](examples/survey.txt), which includes these lines:

    sets of 1: 1 unrestricted, 7 time limited, 4 forbidden
    sets of 2: 0 unrestricted, 22 time limited, 44 forbidden
    sets of 3: 0 unrestricted, 28 time limited, 192 forbidden
    air_data: FORBIDDEN
      no allowance listed: air_data
    sensor_supply: TIME LIMITED, 125:00 hours left
    t2_a: TIME LIMITED, 500:00 hours left
    t2_b: TIME LIMITED, 500:00 hours left
    sensor_supply + t2_a: FORBIDDEN
      sensor_supply under SUPPLY: backup t2_a is out
    t2_a + t2_b: TIME LIMITED, 50:00 hours and 20 flights left (requires no_icing)
    out with no entry: cross_check, as with channel_a

It has four parts:
1. **The counts** are given for each size, and include the sets that aren't listed.
2. **The listed sets** come smallest first, and then sorted name by name. Every single fault is
   listed. A larger set is left out if the smaller listed sets within it already tell its verdict: it's
   permitted just the minutes and flights that all of them are, and the conditions that their lines
   require are enough for it. Under a forbidden set come the essential functions lost, the faults with
   no allowance listed, and each entry that applies and has no usable allowance.
3. **What can be out with no entry** is each component or function that has no entry to itself, but is
   out in some set that may be dispatched. They're sorted, and each has the first such set.
4. **The unused allowances** follow in the tables' order, as in `unused allowance: T2-A-AIR`. An
   allowance is used if its entry applies and it's usable in some set that may be dispatched, even if
   another gives more time.

A survey is refused for an undeclared condition, or if it would have more than 5,000,000 sets. That
leaves room for 3,161 components with an N of 2, 310 with 3, and 105 with 4.

## The library
Add this folder with `stet add DIR controls/dispatch`. [dispatch.stet](dispatch.stet) has the whole
interface. Tables and cases can be read from JSON, as here, or built as a `Draft` and a `Case`. A
swap is built as `Event { event: :swap, component: "t2_a", with: "t2_b", hours, flights }`. A
`:time_limited` verdict holds the list of its choices. The assessment and each of its repairs have a
`verdict` and its `required_conditions`. `survey(tables, n, met)` gives a survey's four parts as data,
and fails for the surveys that the command refuses.

```stet
import controls/dispatch

fn forbidden_cases(tables_json: [u8], cases_json: [u8]) -> List<Text> {
  tables = dispatch.Tables.from_json(tables_json)
  cases = dispatch.cases_from_json(cases_json)
  cases.filter(case => dispatch.assess(tables, case).verdict is :forbidden).map(case => case.name)
}
```

## How long it takes
Judging is quick, even for tables far larger than a real engine's. Each of these takes well under a
second in test/large.py:
- 300 faults among 2,000 sensors, with 1,000 conditions
- a history of 20,000 events, or of as many swaps
- a swap at the end of a chain of 100,000 needs
- a batch of 4,950 cases
- a search for the fewest of 12 repairs, or a verdict with 101 choices.

Hundreds of choices take longer, and 300 faults that leave 301 choices, and as many repairs, take 2 to 3
seconds. Each event between a swap and the next flight takes a pass over the tables, so 200,000 swaps
among 2,000 sensors take 3 to 5 seconds.

A survey's time grows with the number of sets times the size of the tables. test/survey.py surveys 150
sensors in sets of up to 3, which is 562,625 sets and takes about 5 seconds. At the limit, 310 sensors in
sets of up to 3, or 105 in sets of up to 4, take about a minute. 1,000 in sets of up to 2 take 15 seconds,
so expect 7 to 10 minutes for 3,160. Those need little memory, but the listed sets are all kept until the
end, and tables contrived to list 4.8 million take 2.8 GB.

## What's proved
`stet prove` shows that these rules hold for all tables and cases, whether the command or the library
judges them. [src/case_meaning.stet](src/case_meaning.stet) says what the right verdict is, from the
tables and the case alone. [src/clocks.stet](src/clocks.stet) says where each clock starts, and
[src/survey_meaning.stet](src/survey_meaning.stet) says what the right survey is.

### The tables and the case
- **The tables that are applied are the ones that were drafted.** No component, function, condition or
  entry is dropped, added or changed.
- **Tables with an undeclared name are never accepted,** so a misspelled backup, supply or source can't
  pass for one that works. Nor can a source be listed twice, and count as its own backup.
- **A case is accepted exactly when it's valid:** its names are declared, its events are about
  components, each swap names two different ones and no other event has a `with`, no reading goes
  backward, and nothing is repaired unless it had failed.
- **A component or function is out exactly when it has failed or too little of what it needs works.**
  The lists of faults, of faults with no allowance and of losses hold just the names that they should.

### The verdict
- **No fault is carried without an allowance, on a failed backup, or past its limit.** Each unrepaired
  fault has an allowance for the position that it's in now, with no backup out. Its limits cover any
  choice that's given, on top of all the minutes and flights since the fault was reported.
- **The tables permit every choice that's given,** and each leaves room for the next flight. No
  essential function is lost, and each entry that applies has an allowance whose backups work, whose
  conditions are met, and whose limits cover the choice.
- **All that the tables permit is within one of the choices,** to the minute, so dispatch is forbidden
  only if they permit no next flight. No choice equals or beats another, and the most minutes come first.
- **A verdict needs just the conditions that it says it requires.** It's the same if only those are met,
  and differs if one of them is then dropped. That goes for each repair's verdict too.
- **One more fault never adds a choice that wasn't already permitted,** wherever it's put in the history.
- **A suggested repair gives just the verdict that it promises,** once it's entered in the history at
  the present reading. It never takes away anything that was permitted.
- **With 12 faults or fewer, no smaller set of repairs than the first one suggested gives a better
  verdict.** If a set would give unrestricted, one that does, and is no larger, is suggested.
- **An allowance that's refused with some time left would cover a flight of just that length.** One
  that's refused for having no flights left would cover none.

### The clocks
- **A component's or function's clock starts when it goes out,** and no later fault restarts it. It
  starts earlier only if some failed part was swapped during that outage, or before it with no flight
  between.
- **Nothing that's out has a later clock than it gets from what puts it out,** whatever was swapped, in
  minutes or in flights.
- **The position that a failed part leaves gets no later clock** until the count of flights goes up, or
  after that for as long as it stays out.
- **Passing a clock on, or keeping one after a swap, never makes a clock start later.** In a history with
  no swap, it changes none.
- **A swap moves each fault with its part.** It never restarts that fault's clock, or changes how many
  faults there are.
- **Swapping two parts of which neither has failed changes no verdict,** no clock, and nothing about
  what has failed or is lost.

### Any survey that isn't refused
- **The listed sets hide no limit or condition.** Any surveyed set is permitted just the minutes and
  flights that every listed set within it is, itself included. It keeps its verdict if only the
  conditions that those sets require are met.
- **Each set is counted once,** under the verdict that it would get as a case. A listed set has that
  verdict too, with every choice.
- **With the same conditions met, no history is given more than any listed set** within its unrepaired
  faults.

### What the proofs leave out
Reading the JSON and printing the report are only tested, except that the words UNRESTRICTED, TIME
LIMITED, FORBIDDEN and "no limit" are proved to match the verdict or allowance that they describe. The
proofs don't rule out a panic. They rely on components and functions being sorted by what they need,
with none left out, which is checked whenever tables are loaded. All the rules count time by the clocks
that [Swaps](#swaps) describes, so none of them stops a swap from grounding an engine early.

## What's only tested
`stet test --scripts` runs the tests. Those in [src/model/](src/model) compare the library with a slow
model that flies a minute at a time.

They try 9,000 random tables and histories, a third of them drawn with swaps, and check these things:
- The deciding combination gives the verdict, and has no fault to spare.
- Each suggested repair improves the verdict, and has no component to spare. Every single repair that
  helps is suggested, as is a way to unrestricted, and they're in the right order. The repairs are also
  checked on 450 more tables, with 4 to 12 faults that are each other's backups.
- Each verdict's line in the report names the conditions that it requires.
- The right entries are reported, with the right time left or reason for each allowance.
- The whole assessment is the same whichever component a swap names first, and without a swap of two
  that haven't failed.

They also check the verdicts, their conditions and the losses, in case a claim says the wrong thing.

They try 1,500 random surveys, and check these things:
- A survey lists every single fault, and no larger set whose verdict is already told, in the right order.
- A listed set names the same conditions as its case would, and a forbidden one has the right reasons.
- The lists of what can be out with no entry, and of the unused allowances, are right.

The rest is tested by examples:
- The JSON is read correctly, including its defaults, the fields that can't be left out, and hours and
  minutes.
- Sound tables are accepted, and mistaken ones are refused with the right words.
- The report and the survey are printed correctly, including their numbers and which line each verdict
  goes on.
- The right surveys are refused.
- The command exits with the right code, and prints no verdicts if any case is mistaken.
