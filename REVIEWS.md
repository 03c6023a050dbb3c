# Reviews

## 2027-01-09, of commit 2bea932
**No bug was found.** The cases below are for the owner to decide.

### What was tried
- 30,000 random cases with swaps and 1,200 random surveys, through the built command. Every printed
  line was checked against a separate model in Python. It takes NOTES.md's rules for clocks as given.
- Limits of zero, exactly used up and as large as can be written; odd hours, flights and names; null,
  repeated and misspelled fields; both files cut short at every byte; cases doubled, nested or in
  UTF-16; circular tables; a link, a pipe and a closed output; and mistaken options.
- The library from another package: the README's example, built swaps, refusals, and writing a `Draft`
  and a `Case` as JSON and reading them back.
- 2,000 faults at once, 100,000 swaps and 100,000 cases, each in about a second. A survey of 310 sensors
  in sets of up to 3 took 48 seconds, and one just over the limit is refused for N of 2, 3 and 4.

### For the owner to decide
The ticket on swaps doesn't mention clocks, and NOTES.md allows each of these answers. Only the first
gives more time than might be meant. A reading is hours, then flights, and 2 to 5 use the example tables.

1. **Should a swap give a new clock to what the fault puts out?** It does, so a short limit on a
   dependent sensor or function can be renewed without any repair. Say that `probe_a` needs `supply_a`,
   and `probe_b` needs `supply_b`. With its twin as backup, a supply may be carried for 500 hours and a
   probe for 50. `supply_a` fails at 0:00, 0, and now is 60:00, 20.
   - With no swap: `FORBIDDEN`, and `probe_a` is `overrun by 10:00`.
   - With the supplies swapped at 49:00, 16, and back at 49:01, 16: `TIME LIMITED, 39:01 hours left`,
     though `probe_a` has been out for all but a minute of 60 hours.
   - Swapping them every 49 hours allows all 500 hours with one probe or the other dead.

   This follows a line under "Other rules" in NOTES.md, but its rule 14 begins "A swap never restarts a
   clock", and it isn't among the open questions.
2. **Should a repaired fault's clock stay on a sound part?** `t2_a` fails at 1000:00, 400. At 1490:00,
   596, `sensor_supply` fails, `t2_a` is swapped with `t2_b`, and `t2_b` is repaired. Now is 1510:00, 600.
   The answer is `FORBIDDEN`, with `t2_b under T2-B: overrun by 10:00`, though `t2_b` is sound and has been
   out for just 20 hours. Repairing `t2_a` with no swap gives `TIME LIMITED, 105:00 hours left`. NOTES.md
   says both that a position that stays out keeps its earliest clock, and that a sound component's clock
   runs from when it stopped working. Here they disagree, and the program follows the former.
3. **Should two failed parts exchange their clocks?** `t2_a` fails at 1000:00, 400. At 1400:00, 560,
   `t2_b` fails, they're swapped, and the older part, now in `t2_b`, is repaired. Now is 1510:00, 600. The
   answer is `FORBIDDEN`, with `t2_a under T2-A: overrun by 10:00`, though the one fault left is 110 hours
   old. Repairing the same part with no swap gives `TIME LIMITED, 390:00 hours left`.
4. **Should a combination be timed from the swap that brings it about?** `t2_a` and `p3_a` fail at
   1000:00, 400. `p3_a` is swapped with `p3_b` at 1200:00, 480, which is also now. The answer is
   `FORBIDDEN`, with `t2_a + p3_b under CROSSED: overrun by 50:00`, though the engine has never run that way.
5. **Should a moved fault count time from before it failed?** `channel_a` fails at 1000:00, 400. At
   1100:00, 440, `t2_a` fails and `channel_a` is repaired. `t2_a` is swapped with `t2_b` at 1110:00, 444,
   which is also now. 390:00 hours are left. Counted from the fault, it would be 490:00.

### Also noticed
- An allowance with `"hours": "5", "flights": null` has no limit in flights, as if the field were left
  out, and likewise for `"hours": null`. A blank cell in an exported table would pass without a warning.
- Flights are printed with commas, as in `1,199 flights left`. Hours and a survey's counts aren't.

## 2027-01-09, second review, of commit 03f6e31
**No bug was found.** The cases below are for the owner to decide, as the five above still are.

### What was tried
All of it went through the built command. The library wasn't tried from another package again.
- 10,000 random cases, with 8 to 20 components and up to 7 faults. Every subset of each case's faults was
  entered as repairs, 228,000 cases in all, to check the deciding combination and the suggested repairs.
- In those cases, each choice was flown to its last minute and flight, and then to its end, where it has
  to be forbidden. Each failed part was followed through its swaps, and timed from its own report
  without NOTES.md's rules for clocks. None was carried past a limit or on a failed backup.
- Changes that should alter no verdict: shuffling the tables, reversing the cases, and adding 10^15 to
  every reading. 200 surveys were compared with shuffled tables too.
- All 4,096 sets of the example engine's faults, under each set of conditions, to find missed repairs.
- Numbers with a point or an exponent, values of the wrong type, a field repeated by an escape, a
  byte-order mark, Latin-1, deep nesting, and Unicode line breaks in names. Conditions with commas,
  spaces or a leading dash in `--met`, surveys of 0 to 4 components, and a full disk.
- A million cases took 14 seconds. The largest survey of 2, with 3,161 components, took 6 minutes.

### For the owner to decide
A reading is hours, then flights. Unless other tables are given, these use the example ones.

1. **How should a fault that doesn't follow its part be recorded?** That's the other outcome of the
   ticket's test, in which the wiring is at fault, and the ways to write it give very different answers.
   `t2_a` fails at 1000:00, 400, and is swapped with `t2_b` at 1490:00, 596. Now is 1510:00, 600. After a
   ten-minute run, the fault still shows in `t2_a`, so `t2_b` is entered as repaired and `t2_a` as failed.
   - With those two events at 1490:10, 596: `TIME LIMITED, 480:10 hours left`, though the wiring has been
     faulty for 510 of its 500 hours. The program takes it that `t2_a` worked for ten minutes.
   - With them at the swap's own reading, or with just the first fault entered: `FORBIDDEN`, and
     `overrun by 10:00`.

   The first is the natural way to write it. README.md doesn't say which to use, and nothing warns.
2. **Should a repair that never held give a new clock if the part is then swapped?** `t2_a` fails at
   1000:00, 400. At 1490:00, 596, it's repaired and swapped with `t2_b`, and `t2_b` fails at that same
   reading. Now is 1510:00, 600. The answer is `TIME LIMITED, 480:00 hours left`, though that part has
   been failed for all of 510 hours. Swapping first and then repairing the same part gives `FORBIDDEN`,
   and `overrun by 10:00`. NOTES.md says that a repair and a new fault at one reading leave the old clock
   running, but its rule 13, which is the ticket's, says that this swap changes nothing. The program
   follows rule 13.
3. **Should an allowance with no flights left say that it has time for a flight?** `alternator` fails at
   300:00, 90. Now is 318:20, 99, `not_etops` is met, and the next flight is 2:15. The verdict is rightly
   `FORBIDDEN`, but its only reason is `alternator under ALT: only 1:40 left for the next flight`. That
   reads as if a shorter flight would do, when 9 flights have been flown and ALT allows 6. Each allowance
   gets just one reason, and `no flights left` appears only if the next flight would fit.
4. **Should the repairs include a smallest way to dispatch?** README.md says that a smaller set may exist.
   The gap can be wide, and depends on the names. Say that `probe1` to `probe6` each have the backups
   `supply_a` and `supply_b`, all eight may be carried for 100 hours, and all eight have just failed.
   The smallest suggestion is to repair all six probes, though repairing the two supplies gives the same
   100 hours. If they're named `bus_a` and `bus_b`, those two are suggested instead. On the example tables,
   with `channel_a`, `p3_a`, `sensor_supply`, `t2_a` and `t2_b` just failed, three repairs are suggested for
   125 hours, which `sensor_supply + t2_b` would give too. A smaller set was missed in 11 of the 10,000
   random cases.
5. **Is a survey fast enough for tables that list their pairs?** Take sensors in twins, with an entry like
   CROSSED for each sensor on one side and each on the other but its twin. For 150 sensors, that's 5,700
   entries, and sets of up to 3 take 37 seconds, against 3 without those entries. For 100 sensors in sets
   of up to 4, it's nearly 4 minutes, with no sign of progress. README.md says that the time grows with
   the tables, but none of its figures is for tables with such entries.

### Also noticed
- A mistake in a history names its case, but not the case's or the event's place in the file. Cases may
  share a name, so it can be hard to find.
- If `--survey` is given twice, the last one counts, with no warning.
