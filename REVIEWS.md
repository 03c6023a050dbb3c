# Reviews

## 2027-01-09, of commit 2bea932
**No bug was found.** The cases below are for the owner to decide.

### What was tried
- 30,000 random cases with swaps and 1,200 random surveys, through the built command. Every printed
  line was checked against a separate model in Python. It takes NOTES.md's rules for clocks as given.
- Limits of zero, exactly used up and as large as can be written; odd hours, flights and names; null,
  repeated and misspelled fields; both files cut short at every byte; cases doubled, nested or in
  UTF-16; circular tables; a link, a pipe and a closed output; and mistaken options.
- The library from another package: the README's example, built swaps, refusals, and writing a `Draft`
  and a `Case` as JSON and reading them back.
- 2,000 faults at once, 100,000 swaps and 100,000 cases, each in about a second. A survey of 310 sensors
  in sets of up to 3 took 48 seconds, and one just over the limit is refused for N of 2, 3 and 4.

### For the owner to decide
The ticket on swaps doesn't mention clocks, and NOTES.md allows each of these answers. Only the first
gives more time than might be meant. A reading is hours, then flights, and 2 to 5 use the example tables.

1. **Should a swap give a new clock to what the fault puts out?** It does, so a short limit on a
   dependent sensor or function can be renewed without any repair. Say that `probe_a` needs `supply_a`,
   and `probe_b` needs `supply_b`. With its twin as backup, a supply may be carried for 500 hours and a
   probe for 50. `supply_a` fails at 0:00, 0, and now is 60:00, 20.
   - With no swap: `FORBIDDEN`, and `probe_a` is `overrun by 10:00`.
   - With the supplies swapped at 49:00, 16, and back at 49:01, 16: `TIME LIMITED, 39:01 hours left`,
     though `probe_a` has been out for all but a minute of 60 hours.
   - Swapping them every 49 hours allows all 500 hours with one probe or the other dead.

   This follows a line under "Other rules" in NOTES.md, but its rule 14 begins "A swap never restarts a
   clock", and it isn't among the open questions.
2. **Should a repaired fault's clock stay on a sound part?** `t2_a` fails at 1000:00, 400. At 1490:00,
   596, `sensor_supply` fails, `t2_a` is swapped with `t2_b`, and `t2_b` is repaired. Now is 1510:00, 600.
   The answer is `FORBIDDEN`, with `t2_b under T2-B: overrun by 10:00`, though `t2_b` is sound and has been
   out for just 20 hours. Repairing `t2_a` with no swap gives `TIME LIMITED, 105:00 hours left`. NOTES.md
   says both that a position that stays out keeps its earliest clock, and that a sound component's clock
   runs from when it stopped working. Here they disagree, and the program follows the former.
3. **Should two failed parts exchange their clocks?** `t2_a` fails at 1000:00, 400. At 1400:00, 560,
   `t2_b` fails, they're swapped, and the older part, now in `t2_b`, is repaired. Now is 1510:00, 600. The
   answer is `FORBIDDEN`, with `t2_a under T2-A: overrun by 10:00`, though the one fault left is 110 hours
   old. Repairing the same part with no swap gives `TIME LIMITED, 390:00 hours left`.
4. **Should a combination be timed from the swap that brings it about?** `t2_a` and `p3_a` fail at
   1000:00, 400. `p3_a` is swapped with `p3_b` at 1200:00, 480, which is also now. The answer is
   `FORBIDDEN`, with `t2_a + p3_b under CROSSED: overrun by 50:00`, though the engine has never run that way.
5. **Should a moved fault count time from before it failed?** `channel_a` fails at 1000:00, 400. At
   1100:00, 440, `t2_a` fails and `channel_a` is repaired. `t2_a` is swapped with `t2_b` at 1110:00, 444,
   which is also now. 390:00 hours are left. Counted from the fault, it would be 490:00.

### Also noticed
- An allowance with `"hours": "5", "flights": null` has no limit in flights, as if the field were left
  out, and likewise for `"hours": null`. A blank cell in an exported table would pass without a warning.
- Flights are printed with commas, as in `1,199 flights left`. Hours and a survey's counts aren't.
