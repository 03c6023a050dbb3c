# Notes

## Open questions about the spec
There are none.

## Rules that must always hold
1. A failed component never serves as the backup that excuses another fault. Nor does anything that it has put out of action.
2. A fault without a listed allowance forbids dispatch.
3. The tables permit every choice that's given, so nobody is dispatched past an hour or flight limit. All that they permit is within one of the choices, to the minute.
4. Neither a second fault nor a swap ever restarts a clock. A moved fault keeps the one that it had, unless its new position was already on an earlier one.
5. Whatever was swapped, nothing that's out has a later clock than it gets from what puts it out. Passing a clock on, or keeping one after a swap, never gives a history more time.
6. A swap never changes how many faults an engine has. If neither of its components has failed, it changes no answer.
7. One more fault never adds a choice that wasn't already permitted.
8. With just the conditions that it says it requires, a verdict is the same.
9. A suggested repair gives just the verdict that it promises, and never takes away anything that was permitted.
10. With 12 faults or fewer, no smaller set of repairs than the first one suggested gives a better verdict.
11. A survey counts each set once, and gives it the verdict that it would get as a case.
12. A survey hides nothing. Any surveyed set is permitted just what all the listed sets within it, itself included, are permitted, and needs no condition that their lines don't name. With the same conditions met, no history is given more than any listed set within its unrepaired faults.

## Other rules
Allowances:
- Faults that are listed singly may be carried together while their backups work. A combination only ever adds a restriction, and never excuses a fault that has no allowance of its own.
- Entries apply to a sound component that has lost its supply or channel. But it needs no entry of its own, as a failed one does.
- Dispatch needs at least one flight left. A flight that ends exactly on the limit is allowed.
- Every allowance of an entry runs on that entry's clock. If a backup fails and a shorter allowance takes over, it may have run out already.
- Only the present is judged, so a past overrun isn't reported.

Clocks:
- Hours are engine hours, read from the same meter as the history. Time on the ground doesn't count.
- A fault counts from its own reading. To count the flight on which it appeared, give the flights completed before that one.
- Reporting a known fault again changes nothing.
- A repair that holds for a minute or a flight gives a new clock, unless its position is keeping one after a swap. A repair and a new fault at the same reading leave the old one running.

Swaps:
- A moved fault's clock counts time in which its position was out before it failed.
- A combination is timed from the latest of its members' clocks, even if a swap brings it about.
- A repaired part takes no clock with it in a swap, even at the repair's own reading.
- What a moved fault had put out doesn't pass its clock on to what the fault puts out now, which takes the fault's own.
- A position that keeps its clock after a swap also keeps any earlier one that it's given before the next flight. It passes a clock on only while it's out. A swap of two failed parts makes both positions keep theirs.

The report:
- A refused allowance gets one reason. With a minute or more left but no flights, that's `no flights left`, however long the next flight is.
- Flights that are left are printed with commas, as in `1,200 flights`. Hours and a survey's counts aren't.
- Among repairs of one size, two verdicts of which neither is better are ordered by the first choice in which they differ, with the most minutes first, and then the most flights.
- With 12 faults or fewer, a smallest set of repairs is added to the other suggestions only if none of them is as small. If several sets would do, just one is added.
- Two cases may share a name. They're reported in the file's order, with a blank line between them, and an empty list of cases prints nothing.

The input:
- Names are compared exactly, including their case.
- A null limit is the same as one that's left out.
- Besides the reasons in README.md, tables are refused for an unknown field, a circular dependency, two entries for one combination, a name that two items or two allowances share, or a name repeated among an item's inputs or in a combination.
- A case is also refused for an unknown field, and for a null `with`, even on a fault or a repair.

The survey:
- One surveyed set is within another only if the other has each of its faults. A component that's merely out doesn't count.
- A survey sorts names by their bytes, before control characters are cleared from them.
- A survey names an allowance as unused even if no larger N or other condition could use it, as with one for an essential function.
- Giving `--met` the same name twice changes nothing. A blank name is an undeclared condition.
