# Notes

## Open questions about the spec
- When a position keeps its clock after a swap, should it keep an earlier one that it's given before the next flight? It does, which gives the least time. Say that `t2_a` fails at 1000:00 and `t2_b` at 1400:00, and they're swapped, which puts both on the older clock. If `t2_b` is repaired, runs for ten minutes and fails again with no flight between, it's timed from 1000:00, and not from 1400:00.

## Rules that must always hold
1. A failed component never serves as the backup that excuses another fault. Nor does anything that it has put out of action.
2. A fault without a listed allowance forbids dispatch.
3. Remaining time is exact in minutes, and nobody is dispatched past an hour or flight limit, whichever choice they take.
4. A second fault never restarts the first one's clock.
5. The tables permit every choice that's given, and all that they permit is within one of the choices.
6. One more fault never adds a choice that wasn't already permitted.
7. A suggested repair gives just the verdict that it promises, and never takes away anything that was permitted.
8. With just the conditions that it says it requires, a verdict is the same.
9. A survey hides nothing. Any surveyed set is permitted just what all the listed sets within it, itself included, are permitted, and needs no condition that their lines don't name.
10. A survey counts each set once, and gives it the verdict that it would get as a case.
11. With the same conditions met, no history is given more than any listed set within its unrepaired faults.
12. A swap never changes how many faults an engine has.
13. Swapping two components of which neither has failed changes no answer.
14. A swap never restarts a clock. A moved fault keeps the one that it had, unless its new position was already on an earlier one.
15. With 12 faults or fewer, no smaller set of repairs than the first one suggested gives a better verdict.
16. Whatever was swapped, nothing that's out has a later clock than it gets from what puts it out.
17. Passing clocks on, and keeping them after a swap, never give a history more time than it would have without those two rules. They don't change the verdict of one with no swap.

## Other rules
- Among repairs of one size, two verdicts of which neither is better are ordered by the first choice in which they differ, with the most minutes first, and then the most flights.
- With 12 faults or fewer, a smallest set of repairs is added to the other suggestions only if none of them is as small. If several sets would do, just one is added.
- Faults that are listed singly may be carried together while their backups work. To restrict or forbid a pair, list it.
- A combination never excuses a fault that has no allowance of its own. It only ever adds a restriction.
- Entries apply to a sound component that has lost its supply or channel, and its clock runs from when it stopped working, unless a swap has brought it an earlier one. But it needs no entry of its own, as a failed one does.
- The deciding combination needn't name the fault that started a clock.
- Only the present is judged, so a past overrun isn't reported.
- Hours are engine hours, read from the same meter as the history. Time on the ground doesn't count.
- Dispatch needs at least one minute and one flight left. A flight that ends exactly on the limit is allowed.
- A refused allowance gets one reason. With a minute or more left but no flights, that's `no flights left`, however long the next flight is.
- Every allowance of an entry runs on that entry's clock. If a backup fails and a shorter allowance takes over, it may have run out already.
- Reporting a known fault again changes nothing. A repair that holds for a minute or a flight gives a new clock, unless a swap has taken a failed part from that position since the last flight. A repair and a new fault at the same reading leave the old one running.
- A moved fault's clock counts time in which its position was out before it failed.
- A combination is timed from the latest of its members' clocks, even if a swap brings it about.
- Whatever stays out keeps the earliest clock that it has had, even once the fault that brought that clock is repaired or swapped back.
- A repaired part takes no clock with it in a swap, even at the repair's own reading.
- What a moved fault had put out doesn't pass its clock on to what the fault puts out now, which takes the fault's own.
- A position that keeps its clock after a swap passes it on only while it's out. A swap of two failed parts makes both positions keep theirs.
- A fault counts from its own reading. To count the flight on which it appeared, give the flights completed before that one.
- A null limit is the same as one that's left out.
- Tables are refused for an unknown field, an undeclared name, a circular dependency, two entries for one combination, a name that two items or two allowances share, or a name repeated among an item's inputs or in a combination.
- A case is refused for an unknown field or name, a reading that goes backward, an event that names a function, a repair of something that hadn't failed, a swap with no `with` or of a component with itself, or a `with` on a fault or a repair, even a null one. The command then prints no verdicts at all.
- Names are compared exactly, including their case. Two cases may share a name, and are reported in the file's order.
- One surveyed set is within another only if the other has each of its faults. A component that's merely out doesn't count.
- A survey sorts names by their bytes, before control characters are cleared from them.
- A survey names an allowance as unused even if no larger N or other condition could use it, as with one for an essential function.
- Giving `--met` the same name twice changes nothing. A blank name is an undeclared condition.
