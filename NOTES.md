# Notes

## Open questions about the spec
Where the spec is silent, the safer reading was taken.

- **Are the hours engine hours or calendar hours?** They're taken as engine hours, read from the same meter as the history. Time on the ground doesn't count.
- **May two faults be carried together if only each alone is listed?** Yes, as long as each one's backups still work. To restrict or forbid a pair, list it.
- **Can an allowance for a combination excuse a fault that has none of its own?** No. A combination only ever adds a restriction.
- **Does an entry apply to a component that is sound but has lost its supply or channel?** Yes, since it's just as unavailable, and its clock runs from when it stopped working. But such a component doesn't need an entry, as a failed one does.

## Rules that must always hold
1. A failed component never serves as the backup that excuses another fault. Nor does anything that it has put out of action.
2. A fault without a listed allowance forbids dispatch.
3. Remaining time is exact in minutes, and nobody is dispatched past an hour or flight limit.
4. A second fault never restarts the first one's clock.
5. One more fault never makes the verdict better.
6. A suggested repair gives just the verdict that it promises.
