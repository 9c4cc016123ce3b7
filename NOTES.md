# Notes

## Open questions about the spec
- **Which thermal model?** The spec names none. The desk uses the equations of IEEE C57.91, clause 7, for a naturally cooled oil transformer with thermally upgraded paper. An engineer should confirm that this suits the fleet.
- **How do overlapping permits combine?** A profile gives the load that a permit adds to the transformer's normal load. Overlapping permits' loads add up, and the hottest of their ambient temperatures applies.
- **What aging counts against the budget?** All of it while a permit runs. In the 24 hours after one, only what its leftover heat adds to the aging at normal load. Ordinary service isn't counted.
- **Whose calendar year?** UTC's. Each minute's aging goes to the year that the minute is in.
- **Can an approved permit be withdrawn?** The spec doesn't say so, so it can't. One that's never used still takes its share of the budget.

## Rules that must always hold
1. The approved permits on a transformer never produce a simulated hot-spot above its limit, at any step.
2. Their total aging within a calendar year never exceeds that year's budget.
3. Two permits overlap exactly when they share a minute.
4. The steps of a simulated window cover every minute once, with no gaps.
5. No engineer approves a permit that they requested themselves.
6. When the desk refuses a permit, it names the first step that fails.
7. A permit says what was asked for, and once it's decided, it never changes.
