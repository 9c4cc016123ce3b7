# Notes

## Open questions about the spec
- **Which thermal model?** The spec names none. The desk uses the equations of IEEE C57.91, clause 7, for a naturally cooled oil transformer with thermally upgraded paper. An engineer should confirm that this suits the fleet.
- **How do overlapping permits combine?** A profile gives the load that a permit adds to the transformer's normal load. Overlapping permits' loads add up, and the hottest of their ambient temperatures applies.
- **What aging counts against the budget?** All of it while a permit runs. In the 24 hours after one, only what its leftover heat adds to the aging at normal load. Ordinary service isn't counted.
- **Whose calendar year?** UTC's. Each minute's aging goes to the year that the minute is in.
- **Can an approved permit be withdrawn?** The spec doesn't say so, so it can't. One that's never used still takes its share of the budget.
- **In what air does a transformer cool?** That of the last minute in which any permit ran. So a cooler permit lowers the aging of the one before it. On README.md's transformer, 100 minutes of 80% more at 30 °C takes 12.721 h, which a budget of 12 h refuses. It takes 11.890 h, and passes, once a one-minute permit for no load at 20 °C is approved just after it. Cooling in the hottest air of the last 24 hours' permits would stop that, but would raise stored totals, perhaps past their budgets.
- **Should a revision apply to the past?** It does, since a transformer has one set of figures for all time. So a past year's download can change, and a damaged transformer's limit can't be lowered below any hot-spot that was ever approved, which leaves new permits judged by the old limit. The alternative is figures that apply from a date. That would also let past years be closed, and lift the ceiling on a history that README.md gives.
- **Who removes an admin?** Nobody can. An admin can't change another, or take back or repeat an invitation to be one, so an admin who leaves can still create engineers. The alternative is to let admins disable each other, or to rank the first above the rest.
- **May an admin be trusted with who is who?** The desk knows people by their accounts. An admin could give one person two at once, or use an invitation's code themselves, and so get a permit approved by its requester. Signing in through the utility's own directory would stop that.

## Rules that must always hold
1. The approved permits on a transformer never produce a simulated hot-spot above its limit, at any step.
2. Their total aging within a calendar year never exceeds that year's budget.
3. Two permits overlap exactly when they share a minute.
4. The steps of a simulated window cover every minute once, with no gaps.
5. No engineer approves a permit that they requested themselves.
6. When the desk refuses a permit, it names the first step that fails.
7. A permit says what was asked for, and once it's decided, it never changes.

## Other rules
- A step is one minute, and is judged by the hot-spot at its end. Hot-spots are rounded up to 0.1 °C, each step's aging to a millisecond, and reported aging to 0.001 h. Those rounded figures may reach a limit exactly.
- A permit that ends at 13:00 doesn't overlap one that starts at 13:00, but its heat carries over to it. So the step that fails may be in a later permit that's already approved.
- The simulation starts from the heat of normal load. Any heat that's left after 24 hours is carried to the next permit, however far off that is.
- Pending and refused permits take up no room, so of two that don't fit together, the first to be approved wins.
- If a step is over both limits, the refusal names the hot-spot.
- A permit starts on a whole minute that hasn't passed, before the year 9999, and lasts at most 7 days. It adds 0 to 200% of the nameplate rating, in air of -60 to 60 °C. It needn't take the load over 100%. A request of over 64 KiB, which is about 2,000 segments, gets 413.
- A permit can be approved after it has started, but not after it has ended. It then stays pending until an engineer refuses it.
- An engineer may refuse their own permit.
- A member may have 100 permits pending on each transformer.
- A year with no budget of its own has the transformer's `yearly_aging_budget_hours`.
- A revision or a budget that the approved permits wouldn't fit gets 409 `over_limit`, and changes nothing.
- A transformer's name is unique as it's spelled, so `T1` and `t1` are two transformers. Its normal load is at most 100%, its hot-spot limit 200 °C, its budget 200,000 h, and its time constants 360 minutes for the oil and 60 for the winding.
- Each member has one role, and no role includes another's rights, so an admin can't approve a permit.
- Setting a member's role signs them out, and stops any write of theirs that's under way.
- An invitation works once, for 7 days, and unless it's for an admin can be sent again until it's used, which ends the earlier code. A session lasts 24 hours.
- An admin can't set a password, since they could then decide in an engineer's name. Someone who forgets theirs is disabled, and invited under a new name.
- While an account is disabled, its pending permits can be refused but not approved (409 `requester_disabled`), since the approver might be the same person. Its approved permits stand.
