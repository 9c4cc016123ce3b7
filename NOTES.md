# Notes

## Open questions about the spec
- **Should removing an admin end the invitations that they sent?** It doesn't, since the desk doesn't record who sent one. An admin who kept an unused code, even for another admin's account, can use it for the rest of its 7 days. So after removing one, disable any account that you don't know.
- **Is the ceiling on revisions acceptable too?** Every change loads them all, and somewhere past 100,000 a transformer takes no more changes. That needs a changed figure in every minute for ten weeks, which only a program would send.

## Rules that must always hold
1. The approved permits on a transformer never produce a simulated hot-spot above the limit that's in force at that step.
2. Their total aging within a calendar year never exceeds that year's budget.
3. Two permits overlap exactly when they share a minute.
4. The steps of a simulated window cover every minute once, with no gaps.
5. No engineer approves a permit that they requested themselves.
6. When the desk refuses a permit, it names the first step that fails.
7. A permit says what was asked for, and once it's decided, it never changes.
8. A revision never changes the hot-spot, aging or limit of a minute that has passed, or the budget of a year that has ended.
9. There's always an enabled admin who has joined.

## Other rules
The owner has settled these:
- The model is IEEE C57.91, clause 7, for a naturally cooled oil transformer with thermally upgraded paper.
- A profile gives the load that a permit adds to the transformer's normal load. Overlapping permits' loads add up, and the hottest of their ambient temperatures applies.
- All aging counts against the budget while a permit runs. In the 24 hours after one, only what its leftover heat adds to the aging at that minute's normal load. Ordinary service isn't counted.
- Years are UTC's. Each minute's aging goes to the year that the minute is in.
- A transformer cools in the air of the last minute in which any permit ran. So a cooler permit lowers the aging of the one before it.
- An approved permit can't be withdrawn, for now. One that's never used still takes its share of the budget.
- Admins are trusted with who is who. The desk knows people only by their accounts.
- The ceiling on a history, which README.md gives, is acceptable.

Revisions:
- A revised limit and ratings apply from the start of the minute in which they're saved. Each earlier minute keeps the figures that were in force then, even for a permit that's approved later. The registered figures cover all minutes before the first revision.
- A revision is dated once it has the transformer's lock. If that clock is behind the one that dated the last revision, it counts as made in that revision's minute.
- A year with no budget of its own has the usual one, `yearly_aging_budget_hours`. A revision sets that for the current year and later ones, and a year that has ended keeps the one that it ended with. A year's own budget can be set for any year.
- Across a change of ratings, the heat above that of normal load carries over: the oil's rise and the winding's each move by the new normal-load rise less the old one.
- A revision or a budget that the approved permits wouldn't fit gets 409 `over_limit`, and changes nothing. That includes a permit that's running or cooling down, and the current year's aging so far.
- A `failed_step` shows the limit of its own minute and the budget of its own year.
- The list of revisions has one item for each minute in which a figure changed. A rename adds none. Of two revisions in one minute the later stands, so one that's undone within its minute leaves no item.

Permits and accounts:
- A step is one minute, and is judged by the hot-spot at its end. Hot-spots are rounded up to 0.1 °C, each step's aging to a millisecond, and reported aging to 0.001 h. Those rounded figures may reach a limit exactly.
- A permit that ends at 13:00 doesn't overlap one that starts at 13:00, but its heat carries over to it. So the step that fails may be in a later permit that's already approved.
- The simulation starts from the heat of normal load. Any heat that's left after 24 hours is carried to the next permit, however far off that is.
- Pending and refused permits take up no room, so of two that don't fit together, the first to be approved wins.
- If a step is over both limits, the refusal names the hot-spot.
- A permit starts on a whole minute that hasn't passed, before the year 9999, and lasts at most 7 days. It adds 0 to 200% of the nameplate rating, in air of -60 to 60 °C. It needn't take the load over 100%. A request of over 64 KiB, which is about 2,000 segments, gets 413.
- A permit can be approved after it has started, but not after it has ended. It then stays pending until an engineer refuses it.
- An engineer may refuse their own permit.
- A member may have 100 permits pending on each transformer.
- A transformer's name is unique as it's spelled, so `T1` and `t1` are two transformers. Its normal load is at most 100%, its hot-spot limit 200 °C, its budget 200,000 h, and its time constants 360 minutes for the oil and 60 for the winding.
- Each member has one role, and no role includes another's rights, so an admin can't approve a permit.
- An admin can change any other member, including another admin and the first one. A change to their own account gets 403 `outranked`.
- Setting a member's role signs them out, and stops any write of theirs that's under way.
- An invitation works once, for 7 days, and can be sent again until it's used, which ends the earlier code. Disabling its account ends it too. A session lasts 24 hours.
- An admin can't set a password, since they could then decide in an engineer's name. Someone who forgets theirs is disabled, and invited under a new name.
- While an account is disabled, its pending permits can be refused but not approved (409 `requester_disabled`), since the approver might be the same person. Its approved permits stand.
