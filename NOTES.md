# Notes

## Open questions about the spec
None.

## Rules that must always hold
The minutes that *count* are all of an approved permit's, and those that a withdrawn one kept.

1. The minutes that count on a transformer never produce a simulated hot-spot above the limit that's in force at that step.
2. Their total aging within a calendar year never exceeds that year's budget.
3. Two permits overlap exactly when they share a minute. A withdrawn permit has only those that it kept.
4. The steps of a simulated window cover every minute once, with no gaps.
5. No engineer approves a permit that they requested themselves, even once they've handed it over, or one that's been handed to them and is still theirs.
6. When the desk refuses a permit, it names the first step that fails.
7. A permit says what was asked for, and once it's decided, it never changes, except that an approved one can be withdrawn. A withdrawn one never changes.
8. A revision never changes the hot-spot, aging or limit of a minute that has passed, or the budget of a year that has ended.
9. There's always an enabled admin who has joined.
10. A withdrawal never changes the hot-spot or aging of a minute that has begun.
11. A replacement is approved and its old permit withdrawn together or not at all, and no permit is replaced twice.
12. A handover changes only whose permit it is, and never its minutes, its load, its status or a year's aging.
13. No member ever has more than 100 permits pending on a transformer.
14. Approving a replacement never leaves a minute with both its load and its old permit's.
15. The log reports broken data only when the stored data is broken.
16. An invitation works until it's used, is sent again, is 7 days old, or its account is disabled.

## Other rules
The owner has settled these:
- The model is IEEE C57.91, clause 7, for a naturally cooled oil transformer with thermally upgraded paper.
- A profile gives the load that a permit adds to the transformer's normal load. Overlapping permits' loads add up, and the hottest of their ambient temperatures applies.
- All aging counts against the budget while a permit runs. In the 24 hours after one, only what its leftover heat adds to the aging at that minute's normal load. Ordinary service isn't counted.
- Years are UTC's. Each minute's aging goes to the year that the minute is in.
- A transformer cools in the air of the last minute in which any permit ran. So a cooler permit lowers the aging of the one before it.
- Admins are trusted with who is who. The desk knows people only by their accounts.
- Invitations outlive the admin who sent them. An unused code, even for another admin's account, works for the rest of its 7 days, so after removing an admin, disable any account that you don't know.
- The ceilings on a history and on revisions, which README.md gives, are acceptable.
- Whoever asked for a permit may never approve it. They can hand it over, but their approval still gets 403 `own_permit`. An engineer who only held it in between may approve it.
- While the member who asked is disabled, nor may an account that's newer than the request, since they may be back under a new name. It gets 409 `requester_disabled`. If the permit has been handed to an enabled member, an older engineer may approve it, and the reply says so.

Revisions:
- A revised limit and ratings apply from the start of the minute in which they're saved. Each earlier minute keeps the figures that were in force then, even for a permit that's approved later. The registered figures cover all minutes before the first revision.
- A revision is dated once it has the transformer's lock. If that clock is behind the one that dated the last revision, it counts as made in that revision's minute.
- A year with no budget of its own has the usual one, `yearly_aging_budget_hours`. A revision sets that for the current year and later ones, and a year that has ended keeps the one that it ended with. A year's own budget can be set for any year.
- Across a change of ratings, the heat above that of normal load carries over: the oil's rise and the winding's each move by the new normal-load rise less the old one.
- A revision or a budget that the minutes that count wouldn't fit gets 409 `over_limit`, and changes nothing. That includes a permit that's running or cooling down, and the current year's aging so far.
- A `failed_step` shows the limit of its own minute and the budget of its own year.
- The list of revisions has one item for each minute in which a figure changed. A rename adds none. Of two revisions in one minute the later stands, so one that's undone within its minute leaves no item.

Withdrawals:
- Any engineer may withdraw a permit, and an operator their own. Another operator gets 403 `not_yours`, whatever the permit's status.
- An approved permit keeps the minutes that have begun, including the current one. It then counts everywhere as an approved permit of that length, with its cool-down after it. If they've all begun, it gets 409 `expired`.
- A pending permit can be withdrawn at any time, and keeps no minutes. A permit with none takes no room, has no cool-down, and doesn't count toward the ceiling on a history.
- A withdrawn permit shows its request, including `ends_at`, and any approval as before. Only a withdrawn one shows `counted_minutes`.
- Withdrawing a refused permit gets 409 `already_decided`, as does approving, refusing or withdrawing a withdrawn one.
- If what's left wouldn't fit, as when a cool permit was lowering the aging of the one before it, the reply is 409 `over_limit`, and nothing changes.
- A review goes by a withdrawn permit's counted minutes, both in what it simulates and for overlaps. So the review of one that kept none has just the transformer's totals.
- Which minutes have begun is judged once the change has the transformer's lock. If that clock is behind the one that dated the last revision, that revision's minute has begun too.

Replacements:
- `replaces` names an approved permit on the same transformer, whoever asked for it, that hasn't begun. Any other id gets 409 `not_replaceable`.
- The old permit stands until a replacement is approved, and several may be pending. The approval withdraws it in the approver's name, with `replaced_by` in place of a reason. Withdrawing the replacement later doesn't bring it back.
- The desk judges only the end result. If that fails, the replacement is refused, and the old permit stands.
- The old permit keeps any minutes that have begun meanwhile. A replacement can be approved after its own start only while the old permit hasn't begun. One that an earlier build approved later than that keeps its minutes, as does its old permit.
- Once the old permit is withdrawn, or its minutes have all begun, or it and the replacement have both begun, approving a replacement gets 409 `not_replaceable`, and it stays pending. `already_decided`, `own_permit` and `expired` come before that, and `requester_disabled` after it.
- A pending replacement's review has the old permit as approving it now would leave it, so the two don't overlap. If the old one can't be replaced any more, or the replacement was refused, the review is an ordinary permit's.

Handovers:
- A permit is its requester's until it's handed over, and then the new member's. `requested_by` shows whose it is, and that's who may withdraw it or hand it on, and whose pending permits it counts among. The desk keeps who first asked, but doesn't show it.
- `to` is matched without regard to case. An invited member is eligible even if their code has expired.
- The first failure that applies is the reply: `wrong_role`, `not_yours`, `already_decided`, `requester_disabled` if the member who has it is disabled, `not_eligible`, and `too_many_pending`. Both accounts are judged once the change has the transformer's lock.
- Handing a permit to the member who has it changes nothing, even if they have 100 pending. It gets `not_eligible` if they're no longer an operator or an engineer.
- A pending permit can be handed over even after it has ended, or once the permit that it would replace is gone.

Permits and accounts:
- A step is one minute, and is judged by the hot-spot at its end. Hot-spots are rounded up to 0.1 °C, each step's aging to a millisecond, and reported aging to 0.001 h. Those rounded figures may reach a limit exactly.
- A permit that ends at 13:00 doesn't overlap one that starts at 13:00, but its heat carries over to it. So the step that fails may be in a later permit that's already approved.
- The simulation starts from the heat of normal load. Any heat that's left after 24 hours is carried to the next permit, however far off that is.
- Pending and refused permits take up no room, so of two that don't fit together, the first to be approved wins.
- If a step is over both limits, the refusal names the hot-spot.
- A permit starts on a whole minute that hasn't passed, before the year 9999, and lasts at most 7 days. It adds 0 to 200% of the nameplate rating, in air of -60 to 60 °C. It needn't take the load over 100%. A request of over 64 KiB, which is about 2,000 segments, gets 413.
- A permit can be approved after it has started, but not after it has ended. It then stays pending until an engineer refuses it.
- An engineer may refuse their own permit.
- A transformer's name is unique as it's spelled, so `T1` and `t1` are two transformers. Its normal load is at most 100%, its hot-spot limit 200 °C, its budget 200,000 h, and its time constants 360 minutes for the oil and 60 for the winding.
- Each member has one role, and no role includes another's rights, so an admin can't approve a permit.
- An admin can change any other member, including another admin and the first one. A change to their own account gets 403 `outranked`.
- Setting a member's role signs them out, and stops any write of theirs that's under way. Someone who's only invited keeps their code, and joins with the role that was last set.
- An invitation works once, for 7 days, and can be sent again until it's used, which ends the earlier code. Disabling its account ends it for good. A session lasts 24 hours.
- An admin can't set a password, since they could then decide in an engineer's name. Someone who forgets theirs is disabled, and invited under a new name.
- While an account is disabled, its pending permits can be refused but not approved (409 `requester_disabled`), since the approver might be the same person. Its approved permits stand.
