# Notes

## Open questions about the spec
None.

## Rules that must always hold
The minutes that *count* are all of an approved permit's, and those that a withdrawn one kept. A permit's *requester* asked for it, and is its *holder* until it's handed to another member.

1. The minutes that count on a transformer never produce a simulated hot-spot above the limit that's in force at that step.
2. Their total aging within a calendar year never exceeds that year's budget.
3. Two permits overlap exactly when they share a minute. A withdrawn permit has only those that it kept.
4. The steps of a simulated window cover every minute once, with no gaps.
5. No permit is approved by its requester or its holder (403 `own_permit`). An engineer who only held it in between may approve it, and any engineer may refuse it.
6. When the desk refuses a permit, it names the first step that fails.
7. A permit says what was asked for, and once it's decided, it never changes, except that an approved one can be withdrawn. A withdrawn one never changes.
8. A revision never changes the hot-spot, aging or limit of a minute that has passed, or the budget of a year that has ended.
9. There's always an enabled admin who has joined.
10. A withdrawal never changes the hot-spot or aging of a minute that has begun.
11. A replacement is approved and its old permit withdrawn together or not at all, and no permit is replaced twice.
12. A handover changes only a permit's holder, and never its minutes, its load, its status or a year's aging.
13. No member ever holds more than 100 pending permits on a transformer.
14. Approving a replacement never leaves a minute with both its load and its old permit's.
15. The log reports broken data only when the stored data is broken.
16. An invitation works until it's used, is sent again, is 7 days old, or its account is disabled, and each of those ends it for good. It outlasts a change of role, and gives the role that was last set. It also outlasts the admin who sent it, so after removing an admin, disable any account that you don't know.

## Other rules
The model:
- It's clause 7 of the standard, for a naturally cooled oil transformer with thermally upgraded paper.
- Overlapping permits' loads add up, and the hottest of their ambient temperatures applies. A permit needn't take the load over 100%.
- A step is judged by the hot-spot at its end. Hot-spots are rounded up to 0.1 °C, each step's aging to a millisecond, and reported aging to 0.001 h. Those rounded figures may reach a limit exactly.
- All aging counts against the budget while a permit runs. In the 24 hours after one, only what its leftover heat adds to the aging at that minute's normal load counts. Ordinary service isn't counted.
- Each minute's aging goes to the year that it's in, in UTC.
- The simulation starts from the heat of normal load. Heat is carried to the next permit, however far off that is, so the step that fails may be in a later permit that's already approved.
- A transformer cools in the air of the last minute in which any permit ran. So a cooler permit lowers the aging of the one before it, and withdrawing it may not fit.
- Pending and refused permits take up no room, so of two that don't fit together, the first to be approved wins.
- A `failed_step` shows the limit of its own minute and the budget of its own year. If it's over both, it names the hot-spot.

Time:
- A change is dated once it has the transformer's lock, and the accounts are judged then too. If that clock is behind the one that dated the last revision, that revision's minute has begun, and a new revision counts as made in it.
- A pending permit that has ended stays pending, and its approval gets 409 `expired`. It can still be refused, withdrawn or handed over.

Transformers and revisions:
- A transformer's name is unique as it's spelled, so `T1` and `t1` are two transformers.
- A minute keeps the figures that were in force then, even for a permit that's approved later. The registered figures cover all minutes before the first revision.
- A revision sets the usual budget, `yearly_aging_budget_hours`, for the current year and later ones. A year's own budget can be set for any year, even one that has ended.
- A revision or a budget has to fit a permit that's running or cooling down too, and the current year's aging so far.
- Across a change of ratings, the heat above that of normal load carries over: the oil's rise and the winding's each move by the new normal-load rise less the old one.
- The list of revisions has one item for each minute in which a figure changed. A rename adds none. Of two revisions in one minute the later stands, so one that's undone within its minute leaves no item.

Withdrawals:
- An operator who isn't the holder gets 403 `not_yours`, whatever the permit's status. Otherwise any change to a refused or withdrawn permit gets 409 `already_decided`.
- The minutes that an approved permit keeps include the current one. It then counts everywhere as an approved permit of that length, with its cool-down after it. If they've all begun, it gets 409 `expired`.
- A pending permit keeps no minutes. A permit with none takes no room and has no cool-down, and its review has just the transformer's totals.
- A withdrawn permit shows its request, including `ends_at`, and any approval. Only a withdrawn one shows `counted_minutes`.

Replacements:
- `replaces` may name anyone's permit. An id that can't be replaced gets 409 `not_replaceable`.
- The old permit stands until a replacement is approved, and several may be pending. The approval withdraws it in the approver's name, with `replaced_by` in place of a reason, and it keeps any minutes that have begun. Withdrawing the replacement later doesn't bring it back.
- The desk judges only the end result. If that fails, the replacement is refused, and the old permit stands.
- Approving a replacement also gets 409 `not_replaceable` once the old permit is withdrawn, or its minutes have all begun. It stays pending, and can still be handed over. `already_decided`, `own_permit` and `expired` come before that failure, and `requester_disabled` and `over_limit` after it.
- A replacement that an earlier build approved after both had begun keeps its minutes, as does its old permit.
- A pending replacement's review has the old permit as approving it now would leave it, so the two don't overlap. If the old one can't be replaced any more, or the replacement was refused, the review is an ordinary permit's.

Handovers:
- The desk keeps who the requester is, but shows only the holder.
- `to` is matched without regard to case. An invited member is eligible even if their code has expired.
- The first failure that applies is the reply: `wrong_role`, `not_yours`, `already_decided`, `requester_disabled`, `not_eligible`, and `too_many_pending`.
- Handing a permit to its holder changes nothing, even if they have 100 pending. It gets `not_eligible` if they're no longer an operator or an engineer.

Accounts:
- Admins are trusted with who is who. They can't set a password, since they could then decide in an engineer's name. Someone who forgets theirs is disabled, and invited under a new name.
- A disabled member may therefore be back as someone else. While a pending permit's holder is disabled, it can be refused or withdrawn, but not approved or handed over. While only its requester is, it can be approved just by an engineer whose account is older than the request, and the reply says so. Both failures are 409 `requester_disabled`, and leave it pending. A disabled member's approved permits stand.
- Each member has one role, and no role includes another's rights, so an admin can't approve a permit.
- Another admin can change even the first one. An admin's change to their own account gets 403 `outranked`.
- A session lasts 24 hours. Setting a member's role also stops any write of theirs that's under way.
