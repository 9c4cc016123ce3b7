# Reviews

## 2027-01-07, at ca812d1
One minor bug, in the log. I saw no wrong verdict, no wrong total and no lost data.

I ran two copies of the built program on one database, and tried:
- 600 random approvals, replacements and withdrawals around a New Year, some after a handover, against a model of my own. Every verdict, failing minute and download matched, and each review foretold its verdict.
- A replacement, a withdrawal and a revision while permits were running, on the real clock.
- 17 routes as a stranger and as each role, handovers to names in several scripts and cases, inviting a member again who has a permit, and odd text, numbers and dates.
- Repeats with an `Idempotency-Key`, six approvals at once on a history of 3,000 permits, and `kill -9` amid 90 approvals, which were then retried. A disabled first admin stayed disabled after the restart.
- Piles of the largest permit, and a download of 200,000 transformers, which took 1 s.

### Bug: an ordinary approval logs that the stored data is broken
- **Input:** on a new transformer, ask for README.md's first permit, and approve it. Then withdraw it.
- **Right answer:** nothing in the log about damaged data. Only this build wrote the rows, and they're sound: the download has 5.020 h after the approval.
- **What it did:** both replies are 200, but each of the two calls logs "The stored rows of a group of transformer already break their rule. An older build, a migration or another program may have written them". Asking, refusing and handing over don't. It came over 500 times in this review, so whoever runs the desk would hunt for damage that isn't there, and couldn't tell the real thing from it.

### For the owner to decide
Each of these follows the ticket, README.md or NOTES.md, but could hurt a user. The figures are for README.md's transformer and first permit, P.

1. **A cold permit with no load buys budget.** With a budget of 5 h, P is refused, as it needs 5.020 h. Approve one minute of 0% at -60 °C for the minute after P ends, and the same request is approved, with 4.346 h in the download. The cold permit then can't be withdrawn (409 `over_limit`). Should a colder permit lower the aging of the one before it?
2. **A handover hides who asked, and outlasts disabling them.** An operator asks for P, hands it to oda, and is disabled. Eva's approval gets 200, where it would have been 409 without the handover. The permit shows `requested_by` oda, who never had to accept it, and nothing in the reply shows who asked or that it was handed over.
3. **A lower limit can't be recorded while a transformer cools.** After one minute of 30% at 40 °C had ended, a revision to 90 °C got 409 `over_limit`, since normal load in that air is hotter than that. The permit can't be withdrawn any more, so the old limit stands, also for new approvals, until its 24 hours are up.
4. **A second account gets around rule 5.** An engineer's request was approved from a newer account while the first was still enabled. After a handover, and with the first disabled, it was approved from an account that was invited before the request and joined after it. So after a lost password, an admin has to disable the old account first, and not reuse an older invitation.
5. **One operator can stop all reviews on a transformer.** They can ask for 100 permits, hand them to a colleague, and repeat, which also uses up each colleague's 100. With 2,500 of the largest pending, a review of an unrelated permit took 2 s. With 4,000, the last 1,500 of them copied in by SQL, it got 507. That takes 40 members to hand to. Approvals still worked.
6. **Leftover heat is carried for years.** With an oil time constant of 360 minutes, 12 hours of 70% in 2040 raised the aging of P, moved to 2045, from 2.869 h to 3.031 h, and its peak from 111.1 to 111.5 °C. That errs on the safe side, but could refuse a permit that fits.
7. **A closed year's budget can be rewritten.** `PUT /transformers/:id/budgets/2020` got 204, and that year's download changed. Rule 8 covers only revisions.

## 2027-01-07, at 52a0b05
Two minor bugs, both about accounts. I saw no wrong verdict, no wrong total and no lost permit. The false alarm in the log, above, is still there.

I looked where the review above didn't, on the built program, with two copies for the races:
- About 650 random revisions, budgets, approvals and withdrawals on 40 transformers, against a model of my own. Time passed between them, across a New Year, by moving the stored minutes back in SQL. Every verdict, failing minute, review's list of hot-spots, list of revisions and download matched.
- An upgrade of one database through the builds at c65e268 and cf2821a to this one. Permits, reviews, downloads, sessions and an invitation all survived, and the old builds then refused to start.
- Database connections cut amid 90 approvals, which were then retried, and a copy frozen while it held a transformer's lock.
- Races of a join with a new invitation, two joins with one code, two invitations of one name, two renames to one name, and three admins who disable each other in a ring.
- Changes to an account that's only invited, and handovers to 2,900 names, one for each letter that has a case.
- Paging, filters, mistyped and repeated fields, odd transformer names in the download, keys reused after a failure, and figures at the ends of their ranges.
- 2,000 overlapping permits of a week each, and 16 approvals at once on separate long histories. With 1,500 permits in each history they all passed. With 3,000, two got 503.

### Bug: correcting an invited member's role ends their invitation, with no warning
- **Input:** `POST /members` with `{"name": "ned", "role": "operator"}`. Then `PUT /members/:id` for ned with `{"role": "engineer", "disabled": false}`. Then `POST /join` with ned's code and a good password.
- **Right answer:** 204, and ned is an engineer. NOTES.md says that an invitation works once, for 7 days, and names only a new invitation and disabling the account as ending it sooner. Neither happened.
- **What it did:** the `PUT` got 204, and the join got 403 `bad_code`. It's the same after a `PUT` that changes nothing. `GET /members` shows ned as an ordinary enabled member, so the admin can't see that he's locked out. Inviting him again gives a code that works.

### Bug: some enabled operators can't be handed a permit
- **Input:** invite an operator named `ext:4412`, who joins and signs in. Then, as an engineer, send `{"to": "ext:4412"}` to `POST /permits/:id/hand-over` for olu's pending permit.
- **Right answer:** 200, with `requested_by` naming them. The ticket allows any enabled operator or engineer, and the desk accepted this name, and lets them ask for permits.
- **What it did:** 409 `not_eligible`. It's the same for `Key: Ann`, `visitor:jo` and `tenant:x`, while `ext 4412` works. No route renames a member.

### For the owner to decide
These follow README.md or NOTES.md, but could hurt a user. P is README.md's first permit, on its transformer.

8. **A replacement that's approved late counts the same job twice.** Approve P, and ask for an identical replacement before it starts. Approved on time, the download has 5.020 h. Approved 30 minutes after the start, it has 6.761 h, and after 60 minutes 9.728 h, in minutes that can't be withdrawn. After 90 minutes the replacement is refused for good, for a hot-spot of 140.1 °C in a minute that has passed, though P alone peaks at 118.8 °C. I moved the starts back in SQL to see this. Should a replacement add load to minutes that its old permit kept?
9. **A rename can undo someone else's lower limit.** `PUT /transformers/:id` takes every figure, and ignores `If-Match`. After a cut to 110 °C, a rename that was written from the earlier figures got 204 and put 140 °C back. P was then approved. Both were in one minute, so the list of revisions had no trace of the cut.
10. **A year's own budget can't be removed, and silently outranks a later cut.** With 100 h set for 2040, a revision of the usual budget to 1 h got 204, and `GET /transformers/:id` showed only the 1 h. P, which needs 5.020 h in 2040, was still approved. No route lists the years that have their own budget, so they have to be looked for one year at a time.
