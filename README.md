# Overload Permit Desk

An HTTP service, on Postgres, where operators request temporary overload permits for transformers and engineers approve them. Before an approval, the desk runs the permit and all of that transformer's approved permits through a thermal model (IEEE C57.91), one minute at a time. If the hot-spot limit or a year's aging budget would be exceeded, it refuses the permit and names the first step that fails. When a job moves or finishes early, its permit can be withdrawn or replaced, and keeps only the minutes that have begun. At a change of shift, a pending permit can be handed over to another member. NOTES.md has the choices that the spec left open.

## Running it
`stet build` writes the program to tmp/main. It needs Postgres 14 or later, and creates its own tables.

    export ADMIN_NAME=root ADMIN_PASSWORD='choose a long secret'
    kit/bin/with-database tmp/main

That serves http://127.0.0.1:8080 on a development database. To use your own, set `DATABASE_URL`. `HOST` and `PORT` say where it listens, and `HOSTS` lists the names that it answers to. Any number of copies can share a database.

If you're upgrading from a build that has no `/hand-over`, stop every old copy first, since it would take a permit that's been handed over for its first requester's. One that has no `/withdraw` would also leave out the minutes that a withdrawn permit kept, and approve a replacement without withdrawing the old permit. It won't start again once the new build has run.

## A first permit
In another shell, invite three people, and sign each in:

    post() { curl -s "127.0.0.1:8080$1" -H "Authorization: Bearer $2" -H 'Content-Type: application/json' -d "$3"; echo; }
    field() { python3 -c "import json, sys; print(json.load(sys.stdin)['$1'])"; }
    log_in() { post /login "" "{\"name\": \"$1\", \"password\": \"$2\"}" | field token; }
    hire() {
      code=$(post /members "$root" "{\"name\": \"$1\", \"role\": \"$2\"}" | field code)
      post /join "" "{\"code\": \"$code\", \"password\": \"the secret of $1\"}" > /dev/null
      log_in "$1" "the secret of $1"
    }
    root=$(log_in root 'choose a long secret')
    mia=$(hire mia asset_manager); olu=$(hire olu operator); eva=$(hire eva engineer)

Register a transformer, and ask for two permits that overlap:

    post /transformers "$mia" '{"name": "Mill Lane T1", "hot_spot_limit_c": 140, "yearly_aging_budget_hours": 100,
      "ratings": {"normal_load_percent": 70, "top_oil_rise_c": 55, "hot_spot_rise_c": 25, "loss_ratio": 5,
        "oil_time_constant_minutes": 180, "winding_time_constant_minutes": 5}}'
    post /permits "$olu" '{"transformer_id": 1, "starts_at": "2040-07-01T12:00:00Z", "ambient_c": 30,
      "profile": [{"minutes": 60, "extra_percent": 35}, {"minutes": 180, "extra_percent": 45}]}'
    post /permits "$olu" '{"transformer_id": 1, "starts_at": "2040-07-01T13:00:00Z", "ambient_c": 32,
      "profile": [{"minutes": 120, "extra_percent": 45}]}'

The first is approved, and the second is refused with the step that fails. Then download the year's aging:

    post /permits/1/approve "$eva"
    post /permits/2/approve "$eva"
    curl -s 127.0.0.1:8080/reports/aging/2040 -H "Authorization: Bearer $mia"

If the job moves by an hour, ask for a replacement. Approving that withdraws the first permit. If the job is then called off, withdraw the replacement:

    post /permits "$olu" '{"transformer_id": 1, "replaces": 1, "starts_at": "2040-07-01T13:00:00Z", "ambient_c": 30,
      "profile": [{"minutes": 60, "extra_percent": 35}, {"minutes": 180, "extra_percent": 45}]}'
    post /permits/3/approve "$eva"
    post /permits/3/withdraw "$olu" '{"reason": "The line is back."}'

Loads are in percent of the nameplate rating, and `extra_percent` is on top of the normal load, so the first permit runs at 105% and then 115%. The rises are those at nameplate load: the top oil's over the air, and the hot spot's over the top oil. Aging is in hours of insulation life at 110 °C.

## Routes
| Route | Who | What it does |
|-|-|-|
| `POST /permits` | operator, engineer | Asks for a permit. `replaces` may name an approved one on that transformer that hasn't begun |
| `GET /permits`, `GET /permits/:id` | any member | Shows permits. The list takes `transformer_id`, and a `status` of `pending`, `approved`, `refused` or `withdrawn` |
| `GET /permits/:id/review` | any member | Simulates it beside the minutes that count, as if it were approved now, and saves nothing. A withdrawn permit has only the minutes that it kept. Shows the permits that it overlaps, each minute's hot-spot, and each year's aging or else the `failed_step` |
| `POST /permits/:id/approve` | engineer who didn't ask for it and doesn't have it | Approves it, and withdraws any permit that it replaces. If a step fails, the permit is refused for good, and the reply is 409 `over_limit` with the `failed_step` |
| `POST /permits/:id/refuse` | engineer | Refuses it, with a `reason` |
| `POST /permits/:id/withdraw` | engineer, or the operator who has it | Withdraws a pending or approved permit, with a `reason`. An approved one keeps the minutes that have begun, as its `counted_minutes`. If what's left wouldn't fit, nothing changes, and the reply is 409 `over_limit` |
| `POST /permits/:id/hand-over` | engineer, or the operator who has it | Hands a pending permit `to` an enabled operator or engineer, by name. It's then theirs, and its `requested_by` names them |
| `GET /transformers`, `GET /transformers/:id` | any member | Shows transformers, with their latest figures |
| `GET /transformers/:id/revisions` | any member | Lists the figures that were replaced, oldest first, each with the minute `until` which it was in force |
| `POST /transformers`, `PUT /transformers/:id` | asset_manager | Registers one, or revises it from the start of the current minute |
| `PUT /transformers/:id/budgets/:year` | asset_manager | Gives one year a budget of its own, in `hours` |
| `GET /reports/aging/:year` | asset_manager | Downloads each transformer's aging against its budget, as CSV |
| `POST /members`, `GET /members` | admin | Invites someone by `name` and `role`, and replies with a `code` to hand over. Lists the members |
| `PUT /members/:id` | admin | Sets any other member's `role`, even an admin's, and whether they're `disabled`, and signs them out |
| `POST /join`, `POST /login` | anyone | Sets a `password` with a `code`. Gives a bearer `token` for a `name` and `password` |
| `POST /password`, `POST /logout` | any member | Replaces an `old_password` with a `new_password`. Ends the session |
| `GET /healthz` | anyone | Says whether the server is ready, without asking the database |

A list takes `limit`, and `after` with the last page's `next`. Send an `Idempotency-Key` header to retry a request, a decision, a withdrawal or a handover safely.

## What's proved
The proofs are about a transformer's *book*, which is its figures, revisions, budgets, permits and yearly totals as they're loaded. The minutes that *count* are all of an approved permit's, and those that a withdrawn one kept. A member *has* a permit that they asked for, until it's handed to another. A change loads the permits that have minutes that count, the one that it's about, and the caller's own pending ones, or in a handover the new member's. A review loads every pending one too.

A minute has *begun* if it has by the clock of the copy that makes the change, or is no later than the transformer's last revision.

**For every change that the program makes to a book:**
- If the book was within its limits, as a new one is, it stays so. The minutes that count never give a simulated hot-spot above the limit that's in force at any step, their aging in a year never exceeds that year's budget, and the yearly totals are the simulation's.
- Nobody approves a permit that they requested, even after handing it over, or one that they have.
- If it hands a permit over, that permit is pending, and nothing else in the book changes: no minutes, load, status or aging.
- It takes no member past 100 pending permits in the book. Loading all of that member's is only tested.
- A refusal has the engineer's reason, or else names the first step that fails. Its minute, cause, hot-spot, year, aging, limit and budget are all that step's.
- No permit is lost or reworded, and a decision is final, except that an approved permit can be withdrawn. A withdrawal is final too.
- A withdrawn permit shows any approval as before. If it was approved, it keeps exactly the minutes that have begun, and otherwise none. No change takes a permit's load out of a minute that has begun.
- A replacement is approved and its old permit withdrawn together or not at all, and no permit is replaced twice.
- It doesn't alter both the permits and the transformer, its revisions or its budgets.
- Each minute that has passed when it's dated keeps its limit and ratings, and every other minute has the latest ones. A minute has also passed if it's before the last revision.

**Of the simulation:**
- Each step runs on the transformer's ratings and limit that are in force in its minute. It counts each approved permit once, even if two are alike, a withdrawn one for just the minutes that it kept, and no pending or refused one except the permit that's being judged.
- Until a step fails, it takes exactly one step for each minute that counts, and for the 24 hours after each permit that has any. A step has the summed load of the profile segments that fall on its minute, and the hottest ambient temperature of the permits that are running.
- A minute's aging goes to its calendar year in UTC, and is held against that year's own budget, or else the usual one that's in force in the year's last minute.
- Two permits overlap exactly when they share a minute.

**Of what's accepted:**
- A request is accepted exactly when its first minute hasn't passed, its requester has fewer than 100 pending on that transformer, and any permit that it replaces is approved and hasn't begun. It's added as it was given.
- The book takes an engineer's approval of a pending permit that they didn't ask for and don't have, and which hasn't ended, exactly when that's safe. Otherwise the permit is refused, with figures that are over the limit as they're shown. A replacement is judged with its old permit as it would be left, and can't be approved unless that's still approved and has a minute that hasn't begun. Any pending permit can be refused with a reason. Neither decision touches the transformer, a budget or another permit, except that an approval withdraws the one that it replaces.
- An engineer or the member who has it, and nobody else, can withdraw a pending permit, or an approved one that has a minute that hasn't begun. For an approved one, that's accepted exactly when what's left fits. Otherwise it fails with the first step that would.
- A withdrawal never changes the hot-spot or aging of a minute that has begun. Nor does approving a replacement, in any minute before the replacement's own start.
- A handover is accepted exactly when the permit is pending, the caller is an engineer or has it, its member wasn't found to be disabled, and the new member was found to be eligible and either has it already or has fewer than 100 pending. The permit is then the new member's. If it fails, or they had it already, nothing changes. Which failure is the reply is only tested.
- A revision or a budget is accepted exactly when the minutes that count fit it, and goes into the book as it was given. Otherwise it fails with the first step that would.
- A revision never changes the hot-spot, aging or limit of a minute that has passed, or the budget of a year that has ended. It keeps the book's revisions at one for each minute in which a figure changed.
- None of those changes panics, unless a request finds no temporary key left for its row.

**Of the routes:**
- The routes that ask, approve, refuse, withdraw and hand over act in the caller's name. They and the routes that revise and set a budget give their change the values that were read from the request.
- Asking, approving, refusing, withdrawing and handing over each have just one handler, and no handler can make or edit a permit by itself.
- An approval succeeds only if the account that has the permit was found to be enabled, and the approver wasn't found to be a possible new account of a disabled requester.
- A handover's new member is eligible exactly when the account that was found for `to` is an enabled operator's or engineer's.
- The check for each of the operator's, engineer's and asset manager's routes lets in no other role, except that engineers may also ask, withdraw and hand over. It tells a withdrawal or a handover truly whether its caller is an engineer.
- The route that disables a member or sets their role never does either to its caller's id.
- A review lists exactly the other permits that aren't refused and share a minute with its own. For a withdrawn permit, or one that its approval would withdraw, that goes by the minutes kept. It names the first step that would fail, or none if the permit is safe, and any yearly total that it shows is the simulation's.

## What's checked as it runs
- Each time that a book is saved, it's simulated again, and has to be within its limits and match its yearly totals. That check is proved to pass exactly those books. Its permits also have to read back as they were saved.
- The database refuses an approval by the member who asked for a permit or has it, a decision with no decider, a withdrawal with no withdrawer and a second approved replacement of one permit, whichever program writes it.
- A request's figures are checked against their ranges as they're read.

## What's only tested
- **The thermal equations,** which the proofs take as given, along with their rounding, what they count during a cool-down, and the heat that they carry across a change of ratings. They're tested against the standard's aging factors, closed-form results, and a separate plain model on 200 random transformers, with and without revisions and withdrawals.
- **Locking, loading and saving,** including which permits are loaded, that a replacement and its old permit are saved together, and that a change is dated after its wait for the lock. The server is compared with books in memory over random changes and restarts, and is tried under crashes, lost replies and races between two copies.
- **Signing in, which role a member has and a route asks for, finding an account by its name, and whether it's disabled or is newer than a request.** An account's age is read from its id, whose form the library doesn't promise, so a test checks that. Each write is tried while its sender's role is being changed. Another test finds that no reply to an admin or a stranger, except to a sign-in, depends on a member's password.
- **That an enabled admin who has joined is always left,** once `ADMIN_NAME` has made the first. That rests on the server's holding a caller's account until their change is saved, and on nobody who has joined being invited again. Two admins are raced to remove each other, through one copy and through two. If the two changes meet, Postgres takes a second to pick the one that stands, and the other gets 401.
- **What's sent:** the replies' JSON, a review's list of hot-spots and that it leaves out no year, the list of revisions, and the download, including which budget it shows.

Every change simulates all of the transformer's minutes that count. An approval took 0.14 s with 150 permits of six hours each, 2 s with 3,000 and 4 s with 6,000. The database ends a transaction that computes for 3 s at a stretch, so with 10,000 of those, or 800 of the largest that a request can hold, a transformer took no more changes. Refused permits don't count toward that, and nor do withdrawn ones that kept no minutes. A withdrawal, a replacement or a handover takes about as long as an approval. A change also loads all of the transformer's revisions, of which there's at most one a minute. It took 1.4 s with 100,000, and ran out of memory with 150,000.
