# Overload Permit Desk

An HTTP service, on Postgres, where operators request temporary overload permits for transformers and engineers approve them. Before an approval, the desk runs the permit and all of that transformer's approved permits through a thermal model (IEEE C57.91), one minute at a time. If the hot-spot limit or a year's aging budget would be exceeded, it refuses the permit and names the first step that fails. When a job moves or finishes early, its permit can be withdrawn or replaced, and keeps only the minutes that have begun. At a change of shift, a pending permit can be handed over to another member. NOTES.md has the choices that the spec left open.

## Running it
`stet build` writes the program to tmp/main. It needs Postgres 14 or later, and creates its own tables.

    export ADMIN_NAME=root ADMIN_PASSWORD='choose a long secret'
    kit/bin/with-database tmp/main

That serves http://127.0.0.1:8080 on a development database. To use your own, set `DATABASE_URL`. `HOST` and `PORT` say where it listens, and `HOSTS` lists the names that it answers to. Any number of copies can share a database.

If you're upgrading from a build that has no `/hand-over`, stop every old copy first, since it would take a permit that's been handed over for its first requester's. One that has no `/withdraw` would also leave out the minutes that a withdrawn permit kept, and approve a replacement without withdrawing the old permit. It won't start again once the new build has run.

## A first permit
In another shell, invite three people, and sign each in:

    post() { curl -s "127.0.0.1:8080$1" -H "Authorization: Bearer $2" -H 'Content-Type: application/json' -d "$3"; echo; }
    field() { python3 -c "import json, sys; print(json.load(sys.stdin)['$1'])"; }
    log_in() { post /login "" "{\"name\": \"$1\", \"password\": \"$2\"}" | field token; }
    hire() {
      code=$(post /members "$root" "{\"name\": \"$1\", \"role\": \"$2\"}" | field code)
      post /join "" "{\"code\": \"$code\", \"password\": \"the secret of $1\"}" > /dev/null
      log_in "$1" "the secret of $1"
    }
    root=$(log_in root 'choose a long secret')
    mia=$(hire mia asset_manager); olu=$(hire olu operator); eva=$(hire eva engineer)

Register a transformer, and ask for two permits that overlap:

    post /transformers "$mia" '{"name": "Mill Lane T1", "hot_spot_limit_c": 140, "yearly_aging_budget_hours": 100,
      "ratings": {"normal_load_percent": 70, "top_oil_rise_c": 55, "hot_spot_rise_c": 25, "loss_ratio": 5,
        "oil_time_constant_minutes": 180, "winding_time_constant_minutes": 5}}'
    post /permits "$olu" '{"transformer_id": 1, "starts_at": "2040-07-01T12:00:00Z", "ambient_c": 30,
      "profile": [{"minutes": 60, "extra_percent": 35}, {"minutes": 180, "extra_percent": 45}]}'
    post /permits "$olu" '{"transformer_id": 1, "starts_at": "2040-07-01T13:00:00Z", "ambient_c": 32,
      "profile": [{"minutes": 120, "extra_percent": 45}]}'

The first is approved, and the second is refused with the step that fails. Then download the year's aging:

    post /permits/1/approve "$eva"
    post /permits/2/approve "$eva"
    curl -s 127.0.0.1:8080/reports/aging/2040 -H "Authorization: Bearer $mia"

If the job moves by an hour, ask for a replacement. Approving that withdraws the first permit. If the job is then called off, withdraw the replacement:

    post /permits "$olu" '{"transformer_id": 1, "replaces": 1, "starts_at": "2040-07-01T13:00:00Z", "ambient_c": 30,
      "profile": [{"minutes": 60, "extra_percent": 35}, {"minutes": 180, "extra_percent": 45}]}'
    post /permits/3/approve "$eva"
    post /permits/3/withdraw "$olu" '{"reason": "The line is back."}'

A replacement can't be approved once it and its old permit have both begun, since the desk can't know which of the two loads the crew ran. The reply is then 409 `not_replaceable`, it stays pending, and the old permit stands.

Loads are in percent of the nameplate rating, and `extra_percent` is on top of the normal load, so the first permit runs at 105% and then 115%. The rises are those at nameplate load: the top oil's over the air, and the hot spot's over the top oil. Aging is in hours of insulation life at 110 °C.

## Routes
| Route | Who | What it does |
|-|-|-|
| `POST /permits` | operator, engineer | Asks for a permit. `replaces` may name an approved one on that transformer that hasn't begun |
| `GET /permits`, `GET /permits/:id` | any member | Shows permits. The list takes `transformer_id`, and a `status` of `pending`, `approved`, `refused` or `withdrawn` |
| `GET /permits/:id/review` | any member | Simulates it beside the minutes that count, as if it were approved now, and saves nothing. A withdrawn permit has only the minutes that it kept. Shows the permits that it overlaps, each minute's hot-spot, and each year's aging or else the `failed_step` |
| `POST /permits/:id/approve` | engineer who didn't ask for it and doesn't have it | Approves it, and withdraws any permit that it replaces. If a step fails, the permit is refused for good, and the reply is 409 `over_limit` with the `failed_step` |
| `POST /permits/:id/refuse` | engineer | Refuses it, with a `reason` |
| `POST /permits/:id/withdraw` | engineer, or the operator who has it | Withdraws a pending or approved permit, with a `reason`. An approved one keeps the minutes that have begun, as its `counted_minutes`. If what's left wouldn't fit, nothing changes, and the reply is 409 `over_limit` |
| `POST /permits/:id/hand-over` | engineer, or the operator who has it | Hands a pending permit `to` an enabled operator or engineer, by name. It's then theirs, and its `requested_by` names them |
| `GET /transformers`, `GET /transformers/:id` | any member | Shows transformers, with their latest figures |
| `GET /transformers/:id/revisions` | any member | Lists the figures that were replaced, oldest first, each with the minute `until` which it was in force |
| `POST /transformers`, `PUT /transformers/:id` | asset_manager | Registers one, or revises it from the start of the current minute |
| `PUT /transformers/:id/budgets/:year` | asset_manager | Gives one year a budget of its own, in `hours` |
| `GET /reports/aging/:year` | asset_manager | Downloads each transformer's aging against its budget, as CSV |
| `POST /members`, `GET /members` | admin | Invites someone by `name` and `role`, and replies with a `code` to hand over. Lists the members |
| `PUT /members/:id` | admin | Sets any other member's `role`, even an admin's, and whether they're `disabled`, and signs them out. An invitation goes on working, unless they're disabled |
| `POST /join`, `POST /login` | anyone | Sets a `password` with a `code`. Gives a bearer `token` for a `name` and `password` |
| `POST /password`, `POST /logout` | any member | Replaces an `old_password` with a `new_password`. Ends the session |
| `GET /healthz` | anyone | Says whether the server is ready, without asking the database |

A list takes `limit`, and `after` with the last page's `next`. Send an `Idempotency-Key` header to retry a request, a decision, a withdrawal or a handover safely.

## What's proved
The proofs are about a transformer's *book*: its figures, revisions, budgets, permits and yearly totals, once they're in memory. They take the thermal equations as given, and know a person only by their account. Loading and saving a book is only tested, and so is looking up an account.

- The minutes that *count* are all of an approved permit's, and those that a withdrawn one kept.
- They *fit* if no simulated hot-spot is above the limit in force at its step, and no year's aging is over that year's budget.
- A member *has* a permit from when they ask for it, or are handed it, until it's handed to another.
- A minute has *begun*, or *passed*, by the server's clock. If that's behind the transformer's last revision, the revision's time is used.

**Every change to a book:**
- If the minutes that count fit, as they do in a new book, they still fit afterward, and the yearly totals are still the simulation's.
- Nobody approves a permit that they have, or one that they asked for, even after handing it over.
- A refusal has the engineer's reason, or else names the first step that fails, with that step's true figures.
- No permit is lost or reworded. A decision is final, except that an approved permit can be withdrawn. A withdrawal is final too.
- A withdrawn permit still shows any approval. If it was approved, it keeps exactly the minutes that have begun, and otherwise none. No change takes a permit's load out of a minute that has begun.
- A replacement is approved and its old permit withdrawn together or not at all. No permit is replaced twice. The approval leaves no minute with the load of both.
- Only a pending permit is handed over, and nothing changes but who has it.
- No member goes past 100 pending permits.
- A change to the permits leaves the transformer's figures and budgets alone.
- A minute that has passed keeps its limit and ratings. Every other minute has the latest ones.

**The simulation:**
- Until a step fails, it takes exactly one step for each minute that counts, and for each minute of the 24 hours after a permit's last counted one.
- It includes each approved permit once, even if two are alike, and a withdrawn one for just the minutes that it kept. It leaves out pending and refused permits, except the one that's being judged.
- A step has the ratings and limit in force in its minute, the summed load of the permits that are running, and the hottest of their ambient temperatures.
- A minute's aging goes to its calendar year in UTC. A year with no budget of its own has the usual budget, as that stands in the year's last minute.
- Two permits overlap exactly when they share a minute.

**What a book accepts:**
- **A request** is accepted exactly when its first minute hasn't passed, its requester has fewer than 100 pending there, and any permit that it replaces is approved and hasn't begun. It's added as it was given.
- **An approval** is judged exactly when the permit is pending and hasn't ended, and the engineer didn't ask for it and doesn't have it. The permit is approved if the result fits, and otherwise refused, with figures that visibly exceed the limit. No other permit changes, except one that it replaces.
- **A replacement** also needs its old permit to be approved still, with a minute that hasn't begun, and the two mustn't both have begun. It's judged as if the old one were withdrawn. Approving it changes no hot-spot or aging in a minute that has begun, except from its own start onward.
- **A refusal** with a reason is accepted for any pending permit, and changes no other.
- **A withdrawal** can be made only by an engineer or the member who has the permit. A pending permit can always be withdrawn. An approved one can be, exactly when it has a minute that hasn't begun and what's left fits. That never changes the hot-spot or aging of a minute that has begun.
- **A handover** is accepted exactly when the permit is pending, the caller is an engineer or has it, the member who has it is enabled, and the new member is an enabled operator or engineer who has it already or has fewer than 100 pending. It's then the new member's. If it fails, or they had it already, nothing changes. Which failure is the reply is only tested.
- **A revision or a year's budget** is accepted, as it was given, exactly when the minutes that count still fit.
- **A revision** never changes the hot-spot, aging or limit of a minute that has passed, or the budget of a year that has ended. Setting that year's own budget can still change it. The book lists one revision for each minute in which a figure changed.
- A withdrawal, revision or budget that doesn't fit fails with the first step that would fail.
- None of these changes panics, unless a request runs out of temporary row ids. A very long history can still stop them, as the last paragraph below says.

**The routes:**
- Asking, approving, refusing, withdrawing and handing over each have just one handler, which acts in the caller's name. No handler can make or edit a permit by itself.
- Those handlers, and the two that revise and set a budget, pass on the values that were read from the request.
- The operator's, engineer's and asset manager's checks each let in no other role, except that engineers may also ask, withdraw and hand over. Only an engineer is given an engineer's rights over other members' permits.
- An approval succeeds only after two checks pass: that the member who has the permit is enabled, and that the approver couldn't be a disabled requester under a new name. It's proved that both are made and obeyed. Their answers are only tested.
- An admin can't disable their own account or set their own role.
- A review lists exactly the other permits that aren't refused and share a minute with its own. A withdrawn permit has only the minutes that it kept, and so does one that this approval would withdraw.
- A review names the first step that would fail, or none if the permit fits. Any yearly total that it shows is the simulation's.

## What's checked as it runs
- Each time that a book is saved, it's simulated again, and has to be within its limits and match its yearly totals. That check is proved to pass exactly those books. Its permits also have to read back as they were saved.
- The book as it was stored gets the same check at each save. If it fails, the log says that the stored rows "already break their rule", and only a change that leaves it sound goes through.
- The database refuses an approval by the member who asked for a permit or has it, a decision with no decider, a withdrawal with no withdrawer and a second approved replacement of one permit, whichever program writes it.
- A request's figures are checked against their ranges as they're read.

## What's only tested
- **The thermal equations,** which the proofs take as given, along with their rounding, what they count during a cool-down, and the heat that they carry across a change of ratings. They're tested against the standard's aging factors, closed-form results, and a separate plain model on 200 random transformers, with and without revisions and withdrawals.
- **Locking, loading and saving,** including which permits are loaded, that a replacement and its old permit are saved together, and that a change is dated after its wait for the lock. A change loads the permits with minutes that count, the one that it's about, and the caller's pending ones, or in a handover the new member's. The limit of 100 rests on that. A review loads every pending one too. The server is compared with books in memory over random changes and restarts, and is tried under crashes, lost replies and races between two copies.
- **That the log reports damage exactly when a change comes to save a damaged book.** One that's turned down before that logs nothing. The log is read after each of those random changes, and each kind of change is tried on four kinds of damage.
- **Signing in, which role a member has and a route asks for, finding an account by its name, and whether it's disabled or is newer than a request.** An account's age is read from its id, whose form the library doesn't promise, so a test checks that. Each write is tried while its sender's role is being changed. Another test finds that no reply to an admin or a stranger, except to a sign-in, depends on a member's password.
- **That an invitation works until it's used, is sent again, is 7 days old, or its account is disabled.** It's tried after each of a random series of events, and a join is raced with a change of role.
- **That an enabled admin who has joined is always left,** once `ADMIN_NAME` has made the first. That rests on the server's holding a caller's account until their change is saved, and on nobody who has joined being invited again. Two admins are raced to remove each other, through one copy and through two. If the two changes meet, Postgres takes a second to pick the one that stands, and the other gets 401.
- **What's sent:** the replies' JSON, a review's list of hot-spots and that it leaves out no year, the list of revisions, and the download, including which budget it shows.

Every change simulates all of the transformer's minutes that count. An approval took 0.14 s with 150 permits of six hours each, 2 s with 3,000 and 4 s with 6,000. The database ends a transaction that computes for 3 s at a stretch, so with 10,000 of those, or 800 of the largest that a request can hold, a transformer took no more changes. Refused permits don't count toward that, and nor do withdrawn ones that kept no minutes. A withdrawal, a replacement or a handover takes about as long as an approval. A change also loads all of the transformer's revisions, of which there's at most one a minute. It took 1.4 s with 100,000, and ran out of memory with 150,000.
