# Overload Permit Desk

While a line is out for repair, a utility's operators sometimes need to run a transformer above its nameplate rating. This desk is an HTTP service, on Postgres, where an operator asks for a permit to do that, and an engineer approves or refuses it.

Before an approval, the desk runs the permit and the transformer's other approved permits through a thermal model (IEEE C57.91), one minute at a time. If the hot-spot would pass its limit, or the insulation would age by more than the year's budget, the desk refuses the permit and names the first minute that fails. Asset managers keep each transformer's figures, and download its aging for a year.

## Running it
`stet build` writes the program to tmp/main. It needs Postgres 14 or later, and creates its own tables.

    export ADMIN_NAME=root ADMIN_PASSWORD='choose a long secret'
    kit/bin/with-database tmp/main

That serves http://127.0.0.1:8080 on a development database. To use your own, set `DATABASE_URL`. `HOST` and `PORT` say where it listens, and `HOSTS` lists the names that it answers to. Any number of copies can share a database. If you're upgrading from a build that has no `/hand-over`, stop every old copy first, since it would misread the newer permits. It won't start again afterward.

## A first permit
This example starts from an empty database. In another shell, invite four people, and sign each in:

    post() { curl -s "127.0.0.1:8080$1" -H "Authorization: Bearer $2" -H 'Content-Type: application/json' -d "$3"; echo; }
    field() { python3 -c "import json, sys; print(json.load(sys.stdin)['$1'])"; }
    log_in() { post /login "" "{\"name\": \"$1\", \"password\": \"$2\"}" | field token; }
    hire() {
      code=$(post /members "$root" "{\"name\": \"$1\", \"role\": \"$2\"}" | field code)
      post /join "" "{\"code\": \"$code\", \"password\": \"the secret of $1\"}" > /dev/null
      log_in "$1" "the secret of $1"
    }
    root=$(log_in root 'choose a long secret')
    mia=$(hire mia asset_manager); eva=$(hire eva engineer)
    olu=$(hire olu operator); oda=$(hire oda operator)

Mia registers a transformer, and olu asks for two permits that overlap:

    post /transformers "$mia" '{"name": "Mill Lane T1", "hot_spot_limit_c": 140, "yearly_aging_budget_hours": 100,
      "ratings": {"normal_load_percent": 70, "top_oil_rise_c": 55, "hot_spot_rise_c": 25, "loss_ratio": 5,
        "oil_time_constant_minutes": 180, "winding_time_constant_minutes": 5}}'
    post /permits "$olu" '{"transformer_id": 1, "starts_at": "2040-07-01T12:00:00Z", "ambient_c": 30,
      "profile": [{"minutes": 60, "extra_percent": 35}, {"minutes": 180, "extra_percent": 45}]}'
    post /permits "$olu" '{"transformer_id": 1, "starts_at": "2040-07-01T13:00:00Z", "ambient_c": 32,
      "profile": [{"minutes": 120, "extra_percent": 45}]}'

Loads are in percent of the nameplate rating, and `extra_percent` is on top of the normal load, so the first permit runs at 105% and then 115%. The rises are those at nameplate load: the top oil's over the air, and the hot spot's over the top oil. Aging is in hours of insulation life at 110 °C.

Eva approves the first permit, and tries the second:

    post /permits/1/approve "$eva"
    post /permits/2/approve "$eva"

Together they would be too hot, so the desk refuses the second with a 409:

```
{"error":"In the minute from 2040-07-01T13:40:00.000Z, the hot-spot reaches 140.3 °C, over the limit of 140.0 °C.",
 "code":"over_limit",
 "failed_step":{"starts_at":"2040-07-01T13:40:00.000Z","exceeds":"hot_spot","hot_spot_c":140.3,"hot_spot_limit_c":140.0,
  "year":2040,"aging_hours":6.730,"aging_budget_hours":100.000}}
```

Mia downloads the year's aging:

    curl -s 127.0.0.1:8080/reports/aging/2040 -H "Authorization: Bearer $mia"

```
transformer_id,name,year,aging_hours,budget_hours,remaining_hours
1,Mill Lane T1,2040,5.020,100.000,94.980
```

The job moves by an hour, so olu asks for a replacement, and hands it over to oda when his shift ends. Eva's approval withdraws the first permit. The job is then called off, and oda withdraws the permit that's now hers:

    post /permits "$olu" '{"transformer_id": 1, "replaces": 1, "starts_at": "2040-07-01T13:00:00Z", "ambient_c": 30,
      "profile": [{"minutes": 60, "extra_percent": 35}, {"minutes": 180, "extra_percent": 45}]}'
    post /permits/3/hand-over "$olu" '{"to": "oda"}' | field requested_by             # oda
    post /permits/3/approve "$eva" | field status                                     # approved
    post /permits/3/withdraw "$oda" '{"reason": "The line is back."}' | field status  # withdrawn

## Routes
| Route | Who | What it does |
|-|-|-|
| `POST /permits` | operator, engineer | Asks for a permit. `replaces` may name an approved one on that transformer that hasn't begun |
| `GET /permits`, `GET /permits/:id` | any member | Shows permits. The list takes `transformer_id`, and a `status` of `pending`, `approved`, `refused` or `withdrawn` |
| `GET /permits/:id/review` | any member | Simulates it as if it were approved now, and saves nothing. Shows the permits that it overlaps, each minute's hot-spot, and each year's aging or else the `failed_step` |
| `POST /permits/:id/approve` | engineer who didn't ask for it and doesn't have it | Approves it, and withdraws any permit that it replaces. If a step fails, the permit is refused for good, and the reply is 409 `over_limit` with the `failed_step` |
| `POST /permits/:id/refuse` | engineer | Refuses it, with a `reason` |
| `POST /permits/:id/withdraw` | engineer, or the operator who has it | Withdraws a pending or approved permit, with a `reason`. An approved one keeps the minutes that have begun, as its `counted_minutes` |
| `POST /permits/:id/hand-over` | engineer, or the operator who has it | Hands a pending permit `to` an enabled operator or engineer, by name. It's then theirs, and its `requested_by` names them |
| `GET /transformers`, `GET /transformers/:id` | any member | Shows transformers, with their latest figures |
| `GET /transformers/:id/revisions` | any member | Lists the figures that were replaced, oldest first, each with the minute `until` which it was in force |
| `POST /transformers`, `PUT /transformers/:id` | asset_manager | Registers one, or revises it from the start of the current minute. A revision has to send every figure, even for a rename |
| `PUT /transformers/:id/budgets/:year` | asset_manager | Gives one year a budget of its own, in `hours`, in place of the usual one. It can be changed later, but can't be removed |
| `GET /reports/aging/:year` | asset_manager | Downloads each transformer's aging against its budget, as CSV |
| `POST /members`, `GET /members` | admin | Invites someone by `name` and `role`, and replies with a `code` to hand over. Lists the members |
| `PUT /members/:id` | admin | Sets any other member's `role`, even an admin's, and whether they're `disabled`, and signs them out |
| `POST /join`, `POST /login` | anyone | Sets a `password` with a `code`. Gives a bearer `token` for a `name` and `password` |
| `POST /password`, `POST /logout` | any member | Replaces an `old_password` with a `new_password`. Ends the session |
| `GET /healthz` | anyone | Says whether the server is ready, without asking the database |

A list takes `limit`, and `after` with the last page's `next`. Send an `Idempotency-Key` header to retry a request, a decision, a withdrawal or a handover safely. NOTES.md has the finer rules.

## Limits
- A permit starts on a whole minute that hasn't passed, before the year 9999, and lasts at most 7 days. It adds 0 to 200% of the nameplate rating, in air of -60 to 60 °C.
- A request of over 64 KiB, which is about 2,000 segments, gets 413. A reason has at most 1,000 characters.
- A member can have 100 permits pending on each transformer.
- A permit can be approved after it has started, but not after it has ended.
- A replacement can't be approved once it and its old permit have both begun, since the desk can't know which of the two loads the crew ran. The reply is then 409 `not_replaceable`, it stays pending, and the old permit stands.
- A withdrawal, a revision or a budget that would leave the permits over a limit gets 409 `over_limit`, and changes nothing.
- A transformer's normal load is at most 100%, its hot-spot limit 200 °C, its budget 200,000 h, and its time constants 360 minutes for the oil and 60 for the winding.

## Times and ceilings
Every change simulates the transformer's whole history, so it slows as that grows. Refused permits don't add to it, and nor do withdrawn ones that kept no minutes. These times are from one four-core machine, where they varied up to twofold between runs, so measure your own.

| A transformer's history | An approval, a replacement or a withdrawal | Any other change |
|-|-|-|
| 150 permits of six hours | 0.06 s | 0.04 s |
| 2,000 of those | 0.8 s | 0.6 s |
| 5,000 of those | 2 s | 1.5 s |
| 10,000 of those | 4.5 s | 3.5 s |
| 200 of the largest permits | 1 s | 0.8 s |
| 800 of those | 3.5 s | 3 s |
| 100,000 revisions | 0.9 s | 0.8 s |

The database ends a transaction that computes for 3 s at a stretch, so once one simulation takes that long, the transformer's changes get 503. That ceiling depends on the machine and on how busy it is. This one took changes with 20,000 six-hour permits or 2,000 of the largest, and not with 30,000 or 3,000. An earlier build, which ran several simulations at a stretch, gave 503s at 5,000, so leave a wide margin.

A change also loads all of the transformer's revisions, of which there's at most one a minute, and it ran out of memory with 140,000. A review loads every pending permit, and ran out with 4,000 of the largest.

## What's proved
`stet prove` proves the rules below. The proofs are about a transformer's *book*, which is its figures, permits and yearly totals once they're in memory. They take the thermal equations as given, and know a person only by their account. The minutes that *count* are all of an approved permit's, and those that a withdrawn one kept.

These are the rules in SPEC.md:
- No change lets the minutes that count produce a simulated hot-spot above the limit at any step.
- No change lets their aging within a calendar year exceed that year's budget.
- Two permits overlap exactly when they share a minute.
- Until a step fails, the simulation takes exactly one step for each minute that counts, and for each minute of the 24 hours after a permit.
- No engineer approves a permit that they asked for, or one that they have now.
- When the desk judges a permit, it approves it exactly if it fits those limits, and otherwise names the first step that fails.

These are proved too:
- No permit is lost or reworded. A decision is final, except that an approved permit can be withdrawn.
- A withdrawal never changes the hot-spot or aging of a minute that has begun, and a revision never changes those of a minute that has passed.
- A replacement is approved and its old permit withdrawn together or not at all, and no minute is left with the load of both.
- A handover changes nothing but who has a pending permit.
- No member goes past 100 pending permits in a book.
- A review lists exactly the permits that overlap and aren't refused, and foretells the simulation's verdict.
- Each change to a permit has one handler, which acts in the caller's name.
- An admin can't disable their own account or set their own role.

## What's checked as it runs
Each time that a book is saved, it's simulated again, and has to be within its limits and match its yearly totals. If the stored book fails that check, the log says that its rows "already break their rule", and only a change that leaves it sound goes through. The database itself refuses an approval by the member who asked for a permit or has it, an unsigned decision or withdrawal, and a second approved replacement of one permit.

## What's only tested
`stet test --scripts` tests the rest.
- The thermal equations and their rounding are compared with the standard's aging factors, closed-form results and a separate plain model.
- Locking, loading and saving are tested, including which permits a change loads, on which the limit of 100 rests. The server is compared with books in memory over random changes, and is tried under crashes, lost replies and races between two copies.
- Signing in, invitations, the role that each route needs, and that an enabled admin is always left are tested. So is looking up whether an account is disabled or is newer than a request, though it's proved that approvals and handovers obey the answers.
- The replies' JSON, which failure comes first, a review's hot-spots, the download, and that the log reports only real damage are tested.
