import keys { FakeKeys }
import tasks
import server/scenarios { wait }
import ./scenes {
  DeskClient, code_of, desk_in_june, hire, moment, noon, open_desk, permit_json, root_sets_access,
  signed_in, too_hot, transformer_json, while_locked, with_server,
}

with scenarios, Keys, KeyChecks = FakeKeys.with_keys([("DATABASE_URL", "".bytes)])

test "an engineer approves a safe permit, and that's final" {
  with_server(() => {
    desk = open_desk()
    id = desk.ask(noon, 102, 80)
    approved = desk.approve(id)
    expect approved.text_at("status") == "approved" and approved.text_at("decided_by") == "eva"
    expect desk.approve(id).text_at("code") == "already_decided"
    expect desk.engineer.refuse(id, "no").status() == 409
    expect desk.operator.get("/permits/{id}").body == approved.body
    expect desk.approve(99).status() == 404
  })
}

test "an engineer refuses a permit, which then takes up no room" {
  with_server(() => {
    desk = open_desk()
    id = desk.ask(noon, 102, 80)
    expect desk.engineer.refuse(id, " ").status() == 400
    refused = desk.engineer.refuse(id, "Use the spare.")
    expect refused.text_at("status") == "refused" and refused.text_at("reason") == "Use the spare."
    expect desk.approve(id).text_at("code") == "already_decided"
    expect desk.approve(desk.ask(noon, 102, 80)).status() == 200
  })
}

test "a reason has at most 1,000 characters" {
  with_server(() => {
    desk = desk_in_june()
    id = desk.ask_for_noon_on("2040-07-01")
    for (length, status) in [(1_001, 400), (1_000, 200)] {
      expect desk.engineer.refuse(id, "é".repeat(length)).status() == status
    }
  })
}

test "only engineers decide" {
  with_server(() => {
    id = open_desk().ask(noon, 10, 10)
    member = hire("ann", each("operator", "asset_manager", "admin"))
    expect member.approve(id).status() == 403
    expect member.refuse(id, "no").status() == 403
  })
}

test "an engineer can't approve their own permit, but another can" {
  with_server(() => {
    desk = open_desk()
    id = desk.engineer.post("/permits", permit_json(desk.transformer_id, noon, 10, 10)).int_at("id")
    own = desk.approve(id)
    expect own.status() == 403 and own.text_at("code") == "own_permit"
    expect hire("ed", "engineer").approve(id).text_at("status") == "approved"
  })
}

test "an operator who becomes an engineer can't approve what they asked for, but can refuse it" {
  with_server(() => {
    id = open_desk().ask(noon, 10, 10)
    root_sets_access("olu", "engineer")
    olu = signed_in("olu")
    expect olu.approve(id).text_at("code") == "own_permit"
    expect olu.refuse(id, "no").text_at("status") == "refused"
  })
}

test "an engineer who loses that role can't approve with a session from before" {
  with_server(() => {
    desk = open_desk()
    (first, second) = (desk.ask(noon, 10, 10), desk.ask(noon, 10, 10))
    expect desk.approve(first).status() == 200
    root_sets_access("eva", "operator")
    expect desk.approve(second).status() == 401
    expect signed_in("eva").approve(second).status() == 403
    expect desk.status_of(second) == "pending" and desk.status_of(first) == "approved"
  })
}

test "the desk refuses a permit that's too hot, and names the first step that fails" {
  with_server(() => {
    desk = open_desk()
    id = desk.ask(noon, 240, 80)
    refused = desk.approve(id)
    expect refused.status() == 409 and refused.text_at("code") == "over_limit"
    expect refused.text_at("error")
      == "In the minute from 2027-03-01T13:42:00.000Z, the hot-spot reaches 140.2 °C, over the limit of 140.0 °C."
    expect refused.text_at("failed_step.starts_at") == "2027-03-01T13:42:00.000Z"
    expect refused.text_at("failed_step.exceeds") == "hot_spot"

    saved = desk.operator.get("/permits/{id}")
    expect saved.text_at("status") == "refused"
    expect saved.json_at("failed_step") == refused.json_at("failed_step")
  })
}

test "a permit is refused if its leftover heat would take a later one over the limit" {
  with_server(() => {
    desk = open_desk()
    later = desk.ask("2027-03-01T14:00:00Z", 102, 80)
    expect desk.approve(later).status() == 200
    step = desk.approve(desk.ask(noon, 60, 40)).text_at("failed_step.starts_at")
    expect "2027-03-01T14:00" < step < "2027-03-01T15:42"
    expect desk.status_of(later) == "approved"
  })
}

test "permits months apart share their year's budget, but not the next year's" {
  with_server(() => {
    desk = open_desk(budget: "20")
    expect desk.approve(desk.ask("2027-04-01T12:00:00Z", 100, 80)).status() == 200
    refused = desk.approve(desk.ask("2027-11-01T12:00:00Z", 100, 80))
    expect refused.text_at("failed_step.exceeds") == "aging"
    expect refused.int_at("failed_step.year") == 2027
    expect refused.json_at("failed_step.aging_budget_hours") == "20.000"
    expect refused.text_at("error")
      == "In the minute from 2027-11-01T13:22:00.000Z, aging in 2027 reaches 20.085 h, over the budget of 20.000 h."
    expect desk.approve(desk.ask("2028-04-01T12:00:00Z", 100, 80)).status() == 200
  })
}

test "another transformer's permits don't count" {
  with_server(() => {
    desk = open_desk()
    other = desk.manager.post("/transformers", transformer_json("T2")).int_at("id")
    expect desk.approve(desk.ask(noon, 102, 80)).status() == 200
    id = desk.operator.post("/permits", permit_json(other, noon, 102, 80)).int_at("id")
    expect desk.approve(id).status() == 200
  })
}

test "a permit can be approved after it starts, but not after it ends" {
  with_server(() => {
    desk = open_desk()
    (short, long) =
      (desk.ask("2027-03-01T09:01:00Z", 4, 10), desk.ask("2027-03-01T09:01:00Z", 5, 10))
    wait(5m)
    expect desk.approve(short).text_at("code") == "expired"
    expect desk.approve(long).status() == 200
    expect desk.status_of(short) == "pending"
    expect desk.engineer.refuse(short, "late").status() == 200
  })
}

test "of overlapping permits that are approved at once, only as many pass as are safe" {
  with_server(() => {
    desk = open_desk()
    (engineers, ids) =
      ([desk.engineer, hire("ed", "engineer")], List.filled_by(6, _ => desk.ask(noon, 102, 40)))
    statuses = tasks.map_index(6, i => engineers[i % 2].approve(ids[i]).status())
    expect statuses.sorted() == [200, 200, 409, 409, 409, 409]
    expect desk.operator.get("/permits?status=approved").int_at("items.size") == 2
  })
}

test "a retried approval gets its answer, even if a reply is lost" {
  with_server(() => {
    desk = open_desk()
    (minutes, status, code) = each((102, "approved", 200), (103, "refused", 409))
    (id, eva) = (desk.ask(noon, minutes, 80), desk.engineer.with_header("idempotency-key", "k"))
    _ = simulate(only: [:lost_reply], () => eva.approve(id))
    again = eva.approve(id)
    expect again.status() == code and again.contains("failed_step") == (code == 409)
    expect desk.status_of(id) == status
  })
}

test "a permit that ends while its approval waits for the book isn't approved" {
  with_server(() => {
    desk = open_desk()
    id = desk.ask("2027-03-01T09:00:00Z", 1, 10)
    wait(45s)
    expect while_locked(desk.transformer_id, 20s, () => desk.approve(id)).text_at("code")
      == "expired"
  })
}

test "an engineer who's invited again under a new name can't approve what they asked for" {
  with_server(() => {
    desk = open_desk()
    id = desk.engineer.post("/permits", permit_json(desk.transformer_id, noon, 10, 10)).int_at("id")
    root_sets_access("eva", "engineer", disabled: true)
    _ = hire("eva2", "engineer").approve(id)
    expect desk.status_of(id) == "pending"
  })
}

// The desk can't tell whether a disabled member has come back as someone else.
test "a permit can be approved just while its holder's account is enabled" {
  (role, is_enabled_again) = (each("operator", "engineer"), each(false, true))
  with_server(() => {
    desk = open_desk()
    ann = hire("ann", role)
    ids = List.filled_by(2, _ => ann.post("/permits", permit_json(1, noon, 10, 10)).int_at("id"))
    expect desk.approve(ids[0]).status() == 200
    root_sets_access("ann", role, disabled: true)
    if is_enabled_again {
      root_sets_access("ann", "asset_manager")
      expect desk.approve(ids[1]).status() == 200
    } else {
      expect desk.approve(ids[1]).text_at("code") == "requester_disabled"
      expect desk.engineer.refuse(ids[1], "no").status() == 200
    }

    expect desk.approve(ids[0]).text_at("code") == "already_decided"
    expect desk.status_of(ids[0]) == "approved"
  })
}

test "a permit that's too hot isn't refused while its holder is disabled" {
  with_server(() => {
    desk = desk_in_june()
    id = desk.ask("2040-07-01T12:00:00Z", 240, 80)
    root_sets_access("olu", "operator", disabled: true)
    expect code_of(desk.approve(id)) == "409 requester_disabled"
    permit = desk.engineer.get("/permits/{id}")
    expect permit.text_at("status") == "pending" and not permit.contains("failed_step")

    root_sets_access("olu", "operator")
    expect too_hot(desk.approve(id)) == (moment("2040-07-01T13:42:00"), 140.2, 140)
    expect desk.engineer.get("/permits/{id}").text_at("status") == "refused"
  })
}
