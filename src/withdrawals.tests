// Withdrawing permits, on README.md's transformer. Permit 1 is its first, on 1 July 2040 from noon.
import json
import keys { FakeKeys }
import tasks
import server/scenarios { kill, move_clock, start }
import server/test_db
import ./scenes {
  DeskClient, code_of, desk_in_june, desk_with_permit, failed_step, hire, moment, old_aging,
  old_permit, permit_json, repair_json, signed_in, while_locked, with_old_database, with_server,
}

with scenarios, Keys, KeyChecks = FakeKeys.with_keys([("DATABASE_URL", "".bytes)])

test "an operator withdraws their own permit before it begins, and that's final" {
  with_server(() => {
    var desk = desk_with_permit()
    approved = desk.operator.get("/permits/1")
    expect not approved.contains("withdraw") and not approved.contains("counted_minutes")
    desk.go_to("2040-06-30T09:00:00")
    expect code_of(hire("oli", "operator").withdraw(1)) == "403 not_yours"
    for other in [desk.manager, signed_in("root")] {
      expect code_of(other.withdraw(1)) == "403 wrong_role"
    }

    expect desk.operator.post("/permits/1/withdraw", `{"reason":" "}`).status() == 400
    expect desk.operator.withdraw(99).status() == 404

    before = Clock.now()
    reply = desk.operator.withdraw(1)
    expect reply.status() == 200 and reply.text_at("status") == "withdrawn"
    expect reply.int_at("counted_minutes") == 0 and reply.text_at("withdrawn_by") == "olu"
    expect reply.text_at("withdrawal_reason") == "The job moved."
    expect before <= json.decode<Moment>(reply.json_at("withdrawn_at")) <= Clock.now()
    for field in ["decided_by", "decided_at", "requested_at", "starts_at", "ends_at", "profile"] {
      expect reply.json_at(field) == approved.json_at(field)
    }

    expect desk.download(2040) == "0.000 of 100.000"
    expect desk.manager.get("/permits?status=withdrawn").json_at("items") == "[{reply.body}]"
    expect desk.manager.get("/permits?status=approved").json_at("items") == "[]"

    expect code_of(desk.operator.withdraw(1)) == "409 already_decided"
    expect code_of(desk.approve(1)) == "409 already_decided"
    expect code_of(desk.engineer.refuse(1, "no")) == "409 already_decided"
    expect desk.operator.get("/permits/1").body == reply.body
  })
}

test "a pending permit keeps no minutes, whenever it's withdrawn" {
  when = each("2040-06-30T09:00:00", "2040-07-01T14:00:00", "2040-07-02T09:00:00")
  with_server(() => {
    var desk = desk_with_permit()
    id = desk.operator.post("/permits", repair_json("2040-07-01T13:00:00")).int_at("id")
    desk.go_to(when)
    reply = desk.operator.withdraw(id)
    expect reply.text_at("status") == "withdrawn" and reply.int_at("counted_minutes") == 0
    expect not reply.contains("decided_") and desk.download(2040) == "5.020 of 100.000"
  })
}

test "a refused permit can't be withdrawn" {
  with_server(() => {
    desk = desk_with_permit()
    id = desk.ask("2040-07-01T12:00:00Z", 240, 80)
    expect code_of(desk.approve(id)) == "409 over_limit"
    expect code_of(desk.operator.withdraw(id)) == "409 already_decided"
    expect code_of(hire("oli", "operator").withdraw(id)) == "403 not_yours"
  })
}

test "an approved permit keeps the minutes that have begun" {
  (when, kept, hours) = each(
    ("11:59:59", 0, "0.000"),
    ("12:00:00", 1, "0.004"),
    ("14:00:10", 121, "1.260"),
    ("15:58:59", 239, "4.977"),
  )

  with_server(() => {
    var desk = desk_with_permit()
    desk.go_to("2040-07-01T{when}")
    reply = desk.engineer.withdraw(1)
    expect reply.int_at("counted_minutes") == kept and reply.text_at("withdrawn_by") == "eva"
    expect reply.text_at("ends_at") == "2040-07-01T16:00:00.000Z"
    expect desk.download(2040) == "{hours} of 100.000"
  })
}

test "a permit whose minutes have all begun can't be withdrawn" {
  when = each("2040-07-01T15:59:00", "2041-01-01T00:00:00")
  with_server(() => {
    var desk = desk_with_permit()
    desk.go_to(when)
    expect code_of(desk.engineer.withdraw(1)) == "409 expired"
    expect desk.status_of(1) == "approved" and desk.download(2040) == "5.020 of 100.000"
  })
}

test "the minutes that a permit kept still take room, and the rest don't" {
  with_server(() => {
    var desk = desk_with_permit()
    (inside, after) =
      (desk.ask("2040-07-01T13:30:00Z", 31, 70), desk.ask("2040-07-01T14:01:00Z", 31, 70))
    desk.go_to("2040-07-01T14:00:10")
    expect desk.engineer.withdraw(1).status() == 200
    expect desk.set_budget(2040, "1").status() == 409
    expect code_of(desk.approve(inside)) == "409 over_limit"
    expect desk.approve(after).status() == 200
  })
}

test "a review goes by the minutes that a withdrawn permit kept" {
  with_server(() => {
    var desk = desk_with_permit()
    (before, tail) = (desk.hot_spots(1), desk.ask("2040-07-01T15:00:00Z", 10, 10))
    desk.go_to("2040-07-01T14:00:10")
    withdrawn = desk.engineer.withdraw(1)
    (inside, after) =
      (desk.ask("2040-07-01T14:00:00Z", 1, 10), desk.ask("2040-07-01T14:01:00Z", 1, 10))
    expect desk.revise(limit: "115").status() == 204

    for _ in 0..2 {
      expect desk.operator.get("/permits/1").body == withdrawn.body
      expect desk.hot_spots(1) == before[..121] and before[120] == 110.3
      expect desk.download(2040) == "1.260 of 100.000"
      expect desk.review(1).json_at("years.0.aging_hours") == "1.260"
      expect desk.review(1).json_at("overlaps") == "[\{\"id\":{inside},\"status\":\"pending\"}]"
      expect desk.review(inside).json_at("overlaps") == `[{"id":1,"status":"withdrawn"}]`
      for id in [after, tail] { expect desk.review(id).json_at("overlaps") == "[]" }
      kill()
      start([])
    }
  })
}

test "a permit that kept no minutes overlaps nothing, and its review has only the totals" {
  with_server(() => {
    desk = desk_with_permit()
    id = desk.ask("2040-07-01T11:00:00Z", 240, 200)
    expect desk.operator.withdraw(id).status() == 200
    expect desk.review(1).json_at("overlaps") == "[]"
    expect desk.review(id).body
      == `{"overlaps":[],"hot_spots_c":[],`
        + `"years":[{"year":2040,"aging_hours":5.020,"aging_budget_hours":100.000}]}`
  })
}

test "a withdrawal is refused if what's left wouldn't fit" {
  with_server(() => {
    var desk = desk_with_permit()
    desk.go_to("2040-06-30T09:00:00")
    body = permit_json(1, "2040-07-01T16:00:00Z", 1, 0, ambient: "20")
    cool = desk.operator.post("/permits", body).int_at("id")
    approved = desk.approve(cool)
    expect desk.download(2040) == "4.568 of 100.000"
    expect desk.set_budget(2040, "4.8").status() == 204

    step = failed_step(desk.operator.withdraw(cool))
    expect step.starts_at == moment("2040-07-01T17:47:00") and step.exceeds == :aging
    expect step.aging_hours == 4.802 and step.aging_budget_hours == 4.8
    expect desk.operator.get("/permits/{cool}").body == approved.body
    expect desk.download(2040) == "4.568 of 4.800"

    for id in [1, cool] { expect desk.operator.withdraw(id).status() == 200 }
    expect desk.download(2040) == "0.000 of 4.800"
  })
}

test "a withdrawal that waits for the book keeps the minute that began meanwhile" {
  with_server(() => {
    var desk = desk_with_permit()
    desk.go_to("2040-07-01T13:59:50")
    expect while_locked(1, 20s, () => desk.engineer.withdraw(1)).int_at("counted_minutes") == 121
  })
}

test "a withdrawal from a clock that's behind keeps the minute of the last revision" {
  with_server(() => {
    var desk = desk_with_permit()
    desk.go_to("2040-07-01T14:00:10")
    expect desk.revise(limit: "150").status() == 204
    move_clock(-20s)
    expect desk.engineer.withdraw(1).int_at("counted_minutes") == 121
  })
}

test "a retried withdrawal gets its answer, even if a reply is lost" {
  with_server(() => {
    olu = desk_with_permit().operator.with_header("idempotency-key", "k")
    _ = simulate(only: [:lost_reply], () => olu.withdraw(1))
    expect olu.withdraw(1).text_at("status") == "withdrawn"
  })
}

test "a withdrawal that didn't fit is tried afresh under its key, but the desk's refusal is repeated" {
  with_server(() => {
    desk = desk_in_june()
    expect desk.approve(desk.ask_for_noon_on("2040-07-01")).status() == 200
    body = permit_json(1, "2040-07-01T16:00:00Z", 1, 0, ambient: "20")
    cool = desk.operator.post("/permits", body).int_at("id")
    expect desk.approve(cool).status() == 200
    expect desk.set_budget(2040, "4.8").status() == 204
    august = desk.ask_for_noon_on("2040-08-01")

    olu = desk.operator.with_header("idempotency-key", "withdrawal")
    eva = desk.engineer.with_header("idempotency-key", "approval")
    expect failed_step(olu.withdraw(cool)).starts_at == moment("2040-07-01T17:47:00")
    refusal = eva.approve(august)
    expect failed_step(refusal).starts_at == moment("2040-08-01T13:02:00")

    expect desk.set_budget(2040, "50").status() == 204
    expect olu.withdraw(cool).status() == 200
    again = eva.approve(august)
    expect again.status() == 409 and again.body == refusal.body
    expect code_of(desk.approve(august)) == "409 already_decided"
  })
}

test "a permit that's approved and withdrawn at once ends up withdrawn, and takes no room" {
  with_server(() => {
    desk = desk_with_permit()
    id = desk.ask_for_noon_on("2040-08-01")
    (approval, withdrawal) =
      simulate(only: [], () => tasks.all(() => desk.approve(id), () => desk.operator.withdraw(id)))
    expect withdrawal.status() == 200 and desk.status_of(id) == "withdrawn"
    expect approval.status() == if withdrawal.contains("decided_by") { 200 } else { 409 }
    expect desk.download(2040) == "5.020 of 100.000"
  })
}

// These rows are as the build before withdrawals wrote them.
test "permits that were already stored stay as they are, and can be withdrawn" {
  rows = [
    old_permit(1, "approved", "b"),
    old_permit(2, "refused", "a"),
    old_permit(3, "pending"),
    old_aging,
  ]
  with_old_database(12, rows, () => {
    eva = hire("eva", "engineer")
    listed = eva.get("/permits")
    expect [0, 1, 2].map(i => listed.text_at("items.{i}.status"))
      == ["approved", "refused", "pending"]
    expect not listed.contains("counted_minutes") and not listed.contains("replace")

    expect eva.withdraw(3).status() == 200
    expect test_db.rows("select ms from yearly_aging") == [["18071845"]]
    expect eva.withdraw(1).text_at("decided_by") == "bo"
    expect test_db.rows("select ms from yearly_aging").is_empty()
  })
}
