// Replacing permits, on README.md's transformer. Permit 1 is its first, on 1 July 2040 from noon.
import keys { FakeKeys }
import tasks
import server/scenarios { move_clock }
import server/test_db
import ./scenes {
  Desk, DeskClient, code_of, desk_in_june, desk_with_permit, hire, moment, permit_json, repair_json,
  replacing, root_sets_access, run_sql, too_hot, transformer_json, while_locked, with_server,
}

with scenarios, Keys, KeyChecks = FakeKeys.with_keys([("DATABASE_URL", "".bytes)])

fn an_hour_later() -> Text { repair_json("2040-07-01T13:00:00") }

fn Desk.ask_to_replace(self, id: Int, body: Str) -> Int {
  @operator.post("/permits", replacing(id, body)).int_at("id")
}

test "approving a replacement withdraws the old permit, which can't be replaced again" {
  with_server(() => {
    var desk = desk_with_permit()
    desk.go_to("2040-06-30T09:00:00")
    ordinary = desk.operator.post("/permits", an_hour_later())
    expect not ordinary.contains("replace")
    expect too_hot(desk.approve(ordinary.int_at("id")))
      == (moment("2040-07-01T14:04:00"), 140.2, 140)

    (first, second) =
      (desk.ask_to_replace(1, an_hour_later()), desk.ask_to_replace(1, an_hour_later()))
    expect desk.status_of(1) == "approved" and not desk.review(first).contains("failed_step")
    expect desk.review(first).json_at("overlaps") == "[\{\"id\":{second},\"status\":\"pending\"}]"

    approved = desk.approve(first)
    expect approved.text_at("status") == "approved" and approved.int_at("replaces") == 1
    replaced = desk.operator.get("/permits/1")
    expect replaced.text_at("status") == "withdrawn" and replaced.text_at("withdrawn_by") == "eva"
    expect replaced.text_at("withdrawn_at") == approved.text_at("decided_at")
    expect replaced.int_at("counted_minutes") == 0 and replaced.int_at("replaced_by") == first
    expect not replaced.contains("reason") and desk.download(2040) == "5.020 of 100.000"

    expect code_of(desk.approve(second)) == "409 not_replaceable"
    expect desk.status_of(second) == "pending"

    // Its review is now an ordinary permit's, and so it runs beside the first.
    expect desk.review(second).contains("failed_step")
  })
}

test "the old permit stands if its replacement is refused, or withdrawn while pending" {
  with_server(() => {
    var desk = desk_with_permit()
    desk.go_to("2040-06-30T09:00:00")
    before = desk.operator.get("/permits/1").body
    heavy = desk.ask_to_replace(1, permit_json(1, "2040-07-01T13:00:00Z", 240, 70))
    foretold = desk.review(heavy).json_at("failed_step")
    refusal = desk.approve(heavy)
    expect too_hot(refusal) == (moment("2040-07-01T15:46:00"), 140.1, 140)
    expect refusal.json_at("failed_step") == foretold and desk.status_of(heavy) == "refused"
    expect desk.review(heavy).json_at("overlaps") == `[{"id":1,"status":"approved"}]`

    ids = List.filled_by(3, _ => desk.ask_to_replace(1, an_hour_later()))
    expect desk.engineer.refuse(ids[0], "no").status() == 200
    expect desk.operator.withdraw(ids[1]).status() == 200
    expect desk.operator.get("/permits/1").body == before
    expect desk.download(2040) == "5.020 of 100.000" and desk.approve(ids[2]).status() == 200
  })
}

test "a request can only replace an approved permit on its transformer, whoever asked for that" {
  with_server(() => {
    desk = desk_with_permit()
    expect desk.manager.post("/transformers", transformer_json("T2")).int_at("id") == 2
    (pending, refused, withdrawn) = (
      desk.ask("2040-08-01T12:00:00Z", 10, 10),
      desk.ask("2040-08-01T12:00:00Z", 240, 80),
      desk.ask("2040-08-01T12:00:00Z", 10, 10),
    )

    expect desk.approve(refused).status() == 409 and desk.approve(withdrawn).status() == 200
    expect desk.operator.withdraw(withdrawn).status() == 200
    elsewhere = replacing(1, permit_json(2, "2040-07-01T13:00:00Z", 10, 10))
    unfit = [pending, refused, withdrawn, 99, 0, -1].map(id => replacing(id, an_hour_later()))
    for body in unfit + [elsewhere] {
      expect code_of(desk.operator.post("/permits", body)) == "409 not_replaceable"
    }

    asked = hire("oli", "operator").post("/permits", replacing(1, an_hour_later()))
    expect asked.status() == 201 and asked.int_at("replaces") == 1
  })
}

test "an engineer can approve another member's replacement of their own permit" {
  with_server(() => {
    desk = desk_in_june()
    expect desk.engineer.post("/permits", repair_json("2040-07-01T12:00:00")).int_at("id") == 1
    expect hire("eli", "engineer").approve(1).status() == 200
    id = desk.ask_to_replace(1, an_hour_later())
    expect desk.approve(id).status() == 200
    replaced = desk.operator.get("/permits/1")
    expect replaced.text_at("requested_by") == "eva" and replaced.text_at("decided_by") == "eli"
    expect replaced.text_at("withdrawn_by") == "eva" and replaced.int_at("replaced_by") == id
    expect desk.download(2040) == "5.020 of 100.000"
  })
}

test "a permit that begins while its replacement is pending keeps those minutes" {
  with_server(() => {
    var desk = desk_with_permit()
    before = desk.hot_spots(1)
    desk.go_to("2040-07-01T11:50:00")
    id = desk.ask_to_replace(1, an_hour_later())
    desk.go_to("2040-07-01T12:00:00")
    expect code_of(desk.operator.post("/permits", replacing(1, an_hour_later())))
      == "409 not_replaceable"

    desk.go_to("2040-07-01T12:05:30")
    foretold = desk.review(id)
    expect desk.approve(id).status() == 200 and desk.review(id).body == foretold.body
    expect desk.operator.get("/permits/1").int_at("counted_minutes") == 6
    expect desk.hot_spots(1) == before[..6] and desk.hot_spots(id).max() == 119.0
    expect desk.download(2040) == "5.150 of 100.000"
  })
}

// The desk at this time on 1 July. Permit 2 was asked for the day before, to replace permit 1 with
// the same job from `starts_at`.
fn replacement_pending(starts_at: Str, now: Str) -> Desk {
  var desk = desk_with_permit()
  desk.go_to("2040-06-30T09:00:00")
  expect desk.ask_to_replace(1, repair_json("2040-07-01T{starts_at}")) == 2
  desk.go_to("2040-07-01T{now}")
  desk
}

test "a replacement can be approved until it and its old permit have both begun" {
  (starts_at, now, kept, peak, hours) = each(
    ("12:00:00", "11:59:59", 0, "118.8", "5.020"),
    ("13:00:00", "12:59:59", 60, "120.6", "6.816"),
    ("11:00:00", "11:30:00", 0, "118.8", "5.020"),
  )

  with_server(() => {
    desk = replacement_pending(starts_at, now)
    expect desk.approve(2).status() == 200
    expect desk.operator.get("/permits/1").int_at("counted_minutes") == kept
    expect desk.hot_spots(2).max() is some(hottest) and "{hottest}" == peak
    expect desk.download(2040) == "{hours} of 100.000"
  })
}

test "a replacement stays pending once it and its old permit have both begun" {
  (starts_at, now) = each(
    ("12:00:00", "12:00:00"),
    ("12:00:00", "13:00:00"),
    ("12:00:00", "13:30:00"),
    ("13:00:00", "13:00:00"),
    ("11:00:00", "12:00:00"),
  )

  with_server(() => {
    desk = replacement_pending(starts_at, now)
    before = test_db.rows("select * from permit order by id")
    reply = desk.approve(2)
    expect code_of(reply) == "409 not_replaceable" and reply.contains("have both begun")
    expect test_db.rows("select * from permit order by id") == before
    expect desk.status_of(2) == "pending" and desk.status_of(1) == "approved"
    expect desk.download(2040) == "5.020 of 100.000"
    expect desk.engineer.refuse(2, "Too late.").status() == 200
  })
}

test "a replacement that's too late to approve has an ordinary permit's review" {
  with_server(() => {
    review = replacement_pending("13:00:00", "13:00:00").review(2)
    expect review.json_at("overlaps") == `[{"id":1,"status":"approved"}]`
    expect review.text_at("failed_step.starts_at") == "2040-07-01T14:04:00.000Z"
    expect review.json_at("failed_step.hot_spot_c") == "140.2"
  })
}

test "a replacement that begins while its approval waits for the book isn't approved" {
  with_server(() => {
    desk = replacement_pending("12:00:00", "11:59:45")
    expect code_of(while_locked(1, 20s, () => desk.approve(2))) == "409 not_replaceable"
  })
}

test "a replacement has begun for a clock that's behind, if it had by the last revision" {
  with_server(() => {
    desk = replacement_pending("12:00:00", "12:00:05")
    expect desk.revise(limit: "139").status() == 204
    move_clock(-20s)
    expect code_of(desk.approve(2)) == "409 not_replaceable"
  })
}

test "a replacement that an earlier build approved after both had begun keeps its total" {
  with_server(() => {
    var desk = desk_with_permit()
    id = desk.ask_for_noon_on("2040-07-01")
    desk.go_to("2040-07-01T13:00:00")
    expect desk.engineer.withdraw(1).status() == 200 and desk.approve(id).status() == 200
    run_sql("update permit set replaced_by = {id}, withdrawal_reason = null where id = 1")
    run_sql("update permit set replaces = 1 where id = {id}")

    expect desk.review(id).json_at("overlaps") == `[{"id":1,"status":"withdrawn"}]`
    expect desk.set_budget(2040, "50").status() == 204
    expect desk.status_of(id) == "approved" and desk.download(2040) == "9.728 of 50.000"
  })
}

test "a replacement's review lists the old permit only once that can't be replaced" {
  with_server(() => {
    var desk = desk_with_permit()
    id = desk.ask_to_replace(1, permit_json(1, "2040-07-01T13:00:00Z", 240, 5))
    for (when, overlaps) in [
      ("12:59:00", "[]"),
      ("13:00:00", `[{"id":1,"status":"approved"}]`),
      ("15:59:00", `[{"id":1,"status":"approved"}]`),
    ] {
      desk.go_to("2040-07-01T{when}")
      expect desk.review(id).json_at("overlaps") == overlaps
    }
  })
}

test "not_replaceable comes after already_decided, own_permit and expired, and before requester_disabled" {
  (starts_at, is_withdrawn, too_late, ends_at) = each(
    ("12:00:00", false, "12:30:00", "16:00:00"),  // Both have begun.
    ("13:00:00", false, "15:59:00", "17:00:00"),  // The old permit's minutes have all begun.
    ("13:00:00", true, "12:30:00", "17:00:00"),   // The old permit is withdrawn.
  )

  with_server(() => {
    var desk = desk_with_permit()
    body = replacing(1, repair_json("2040-07-01T{starts_at}"))
    (id, own, anns) = (
      desk.operator.post("/permits", body).int_at("id"),
      desk.engineer.post("/permits", body).int_at("id"),
      hire("ann", "operator").post("/permits", body).int_at("id"),
    )

    root_sets_access("ann", "operator", disabled: true)
    expect code_of(desk.approve(own)) == "403 own_permit"
    desk.go_to("2040-07-01T{too_late}")
    if is_withdrawn {
      expect desk.operator.withdraw(1).int_at("counted_minutes") == 31
    }

    expect code_of(desk.approve(id)) == "409 not_replaceable" and desk.status_of(id) == "pending"
    expect code_of(desk.approve(anns)) == "409 not_replaceable"
    expect code_of(desk.approve(own)) == "403 own_permit"

    desk.go_to("2040-07-01T{ends_at}")
    expect code_of(desk.approve(id)) == "409 expired"
    expect desk.operator.withdraw(id).status() == 200
    expect code_of(desk.approve(id)) == "409 already_decided"
  })
}

test "a replacement can be replaced or withdrawn in turn, which brings nothing back" {
  with_server(() => {
    desk = desk_with_permit()
    second = desk.ask_to_replace(1, an_hour_later())
    expect desk.approve(second).status() == 200
    replaced = desk.operator.get("/permits/1").body
    third = desk.ask_to_replace(second, repair_json("2040-07-01T14:00:00"))
    expect desk.approve(third).status() == 200 and desk.download(2040) == "5.020 of 100.000"
    expect desk.operator.get("/permits/{second}").int_at("replaced_by") == third
    expect desk.operator.withdraw(third).int_at("replaces") == second
    expect desk.operator.get("/permits/1").body == replaced
    expect desk.download(2040) == "0.000 of 100.000"
  })
}

test "the old permit stands if its replacement's holder is disabled" {
  with_server(() => {
    desk = desk_with_permit()
    id = hire("ann", "operator").post("/permits", replacing(1, an_hour_later())).int_at("id")
    root_sets_access("ann", "operator", disabled: true)
    expect code_of(desk.approve(id)) == "409 requester_disabled"
    expect desk.status_of(1) == "approved" and desk.status_of(id) == "pending"
  })
}

test "if the old permit is withdrawn as its replacement is approved, just one goes through" {
  with_server(() => {
    desk = desk_with_permit()
    id = desk.ask_to_replace(1, an_hour_later())
    (approval, withdrawal) =
      simulate(only: [], () => tasks.all(() => desk.approve(id), () => desk.operator.withdraw(1)))
    first = desk.operator.get("/permits/1")
    if approval.status() == 200 {
      expect code_of(withdrawal) == "409 already_decided" and desk.status_of(id) == "approved"
      expect first.int_at("replaced_by") == id and not first.contains("reason")
    } else {
      expect code_of(approval) == "409 not_replaceable" and desk.status_of(id) == "pending"
      expect withdrawal.status() == 200 and first.body == withdrawal.body
    }
  })
}

test "of two replacements that are approved at once, just one replaces the permit" {
  with_server(() => {
    desk = desk_with_permit()
    ids = ["08-01", "09-01"].map(day => desk.ask_to_replace(1, repair_json("2040-{day}T12:00:00")))
    statuses = simulate(only: [], () => tasks.map_index(2, i => desk.approve(ids[i]).status()))
    expect statuses.sorted() == [200, 409]
    (winner, loser) = if statuses[0] == 200 { (ids[0], ids[1]) } else { (ids[1], ids[0]) }
    expect desk.operator.get("/permits/1").int_at("replaced_by") == winner
    expect desk.status_of(loser) == "pending"
  })
}

test "whatever fails, a replacement is approved and the old permit withdrawn, or neither" {
  set_time_limit(5m)
  with_server(() => {
    desk = desk_with_permit()
    id = desk.ask_to_replace(1, repair_json("2041-07-01T12:00:00"))
    reply = simulate(() => desk.approve(id))
    saved = test_db.rows("select status from permit order by id")
      + test_db.rows("select year from yearly_aging")
    if saved != [["withdrawn"], ["approved"], ["2041"]] {
      expect saved == [["approved"], ["pending"], ["2040"]] and reply.end is not :status(200)
    }
  })
}
