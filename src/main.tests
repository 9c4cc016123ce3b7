// Tests of the server as a whole: crashes, the database's own rule, and every route's roles.
import error
import keys { FakeKeys }
import sql
import tasks
import server/access_test { Customer }
import server/scenarios { wait }
import server/test_db
import ./scenes {
  DeskClient, hire, member_id, noon, open_desk, permit_json, replacing, run_sql, signed_in,
  transformer_json, with_server,
}

with scenarios, Keys, KeyChecks = FakeKeys.with_keys([("DATABASE_URL", "".bytes)])

test "whatever fails, an approval is saved along with its aging, or not at all" {
  set_time_limit(5m)
  with_server(() => {
    desk = open_desk()
    id = desk.ask(noon, 100, 80)
    reply = simulate(() => desk.approve(id))
    is_approved = test_db.rows("select id from permit where status = 'approved'").size == 1
    expect is_approved == (test_db.rows("select ms from yearly_aging").size == 1)
    if reply.end is :status(200) { expect is_approved }
  })
}

test "a permit that's approved and refused at once gets just one decision" {
  with_server(() => {
    desk = open_desk()
    (id, ed) = (desk.ask(noon, 100, 80), hire("ed", "engineer"))
    statuses = simulate(only: [], () => tasks.map_index(2, i => {
      if i == 0 { return desk.approve(id).status() }
      ed.refuse(id, "no").status()
    }))

    expect statuses.sorted() == [200, 409]
    expect desk.status_of(id) == if statuses[0] == 200 { "approved" } else { "refused" }
  })
}

test "the database itself refuses a self-approval" {
  with_server(() => {
    _ = open_desk().ask(noon, 10, 10)
    expect run_sql(
      "update permit set status = 'approved', decided_by = requested_by"
    ) fails error.Error { .. }

    run_sql("update permit set status = 'refused', decided_by = requested_by")
  })
}

test "the database itself refuses an approval by the member who was handed the permit" {
  with_server(() => {
    desk = open_desk()
    expect desk.operator.hand_over(desk.ask(noon, 10, 10), "eva").status() == 200
    expect run_sql(
      "update permit set status = 'approved', decided_by = handed_to"
    ) fails error.Error { .. }

    run_sql("update permit set status = 'refused', decided_by = handed_to")
  })
}

test "the database itself refuses a second approved replacement of one permit" {
  with_server(() => {
    desk = open_desk()
    expect desk.approve(desk.ask(noon, 10, 10)).status() == 200
    for _ in 0..2 {
      _ = desk.operator.post("/permits", replacing(1, permit_json(1, noon, 10, 10)))
    }

    expect desk.approve(2).status() == 200 and desk.operator.withdraw(2).status() == 200
    eva = member_id("eva")
    expect run_sql(
      "update permit set status = 'approved', decided_by = {eva} where id = 3"
    ) fails error.Error { status: 409, .. }
  })
}

fn set_up_staff(name: Str) -> Customer {
  (manager, operator) = (hire("{name}-m", "asset_manager"), hire("{name}-o", "operator"))
  (engineer, admin) = (hire("{name}-e", "engineer"), signed_in("root"))
  id = manager.post("/transformers", transformer_json(name)).int_at("id")
  _ = manager.put("/transformers/{id}", transformer_json(name, limit: "150"))
  wait(1m)
  _ = manager.put("/transformers/{id}", transformer_json(name, limit: "160"))
  next = manager.get("/transformers/{id}/revisions?limit=1").text_at("next")
  _ = manager.get("/transformers/{id}/revisions?after={next}")
  _ = manager.put("/transformers/{id}/budgets/2027", `{"hours":50}`)
  permits =
    List.filled_by(4, _ => operator.post("/permits", permit_json(id, noon, 10, 10)).int_at("id"))
  _ = engineer.approve(permits[0])
  _ = engineer.refuse(permits[1], "no")
  _ = operator.withdraw(permits[2])
  _ = operator.hand_over(permits[3], "{name}-e")
  _ = operator.post("/permits", replacing(permits[0], permit_json(id, noon, 10, 10)))
  _ = manager.get("/reports/aging/2027")
  statuses: Sql = "select id, status from permit where status <> 'pending'"
  decisions: Sql =
    "select id, status = 'refused', decided_by from permit where decided_by is not null"
  Customer {
    people: [manager, engineer, operator, admin],
    never_changes: [
      ([manager, admin], statuses),
      ([manager, admin], "select id, handed_to from permit where handed_to is not null"),
      ([operator, manager, admin], decisions),
      ([operator, engineer, admin], "select * from transformer"),
      ([operator, engineer, admin], "select * from revision"),
      ([operator, engineer, admin], "select * from yearly_budget"),
    ],
  }
}

// This finds each route by itself, including any that's added later. Everyone works for one
// utility, so the routes keep roles apart, and not people.
test "no route lets a role change what isn't theirs" {
  set_time_limit(5m)
  access_test.run(with_server, set_up_staff, [:shared("/*")], read_rows: test_db.rows)
}

test "whatever fails, an approval that's sent again with its key goes through" {
  set_time_limit(5m)
  with_server(() => {
    desk = open_desk()
    (id, eva) = (desk.ask(noon, 100, 80), desk.engineer.with_header("idempotency-key", "k"))
    _ = simulate(() => eva.approve(id))
    expect eva.approve(id).text_at("status") == "approved"
  })
}
