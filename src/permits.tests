import keys { FakeKeys }
import server/scenarios { anonymous }
import ./scenes {
  DeskClient, code_of, desk_in_june, hire, noon, open_desk, permit_json, transformer_json,
  with_server,
}

with scenarios, Keys, KeyChecks = FakeKeys.with_keys([("DATABASE_URL", "".bytes)])

test "an operator asks for a permit, which is then pending" {
  with_server(() => {
    desk = open_desk()
    id = desk.ask("2027-03-01T13:00:00+01:00", 90, 40)
    permit = desk.engineer.get("/permits/{id}")
    expect permit.text_at("status") == "pending" and permit.text_at("requested_by") == "olu"
    expect permit.text_at("starts_at") == noon
    expect permit.text_at("ends_at") == "2027-03-01T13:30:00.000Z"
    expect desk.manager.get("/permits?status=pending&transformer_id=1").int_at("items.0.id") == id
    expect desk.manager.get("/permits?status=approved").int_at("items.size") == 0
    expect desk.manager.get("/permits?transformer_id=2").int_at("items.size") == 0
    expect anonymous().get("/permits/{id}").status() == 401
  })
}

test "only operators and engineers ask for permits" {
  with_server(() => {
    desk = open_desk()
    body = permit_json(desk.transformer_id, noon, 90, 40)
    expect desk.engineer.post("/permits", body).status() == 201
    expect desk.manager.post("/permits", body).status() == 403
    expect hire("ada", "admin").post("/permits", body).status() == 403
  })
}

test "a request needs a real transformer, and whole minutes that haven't passed" {
  with_server(() => {
    olu = open_desk().operator
    expect olu.post("/permits", permit_json(99, noon, 90, 40)).status() == 404
    for body in [
      permit_json(1, "2027-03-01T12:00:30Z", 90, 40),
      permit_json(1, "2027-03-01T08:59:00Z", 90, 40),
      permit_json(1, "9999-01-01T00:00:00Z", 90, 40),
      permit_json(1, noon, 0, 40),
      permit_json(1, noon, 10_081, 40),
      permit_json(1, noon, 90, -1),
      permit_json(1, noon, 90, 40, ambient: "60.1"),
    ] {
      expect olu.post("/permits", body).status() == 400
    }

    expect olu.post("/permits", permit_json(1, "2027-03-01T09:00:00Z", 90, 40)).status() == 201
    expect olu.post("/permits", permit_json(1, "9998-12-31T23:59:00Z", 10_080, 40)).status() == 201
  })
}

test "a request can't be too large, too heavy or in the past" {
  with_server(() => {
    (olu, starts_at) = (desk_in_june().operator, "2040-07-01T12:00:00Z")
    large = json.object()
      .put("transformer_id", 1)
      .put("starts_at", starts_at)
      .put("ambient_c", 30)
      .put("profile", List.filled(2_500, overloads.Segment { minutes: 1, extra_percent: 10 }))
    expect olu.post("/permits", large.finish()).status() == 413
    expect olu.post("/permits", permit_json(1, starts_at, 10, 201)).status() == 400
    past = permit_json(1, "2020-07-01T12:00:00Z", 10, 10)
    expect code_of(olu.post("/permits", past)) == "400 in_the_past"
  })
}

test "a list keeps to its transformer and status from page to page" {
  with_server(() => {
    desk = desk_in_june()
    other = desk.manager.post("/transformers", transformer_json("T2")).int_at("id")
    var ids = List<Int>()
    for day in ["01", "08", "15", "22"] {
      starts_at = "2040-07-{day}T12:00:00Z"
      ids.push(desk.ask(starts_at, 10, 10))
      expect desk.operator.post("/permits", permit_json(other, starts_at, 10, 10)).status() == 201
    }

    expect desk.approve(ids[1]).status() == 200
    path = "/permits?transformer_id=1&status=pending&limit=2"
    first = desk.operator.get(path)
    expect first.int_at("items.size") == 2
    expect first.int_at("items.0.id") == ids[0] and first.int_at("items.1.id") == ids[2]
    second = desk.operator.get("{path}&after={first.text_at("next")}")
    expect second.int_at("items.size") == 1 and second.int_at("items.0.id") == ids[3]
    expect json.parse(second.body).at("next").opt_text() is none
  })
}

test "a retry doesn't ask twice, even if a reply is lost" {
  with_server(() => {
    olu = open_desk().operator.with_header("idempotency-key", "k")
    body = permit_json(1, noon, 90, 40)
    _ = simulate(only: [:lost_reply], () => olu.post("/permits", body))
    expect olu.post("/permits", body).status() == 201
    expect olu.get("/permits").int_at("items.size") == 1
  })
}

test "one member's pending permits are limited, and don't crowd out another's" {
  set_time_limit(120s)
  with_server(() => {
    desk = open_desk()
    for _ in 0..100 { _ = desk.ask(noon, 1, 1) }
    body = permit_json(desk.transformer_id, noon, 1, 1)
    expect desk.operator.post("/permits", body).text_at("code") == "too_many_pending"
    expect desk.engineer.post("/permits", body).status() == 201
  })
}

test "text that the database can't hold is the sender's mistake" {
  with_server(() => {
    desk = open_desk()
    id = desk.ask(noon, 10, 10)
    expect desk.engineer.refuse(id, "a\u{0}b").status() == 400
    expect desk.manager.put("/transformers/1", transformer_json("a\u{0}b")).status() == 400
    expect desk.status_of(id) == "pending"
  })
}
