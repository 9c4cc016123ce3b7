import keys { FakeKeys }
import tasks
import server/scenarios { anonymous }
import ./scenes { hire, open_desk, transformer_json, with_server }

with scenarios, Keys, KeyChecks = FakeKeys.with_keys([("DATABASE_URL", "".bytes)])

test "an asset manager registers a transformer, which any member can see" {
  with_server(() => {
    (mia, olu) = (hire("mia", "asset_manager"), hire("olu", "operator"))
    added = mia.post("/transformers", transformer_json("T1"))
    expect added.status() == 201 and added.json_at("ratings.loss_ratio") == "5.00"
    expect olu.get("/transformers/{added.int_at("id")}").body == added.body
    expect olu.get("/transformers").text_at("items.0.name") == "T1"
    expect olu.get("/transformers/99").status() == 404
    expect anonymous().get("/transformers").status() == 401
    expect mia.post("/transformers", transformer_json("T1")).status() == 409
  })
}

test "no other role registers or changes a transformer" {
  with_server(() => {
    member = hire("ann", each("operator", "engineer", "admin"))
    expect member.post("/transformers", transformer_json("T1")).status() == 403
    expect member.put("/transformers/1", transformer_json("T1")).status() == 403
    expect member.put("/transformers/1/budgets/2027", `{"hours":1}`).status() == 403
  })
}

test "a transformer's figures have to be in range" {
  with_server(() => {
    mia = hire("mia", "asset_manager")
    for body in [
      transformer_json(""),
      transformer_json("T1 "),
      transformer_json("T1", limit: "200.1"),
      transformer_json("T1", limit: "140.05"),
      transformer_json("T1", budget: "-1"),
      transformer_json("T1", oil_minutes: 0),
    ] {
      expect mia.post("/transformers", body).status() == 400
    }
  })
}

fn largest_json(
  name: Str,
  budget: Str = "200000",
  normal_load: Int = 100,
  oil_minutes: Int = 360,
  winding_minutes: Int = 60,
) -> Text {
  transformer_json(
    name,
    "200",
    budget,
    normal_load,
    oil_minutes: oil_minutes,
    winding_minutes: winding_minutes,
  )
}

test "a transformer's figures may reach the top of their ranges, and a 400 names one that's over" {
  with_server(() => {
    mia = hire("mia", "asset_manager")
    for (name, status) in [("T9", 201), ("t9", 201), ("T9", 409)] {
      expect mia.post("/transformers", largest_json(name)).status() == status
    }

    for (body, field) in [
      (largest_json("T10", budget: "200000.001"), "yearly_aging_budget_hours"),
      (largest_json("T10", normal_load: 101), "ratings.normal_load_percent"),
      (largest_json("T10", oil_minutes: 361), "ratings.oil_time_constant_minutes"),
      (largest_json("T10", winding_minutes: 61), "ratings.winding_time_constant_minutes"),
    ] {
      reply = mia.post("/transformers", body)
      expect reply.status() == 400 and reply.text_at("field") == field
    }
  })
}

test "a year's own budget replaces the usual one" {
  with_server(() => {
    desk = open_desk()
    expect desk.set_budget(2027, "1").status() == 204
    expect desk.approve(desk.ask("2027-04-01T12:00:00Z", 100, 80)).text_at("code") == "over_limit"
    expect desk.approve(desk.ask("2028-04-01T12:00:00Z", 100, 80)).status() == 200
    expect desk.set_budget(2027, "50").status() == 204
    expect desk.approve(desk.ask("2027-04-01T12:00:00Z", 100, 80)).status() == 200
    expect desk.manager.put("/transformers/2/budgets/2027", `{"hours":1}`).status() == 404
  })
}

test "a transformer can't be changed so that its approved permits no longer fit" {
  with_server(() => {
    desk = open_desk()
    expect desk.approve(desk.ask("2027-04-01T12:00:00Z", 102, 80)).status() == 200
    (mia, before) = (desk.manager, desk.manager.get("/transformers/1").body)
    for (path, body, exceeded) in [
      ("/transformers/1", transformer_json("T1", limit: "139.9"), "hot_spot"),
      ("/transformers/1", transformer_json("T1", normal_load: 71), "hot_spot"),
      ("/transformers/1", transformer_json("T1", budget: "1"), "aging"),
      ("/transformers/1/budgets/2027", Text(`{"hours":1}`), "aging"),
    ] {
      refused = mia.put(path, body)
      expect refused.status() == 409 and refused.text_at("failed_step.exceeds") == exceeded
    }

    expect mia.get("/transformers/1").body == before
    expect mia.put("/transformers/1", transformer_json("T1 north", limit: "150")).status() == 204
    expect mia.get("/transformers/1").json_at("hot_spot_limit_c") == "150.0"
  })
}

test "a budget cut and an approval that race don't both succeed" {
  with_server(() => {
    desk = open_desk()
    id = desk.ask("2027-04-01T12:00:00Z", 100, 80)
    statuses = simulate(only: [], () => tasks.map_index(2, i => {
      if i == 0 { return desk.approve(id).status() }
      desk.set_budget(2027, "1").status()
    }))

    expect statuses == [200, 409] or statuses == [409, 204]
  })
}

test "a revision and an approval that race don't both succeed" {
  with_server(() => {
    desk = open_desk()
    id = desk.ask("2027-04-01T12:00:00Z", 100, 80)
    statuses = simulate(only: [], () => tasks.map_index(2, i => {
      if i == 0 { return desk.approve(id).status() }
      desk.revise(limit: "120").status()
    }))

    expect statuses == [200, 409] or statuses == [409, 204]
    expect desk.manager.get("/transformers/1").json_at("hot_spot_limit_c")
      == if statuses[0] == 200 { "140.0" } else { "120.0" }
  })
}

test "a transformer can't be given another's name" {
  with_server(() => {
    mia = open_desk().manager
    id = mia.post("/transformers", transformer_json("T2")).int_at("id")
    expect mia.put("/transformers/{id}", transformer_json("T1")).status() == 409
    expect mia.get("/transformers/{id}").text_at("name") == "T2"
  })
}
