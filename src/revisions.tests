// What a revision does to the past and the future, on README.md's transformer and its first permit.
import keys { FakeKeys }
import tasks
import server/scenarios { Reply, anonymous, move_clock, wait }
import server/test_db
import ./scenes {
  Desk, desk_with_permit, failed_step, hire, moment, old_aging, old_permit, open_desk, too_hot,
  transformer_json, while_locked, with_old_database, with_server,
}

with scenarios, Keys, KeyChecks = FakeKeys.with_keys([("DATABASE_URL", "".bytes)])

fn Desk.revisions(self) -> Reply { @operator.get("/transformers/1/revisions") }

test "a limit can be lowered below the peak of a permit that's over" {
  with_server(() => {
    var desk = desk_with_permit()
    before = desk.hot_spots(1)
    desk.go_to("2040-07-10T09:00:30")
    expect desk.revise(limit: "115").status() == 204
    expect desk.hot_spots(1) == before and before.max() == 118.8
    expect not desk.engineer.get("/permits/1/review").contains("failed_step")
    expect desk.revisions().json_at("items")
      == `[{"hot_spot_limit_c":140.0,"yearly_aging_budget_hours":100.000,"ratings":{`
        + `"normal_load_percent":70,"top_oil_rise_c":55.0,"hot_spot_rise_c":25.0,"loss_ratio":5.00,`
        + `"oil_time_constant_minutes":180,"winding_time_constant_minutes":5},`
        + `"until":"2040-07-10T09:00:00.000Z"}]`
    expect too_hot(desk.approve(desk.ask_for_noon_on("2040-08-01")))
      == (moment("2040-08-01T14:57:00"), 115.1, 115)
  })
}

test "a limit can't be lowered below a permit that's running" {
  with_server(() => {
    var desk = desk_with_permit()
    desk.go_to("2040-07-01T15:30:20")
    expect too_hot(desk.revise(limit: "115")) == (moment("2040-07-01T15:30:00"), 117.2, 115)
    expect desk.manager.get("/transformers/1").json_at("hot_spot_limit_c") == "140.0"
    expect desk.revisions().json_at("items") == "[]"
  })
}

test "a limit can't be lowered below a permit that's cooling down" {
  with_server(() => {
    var desk = desk_with_permit()
    desk.go_to("2040-07-01T16:30:20")
    expect too_hot(desk.revise(limit: "90")).0 == moment("2040-07-01T16:30:00")
    expect desk.revise(limit: "115").status() == 204
  })
}

test "new ratings leave a finished permit's aging alone, and apply to the next" {
  with_server(() => {
    var desk = desk_with_permit()
    desk.go_to("2040-07-10T09:00:00")
    expect desk.revise(normal_load: 80).status() == 204
    expect desk.download(2040) == "5.020 of 100.000"

    id = desk.ask_for_noon_on("2040-08-01")
    expect desk.approve(id).status() == 200
    expect desk.hot_spots(id)[0] == 91.5 and desk.hot_spots(id).max() == 130.9
    expect desk.download(2040) == "20.736 of 100.000"
  })
}

test "new ratings apply to the rest of a permit that's running" {
  with_server(() => {
    var desk = desk_with_permit()
    before = desk.hot_spots(1)
    desk.go_to("2040-07-01T14:00:10")
    expect desk.revise(normal_load: 80).status() == 204
    after = desk.hot_spots(1)
    expect after[..120] == before[..120]
    expect after[119] == 110.2 and after[120] == 119.9 and after.max() == 130.4
    expect desk.download(2040) == "12.933 of 100.000"
  })
}

test "a permit that's approved late is held to the limit that each of its minutes had" {
  with_server(() => {
    var desk = open_desk(limit: "115")
    id = desk.ask_for_noon_on("2040-07-01")
    desk.go_to("2040-07-01T15:30:00")
    expect desk.revise(limit: "140").status() == 204
    expect too_hot(desk.approve(id)) == (moment("2040-07-01T14:57:00"), 115.1, 115)
  })
}

test "a year that has ended keeps its usual budget, but can be given its own" {
  with_server(() => {
    var desk = desk_with_permit()
    desk.go_to("2040-12-31T23:59:00")
    step = failed_step(desk.revise(budget: "4"))
    expect step.exceeds == :aging and step.year == 2040 and step.aging_budget_hours == 4

    desk.go_to("2041-01-01T00:00:00")
    expect desk.revise(budget: "4").status() == 204
    expect desk.download(2040) == "5.020 of 100.000" and desk.download(2041) == "0.000 of 4.000"
    expect desk.engineer.get("/permits/1/review").json_at("years.0.aging_budget_hours") == "100.000"
    expect desk.revise(budget: "6").status() == 204
    expect desk.download(2040) == "5.020 of 100.000" and desk.download(2041) == "0.000 of 6.000"
    listed = desk.revisions()
    expect listed.int_at("items.size") == 1
    expect listed.json_at("items.0.yearly_aging_budget_hours") == "100.000"

    desk.go_to("2041-01-02T00:00:00")
    expect desk.manager.put("/transformers/1", transformer_json("T2", budget: "6")).status() == 204
    expect desk.revisions().body == listed.body

    expect failed_step(desk.set_budget(2040, "5")).aging_budget_hours == 5
    expect desk.set_budget(2040, "7").status() == 204
    expect desk.download(2040) == "5.020 of 7.000"
  })
}

test "a revision in a year's last minute sets that year's budget" {
  with_server(() => {
    var desk = desk_with_permit()
    desk.go_to("2040-12-31T23:59:00")
    expect desk.revise(budget: "6").status() == 204
    expect desk.download(2039) == "0.000 of 100.000" and desk.download(2040) == "5.020 of 6.000"
  })
}

test "a revision that waits for the book leaves alone the minute that passed meanwhile" {
  with_server(() => {
    var desk = desk_with_permit()
    desk.go_to("2040-07-01T13:59:50")
    expect while_locked(1, 20s, () => desk.revise(normal_load: 80)).status() == 204
    expect desk.hot_spots(1)[119] == 110.2 and desk.hot_spots(1)[120] == 119.9
  })
}

test "a revision from a clock that's behind doesn't reach back past the last one" {
  with_server(() => {
    var desk = desk_with_permit()
    desk.go_to("2040-07-01T14:00:10")
    expect desk.revise(limit: "150").status() == 204
    move_clock(-20s)
    expect desk.revise(normal_load: 80).status() == 204
    expect desk.hot_spots(1)[119] == 110.2 and desk.hot_spots(1)[120] == 119.9
  })
}

test "a revision that's undone leaves no item, unless its minute has passed" {
  (undone_at, count) = each(("2040-07-10T09:00:50", 0), ("2040-07-10T09:01:00", 2))
  with_server(() => {
    var desk = open_desk()
    desk.go_to("2040-07-10T09:00:10")
    expect desk.revise(limit: "115").status() == 204
    desk.go_to(undone_at)
    expect desk.revise(limit: "140").status() == 204
    expect desk.revisions().int_at("items.size") == count
  })
}

test "any member pages through one transformer's revisions, oldest first" {
  with_server(() => {
    desk = open_desk()
    expect desk.manager.post("/transformers", transformer_json("T2")).int_at("id") == 2
    for limit in ["130", "120", "150"] {
      expect desk.revise(limit).status() == 204
      wait(1m)
    }

    ann = hire("ann", each("operator", "engineer", "asset_manager", "admin"))
    first = ann.get("/transformers/1/revisions?limit=2")
    second = ann.get("/transformers/1/revisions?limit=2&after={first.text_at("next")}")
    expect first.json_at("items.0.hot_spot_limit_c") == "140.0"
    expect first.json_at("items.1.hot_spot_limit_c") == "130.0"
    expect second.json_at("items.0.hot_spot_limit_c") == "120.0"
      and second.int_at("items.size") == 1
    expect ann.get("/transformers/2/revisions").json_at("items") == "[]"
    expect ann.get("/transformers/3/revisions").status() == 404
    expect anonymous().get("/transformers/1/revisions").status() == 401
  })
}

test "of two revisions at once, one stands, and the registered figures are what's replaced" {
  with_server(() => {
    (desk, limits) = (open_desk(), ["120.0", "130.0"])
    statuses = simulate(only: [], () => tasks.map_index(2, i => desk.revise(limits[i]).status()))
    expect statuses == [204, 204]
    expect limits.has(desk.manager.get("/transformers/1").json_at("hot_spot_limit_c"))
    expect desk.revisions().int_at("items.size") == 1
    expect desk.revisions().json_at("items.0.hot_spot_limit_c") == "140.0"
  })
}

test "whatever fails, a revision is saved with the figures that it replaced, or not at all" {
  set_time_limit(5m)
  with_server(() => {
    desk = desk_with_permit()
    reply = simulate(() => desk.revise(normal_load: 80))
    is_revised = test_db.rows("select id from transformer where normal_load_percent = 80").size == 1
    expect is_revised == (test_db.rows("select * from revision").size == 1)
    if reply.end is :status(204) { expect is_revised }
  })
}

// These rows are as the build before revisions wrote them.
test "a transformer that was already stored has had its figures all along, and keeps its totals" {
  with_old_database(11, [old_permit(1, "approved", "b"), old_aging], () => {
    var desk = Desk {
      operator: hire("olu", "operator"),
      engineer: hire("eva", "engineer"),
      manager: hire("mia", "asset_manager"),
      transformer_id: 1,
    }

    expect desk.revisions().json_at("items") == "[]" and desk.download(2040) == "5.020 of 100.000"
    desk.go_to("2040-07-10T09:00:00")
    expect desk.revise(limit: "115", normal_load: 80).status() == 204
    expect test_db.rows("select ms from yearly_aging") == [["18071845"]]
  })
}
