import keys { FakeKeys }
import server/scenarios { anonymous }
import ./scenes { open_desk, with_server }

with scenarios, Keys, KeyChecks = FakeKeys.with_keys([("DATABASE_URL", "".bytes)])

test "a review lists the live permits that share a minute, and not those that only touch" {
  with_server(() => {
    desk = open_desk()
    id = desk.ask("2027-03-01T12:00:00Z", 60, 10)
    (_before, _after) =
      (desk.ask("2027-03-01T11:00:00Z", 60, 10), desk.ask("2027-03-01T13:00:00Z", 60, 10))
    (first, last) =
      (desk.ask("2027-03-01T11:00:00Z", 61, 10), desk.ask("2027-03-01T12:59:00Z", 60, 10))
    refused = desk.ask("2027-03-01T12:00:00Z", 60, 200)
    expect desk.approve(first).status() == 200 and desk.approve(refused).status() == 409
    expect desk.engineer.get("/permits/{id}/review").json_at("overlaps")
      == "[\{\"id\":{first},\"status\":\"approved\"},\{\"id\":{last},\"status\":\"pending\"}]"
    expect desk.engineer.get("/permits/99/review").status() == 404
    expect anonymous().get("/permits/{id}/review").status() == 401
  })
}

test "a review has a hot-spot for each minute, and counts its permit once, approved or not" {
  with_server(() => {
    desk = open_desk()
    _ = desk.set_budget(2027, "50")
    id = desk.ask("2027-03-01T12:00:00Z", 100, 80)
    seen = desk.engineer.get("/permits/{id}/review")
    expect seen.int_at("hot_spots_c.size") == 100 and seen.json_at("hot_spots_c.99") == "139.6"
    expect seen.json_at("years")
      == `[{"year":2027,"aging_hours":12.721,"aging_budget_hours":50.000}]`
    expect desk.status_of(id) == "pending" and desk.approve(id).status() == 200
    expect desk.engineer.get("/permits/{id}/review").body == seen.body
  })
}

test "a review foretells the desk's refusal" {
  with_server(() => {
    desk = open_desk()
    expect desk.approve(desk.ask("2027-03-01T12:00:00Z", 240, 45)).status() == 200
    id = desk.ask("2027-03-01T13:00:00Z", 240, 45)
    foretold = desk.engineer.get("/permits/{id}/review").json_at("failed_step")
    expect desk.approve(id).json_at("failed_step") == foretold
  })
}
