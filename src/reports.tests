import keys { FakeKeys }
import server/scenarios { TestClient }
import ./scenes { hire, open_desk, transformer_json, with_server }

with scenarios, Keys, KeyChecks = FakeKeys.with_keys([("DATABASE_URL", "".bytes)])

// The lines after the header.
fn report(manager: TestClient, year: Int) -> List<Text> {
  manager.get("/reports/aging/{year}").body.lines()[1..].map(line => Text(line))
}

// The hours were worked out apart from this program, from the standard's equations.
test "the report has each transformer's approved aging in that year, against that year's budget" {
  with_server(() => {
    desk = open_desk()
    _ = desk.manager.post("/transformers", transformer_json("Idle", budget: "7.5"))
    expect desk.set_budget(2028, "50").status() == 204
    expect desk.approve(desk.ask("2027-12-31T23:00:00Z", 100, 80)).status() == 200
    expect desk.approve(desk.ask("2027-06-01T12:00:00Z", 600, 80)).status() == 409
    _ = desk.ask("2027-07-01T12:00:00Z", 100, 80)

    expect report(desk.manager, 2027)
      == ["1,T1,2027,3.612,100.000,96.388", "2,Idle,2027,0.000,7.500,7.500"]
    expect report(desk.manager, 2028)[0] == "1,T1,2028,9.109,50.000,40.891"
    expect report(desk.manager, 2029)[0] == "1,T1,2029,0.000,100.000,100.000"
  })
}

test "revised ratings restate the aging of a permit that's still to come" {
  with_server(() => {
    desk = open_desk()
    expect desk.approve(desk.ask("2027-06-01T12:00:00Z", 100, 80)).status() == 200
    before = report(desk.manager, 2027)
    cooler = transformer_json("T1", top_oil_rise: 45)
    expect desk.manager.put("/transformers/1", cooler).status() == 204
    expect report(desk.manager, 2027) != before
    expect desk.manager.put("/transformers/1", transformer_json("T1")).status() == 204
    expect report(desk.manager, 2027) == before
  })
}

test "the report is a download, in which a name can't run as a formula" {
  with_server(() => {
    mia = hire("mia", "asset_manager")
    _ = mia.post("/transformers", transformer_json("=1+1"))
    reply = mia.get("/reports/aging/2027")
    expect reply.header("content-disposition").contains("aging-2027.csv")
    expect reply.body.contains("transformer_id,name,year,aging_hours,budget_hours,remaining_hours")
    expect reply.body.contains("'=1+1")
    expect mia.get("/reports/aging/10000").status() == 404
  })
}

test "only asset managers download the report" {
  with_server(() => {
    expect hire("ann", each("operator", "engineer", "admin")).get("/reports/aging/2027").status()
      == 403
  })
}
