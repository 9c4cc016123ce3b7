import keys { FakeKeys }
import server/scenarios { anonymous }
import ./scenes { hire, transformer_json, with_server }

with scenarios, Keys, KeyChecks = FakeKeys.with_keys([("DATABASE_URL", "".bytes)])

test "an asset manager registers a transformer, which any member can see" {
  with_server(() => {
    (mia, olu) = (hire("mia", "asset_manager"), hire("olu", "operator"))
    added = mia.post("/transformers", transformer_json("T1"))
    expect added.status() == 201 and added.json_at("ratings.loss_ratio") == "5.00"
    expect olu.get("/transformers/{added.int_at("id")}").body == added.body
    expect olu.get("/transformers").text_at("items.0.name") == "T1"
    expect olu.get("/transformers/99").status() == 404
    expect anonymous().get("/transformers").status() == 401
    expect mia.post("/transformers", transformer_json("T1")).status() == 409
  })
}

test "no other role registers a transformer" {
  with_server(() => {
    member = hire("ann", each("operator", "engineer", "admin"))
    expect member.post("/transformers", transformer_json("T1")).status() == 403
  })
}

test "a transformer's figures have to be in range" {
  with_server(() => {
    mia = hire("mia", "asset_manager")
    for body in [
      transformer_json(""),
      transformer_json("T1 "),
      transformer_json("T1", limit: "200.1"),
      transformer_json("T1", limit: "140.05"),
      transformer_json("T1", budget: "-1"),
      transformer_json("T1").replace(":180", ":0"),
    ] {
      expect mia.post("/transformers", body).status() == 400
    }
  })
}
