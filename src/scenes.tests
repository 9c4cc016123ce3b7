// Helpers for tests that run the real server beside an empty database, on a simulated network and
// clock. The clock starts just after 2027-03-01T09:00:00Z.
import json
import server/db { Schema }
import server/scenarios { Reply, TestClient, anonymous, as_user }
import server/test_db
import ./database
import ./main

pub fn with_server(scene: fn()) {
  settings = ["ADMIN_NAME=root", "ADMIN_PASSWORD=root's password"]
  test_db.run(main.main, database.Migrations.steps, settings: settings, scene)
}

pub fn log_in(name: Str, password: Str) -> Reply {
  anonymous().post("/login", json.object().put("name", name).put("password", password).finish())
}
