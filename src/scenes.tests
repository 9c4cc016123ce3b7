// Helpers for tests that run the real server beside an empty database, on a simulated network and
// clock. The clock starts just after 2027-03-01T09:00:00Z.
import json
import sql
import tasks
import time
import server/db { Schema }
import server/scenarios { Reply, TestClient, anonymous, as_user, kill, start, wait }
import server/test_db
import ./book { FailedStep }
import ./books
import ./database
import ./main
import ./thermal { Celsius }

pub const noon: Str = "2027-03-01T12:00:00.000Z"

pub fn with_server(scene: fn()) { with_database(database.Migrations.steps, [], scene) }

fn with_database(steps: [db.Step], rows: [Sql], scene: fn()) {
  settings = ["ADMIN_NAME=root", "ADMIN_PASSWORD=root's password"]
  test_db.run(main.main, steps, settings: settings, inserts: rows, scene)
}

// The server is stopped meanwhile, so that years pass at no cost.
pub fn skip_to(when: Moment) {
  kill()
  wait(when - Clock.now())
  start([])
}

pub fn try_login(name: Str, password: Str) -> Reply {
  anonymous().post("/login", json.object().put("name", name).put("password", password).finish())
}

pub fn signed_in(name: Str) -> TestClient {
  as_user(name).with_login(try_login(name, "{name}'s password"))
}

pub fn send_invitation(admin: TestClient, name: Str, role: Str) -> Reply {
  admin.post("/members", json.object().put("name", name).put("role", role).finish())
}

pub fn accept_invitation(code: Str, password: Str) -> Reply {
  anonymous().post("/join", json.object().put("code", code).put("password", password).finish())
}

// Returns a client for a new member who has this role.
pub fn hire(name: Str, role: Str) -> TestClient {
  code = send_invitation(signed_in("root"), name, role).text_at("code")
  expect accept_invitation(code, "{name}'s password").status() == 204
  signed_in(name)
}

pub fn member_id(name: Str) -> Text {
  test_db.rows("select id from st_member where name = {name}")[0][0] else panic("an id isn't null")
}

// 80% more load on this transformer, in air at 30 °C, passes 140 °C in the 103rd minute.
pub fn transformer_json(
  name: Str,
  limit: Str = "140",
  budget: Str = "100",
  normal_load: Int = 70,
  top_oil_rise: Int = 55,
  oil_minutes: Int = 180,
  winding_minutes: Int = 5,
) -> Text {
  """
    \{"name":{json.quote(name)},"hot_spot_limit_c":{limit},"yearly_aging_budget_hours":{budget},
     "ratings":\{"normal_load_percent":{normal_load},"top_oil_rise_c":{top_oil_rise},
      "hot_spot_rise_c":25,"loss_ratio":5,"oil_time_constant_minutes":{oil_minutes},
      "winding_time_constant_minutes":{winding_minutes}}}
    """
}

// A member in each role, and one transformer.
pub data Desk {
  operator: TestClient,
  engineer: TestClient,
  manager: TestClient,
  transformer_id: Int,
}

pub fn open_desk(limit: Str = "140", budget: Str = "100") -> Desk {
  manager = hire("mia", "asset_manager")
  transformer_id = manager.post("/transformers", transformer_json("T1", limit, budget)).int_at("id")
  Desk {
    operator: hire("olu", "operator"),
    engineer: hire("eva", "engineer"),
    manager,
    transformer_id,
  }
}

// A permit for one steady load.
pub fn permit_json(
  transformer_id: Int,
  starts_at: Str,
  minutes: Int,
  extra_percent: Int,
  ambient: Str = "30",
) -> Text {
  """
    \{"transformer_id":{transformer_id},"starts_at":"{starts_at}","ambient_c":{ambient},
     "profile":[\{"minutes":{minutes},"extra_percent":{extra_percent}}]}
    """
}

// Has the operator ask for a permit, and returns its id.
pub fn Desk.ask(self, starts_at: Str, minutes: Int, extra_percent: Int) -> Int {
  @operator.post("/permits", permit_json(@transformer_id, starts_at, minutes, extra_percent))
    .int_at("id")
}

// What a member can send the desk. These are methods, since the handlers have the same names.
pub trait DeskClient {
  approve(self, id: Int) -> Reply
  refuse(self, id: Int, reason: Str) -> Reply
  withdraw(self, id: Int) -> Reply
  hand_over(self, id: Int, to: Str) -> Reply
  set_access(self, name: Str, role: Str, disabled: Bool) -> Reply
}

pub TestClient is DeskClient {
  fn approve(self, id: Int) -> Reply { @post("/permits/{id}/approve", "") }

  fn refuse(self, id: Int, reason: Str) -> Reply {
    @post("/permits/{id}/refuse", json.object().put("reason", reason).finish())
  }

  fn withdraw(self, id: Int) -> Reply {
    @post("/permits/{id}/withdraw", `{"reason":"The job moved."}`)
  }

  fn hand_over(self, id: Int, to: Str) -> Reply {
    @post("/permits/{id}/hand-over", json.object().put("to", to).finish())
  }

  fn set_access(self, name: Str, role: Str, disabled: Bool) -> Reply {
    access = json.object().put("role", role).put("disabled", disabled)
    @put("/members/{member_id(name)}", access.finish())
  }
}

// Has the first admin do it, and expects that to work.
pub fn root_sets_access(name: Str, role: Str, disabled: Bool = false) {
  expect signed_in("root").set_access(name, role, disabled).status() == 204
}

pub fn Desk.approve(self, id: Int) -> Reply { @engineer.approve(id) }

pub fn Desk.revise(self, limit: Str = "140", budget: Str = "100", normal_load: Int = 70) -> Reply {
  @manager.put(
    "/transformers/{@transformer_id}",
    transformer_json("T1", limit, budget, normal_load),
  )
}

pub fn Desk.set_budget(self, year: Int, hours: Str) -> Reply {
  @manager.put("/transformers/{@transformer_id}/budgets/{year}", "\{\"hours\":{hours}}")
}

pub fn code_of(reply: Reply) -> Text { "{reply.status()} {reply.text_at("code")}" }

pub fn Desk.status_of(self, id: Int) -> Text { @operator.get("/permits/{id}").text_at("status") }

// ## The database

// Writes to the database as another program would.
pub fn run_sql(statement: sql.Statement) {
  with db.Pool = db.new_pool(), db.Db = test_db.of_scene() {
    db.transaction(tx => tx.execute(statement))
  }
}

// Makes a call while another change, which takes this long, has the transformer's book.
pub fn while_locked(transformer_id: Int, held: Duration, call: fn() -> Reply) -> Reply {
  (reply, _) = tasks.all(
    () => {
      wait(1s)
      call()
    },
    () => with db.Pool = db.new_pool(), db.Db = test_db.of_scene() {
      db.transaction_no_retry(tx => {
        _ = books.lock(edit tx, transformer_id)
        for _ in 0..held.seconds() {
          _ = tasks.sleep(1s)
          _ = tx.one<Int>("select 1")  // An idle transaction would be ended.
        }
      })
    },
  )

  reply
}

// Starts the server on what an older build left after this many migrations: the members ann and bo,
// whose ids are a and b, README.md's transformer, and these rows.
pub fn with_old_database(migrations: Int, rows: [Sql], scene: fn()) {
  usual: [Sql] = [
    "insert into st_member (id, name, login_name, stamp) values ('a', 'ann', 'ann', ''), ('b', 'bo', 'bo', '')",
    "insert into transformer values (1, 'T1', 140, 100, 70, 55, 25, 5, 180, 5)",
  ]

  with_database(database.Migrations.steps[..migrations], usual + rows, scene)
}

// README.md's first permit, which ann asked for, in the columns that every build has had.
pub fn old_permit(id: Int, status: Str, decided_by: Str? = none) -> Sql {
  """
    insert into permit values ({id}, 1, 'a', now(), 37079280, 30,
      '[\{"minutes": 60, "extra_percent": 35}, \{"minutes": 180, "extra_percent": 45}]',
      {status}, {decided_by}, case when {decided_by is not none} then now() end)
    """
}

// The total that older builds stored for that permit.
pub const old_aging: Sql = "insert into yearly_aging values (1, 2040, 18071845)"

// ## README.md's first permit

pub fn moment(text: Str) -> Moment { time.parse("{text}Z") else panic("that's a time") }

// Everyone signs in again, since their sessions may have ended.
pub fn Desk.go_to(edit self, when: Str) {
  skip_to(moment(when))
  @operator = signed_in("olu")
  @engineer = signed_in("eva")
  @manager = signed_in("mia")
}

// The desk on 30 June 2040, with no permits yet.
pub fn desk_in_june() -> Desk {
  var desk = open_desk()
  desk.go_to("2040-06-30T09:00:00")
  desk
}

pub fn repair_json(starts_at: Str) -> Text {
  """
    \{"transformer_id":1,"starts_at":"{starts_at}Z","ambient_c":30,
     "profile":[\{"minutes":60,"extra_percent":35},\{"minutes":180,"extra_percent":45}]}
    """
}

pub fn replacing(id: Int, body: Str) -> Text { "\{\"replaces\":{id},{body[1..]}" }

pub fn Desk.ask_for_noon_on(self, day: Str) -> Int {
  @operator.post("/permits", repair_json("{day}T12:00:00")).int_at("id")
}

// Permit 1 is approved. It peaks at 118.8 °C, and takes 5.020 h.
pub fn desk_with_permit() -> Desk {
  desk = open_desk()
  expect desk.approve(desk.ask_for_noon_on("2040-07-01")).status() == 200
  desk
}

pub fn Desk.review(self, id: Int) -> Reply { @engineer.get("/permits/{id}/review") }

pub fn Desk.hot_spots(self, id: Int) -> List<Celsius> {
  json.decode<List<Celsius>>(@review(id).json_at("hot_spots_c"))
}

// The year's aging and its budget, as they're downloaded.
pub fn Desk.download(self, year: Int) -> Text {
  @manager.get("/reports/aging/{year}").body.lines()[1].split(',').list()[3..5].join(" of ")
}

pub fn failed_step(reply: Reply) -> FailedStep {
  expect reply.status() == 409 and reply.text_at("code") == "over_limit"
  json.decode<FailedStep>(reply.json_at("failed_step"))
}

pub fn too_hot(reply: Reply) -> (Moment, Celsius, Celsius) {
  step = failed_step(reply)
  expect step.exceeds == :hot_spot
  (step.starts_at, step.hot_spot_c, step.hot_spot_limit_c)
}
