// The proofs stop at a book in memory. This plays random days at the desk on the real server and on
// plain books, to check what lies between: requests, saving, loading, replies and the report.
import json
import keys { FakeKeys }
import maps
import random
import server/scenarios { Checkpoint, Reply, TestClient, checkpoint, kill, start, wait }
import server/test_db
import ./book { FailedStep }
import ./minutes
import ./overloads { Profile, Segment }
import ./scenes {
  DeskClient, desk_in_june, desk_with_permit, hire, noon, open_desk, permit_json, repair_json,
  replacing, run_sql, signed_in, skip_to, transformer_json, while_locked, with_server,
}
import ./simulation { Hours }
import ./thermal { Celsius, Ratings, Ratio }

with scenarios, Keys, KeyChecks = FakeKeys.with_keys([("DATABASE_URL", "".bytes)])

const new_year = 30_504_960  // 2028-01-01T00:00:00Z

fn this_minute() -> Int { minutes.number_at(Clock.now()) }

fn has_logged_damage(since: Checkpoint) -> Bool { since.was_logged("already break their rule") }

data Member { name: Text, client: TestClient }

// A permit's id on the server, which book it's in, and its key there.
data Filed { id: Int, book: Int, key: Int }

// A transformer's id is one more than its book's position.
type Mirror {
  rng: random.Rng,
  manager: TestClient,
  engineers: List<Member>,
  books: List<Book> = [],
  filed: List<Filed> = [],
}

fn random_transformer(edit rng: random.Rng, name: Str) -> Transformer {
  Transformer {
    name,
    hot_spot_limit_c: Celsius.units(1_100 + rng.below(600)),
    yearly_aging_budget_hours: Hours.units(rng.below(40_000)),
    ratings: Ratings {
      normal_load_percent: 50 + rng.below(40),
      top_oil_rise_c: Celsius.units(450 + rng.below(200)),
      hot_spot_rise_c: Celsius.units(150 + rng.below(200)),
      loss_ratio: Ratio.units(200 + rng.below(800)),
      oil_time_constant_minutes: 60 + rng.below(200),
      winding_time_constant_minutes: 1 + rng.below(20),
    },
  }
}

fn Member.signature(self) -> Signature { Signature { by: @name, at: Clock.now() } }

// Makes a change to one book, unless it fails, and expects the server to have said the same.
fn Mirror.follow(
  edit self,
  at: Int,
  reply: Reply,
  change: fn(edit Book) -> Int fails error.Error | FailedStep,
) {
  var changed = copy @books[at]
  status = change(edit changed) catch e {
    match e {
      error.Error(refusal) => expect reply.status() == refusal.status
      FailedStep(step) =>
        expect reply.status() == 409 and reply.json_at("failed_step") == json.encode(step)
    }

    return
  }

  expect reply.status() == status
  @books[at] = changed
}

fn Mirror.ask(edit self, at: Int, member: Member, replaces: Filed? = none) {
  first = max(new_year - 600 + @rng.below(1_200), this_minute())
  ambient = Celsius.units(@rng.below(500) - 50)
  profile: Profile = List.filled_by(1 + @rng.below(3), _ => Segment {
    minutes: 1 + @rng.below(120),
    extra_percent: u8(@rng.below(80)),
  })

  body = json.object()
    .put("transformer_id", at + 1)
    .put("starts_at", minutes.start_of(first))
    .put("ambient_c", ambient)
    .put("profile", profile)
    .put("replaces", replaces?.id)
  reply = member.client.post("/permits", body.finish())
  @follow(at, reply, book => {
    book.add_request(member.signature(), first, ambient, profile, replaces?.key)
    201
  })

  if reply.status() != 201 { return }
  @filed.push(Filed { id: reply.int_at("id"), book: at, key: maps.last_key(@books[at].permits) })
}

fn Mirror.approve(edit self, permit: Filed, member: Member) {
  @follow(permit.book, member.client.approve(permit.id), book => {
    book.approve(member.signature(), permit.key, is_holder_disabled: false, may_be_requester: false)
    if book.permits[permit.key].status == :approved { 200 } else { 409 }
  })
}

fn Mirror.refuse(edit self, permit: Filed, member: Member) {
  reason = "Reason \"{@rng.below(100)}\" °"
  @follow(permit.book, member.client.refuse(permit.id, reason), book => {
    book.refuse(member.signature(), permit.key, reason)
    200
  })
}

// Has another engineer approve the replacement at once, half of the time.
fn Mirror.replace(edit self, permit: Filed, member: Member) {
  count = @filed.size
  @ask(permit.book, member, permit)
  other = copy @engineers.first_where(engineer => engineer.name != member.name)
    else panic("there are two")
  if @filed.size > count and @rng.below(2) == 0 { @approve(copy @filed[count], other) }
}

fn Mirror.withdraw(edit self, permit: Filed, member: Member) {
  @follow(permit.book, member.client.withdraw(permit.id), book => {
    book.withdraw(member.signature(), true, permit.key, "The job moved.")
    200
  })
}

fn Mirror.hand_over(edit self, permit: Filed, member: Member) {
  to = copy @engineers[@rng.below(2)].name
  @follow(permit.book, member.client.hand_over(permit.id, to), book => {
    book.hand_over(member.signature(), true, permit.key, false, to)
    200
  })
}

fn Mirror.revise(edit self, at: Int) {
  revised = random_transformer(edit @rng, "T{at}-{@rng.below(100)}")
  @follow(at, @manager.put("/transformers/{at + 1}", json.encode(revised)), book => {
    book.revise(Clock.now(), revised)
    204
  })
}

fn Mirror.set_budget(edit self, at: Int) {
  (year, budget) = (2027 + @rng.below(2), Budget { hours: Hours.units(@rng.below(5_000)) })
  @follow(at, @manager.put("/transformers/{at + 1}/budgets/{year}", json.encode(budget)), book => {
    book.set_budget(year, budget)
    204
  })
}

fn Mirror.act(edit self) {
  // Early in a minute, the server and the books can't date a change in different ones.
  if @rng.below(2) == 0 {
    wait(minutes.start_of(this_minute() + 1 + @rng.below(80)) + 1s - Clock.now())
  }

  (at, member) = (@rng.below(2), copy @engineers[@rng.below(2)])
  latest = @filed.last_items(3)
  permit = copy @rng.choice(latest) else return @ask(at, member)
  approved = @filed.filter(filed => @books[filed.book].permits[filed.key].status == :approved)
  standing = copy (@rng.choice(approved) else permit)
  match @rng.below(30) {
    0..=5 => @ask(at, member)
    6..=13 => @approve(permit, member)
    14 => @refuse(permit, member)
    15..=16 => @revise(at)
    17..=18 => @set_budget(at)
    19 => @withdraw(permit, member)
    20..=21 => @withdraw(standing, member)
    22..=24 => @replace(standing, member)
    25..=28 => @hand_over(permit, member)
    else => {
      kill()
      start([])
    }
  }
}

// A session lasts 24 hours, and 16 turns can't take that long.
fn Mirror.renew_sessions(edit self) {
  @manager = signed_in("mia")
  for edit engineer in @engineers { engineer.client = signed_in(engineer.name) }
}

fn Mirror.check_report(self, year: Int) {
  lines = @manager.get("/reports/aging/{year}").body.lines()[1..].map(line => Text(line))
  expect lines.size == @books.size
  for at, book in @books {
    (used, budget) = (simulation.aging_in(book.aging, year).hours(), book.scenario().budget(year))
    expect lines[at] == "{at + 1},{book.transformer.name},{year},{used},{budget},{budget - used}"
    expect used <= budget
  }
}

fn Mirror.check_revisions(self, at: Int) {
  (listed, expected) = (@manager.get("/transformers/{at + 1}/revisions"), @books[at].revisions)
  expect listed.int_at("items.size") == expected.size
  for i, until in expected.keys().sorted() {
    expect json.decode<Figures>(listed.json_at("items.{i}")) == expected[until]
    expect json.decode<Moment>(listed.json_at("items.{i}.until")) == minutes.start_of(until)
  }
}

// The parts of a permit's JSON that don't depend on the clock.
data Shown is json.Json {
  transformer_id: Int,
  status: book.Status,
  starts_at: Moment,
  ends_at: Moment,
  ambient_c: Celsius,
  profile: Profile,
  requested_by: Text,
  decided_by: Text?,
  reason: Text?,
  failed_step: FailedStep?,
  replaces: Int?,
  withdrawn_by: Text?,
  withdrawal_reason: Text?,
  replaced_by: Int?,
  counted_minutes: Size?,
}

fn Mirror.id_of(self, at: Int, key: Int?) -> Int? {
  @filed.first_where(filed => filed.book == at and filed.key == key)?.id
}

fn Mirror.check_permit(self, filed: Filed) {
  stored = @books[filed.book]
  permit = stored.permits[filed.key]
  (request, profile) = (permit.request, permit.request.profile.value)
  expect json.decode<Shown>(@manager.get("/permits/{filed.id}").body) == Shown {
    transformer_id: filed.book + 1,
    status: permit.status,
    starts_at: minutes.start_of(request.start_minute),
    ends_at: minutes.start_of(request.start_minute + profile.sum(segment => Int(segment.minutes))),
    ambient_c: request.ambient_c,
    profile,
    requested_by: permit.handed_to else request.requested_by,
    decided_by: permit.decided_by,
    reason: permit.reason,
    failed_step: permit.failed_step?.value,
    replaces: @id_of(filed.book, request.replaces),
    withdrawn_by: permit.withdrawn_by,
    withdrawal_reason: permit.withdrawal_reason,
    replaced_by: @id_of(filed.book, permit.replaced_by),
    counted_minutes: permit.counted_minutes,
  }

  // A review loads other permits than a change does.
  review = @manager.get("/permits/{filed.id}/review")
  match stored.supposing(filed.key, Clock.now()).scenario().run() {
    :breached(breach) =>
      expect review.json_at("failed_step") == json.encode(FailedStep(breach, stored.scenario()))
    :within_limits(by_year) => {
      expect review.int_at("years.size") == by_year.size
      for at, year in by_year.keys() {
        expect review.json_at("years.{at}.aging_hours") == "{by_year[year].hours()}"
      }
    }
  }
}

test "the server agrees with plain books, through changes of every kind and restarts" {
  set_time_limit(120s)
  seed = each(0..8)
  with_server(() => {
    skip_to(minutes.start_of(new_year - 600))
    var mirror = Mirror {
      rng: random.new(u64(seed)),
      manager: hire("mia", "asset_manager"),
      engineers: ["eva", "ed"].map(name => Member { name, client: hire(name, "engineer") }),
    }

    for at in 0..2 {
      transformer = random_transformer(edit mirror.rng, "T{at}")
      expect mirror.manager.post("/transformers", json.encode(transformer)).int_at("id") == at + 1
      mirror.books.push(Book { transformer })
    }

    for turn in 0..75 {
      if turn % 16 == 15 { mirror.renew_sessions() }
      since = checkpoint()
      mirror.act()
      expect not has_logged_damage(since)
      for year in [2027, 2028] { mirror.check_report(year) }
    }

    for filed in mirror.filed { mirror.check_permit(filed) }
    for at, book in mirror.books {
      expect json.decode<Transformer>(mirror.manager.get("/transformers/{at + 1}").body)
        == book.transformer
      mirror.check_revisions(at)
    }
  })
}

test "a change that waits for the book is dated when it has it" {
  (path, body, field) = each(
    ("/permits", permit_json(1, noon, 10, 10), "requested_at"),
    ("/permits/1/approve", Text(""), "decided_at"),
    ("/permits/1/refuse", Text(`{"reason":"no"}`), "decided_at"),
  )

  with_server(() => {
    desk = open_desk()
    _ = desk.ask(noon, 10, 10)
    free_at = Clock.now() + 20s
    reply = while_locked(desk.transformer_id, 20s, () => desk.engineer.post(path, body))
    expect free_at <= json.decode<Moment>(reply.json_at(field)) <= Clock.now()
  })
}

// No request can read this permit any more, so one that succeeds can't have loaded it.
fn spoil_permit(id: Int) { run_sql("update permit set profile = '[]' where id = {id}") }

// Refused permits pile up for ever, and pending ones with the number of members.
test "no change loads a refused permit or another member's pending one, unless it's about it" {
  with_server(() => {
    desk = open_desk()
    (eva, ed, mia) = (desk.engineer, hire("ed", "engineer"), desk.manager)
    body = permit_json(1, noon, 10, 10)
    refused = ed.post("/permits", body).int_at("id")
    pending = desk.operator.post("/permits", body).int_at("id")
    expect eva.refuse(refused, "no").status() == 200

    // A review lists the pending permits that overlap, so it has to load those.
    spoil_permit(refused)
    expect eva.get("/permits/{pending}/review").status() == 200

    spoil_permit(pending)
    for (decision, sent) in [("approve", ""), ("refuse", `{"reason":"no"}`)] {
      id = ed.post("/permits", body).int_at("id")
      expect eva.post("/permits/{id}/{decision}", sent).status() == 200
    }

    expect ed.hand_over(ed.post("/permits", body).int_at("id"), "eva").status() == 200
    expect mia.put("/transformers/1", transformer_json("T2")).status() == 204
    expect desk.set_budget(2027, "50").status() == 204
    for id in [refused, pending] { expect desk.approve(id).status() == 500 }
  })
}

test "no change or review loads another permit that was withdrawn with no minutes" {
  with_server(() => {
    desk = open_desk()
    ids = List.filled_by(3, _ => desk.ask(noon, 10, 10))
    expect desk.approve(ids[0]).status() == 200
    for id in ids[..2] {
      expect desk.operator.withdraw(id).status() == 200
      spoil_permit(id)
    }

    expect desk.review(ids[2]).status() == 200 and desk.approve(ids[2]).status() == 200
    expect desk.operator.withdraw(ids[2]).status() == 200
  })
}

test "no change is saved to a book whose yearly totals don't match its permits" {
  with_server(() => {
    desk = open_desk()
    expect desk.approve(desk.ask(noon, 100, 80)).status() == 200
    run_sql("update yearly_aging set ms = ms - 1")

    expect desk.operator.post("/permits", permit_json(1, "2027-03-02T12:00:00Z", 1, 1)).status()
      == 500
    expect test_db.rows("select id from permit").size == 1
  })
}

test "a day's changes log no damage, but an approval does once a total is altered by hand" {
  with_server(() => {
    desk = desk_in_june()
    (olu, since) = (desk.operator, checkpoint())
    expect desk.approve(desk.ask_for_noon_on("2040-07-01")).status() == 200
    moved = olu.post("/permits", replacing(1, repair_json("2040-07-01T13:00:00"))).int_at("id")
    expect desk.approve(moved).status() == 200 and olu.withdraw(moved).status() == 200
    expect desk.approve(desk.ask_for_noon_on("2040-07-01")).status() == 200
    other = desk.ask_for_noon_on("2040-07-02")
    expect olu.hand_over(other, "eva").status() == 200
    expect desk.engineer.refuse(other, "no").status() == 200
    expect desk.revise(limit: "139").status() == 204
    expect desk.set_budget(2040, "50").status() == 204
    later = desk.ask_for_noon_on("2040-08-01")
    expect not has_logged_damage(since)

    run_sql("update yearly_aging set ms = ms - 1")

    expect desk.approve(later).status() == 200 and has_logged_damage(since)
  })
}

type Damage = nothing | total_altered | totals_deleted | load_altered | budget_lowered

fn Damage.apply(self) {
  statement: sql.Statement = match self {
    :nothing => return
    :total_altered => "update yearly_aging set ms = ms - 1"
    :totals_deleted => "delete from yearly_aging"
    :load_altered => "update permit set ambient_c = 29 where id = 1"
    :budget_lowered => "update yearly_budget set hours = 1"
  }

  run_sql(statement)
}

test "each kind of change logs damage exactly when the stored book has some" {
  set_time_limit(120s)
  damage = each(Damage.all)
  (method, path, body) = each(
    ("POST", "/permits", permit_json(1, "2040-09-01T12:00:00Z", 10, 10)),
    ("POST", "/permits/2/approve", Text("")),
    ("POST", "/permits/3/approve", Text("")),
    ("POST", "/permits/2/refuse", Text(`{"reason":"no"}`)),
    ("POST", "/permits/1/withdraw", Text(`{"reason":"no"}`)),
    ("POST", "/permits/2/withdraw", Text(`{"reason":"no"}`)),
    ("POST", "/permits/2/hand-over", Text(`{"to":"eva"}`)),
    ("PUT", "/transformers/1", transformer_json("T1", normal_load: 60)),
    ("PUT", "/transformers/1/budgets/2040", Text(`{"hours":60}`)),
  )

  with_server(() => {
    desk = desk_with_permit()
    expect desk.set_budget(2040, "50").status() == 204
    expect desk.ask_for_noon_on("2041-07-01") == 2
    moved = replacing(1, repair_json("2040-07-01T13:00:00"))
    expect desk.operator.post("/permits", moved).int_at("id") == 3

    damage.apply()
    (member, since) = (if method == "PUT" { desk.manager } else { desk.engineer }, checkpoint())
    status = member.call(method, path, body).status()
    if damage == :nothing { expect status < 300 }

    // That revision doesn't fit, so it never comes to the save, where a book is checked.
    is_turned_down = damage == :budget_lowered and path == "/transformers/1"
    expect (status == 409) == is_turned_down
    expect has_logged_damage(since) == (damage != :nothing and not is_turned_down)
  })
}
