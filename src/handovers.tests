// Handing permits over, on README.md's transformer. Permit 1 is its first, which olu asked for.
import keys { FakeKeys }
import random
import tasks
import server/scenarios { TestClient, kill, start, wait }
import server/test_db
import ./scenes {
  Desk, DeskClient, accept_invitation, code_of, desk_in_june, hire, member_id, old_permit,
  open_desk, repair_json, replacing, root_sets_access, run_sql, send_invitation, signed_in,
  while_locked, with_old_database, with_server,
}

with scenarios, Keys, KeyChecks = FakeKeys.with_keys([("DATABASE_URL", "".bytes)])

// The desk on 30 June 2040, with permit 1 pending, and a second operator, oda, and engineer, eli.
fn change_of_shift() -> (Desk, TestClient, TestClient) {
  desk = desk_in_june()
  (oda, eli) = (hire("oda", "operator"), hire("eli", "engineer"))
  expect desk.ask_for_noon_on("2040-07-01") == 1
  (desk, oda, eli)
}

fn ask(member: TestClient) -> Int {
  member.post("/permits", repair_json("2040-07-01T12:00:00")).int_at("id")
}

fn Desk.holder_of(self, id: Int) -> Text { @manager.get("/permits/{id}").text_at("requested_by") }

// The member then has this many more pending.
fn pile_up(member: TestClient, count: Int) {
  id = ask(member)
  run_sql("""
    insert into permit (transformer_id, requested_by, requested_at, start_minute, ambient_c, profile, status)
    select transformer_id, requested_by, requested_at, start_minute, ambient_c, profile, status
    from permit, generate_series(2, {count}::int) where id = {id}
    """)
}

test "a permit that's handed over is the new member's, and otherwise as it was" {
  with_server(() => {
    (desk, oda, _) = change_of_shift()
    before = oda.get("/permits/1").body
    reply = desk.operator.hand_over(1, "oda")
    expect reply.status() == 200 and reply.text_at("requested_by") == "oda"
    expect reply.body == before.replace(`"olu"`, `"oda"`)
    for _ in 0..2 {
      expect oda.get("/permits/1").body == reply.body
      expect oda.get("/permits").json_at("items") == "[{reply.body}]"
      kill()
      start([])
    }

    expect code_of(desk.operator.withdraw(1)) == "403 not_yours"
    expect code_of(desk.operator.hand_over(1, "olu")) == "403 not_yours"
    withdrawn = oda.withdraw(1)
    expect withdrawn.status() == 200 and withdrawn.text_at("requested_by") == "oda"
  })
}

test "an engineer hands over anyone's permit, and can then approve it" {
  with_server(() => {
    (desk, oda, _) = change_of_shift()
    expect desk.engineer.hand_over(1, "oda").status() == 200
    approved = desk.approve(1)
    expect approved.text_at("requested_by") == "oda" and approved.text_at("decided_by") == "eva"
    expect desk.download(2040) == "5.020 of 100.000"
    expect code_of(oda.hand_over(1, "olu")) == "409 already_decided"
    expect oda.withdraw(1).status() == 200 and desk.download(2040) == "0.000 of 100.000"
  })
}

test "a handover that's refused, or is to the member who has the permit, changes nothing" {
  with_server(() => {
    (desk, oda, _) = change_of_shift()
    (olu, before) = (desk.operator, test_db.rows("select * from permit"))
    expect code_of(oda.hand_over(1, "eli")) == "403 not_yours"
    for other in [desk.manager, signed_in("root")] {
      expect code_of(other.hand_over(1, "eli")) == "403 wrong_role"
    }

    expect olu.hand_over(99, "oda").status() == 404
    expect olu.post("/permits/1/hand-over", `{}`).status() == 400
    root_sets_access("oda", "operator", disabled: true)
    for name in ["mia", "root", "nobody", "oda", "", "eli ", "e\u{0}li", "%", member_id("eli")] {
      expect code_of(olu.hand_over(1, name)) == "409 not_eligible"
    }

    expect olu.hand_over(1, "olu").body == olu.get("/permits/1").body
    expect test_db.rows("select * from permit") == before
  })
}

test "a permit counts among the new member's pending ones, in place of the other's" {
  with_server(() => {
    (desk, oda, _) = change_of_shift()
    (olu, body) = (desk.operator, repair_json("2040-07-01T12:00:00"))
    pile_up(oda, 100)
    pile_up(olu, 99)
    for sender in [olu, desk.engineer] {
      expect code_of(sender.hand_over(1, "oda")) == "409 too_many_pending"
    }

    expect desk.holder_of(1) == "olu" and olu.hand_over(1, "olu").status() == 200
    expect desk.engineer.refuse(2, "no").status() == 200
    expect olu.hand_over(1, "oda").status() == 200 and oda.hand_over(1, "oda").status() == 200
    expect code_of(oda.post("/permits", body)) == "409 too_many_pending"
    expect olu.post("/permits", body).status() == 201
    expect code_of(oda.hand_over(1, "olu")) == "409 too_many_pending"
  })
}

test "a replacement that's handed on still replaces its permit" {
  with_server(() => {
    (desk, _, eli) = change_of_shift()
    expect desk.approve(1).status() == 200
    id = desk.operator.post("/permits", replacing(1, repair_json("2040-07-01T13:00:00")))
      .int_at("id")
    expect desk.operator.hand_over(id, "eli").status() == 200
    expect eli.hand_over(id, "oda").status() == 200
    (new, replaced) = (desk.approve(id), eli.get("/permits/1"))
    expect new.text_at("requested_by") == "oda" and new.int_at("replaces") == 1
    expect replaced.text_at("status") == "withdrawn" and replaced.int_at("replaced_by") == id
    expect replaced.text_at("requested_by") == "olu" and desk.download(2040) == "5.020 of 100.000"
  })
}

test "a pending permit can be handed over even when it can't be approved any more" {
  with_server(() => {
    var desk = change_of_shift().0
    expect desk.approve(1).status() == 200
    id = desk.operator.post("/permits", replacing(1, repair_json("2040-07-01T13:00:00")))
      .int_at("id")
    expect desk.operator.withdraw(1).status() == 200
    handed = desk.operator.hand_over(id, "oda")
    expect handed.status() == 200 and handed.int_at("replaces") == 1
    expect code_of(desk.approve(id)) == "409 not_replaceable"
    expect desk.status_of(id) == "pending" and desk.holder_of(id) == "oda"

    ended = ask(desk.operator)
    desk.go_to("2040-07-02T09:00:00")
    expect desk.operator.hand_over(ended, "oda").status() == 200
    expect code_of(desk.approve(ended)) == "409 expired"
  })
}

test "a disabled member's permit can't be handed over" {
  with_server(() => {
    (desk, _, _) = change_of_shift()
    root_sets_access("olu", "operator", disabled: true)
    for name in ["oda", "mia", "olu"] {
      expect code_of(desk.engineer.hand_over(1, name)) == "409 requester_disabled"
    }

    root_sets_access("olu", "operator")
    expect desk.engineer.hand_over(1, "oda").status() == 200

    // From then on, it's oda's account that matters.
    root_sets_access("oda", "operator", disabled: true)
    expect code_of(desk.engineer.hand_over(1, "olu")) == "409 requester_disabled"
    expect code_of(desk.approve(1)) == "409 requester_disabled"
  })
}

test "a handover is judged by its caller, its status, its holder, the new member's role and then their room" {
  with_server(() => {
    (desk, oda, eli) = change_of_shift()
    (withdrawn, pending) = (ask(desk.operator), ask(eli))
    expect desk.engineer.refuse(1, "no").status() == 200
    expect desk.operator.withdraw(withdrawn).status() == 200
    root_sets_access("olu", "operator", disabled: true)
    for id in [1, withdrawn] {
      expect code_of(oda.hand_over(id, "mia")) == "403 not_yours"
      expect code_of(eli.hand_over(id, "mia")) == "409 already_decided"
    }

    pile_up(oda, 100)
    root_sets_access("oda", "asset_manager")
    for id in [pending, pending + 1] {
      expect code_of(eli.hand_over(id, "oda")) == "409 not_eligible"
    }
  })
}

test "a permit can be handed to someone who has only been invited" {
  with_server(() => {
    (desk, _, _) = change_of_shift()
    _ = send_invitation(signed_in("root"), "ann", "operator")
    expect desk.operator.hand_over(1, "ann").text_at("requested_by") == "ann"
    code = send_invitation(signed_in("root"), "ann", "operator").text_at("code")
    expect accept_invitation(code, "ann's password").status() == 204
    expect signed_in("ann").withdraw(1).status() == 200
  })
}

test "a name is found whatever its case" {
  with_server(() => {
    (desk, _, _) = change_of_shift()
    for name in ["Éva", "ΟΔΟΣ", "sam", "ſam"] {
      expect send_invitation(signed_in("root"), name, "operator").status() == 201
    }

    for (typed, name) in [
      ("ODA", "oda"),
      ("e\u{301}va", "Éva"),
      ("οδος", "ΟΔΟΣ"),
      ("ſam", "ſam"),
      ("Sam", "sam"),
    ] {
      expect desk.engineer.hand_over(1, typed).text_at("requested_by") == name
    }
  })
}

test "a permit can be handed to a member whose name begins like one of the library's ids" {
  with_server(() => {
    (desk, _, _) = change_of_shift()
    for name in ["ext:4412", "Key: Ann", "visitor:jo", "tenant:x"] {
      _ = hire(name, "operator")
      expect desk.engineer.hand_over(1, name).text_at("requested_by") == name
    }

    expect code_of(desk.engineer.hand_over(1, "ext:9999")) == "409 not_eligible"
    expect desk.engineer.hand_over(1, "EXT:4412").text_at("requested_by") == "ext:4412"
    expect signed_in("ext:4412").withdraw(1).status() == 200
  })
}

// Some words, and some characters from each of several blocks, including the control characters.
fn random_name(edit rng: random.Rng) -> Text {
  words = "ext:,KEY:,tenant:,Visitor:,m0,ann,@desk.example, ,',%,\u{0}".split(',').list()
  blocks = [0, 0x80, 0x300, 0x380, 0x600, 0x2000, 0x4E00, 0x1F600]
  var name = ""
  for _ in 0..1 + rng.below(4) {
    if rng.below(2) == 0 {
      name.add(words[rng.below(words.size)])
    } else {
      number = blocks[rng.below(blocks.size)] + rng.below(0x80)
      name.push_char(Char.of(u32(number)) else panic("those blocks have no surrogates"))
    }
  }

  name
}

test "a permit can be handed to any name that an operator can be invited by, and to no other" {
  seed = each(0..4)
  with_server(() => {
    (desk, _, _) = change_of_shift()
    var rng = random.new(u64(seed)), root = signed_in("root")
    for _ in 0..40 {
      name = random_name(edit rng)
      (invited, handed) =
        (send_invitation(root, name, "operator"), desk.engineer.hand_over(1, name))
      if invited.status() == 201 {
        expect handed.text_at("requested_by") == invited.text_at("name")
      } else {
        expect invited.status() == 400 and code_of(handed) == "409 not_eligible"
      }
    }
  })
}

test "an engineer can't approve what they asked for by having it handed over" {
  with_server(() => {
    (desk, oda, eli) = change_of_shift()
    id = ask(desk.engineer)
    for (sender, to) in [(desk.engineer, "oda"), (oda, "eva"), (eli, "olu")] {
      expect sender.hand_over(id, to).status() == 200
      expect code_of(desk.approve(id)) == "403 own_permit"
    }

    expect eli.approve(id).text_at("status") == "approved"
  })
}

test "an engineer who's handed a permit can't approve it until they've handed it on" {
  with_server(() => {
    (desk, _, _) = change_of_shift()
    expect desk.operator.hand_over(1, "eva").status() == 200
    expect code_of(desk.approve(1)) == "403 own_permit"
    expect desk.engineer.hand_over(1, "oda").status() == 200 and desk.approve(1).status() == 200
  })
}

test "someone who's back under a new name can't approve what they asked for and handed over" {
  (name, role) = each(("olu", "operator"), ("eva", "engineer"))
  with_server(() => {
    (desk, _, eli) = change_of_shift()
    (member, id) = (signed_in(name), ask(signed_in(name)))
    expect member.hand_over(id, "oda").status() == 200
    root_sets_access(name, role, disabled: true)
    expect code_of(hire("{name}2", "engineer").approve(id)) == "409 requester_disabled"
    expect desk.manager.get("/permits/{id}").text_at("status") == "pending"

    // Eli was there before the request, so can't be the same person.
    expect eli.approve(id).text_at("status") == "approved"
  })
}

test "a new engineer is told that an older one can approve a disabled requester's permit" {
  with_server(() => {
    (desk, _, eli) = change_of_shift()
    id = ask(desk.engineer)
    expect desk.engineer.hand_over(id, "olu").status() == 200
    root_sets_access("eva", "engineer", disabled: true)
    reply = hire("eve", "engineer").approve(id)
    expect code_of(reply) == "409 requester_disabled"
    expect reply.contains("an engineer whose account is older than the request can approve it")
    expect not reply.text_at("error").contains("again")
    expect eli.approve(id).status() == 200
  })
}

test "whoever is disabled, a reply says to ask again only if no engineer can approve the permit" {
  (holder, disabled) = (each("olu", "oda"), each("olu", "oda", "olu oda"))
  with_server(() => {
    (desk, _, eli) = change_of_shift()
    expect desk.operator.hand_over(1, holder).status() == 200
    for name in disabled.words() { root_sets_access(name, "operator", disabled: true) }

    eve = hire("eve", "engineer")
    replies = [eve.hand_over(1, holder), eve.approve(1)]
    is_older_let_in = eli.approve(1).status() == 200
    for reply in replies.filter(reply => reply.status() != 200) {
      expect code_of(reply) == "409 requester_disabled"
      expect reply.contains("asked for again") == not is_older_let_in
      expect reply.contains("older than the request") == is_older_let_in
    }
  })
}

test "a new engineer can approve a handed-over permit while its first requester is enabled" {
  with_server(() => {
    (desk, _, _) = change_of_shift()
    expect desk.operator.hand_over(1, "oda").status() == 200
    expect hire("ed", "engineer").approve(1).text_at("status") == "approved"
  })
}

test "of two changes at once that would each give a member their 100th permit, one succeeds" {
  is_asking = each(false, true)
  with_server(() => {
    (desk, oda, _) = change_of_shift()
    second = ask(desk.operator)
    pile_up(oda, 99)
    (first, other) = simulate(
      only: [],
      () => tasks.all(
        () => desk.operator.hand_over(1, "oda"),
        () => {
          if is_asking {
            return oda.post("/permits", repair_json("2040-07-01T12:00:00"))
          }

          desk.operator.hand_over(second, "oda")
        },
      ),
    )

    (won, lost) = if first.status() == 200 { (first, other) } else { (other, first) }
    expect won.text_at("requested_by") == "oda" and code_of(lost) == "409 too_many_pending"
    expect desk.holder_of(1) == if first.status() == 200 { "oda" } else { "olu" }
  })
}

test "a permit that's handed over as it's approved is handed over first, or not at all" {
  with_server(() => {
    (desk, _, _) = change_of_shift()
    (handover, approval) = simulate(
      only: [],
      () => tasks.all(() => desk.operator.hand_over(1, "oda"), () => desk.approve(1)),
    )

    expect approval.status() == 200 and desk.download(2040) == "5.020 of 100.000"
    if handover.status() != 200 { expect code_of(handover) == "409 already_decided" }
    expect desk.holder_of(1) == if handover.status() == 200 { "oda" } else { "olu" }
  })
}

test "an operator who hands one permit to two members at once gives it to just one" {
  with_server(() => {
    (desk, _, _) = change_of_shift()
    names = ["oda", "eli"]
    statuses = simulate(
      only: [],
      () => tasks.map_index(2, i => desk.operator.hand_over(1, names[i]).status()),
    )
    expect statuses.sorted() == [200, 403]
    expect desk.holder_of(1) == names[if statuses[0] == 200 { 0 } else { 1 }]
  })
}

test "a handover that waits for the book goes by the accounts as they are when it has it" {
  (name, refusal) = each(("olu", "409 requester_disabled"), ("oda", "409 not_eligible"))
  with_server(() => {
    (desk, _, _) = change_of_shift()
    (reply, _) = tasks.all(
      () => while_locked(1, 20s, () => desk.engineer.hand_over(1, "oda")),
      () => {
        wait(5s)
        root_sets_access(name, "operator", disabled: true)
      },
    )

    expect code_of(reply) == refusal and desk.holder_of(1) == "olu"
  })
}

test "whatever fails, a handover that's sent again with its key gets its answer" {
  set_time_limit(5m)
  with_server(() => {
    desk = open_desk()
    (id, olu) =
      (desk.ask_for_noon_on("2040-07-01"), desk.operator.with_header("idempotency-key", "k"))
    _ = simulate(() => olu.hand_over(id, "eva"))
    expect olu.hand_over(id, "eva").text_at("requested_by") == "eva" and desk.holder_of(id) == "eva"
  })
}

// These rows are as the build before handovers wrote them.
test "a permit that was already stored is its requester's, and can be handed over" {
  with_old_database(14, [old_permit(1, "pending")], () => {
    eva = hire("eva", "engineer")
    before = eva.get("/permits/1")
    expect before.text_at("requested_by") == "ann"
    expect eva.hand_over(1, "eva").body == before.body.replace(`"ann"`, `"eva"`)
  })
}
