import keys { FakeKeys }
import random
import tasks
import server/scenarios { anonymous, as_user, day, kill, start, wait }
import server/two_worlds
import ./scenes {
  DeskClient, accept_invitation, code_of, hire, member_id, root_sets_access, send_invitation,
  signed_in, skip_to, try_login, with_server,
}

// The test database accepts any client, so its password is empty.
with scenarios, Keys, KeyChecks = FakeKeys.with_keys([("DATABASE_URL", "".bytes)])

test "the first admin signs in, but only with the right password" {
  with_server(() => {
    login = try_login("root", "root's password")
    expect login.status() == 200 and login.text_at("id") == member_id("root")
    expect try_login("root", "a wrong password").status() == 401
    expect try_login("nobody", "root's password").status() == 401
  })
}

test "an invitation works once, and gives its role" {
  with_server(() => {
    code = send_invitation(signed_in("root"), "ann", "engineer").text_at("code")
    expect accept_invitation("a made-up code", "ann's password").status() == 403
    expect accept_invitation(code, "ann's password").status() == 204
    expect accept_invitation(code, "a thief's password").status() == 403
    expect try_login("ann", "ann's password").text_at("role") == "engineer"

    // Inviting her again doesn't open her account.
    expect send_invitation(signed_in("root"), "ann", "operator").status() == 409
  })
}

test "an account's id says when it was first invited" {
  with_server(() => {
    wait(each(1s, 5h))
    (root, before) = (signed_in("root"), Clock.now())
    id = send_invitation(root, "ann", "engineer").text_at("id")
    expect id == member_id("ann")
    expect made_at(id) is some(made) and before <= made <= Clock.now()
  })
}

test "an invitation that has expired can be sent again" {
  with_server(() => {
    expired = send_invitation(signed_in("root"), "ann", "engineer").text_at("code")
    kill()
    wait(day * 8)
    start([])
    expect accept_invitation(expired, "ann's password").status() == 403
    _ = hire("ann", "engineer")
  })
}

test "only an admin manages accounts" {
  with_server(() => {
    member = hire("ann", each("operator", "engineer", "asset_manager"))
    expect send_invitation(member, "bo", "engineer").status() == 403
    expect member.get("/members").status() == 403
    expect member.set_access("ann", "admin", disabled: false).status() == 403
  })
}

test "an admin changes a member's role, and shuts them out" {
  with_server(() => {
    (ann, root) = (hire("ann", "operator"), signed_in("root"))
    first_page = root.get("/members?limit=1")
    id = root.get("/members?after={first_page.text_at("next")}").text_at("items.0.id")
    expect id == member_id("ann")
    expect root.set_access("ann", "operator", disabled: true).status() == 204
    expect ann.post("/logout", "").status() == 401
    expect try_login("ann", "ann's password").status() == 403

    expect root.set_access("ann", "engineer", disabled: false).status() == 204
    expect try_login("ann", "ann's password").text_at("role") == "engineer"
  })
}

test "a new password or a logout ends a session" {
  with_server(() => {
    ann = hire("ann", "operator")
    changed =
      ann.post("/password", `{"old_password":"ann's password","new_password":"a longer secret"}`)
    expect ann.post("/logout", "").status() == 401
    expect try_login("ann", "ann's password").status() == 401

    again = as_user("ann").with_login(changed)
    expect again.post("/logout", "").status() == 204
    expect again.post("/logout", "").status() == 401
  })
}

test "an admin disables the first one, who stays out after a restart" {
  with_server(() => {
    root = signed_in("root")
    codes = List.filled_by(2, _ => send_invitation(root, "ada", "admin").text_at("code"))
    expect accept_invitation(codes[0], "ada's password").status() == 403
    expect accept_invitation(codes[1], "ada's password").status() == 204

    ada = signed_in("ada")
    expect ada.set_access("root", "admin", disabled: true).status() == 204
    expect root.get("/members").status() == 401
    expect try_login("root", "root's password").status() == 403
    kill()
    start([])
    expect try_login("root", "root's password").status() == 403

    expect ada.set_access("root", "admin", disabled: false).status() == 204
    expect signed_in("root").get("/members").status() == 200
  })
}

test "an admin demotes another, and a restart doesn't undo it" {
  (name, other) = each(("root", "ada"), ("ada", "root"))
  with_server(() => {
    _ = hire("ada", "admin")
    demoted = signed_in(other)
    expect signed_in(name).set_access(other, "operator", disabled: false).status() == 204
    expect demoted.get("/members").status() == 401
    kill()
    start([])
    expect signed_in(other).get("/members").status() == 403
  })
}

test "an admin can't change their own account" {
  (role, disabled) = (each(Role.operator, Role.admin), each(false, true))
  with_server(() => {
    (ada, id) = (hire("ada", "admin"), member_id("ada"))
    refused = ada.set_access("ada", role.name, disabled)
    expect refused.status() == 403 and refused.body == `{"error":"outranked","code":"outranked"}`
    for spelling in [id.upper_ascii(), "{id}%20"] {
      expect ada.put("/members/{spelling}", json.encode(Access { role, disabled })).status() == 404
    }

    expect ada.get("/members").status() == 200
  })
}

test "an admin who has joined can't be invited again, even by themselves" {
  with_server(() => {
    ada = hire("ada", "admin")
    name = each("root", "ada", "ADA")
    expect send_invitation(ada, name, each("operator", "admin")).status() == 409
    expect ada.get("/members").status() == 200 and signed_in("root").get("/members").status() == 200
  })
}

test "disabling an account ends its invitation for good" {
  role = each("engineer", "admin")
  with_server(() => {
    root = signed_in("root")
    invited = send_invitation(root, "ann", role)
    for disabled in [true, false] {
      expect root.set_access("ann", role, disabled).status() == 204
      expect accept_invitation(invited.text_at("code"), "ann's password").status() == 403
    }
  })
}

test "an invitation outlives the admin who sent it" {
  with_server(() => {
    code = send_invitation(hire("ada", "admin"), "abe", "admin").text_at("code")
    root_sets_access("ada", "admin", disabled: true)
    expect accept_invitation(code, "abe's password").status() == 204
    expect try_login("abe", "abe's password").text_at("role") == "admin"
  })
}

fn pass_time(time: Duration) { skip_to(Clock.now() + time) }

test "an invitation outlasts a change of role, for the rest of its 7 days" {
  (role, days_after, status) =
    each(("engineer", 0, 204), ("operator", 0, 204), ("engineer", 2, 403))
  with_server(() => {
    invited = send_invitation(signed_in("root"), "ned", "operator")
    pass_time(day * 6)
    root_sets_access("ned", role)
    pass_time(day * days_after)
    joined = accept_invitation(invited.text_at("code"), "ned's password")
    expect joined.status() == status
    if status == 204 {
      expect try_login("ned", "ned's password").text_at("role") == role
    } else {
      expect joined.text_at("code") == "bad_code"
    }
  })
}

// What the rules say of an invited member. `code` is their latest.
type Invitee { code: Text, role: Role, works_until: Moment, is_disabled: Bool = false }

fn invite_ned(role: Role) -> Invitee {
  reply = send_invitation(signed_in("root"), "ned", role.name)
  expect reply.text_at("id") == member_id("ned")
  Invitee { code: reply.text_at("code"), role, works_until: Clock.now() + day * 7 }
}

fn Invitee.set_access(edit self, role: Role, is_disabled: Bool) {
  root_sets_access("ned", role.name, is_disabled)
  @role = role
  @is_disabled = is_disabled
  if is_disabled { @works_until = Clock.now() }
}

// A password that's too short is only looked at if the code is good, and doesn't use it up.
fn works(code: Str) -> Bool {
  answer = code_of(accept_invitation(code, "short"))
  expect answer is "400 bad_password" | "403 bad_code"
  answer == "400 bad_password"
}

test "an invitation works until it's used, is sent again, is 7 days old or its account is disabled" {
  seed = each(0..8)
  with_server(() => {
    var rng = random.new(u64(seed)), ned = invite_ned(:operator)
    for turn in 0..20 {
      role = Role.all[rng.below(Role.all.size)]
      match rng.below(10) {
        0..=3 => ned.set_access(role, false)
        4 => ned.set_access(role, true)
        5..=6 => if ned.is_disabled {
          expect send_invitation(signed_in("root"), "ned", role.name).status() == 409
        } else {
          earlier = copy ned.code
          ned = invite_ned(role)
          expect not works(earlier)
        }
        7 => pass_time(day * (1 + rng.below(5)) + 1h)
        8 => expect try_login("ned", "ned's password").status() == 401
        else => {
          _ = hire("other {turn}", "admin")
          root_sets_access("other {turn}", role.name, disabled: true)
        }
      }

      expect works(ned.code) == (Clock.now() < ned.works_until)
    }

    if Clock.now() < ned.works_until {
      expect accept_invitation(ned.code, "ned's password").status() == 204
      expect try_login("ned", "ned's password").text_at("role") == ned.role.name
      expect not works(ned.code)
    }
  })
}

test "someone who joins as their role is set gets in with that role, and can be signed out" {
  with_server(() => {
    root = signed_in("root")
    code = send_invitation(root, "ned", "operator").text_at("code")
    (set, joined) = simulate(
      only: [],
      () => tasks.all(
        () => root.set_access("ned", "engineer", disabled: false),
        () => accept_invitation(code, "ned's password"),
      ),
    )

    expect set.status() == 204
    if joined.status() != 204 {
      expect accept_invitation(code, "ned's password").status() == 204
    }

    login = try_login("ned", "ned's password")
    ned = as_user("ned").with_login(login)
    expect login.text_at("role") == "engineer" and ned.get("/permits").status() == 200
    expect root.set_access("ned", "engineer", disabled: false).status() == 204
    expect ned.get("/permits").status() == 401
  })
}

// Each way to remove an admin, as a role and whether they're disabled.
const removals: [(Str, Bool)] = [("admin", true), ("operator", false)]

test "of two admins who remove each other at once, just one succeeds" {
  set_time_limit(120s)
  chosen = [each(removals), each(removals)]
  with_server(() => {
    (admins, names) = ([hire("ada", "admin"), signed_in("root")], ["ada", "root"])
    statuses = simulate(only: [], () => tasks.map_index(2, i => {
      (role, disabled) = chosen[i]
      admins[i].set_access(names[1 - i], role, disabled).status()
    }))

    expect statuses.sorted() == [204, 401]
    for i, admin in admins {
      expect admin.get("/members").status() == if statuses[i] == 204 { 200 } else { 401 }
    }
  })
}

test "an admin finishes a change that they had begun, unless they're removed meanwhile" {
  (is_removed, is_inviting) = (each(false, true), each(false, true))
  (role, disabled) = each(removals)

  // After 3 s, it's the server's second look at the caller that stops it, and not the transaction.
  (delay, refusal) = each((2s, 401), (20s, 503))
  with_server(() => {
    (ada, root) = (hire("ada", "admin").with_slow_body(delay), signed_in("root"))
    (_, reply) = tasks.all(
      () => {
        wait(1s)
        if is_removed {
          expect root.set_access("ada", role, disabled).status() == 204
        }
      },
      () => {
        if is_inviting { return send_invitation(ada, "bo", "admin") }
        ada.set_access("root", role, disabled)
      },
    )

    if is_removed {
      expect reply.status() == refusal and root.get("/members").int_at("items.size") == 2
    } else {
      expect reply.status() == if is_inviting { 201 } else { 204 }
    }
  })
}

test "a session lasts 24 hours, even if it's in use" {
  with_server(() => {
    ann = hire("ann", "operator")
    wait(day - 1m)
    expect ann.get("/permits").status() == 200
    wait(2m)
    expect ann.get("/permits").status() == 401
  })
}

test "an invitation that's sent again ends the first one" {
  with_server(() => {
    first = send_invitation(signed_in("root"), "ann", each("engineer", "admin")).text_at("code")
    second = send_invitation(signed_in("root"), "ann", "operator").text_at("code")
    expect accept_invitation(first, "ann's password").status() == 403
    expect accept_invitation(second, "ann's password").status() == 204
    expect try_login("ann", "ann's password").text_at("role") == "operator"
  })
}

// Whoever learned an engineer's password could decide in their name. Only signing in may tell.
test "no reply to anyone else depends on a member's password" {
  set_time_limit(5m)
  two_worlds.run(
    with_server,
    worlds => {
      (root, eva) = (signed_in("root"), hire("eva", "engineer"))
      _ = worlds.secretly_either(
        owner: eva,
        outsiders: [root, anonymous()],
        () => eva.post("/password", password_change("a first secret")),
        () => eva.post("/password", password_change("quite another secret")),
      )
      _ = eva.post("/login", `{"name":"eva","password":"a first secret"}`)
    },
    except: ["POST /login"],
  )
}

fn password_change(chosen: Str) -> Text {
  json.object().put("old_password", "eva's password").put("new_password", chosen).finish()
}
