import keys { FakeKeys }
import server/scenarios { anonymous, as_user, day, kill, start, wait }
import server/two_worlds
import ./scenes {
  hire, member_id, send_invitation, accept_invitation, try_login, signed_in, with_server,
}

// The test database accepts any client, so its password is empty.
with scenarios, Keys, KeyChecks = FakeKeys.with_keys([("DATABASE_URL", "".bytes)])

test "the first admin signs in, but only with the right password" {
  with_server(() => {
    expect try_login("root", "root's password").status() == 200
    expect try_login("root", "a wrong password").status() == 401
    expect try_login("nobody", "root's password").status() == 401
  })
}

test "an invitation works once, and gives its role" {
  with_server(() => {
    code = send_invitation(signed_in("root"), "ann", "engineer").text_at("code")
    expect accept_invitation("a made-up code", "ann's password").status() == 403
    expect accept_invitation(code, "ann's password").status() == 204
    expect accept_invitation(code, "a thief's password").status() == 403
    expect try_login("ann", "ann's password").text_at("role") == "engineer"

    // Inviting her again doesn't open her account.
    expect send_invitation(signed_in("root"), "ann", "operator").status() == 409
  })
}

test "an invitation that has expired can be sent again" {
  with_server(() => {
    expired = send_invitation(signed_in("root"), "ann", "engineer").text_at("code")
    kill()
    wait(day * 8)
    start([])
    expect accept_invitation(expired, "ann's password").status() == 403
    _ = hire("ann", "engineer")
  })
}

test "only an admin manages accounts" {
  with_server(() => {
    member = hire("ann", each("operator", "engineer", "asset_manager"))
    id = try_login("ann", "ann's password").text_at("id")
    expect send_invitation(member, "bo", "engineer").status() == 403
    expect member.get("/members").status() == 403
    expect member.put("/members/{id}", `{"role":"admin","disabled":false}`).status() == 403
  })
}

test "an admin changes a member's role, and shuts them out" {
  with_server(() => {
    (ann, root) = (hire("ann", "operator"), signed_in("root"))
    first_page = root.get("/members?limit=1")
    id = root.get("/members?after={first_page.text_at("next")}").text_at("items.0.id")
    expect root.put("/members/{id}", `{"role":"operator","disabled":true}`).status() == 204
    expect ann.post("/logout", "").status() == 401
    expect try_login("ann", "ann's password").status() == 403

    expect root.put("/members/{id}", `{"role":"engineer","disabled":false}`).status() == 204
    expect try_login("ann", "ann's password").text_at("role") == "engineer"
  })
}

test "a new password or a logout ends a session" {
  with_server(() => {
    ann = hire("ann", "operator")
    changed =
      ann.post("/password", `{"old_password":"ann's password","new_password":"a longer secret"}`)
    expect ann.post("/logout", "").status() == 401
    expect try_login("ann", "ann's password").status() == 401

    again = as_user("ann").with_login(changed)
    expect again.post("/logout", "").status() == 204
    expect again.post("/logout", "").status() == 401
  })
}

test "an admin can't change another admin" {
  with_server(() => {
    ada = hire("ada", "admin")
    access = each(`{"role":"operator","disabled":false}`, `{"role":"admin","disabled":true}`)
    expect signed_in("root").put("/members/{member_id("ada")}", access).status() == 403
    expect ada.get("/members").status() == 200
  })
}

test "a session lasts 24 hours, even if it's in use" {
  with_server(() => {
    ann = hire("ann", "operator")
    wait(day - 1m)
    expect ann.get("/permits").status() == 200
    wait(2m)
    expect ann.get("/permits").status() == 401
  })
}

test "an invitation that's sent again ends the first one" {
  with_server(() => {
    first = send_invitation(signed_in("root"), "ann", "engineer").text_at("code")
    second = send_invitation(signed_in("root"), "ann", "operator").text_at("code")
    expect accept_invitation(first, "ann's password").status() == 403
    expect accept_invitation(second, "ann's password").status() == 204
    expect try_login("ann", "ann's password").text_at("role") == "operator"
  })
}

// Whoever learned an engineer's password could decide in their name. Only signing in may tell.
test "no reply to anyone else depends on a member's password" {
  set_time_limit(5m)
  two_worlds.run(
    with_server,
    worlds => {
      (root, eva) = (signed_in("root"), hire("eva", "engineer"))
      _ = worlds.secretly_either(
        owner: eva,
        outsiders: [root, anonymous()],
        () => eva.post("/password", password_change("a first secret")),
        () => eva.post("/password", password_change("quite another secret")),
      )
      _ = eva.post("/login", `{"name":"eva","password":"a first secret"}`)
    },
    except: ["POST /login"],
  )
}

fn password_change(chosen: Str) -> Text {
  json.object().put("old_password", "eva's password").put("new_password", chosen).finish()
}
