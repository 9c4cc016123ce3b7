// Signing in, and the accounts of the people who use the desk. An admin invites each of them, and
// never learns the password that they choose.
import error
import json { Json }
import server/account { Password }
import server/auth
import server/db { Page, Tx }
import server/http { Anyone, NoLimit, Request, Response, SignedIn, Staff }
import server/members { Member }
import server/members_sql
import server/owned
import server/password_reset
import server/verbs { Verbs }
import ./library_rows
import ./roles { Role }

const accounts = members_sql.Accounts { options: members.Options { lifetime: 24h } }

pub fn add_routes(edit router: http.Router<Text>) {
  router.with(members.slow, group => {
    group.write("POST /join", join)
    group.write("POST /login", log_in)
    group.write("POST /password", change_password)
  })

  router.write("POST /logout", log_out)
  router.read("GET /members", list_members)
  router.change("PUT /members/:id", set_access)

  // A code is never stored, so a retry can't be sent the same one.
  router.change("POST /members", invite, key: :ignored)
}

pub fn identify(request: http.SignInRequest) -> auth.SignIn<Text> {
  members_sql.identify_caller(request, accounts)
}

pub fn add_first_admin() {
  members.add_admin_from_env("ADMIN_NAME", "ADMIN_PASSWORD", accounts, role: Int(Role.admin))
}

// The library has no column for this, but its ids are "m", then the microsecond in 14 hex digits,
// and then random ones. It doesn't promise that, so a test checks it.
pub fn made_at(id: Str) -> Moment? {
  digits = try id.strip_prefix("m")?.slice(0, 14)
  Moment.checked_from_micros(try digits.parse_digits(16))
}

data MemberView is Json { id: Text, name: Text, role: Role, disabled: Bool }

fn view(member: Member) -> MemberView {
  role = Role.of_rank(member.role)
  MemberView { id: member.id, name: member.name, role, disabled: member.disabled }
}

// ## A member's own account

data Join is Json { code: Text, password: Password }

fn join(_: Anyone<NoLimit>, request: Request, form: Join) -> Response {
  password_reset.finish(request, form.code, form.password, accounts, (_, _) => http.empty(204))
}

fn log_in(_: Anyone<NoLimit>, request: Request) -> Response {
  members.log_in(request, members.login_in(request, "name"), accounts, (_, member) => {
    http.json(200, json.encode(view(member)))
  })
}

fn log_out(caller: SignedIn<Text>, request: Request) -> Response {
  members.log_out(request, caller, accounts)
}

data NewPassword is Json { old_password: Password, new_password: Password }

fn change_password(caller: SignedIn<Text>, request: Request, form: NewPassword) -> Response {
  members.new_password(
    request,
    caller,
    form.old_password,
    form.new_password,
    accounts,
    (_, member) => { http.json(200, json.encode(view(member))) },
  )
}

// ## What an admin does
// The library's `as_staff` covers only lower ranks, and here admins manage each other.

data Invitation is Json { name: Text, role: Role }

// The name of anyone who has joined gets 409, so this can't change the caller or open an account.
fn invite(_: Staff<Text>, edit tx: Tx, new: Invitation) -> Response {
  (code, permission) = (auth.new_token(), members.allowed_by_app())
  member = password_reset.invite_by_hand(edit tx, new.name, code, permission, accounts)
  members.set_role(edit tx, member.id, Int(new.role), permission, accounts)
  invited = MemberView { ..view(member), role: new.role }
  http.json(201, json.encode(invited)).with_token("code", code)
}

fn list_members(_: Staff<Text>, paging: owned.Wanted<100>) -> Page<MemberView> {
  wanted = paging.page()
  page = members_sql.list(wanted.after else "", wanted.limit)
  Page { items: page.items.map(view), next: page.next }
}

data Access is Json { role: Role, disabled: Bool }

// The caller is the admin who's always left. The library holds their account until the commit, so
// of two admins who remove each other, one is run again and finds that they've been signed out.
fn set_access(admin: Staff<Text>, edit tx: Tx, id: Str, access: Access) {
  claim before members.disable(_, changed, _, _) { changed != admin.id }
  claim before members.set_role(_, changed, _, _, _) { changed != admin.id }

  if id == admin.id { fail error.forbidden(code: "outranked") }

  permission = members.allowed_by_app()
  if access.disabled {
    members.disable(edit tx, id, permission, accounts)
  } else {
    members.enable(edit tx, id, permission, accounts)
  }

  // A write that's under way was let in by the old role. The library stops it if the rank went down
  // or the session has ended, but here a higher rank loses rights too. Someone who hasn't joined
  // has no session, and this would end their invitation.
  if library_rows.has_joined(edit tx, id) {
    members.end_sessions(edit tx, id, permission, accounts)
  }

  members.set_role(edit tx, id, Int(access.role), permission, accounts)
}
