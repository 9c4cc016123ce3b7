// Signing in, and the accounts of the people who use the desk.
import server/auth
import server/http { Anyone, NoLimit, Request, Response }
import server/members
import server/members_sql
import server/verbs { Verbs }

const accounts = members_sql.Accounts { options: members.Options { lifetime: 24h } }

pub fn add_routes(edit router: http.Router<Text>) {
  router.with(members.slow, group => { group.write("POST /login", log_in) })
}

pub fn identify(request: http.SignInRequest) -> auth.SignIn<Text> {
  members_sql.identify_caller(request, accounts)
}

pub fn add_first_admin() {
  members.add_admin_from_env("ADMIN_NAME", "ADMIN_PASSWORD", accounts)
}

fn log_in(_: Anyone<NoLimit>, request: Request) -> Response {
  members.log_in_by_name(request, accounts)
}
