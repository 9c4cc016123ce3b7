// The Overload Permit Desk, an HTTP service on Postgres. Any number of copies can share the
// database. NOTES.md lists the rules that must always hold.

import cores
import settings
import system
import server/account
import server/config
import server/db { Db }
import server/http
import server/members
import server/session
import server/session_sql
import ./accounts
import ./book { Book }
import ./books
import ./database
import ./decisions
import ./handovers
import ./permits
import ./reports
import ./reviews
import ./roles { Role }
import ./transformers

// Only these functions write to the desk's own tables, and `lock` writes just the lock's row.
claim never uses Db.write except [books.open, books.lock, books.update]

// Each change to a book has one handler, whose first parameter says which role it's for.
claim never uses Book.add_request except [permits.request]
claim never uses Book.approve except [decisions.approve]
claim never uses Book.refuse except [decisions.refuse]
claim never uses Book.withdraw except [decisions.withdraw]
claim never uses Book.hand_over except [handovers.hand_over]
claim never uses Book.revise except [transformers.revise]
claim never uses Book.set_budget except [transformers.set_budget]

// That permission covers every account, so only an admin's two handlers have it.
claim never uses members.allowed_by_app except [accounts.invite, accounts.set_access]

fn add_routes(edit router: http.Router<Text>) {
  accounts.add_routes(edit router)

  // A change to a book simulates its transformer's whole history, with no pause in which to yield.
  router.with(http.Options { cpu: 10s }, group => {
    transformers.add_routes(edit group)
    permits.add_routes(edit group)
    reviews.add_routes(edit group)
    decisions.add_routes(edit group)
    handovers.add_routes(edit group)
    reports.add_routes(edit group)
  })

  router.health("/healthz", () => true)
}

// HOSTS lists the names that the server answers to, and DATABASE_URL names the database.
fn main() {
  system.private_file_modes()
  host = settings.host("HOST") else "127.0.0.1"
  port = settings.port("PORT") else 8080
  http_config = http.Config { max_body: 65_536, staff_role: Int(Role.admin) }

  // Check the settings first, since a migration can't be undone.
  http_config.validate(host)
  account.reserve_hash_memory()
  session.bearer_only()

  // Every change to a book takes its lock first, so this level is enough.
  var opened = db.open_from_settings(db.all_read_committed())
  opened.migrate<database.Migrations>()
  with Db = opened { accounts.add_first_admin() }

  cores.each(config.core_count(port), _ => {
    with Db = opened, session.Sessions = session_sql.in_db() {
      http.serve(host, port, http_config, accounts.identify, http.json_errors, add_routes)
    }
  })
}
