import keys { FakeKeys }
import server/scenarios
import ./scenes { log_in, with_server }

// The test database accepts any client, so its password is empty.
with scenarios, Keys, KeyChecks = FakeKeys.with_keys([("DATABASE_URL", "".bytes)])

test "the first admin signs in, but only with the right password" {
  with_server(() => {
    expect log_in("root", "root's password").status() == 200
    expect log_in("root", "a wrong password").status() == 401
    expect log_in("nobody", "root's password").status() == 401
  })
}
