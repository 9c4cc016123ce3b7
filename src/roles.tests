import keys { FakeKeys }
import tasks
import server/scenarios { wait }
import server/test_db
import ./scenes {
  hire, noon, open_desk, permit_json, root_sets_access, transformer_json, with_server,
}

with scenarios, Keys, KeyChecks = FakeKeys.with_keys([("DATABASE_URL", "".bytes)])

data Write { allowed: List<Role>, method: Str, path: Str, body: Text }

// Each way to change a book, at a desk that has one transformer and one pending permit.
fn writes() -> List<Write> {
  (engineers, managers) = (List.filled(1, Role.engineer), List.filled(1, Role.asset_manager))
  [
    Write {
      allowed: [:operator, :engineer],
      method: "POST",
      path: "/permits",
      body: permit_json(1, noon, 10, 10),
    },
    Write { allowed: engineers, method: "POST", path: "/permits/1/approve", body: `{ }` },
    Write {
      allowed: engineers,
      method: "POST",
      path: "/permits/1/refuse",
      body: `{"reason":"no"}`,
    },
    Write {
      allowed: engineers,
      method: "POST",
      path: "/permits/1/withdraw",
      body: `{"reason":"no"}`,
    },
    Write {
      allowed: engineers,
      method: "POST",
      path: "/permits/1/hand-over",
      body: `{"to":"eva"}`,
    },
    Write {
      allowed: managers,
      method: "POST",
      path: "/transformers",
      body: transformer_json("T2"),
    },
    Write {
      allowed: managers,
      method: "PUT",
      path: "/transformers/1",
      body: transformer_json("T2"),
    },
    Write {
      allowed: managers,
      method: "PUT",
      path: "/transformers/1/budgets/2027",
      body: `{"hours":1}`,
    },
  ]
}

fn saved_rows() -> List<List<Text?>> {
  test_db.rows("select * from transformer order by id")
    + test_db.rows("select * from yearly_budget")
    + test_db.rows("select * from permit order by id")
}

test "a write that's under way is saved only if its sender's role still allows it" {
  set_time_limit(120s)
  write = each(writes())
  before = each(write.allowed)
  after = each(Role.all.filter(role => role == before or not write.allowed.has(role)))
  with_server(() => {
    _ = open_desk().ask(noon, 10, 10)
    (ann, rows) = (hire("ann", before.name).with_slow_body(20s), saved_rows())
    (_, reply) = tasks.all(
      () => {
        wait(5s)
        if after != before { root_sets_access("ann", after.name) }
      },
      () => ann.call(write.method, write.path, write.body),
    )

    expect (reply.status() < 300) == (after == before)
    expect (saved_rows() != rows) == (after == before)
  })
}
