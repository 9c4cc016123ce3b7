// Where the books are stored. Other modules can only read their tables.
import error
import sql { Row }
import server/db { Tx }
import server/db_group
import server/row
import server/row_ids
import server/tables
import ./book { Book, Permit, Signature, Transformer }
import ./book_rules { keep_rules }
import ./library_rows
import ./simulation { Aging, Budget }
import ./timeline { Figures }

pub type Transformers {}
Transformers is tables.Shared { name = "transformer" }

pub Transformers is row_ids.Table {
  Key = Int
  fn column() -> row_ids.Column { Transformers.whole().ids_in("id") }
}

pub type Permits {}
Permits is tables.Shared { name = "permit" }

pub Permits is row_ids.Table {
  Key = Int
  fn column() -> row_ids.Column { Permits.whole().ids_in("id") }
}

pub type Revisions {}
Revisions is tables.Shared { name = "revision" }

pub type YearlyBudgets {}
YearlyBudgets is tables.Shared { name = "yearly_budget" }

pub type YearlyAging {}
YearlyAging is tables.Shared { name = "yearly_aging" }

pub fn transformers() -> sql.Rows<Transformers> { Transformers.rows().read_only() }
pub fn permits() -> sql.Rows<Permits> { Permits.rows().read_only() }
pub fn revisions() -> sql.Rows<Revisions> { Revisions.rows().read_only() }
pub fn yearly_budgets() -> sql.Rows<YearlyBudgets> { YearlyBudgets.rows().read_only() }
pub fn yearly_aging() -> sql.Rows<YearlyAging> { YearlyAging.rows().read_only() }

// Starts an empty book, and returns the transformer's id.
pub fn open(edit tx: Tx, transformer: Transformer) -> Int {
  tx.insert(Transformers.rows(), transformer)
  row.required(tx.one<Int>("select id from {transformers()} where name = {transformer.name}"))
}

// Locks a transformer's book, loads it, has `change` edit it for `member`, and saves the
// difference. Returns the book as it's now stored.
//
// Besides the permits with minutes that count, the book has only the member's own pending ones, or
// in a handover the recipient's, and the one that the change is about, with any that it has
// replaced. The rest take no part in a change, and could pile up until it ran out of memory.
pub fn update<E>(
  edit tx: Tx,
  transformer_id: Int,
  member: Str,
  deciding: Int?,
  change: pure fn(edit Book, Signature) fails E | error.Error,
  recipient: Str? = none,
) -> Book {
  claim if succeeds { keep_rules returned _ }
  claim before keep_rules(_, signed, _) { signed.by == member }

  lock(edit tx, transformer_id)
  signature = Signature { by: member, at: Clock.now() }
  needed = permits().where("""
    status = 'approved' or counted_minutes > 0
      or (status = 'pending' and coalesce(handed_to, requested_by) = {recipient else member})
      or id = {deciding} or replaced_by = {deciding}
    """)

  before = load(edit tx, transformer_id, needed)
  var changed = copy before
  keep_rules(edit changed, signature, change)

  save_permits(edit tx, transformer_id, before.permits, changed.permits)
  saved = load_permits(edit tx, transformer_id, needed)
  if saved.values() != changed.permits.values() { panic("permits read back as they were saved") }
  save_figures(edit tx, transformer_id, before, Book { ..changed, permits: saved })
}

// Waits for the lock of the book's group, which is then held until the commit.
pub fn lock(edit tx: Tx, transformer_id: Int) {
  missing: Transformer? = none
  _ = db_group.update(
    edit tx,
    library_rows.book_key(transformer_id),
    missing,
    (transformer, group) => group.row("transformer (id)", edit transformer),
    _ => true,
    _ => {},
  )
}

data RevisionRow is Row { until_minute: Int, replaced: Figures }
data BudgetRow is Row { year: Int, budget: Budget }
data PermitRow is Row { id: Int, permit: Permit }
data NewPermitRow is Row { transformer_id: Int, permit: Permit }
data AgingRow is Row { year: Int, aging: Aging }

// A group would load every row of its transformer, so the permits are saved apart from it.
fn save_permits(
  edit tx: Tx,
  transformer_id: Int,
  before: Map<Int, Permit>,
  after: Map<Int, Permit>,
) {
  for id, permit in after {
    match before.get(id) {
      none => tx.insert(Permits.rows(), NewPermitRow { transformer_id, permit })
      some(was) => if was != permit {
        tx.save(Permits.rows(), PermitRow { id, permit: was }, PermitRow { id, permit })
      }
    }
  }
}

// Saves the rest of a book, and fails unless the whole of it is sound. The log says if it wasn't
// sound before.
fn save_figures(edit tx: Tx, transformer_id: Int, before: Book, changed: Book) -> Book {
  // The group judges the totals that it loads by the changed permits. If other minutes count now,
  // that's a book which was never stored, so `before` is judged in its place, in the same words.
  is_recounted = not changed.counts_same_minutes_as(before)
  if is_recounted and not before.is_sound() {
    Log.line(
      "The stored rows of a group of transformer already break their rule. An older build, a migration or another program may have written them."
    )
  }

  (_, saved) = db_group.update(
    edit tx,
    library_rows.book_key(transformer_id),
    Book { transformer: changed.transformer, permits: changed.permits },
    declare_figures,
    book => (is_recounted and book != changed) or book.is_sound(),
    book => book = changed,
  )
  saved
}

fn declare_figures(edit book: Book, edit group: db_group.Tables) {
  group.required_row("transformer (id)", edit book.transformer)
  group.rows("revision (transformer_id, until_minute)", edit book.revisions)
  group.rows("yearly_budget (transformer_id, year)", edit book.budgets)
  group.rows("yearly_aging (transformer_id, year)", edit book.aging)
}

// Loads a permit's book without locking it, and without any other permit that was refused, or
// withdrawn with no minutes.
pub fn load_for_review(edit tx: Tx, permit_id: Int) -> Book {
  transformer_id = transformer_id_of(edit tx, permit_id)
  needed =
    permits().where("status in ('pending', 'approved') or counted_minutes > 0 or id = {permit_id}")
  load(edit tx, transformer_id, needed)
}

fn load(edit tx: Tx, transformer_id: Int, needed: sql.Rows<Permits>) -> Book {
  transformer = find_transformer(edit tx, transformer_id)
  revised =
    tx.all<RevisionRow>("select * from {revisions()} where transformer_id = {transformer_id}")
  budgets =
    tx.all<BudgetRow>("select * from {yearly_budgets()} where transformer_id = {transformer_id}")
  aging = tx.all<AgingRow>("select * from {yearly_aging()} where transformer_id = {transformer_id}")
  Book {
    transformer,
    revisions: Map.of(revised, line => (line.until_minute, line.replaced)),
    budgets: Map.of(budgets, line => (line.year, line.budget)),
    permits: load_permits(edit tx, transformer_id, needed),
    aging: Map.of(aging, line => (line.year, line.aging)),
  }
}

fn load_permits(edit tx: Tx, transformer_id: Int, needed: sql.Rows<Permits>) -> Map<Int, Permit> {
  rows =
    tx.all<PermitRow>("select * from {needed} where transformer_id = {transformer_id} order by id")
  Map.of(rows, line => (line.id, line.permit))
}

fn find_transformer(edit tx: Tx, id: Int) -> Transformer {
  error.found(tx.one<Transformer>("select * from {transformers()} where id = {id}"))
}

pub fn transformer_id_of(edit tx: Tx, permit_id: Int) -> Int {
  error.found(tx.one<Int>("select transformer_id from {permits()} where id = {permit_id}"))
}

pub fn is_holder_disabled(edit tx: Tx, permit_id: Int) -> Bool {
  member = error.found(
    tx.one<Text>("select coalesce(handed_to, requested_by) from {permits()} where id = {permit_id}")
  )
  library_rows.is_disabled(edit tx, member)
}
