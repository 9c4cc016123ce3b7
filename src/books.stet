// Where the books are stored. Other modules can only read their tables.
import error
import maps
import sql { Row }
import server/db { Tx }
import server/db_group
import server/row
import server/row_ids
import server/tables
import ./book { Book, Permit, Signature, Transformer }
import ./book_rules { keep_rules }
import ./library_rows
import ./simulation { Aging, Budget }
import ./timeline { Figures }

pub type Transformers {}
Transformers is tables.Shared { name = "transformer" }

pub Transformers is row_ids.Table {
  Key = Int
  fn column() -> row_ids.Column { Transformers.whole().ids_in("id") }
}

pub type Permits {}
Permits is tables.Shared { name = "permit" }

pub Permits is row_ids.Table {
  Key = Int
  fn column() -> row_ids.Column { Permits.whole().ids_in("id") }
}

pub type Revisions {}
Revisions is tables.Shared { name = "revision" }

pub type YearlyBudgets {}
YearlyBudgets is tables.Shared { name = "yearly_budget" }

pub type YearlyAging {}
YearlyAging is tables.Shared { name = "yearly_aging" }

pub fn transformers() -> sql.Rows<Transformers> { Transformers.rows().read_only() }
pub fn permits() -> sql.Rows<Permits> { Permits.rows().read_only() }
pub fn revisions() -> sql.Rows<Revisions> { Revisions.rows().read_only() }
pub fn yearly_budgets() -> sql.Rows<YearlyBudgets> { YearlyBudgets.rows().read_only() }
pub fn yearly_aging() -> sql.Rows<YearlyAging> { YearlyAging.rows().read_only() }

// Who has a permit, in a statement that reads `permits()`.
pub const holder_id: Sql = "coalesce(permit.handed_to, permit.requested_by)"

// ## Changing a book

// Starts an empty book, and returns the transformer's id.
pub fn open(edit tx: Tx, transformer: Transformer) -> Int {
  tx.insert(Transformers.rows(), transformer)
  row.required(tx.one<Int>("select id from {transformers()} where name = {transformer.name}"))
}

// Shows that this transaction has the lock of a transformer's book, which it keeps until it ends.
pub type Lock { pub readonly transformer_id: Int }

// The lock has to come before the permits, the accounts and the clock are read. The library only
// takes it as part of an update, so this updates the transformer's row, and changes nothing.
pub fn lock(edit tx: Tx, transformer_id: Int) -> Lock {
  claim if succeeds { result.transformer_id == transformer_id }

  not_loaded: Transformer? = none
  _ = db_group.update(
    edit tx,
    library_rows.book_key(transformer_id),
    not_loaded,
    (transformer, group) => group.row("transformer (id)", edit transformer),
    _ => true,
    _ => {},
  )

  Lock { transformer_id }
}

// The permits that a change needs, besides those with minutes that count. The rest take no part in
// it, and could pile up until it ran out of memory.
pub data Needs {
  permit_id: Int? = none,   // the one that it's about
  pending_of: Str? = none,  // a member whose pending permits it has to count
}

// Loads a book, has `change` edit it for `member`, and saves the difference. Returns the book as
// it's now stored.
pub fn update<E>(
  edit tx: Tx,
  locked: Lock,
  member: Str,
  needs: Needs,
  change: pure fn(edit Book, Signature) fails E | error.Error,
) -> Book {
  claim if succeeds { keep_rules returned _ }
  claim before keep_rules(_, signed, _) { signed.by == member }

  signature = Signature { by: member, at: Clock.now() }
  needed = permits().where("""
    status = 'approved' or counted_minutes > 0 or id = {needs.permit_id}
      or (status = 'pending' and {holder_id} = {needs.pending_of})
    """)

  stored = load(edit tx, locked.transformer_id, needed)
  var changed = copy stored
  keep_rules(edit changed, signature, change)
  save(edit tx, locked.transformer_id, stored, changed)
}

// ## Saving

// Saves the difference, and fails unless the changed book is sound and reads back as it was saved.
// The library logs it if the stored book wasn't sound.
//
// A group loads all of its rows, and the permits can pile up. So they're left out of the book's
// group, and each one that differs is saved as a group of its own.
fn save(edit tx: Tx, transformer_id: Int, stored: Book, take changed: Book) -> Book {
  give_ids_to_new_permits(edit tx, edit changed.permits)
  differing = changed.permits.keys().filter(id => stored.permits.get(id) != changed.permits[id])
  judged = [judge(edit tx, stored), judge(edit tx, changed)]
  (_, saved) = db_group.update_several(
    edit tx,
    Book { transformer: stored.transformer, permits: stored.permits },
    (book, groups) => {
      // A group is checked as it's added, so the book needs its permits first.
      for id in differing { add_permit_group(edit groups, transformer_id, id, edit book) }
      key = library_rows.book_key(transformer_id)
      groups.add(key, edit book, declare_figures, found => is_sound(found, judged))
    },
    book => book = copy changed,
  )

  saved
}

// The library asks twice whether each book is sound, and an answer takes a whole simulation.
type Judged { book: read Book, is_sound: Bool }

fn judge(edit tx: Tx, book: Book) -> Judged {
  // The database ends a transaction that's idle for 3 s, so don't run two simulations in a row.
  _ = tx.one<Int>("select 1")
  Judged { book, is_sound: book.is_sound() }
}

fn is_sound(book: Book, judged: [Judged]) -> Bool {
  judged.first_where(known => known.book == book)?.is_sound else book.is_sound()
}

// A group's key can't be the temporary one that a book gives a new permit.
fn give_ids_to_new_permits(edit tx: Tx, edit by_id: Map<Int, Permit>) {
  for key in by_id.keys().filter(maps.is_temporary) {
    permit = by_id.swap_remove(key) else panic("that's one of its keys")
    by_id[db_group.next_id(edit tx, "permit (id)")] = permit
  }
}

fn add_permit_group(edit groups: db_group.Groups, transformer_id: Int, id: Int, edit book: Book) {
  var found = copy book.permits.get(id)
  groups.add(library_rows.permit_key(transformer_id, id), edit found, declare_permit, _ => true)
  if found is some(permit) { book.permits[id] = permit }
}

fn declare_permit(edit permit: Permit?, edit group: db_group.Tables) {
  group.row("permit (transformer_id, id)", edit permit)
  group.lock_by(["transformer_id"])
}

fn declare_figures(edit book: Book, edit group: db_group.Tables) {
  group.required_row("transformer (id)", edit book.transformer)
  group.rows("revision (transformer_id, until_minute)", edit book.revisions)
  group.rows("yearly_budget (transformer_id, year)", edit book.budgets)
  group.rows("yearly_aging (transformer_id, year)", edit book.aging)
}

// ## Loading

pub data RevisionRow is Row { until_minute: Int, replaced: Figures }
data BudgetRow is Row { year: Int, budget: Budget }
data PermitRow is Row { id: Int, permit: Permit }
data AgingRow is Row { year: Int, aging: Aging }

// Loads a permit's book without locking it, and without any other permit that was refused, or
// withdrawn with no minutes.
pub fn load_for_review(edit tx: Tx, permit_id: Int) -> Book {
  transformer_id = transformer_id_of(edit tx, permit_id)
  needed =
    permits().where("status in ('pending', 'approved') or counted_minutes > 0 or id = {permit_id}")
  load(edit tx, transformer_id, needed)
}

fn load(edit tx: Tx, transformer_id: Int, needed: sql.Rows<Permits>) -> Book {
  transformer = find_transformer(edit tx, transformer_id)
  revised =
    tx.all<RevisionRow>("select * from {revisions()} where transformer_id = {transformer_id}")
  budgets =
    tx.all<BudgetRow>("select * from {yearly_budgets()} where transformer_id = {transformer_id}")
  aging = tx.all<AgingRow>("select * from {yearly_aging()} where transformer_id = {transformer_id}")
  Book {
    transformer,
    revisions: Map.of(revised, line => (line.until_minute, line.replaced)),
    budgets: Map.of(budgets, line => (line.year, line.budget)),
    permits: load_permits(edit tx, transformer_id, needed),
    aging: Map.of(aging, line => (line.year, line.aging)),
  }
}

fn load_permits(edit tx: Tx, transformer_id: Int, needed: sql.Rows<Permits>) -> Map<Int, Permit> {
  rows =
    tx.all<PermitRow>("select * from {needed} where transformer_id = {transformer_id} order by id")
  Map.of(rows, line => (line.id, line.permit))
}

fn find_transformer(edit tx: Tx, id: Int) -> Transformer {
  error.found(tx.one<Transformer>("select * from {transformers()} where id = {id}"))
}

pub fn transformer_id_of(edit tx: Tx, permit_id: Int) -> Int {
  error.found(tx.one<Int>("select transformer_id from {permits()} where id = {permit_id}"))
}
