// The routes for transformers, which asset managers keep and every member may see.
import error
import format { Flat }
import json { Json }
import sql { Row }
import server/db { Page, Tx }
import server/http { Created, NoContent, SignedIn }
import server/owned
import server/row_ids { Id }
import server/verbs { Verbs }
import ./book { Book, FailedStep, Signature, Transformer }
import ./books { Needs, RevisionRow, Transformers }
import ./minutes { Year }
import ./roles { AssetManager }
import ./simulation { Budget }
import ./timeline { Figures }
import ./verdicts { Verdict }

pub fn add_routes(edit router: http.Router<Text>) {
  router.read("GET /transformers", list)
  router.query("GET /transformers/:id", show)
  router.query("GET /transformers/:id/revisions", list_revisions)
  router.change("POST /transformers", register)
  router.change("PUT /transformers/:id", revise)
  router.change("PUT /transformers/:id/budgets/:year", set_budget)
}

data Registered is Json, Row { id: Id<Transformers>, transformer: Flat<Transformer> }

fn list(_: SignedIn<Text>, paging: owned.Wanted<100>) -> Page<Registered> {
  db.page<Registered>(books.transformers(), "id", paging.page())
}

fn show(_: SignedIn<Text>, edit tx: Tx, id: Int) -> Registered { find(edit tx, id) }

data Revision is Json { replaced: Flat<Figures>, until: Moment }

fn list_revisions(
  _: SignedIn<Text>,
  edit tx: Tx,
  id: Int,
  paging: owned.Wanted<100>,
) -> Page<Revision> {
  _ = find(edit tx, id)
  rows = books.revisions().where("transformer_id = {id}")
  page = tx.page<RevisionRow>(rows, "until_minute", paging.page())
  items = page.items.map(row => Revision {
    replaced: Flat(row.replaced),
    until: minutes.start_of(row.until_minute),
  })

  Page { items, next: page.next }
}

// A name that's taken gets 409, from the table's unique key.
fn register(_: AssetManager, edit tx: Tx, transformer: Transformer) -> Created<Registered> {
  id = books.open(edit tx, transformer)
  Created(find(edit tx, id))
}

fn revise(
  manager: AssetManager,
  edit tx: Tx,
  id: Int,
  transformer: Transformer,
) -> Verdict<NoContent> {
  claim before books.update(_, changed, _, _, _) { changed.transformer_id == id }
  claim before Book.revise(_, _, revised) { revised == transformer }
  claim if succeeds { (result is :fits(_)) == (Book.revise returned _) }

  change_figures(edit tx, manager, id, (book, signature) => book.revise(signature.at, transformer))
}

fn set_budget(
  manager: AssetManager,
  edit tx: Tx,
  id: Int,
  year: Year,
  budget: Budget,
) -> Verdict<NoContent> {
  claim before books.update(_, changed, _, _, _) { changed.transformer_id == id }
  claim before Book.set_budget(_, for_year, given) { for_year == year and given == budget }
  claim if succeeds { (result is :fits(_)) == (Book.set_budget returned _) }

  change_figures(edit tx, manager, id, (book, _) => book.set_budget(year, budget))
}

fn change_figures(
  edit tx: Tx,
  manager: AssetManager,
  id: Int,
  change: pure fn(edit Book, Signature) fails FailedStep | error.Error,
) -> Verdict<NoContent> {
  locked = books.lock(edit tx, id)
  verdicts.of(() => {
    _ = books.update(edit tx, locked, manager.id, Needs {}, change)
  })
}

fn find(edit tx: Tx, id: Int) -> Registered {
  error.found(tx.find<Registered>(books.transformers(), id))
}
