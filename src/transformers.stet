// The routes for transformers, which asset managers keep and every member may see.
import error
import format { Flat }
import json { Json }
import sql { Row }
import server/db { Page, Tx }
import server/http { Created, SignedIn }
import server/owned
import server/row_ids { Id }
import server/verbs { Verbs }
import ./book { Transformer }
import ./books { Transformers }
import ./roles { AssetManager }

pub fn add_routes(edit router: http.Router<Text>) {
  router.read("GET /transformers", list)
  router.query("GET /transformers/:id", show)
  router.change("POST /transformers", register)
}

data Registered is Json, Row { id: Id<Transformers>, transformer: Flat<Transformer> }

fn list(_: SignedIn<Text>, paging: owned.Wanted<100>) -> Page<Registered> {
  db.page<Registered>(books.transformers(), "id", paging.page())
}

fn show(_: SignedIn<Text>, edit tx: Tx, id: Int) -> Registered { find(edit tx, id) }

// A name that's taken gets 409, from the table's unique key.
fn register(_: AssetManager, edit tx: Tx, transformer: Transformer) -> Created<Registered> {
  id = books.open(edit tx, transformer)
  Created(find(edit tx, id))
}

fn find(edit tx: Tx, id: Int) -> Registered {
  error.found(tx.find<Registered>(books.transformers(), id))
}
