// Where the books are stored. Other modules can only read their tables.
import sql
import server/db { Tx }
import server/row
import server/row_ids
import server/tables
import ./book { Transformer }

pub type Transformers {}
Transformers is tables.Shared { name = "transformer" }

pub Transformers is row_ids.Table {
  Key = Int
  fn column() -> row_ids.Column { Transformers.whole().ids_in("id") }
}

pub fn transformers() -> sql.Rows<Transformers> { Transformers.rows().read_only() }

// Starts an empty book, and returns the transformer's id.
pub fn open(edit tx: Tx, transformer: Transformer) -> Int {
  tx.insert(Transformers.rows(), transformer)
  row.required(tx.one<Int>("select id from {transformers()} where name = {transformer.name}"))
}
