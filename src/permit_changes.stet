// The steps that every change to a stored permit takes: lock its book, update that, and show it.
import error
import server/db { Tx }
import server/row
import ./book { Book, Signature }
import ./books { Needs }
import ./library_rows
import ./permit_views { PermitView }

// A permit whose book is locked, so no other change can come between a lookup and `update`.
pub type LockedPermit { pub readonly id: Int, book_lock: books.Lock }

pub fn lock(edit tx: Tx, id: Int) -> LockedPermit {
  claim if succeeds { result.id == id }

  transformer_id = books.transformer_id_of(edit tx, id)
  LockedPermit { id, book_lock: books.lock(edit tx, transformer_id) }
}

pub fn LockedPermit.is_holder_disabled(self, edit tx: Tx) -> Bool {
  holder = tx.one<Text>("select {books.holder_id} from {books.permits()} where id = {@id}")
  library_rows.is_disabled(edit tx, row.required(holder))
}

// Has `change` edit the permit's book for `member`, and returns the permit as it's now stored.
// `pending_of` is as in `books.Needs`.
pub fn LockedPermit.update<E>(
  self,
  edit tx: Tx,
  member: Str,
  pending_of: Str? = none,
  change: pure fn(edit Book, Signature) fails E | error.Error,
) -> PermitView {
  _ = books.update(edit tx, @book_lock, member, Needs { permit_id: @id, pending_of }, change)
  permit_views.find(edit tx, @id)
}
