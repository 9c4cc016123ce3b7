// What the desk needs of the server library's own rows: the keys that its groups are locked by, and
// the members' accounts. Both take `db.unchecked`, which no other module may use.
import sql { Row }
import unicode
import server/db { Tx }
import server/db_group
import server/row

// ## Keys of groups

pub fn book_key(transformer_id: Int) -> db_group.Key { db_group.key(["{transformer_id}"]) }

pub fn permit_key(transformer_id: Int, permit_id: Int) -> db_group.Key {
  db_group.key(["{transformer_id}", "{permit_id}"])
}

// ## Accounts
// The library's own lookups of a member can't be made in a transaction, so these read its table.

pub fn is_disabled(edit tx: Tx, member: Str) -> Bool {
  row.required(tx.one<Bool>(db.unchecked("select disabled from st_member where id = {member}")))
}

// Their row is held until the commit, so that they can't join meanwhile.
pub fn has_joined(edit tx: Tx, member: Str) -> Bool {
  row.required(tx.one<Bool>(db.unchecked("""
    select login <> 'invited' from st_member where id = {member} for no key update
    """)))
}

pub data Account is Row { id: Text, role: Int, disabled: Bool }

// An exact match comes first, since the library tells "ſam" from "sam", and `fold_simple` doesn't.
pub fn account_named(edit tx: Tx, name: Str) -> Account? {
  if name.has('\u{0}') { return none }  // Postgres can't be sent one.
  folded = unicode.fold_simple(unicode.nfc(name))
  tx.one<Account>(db.unchecked("""
    select id, role, disabled from st_member where (name = {name} or login_name = {folded})
    order by name = {name} desc limit 1
    """))
}
