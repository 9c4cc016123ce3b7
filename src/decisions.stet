// The routes with which an engineer decides on a permit, and with which one is withdrawn.
import json { Json }
import sql { Row }
import server/db { Tx }
import server/http
import server/row
import server/verbs { Verbs }
import ./accounts
import ./book { Book }
import ./books
import ./library_rows
import ./permit_changes { LockedPermit }
import ./permit_views { PermitView }
import ./roles { Engineer, OperatorOrEngineer }
import ./verdicts { Verdict }

pub fn add_routes(edit router: http.Router<Text>) {
  router.change("POST /permits/:id/approve", approve)
  router.change("POST /permits/:id/refuse", refuse)
  router.change("POST /permits/:id/withdraw", withdraw)
}

fn approve(engineer: Engineer, edit tx: Tx, id: Int) -> Verdict<PermitView> {
  claim before Book.approve(_, signed, decided, is_disabled, may_be) {
    signed.by == engineer.id
      and decided == id
      and (any LockedPermit.is_holder_disabled(asked, _) returned found {
        asked.id == id and found == is_disabled
      })
      and (any may_have_asked(_, approver, asked) returned found {
        approver == engineer.id and asked.id == id and found == may_be
      })
  }

  claim if succeeds { Book.approve returned _ }

  locked = permit_changes.lock(edit tx, id)
  is_holder_disabled = locked.is_holder_disabled(edit tx)
  may_be_requester = may_have_asked(edit tx, engineer.id, locked)
  permit = locked.update(edit tx, engineer.id, (book, signature) => {
    book.approve(signature, id, is_holder_disabled, may_be_requester)
  })

  if permit.failed_step is some(step) { :refused(step) } else { :fits(permit) }
}

data Origin is Row { requested_by: Text, requested_at: Moment }

// Whether this engineer could be a disabled requester who's back under a new name. If their account
// was already there when the permit was asked for, it's someone else's.
fn may_have_asked(edit tx: Tx, engineer_id: Str, locked: LockedPermit) -> Bool {
  origin = row.required(tx.one<Origin>("""
    select requested_by, requested_at from {books.permits()} where id = {locked.id}
    """))
  is_older = accounts.made_at(engineer_id) is some(made) and made < origin.requested_at
  not is_older and library_rows.is_disabled(edit tx, origin.requested_by)
}

type Reason = Text where not it.is_blank() and it.char_count() <= 1_000
data Grounds is Json { reason: Reason }

fn refuse(engineer: Engineer, edit tx: Tx, id: Int, grounds: Grounds) -> PermitView {
  claim before Book.refuse(_, signed, decided, reason) {
    signed.by == engineer.id and decided == id and reason == grounds.reason
  }

  claim if succeeds { Book.refuse returned _ }

  locked = permit_changes.lock(edit tx, id)
  locked.update(edit tx, engineer.id, (book, signature) => {
    book.refuse(signature, id, grounds.reason)
  })
}

fn withdraw(
  member: OperatorOrEngineer,
  edit tx: Tx,
  id: Int,
  grounds: Grounds,
) -> Verdict<PermitView> {
  claim before Book.withdraw(_, signed, is_engineer, withdrawn, reason) {
    signed.by == member.id
      and is_engineer == member.is_engineer
      and withdrawn == id
      and reason == grounds.reason
  }

  claim if succeeds { (result is :fits(_)) == (Book.withdraw returned _) }

  locked = permit_changes.lock(edit tx, id)
  verdicts.of(() => locked.update(edit tx, member.id, (book, signature) => {
    book.withdraw(signature, member.is_engineer, id, grounds.reason)
  }))
}
