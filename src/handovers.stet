// The route with which a pending permit is passed on to another member, as at a change of shift.
import json { Json }
import server/db { Tx }
import server/http
import server/verbs { Verbs }
import ./book { Book }
import ./library_rows { Account }
import ./permit_changes { LockedPermit }
import ./permit_views { PermitView }
import ./roles { OperatorOrEngineer, Role }

pub fn add_routes(edit router: http.Router<Text>) {
  router.change("POST /permits/:id/hand-over", hand_over)
}

data Handover is Json { to: Text }

fn hand_over(member: OperatorOrEngineer, edit tx: Tx, id: Int, handover: Handover) -> PermitView {
  claim before Book.hand_over(_, signed, is_engineer, handed, is_disabled, to) {
    signed.by == member.id
      and is_engineer == member.is_engineer
      and handed == id
      and (any LockedPermit.is_holder_disabled(asked, _) returned found {
        asked.id == id and found == is_disabled
      })
      and (any library_rows.account_named(_, name) returned named {
        name == handover.to and to == id_if_eligible(named)
      })
  }

  claim if succeeds { Book.hand_over returned _ }

  locked = permit_changes.lock(edit tx, id)
  is_holder_disabled = locked.is_holder_disabled(edit tx)
  recipient = id_if_eligible(library_rows.account_named(edit tx, handover.to))
  locked.update(edit tx, member.id, pending_of: recipient, (book, signature) => {
    book.hand_over(signature, member.is_engineer, id, is_holder_disabled, recipient)
  })
}

fn id_if_eligible(found: Account?) -> Text? {
  claim match found {
    some(account)
      if not account.disabled
        and (account.role == Int(Role.operator) or account.role == Int(Role.engineer)) =>
          result == account.id
    else => result is none
  }

  account = try found
  if account.disabled or Role.of_rank(account.role) is not :operator | :engineer { return none }
  account.id
}
