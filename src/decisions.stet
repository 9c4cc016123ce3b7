// The routes with which an engineer decides on a permit, and with which one is withdrawn.
import error
import json { Json }
import server/db { Tx }
import server/http { Response }
import server/row_ids
import server/verbs { Verbs }
import ./accounts
import ./book { Book, FailedStep, Request }
import ./books
import ./library_rows
import ./permit_changes
import ./permit_views { PermitView }
import ./roles { Engineer, Requester }

pub fn add_routes(edit router: http.Router<Text>) {
  router.change("POST /permits/:id/approve", approve)
  router.change("POST /permits/:id/refuse", refuse)
  router.change("POST /permits/:id/withdraw", withdraw)
}

// The desk's own refusal is saved, but is sent as a 409, so that no client takes it for an
// approval.
data Verdict { permit: PermitView }
Verdict is row_ids.Searchable

Verdict is http.Reply {
  fn respond(take self) -> Response {
    step = @permit.failed_step else return http.json(200, json.encode(@permit))
    over_limit(step).as_saved_refusal()
  }
}

data OverLimit is Json { error: Text, code: Text, failed_step: FailedStep }

pub fn over_limit(step: FailedStep) -> Response {
  body = OverLimit { error: step.explanation(), code: "over_limit", failed_step: step }
  http.json(409, json.encode(body))
}

fn approve(engineer: Engineer, edit tx: Tx, id: Int) -> Verdict {
  claim before Book.approve(_, signed, decided) { signed.by == engineer.id and decided == id }
  claim if succeeds { Book.approve returned _ }
  claim if succeeds { books.is_holder_disabled(permit_id: id) returned false }
  claim if succeeds { may_have_asked(engineer_id: engineer.id) returned false }

  transformer_id = books.transformer_id_of(edit tx, id)
  locked = books.lock(edit tx, transformer_id)
  saved = books.update(
    edit tx,
    locked,
    engineer.id,
    books.Needs { permit_id: id },
    (book, signature) => book.approve(signature, id),
  )

  // Someone who's lost a password comes back under a new name, and might be this engineer. These
  // undo the decision, and come last so that a permit that's already decided says so.
  if books.is_holder_disabled(edit tx, id) {
    fail error.conflict(
      "The account that asked for this permit is disabled, so it has to be asked for again.",
      code: "requester_disabled",
    )
  }

  if may_have_asked(edit tx, engineer.id, saved.permits[id].request) {
    fail error.conflict(
      "The account that made this request is disabled, but an engineer whose account is older than the request can approve it.",
      code: "requester_disabled",
    )
  }

  Verdict { permit: permit_views.find(edit tx, id) }
}

// Whether this engineer could be a disabled requester who's back under a new name. If their account
// was already there when the permit was asked for, it's someone else's.
fn may_have_asked(edit tx: Tx, engineer_id: Str, request: Request) -> Bool {
  is_older = accounts.made_at(engineer_id) is some(made) and made < request.requested_at
  not is_older and library_rows.is_disabled(edit tx, request.requested_by)
}

type Reason = Text where not it.is_blank() and it.char_count() <= 1_000
data Grounds is Json { reason: Reason }

fn refuse(engineer: Engineer, edit tx: Tx, id: Int, grounds: Grounds) -> PermitView {
  claim before Book.refuse(_, signed, decided, reason) {
    signed.by == engineer.id and decided == id and reason == grounds.reason
  }

  claim if succeeds { Book.refuse returned _ }

  locked = permit_changes.lock(edit tx, id)
  locked.update(edit tx, engineer.id, (book, signature) => {
    book.refuse(signature, id, grounds.reason)
  })
}

// A withdrawal that doesn't fit saves nothing, unlike the desk's refusal of a permit.
type Withdrawal = done(PermitView) | over_limit(FailedStep)
Withdrawal is row_ids.Searchable

Withdrawal is http.Reply {
  fn respond(take self) -> Response {
    match self {
      :done(permit) => http.json(200, json.encode(permit))
      :over_limit(step) => over_limit(step)
    }
  }
}

fn withdraw(member: Requester, edit tx: Tx, id: Int, grounds: Grounds) -> Withdrawal {
  claim before Book.withdraw(_, signed, is_engineer, withdrawn, reason) {
    signed.by == member.id
      and is_engineer == member.is_engineer
      and withdrawn == id
      and reason == grounds.reason
  }

  claim if succeeds { (result is :done(_)) == (Book.withdraw returned _) }

  locked = permit_changes.lock(edit tx, id)
  permit = locked.update(edit tx, member.id, (book, signature) => {
    book.withdraw(signature, member.is_engineer, id, grounds.reason)
  }) catch FailedStep(step) {
    return :over_limit(step)
  }

  :done(permit)
}
