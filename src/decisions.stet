// The routes with which an engineer decides on a permit.
import error
import json { Json }
import server/db { Tx }
import server/http { Response }
import server/row_ids
import server/verbs { Verbs }
import ./book { Book, FailedStep }
import ./books
import ./permit_views { PermitView }
import ./roles { Engineer }

pub fn add_routes(edit router: http.Router<Text>) {
  router.change("POST /permits/:id/approve", approve)
  router.change("POST /permits/:id/refuse", refuse)
}

// The desk's own refusal is saved, but is sent as a 409, so that no client takes it for an
// approval.
data Verdict { permit: PermitView }
Verdict is row_ids.Searchable

Verdict is http.Reply {
  fn respond(take self) -> Response {
    step = @permit.failed_step else return http.json(200, json.encode(@permit))
    over_limit(step).as_saved_refusal()
  }
}

data OverLimit is Json { error: Text, code: Text, failed_step: FailedStep }

pub fn over_limit(step: FailedStep) -> Response {
  body = OverLimit { error: step.explanation(), code: "over_limit", failed_step: step }
  http.json(409, json.encode(body))
}

fn approve(engineer: Engineer, edit tx: Tx, id: Int) -> Verdict {
  claim before Book.approve(_, signed, decided) { signed.by == engineer.id and decided == id }
  claim if succeeds { Book.approve returned _ }
  claim if succeeds { books.is_requester_disabled(permit_id: id) returned false }

  transformer_id = books.transformer_id_of(edit tx, id)
  _ = books.update(
    edit tx,
    transformer_id,
    engineer.id,
    id,
    (book, signature) => book.approve(signature, id),
  )

  // Someone who's lost a password comes back under a new name, and might be this engineer. This
  // undoes the decision, and comes last so that a permit that's already decided says so.
  if books.is_requester_disabled(edit tx, id) {
    fail error.conflict(
      "The account that asked for this permit is disabled, so it has to be asked for again.",
      code: "requester_disabled",
    )
  }

  Verdict { permit: permit_views.find(edit tx, id) }
}

type Reason = Text where not it.is_blank() and it.char_count() <= 1_000
data Refusal is Json { reason: Reason }

fn refuse(engineer: Engineer, edit tx: Tx, id: Int, refusal: Refusal) -> PermitView {
  claim before Book.refuse(_, signed, decided, reason) {
    signed.by == engineer.id and decided == id and reason == refusal.reason
  }

  claim if succeeds { Book.refuse returned _ }

  transformer_id = books.transformer_id_of(edit tx, id)
  _ = books.update(edit tx, transformer_id, engineer.id, id, (book, signature) => {
    book.refuse(signature, id, refusal.reason)
  })

  permit_views.find(edit tx, id)
}
