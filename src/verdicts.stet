// The reply to a change that the simulation has to pass.
import error
import json { Json }
import server/http { Reply, Response }
import server/row_ids { Searchable }
import ./book { FailedStep }

pub type Verdict<R> =
  | fits(R)
  | over_limit(FailedStep)  // Nothing is saved, so a retry is judged afresh.
  | refused(FailedStep)     // The desk's refusal of a permit is saved, and a retry gets it again.

pub Verdict<R: Searchable> is Searchable

// A refusal is a 409 too, so that no client takes it for an approval.
pub Verdict<R: Reply> is Reply {
  fn respond(take self) -> Response {
    match take self {
      :fits(reply) => Reply.respond(reply)
      :over_limit(step) => over_limit(step)
      :refused(step) => over_limit(step).as_saved_refusal()
    }
  }
}

data OverLimit is Json { error: Text, code: Text, failed_step: FailedStep }

fn over_limit(step: FailedStep) -> Response {
  body = OverLimit { error: step.explanation(), code: "over_limit", failed_step: step }
  http.json(409, json.encode(body))
}

// Makes a change that fails with a FailedStep if it doesn't fit.
pub fn of<R: Owned>(change: fn() -> R fails FailedStep | error.Error) -> Verdict<R> {
  reply = change() catch FailedStep(step) { return :over_limit(step) }
  :fits(reply)
}
