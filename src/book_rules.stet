// The rules that every change to a book has to keep.
import error
import ./book { Book, Signature }
import ./minutes { Minute }

// Every change goes through here, so these claims are proved for each, including any added later.
pub fn keep_rules<E>(
  edit book: Book,
  signature: Signature,
  change: pure fn(edit Book, Signature) fails E | error.Error,
) {
  claim if succeeds and (old book).keeps_limits() { book.keeps_limits() }

  // A permit is approved in the name of whoever makes the change, who didn't ask for it and doesn't
  // have it.
  claim every id: Int {
    if succeeds and is_approved(book, id) and not is_approved(old book, id) {
      book.permits[id].decided_by == signature.by
        and book.permits[id].request.requested_by != signature.by
        and not book.permits[id].belongs_to(signature.by)
    }
  }

  // A new permit is pending, and in the name of whoever makes the change.
  claim every id: Int {
    if succeeds and book.permits.get(id) is some(permit) and not (old book).permits.has(id) {
      permit.status == :pending
        and permit.request.requested_by == signature.by
        and permit.belongs_to(signature.by)
    }
  }

  // A change that hands a permit over does nothing else.
  claim every id: Int {
    if succeeds
        and (old book).permits.get(id) is some(before)
        and book.permits[id].handed_to != before.handed_to {
      book.has_only_handed_over(old book, id)
    }
  }

  // No change takes a member past 100 pending permits.
  claim every member: Text {
    if succeeds and (old book).pending_count(member) <= 100 { book.pending_count(member) <= 100 }
  }

  // A refusal has the engineer's reason, or else the first step that fails if the permit is
  // approved.
  claim every id: Int {
    if succeeds and is_refused(book, id) and not is_refused(old book, id) {
      (old book).permits.has(id)
        and book.permits[id].decided_by == signature.by
        and match book.permits[id].failed_step {
          none => book.permits[id].reason is not none
          some(step) => (old book).supposing(id, signature.at).first_fails_at(step.value)
        }
    }
  }

  // No permit is lost or reworded, and a decision is final, except that an approval can be
  // withdrawn.
  claim every id: Int {
    if succeeds and (old book).permits.get(id) is some(before) {
      book.permits.get(id) is some(after)
        and after.request == before.request
        and (after == before
          or (before.status == :pending and after.status != :withdrawn)
          or (old book).is_withdrawal(before, after, signature))
    }
  }

  // No change takes a permit's load out of a minute that has begun.
  claim every id: Int, minute: Minute {
    if succeeds
        and (old book).permits.get(id) is some(before)
        and before.runs_in(minute)
        and (old book).has_begun(minute, signature.at) {
      book.permits[id].runs_in(minute)
    }
  }

  // A replacement is only approved as its old permit goes from approved to withdrawn. That's
  // final, so no permit is replaced twice.
  claim every id: Int {
    if succeeds
        and is_approved(book, id)
        and not is_approved(old book, id)
        and book.permits[id].request.replaces is some(replaced) {
      is_approved(old book, replaced)
        and is_withdrawn(book, replaced)
        and book.permits[replaced].replaced_by == id
    }
  }

  // A replacement and its old permit are one job, so no minute is left with the load of both.
  claim every id: Int, minute: Minute {
    if succeeds
        and is_approved(book, id)
        and not is_approved(old book, id)
        and book.permits[id].request.replaces is some(replaced) {
      not (book.permits[id].runs_in(minute) and book.permits[replaced].runs_in(minute))
    }
  }

  // A withdrawal has a reason, or else names a replacement that's approved in the same change.
  claim every id: Int {
    if succeeds and is_withdrawn(book, id) and not is_withdrawn(old book, id) {
      match book.permits[id].replaced_by {
        none => book.permits[id].withdrawal_reason is not none
        some(replacement) => is_approved(book, replacement)
          and not is_approved(old book, replacement)
          and book.permits[replacement].request.replaces == id
      }
    }
  }

  // No change makes room for a permit by moving the limits along with it.
  claim if succeeds {
    identical(book.permits, (old book).permits)
      or (book.transformer == (old book).transformer
        and book.revisions == (old book).revisions
        and book.budgets == (old book).budgets)
  }

  // A minute that has passed keeps its figures, and every other has the transformer's latest.
  claim every minute: Int {
    if succeeds {
      book.figures_at(minute)
        == if (old book).has_passed(minute, signature.at) {
          (old book).figures_at(minute)
        } else {
          book.latest_figures()
        }
    }
  }

  // A new table won't compile until it's listed here. Decide what its rules are then.
  Book { transformer: _, revisions: _, budgets: _, permits: _, aging: _ } = book
  change(edit book, signature)
}

spec fn is_approved(book: Book, id: Int) -> Bool {
  book.permits.get(id) is some(permit) and permit.status == :approved
}

spec fn is_refused(book: Book, id: Int) -> Bool {
  book.permits.get(id) is some(permit) and permit.status == :refused
}

spec fn is_withdrawn(book: Book, id: Int) -> Bool {
  book.permits.get(id) is some(permit) and permit.status == :withdrawn
}
