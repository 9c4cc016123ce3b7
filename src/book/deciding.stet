// Approving a permit, which may replace another, and refusing one.
part of book

// What approving a permit now would do to the one that it replaces.
type Replacing =
  | nothing
  | withdraws(replaced: Int, kept: Size)
  | old_one_is_gone  // It's withdrawn, or its minutes have all begun.
  | both_have_begun

fn Book.replacing(self, permit: Permit, now: Moment) -> Replacing {
  if permit.status != :pending { return :nothing }
  replaced = permit.request.replaces else return :nothing
  kept = @minutes_kept(replaced, now) else return :old_one_is_gone
  if kept > 0 and permit.request.start_minute <= @current_minute(now) { return :both_have_begun }
  :withdraws(replaced, kept)
}

// The book as it would be if this permit were approved now. A withdrawn one stays as it is.
pub fn Book.supposing(self, id: Int, now: Moment) -> Book {
  require @permits.has(id)
  claim identical(result, Book { ..self, permits: result.permits })
  claim result.permits.keys() == @permits.keys()
  claim every other_id, permit in @permits {
    (asked, after) = (@permits[id], result.permits[other_id])
    if other_id == id and permit.status != :withdrawn {
      after == Permit { ..permit, status: :approved }
    } else if asked.status == :pending
        and asked.request.replaces == other_id
        and @can_replace(other_id, asked.request, now) {
      after.counted_minutes is some(count)
        and @has_begun_just(count, permit.request, now)
        and after == Permit { ..permit, status: :withdrawn, counted_minutes: count }
    } else {
      after == permit
    }
  }

  // So it's the book that `approve` judges.
  claim identical(result, @as_if_approved(id, @replacing(@permits[id], now)))

  @as_if_approved(id, @replacing(@permits[id], now))
}

fn Book.as_if_approved(self, id: Int, replacing: Replacing) -> Book {
  var supposed = copy self
  if @permits[id].status != :withdrawn { supposed.permits[id].status = :approved }
  if replacing is :withdraws(replaced, kept) {
    supposed.permits[replaced].status = :withdrawn
    supposed.permits[replaced].counted_minutes = kept
  }

  supposed
}

// Approves a permit and withdraws any that it replaces, unless the simulation of that end result
// fails. The permit is then refused instead.
//
// Someone who's lost a password is disabled, and comes back under a new name. `may_be_requester`
// says that this engineer could be the permit's requester, back in that way.
pub fn Book.approve(
  edit self,
  signature: Signature,
  id: Int,
  is_holder_disabled: Bool,
  may_be_requester: Bool,
) {
  claim never panics
  claim if succeeds and (old self).keeps_limits() { @keeps_limits() }
  claim succeeds
    == ((old self).may_approve(signature, id) and not is_holder_disabled and not may_be_requester)
  claim if succeeds { @has_only_decided(old self, id, signature) }
  claim if succeeds {
    @permits[id].has_verdict_on((old self).supposing(id, signature.at))
  }

  claim if succeeds and @permits[id].status == :approved {
    @has_withdrawn_any_replaced(old self, id, signature)
  }

  claim if succeeds { identical(@permits[id].request, (old @permits)[id].request) }
  claim every member: Text {
    if succeeds { @pending_count(member) <= (old self).pending_count(member) }
  } by {
    no_more_pending(@permits.values(), (old @permits).values(), member)
  }

  // Withdrawing the old permit doesn't rewrite the past, though a late approval adds its own load.
  claim every minute: Minute {
    if succeeds
        and (old self).has_begun(minute, signature.at)
        and minute < @permits[id].request.start_minute {
      @scenario().agrees_at(minute, (old self).scenario())
    }
  } by {
    same_past_gives_same_steps(self, old self, minute)
  }

  permit = @pending_permit(id)
  replacing = @replacing(permit, signature.at)
  check_approvable(permit, signature, replacing, is_holder_disabled, may_be_requester)

  scenario = @as_if_approved(id, replacing).scenario()
  match scenario.run() {
    :within_limits(aging) => {
      @permits[id] = permit.decided(:approved, signature)
      if replacing is :withdraws(replaced, kept) {
        @permits[replaced] = @permits[replaced].withdrawn(signature, kept, replaced_by: id)
      }

      @aging = aging
      proof same_counted_minutes(
        @permits.values(),
        (old self).supposing(id, signature.at).permits.values(),
      )
    }
    :breached(breach) => {
      failed_step = AsText(FailedStep(breach, scenario))
      @permits[id] = permit.decided(:refused, signature, failed_step: failed_step)
      proof same_counted_minutes(@permits.values(), (old @permits).values())
    }
  }
}

// These failures leave the permit pending, and the reply is the first that applies.
fn check_approvable(
  permit: Permit,
  signature: Signature,
  replacing: Replacing,
  is_holder_disabled: Bool,
  may_be_requester: Bool,
) {
  if permit.request.requested_by == signature.by or permit.holder() == signature.by {
    fail error.forbidden("Another engineer has to approve your own permit.", code: "own_permit")
  }

  if minutes.start_of(permit.request.overload().span().end) <= signature.at {
    fail error.conflict("This permit's minutes have all passed.", code: "expired")
  }

  match replacing {
    :nothing | :withdraws(_, _) => {}
    :old_one_is_gone => fail error.conflict(
      "The permit that this would replace is withdrawn, or its minutes have all begun.",
      code: "not_replaceable",
    )
    :both_have_begun => fail error.conflict(
      "This permit and the one that it would replace have both begun, so the desk can't know which load was run.",
      code: "not_replaceable",
    )
  }

  if is_holder_disabled {
    fail error.conflict(
      "The account that asked for this permit is disabled, so it has to be asked for again.",
      code: "requester_disabled",
    )
  }

  if may_be_requester {
    fail error.conflict(
      "The account that made this request is disabled, but an engineer whose account is older than the request can approve it.",
      code: "requester_disabled",
    )
  }
}

pub fn Book.refuse(edit self, signature: Signature, id: Int, reason: Str) {
  claim never panics
  claim if succeeds and (old self).keeps_limits() { @keeps_limits() }
  claim succeeds == ((old @permits).get(id) is some(asked) and asked.status == :pending)
  claim if succeeds { @has_only_decided(old self, id, signature) }
  claim if succeeds {
    @permits[id].status == :refused and @permits[id].reason == reason
  }

  @permits[id] = @pending_permit(id).decided(:refused, signature, reason)
  proof same_counted_minutes(@permits.values(), (old @permits).values())
}

fn Book.pending_permit(self, id: Int) -> Permit {
  permit = @permits.get(id) else fail error.not_found()
  if permit.status != :pending { fail already_decided(permit) }
  permit
}
