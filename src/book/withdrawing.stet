// Withdrawing a permit, which keeps the minutes that have begun.
part of book

// How many minutes a permit would keep if it were withdrawn now, or none unless it's approved and
// has some that haven't begun.
fn Book.minutes_kept(self, id: Int, now: Moment) -> Size? {
  claim (result is not none) == @can_cut_short(id, now)
  claim if result is some(count) { @has_begun_just(count, @permits[id].request, now) }

  permit = try @permits.get(id)
  if permit.status != :approved { return none }
  (span, current) = (permit.request.overload().span(), @current_minute(now))
  if current >= span.end - 1 { return none }
  if current < span.start { 0 } else { current - span.start + 1 }
}

// Fails with a FailedStep if what's left wouldn't fit, since a cool permit lowers the aging of the
// one before it.
pub fn Book.withdraw(edit self, signature: Signature, is_engineer: Bool, id: Int, reason: Str) {
  claim never panics
  claim if succeeds and (old self).keeps_limits() { @keeps_limits() }
  claim (fails error.Error(_)) == not (old self).may_withdraw(signature, is_engineer, id)
  claim if (old self).may_withdraw(signature, is_engineer, id) {
    @has_only_changed(old self, id)
      and (old self).is_withdrawal((old @permits)[id], @permits[id], signature)
      and @permits[id].withdrawal_reason == reason
      and @permits[id].replaced_by is none
      and succeeds == ((old @permits)[id].status == :pending or @scenario().is_safe())
  }

  claim if fails FailedStep(step) { @first_fails_at(step) }

  // It doesn't rewrite the past, or the current minute.
  claim every minute: Minute {
    if succeeds and (old self).has_begun(minute, signature.at) {
      @scenario().agrees_at(minute, (old self).scenario())
    }
  } by {
    same_past_gives_same_steps(self, old self, minute)
  }

  permit = @permits.get(id) else fail error.not_found()
  if not is_engineer and permit.holder() != signature.by {
    fail error.forbidden("An operator can only withdraw their own permit.", code: "not_yours")
  }

  match permit.status {
    :pending => {
      @permits[id] = permit.withdrawn(signature, 0, reason)
      proof same_counted_minutes(@permits.values(), (old @permits).values())
    }
    :approved => {
      kept = @minutes_kept(id, signature.at)
        else fail error.conflict("This permit's minutes have all begun.", code: "expired")
      @permits[id] = permit.withdrawn(signature, kept, reason)
      @simulate_again()
    }
    :refused | :withdrawn => fail already_decided(permit)
  }
}
