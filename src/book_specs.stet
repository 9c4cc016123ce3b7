// The terms of the claims about a book. They're worded from what's saved, and don't share the code
// that turns a book into a scenario.
part of book

pub spec fn Book.latest_figures(self) -> Figures {
  Transformer { hot_spot_limit_c, yearly_aging_budget_hours, ratings, .. } = @transformer
  Figures { hot_spot_limit_c, yearly_aging_budget_hours, ratings }
}

pub spec fn Book.figures_at(self, minute: Int) -> Figures {
  timeline.in_force(@revisions, @latest_figures(), minute)
}

pub spec fn Book.allowed_in(self, year: Int) -> BudgetHours {
  if @budgets.has(year) { return @budgets[year].hours }
  @figures_at(minutes.new_year(year + 1) - 1).yearly_aging_budget_hours
}

spec fn has_ended(minute: Int, now: Moment) -> Bool { (minute + 1) * 60_000_000 <= now.micros() }

// The minute has ended by this clock, or by the one that dated an earlier revision.
pub spec fn Book.has_passed(self, minute: Int, now: Moment) -> Bool {
  has_ended(minute, now) or any until, _ in @revisions { minute < until }
}

pub spec fn Book.has_begun(self, minute: Int, now: Moment) -> Bool { @has_passed(minute - 1, now) }

spec fn Book.lists_each_change(self) -> Bool {
  every minute: Int {
    @revisions.has(minute) == (@figures_at(minute - 1) != @figures_at(minute))
  }
}

// There's one overload for each permit that counts, even if two are alike, and none for any other.
spec fn has_each_counted_once(simulated: [Overload], permits: [Permit]) -> Bool {
  counted = permits.filter(permit => permit.counts())
  simulated.size == counted.size
    and every i in 0..counted.size { counted[i].is_run_as(simulated[i]) }
}

spec fn Permit.is_run_as(self, overload: Overload) -> Bool {
  Request { start_minute, ambient_c, profile, .. } = @request
  overload.is_as_asked(start_minute, @end(), ambient_c, profile.value)
}

spec fn Request.end(self) -> Int { @start_minute + overloads.length_of(@profile.value) }

// A withdrawn permit ends with the minutes that it kept.
spec fn Permit.end(self) -> Int {
  if @status != :withdrawn { return @request.end() }
  min(@request.start_minute + (@counted_minutes else 0), @request.end())
}

pub spec fn Permit.has(self, minute: Minute) -> Bool { @request.start_minute <= minute < @end() }

spec fn Permit.counts(self) -> Bool {
  (@status == :approved or @status == :withdrawn) and @request.start_minute < @end()
}

// A minute is simulated if it's in a permit that counts, or in the 24 hours after one.
spec fn needs_step(permits: [Permit], minute: Minute) -> Bool {
  any permit in permits {
    permit.counts() and permit.request.start_minute <= minute < permit.end() + 24 * 60
  }
}

pub spec fn Permit.runs_in(self, minute: Minute) -> Bool { @counts() and @has(minute) }

spec fn Permit.load_in(self, minute: Minute) -> Int {
  if not @runs_in(minute) { return 0 }
  overloads.load_after(@request.profile.value, minute - @request.start_minute)
}

// The permits that are running add up their loads, and the hottest of their airs applies.
spec fn is_demand_of(simulated: Demand?, permits: [Permit], minute: Minute) -> Bool {
  demand = simulated else return every permit in permits { not permit.runs_in(minute) }
  demand.extra_percent == permits.sum(permit => permit.load_in(minute))
    and (every permit in permits {
      if permit.runs_in(minute) { permit.request.ambient_c <= demand.ambient }
    })
    and any permit in permits {
      permit.runs_in(minute) and permit.request.ambient_c == demand.ambient
    }
}

// No earlier step of the book's simulation fails, this one does, and its figures are the true ones.
pub spec fn Book.first_fails_at(self, step: FailedStep) -> Bool {
  is_first_failure(step, @scenario())
}

spec fn is_first_failure(step: FailedStep, scenario: Scenario) -> Bool {
  minute = minutes.starting_at(step.starts_at) else return false
  simulated = scenario.step_at(minute)
  scenario.passes_until(minute)
    and scenario.fails_at(minute)
    and (step.exceeds == :hot_spot) == scenario.is_too_hot_at(minute)
    and step.hot_spot_c == simulated.hot_spot
    and step.hot_spot_limit_c == scenario.limit_of(minute)
    and minutes.is_in_year(minute, step.year)
    and simulation.is_rounded_up(
      step.aging_hours,
      scenario.aging_before(step.year, minute) + simulated.aging,
    )
    and step.aging_budget_hours == scenario.allowed_in(step.year)
}

// Nobody is refused with figures that look as if they were within the limit.
pub spec fn FailedStep.shows_an_excess(self) -> Bool {
  match @exceeds {
    :hot_spot => @hot_spot_c > @hot_spot_limit_c
    :aging => @aging_hours > @aging_budget_hours
  }
}

pub spec fn Permit.belongs_to(self, member: Str) -> Bool {
  match @handed_to {
    none => @request.requested_by == member
    some(recipient) => recipient == member
  }
}

pub spec fn Book.pending_count(self, member: Str) -> Int {
  @permits.values().count(permit => permit.status == :pending and permit.belongs_to(member))
}

// This permit was pending, and nothing in the book differs but whose it is.
pub spec fn Book.has_only_handed_over(self, before: Book, id: Int) -> Bool {
  identical(self, Book { ..before, permits: @permits })
    and before.permits.get(id) is some(was)
    and @permits.get(id) is some(permit)
    and was.status == :pending
    and permit == Permit { ..was, handed_to: permit.handed_to }
    and every other: Int {
      other == id or @permits.get(other) == before.permits.get(other)
    }
}

// Nothing differs but this permit, any that it has just replaced, and perhaps the aging.
spec fn Book.has_only_changed(self, before: Book, id: Int) -> Bool {
  identical(self, Book { ..before, permits: @permits, aging: @aging })
    and @permits.get(id) is some(permit)
    and every other: Int {
      other == id
        or (permit.status == :approved and permit.request.replaces == other)
        or @permits.get(other) == before.permits.get(other)
    }
}

// This permit has this signature on its decision, which is all that has changed.
spec fn Book.has_only_decided(self, before: Book, id: Int, signature: Signature) -> Bool {
  @has_only_changed(before, id)
    and @permits.get(id) is some(permit)
    and permit.decided_by == signature.by
    and permit.decided_at == signature.at
}

// It's approved, and its last minute hasn't begun.
spec fn Book.can_cut_short(self, id: Int, now: Moment) -> Bool {
  @permits.get(id) is some(permit)
    and permit.status == :approved
    and not @has_begun(permit.request.end() - 1, now)
}

// That permit can be cut short, and it and its replacement haven't both begun.
spec fn Book.can_replace(self, id: Int, replacement: Request, now: Moment) -> Bool {
  @can_cut_short(id, now)
    and not (@has_begun(@permits[id].request.start_minute, now)
      and @has_begun(replacement.start_minute, now))
}

spec fn Book.may_approve(self, signature: Signature, id: Int) -> Bool {
  @permits.get(id) is some(asked)
    and asked.status == :pending
    and asked.request.requested_by != signature.by
    and not asked.belongs_to(signature.by)
    and signature.at < minutes.start_of(asked.request.end())
    and if asked.request.replaces is some(replaced) {
      @can_replace(replaced, asked.request, signature.at)
    }
}

// It's approved if that book is safe, and otherwise refused with the first step that fails there.
spec fn Permit.has_verdict_on(self, supposed: Book) -> Bool {
  match @failed_step {
    none => @status == :approved and supposed.scenario().is_safe()
    some(step) => @status == :refused
      and not supposed.scenario().is_safe()
      and supposed.first_fails_at(step.value)
      and step.value.shows_an_excess()
  }
}

// Any permit that this one replaces has just been withdrawn, and names it in place of a reason.
spec fn Book.has_withdrawn_any_replaced(self, before: Book, id: Int, signature: Signature) -> Bool {
  replaced = @permits[id].request.replaces else return true
  before.is_withdrawal(before.permits[replaced], @permits[replaced], signature)
    and @permits[replaced].replaced_by == id
    and @permits[replaced].withdrawal_reason is none
}

spec fn Book.may_withdraw(self, signature: Signature, is_engineer: Bool, id: Int) -> Bool {
  @permits.get(id) is some(permit)
    and (is_engineer or permit.belongs_to(signature.by))
    and (permit.status == :pending or @can_cut_short(id, signature.at))
}

// The first `count` of this request's minutes have begun, and no more.
spec fn Book.has_begun_just(self, count: Size, request: Request, now: Moment) -> Bool {
  next = request.start_minute + count
  next < request.end() and not @has_begun(next, now) and (count == 0 or @has_begun(next - 1, now))
}

// `after` is `before` withdrawn with this signature. It shows any approval as before, and then
// keeps just the minutes that have begun. A pending one keeps none.
pub spec fn Book.is_withdrawal(self, before: Permit, after: Permit, signature: Signature) -> Bool {
  after.status == :withdrawn
    and after.request == before.request
    and after.handed_to == before.handed_to
    and after.decided_by == before.decided_by
    and after.decided_at == before.decided_at
    and after.withdrawn_by == signature.by
    and after.withdrawn_at == signature.at
    and after.counted_minutes is some(count)
    and match before.status {
      :pending => count == 0
      :approved => @has_begun_just(count, before.request, signature.at)
      :refused | :withdrawn => false
    }
}
