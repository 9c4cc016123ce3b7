// The terms of the claims about a book. They're worded from what's saved, and don't share the code
// that turns a book into a scenario.
part of book

pub spec fn Book.latest_figures(self) -> Figures {
  Transformer { hot_spot_limit_c, yearly_aging_budget_hours, ratings, .. } = @transformer
  Figures { hot_spot_limit_c, yearly_aging_budget_hours, ratings }
}

pub spec fn Book.figures_at(self, minute: Int) -> Figures {
  timeline.in_force(@revisions, @latest_figures(), minute)
}

pub spec fn Book.allowed_in(self, year: Int) -> BudgetHours {
  if @budgets.has(year) { return @budgets[year].hours }
  @figures_at(minutes.new_year(year + 1) - 1).yearly_aging_budget_hours
}

spec fn has_ended(minute: Int, now: Moment) -> Bool { (minute + 1) * 60_000_000 <= now.micros() }

// The minute has ended by this clock, or by the one that dated an earlier revision.
pub spec fn Book.has_passed(self, minute: Int, now: Moment) -> Bool {
  has_ended(minute, now) or any until, _ in @revisions { minute < until }
}

spec fn Book.lists_each_change(self) -> Bool {
  every minute: Int {
    @revisions.has(minute) == (@figures_at(minute - 1) != @figures_at(minute))
  }
}

// There's one overload for each approved permit, even if two are alike, and none for any other.
spec fn has_each_approved_once(simulated: [Overload], permits: [Permit]) -> Bool {
  approved = permits.filter(permit => permit.status == :approved)
  simulated.size == approved.size and every i in 0..approved.size {
    Request { start_minute, ambient_c, profile, .. } = approved[i].request
    simulated[i].is_as_asked(start_minute, ambient_c, profile.value)
  }
}

spec fn Request.end(self) -> Int { @start_minute + overloads.length_of(@profile.value) }

pub spec fn Request.has(self, minute: Minute) -> Bool { @start_minute <= minute < @end() }

// A minute is simulated if it's in an approved permit, or in the 24 hours after one.
spec fn needs_step(permits: [Permit], minute: Minute) -> Bool {
  any permit in permits {
    permit.status == :approved
      and permit.request.start_minute <= minute < permit.request.end() + 24 * 60
  }
}

spec fn Permit.runs_in(self, minute: Minute) -> Bool {
  @status == :approved and @request.has(minute)
}

spec fn Permit.load_in(self, minute: Minute) -> Int {
  if @status != :approved { return 0 }
  overloads.load_after(@request.profile.value, minute - @request.start_minute)
}

// The approved permits that are running add up their loads, and the hottest of their airs applies.
spec fn is_demand_of(simulated: Demand?, permits: [Permit], minute: Minute) -> Bool {
  demand = simulated else return every permit in permits { not permit.runs_in(minute) }
  demand.extra_percent == permits.sum(permit => permit.load_in(minute))
    and (every permit in permits {
      if permit.runs_in(minute) { permit.request.ambient_c <= demand.ambient }
    })
    and any permit in permits {
      permit.runs_in(minute) and permit.request.ambient_c == demand.ambient
    }
}

// No earlier step of the book's simulation fails, this one does, and its figures are the true ones.
pub spec fn Book.first_fails_at(self, step: FailedStep) -> Bool {
  is_first_failure(step, @scenario())
}

spec fn is_first_failure(step: FailedStep, scenario: Scenario) -> Bool {
  minute = minutes.starting_at(step.starts_at) else return false
  simulated = scenario.step_at(minute)
  scenario.passes_until(minute)
    and scenario.fails_at(minute)
    and (step.exceeds == :hot_spot) == scenario.is_too_hot_at(minute)
    and step.hot_spot_c == simulated.hot_spot
    and step.hot_spot_limit_c == scenario.limit_of(minute)
    and minutes.is_in_year(minute, step.year)
    and simulation.is_rounded_up(
      step.aging_hours,
      scenario.aging_before(step.year, minute) + simulated.aging,
    )
    and step.aging_budget_hours == scenario.allowed_in(step.year)
}

// Nobody is refused with figures that look as if they were within the limit.
pub spec fn FailedStep.shows_an_excess(self) -> Bool {
  match @exceeds {
    :hot_spot => @hot_spot_c > @hot_spot_limit_c
    :aging => @aging_hours > @aging_budget_hours
  }
}

spec fn Book.pending_count(self, member: Str) -> Int {
  @permits.values()
    .count(permit => permit.status == :pending and permit.request.requested_by == member)
}

// This permit has this signature on its decision. Nothing else differs, except perhaps the aging.
spec fn Book.has_only_decided(self, before: Book, id: Int, signature: Signature) -> Bool {
  identical(self, Book { ..before, permits: @permits, aging: @aging })
    and (every other: Int {
      other == id or @permits.get(other) == before.permits.get(other)
    })
    and @permits.get(id) is some(permit)
    and permit.decided_by == signature.by
    and permit.decided_at == signature.at
}
