// Why a book's scenario follows the minutes that count, and nothing else.
part of book

// A scenario depends on nothing of the permits but the overloads that count.
proof fn same_counted_minutes(these: [Permit], those: [Permit]) {
  require these.size == those.size
  require every i in 0..these.size {
    identical(these[i].counted_overload(), those[i].counted_overload())
  }

  claim identical(counted_overloads(these), counted_overloads(those))

  if these.size > 0 {
    same_counted_minutes(these[..these.size - 1], those[..those.size - 1])
  }
}

proof fn pending_one_counts_nothing(after: [Permit], before: [Permit]) {
  require after.size == before.size + 1 and after[before.size].status == :pending
  require identical(after[..before.size], before)
  claim identical(counted_overloads(after), counted_overloads(before))
}

proof fn steps_follow_the_permits(scenario: Scenario, permits: [Permit], minute: Minute) {
  require has_each_counted_once(scenario.overloads, permits)
  claim scenario.is_simulated(minute) == needs_step(permits, minute)
  claim is_demand_of(overloads.demand_at(scenario.overloads, minute), permits, minute)

  loads_add_up(scenario.overloads, permits, minute)
}

proof fn loads_add_up(simulated: [Overload], permits: [Permit], minute: Minute) {
  require has_each_counted_once(simulated, permits)
  claim simulated.sum(overload => overload.extra_at(minute))
    == permits.sum(permit => permit.load_in(minute))

  if permits.last() is some(last) {
    earlier = if last.counts() { simulated[..simulated.size - 1] } else { simulated }
    loads_add_up(earlier, permits[..permits.size - 1], minute)
  }
}

proof fn year_ends_with_its_figures(book: Book, scenario: Scenario, year: Int) {
  require identical(scenario.budgets, book.budgets)
  require identical(scenario.timeline, Timeline(book.revisions, book.transformer.figures()))
  claim scenario.allowed_in(year) == book.allowed_in(year)

  last = minutes.new_year(year + 1) - 1
  prove scenario.timeline.period_of(last).figures == book.figures_at(last)
}

proof fn same_figures_give_same_steps(this: Book, that: Book, minute: Minute, now: Moment) {
  require identical(this.permits, that.permits)
  require every earlier: Minute {
    if has_ended(earlier, now) { this.figures_at(earlier) == that.figures_at(earlier) }
  }

  claim if has_ended(minute, now) { this.scenario().agrees_at(minute, that.scenario()) }

  if has_ended(minute, now) {
    simulation.later_minutes_dont_matter(this.scenario(), that.scenario(), minute)
  }
}

// They ask for the same, and the same minutes of it count, up to and including this one.
spec fn Permit.agrees_until(self, minute: Minute, other: Permit) -> Bool {
  identical(@request, other.request)
    and (minute < @request.start_minute
      or (@counts() == other.counts()
        and if @counts() { min(@end(), minute + 1) == min(other.end(), minute + 1) }))
}

spec fn agree_until(these: [Permit], those: [Permit], minute: Minute) -> Bool {
  these.size == those.size and every i in 0..these.size { these[i].agrees_until(minute, those[i]) }
}

proof fn same_past_gives_same_steps(this: Book, that: Book, minute: Minute) {
  spec is_same_past = identical(this.transformer, that.transformer)
    and identical(this.revisions, that.revisions)
    and agree_until(this.permits.values(), that.permits.values(), minute)
  claim if is_same_past { this.scenario().agrees_at(minute, that.scenario()) }

  if is_same_past {
    prove every earlier: Minute {
      if earlier <= minute { this.scenario().has_same_load_at(earlier, that.scenario()) }
    } by {
      same_past_gives_same_load(this, that, earlier)
    }

    simulation.later_minutes_dont_matter(this.scenario(), that.scenario(), minute)
  }
}

proof fn same_past_gives_same_load(this: Book, that: Book, minute: Minute) {
  claim if agree_until(this.permits.values(), that.permits.values(), minute) {
    this.scenario().has_same_load_at(minute, that.scenario())
  }

  (these, those) = (this.permits.values(), that.permits.values())
  if agree_until(these, those, minute) {
    same_past_needs_same_step(these, those, minute)
    same_past_gives_same_demand(
      these,
      those,
      minute,
      overloads.demand_at(this.scenario().overloads, minute),
      overloads.demand_at(that.scenario().overloads, minute),
    )
  }
}

proof fn same_past_needs_same_step(these: [Permit], those: [Permit], minute: Minute) {
  require agree_until(these, those, minute)
  claim needs_step(these, minute) == needs_step(those, minute)
}

proof fn same_past_gives_same_demand(
  these: [Permit],
  those: [Permit],
  minute: Minute,
  this: Demand?,
  that: Demand?,
) {
  require agree_until(these, those, minute)
  require is_demand_of(this, these, minute), is_demand_of(that, those, minute)
  claim this == that

  prove every i in 0..these.size { these[i].runs_in(minute) == those[i].runs_in(minute) }
}

// A member's count can't rise unless some permit becomes pending and theirs.
proof fn no_more_pending(after: [Permit], before: [Permit], member: Str) {
  claim if after.size == before.size and every i in 0..after.size {
    if after[i].status == :pending and after[i].belongs_to(member) { after[i] == before[i] }
  } {
    after.count(permit => permit.status == :pending and permit.belongs_to(member))
      <= before.count(permit => permit.status == :pending and permit.belongs_to(member))
  }

  if after.size > 0 and before.size > 0 {
    no_more_pending(after[..after.size - 1], before[..before.size - 1], member)
  }
}
