// Why a book's scenario follows its approved permits, and nothing else.
part of book

// A scenario depends on nothing of the permits but which are approved, and what those ask for.
proof fn same_approvals(these: [Permit], those: [Permit]) {
  require these.size == those.size
  require every i in 0..these.size {
    (these[i].status == :approved) == (those[i].status == :approved)
      and identical(these[i].request, those[i].request)
  }

  claim identical(counted_overloads(these), counted_overloads(those))

  if these.size > 0 {
    same_approvals(these[..these.size - 1], those[..those.size - 1])
  }
}

proof fn steps_follow_the_permits(scenario: Scenario, permits: [Permit], minute: Minute) {
  require has_each_approved_once(scenario.overloads, permits)
  claim scenario.is_simulated(minute) == needs_step(permits, minute)
  claim is_demand_of(overloads.demand_at(scenario.overloads, minute), permits, minute)

  loads_add_up(scenario.overloads, permits, minute)
}

proof fn loads_add_up(simulated: [Overload], permits: [Permit], minute: Minute) {
  require has_each_approved_once(simulated, permits)
  claim simulated.sum(overload => overload.extra_at(minute))
    == permits.sum(permit => permit.load_in(minute))

  if permits.last() is some(last) {
    earlier = if last.status == :approved { simulated[..simulated.size - 1] } else { simulated }
    loads_add_up(earlier, permits[..permits.size - 1], minute)
  }
}

proof fn year_ends_with_its_figures(book: Book, scenario: Scenario, year: Int) {
  require identical(scenario.budgets, book.budgets)
  require identical(scenario.timeline, Timeline(book.revisions, book.transformer.figures()))
  claim scenario.allowed_in(year) == book.allowed_in(year)

  last = minutes.new_year(year + 1) - 1
  prove scenario.timeline.period_of(last).figures == book.figures_at(last)
}

proof fn same_figures_give_same_steps(this: Book, that: Book, minute: Minute, now: Moment) {
  require identical(this.permits, that.permits)
  require every earlier: Minute {
    if has_ended(earlier, now) { this.figures_at(earlier) == that.figures_at(earlier) }
  }

  claim if has_ended(minute, now) { this.scenario().agrees_at(minute, that.scenario()) }

  if has_ended(minute, now) {
    simulation.later_figures_dont_matter(this.scenario(), that.scenario(), minute)
  }
}
