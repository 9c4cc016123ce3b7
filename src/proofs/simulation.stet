// Why running the windows one by one is the same as walking through every minute.
part of simulation

spec fn Scenario.has_reached(self, progress: Progress, minute: Minute) -> Bool {
  @passes_until(minute)
    and identical(progress.heat, @heat_before(minute))
    and progress.budget == @allowed_in(progress.year)
    and every year: Int {
      aging_in(progress.aging, year).ms == @aging_before(year, minute)
    }
}

spec fn Scenario.has_windows(self, windows: [Span]) -> Bool {
  minutes.are_in_order(windows)
    and every minute: Minute { minutes.cover(windows, minute) == @is_simulated(minute) }
}

// Where the first `count` windows end, and where the next one starts.
spec fn end_of(windows: [Span], count: Int) -> Minute {
  if 1 <= count <= windows.size { windows[count - 1].end } else { 0 }
}

spec fn start_after(windows: [Span], count: Int) -> Minute {
  if 0 <= count < windows.size { windows[count].start } else { minutes.end_of_time }
}

proof fn skip_to_window(scenario: Scenario, progress: Progress, windows: [Span], at: Int) {
  require scenario.has_windows(windows), 0 <= at <= windows.size
  require scenario.has_reached(progress, end_of(windows, at))
  claim scenario.has_reached(progress, start_after(windows, at))

  skip_gap(scenario, progress, end_of(windows, at), start_after(windows, at))
}

proof fn skip_gap(scenario: Scenario, progress: Progress, start: Minute, end: Minute) {
  require start <= end, scenario.has_reached(progress, start)
  require every minute: Minute {
    if start <= minute < end { not scenario.is_simulated(minute) }
  }

  claim scenario.has_reached(progress, end)

  if start < end { skip_gap(scenario, progress, start, end - 1) }
}

proof fn passing_is_safety(scenario: Scenario, outcome: Outcome) {
  require scenario.ends_in(outcome)
  claim (outcome is :within_limits(_)) == scenario.is_safe()

  if outcome is :breached(breach) {
    aging_only_grows(
      scenario,
      minutes.year_of(breach.minute),
      breach.minute + 1,
      minutes.end_of_time,
    )
  } else {
    prove every year: Int {
      not scenario.is_over_budget(year, scenario.total_aging(year))
    } by {
      stays_within_budget(scenario, year, minutes.end_of_time)
    }
  }
}

proof fn aging_only_grows(scenario: Scenario, year: Int, start: Minute, end: Minute) {
  require start <= end
  claim scenario.aging_before(year, start) <= scenario.aging_before(year, end)

  if start < end { aging_only_grows(scenario, year, start, end - 1) }
}

proof fn stays_within_budget(scenario: Scenario, year: Int, end: Minute) {
  require scenario.passes_until(end)
  claim not scenario.is_over_budget(year, scenario.aging_before(year, end))

  if end > 0 { stays_within_budget(scenario, year, end - 1) }
}

pub spec fn Scenario.has_same_load_at(self, minute: Minute, other: Scenario) -> Bool {
  @is_simulated(minute) == other.is_simulated(minute)
    and overloads.demand_at(@overloads, minute) == overloads.demand_at(other.overloads, minute)
}

// A step depends on no figures or loads but those of its own minute and earlier ones.
pub proof fn later_minutes_dont_matter(this: Scenario, that: Scenario, minute: Minute) {
  require every earlier: Minute {
    if earlier <= minute {
      identical(this.timeline.period_of(earlier), that.timeline.period_of(earlier))
        and this.has_same_load_at(earlier, that)
    }
  }

  claim this.agrees_at(minute, that)
  claim identical(this.heat_before(minute), that.heat_before(minute))

  if minute > 0 { later_minutes_dont_matter(this, that, minute - 1) }
}
