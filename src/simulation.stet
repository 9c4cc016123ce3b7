// Runs a transformer's overloads through the thermal model together, in steps of one minute.
import json { Json }
import sql { Row }
import ./minutes { Minute, Span, Year }
import ./overloads { Overload }
import ./thermal { Celsius, Heat, Step }
import ./timeline { Timeline }

part proofs/simulation

pub type HotSpotLimit = Celsius where 1 <= it <= 200

// Hours of life at the rated hot-spot.
pub type Hours = Decimal(3)
pub type BudgetHours = Hours where 0 <= it <= 200_000

const ms_per_thousandth_hour = 3_600

pub data Budget is Json, Row { hours: BudgetHours }

pub data Aging is Row { ms: Int }

// Rounded up, so that aging which is over a budget never looks as if it's within it.
pub fn Aging.hours(self) -> Hours {
  claim is_rounded_up(result, @ms)

  Hours.units(@ms.ceil_div(ms_per_thousandth_hour))
}

pub spec fn is_rounded_up(hours: Hours, ms: Int) -> Bool {
  (hours.units - 1) * 3_600 < ms <= hours.units * 3_600
}

pub fn aging_in(by_year: Map<Int, Aging>, year: Int) -> Aging {
  claim result.ms == if by_year.has(year) { by_year[year].ms } else { 0 }

  by_year.get(year) else Aging { ms: 0 }
}

pub type Cause = hot_spot | aging

// A step that fails. The aging is its year's, up to the end of that step.
pub data Breach { minute: Minute, cause: Cause, hot_spot: Celsius, aging: Aging }

pub type Outcome = within_limits(Map<Int, Aging>) | breached(Breach)

// The budgets are by year.
pub data Scenario { timeline: Timeline, budgets: Map<Int, Budget>, overloads: List<Overload> }

pub fn Scenario.limit_at(self, minute: Minute) -> HotSpotLimit {
  claim result == @limit_of(minute)

  @timeline.at(minute).figures.hot_spot_limit_c
}

// A year that has no budget of its own gets the usual one that's in force at its end.
pub fn Scenario.budget(self, year: Year) -> BudgetHours {
  claim result == @allowed_in(year)

  if @budgets.get(year) is some(own) { return own.hours }
  @timeline.at(minutes.last_in(year)).figures.yearly_aging_budget_hours
}

pub spec fn Scenario.limit_of(self, minute: Minute) -> HotSpotLimit {
  @timeline.period_of(minute).figures.hot_spot_limit_c
}

pub spec fn Scenario.allowed_in(self, year: Int) -> BudgetHours {
  if @budgets.has(year) { return @budgets[year].hours }
  @timeline.period_of(minutes.new_year(year + 1) - 1).figures.yearly_aging_budget_hours
}

// ## What a simulation means
// These walk through every minute since 1970, with every overload in view.

pub spec fn Scenario.is_simulated(self, minute: Minute) -> Bool {
  any overload in @overloads { overload.window().has(minute) }
}

spec fn Scenario.heat_before(self, minute: Minute) -> Heat {
  if minute == 0 { return @timeline.period_of(0).model.at_rest() }
  (previous, heat) = (minute - 1, @heat_before(minute - 1))
  if not @is_simulated(previous) { return heat }
  @timeline.period_of(previous).model.step(heat, overloads.demand_at(@overloads, previous)).heat
}

pub spec fn Scenario.step_at(self, minute: Minute) -> Step {
  @timeline.period_of(minute).model
    .step(@heat_before(minute), overloads.demand_at(@overloads, minute))
}

// The year's aging in the steps before this minute.
pub spec fn Scenario.aging_before(self, year: Int, minute: Minute) -> Int {
  if minute == 0 { return 0 }
  previous = minute - 1
  counts = @is_simulated(previous) and minutes.is_in_year(previous, year)
  @aging_before(year, previous) + if counts { @step_at(previous).aging } else { 0 }
}

pub spec fn Scenario.total_aging(self, year: Int) -> Int {
  @aging_before(year, minutes.end_of_time)
}

pub spec fn Scenario.is_too_hot_at(self, minute: Minute) -> Bool {
  @is_simulated(minute) and @step_at(minute).hot_spot > @limit_of(minute)
}

pub spec fn Scenario.is_over_budget(self, year: Int, ms: Int) -> Bool {
  ms > @allowed_in(year).units * 3_600
}

pub spec fn Scenario.fails_at(self, minute: Minute) -> Bool {
  year = minutes.year_of(minute)
  @is_too_hot_at(minute)
    or (@is_simulated(minute)
      and @is_over_budget(year, @aging_before(year, minute) + @step_at(minute).aging))
}

pub spec fn Scenario.passes_until(self, end: Minute) -> Bool {
  every minute: Minute {
    if minute < end { not @fails_at(minute) }
  }
}

pub spec fn Scenario.ends_in(self, outcome: Outcome) -> Bool {
  match outcome {
    :within_limits(by_year) => @passes_until(minutes.end_of_time)
      and every year: Int { aging_in(by_year, year).ms == @total_aging(year) }
    :breached(breach) => @passes_until(breach.minute) and @is_described_by(breach)
  }
}

spec fn Scenario.is_described_by(self, breach: Breach) -> Bool {
  (minute, step) = (breach.minute, @step_at(breach.minute))
  @fails_at(minute)
    and (breach.cause == :hot_spot) == @is_too_hot_at(minute)
    and breach.hot_spot == step.hot_spot
    and breach.aging.ms == @aging_before(minutes.year_of(minute), minute) + step.aging
}

// This minute has the same hot-spot, aging and limit in both.
pub spec fn Scenario.agrees_at(self, minute: Minute, other: Scenario) -> Bool {
  @is_simulated(minute) == other.is_simulated(minute)
    and identical(@step_at(minute), other.step_at(minute))
    and @limit_of(minute) == other.limit_of(minute)
}

// The harm that the desk is there to prevent.
pub spec fn Scenario.is_safe(self) -> Bool {
  (every minute: Minute { not @is_too_hot_at(minute) })
    and every year: Int { not @is_over_budget(year, @total_aging(year)) }
}

// ## Running one

pub fn Scenario.run(self) -> Outcome {
  claim @ends_in(result)
  claim (result is :within_limits(_)) == @is_safe()

  @run_and_watch((_, _) => {})
}

// Gives `watch` each step in turn, up to and including the first that fails.
//
// Only the overloads' windows are simulated. Any heat that's left at the end of one is carried to
// the next, however far off that is, which errs on the hot side.
pub fn Scenario.run_and_watch(self, watch: fn(Minute, Step)) -> Outcome {
  claim @ends_in(result)
  claim (result is :within_limits(_)) == @is_safe() by { passing_is_safety(self, result) }

  windows = @windows()
  var progress = Progress {
    heat: @timeline.at(0).model.at_rest(),
    aging: Map(),
    year: 1970,
    budget: @budget(1970),
  }

  for at, window in windows {
    // Nothing is simulated between two windows, so this also holds where the next one starts.
    invariant @has_reached(progress, end_of(windows, at))

    proof skip_to_window(self, progress, windows, at)
    if @run_window(edit progress, window, watch) is some(breach) { return :breached(breach) }
  }

  proof skip_to_window(self, progress, windows, windows.size)
  :within_limits(progress.aging)
}

fn Scenario.windows(self) -> List<Span> {
  claim @has_windows(result)

  minutes.without_repeats(@overloads.map(overload => overload.window()))
}

fn Scenario.run_window(
  self,
  edit progress: Progress,
  window: Span,
  watch: fn(Minute, Step),
) -> Breach? {
  proved require @has_reached(progress, window.start)
  proved require every minute: Minute {
    if window.has(minute) { @is_simulated(minute) }
  }

  claim match result {
    none => @has_reached(progress, window.end)
    some(breach) => @ends_in(:breached(breach))
  }

  nearby = @overloads.filter(overload => overload.span().overlaps(window))
  for minute in window.start..window.end {
    // Each earlier minute has had exactly one step, and none of those failed.
    invariant @has_reached(progress, minute)

    proof overloads.only_nearby_ones_matter(@overloads, window, minute)
    step = @timeline.at(minute).model.step(progress.heat, overloads.demand_at(nearby, minute))
    watch(minute, step)
    if @record(edit progress, step, minute) is some(breach) { return breach }
  }

  none
}

// The latest step's year is kept with its budget, which takes too long to find at every step.
type Progress { heat: Heat, aging: Map<Int, Aging>, year: Year, budget: BudgetHours }

// If a step is over both limits, it's the hot-spot that is named.
fn Scenario.record(self, edit progress: Progress, step: Step, minute: Minute) -> Breach? {
  proved require @has_reached(progress, minute) and @is_simulated(minute)
  proved require identical(step, @step_at(minute))
  claim match result {
    none => @has_reached(progress, minute + 1)
    some(breach) => @ends_in(:breached(breach))
  }

  year = minutes.year_of(minute)
  if year != progress.year {
    progress.year = year
    progress.budget = @budget(year)
  }

  proof stays_within_budget(self, year, minute)
  aging = Aging { ms: aging_in(progress.aging, year).ms + step.aging }
  progress.heat = step.heat
  progress.aging[year] = aging
  if step.hot_spot > @limit_at(minute) {
    return Breach { minute, cause: :hot_spot, hot_spot: step.hot_spot, aging }
  }

  if aging.ms > progress.budget.units * ms_per_thousandth_hour {
    return Breach { minute, cause: :aging, hot_spot: step.hot_spot, aging }
  }

  none
}
