// Runs a transformer's overloads through the thermal model together, in steps of one minute.
import json { Json }
import sql { Row }
import ./minutes { Minute, Span }
import ./overloads { Overload }
import ./thermal { Celsius, Demand, Heat, Model, Step }

pub type HotSpotLimit = Celsius where 1 <= it <= 200

// Hours of life at the rated hot-spot.
pub type Hours = Decimal(3)
pub type BudgetHours = Hours where 0 <= it <= 200_000

const ms_per_thousandth_hour = 3_600

pub data Budget is Json, Row { hours: BudgetHours }

// The budgets are by year. A year that has none gets the usual one.
pub data Limits { hot_spot: HotSpotLimit, usual_budget: BudgetHours, budgets: Map<Int, Budget> }

pub fn Limits.budget(self, year: Int) -> BudgetHours {
  @budgets.get(year)?.hours else @usual_budget
}

pub data Aging is Row { ms: Int }

// Rounded up, so that aging which is over a budget never looks as if it's within it.
pub fn Aging.hours(self) -> Hours { Hours.units(@ms.ceil_div(ms_per_thousandth_hour)) }

pub fn aging_in(by_year: Map<Int, Aging>, year: Int) -> Aging {
  by_year.get(year) else Aging { ms: 0 }
}

pub type Cause = hot_spot | aging

// A step that fails. The aging is its year's, up to the end of that step.
pub data Breach { minute: Minute, cause: Cause, hot_spot: Celsius, aging: Aging }

pub type Outcome = within_limits(Map<Int, Aging>) | breached(Breach)

pub data Scenario { model: Model, limits: Limits, overloads: List<Overload> }

pub fn Scenario.run(self) -> Outcome {
  @run_and_watch((_, _) => {})
}

// Gives `watch` each step in turn, up to and including the first that fails.
//
// Only the overloads' windows are simulated. Any heat that's left at the end of one is carried to
// the next, however far off that is, which errs on the hot side.
pub fn Scenario.run_and_watch(self, watch: fn(Minute, Step)) -> Outcome {
  var progress = Progress { heat: @model.at_rest(), aging: Map() }
  for window in minutes.without_repeats(@overloads.map(overload => overload.window())) {
    nearby = @overloads.filter(overload => overload.span().overlaps(window))
    for minute in window.start..window.end {
      step = @model.step(progress.heat, overloads.demand_at(nearby, minute))
      watch(minute, step)
      if progress.record(step, minute, @limits) is some(breach) { return :breached(breach) }
    }
  }

  :within_limits(progress.aging)
}

type Progress { heat: Heat, aging: Map<Int, Aging> }

// If a step is over both limits, it's the hot-spot that is named.
fn Progress.record(edit self, step: Step, minute: Minute, limits: Limits) -> Breach? {
  year = minutes.year_of(minute)
  aging = Aging { ms: aging_in(@aging, year).ms + step.aging }
  @heat = step.heat
  @aging[year] = aging
  if step.hot_spot > limits.hot_spot {
    return Breach { minute, cause: :hot_spot, hot_spot: step.hot_spot, aging }
  }

  if aging.ms > limits.budget(year).units * ms_per_thousandth_hour {
    return Breach { minute, cause: :aging, hot_spot: step.hot_spot, aging }
  }

  none
}
