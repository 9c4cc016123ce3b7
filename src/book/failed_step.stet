// What the desk says of a simulation that fails.
part of book

// The first step that fails, beside the limits as they were then. It may be in the minutes of
// another permit, which this one would have left too little room for.
pub data FailedStep {
  starts_at: Moment,
  exceeds: Cause,
  hot_spot_c: Celsius,
  hot_spot_limit_c: Celsius,
  year: Int,
  aging_hours: Hours,
  aging_budget_hours: Hours,
}

pub FailedStep is Json

pub fn FailedStep.explanation(self) -> Text {
  excess = match @exceeds {
    :hot_spot => "the hot-spot reaches {@hot_spot_c} °C, over the limit of {@hot_spot_limit_c} °C"
    :aging =>
      "aging in {@year} reaches {@aging_hours} h, over the budget of {@aging_budget_hours} h"
  }

  "In the minute from {@starts_at}, {excess}."
}

pub fn FailedStep.new(breach: Breach, scenario: Scenario) -> FailedStep {
  year = minutes.year_of(breach.minute)
  FailedStep {
    starts_at: minutes.start_of(breach.minute),
    exceeds: breach.cause,
    hot_spot_c: breach.hot_spot,
    hot_spot_limit_c: scenario.limit_at(breach.minute),
    year,
    aging_hours: breach.aging.hours(),
    aging_budget_hours: scenario.budget(year),
  }
}
