// Which of a transformer's figures are in force in each minute.
import json { Json }
import sql { Row }
import ./simulation { BudgetHours, HotSpotLimit }
import ./thermal { Model, Ratings }

// All that a revision can change, apart from the name.
pub data Figures {
  hot_spot_limit_c: HotSpotLimit,
  yearly_aging_budget_hours: BudgetHours,
  ratings: Ratings,
}

pub Figures is Json
pub Figures is Row

// Figures, with the model of their ratings.
pub data Period { figures: Figures, model: Model }

pub fn Period.new(figures: Figures) -> Period { Period { figures, model: Model(figures.ratings) } }

// Each period lasts until the minute at its position in `ends`, and the last goes on for ever.
pub type Timeline { ends: List<Int>, periods: List<Period> }
  claim @ends.is_sorted() and @periods.size == @ends.size + 1

// `replaced` has the earlier figures, by the minute in which they were replaced.
pub fn Timeline.new(replaced: Map<Int, Figures>, latest: Figures) -> Timeline {
  claim never panics
  claim every minute: Int {
    identical(result.at(minute), Period(in_force(replaced, latest, minute)))
  }

  ends = replaced.keys().sorted()
  Timeline { ends, periods: ends.map(end => Period(replaced[end])) + [Period(latest)] }
}

pub fn Timeline.at(self, minute: Int) -> read Period {
  @periods[@ends.partition_point(end => end <= minute)]
}

// A minute has the figures that were the next to be replaced after it, or else the latest.
pub spec fn in_force(replaced: Map<Int, Figures>, latest: Figures, minute: Int) -> Figures {
  next = replaced.keys().filter(until => until > minute).min() else return latest
  replaced.get(next) else latest
}
