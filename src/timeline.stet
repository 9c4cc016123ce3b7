// Which of a transformer's figures are in force in each minute.
import json { Json }
import sql { Row }
import ./simulation { BudgetHours, HotSpotLimit }
import ./thermal { Model, Ratings }

// All that a revision can change, apart from the name.
pub data Figures {
  hot_spot_limit_c: HotSpotLimit,
  yearly_aging_budget_hours: BudgetHours,
  ratings: Ratings,
}

pub Figures is Json
pub Figures is Row

// Figures, with the model of their ratings.
pub data Period { figures: Figures, model: Model }

pub fn Period.new(figures: Figures) -> Period { Period { figures, model: Model(figures.ratings) } }

// Each period lasts until the minute at its position in `ends`, and the last goes on for ever.
pub type Timeline { ends: List<Int>, periods: List<Period> }
  claim @ends.is_sorted() and @periods.size == @ends.size + 1

// `replaced` has the earlier figures, by the minute in which they were replaced.
pub fn Timeline.new(replaced: Map<Int, Figures>, latest: Figures) -> Timeline {
  claim never panics
  claim every minute: Int {
    identical(result.period_of(minute), Period(in_force(replaced, latest, minute)))
  }

  ends = replaced.keys().sorted()
  Timeline { ends, periods: ends.map(end => Period(replaced[end])) + [Period(latest)] }
}

pub fn Timeline.at(self, minute: Int) -> read Period {
  claim never panics
  claim identical(result, @period_of(minute))

  @periods[@ends.partition_point(end => end <= minute)]
}

pub spec fn Timeline.period_of(self, minute: Int) -> Period {
  opaque
  @periods[@ends.find_where(end => minute < end) else @ends.size]
}

// A minute has the figures that were the next to be replaced after it, or else the latest.
pub spec fn in_force(replaced: Map<Int, Figures>, latest: Figures, minute: Int) -> Figures {
  opaque
  next = next_change(replaced, minute) else return latest
  replaced.get(next) else latest
}

spec fn next_change(replaced: Map<Int, Figures>, minute: Int) -> Int? {
  opaque

  claim if result is some(next) { replaced.has(next) and minute < next }
  claim every until: Int {
    if replaced.has(until) and minute < until { result is some(next) and next <= until }
  }

  replaced.keys().filter(until => until > minute).min()
}

// Keeps what's needed of `latest`, which gives way to `revised` from the minute `start`.
pub fn note_change(
  edit replaced: Map<Int, Figures>,
  start: Int,
  latest: Figures,
  revised: Figures,
) {
  proved require every until, _ in replaced { until <= start }
  claim never panics
  claim every minute: Int {
    in_force(replaced, revised, minute)
      == if minute < start { in_force(old replaced, latest, minute) } else { revised }
  }

  // This minute is listed just if its figures now differ from the last one's.
  claim replaced.has(start) == (in_force(old replaced, latest, start - 1) != revised)
  claim every other: Int {
    other == start or replaced.get(other) == (old replaced).get(other)
  }

  // Figures that are replaced in the minute that they were given in were never in force.
  previous = replaced.swap_remove(start) else latest
  if previous != revised { replaced[start] = previous }
}
