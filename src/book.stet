// A transformer's book is all that the desk knows about it. Each change to one is a plain
// function in book/, and books.stet saves it.
import error
import json { AsText, Json }
import maps
import sql { Row }
import unicode
import ./minutes { Minute, Span }
import ./overloads { Overload, Profile, StartMinute }
import ./simulation { Aging, Breach, Budget, BudgetHours, Cause, HotSpotLimit, Hours, Scenario }
import ./thermal { Ambient, Celsius, Demand, Model, Ratings }
import ./timeline { Figures, Timeline }

part book/permit, book/failed_step
part book/pending, book/deciding, book/withdrawing, book/revising
part book_specs, proofs/book

type Name = Text where 1 <= it.char_count() <= 100 and it == unicode.trim(it)

pub data Transformer {
  name: Name,
  hot_spot_limit_c: HotSpotLimit,
  yearly_aging_budget_hours: BudgetHours,
  ratings: Ratings,
}

pub Transformer is Json
pub Transformer is Row

fn Transformer.figures(self) -> Figures {
  Figures {
    hot_spot_limit_c: @hot_spot_limit_c,
    yearly_aging_budget_hours: @yearly_aging_budget_hours,
    ratings: @ratings,
  }
}

// `permits` has every permit with minutes that count, and may leave out any other. `aging` is what
// those add up to in each year, kept so that a report on every transformer needn't simulate them
// all.
pub data Book {
  transformer: Transformer,
  revisions: Map<Int, Figures> = Map(),  // earlier figures, by the minute they were replaced in
  budgets: Map<Int, Budget> = Map(),     // by year
  permits: Map<Int, Permit> = Map(),
  aging: Map<Int, Aging> = Map(),
}

pub fn Book.scenario(self) -> Scenario {
  claim never panics
  claim every minute: Minute {
    identical(result.timeline.period_of(minute).model, Model(@figures_at(minute).ratings))
      and result.limit_of(minute) == @figures_at(minute).hot_spot_limit_c
  }

  claim every year: Int { result.allowed_in(year) == @allowed_in(year) } by {
    year_ends_with_its_figures(self, result, year)
  }

  claim has_each_counted_once(result.overloads, @permits.values())
  claim every minute: Minute {
    result.is_simulated(minute) == needs_step(@permits.values(), minute)
      and is_demand_of(overloads.demand_at(result.overloads, minute), @permits.values(), minute)
  } by {
    steps_follow_the_permits(result, @permits.values(), minute)
  }

  Scenario {
    timeline: Timeline(@revisions, @transformer.figures()),
    budgets: @budgets,
    overloads: counted_overloads(@permits.values()),
  }
}

fn counted_overloads(permits: [Permit]) -> List<Overload> {
  claim has_each_counted_once(result, permits)

  permits.filter_map(permit => permit.counted_overload())
}

// The last revision may have been dated by a clock that's ahead of this one.
fn Book.current_minute(self, now: Moment) -> Int {
  claim every minute: Int { (minute <= result) == @has_begun(minute, now) }

  this_minute = minutes.number_at(now)
  max(this_minute, @revisions.keys().max() else this_minute)
}

// The minutes that count stay within the limits, and age the transformer as `aging` says.
pub spec fn Book.keeps_limits(self) -> Bool { is_safe_with_totals(@scenario(), @aging) }

spec fn is_safe_with_totals(scenario: Scenario, aging: Map<Int, Aging>) -> Bool {
  scenario.is_safe() and every year: Int {
    simulation.aging_in(aging, year).ms == scenario.total_aging(year)
  }
}

// The same as a test, which a book also has to pass each time that it's saved.
pub fn Book.is_sound(self) -> Bool {
  claim never panics
  claim result == @keeps_limits()

  :within_limits(aging) = @scenario().run() else return false
  (aging.keys() + @aging.keys()).all(
    year => simulation.aging_in(aging, year) == simulation.aging_in(@aging, year)
  )
}

fn Book.simulate_again(edit self) {
  claim if succeeds { @keeps_limits() }

  scenario = @scenario()
  match scenario.run() {
    :within_limits(aging) => @aging = aging
    :breached(breach) => fail FailedStep(breach, scenario)
  }
}

// A book starts out within its limits, and books.stet proves that every change keeps it so.
pub proof fn new_book_keeps_limits(transformer: Transformer) {
  claim Book { transformer }.keeps_limits()
}
