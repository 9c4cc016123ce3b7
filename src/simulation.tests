import random
import ./overloads { ExtraPercent, Segment }
import ./thermal { Ambient, Ratings, Ratio }
import ./timeline { Figures }

const ratings = Ratings {
  normal_load_percent: 70,
  top_oil_rise_c: 55,
  hot_spot_rise_c: 25,
  loss_ratio: 5,
  oil_time_constant_minutes: 180,
  winding_time_constant_minutes: 5,
}

const new_year = 30_504_960  // 2028-01-01T00:00:00Z
const summer = new_year - 260_000

fn flat(start: Int, length: Int, extra_percent: ExtraPercent, ambient: Ambient = 30) -> Overload {
  Overload(start, ambient, [Segment { minutes: length, extra_percent }])
}

fn outcome(
  all: List<Overload>,
  hot_spot: HotSpotLimit = 140,
  usual_budget: BudgetHours = 1_000,
  budgets: Map<Int, Budget> = Map(),
  rated: Ratings = ratings,
) -> Outcome {
  Scenario {
    timeline: Timeline(Map(), figures(hot_spot, usual_budget, rated)),
    budgets,
    overloads: all,
  }.run()
}

fn figures(hot_spot: HotSpotLimit, usual_budget: BudgetHours, rated: Ratings = ratings) -> Figures {
  Figures { hot_spot_limit_c: hot_spot, yearly_aging_budget_hours: usual_budget, ratings: rated }
}

fn revised(all: List<Overload>, replaced: [(Int, Figures)], latest: Figures) -> Outcome {
  Scenario {
    timeline: Timeline(Map.of_pairs(replaced), latest),
    budgets: Map(),
    overloads: all,
  }.run()
}

fn hours_in(year: Int, result: Outcome) -> Hours {
  :within_limits(by_year) = result else panic("it's within the limits")
  aging_in(by_year, year).hours()
}

expect outcome([], usual_budget: 0) == :within_limits(Map())

test "a breach names the first minute that is too hot" {
  // The closed form gives 139.99 °C after 102 minutes, and 140.18 °C after 103.
  expect outcome([flat(summer, 102, 80)]) is :within_limits(_)
  :breached(breach) = outcome([flat(summer, each(103, 600), 80)]) else panic("it's too hot")
  expect breach.minute == summer + 102 and breach.cause == :hot_spot and breach.hot_spot == 140.2
}

test "a hot-spot may reach the limit exactly" {
  expect outcome([flat(summer, 180, 80)], hot_spot: 152.4) is :within_limits(_)
  expect outcome([flat(summer, 180, 80)], hot_spot: 152.3) is :breached(_)
}

test "overloads that are safe alone fail together" {
  (first, second) = (flat(summer, 240, 45), flat(summer + 60, 240, 45))
  expect outcome([first]) is :within_limits(_) and outcome([second]) is :within_limits(_)
  expect outcome([first, second]) is :breached(_)
  expect outcome([second, first]) == outcome([first, second])
}

test "heat carries over to an overload that doesn't overlap" {
  expect outcome([flat(summer, 100, 80), flat(summer + 130, 100, 80)]) is :breached(_)
  expect outcome([flat(summer, 100, 80), flat(summer + 2_000, 100, 80)]) is :within_limits(_)
}

test "heat that's left after 24 hours is carried to the next overload, however far off" {
  slow = Ratings { ..ratings, oil_time_constant_minutes: 360 }
  (earlier, later) = (flat(summer, 600, 60), flat(new_year + 200_000, 100, 80))
  expect hours_in(2028, outcome([earlier, later], rated: slow))
    > hours_in(2028, outcome([later], rated: slow))
}

test "a step that's over both limits names the hot-spot" {
  all = [flat(summer, 10, 80)]
  expect outcome(all, usual_budget: 0)
    is :breached(Breach { minute: simulation.summer, cause: :aging, .. })
  expect outcome(all, hot_spot: 50, usual_budget: 0)
    is :breached(Breach { minute: simulation.summer, cause: :hot_spot, .. })
}

test "aging adds up over a year, and may use all of its budget" {
  both = [flat(summer, 100, 80), flat(summer + 50_000, 100, 80)]
  used = hours_in(2027, outcome(both))
  expect outcome(both, usual_budget: used) is :within_limits(_)
  :breached(breach) = outcome(both, usual_budget: used - 0.001) else panic("it's over budget")
  expect breach.cause == :aging and breach.minute >= summer + 50_100
}

test "each minute ages its own year, against that year's budget" {
  party = [flat(new_year - 60, 100, 80)]
  expect hours_in(2027, outcome(party)) > 0 and hours_in(2028, outcome(party)) > 0
  :breached(breach) = outcome(party, budgets: Map.of_pairs([(2028, Budget { hours: 0 })]))
    else panic("2028 has no budget")
  expect breach.minute == new_year and breach.cause == :aging
}

test "the first and the last possible minutes can be simulated" {
  expect hours_in(9999, outcome([flat(4_222_846_079, 10_080, 30), flat(0, 1, 30)])) > 0
}

test "the steps take each minute of the windows once, in order" {
  all = [flat(5_000, 10, 5), flat(100, 30, 5), flat(110, 5, 5), flat(129, 2, 5)]
  unrevised = Timeline(Map(), figures(140, 100))
  var seen = List<Int>()
  _ = Scenario { timeline: unrevised, budgets: Map(), overloads: all }.run_and_watch(
    (minute, _) => seen.push(minute)
  )
  expect seen
    == List.filled_by(31 + 1_440, i => 100 + i) + List.filled_by(10 + 1_440, i => 5_000 + i)
}

test "a limit is in force up to the minute in which it's replaced" {
  (all, strict, loose) = ([flat(summer, 103, 80)], figures(140, 100), figures(150, 100))
  expect revised(all, [(summer + 102, strict)], loose) is :within_limits(_)
  expect revised(all, [(summer + 103, strict)], loose) is :breached(_)
  expect revised(all, [(summer + 102, loose)], strict) is :breached(_)
  expect revised(all, [(summer + 103, loose)], strict) is :within_limits(_)
}

test "a year has the usual budget that's in force in its last minute" {
  (all, strict, loose) = ([flat(summer, 100, 80)], figures(140, 1), figures(140, 100))
  expect revised(all, [(new_year - 1, strict)], loose) is :within_limits(_)
  expect revised(all, [(new_year, strict)], loose) is :breached(_)
  expect revised(all, [(new_year - 1, loose)], strict) is :breached(_)
  expect revised(all, [(new_year, loose)], strict) is :within_limits(_)
}

// ## A plain model
// It's written from the standard and NOTES.md, and calls none of the code that it checks.

data Leg { length: Int, extra: Int }

// `kept` is the minutes that count, if it was withdrawn.
data Asked { start: Int, ambient: Int, legs: List<Leg>, kept: Size? = none }

// A transformer's ratings, in whole numbers.
data Plate {
  normal: Int,
  oil: Int,
  winding: Int,
  losses: Int,
  oil_minutes: Int,
  winding_minutes: Int,
}

const usual_plate = Plate {
  normal: 70,
  oil: 55,
  winding: 25,
  losses: 5,
  oil_minutes: 180,
  winding_minutes: 5,
}

type Verdict = hours(List<F64>) | fails_at(Int)

// What a registration or a revision gives, and its minute.
data Given { at: Int, plate: Plate, limit: Int, budget: Int }

// The first of `given` is the registration, and the rest are in order. The year ends at 3,000.
fn plain_verdict(given: [Given], asked: [Asked]) -> Verdict {
  var in_force = List.filled(9_000, given[0]), budgets = List.filled(2, given[0].budget)
  for revision in given[1..] {
    for minute in revision.at..9_000 { in_force[minute] = revision }
    if revision.at < 3_000 { budgets[0] = revision.budget }
    budgets[1] = revision.budget
  }

  var load = in_force.map(now => now.plate.normal_load()), is_simulated = List.filled(9_000, false)
  var air: List<F64?> = List.filled(9_000, none)
  for permit in asked {
    var at = permit.start
    for leg in permit.legs {
      for _ in 0..leg.length {
        if at - permit.start == permit.kept { break }
        load[at] += F64(leg.extra) / 100.0
        air[at] = max(air[at] else -99.0, F64(permit.ambient))
        at += 1
      }
    }

    if at == permit.start { continue }
    for minute in permit.start..at + 1_440 { is_simulated[minute] = true }
  }

  var plate = given[0].plate, normal = plate.normal_load()
  var oil = plate.oil_rise(normal), winding = plate.winding_rise(normal), ambient = 0.0
  var hours: List<F64> = [0.0, 0.0]
  for minute in 0..9_000 {
    Given { plate: next, limit, .. } = in_force[minute]
    oil += next.oil_rise(next.normal_load()) - plate.oil_rise(normal)
    winding += next.winding_rise(next.normal_load()) - plate.winding_rise(normal)
    plate = next
    normal = next.normal_load()

    if not is_simulated[minute] { continue }
    ambient = air[minute] else ambient
    oil += (plate.oil_rise(load[minute]) - oil) * (1.0 - (-1.0 / F64(plate.oil_minutes)).exp())
    winding += (plate.winding_rise(load[minute]) - winding)
      * (1.0 - (-1.0 / F64(plate.winding_minutes)).exp())
    var rate = plain_rate(ambient + oil + winding)
    if air[minute] is none {
      rate -= plain_rate(ambient + plate.oil_rise(normal) + plate.winding_rise(normal))
    }

    year = if minute < 3_000 { 0 } else { 1 }
    hours[year] += (rate * 60_000.0).ceil() / 3_600_000.0
    if ambient + oil + winding > F64(limit) or hours[year] > F64(budgets[year]) {
      return :fails_at(minute)
    }
  }

  :hours(hours)
}

fn Plate.normal_load(self) -> F64 { F64(@normal) / 100.0 }

fn Plate.oil_rise(self, load: F64) -> F64 {
  F64(@oil) * ((F64(@losses) * load.powi(2) + 1.0) / F64(@losses + 1)).pow(0.8)
}

fn Plate.winding_rise(self, load: F64) -> F64 { F64(@winding) * load.pow(1.6) }
fn plain_rate(hot_spot: F64) -> F64 { (15_000.0 / 383.0 - 15_000.0 / (hot_spot + 273.0)).exp() }

// Generated values lean small, and seldom fail a limit. These are spread evenly around a new year.
fn random_permits(edit rng: random.Rng) -> List<Asked> {
  List.filled_by(1 + rng.below(6), _ => Asked {
    start: rng.below(6_000),
    ambient: rng.below(51) - 10,
    legs: List.filled_by(1 + rng.below(3), _ => Leg {
      length: 1 + rng.below(200),
      extra: rng.below(90),
    }),
  })
}

// Half of them are withdrawn, and half of those keep no minutes.
fn with_withdrawals(edit rng: random.Rng, asked: [Asked]) -> List<Asked> {
  asked.map(permit => match rng.below(4) {
    0 => Asked { ..permit, kept: 0 }
    1 => Asked { ..permit, kept: rng.below(permit.legs.sum(leg => leg.length)) }
    else => permit
  })
}

fn random_plate(edit rng: random.Rng) -> Plate {
  Plate {
    normal: rng.below(101),
    oil: 30 + rng.below(36),
    winding: 10 + rng.below(26),
    losses: 1 + rng.below(50),
    oil_minutes: 1 + rng.below(360),
    winding_minutes: 1 + rng.below(60),
  }
}

fn Plate.ratings(self) -> Ratings {
  Ratings {
    normal_load_percent: @normal,
    top_oil_rise_c: Celsius.units(@oil * 10),
    hot_spot_rise_c: Celsius.units(@winding * 10),
    loss_ratio: Ratio.units(@losses * 100),
    oil_time_constant_minutes: @oil_minutes,
    winding_time_constant_minutes: @winding_minutes,
  }
}

fn Given.figures(self) -> Figures {
  figures(Celsius.units(@limit * 10), Hours.units(@budget * 1_000), @plate.ratings())
}

// Half of them come while a permit runs or soon after, where the heat that's carried matters most.
fn random_revisions(edit rng: random.Rng, asked: [Asked]) -> List<Given> {
  times = List.filled_by(1 + rng.below(4), _ => {
    if rng.below(2) == 0 {
      rng.below(9_000)
    } else {
      asked[rng.below(asked.size)].start + rng.below(400)
    }
  })

  Set.of(times).keys().sorted().map(at => Given {
    at,
    plate: random_plate(edit rng),
    limit: 100 + rng.below(101),
    budget: 1 + rng.below(100),
  })
}

test "the simulation agrees with the plain model" {
  var rng = random.new(u64(each(0..200)))
  (whole, limit, budget) = (random_permits(edit rng), 100 + rng.below(61), 1 + rng.below(30))
  plate = each(usual_plate, random_plate(edit rng))
  revisions = each(List<Given>(), random_revisions(edit rng, whole))
  asked = each(whole, with_withdrawals(edit rng, whole))
  given = [Given { at: 0, plate, limit, budget }] + revisions
  origin = new_year - 3_000
  all = asked.filter_map(permit => {
    profile = permit.legs.map(leg => Segment { minutes: leg.length, extra_percent: u8(leg.extra) })
    overload = Overload(origin + permit.start, Celsius.units(permit.ambient * 10), profile)
    if permit.kept is some(count) { overload.first_minutes(count) } else { some(overload) }
  })

  // A timeline takes these in any order.
  replaced =
    List.filled_by(revisions.size, i => (origin + revisions[i].at, given[i].figures())).reversed()
  result = revised(all, replaced, given[given.size - 1].figures())
  match plain_verdict(given, asked) {
    :fails_at(minute) => expect result is :breached(breach) and breach.minute == origin + minute
    :hours(hours) => for i, expected in hours {
      // The reported hours are rounded up to a thousandth.
      expect -0.0005 <= F64(hours_in(2027 + i, result).units) / 1_000.0 - expected <= 0.0015
    }
  }
}
