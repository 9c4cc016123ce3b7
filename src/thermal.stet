// One minute of a transformer's heating and aging, by the equations of IEEE C57.91, clause 7.
import json { Json }
import sql { Row }

pub type Celsius = Decimal(1)
pub type Ambient = Celsius where -60 <= it <= 60

type NormalLoad = Int where 0 <= it <= 100
type Rise = Celsius where 1 <= it <= 100
pub type Ratio = Decimal(2)
type LossRatio = Ratio where 0.1 <= it <= 50
type OilMinutes = Int where 1 <= it <= 360
type WindingMinutes = Int where 1 <= it <= 60

// A transformer's usual load, and what its test report says about it at nameplate load.
pub data Ratings {
  normal_load_percent: NormalLoad,
  top_oil_rise_c: Rise,   // over the ambient air
  hot_spot_rise_c: Rise,  // over the top oil
  loss_ratio: LossRatio,  // load losses over no-load losses
  oil_time_constant_minutes: OilMinutes,
  winding_time_constant_minutes: WindingMinutes,
}

pub Ratings is Json
pub Ratings is Row

// The standard's exponents for natural cooling, and its aging curve for thermally upgraded paper.
const oil_exponent = 0.8
const winding_exponent = 0.8
const aging_constant = 15_000.0
const rated_hot_spot = 110.0

// In degrees. Floats can add up to a hair over a whole tenth, which isn't a reason to round up.
const float_noise = 1e-9

// What the permits that are running ask of a transformer.
pub data Demand { extra_percent: Int, ambient: Ambient }

// In degrees: the top oil over the air, and the hot spot over the top oil.
type Rises { oil: F64, winding: F64 }

// All that one step passes on to the next. `normal` is what normal load gave by that step's
// ratings.
pub type Heat { rises: Rises, normal: Rises, ambient: Ambient }

// In milliseconds of life at the rated hot-spot, so a minute at 110 °C is 60,000. The top of the
// range takes nearly 400 °C, and is more than any budget.
pub type StepAging = Int where 0 <= it <= max_step_aging
const max_step_aging = 1_000_000_000_000

// The end of a minute. The hot-spot and the aging are both rounded up.
pub data Step { heat: Heat, hot_spot: Celsius, aging: StepAging }

// Ratings, with what every step would otherwise work out from them again.
pub type Model { ratings: Ratings, normal: Rises, oil_decay: F64, winding_decay: F64 }

pub fn Model.new(ratings: Ratings) -> Model {
  Model {
    ratings,
    normal: settled_rises(ratings, 0),
    oil_decay: (-1.0 / F64(ratings.oil_time_constant_minutes)).exp(),
    winding_decay: (-1.0 / F64(ratings.winding_time_constant_minutes)).exp(),
  }
}

// The heat after a long time at normal load. The first permit replaces its ambient temperature.
pub fn Model.at_rest(self) -> Heat { Heat { rises: @normal, normal: @normal, ambient: 30 } }

// With no demand, the transformer cools at its normal load, in the same air as before.
pub fn Model.step(self, before: Heat, demand: Demand?) -> Step {
  (target, ambient) = match demand {
    some(running) => (settled_rises(@ratings, running.extra_percent), running.ambient)
    none => (@normal, before.ambient)
  }

  start = before.carried_over_to(@normal)
  rises = Rises {
    oil: target.oil + (start.oil - target.oil) * @oil_decay,
    winding: target.winding + (start.winding - target.winding) * @winding_decay,
  }

  // Once the permits have ended, they only answer for what their leftover heat adds.
  hot_spot = rises.hot_spot(ambient)
  ordinary_rate = if demand is none { aging_rate(@normal.hot_spot(ambient)) } else { 0.0 }
  aging = (aging_rate(hot_spot) - ordinary_rate) * 60_000.0
  Step {
    heat: Heat { rises, normal: @normal, ambient },
    hot_spot: Celsius.units(((hot_spot - float_noise) * 10.0).ceil().to_int_clamped()),
    aging: aging.ceil().to_int_clamped(0, max_step_aging),
  }
}

// Across a change of ratings, what carries over is the heat above that of normal load.
fn Heat.carried_over_to(self, normal: Rises) -> Rises {
  // The sums below could round, and stored totals have to match the simulation exactly.
  if normal == @normal { return @rises }
  Rises {
    oil: normal.oil + (@rises.oil - @normal.oil),
    winding: normal.winding + (@rises.winding - @normal.winding),
  }
}

// Where the rises would settle if this load went on for ever.
fn settled_rises(ratings: Ratings, extra_percent: Int) -> Rises {
  load = (F64(ratings.normal_load_percent) + F64(extra_percent)) / 100.0
  loss_ratio = F64(ratings.loss_ratio.units) / 100.0
  losses = (load * load * loss_ratio + 1.0) / (loss_ratio + 1.0)
  Rises {
    oil: degrees(ratings.top_oil_rise_c) * losses.pow(oil_exponent),
    winding: degrees(ratings.hot_spot_rise_c) * (load * load).pow(winding_exponent),
  }
}

fn Rises.hot_spot(self, ambient: Ambient) -> F64 { degrees(ambient) + @oil + @winding }

// How many times faster the insulation ages than at the rated hot-spot.
fn aging_rate(hot_spot: F64) -> F64 {
  (aging_constant / (rated_hot_spot + 273.0) - aging_constant / (hot_spot + 273.0)).exp()
}

fn degrees(temperature: Celsius) -> F64 { F64(temperature.units) / 10.0 }
