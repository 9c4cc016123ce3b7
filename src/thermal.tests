fn ratings_at(normal_load_percent: NormalLoad) -> Ratings {
  Ratings {
    normal_load_percent,
    top_oil_rise_c: 55,
    hot_spot_rise_c: 25,
    loss_ratio: 5,
    oil_time_constant_minutes: 180,
    winding_time_constant_minutes: 5,
  }
}

fn after(minutes: Int, model: Model, start: Heat, demand: Demand?) -> Step {
  var step = model.step(start, demand)
  for _ in 1..minutes { step = model.step(step.heat, demand) }
  step
}

test "nameplate load at 30 °C gives the rated hot-spot, and a minute of aging" {
  model = Model(ratings_at(100))
  step = model.step(model.at_rest(), Demand { extra_percent: 0, ambient: 30 })
  expect step.hot_spot == 110 and step.aging == 60_000
}

// These are from the standard's table of aging acceleration factors.
test "aging follows the standard's curve" {
  (hot_spot, factor) = each((80.0, 0.0358), (100.0, 0.3499), (120.0, 2.7089), (140.0, 17.1994))
  expect (aging_rate(hot_spot) - factor).abs() < 0.0001
}

// By hand, the oil goes from 35.33 towards 97.35 degrees, and the winding from 14.13 to 47.83.
test "an overload heats as the closed form says" {
  model = Model(ratings_at(70))
  demand = Demand { extra_percent: 80, ambient: 30 }
  expect after(5, model, model.at_rest(), demand).hot_spot == 102.5
  expect after(180, model, model.at_rest(), demand).hot_spot == 152.4
  expect after(5_000, model, model.at_rest(), demand).hot_spot == 175.2
}

test "leftover heat ages the insulation, but ordinary service isn't counted" {
  model = Model(ratings_at(100))
  hot = after(60, model, model.at_rest(), Demand { extra_percent: 30, ambient: 35 })
  cooling = model.step(hot.heat, none)
  expect 115 < cooling.hot_spot < hot.hot_spot
  expect 0 < cooling.aging < hot.aging
  expect model.step(model.at_rest(), none).aging == 0
}

test "more load or hotter air never gives a cooler step" (
  ratings: Ratings,
  loads: (u8, u8),
  airs: (Ambient, Ambient),
) {
  model = Model(ratings)
  mild = Demand { extra_percent: min(loads.0, loads.1), ambient: min(airs.0, airs.1) }
  harsh = Demand { extra_percent: max(loads.0, loads.1), ambient: max(airs.0, airs.1) }
  (low, high) = (after(30, model, model.at_rest(), mild), after(30, model, model.at_rest(), harsh))
  expect mild.ambient < low.hot_spot <= high.hot_spot
  expect 0 < low.aging <= high.aging
}

test "a hot-spot of exactly 110 °C isn't rounded up to 110.1" {
  model = Model(Ratings { ..ratings_at(100), top_oil_rise_c: 55.2, hot_spot_rise_c: 24.7 })
  expect model.step(model.at_rest(), Demand { extra_percent: 0, ambient: 30.1 }).hot_spot == 110
}

// That's what the ratings mean, and it's the one load at which the answer needs no rounding.
test "at nameplate load, the hot-spot is the air plus the two rated rises" (
  given: Ratings,
  ambient: Ambient,
) {
  model = Model(Ratings { ..given, normal_load_percent: 100 })
  expect model.step(model.at_rest(), Demand { extra_percent: 0, ambient }).hot_spot
    == ambient + given.top_oil_rise_c + given.hot_spot_rise_c
}

// By hand, normal load's rises go from 35.33 and 14.13 degrees to 41.35 and 17.49.
test "the heat above that of normal load carries over a change of ratings" {
  (before, revised) = (Model(ratings_at(70)), Model(ratings_at(80)))
  hot = after(60, before, before.at_rest(), Demand { extra_percent: 80, ambient: 30 })
  (cooling, cooling_revised) = (before.step(hot.heat, none), revised.step(hot.heat, none))
  expect 9.3 <= cooling_revised.hot_spot - cooling.hot_spot <= 9.4
}

test "a transformer at rest is still at rest after any change of ratings" (
  ratings: (Ratings, Ratings),
  extra_percent: u8,
) {
  (before, revised) = (Model(ratings.0), Model(ratings.1))
  demand = Demand { extra_percent, ambient: 30 }
  expect revised.step(before.at_rest(), demand) == revised.step(revised.at_rest(), demand)
  expect revised.step(before.at_rest(), none).aging == 0
}
