import json

fn profile_of(text: Str) -> Profile? { json.try_decode<Profile>(text) }

expect profile_of(`[{"minutes":10080,"extra_percent":200}]`) is not none
expect profile_of(`[{"minutes":10080,"extra_percent":5},{"minutes":1,"extra_percent":5}]`) is none
expect profile_of(`[]`) is none
expect profile_of(`[{"minutes":0,"extra_percent":5}]`) is none
expect profile_of(`[{"minutes":1.5,"extra_percent":5}]`) is none
expect profile_of(`[{"minutes":5,"extra_percent":-1}]`) is none

test "overlapping overloads add their loads, in the hotter air" {
  ramp = [Segment { minutes: 2, extra_percent: 10 }, Segment { minutes: 1, extra_percent: 30 }]
  overloads = [
    Overload(102, 20, [Segment { minutes: 2, extra_percent: 5 }]),
    Overload(100, 35, ramp),
  ]
  expect demand_at(overloads, 99) is none
  expect demand_at(overloads, 100) == Demand { extra_percent: 10, ambient: 35 }
  expect demand_at(overloads, 101) == Demand { extra_percent: 10, ambient: 35 }
  expect demand_at(overloads, 102) == Demand { extra_percent: 35, ambient: 35 }
  expect demand_at(overloads, 103) == Demand { extra_percent: 5, ambient: 20 }
  expect demand_at(overloads, 104) is none
}

test "an overload that's cut short keeps its first minutes, and cools down after those" {
  ramp = [Segment { minutes: 2, extra_percent: 10 }, Segment { minutes: 2, extra_percent: 30 }]
  whole = Overload(100, 35, ramp)
  expect whole.first_minutes(0) is none
  cut = whole.first_minutes(3) else panic("it has minutes left")
  expect [101, 102, 103].map(minute => cut.extra_at(minute)) == [10, 30, 0]
  expect cut.window() == Span { start: 100, end: 103 + 1_440 }
}
