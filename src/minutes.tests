import time

fn minute_at(text: Str) -> Minute? { starting_at(time.parse(text) else panic("that's a time")) }

expect minute_at("1970-01-01T00:02:00Z") == 2
expect minute_at("1970-01-01T01:02:00+01:00") == 2
expect minute_at("1970-01-01T00:02:01Z") is none
expect minute_at("1970-01-01T00:02:00.001Z") is none
expect minute_at("1969-12-31T23:59:00Z") is none
expect minute_at("1969-12-31T23:59:30Z") is none

expect minute_at("2028-12-31T23:59:00Z").map(year_of) == 2028
expect minute_at("2029-01-01T00:00:00Z").map(year_of) == 2029
expect minute_at("2100-12-31T23:59:00Z").map(year_of) == 2100
expect minute_at("2101-01-01T00:00:00Z").map(year_of) == 2101
expect minute_at("9999-12-31T23:59:00Z").map(year_of) == 9999

expect last_in(1970) == minute_at("1970-12-31T23:59:00Z")
expect last_in(2028) == minute_at("2028-12-31T23:59:00Z")
expect last_in(9999) == end_of_time - 1

test "spans that only touch don't overlap" {
  hour = Span { start: 60, end: 120 }
  expect not hour.overlaps(Span { start: 120, end: 180 })
  expect not hour.overlaps(Span { start: 0, end: 60 })
  expect hour.overlaps(Span { start: 119, end: 180 })
  expect hour.overlaps(Span { start: 0, end: 61 })
  expect hour.overlaps(Span { start: 90, end: 91 })
}

test "unsorted, nested and repeated spans give each minute once" {
  pairs = [(50, 60), (0, 10), (2, 4), (0, 10), (8, 12), (12, 13)]
  pieces = without_repeats(pairs.map(((start, end)) => Span { start, end }))
  expect pieces.map(span => (span.start, span.end)) == [(0, 10), (10, 12), (12, 13), (50, 60)]
  expect without_repeats([]).is_empty()
}
