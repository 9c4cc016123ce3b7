// Time in whole minutes, and ranges of them.
import time

// Minutes are numbered from the start of 1970, in UTC. The last is where the year 9999 ends.
pub type Minute = Int where 0 <= it <= end_of_time
pub const end_of_time = 4_223_371_680

// Returns none unless `moment` is exactly the start of a minute.
pub fn starting_at(moment: Moment) -> Minute? {
  claim every minute: Minute { (result == minute) == (moment == start_of(minute)) }

  whole = try Minute.of(moment.seconds() / 60)
  if start_of(whole) == moment { whole } else { none }
}

pub fn start_of(minute: Minute) -> Moment {
  claim result.micros() == minute * 60_000_000

  Moment.from_seconds(minute * 60)
}

// The number of the minute that `moment` is in.
pub fn number_at(moment: Moment) -> Int {
  claim result * 60_000_000 <= moment.micros() < (result + 1) * 60_000_000

  moment.seconds().floor_div(60)
}

pub type Year = Int where 1970 <= it <= 9999

// The first minute of a year. Every fourth year has a leap day, except three centuries in four.
pub spec fn new_year(year: Int) -> Int {
  leap_days = (year - 1969) / 4 - (year - 1901) / 100 + (year - 1601) / 400
  ((year - 1970) * 365 + leap_days) * 24 * 60
}

pub spec fn is_in_year(minute: Minute, year: Int) -> Bool {
  year >= 1970 and new_year(year) <= minute < new_year(year + 1)
}

pub fn year_of(minute: Minute) -> Year {
  claim every year: Int {
    if minute < end_of_time { (result == year) == is_in_year(minute, year) }
  } by {
    date_is_in_its_year(minute)
  }

  time.date(start_of(minute)).year
}

pub fn last_in(year: Year) -> Minute {
  claim result == new_year(year + 1) - 1

  new_years_eve = time.Date { year, month: 12, day: 31 }
  new_years_eve.start_of_day().seconds() / 60 + 24 * 60 - 1
}

// The time library counts days from the year 0, and this ties those to minutes from 1970.
proof fn date_is_in_its_year(minute: Minute) {
  claim if minute < end_of_time { is_in_year(minute, time.date_of(start_of(minute)).year) }

  if minute < end_of_time {
    day = minute / (24 * 60)
    date = time.date_of_epoch_day(day)
    prove time.date_of(start_of(minute)) == date
  }
}

// The minutes from `start` up to `end`, which isn't one of them.
pub data Span { start: Minute, end: Minute } where start < end

pub fn Span.has(self, minute: Minute) -> Bool { @start <= minute < @end }

pub fn Span.overlaps(self, other: Span) -> Bool {
  claim result == any minute: Minute { @has(minute) and other.has(minute) }

  @start < other.end and other.start < @end
}

pub spec fn cover(spans: [Span], minute: Minute) -> Bool {
  any span in spans { span.has(minute) }
}

pub spec fn are_in_order(spans: [Span]) -> Bool {
  every i in 0..spans.size {
    every j in i + 1..spans.size { spans[i].end <= spans[j].start }
  }
}

// Returns spans that are in order, and have each minute of the given ones exactly once.
pub fn without_repeats(spans: [Span]) -> List<Span> {
  claim are_in_order(result)
  claim every minute: Minute { cover(result, minute) == cover(spans, minute) }

  by_start = spans.sorted_by(span => span.start)
  var pieces = List<Span>(), covered_until: Minute = 0
  for at, span in by_start {
    // So the next piece can't repeat a minute.
    invariant every piece in pieces { piece.end <= covered_until }
    invariant covered_until == 0 or any done in by_start[..at] { done.end == covered_until }
    invariant every minute: Minute { cover(pieces, minute) == cover(by_start[..at], minute) }

    if span.end <= covered_until { continue }
    pieces.push(Span { start: max(span.start, covered_until), end: span.end })
    covered_until = span.end
  }

  pieces
}
