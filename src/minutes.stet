// Time in whole minutes, and ranges of them.
import time

// Minutes are numbered from the start of 1970, in UTC. The last is where the year 9999 ends.
pub type Minute = Int where 0 <= it <= end_of_time
pub const end_of_time = 4_223_371_680

// Returns none unless `moment` is exactly the start of a minute.
pub fn starting_at(moment: Moment) -> Minute? {
  minute = try Minute.of(moment.seconds() / 60)
  if start_of(minute) == moment { minute } else { none }
}

pub fn start_of(minute: Minute) -> Moment { Moment.from_seconds(minute * 60) }

pub type Year = Int where 1970 <= it <= 9999

pub fn year_of(minute: Minute) -> Int { time.date(start_of(minute)).year }

// The minutes from `start` up to `end`, which isn't one of them.
pub data Span { start: Minute, end: Minute } where start < end

pub fn Span.has(self, minute: Minute) -> Bool { @start <= minute < @end }

pub fn Span.overlaps(self, other: Span) -> Bool {
  claim result == any minute: Minute { @has(minute) and other.has(minute) }

  @start < other.end and other.start < @end
}

pub spec fn cover(spans: [Span], minute: Minute) -> Bool {
  any span in spans { span.has(minute) }
}

pub spec fn are_in_order(spans: [Span]) -> Bool {
  every i in 0..spans.size {
    every j in i + 1..spans.size { spans[i].end <= spans[j].start }
  }
}

// Returns spans that are in order, and have each minute of the given ones exactly once.
pub fn without_repeats(spans: [Span]) -> List<Span> {
  claim are_in_order(result)
  claim every minute: Minute { cover(result, minute) == cover(spans, minute) }

  by_start = spans.sorted_by(span => span.start)
  var pieces = List<Span>(), covered_until: Minute = 0
  for at, span in by_start {
    invariant every piece in pieces { piece.end <= covered_until }
    invariant covered_until == 0 or any done in by_start[..at] { done.end == covered_until }
    invariant every minute: Minute { cover(pieces, minute) == cover(by_start[..at], minute) }

    if span.end <= covered_until { continue }
    pieces.push(Span { start: max(span.start, covered_until), end: span.end })
    covered_until = span.end
  }

  pieces
}
