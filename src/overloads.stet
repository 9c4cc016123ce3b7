// The load that a permit asks for, and how the loads of several permits combine.
import json { Json }
import ./minutes { Minute, Span }
import ./thermal { Ambient, Demand }

const max_minutes = 7 * 24 * 60

// How long a transformer is still simulated after an overload has ended.
const cool_down_minutes = 24 * 60

// Any minute before the year 9999, which leaves room for the longest overload and its cool-down.
pub type StartMinute = Minute where it < 4_222_846_080

type Length = Int where 1 <= it <= max_minutes

// Load on top of the transformer's normal load, in percent of its nameplate rating.
pub type ExtraPercent = u8 where it <= 200

pub data Segment { minutes: Length, extra_percent: ExtraPercent }
pub Segment is Json

// Segments that follow one another with no break.
pub type Profile = List<Segment> where is_profile(it), "must last from 1 minute to 7 days"

fn is_profile(segments: [Segment]) -> Bool {
  1 <= segments.size <= max_minutes and segments.sum(segment => Int(segment.minutes)) <= max_minutes
}

pub spec fn length_of(segments: [Segment]) -> Int { segments.sum(segment => Int(segment.minutes)) }

// The load of the segment that's running this many minutes after the first began, or 0 if none is.
pub spec fn load_after(segments: [Segment], elapsed: Int) -> Int {
  last = segments.last() else return 0
  earlier = segments[..segments.size - 1]
  if length_of(earlier) <= elapsed < length_of(segments) { return last.extra_percent }
  load_after(earlier, elapsed)
}

// The loads are shared, since a simulation copies an overload for each window that it reaches.
pub type Overload {
  start: StartMinute,
  ambient: Ambient,
  extra_by_minute: Frozen<List<ExtraPercent>>,
}
  claim 1 <= @extra_by_minute.size <= max_minutes

// It runs in just the minutes from `start` to `end`, in that air, and each has its segment's load.
pub spec fn Overload.is_as_asked(
  self,
  start: Int,
  end: Int,
  ambient: Ambient,
  profile: [Segment],
) -> Bool {
  @span().start == start and @span().end == end and @ambient == ambient and every minute: Minute {
    @extra_at(minute) == if minute < end { load_after(profile, minute - start) } else { 0 }
  }
}

pub fn Overload.new(start: StartMinute, ambient: Ambient, profile: Profile) -> Overload {
  claim never panics
  claim result.is_as_asked(start, start + length_of(profile), ambient, profile)

  var extra_by_minute = List<ExtraPercent>()
  for at, segment in profile {
    invariant extra_by_minute.size == profile[..at].sum(done => Int(done.minutes))

    // Each minute so far has its segment's load.
    invariant every elapsed: Int {
      load_after(profile[..at], elapsed) == (extra_by_minute.get(elapsed) else 0)
    }

    extra_by_minute.grow_by(segment.minutes, segment.extra_percent)
  }

  Overload { start, ambient, extra_by_minute: Frozen.of(extra_by_minute) }
}

// The overload cut short after this many minutes, or none if that leaves nothing of it.
pub fn Overload.first_minutes(self, count: Size) -> Overload? {
  if count == 0 { return none }
  Overload { ..self, extra_by_minute: Frozen.of(copy @extra_by_minute.first_items(count)) }
}

pub fn Overload.span(self) -> Span { Span { start: @start, end: @start + @extra_by_minute.size } }

// The overload's own minutes, and then its cool-down.
pub fn Overload.window(self) -> Span {
  claim result.start == @span().start and result.end == @span().end + 24 * 60

  Span { start: @start, end: @span().end + cool_down_minutes }
}

pub fn Overload.extra_at(self, minute: Minute) -> ExtraPercent {
  if @span().has(minute) { @extra_by_minute[minute - @start] } else { 0 }
}

// Overloads that are running add up their loads, and the hottest air that any expects applies.
pub fn demand_at(overloads: [Overload], minute: Minute) -> Demand? {
  claim never panics
  claim (result is none) == every overload in overloads { not overload.span().has(minute) }
  claim if result is some(demand) {
    demand.extra_percent == overloads.sum(overload => overload.extra_at(minute))
      and (every overload in overloads {
        if overload.span().has(minute) { overload.ambient <= demand.ambient }
      })
      and any overload in overloads {
        overload.span().has(minute) and overload.ambient == demand.ambient
      }
  }

  var hottest: Ambient? = none
  for overload in overloads {
    if overload.span().has(minute) {
      hottest = max(hottest else overload.ambient, overload.ambient)
    }
  }

  ambient = try hottest
  Demand { extra_percent: overloads.sum(overload => Int(overload.extra_at(minute))), ambient }
}

pub proof fn only_nearby_ones_matter(all: [Overload], window: Span, minute: Minute) {
  require window.has(minute)
  claim demand_at(all.filter(overload => overload.span().overlaps(window)), minute)
    == demand_at(all, minute)
}
