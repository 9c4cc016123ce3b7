// What an engineer looks at before deciding: how a permit would fare beside the approved ones.
import error
import json { Json }
import server/db
import server/http { SignedIn }
import server/verbs { Verbs }
import ./book { Book, FailedStep, Status }
import ./books
import ./minutes { Minute }
import ./simulation { Hours }
import ./thermal { Celsius }

pub fn add_routes(edit router: http.Router<Text>) { router.read("GET /permits/:id/review", show) }

data Overlap { id: Int, status: Status }
data YearTotal { year: Int, aging_hours: Hours, aging_budget_hours: Hours }

data Review is Json {
  overlaps: List<Overlap>,
  hot_spots_c: List<Celsius>,  // one for each of the permit's minutes, until a step fails
  years: List<YearTotal>,      // the transformer's totals, if no step fails
  failed_step: FailedStep?,
}

fn show(_: SignedIn<Text>, request: http.Request, id: Int) -> Review {
  stored = db.snapshot(tx => books.load_for_review(edit tx, id))
  now = Clock.now()
  request.compute(() => review(stored, id, now))
}

fn review(stored: Book, id: Int, now: Moment) -> Review {
  claim succeeds == stored.permits.has(id)
  claim every other_id: Int {
    if succeeds {
      (any overlap in result.overlaps { overlap.id == other_id })
        == is_live_overlap(stored.supposing(id, now), id, other_id)
    }
  }

  // It foretells the desk's verdict.
  claim if succeeds {
    match result.failed_step {
      none => stored.supposing(id, now).scenario().is_safe()
      some(step) => stored.supposing(id, now).first_fails_at(step)
    }
  }

  claim if succeeds {
    every total in result.years {
      simulation.is_rounded_up(
        total.aging_hours,
        stored.supposing(id, now).scenario().total_aging(total.year),
      ) and total.aging_budget_hours == stored.allowed_in(total.year)
    }
  }

  permit = error.found(stored.permits.get(id))
  own = permit.span()
  supposed = stored.supposing(id, now)
  overlaps = overlaps_of(supposed, id)
  scenario = supposed.scenario()
  var hot_spots_c = List<Celsius>()
  outcome = scenario.run_and_watch((minute, step) => {
    if own is some(span) and span.has(minute) { hot_spots_c.push(step.hot_spot) }
  })

  match outcome {
    :within_limits(by_year) => {
      years = by_year.map((year, aging) => YearTotal {
        year,
        aging_hours: aging.hours(),
        aging_budget_hours: scenario.budget(year),
      })

      Review { overlaps, hot_spots_c, years, failed_step: none }
    }
    :breached(breach) => Review {
      overlaps,
      hot_spots_c,
      years: [],
      failed_step: FailedStep(breach, scenario),
    }
  }
}

fn overlaps_of(stored: Book, id: Int) -> List<Overlap> {
  require stored.permits.has(id)
  claim every other_id: Int {
    (any overlap in result { overlap.id == other_id }) == is_live_overlap(stored, id, other_id)
  }

  own = stored.permits[id].span() else return []
  stored.permits.filter_map((other_id, other) => {
    if other_id == id or other.status == :refused { return none }
    if not (try other.span()).overlaps(own) { return none }
    some(Overlap { id: other_id, status: other.status })
  })
}

// The other permit hasn't been refused, and shares a minute with this one.
spec fn is_live_overlap(stored: Book, id: Int, other_id: Int) -> Bool {
  permit = stored.permits.get(id) else return false
  other = stored.permits.get(other_id) else return false
  other_id != id
    and other.status != :refused
    and any minute: Minute { permit.has(minute) and other.has(minute) }
}
