// A transformer's book is all that the desk knows about it. Each change to one is a plain
// function here, and books.stet saves it.
import error
import json { AsText, Json }
import maps
import sql { Row }
import unicode
import ./minutes
import ./overloads { Overload, Profile, StartMinute }
import ./simulation { BudgetHours, HotSpotLimit }
import ./thermal { Ambient, Ratings }

type Name = Text where 1 <= it.char_count() <= 100 and it == unicode.trim(it)

pub data Transformer {
  name: Name,
  hot_spot_limit_c: HotSpotLimit,
  yearly_aging_budget_hours: BudgetHours,
  ratings: Ratings,
}

pub Transformer is Json
pub Transformer is Row

// Who did something, by their member's id, and when.
pub data Signature { by: Text, at: Moment }

pub data Request {
  requested_by: Text,
  requested_at: Moment,
  start_minute: StartMinute,
  ambient_c: Ambient,
  profile: AsText<Profile>,
}

pub Request is Row

pub fn Request.overload(self) -> Overload { Overload(@start_minute, @ambient_c, @profile.value) }

pub type Status = pending | approved | refused
pub Status is Json
pub Status is Row

pub data Permit is Row { request: Request, status: Status = :pending }

pub data Book { transformer: Transformer, permits: Map<Int, Permit> = Map() }

// For each member, on each transformer.
const max_pending = 100

pub fn Book.add_request(
  edit self,
  signature: Signature,
  start_minute: StartMinute,
  ambient_c: Ambient,
  profile: Profile,
) {
  Signature { by, at } = signature
  if minutes.start_of(start_minute + 1) <= at {
    fail error.bad_request("A permit can't start in the past.", code: "in_the_past")
  }

  pending =
    @permits.count((_, permit) => permit.status == :pending and permit.request.requested_by == by)
  if pending >= max_pending {
    fail error.conflict(
      "You have {max_pending} permits pending on this transformer.",
      code: "too_many_pending",
    )
  }

  request = Request {
    requested_by: by,
    requested_at: at,
    start_minute,
    ambient_c,
    profile: AsText(profile),
  }

  maps.add(edit @permits, Permit { request })
}
