// The two changes that give a member a pending permit: a request and a handover.
part of book

// For each member, on each transformer.
const max_pending = 100

fn Book.has_room_for(self, member: Str) -> Bool {
  @permits.count((_, permit) => permit.status == :pending and permit.holder() == member)
    < max_pending
}

pub fn Book.add_request(
  edit self,
  signature: Signature,
  start_minute: StartMinute,
  ambient_c: Ambient,
  profile: Profile,
  replaces: Int?,
) {
  claim never panics except [maps.next_temporary_key]
  claim if succeeds and (old self).keeps_limits() { @keeps_limits() }
  claim succeeds
    == (signature.at < minutes.start_of(start_minute + 1)
      and (old self).pending_count(signature.by) < 100
      and if replaces is some(id) {
        (old @permits).get(id) is some(replaced)
          and replaced.status == :approved
          and not (old self).has_begun(replaced.request.start_minute, signature.at)
      })

  // The request is added as it was given, and nothing else changes.
  claim if succeeds {
    asked = Request {
      requested_by: signature.by,
      requested_at: signature.at,
      start_minute,
      ambient_c,
      profile: AsText(profile),
      replaces,
    }

    @permits.values() == (old @permits).values() + [Permit { request: asked }]
      and identical(self, Book { ..old self, permits: @permits })
  }

  Signature { by, at } = signature
  if minutes.start_of(start_minute + 1) <= at {
    fail error.bad_request("A permit can't start in the past.", code: "in_the_past")
  }

  if replaces is some(replaced) and not @is_approved_and_yet_to_begin(replaced, at) {
    fail error.conflict(
      "Only an approved permit on this transformer that hasn't begun can be replaced.",
      code: "not_replaceable",
    )
  }

  if not @has_room_for(by) {
    fail error.conflict(
      "You have {max_pending} permits pending on this transformer.",
      code: "too_many_pending",
    )
  }

  request = Request {
    requested_by: by,
    requested_at: at,
    start_minute,
    ambient_c,
    profile: AsText(profile),
    replaces,
  }

  maps.add(edit @permits, Permit { request })
  proof pending_one_counts_nothing(@permits.values(), (old @permits).values())
}

fn Book.is_approved_and_yet_to_begin(self, id: Int, now: Moment) -> Bool {
  permit = @permits.get(id) else return false
  permit.status == :approved and @current_minute(now) < permit.request.start_minute
}

// `recipient` is none if the name that was given isn't that of a member who may have a permit.
pub fn Book.hand_over(
  edit self,
  signature: Signature,
  is_engineer: Bool,
  id: Int,
  is_holder_disabled: Bool,
  recipient: Text?,
) {
  claim never panics
  claim if succeeds and (old self).keeps_limits() { @keeps_limits() }
  claim succeeds
    == ((old @permits).get(id) is some(asked)
      and (is_engineer or asked.belongs_to(signature.by))
      and asked.status == :pending
      and not is_holder_disabled
      and recipient is some(member)
      and (asked.belongs_to(member) or (old self).pending_count(member) < 100))

  claim if succeeds and recipient is some(member) {
    @has_only_handed_over(old self, id) and @permits[id].belongs_to(member)
  }

  claim every member: Text {
    @pending_count(member) <= max((old self).pending_count(member), 100)
  }

  claim if fails or (recipient is some(member) and (old @permits)[id].belongs_to(member)) {
    identical(self, old self)
  }

  permit = @permits.get(id) else fail error.not_found()
  if not is_engineer and permit.holder() != signature.by {
    fail error.forbidden("An operator can only hand over their own permit.", code: "not_yours")
  }

  if permit.status != :pending { fail already_decided(permit) }
  if is_holder_disabled {
    fail error.conflict(
      "The account that has this permit is disabled, so it has to be asked for again.",
      code: "requester_disabled",
    )
  }

  to = recipient else fail error.conflict(
    "A permit can only be handed to an enabled operator or engineer.",
    code: "not_eligible",
  )

  if permit.holder() == to { return }
  if not @has_room_for(to) {
    fail error.conflict(
      "That member has {max_pending} permits pending on this transformer.",
      code: "too_many_pending",
    )
  }

  @permits[id].handed_to = to
  proof same_counted_minutes(@permits.values(), (old @permits).values())
}
