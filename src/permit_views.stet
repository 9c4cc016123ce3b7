// A permit as clients see it.
import error
import json { Json }
import sql { Row }
import server/db { Tx }
import server/members_sql
import server/row_ids { Id }
import ./book { FailedStep, Permit, Status }
import ./books { Permits }
import ./minutes
import ./overloads { Profile }
import ./thermal { Ambient }

pub data NamedPermit is Row {
  id: Id<Permits>,
  transformer_id: Int,
  permit: Permit,
  holder_name: Text,
  decider_name: Text?,
  withdrawer_name: Text?,
}

pub fn named_permits() -> sql.Rows<NamedPermit> {
  """
    select permit.*, holder.name as holder_name, decider.name as decider_name,
      withdrawer.name as withdrawer_name
    from {books.permits()}
    join {members_sql.member_names()} holder on holder.id = {books.holder_id}
    left join {members_sql.member_names()} decider on decider.id = permit.decided_by
    left join {members_sql.member_names()} withdrawer on withdrawer.id = permit.withdrawn_by
    """
}

pub data PermitView {
  id: Id<Permits>,
  transformer_id: Int,
  status: Status,
  starts_at: Moment,
  ends_at: Moment,
  ambient_c: Ambient,
  profile: Profile,
  replaces: Int?,
  requested_by: Text,  // the holder, who may not be the requester
  requested_at: Moment,
  decided_by: Text?,
  decided_at: Moment?,
  reason: Text?,
  failed_step: FailedStep?,
  withdrawn_by: Text?,
  withdrawn_at: Moment?,
  withdrawal_reason: Text?,
  replaced_by: Int?,
  counted_minutes: Size?,
}

pub PermitView is Json

pub fn NamedPermit.view(self) -> PermitView {
  request = @permit.request
  span = request.overload().span()
  PermitView {
    id: @id,
    transformer_id: @transformer_id,
    status: @permit.status,
    starts_at: minutes.start_of(span.start),
    ends_at: minutes.start_of(span.end),
    ambient_c: request.ambient_c,
    profile: request.profile.value,
    replaces: request.replaces,
    requested_by: @holder_name,
    requested_at: request.requested_at,
    decided_by: @decider_name,
    decided_at: @permit.decided_at,
    reason: @permit.reason,
    failed_step: @permit.failed_step?.value,
    withdrawn_by: @withdrawer_name,
    withdrawn_at: @permit.withdrawn_at,
    withdrawal_reason: @permit.withdrawal_reason,
    replaced_by: @permit.replaced_by,
    counted_minutes: @permit.counted_minutes,
  }
}

pub fn find(edit tx: Tx, id: Int) -> PermitView {
  error.found(tx.find<NamedPermit>(named_permits(), id)).view()
}
