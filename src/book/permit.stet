// A permit: what was asked for, what became of it, and which of its minutes count.
part of book

// Who did something, by their member's id, and when.
pub data Signature { by: Text, at: Moment }

pub data Request {
  requested_by: Text,
  requested_at: Moment,
  start_minute: StartMinute,
  ambient_c: Ambient,
  profile: AsText<Profile>,
  replaces: Int?,  // a permit's id
}

pub Request is Row

pub fn Request.overload(self) -> Overload { Overload(@start_minute, @ambient_c, @profile.value) }

pub type Status = pending | approved | refused | withdrawn
pub Status is Json
pub Status is Row

// A refusal has the engineer's reason, or else the step that failed. A withdrawal has a reason, or
// else the permit that replaced this one. No other module can make a permit or edit one, so none
// can get around `approve`, `refuse`, `withdraw` and `hand_over`.
pub type Permit {
  pub readonly request: Request,
  pub readonly handed_to: Text? = none,
  pub readonly status: Status = :pending,
  pub readonly decided_by: Text? = none,
  pub readonly decided_at: Moment? = none,
  pub readonly reason: Text? = none,
  pub readonly failed_step: AsText<FailedStep>? = none,
  pub readonly withdrawn_by: Text? = none,
  pub readonly withdrawn_at: Moment? = none,
  pub readonly withdrawal_reason: Text? = none,
  pub readonly replaced_by: Int? = none,
  pub readonly counted_minutes: Size? = none,
}

pub Permit is Row

// A permit's holder is whoever has it now. Its requester is whoever asked for it, and stays on
// record because they may never approve it.
fn Permit.holder(self) -> Str {
  if @handed_to is some(member) { member } else { @request.requested_by }
}

fn Permit.decided(
  self,
  status: Status,
  signature: Signature,
  reason: Str? = none,
  failed_step: AsText<FailedStep>? = none,
) -> Permit {
  Permit { ..self, status, decided_by: signature.by, decided_at: signature.at, reason, failed_step }
}

fn Permit.withdrawn(
  self,
  signature: Signature,
  counted_minutes: Size,
  reason: Str? = none,
  replaced_by: Int? = none,
) -> Permit {
  Permit {
    ..self,
    status: :withdrawn,
    withdrawn_by: signature.by,
    withdrawn_at: signature.at,
    withdrawal_reason: reason,
    replaced_by,
    counted_minutes,
  }
}

// Its load in the minutes that it asked for, or once it's withdrawn, in any that it kept.
fn Permit.overload(self) -> Overload? {
  claim match result {
    none => @end() == @request.start_minute
    some(overload) => @is_run_as(overload)
  }

  asked = @request.overload()
  if @status == :withdrawn { asked.first_minutes(try @counted_minutes) } else { asked }
}

pub fn Permit.span(self) -> Span? {
  claim every minute: Minute { @has(minute) == (result is some(span) and span.has(minute)) }

  @overload()?.span()
}

fn Permit.counted_overload(self) -> Overload? {
  match @status {
    :approved | :withdrawn => @overload()
    :pending | :refused => none
  }
}

fn already_decided(permit: Permit) -> error.Error {
  error.conflict("This permit is already {permit.status}.", code: "already_decided")
}
