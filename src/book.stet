// A transformer's book is all that the desk knows about it. Each change to one is a plain
// function here, and books.stet saves it.
import error
import json { AsText, Json }
import maps
import sql { Row }
import unicode
import ./minutes { Minute, Span }
import ./overloads { Overload, Profile, StartMinute }
import ./simulation { Aging, Breach, Budget, BudgetHours, Cause, HotSpotLimit, Hours, Scenario }
import ./thermal { Ambient, Celsius, Demand, Model, Ratings }
import ./timeline { Figures, Timeline }

part book_specs, proofs/book

type Name = Text where 1 <= it.char_count() <= 100 and it == unicode.trim(it)

pub data Transformer {
  name: Name,
  hot_spot_limit_c: HotSpotLimit,
  yearly_aging_budget_hours: BudgetHours,
  ratings: Ratings,
}

pub Transformer is Json
pub Transformer is Row

fn Transformer.figures(self) -> Figures {
  Figures {
    hot_spot_limit_c: @hot_spot_limit_c,
    yearly_aging_budget_hours: @yearly_aging_budget_hours,
    ratings: @ratings,
  }
}

// Who did something, by their member's id, and when.
pub data Signature { by: Text, at: Moment }

pub data Request {
  requested_by: Text,
  requested_at: Moment,
  start_minute: StartMinute,
  ambient_c: Ambient,
  profile: AsText<Profile>,
  replaces: Int?,  // a permit's id
}

pub Request is Row

pub fn Request.overload(self) -> Overload { Overload(@start_minute, @ambient_c, @profile.value) }

pub type Status = pending | approved | refused | withdrawn
pub Status is Json
pub Status is Row

// The first step that fails, beside the limits as they were then. It may be in the minutes of
// another permit, which this one would have left too little room for.
pub data FailedStep {
  starts_at: Moment,
  exceeds: Cause,
  hot_spot_c: Celsius,
  hot_spot_limit_c: Celsius,
  year: Int,
  aging_hours: Hours,
  aging_budget_hours: Hours,
}

pub FailedStep is Json

pub fn FailedStep.explanation(self) -> Text {
  excess = match @exceeds {
    :hot_spot => "the hot-spot reaches {@hot_spot_c} °C, over the limit of {@hot_spot_limit_c} °C"
    :aging =>
      "aging in {@year} reaches {@aging_hours} h, over the budget of {@aging_budget_hours} h"
  }

  "In the minute from {@starts_at}, {excess}."
}

pub fn FailedStep.new(breach: Breach, scenario: Scenario) -> FailedStep {
  year = minutes.year_of(breach.minute)
  FailedStep {
    starts_at: minutes.start_of(breach.minute),
    exceeds: breach.cause,
    hot_spot_c: breach.hot_spot,
    hot_spot_limit_c: scenario.limit_at(breach.minute),
    year,
    aging_hours: breach.aging.hours(),
    aging_budget_hours: scenario.budget(year),
  }
}

// A refusal has the engineer's reason, or else the step that failed. A withdrawal has a reason, or
// else the permit that replaced this one. No other module can make a permit or edit one, so none
// can get around `approve`, `refuse`, `withdraw` and `hand_over`.
pub type Permit {
  pub readonly request: Request,
  pub readonly handed_to: Text? = none,
  pub readonly status: Status = :pending,
  pub readonly decided_by: Text? = none,
  pub readonly decided_at: Moment? = none,
  pub readonly reason: Text? = none,
  pub readonly failed_step: AsText<FailedStep>? = none,
  pub readonly withdrawn_by: Text? = none,
  pub readonly withdrawn_at: Moment? = none,
  pub readonly withdrawal_reason: Text? = none,
  pub readonly replaced_by: Int? = none,
  pub readonly counted_minutes: Size? = none,
}

pub Permit is Row

// A permit's holder is whoever has it now. Its requester is whoever asked for it, and stays on
// record because they may never approve it.
fn Permit.holder(self) -> Str {
  if @handed_to is some(member) { member } else { @request.requested_by }
}

fn Permit.decided(
  self,
  status: Status,
  signature: Signature,
  reason: Str? = none,
  failed_step: AsText<FailedStep>? = none,
) -> Permit {
  Permit { ..self, status, decided_by: signature.by, decided_at: signature.at, reason, failed_step }
}

fn Permit.withdrawn(
  self,
  signature: Signature,
  counted_minutes: Size,
  reason: Str? = none,
  replaced_by: Int? = none,
) -> Permit {
  Permit {
    ..self,
    status: :withdrawn,
    withdrawn_by: signature.by,
    withdrawn_at: signature.at,
    withdrawal_reason: reason,
    replaced_by,
    counted_minutes,
  }
}

// Its load in the minutes that it asked for, or once it's withdrawn, in any that it kept.
fn Permit.overload(self) -> Overload? {
  claim match result {
    none => @end() == @request.start_minute
    some(overload) => @is_run_as(overload)
  }

  asked = @request.overload()
  if @status == :withdrawn { asked.first_minutes(try @counted_minutes) } else { asked }
}

pub fn Permit.span(self) -> Span? {
  claim every minute: Minute { @has(minute) == (result is some(span) and span.has(minute)) }

  @overload()?.span()
}

fn Permit.counted_overload(self) -> Overload? {
  match @status {
    :approved | :withdrawn => @overload()
    :pending | :refused => none
  }
}

// `permits` has every permit with minutes that count, and may leave out any other. `aging` is what
// those add up to in each year, kept so that a report on every transformer needn't simulate them
// all.
pub data Book {
  transformer: Transformer,
  revisions: Map<Int, Figures> = Map(),  // earlier figures, by the minute they were replaced in
  budgets: Map<Int, Budget> = Map(),     // by year
  permits: Map<Int, Permit> = Map(),
  aging: Map<Int, Aging> = Map(),
}

pub fn Book.scenario(self) -> Scenario {
  claim never panics
  claim every minute: Minute {
    identical(result.timeline.period_of(minute).model, Model(@figures_at(minute).ratings))
      and result.limit_of(minute) == @figures_at(minute).hot_spot_limit_c
  }

  claim every year: Int { result.allowed_in(year) == @allowed_in(year) } by {
    year_ends_with_its_figures(self, result, year)
  }

  claim has_each_counted_once(result.overloads, @permits.values())
  claim every minute: Minute {
    result.is_simulated(minute) == needs_step(@permits.values(), minute)
      and is_demand_of(overloads.demand_at(result.overloads, minute), @permits.values(), minute)
  } by {
    steps_follow_the_permits(result, @permits.values(), minute)
  }

  Scenario {
    timeline: Timeline(@revisions, @transformer.figures()),
    budgets: @budgets,
    overloads: counted_overloads(@permits.values()),
  }
}

fn counted_overloads(permits: [Permit]) -> List<Overload> {
  claim has_each_counted_once(result, permits)

  permits.filter_map(permit => permit.counted_overload())
}

// The last revision may have been dated by a clock that's ahead of this one.
fn Book.current_minute(self, now: Moment) -> Int {
  claim every minute: Int { (minute <= result) == @has_begun(minute, now) }

  this_minute = minutes.number_at(now)
  max(this_minute, @revisions.keys().max() else this_minute)
}

// How many minutes a permit would keep if it were withdrawn now, or none unless it's approved and
// has some that haven't begun.
fn Book.minutes_kept(self, id: Int, now: Moment) -> Size? {
  claim (result is not none) == @can_cut_short(id, now)
  claim if result is some(count) { @has_begun_just(count, @permits[id].request, now) }

  permit = try @permits.get(id)
  if permit.status != :approved { return none }
  (span, current) = (permit.request.overload().span(), @current_minute(now))
  if current >= span.end - 1 { return none }
  if current < span.start { 0 } else { current - span.start + 1 }
}

// What approving a permit now would do to the one that it replaces.
type Replacing =
  | nothing
  | withdraws(replaced: Int, kept: Size)
  | old_one_is_gone  // It's withdrawn, or its minutes have all begun.
  | both_have_begun

fn Book.replacing(self, permit: Permit, now: Moment) -> Replacing {
  if permit.status != :pending { return :nothing }
  replaced = permit.request.replaces else return :nothing
  kept = @minutes_kept(replaced, now) else return :old_one_is_gone
  if kept > 0 and permit.request.start_minute <= @current_minute(now) { return :both_have_begun }
  :withdraws(replaced, kept)
}

// The book as it would be if this permit were approved now. A withdrawn one stays as it is.
pub fn Book.supposing(self, id: Int, now: Moment) -> Book {
  require @permits.has(id)
  claim identical(result, Book { ..self, permits: result.permits })
  claim result.permits.keys() == @permits.keys()
  claim every other_id, permit in @permits {
    (asked, after) = (@permits[id], result.permits[other_id])
    if other_id == id and permit.status != :withdrawn {
      after == Permit { ..permit, status: :approved }
    } else if asked.status == :pending
        and asked.request.replaces == other_id
        and @can_replace(other_id, asked.request, now) {
      after.counted_minutes is some(count)
        and @has_begun_just(count, permit.request, now)
        and after == Permit { ..permit, status: :withdrawn, counted_minutes: count }
    } else {
      after == permit
    }
  }

  // So it's the book that `approve` judges.
  claim identical(result, @as_if_approved(id, @replacing(@permits[id], now)))

  @as_if_approved(id, @replacing(@permits[id], now))
}

fn Book.as_if_approved(self, id: Int, replacing: Replacing) -> Book {
  var supposed = copy self
  if @permits[id].status != :withdrawn { supposed.permits[id].status = :approved }
  if replacing is :withdraws(replaced, kept) {
    supposed.permits[replaced].status = :withdrawn
    supposed.permits[replaced].counted_minutes = kept
  }

  supposed
}

// The minutes that count stay within the limits, and age the transformer as `aging` says.
pub spec fn Book.keeps_limits(self) -> Bool { is_safe_with_totals(@scenario(), @aging) }

spec fn is_safe_with_totals(scenario: Scenario, aging: Map<Int, Aging>) -> Bool {
  scenario.is_safe() and every year: Int {
    simulation.aging_in(aging, year).ms == scenario.total_aging(year)
  }
}

// The same as a test, which a book also has to pass each time that it's saved.
pub fn Book.is_sound(self) -> Bool {
  claim never panics
  claim result == @keeps_limits()

  :within_limits(aging) = @scenario().run() else return false
  (aging.keys() + @aging.keys()).all(
    year => simulation.aging_in(aging, year) == simulation.aging_in(@aging, year)
  )
}

// For each member, on each transformer.
const max_pending = 100

fn Book.has_room_for(self, member: Str) -> Bool {
  @permits.count((_, permit) => permit.status == :pending and permit.holder() == member)
    < max_pending
}

pub fn Book.add_request(
  edit self,
  signature: Signature,
  start_minute: StartMinute,
  ambient_c: Ambient,
  profile: Profile,
  replaces: Int?,
) {
  claim never panics except [maps.next_temporary_key]
  claim if succeeds and (old self).keeps_limits() { @keeps_limits() }
  claim succeeds
    == (signature.at < minutes.start_of(start_minute + 1)
      and (old self).pending_count(signature.by) < 100
      and if replaces is some(id) {
        (old @permits).get(id) is some(replaced)
          and replaced.status == :approved
          and not (old self).has_begun(replaced.request.start_minute, signature.at)
      })

  // The request is added as it was given, and nothing else changes.
  claim if succeeds {
    asked = Request {
      requested_by: signature.by,
      requested_at: signature.at,
      start_minute,
      ambient_c,
      profile: AsText(profile),
      replaces,
    }

    @permits.values() == (old @permits).values() + [Permit { request: asked }]
      and identical(self, Book { ..old self, permits: @permits })
  }

  Signature { by, at } = signature
  if minutes.start_of(start_minute + 1) <= at {
    fail error.bad_request("A permit can't start in the past.", code: "in_the_past")
  }

  if replaces is some(replaced) and not @is_approved_and_yet_to_begin(replaced, at) {
    fail error.conflict(
      "Only an approved permit on this transformer that hasn't begun can be replaced.",
      code: "not_replaceable",
    )
  }

  if not @has_room_for(by) {
    fail error.conflict(
      "You have {max_pending} permits pending on this transformer.",
      code: "too_many_pending",
    )
  }

  request = Request {
    requested_by: by,
    requested_at: at,
    start_minute,
    ambient_c,
    profile: AsText(profile),
    replaces,
  }

  maps.add(edit @permits, Permit { request })
  prove identical(counted_overloads(@permits.values()), counted_overloads((old @permits).values()))
}

fn Book.is_approved_and_yet_to_begin(self, id: Int, now: Moment) -> Bool {
  permit = @permits.get(id) else return false
  permit.status == :approved and @current_minute(now) < permit.request.start_minute
}

// Approves a permit and withdraws any that it replaces, unless the simulation of that end result
// fails. The permit is then refused instead.
//
// Someone who's lost a password is disabled, and comes back under a new name. `may_be_requester`
// says that this engineer could be the permit's requester, back in that way.
pub fn Book.approve(
  edit self,
  signature: Signature,
  id: Int,
  is_holder_disabled: Bool,
  may_be_requester: Bool,
) {
  claim never panics
  claim if succeeds and (old self).keeps_limits() { @keeps_limits() }
  claim succeeds
    == ((old self).may_approve(signature, id) and not is_holder_disabled and not may_be_requester)
  claim if succeeds { @has_only_decided(old self, id, signature) }
  claim if succeeds {
    @permits[id].has_verdict_on((old self).supposing(id, signature.at))
  }

  claim if succeeds and @permits[id].status == :approved {
    @has_withdrawn_any_replaced(old self, id, signature)
  }

  claim if succeeds { identical(@permits[id].request, (old @permits)[id].request) }
  claim every member: Text {
    if succeeds { @pending_count(member) <= (old self).pending_count(member) }
  } by {
    no_more_pending(@permits.values(), (old @permits).values(), member)
  }

  // Withdrawing the old permit doesn't rewrite the past, though a late approval adds its own load.
  claim every minute: Minute {
    if succeeds
        and (old self).has_begun(minute, signature.at)
        and minute < @permits[id].request.start_minute {
      @scenario().agrees_at(minute, (old self).scenario())
    }
  } by {
    same_past_gives_same_steps(self, old self, minute)
  }

  permit = @pending_permit(id)
  replacing = @replacing(permit, signature.at)
  check_approvable(permit, signature, replacing, is_holder_disabled, may_be_requester)

  scenario = @as_if_approved(id, replacing).scenario()
  match scenario.run() {
    :within_limits(aging) => {
      @permits[id] = permit.decided(:approved, signature)
      if replacing is :withdraws(replaced, kept) {
        @permits[replaced] = @permits[replaced].withdrawn(signature, kept, replaced_by: id)
      }

      @aging = aging
      proof same_counted_minutes(
        @permits.values(),
        (old self).supposing(id, signature.at).permits.values(),
      )
    }
    :breached(breach) => {
      failed_step = AsText(FailedStep(breach, scenario))
      @permits[id] = permit.decided(:refused, signature, failed_step: failed_step)
      proof same_counted_minutes(@permits.values(), (old @permits).values())
    }
  }
}

// These failures leave the permit pending, and the reply is the first that applies.
fn check_approvable(
  permit: Permit,
  signature: Signature,
  replacing: Replacing,
  is_holder_disabled: Bool,
  may_be_requester: Bool,
) {
  if permit.request.requested_by == signature.by or permit.holder() == signature.by {
    fail error.forbidden("Another engineer has to approve your own permit.", code: "own_permit")
  }

  if minutes.start_of(permit.request.overload().span().end) <= signature.at {
    fail error.conflict("This permit's minutes have all passed.", code: "expired")
  }

  match replacing {
    :nothing | :withdraws(_, _) => {}
    :old_one_is_gone => fail error.conflict(
      "The permit that this would replace is withdrawn, or its minutes have all begun.",
      code: "not_replaceable",
    )
    :both_have_begun => fail error.conflict(
      "This permit and the one that it would replace have both begun, so the desk can't know which load was run.",
      code: "not_replaceable",
    )
  }

  if is_holder_disabled {
    fail error.conflict(
      "The account that asked for this permit is disabled, so it has to be asked for again.",
      code: "requester_disabled",
    )
  }

  if may_be_requester {
    fail error.conflict(
      "The account that made this request is disabled, but an engineer whose account is older than the request can approve it.",
      code: "requester_disabled",
    )
  }
}

pub fn Book.refuse(edit self, signature: Signature, id: Int, reason: Str) {
  claim never panics
  claim if succeeds and (old self).keeps_limits() { @keeps_limits() }
  claim succeeds == ((old @permits).get(id) is some(asked) and asked.status == :pending)
  claim if succeeds { @has_only_decided(old self, id, signature) }
  claim if succeeds {
    @permits[id].status == :refused and @permits[id].reason == reason
  }

  @permits[id] = @pending_permit(id).decided(:refused, signature, reason)
  proof same_counted_minutes(@permits.values(), (old @permits).values())
}

fn Book.pending_permit(self, id: Int) -> Permit {
  permit = @permits.get(id) else fail error.not_found()
  if permit.status != :pending { fail already_decided(permit) }
  permit
}

fn already_decided(permit: Permit) -> error.Error {
  error.conflict("This permit is already {permit.status}.", code: "already_decided")
}

// Fails with a FailedStep if what's left wouldn't fit, since a cool permit lowers the aging of the
// one before it.
pub fn Book.withdraw(edit self, signature: Signature, is_engineer: Bool, id: Int, reason: Str) {
  claim never panics
  claim if succeeds and (old self).keeps_limits() { @keeps_limits() }
  claim (fails error.Error(_)) == not (old self).may_withdraw(signature, is_engineer, id)
  claim if (old self).may_withdraw(signature, is_engineer, id) {
    @has_only_changed(old self, id)
      and (old self).is_withdrawal((old @permits)[id], @permits[id], signature)
      and @permits[id].withdrawal_reason == reason
      and @permits[id].replaced_by is none
      and succeeds == ((old @permits)[id].status == :pending or @scenario().is_safe())
  }

  claim if fails FailedStep(step) { @first_fails_at(step) }

  // It doesn't rewrite the past, or the current minute.
  claim every minute: Minute {
    if succeeds and (old self).has_begun(minute, signature.at) {
      @scenario().agrees_at(minute, (old self).scenario())
    }
  } by {
    same_past_gives_same_steps(self, old self, minute)
  }

  permit = @permits.get(id) else fail error.not_found()
  if not is_engineer and permit.holder() != signature.by {
    fail error.forbidden("An operator can only withdraw their own permit.", code: "not_yours")
  }

  match permit.status {
    :pending => {
      @permits[id] = permit.withdrawn(signature, 0, reason)
      proof same_counted_minutes(@permits.values(), (old @permits).values())
    }
    :approved => {
      kept = @minutes_kept(id, signature.at)
        else fail error.conflict("This permit's minutes have all begun.", code: "expired")
      @permits[id] = permit.withdrawn(signature, kept, reason)
      @simulate_again()
    }
    :refused | :withdrawn => fail already_decided(permit)
  }
}

// `recipient` is none if the name that was given isn't that of a member who may have a permit.
pub fn Book.hand_over(
  edit self,
  signature: Signature,
  is_engineer: Bool,
  id: Int,
  is_holder_disabled: Bool,
  recipient: Text?,
) {
  claim never panics
  claim if succeeds and (old self).keeps_limits() { @keeps_limits() }
  claim succeeds
    == ((old @permits).get(id) is some(asked)
      and (is_engineer or asked.belongs_to(signature.by))
      and asked.status == :pending
      and not is_holder_disabled
      and recipient is some(member)
      and (asked.belongs_to(member) or (old self).pending_count(member) < 100))

  claim if succeeds and recipient is some(member) {
    @has_only_handed_over(old self, id) and @permits[id].belongs_to(member)
  }

  claim every member: Text {
    @pending_count(member) <= max((old self).pending_count(member), 100)
  }

  claim if fails or (recipient is some(member) and (old @permits)[id].belongs_to(member)) {
    identical(self, old self)
  }

  permit = @permits.get(id) else fail error.not_found()
  if not is_engineer and permit.holder() != signature.by {
    fail error.forbidden("An operator can only hand over their own permit.", code: "not_yours")
  }

  if permit.status != :pending { fail already_decided(permit) }
  if is_holder_disabled {
    fail error.conflict(
      "The account that has this permit is disabled, so it has to be asked for again.",
      code: "requester_disabled",
    )
  }

  to = recipient else fail error.conflict(
    "A permit can only be handed to an enabled operator or engineer.",
    code: "not_eligible",
  )

  if permit.holder() == to { return }
  if not @has_room_for(to) {
    fail error.conflict(
      "That member has {max_pending} permits pending on this transformer.",
      code: "too_many_pending",
    )
  }

  @permits[id].handed_to = to
  proof same_counted_minutes(@permits.values(), (old @permits).values())
}

// This and `set_budget` fail with a FailedStep if the minutes that count would no longer fit.
pub fn Book.revise(edit self, now: Moment, transformer: Transformer) {
  claim never panics
  claim identical(self, Book { ..old self, transformer, revisions: @revisions, aging: @aging })
  claim every minute: Int {
    @figures_at(minute)
      == if (old self).has_passed(minute, now) {
        (old self).figures_at(minute)
      } else {
        @latest_figures()
      }
  }

  // It doesn't rewrite the past.
  claim every minute: Minute {
    if has_ended(minute, now) { @scenario().agrees_at(minute, (old self).scenario()) }
  } by {
    same_figures_give_same_steps(self, old self, minute, now)
  }

  claim every year: Int {
    if has_ended(minutes.new_year(year + 1) - 1, now) {
      @allowed_in(year) == (old self).allowed_in(year)
    }
  }

  // If the revisions had an item for just the minutes in which a figure changed, they still do.
  claim if (old self).lists_each_change() { @lists_each_change() }

  claim succeeds == @scenario().is_safe()
  claim if succeeds { @keeps_limits() }
  claim if fails FailedStep(step) { @first_fails_at(step) }

  start = @current_minute(now)
  timeline.note_change(edit @revisions, start, @transformer.figures(), transformer.figures())
  @transformer = transformer
  @simulate_again()
}

pub fn Book.set_budget(edit self, year: Int, budget: Budget) {
  claim never panics
  claim @budgets.get(year) == budget
  claim every other: Int {
    other == year or @budgets.get(other) == (old @budgets).get(other)
  }

  claim identical(self, Book { ..old self, budgets: @budgets, aging: @aging })
  claim succeeds == @scenario().is_safe()
  claim if fails FailedStep(step) { @first_fails_at(step) }

  @budgets[year] = budget
  @simulate_again()
}

fn Book.simulate_again(edit self) {
  claim if succeeds { @keeps_limits() }

  scenario = @scenario()
  match scenario.run() {
    :within_limits(aging) => @aging = aging
    :breached(breach) => fail FailedStep(breach, scenario)
  }
}

// A book starts out within its limits, and books.stet proves that every change keeps it so.
pub proof fn new_book_keeps_limits(transformer: Transformer) {
  claim Book { transformer }.keeps_limits()
}
