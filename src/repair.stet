// A finished repair that was paid for, and its guarantee.
import ./building { Fault }
import ./job { Quote, TrialDays }
import ./money { Payment, Rupees }
import ./state { State }

// The time after a report in which a repair has to hold.
pub data Trial {
  ends: Moment,

  // The return visit whose report began it, or none if the repair's own job did.
  visit: Text? = none,

  // If the repair failed the trial before this one, confirmations don't pass this one early.
  follows_failure: Bool = false,
}

pub data Repair {
  contractor: Text,
  fault: Fault,

  // What the contractor says they fixed, which may be the pipe behind the wall that was complained
  // of. The guarantee covers both.
  fixed_fixture: Text,

  // The rest of what a replacement's guarantee covers, which it took over from the failed repair.
  inherited_fixtures: List<Text> = [],

  // What the contractor has fixed besides on return visits, oldest first.
  added_fixtures: List<Text> = [],
  fixed_at: Moment,
  guarantee_ends: Moment,
  payment: Payment,

  // The unfinished job that was opened because this repair failed.
  open_return: Text? = none,

  // A repair with no `trial_days` has no trials, and no use for the fields below.
  trial_days: TrialDays = 0,

  // The usual percentage of the fee, which passing a trial doesn't release.
  held_after_trial: Rupees = 0,

  // The latest trial, until it has passed or is over. It has failed if there's an `open_return`, so
  // canceling that job leaves it as if the job had never opened.
  trial: Trial? = none,

  // What `failed_visits` counts, apart from `trial`.
  earlier_failed_visits: Size = 0,
} where trial is not some(current) or current.ends <= guarantee_ends

pub fn Repair.new(
  quote: Quote,
  fault: Fault,
  fixed_fixture: Str,
  now: Moment,
  recovered: Rupees = 0,
  shared_fixtures: [Text] = [],
) -> Repair {
  require recovered <= quote.fee

  claim result.contractor == quote.contractor and result.payment.fee == quote.fee
  claim result.payment.held > 0
  claim 0 <= result.held_after_trial * 100 - quote.fee * quote.terms.hold_percent < 100
  claim result.payment.held
    == if quote.terms.trial_days > 0 { quote.fee } else { result.held_after_trial }
  claim every fixture: Text {
    result.inherited_fixtures.has(fixture)
      == (shared_fixtures.has(fixture) and fixture != fault.fixture and fixture != fixed_fixture)
  }

  trial_days = quote.terms.trial_days
  usual = Payment(quote.fee, quote.terms.hold_percent, recovered)
  Repair {
    contractor: quote.contractor,
    fault,
    fixed_fixture,
    inherited_fixtures: shared_fixtures.filter(it => it != fault.fixture and it != fixed_fixture),
    fixed_at: now,
    guarantee_ends: now + 24h * quote.terms.guarantee_days,
    payment: if trial_days > 0 { Payment(quote.fee, 100, recovered) } else { usual },
    trial_days,
    held_after_trial: usual.held,
    trial: if trial_days > 0 { Trial { ends: now + 24h * trial_days } } else { none },
  }
}

pub fn Repair.has_fixture(self, fixture: Text) -> Bool {
  fixture == @fault.fixture
    or fixture == @fixed_fixture
    or @inherited_fixtures.has(fixture)
    or @added_fixtures.has(fixture)
}

pub fn Repair.fixtures(self) -> List<Text> {
  claim every fixture: Text { result.has(fixture) == @has_fixture(fixture) }

  var fixtures = @inherited_fixtures + [@fault.fixture]
  if @fixed_fixture != @fault.fixture { fixtures.push(@fixed_fixture) }
  fixtures + @added_fixtures
}

pub fn Repair.is_for(self, fault: Fault) -> Bool {
  fault.symptom == @fault.symptom and @has_fixture(fault.fixture)
}

pub fn Repair.covers(self, fault: Fault, at: Moment) -> Bool {
  @is_for(fault) and at < @guarantee_ends
}

pub spec fn Repair.awaits_return(self, fault: Fault) -> Bool {
  @is_for(fault) and @open_return is not none
}

// The repair's return is finished, and no longer holds up its money.
pub fn Repair.stop_waiting_for(edit self, job_id: Str) {
  if @open_return != job_id {
    panic("an unfinished job is its failed repair's open return")
  }

  @open_return = none
}

// A contractor answers for what their job was for and what they fixed, for as many days as they
// agreed to, and for nothing else.
pub proof fn guarantee_is_as_agreed(
  quote: Quote,
  first: Fault,
  fixed: Str,
  shared: [Text],
  fixed_at: Moment,
  later: Fault,
  at: Moment,
) {
  spec is_in_time = at < fixed_at + 24h * quote.terms.guarantee_days
  spec is_same_fault = later.symptom == first.symptom
    and (later.fixture == first.fixture or later.fixture == fixed or shared.has(later.fixture))
  claim Repair(quote, first, fixed, fixed_at, 0, shared).covers(later, at)
    == (is_in_time and is_same_fault)
}

// Return visits add just the fixtures that they named, for the same symptom and until the same end.
pub proof fn additions_are_as_reported(repair: Repair, later: Fault, at: Moment) {
  spec is_added = repair.added_fixtures.has(later.fixture)
    and later.symptom == repair.fault.symptom
    and at < repair.guarantee_ends
  claim repair.covers(later, at)
    == (is_added or Repair { ..repair, added_fixtures: [] }.covers(later, at))
}

// How many trials that return visits began have failed, since the repair last passed one.
pub fn Repair.failed_visits(self) -> Int {
  has_failed_visit = @trial?.visit is not none and @open_return is not none
  @earlier_failed_visits + if has_failed_visit { 1 } else { 0 }
}

// The repair's return has been reported, so any trial that it failed can no longer pass.
pub fn Repair.end_failed_trial(edit self) {
  @earlier_failed_visits = @failed_visits()
  @trial = none
}

// Whether the latest trial has failed, even if a replacement's report has since ended it. `id` is
// the repair's.
pub fn Repair.has_failed_last_trial(self, id: Str, state: State) -> Bool {
  claim result
    == if @trial is not none {
      @open_return is not none
    } else {
      @trial_days > 0
        and (@earlier_failed_visits > 0
          or (not state.is_confirmed_by_all(id)
            and (every job_id: Text {
              not (state.jobs.row(job_id) is some(job)
                and job.kind == :return_visit(id)
                and job.stage is :fixed(_))
            })
            and any job_id: Text {
              state.jobs.row(job_id) is some(job)
                and job.failed_repair() == id
                and job.stage is :fixed(_)
                and job.when_sent_back() < @fixed_at + 24h * @trial_days
            }))
    }

  if @trial is not none { return @open_return is not none }
  if @trial_days == 0 { return false }

  // The latest trial has passed, or it failed and a replacement ended it. Passing sets the count to
  // 0, so any other count means that it failed.
  if @earlier_failed_visits > 0 { return true }

  // The count leaves out the first trial, so only the jobs can tell whether a replacement ended
  // that. It did if no visit has begun another, and a return came before it could pass.
  first_trial_ends = @fixed_at + 24h * @trial_days
  returns = state.reported_returns(id)
  returns.all(((_, job)) => job.kind is :replacement(_, _))
    and returns.any(((_, job)) => job.when_sent_back() < first_trial_ends)
    and not state.is_confirmed_by_all(id)
}

// With trials, a return visit has to hold for the repair's `trial_days` instead.
const days_visit_must_hold = 14

// When a return visit that's reported now will have held for long enough.
pub fn Repair.visit_holds_until(self, now: Moment) -> Moment {
  now + 24h * if @trial_days > 0 { @trial_days } else { days_visit_must_hold }
}

// Lengthens the guarantee if a return visit's report needs that, and begins any trial.
pub fn Repair.record_visit(edit self, visit: Str, now: Moment, follows_failure: Bool) {
  ends = @visit_holds_until(now)
  @guarantee_ends = max(@guarantee_ends, ends)
  if @trial_days > 0 { @trial = Trial { ends, visit, follows_failure } }
}

// The id of the job whose report began a trial that has neither passed nor failed. `id` is the
// repair's.
pub fn Repair.job_on_trial(self, id: Str, now: Moment) -> Text? {
  trial = try @trial
  if @open_return is none and now < trial.ends { trial.visit else id } else { none }
}

// When the trial passes by itself, unless it has failed.
pub fn Repair.pass_due(self) -> Moment? {
  if @open_return is none { @trial?.ends } else { none }
}

// A trial passes at the very moment that its time is up, but the step that records that may run
// late. So call this before failing a repair's trial or taking its money.
pub fn Repair.pass_trial_if_due(edit self, now: Moment) {
  if @pass_due() is some(due) and due <= now { @pass_trial() }
}

pub fn Repair.pass_trial(edit self) {
  @trial = none
  @earlier_failed_visits = 0
  @payment.release_beyond(@held_after_trial)
}

// When the last of the held money is to be released. An open return keeps it held, so that a
// contractor can't wait for the guarantee to end and then refuse.
pub fn Repair.release_due(self) -> Moment? {
  if @payment.held > 0 and @open_return is none { @guarantee_ends } else { none }
}

// Money whose time for release has come is the contractor's, even if the release hasn't run yet.
pub fn Repair.is_forfeitable(self, now: Moment) -> Bool {
  claim result == (@payment.held > 0 and (now < @guarantee_ends or @open_return is not none))

  @payment.held > 0 and not (@release_due() is some(due) and due <= now)
}

// This adds up to 0 over all repairs, since what one forfeits, another recovers.
pub fn net_forfeit(repair: Repair) -> Int { repair.payment.forfeited - repair.payment.recovered }
