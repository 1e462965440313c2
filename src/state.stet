// The stored data, and the rules that every change to it has to pass. Each rule is a function in
// rules/.
part rules/fees, rules/forfeits, rules/history, rules/jobs, rules/people, rules/trials

import json { Json }
import server/saved_state { Tx }
import server/store
import ./building { Apartment, Fault, Fixture }
import ./job { Complaint, Job, Report, Terms }
import ./repair { net_forfeit, Repair, Trial }

pub type Role = treasurer | contractor | resident(Home)
pub data Home { apartment: Apartment }
pub Home is Json
pub Role is Json { tag = :member("role") }

pub data JobIndexes { unfinished: store.Index<(Text, Text)>, reported_for: store.Index<Text> }

pub JobIndexes is store.Indexes<Text, Job> {
  fn add_keys(edit self, _id: Text, job: Job) {
    // The store refuses a second unfinished job for one fault.
    if not job.is_finished() { @unfinished.add_unique(job.fault.key()) }
    if job.stage is :fixed(_) and job.failed_repair() is some(id) { @reported_for.add(id) }
  }
}

pub data RepairIndexes {
  fault: store.Index<(Text, Text)>,
  held_from: store.Index<Text>,
  release: store.Due,
}

pub RepairIndexes is store.Indexes<Text, Repair> {
  fn add_keys(edit self, _id: Text, repair: Repair) {
    claim every key: (Text, Text) {
      @fault.has(key)
        == ((old @fault).has(key)
          or (repair.has_fixture(key.0) and key.1 == repair.fault.symptom.name))
    }

    claim every contractor: Text {
      @held_from.has(contractor)
        == ((old @held_from).has(contractor)
          or (contractor == repair.contractor and repair.payment.held > 0))
    }

    fixtures = repair.fixtures()
    for done, fixture in fixtures {
      invariant every key: (Text, Text) {
        @fault.has(key)
          == ((old @fault).has(key)
            or (fixtures[..done].has(key.0) and key.1 == repair.fault.symptom.name))
      }

      @fault.add(Fault { ..repair.fault, fixture }.key())
    }

    if repair.payment.held > 0 { @held_from.add(repair.contractor) }
    @release.add(repair.pass_due() else repair.release_due())
  }
}

pub type State {
  pub terms: Terms = Terms { hold_percent: 20, guarantee_days: 180 },

  // By member id. Anyone can sign up, but only those who have a role are on the board.
  pub roles: store.Table<Text, Role> = store.Table(),
  pub fixtures: store.Table<Text, Fixture> = store.Table(),
  pub jobs: store.Table<Text, Job, store.InMemory, JobIndexes> = store.Table(),

  // By job and apartment.
  pub complaints: store.Table<(Text, Text), Complaint> = store.Table(),

  // By the id of the job that made the repair.
  pub repairs: store.Table<Text, Repair, store.InMemory, RepairIndexes> = store.Table(),
}

pub State is store.Tables

pub const database = saved_state.Database<State>.new()

pub fn State.repair(self, id: Str) -> Repair {
  @repairs.get(id) else panic("repairs are never removed")
}

// The repairs whose guarantees cover a fault, with their ids, from the oldest job to the newest.
pub fn State.guarantees(self, fault: Fault, at: Moment) -> List<(Text, Repair)> {
  claim every (id, repair) in result { @repairs.row(id) == repair and repair.covers(fault, at) }
  claim every id: Text {
    if @repairs.row(id) is some(repair) and repair.covers(fault, at) { result.has((id, repair)) }
  }

  claim every j in 0..result.size {
    every i in 0..j { result[i].0 < result[j].0 }
  }

  @repairs
    .all_with_key(it => it.fault, fault.key())
    .to_list()
    .filter(((_, repair)) => repair.covers(fault, at))
}

// The repair that a fault counts as a failure of. That's the latest one under guarantee, or else
// one that failed in time and hasn't been put right yet.
pub fn State.repair_to_blame(self, fault: Fault, at: Moment) -> (Text, Repair)? {
  claim if result is some((id, repair)) {
    @repairs.row(id) == repair and (repair.covers(fault, at) or repair.awaits_return(fault))
  }

  claim every id: Text {
    if @repairs.row(id) is some(repair) and repair.covers(fault, at) {
      result is some((latest_id, latest)) and latest.covers(fault, at) and id <= latest_id
    }
  }

  claim every id: Text {
    if @repairs.row(id) is some(repair) and repair.awaits_return(fault) {
      result is some((latest_id, latest)) and (latest.covers(fault, at) or id <= latest_id)
    }
  }

  @guarantees(fault, at).last() else @awaiting_return(fault)
}

// The latest repair of a fault that has an unfinished return, even if its guarantee has ended.
pub fn State.awaiting_return(self, fault: Fault) -> (Text, Repair)? {
  claim if result is some((id, repair)) {
    @repairs.row(id) == repair and repair.awaits_return(fault)
  }

  claim every id: Text {
    if @repairs.row(id) is some(repair) and repair.awaits_return(fault) {
      result is some((latest_id, _)) and id <= latest_id
    }
  }

  earlier = @repairs.all_with_key(it => it.fault, fault.key()).to_list()
  prove every j in 0..earlier.size {
    every i in 0..j { earlier[i].0 < earlier[j].0 }
  }

  earlier.last_where(((_, repair)) => repair.open_return is not none)
}

// The return visits and replacements that have been reported for a repair, with their ids.
fn State.reported_returns(self, repair_id: Str) -> List<(Text, Job)> {
  claim every (id, job) in result {
    @jobs.row(id) == job and job.stage is :fixed(_) and job.failed_repair() == repair_id
  }

  claim every id: Text {
    if @jobs.row(id) is some(job) and job.stage is :fixed(_) and job.failed_repair() == repair_id {
      result.has((id, job))
    }
  }

  @jobs.all_with_key(it => it.reported_for, repair_id).to_list()
}

// Whether a job's fault is already being dealt with, or may have been since the job opened.
pub fn State.is_taken_up_since(self, fault: Fault, job_id: Str, opened_at: Moment) -> Bool {
  claim result
    == (@was_mended_after(fault, job_id, opened_at) or any id: Text {
      @repairs.row(id) is some(repair) and repair.awaits_return(fault)
    })

  @repairs.all_with_key(it => it.fault, fault.key()).to_list().any(((id, repair)) => {
    repair.open_return is not none
      or repair.fixed_at > opened_at
      or id > job_id
      or @was_visited_after(id, job_id, opened_at)
  })
}

// Whether a repair of the fault, or a return visit for one, was reported after a job opened. Ids
// sort as their jobs' ages do, so a younger job's report counts even if the clock had stood still.
pub spec fn State.was_mended_after(self, fault: Fault, job_id: Text, opened_at: Moment) -> Bool {
  any id: Text {
    @repairs.row(id) is some(repair)
      and repair.is_for(fault)
      and (repair.fixed_at > opened_at or id > job_id or @was_visited_after(id, job_id, opened_at))
  }
}

fn State.was_visited_after(self, repair_id: Str, job_id: Str, opened_at: Moment) -> Bool {
  claim result == any id: Text {
    @jobs.row(id) is some(job)
      and job.kind == :return_visit(repair_id)
      and job.stage is :fixed(report)
      and (report.made_at > opened_at or id > job_id)
  }

  @reported_returns(repair_id).any(((id, job)) => {
    job.kind is :return_visit(_)
      and job.stage is :fixed(report)
      and (report.made_at > opened_at or id > job_id)
  })
}

// The unfinished job for a fault. The table's index allows only one.
pub fn State.job_under_way(self, fault: Fault) -> Text? {
  claim if result is some(id) {
    @jobs.row(id) is some(job) and job.fault == fault and not job.is_finished()
  }

  claim every id: Text {
    if @jobs.row(id) is some(job) and job.fault == fault and not job.is_finished() { result == id }
  }

  (id, _) = try @jobs.find(it => it.unfinished, fault.key())
  id
}

// Whether a complaint could join the job. That's the fault's own job, or if it has none, the return
// for any repair of that fault.
pub spec fn State.may_join(self, id: Text, fault: Fault) -> Bool {
  has_own_job = any own_id: Text { @is_under_way_for(own_id, fault) }
  if has_own_job { return @is_under_way_for(id, fault) }
  any repair_id: Text {
    @repairs.row(repair_id) is some(repair) and repair.is_for(fault) and repair.open_return == id
  }
}

spec fn State.is_under_way_for(self, id: Text, fault: Fault) -> Bool {
  @jobs.row(id) is some(job) and job.fault == fault and not job.is_finished()
}

pub fn State.has_guaranteed(self, contractor: Str, fault: Fault, at: Moment) -> Bool {
  claim result == any id: Text {
    @repairs.row(id) is some(repair)
      and repair.contractor == contractor
      and repair.covers(fault, at)
  }

  @guarantees(fault, at).any(((_, repair)) => repair.contractor == contractor)
}

// Whether the contractor's guarantee covered any fault that the job is for, when it opened. A
// return is for all of its failed repair's fixtures, since a complaint of any of them joins it.
pub fn State.is_guarantor(self, contractor: Str, job: Job) -> Bool {
  claim result == any id: Text {
    any fault: Fault {
      @repairs.row(id) is some(repair)
        and repair.contractor == contractor
        and repair.covers(fault, job.opened_at)
        and (fault == job.fault
          or (job.failed_repair() is some(failed_id)
            and @repairs.row(failed_id) is some(failed)
            and failed.is_for(fault)))
    }
  }

  if @has_guaranteed(contractor, job.fault, job.opened_at) { return true }
  failed_id = job.failed_repair() else return false
  failed = @repair(failed_id)
  failed.fixtures()
    .any(fixture => @has_guaranteed(contractor, Fault { ..failed.fault, fixture }, job.opened_at))
}

// The contractor's repairs whose held money may go toward a replacement, with their ids.
pub fn State.forfeitable(self, contractor: Str, now: Moment) -> List<(Text, Repair)> {
  claim every (id, repair) in result {
    @repairs.row(id) == repair and repair.contractor == contractor and repair.is_forfeitable(now)
  }

  claim every id: Text {
    if @repairs.row(id) is some(repair)
        and repair.contractor == contractor
        and repair.is_forfeitable(now) {
      result.has((id, repair))
    }
  }

  @repairs
    .all_with_key(it => it.held_from, contractor)
    .to_list()
    .filter(((_, repair)) => repair.is_forfeitable(now))
}

pub fn State.is_confirmed_by_all(self, job_id: Str) -> Bool {
  claim result == every apartment: Text {
    @complaints.row((job_id, apartment)) is not some(complaint)
      or complaint.confirmed_at is not none
  }

  for row in @complaints.all().under(job_id) {
    if row.value().confirmed_at is none {
      prove @complaints.row((job_id, row.key().1)) == row.value()
      return false
    }
  }

  true
}

// Whether the repair's latest trial has failed, even if a replacement's report has since ended it.
pub fn State.has_failed_last_trial(self, id: Str) -> Bool {
  repair = @repair(id)
  if repair.trial is not none { return repair.open_return is not none }
  repair.trial_days > 0
    and (repair.earlier_failed_visits > 0
      or @was_replaced_on_first_trial(id, ends: repair.fixed_at + 24h * repair.trial_days))
}

// Whether a replacement ended the repair's first trial, and no visit has begun another. The repair
// keeps no record of that, so this goes by its jobs.
fn State.was_replaced_on_first_trial(self, id: Str, ends: Moment) -> Bool {
  claim result
    == (not @is_confirmed_by_all(id)
      and (every job_id: Text {
        not (@jobs.row(job_id) is some(job)
          and job.kind == :return_visit(id)
          and job.stage is :fixed(_))
      })
      and any job_id: Text {
        @jobs.row(job_id) is some(job)
          and job.failed_repair() == id
          and job.stage is :fixed(_)
          and job.called_back_at() < ends
      })

  returns = @reported_returns(id)
  returns.all(((_, job)) => job.kind is :replacement(_, _))
    and returns.any(((_, job)) => job.called_back_at() < ends)
    and not @is_confirmed_by_all(id)
}

// The account library's role for a treasurer who is named in the server's settings. It only lets
// her appoint herself as her account is made. From then on, `State.roles` decides.
pub const founder = 1

pub fn is_founding(tx: Tx) -> Bool { tx.role == founder and tx.caller_id == "" }

pub State is saved_state.Stored {
  keeps_members = true

  fn rules(before: State, after: State, edit tx: Tx) {
    // A new table has to be listed here, as a reminder to give it rules.
    State { terms: _, roles: _, fixtures: _, jobs: _, complaints: _, repairs: _ } = after

    // rules/people.stet
    kept_appointed = tx.keeps_rule(
      "only a treasurer changes someone else's role",
      treasurer_gives_roles(before, after, tx.user_id),
    )
    proved require kept_appointed

    kept_own_role =
      tx.keeps_rule("nobody changes their own role", own_role_is_unchanged(before, after, tx))
    proved require kept_own_role

    kept_recorded = tx.keeps_rule(
      "only a treasurer records fixtures",
      treasurer_records_fixtures(before, after, tx.user_id),
    )
    proved require kept_recorded

    kept_terms_set = tx.keeps_rule(
      "only a treasurer sets the terms",
      treasurer_sets_terms(before, after, tx.user_id),
    )
    proved require kept_terms_set

    kept_approved = tx.keeps_rule(
      "only a treasurer approves a fee",
      treasurer_approves(before, after, tx.user_id),
    )
    proved require kept_approved

    kept_canceled =
      tx.keeps_rule("only a treasurer cancels a job", treasurer_cancels(before, after, tx.user_id))
    proved require kept_canceled

    kept_corrected = tx.keeps_rule(
      "only a treasurer changes a job's symptom",
      treasurer_corrects(before, after, tx.user_id),
    )
    proved require kept_corrected

    kept_own_claim = tx.keeps_rule(
      "a claim is made by its contractor, and dropped by them or a treasurer",
      claims_are_their_own(before, after, tx.user_id),
    )
    proved require kept_own_claim

    kept_own_report = tx.keeps_rule(
      "only a job's contractor reports it",
      reports_are_their_own(before, after, tx.user_id),
    )
    proved require kept_own_report

    kept_own_refusal = tx.keeps_rule(
      "a refusal is the contractor's own, or a treasurer's after 7 days or 2 failed visits",
      refusals_are_real(before, after, tx.user_id, tx.now),
    )
    proved require kept_own_refusal

    kept_opened = tx.keeps_rule(
      "a job is opened by or for an apartment that shares its fixture",
      residents_open_jobs(before, after, tx.user_id),
    )
    proved require kept_opened

    kept_own_complaint = tx.keeps_rule(
      "a complaint is its resident's or a treasurer's, and is only ever confirmed",
      complaints_are_their_own(before, after, tx.user_id),
    )
    proved require kept_own_complaint

    kept_not_reporter = tx.keeps_rule(
      "nobody confirms a job that they reported",
      reporters_do_not_confirm(before, after, tx.user_id),
    )
    proved require kept_not_reporter

    // rules/jobs.stet
    kept_final =
      tx.keeps_rule("a finished job never changes", finished_jobs_are_final(before, after))
    proved require kept_final

    kept_dated = tx.keeps_rule(
      "a new job has the date that it was opened",
      jobs_open_now(before, after, tx.now),
    )
    proved require kept_dated

    kept_sent_back = tx.keeps_rule(
      "a guaranteed fault goes first to its contractor",
      guarantees_are_honored(before, after, tx.now),
    )
    proved require kept_sent_back

    kept_named = tx.keeps_rule(
      "a new complaint names a fixture that its apartment shares",
      complaints_name_their_fixtures(before, after),
    )
    proved require kept_named

    kept_sent_once = tx.keeps_rule(
      "only a new or corrected job is sent back",
      only_new_or_corrected_jobs_are_sent_back(before, after),
    )
    proved require kept_sent_once

    kept_one_job =
      tx.keeps_rule("a leak that has a job gets no second one", leaks_get_one_job(before, after))
    proved require kept_one_job

    kept_unpaid =
      tx.keeps_rule("a return visit has no fee", return_visits_are_unpaid(before, after))
    proved require kept_unpaid

    kept_same_case = tx.keeps_rule(
      "a job keeps its fixture, dates and failed repair, and its symptom unless it's paid",
      jobs_keep_their_cases(before, after),
    )
    proved require kept_same_case

    kept_the_rest = tx.keeps_rule(
      "a correction changes no complaint, and no claim or repair unless it sends the job back",
      corrections_change_nothing_else(before, after),
    )
    proved require kept_the_rest

    kept_corrected_rightly = tx.keeps_rule(
      "a corrected job goes back to whoever guaranteed its fault, and shares that with no other",
      corrections_honor_guarantees(before, after, tx.now),
    )
    proved require kept_corrected_rightly

    kept_first_symptom = tx.keeps_rule(
      "a job has its first symptom while that differs from its symptom",
      first_symptoms_are_kept(before, after),
    )
    proved require kept_first_symptom

    kept_by_another = tx.keeps_rule(
      "nobody claims a fee for a fault that they guaranteed",
      guarantors_do_not_claim(before, after),
    )
    proved require kept_by_another

    // rules/fees.stet
    kept_on_terms = tx.keeps_rule(
      "a claim is for an open job, on the society's terms",
      claims_take_the_terms(before, after),
    )
    proved require kept_on_terms

    kept_as_claimed = tx.keeps_rule(
      "an approval is of the claim that was waiting",
      approvals_match_claims(before, after),
    )
    proved require kept_as_claimed

    kept_earned =
      tx.keeps_rule("a fee is paid only as it was approved", fees_are_as_approved(before, after))
    proved require kept_earned

    kept_guaranteed = tx.keeps_rule(
      "a new repair has its agreed guarantee, and money held for it",
      guarantees_are_as_agreed(before, after, tx.now),
    )
    proved require kept_guaranteed

    kept_share_held = tx.keeps_rule(
      "a new repair holds the agreed share of its fee",
      holds_are_as_agreed(before, after),
    )
    proved require kept_share_held

    kept_reported = tx.keeps_rule(
      "an approved job's report and its repair come together",
      reports_make_repairs(before, after),
    )
    proved require kept_reported

    kept_visit_covered = tx.keeps_rule(
      "what's fixed on a return visit is under the failed repair's guarantee",
      visits_are_guaranteed(before, after),
    )
    proved require kept_visit_covered

    kept_inherited = tx.keeps_rule(
      "a guarantee takes over only fixtures of the repair that it replaces",
      only_replacements_inherit(before, after),
    )
    proved require kept_inherited

    kept_paid_once = tx.keeps_rule(
      "a report names no other fixture that's guaranteed or has its own job",
      other_fixtures_are_not_paid_twice(before, after),
    )
    proved require kept_paid_once

    kept_added_free = tx.keeps_rule(
      "a return visit adds no fixture that's guaranteed or has its own job",
      visits_add_free_fixtures(before, after),
    )
    proved require kept_added_free

    kept_standing = tx.keeps_rule(
      "a fee and its guarantee stand, and released money isn't taken back",
      repairs_stand(before, after),
    )
    proved require kept_standing

    kept_added = tx.keeps_rule(
      "a guarantee loses no fixture, and gains only the one in its own return visit's report",
      only_visits_add_fixtures(before, after),
    )
    proved require kept_added

    kept_in_time =
      tx.keeps_rule("held money isn't released early", releases_are_due(before, after, tx.now))
    proved require kept_in_time

    kept_seen_through = tx.keeps_rule(
      "a repair's return stays open until that job is finished",
      returns_stay_open(before, after),
    )
    proved require kept_seen_through

    kept_held_up = tx.keeps_rule(
      "a new return visit holds up its repair's money",
      returns_hold_money(before, after),
    )
    proved require kept_held_up

    kept_paid_up = tx.keeps_rule(
      "a new return visit holds up no money that was due for release",
      returns_leave_due_money(before, after, tx.now),
    )
    proved require kept_paid_up

    kept_let_go = tx.keeps_rule(
      "only its own unfinished return holds up a repair's money",
      only_returns_hold_money(before, after),
    )
    proved require kept_let_go

    // rules/trials.stet
    kept_on_trial = tx.keeps_rule(
      "a new repair is on trial for the agreed days",
      trials_are_as_agreed(before, after, tx.now),
    )
    proved require kept_on_trial

    kept_tried = tx.keeps_rule(
      "a trial stands until it passes or its return is reported",
      trials_stand(before, after, tx.now),
    )
    proved require kept_tried

    kept_outlasting = tx.keeps_rule(
      "a guarantee runs for 14 days after its return visit's report, or to that trial's end",
      guarantees_outlast_visits(before, after, tx.now),
    )
    proved require kept_outlasting

    kept_end = tx.keeps_rule(
      "a guarantee is lengthened only for as long as its own return visit has to hold",
      only_visits_lengthen_guarantees(before, after, tx.now),
    )
    proved require kept_end

    kept_passed = tx.keeps_rule(
      "a trial whose time is up passes before anything else happens to its repair",
      due_trials_pass(before, after, tx.now),
    )
    proved require kept_passed

    kept_counted = tx.keeps_rule(
      "failed visits are counted until the repair passes a trial",
      failed_visits_are_counted(before, after, tx.now),
    )
    proved require kept_counted

    kept_confirmed = tx.keeps_rule(
      "a complaint is confirmed only during its job's trial",
      confirmations_are_in_time(before, after, tx.now),
    )
    proved require kept_confirmed

    // rules/forfeits.stet
    kept_held_first = tx.keeps_rule(
      "a replacement is paid from held money before the society's",
      held_money_goes_first(before, after, tx.now),
    )
    proved require kept_held_first

    kept_failed_first = tx.keeps_rule(
      "the failed repair's money is taken first",
      failed_repair_goes_first(before, after),
    )
    proved require kept_failed_first

    kept_from_refuser = tx.keeps_rule(
      "only the refuser loses money, and none that's due for release",
      only_refuser_forfeits(before, after, tx.now),
    )
    proved require kept_from_refuser

    kept_in_order = tx.keeps_rule(
      "other money is taken by the guarantee's end, and then the job's age",
      forfeits_are_in_order(before, after, tx.now),
    )
    proved require kept_in_order

    kept_refused = tx.keeps_rule(
      "only a replacement recovers money, and a forfeit is final",
      only_replacements_recover(before, after),
    )
    proved require kept_refused

    kept_balanced = tx.keeps_rule(
      "every forfeited rupee goes toward a replacement's fee",
      forfeits_are_recovered(before, after),
    )
    proved require kept_balanced

    // rules/history.stet
    refuser_pays = refuser_pays_and_is_not_paid(before, after)
    tx.guard_rule("whoever refused pays for the replacement, and isn't paid for it", refuser_pays)

    is_own_addition = only_its_contractor_adds(before, after, tx.user_id)
    tx.guard_rule("only its own contractor adds to a guarantee", is_own_addition)

    // Only the tests that break a rule on purpose skip these, as package.stet makes sure.
    if not tx.skips_proof {
      proved require if before.is_sound() { after.is_sound() }
      proved require if before.is_sound() { refuser_pays }
      proved require if before.is_sound() { is_own_addition }
      proved require if before.is_sound() { fees_cover_every_complaint(before, after) }
      proved require if before.is_sound() { claimants_guaranteed_no_complaint(before, after) }
      proved require if before.is_sound() { added_fixtures_earn_no_fee(before, after) }
      proved require if before.is_sound() { unmended_repairs_release_nothing(before, after) }
      proved require retrials_run_their_time(before, after, tx.now)
    }
  }
}
