// How a fee is earned, held and released.
part of state

fn check_fees(before: State, after: State, edit tx: Tx) {
  kept_on_terms = tx.keeps_rule(
    "a claim is for an open job, on the society's terms",
    claims_take_the_terms(before, after),
  )
  proved require kept_on_terms

  kept_as_claimed = tx.keeps_rule(
    "an approval is of the claim that was waiting",
    approvals_match_claims(before, after),
  )
  proved require kept_as_claimed

  kept_earned =
    tx.keeps_rule("a fee is paid only as it was approved", fees_are_as_approved(before, after))
  proved require kept_earned

  kept_guaranteed = tx.keeps_rule(
    "a new repair has its agreed guarantee, and money held for it",
    guarantees_are_as_agreed(before, after, tx.now),
  )
  proved require kept_guaranteed

  kept_share_held = tx.keeps_rule(
    "a new repair holds the agreed share of its fee",
    holds_are_as_agreed(before, after),
  )
  proved require kept_share_held

  kept_reported = tx.keeps_rule(
    "an approved job's report and its repair come together",
    reports_make_repairs(before, after),
  )
  proved require kept_reported

  kept_visit_covered = tx.keeps_rule(
    "what's fixed on a return visit is under the failed repair's guarantee",
    visits_are_guaranteed(before, after),
  )
  proved require kept_visit_covered

  kept_inherited = tx.keeps_rule(
    "a guarantee takes over only fixtures of the repair that it replaces",
    only_replacements_inherit(before, after),
  )
  proved require kept_inherited

  kept_paid_once = tx.keeps_rule(
    "a report names no other fixture that's guaranteed or has its own job",
    other_fixtures_are_not_paid_twice(before, after),
  )
  proved require kept_paid_once

  kept_added_free = tx.keeps_rule(
    "a return visit adds no fixture that's guaranteed or has its own job",
    visits_add_free_fixtures(before, after),
  )
  proved require kept_added_free

  kept_standing = tx.keeps_rule(
    "a fee and its guarantee stand, and released money isn't taken back",
    repairs_stand(before, after),
  )
  proved require kept_standing

  kept_added = tx.keeps_rule(
    "a guarantee loses no fixture, and gains only the one in its own return visit's report",
    only_visits_add_fixtures(before, after),
  )
  proved require kept_added

  kept_in_time =
    tx.keeps_rule("held money isn't released early", releases_are_due(before, after, tx.now))
  proved require kept_in_time

  kept_seen_through = tx.keeps_rule(
    "a repair's return stays open until that job is finished",
    returns_stay_open(before, after),
  )
  proved require kept_seen_through

  kept_held_up = tx.keeps_rule(
    "a new return visit holds up its repair's money",
    returns_hold_money(before, after),
  )
  proved require kept_held_up

  kept_paid_up = tx.keeps_rule(
    "a new return visit holds up no money that was due for release",
    returns_leave_due_money(before, after, tx.now),
  )
  proved require kept_paid_up

  kept_let_go = tx.keeps_rule(
    "only its own unfinished return holds up a repair's money",
    only_returns_hold_money(before, after),
  )
  proved require kept_let_go
}

// With the next two, this follows a quote from its claim, through its approval, to its repair.
fn claims_take_the_terms(before: State, after: State) -> Bool {
  after.jobs.all_changes(before.jobs, (_, earlier, later) => {
    some(:claimed(quote)) = later?.stage else return true
    earlier?.stage == later?.stage
      or (earlier?.stage is some(:open) and quote.terms == before.terms)
  })
}

fn approvals_match_claims(before: State, after: State) -> Bool {
  after.jobs.all_changes(before.jobs, (_, earlier, later) => {
    some(:approved(quote)) = later?.stage else return true
    earlier?.stage == later?.stage or earlier?.stage == some(:claimed(quote))
  })
}

fn fees_are_as_approved(before: State, after: State) -> Bool {
  all_new_repairs(before, after, (id, repair) => {
    before.jobs.get(id)?.stage is some(:approved(quote))
      and quote.contractor == repair.contractor
      and quote.fee == repair.payment.fee
  })
}

fn guarantees_are_as_agreed(before: State, after: State, now: Moment) -> Bool {
  all_new_repairs(before, after, (id, repair) => {
    before.jobs.get(id) is some(job)
      and job.stage is :approved(quote)
      and repair.fault == job.fault
      and repair.guarantee_ends == now + 24h * quote.terms.guarantee_days
      and repair.payment.held > 0
      and repair.payment.forfeited == 0
  })
}

// The usual part is the quote's percentage of the fee, rounded up by less than a rupee. A repair
// that's on trial holds the rest too.
fn holds_are_as_agreed(before: State, after: State) -> Bool {
  all_new_repairs(before, after, (id, repair) => {
    before.jobs.get(id)?.stage is some(:approved(quote))
      and 0 <= repair.held_after_trial * 100 - quote.fee * quote.terms.hold_percent < 100
      and repair.payment.held
        == if quote.terms.trial_days > 0 { quote.fee } else { repair.held_after_trial }
  })
}

// Work is never closed unpaid, and the guarantee covers the fixture that the report names.
fn reports_make_repairs(before: State, after: State) -> Bool {
  is_paid = all_edited_jobs(before, after, (id, earlier, later) => {
    (:approved(_), :fixed(_)) = (earlier.stage, later.stage) else return true
    after.repairs.has(id) and not before.repairs.has(id)
  })

  is_paid and all_new_repairs(before, after, (id, repair) => {
    after.jobs.get(id)?.stage is some(:fixed(report)) and report.fixture == repair.fixed_fixture
  })
}

// A return visit makes no repair, so the one that failed has to answer for what was fixed.
fn visits_are_guaranteed(before: State, after: State) -> Bool {
  all_visit_reports(before, after, (failed_id, _, report) => {
    after.repair(failed_id).has_fixture(report.fixture)
  })
}

// `fees_cover_every_complaint` says what a guarantee has to cover, and this is the most that it
// may.
fn only_replacements_inherit(before: State, after: State) -> Bool {
  all_new_repairs(before, after, (id, repair) => {
    some(:replacement(failed_id, _)) =
      before.jobs.get(id)?.kind else return repair.inherited_fixtures.is_empty()
    repair.inherited_fixtures.all(fixture => before.repair(failed_id).has_fixture(fixture))
  })
}

// The rules on new jobs and claims only saw the fixture that was complained of.
fn other_fixtures_are_not_paid_twice(before: State, after: State) -> Bool {
  all_new_repairs(before, after, (id, repair) => {
    if repair.fixed_fixture == repair.fault.fixture { return true }
    job = before.jobs.get(id) else return false
    fault = Fault { ..repair.fault, fixture: repair.fixed_fixture }
    blamed = before.repair_to_blame(fault, job.opened_at)
    before.job_under_way(fault) is none
      and (blamed is none or blamed?.0 == job.failed_repair())
      and not before.has_guaranteed(repair.contractor, fault, job.opened_at)
  })
}

// Otherwise a contractor could take over a rival's guarantee, or a fault that's being paid for.
fn visits_add_free_fixtures(before: State, after: State) -> Bool {
  all_visit_reports(before, after, (failed_id, visit, report) => {
    fault = Fault { ..visit.fault, fixture: report.fixture }
    before.repair(failed_id).has_fixture(report.fixture)
      or (before.job_under_way(fault) is none
        and before.repair_to_blame(fault, visit.opened_at) is none)
  })
}

fn repairs_stand(before: State, after: State) -> Bool {
  all_edited_repairs(before, after, (_, earlier, later) => {
    later.contractor == earlier.contractor
      and later.fault == earlier.fault
      and later.fixed_fixture == earlier.fixed_fixture
      and later.inherited_fixtures == earlier.inherited_fixtures
      and later.guarantee_ends >= earlier.guarantee_ends
      and later.trial_days == earlier.trial_days
      and later.held_after_trial == earlier.held_after_trial
      and later.payment.fee == earlier.payment.fee
      and later.payment.recovered == earlier.payment.recovered
      and later.payment.released >= earlier.payment.released
  })
}

// `repairs_stand` keeps a guarantee's other fixtures as they are.
fn only_visits_add_fixtures(before: State, after: State) -> Bool {
  after.repairs.all_changes(before.repairs, (id, old_row, new_row) => {
    later = new_row else return true
    earlier = old_row else return later.added_fixtures.is_empty()
    if later.added_fixtures == earlier.added_fixtures { return true }
    visit_id = earlier.open_return else return false
    before.jobs.get(visit_id) is some(visit)
      and visit.kind == :return_visit(id)
      and visit.stage is :sent_back(_)
      and after.jobs.get(visit_id)?.stage is some(:fixed(report))
      and not earlier.has_fixture(report.fixture)
      and later.added_fixtures == earlier.added_fixtures + [report.fixture]
  })
}

fn releases_are_due(before: State, after: State, now: Moment) -> Bool {
  all_edited_repairs(before, after, (id, earlier, later) => {
    later.payment.released == earlier.payment.released
      or (now >= earlier.guarantee_ends and earlier.open_return is none)
      or (is_passed(after, id, earlier, later, now)
        and later.payment.released == released_by_passing(earlier))
  })
}

fn returns_stay_open(before: State, after: State) -> Bool {
  all_edited_repairs(before, after, (_, earlier, later) => {
    id = earlier.open_return else return true
    later.open_return == id or (after.jobs.get(id) is some(job) and job.is_finished())
  })
}

// Without this, the money could be released while its contractor still owes a visit.
fn returns_hold_money(before: State, after: State) -> Bool {
  after.jobs.all_changes(before.jobs, (id, earlier, later) => {
    failed_id = later?.failed_repair() else return true
    earlier?.failed_repair() == failed_id or after.repairs.get(failed_id)?.open_return == id
  })
}

// A correction can send a contractor back after the guarantee's end, and the release may be late.
fn returns_leave_due_money(before: State, after: State, now: Moment) -> Bool {
  all_edited_repairs(before, after, (_, earlier, later) => {
    if earlier.open_return is not none or later.open_return is none { return true }
    now < earlier.guarantee_ends or later.payment.held == 0
  })
}

// Without this, the society could keep the money for ever, waiting for a job that's over.
fn only_returns_hold_money(before: State, after: State) -> Bool {
  is_let_go = all_edited_jobs(before, after, (id, _, job) => {
    failed_id = job.failed_repair() else return true
    not job.is_finished() or after.repair(failed_id).open_return != id
  })

  is_let_go and after.repairs.all_changes(before.repairs, (failed_id, earlier, later) => {
    id = later?.open_return else return true
    earlier?.open_return == id
      or (after.jobs.get(id) is some(job)
        and job.failed_repair() == failed_id
        and not job.is_finished())
  })
}
