// Who may change what.
part of state

fn check_people(before: State, after: State, edit tx: Tx) {
  kept_appointed = tx.keeps_rule(
    "only a treasurer changes someone else's role",
    treasurer_gives_roles(before, after, tx.user_id),
  )
  proved require kept_appointed

  kept_own_role =
    tx.keeps_rule("nobody changes their own role", own_role_is_unchanged(before, after, tx))
  proved require kept_own_role

  kept_recorded = tx.keeps_rule(
    "only a treasurer records fixtures",
    treasurer_records_fixtures(before, after, tx.user_id),
  )
  proved require kept_recorded

  kept_terms_set = tx.keeps_rule(
    "only a treasurer sets the terms",
    treasurer_sets_terms(before, after, tx.user_id),
  )
  proved require kept_terms_set

  kept_approved =
    tx.keeps_rule("only a treasurer approves a fee", treasurer_approves(before, after, tx.user_id))
  proved require kept_approved

  kept_canceled =
    tx.keeps_rule("only a treasurer cancels a job", treasurer_cancels(before, after, tx.user_id))
  proved require kept_canceled

  kept_corrected = tx.keeps_rule(
    "only a treasurer changes a job's symptom",
    treasurer_corrects(before, after, tx.user_id),
  )
  proved require kept_corrected

  kept_own_claim = tx.keeps_rule(
    "a claim is made by its contractor, and dropped by them or a treasurer",
    claims_are_their_own(before, after, tx.user_id),
  )
  proved require kept_own_claim

  kept_own_report = tx.keeps_rule(
    "only a job's contractor reports it",
    reports_are_their_own(before, after, tx.user_id),
  )
  proved require kept_own_report

  kept_own_refusal = tx.keeps_rule(
    "a refusal is the contractor's own, or a treasurer's after 7 days or 2 failed visits",
    refusals_are_real(before, after, tx.user_id, tx.now),
  )
  proved require kept_own_refusal

  kept_opened = tx.keeps_rule(
    "a job is opened by or for an apartment that shares its fixture",
    residents_open_jobs(before, after, tx.user_id),
  )
  proved require kept_opened

  kept_own_complaint = tx.keeps_rule(
    "a complaint is its resident's or a treasurer's, and is only ever confirmed",
    complaints_are_their_own(before, after, tx.user_id),
  )
  proved require kept_own_complaint

  kept_not_reporter = tx.keeps_rule(
    "nobody confirms a job that they reported",
    reporters_do_not_confirm(before, after, tx.user_id),
  )
  proved require kept_not_reporter
}

fn State.is_treasurer(self, id: Str) -> Bool { @roles.get(id) is some(:treasurer) }

fn State.is_contractor(self, id: Str) -> Bool { @roles.get(id) is some(:contractor) }

fn treasurer_gives_roles(before: State, after: State, user_id: Str) -> Bool {
  after.roles.all_changes(before.roles, (id, _, _) => id == user_id or before.is_treasurer(user_id))
}

// The account library's role for a treasurer who is named in the server's settings. It only lets
// her appoint herself as her account is made. From then on, `State.roles` decides.
pub const founder = 1

pub fn is_founding(tx: Tx) -> Bool { tx.role == founder and tx.caller_id == "" }

fn own_role_is_unchanged(before: State, after: State, tx: Tx) -> Bool {
  is_founding(tx) or after.roles.get(tx.user_id) == before.roles.get(tx.user_id)
}

fn treasurer_records_fixtures(before: State, after: State, user_id: Str) -> Bool {
  after.fixtures.all_changes(before.fixtures, (_, _, _) => before.is_treasurer(user_id))
}

fn treasurer_sets_terms(before: State, after: State, user_id: Str) -> Bool {
  after.terms == before.terms or before.is_treasurer(user_id)
}

fn treasurer_approves(before: State, after: State, user_id: Str) -> Bool {
  after.jobs.all_changes(before.jobs, (_, _, job) => {
    job?.stage is not some(:approved(_)) or before.is_treasurer(user_id)
  })
}

fn treasurer_cancels(before: State, after: State, user_id: Str) -> Bool {
  all_edited_jobs(before, after, (_, _, later) => {
    later.stage is not :canceled(_) or before.is_treasurer(user_id)
  })
}

fn treasurer_corrects(before: State, after: State, user_id: Str) -> Bool {
  all_corrections(before, after, (_, _, _) => before.is_treasurer(user_id))
}

fn claims_are_their_own(before: State, after: State, user_id: Str) -> Bool {
  all_edited_jobs(before, after, (_, earlier, later) => match (earlier.stage, later.stage) {
    (_, :claimed(quote)) => later.stage == earlier.stage
      or (quote.contractor == user_id and before.is_contractor(user_id))
    (:claimed(quote) | :approved(quote), :open) =>
      before.is_treasurer(user_id) or (quote.contractor == user_id and before.roles.has(user_id))
    else => true
  })
}

fn reports_are_their_own(before: State, after: State, user_id: Str) -> Bool {
  all_edited_jobs(before, after, (_, earlier, later) => {
    :fixed(report) = later.stage else return true
    is_theirs = earlier.stage == :sent_back(user_id)
      or (earlier.stage is :approved(quote) and quote.contractor == user_id)
    is_theirs and report.contractor == user_id and before.is_contractor(user_id)
  })
}

// A refusal puts all of a contractor's held money at stake. Apart from a correction, it's the only
// way that a job's kind changes, and its record stays as it was made.
fn refusals_are_real(before: State, after: State, user_id: Str, now: Moment) -> Bool {
  all_edited_jobs(before, after, (_, earlier, later) => {
    if later.kind == earlier.kind or is_corrected_to_return(earlier, later) { return true }
    (:return_visit(failed_id), :sent_back(contractor), :replacement(_, refusal)) =
      (earlier.kind, earlier.stage, later.kind) else return false
    is_own = user_id == contractor and before.roles.has(user_id)
    sent_back_at = earlier.sent_back_at else earlier.opened_at
    is_overdue = before.is_treasurer(user_id)
      and (now >= sent_back_at + 168h or before.repair(failed_id).failed_visits() >= 2)
    (is_own or is_overdue)
      and later.stage is :open
      and (refusal.contractor, refusal.recorded_by) == (contractor, user_id)
      and refusal.made_at == now
  })
}

// Otherwise a contractor could send a rival back to a repair that hasn't failed.
fn residents_open_jobs(before: State, after: State, user_id: Str) -> Bool {
  all_new_jobs(before, after, (_, job) => {
    before.fixtures.get(job.fault.fixture) is some(fixture)
      and fixture.apartments.any(apartment => before.may_complain_for(user_id, apartment))
  })
}

fn complaints_are_their_own(before: State, after: State, user_id: Str) -> Bool {
  after.complaints.all_changes(before.complaints, ((_, apartment), old_row, new_row) => {
    later = new_row else return false
    unconfirmed = Complaint { ..later, confirmed_at: none }
    (old_row else later) == unconfirmed and before.may_complain_for(user_id, apartment)
  })
}

// A contractor who has become a resident or a treasurer can't vouch for their own work.
fn reporters_do_not_confirm(before: State, after: State, user_id: Str) -> Bool {
  all_confirmations(before, after, (job_id, _) => {
    not (before.jobs.get(job_id)?.stage is some(:fixed(report)) and report.contractor == user_id)
  })
}

fn State.may_complain_for(self, id: Str, apartment: Str) -> Bool {
  @is_treasurer(id) or (@roles.get(id) is some(:resident(home)) and home.apartment == apartment)
}
