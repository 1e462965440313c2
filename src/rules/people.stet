// Who may change what.
part of state

fn State.is_treasurer(self, id: Str) -> Bool { @roles.get(id) is some(:treasurer) }

fn State.is_contractor(self, id: Str) -> Bool { @roles.get(id) is some(:contractor) }

fn treasurer_gives_roles(before: State, after: State, user_id: Str) -> Bool {
  after.roles.all_changes(before.roles, (id, _, _) => id == user_id or before.is_treasurer(user_id))
}

fn own_role_is_unchanged(before: State, after: State, tx: Tx) -> Bool {
  is_founding(tx) or after.roles.get(tx.user_id) == before.roles.get(tx.user_id)
}

fn treasurer_records_fixtures(before: State, after: State, user_id: Str) -> Bool {
  after.fixtures.all_changes(before.fixtures, (_, _, _) => before.is_treasurer(user_id))
}

fn treasurer_sets_terms(before: State, after: State, user_id: Str) -> Bool {
  after.terms == before.terms or before.is_treasurer(user_id)
}

fn treasurer_approves(before: State, after: State, user_id: Str) -> Bool {
  after.jobs.all_changes(before.jobs, (_, _, job) => {
    job?.stage is not some(:approved(_)) or before.is_treasurer(user_id)
  })
}

fn treasurer_cancels(before: State, after: State, user_id: Str) -> Bool {
  all_steps(before, after, (_, _, later) => {
    later.stage is not :canceled(_) or before.is_treasurer(user_id)
  })
}

fn treasurer_corrects(before: State, after: State, user_id: Str) -> Bool {
  all_corrections(before, after, (_, _, _) => before.is_treasurer(user_id))
}

fn claims_are_their_own(before: State, after: State, user_id: Str) -> Bool {
  all_steps(before, after, (_, earlier, later) => match (earlier.stage, later.stage) {
    (_, :claimed(quote)) => later.stage == earlier.stage
      or (quote.contractor == user_id and before.is_contractor(user_id))
    (:claimed(quote) | :approved(quote), :open) =>
      before.is_treasurer(user_id) or (quote.contractor == user_id and before.roles.has(user_id))
    else => true
  })
}

fn reports_are_their_own(before: State, after: State, user_id: Str) -> Bool {
  all_steps(before, after, (_, earlier, later) => {
    :fixed(report) = later.stage else return true
    is_theirs = earlier.stage == :sent_back(user_id)
      or (earlier.stage is :approved(quote) and quote.contractor == user_id)
    is_theirs and report.contractor == user_id and before.is_contractor(user_id)
  })
}

// A refusal puts all of a contractor's held money at stake. Apart from a correction, it's the only
// way that a job's kind changes, and its record stays as it was made.
fn refusals_are_real(before: State, after: State, user_id: Str, now: Moment) -> Bool {
  all_steps(before, after, (_, earlier, later) => {
    if later.kind == earlier.kind or is_corrected_to_return(earlier, later) { return true }
    (:return_visit(failed_id), :sent_back(contractor), :replacement(_, refusal)) =
      (earlier.kind, earlier.stage, later.kind) else return false
    is_own = user_id == contractor and before.roles.has(user_id)
    sent_back_at = earlier.sent_back_at else earlier.opened_at
    is_overdue = before.is_treasurer(user_id)
      and (now >= sent_back_at + 168h or before.repair(failed_id).failed_visits() >= 2)
    (is_own or is_overdue)
      and later.stage is :open
      and (refusal.contractor, refusal.recorded_by) == (contractor, user_id)
      and refusal.made_at == now
  })
}

// Otherwise a contractor could send a rival back to a repair that hasn't failed.
fn residents_open_jobs(before: State, after: State, user_id: Str) -> Bool {
  all_new_jobs(before, after, (_, job) => {
    before.fixtures.get(job.fault.fixture) is some(fixture)
      and fixture.apartments.any(apartment => before.may_complain_for(user_id, apartment))
  })
}

fn complaints_are_their_own(before: State, after: State, user_id: Str) -> Bool {
  after.complaints.all_changes(before.complaints, ((_, apartment), old_row, new_row) => {
    later = new_row else return false
    unconfirmed = Complaint { ..later, confirmed_at: none }
    (old_row else later) == unconfirmed and before.may_complain_for(user_id, apartment)
  })
}

// A contractor who has become a resident or a treasurer can't vouch for their own work.
fn reporters_do_not_confirm(before: State, after: State, user_id: Str) -> Bool {
  all_confirmations(before, after, (job_id, _) => {
    not (before.jobs.get(job_id)?.stage is some(:fixed(report)) and report.contractor == user_id)
  })
}

fn State.may_complain_for(self, id: Str, apartment: Str) -> Bool {
  @is_treasurer(id) or (@roles.get(id) is some(:resident(home)) and home.apartment == apartment)
}
