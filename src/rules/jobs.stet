// Where a complaint goes, and what may become of its job.
part of state

fn check_jobs(before: State, after: State, edit tx: Tx) {
  kept_final = tx.keeps_rule("a finished job never changes", finished_jobs_are_final(before, after))
  proved require kept_final

  kept_dated =
    tx.keeps_rule("a new job has the date that it was opened", jobs_open_now(before, after, tx.now))
  proved require kept_dated

  kept_sent_back = tx.keeps_rule(
    "a guaranteed fault goes first to its contractor",
    guarantees_are_honored(before, after, tx.now),
  )
  proved require kept_sent_back

  kept_named = tx.keeps_rule(
    "a new complaint names a fixture that its apartment shares",
    complaints_name_their_fixtures(before, after),
  )
  proved require kept_named

  kept_sent_once = tx.keeps_rule(
    "only a new or corrected job is sent back",
    only_new_or_corrected_jobs_are_sent_back(before, after),
  )
  proved require kept_sent_once

  kept_one_job =
    tx.keeps_rule("a leak that has a job gets no second one", leaks_get_one_job(before, after))
  proved require kept_one_job

  kept_unpaid = tx.keeps_rule("a return visit has no fee", return_visits_are_unpaid(before, after))
  proved require kept_unpaid

  kept_same_case = tx.keeps_rule(
    "a job keeps its fixture, dates and failed repair, and its symptom unless it's paid",
    jobs_keep_their_cases(before, after),
  )
  proved require kept_same_case

  kept_the_rest = tx.keeps_rule(
    "a correction changes no complaint, and no claim or repair unless it sends the job back",
    corrections_change_nothing_else(before, after),
  )
  proved require kept_the_rest

  kept_corrected_rightly = tx.keeps_rule(
    "a corrected job goes back to whoever guaranteed its fault, and shares that with no other",
    corrections_honor_guarantees(before, after, tx.now),
  )
  proved require kept_corrected_rightly

  kept_first_symptom = tx.keeps_rule(
    "a job has its first symptom while that differs from its symptom",
    first_symptoms_are_kept(before, after),
  )
  proved require kept_first_symptom

  kept_by_another = tx.keeps_rule(
    "nobody claims a fee for a fault that they guaranteed",
    guarantors_do_not_claim(before, after),
  )
  proved require kept_by_another
}

fn finished_jobs_are_final(before: State, after: State) -> Bool {
  after.jobs.all_old_rows(before.jobs, job => not job.is_finished())
}

// Which guarantees count is reckoned from this date. So is a contractor's time to come back, unless
// a correction sends them.
fn jobs_open_now(before: State, after: State, now: Moment) -> Bool {
  all_new_jobs(before, after, (_, job) => job.opened_at == now and job.sent_back_at is none)
}

fn guarantees_are_honored(before: State, after: State, now: Moment) -> Bool {
  all_new_jobs(before, after, (_, job) => {
    (id, repair) =
      before.guarantees(job.fault, now).last() else return job.kind is :paid and job.stage is :open

    job.kind == :return_visit(id) and job.stage == :sent_back(repair.contractor)
  })
}

// A return takes complaints of all its repair's fixtures, so the job doesn't say which was named.
fn complaints_name_their_fixtures(before: State, after: State) -> Bool {
  after.complaints.all_changes(before.complaints, ((_, apartment), old_row, new_row) => {
    (none, some(complaint)) = (old_row, new_row) else return true
    complaint.fixture is some(id)
      and before.fixtures.get(id) is some(fixture)
      and fixture.apartments.any(it => it == apartment)
  })
}

fn only_new_or_corrected_jobs_are_sent_back(before: State, after: State) -> Bool {
  all_edited_jobs(before, after, (_, earlier, later) => {
    later.stage is not :sent_back(_) or is_corrected_to_return(earlier, later)
  })
}

fn is_corrected_to_return(earlier: Job, later: Job) -> Bool {
  earlier.kind is :paid
    and later.kind is :return_visit(_)
    and later.fault.symptom != earlier.fault.symptom
}

// A leak may already have a job for this fixture, or for another that any repair of it covered.
fn leaks_get_one_job(before: State, after: State) -> Bool {
  all_new_jobs(before, after, (_, job) => {
    before.job_under_way(job.fault) is none
      and before.repairs
        .all_with_key(it => it.fault, job.fault.key())
        .to_list()
        .all(((_, repair)) => repair.open_return is none)
  })
}

fn return_visits_are_unpaid(before: State, after: State) -> Bool {
  after.jobs.all_changes(before.jobs, (_, earlier, later) => {
    if earlier?.stage is not some(:sent_back(_)) or later == earlier { return true }
    later is some(job)
      and (job.is_finished() or (job.stage is :open and job.kind is :replacement(_, _)))
  })
}

fn jobs_keep_their_cases(before: State, after: State) -> Bool {
  after.jobs.all_changes(before.jobs, (_, old_row, new_row) => {
    earlier = old_row else return true
    new_row is some(later)
      and later.fault.fixture == earlier.fault.fixture
      and (later.fault.symptom == earlier.fault.symptom or earlier.kind is :paid)
      and later.opened_at == earlier.opened_at
      and (is_corrected_to_return(earlier, later)
        or (later.failed_repair() == earlier.failed_repair()
          and later.sent_back_at == earlier.sent_back_at))
  })
}

fn corrections_change_nothing_else(before: State, after: State) -> Bool {
  all_corrections(before, after, (_, earlier, later) => {
    (later.stage == earlier.stage or is_corrected_to_return(earlier, later))
      and after.complaints.all_changes(before.complaints, (_, _, _) => false)
      and after.repairs.all_changes(before.repairs, (id, _, _) => later.failed_repair() == id)
  })
}

// The rules on new jobs only saw the symptom that was complained of.
fn corrections_honor_guarantees(before: State, after: State, now: Moment) -> Bool {
  all_corrections(before, after, (job_id, _, job) => {
    if before.job_under_way(job.fault) is not none { return false }
    if before.awaiting_return(job.fault) is not none { return false }
    (id, repair) = before.guarantees(job.fault, job.opened_at).last() else return job.kind is :paid
    not before.was_mended_since(job.fault, job_id, job.opened_at)
      and job.kind == :return_visit(id)
      and job.stage == :sent_back(repair.contractor)
      and job.sent_back_at == now
  })
}

fn first_symptoms_are_kept(before: State, after: State) -> Bool {
  all_new_jobs(before, after, (_, job) => job.first_symptom is none)
    and all_edited_jobs(before, after, (_, earlier, later) => {
      if later.fault == earlier.fault { return later.first_symptom == earlier.first_symptom }
      later.first_symptom != later.fault.symptom
        and (later.first_symptom else later.fault.symptom)
          == (earlier.first_symptom else earlier.fault.symptom)
    })
}

fn guarantors_do_not_claim(before: State, after: State) -> Bool {
  after.jobs.all_changes(before.jobs, (_, _, later) => {
    job = later else return true
    not (job.stage is :claimed(quote) and before.is_guarantor(quote.contractor, job))
  })
}
