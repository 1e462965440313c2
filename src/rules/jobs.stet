// Where a complaint goes, and what may become of its job.
part of state

fn finished_jobs_are_final(before: State, after: State) -> Bool {
  after.jobs.all_old_rows(before.jobs, job => not job.is_finished())
}

fn guarantees_are_honored(before: State, after: State, now: Moment) -> Bool {
  after.jobs.all_changes(before.jobs, (_, old_row, new_row) => {
    (none, some(job)) = (old_row, new_row) else return true
    (_, repair) = before.guarantees(job.fault, now).last() else return job.stage is :open
    job.stage == :sent_back(repair.contractor)
  })
}

fn return_visits_are_unpaid(before: State, after: State) -> Bool {
  after.jobs.all_changes(before.jobs, (_, earlier, later) => {
    if earlier?.stage is not some(:sent_back(_)) or later == earlier { return true }
    later is some(job)
      and (job.is_finished() or (job.stage is :open and job.kind is :replacement(_, _)))
  })
}

fn jobs_keep_their_cases(before: State, after: State) -> Bool {
  after.jobs.all_changes(before.jobs, (_, old_row, new_row) => {
    earlier = old_row else return true
    new_row is some(later)
      and later.fault == earlier.fault
      and later.opened_at == earlier.opened_at
      and later.failed_repair() == earlier.failed_repair()
  })
}

fn guarantors_do_not_claim(before: State, after: State) -> Bool {
  after.jobs.all_changes(before.jobs, (_, _, later) => {
    job = later else return true
    not (job.stage is :claimed(quote) and before.is_guarantor(quote.contractor, job))
  })
}
