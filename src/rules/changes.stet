// The kinds of change that the rules look at.
part of state

// Whether each new job passes `rule`, which also gets its id.
inline fn all_new_jobs(before: State, after: State, rule: fn(Str, Job) -> Bool) -> Bool {
  after.jobs.all_changes(before.jobs, (id, old_row, new_row) => {
    (none, some(job)) = (old_row, new_row) else return true
    rule(id, job)
  })
}

// Whether each job that was edited passes `rule`, which also gets its id.
inline fn all_edited_jobs(before: State, after: State, rule: fn(Str, Job, Job) -> Bool) -> Bool {
  after.jobs.all_changes(before.jobs, (id, old_row, new_row) => {
    (some(earlier), some(later)) = (old_row, new_row) else return true
    rule(id, earlier, later)
  })
}

// Whether each job whose symptom was changed passes `rule`, which also gets its id.
inline fn all_corrections(before: State, after: State, rule: fn(Str, Job, Job) -> Bool) -> Bool {
  all_edited_jobs(before, after, (id, earlier, later) => {
    later.fault.symptom == earlier.fault.symptom or rule(id, earlier, later)
  })
}

// Whether each new report of a return visit passes `rule`, which also gets the failed repair's id
// and the visit.
inline fn all_visit_reports(
  before: State,
  after: State,
  rule: fn(Str, Job, Report) -> Bool,
) -> Bool {
  all_edited_jobs(before, after, (_, earlier, later) => {
    (:return_visit(failed_id), :sent_back(_), :fixed(report)) =
      (earlier.kind, earlier.stage, later.stage) else return true
    rule(failed_id, earlier, report)
  })
}

// Whether each new confirmation passes `rule`, which gets its job's id and its time.
inline fn all_confirmations(before: State, after: State, rule: fn(Str, Moment) -> Bool) -> Bool {
  after.complaints.all_changes(before.complaints, ((job_id, _), _, later) => {
    rule(job_id, later?.confirmed_at else return true)
  })
}

// Whether each new repair passes `rule`, which also gets its id.
inline fn all_new_repairs(before: State, after: State, rule: fn(Str, Repair) -> Bool) -> Bool {
  after.repairs.all_changes(before.repairs, (id, old_row, new_row) => {
    (none, some(repair)) = (old_row, new_row) else return true
    rule(id, repair)
  })
}

// Whether each new repair that replaces a failed one passes `rule`, which also gets that one's id.
inline fn all_replacements(before: State, after: State, rule: fn(Repair, Str) -> Bool) -> Bool {
  all_new_repairs(before, after, (id, replacement) => {
    some(:replacement(failed_id, _)) = before.jobs.get(id)?.kind else return true
    rule(replacement, failed_id)
  })
}

// Whether no repair was removed, and each one that was edited passes `rule`, which also gets its
// id.
inline fn all_edited_repairs(
  before: State,
  after: State,
  rule: fn(Str, Repair, Repair) -> Bool,
) -> Bool {
  after.repairs.all_changes(before.repairs, (id, old_row, new_row) => {
    earlier = old_row else return true
    new_row is some(later) and rule(id, earlier, later)
  })
}
