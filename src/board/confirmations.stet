// Residents' word that a fault is gone, which can pass a trial early.
part of board

// Records an apartment's word that a job's fault is gone. The last one to give it passes the trial,
// unless that follows a failed one.
pub fn confirm(edit state: State, id: Str, apartment: Str, now: Moment) {
  spec repair_id = repair_tried_by(old state, id)
  spec complaint_before = (old state).complaints.row((id, apartment))

  // Any apartment that complained can confirm, until the trial has passed or failed.
  claim succeeds
    == (complaint_before is not none
      and (old state).jobs.row(id) is not none
      and (old state).repairs.row(repair_id) is some(tried)
      and tried.trial is some(trial)
      and (trial.visit else repair_id) == id
      and tried.open_return is none
      and now < trial.ends)

  // The contractor doesn't wait once the last of them has, and a repeat changes nothing.
  claim if succeeds and complaint_before?.confirmed_at is none {
    state.complaints.row((id, apartment))?.confirmed_at == now
      and (state.repairs.row(repair_id)?.trial is none)
        == (state.is_confirmed_by_all(id)
          and (old state).repairs.row(repair_id)?.trial?.follows_failure == false)
  } else {
    identical(state, old state)
  }

  var complaint = state.complaints.get((id, apartment))
    else fail error.new(422, "that apartment didn't complain of this job", code: "no_complaint")
  (tried_id, repair) = repair_on_trial(state, id, now)
    else fail error.conflict("this job isn't on trial", code: "not_on_trial")
  if complaint.confirmed_at is not none { return }

  complaint.confirmed_at = now
  state.complaints.put((id, apartment), complaint)
  if repair.trial?.follows_failure == false and state.is_confirmed_by_all(id) {
    var passed = repair
    passed.pass_trial()
    state.repairs.put(tried_id, passed)
  }
}

spec fn repair_tried_by(state: State, job_id: Text) -> Text {
  if state.jobs.row(job_id)?.kind is some(:return_visit(failed_id)) { failed_id } else { job_id }
}

// The repair whose trial the job's report began, unless that has passed or failed.
fn repair_on_trial(state: State, job_id: Str, now: Moment) -> (Text, Repair)? {
  job = try state.jobs.get(job_id)
  id: Text = if job.kind is :return_visit(failed_id) { failed_id } else { job_id }
  repair = try state.repairs.get(id)
  if repair.job_on_trial(id, now) == job_id { (id, repair) } else { none }
}
