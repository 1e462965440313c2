// Correcting the symptom that a job was opened for.
part of board

// Makes it a job for another symptom, and a return visit if that was guaranteed when it opened.
pub fn correct(edit state: State, id: Str, symptom: Symptom, now: Moment) {
  spec job_before = (old state).jobs.row(id)

  // Any unfinished paid job can be corrected, unless another job has taken up that fault.
  claim succeeds
    == (job_before is some(job)
      and job.kind is :paid
      and job.stage is :open | :claimed(_) | :approved(_)
      and (symptom == job.fault.symptom
        or may_correct_to(old state, Fault { ..job.fault, symptom }, id, job.opened_at)))

  claim if succeeds { state.jobs.row(id)?.fault.symptom == symptom }

  // The society isn't left to pay for a fault that any repair covered when the job opened.
  claim every repair_id: Text {
    if succeeds
        and job_before is some(job)
        and symptom != job.fault.symptom
        and state.repairs.row(repair_id) is some(repair)
        and repair.covers(Fault { ..job.fault, symptom }, job.opened_at) {
      state.jobs.row(id)?.kind is some(:return_visit(failed_id)) and failed_id >= repair_id
    }
  }

  claim if fails or job_before?.fault.symptom == symptom { identical(state, old state) }

  // No other job loses a complaint to it, which would have neighbours' one fault worked on twice.
  claim every other_id: Text {
    every fault: Fault {
      if other_id != id and (old state).may_join(other_id, fault) {
        state.may_join(other_id, fault)
      }
    }
  }

  var job = error.found(state.jobs.get(id))
  earlier = job.fault
  job.correct(symptom)
  if job.fault == earlier { return }

  if state.job_under_way(job.fault) is not none {
    fail error.conflict(
      "that symptom has its own job in this fixture, so cancel this job",
      code: "other_job",
    )
  }

  guarantees = state.guarantees(job.fault, job.opened_at)
  if state.awaiting_return(job.fault) is not none
      or (guarantees.size > 0 and state.was_mended_since(job.fault, id, job.opened_at)) {
    fail error.conflict(
      "that fault awaits a return, or was mended after this job opened, so cancel this job",
      code: "guaranteed",
    )
  }

  if guarantees.last() is some((failed_id, failed)) {
    job.send_back(failed_id, failed.contractor, now)

    // The return mustn't hold up money that was due before it.
    release_if_due(edit state, failed_id, now)
    state.repairs.put(failed_id, Repair { ..state.repair(failed_id), open_return: id })
  }

  state.jobs.put(id, job)
}

spec fn may_correct_to(state: State, fault: Fault, job_id: Text, opened_at: Moment) -> Bool {
  has_own_job = any id: Text {
    state.jobs.row(id) is some(job) and job.fault == fault and not job.is_finished()
  }

  awaits_return = any id: Text {
    state.repairs.row(id) is some(repair) and repair.awaits_return(fault)
  }

  is_guaranteed = any id: Text {
    state.repairs.row(id) is some(repair) and repair.covers(fault, opened_at)
  }

  // A job with a greater id is younger, so its report came later whatever the clock said.
  was_mended = any id: Text {
    state.repairs.row(id) is some(repair)
      and repair.is_for(fault)
      and (repair.fixed_at > opened_at or id > job_id or any visit_id: Text {
        state.jobs.row(visit_id) is some(visit)
          and visit.kind == :return_visit(id)
          and visit.stage is :fixed(report)
          and (report.made_at > opened_at or visit_id > job_id)
      })
  }

  not (has_own_job or awaits_return or (is_guaranteed and was_mended))
}
