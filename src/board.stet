// What happens to complaints, jobs and fees. Callers check who is asking.
import error
import ./building { Fault }
import ./job { Job, Quote, Report }
import ./money { Fee }
import ./repair { Repair }
import ./state { State }

// Returns the id of the job that deals with a fault, and opens one as `new_id` if there's none.
pub fn job_for(edit state: State, fault: Fault, new_id: Str, now: Moment) -> Text {
  if state.jobs.find(it => it.unfinished, fault.key()) is some((id, _)) { return id }
  state.jobs.insert(new_id, Job { fault, opened_at: now, stage: :open })
  new_id
}

pub fn edit_job(edit state: State, id: Str, step: fn(edit Job) fails error.Error) {
  if not state.jobs.update(id, job => step(edit job)) { fail error.not_found() }
}

pub fn add_claim(edit state: State, id: Str, contractor: Str, fee: Fee) {
  quote = Quote { contractor, fee, terms: state.terms }
  edit_job(edit state, id, job => job.add_claim(quote))
}

pub fn approve(edit state: State, id: Str, contractor: Str, fee: Fee) {
  if state.roles.get(contractor) is not some(:contractor) {
    fail error.conflict("that isn't one of the society's contractors", code: "unknown_contractor")
  }

  edit_job(edit state, id, job => job.approve(contractor, fee))
}

pub fn finish(edit state: State, id: Str, take report: Report) {
  var job = error.found(state.jobs.get(id))
  :approved(quote) =
    job.stage else fail error.conflict("this job isn't under way", code: "not_under_way")
  state.repairs.insert(id, Repair(quote, job.fault, report.made_at))
  job.stage = :fixed(report)
  state.jobs.put(id, job)
}

pub fn release_if_due(edit state: State, id: Str, now: Moment) {
  var repair = saved_repair(state, id)
  if repair.release_due() is some(due) and due <= now {
    repair.payment.release()
    state.repairs.put(id, repair)
  }
}

fn saved_repair(state: State, id: Str) -> Repair {
  state.repairs.get(id) else panic("repairs are never removed")
}
