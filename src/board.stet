// What happens to complaints, jobs and fees. Callers check who is asking.
import error
import ./building { Fault }
import ./job { Job, Quote }
import ./money { Fee }
import ./state { State }

// Returns the id of the job that deals with a fault, and opens one as `new_id` if there's none.
pub fn job_for(edit state: State, fault: Fault, new_id: Str, now: Moment) -> Text {
  if state.jobs.find(it => it.unfinished, fault.key()) is some((id, _)) { return id }
  state.jobs.insert(new_id, Job { fault, opened_at: now, stage: :open })
  new_id
}

pub fn edit_job(edit state: State, id: Str, step: fn(edit Job) fails error.Error) {
  if not state.jobs.update(id, job => step(edit job)) { fail error.not_found() }
}

pub fn add_claim(edit state: State, id: Str, contractor: Str, fee: Fee) {
  quote = Quote { contractor, fee, terms: state.terms }
  edit_job(edit state, id, job => job.add_claim(quote))
}

pub fn approve(edit state: State, id: Str, contractor: Str, fee: Fee) {
  if state.roles.get(contractor) is not some(:contractor) {
    fail error.conflict("that isn't one of the society's contractors", code: "unknown_contractor")
  }

  edit_job(edit state, id, job => job.approve(contractor, fee))
}
