// What happens to complaints, jobs and fees. Callers check who is asking.
import error
import ./building { Fault }
import ./job { Job, Remark }
import ./state { State }

// Returns the id of the job that deals with a fault, and opens one as `new_id` if there's none.
pub fn job_for(edit state: State, fault: Fault, new_id: Str, now: Moment) -> Text {
  if state.jobs.find(it => it.unfinished, fault.key()) is some((id, _)) { return id }
  state.jobs.insert(new_id, Job { fault, opened_at: now, stage: :open })
  new_id
}

pub fn cancel(edit state: State, id: Str, reason: Remark) {
  var job = error.found(state.jobs.get(id))
  job.cancel(reason)
  state.jobs.put(id, job)
}
