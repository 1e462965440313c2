// What happens to complaints, jobs and fees. Callers check who is asking.
part board/confirmations, board/corrections, board/reports
part board/coverage, board/forfeits, board/lengthening

import error
import ./building { Fault, Symptom }
import ./job { Job, Quote, Remark, Report }
import ./money { Fee, Rupees }
import ./repair { net_forfeit, Repair }
import ./state { State }

// Returns the id of the job that deals with a fault, and opens one as `new_id` if there's none.
pub fn job_for(edit state: State, fault: Fault, new_id: Str, now: Moment) -> Text {
  // A complaint opens a job only if there's none that it could join.
  claim if any id: Text { (old state).may_join(id, fault) } {
    identical(state, old state) and state.may_join(result, fault)
  } else {
    result == new_id and state.jobs.row(new_id) is some(job) and job.fault == fault
  }

  // A fault with no job of its own joins the return of the latest repair that awaits one.
  claim every id: Text {
    if (old state).job_under_way(fault) is none and is_latest_awaiting(old state, id, fault) {
      (old state).repairs.row(id)?.open_return == result
    }
  }

  // The society is never asked to pay again for a fault that any repair still covers.
  claim every id: Text {
    if (old state).repairs.row(id) is some(earlier)
        and earlier.covers(fault, now)
        and (old state).jobs.row(new_id) is none {
      state.jobs.row(new_id)?.kind is none | some(:return_visit(_))
    }
  }

  // A new return visit stops its repair's held money from being released.
  claim if (old state).jobs.row(new_id) is none
      and state.jobs.row(new_id)?.kind is some(:return_visit(id)) {
    state.repairs.row(id) is some(failed) and failed.open_return == new_id
  }

  if state.job_under_way(fault) is some(id) { return id }

  // The same failure may already have shown in another of a repair's fixtures.
  if state.awaiting_return(fault)?.1.open_return is some(id) { return id }
  (repair_id, repair) = state.guarantees(fault, now).last() else {
    state.jobs.insert(new_id, Job { fault, opened_at: now, kind: :paid, stage: :open })
    return new_id
  }

  state.jobs.insert(new_id, Job {
    fault,
    opened_at: now,
    kind: :return_visit(repair_id),
    stage: :sent_back(repair.contractor),
  })

  var failed = repair
  failed.pass_trial_if_due(now)
  failed.open_return = new_id
  state.repairs.put(repair_id, failed)
  new_id
}

// Ids sort as their jobs' ages do.
spec fn is_latest_awaiting(state: State, id: Text, fault: Fault) -> Bool {
  state.repairs.row(id) is some(repair) and repair.awaits_return(fault) and every other_id: Text {
    if state.repairs.row(other_id) is some(other) and other.awaits_return(fault) { other_id <= id }
  }
}

pub fn edit_job(edit state: State, id: Str, step: fn(edit Job) fails error.Error) {
  if not state.jobs.update(id, job => step(edit job)) { fail error.not_found() }
}

pub fn add_claim(edit state: State, id: Str, contractor: Str, fee: Fee) {
  // Any contractor but a guarantor can claim an open job, for the fee that they ask.
  claim if (old state).jobs.row(id) is some(job)
      and job.stage is :open
      and not (old state).is_guarantor(contractor, job) {
    succeeds
      and state.jobs.row(id)?.stage is some(:claimed(quote))
      and (quote.contractor == contractor and quote.fee == fee)
  }

  wanted = error.found(state.jobs.get(id))
  if state.is_guarantor(contractor, wanted) {
    fail error.conflict("you can't be paid for a fault that you guaranteed", code: "own_guarantee")
  }

  quote = Quote { contractor, fee, terms: state.terms }
  edit_job(edit state, id, job => job.add_claim(quote))
}

pub fn approve(edit state: State, id: Str, contractor: Str, fee: Fee) {
  claim succeeds
    == ((old state).roles.row(contractor) is some(:contractor)
      and (old state).jobs.row(id)?.stage is some(:claimed(quote))
      and quote.contractor == contractor
      and quote.fee == fee)

  if state.roles.get(contractor) is not some(:contractor) {
    fail error.conflict("that isn't one of the society's contractors", code: "unknown_contractor")
  }

  edit_job(edit state, id, job => job.approve(contractor, fee))
}

pub fn refuse(edit state: State, id: Str, recorded_by: Str, reason: Remark, now: Moment) {
  // Its contractor can refuse a return visit at once, and anyone else after a week or two tries.
  claim succeeds
    == ((old state).jobs.row(id) is some(job)
      and job.kind is :return_visit(repair_id)
      and job.stage is :sent_back(whose)
      and (whose == recorded_by
        or now >= job.when_sent_back() + 168h
        or ((old state).repairs.row(repair_id) is some(failed) and failed.failed_visits() >= 2)))

  failed_id = error.found(state.jobs.get(id)).failed_repair()
  failed_visits = failed_id.map(it => state.repair(it).failed_visits()) else 0
  edit_job(edit state, id, job => job.refuse(recorded_by, reason, now, failed_visits))
}

// Canceling a return leaves the failed repair's trial as if that job had never opened.
pub fn cancel(edit state: State, id: Str, reason: Remark, now: Moment) {
  var job = error.found(state.jobs.get(id))
  job.cancel(reason)
  if job.failed_repair() is some(failed_id) {
    var failed = state.repair(failed_id)
    failed.stop_waiting_for(id)
    failed.pass_trial_if_due(now)
    state.repairs.put(failed_id, failed)
  }

  state.jobs.put(id, job)
}

pub fn release_if_due(edit state: State, id: Str, now: Moment) {
  // The society can't keep the money for a repair that lasted.
  claim if state.repairs.row(id) is some(after) and now >= after.guarantee_ends {
    after.payment.held == 0 or after.open_return is not none
  }

  // Nor can it keep more than the usual share once a trial's time is up.
  claim if (old state).repairs.row(id) is some(before) and is_due_to_pass(before, now) {
    state.repairs.row(id) is some(after)
      and after.trial is none
      and after.payment.held <= before.held_after_trial
  }

  // It goes to the contractor, and isn't forfeited.
  claim state.repairs.row(id)?.payment.forfeited == (old state).repairs.row(id)?.payment.forfeited

  var repair = state.repair(id)
  repair.pass_trial_if_due(now)
  if repair.release_due() is some(due) and due <= now { repair.payment.release() }
  state.repairs.put(id, repair)
}

spec fn is_due_to_pass(repair: Repair, now: Moment) -> Bool {
  repair.open_return is none and repair.trial is some(trial) and trial.ends <= now
}
