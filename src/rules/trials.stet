// How a trial begins, passes and fails.
part of state

fn trials_are_as_agreed(before: State, after: State, now: Moment) -> Bool {
  all_new_repairs(before, after, (id, repair) => {
    some(:approved(quote)) = before.jobs.get(id)?.stage else return false
    days = quote.terms.trial_days
    repair.trial_days == days
      and if days > 0 {
        repair.trial == Trial { ends: now + 24h * days }
      } else {
        repair.trial is none
      }
  })
}

fn trials_stand(before: State, after: State, now: Moment) -> Bool {
  all_edits(before, after, (_, earlier, later) => {
    if is_tried_again(after, earlier) {
      return later.trial == Trial { ends: now + 24h * earlier.trial_days }
    }

    if return_stage(after, earlier) is some(:fixed(_)) { return later.trial is none }
    later.trial == earlier.trial or is_passed(after, earlier, later, now)
  })
}

// A repair's type says that its guarantee outlasts its trial, and this is the most that it may.
fn only_trials_lengthen_guarantees(before: State, after: State, now: Moment) -> Bool {
  all_edits(before, after, (_, earlier, later) => {
    later.guarantee_ends == earlier.guarantee_ends
      or (is_tried_again(after, earlier) and later.guarantee_ends == now + 24h * earlier.trial_days)
  })
}

// Otherwise a late release could let a return visit fail it, or a replacement take its money.
fn due_trials_pass(before: State, after: State, now: Moment) -> Bool {
  all_edits(before, after, (_, earlier, later) => {
    trial = earlier.trial else return true
    now < trial.ends or has_failed(after, earlier) or is_passed(after, earlier, later, now)
  })
}

// What the change leaves of the return that the repair was waiting for.
fn return_stage(after: State, earlier: Repair) -> Stage? {
  after.jobs.get(try earlier.open_return)?.stage
}

// Whether the repair has trials, and the change reports the return visit that it was waiting for.
fn is_tried_again(after: State, earlier: Repair) -> Bool {
  id = earlier.open_return else return false
  earlier.trial_days > 0
    and after.jobs.get(id) is some(job)
    and job.kind is :return_visit(_)
    and job.stage is :fixed(_)
}

fn has_failed(after: State, earlier: Repair) -> Bool {
  earlier.open_return is not none and return_stage(after, earlier) is not some(:canceled(_))
}

// Whether the change passes a trial that may pass, and pays for it.
fn is_passed(after: State, earlier: Repair, later: Repair, now: Moment) -> Bool {
  earlier.trial is some(trial)
    and not has_failed(after, earlier)
    and now >= trial.ends
    and later.trial is none
    and later.payment.released >= released_by_passing(earlier)
}

fn released_by_passing(repair: Repair) -> Int {
  repair.payment.released + max(repair.payment.held - repair.held_after_trial, 0)
}
