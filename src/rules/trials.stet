// How a trial begins, passes and fails, and how long a return visit has to hold.
part of state

fn check_trials(before: State, after: State, edit tx: Tx) {
  kept_on_trial = tx.keeps_rule(
    "a new repair is on trial for the agreed days",
    trials_are_as_agreed(before, after, tx.now),
  )
  proved require kept_on_trial

  kept_tried = tx.keeps_rule(
    "a trial stands until it passes or its return is reported",
    trials_stand(before, after, tx.now),
  )
  proved require kept_tried

  kept_outlasting = tx.keeps_rule(
    "a guarantee runs for 14 days after its return visit's report, or to that trial's end",
    guarantees_outlast_visits(before, after, tx.now),
  )
  proved require kept_outlasting

  kept_end = tx.keeps_rule(
    "a guarantee is lengthened only for as long as its own return visit has to hold",
    only_visits_lengthen_guarantees(before, after, tx.now),
  )
  proved require kept_end

  kept_passed = tx.keeps_rule(
    "a trial whose time is up passes before anything else happens to its repair",
    due_trials_pass(before, after, tx.now),
  )
  proved require kept_passed

  kept_counted = tx.keeps_rule(
    "failed visits are counted until the repair passes a trial",
    failed_visits_are_counted(before, after, tx.now),
  )
  proved require kept_counted

  kept_confirmed = tx.keeps_rule(
    "a complaint is confirmed only during its job's trial",
    confirmations_are_in_time(before, after, tx.now),
  )
  proved require kept_confirmed
}

fn trials_are_as_agreed(before: State, after: State, now: Moment) -> Bool {
  all_new_repairs(before, after, (id, repair) => {
    some(:approved(quote)) = before.jobs.get(id)?.stage else return false
    days = quote.terms.trial_days
    repair.trial_days == days
      and repair.failed_visits() == 0
      and if days > 0 {
        repair.trial == Trial { ends: now + 24h * days }
      } else {
        repair.trial is none
      }
  })
}

fn trials_stand(before: State, after: State, now: Moment) -> Bool {
  all_edited_repairs(before, after, (id, earlier, later) => {
    if earlier.trial_days > 0 and is_visited(after, earlier, later) {
      return later.trial == Trial {
        ends: now + 24h * earlier.trial_days,
        visit: earlier.open_return,
        follows_failure: earlier.has_failed_last_trial(id, before),
      }
    }

    if closed_return(after, earlier, later)?.stage is some(:fixed(_)) { return later.trial is none }
    later.trial == earlier.trial or is_passed(after, id, earlier, later, now)
  })
}

// Otherwise a last report would free the money, and make the next complaint a paid job.
fn guarantees_outlast_visits(before: State, after: State, now: Moment) -> Bool {
  all_visit_reports(before, after, (failed_id, _, _) => {
    failed = after.repair(failed_id)
    failed.guarantee_ends >= now + time_to_hold(failed)
  })
}

fn time_to_hold(repair: Repair) -> Duration {
  24h * if repair.trial_days > 0 { repair.trial_days } else { 14 }
}

// `guarantees_outlast_visits` says how long a guarantee has to run, and this is the most that it
// may.
fn only_visits_lengthen_guarantees(before: State, after: State, now: Moment) -> Bool {
  all_edited_repairs(before, after, (_, earlier, later) => {
    later.guarantee_ends == earlier.guarantee_ends
      or (is_visited(after, earlier, later) and later.guarantee_ends == now + time_to_hold(earlier))
  })
}

// Otherwise a late release could let a return visit fail it, or a replacement take its money.
fn due_trials_pass(before: State, after: State, now: Moment) -> Bool {
  all_edited_repairs(before, after, (id, earlier, later) => {
    trial = earlier.trial else return true
    now < trial.ends
      or has_failed(after, earlier, later)
      or is_passed(after, id, earlier, later, now)
  })
}

// The code works the count out from the trial. This goes by what has just happened.
fn failed_visits_are_counted(before: State, after: State, now: Moment) -> Bool {
  all_edited_repairs(before, after, (id, earlier, later) => {
    if is_passed(after, id, earlier, later, now) { return later.failed_visits() == 0 }
    change = later.failed_visits() - earlier.failed_visits()
    if earlier.trial?.visit is none { return change == 0 }
    if earlier.open_return is none and later.open_return is not none { return change == 1 }
    change == if closed_return(after, earlier, later)?.stage is some(:canceled(_)) { -1 } else { 0 }
  })
}

fn confirmations_are_in_time(before: State, after: State, now: Moment) -> Bool {
  all_confirmations(before, after, (job_id, confirmed_at) => {
    job = before.jobs.get(job_id) else return false
    id: Text = if job.kind is :return_visit(failed_id) { failed_id } else { job_id }
    before.repairs.get(id) is some(repair)
      and repair.trial is some(trial)
      and (trial.visit else id) == job_id
      and repair.open_return is none
      and confirmed_at == now
      and now < trial.ends
  })
}

// The job that the repair stops waiting for in this change.
fn closed_return(after: State, earlier: Repair, later: Repair) -> Job? {
  if later.open_return == earlier.open_return { return none }
  after.jobs.get(try earlier.open_return)
}

// Whether the change reports the return visit that the repair was waiting for.
fn is_visited(after: State, earlier: Repair, later: Repair) -> Bool {
  closed_return(after, earlier, later) is some(job)
    and job.kind is :return_visit(_)
    and job.stage is :fixed(_)
}

fn has_failed(after: State, earlier: Repair, later: Repair) -> Bool {
  earlier.open_return is not none
    and closed_return(after, earlier, later)?.stage is not some(:canceled(_))
}

// Whether the change passes a trial that may pass, and pays for it.
fn is_passed(after: State, id: Str, earlier: Repair, later: Repair, now: Moment) -> Bool {
  earlier.trial is some(trial)
    and not has_failed(after, earlier, later)
    and (now >= trial.ends
      or (not trial.follows_failure and after.is_confirmed_by_all(trial.visit else id)))
    and later.trial is none
    and later.payment.released >= released_by_passing(earlier)
}

fn released_by_passing(repair: Repair) -> Int {
  repair.payment.released + max(repair.payment.held - repair.held_after_trial, 0)
}
