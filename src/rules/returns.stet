// How an unfinished return visit or replacement holds up its failed repair's money.
part of state

fn check_returns(before: State, after: State, edit tx: Tx) {
  kept_seen_through = tx.keeps_rule(
    "a repair's return stays open until that job is finished",
    returns_stay_open(before, after),
  )
  proved require kept_seen_through

  kept_held_up = tx.keeps_rule(
    "a new return visit holds up its repair's money",
    returns_hold_money(before, after),
  )
  proved require kept_held_up

  kept_paid_up = tx.keeps_rule(
    "a new return visit holds up no money that was due for release",
    returns_leave_due_money(before, after, tx.now),
  )
  proved require kept_paid_up

  kept_let_go = tx.keeps_rule(
    "only its own unfinished return holds up a repair's money",
    only_returns_hold_money(before, after),
  )
  proved require kept_let_go
}

fn returns_stay_open(before: State, after: State) -> Bool {
  all_edited_repairs(before, after, (_, earlier, later) => {
    id = earlier.open_return else return true
    later.open_return == id or (after.jobs.get(id) is some(job) and job.is_finished())
  })
}

// Without this, the money could be released while its contractor still owes a visit.
fn returns_hold_money(before: State, after: State) -> Bool {
  after.jobs.all_changes(before.jobs, (id, earlier, later) => {
    failed_id = later?.failed_repair() else return true
    earlier?.failed_repair() == failed_id or after.repairs.get(failed_id)?.open_return == id
  })
}

// A correction can send a contractor back after the guarantee's end, and the release may be late.
fn returns_leave_due_money(before: State, after: State, now: Moment) -> Bool {
  all_edited_repairs(before, after, (_, earlier, later) => {
    if earlier.open_return is not none or later.open_return is none { return true }
    now < earlier.guarantee_ends or later.payment.held == 0
  })
}

// Without this, the society could keep the money for ever, waiting for a job that's over.
fn only_returns_hold_money(before: State, after: State) -> Bool {
  is_let_go = all_edited_jobs(before, after, (id, _, job) => {
    failed_id = job.failed_repair() else return true
    not job.is_finished() or after.repair(failed_id).open_return != id
  })

  is_let_go and after.repairs.all_changes(before.repairs, (failed_id, earlier, later) => {
    id = later?.open_return else return true
    earlier?.open_return == id
      or (after.jobs.get(id) is some(job)
        and job.failed_repair() == failed_id
        and not job.is_finished())
  })
}
