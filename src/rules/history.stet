// What's true of the whole board after any history of changes. The other rules each judge one step,
// and these are the harms that no sequence of such steps may add up to.
part of state

fn check_history(before: State, after: State, edit tx: Tx) {
  refuser_pays = refuser_pays_and_is_not_paid(before, after)
  tx.guard_rule("whoever refused pays for the replacement, and isn't paid for it", refuser_pays)

  is_own_addition = only_its_contractor_adds(before, after, tx.user_id)
  tx.guard_rule("only its own contractor adds to a guarantee", is_own_addition)

  // Only the tests that break a rule on purpose skip these, as package.stet makes sure.
  if not tx.skips_proof {
    proved require if before.is_sound() { refuser_pays }
    proved require if before.is_sound() { is_own_addition }
    proved require if before.is_sound() { fees_cover_every_complaint(before, after) }
    proved require if before.is_sound() { claimants_guaranteed_no_complaint(before, after) }
    proved require if before.is_sound() { added_fixtures_earn_no_fee(before, after) }
    proved require if before.is_sound() { unmended_repairs_release_nothing(before, after) }
    proved require retrials_run_their_time(before, after, tx.now)
  }
}

// This never runs. It's proved of a new board, and `State.rules` proves that each change keeps it.
spec fn State.is_sound(self) -> Bool {
  @has_one_job_per_fault()
    and @has_no_paid_job_under_guarantee()
    and @blames_the_guarantor()
    and @sends_back_only_visits()
    and @waits_only_for_own_returns()
    and @has_no_quote_for_own_addition()
}

pub proof fn new_board_is_sound() { claim State {}.is_sound() }

spec fn State.has_one_job_per_fault(self) -> Bool {
  every id: Text {
    every other_id: Text {
      if @jobs.row(id) is some(job)
          and @jobs.row(other_id) is some(other)
          and not job.is_finished()
          and not other.is_finished()
          and job.fault == other.fault {
        id == other_id
      }
    }
  }
}

// That includes a guarantee that began after the job was opened, by a report on another fixture.
spec fn State.has_no_paid_job_under_guarantee(self) -> Bool {
  every id: Text {
    every repair_id: Text {
      if @jobs.row(id) is some(job)
          and job.kind is :paid
          and not job.is_finished()
          and @repairs.row(repair_id) is some(repair) {
        not repair.covers(job.fault, job.opened_at)
      }
    }
  }
}

// Whoever is sent back, or is on record as refusing, guaranteed that fault, and has no fee for it.
spec fn State.blames_the_guarantor(self) -> Bool {
  every id: Text {
    if @jobs.row(id) is some(job) and job.failed_repair() is some(failed_id) {
      @repairs.row(failed_id) is some(failed)
        and failed.covers(job.fault, job.opened_at)
        and if job.kind is :replacement(_, refusal) {
          refusal.contractor == failed.contractor and job.contractor() != failed.contractor
        } else {
          job.stage == :sent_back(failed.contractor) or job.is_finished()
        }
    }
  }
}

// `board.finish` panics on any other job that's sent back, or on a return visit with a quote.
spec fn State.sends_back_only_visits(self) -> Bool {
  every id: Text {
    if @jobs.row(id) is some(job) and not job.is_finished() {
      (job.stage is :sent_back(_)) == (job.kind is :return_visit(_))
    }
  }
}

// So a failed repair has at most one unfinished job, and its money waits just as long as that does.
spec fn State.waits_only_for_own_returns(self) -> Bool {
  every id: Text {
    every repair_id: Text {
      (@repairs.row(repair_id)?.open_return == id)
        == (@jobs.row(id) is some(job)
          and job.failed_repair() == repair_id
          and not job.is_finished())
    }
  }
}

// That includes a quote that was made before the return visit added the fixture.
spec fn State.has_no_quote_for_own_addition(self) -> Bool {
  every id: Text {
    every fault: Fault {
      if @jobs.row(id) is some(job)
          and job.quote() is some(quote)
          and @has_added(quote.contractor, fault, job.opened_at) {
        fault != job.fault
          and not (job.failed_repair() is some(failed_id)
            and @repairs.row(failed_id) is some(failed)
            and failed.is_for(fault))
      }
    }
  }
}

// Whether a return visit added the fault to a guarantee of the contractor's that hadn't ended.
spec fn State.has_added(self, contractor: Text, fault: Fault, at: Moment) -> Bool {
  any id: Text {
    @repairs.row(id) is some(repair)
      and repair.contractor == contractor
      and repair.added_fixtures.has(fault.fixture)
      and repair.covers(fault, at)
  }
}

// The code finds whose money to take from the failed repair. This goes by the refusal's record.
fn refuser_pays_and_is_not_paid(before: State, after: State) -> Bool {
  all_new_repairs(before, after, (id, replacement) => {
    some(:replacement(_, refusal)) = before.jobs.get(id)?.kind else return true
    replacement.contractor != refusal.contractor
      and all_edited_repairs(before, after, (_, earlier, later) => {
        later.payment.forfeited == earlier.payment.forfeited
          or earlier.contractor == refusal.contractor
      })
  })
}

// The code lets whoever was sent back report. This goes by whose guarantee it is.
fn only_its_contractor_adds(before: State, after: State, user_id: Str) -> Bool {
  all_edited_repairs(before, after, (_, earlier, later) => {
    later.added_fixtures == earlier.added_fixtures or earlier.contractor == user_id
  })
}

// Whichever fixture a leak showed in, the fee for its job buys a guarantee against it.
spec fn fees_cover_every_complaint(before: State, after: State) -> Bool {
  every id: Text {
    every fault: Fault {
      if before.repairs.row(id) is none
          and after.repairs.row(id) is some(repair)
          and before.may_join(id, fault) {
        repair.is_for(fault)
      }
    }
  }
}

// Whichever fixture a leak showed in first, nobody who guaranteed it in any gets to ask a fee.
spec fn claimants_guaranteed_no_complaint(before: State, after: State) -> Bool {
  every id: Text {
    every fault: Fault {
      every repair_id: Text {
        if after.jobs.row(id) is some(job)
            and job.stage is :claimed(quote)
            and before.jobs.row(id) != job
            and before.may_join(id, fault)
            and before.repairs.row(repair_id) is some(repair)
            and repair.contractor == quote.contractor {
          not repair.covers(fault, job.opened_at)
        }
      }
    }
  }
}

// What a contractor added to their guarantee on a return visit is in no repair that they're paid
// for, whether it was complained of, named in the report or taken over.
spec fn added_fixtures_earn_no_fee(before: State, after: State) -> Bool {
  every id: Text {
    every fault: Fault {
      if before.repairs.row(id) is none
          and after.repairs.row(id) is some(repair)
          and before.jobs.row(id) is some(job)
          and repair.is_for(fault) {
        not before.has_added(repair.contractor, fault, job.opened_at)
      }
    }
  }
}

// However long a contractor stalls, and whatever they report, it frees none of a failed repair's
// money. This goes by the jobs, and not by the repair's trial or `open_return`.
spec fn unmended_repairs_release_nothing(before: State, after: State) -> Bool {
  every id: Text {
    if before.jobs.row(id) is some(job)
        and not job.is_finished()
        and job.failed_repair() is some(failed_id)
        and after.jobs.row(id)?.stage is not some(:canceled(_)) {
      after.repairs.row(failed_id)?.payment.released
        == before.repairs.row(failed_id)?.payment.released
    }
  }
}

// Whoever confirms, a trial that takes a failed one's place frees nothing until its time is up.
// This doesn't ask `Repair.has_failed_last_trial`, which the code and the other rules share.
spec fn retrials_run_their_time(before: State, after: State, now: Moment) -> Bool {
  every id: Text {
    if before.repairs.row(id) is some(earlier)
        and earlier.trial is some(trial)
        and after.repairs.row(id) is some(later) {
      (later.trial is not some(next) or next == trial or next.follows_failure)
        and (not trial.follows_failure
          or now >= trial.ends
          or later.payment.released == earlier.payment.released)
    }
  }
}
