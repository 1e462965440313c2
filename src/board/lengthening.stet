// Whether a return visit's report has room to lengthen the guarantee.
part of board

// A lengthened guarantee covers the days since it ended. Complaints in those days join the return
// visit, so one has another job only if it came before a correction made the visit, or the clock
// was set back, or an earlier release took it.
fn require_room_to_lengthen(state: State, failed: Repair, now: Moment) {
  claim if fails { has_job_after_guarantee(state, failed) }
  claim if succeeds {
    every id: Text {
      every fault: Fault {
        if state.jobs.row(id) is some(job)
            and not job.is_finished()
            and failed.guarantee_ends <= job.opened_at < failed.visit_holds_until(now)
            and failed.is_for(fault) {
          if job.failed_repair() is some(other_id) {
            job.quote()?.contractor != failed.contractor
              or not (state.repairs.row(other_id) is some(other) and other.is_for(fault))
          } else {
            job.fault != fault
          }
        }
      }
    }
  }

  ends = failed.visit_holds_until(now)
  if ends <= failed.guarantee_ends { return }
  for (_, job) in state.jobs.all_by(it => it.unfinished).to_list() {
    if failed.guarantee_ends <= job.opened_at < ends
        and conflicts_with_guarantee(state, job, failed) {
      fail error.conflict("the guarantee would come to cover another job", code: "other_job")
    }
  }
}

// Whether the job is a paid one for a fault of the repair's, or could earn its contractor a fee for
// one.
fn conflicts_with_guarantee(state: State, job: Job, repair: Repair) -> Bool {
  claim result
    == if job.failed_repair() is some(failed_id) {
      job.quote()?.contractor == repair.contractor and any fault: Fault {
        repair.is_for(fault)
          and state.repairs.row(failed_id) is some(failed)
          and failed.is_for(fault)
      }
    } else {
      repair.is_for(job.fault)
    }

  other_id = job.failed_repair() else return repair.is_for(job.fault)
  other = state.repair(other_id)
  job.quote()?.contractor == repair.contractor
    and repair.fixtures().any(fixture => other.is_for(Fault { ..repair.fault, fixture }))
}

// Whether an unfinished job opened after the repair's guarantee had ended, and is a paid one for
// one of its faults, or could earn its contractor a fee for one.
spec fn has_job_after_guarantee(state: State, repair: Repair) -> Bool {
  any id: Text {
    state.jobs.row(id) is some(job)
      and not job.is_finished()
      and job.opened_at >= repair.guarantee_ends
      and if job.failed_repair() is some(failed_id) {
        job.quote()?.contractor == repair.contractor and any fault: Fault {
          repair.is_for(fault)
            and state.repairs.row(failed_id) is some(failed)
            and failed.is_for(fault)
        }
      } else {
        repair.is_for(job.fault)
      }
  }
}
