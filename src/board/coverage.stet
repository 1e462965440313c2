// Which fixtures a report may name, and which a replacement's guarantee takes over.
part of board

spec fn may_name(state: State, job: Job, report: Report) -> Bool {
  fault = Fault { ..job.fault, fixture: report.fixture }
  is_free = every id: Text {
    not (state.jobs.row(id) is some(other) and other.fault == fault and not other.is_finished())
      and not (state.repairs.row(id) is some(repair)
        and (repair.covers(fault, job.opened_at) or repair.awaits_return(fault))
        and (job.failed_repair() != id or repair.contractor == report.contractor))
  }

  if job.stage is :sent_back(_) and job.kind is :return_visit(failed_id) {
    return is_free
      or (state.repairs.row(failed_id) is some(failed) and failed.has_fixture(report.fixture))
  }

  is_free or fault == job.fault
}

// A report may bring in another fixture only if no other job or guarantee answers for the fault
// there. Otherwise a complaint about a wall could become a second fee for the pipe behind it.
fn require_free_fixture(state: State, job: Job, report: Report) {
  fault = Fault { ..job.fault, fixture: report.fixture }
  if state.job_under_way(fault) is not none {
    fail error.conflict("that fixture has its own job for this symptom", code: "other_job")
  }

  blamed = state.repair_to_blame(fault, job.opened_at)
  if (blamed is some((id, _)) and job.failed_repair() != id)
      or state.has_guaranteed(report.contractor, fault, job.opened_at) {
    fail error.conflict("that fixture is under guarantee for this symptom", code: "guaranteed")
  }
}

// A complaint of any of a failed repair's fixtures joins its return, unless it has a job of its
// own.
fn fixtures_sharing_return(state: State, failed: Repair) -> List<Text> {
  claim every fixture: Text {
    result.has(fixture)
      == (failed.has_fixture(fixture)
        and state.job_under_way(Fault { ..failed.fault, fixture }) is none)
  }

  failed.fixtures()
    .filter(fixture => state.job_under_way(Fault { ..failed.fault, fixture }) is none)
}
