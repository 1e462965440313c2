// What a contractor's report does, for each kind of job.
part of board

pub fn finish(edit state: State, id: Str, take report: Report) {
  // The rules on the data say when a report is refused. Otherwise it's accepted.
  claim if (old state).jobs.row(id) is some(job)
      and job.stage is :sent_back(_) | :approved(_)
      and may_name(old state, job, old report)
      and not is_overtaken(old state, job) {
    succeeds and state.jobs.row(id)?.stage == some(:fixed(old report))
  }

  var job = error.found(state.jobs.get(id))
  match job.stage {
    :approved(quote) => {
      if report.fixture != job.fault.fixture { require_not_paid_twice(state, job, report) }
      pay(edit state, id, job, quote, report)
    }
    :sent_back(_) => if job.kind is :return_visit(failed_id) {
      require_room_to_lengthen(state, state.repair(failed_id), report.made_at)
      add_to_guarantee(edit state, failed_id, job, report)
    }
    :open | :claimed(_) | :fixed(_) | :canceled(_) =>
      fail error.conflict("this job isn't under way", code: "not_under_way")
  }

  now = report.made_at
  job.stage = :fixed(report)
  close(edit state, id, job, now)
}

fn pay(edit state: State, id: Str, job: Job, quote: Quote, report: Report) {
  claim if job.kind is :replacement(failed_id, _) {
    nobody_is_skipped(old state, state, failed_id, report.made_at)
  }

  var recovered: Rupees = 0, shared_fixtures = List<Text>()
  if job.kind is :replacement(failed_id, _) {
    failed = repair_waiting_for(state, failed_id, id)
    shared_fixtures = fixtures_sharing_return(state, failed)
    sources = forfeit_order(state, failed.contractor, failed_id, report.made_at)
    recovered = recover(edit state, sources, quote.fee, report.made_at)
  }

  repair = Repair(quote, job.fault, report.fixture, report.made_at, recovered, shared_fixtures)
  state.repairs.insert(id, repair)
}
