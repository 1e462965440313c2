// What a contractor's report does, for each kind of job.
part of board

pub fn finish(edit state: State, id: Str, take report: Report) {
  // The rules on the data say when a report is refused. Otherwise it's accepted.
  claim if (old state).jobs.row(id) is some(job)
      and job.stage is :sent_back(_) | :approved(_)
      and may_name(old state, job, old report)
      and not (job.kind is :return_visit(failed_id)
        and (old state).repairs.row(failed_id) is some(failed)
        and has_job_after_guarantee(old state, failed)) {
    succeeds and state.jobs.row(id)?.stage == some(:fixed(old report))
  }

  var job = error.found(state.jobs.get(id))
  match (job.kind, job.stage) {
    (:paid, :approved(quote)) => finish_paid_job(edit state, id, job, quote, report)
    (:replacement(failed_id, _), :approved(quote)) =>
      finish_replacement(edit state, id, job, failed_id, quote, report)
    (:return_visit(failed_id), :sent_back(_)) =>
      finish_visit(edit state, id, job, failed_id, report)
    (_, :approved(_) | :sent_back(_)) =>
      panic("only a return visit is sent back, and it has no quote")
    (_, :open | :claimed(_) | :fixed(_) | :canceled(_)) =>
      fail error.conflict("this job isn't under way", code: "not_under_way")
  }

  job.stage = :fixed(report)
  state.jobs.put(id, job)
}

fn finish_paid_job(edit state: State, id: Str, job: Job, quote: Quote, report: Report) {
  if report.fixture != job.fault.fixture { require_free_fixture(state, job, report) }
  state.repairs.insert(id, Repair(quote, job.fault, report.fixture, report.made_at))
}

// A replacement is paid from the refuser's held money first, and ends the failed repair's trial.
fn finish_replacement(
  edit state: State,
  id: Str,
  job: Job,
  failed_id: Str,
  quote: Quote,
  report: Report,
) {
  claim nobody_is_skipped(old state, state, failed_id, report.made_at)

  if report.fixture != job.fault.fixture { require_free_fixture(state, job, report) }
  now = report.made_at
  failed = state.repair(failed_id)
  shared_fixtures = fixtures_sharing_return(state, failed)
  sources = forfeit_order(state, failed.contractor, failed_id, now)
  recovered = recover(edit state, sources, quote.fee, now)
  repair = Repair(quote, job.fault, report.fixture, now, recovered, shared_fixtures)
  state.repairs.insert(id, repair)

  var replaced = state.repair(failed_id)
  replaced.end_failed_trial()
  replaced.stop_waiting_for(id)
  state.repairs.put(failed_id, replaced)
}

// A return visit makes no repair, so the one that failed answers for what was fixed, and has to
// hold for a while again.
fn finish_visit(edit state: State, id: Str, visit: Job, failed_id: Str, report: Report) {
  var failed = state.repair(failed_id)
  require_room_to_lengthen(state, failed, report.made_at)
  if not failed.has_fixture(report.fixture) {
    require_free_fixture(state, visit, report)
    failed.added_fixtures.push(report.fixture)
  }

  follows_failure = failed.has_failed_last_trial(failed_id, state)
  failed.end_failed_trial()
  failed.record_visit(id, report.made_at, follows_failure)
  failed.stop_waiting_for(id)
  state.repairs.put(failed_id, failed)
}
