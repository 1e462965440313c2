// What happens to complaints, jobs and fees. Callers check who is asking.
import error
import ./building { Fault, Symptom }
import ./job { Job, Quote, Remark, Report }
import ./money { Fee, Rupees }
import ./repair { net_forfeit, Repair }
import ./state { State }

// Returns the id of the job that deals with a fault, and opens one as `new_id` if there's none.
pub fn job_for(edit state: State, fault: Fault, new_id: Str, now: Moment) -> Text {
  // A complaint opens a job only if there's none that it could join.
  claim if any id: Text { (old state).may_join(id, fault) } {
    identical(state, old state) and state.may_join(result, fault)
  } else {
    result == new_id and state.jobs.row(new_id) is some(job) and job.fault == fault
  }

  // A fault with no job of its own joins the return of the latest repair that awaits one.
  claim every id: Text {
    if (old state).job_under_way(fault) is none and is_latest_awaiting(old state, id, fault) {
      (old state).repairs.row(id)?.open_return == result
    }
  }

  // The society is never asked to pay again for a fault that any repair still covers.
  claim every id: Text {
    if (old state).repairs.row(id) is some(earlier)
        and earlier.covers(fault, now)
        and (old state).jobs.row(new_id) is none {
      state.jobs.row(new_id)?.kind is none | some(:return_visit(_))
    }
  }

  // A new return visit stops its repair's held money from being released.
  claim if (old state).jobs.row(new_id) is none
      and state.jobs.row(new_id)?.kind is some(:return_visit(id)) {
    state.repairs.row(id) is some(failed) and failed.open_return == new_id
  }

  if state.job_under_way(fault) is some(id) { return id }

  // The same failure may already have shown in another of a repair's fixtures.
  if state.awaiting_return(fault)?.1.open_return is some(id) { return id }
  (repair_id, repair) = state.guarantees(fault, now).last() else {
    state.jobs.insert(new_id, Job { fault, opened_at: now, kind: :paid, stage: :open })
    return new_id
  }

  state.jobs.insert(new_id, Job {
    fault,
    opened_at: now,
    kind: :return_visit(repair_id),
    stage: :sent_back(repair.contractor),
  })

  var failed = repair
  failed.pass_trial_if_due(now)
  failed.open_return = new_id
  state.repairs.put(repair_id, failed)
  new_id
}

// Ids sort as their jobs' ages do.
spec fn is_latest_awaiting(state: State, id: Text, fault: Fault) -> Bool {
  state.repairs.row(id) is some(repair) and repair.awaits_return(fault) and every other_id: Text {
    if state.repairs.row(other_id) is some(other) and other.awaits_return(fault) { other_id <= id }
  }
}

pub fn edit_job(edit state: State, id: Str, step: fn(edit Job) fails error.Error) {
  if not state.jobs.update(id, job => step(edit job)) { fail error.not_found() }
}

pub fn add_claim(edit state: State, id: Str, contractor: Str, fee: Fee) {
  // Any contractor but a guarantor can claim an open job, for the fee that they ask.
  claim if (old state).jobs.row(id) is some(job)
      and job.stage is :open
      and not (old state).is_guarantor(contractor, job) {
    succeeds
      and state.jobs.row(id)?.stage is some(:claimed(quote))
      and (quote.contractor == contractor and quote.fee == fee)
  }

  wanted = error.found(state.jobs.get(id))
  if state.is_guarantor(contractor, wanted) {
    fail error.conflict("you can't be paid for a fault that you guaranteed", code: "own_guarantee")
  }

  quote = Quote { contractor, fee, terms: state.terms }
  edit_job(edit state, id, job => job.add_claim(quote))
}

pub fn approve(edit state: State, id: Str, contractor: Str, fee: Fee) {
  claim succeeds
    == ((old state).roles.row(contractor) is some(:contractor)
      and (old state).jobs.row(id)?.stage is some(:claimed(quote))
      and quote.contractor == contractor
      and quote.fee == fee)

  if state.roles.get(contractor) is not some(:contractor) {
    fail error.conflict("that isn't one of the society's contractors", code: "unknown_contractor")
  }

  edit_job(edit state, id, job => job.approve(contractor, fee))
}

// Makes it a job for another symptom, and a return visit if that was guaranteed when it opened.
pub fn correct(edit state: State, id: Str, symptom: Symptom, now: Moment) {
  spec job_before = (old state).jobs.row(id)

  // Any unfinished paid job can be corrected, unless another job has taken up that fault.
  claim succeeds
    == (job_before is some(job)
      and job.kind is :paid
      and job.stage is :open | :claimed(_) | :approved(_)
      and (symptom == job.fault.symptom
        or may_correct_to(old state, Fault { ..job.fault, symptom }, id, job.opened_at)))

  claim if succeeds { state.jobs.row(id)?.fault.symptom == symptom }

  // The society isn't left to pay for a fault that any repair covered when the job opened.
  claim every repair_id: Text {
    if succeeds
        and job_before is some(job)
        and symptom != job.fault.symptom
        and state.repairs.row(repair_id) is some(repair)
        and repair.covers(Fault { ..job.fault, symptom }, job.opened_at) {
      state.jobs.row(id)?.kind is some(:return_visit(failed_id)) and failed_id >= repair_id
    }
  }

  claim if fails or job_before?.fault.symptom == symptom { identical(state, old state) }

  // No other job loses a complaint to it, which would have neighbours' one fault worked on twice.
  claim every other_id: Text {
    every fault: Fault {
      if other_id != id and (old state).may_join(other_id, fault) {
        state.may_join(other_id, fault)
      }
    }
  }

  var job = error.found(state.jobs.get(id))
  earlier = job.fault
  job.correct(symptom)
  if job.fault == earlier { return }

  if state.job_under_way(job.fault) is not none {
    fail error.conflict(
      "that symptom has its own job in this fixture, so cancel this job",
      code: "other_job",
    )
  }

  if state.repair_to_blame(job.fault, job.opened_at) is some((failed_id, failed)) {
    if state.is_taken_up_since(job.fault, id, job.opened_at) {
      fail error.conflict(
        "that fault awaits a return, or was mended after this job opened, so cancel this job",
        code: "guaranteed",
      )
    }

    job.send_back(failed_id, failed.contractor, now)

    // The return mustn't hold up money that was due before it.
    release_if_due(edit state, failed_id, now)
    state.repairs.put(failed_id, Repair { ..state.repair(failed_id), open_return: id })
  }

  state.jobs.put(id, job)
}

spec fn may_correct_to(state: State, fault: Fault, job_id: Text, opened_at: Moment) -> Bool {
  has_own_job = any id: Text {
    state.jobs.row(id) is some(job) and job.fault == fault and not job.is_finished()
  }

  awaits_return = any id: Text {
    state.repairs.row(id) is some(repair) and repair.awaits_return(fault)
  }

  is_guaranteed = any id: Text {
    state.repairs.row(id) is some(repair) and repair.covers(fault, opened_at)
  }

  not (has_own_job
    or awaits_return
    or (is_guaranteed and state.was_mended_after(fault, job_id, opened_at)))
}

pub fn finish(edit state: State, id: Str, take report: Report) {
  // The rules on the data say when a report is refused. Otherwise it's accepted.
  claim if (old state).jobs.row(id) is some(job)
      and job.stage is :sent_back(_) | :approved(_)
      and may_name(old state, job, old report)
      and not is_overtaken(old state, job) {
    succeeds and state.jobs.row(id)?.stage == some(:fixed(old report))
  }

  var job = error.found(state.jobs.get(id))
  match job.stage {
    :approved(quote) => {
      if report.fixture != job.fault.fixture { require_not_paid_twice(state, job, report) }
      pay(edit state, id, job, quote, report)
    }
    :sent_back(_) => if job.kind is :return_visit(failed_id) {
      require_room_to_lengthen(state, state.repair(failed_id), report.made_at)
      add_to_guarantee(edit state, failed_id, job, report)
    }
    :open | :claimed(_) | :fixed(_) | :canceled(_) =>
      fail error.conflict("this job isn't under way", code: "not_under_way")
  }

  now = report.made_at
  job.stage = :fixed(report)
  close(edit state, id, job, now)
}

spec fn may_name(state: State, job: Job, report: Report) -> Bool {
  fault = Fault { ..job.fault, fixture: report.fixture }
  is_free = every id: Text {
    not (state.jobs.row(id) is some(other) and other.fault == fault and not other.is_finished())
      and not (state.repairs.row(id) is some(repair)
        and (repair.covers(fault, job.opened_at) or repair.awaits_return(fault))
        and (job.failed_repair() != id or repair.contractor == report.contractor))
  }

  if job.stage is :sent_back(_) and job.kind is :return_visit(failed_id) {
    return is_free
      or (state.repairs.row(failed_id) is some(failed) and failed.has_fixture(report.fixture))
  }

  is_free or fault == job.fault
}

spec fn is_overtaken(state: State, visit: Job) -> Bool {
  visit.kind is :return_visit(failed_id)
    and state.repairs.row(failed_id) is some(failed)
    and has_later_job(state, failed)
}

// Whether an unfinished job for one of the repair's faults opened after its guarantee had ended.
spec fn has_later_job(state: State, repair: Repair) -> Bool {
  any id: Text {
    state.jobs.row(id) is some(job)
      and not job.is_finished()
      and job.opened_at >= repair.guarantee_ends
      and would_pay_twice(state, job, repair)
  }
}

// A return visit makes no repair, so the one that failed answers for what was fixed.
fn add_to_guarantee(edit state: State, failed_id: Str, visit: Job, report: Report) {
  var failed = state.repair(failed_id)
  if failed.has_fixture(report.fixture) { return }
  require_not_paid_twice(state, visit, report)
  failed.added_fixtures.push(report.fixture)
  state.repairs.put(failed_id, failed)
}

// A lengthened guarantee covers the days since it ended. Complaints in those days join the return
// visit, so one has another job only if it came before a correction made the visit, or the clock
// was set back, or an earlier release took it.
fn require_room_to_lengthen(state: State, failed: Repair, now: Moment) {
  claim if fails { has_later_job(state, failed) }
  claim if succeeds {
    every id: Text {
      every fault: Fault {
        if state.jobs.row(id) is some(job)
            and not job.is_finished()
            and failed.guarantee_ends <= job.opened_at < failed.visit_holds_until(now)
            and failed.is_for(fault) {
          if job.failed_repair() is some(other_id) {
            job.quote()?.contractor != failed.contractor
              or not (state.repairs.row(other_id) is some(other) and other.is_for(fault))
          } else {
            job.fault != fault
          }
        }
      }
    }
  }

  ends = failed.visit_holds_until(now)
  if ends <= failed.guarantee_ends { return }
  for (_, job) in state.jobs.all_by(it => it.unfinished).to_list() {
    if failed.guarantee_ends <= job.opened_at < ends and would_pay_twice(state, job, failed) {
      fail error.conflict("the guarantee would come to cover another job", code: "other_job")
    }
  }
}

// Whether the job is a paid one for a fault of the repair's, or could earn its contractor a fee for
// one.
fn would_pay_twice(state: State, job: Job, repair: Repair) -> Bool {
  claim result
    == if job.failed_repair() is some(failed_id) {
      job.quote()?.contractor == repair.contractor and any fault: Fault {
        repair.is_for(fault)
          and state.repairs.row(failed_id) is some(failed)
          and failed.is_for(fault)
      }
    } else {
      repair.is_for(job.fault)
    }

  other_id = job.failed_repair() else return repair.is_for(job.fault)
  other = state.repair(other_id)
  job.quote()?.contractor == repair.contractor
    and repair.fixtures().any(fixture => other.is_for(Fault { ..repair.fault, fixture }))
}

// A complaint about a wall mustn't become a second fee for the pipe behind it.
fn require_not_paid_twice(state: State, job: Job, report: Report) {
  fault = Fault { ..job.fault, fixture: report.fixture }
  if state.job_under_way(fault) is not none {
    fail error.conflict("that fixture has its own job for this symptom", code: "other_job")
  }

  blamed = state.repair_to_blame(fault, job.opened_at)
  if (blamed is some((id, _)) and job.failed_repair() != id)
      or state.has_guaranteed(report.contractor, fault, job.opened_at) {
    fail error.conflict("that fixture is under guarantee for this symptom", code: "guaranteed")
  }
}

fn pay(edit state: State, id: Str, job: Job, quote: Quote, report: Report) {
  claim if job.kind is :replacement(failed_id, _) {
    nobody_is_skipped(old state, state, failed_id, report.made_at)
  }

  var recovered: Rupees = 0, shared_fixtures = List<Text>()
  if job.kind is :replacement(failed_id, _) {
    failed = repair_waiting_for(state, failed_id, id)
    shared_fixtures = fixtures_sharing_return(state, failed)
    sources = forfeit_order(state, failed.contractor, failed_id, report.made_at)
    recovered = recover(edit state, sources, quote.fee, report.made_at)
  }

  repair = Repair(quote, job.fault, report.fixture, report.made_at, recovered, shared_fixtures)
  state.repairs.insert(id, repair)
}

// A complaint of any of a failed repair's fixtures joins its return, unless it has a job of its
// own.
fn fixtures_sharing_return(state: State, failed: Repair) -> List<Text> {
  claim every fixture: Text {
    result.has(fixture)
      == (failed.has_fixture(fixture)
        and state.job_under_way(Fault { ..failed.fault, fixture }) is none)
  }

  failed.fixtures()
    .filter(fixture => state.job_under_way(Fault { ..failed.fault, fixture }) is none)
}

// Whether, apart from the failed repair, none lost money while an earlier one in line kept some.
spec fn nobody_is_skipped(before: State, after: State, failed_id: Text, now: Moment) -> Bool {
  every kept_id: Text {
    every taken_id: Text {
      if before.repairs.row(kept_id) is some(kept)
          and kept.contractor == before.repairs.row(failed_id)?.contractor
          and kept.is_forfeitable(now)
          and after.repairs.row(kept_id)?.payment.held != 0
          and before.repairs.row(taken_id) is some(taken)
          and after.repairs.row(taken_id)?.payment.forfeited != taken.payment.forfeited {
        taken_id == failed_id or (taken.guarantee_ends, taken_id) <= (kept.guarantee_ends, kept_id)
      }
    }
  }
}

// The ids of the repairs whose held money goes toward a replacement, in the order that it's taken.
fn forfeit_order(state: State, refuser: Str, failed_id: Str, now: Moment) -> List<Text> {
  claim every id in result {
    state.repairs.row(id) is some(repair)
      and repair.contractor == refuser
      and repair.is_forfeitable(now)
  }

  claim every id: Text {
    if state.repairs.row(id) is some(repair)
        and repair.contractor == refuser
        and repair.is_forfeitable(now) {
      result.has(id)
    }
  }

  claim if result.has(failed_id) { result[0] == failed_id }
  claim every j in 0..result.size {
    every i in 0..j {
      result[i] == failed_id
        or (state.repairs.row(result[i]) is some(first)
          and state.repairs.row(result[j]) is some(second)
          and (first.guarantee_ends, result[i]) <= (second.guarantee_ends, result[j]))
    }
  }

  state.forfeitable(refuser, now)
    .sorted_by(((id, repair)) => (id != failed_id, repair.guarantee_ends, id[..]))
    .map(((id, _)) => id)
}

// Forfeits each repair's held money in turn until the fee is met, and returns how much that was.
fn recover(edit state: State, sources: [Text], fee: Fee, now: Moment) -> Rupees {
  claim result <= fee
  claim only_forfeits(old state, state, sources, now)
  claim result == fee or every id in sources { state.repairs.row(id)?.payment.held == 0 }
  claim state.repairs.sum_change((old state).repairs, net_forfeit) == result
  claim if sources.size > 0 { gave_all_it_could(old state, state, sources[0], fee, now) }
  claim is_taken_in_turn(old state, state, sources, now)

  var recovered: Rupees = 0
  for done, id in sources {
    // Only the sources so far have been touched.
    invariant recovered <= fee and only_forfeits(old state, state, sources[..done], now)

    // Each source so far was emptied before the next was touched, unless the fee has been met.
    invariant is_taken_in_turn(old state, state, sources, now)
    invariant recovered == fee
      or every i in 0..done { state.repairs.row(sources[i])?.payment.held == 0 }

    // What has been forfeited so far is just what has been recovered.
    invariant state.repairs.sum_change((old state).repairs, net_forfeit) == recovered
    invariant if done == 0 {
      recovered == 0 and identical(state, old state)
    } else {
      gave_all_it_could(old state, state, sources[0], fee, now)
    }

    if recovered == fee { break }
    var repair = state.repair(id)
    repair.pass_trial_if_due(now)
    recovered += repair.payment.forfeit_toward(fee - recovered)
    state.repairs.put(id, repair)
  }

  recovered
}

// Whether the repairs are as they were, except that some of `sources` have passed a trial that was
// due, and then forfeited held money.
spec fn only_forfeits(before: State, after: State, sources: [Text], now: Moment) -> Bool {
  every id: Text {
    if before.repairs.row(id) is some(earlier) {
      after.repairs.row(id) is some(later)
        and Repair { ..later, trial: none, earlier_failed_visits: 0 }
          == Repair { ..earlier, trial: none, earlier_failed_visits: 0, payment: later.payment }
        and later.payment.fee == earlier.payment.fee
        and later.payment.recovered == earlier.payment.recovered
        and later.payment.forfeited >= earlier.payment.forfeited
        and (later == earlier or sources.has(id))
        and if later != earlier and is_due_to_pass(earlier, now) {
          later.trial is none
            and later.earlier_failed_visits == 0
            and later.payment.released
              == earlier.payment.released + earlier.payment.held - takeable(earlier, now)
        } else {
          later.trial == earlier.trial
            and later.earlier_failed_visits == earlier.earlier_failed_visits
            and later.payment.released == earlier.payment.released
        }
    } else {
      after.repairs.row(id) is none
    }
  }
}

spec fn is_due_to_pass(repair: Repair, now: Moment) -> Bool {
  repair.open_return is none and repair.trial is some(trial) and trial.ends <= now
}

spec fn takeable(repair: Repair, now: Moment) -> Int {
  held = repair.payment.held
  if is_due_to_pass(repair, now) { min(held, repair.held_after_trial) } else { held }
}

// Whether nothing is taken beyond any source that still has money held.
spec fn is_taken_in_turn(before: State, after: State, sources: [Text], now: Moment) -> Bool {
  every at, id in sources {
    after.repairs.row(id)?.payment.held == 0 or only_forfeits(before, after, sources[..at + 1], now)
  }
}

spec fn gave_all_it_could(before: State, after: State, id: Text, fee: Int, now: Moment) -> Bool {
  before.repairs.row(id) is some(earlier)
    and after.repairs.row(id) is some(later)
    and later.payment.forfeited == earlier.payment.forfeited + min(fee, takeable(earlier, now))
}

pub fn refuse(edit state: State, id: Str, recorded_by: Str, reason: Remark, now: Moment) {
  // Its contractor can refuse a return visit at once, and anyone else after a week or two tries.
  claim succeeds
    == ((old state).jobs.row(id) is some(job)
      and job.kind is :return_visit(repair_id)
      and job.stage is :sent_back(whose)
      and (whose == recorded_by
        or now >= job.called_back_at() + 168h
        or ((old state).repairs.row(repair_id) is some(failed) and failed.failed_visits() >= 2)))

  failed_id = error.found(state.jobs.get(id)).failed_repair()
  failed_visits = failed_id.map(it => state.repair(it).failed_visits()) else 0
  edit_job(edit state, id, job => job.refuse(recorded_by, reason, now, failed_visits))
}

pub fn cancel(edit state: State, id: Str, reason: Remark, now: Moment) {
  var job = error.found(state.jobs.get(id))
  job.cancel(reason)
  close(edit state, id, job, now)
}

// Saves a finished job, which no longer holds up the money of the repair that it came back for. A
// return visit's report has that repair hold for a while again, and a replacement's ends its trial.
fn close(edit state: State, id: Str, take job: Job, now: Moment) {
  if job.failed_repair() is some(repair_id) {
    var failed = repair_waiting_for(state, repair_id, id)
    if job.stage is :fixed(_) {
      failed.end_failed_trial()
      if job.kind is :return_visit(_) {
        failed.record_visit(id, now, follows_failure: state.has_failed_last_trial(repair_id))
      }
    }

    failed.open_return = none
    if job.stage is :canceled(_) { failed.pass_trial_if_due(now) }
    state.repairs.put(repair_id, failed)
  }

  state.jobs.put(id, job)
}

// Records an apartment's word that a job's fault is gone. The last one to give it passes the trial,
// unless that follows a failed one.
pub fn confirm(edit state: State, id: Str, apartment: Str, now: Moment) {
  spec repair_id = repair_tried_by(old state, id)
  spec complaint_before = (old state).complaints.row((id, apartment))

  // Any apartment that complained can confirm, until the trial has passed or failed.
  claim succeeds
    == (complaint_before is not none
      and (old state).jobs.row(id) is not none
      and (old state).repairs.row(repair_id) is some(tried)
      and tried.trial is some(trial)
      and (trial.visit else repair_id) == id
      and tried.open_return is none
      and now < trial.ends)

  // The contractor doesn't wait once the last of them has, and a repeat changes nothing.
  claim if succeeds and complaint_before?.confirmed_at is none {
    state.complaints.row((id, apartment))?.confirmed_at == now
      and (state.repairs.row(repair_id)?.trial is none)
        == (state.is_confirmed_by_all(id)
          and (old state).repairs.row(repair_id)?.trial?.follows_failure == false)
  } else {
    identical(state, old state)
  }

  var complaint = state.complaints.get((id, apartment))
    else fail error.new(422, "that apartment didn't complain of this job", code: "no_complaint")
  (tried_id, repair) = repair_on_trial(state, id, now)
    else fail error.conflict("this job isn't on trial", code: "not_on_trial")
  if complaint.confirmed_at is not none { return }

  complaint.confirmed_at = now
  state.complaints.put((id, apartment), complaint)
  if repair.trial?.follows_failure == false and state.is_confirmed_by_all(id) {
    var passed = repair
    passed.pass_trial()
    state.repairs.put(tried_id, passed)
  }
}

spec fn repair_tried_by(state: State, job_id: Text) -> Text {
  if state.jobs.row(job_id)?.kind is some(:return_visit(failed_id)) { failed_id } else { job_id }
}

// The repair whose trial the job's report began, unless that has passed or failed.
fn repair_on_trial(state: State, job_id: Str, now: Moment) -> (Text, Repair)? {
  job = try state.jobs.get(job_id)
  id: Text = if job.kind is :return_visit(failed_id) { failed_id } else { job_id }
  repair = try state.repairs.get(id)
  if repair.job_on_trial(id, now) == job_id { (id, repair) } else { none }
}

pub fn release_if_due(edit state: State, id: Str, now: Moment) {
  // The society can't keep the money for a repair that lasted.
  claim if state.repairs.row(id) is some(after) and now >= after.guarantee_ends {
    after.payment.held == 0 or after.open_return is not none
  }

  // Nor can it keep more than the usual share once a trial's time is up.
  claim if (old state).repairs.row(id) is some(before) and is_due_to_pass(before, now) {
    state.repairs.row(id) is some(after)
      and after.trial is none
      and after.payment.held <= before.held_after_trial
  }

  // It goes to the contractor, and isn't forfeited.
  claim state.repairs.row(id)?.payment.forfeited == (old state).repairs.row(id)?.payment.forfeited

  var repair = state.repair(id)
  repair.pass_trial_if_due(now)
  if repair.release_due() is some(due) and due <= now { repair.payment.release() }
  state.repairs.put(id, repair)
}

fn repair_waiting_for(state: State, repair_id: Str, job_id: Str) -> Repair {
  repair = state.repair(repair_id)
  if repair.open_return != job_id {
    panic("an unfinished job is its failed repair's open return")
  }

  repair
}
