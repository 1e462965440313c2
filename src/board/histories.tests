// Harms that no random history may lead to. These ask the board itself, and not the model.
import error
import ../board { complain_of, job_if_complained, try_correcting_to_leak }
import ../building { Fault, Symptom }
import ../state { State }
import ./model { Place, for_each_step }

// For each fee, `check` gets the board after it, the job's id, and each fault whose complaints that
// job was taking.
fn for_each_fault_paid_for(seed: u64, check: fn(State, Str, Fault) fails error.Error) {
  for_each_step(seed, (before, after, now) => {
    for (id, repair) in after.repairs.all().to_list() {
      if before.repairs.has(id) { continue }
      for place in Place.all {
        fault = Fault { ..repair.fault, fixture: place.name }
        if job_if_complained(before, fault, now).0 == id { check(after, id, fault) }
      }
    }
  })
}

// Whether a correction made a return visit after a younger job for that symptom had opened. Only
// then can a repair's fixtures have a return and a paid job at once.
fn has_split_a_leak(state: State, symptom: Symptom) -> Bool {
  jobs = state.jobs.all().to_list().filter(((_, job)) => job.fault.symptom == symptom)
  jobs.any(((_, visit)) => {
    visit.sent_back_at is some(sent)
      and jobs.any(((_, other)) => visit.opened_at < other.opened_at <= sent)
  })
}

// Who reported fixing which fault on a return visit, and when the failed repair's guarantee ends.
fn fixed_on_visits(state: State) -> List<(Text, Fault, Moment)> {
  state.jobs.all().to_list().filter_map(((_, job)) => {
    (:return_visit(failed_id), :fixed(report)) = (job.kind, job.stage) else return none
    fault = Fault { ..job.fault, fixture: report.fixture }
    (report.contractor, fault, state.repair(failed_id).guarantee_ends)
  })
}

test "a complaint that would join a job still would, until that's finished or corrected" (
  seed: u64,
) {
  for_each_step(seed, (before, after, now) => {
    for place in Place.all {
      fault = Fault { fixture: place.name, symptom: :leak }
      (id, joined) = job_if_complained(before, fault, now)
      if after.jobs.get(id) is some(job) and not job.is_finished() and job.fault == joined.fault {
        for days in [0, 1, 5, 20] {
          expect job_if_complained(after, fault, now + 24h * days).0 == id
        }
      }
    }
  })
}

test "a misnamed complaint that's corrected goes where the right name would have sent it" (
  seed: u64,
  days_later: u8,
) {
  for_each_step(seed, (_, state, now) => {
    for place in Place.all {
      (id, rightly_named) =
        job_if_complained(state, Fault { fixture: place.name, symptom: :leak }, now)
      if state.jobs.has(id) { continue }
      var board = copy state
      misnamed = complain_of(edit board, :noise, place.name, now)
      expect try_correcting_to_leak(edit board, misnamed, now + 24h * Int(days_later)) is none
      expect board.jobs.get(misnamed)?.kind == rightly_named.kind
      expect board.jobs.get(misnamed)?.stage == rightly_named.stage
    }
  })
}

test "a complaint that a paid job was taking goes back to whoever was paid" (seed: u64) {
  for_each_fault_paid_for(seed, (state, id, fault) => {
    repair = state.repair(id)
    (job_id, job) = job_if_complained(state, fault, repair.fixed_at)
    if job.stage == :sent_back(repair.contractor) { return }

    // Or else it's another repair's too, which awaits a return or is the later one.
    expect has_split_a_leak(state, fault.symptom) and repair.covers(fault, repair.fixed_at)
    expect job.failed_repair() is some(other_id) and (state.jobs.has(job_id) or other_id > id)
  })
}

test "nobody is paid for a job that was taking complaints under their own guarantee" (seed: u64) {
  for_each_fault_paid_for(seed, (state, id, fault) => {
    job = state.jobs.get(id) else panic("a repair has a job")
    for (earlier_id, earlier) in state.guarantees(fault, job.opened_at) {
      expect earlier_id == id or earlier.contractor != state.repair(id).contractor
    }
  })
}

test "what's fixed on a return visit is no paid job, and earns its fixer no fee" (seed: u64) {
  for_each_step(seed, (before, after, now) => {
    for (contractor, fault, ends) in fixed_on_visits(after) {
      if now >= ends { continue }
      expect job_if_complained(after, fault, now).1.kind is not :paid
      for (id, repair) in after.repairs.all().to_list() {
        expect before.repairs.has(id) or repair.contractor != contractor or not repair.is_for(fault)
      }
    }
  })
}
