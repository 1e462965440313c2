// What the tests in rules/ share. Those break each rule on purpose, in the order that its file
// lists them. The routes never do, so nothing else would notice if a rule were weakened or removed.
import ./job { Quote, Refusal, Stage }

const ravis_quote = Quote {
  contractor: "ravi",
  fee: 5000,
  terms: Terms { hold_percent: 20, guarantee_days: 180 },
}

const salims_quote = Quote { ..ravis_quote, contractor: "salim", fee: 1500 }

const trial_quote = Quote { ..ravis_quote, terms: Terms { ..ravis_quote.terms, trial_days: 14 } }

const drips = Complaint { description: "Drips", made_at: Moment.epoch() }

fn leak_job(fixture: Str, stage: Stage) -> Job {
  Job { fault: Fault { fixture, symptom: :leak }, opened_at: Moment.epoch(), kind: :paid, stage }
}

fn return_visit(fixture: Str, failed_id: Str, contractor: Str) -> Job {
  Job { ..leak_job(fixture, :sent_back(contractor)), kind: :return_visit(failed_id) }
}

fn refusal_by(recorded_by: Str, contractor: Str, later_by: Duration = 0s) -> Refusal {
  Refusal { contractor, recorded_by, reason: "No", made_at: Moment.epoch() + later_by }
}

fn repair_for(quote: Quote, recovered: Int = 0, fixture: Str = "stack") -> Repair {
  Repair(quote, Fault { fixture, symptom: :leak }, fixture, Moment.epoch(), recovered)
}

fn salims_repair() -> Repair { repair_for(salims_quote, fixture: "roof") }

fn fixed_by(contractor: Str, fixture: Str = "stack") -> Stage {
  :fixed(Report { contractor, fixture, work: "Sealed", made_at: Moment.epoch() })
}

fn edit_repair(edit state: State, make_edit: fn(edit Repair)) {
  expect state.repairs.update("repaired", repair => make_edit(edit repair))
}

fn set_stage(edit state: State, job_id: Str, stage: Stage) {
  expect state.jobs.update(job_id, job => job.stage = stage)
}

fn set_open_return(edit state: State, repair_id: Str, job_id: Text?) {
  expect state.repairs.update(repair_id, repair => repair.open_return = job_id)
}

fn report_job(edit state: State, id: Str, repair: Repair) {
  set_stage(edit state, id, fixed_by(repair.contractor, repair.fixed_fixture))
  state.repairs.put(id, repair)
  if state.jobs.get(id)?.failed_repair() is some(failed_id) {
    set_open_return(edit state, failed_id, none)
  }
}

fn release(edit state: State) { edit_repair(edit state, repair => repair.payment.release()) }

fn forfeit(edit state: State, id: Str, amount: Int) {
  expect state.repairs.update(id, repair => { _ = repair.payment.forfeit_toward(amount) })
}

fn correct_to_noise(edit state: State, id: Str) {
  expect state.jobs.update(id, job => {
    job.first_symptom = job.fault.symptom
    job.fault.symptom = :noise
  })
}

fn send_back(edit state: State, later_by: Duration, id: Str = "noise", contractor: Str = "ravi") {
  correct_to_noise(edit state, "open")
  expect state.jobs.update("open", job => job.send_back(id, contractor, Moment.epoch() + later_by))
  set_open_return(edit state, id, "open")
}

fn report_visit(edit state: State, fixture: Str) {
  set_stage(edit state, "visit", fixed_by("tara", fixture))
  set_open_return(edit state, "tara's", none)
}

fn set_added(edit state: State, repair_id: Str, fixtures: [Text]) {
  expect state.repairs.update(repair_id, repair => repair.added_fixtures = fixtures)
}

fn pass(edit state: State, id: Str, kept: Int = 1000) {
  expect state.repairs.update(id, repair => {
    repair.trial = none
    repair.payment.release_beyond(kept)
  })
}

fn confirm(edit state: State, apartment: Str, later_by: Duration = 0s, job_id: Str = "repaired") {
  state.complaints.put((job_id, apartment), Complaint {
    ..drips,
    confirmed_at: Moment.epoch() + later_by,
  })
}

fn society() -> State {
  var state = State {}
  state.roles.put("meera", :treasurer)
  for name in ["ravi", "salim"] { state.roles.put(name, :contractor) }
  state.roles.put("asha", :resident(Home { apartment: "101" }))
  state.roles.put("bina", :resident(Home { apartment: "201" }))
  for pipe in ["stack", "drain", "roof", "sink"] {
    state.fixtures.put(pipe, Fixture { kind: :pipe, apartments: ["101"] })
  }

  state.fixtures.put("pump", Fixture { kind: :pipe, apartments: ["101", "201"] })
  state.complaints.put(("open", "101"), Complaint { description: "Drips", made_at: Moment.epoch() })
  state.jobs.put("canceled", leak_job("stack", :canceled("A mistake")))
  state.jobs.put("open", leak_job("pump", :open))
  state.jobs.put("claimed", leak_job("tap", :claimed(salims_quote)))
  state.jobs.put("approved", leak_job("stack", :approved(ravis_quote)))
  state.repairs.put("repaired", repair_for(ravis_quote, fixture: "pump"))
  state.repairs.put("salim's", salims_repair())
  forfeit(edit state, "salim's", 10)

  // Tara has been sent back to the drain.
  state.roles.put("tara", :contractor)
  state.repairs.put("tara's", Repair {
    ..repair_for(Quote { ..ravis_quote, contractor: "tara" }, fixture: "drain"),
    open_return: "visit",
  })

  state.jobs.put("visit", return_visit("drain", "tara's", "tara"))

  // Ravi has refused to come back to the repair "failed", and Salim is to replace him.
  refusal = refusal_by("ravi", "ravi")
  state.repairs.put("failed", Repair {
    ..repair_for(ravis_quote, fixture: "wall"),
    open_return: "replacement",
  })

  state.jobs.put("replacement", Job {
    ..leak_job("wall", :approved(salims_quote)),
    kind: :replacement("failed", refusal),
  })

  state
}

// Ravi has guaranteed the pump against noise, as the repair "noise".
fn society_with_quiet_pump() -> State {
  var state = society()
  fault = Fault { fixture: "pump", symptom: :noise }
  state.repairs.put("noise", Repair { ..repair_for(ravis_quote), fault })
  state
}

// Ravi's approved job has trials, his repair "repaired" is on trial, and Tara's has failed one.
fn society_on_trial() -> State {
  var state = society()
  set_stage(edit state, "approved", :approved(trial_quote))
  state.repairs.put("repaired", repair_for(trial_quote, fixture: "pump"))
  state.jobs.put("repaired", leak_job("pump", fixed_by("ravi", "pump")))
  for apartment in ["101", "201"] { state.complaints.put(("repaired", apartment), drips) }
  state.repairs.put("tara's", Repair {
    ..repair_for(Quote { ..trial_quote, contractor: "tara" }, fixture: "drain"),
    open_return: "visit",
  })

  state
}

// The trial that Tara has failed was a return visit's.
fn society_after_visits(earlier_failed_visits: Size) -> State {
  var state = society_on_trial()
  expect state.repairs.update("tara's", repair => {
    repair.trial = Trial { ends: Moment.epoch() + 24h * 14, visit: "earlier" }
    repair.earlier_failed_visits = earlier_failed_visits
  })

  state
}

// Returns the name of the rule that the edit breaks, or none if `user_id` may make it.
fn broken_by(user_id: Str, later_by: Duration = 0s, make_edit: fn(edit State)) -> Text? {
  broken_from(society(), user_id, later_by, make_edit)
}

fn broken_from(
  before: State,
  user_id: Str,
  later_by: Duration = 0s,
  make_edit: fn(edit State),
) -> Text? {
  var after = copy before, tx = saved_state.fake_tx(user_id, Moment.epoch() + later_by)
  make_edit(edit after)
  saved_state.run_rules(before, after, edit tx)
  tx.broken_rule.map(rule => "{rule.text()}")
}

fn broken_by_step(user_id: Str, job_id: Str, stage: Stage) -> Text? {
  broken_by(user_id, state => set_stage(edit state, job_id, stage))
}

fn broken_by_opening(user_id: Str, job: Job, later_by: Duration = 0s) -> Text? {
  broken_by(user_id, later_by, state => {
    state.jobs.put("new", Job { ..job, opened_at: job.opened_at + later_by })
    if job.failed_repair() is some(failed_id) { set_open_return(edit state, failed_id, "new") }
  })
}

fn broken_by_refusal(user_id: Str, refusal: Refusal, failed_id: Str = "tara's") -> Text? {
  replacement = Job { ..leak_job("drain", :open), kind: :replacement(failed_id, refusal) }
  broken_by(user_id, refusal.made_at - Moment.epoch(), state => {
    state.jobs.put("visit", replacement)
  })
}

fn broken_by_fixing(before: State, job_id: Str, quote: Quote, fixture: Str) -> Text? {
  job = before.jobs.get(job_id) else panic("no such job")
  repair = Repair(quote, job.fault, fixture, Moment.epoch())
  broken_from(before, quote.contractor, state => report_job(edit state, job_id, repair))
}

fn broken_by_visit(before: State, named: Str, added: [Text], repair_id: Str = "tara's") -> Text? {
  broken_from(before, "tara", state => {
    report_visit(edit state, named)
    set_added(edit state, repair_id, added)
  })
}

fn broken_on_trial(user_id: Str, later_by: Duration = 0s, make_edit: fn(edit State)) -> Text? {
  broken_from(society_on_trial(), user_id, later_by, make_edit)
}

fn broken_by_new_repair(repair: Repair) -> Text? {
  broken_on_trial("ravi", state => report_job(edit state, "approved", repair))
}
