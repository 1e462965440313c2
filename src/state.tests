// These tests break each rule in `State.rules` on purpose. The routes never do, so nothing else
// would notice if a rule were weakened or removed.

import ./building { Fault, Symptom }
import ./job { Kind, Quote, Refusal, Report, Stage }

const ravis_quote = Quote {
  contractor: "ravi",
  fee: 5000,
  terms: Terms { hold_percent: 20, guarantee_days: 180 },
}

const salims_quote = Quote { ..ravis_quote, contractor: "salim", fee: 1500 }

fn leak_job(fixture: Str, stage: Stage) -> Job {
  Job { fault: Fault { fixture, symptom: :leak }, opened_at: Moment.epoch(), kind: :paid, stage }
}

fn return_visit(fixture: Str, failed_id: Str, contractor: Str) -> Job {
  Job { ..leak_job(fixture, :sent_back(contractor)), kind: :return_visit(failed_id) }
}

fn refusal_by(recorded_by: Str, contractor: Str, later_by: Duration = 0s) -> Refusal {
  Refusal { contractor, recorded_by, reason: "No", made_at: Moment.epoch() + later_by }
}

fn repair_for(quote: Quote, recovered: Int = 0, fixture: Str = "stack") -> Repair {
  Repair(quote, Fault { fixture, symptom: :leak }, fixture, Moment.epoch(), recovered)
}

fn salims_repair() -> Repair { repair_for(salims_quote, fixture: "roof") }

fn society() -> State {
  var state = State {}
  state.roles.put("meera", :treasurer)
  for name in ["ravi", "salim"] { state.roles.put(name, :contractor) }
  state.roles.put("asha", :resident(Home { apartment: "101" }))
  state.roles.put("bina", :resident(Home { apartment: "201" }))
  for pipe in ["stack", "drain", "roof", "sink"] {
    state.fixtures.put(pipe, Fixture { kind: :pipe, apartments: ["101"] })
  }

  state.fixtures.put("pump", Fixture { kind: :pipe, apartments: ["101", "201"] })
  state.complaints.put(("open", "101"), Complaint { description: "Drips", made_at: Moment.epoch() })
  state.jobs.put("canceled", leak_job("stack", :canceled("A mistake")))
  state.jobs.put("open", leak_job("pump", :open))
  state.jobs.put("claimed", leak_job("tap", :claimed(salims_quote)))
  state.jobs.put("approved", leak_job("stack", :approved(ravis_quote)))
  state.repairs.put("repaired", repair_for(ravis_quote, fixture: "pump"))
  state.repairs.put("salim's", salims_repair())
  forfeit(edit state, "salim's", 10)

  // Tara has been sent back to the drain.
  state.roles.put("tara", :contractor)
  state.repairs.put("tara's", Repair {
    ..repair_for(Quote { ..ravis_quote, contractor: "tara" }, fixture: "drain"),
    open_return: "visit",
  })

  state.jobs.put("visit", return_visit("drain", "tara's", "tara"))

  // Ravi has refused to come back to the repair "failed", and Salim is to replace him.
  refusal = refusal_by("ravi", "ravi")
  state.repairs.put("failed", Repair {
    ..repair_for(ravis_quote, fixture: "wall"),
    open_return: "replacement",
  })

  state.jobs.put("replacement", Job {
    ..leak_job("wall", :approved(salims_quote)),
    kind: :replacement("failed", refusal),
  })

  state
}

fn edit_repair(edit state: State, make_edit: fn(edit Repair)) {
  expect state.repairs.update("repaired", repair => make_edit(edit repair))
}

// Returns the name of the rule that the edit breaks, or none if `user_id` may make it.
fn broken_by(user_id: Str, later_by: Duration = 0s, make_edit: fn(edit State)) -> Text? {
  broken_from(society(), user_id, later_by, make_edit)
}

fn broken_from(
  before: State,
  user_id: Str,
  later_by: Duration = 0s,
  make_edit: fn(edit State),
) -> Text? {
  var after = copy before, tx = saved_state.fake_tx(user_id, Moment.epoch() + later_by)
  make_edit(edit after)
  saved_state.run_rules(before, after, edit tx)
  tx.broken_rule.map(rule => "{rule.text()}")
}

fn broken_by_step(user_id: Str, job_id: Str, stage: Stage) -> Text? {
  broken_by(user_id, state => set_stage(edit state, job_id, stage))
}

fn set_stage(edit state: State, job_id: Str, stage: Stage) {
  expect state.jobs.update(job_id, job => job.stage = stage)
}

fn set_open_return(edit state: State, repair_id: Str, job_id: Text?) {
  expect state.repairs.update(repair_id, repair => repair.open_return = job_id)
}

fn report_job(edit state: State, id: Str, repair: Repair) {
  set_stage(edit state, id, fixed_by(repair.contractor, repair.fixed_fixture))
  state.repairs.put(id, repair)
  if state.jobs.get(id)?.failed_repair() is some(failed_id) {
    set_open_return(edit state, failed_id, none)
  }
}

test "only a treasurer changes roles, and never her own" {
  (others, own) = ("only a treasurer changes someone else's role", "nobody changes their own role")
  expect broken_by("meera", state => state.roles.remove("ravi")) is none
  expect broken_by("meera", state => state.roles.remove("meera")) == own
  expect broken_by("ravi", state => state.roles.remove("meera")) == others
  expect broken_by("ravi", state => state.roles.put("ravi", :treasurer)) == own
}

test "only a treasurer records fixtures" {
  wall = Fixture { kind: :wall, apartments: [] }
  expect broken_by("meera", state => state.fixtures.put("wall", wall)) is none
  expect broken_by("ravi", state => state.fixtures.put("wall", wall))
    == "only a treasurer records fixtures"
}

test "a finished job never changes" {
  expect broken_by("meera", state => state.jobs.put("canceled", leak_job("stack", :open)))
    == "a finished job never changes"
}

test "only a treasurer sets the terms" {
  expect broken_by("meera", state => state.terms.hold_percent = 1) is none
  expect broken_by("ravi", state => state.terms.hold_percent = 1)
    == "only a treasurer sets the terms"
}

test "only a treasurer approves a fee" {
  expect broken_by_step("meera", "claimed", :approved(salims_quote)) is none
  expect broken_by_step("ravi", "claimed", :approved(salims_quote))
    == "only a treasurer approves a fee"
}

test "a claim is for an open job, on the society's terms" {
  rule = "a claim is for an open job, on the society's terms"
  expect broken_by_step("salim", "open", :claimed(salims_quote)) is none
  expect broken_by_step("salim", "approved", :claimed(salims_quote)) == rule
  expect broken_by_step("salim", "open", :claimed(on_other_terms(salims_quote))) == rule
}

fn on_other_terms(quote: Quote) -> Quote {
  Quote { ..quote, terms: Terms { ..quote.terms, hold_percent: 1 } }
}

test "an approval is of the claim that was waiting" {
  (id, quote) = each(
    ("open", salims_quote),
    ("claimed", Quote { ..salims_quote, fee: 9000 }),
    ("claimed", on_other_terms(salims_quote)),
    ("approved", Quote { ..ravis_quote, fee: 9000 }),
  )
  expect broken_by_step("meera", id, :approved(quote))
    == "an approval is of the claim that was waiting"
}

test "a fee is paid only as it was approved" {
  expect broken_by("ravi", state => report_job(edit state, "approved", repair_for(ravis_quote)))
    is none
  (id, quote) = each(
    ("canceled", ravis_quote),
    ("approved", Quote { ..ravis_quote, fee: 5001 }),
    ("approved", Quote { ..ravis_quote, contractor: "salim" }),
  )
  expect broken_by("ravi", state => state.repairs.put(id, repair_for(quote)))
    == "a fee is paid only as it was approved"
}

test "a fee and its guarantee stand" {
  rule = "a fee and its guarantee stand, and released money isn't taken back"
  expect broken_by("meera", state => state.repairs.remove("repaired")) == rule
  expect broken_by("meera", state => edit_repair(edit state, it => it.guarantee_ends -= 1h)) == rule
  expect broken_by("meera", state => edit_repair(edit state, it => it.inherited_fixtures = [
    "sink",
  ])) == rule
}

test "held money isn't released early" {
  expect broken_by("", later_by: 24h * 180, release) is none
  expect broken_by("", later_by: 24h * 180 - 1ms, release) == "held money isn't released early"
}

fn release(edit state: State) { edit_repair(edit state, repair => repair.payment.release()) }

test "a guaranteed fault goes first to its contractor, up to the guarantee's last moment" {
  rule = "a guaranteed fault goes first to its contractor"
  expect broken_by_opening("asha", return_visit("roof", "salim's", "salim")) is none
  expect broken_by_opening("asha", return_visit("roof", "salim's", "ravi")) == rule
  expect broken_by_opening("asha", return_visit("roof", "repaired", "salim")) == rule
  expect broken_by_opening("asha", leak_job("roof", :open), 24h * 180 - 1ms) == rule
  expect broken_by_opening("asha", leak_job("roof", :open), 24h * 180) is none
}

fn broken_by_opening(user_id: Str, job: Job, later_by: Duration = 0s) -> Text? {
  broken_by(user_id, later_by, state => {
    state.jobs.put("new", Job { ..job, opened_at: job.opened_at + later_by })
    if job.failed_repair() is some(failed_id) { set_open_return(edit state, failed_id, "new") }
  })
}

test "no job starts out as a replacement" {
  kind = Kind.replacement("repaired", refusal_by("ravi", "ravi"))
  expect broken_by_opening("meera", Job { ..leak_job(each("roof", "sink"), :open), kind })
    == "a guaranteed fault goes first to its contractor"
}

test "a new job has the date that it was opened" {
  expect broken_by("asha", 24h * 7, state => state.jobs.put("new", leak_job("sink", :open)))
    == "a new job has the date that it was opened"
  expect broken_by_opening("asha", Job { ..leak_job("sink", :open), sent_back_at: Moment.epoch() })
    == "a new job has the date that it was opened"
}

test "only a new or corrected job is sent back" {
  expect broken_by_step("meera", each("open", "visit"), :sent_back("ravi"))
    == "only a new or corrected job is sent back"
}

test "a return visit has no fee" {
  expect broken_by_step("meera", "visit", each(:approved(ravis_quote), :open))
    == "a return visit has no fee"
}

test "held money isn't released while a return is open" {
  expect broken_by("", 24h * 365, state => {
    _ = state.repairs.update("failed", it => it.payment.release())
  }) == "held money isn't released early"
}

test "nobody claims a fee for a fault that they guaranteed" {
  expect broken_by_step("salim", "open", :claimed(salims_quote)) is none
  expect broken_by_step("ravi", "open", :claimed(ravis_quote))
    == "nobody claims a fee for a fault that they guaranteed"

  // The failed repair was for the drain too, which Tara has guaranteed.
  var before = society()
  set_stage(edit before, "replacement", :open)
  expect before.repairs.update("failed", repair => repair.fixed_fixture = "drain")
  taras_quote = Quote { ..salims_quote, contractor: "tara" }
  expect broken_from(
    before,
    "tara",
    state => set_stage(edit state, "replacement", :claimed(taras_quote)),
  ) == "nobody claims a fee for a fault that they guaranteed"
}

fn forfeit(edit state: State, id: Str, amount: Int) {
  expect state.repairs.update(id, repair => { _ = repair.payment.forfeit_toward(amount) })
}

// Salim's fee is 1,500, and 1,000 of Ravi's is held on each of "failed" and "repaired".
fn broken_by_replacing(forfeits: [(Str, Int)], recovered: Int, later_by: Duration = 0s) -> Text? {
  broken_by("salim", later_by, state => {
    for (id, amount) in forfeits { forfeit(edit state, id, amount) }
    var replacement = repair_for(salims_quote, recovered, "wall")
    replacement.guarantee_ends += later_by
    report_job(edit state, "replacement", replacement)
  })
}

test "a replacement takes the right amount from the right repair" {
  expect broken_by_replacing([("failed", 1000), ("repaired", 500)], 1500) is none
  expect broken_by_replacing([("failed", 1000)], 1000)
    == "a replacement is paid from held money before the society's"
  expect broken_by_replacing([("failed", 1000), ("repaired", 499)], 1499)
    == "a replacement is paid from held money before the society's"
  expect broken_by_replacing([("failed", 999), ("repaired", 501)], 1500)
    == "the failed repair's money is taken first"
  expect broken_by_replacing([("failed", 1000), ("repaired", 501)], 1500)
    == "every forfeited rupee goes toward a replacement's fee"
}

test "only the refuser loses money, and none that's due for release" {
  rule = "only the refuser loses money, and none that's due for release"
  expect broken_by_replacing([("failed", 1000), ("repaired", 499), ("salim's", 1)], 1500) == rule
  expect broken_by_replacing([("failed", 1000), ("repaired", 500)], 1500, 24h * 180 - 1ms) is none
  expect broken_by_replacing([("failed", 1000), ("repaired", 500)], 1500, 24h * 180) == rule
}

test "other money is taken by the guarantee's end, and then the job's age" {
  // The ids sort as the jobs' ages do, and "repaired" has a guarantee of the usual length.
  (other, longer_by, first, second) = each(
    ("younger", -1ms, "younger", "repaired"),
    ("older", 1ms, "repaired", "older"),
    ("older", 0s, "older", "repaired"),
    ("younger", 0s, "repaired", "younger"),
  )
  var before = society(), repair = repair_for(ravis_quote, fixture: "roof")
  repair.guarantee_ends += longer_by
  before.repairs.put(other, repair)
  for from_second in [0, 1, 500] {
    broken = broken_from(before, "salim", state => {
      forfeit(edit state, "failed", 1000)
      if from_second < 500 { forfeit(edit state, first, 500 - from_second) }
      if from_second > 0 { forfeit(edit state, second, from_second) }
      report_job(edit state, "replacement", repair_for(salims_quote, 1500, "wall"))
    })

    if from_second == 0 {
      expect broken is none
    } else {
      expect broken == "other money is taken by the guarantee's end, and then the job's age"
    }
  }
}

test "no money is forfeited without a replacement" {
  expect broken_by("meera", state => forfeit(edit state, "failed", 300))
    == "every forfeited rupee goes toward a replacement's fee"
  expect broken_by("ravi", state => {
    forfeit(edit state, "failed", 300)
    report_job(edit state, "approved", repair_for(ravis_quote, recovered: 300))
  }) == "only a replacement recovers money, and a forfeit is final"
}

test "a forfeit isn't moved to another repair" {
  expect broken_by("meera", state => {
    forfeit(edit state, "repaired", 10)
    state.repairs.put("salim's", salims_repair())
  }) == "only a replacement recovers money, and a forfeit is final"
}

test "a repair's return stays open until that job is finished" {
  expect broken_by("ravi", state => set_open_return(edit state, "failed", none))
    == "a repair's return stays open until that job is finished"
}

test "a job keeps its fixture, dates and failed repair, and its symptom unless it's paid" {
  rule = "a job keeps its fixture, dates and failed repair, and its symptom unless it's paid"
  expect broken_by("meera", state => state.jobs.put("open", leak_job("sink", :open))) == rule
  expect broken_by("meera", state => state.jobs.remove("open")) == rule
  expect broken_by("meera", state => { _ = state.jobs.update("open", it => it.opened_at -= 1h) })
    == rule
  expect broken_by("meera", state => {
    _ = state.jobs.update("open", it => it.sent_back_at = Moment.epoch())
  }) == rule

  expect broken_by_refusal("tara", refusal_by("tara", "tara"), failed_id: "repaired") == rule
  expect broken_by("meera", state => correct_to_noise(edit state, "replacement")) == rule
}

fn correct_to_noise(edit state: State, id: Str) {
  expect state.jobs.update(id, job => {
    job.first_symptom = job.fault.symptom
    job.fault.symptom = :noise
  })
}

test "only a treasurer changes a job's symptom, and never once it's finished" {
  for id in ["open", "claimed", "approved"] {
    expect broken_by("meera", state => correct_to_noise(edit state, id)) is none
  }

  (other, job_id) = (each("salim", "asha", ""), each("open", "claimed"))
  expect broken_by(other, state => correct_to_noise(edit state, job_id))
    == "only a treasurer changes a job's symptom"
  expect broken_by("meera", state => correct_to_noise(edit state, "canceled"))
    == "a finished job never changes"
}

test "a correction changes no complaint, and no claim or repair unless it sends the job back" {
  complaint = Complaint { description: "Knocks", made_at: Moment.epoch(), fixture: "stack" }
  broken = broken_by("meera", 24h * 180, state => {
    correct_to_noise(edit state, "claimed")
    match each(0..4) {
      0 => set_stage(edit state, "claimed", :open)
      1 => set_stage(edit state, "claimed", :approved(salims_quote))
      2 => state.complaints.put(("claimed", "101"), complaint)
      else => release(edit state)
    }
  })

  expect broken
    == "a correction changes no complaint, and no claim or repair unless it sends the job back"
}

const correction_rule =
  "a corrected job goes back to whoever guaranteed its fault, and shares that with no other"

test "a job doesn't stay paid for a fault that's guaranteed or has its own job" {
  var before = society()
  fault = Fault { fixture: "pump", symptom: :noise }
  repair = Repair { ..repair_for(ravis_quote), fault }
  match each(0..3) {
    0 => before.jobs.put("noise", Job { ..leak_job("pump", :open), fault })
    1 => before.repairs.put("noise", repair)
    else => before.repairs.put("noise", Repair {
      ..repair,
      guarantee_ends: Moment.epoch(),
      open_return: "late",
    })
  }

  expect broken_from(before, "meera", 24h * 365, state => correct_to_noise(edit state, "open"))
    == correction_rule
}

// Ravi has guaranteed the pump against noise, as the repair "noise".
fn society_with_quiet_pump() -> State {
  var state = society()
  fault = Fault { fixture: "pump", symptom: :noise }
  state.repairs.put("noise", Repair { ..repair_for(ravis_quote), fault })
  state
}

fn send_back(edit state: State, later_by: Duration, id: Str = "noise", contractor: Str = "ravi") {
  correct_to_noise(edit state, "open")
  expect state.jobs.update("open", job => job.send_back(id, contractor, Moment.epoch() + later_by))
  set_open_return(edit state, id, "open")
}

test "a correction sends back the right contractor from now, unless the fault was mended since" {
  var before = society_with_quiet_pump()
  expect broken_from(before, "meera", 1h, state => send_back(edit state, 1h)) is none
  expect broken_from(before, "meera", 1h, state => send_back(edit state, 0s)) == correction_rule
  for (id, contractor) in [("noise", "salim"), ("repaired", "ravi")] {
    expect broken_from(before, "meera", state => send_back(edit state, 0s, id, contractor))
      == correction_rule
  }

  expect broken_by("meera", state => send_back(edit state, 0s, "repaired")) == correction_rule
  expect before.repairs.update("noise", repair => repair.fixed_at += 1ms)
  expect broken_from(before, "meera", 1h, state => send_back(edit state, 1h)) == correction_rule
}

test "a correction's return visit holds up its repair's money, unless that was due for release" {
  (before, ended) = (society_with_quiet_pump(), 24h * 180)
  expect broken_from(before, "meera", state => {
    send_back(edit state, 0s)
    set_open_return(edit state, "noise", none)
  }) == "a new return visit holds up its repair's money"

  expect broken_from(before, "meera", ended, state => send_back(edit state, ended))
    == "a new return visit holds up no money that was due for release"
  expect broken_from(before, "meera", ended, state => {
    send_back(edit state, ended)
    expect state.repairs.update("noise", repair => repair.payment.release())
  }) is none
}

test "a corrected job's 7 days for a refusal count from the correction" {
  (day, broken) = each<(Int, Text?)>(
    (7, "a refusal is the contractor's own, or a treasurer's after 7 days or 2 failed visits"),
    (8, none),
  )
  var before = society_with_quiet_pump()
  send_back(edit before, 24h)
  expect broken_from(before, "meera", 24h * day, state => {
    expect state.jobs.update("open", job => {
      job.kind = :replacement("noise", refusal_by("meera", "ravi", 24h * day))
      job.stage = :open
    })
  }) == broken
}

fn broken_by_symptoms(before: State, symptom: Symptom, first: Symptom?) -> Text? {
  broken_from(before, "meera", state => {
    expect state.jobs.update("approved", job => {
      job.fault.symptom = symptom
      job.first_symptom = first
    })
  })
}

test "a job has its first symptom while that differs from its symptom" {
  rule = "a job has its first symptom while that differs from its symptom"
  expect broken_by_opening("asha", Job { ..leak_job("sink", :open), first_symptom: :noise }) == rule

  var before = society()
  correct_to_noise(edit before, "approved")
  expect broken_by_symptoms(before, :smell, :leak) is none
  expect broken_by_symptoms(before, :leak, none) is none
  expect broken_by_symptoms(before, :smell, :noise) == rule
  expect broken_by_symptoms(before, :leak, :leak) == rule
  for symptom in [Symptom.smell, Symptom.noise] {
    expect broken_by_symptoms(before, symptom, none) == rule
  }
}

test "a new repair has its agreed guarantee, and money held for it" {
  var repair = repair_for(ravis_quote)
  if each(true, false) { repair.payment.release() } else { repair.guarantee_ends -= 1h }
  expect broken_by("ravi", state => report_job(edit state, "approved", repair))
    == "a new repair has its agreed guarantee, and money held for it"
}

test "a new repair holds the agreed share of its fee" {
  var quote = ravis_quote
  quote.terms.hold_percent = each(19, 21)
  expect broken_by("ravi", state => report_job(edit state, "approved", repair_for(quote)))
    == "a new repair holds the agreed share of its fee"
}

test "only a treasurer cancels a job" {
  expect broken_by_step("meera", "open", :canceled("It's dry")) is none
  expect broken_by_step(each("tara", "asha", ""), "visit", :canceled("It's dry"))
    == "only a treasurer cancels a job"
}

test "a claim is made by its contractor, and dropped by them or a treasurer" {
  rule = "a claim is made by its contractor, and dropped by them or a treasurer"
  for other in ["tara", "meera"] {
    expect broken_by_step(other, "open", :claimed(salims_quote)) == rule
  }

  expect broken_by_step("asha", "open", :claimed(Quote { ..salims_quote, contractor: "asha" }))
    == rule
  for party in ["salim", "meera"] { expect broken_by_step(party, "claimed", :open) is none }
  for id in ["claimed", "approved"] { expect broken_by_step("tara", id, :open) == rule }
}

fn fixed_by(contractor: Str, fixture: Str = "stack") -> Stage {
  :fixed(Report { contractor, fixture, work: "Sealed", made_at: Moment.epoch() })
}

test "only a job's contractor reports it" {
  (user_id, job_id, reporter) = each(
    ("salim", "approved", "salim"),
    ("salim", "visit", "salim"),
    ("salim", "claimed", "salim"),
    ("meera", "approved", "ravi"),
    ("ravi", "approved", "salim"),
  )
  expect broken_by_step(user_id, job_id, fixed_by(reporter)) == "only a job's contractor reports it"
}

fn broken_by_refusal(user_id: Str, refusal: Refusal, failed_id: Str = "tara's") -> Text? {
  replacement = Job { ..leak_job("drain", :open), kind: :replacement(failed_id, refusal) }
  broken_by(user_id, refusal.made_at - Moment.epoch(), state => {
    state.jobs.put("visit", replacement)
  })
}

test "a refusal is the contractor's own, or a treasurer's after 7 days or 2 failed visits" {
  rule = "a refusal is the contractor's own, or a treasurer's after 7 days or 2 failed visits"
  week = 24h * 7
  expect broken_by_refusal("tara", refusal_by("tara", "tara")) is none
  expect broken_by_refusal("meera", refusal_by("meera", "tara", week)) is none
  expect broken_by_refusal("meera", refusal_by("meera", "tara", week - 1ms)) == rule
  expect broken_by_refusal("meera", refusal_by("tara", "tara", week)) == rule
  expect broken_by_refusal("tara", refusal_by("tara", "ravi")) == rule
  for other in ["salim", "asha", ""] {
    expect broken_by_refusal(other, refusal_by(other, "tara", week)) == rule
  }

  at_the_societys_cost = leak_job("wall", :open)
  expect broken_by("meera", state => state.jobs.put("replacement", at_the_societys_cost)) == rule
}

test "a job is opened by or for an apartment that shares its fixture" {
  job = leak_job("sink", :open)
  expect broken_by_opening(each("asha", "meera"), job) is none
  for other in ["bina", "salim", ""] {
    expect broken_by_opening(other, job)
      == "a job is opened by or for an apartment that shares its fixture"
  }
}

test "a complaint is its resident's or a treasurer's, and is only ever confirmed" {
  rule = "a complaint is its resident's or a treasurer's, and is only ever confirmed"
  complaint = Complaint { description: "Pours", made_at: Moment.epoch(), fixture: "pump" }
  for user_id in ["bina", "meera"] {
    expect broken_by(user_id, state => state.complaints.put(("open", "201"), complaint)) is none
  }

  expect broken_by("asha", state => state.complaints.put(("open", "201"), complaint)) == rule
  expect broken_by("asha", state => state.complaints.put(("open", "101"), complaint)) == rule
  expect broken_by("meera", state => state.complaints.remove(("open", "101"))) == rule
}

test "a new complaint names a fixture that its apartment shares" {
  complaint = Complaint { ..drips, fixture: each<Text?>(none, "stack", "no such pipe") }
  expect broken_by("bina", state => state.complaints.put(("open", "201"), complaint))
    == "a new complaint names a fixture that its apartment shares"
}

test "an approved job's report and its repair come together" {
  rule = "an approved job's report and its repair come together"
  expect broken_by_step("ravi", "approved", fixed_by("ravi")) == rule
  expect broken_by("ravi", state => state.repairs.put("approved", repair_for(ravis_quote))) == rule
  expect broken_by("ravi", state => {
    state.repairs.put("approved", repair_for(ravis_quote))
    set_stage(edit state, "approved", fixed_by("ravi", "sink"))
  }) == rule
}

test "a new return visit holds up its repair's money" {
  visit = return_visit("roof", "salim's", "salim")
  expect broken_by("asha", state => state.jobs.put("new", visit))
    == "a new return visit holds up its repair's money"
}

test "only its own unfinished return holds up a repair's money" {
  rule = "only its own unfinished return holds up a repair's money"
  expect broken_by("tara", state => {
    set_stage(edit state, "visit", fixed_by("tara", "drain"))
    set_open_return(edit state, "tara's", none)
  }) is none

  expect broken_by_step("tara", "visit", fixed_by("tara", "drain")) == rule
  for id in ["visit", "canceled", "no such job"] {
    expect broken_by("meera", state => set_open_return(edit state, "repaired", id)) == rule
  }
}

test "a leak that has a job gets no second one" {
  rule = "a leak that has a job gets no second one"
  var before = society()
  before.jobs.put("sink", leak_job("sink", :open))
  expect broken_from(before, "asha", state => state.jobs.put("new", leak_job("sink", :open)))
    == rule

  // Tara's repair covered the sink too, and her return is open though the guarantee has ended.
  before.jobs.remove("sink")
  expect before.repairs.update("tara's", repair => repair.fixed_fixture = "sink")
  paid = Job { ..leak_job("sink", :open), opened_at: Moment.epoch() + 24h * 180 }
  expect broken_from(before, "asha", 24h * 180, state => state.jobs.put("new", paid)) == rule

  // That's so even if another guarantee still covers the sink.
  before.repairs.put("longer", Repair {
    ..repair_for(ravis_quote, fixture: "sink"),
    guarantee_ends: Moment.epoch() + 24h * 365,
  })

  visit = Job { ..return_visit("sink", "longer", "ravi"), opened_at: paid.opened_at }
  expect broken_from(before, "asha", 24h * 180, state => state.jobs.put("new", visit)) == rule
}

fn broken_by_fixing(before: State, job_id: Str, quote: Quote, fixture: Str) -> Text? {
  job = before.jobs.get(job_id) else panic("no such job")
  repair = Repair(quote, job.fault, fixture, Moment.epoch())
  broken_from(before, quote.contractor, state => report_job(edit state, job_id, repair))
}

test "a report names no other fixture that's guaranteed or has its own job" {
  rule = "a report names no other fixture that's guaranteed or has its own job"
  var before = society()
  expect broken_by_fixing(before, "approved", ravis_quote, "sink") is none
  expect broken_by_fixing(before, "approved", ravis_quote, "roof") == rule
  before.jobs.put("sink", leak_job("sink", :open))
  expect broken_by_fixing(before, "approved", ravis_quote, "sink") == rule
}

test "a replacement may name the failed repair's other fixture, unless they guaranteed it too" {
  var before = society()
  for id in ["failed", "repaired"] { forfeit(edit before, id, 1000) }
  expect before.repairs.update("failed", repair => repair.fixed_fixture = "sink")
  expect broken_by_fixing(before, "replacement", salims_quote, "sink") is none
  before.repairs.put("earlier", repair_for(salims_quote, fixture: "sink"))
  expect broken_by_fixing(before, "replacement", salims_quote, "sink")
    == "a report names no other fixture that's guaranteed or has its own job"
}

test "a guarantee takes over only fixtures of the repair that it replaces" {
  rule = "a guarantee takes over only fixtures of the repair that it replaces"
  var before = society()
  for id in ["failed", "repaired"] { forfeit(edit before, id, 1000) }
  expect before.repairs.update("failed", repair => repair.fixed_fixture = "sink")
  expect broken_by_inheriting(before, "replacement", "sink") is none
  expect broken_by_inheriting(before, "replacement", "roof") == rule
  expect broken_by_inheriting(before, "approved", "sink") == rule
}

fn broken_by_inheriting(before: State, job_id: Str, fixture: Text) -> Text? {
  job = before.jobs.get(job_id) else panic("no such job")
  quote = job.quote() else panic("the job has no quote")
  repair = Repair(quote, job.fault, job.fault.fixture, Moment.epoch(), shared_fixtures: [fixture])
  broken_from(before, quote.contractor, state => report_job(edit state, job_id, repair))
}

fn report_visit(edit state: State, fixture: Str) {
  set_stage(edit state, "visit", fixed_by("tara", fixture))
  set_open_return(edit state, "tara's", none)
}

test "what's fixed on a return visit is under the failed repair's guarantee" {
  expect broken_by("tara", state => report_visit(edit state, "drain")) is none
  expect broken_by("tara", state => report_visit(edit state, "sink"))
    == "what's fixed on a return visit is under the failed repair's guarantee"
}

fn set_added(edit state: State, repair_id: Str, fixtures: [Text]) {
  expect state.repairs.update(repair_id, repair => repair.added_fixtures = fixtures)
}

fn broken_by_visit(before: State, named: Str, added: [Text], repair_id: Str = "tara's") -> Text? {
  broken_from(before, "tara", state => {
    report_visit(edit state, named)
    set_added(edit state, repair_id, added)
  })
}

test "a guarantee loses no fixture, and gains only the one in its own return visit's report" {
  rule = "a guarantee loses no fixture, and gains only the one in its own return visit's report"
  var before = society()
  set_added(edit before, "tara's", ["tank"])
  expect broken_by_visit(before, "sink", ["tank", "sink"]) is none
  expect broken_by_visit(before, "sink", ["sink"]) == rule
  expect broken_by_visit(before, "sink", ["sink", "tank"]) == rule
  expect broken_by_visit(before, "sink", ["tank", "sink", "roof"]) == rule
  expect broken_by_visit(before, "drain", ["tank", "drain"]) == rule
  expect broken_by_visit(before, "drain", ["drain"], "repaired") == rule

  // These come with no report of a visit.
  expect broken_from(before, "meera", state => set_added(edit state, "tara's", [])) == rule
  expect broken_from(before, "tara", state => set_added(edit state, "tara's", ["tank", "sink"]))
    == rule
  wider = Repair { ..repair_for(ravis_quote), added_fixtures: ["sink"] }
  expect broken_by("ravi", state => report_job(edit state, "approved", wider)) == rule
}

test "a return visit adds no fixture that's guaranteed or has its own job" {
  rule = "a return visit adds no fixture that's guaranteed or has its own job"
  for named in ["stack", "roof"] { expect broken_by_visit(society(), named, [named]) == rule }
}

test "only its own contractor adds to a guarantee" {
  // No history leads to such a board, where Tara was sent back to Ravi's repair.
  var before = society()
  expect before.repairs.update("tara's", repair => repair.contractor = "ravi")
  expect broken_by_visit(before, "sink", ["sink"]) == "only its own contractor adds to a guarantee"
}

// No history leads to such a board, where the refusal isn't by the failed repair's contractor.
fn society_refused_by(contractor: Str) -> State {
  var state = society()
  kind = Kind.replacement("failed", refusal_by(contractor, contractor))
  expect state.jobs.update("replacement", job => job.kind = kind)
  state
}

test "whoever refused pays for the replacement, and isn't paid for it" {
  rule = "whoever refused pays for the replacement, and isn't paid for it"
  expect broken_from(society_refused_by("tara"), "salim", state => {
    forfeit(edit state, "failed", 1000)
    forfeit(edit state, "repaired", 500)
    report_job(edit state, "replacement", repair_for(salims_quote, 1500, "wall"))
  }) == rule

  var before = society_refused_by("salim")
  for id in ["failed", "repaired"] { forfeit(edit before, id, 1000) }
  expect broken_by_fixing(before, "replacement", salims_quote, "wall") == rule
}

const trial_quote = Quote { ..ravis_quote, terms: Terms { ..ravis_quote.terms, trial_days: 14 } }

const drips = Complaint { description: "Drips", made_at: Moment.epoch() }

// Ravi's approved job has trials, his repair "repaired" is on trial, and Tara's has failed one.
fn society_on_trial() -> State {
  var state = society()
  set_stage(edit state, "approved", :approved(trial_quote))
  state.repairs.put("repaired", repair_for(trial_quote, fixture: "pump"))
  state.jobs.put("repaired", leak_job("pump", fixed_by("ravi", "pump")))
  for apartment in ["101", "201"] { state.complaints.put(("repaired", apartment), drips) }
  state.repairs.put("tara's", Repair {
    ..repair_for(Quote { ..trial_quote, contractor: "tara" }, fixture: "drain"),
    open_return: "visit",
  })

  state
}

fn broken_on_trial(user_id: Str, later_by: Duration = 0s, make_edit: fn(edit State)) -> Text? {
  broken_from(society_on_trial(), user_id, later_by, make_edit)
}

fn broken_by_new_repair(repair: Repair) -> Text? {
  broken_on_trial("ravi", state => report_job(edit state, "approved", repair))
}

test "a new repair is on trial for the agreed days, with its whole fee held" {
  (rule, share) = (
    "a new repair is on trial for the agreed days",
    "a new repair holds the agreed share of its fee",
  )
  repair = repair_for(trial_quote)
  expect broken_by_new_repair(repair) is none
  expect broken_by_new_repair(repair_for(ravis_quote)) == share
  expect broken_by_new_repair(Repair { ..repair, held_after_trial: 999 }) == share
  expect broken_by_new_repair(Repair { ..repair, trial: none }) == rule
  expect broken_by_new_repair(Repair { ..repair, trial: Trial { ends: Moment.epoch() } }) == rule
  expect broken_by_new_repair(Repair { ..repair, trial_days: 1 }) == rule
  expect broken_by_new_repair(Repair { ..repair, earlier_failed_visits: 1 }) == rule
}

test "a repair keeps the terms of its trials" {
  rule = "a fee and its guarantee stand, and released money isn't taken back"
  expect broken_on_trial("", state => edit_repair(edit state, it => it.trial_days = 0)) == rule
  expect broken_on_trial("", state => edit_repair(edit state, it => it.held_after_trial = 1))
    == rule
}

fn pass(edit state: State, id: Str, kept: Int = 1000) {
  expect state.repairs.update(id, repair => {
    repair.trial = none
    repair.payment.release_beyond(kept)
  })
}

test "a trial releases money only once it passes, and only beyond the usual share" {
  (rule, fortnight) = ("held money isn't released early", 24h * 14)
  expect broken_on_trial("", fortnight, state => pass(edit state, "repaired")) is none
  expect broken_on_trial("", fortnight - 1ms, state => pass(edit state, "repaired")) == rule
  for kept in [999, 1001] {
    expect broken_on_trial("", fortnight, state => pass(edit state, "repaired", kept)) == rule
  }

  expect broken_on_trial("", fortnight, state => pass(edit state, "tara's")) == rule
  expect broken_on_trial("meera", fortnight, state => {
    set_stage(edit state, "visit", :canceled("It's dry"))
    set_open_return(edit state, "tara's", none)
    pass(edit state, "tara's")
  }) is none
}

test "a trial stands until it passes or its return is reported" {
  rule = "a trial stands until it passes or its return is reported"
  for trial in [none, some(Trial { ends: Moment.epoch() })] {
    expect broken_on_trial("", state => edit_repair(edit state, it => it.trial = trial)) == rule
  }

  expect broken_on_trial("", 24h * 14, state => pass(edit state, "repaired", 5000)) == rule
  expect broken_on_trial("tara", 24h, state => report_visit(edit state, "drain")) == rule
}

test "a trial whose time is up passes before anything else happens to its repair" {
  (later_by, broken) = each<(Duration, Text?)>(
    (24h * 14 - 1ms, none),
    (24h * 14, "a trial whose time is up passes before anything else happens to its repair"),
  )
  expect broken_on_trial("salim", later_by, state => {
    forfeit(edit state, "failed", 1000)
    forfeit(edit state, "repaired", 500)
    var replacement = repair_for(salims_quote, 1500, "wall")
    replacement.guarantee_ends += later_by
    report_job(edit state, "replacement", replacement)
  }) == broken
}

// Tara reports her return visit on day 179, and her repair's trial and guarantee then end so.
fn broken_by_late_visit(before: State, trial_day: Int?, guarantee_day: Int) -> Text? {
  broken_from(before, "tara", 24h * 179, state => {
    report_visit(edit state, "drain")
    expect state.repairs.update("tara's", repair => {
      repair.guarantee_ends = Moment.epoch() + 24h * guarantee_day
      repair.trial = trial_day.map(day => Trial {
        ends: Moment.epoch() + 24h * day,
        visit: "visit",
        follows_failure: true,
      })
    })
  })
}

test "a return visit begins a trial of the repair's days, if it has any" {
  rule = "a trial stands until it passes or its return is reported"
  expect broken_by_late_visit(society_on_trial(), 193, 193) is none
  expect broken_by_late_visit(society_on_trial(), 180, 180) == rule
  expect broken_by_late_visit(society_on_trial(), none, 180) == rule
  expect broken_by_late_visit(society(), 179, 180) == rule
}

test "a guarantee runs for 14 days after its return visit's report" {
  expect broken_by_late_visit(society(), none, each(180, 192))
    == "a guarantee runs for 14 days after its return visit's report, or to that trial's end"
}

test "a guarantee is lengthened only for as long as its own return visit has to hold" {
  rule = "a guarantee is lengthened only for as long as its own return visit has to hold"
  expect broken_by_late_visit(society_on_trial(), 193, 194) == rule
  expect broken_by_late_visit(society(), none, 193) is none
  expect broken_by_late_visit(society(), none, 194) == rule
  expect broken_by("meera", state => edit_repair(edit state, it => it.guarantee_ends += 1h)) == rule
}

fn confirm(edit state: State, apartment: Str, later_by: Duration = 0s, job_id: Str = "repaired") {
  state.complaints.put((job_id, apartment), Complaint {
    ..drips,
    confirmed_at: Moment.epoch() + later_by,
  })
}

test "a trial passes early only when every apartment has confirmed its job" {
  rule = "held money isn't released early"
  var before = society_on_trial()
  expect broken_from(before, "asha", confirm_and_pass) == rule
  confirm(edit before, "201")
  expect broken_from(before, "asha", confirm_and_pass) is none

  // These confirmations are of the first job, and the trial is a later visit's.
  confirm(edit before, "101")
  before.complaints.put(("later", "101"), drips)
  edit_repair(edit before, it => it.trial = Trial { ends: it.guarantee_ends, visit: "later" })
  expect broken_from(before, "asha", state => pass(edit state, "repaired")) == rule
}

test "a visit's trial says whether it follows a failed one" {
  (has_failed, follows_failure) = (each(true, false), each(true, false))
  var before = society_on_trial()
  if not has_failed { pass(edit before, "tara's") }
  broken = broken_from(before, "tara", state => {
    report_visit(edit state, "drain")
    expect state.repairs.update(
      "tara's",
      it => it.record_visit("visit", Moment.epoch(), follows_failure),
    )
  })

  rule = "a trial stands until it passes or its return is reported"
  expect broken == if follows_failure == has_failed { none } else { some(rule) }
}

test "a trial that follows a failed one passes only when its time is up" {
  var before = society_on_trial()
  confirm(edit before, "201")
  trial = Trial { ends: Moment.epoch() + 24h * 14, follows_failure: true }
  edit_repair(edit before, it => it.trial = trial)
  expect broken_from(before, "asha", confirm_and_pass) == "held money isn't released early"
  expect broken_from(before, "", 24h * 14, state => pass(edit state, "repaired")) is none
}

fn confirm_and_pass(edit state: State) {
  confirm(edit state, "101")
  pass(edit state, "repaired")
}

test "a confirmation is its resident's or a treasurer's, comes once, and changes nothing else" {
  rule = "a complaint is its resident's or a treasurer's, and is only ever confirmed"
  var before = society_on_trial()
  for user_id in ["asha", "meera"] {
    expect broken_from(before, user_id, state => confirm(edit state, "101")) is none
  }

  for user_id in ["bina", "salim", ""] {
    expect broken_from(before, user_id, state => confirm(edit state, "101")) == rule
  }

  expect broken_from(before, "meera", state => confirm(edit state, "301")) == rule
  reworded = Complaint { ..drips, description: "Pours", confirmed_at: Moment.epoch() }
  expect broken_from(before, "asha", state => state.complaints.put(("repaired", "101"), reworded))
    == rule
  confirm(edit before, "101")
  expect broken_from(before, "asha", 1h, state => confirm(edit state, "101", 1h)) == rule
  expect broken_from(before, "asha", state => state.complaints.put(("repaired", "101"), drips))
    == rule
}

test "nobody confirms a job that they reported" {
  var before = society_on_trial()
  before.roles.put("ravi", each(Role.treasurer, Role.resident(Home { apartment: "101" })))
  expect broken_from(before, "ravi", state => confirm(edit state, "101"))
    == "nobody confirms a job that they reported"
}

test "a complaint is confirmed only during its job's trial" {
  (rule, fortnight) = ("a complaint is confirmed only during its job's trial", 24h * 14)
  expect broken_on_trial(
    "asha",
    fortnight - 1ms,
    state => confirm(edit state, "101", fortnight - 1ms),
  ) is none
  expect broken_on_trial("asha", fortnight, state => confirm(edit state, "101", fortnight)) == rule
  expect broken_on_trial("asha", 1h, state => confirm(edit state, "101")) == rule
  expect broken_on_trial("asha", state => confirm(edit state, "101", job_id: "open")) == rule

  var before = society_on_trial()
  edit_repair(edit before, repair => match each(0..3) {
    0 => repair.trial = none
    1 => repair.trial = Trial { ends: repair.guarantee_ends, visit: "later" }
    else => repair.open_return = "later"
  })

  expect broken_from(before, "asha", state => confirm(edit state, "101")) == rule
}

// The trial that Tara has failed was a return visit's.
fn society_after_visits(earlier_failed_visits: Size) -> State {
  var state = society_on_trial()
  expect state.repairs.update("tara's", repair => {
    repair.trial = Trial { ends: Moment.epoch() + 24h * 14, visit: "earlier" }
    repair.earlier_failed_visits = earlier_failed_visits
  })

  state
}

test "only a treasurer records a refusal early, and only after 2 failed visits" {
  rule = "a refusal is the contractor's own, or a treasurer's after 7 days or 2 failed visits"
  (user_id, earlier, broken) =
    each<(Str, Int, Text?)>(("meera", 1, none), ("meera", 0, rule), ("asha", 1, rule))
  kind = Kind.replacement("tara's", refusal_by(user_id, "tara"))
  expect broken_from(society_after_visits(earlier), user_id, state => {
    state.jobs.put("visit", Job { ..leak_job("drain", :open), kind })
  }) == broken
}

fn set_failed_visits(edit state: State, count: Size) {
  expect state.repairs.update("tara's", repair => repair.earlier_failed_visits = count)
}

test "failed visits are counted until the repair passes a trial" {
  rule = "failed visits are counted until the repair passes a trial"
  before = society_after_visits(1)
  expect broken_from(before, "meera", state => set_failed_visits(edit state, each(0, 2))) == rule
  for count in 0..3 {
    broken = broken_from(before, "tara", state => {
      report_visit(edit state, "drain")
      expect state.repairs.update(
        "tara's",
        repair => repair.record_visit("visit", Moment.epoch(), true),
      )
      set_failed_visits(edit state, count)
    })

    expect broken == if count == 2 { none } else { some(rule) }
  }

  for (days, right_count) in [(13, 1), (14, 0)] {
    for count in 0..3 {
      broken = broken_from(before, "meera", 24h * days, state => {
        set_stage(edit state, "visit", :canceled("It's dry"))
        set_open_return(edit state, "tara's", none)
        if days == 14 { pass(edit state, "tara's") }
        set_failed_visits(edit state, count)
      })

      expect broken == if count == right_count { none } else { some(rule) }
    }
  }
}
