// These tests break each rule in `State.rules` on purpose. The routes never do, so nothing else
// would notice if a rule were weakened or removed.

import ./building { Fault }
import ./job { Quote, Refusal, Stage }

const ravis_quote = Quote {
  contractor: "ravi",
  fee: 5000,
  terms: Terms { hold_percent: 20, guarantee_days: 180 },
}

const salims_quote = Quote { ..ravis_quote, contractor: "salim", fee: 1500 }

fn leak_job(fixture: Str, stage: Stage) -> Job {
  Job { fault: Fault { fixture, symptom: :leak }, opened_at: Moment.epoch(), kind: :paid, stage }
}

fn repair_for(quote: Quote, recovered: Int = 0) -> Repair {
  Repair(quote, Fault { fixture: "stack", symptom: :leak }, "stack", Moment.epoch(), recovered)
}

fn salims_repair() -> Repair {
  Repair(salims_quote, Fault { fixture: "roof", symptom: :leak }, "roof", Moment.epoch())
}

fn society() -> State {
  var state = State {}
  state.roles.put("meera", :treasurer)
  state.roles.put("ravi", :contractor)
  state.jobs.put("canceled", leak_job("stack", :canceled("A mistake")))
  state.jobs.put("open", leak_job("stack", :open))
  state.jobs.put("claimed", leak_job("stack", :claimed(salims_quote)))
  state.jobs.put("approved", leak_job("stack", :approved(ravis_quote)))
  state.jobs.put("visit", leak_job("drain", :sent_back("ravi")))
  state.repairs.put("repaired", repair_for(ravis_quote))
  state.repairs.put("salim's", salims_repair())
  forfeit(edit state, "salim's", 10)

  // Ravi has refused to come back to the repair "failed", and Salim is to replace him.
  refusal = Refusal {
    contractor: "ravi",
    recorded_by: "ravi",
    reason: "No",
    made_at: Moment.epoch(),
  }

  state.repairs.put("failed", Repair { ..repair_for(ravis_quote), open_return: "replacement" })
  state.jobs.put("replacement", Job {
    ..leak_job("stack", :approved(salims_quote)),
    kind: :replacement("failed", refusal),
  })

  state
}

fn edit_repair(edit state: State, make_edit: fn(edit Repair)) {
  expect state.repairs.update("repaired", repair => make_edit(edit repair))
}

// Returns the name of the rule that the edit breaks, or none if `user_id` may make it.
fn broken_by(user_id: Str, later_by: Duration = 0s, make_edit: fn(edit State)) -> Text? {
  before = society()
  var after = copy before, tx = saved_state.fake_tx(user_id, Moment.epoch() + later_by)
  make_edit(edit after)
  saved_state.run_rules(before, after, edit tx)
  tx.broken_rule.map(rule => "{rule.text()}")
}

fn broken_by_step(user_id: Str, job_id: Str, stage: Stage) -> Text? {
  broken_by(user_id, state => set_stage(edit state, job_id, stage))
}

fn set_stage(edit state: State, job_id: Str, stage: Stage) {
  expect state.jobs.update(job_id, job => job.stage = stage)
}

test "only a treasurer changes roles, and never her own" {
  rule = "only a treasurer changes roles, and never her own"
  expect broken_by("meera", state => state.roles.remove("ravi")) is none
  expect broken_by("meera", state => state.roles.remove("meera")) == rule
  expect broken_by("ravi", state => state.roles.remove("meera")) == rule
  expect broken_by("ravi", state => state.roles.put("ravi", :treasurer)) == rule
}

test "only a treasurer records fixtures" {
  wall = Fixture { kind: :wall, apartments: [] }
  expect broken_by("meera", state => state.fixtures.put("wall", wall)) is none
  expect broken_by("ravi", state => state.fixtures.put("wall", wall))
    == "only a treasurer records fixtures"
}

test "a finished job never changes" {
  expect broken_by("meera", state => state.jobs.put("canceled", leak_job("stack", :open)))
    == "a finished job never changes"
}

test "only a treasurer sets the terms" {
  expect broken_by("meera", state => state.terms.hold_percent = 1) is none
  expect broken_by("ravi", state => state.terms.hold_percent = 1)
    == "only a treasurer sets the terms"
}

test "only a treasurer approves a fee" {
  expect broken_by_step("meera", "claimed", :approved(salims_quote)) is none
  expect broken_by_step("ravi", "claimed", :approved(salims_quote))
    == "only a treasurer approves a fee"
}

test "a claim is for an open job, on the society's terms" {
  rule = "a claim is for an open job, on the society's terms"
  expect broken_by_step("salim", "open", :claimed(salims_quote)) is none
  expect broken_by_step("salim", "approved", :claimed(salims_quote)) == rule
  expect broken_by_step("salim", "open", :claimed(on_other_terms(salims_quote))) == rule
}

fn on_other_terms(quote: Quote) -> Quote {
  Quote { ..quote, terms: Terms { ..quote.terms, hold_percent: 1 } }
}

test "an approval is of the claim that was waiting" {
  (id, quote) = each(
    ("open", salims_quote),
    ("claimed", Quote { ..salims_quote, fee: 9000 }),
    ("claimed", on_other_terms(salims_quote)),
    ("approved", Quote { ..ravis_quote, fee: 9000 }),
  )
  expect broken_by_step("meera", id, :approved(quote))
    == "an approval is of the claim that was waiting"
}

test "a fee is paid only as it was approved" {
  expect broken_by("ravi", state => state.repairs.put("approved", repair_for(ravis_quote))) is none
  (id, quote) = each(
    ("canceled", ravis_quote),
    ("approved", Quote { ..ravis_quote, fee: 5001 }),
    ("approved", Quote { ..ravis_quote, contractor: "salim" }),
  )
  expect broken_by("ravi", state => state.repairs.put(id, repair_for(quote)))
    == "a fee is paid only as it was approved"
}

test "a fee and its guarantee stand" {
  rule = "a fee and its guarantee stand, and released money isn't taken back"
  expect broken_by("meera", state => state.repairs.remove("repaired")) == rule
  expect broken_by("meera", state => edit_repair(edit state, it => it.guarantee_ends += 1h)) == rule
}

test "held money isn't released early" {
  expect broken_by("", later_by: 24h * 180, release) is none
  expect broken_by("", later_by: 24h * 180 - 1ms, release) == "held money isn't released early"
}

fn release(edit state: State) { edit_repair(edit state, repair => repair.payment.release()) }

test "a guaranteed fault goes first to its contractor, up to the guarantee's last moment" {
  rule = "a guaranteed fault goes first to its contractor"
  expect broken_by("asha", state => add_stack_job(edit state, :sent_back("ravi"))) is none
  expect broken_by("asha", state => add_stack_job(edit state, :sent_back("salim"))) == rule
  expect broken_by("asha", 24h * 180 - 1ms, state => add_stack_job(edit state, :open)) == rule
  expect broken_by("asha", 24h * 180, state => add_stack_job(edit state, :open)) is none
}

fn add_stack_job(edit state: State, stage: Stage) {
  state.jobs.put("new", leak_job("stack", stage))
}

test "a return visit has no fee" {
  charged = leak_job("drain", :approved(ravis_quote))
  expect broken_by("meera", state => state.jobs.put("visit", charged))
    == "a return visit has no fee"
}

test "held money isn't released while a return is open" {
  expect broken_by("", 24h * 365, state => {
    _ = state.repairs.update("failed", it => it.payment.release())
  }) == "held money isn't released early"
}

test "nobody claims a fee for a fault that they guaranteed" {
  expect broken_by_step("salim", "open", :claimed(salims_quote)) is none
  expect broken_by_step("ravi", "open", :claimed(ravis_quote))
    == "nobody claims a fee for a fault that they guaranteed"
}

fn forfeit(edit state: State, id: Str, amount: Int) {
  expect state.repairs.update(id, repair => { _ = repair.payment.forfeit_toward(amount) })
}

// Salim's fee is 1,500, and 1,000 of Ravi's is held on each of "failed" and "repaired".
fn broken_by_replacing(forfeits: [(Str, Int)], recovered: Int, later_by: Duration = 0s) -> Text? {
  broken_by("salim", later_by, state => {
    for (id, amount) in forfeits { forfeit(edit state, id, amount) }
    var replacement = repair_for(salims_quote, recovered)
    replacement.guarantee_ends += later_by
    state.repairs.put("replacement", replacement)
  })
}

test "a replacement takes the right amount from the right repair" {
  expect broken_by_replacing([("failed", 1000), ("repaired", 500)], 1500) is none
  expect broken_by_replacing([("failed", 1000)], 1000)
    == "a replacement is paid from held money before the society's"
  expect broken_by_replacing([("failed", 1000), ("repaired", 499)], 1499)
    == "a replacement is paid from held money before the society's"
  expect broken_by_replacing([("failed", 999), ("repaired", 501)], 1500)
    == "the failed repair's money is taken first"
  expect broken_by_replacing([("failed", 1000), ("repaired", 501)], 1500)
    == "every forfeited rupee goes toward a replacement's fee"
}

test "only the refuser loses money, and none that's due for release" {
  rule = "only the refuser loses money, and none that's due for release"
  expect broken_by_replacing([("failed", 1000), ("repaired", 499), ("salim's", 1)], 1500) == rule
  expect broken_by_replacing([("failed", 1000), ("repaired", 500)], 1500, 24h * 180 - 1ms) is none
  expect broken_by_replacing([("failed", 1000), ("repaired", 500)], 1500, 24h * 180) == rule
}

test "no money is forfeited without a replacement" {
  expect broken_by("meera", state => forfeit(edit state, "failed", 300))
    == "every forfeited rupee goes toward a replacement's fee"
  expect broken_by("ravi", state => {
    forfeit(edit state, "failed", 300)
    state.repairs.put("approved", repair_for(ravis_quote, recovered: 300))
  }) == "only a replacement recovers money, and a forfeit is final"
}

test "a forfeit isn't moved to another repair" {
  expect broken_by("meera", state => {
    forfeit(edit state, "repaired", 10)
    state.repairs.put("salim's", salims_repair())
  }) == "only a replacement recovers money, and a forfeit is final"
}

test "a repair's return stays open until that job is finished" {
  expect broken_by("ravi", state => state.repairs.put("failed", repair_for(ravis_quote)))
    == "a repair's return stays open until that job is finished"
}

test "a job keeps its fault, its date and the repair that failed" {
  at_the_societys_cost = leak_job("stack", :open)
  expect broken_by("meera", state => state.jobs.put("replacement", at_the_societys_cost))
    == "a job keeps its fault, its date and the repair that failed"
}

test "a new repair has its agreed guarantee, and money held for it" {
  var repair = repair_for(ravis_quote)
  if each(true, false) { repair.payment.release() } else { repair.guarantee_ends -= 1h }
  expect broken_by("ravi", state => state.repairs.put("approved", repair))
    == "a new repair has its agreed guarantee, and money held for it"
}

test "a new repair holds the agreed share of its fee" {
  var quote = ravis_quote
  quote.terms.hold_percent = each(19, 21)
  expect broken_by("ravi", state => state.repairs.put("approved", repair_for(quote)))
    == "a new repair holds the agreed share of its fee"
}
