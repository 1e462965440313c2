// These tests break each rule in `State.rules` on purpose. The routes never do, so nothing else
// would notice if a rule were weakened or removed.

import ./building { Fault }
import ./job { Quote, Stage }

const ravis_quote = Quote {
  contractor: "ravi",
  fee: 5000,
  terms: Terms { hold_percent: 20, guarantee_days: 180 },
}

fn leak_job(fixture: Str, stage: Stage) -> Job {
  Job { fault: Fault { fixture, symptom: :leak }, opened_at: Moment.epoch(), stage }
}

fn society() -> State {
  var state = State {}
  state.roles.put("meera", :treasurer)
  state.roles.put("ravi", :contractor)
  state.jobs.put("canceled", leak_job("stack", :canceled("A mistake")))
  state
}

// Returns the name of the rule that the edit breaks, or none if `user_id` may make it.
fn broken_by(user_id: Str, make_edit: fn(edit State)) -> Text? {
  before = society()
  var after = copy before, tx = saved_state.fake_tx(user_id, Moment.epoch())
  make_edit(edit after)
  saved_state.run_rules(before, after, edit tx)
  tx.broken_rule.map(rule => "{rule.text()}")
}

test "only a treasurer changes roles, and never her own" {
  rule = "only a treasurer changes roles, and never her own"
  expect broken_by("meera", state => state.roles.remove("ravi")) is none
  expect broken_by("meera", state => state.roles.remove("meera")) == rule
  expect broken_by("ravi", state => state.roles.remove("meera")) == rule
  expect broken_by("ravi", state => state.roles.put("ravi", :treasurer)) == rule
}

test "only a treasurer records fixtures" {
  wall = Fixture { kind: :wall, apartments: [] }
  expect broken_by("meera", state => state.fixtures.put("wall", wall)) is none
  expect broken_by("ravi", state => state.fixtures.put("wall", wall))
    == "only a treasurer records fixtures"
}

test "a finished job never changes" {
  expect broken_by("meera", state => state.jobs.put("canceled", leak_job("stack", :open)))
    == "a finished job never changes"
}

test "only a treasurer sets the terms" {
  expect broken_by("meera", state => state.terms.hold_percent = 1) is none
  expect broken_by("ravi", state => state.terms.hold_percent = 1)
    == "only a treasurer sets the terms"
}

test "only a treasurer approves a fee" {
  approved = leak_job("drain", :approved(ravis_quote))
  expect broken_by("meera", state => state.jobs.put("new", approved)) is none
  expect broken_by("ravi", state => state.jobs.put("new", approved))
    == "only a treasurer approves a fee"
}
