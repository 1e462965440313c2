fn broken_by_inheriting(before: State, job_id: Str, fixture: Text) -> Text? {
  job = before.jobs.get(job_id) else panic("no such job")
  quote = job.quote() else panic("the job has no quote")
  repair = Repair(quote, job.fault, job.fault.fixture, Moment.epoch(), shared_fixtures: [fixture])
  broken_from(before, quote.contractor, state => report_job(edit state, job_id, repair))
}

test "what's fixed on a return visit is under the failed repair's guarantee" {
  expect broken_by("tara", state => report_visit(edit state, "drain")) is none
  expect broken_by("tara", state => report_visit(edit state, "sink"))
    == "what's fixed on a return visit is under the failed repair's guarantee"
}

test "a guarantee takes over only fixtures of the repair that it replaces" {
  rule = "a guarantee takes over only fixtures of the repair that it replaces"
  var before = society()
  for id in ["failed", "repaired"] { forfeit(edit before, id, 1000) }
  expect before.repairs.update("failed", repair => repair.fixed_fixture = "sink")
  expect broken_by_inheriting(before, "replacement", "sink") is none
  expect broken_by_inheriting(before, "replacement", "roof") == rule
  expect broken_by_inheriting(before, "approved", "sink") == rule
}

test "a report names no other fixture that's guaranteed or has its own job" {
  rule = "a report names no other fixture that's guaranteed or has its own job"
  var before = society()
  expect broken_by_fixing(before, "approved", ravis_quote, "sink") is none
  expect broken_by_fixing(before, "approved", ravis_quote, "roof") == rule
  before.jobs.put("sink", leak_job("sink", :open))
  expect broken_by_fixing(before, "approved", ravis_quote, "sink") == rule
}

test "a replacement may name the failed repair's other fixture, unless they guaranteed it too" {
  var before = society()
  for id in ["failed", "repaired"] { forfeit(edit before, id, 1000) }
  expect before.repairs.update("failed", repair => repair.fixed_fixture = "sink")
  expect broken_by_fixing(before, "replacement", salims_quote, "sink") is none
  before.repairs.put("earlier", repair_for(salims_quote, fixture: "sink"))
  expect broken_by_fixing(before, "replacement", salims_quote, "sink")
    == "a report names no other fixture that's guaranteed or has its own job"
}

test "a return visit adds no fixture that's guaranteed or has its own job" {
  rule = "a return visit adds no fixture that's guaranteed or has its own job"
  for named in ["stack", "roof"] { expect broken_by_visit(society(), named, [named]) == rule }
}

test "a guarantee loses no fixture, and gains only the one in its own return visit's report" {
  rule = "a guarantee loses no fixture, and gains only the one in its own return visit's report"
  var before = society()
  set_added(edit before, "tara's", ["tank"])
  expect broken_by_visit(before, "sink", ["tank", "sink"]) is none
  expect broken_by_visit(before, "sink", ["sink"]) == rule
  expect broken_by_visit(before, "sink", ["sink", "tank"]) == rule
  expect broken_by_visit(before, "sink", ["tank", "sink", "roof"]) == rule
  expect broken_by_visit(before, "drain", ["tank", "drain"]) == rule
  expect broken_by_visit(before, "drain", ["drain"], "repaired") == rule

  // These come with no report of a visit.
  expect broken_from(before, "meera", state => set_added(edit state, "tara's", [])) == rule
  expect broken_from(before, "tara", state => set_added(edit state, "tara's", ["tank", "sink"]))
    == rule
  wider = Repair { ..repair_for(ravis_quote), added_fixtures: ["sink"] }
  expect broken_by("ravi", state => report_job(edit state, "approved", wider)) == rule
}
