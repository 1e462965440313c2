import ../access
import ../building { Fixture }
import ../job { Complaint, Kind, Terms }
import ../job_routes

test "a late return visit is guaranteed for 14 days to the very moment, with the fixture it added" {
  var state = board_with_30_days()
  repair = fix_leak(edit state, "wall", :ravi, 5000, on_day(0))
  visit = complain_of(edit state, :leak, "wall", on_day(29))
  finish(edit state, visit, report_of("stack", on_day(35)))
  expect state.repair(repair).added_fixtures == ["stack"]
  fault = Fault { fixture: each("wall", "stack"), symptom: :leak }
  (now, kind, parts) = each(
    (on_day(49) - 1ms, Kind.return_visit(repair), (4000, 1000, 0)),
    (on_day(49), Kind.paid, (5000, 0, 0)),
  )
  expect job_if_complained(state, fault, now).1.kind == kind
  release_if_due(edit state, repair, now)
  expect fee_parts(state, repair) == parts
}

test "with trials, a late return visit is guaranteed only to its trial's end, however short" {
  var state = board_with_30_days()
  state.terms.trial_days = 3
  repair = fix_leak(edit state, "wall", :ravi, 5000, on_day(0))
  visit = complain_of(edit state, :leak, "wall", on_day(29))
  finish(edit state, visit, report_of("wall", on_day(35)))
  expect state.repair(repair).guarantee_ends == on_day(38)
}

test "a lengthened guarantee covers a fixture that its visit added, and bars its contractor's claim" {
  var state = board_with_trials()
  repair = fix_leak(edit state, "wall", :ravi, 5000, on_day(0))
  visit = complain_of(edit state, :leak, "wall", on_day(179))
  finish(edit state, visit, report_of("stack", on_day(185)))
  fault = Fault { fixture: "stack", symptom: :leak }
  expect job_if_complained(state, fault, on_day(199) - 1ms).1.kind == :return_visit(repair)
  expect job_if_complained(state, fault, on_day(199)).1.kind is :paid

  refuse_leak(edit state, "stack", on_day(190))
  replacement = complain_of(edit state, :leak, "stack", on_day(190))
  expect not try_paid_work(edit state, replacement, 3000, report_of("stack", on_day(190)))
}

test "a guarantee isn't lengthened over a paid job for one of its fixtures" {
  var state = board_with_trials()
  state.terms.trial_days = each(14, 0)
  repair = repair_wall_and_stack(edit state)

  // Setting the clock back gives both jobs at once. So can a late correction or an earlier release.
  paid = complain_of(edit state, :leak, "stack", on_day(180))
  visit = complain_of(edit state, :leak, "wall", on_day(179))
  _ = complain_of(edit state, :leak, "roof", on_day(180))
  expect try_report(edit state, visit, report_of("wall", on_day(181))) == "other_job"
  cancel(edit state, paid, "It's Ravi's to fix", on_day(181))
  expect try_report(edit state, visit, report_of("wall", on_day(181))) is none
  expect state.repair(repair).guarantee_ends == on_day(195)
}

test "a guarantee isn't lengthened over a job that its own contractor has claimed" {
  (claimant, code) = each<(Str, Text?)>(("ravi", "other_job"), ("tara", none))
  var state = board_with_trials()
  state.terms.trial_days = each(14, 0)
  _ = store_repair(edit state, :ravi, on_day(0))
  _ = store_repair(edit state, :salim, on_day(10))
  visit = complain_of(edit state, :leak, "ravi-wall", on_day(179))
  replacement = complain_of(edit state, :leak, "salim-wall", on_day(180))
  refuse(edit state, replacement, "salim", "No", on_day(180))
  add_claim(edit state, replacement, claimant, 3000)
  expect try_report(edit state, visit, report_of("ravi-wall", on_day(181))) == code
}

test "a late correction's visit waits for a paid job in the repair's other fixture to be canceled" {
  var state = board_with_30_days()
  repair = repair_wall_and_stack(edit state)
  visit = complain_of(edit state, :noise, "stack", on_day(29))
  paid = complain_of(edit state, :leak, "wall", on_day(30))
  expect try_correcting_to_leak(edit state, visit, on_day(31)) is none
  expect try_report(edit state, visit, report_of("stack", on_day(32))) == "other_job"
  cancel(edit state, paid, "It's Ravi's to fix", on_day(32))
  expect complain_of(edit state, :leak, "wall", on_day(32)) == visit
  expect try_report(edit state, visit, report_of("stack", on_day(32))) is none
  expect state.repair(repair).guarantee_ends == on_day(46)
}

// An earlier release's rows are read with none of the fields that it didn't have.
test "an earlier release's return visit is listed by its fixture, and lengthens the guarantee" {
  var state = board_with(Terms { hold_percent: 20, guarantee_days: 180 })
  state.roles.put("meera", :treasurer)
  state.fixtures.put("stack", Fixture { kind: :pipe, apartments: ["101"] })
  repair = fix_leak(edit state, "stack", :ravi, 5000, on_day(0))
  visit = complain_of(edit state, :leak, "stack", on_day(179))
  state.complaints.put((visit, "101"), Complaint { description: "Drips", made_at: on_day(179) })

  meera = access.viewer(state, "meera")
  for (fixture, count) in [("stack", 2), ("wall", 0)] {
    filter = job_routes.JobFilter { fixture, status: none, contractor: none }
    jobs = state.jobs.all().to_list()
    expect jobs.count(((id, job)) => job_routes.listed(state, meera, filter, id, job) is not none)
      == count
  }

  finish(edit state, visit, report_of("stack", on_day(181)))
  expect state.repair(repair).guarantee_ends == on_day(195)
}
