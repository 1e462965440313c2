import ../job { Terms }

test "a guarantor whose claim an earlier release took still can't name their own pipe" {
  var state = board_with_30_days()
  _ = fix_leak(edit state, "stack", :ravi, 5000, on_day(0))
  refuse_leak(edit state, "stack", on_day(1))
  replacement = complain_of(edit state, :leak, "stack", on_day(1))
  expect try_paid_work(edit state, replacement, 3000, report_of("wall", on_day(1), :salim))
  id = complain_of(edit state, :leak, "wall", on_day(2))
  quote = Quote { contractor: "ravi", fee: 3000, terms: state.terms }
  edit_job(edit state, id, job => {
    job.refuse("salim", "No", on_day(2), failed_visits: 0)
    job.stage = :approved(quote)
  })

  expect finish(edit state, id, report_of("stack", on_day(1))) fails error.Error { status: 409, .. }
}

test "a replacement doesn't take over a fixture that has its own job" {
  var state = board_with_30_days()
  _ = repair_wall_and_stack(edit state)

  // Setting the clock back gives both jobs at once. So can a late correction or an earlier release.
  own_job = complain_of(edit state, :leak, "stack", on_day(30))
  refuse_leak(edit state, "wall", on_day(29))
  replacement = fix_leak(edit state, "wall", :salim, 3000, on_day(29))
  expect state.repair(replacement).fixtures() == ["wall"]
  expect complain_of(edit state, :leak, "stack", on_day(30)) == own_job
}

test "a fixture that a return visit added is covered until the very moment that the guarantee ends" {
  var state = board_with(Terms { hold_percent: 20, guarantee_days: 180 })
  repair = fix_leak(edit state, "wall", :ravi, 5000, on_day(0))
  visit = complain_of(edit state, :leak, "wall", on_day(10))
  finish(edit state, visit, report_of("stack", on_day(10)))
  fault = Fault { fixture: "stack", symptom: :leak }
  expect job_if_complained(state, fault, on_day(180) - 1ms).1.kind == :return_visit(repair)

  id = complain_of(edit state, :leak, "stack", on_day(180))
  expect state.jobs.get(id)?.kind is some(:paid)
  release_if_due(edit state, repair, on_day(180))
  expect fee_parts(state, repair) == (5000, 0, 0)
}

test "a return visit can't add a fixture whose guarantee ended after the visit opened" {
  (opened, refusal) = each<(Moment, Text?)>((on_day(30) - 1ms, "guaranteed"), (on_day(30), none))
  by = each(Contractor.ravi, Contractor.salim)
  var state = board_with_30_days()
  _ = fix_leak(edit state, "stack", by, 5000, on_day(0))
  _ = fix_leak(edit state, "wall", :ravi, 5000, on_day(20))
  visit = complain_of(edit state, :leak, "wall", opened)
  expect try_report(edit state, visit, report_of("stack", on_day(35))) == refusal
}

test "a return visit can't add a fixture of a repair that awaits a return past its guarantee" {
  var state = board_with_30_days()
  _ = fix_leak(edit state, "roof", :ravi, 5000, on_day(0))
  earlier = complain_of(edit state, :leak, "roof", on_day(1))
  finish(edit state, earlier, report_of("stack", on_day(1)))
  _ = fix_leak(edit state, "wall", :ravi, 5000, on_day(20))
  _ = complain_of(edit state, :leak, "roof", on_day(29))
  visit = complain_of(edit state, :leak, "wall", on_day(35))
  expect try_report(edit state, visit, report_of("stack", on_day(35))) == "guaranteed"
  expect try_report(edit state, visit, report_of("roof", on_day(35))) == "other_job"
}
