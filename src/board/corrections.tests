import ../job { Kind }

test "a corrected job stays paid if the guarantee ended at the very moment that it opened" {
  (opened, is_covered) = each((on_day(180) - 1ms, true), (on_day(180), false))
  var state = board_with_trials()
  repair = repair_wall_and_stack(edit state)
  id = complain_of(edit state, :noise, each("wall", "stack"), opened)
  expect try_correcting_to_leak(edit state, id, on_day(181)) is none
  expect state.jobs.get(id)?.kind
    == some(if is_covered { Kind.return_visit(repair) } else { :paid })
}

test "a correction holds up no money from the very moment that it's due, though the timer is late" {
  (now, parts) = each(
    (on_day(14) - 1ms, (0, 5000, 0)),
    (on_day(14), (4000, 1000, 0)),
    (on_day(180) - 1ms, (4000, 1000, 0)),
    (on_day(180), (5000, 0, 0)),
  )
  var state = board_with_trials()
  repair = repair_wall_and_stack(edit state)
  id = complain_of(edit state, :noise, "stack", on_day(13))
  expect try_correcting_to_leak(edit state, id, now) is none
  expect fee_parts(state, repair) == parts
  release_if_due(edit state, repair, on_day(200))
  expect fee_parts(state, repair) == parts
}

test "of two guarantees, a correction sends back the later repair's contractor" {
  var state = board_with_30_days()
  _ = store_repair(edit state, :ravi, on_day(0))
  salims = store_repair(edit state, :salim, on_day(1))
  id = complain_of(edit state, :noise, "stack", on_day(2))
  expect try_correcting_to_leak(edit state, id, on_day(40)) is none
  expect state.jobs.get(id)?.failed_repair() == salims
}

test "a job isn't corrected to a symptom that was repaired after it opened" {
  var state = board_with_30_days()
  id = complain_of(edit state, :noise, "stack", on_day(5))

  // The clock may have moved on, stood still or been set back.
  _ = fix_leak(edit state, "stack", :ravi, 5000, on_day(each(6, 5, 4)))
  expect try_correcting_to_leak(edit state, id, on_day(6)) == "guaranteed"
}

test "a job isn't corrected to a symptom whose repair had a visit since, for any fixture" {
  (reported, code) = each<(Moment, Text?)>((on_day(10), none), (on_day(10) + 1ms, "guaranteed"))
  var state = board_with_30_days()
  _ = repair_wall_and_stack(edit state)
  visit = complain_of(edit state, :leak, "wall", on_day(9))
  id = complain_of(edit state, :noise, "stack", on_day(10))
  finish(edit state, visit, report_of("wall", reported))
  expect try_correcting_to_leak(edit state, id, on_day(11)) == code
}

test "a job isn't corrected to a symptom whose repair awaits a return past its guarantee" {
  var state = board_with_trials()
  _ = repair_wall_and_stack(edit state)
  visit = complain_of(edit state, :leak, "wall", on_day(179))
  (in_wall, in_stack) = (
    complain_of(edit state, :noise, "wall", on_day(185)),
    complain_of(edit state, :noise, "stack", on_day(185)),
  )
  expect try_correcting_to_leak(edit state, in_wall, on_day(185)) == "other_job"
  expect try_correcting_to_leak(edit state, in_stack, on_day(185)) == "guaranteed"
  cancel(edit state, visit, "It's dry", on_day(185))
  expect try_correcting_to_leak(edit state, in_stack, on_day(185)) is none
}

test "a paid job that a late correction leaves beside its visit buys a guarantee of its own" {
  var state = board_with_30_days()
  _ = repair_wall_and_stack(edit state)
  visit = complain_of(edit state, :noise, "stack", on_day(29))
  paid = complain_of(edit state, :leak, "wall", on_day(30))
  expect try_correcting_to_leak(edit state, visit, on_day(31)) is none
  expect fix_leak(edit state, "wall", :salim, 3000, on_day(31)) == paid

  // The wall's complaints join Ravi's visit until that's over.
  expect complain_of(edit state, :leak, "wall", on_day(32)) == visit
  finish(edit state, visit, report_of("stack", on_day(32)))
  wall = Fault { fixture: "wall", symptom: :leak }
  expect job_if_complained(state, wall, on_day(33)).1.stage == :sent_back("salim")
}
