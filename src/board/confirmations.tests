import ../job { Complaint, Terms }

test "a trial can't be confirmed from the very moment that its time is up" {
  (now, code) = each<(Moment, Text?)>((on_day(14) - 1ms, none), (on_day(14), "not_on_trial"))
  var state = board_with_trials()
  repair = fix_leak(edit state, "wall", :ravi, 5000, on_day(0))
  state.complaints.put((repair, "101"), Complaint { description: "Drips", made_at: on_day(0) })
  expect error_code(() => confirm(edit state, repair, "101", now)) == code
}

test "a visit's trial follows a failed one even if a replacement came between them" {
  (leaked, has_failed) = each((on_day(14) - 1ms, true), (on_day(14), false))
  var state = board_with_trials()
  repair = fix_leak(edit state, "wall", :ravi, 5000, on_day(0))
  drips = Complaint { description: "Drips", made_at: on_day(0) }
  state.complaints.put((repair, "101"), drips)
  refuse_leak(edit state, "wall", leaked)
  state.terms = Terms { hold_percent: 20, guarantee_days: 1 }
  _ = fix_leak(edit state, "wall", :salim, 500, on_day(15))
  visit = complain_of(edit state, :leak, "wall", on_day(20))
  state.complaints.put((visit, "201"), drips)
  finish(edit state, visit, report_of("wall", on_day(20)))
  confirm(edit state, visit, "201", on_day(20))
  expect fee_parts(state, repair) == if has_failed { (0, 4500, 500) } else { (4000, 500, 500) }
}
