test "money isn't taken from the very moment that its guarantee ends" {
  (now, recovered, parts) =
    each((on_day(30) - 1ms, 6000, (45_000, 0, 5000)), (on_day(30), 1000, (50_000, 0, 0)))
  var state = board_with_30_days()
  b = fix_leak(edit state, "b", :ravi, 50_000, on_day(0))
  _ = fix_leak(edit state, "a", :ravi, 5000, on_day(20))
  refuse_leak(edit state, "a", on_day(25))
  replacement = fix_leak(edit state, "a", :salim, 6000, now)
  payment = state.repair(replacement).payment
  expect payment.recovered == recovered and payment.paid_by_society() == 6000 - recovered
  release_if_due(edit state, b, on_day(30))
  expect fee_parts(state, b) == parts
}

test "money that an unfinished return holds past its guarantee is taken" {
  var state = board_with_30_days()
  b = fix_leak(edit state, "b", :ravi, 50_000, on_day(0))
  _ = fix_leak(edit state, "a", :ravi, 5000, on_day(20))
  _ = complain_of(edit state, :leak, "b", on_day(29))
  refuse_leak(edit state, "a", on_day(35))
  _ = fix_leak(edit state, "a", :salim, 6000, on_day(35))
  expect fee_parts(state, b) == (40_000, 5000, 5000)
}

test "when guarantees end together, the older job's money goes first" {
  var state = board_with_30_days()
  older = complain_of(edit state, :leak, "c", on_day(0))
  newer = fix_leak(edit state, "b", :ravi, 5000, on_day(1))
  for pipe in ["c", "a"] { _ = fix_leak(edit state, pipe, :ravi, 5000, on_day(1)) }
  refuse_leak(edit state, "a", on_day(2))
  _ = fix_leak(edit state, "a", :salim, 2300, on_day(2))
  expect fee_parts(state, older) == (4000, 0, 1000)
  expect fee_parts(state, newer) == (4000, 700, 300)
}

test "what a passed trial releases isn't taken, from that very moment" {
  (now, parts) = each((on_day(14) - 1ms, (0, 4000, 6000)), (on_day(14), (8000, 0, 2000)))
  var state = board_with_trials()
  pipe = fix_leak(edit state, "pipe", :ravi, 10_000, on_day(0))
  _ = fix_leak(edit state, "wall", :ravi, 5000, on_day(1))
  refuse_leak(edit state, "wall", on_day(2))
  _ = fix_leak(edit state, "wall", :salim, 11_000, now)
  expect fee_parts(state, pipe) == parts
}

test "a lengthened guarantee's money is taken by its new end" {
  var state = board_with_trials()
  older = fix_leak(edit state, "a", :ravi, 5000, on_day(0))
  newer = fix_leak(edit state, "b", :ravi, 5000, on_day(1))
  _ = fix_leak(edit state, "c", :ravi, 5000, on_day(2))
  visit = complain_of(edit state, :leak, "a", on_day(167))
  finish(edit state, visit, report_of("a", on_day(167) + 1m))
  refuse_leak(edit state, "c", on_day(168))
  _ = fix_leak(edit state, "c", :salim, 2300, on_day(168))
  expect fee_parts(state, newer) == (4000, 0, 1000)
  expect fee_parts(state, older) == (4000, 700, 300)
}
