// Salim's fee is 1,500, and 1,000 of Ravi's is held on each of "failed" and "repaired".
fn broken_by_replacing(forfeits: [(Str, Int)], recovered: Int, later_by: Duration = 0s) -> Text? {
  broken_by("salim", later_by, state => {
    for (id, amount) in forfeits { forfeit(edit state, id, amount) }
    var replacement = repair_for(salims_quote, recovered, "wall")
    replacement.guarantee_ends += later_by
    report_job(edit state, "replacement", replacement)
  })
}

test "a replacement takes the right amount from the right repair" {
  expect broken_by_replacing([("failed", 1000), ("repaired", 500)], 1500) is none
  expect broken_by_replacing([("failed", 1000)], 1000)
    == "a replacement is paid from held money before the society's"
  expect broken_by_replacing([("failed", 1000), ("repaired", 499)], 1499)
    == "a replacement is paid from held money before the society's"
  expect broken_by_replacing([("failed", 999), ("repaired", 501)], 1500)
    == "the failed repair's money is taken first"
  expect broken_by_replacing([("failed", 1000), ("repaired", 501)], 1500)
    == "every forfeited rupee goes toward a replacement's fee"
}

test "only the refuser loses money, and none that's due for release" {
  rule = "only the refuser loses money, and none that's due for release"
  expect broken_by_replacing([("failed", 1000), ("repaired", 499), ("salim's", 1)], 1500) == rule
  expect broken_by_replacing([("failed", 1000), ("repaired", 500)], 1500, 24h * 180 - 1ms) is none
  expect broken_by_replacing([("failed", 1000), ("repaired", 500)], 1500, 24h * 180) == rule
}

test "other money is taken by the guarantee's end, and then the job's age" {
  // The ids sort as the jobs' ages do, and "repaired" has a guarantee of the usual length.
  (other, longer_by, first, second) = each(
    ("younger", -1ms, "younger", "repaired"),
    ("older", 1ms, "repaired", "older"),
    ("older", 0s, "older", "repaired"),
    ("younger", 0s, "repaired", "younger"),
  )
  var before = society(), repair = repair_for(ravis_quote, fixture: "roof")
  repair.guarantee_ends += longer_by
  before.repairs.put(other, repair)
  for from_second in [0, 1, 500] {
    broken = broken_from(before, "salim", state => {
      forfeit(edit state, "failed", 1000)
      if from_second < 500 { forfeit(edit state, first, 500 - from_second) }
      if from_second > 0 { forfeit(edit state, second, from_second) }
      report_job(edit state, "replacement", repair_for(salims_quote, 1500, "wall"))
    })

    if from_second == 0 {
      expect broken is none
    } else {
      expect broken == "other money is taken by the guarantee's end, and then the job's age"
    }
  }
}

test "no money is forfeited without a replacement" {
  expect broken_by("meera", state => forfeit(edit state, "failed", 300))
    == "every forfeited rupee goes toward a replacement's fee"
  expect broken_by("ravi", state => {
    forfeit(edit state, "failed", 300)
    report_job(edit state, "approved", repair_for(ravis_quote, recovered: 300))
  }) == "only a replacement recovers money, and a forfeit is final"
}

test "a forfeit isn't moved to another repair" {
  expect broken_by("meera", state => {
    forfeit(edit state, "repaired", 10)
    state.repairs.put("salim's", salims_repair())
  }) == "only a replacement recovers money, and a forfeit is final"
}
