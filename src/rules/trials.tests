// Tara reports her return visit on day 179, and her repair's trial and guarantee then end so.
fn broken_by_late_visit(before: State, trial_day: Int?, guarantee_day: Int) -> Text? {
  broken_from(before, "tara", 24h * 179, state => {
    report_visit(edit state, "drain")
    expect state.repairs.update("tara's", repair => {
      repair.guarantee_ends = Moment.epoch() + 24h * guarantee_day
      repair.trial = trial_day.map(day => Trial {
        ends: Moment.epoch() + 24h * day,
        visit: "visit",
        follows_failure: true,
      })
    })
  })
}

fn set_failed_visits(edit state: State, count: Size) {
  expect state.repairs.update("tara's", repair => repair.earlier_failed_visits = count)
}

test "a new repair is on trial for the agreed days" {
  rule = "a new repair is on trial for the agreed days"
  repair = repair_for(trial_quote)
  expect broken_by_new_repair(repair) is none
  expect broken_by_new_repair(Repair { ..repair, trial: none }) == rule
  expect broken_by_new_repair(Repair { ..repair, trial: Trial { ends: Moment.epoch() } }) == rule
  expect broken_by_new_repair(Repair { ..repair, trial_days: 1 }) == rule
  expect broken_by_new_repair(Repair { ..repair, earlier_failed_visits: 1 }) == rule
}

test "a trial stands until it passes or its return is reported" {
  rule = "a trial stands until it passes or its return is reported"
  for trial in [none, some(Trial { ends: Moment.epoch() })] {
    expect broken_on_trial("", state => edit_repair(edit state, it => it.trial = trial)) == rule
  }

  expect broken_on_trial("", 24h * 14, state => pass(edit state, "repaired", 5000)) == rule
  expect broken_on_trial("tara", 24h, state => report_visit(edit state, "drain")) == rule
}

test "a return visit begins a trial of the repair's days, if it has any" {
  rule = "a trial stands until it passes or its return is reported"
  expect broken_by_late_visit(society_on_trial(), 193, 193) is none
  expect broken_by_late_visit(society_on_trial(), 180, 180) == rule
  expect broken_by_late_visit(society_on_trial(), none, 180) == rule
  expect broken_by_late_visit(society(), 179, 180) == rule
}

test "a visit's trial says whether it follows a failed one" {
  (has_failed, follows_failure) = (each(true, false), each(true, false))
  var before = society_on_trial()
  if not has_failed { pass(edit before, "tara's") }
  broken = broken_from(before, "tara", state => {
    report_visit(edit state, "drain")
    expect state.repairs.update(
      "tara's",
      it => it.record_visit("visit", Moment.epoch(), follows_failure),
    )
  })

  rule = "a trial stands until it passes or its return is reported"
  expect broken == if follows_failure == has_failed { none } else { some(rule) }
}

test "a guarantee runs for 14 days after its return visit's report" {
  expect broken_by_late_visit(society(), none, each(180, 192))
    == "a guarantee runs for 14 days after its return visit's report, or to that trial's end"
}

test "a guarantee is lengthened only for as long as its own return visit has to hold" {
  rule = "a guarantee is lengthened only for as long as its own return visit has to hold"
  expect broken_by_late_visit(society_on_trial(), 193, 194) == rule
  expect broken_by_late_visit(society(), none, 193) is none
  expect broken_by_late_visit(society(), none, 194) == rule
  expect broken_by("meera", state => edit_repair(edit state, it => it.guarantee_ends += 1h)) == rule
}

test "a trial whose time is up passes before anything else happens to its repair" {
  (later_by, broken) = each<(Duration, Text?)>(
    (24h * 14 - 1ms, none),
    (24h * 14, "a trial whose time is up passes before anything else happens to its repair"),
  )
  expect broken_on_trial("salim", later_by, state => {
    forfeit(edit state, "failed", 1000)
    forfeit(edit state, "repaired", 500)
    var replacement = repair_for(salims_quote, 1500, "wall")
    replacement.guarantee_ends += later_by
    report_job(edit state, "replacement", replacement)
  }) == broken
}

test "failed visits are counted until the repair passes a trial" {
  rule = "failed visits are counted until the repair passes a trial"
  before = society_after_visits(1)
  expect broken_from(before, "meera", state => set_failed_visits(edit state, each(0, 2))) == rule
  for count in 0..3 {
    broken = broken_from(before, "tara", state => {
      report_visit(edit state, "drain")
      expect state.repairs.update(
        "tara's",
        repair => repair.record_visit("visit", Moment.epoch(), true),
      )
      set_failed_visits(edit state, count)
    })

    expect broken == if count == 2 { none } else { some(rule) }
  }

  for (days, right_count) in [(13, 1), (14, 0)] {
    for count in 0..3 {
      broken = broken_from(before, "meera", 24h * days, state => {
        set_stage(edit state, "visit", :canceled("It's dry"))
        set_open_return(edit state, "tara's", none)
        if days == 14 { pass(edit state, "tara's") }
        set_failed_visits(edit state, count)
      })

      expect broken == if count == right_count { none } else { some(rule) }
    }
  }
}

test "a complaint is confirmed only during its job's trial" {
  (rule, fortnight) = ("a complaint is confirmed only during its job's trial", 24h * 14)
  expect broken_on_trial(
    "asha",
    fortnight - 1ms,
    state => confirm(edit state, "101", fortnight - 1ms),
  ) is none
  expect broken_on_trial("asha", fortnight, state => confirm(edit state, "101", fortnight)) == rule
  expect broken_on_trial("asha", 1h, state => confirm(edit state, "101")) == rule
  expect broken_on_trial("asha", state => confirm(edit state, "101", job_id: "open")) == rule

  var before = society_on_trial()
  edit_repair(edit before, repair => match each(0..3) {
    0 => repair.trial = none
    1 => repair.trial = Trial { ends: repair.guarantee_ends, visit: "later" }
    else => repair.open_return = "later"
  })

  expect broken_from(before, "asha", state => confirm(edit state, "101")) == rule
}
