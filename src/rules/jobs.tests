import ../building { Symptom }
import ../job { Kind, Quote }

const correction_rule =
  "a corrected job goes back to whoever guaranteed its fault, and shares that with no other"

fn broken_by_symptoms(before: State, symptom: Symptom, first: Symptom?) -> Text? {
  broken_from(before, "meera", state => {
    expect state.jobs.update("approved", job => {
      job.fault.symptom = symptom
      job.first_symptom = first
    })
  })
}

test "a finished job never changes" {
  expect broken_by("meera", state => state.jobs.put("canceled", leak_job("stack", :open)))
    == "a finished job never changes"
  expect broken_by("meera", state => correct_to_noise(edit state, "canceled"))
    == "a finished job never changes"
}

test "a new job has the date that it was opened" {
  expect broken_by("asha", 24h * 7, state => state.jobs.put("new", leak_job("sink", :open)))
    == "a new job has the date that it was opened"
  expect broken_by_opening("asha", Job { ..leak_job("sink", :open), sent_back_at: Moment.epoch() })
    == "a new job has the date that it was opened"
}

test "a guaranteed fault goes first to its contractor, up to the guarantee's last moment" {
  rule = "a guaranteed fault goes first to its contractor"
  expect broken_by_opening("asha", return_visit("roof", "salim's", "salim")) is none
  expect broken_by_opening("asha", return_visit("roof", "salim's", "ravi")) == rule
  expect broken_by_opening("asha", return_visit("roof", "repaired", "salim")) == rule
  expect broken_by_opening("asha", leak_job("roof", :open), 24h * 180 - 1ms) == rule
  expect broken_by_opening("asha", leak_job("roof", :open), 24h * 180) is none
}

test "no job starts out as a replacement" {
  kind = Kind.replacement("repaired", refusal_by("ravi", "ravi"))
  expect broken_by_opening("meera", Job { ..leak_job(each("roof", "sink"), :open), kind })
    == "a guaranteed fault goes first to its contractor"
}

test "a new complaint names a fixture that its apartment shares" {
  complaint = Complaint { ..drips, fixture: each<Text?>(none, "stack", "no such pipe") }
  expect broken_by("bina", state => state.complaints.put(("open", "201"), complaint))
    == "a new complaint names a fixture that its apartment shares"
}

test "only a new or corrected job is sent back" {
  expect broken_by_step("meera", each("open", "visit"), :sent_back("ravi"))
    == "only a new or corrected job is sent back"
}

test "a leak that has a job gets no second one" {
  rule = "a leak that has a job gets no second one"
  var before = society()
  before.jobs.put("sink", leak_job("sink", :open))
  expect broken_from(before, "asha", state => state.jobs.put("new", leak_job("sink", :open)))
    == rule

  // Tara's repair covered the sink too, and her return is open though the guarantee has ended.
  before.jobs.remove("sink")
  expect before.repairs.update("tara's", repair => repair.fixed_fixture = "sink")
  paid = Job { ..leak_job("sink", :open), opened_at: Moment.epoch() + 24h * 180 }
  expect broken_from(before, "asha", 24h * 180, state => state.jobs.put("new", paid)) == rule

  // That's so even if another guarantee still covers the sink.
  before.repairs.put("longer", Repair {
    ..repair_for(ravis_quote, fixture: "sink"),
    guarantee_ends: Moment.epoch() + 24h * 365,
  })

  visit = Job { ..return_visit("sink", "longer", "ravi"), opened_at: paid.opened_at }
  expect broken_from(before, "asha", 24h * 180, state => state.jobs.put("new", visit)) == rule
}

test "a return visit has no fee" {
  expect broken_by_step("meera", "visit", each(:approved(ravis_quote), :open))
    == "a return visit has no fee"
}

test "a job keeps its fixture, dates and failed repair, and its symptom unless it's paid" {
  rule = "a job keeps its fixture, dates and failed repair, and its symptom unless it's paid"
  expect broken_by("meera", state => state.jobs.put("open", leak_job("sink", :open))) == rule
  expect broken_by("meera", state => state.jobs.remove("open")) == rule
  expect broken_by("meera", state => { _ = state.jobs.update("open", it => it.opened_at -= 1h) })
    == rule
  expect broken_by("meera", state => {
    _ = state.jobs.update("open", it => it.sent_back_at = Moment.epoch())
  }) == rule

  expect broken_by_refusal("tara", refusal_by("tara", "tara"), failed_id: "repaired") == rule
  expect broken_by("meera", state => correct_to_noise(edit state, "replacement")) == rule
}

test "a correction changes no complaint, and no claim or repair unless it sends the job back" {
  complaint = Complaint { description: "Knocks", made_at: Moment.epoch(), fixture: "stack" }
  broken = broken_by("meera", 24h * 180, state => {
    correct_to_noise(edit state, "claimed")
    match each(0..4) {
      0 => set_stage(edit state, "claimed", :open)
      1 => set_stage(edit state, "claimed", :approved(salims_quote))
      2 => state.complaints.put(("claimed", "101"), complaint)
      else => release(edit state)
    }
  })

  expect broken
    == "a correction changes no complaint, and no claim or repair unless it sends the job back"
}

test "a job doesn't stay paid for a fault that's guaranteed or has its own job" {
  var before = society()
  fault = Fault { fixture: "pump", symptom: :noise }
  repair = Repair { ..repair_for(ravis_quote), fault }
  match each(0..3) {
    0 => before.jobs.put("noise", Job { ..leak_job("pump", :open), fault })
    1 => before.repairs.put("noise", repair)
    else => before.repairs.put("noise", Repair {
      ..repair,
      guarantee_ends: Moment.epoch(),
      open_return: "late",
    })
  }

  expect broken_from(before, "meera", 24h * 365, state => correct_to_noise(edit state, "open"))
    == correction_rule
}

test "a correction sends back the right contractor from now, unless the fault was mended since" {
  var before = society_with_quiet_pump()
  expect broken_from(before, "meera", 1h, state => send_back(edit state, 1h)) is none
  expect broken_from(before, "meera", 1h, state => send_back(edit state, 0s)) == correction_rule
  for (id, contractor) in [("noise", "salim"), ("repaired", "ravi")] {
    expect broken_from(before, "meera", state => send_back(edit state, 0s, id, contractor))
      == correction_rule
  }

  expect broken_by("meera", state => send_back(edit state, 0s, "repaired")) == correction_rule
  expect before.repairs.update("noise", repair => repair.fixed_at += 1ms)
  expect broken_from(before, "meera", 1h, state => send_back(edit state, 1h)) == correction_rule
}

test "a job has its first symptom while that differs from its symptom" {
  rule = "a job has its first symptom while that differs from its symptom"
  expect broken_by_opening("asha", Job { ..leak_job("sink", :open), first_symptom: :noise }) == rule

  var before = society()
  correct_to_noise(edit before, "approved")
  expect broken_by_symptoms(before, :smell, :leak) is none
  expect broken_by_symptoms(before, :leak, none) is none
  expect broken_by_symptoms(before, :smell, :noise) == rule
  expect broken_by_symptoms(before, :leak, :leak) == rule
  for symptom in [Symptom.smell, Symptom.noise] {
    expect broken_by_symptoms(before, symptom, none) == rule
  }
}

test "nobody claims a fee for a fault that they guaranteed" {
  expect broken_by_step("salim", "open", :claimed(salims_quote)) is none
  expect broken_by_step("ravi", "open", :claimed(ravis_quote))
    == "nobody claims a fee for a fault that they guaranteed"

  // The failed repair was for the drain too, which Tara has guaranteed.
  var before = society()
  set_stage(edit before, "replacement", :open)
  expect before.repairs.update("failed", repair => repair.fixed_fixture = "drain")
  taras_quote = Quote { ..salims_quote, contractor: "tara" }
  expect broken_from(
    before,
    "tara",
    state => set_stage(edit state, "replacement", :claimed(taras_quote)),
  ) == "nobody claims a fee for a fault that they guaranteed"
}
