import ../job { Kind, Quote }

test "only a treasurer changes roles, and never her own" {
  (others, own) = ("only a treasurer changes someone else's role", "nobody changes their own role")
  expect broken_by("meera", state => state.roles.remove("ravi")) is none
  expect broken_by("meera", state => state.roles.remove("meera")) == own
  expect broken_by("ravi", state => state.roles.remove("meera")) == others
  expect broken_by("ravi", state => state.roles.put("ravi", :treasurer)) == own
}

test "only a treasurer records fixtures" {
  wall = Fixture { kind: :wall, apartments: [] }
  expect broken_by("meera", state => state.fixtures.put("wall", wall)) is none
  expect broken_by("ravi", state => state.fixtures.put("wall", wall))
    == "only a treasurer records fixtures"
}

test "only a treasurer sets the terms" {
  expect broken_by("meera", state => state.terms.hold_percent = 1) is none
  expect broken_by("ravi", state => state.terms.hold_percent = 1)
    == "only a treasurer sets the terms"
}

test "only a treasurer approves a fee" {
  expect broken_by_step("meera", "claimed", :approved(salims_quote)) is none
  expect broken_by_step("ravi", "claimed", :approved(salims_quote))
    == "only a treasurer approves a fee"
}

test "only a treasurer cancels a job" {
  expect broken_by_step("meera", "open", :canceled("It's dry")) is none
  expect broken_by_step(each("tara", "asha", ""), "visit", :canceled("It's dry"))
    == "only a treasurer cancels a job"
}

test "only a treasurer changes a job's symptom" {
  for id in ["open", "claimed", "approved"] {
    expect broken_by("meera", state => correct_to_noise(edit state, id)) is none
  }

  (other, job_id) = (each("salim", "asha", ""), each("open", "claimed"))
  expect broken_by(other, state => correct_to_noise(edit state, job_id))
    == "only a treasurer changes a job's symptom"
}

test "a claim is made by its contractor, and dropped by them or a treasurer" {
  rule = "a claim is made by its contractor, and dropped by them or a treasurer"
  for other in ["tara", "meera"] {
    expect broken_by_step(other, "open", :claimed(salims_quote)) == rule
  }

  expect broken_by_step("asha", "open", :claimed(Quote { ..salims_quote, contractor: "asha" }))
    == rule
  for party in ["salim", "meera"] { expect broken_by_step(party, "claimed", :open) is none }
  for id in ["claimed", "approved"] { expect broken_by_step("tara", id, :open) == rule }
}

test "only a job's contractor reports it" {
  (user_id, job_id, reporter) = each(
    ("salim", "approved", "salim"),
    ("salim", "visit", "salim"),
    ("salim", "claimed", "salim"),
    ("meera", "approved", "ravi"),
    ("ravi", "approved", "salim"),
  )
  expect broken_by_step(user_id, job_id, fixed_by(reporter)) == "only a job's contractor reports it"
}

test "a refusal is the contractor's own, or a treasurer's after 7 days or 2 failed visits" {
  rule = "a refusal is the contractor's own, or a treasurer's after 7 days or 2 failed visits"
  week = 24h * 7
  expect broken_by_refusal("tara", refusal_by("tara", "tara")) is none
  expect broken_by_refusal("meera", refusal_by("meera", "tara", week)) is none
  expect broken_by_refusal("meera", refusal_by("meera", "tara", week - 1ms)) == rule
  expect broken_by_refusal("meera", refusal_by("tara", "tara", week)) == rule
  expect broken_by_refusal("tara", refusal_by("tara", "ravi")) == rule
  for other in ["salim", "asha", ""] {
    expect broken_by_refusal(other, refusal_by(other, "tara", week)) == rule
  }

  at_the_societys_cost = leak_job("wall", :open)
  expect broken_by("meera", state => state.jobs.put("replacement", at_the_societys_cost)) == rule
}

test "a corrected job's 7 days for a refusal count from the correction" {
  (day, broken) = each<(Int, Text?)>(
    (7, "a refusal is the contractor's own, or a treasurer's after 7 days or 2 failed visits"),
    (8, none),
  )
  var before = society_with_quiet_pump()
  send_back(edit before, 24h)
  expect broken_from(before, "meera", 24h * day, state => {
    expect state.jobs.update("open", job => {
      job.kind = :replacement("noise", refusal_by("meera", "ravi", 24h * day))
      job.stage = :open
    })
  }) == broken
}

test "only a treasurer records a refusal early, and only after 2 failed visits" {
  rule = "a refusal is the contractor's own, or a treasurer's after 7 days or 2 failed visits"
  (user_id, earlier, broken) =
    each<(Str, Int, Text?)>(("meera", 1, none), ("meera", 0, rule), ("asha", 1, rule))
  kind = Kind.replacement("tara's", refusal_by(user_id, "tara"))
  expect broken_from(society_after_visits(earlier), user_id, state => {
    state.jobs.put("visit", Job { ..leak_job("drain", :open), kind })
  }) == broken
}

test "a job is opened by or for an apartment that shares its fixture" {
  job = leak_job("sink", :open)
  expect broken_by_opening(each("asha", "meera"), job) is none
  for other in ["bina", "salim", ""] {
    expect broken_by_opening(other, job)
      == "a job is opened by or for an apartment that shares its fixture"
  }
}

test "a complaint is its resident's or a treasurer's, and is only ever confirmed" {
  rule = "a complaint is its resident's or a treasurer's, and is only ever confirmed"
  complaint = Complaint { description: "Pours", made_at: Moment.epoch(), fixture: "pump" }
  for user_id in ["bina", "meera"] {
    expect broken_by(user_id, state => state.complaints.put(("open", "201"), complaint)) is none
  }

  expect broken_by("asha", state => state.complaints.put(("open", "201"), complaint)) == rule
  expect broken_by("asha", state => state.complaints.put(("open", "101"), complaint)) == rule
  expect broken_by("meera", state => state.complaints.remove(("open", "101"))) == rule
}

test "a confirmation is its resident's or a treasurer's, comes once, and changes nothing else" {
  rule = "a complaint is its resident's or a treasurer's, and is only ever confirmed"
  var before = society_on_trial()
  for user_id in ["asha", "meera"] {
    expect broken_from(before, user_id, state => confirm(edit state, "101")) is none
  }

  for user_id in ["bina", "salim", ""] {
    expect broken_from(before, user_id, state => confirm(edit state, "101")) == rule
  }

  expect broken_from(before, "meera", state => confirm(edit state, "301")) == rule
  reworded = Complaint { ..drips, description: "Pours", confirmed_at: Moment.epoch() }
  expect broken_from(before, "asha", state => state.complaints.put(("repaired", "101"), reworded))
    == rule
  confirm(edit before, "101")
  expect broken_from(before, "asha", 1h, state => confirm(edit state, "101", 1h)) == rule
  expect broken_from(before, "asha", state => state.complaints.put(("repaired", "101"), drips))
    == rule
}

test "nobody confirms a job that they reported" {
  var before = society_on_trial()
  before.roles.put("ravi", each(Role.treasurer, Role.resident(Home { apartment: "101" })))
  expect broken_from(before, "ravi", state => confirm(edit state, "101"))
    == "nobody confirms a job that they reported"
}
