import ../job { Quote }

fn on_other_terms(quote: Quote) -> Quote {
  Quote { ..quote, terms: Terms { ..quote.terms, hold_percent: 1 } }
}

fn confirm_and_pass(edit state: State) {
  confirm(edit state, "101")
  pass(edit state, "repaired")
}

test "a claim is for an open job, on the society's terms" {
  rule = "a claim is for an open job, on the society's terms"
  expect broken_by_step("salim", "open", :claimed(salims_quote)) is none
  expect broken_by_step("salim", "approved", :claimed(salims_quote)) == rule
  expect broken_by_step("salim", "open", :claimed(on_other_terms(salims_quote))) == rule
}

test "an approval is of the claim that was waiting" {
  (id, quote) = each(
    ("open", salims_quote),
    ("claimed", Quote { ..salims_quote, fee: 9000 }),
    ("claimed", on_other_terms(salims_quote)),
    ("approved", Quote { ..ravis_quote, fee: 9000 }),
  )
  expect broken_by_step("meera", id, :approved(quote))
    == "an approval is of the claim that was waiting"
}

test "a fee is paid only as it was approved" {
  expect broken_by("ravi", state => report_job(edit state, "approved", repair_for(ravis_quote)))
    is none
  (id, quote) = each(
    ("canceled", ravis_quote),
    ("approved", Quote { ..ravis_quote, fee: 5001 }),
    ("approved", Quote { ..ravis_quote, contractor: "salim" }),
  )
  expect broken_by("ravi", state => state.repairs.put(id, repair_for(quote)))
    == "a fee is paid only as it was approved"
}

test "a new repair has its agreed guarantee, and money held for it" {
  var repair = repair_for(ravis_quote)
  if each(true, false) { repair.payment.release() } else { repair.guarantee_ends -= 1h }
  expect broken_by("ravi", state => report_job(edit state, "approved", repair))
    == "a new repair has its agreed guarantee, and money held for it"
}

test "a new repair holds the agreed share of its fee" {
  var quote = ravis_quote
  quote.terms.hold_percent = each(19, 21)
  expect broken_by("ravi", state => report_job(edit state, "approved", repair_for(quote)))
    == "a new repair holds the agreed share of its fee"
}

test "a new repair that's on trial holds its whole fee, and keeps its usual share for later" {
  rule = "a new repair holds the agreed share of its fee"
  expect broken_by_new_repair(repair_for(ravis_quote)) == rule
  expect broken_by_new_repair(Repair { ..repair_for(trial_quote), held_after_trial: 999 }) == rule
}

test "an approved job's report and its repair come together" {
  rule = "an approved job's report and its repair come together"
  expect broken_by_step("ravi", "approved", fixed_by("ravi")) == rule
  expect broken_by("ravi", state => state.repairs.put("approved", repair_for(ravis_quote))) == rule
  expect broken_by("ravi", state => {
    state.repairs.put("approved", repair_for(ravis_quote))
    set_stage(edit state, "approved", fixed_by("ravi", "sink"))
  }) == rule
}

test "a fee and its guarantee stand" {
  rule = "a fee and its guarantee stand, and released money isn't taken back"
  expect broken_by("meera", state => state.repairs.remove("repaired")) == rule
  expect broken_by("meera", state => edit_repair(edit state, it => it.guarantee_ends -= 1h)) == rule
  expect broken_by("meera", state => edit_repair(edit state, it => it.inherited_fixtures = [
    "sink",
  ])) == rule
}

test "a repair keeps the terms of its trials" {
  rule = "a fee and its guarantee stand, and released money isn't taken back"
  expect broken_on_trial("", state => edit_repair(edit state, it => it.trial_days = 0)) == rule
  expect broken_on_trial("", state => edit_repair(edit state, it => it.held_after_trial = 1))
    == rule
}

test "held money isn't released early" {
  expect broken_by("", later_by: 24h * 180, release) is none
  expect broken_by("", later_by: 24h * 180 - 1ms, release) == "held money isn't released early"
}

test "held money isn't released while a return is open" {
  expect broken_by("", 24h * 365, state => {
    _ = state.repairs.update("failed", it => it.payment.release())
  }) == "held money isn't released early"
}

test "a trial releases money only once it passes, and only beyond the usual share" {
  (rule, fortnight) = ("held money isn't released early", 24h * 14)
  expect broken_on_trial("", fortnight, state => pass(edit state, "repaired")) is none
  expect broken_on_trial("", fortnight - 1ms, state => pass(edit state, "repaired")) == rule
  for kept in [999, 1001] {
    expect broken_on_trial("", fortnight, state => pass(edit state, "repaired", kept)) == rule
  }

  expect broken_on_trial("", fortnight, state => pass(edit state, "tara's")) == rule
  expect broken_on_trial("meera", fortnight, state => {
    set_stage(edit state, "visit", :canceled("It's dry"))
    set_open_return(edit state, "tara's", none)
    pass(edit state, "tara's")
  }) is none
}

test "a trial passes early only when every apartment has confirmed its job" {
  rule = "held money isn't released early"
  var before = society_on_trial()
  expect broken_from(before, "asha", confirm_and_pass) == rule
  confirm(edit before, "201")
  expect broken_from(before, "asha", confirm_and_pass) is none

  // These confirmations are of the first job, and the trial is a later visit's.
  confirm(edit before, "101")
  before.complaints.put(("later", "101"), drips)
  edit_repair(edit before, it => it.trial = Trial { ends: it.guarantee_ends, visit: "later" })
  expect broken_from(before, "asha", state => pass(edit state, "repaired")) == rule
}

test "a trial that follows a failed one passes only when its time is up" {
  var before = society_on_trial()
  confirm(edit before, "201")
  trial = Trial { ends: Moment.epoch() + 24h * 14, follows_failure: true }
  edit_repair(edit before, it => it.trial = trial)
  expect broken_from(before, "asha", confirm_and_pass) == "held money isn't released early"
  expect broken_from(before, "", 24h * 14, state => pass(edit state, "repaired")) is none
}
