test "a repair's return stays open until that job is finished" {
  expect broken_by("ravi", state => set_open_return(edit state, "failed", none))
    == "a repair's return stays open until that job is finished"
}

test "a new return visit holds up its repair's money" {
  visit = return_visit("roof", "salim's", "salim")
  expect broken_by("asha", state => state.jobs.put("new", visit))
    == "a new return visit holds up its repair's money"
}

test "a correction's return visit holds up its repair's money, unless that was due for release" {
  (before, ended) = (society_with_quiet_pump(), 24h * 180)
  expect broken_from(before, "meera", state => {
    send_back(edit state, 0s)
    set_open_return(edit state, "noise", none)
  }) == "a new return visit holds up its repair's money"

  expect broken_from(before, "meera", ended, state => send_back(edit state, ended))
    == "a new return visit holds up no money that was due for release"
  expect broken_from(before, "meera", ended, state => {
    send_back(edit state, ended)
    expect state.repairs.update("noise", repair => repair.payment.release())
  }) is none
}

test "only its own unfinished return holds up a repair's money" {
  rule = "only its own unfinished return holds up a repair's money"
  expect broken_by("tara", state => {
    set_stage(edit state, "visit", fixed_by("tara", "drain"))
    set_open_return(edit state, "tara's", none)
  }) is none

  expect broken_by_step("tara", "visit", fixed_by("tara", "drain")) == rule
  for id in ["visit", "canceled", "no such job"] {
    expect broken_by("meera", state => set_open_return(edit state, "repaired", id)) == rule
  }
}
