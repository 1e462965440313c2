// Examples that need exact moments, which a running server's clock doesn't give. Each of the
// board's parts has its own in board/, and uses the helpers here.
import ./job { Terms }

pub type Contractor = ravi | salim | tara

pub fn key(id: Int) -> Text { id.zero_pad(4) }

pub fn on_day(day: Int) -> Moment { Moment.epoch() + 24h * day }

pub fn board_with(terms: Terms) -> State {
  var state = State { terms }
  for contractor in Contractor.all { state.roles.put(contractor.name, :contractor) }
  state
}

pub fn report_of(fixture: Str, now: Moment, by: Contractor = :ravi) -> Report {
  Report { contractor: by.name, fixture, work: "Sealed", made_at: now }
}

pub fn error_code(step: fn() fails error.Error) -> Text? {
  step() catch e { return e.code }
  none
}

// Returns false if the board turns the contractor away.
pub fn try_paid_work(edit state: State, id: Str, fee: Int, report: Report) -> Bool {
  add_claim(edit state, id, report.contractor, fee) catch error.Error { status: 409, .. } {
    return false
  }

  approve(edit state, id, report.contractor, fee)
  finish(edit state, id, report) catch error.Error { status: 409, .. } {
    edit_job(edit state, id, job => job.drop_claim())
    return false
  }

  true
}

pub fn try_report(edit state: State, id: Str, report: Report) -> Text? {
  error_code(() => finish(edit state, id, report))
}

// Returns the id of the job that a complaint opens or joins.
pub fn complain_of(edit state: State, symptom: Symptom, fixture: Str, now: Moment) -> Text {
  job_for(edit state, Fault { fixture, symptom }, key(state.jobs.size()), now)
}

// Returns the code of any refusal.
pub fn try_correcting_to_leak(edit state: State, id: Str, now: Moment) -> Text? {
  error_code(() => correct(edit state, id, :leak, now))
}

// Where a complaint would go, if it were made now.
pub fn job_if_complained(state: State, fault: Fault, now: Moment) -> (Text, Job) {
  var scratch = copy state
  id = job_for(edit scratch, fault, "new", now)
  (id, scratch.jobs.get(id) else panic("a complaint has a job"))
}

fn board_with_30_days() -> State { board_with(Terms { hold_percent: 20, guarantee_days: 30 }) }

fn board_with_trials() -> State {
  board_with(Terms { hold_percent: 20, guarantee_days: 180, trial_days: 14 })
}

fn refuse_leak(edit state: State, pipe: Str, now: Moment) {
  id = complain_of(edit state, :leak, pipe, now)
  refuse(edit state, id, "ravi", "No", now)
}

fn fix_leak(edit state: State, pipe: Str, by: Contractor, fee: Int, now: Moment) -> Text {
  id = complain_of(edit state, :leak, pipe, now)
  expect try_paid_work(edit state, id, fee, report_of(pipe, now, by))
  id
}

// Ravi repairs the wall and the stack on day 0.
fn repair_wall_and_stack(edit state: State) -> Text {
  repair = complain_of(edit state, :leak, "wall", on_day(0))
  expect try_paid_work(edit state, repair, 5000, report_of("stack", on_day(0)))
  repair
}

// Stores a repair of a wall of the contractor's own and of the stack, and returns its id.
fn store_repair(edit state: State, by: Contractor, now: Moment) -> Text {
  id = fix_leak(edit state, "{by}-wall", by, 5000, now)
  expect state.repairs.update(id, repair => repair.fixed_fixture = "stack")
  id
}

fn fee_parts(state: State, id: Str) -> (Int, Int, Int) {
  payment = state.repair(id).payment
  (payment.released, payment.held, payment.forfeited)
}

test "a complaint that could join the returns of two repairs joins the later repair's" {
  (walls, day) = (each(["ravi-wall", "salim-wall"], ["salim-wall", "ravi-wall"]), each(3, 40))
  var state = board_with_30_days()
  ravis = store_repair(edit state, :ravi, on_day(0))
  salims = store_repair(edit state, :salim, on_day(1))
  for wall in walls { _ = complain_of(edit state, :leak, wall, on_day(2)) }
  expect state.repair(ravis).open_return is not none and state.jobs.size() == 4

  id = complain_of(edit state, :leak, "stack", on_day(day))
  expect id == state.repair(salims).open_return and state.jobs.size() == 4
}

test "a complaint at the very moment that a trial ends doesn't fail it" {
  (now, parts) = each((on_day(14) - 1ms, (0, 5000, 0)), (on_day(14), (4000, 1000, 0)))
  var state = board_with_trials()
  repair = fix_leak(edit state, "wall", :ravi, 5000, on_day(0))
  visit = complain_of(edit state, :leak, "wall", now)
  expect state.jobs.get(visit)?.kind == some(:return_visit(repair))
  release_if_due(edit state, repair, on_day(200))
  expect fee_parts(state, repair) == parts
}

test "a return visit that's reported as a trial ends begins another, within the same guarantee" {
  var state = board_with_trials()
  repair = fix_leak(edit state, "wall", :ravi, 5000, on_day(0))
  visit = complain_of(edit state, :leak, "wall", on_day(14))
  expect fee_parts(state, repair) == (4000, 1000, 0) and state.repair(repair).trial is none
  finish(edit state, visit, report_of("wall", on_day(14)))
  expect state.repair(repair).trial?.ends == on_day(28)
  release_if_due(edit state, repair, on_day(180) - 1ms)
  expect fee_parts(state, repair) == (4000, 1000, 0)
  release_if_due(edit state, repair, on_day(180))
  expect fee_parts(state, repair) == (5000, 0, 0)
}
