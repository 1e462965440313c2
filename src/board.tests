// Compares the board with a slow model, which is written from SPEC.md and NOTES.md. The model has
// no indexes, and works out held money from a list of what was paid and forfeited.
import random
import ./access
import ./building { Fixture }
import ./job { Complaint, Kind, Terms }
import ./job_routes

type Place = stack | wall | roof
type Contractor = ravi | salim | tara
type Flat = upper | lower

// A job is known by its position in `Model.jobs`, and a repair by its job's.
data ModelJob {
  place: Place,
  symptom: Symptom,
  opened_with: Symptom,
  opened: Int,
  failed: Int?,
  sent_back: Int? = none,  // The day of the correction that made it a return visit.
  is_refused: Bool = false,
  is_over: Bool = false,
  is_canceled: Bool = false,
  complained: List<Flat> = [],
  confirmed: List<Flat> = [],
}

data ModelRepair {
  id: Int,
  by: Contractor,
  places: List<Place>,
  symptom: Symptom,
  ends: Int,
  last_report: Int,  // The day of its own, or of a return visit's.
  last_job: Int,     // The job of that report.
  fee: Int,
  usual_hold: Int,
  trial_days: Int,
  released: Int,  // Leaves out what `held` finds to be due.
}

// `job` is the one whose report began it, and `failed_by` lists the returns that opened meanwhile.
data ModelTrial {
  repair: Int,
  job: Int,
  ends: Int,
  failed_by: List<Int> = [],
  follows_failure: Bool,
  has_passed: Bool = false,
}

// One rupee, which went from one repair toward the fee of another.
data Forfeit { from: Int, to: Int }

data Model {
  today: Int = 0,
  jobs: List<ModelJob> = [],
  repairs: List<ModelRepair> = [],
  forfeits: List<Forfeit> = [],
  trials: List<ModelTrial> = [],
}

fn Model.repair(self, id: Int) -> ModelRepair {
  @repairs.first_where(repair => repair.id == id) else panic("no such repair")
}

fn Model.job_at(self, place: Place, symptom: Symptom) -> Int? {
  try @jobs.find_where(job => not job.is_over and job.place == place and job.symptom == symptom)
}

fn Model.return_for(self, id: Int) -> Int? {
  try @jobs.find_where(job => not job.is_over and job.failed == id)
}

// The later of two repairs is the one whose job opened later.
fn Model.repairs_at(self, place: Place, symptom: Symptom) -> List<ModelRepair> {
  @repairs.filter(it => it.places.has(place) and it.symptom == symptom).sorted_by(it => it.id)
}

fn Model.blame(self, place: Place, symptom: Symptom, day: Int) -> Int? {
  earlier = @repairs_at(place, symptom)
  earlier.last_where(repair => day < repair.ends)?.id
    else earlier.last_where(repair => @return_for(repair.id) is not none)?.id
}

fn Model.has_guaranteed(self, by: Contractor, place: Place, job: ModelJob) -> Bool {
  @repairs_at(place, job.symptom).any(repair => repair.by == by and job.opened < repair.ends)
}

fn Model.forfeited(self, id: Int) -> Int { @forfeits.count(it => it.from == id) }

fn Model.held(self, id: Int) -> Int {
  repair = @repair(id)
  if @today >= repair.ends and @return_for(id) is none { return 0 }
  repair.fee - repair.released - @forfeited(id)
}

fn Model.has_failed(self, trial: ModelTrial) -> Bool {
  trial.failed_by.any(job => not @jobs[job].is_canceled)
}

// The position of the repair's latest trial, unless that has passed or is over.
fn Model.trial_of(self, id: Int) -> Int? {
  at = try @trials.find_last_where(trial => trial.repair == id)
  is_over = @trials[at].failed_by.any(job => @jobs[job].is_over and not @jobs[job].is_canceled)
  if @trials[at].has_passed or is_over { none } else { at }
}

fn Model.failed_visits(self, id: Int) -> Int {
  var count = 0
  for trial in @trials.filter(it => it.repair == id) {
    if trial.has_passed { count = 0 }
    if trial.job != id and @has_failed(trial) { count += 1 }
  }

  count
}

fn Model.begin_trial(edit self, id: Int, job: Int) {
  days = @repair(id).trial_days
  if days > 0 {
    follows_failure = @trials.last_where(it => it.repair == id) is some(last) and @has_failed(last)
    @trials.push(ModelTrial { repair: id, job, ends: @today + days, follows_failure })
  }
}

fn Model.pass_trials(edit self) {
  for at in 0..@repairs.size {
    ModelRepair { id, fee, usual_hold, .. } = @repairs[at]
    trial_at = @trial_of(id) else continue
    trial = @trials[trial_at]
    ModelJob { complained, confirmed, .. } = @jobs[trial.job]
    is_confirmed = not trial.follows_failure and complained.all(flat => confirmed.has(flat))
    if @has_failed(trial) or (@today < trial.ends and not is_confirmed) { continue }
    @trials[trial_at].has_passed = true
    @repairs[at].released = max(@repairs[at].released, fee - @forfeited(id) - usual_hold)
  }
}

// Meets a replacement's fee a rupee at a time, each from the first in line that still has one.
fn Model.recover(edit self, failed: Int, to: Int, fee: Int) {
  for _ in 0..fee {
    sources = @repairs.filter(it => it.by == @repair(failed).by and @held(it.id) > 0)
    first = sources.min_by(it => (it.id != failed, it.ends, it.id)) else return
    @forfeits.push(Forfeit { from: first.id, to })
  }
}

fn key(id: Int) -> Text { id.zero_pad(4) }

fn complain(edit model: Model, edit state: State, place: Place, symptom: Symptom, flat: Flat) {
  failed = model.blame(place, symptom, model.today)
  var joined = model.job_at(place, symptom)
  for repair in reverse model.repairs_at(place, symptom) {
    joined = joined else model.return_for(repair.id)
  }

  fault = Fault { fixture: place.name, symptom }
  expect job_for(edit state, fault, key(model.jobs.size), on_day(model.today))
    == key(joined else model.jobs.size)
  if joined is none {
    if failed is some(id) and model.trial_of(id) is some(at) {
      model.trials[at].failed_by.push(model.jobs.size)
    }

    model.jobs.push(ModelJob { place, symptom, opened_with: symptom, opened: model.today, failed })
  }

  id = joined else model.jobs.size - 1
  model.jobs[id].complained.push_unique(flat)
  state.complaints.put((key(id), flat.name), Complaint {
    description: "Drips",
    made_at: on_day(model.today),
  })
}

fn error_code(step: fn() fails error.Error) -> Text? {
  step() catch e { return e.code }
  none
}

fn try_confirming(edit model: Model, edit state: State, id: Int, flat: Flat) {
  is_on_trial =
    model.trials.any(it => it.job == id and not it.has_passed and not model.has_failed(it))
  code = error_code(() => confirm(edit state, key(id), flat.name, on_day(model.today)))
  if not model.jobs[id].complained.has(flat) {
    expect code == "no_complaint"
  } else if not is_on_trial {
    expect code == "not_on_trial"
  } else {
    expect code is none
    model.jobs[id].confirmed.push_unique(flat)
  }
}

data Offer { by: Contractor, fee: Int, fixed: Place }

// Returns false if the board turns the contractor away.
fn try_paid_work(edit state: State, id: Str, fee: Int, report: Report) -> Bool {
  add_claim(edit state, id, report.contractor, fee) catch error.Error { status: 409, .. } {
    return false
  }

  approve(edit state, id, report.contractor, fee)
  finish(edit state, id, report) catch error.Error { status: 409, .. } {
    edit_job(edit state, id, job => job.drop_claim())
    return false
  }

  true
}

fn do_paid_work(edit model: Model, edit state: State, id: Int, offer: Offer) {
  Offer { by, fee, fixed } = offer
  job = model.jobs[id]
  blamed = model.blame(fixed, job.symptom, job.opened)
  is_second_fee = fixed != job.place
    and (model.job_at(fixed, job.symptom) is not none
      or (blamed is not none and blamed != job.failed))
  var leaking: List<Place> = [job.place, fixed]
  if job.failed is some(failed) { leaking += model.repair(failed).places }
  is_allowed = not is_second_fee and not leaking.any(place => model.has_guaranteed(by, place, job))
  expect try_paid_work(edit state, key(id), fee, report_of(fixed.name, on_day(model.today), by))
    == is_allowed
  if not is_allowed { return }

  var places: List<Place> = [job.place, fixed]
  if job.failed is some(failed) {
    model.recover(failed, id, fee)
    places += model.repair(failed).places.filter(place => model.job_at(place, job.symptom) is none)
  }

  model.jobs[id].is_over = true
  Terms { hold_percent, guarantee_days, trial_days } = state.terms
  usual_release = fee * (100 - hold_percent) / 100
  model.repairs.push(ModelRepair {
    id,
    by,
    places,
    symptom: job.symptom,
    ends: model.today + guarantee_days,
    last_report: model.today,
    last_job: id,
    fee,
    usual_hold: fee - usual_release,
    trial_days,
    released: if trial_days == 0 { usual_release } else { 0 },
  })

  model.begin_trial(id, id)
}

// The code that the board should refuse with, if a return visit's report names a new place.
fn Model.objection(self, job: ModelJob, place: Place) -> Text? {
  if @job_at(place, job.symptom) is not none { return "other_job" }
  is_guaranteed = @repairs_at(place, job.symptom)
    .any(other => @return_for(other.id) is not none or job.opened < other.ends)
  if is_guaranteed { "guaranteed" } else { none }
}

fn try_report(edit state: State, id: Str, report: Report) -> Text? {
  error_code(() => finish(edit state, id, report))
}

// Whether the guarantee would come to cover an unfinished paid job, if it ran until `ends`.
fn Model.has_paid_job_opened(self, repair: ModelRepair, ends: Int) -> Bool {
  @jobs.any(job => {
    not job.is_over
      and job.failed is none
      and job.symptom == repair.symptom
      and repair.places.has(job.place)
      and repair.ends <= job.opened < ends
  })
}

fn come_back(edit model: Model, edit state: State, id: Int, failed: Int, fixed: Place) {
  earlier = model.repair(failed)
  ModelRepair { by, places, trial_days, .. } = earlier
  ends = max(earlier.ends, model.today + if trial_days > 0 { trial_days } else { 14 })
  var objection = if places.has(fixed) { none } else { model.objection(model.jobs[id], fixed) }
  if model.has_paid_job_opened(earlier, ends) { objection = "other_job" }
  expect try_report(edit state, key(id), report_of(fixed.name, on_day(model.today), by))
    == objection
  if objection is not none { return }

  model.jobs[id].is_over = true
  for edit repair in model.repairs {
    if repair.id != failed { continue }
    repair.places.push_unique(fixed)
    repair.last_report = model.today
    repair.last_job = max(repair.last_job, id)
    repair.ends = ends
  }

  model.begin_trial(failed, id)
}

fn Model.objection_to_correcting(self, id: Int, job: ModelJob) -> Text? {
  objection = @objection(job, job.place)
  is_taken_up = @repairs_at(job.place, job.symptom)
    .any(it => @return_for(it.id) is not none or job.opened < it.last_report or id < it.last_job)
  if objection == "guaranteed" and not is_taken_up { none } else { objection }
}

fn Model.send_back(edit self, id: Int, failed: Int) {
  for at in 0..@repairs.size {
    if @repairs[at].id == failed and @today >= @repairs[at].ends {
      @repairs[at].released = @repairs[at].fee - @forfeited(failed)
    }
  }

  if @trial_of(failed) is some(at) { @trials[at].failed_by.push(id) }
  @jobs[id].failed = failed
  @jobs[id].sent_back = @today
}

fn try_correcting(edit model: Model, edit state: State, id: Int, symptom: Symptom) {
  job = model.jobs[id]
  code = error_code(() => correct(edit state, key(id), symptom, on_day(model.today)))
  if job.is_over or job.failed is not none {
    expect code == "not_correctable"
  } else if symptom == job.symptom {
    expect code is none
  } else {
    expect code == model.objection_to_correcting(id, ModelJob { ..job, symptom })
    if code is none and model.blame(job.place, symptom, job.opened) is some(failed) {
      model.send_back(id, failed)
    }
  }

  if code is none { model.jobs[id].symptom = symptom }
  current = model.jobs[id].symptom
  stored = state.jobs.get(key(id)) else panic("no such job")
  expect stored.fault.symptom == current
  expect stored.failed_repair() == model.jobs[id].failed.map(failed => key(failed))
  expect stored.first_symptom
    == if current == job.opened_with { none } else { some(job.opened_with) }
}

fn call_off(edit model: Model, edit state: State, id: Int) {
  cancel(edit state, key(id), "It's dry", on_day(model.today))
  model.jobs[id].is_over = true
  model.jobs[id].is_canceled = true
}

fn advance_job(edit model: Model, edit state: State, edit dice: random.Rng, id: Int) {
  job = model.jobs[id]
  if dice.below(8) == 0 {
    call_off(edit model, edit state, id)
  } else if job.failed is some(failed) and not job.is_refused {
    by = model.repair(failed).by
    expect state.jobs.get(key(id))?.stage == some(:sent_back(by.name))
    if dice.below(3) == 0 {
      come_back(edit model, edit state, id, failed, Place.all[dice.below(3)])
    } else {
      may_overrule =
        model.today >= (job.sent_back else job.opened) + 7 or model.failed_visits(failed) >= 2
      code = error_code(() => refuse(edit state, key(id), "meera", "No", on_day(model.today)))
      expect code == if may_overrule { none } else { some("too_soon") }
      if not may_overrule {
        refuse(edit state, key(id), by.name, "No", on_day(model.today))
      }

      model.jobs[id].is_refused = true
    }
  } else {
    (by, fixed) = (Contractor.all[dice.below(3)], Place.all[dice.below(3)])
    do_paid_work(edit model, edit state, id, Offer { by, fee: 1 + dice.below(50), fixed })
  }
}

fn take_step(edit model: Model, edit state: State, edit dice: random.Rng) {
  (place, symptom) = (Place.all[dice.below(3)], Symptom.all[dice.below(2)])
  match dice.below(12) {
    0 => {
      guarantee_days = 1 + dice.below(12)
      trial_days = if dice.below(3) == 0 { 0 } else { 1 + dice.below(min(guarantee_days, 4)) }
      state.terms = Terms { hold_percent: 1 + dice.below(100), guarantee_days, trial_days }
    }
    1 | 2 => model.today += 1
    3..=5 => complain(edit model, edit state, place, symptom, Flat.all[dice.below(2)])
    6 => if model.jobs.size > 0 {
      recent = model.jobs.size - 1 - dice.below(min(model.jobs.size, 4))
      try_confirming(edit model, edit state, recent, Flat.all[dice.below(2)])
    }
    7 => if model.jobs.size > 0 {
      id = model.job_at(place, symptom) else model.jobs.size - 1
      try_correcting(edit model, edit state, id, Symptom.all[dice.below(2)])
    }
    else => if model.job_at(place, symptom) is some(id) {
      advance_job(edit model, edit state, edit dice, id)
    }
  }

  model.pass_trials()
}

fn expect_same_money(model: Model, state: State) {
  expect state.repairs.size() == model.repairs.size
  for expected in model.repairs {
    Repair { contractor, payment, trial, guarantee_ends, .. } = state.repair(key(expected.id))
    expect guarantee_ends == on_day(expected.ends)
    expect state.repair(key(expected.id)).failed_visits() == model.failed_visits(expected.id)
    expect trial?.ends == model.trial_of(expected.id).map(at => on_day(model.trials[at].ends))
    expect contractor == expected.by.name and payment.fee == expected.fee
    expect payment.held == model.held(expected.id)
    expect payment.forfeited == model.forfeited(expected.id)
    expect payment.recovered == model.forfeits.count(it => it.to == expected.id)
  }
}

fn with_due_money_released(state: State, now: Moment) -> State {
  var settled = copy state
  for id in state.repairs.all().keys() { release_if_due(edit settled, id, now) }
  settled
}

test "the board agrees with a plain model" (seed: u64, releases_on_time: Bool) {
  var model = Model {}, dice = random.new(seed)
  var state = board_with(Terms { hold_percent: 20, guarantee_days: 5, trial_days: dice.below(3) })
  for _ in 0..120 {
    take_step(edit model, edit state, edit dice)
    settled = with_due_money_released(state, on_day(model.today))
    expect_same_money(model, settled)

    // The money comes out the same if the release is late, and steps find due money still held.
    if releases_on_time { state = settled }
  }
}

// `take_step` seldom has one repair come back many times.
test "a repair that keeps coming back agrees with the model" (seed: u64) {
  var model = Model {}, dice = random.new(seed)
  var state = board_with(Terms { hold_percent: 20, guarantee_days: 5, trial_days: 3 })
  for _ in 0..120 {
    waiting = model.jobs.find_where(job => not job.is_over)
    if dice.below(4) == 0 {
      model.today += 1
    } else if waiting is some(id)
        and model.jobs[id].failed is some(failed)
        and not model.jobs[id].is_refused
        and dice.below(3) > 0 {
      come_back(edit model, edit state, id, failed, :stack)
    } else if waiting is none and model.jobs.size > 0 and dice.below(4) == 0 {
      try_confirming(edit model, edit state, model.jobs.size - 1, :upper)
    } else {
      follow_one_leak(edit model, edit state, edit dice)
    }

    model.pass_trials()
    expect_same_money(model, with_due_money_released(state, on_day(model.today)))
  }
}

// What happens to a leak that has come back, and how many days later.
type Outcome = visited | replaced | canceled
type Gap = Int where 0 <= it <= 5

// A replacement's guarantee lasts a day, so the leak keeps going back to the first repair.
test "a trial passes early only if the one before it didn't fail" (
  history: List<(Gap, Outcome, Bool)>,
) {
  var model = Model {}
  var state = board_with(Terms { hold_percent: 20, guarantee_days: 36_500, trial_days: 4 })
  complain(edit model, edit state, :stack, :leak, :upper)
  do_paid_work(edit model, edit state, 0, Offer { by: :ravi, fee: 50, fixed: :stack })
  state.terms = Terms { hold_percent: 20, guarantee_days: 1 }
  for (gap, outcome, is_confirmed) in history.first_items(12) {
    if is_confirmed {
      try_confirming(edit model, edit state, model.jobs.size - 1, :upper)
    }

    model.today += gap
    model.pass_trials()
    expect_same_money(model, with_due_money_released(state, on_day(model.today)))

    id = model.jobs.size
    complain(edit model, edit state, :stack, :leak, :upper)
    match outcome {
      :visited => come_back(edit model, edit state, id, 0, :stack)
      :replaced => {
        refuse(edit state, key(id), "ravi", "No", on_day(model.today))
        do_paid_work(edit model, edit state, id, Offer { by: :salim, fee: 15, fixed: :stack })
        model.today += 1
      }
      :canceled => call_off(edit model, edit state, id)
    }

    model.pass_trials()
  }
}

// Where a complaint would go, if it were made now.
fn job_if_complained(state: State, fault: Fault, now: Moment) -> (Text, Job) {
  var scratch = copy state
  id = job_for(edit scratch, fault, "new", now)
  (id, scratch.jobs.get(id) else panic("a complaint has a job"))
}

// `take_step` seldom has one leak's replacement fail while its first repair is still guaranteed.
fn follow_one_leak(edit model: Model, edit state: State, edit dice: random.Rng) {
  if model.jobs.find_where(job => not job.is_over) is some(id) {
    return advance_job(edit model, edit state, edit dice, id)
  }

  places: List<Place> = model.repairs.last()?.places else [:stack]
  complain(edit model, edit state, places[dice.below(places.size)], :leak, :upper)
}

// Plays a random history. `check` gets the board before and after each step, and the time. The
// tests that use it ask the board itself, and not the model.
fn for_each_step(seed: u64, check: fn(State, State, Moment) fails error.Error) {
  var model = Model {}, dice = random.new(seed)
  var state = board_with(Terms { hold_percent: 20, guarantee_days: 5, trial_days: dice.below(3) })
  for step in 0..200 {
    before = copy state
    if step < 30 {
      follow_one_leak(edit model, edit state, edit dice)
    } else {
      take_step(edit model, edit state, edit dice)
    }

    check(before, state, on_day(model.today))
  }
}

test "a complaint that would join a job still would, until that's finished or corrected" (
  seed: u64,
) {
  for_each_step(seed, (before, after, now) => {
    for place in Place.all {
      fault = Fault { fixture: place.name, symptom: :leak }
      (id, joined) = job_if_complained(before, fault, now)
      if after.jobs.get(id) is some(job) and not job.is_finished() and job.fault == joined.fault {
        for days in [0, 1, 5, 20] {
          expect job_if_complained(after, fault, now + 24h * days).0 == id
        }
      }
    }
  })
}

test "a misnamed complaint that's corrected goes where the right name would have sent it" (
  seed: u64,
  days_later: u8,
) {
  for_each_step(seed, (_, state, now) => {
    for place in Place.all {
      (id, rightly_named) =
        job_if_complained(state, Fault { fixture: place.name, symptom: :leak }, now)
      if state.jobs.has(id) { continue }
      var board = copy state
      misnamed = complain_of(edit board, :noise, place.name, now)
      expect try_correcting_to_leak(edit board, misnamed, now + 24h * Int(days_later)) is none
      expect board.jobs.get(misnamed)?.kind == rightly_named.kind
      expect board.jobs.get(misnamed)?.stage == rightly_named.stage
    }
  })
}

// For each fee, `check` gets the board after it, the job's id, and each fault whose complaints that
// job was taking.
fn for_each_fault_paid_for(seed: u64, check: fn(State, Str, Fault) fails error.Error) {
  for_each_step(seed, (before, after, now) => {
    for (id, repair) in after.repairs.all().to_list() {
      if before.repairs.has(id) { continue }
      for place in Place.all {
        fault = Fault { ..repair.fault, fixture: place.name }
        if job_if_complained(before, fault, now).0 == id { check(after, id, fault) }
      }
    }
  })
}

test "a complaint that a paid job was taking goes back to whoever was paid" (seed: u64) {
  for_each_fault_paid_for(seed, (state, id, fault) => {
    repair = state.repair(id)
    (job_id, job) = job_if_complained(state, fault, repair.fixed_at)
    if job.stage == :sent_back(repair.contractor) { return }

    // Or else it's another repair's too, which awaits a return or is the later one.
    expect has_split_a_leak(state, fault.symptom) and repair.covers(fault, repair.fixed_at)
    expect job.failed_repair() is some(other_id) and (state.jobs.has(job_id) or other_id > id)
  })
}

// Whether a correction made a return visit after a younger job for that symptom had opened. Only
// then can a repair's fixtures have a return and a paid job at once.
fn has_split_a_leak(state: State, symptom: Symptom) -> Bool {
  jobs = state.jobs.all().to_list().filter(((_, job)) => job.fault.symptom == symptom)
  jobs.any(((_, visit)) => {
    visit.sent_back_at is some(sent)
      and jobs.any(((_, other)) => visit.opened_at < other.opened_at <= sent)
  })
}

test "nobody is paid for a job that was taking complaints under their own guarantee" (seed: u64) {
  for_each_fault_paid_for(seed, (state, id, fault) => {
    job = state.jobs.get(id) else panic("a repair has a job")
    for (earlier_id, earlier) in state.guarantees(fault, job.opened_at) {
      expect earlier_id == id or earlier.contractor != state.repair(id).contractor
    }
  })
}

// Who reported fixing which fault on a return visit, and when the failed repair's guarantee ends.
fn fixed_on_visits(state: State) -> List<(Text, Fault, Moment)> {
  state.jobs.all().to_list().filter_map(((_, job)) => {
    (:return_visit(failed_id), :fixed(report)) = (job.kind, job.stage) else return none
    fault = Fault { ..job.fault, fixture: report.fixture }
    (report.contractor, fault, state.repair(failed_id).guarantee_ends)
  })
}

test "what's fixed on a return visit is no paid job, and earns its fixer no fee" (seed: u64) {
  for_each_step(seed, (before, after, now) => {
    for (contractor, fault, ends) in fixed_on_visits(after) {
      if now >= ends { continue }
      expect job_if_complained(after, fault, now).1.kind is not :paid
      for (id, repair) in after.repairs.all().to_list() {
        expect before.repairs.has(id) or repair.contractor != contractor or not repair.is_for(fault)
      }
    }
  })
}

// The tests below need exact moments, which a running server's clock doesn't give.

fn on_day(day: Int) -> Moment { Moment.epoch() + 24h * day }

fn board_with(terms: Terms) -> State {
  var state = State { terms }
  for contractor in Contractor.all { state.roles.put(contractor.name, :contractor) }
  state
}

fn board_with_30_days() -> State { board_with(Terms { hold_percent: 20, guarantee_days: 30 }) }

// Returns the id of the job that a complaint opens or joins.
fn complain_of(edit state: State, symptom: Symptom, fixture: Str, now: Moment) -> Text {
  job_for(edit state, Fault { fixture, symptom }, key(state.jobs.size()), now)
}

fn refuse_leak(edit state: State, pipe: Str, now: Moment) {
  id = complain_of(edit state, :leak, pipe, now)
  refuse(edit state, id, "ravi", "No", now)
}

fn fix_leak(edit state: State, pipe: Str, by: Contractor, fee: Int, now: Moment) -> Text {
  id = complain_of(edit state, :leak, pipe, now)
  expect try_paid_work(edit state, id, fee, report_of(pipe, now, by))
  id
}

fn fee_parts(state: State, id: Str) -> (Int, Int, Int) {
  payment = state.repair(id).payment
  (payment.released, payment.held, payment.forfeited)
}

test "money isn't taken from the very moment that its guarantee ends" {
  (now, recovered, parts) =
    each((on_day(30) - 1ms, 6000, (45_000, 0, 5000)), (on_day(30), 1000, (50_000, 0, 0)))
  var state = board_with_30_days()
  b = fix_leak(edit state, "b", :ravi, 50_000, on_day(0))
  _ = fix_leak(edit state, "a", :ravi, 5000, on_day(20))
  refuse_leak(edit state, "a", on_day(25))
  replacement = fix_leak(edit state, "a", :salim, 6000, now)
  payment = state.repair(replacement).payment
  expect payment.recovered == recovered and payment.paid_by_society() == 6000 - recovered
  release_if_due(edit state, b, on_day(30))
  expect fee_parts(state, b) == parts
}

test "money that an unfinished return holds past its guarantee is taken" {
  var state = board_with_30_days()
  b = fix_leak(edit state, "b", :ravi, 50_000, on_day(0))
  _ = fix_leak(edit state, "a", :ravi, 5000, on_day(20))
  _ = complain_of(edit state, :leak, "b", on_day(29))
  refuse_leak(edit state, "a", on_day(35))
  _ = fix_leak(edit state, "a", :salim, 6000, on_day(35))
  expect fee_parts(state, b) == (40_000, 5000, 5000)
}

test "when guarantees end together, the older job's money goes first" {
  var state = board_with_30_days()
  older = complain_of(edit state, :leak, "c", on_day(0))
  newer = fix_leak(edit state, "b", :ravi, 5000, on_day(1))
  for pipe in ["c", "a"] { _ = fix_leak(edit state, pipe, :ravi, 5000, on_day(1)) }
  refuse_leak(edit state, "a", on_day(2))
  _ = fix_leak(edit state, "a", :salim, 2300, on_day(2))
  expect fee_parts(state, older) == (4000, 0, 1000)
  expect fee_parts(state, newer) == (4000, 700, 300)
}

test "a guarantor whose claim an earlier release took still can't name their own pipe" {
  var state = board_with_30_days()
  _ = fix_leak(edit state, "stack", :ravi, 5000, on_day(0))
  refuse_leak(edit state, "stack", on_day(1))
  replacement = complain_of(edit state, :leak, "stack", on_day(1))
  expect try_paid_work(edit state, replacement, 3000, report_of("wall", on_day(1), :salim))
  id = complain_of(edit state, :leak, "wall", on_day(2))
  quote = Quote { contractor: "ravi", fee: 3000, terms: state.terms }
  edit_job(edit state, id, job => {
    job.refuse("salim", "No", on_day(2), failed_visits: 0)
    job.stage = :approved(quote)
  })

  expect finish(edit state, id, report_of("stack", on_day(1))) fails error.Error { status: 409, .. }
}

test "a replacement doesn't take over a fixture that has its own job" {
  var state = board_with_30_days()
  _ = repair_wall_and_stack(edit state)

  // Setting the clock back gives both jobs at once. So can a late correction or an earlier release.
  own_job = complain_of(edit state, :leak, "stack", on_day(30))
  refuse_leak(edit state, "wall", on_day(29))
  replacement = fix_leak(edit state, "wall", :salim, 3000, on_day(29))
  expect state.repair(replacement).fixtures() == ["wall"]
  expect complain_of(edit state, :leak, "stack", on_day(30)) == own_job
}

fn report_of(fixture: Str, now: Moment, by: Contractor = :ravi) -> Report {
  Report { contractor: by.name, fixture, work: "Sealed", made_at: now }
}

test "a fixture that a return visit added is covered until the very moment that the guarantee ends" {
  var state = board_with(Terms { hold_percent: 20, guarantee_days: 180 })
  repair = fix_leak(edit state, "wall", :ravi, 5000, on_day(0))
  visit = complain_of(edit state, :leak, "wall", on_day(10))
  finish(edit state, visit, report_of("stack", on_day(10)))
  fault = Fault { fixture: "stack", symptom: :leak }
  expect job_if_complained(state, fault, on_day(180) - 1ms).1.kind == :return_visit(repair)

  id = complain_of(edit state, :leak, "stack", on_day(180))
  expect state.jobs.get(id)?.kind is some(:paid)
  release_if_due(edit state, repair, on_day(180))
  expect fee_parts(state, repair) == (5000, 0, 0)
}

test "a return visit can't add a fixture whose guarantee ended after the visit opened" {
  (opened, refusal) = each<(Moment, Text?)>((on_day(30) - 1ms, "guaranteed"), (on_day(30), none))
  by = each(Contractor.ravi, Contractor.salim)
  var state = board_with_30_days()
  _ = fix_leak(edit state, "stack", by, 5000, on_day(0))
  _ = fix_leak(edit state, "wall", :ravi, 5000, on_day(20))
  visit = complain_of(edit state, :leak, "wall", opened)
  expect try_report(edit state, visit, report_of("stack", on_day(35))) == refusal
}

test "a return visit can't add a fixture of a repair that awaits a return past its guarantee" {
  var state = board_with_30_days()
  _ = fix_leak(edit state, "roof", :ravi, 5000, on_day(0))
  earlier = complain_of(edit state, :leak, "roof", on_day(1))
  finish(edit state, earlier, report_of("stack", on_day(1)))
  _ = fix_leak(edit state, "wall", :ravi, 5000, on_day(20))
  _ = complain_of(edit state, :leak, "roof", on_day(29))
  visit = complain_of(edit state, :leak, "wall", on_day(35))
  expect try_report(edit state, visit, report_of("stack", on_day(35))) == "guaranteed"
  expect try_report(edit state, visit, report_of("roof", on_day(35))) == "other_job"
}

test "a late return visit is guaranteed for 14 days to the very moment, with the fixture it added" {
  var state = board_with_30_days()
  repair = fix_leak(edit state, "wall", :ravi, 5000, on_day(0))
  visit = complain_of(edit state, :leak, "wall", on_day(29))
  finish(edit state, visit, report_of("stack", on_day(35)))
  expect state.repair(repair).added_fixtures == ["stack"]
  fault = Fault { fixture: each("wall", "stack"), symptom: :leak }
  (now, kind, parts) = each(
    (on_day(49) - 1ms, Kind.return_visit(repair), (4000, 1000, 0)),
    (on_day(49), Kind.paid, (5000, 0, 0)),
  )
  expect job_if_complained(state, fault, now).1.kind == kind
  release_if_due(edit state, repair, now)
  expect fee_parts(state, repair) == parts
}

test "with trials, a late return visit is guaranteed only to its trial's end, however short" {
  var state = board_with_30_days()
  state.terms.trial_days = 3
  repair = fix_leak(edit state, "wall", :ravi, 5000, on_day(0))
  visit = complain_of(edit state, :leak, "wall", on_day(29))
  finish(edit state, visit, report_of("wall", on_day(35)))
  expect state.repair(repair).guarantee_ends == on_day(38)
}

// Stores a repair of a wall of the contractor's own and of the stack, and returns its id.
fn store_repair(edit state: State, by: Contractor, now: Moment) -> Text {
  id = fix_leak(edit state, "{by}-wall", by, 5000, now)
  expect state.repairs.update(id, repair => repair.fixed_fixture = "stack")
  id
}

test "a complaint that could join the returns of two repairs joins the later repair's" {
  (walls, day) = (each(["ravi-wall", "salim-wall"], ["salim-wall", "ravi-wall"]), each(3, 40))
  var state = board_with_30_days()
  ravis = store_repair(edit state, :ravi, on_day(0))
  salims = store_repair(edit state, :salim, on_day(1))
  for wall in walls { _ = complain_of(edit state, :leak, wall, on_day(2)) }
  expect state.repair(ravis).open_return is not none and state.jobs.size() == 4

  id = complain_of(edit state, :leak, "stack", on_day(day))
  expect id == state.repair(salims).open_return and state.jobs.size() == 4
}

fn board_with_trials() -> State {
  board_with(Terms { hold_percent: 20, guarantee_days: 180, trial_days: 14 })
}

test "a complaint at the very moment that a trial ends doesn't fail it" {
  (now, parts) = each((on_day(14) - 1ms, (0, 5000, 0)), (on_day(14), (4000, 1000, 0)))
  var state = board_with_trials()
  repair = fix_leak(edit state, "wall", :ravi, 5000, on_day(0))
  visit = complain_of(edit state, :leak, "wall", now)
  expect state.jobs.get(visit)?.kind == some(:return_visit(repair))
  release_if_due(edit state, repair, on_day(200))
  expect fee_parts(state, repair) == parts
}

test "a return visit that's reported as a trial ends begins another, within the same guarantee" {
  var state = board_with_trials()
  repair = fix_leak(edit state, "wall", :ravi, 5000, on_day(0))
  visit = complain_of(edit state, :leak, "wall", on_day(14))
  expect fee_parts(state, repair) == (4000, 1000, 0) and state.repair(repair).trial is none
  finish(edit state, visit, report_of("wall", on_day(14)))
  expect state.repair(repair).trial?.ends == on_day(28)
  release_if_due(edit state, repair, on_day(180) - 1ms)
  expect fee_parts(state, repair) == (4000, 1000, 0)
  release_if_due(edit state, repair, on_day(180))
  expect fee_parts(state, repair) == (5000, 0, 0)
}

test "a lengthened guarantee covers a fixture that its visit added, and bars its contractor's claim" {
  var state = board_with_trials()
  repair = fix_leak(edit state, "wall", :ravi, 5000, on_day(0))
  visit = complain_of(edit state, :leak, "wall", on_day(179))
  finish(edit state, visit, report_of("stack", on_day(185)))
  fault = Fault { fixture: "stack", symptom: :leak }
  expect job_if_complained(state, fault, on_day(199) - 1ms).1.kind == :return_visit(repair)
  expect job_if_complained(state, fault, on_day(199)).1.kind is :paid

  refuse_leak(edit state, "stack", on_day(190))
  replacement = complain_of(edit state, :leak, "stack", on_day(190))
  expect not try_paid_work(edit state, replacement, 3000, report_of("stack", on_day(190)))
}

test "what a passed trial releases isn't taken, from that very moment" {
  (now, parts) = each((on_day(14) - 1ms, (0, 4000, 6000)), (on_day(14), (8000, 0, 2000)))
  var state = board_with_trials()
  pipe = fix_leak(edit state, "pipe", :ravi, 10_000, on_day(0))
  _ = fix_leak(edit state, "wall", :ravi, 5000, on_day(1))
  refuse_leak(edit state, "wall", on_day(2))
  _ = fix_leak(edit state, "wall", :salim, 11_000, now)
  expect fee_parts(state, pipe) == parts
}

test "a visit's trial follows a failed one even if a replacement came between them" {
  (leaked, has_failed) = each((on_day(14) - 1ms, true), (on_day(14), false))
  var state = board_with_trials()
  repair = fix_leak(edit state, "wall", :ravi, 5000, on_day(0))
  drips = Complaint { description: "Drips", made_at: on_day(0) }
  state.complaints.put((repair, "101"), drips)
  refuse_leak(edit state, "wall", leaked)
  state.terms = Terms { hold_percent: 20, guarantee_days: 1 }
  _ = fix_leak(edit state, "wall", :salim, 500, on_day(15))
  visit = complain_of(edit state, :leak, "wall", on_day(20))
  state.complaints.put((visit, "201"), drips)
  finish(edit state, visit, report_of("wall", on_day(20)))
  confirm(edit state, visit, "201", on_day(20))
  expect fee_parts(state, repair) == if has_failed { (0, 4500, 500) } else { (4000, 500, 500) }
}

test "a trial can't be confirmed from the very moment that its time is up" {
  (now, code) = each<(Moment, Text?)>((on_day(14) - 1ms, none), (on_day(14), "not_on_trial"))
  var state = board_with_trials()
  repair = fix_leak(edit state, "wall", :ravi, 5000, on_day(0))
  state.complaints.put((repair, "101"), Complaint { description: "Drips", made_at: on_day(0) })
  expect error_code(() => confirm(edit state, repair, "101", now)) == code
}

// Ravi repairs the wall and the stack on day 0.
fn repair_wall_and_stack(edit state: State) -> Text {
  repair = complain_of(edit state, :leak, "wall", on_day(0))
  expect try_paid_work(edit state, repair, 5000, report_of("stack", on_day(0)))
  repair
}

test "a guarantee isn't lengthened over a paid job for one of its fixtures" {
  var state = board_with_trials()
  state.terms.trial_days = each(14, 0)
  repair = repair_wall_and_stack(edit state)

  // Setting the clock back gives both jobs at once. So can a late correction or an earlier release.
  paid = complain_of(edit state, :leak, "stack", on_day(180))
  visit = complain_of(edit state, :leak, "wall", on_day(179))
  _ = complain_of(edit state, :leak, "roof", on_day(180))
  expect try_report(edit state, visit, report_of("wall", on_day(181))) == "other_job"
  cancel(edit state, paid, "It's Ravi's to fix", on_day(181))
  expect try_report(edit state, visit, report_of("wall", on_day(181))) is none
  expect state.repair(repair).guarantee_ends == on_day(195)
}

test "a guarantee isn't lengthened over a job that its own contractor has claimed" {
  (claimant, code) = each<(Str, Text?)>(("ravi", "other_job"), ("tara", none))
  var state = board_with_trials()
  state.terms.trial_days = each(14, 0)
  _ = store_repair(edit state, :ravi, on_day(0))
  _ = store_repair(edit state, :salim, on_day(10))
  visit = complain_of(edit state, :leak, "ravi-wall", on_day(179))
  replacement = complain_of(edit state, :leak, "salim-wall", on_day(180))
  refuse(edit state, replacement, "salim", "No", on_day(180))
  add_claim(edit state, replacement, claimant, 3000)
  expect try_report(edit state, visit, report_of("ravi-wall", on_day(181))) == code
}

test "a lengthened guarantee's money is taken by its new end" {
  var state = board_with_trials()
  older = fix_leak(edit state, "a", :ravi, 5000, on_day(0))
  newer = fix_leak(edit state, "b", :ravi, 5000, on_day(1))
  _ = fix_leak(edit state, "c", :ravi, 5000, on_day(2))
  visit = complain_of(edit state, :leak, "a", on_day(167))
  finish(edit state, visit, report_of("a", on_day(167) + 1m))
  refuse_leak(edit state, "c", on_day(168))
  _ = fix_leak(edit state, "c", :salim, 2300, on_day(168))
  expect fee_parts(state, newer) == (4000, 0, 1000)
  expect fee_parts(state, older) == (4000, 700, 300)
}

// Returns the code of any refusal.
fn try_correcting_to_leak(edit state: State, id: Str, now: Moment) -> Text? {
  error_code(() => correct(edit state, id, :leak, now))
}

test "a corrected job stays paid if the guarantee ended at the very moment that it opened" {
  (opened, is_covered) = each((on_day(180) - 1ms, true), (on_day(180), false))
  var state = board_with_trials()
  repair = repair_wall_and_stack(edit state)
  id = complain_of(edit state, :noise, each("wall", "stack"), opened)
  expect try_correcting_to_leak(edit state, id, on_day(181)) is none
  expect state.jobs.get(id)?.kind
    == some(if is_covered { Kind.return_visit(repair) } else { :paid })
}

test "a correction holds up no money from the very moment that it's due, though the timer is late" {
  (now, parts) = each(
    (on_day(14) - 1ms, (0, 5000, 0)),
    (on_day(14), (4000, 1000, 0)),
    (on_day(180) - 1ms, (4000, 1000, 0)),
    (on_day(180), (5000, 0, 0)),
  )
  var state = board_with_trials()
  repair = repair_wall_and_stack(edit state)
  id = complain_of(edit state, :noise, "stack", on_day(13))
  expect try_correcting_to_leak(edit state, id, now) is none
  expect fee_parts(state, repair) == parts
  release_if_due(edit state, repair, on_day(200))
  expect fee_parts(state, repair) == parts
}

test "of two guarantees, a correction sends back the later repair's contractor" {
  var state = board_with_30_days()
  _ = store_repair(edit state, :ravi, on_day(0))
  salims = store_repair(edit state, :salim, on_day(1))
  id = complain_of(edit state, :noise, "stack", on_day(2))
  expect try_correcting_to_leak(edit state, id, on_day(40)) is none
  expect state.jobs.get(id)?.failed_repair() == salims
}

test "a job isn't corrected to a symptom that was repaired after it opened" {
  var state = board_with_30_days()
  id = complain_of(edit state, :noise, "stack", on_day(5))

  // The clock may have moved on, stood still or been set back.
  _ = fix_leak(edit state, "stack", :ravi, 5000, on_day(each(6, 5, 4)))
  expect try_correcting_to_leak(edit state, id, on_day(6)) == "guaranteed"
}

test "a job isn't corrected to a symptom whose repair had a visit since, for any fixture" {
  (reported, code) = each<(Moment, Text?)>((on_day(10), none), (on_day(10) + 1ms, "guaranteed"))
  var state = board_with_30_days()
  _ = repair_wall_and_stack(edit state)
  visit = complain_of(edit state, :leak, "wall", on_day(9))
  id = complain_of(edit state, :noise, "stack", on_day(10))
  finish(edit state, visit, report_of("wall", reported))
  expect try_correcting_to_leak(edit state, id, on_day(11)) == code
}

test "a job isn't corrected to a symptom whose repair awaits a return past its guarantee" {
  var state = board_with_trials()
  _ = repair_wall_and_stack(edit state)
  visit = complain_of(edit state, :leak, "wall", on_day(179))
  (in_wall, in_stack) = (
    complain_of(edit state, :noise, "wall", on_day(185)),
    complain_of(edit state, :noise, "stack", on_day(185)),
  )
  expect try_correcting_to_leak(edit state, in_wall, on_day(185)) == "other_job"
  expect try_correcting_to_leak(edit state, in_stack, on_day(185)) == "guaranteed"
  cancel(edit state, visit, "It's dry", on_day(185))
  expect try_correcting_to_leak(edit state, in_stack, on_day(185)) is none
}

test "a late correction's visit waits for a paid job in the repair's other fixture to be canceled" {
  var state = board_with_30_days()
  repair = repair_wall_and_stack(edit state)
  visit = complain_of(edit state, :noise, "stack", on_day(29))
  paid = complain_of(edit state, :leak, "wall", on_day(30))
  expect try_correcting_to_leak(edit state, visit, on_day(31)) is none
  expect try_report(edit state, visit, report_of("stack", on_day(32))) == "other_job"
  cancel(edit state, paid, "It's Ravi's to fix", on_day(32))
  expect complain_of(edit state, :leak, "wall", on_day(32)) == visit
  expect try_report(edit state, visit, report_of("stack", on_day(32))) is none
  expect state.repair(repair).guarantee_ends == on_day(46)
}

// An earlier release's rows are read with none of the fields that it didn't have.
test "an earlier release's return visit is listed by its fixture, and lengthens the guarantee" {
  var state = board_with(Terms { hold_percent: 20, guarantee_days: 180 })
  state.roles.put("meera", :treasurer)
  state.fixtures.put("stack", Fixture { kind: :pipe, apartments: ["101"] })
  repair = fix_leak(edit state, "stack", :ravi, 5000, on_day(0))
  visit = complain_of(edit state, :leak, "stack", on_day(179))
  state.complaints.put((visit, "101"), Complaint { description: "Drips", made_at: on_day(179) })

  meera = access.viewer(state, "meera")
  for (fixture, count) in [("stack", 2), ("wall", 0)] {
    filter = job_routes.JobFilter { fixture, status: none, contractor: none }
    jobs = state.jobs.all().to_list()
    expect jobs.count(((id, job)) => job_routes.listed(state, meera, filter, id, job) is not none)
      == count
  }

  finish(edit state, visit, report_of("stack", on_day(181)))
  expect state.repair(repair).guarantee_ends == on_day(195)
}

test "a paid job that a late correction leaves beside its visit buys a guarantee of its own" {
  var state = board_with_30_days()
  _ = repair_wall_and_stack(edit state)
  visit = complain_of(edit state, :noise, "stack", on_day(29))
  paid = complain_of(edit state, :leak, "wall", on_day(30))
  expect try_correcting_to_leak(edit state, visit, on_day(31)) is none
  expect fix_leak(edit state, "wall", :salim, 3000, on_day(31)) == paid

  // The wall's complaints join Ravi's visit until that's over.
  expect complain_of(edit state, :leak, "wall", on_day(32)) == visit
  finish(edit state, visit, report_of("stack", on_day(32)))
  wall = Fault { fixture: "wall", symptom: :leak }
  expect job_if_complained(state, wall, on_day(33)).1.stage == :sent_back("salim")
}
