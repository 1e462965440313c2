// Compares the board with a slow model, which is written from SPEC.md, README.md and NOTES.md. The
// model has no indexes, and works out held money from a list of what was paid and forfeited.
import error
import random
import ../board {
  Contractor, board_with, cancel, confirm, correct, error_code, job_for, key, on_day, refuse,
  release_if_due, report_of, try_paid_work, try_report,
}
import ../building { Fault, Symptom }
import ../job { Complaint, Terms }
import ../repair { Repair }
import ../state { State }

pub type Place = stack | wall | roof
type Flat = upper | lower

// A job is known by its position in `Model.jobs`, and a repair by its job's.
data ModelJob {
  place: Place,
  symptom: Symptom,
  opened_with: Symptom,
  opened: Int,
  failed: Int?,
  sent_back: Int? = none,  // The day of the correction that made it a return visit.
  is_refused: Bool = false,
  is_over: Bool = false,
  is_canceled: Bool = false,
  complained: List<Flat> = [],
  confirmed: List<Flat> = [],
}

data ModelRepair {
  id: Int,
  by: Contractor,
  places: List<Place>,
  symptom: Symptom,
  ends: Int,
  last_report: Int,  // The day of its own, or of a return visit's.
  last_job: Int,     // The job of that report.
  fee: Int,
  usual_hold: Int,
  trial_days: Int,
  released: Int,  // Leaves out what `held` finds to be due.
}

// `job` is the one whose report began it, and `failed_by` lists the returns that opened meanwhile.
data ModelTrial {
  repair: Int,
  job: Int,
  ends: Int,
  failed_by: List<Int> = [],
  follows_failure: Bool,
  has_passed: Bool = false,
}

// One rupee, which went from one repair toward the fee of another.
data Forfeit { from: Int, to: Int }

data Model {
  today: Int = 0,
  jobs: List<ModelJob> = [],
  repairs: List<ModelRepair> = [],
  forfeits: List<Forfeit> = [],
  trials: List<ModelTrial> = [],
}

fn Model.repair(self, id: Int) -> ModelRepair {
  @repairs.first_where(repair => repair.id == id) else panic("no such repair")
}

fn Model.job_at(self, place: Place, symptom: Symptom) -> Int? {
  try @jobs.find_where(job => not job.is_over and job.place == place and job.symptom == symptom)
}

fn Model.return_for(self, id: Int) -> Int? {
  try @jobs.find_where(job => not job.is_over and job.failed == id)
}

// The later of two repairs is the one whose job opened later.
fn Model.repairs_at(self, place: Place, symptom: Symptom) -> List<ModelRepair> {
  @repairs.filter(it => it.places.has(place) and it.symptom == symptom).sorted_by(it => it.id)
}

fn Model.blame(self, place: Place, symptom: Symptom, day: Int) -> Int? {
  earlier = @repairs_at(place, symptom)
  earlier.last_where(repair => day < repair.ends)?.id
    else earlier.last_where(repair => @return_for(repair.id) is not none)?.id
}

fn Model.has_guaranteed(self, by: Contractor, place: Place, job: ModelJob) -> Bool {
  @repairs_at(place, job.symptom).any(repair => repair.by == by and job.opened < repair.ends)
}

fn Model.forfeited(self, id: Int) -> Int { @forfeits.count(it => it.from == id) }

fn Model.held(self, id: Int) -> Int {
  repair = @repair(id)
  if @today >= repair.ends and @return_for(id) is none { return 0 }
  repair.fee - repair.released - @forfeited(id)
}

fn Model.has_failed(self, trial: ModelTrial) -> Bool {
  trial.failed_by.any(job => not @jobs[job].is_canceled)
}

// The position of the repair's latest trial, unless that has passed or is over.
fn Model.trial_of(self, id: Int) -> Int? {
  at = try @trials.find_last_where(trial => trial.repair == id)
  is_over = @trials[at].failed_by.any(job => @jobs[job].is_over and not @jobs[job].is_canceled)
  if @trials[at].has_passed or is_over { none } else { at }
}

fn Model.failed_visits(self, id: Int) -> Int {
  var count = 0
  for trial in @trials.filter(it => it.repair == id) {
    if trial.has_passed { count = 0 }
    if trial.job != id and @has_failed(trial) { count += 1 }
  }

  count
}

fn Model.begin_trial(edit self, id: Int, job: Int) {
  days = @repair(id).trial_days
  if days > 0 {
    follows_failure = @trials.last_where(it => it.repair == id) is some(last) and @has_failed(last)
    @trials.push(ModelTrial { repair: id, job, ends: @today + days, follows_failure })
  }
}

fn Model.pass_trials(edit self) {
  for at in 0..@repairs.size {
    ModelRepair { id, fee, usual_hold, .. } = @repairs[at]
    trial_at = @trial_of(id) else continue
    trial = @trials[trial_at]
    ModelJob { complained, confirmed, .. } = @jobs[trial.job]
    is_confirmed = not trial.follows_failure and complained.all(flat => confirmed.has(flat))
    if @has_failed(trial) or (@today < trial.ends and not is_confirmed) { continue }
    @trials[trial_at].has_passed = true
    @repairs[at].released = max(@repairs[at].released, fee - @forfeited(id) - usual_hold)
  }
}

// Meets a replacement's fee a rupee at a time, each from the first in line that still has one.
fn Model.recover(edit self, failed: Int, to: Int, fee: Int) {
  for _ in 0..fee {
    sources = @repairs.filter(it => it.by == @repair(failed).by and @held(it.id) > 0)
    first = sources.min_by(it => (it.id != failed, it.ends, it.id)) else return
    @forfeits.push(Forfeit { from: first.id, to })
  }
}

fn complain(edit model: Model, edit state: State, place: Place, symptom: Symptom, flat: Flat) {
  failed = model.blame(place, symptom, model.today)
  var joined = model.job_at(place, symptom)
  for repair in reverse model.repairs_at(place, symptom) {
    joined = joined else model.return_for(repair.id)
  }

  fault = Fault { fixture: place.name, symptom }
  expect job_for(edit state, fault, key(model.jobs.size), on_day(model.today))
    == key(joined else model.jobs.size)
  if joined is none {
    if failed is some(id) and model.trial_of(id) is some(at) {
      model.trials[at].failed_by.push(model.jobs.size)
    }

    model.jobs.push(ModelJob { place, symptom, opened_with: symptom, opened: model.today, failed })
  }

  id = joined else model.jobs.size - 1
  model.jobs[id].complained.push_unique(flat)
  state.complaints.put((key(id), flat.name), Complaint {
    description: "Drips",
    made_at: on_day(model.today),
  })
}

fn try_confirming(edit model: Model, edit state: State, id: Int, flat: Flat) {
  is_on_trial =
    model.trials.any(it => it.job == id and not it.has_passed and not model.has_failed(it))
  code = error_code(() => confirm(edit state, key(id), flat.name, on_day(model.today)))
  if not model.jobs[id].complained.has(flat) {
    expect code == "no_complaint"
  } else if not is_on_trial {
    expect code == "not_on_trial"
  } else {
    expect code is none
    model.jobs[id].confirmed.push_unique(flat)
  }
}

data Offer { by: Contractor, fee: Int, fixed: Place }

fn do_paid_work(edit model: Model, edit state: State, id: Int, offer: Offer) {
  Offer { by, fee, fixed } = offer
  job = model.jobs[id]
  blamed = model.blame(fixed, job.symptom, job.opened)
  is_second_fee = fixed != job.place
    and (model.job_at(fixed, job.symptom) is not none
      or (blamed is not none and blamed != job.failed))
  var leaking: List<Place> = [job.place, fixed]
  if job.failed is some(failed) { leaking += model.repair(failed).places }
  is_allowed = not is_second_fee and not leaking.any(place => model.has_guaranteed(by, place, job))
  expect try_paid_work(edit state, key(id), fee, report_of(fixed.name, on_day(model.today), by))
    == is_allowed
  if not is_allowed { return }

  var places: List<Place> = [job.place, fixed]
  if job.failed is some(failed) {
    model.recover(failed, id, fee)
    places += model.repair(failed).places.filter(place => model.job_at(place, job.symptom) is none)
  }

  model.jobs[id].is_over = true
  Terms { hold_percent, guarantee_days, trial_days } = state.terms
  usual_release = fee * (100 - hold_percent) / 100
  model.repairs.push(ModelRepair {
    id,
    by,
    places,
    symptom: job.symptom,
    ends: model.today + guarantee_days,
    last_report: model.today,
    last_job: id,
    fee,
    usual_hold: fee - usual_release,
    trial_days,
    released: if trial_days == 0 { usual_release } else { 0 },
  })

  model.begin_trial(id, id)
}

// The code that the board should refuse with, if a return visit's report names a new place.
fn Model.objection(self, job: ModelJob, place: Place) -> Text? {
  if @job_at(place, job.symptom) is not none { return "other_job" }
  is_guaranteed = @repairs_at(place, job.symptom)
    .any(other => @return_for(other.id) is not none or job.opened < other.ends)
  if is_guaranteed { "guaranteed" } else { none }
}

// Whether the guarantee would come to cover an unfinished paid job, if it ran until `ends`.
fn Model.has_paid_job_opened(self, repair: ModelRepair, ends: Int) -> Bool {
  @jobs.any(job => {
    not job.is_over
      and job.failed is none
      and job.symptom == repair.symptom
      and repair.places.has(job.place)
      and repair.ends <= job.opened < ends
  })
}

fn come_back(edit model: Model, edit state: State, id: Int, failed: Int, fixed: Place) {
  earlier = model.repair(failed)
  ModelRepair { by, places, trial_days, .. } = earlier
  ends = max(earlier.ends, model.today + if trial_days > 0 { trial_days } else { 14 })
  var objection = if places.has(fixed) { none } else { model.objection(model.jobs[id], fixed) }
  if model.has_paid_job_opened(earlier, ends) { objection = "other_job" }
  expect try_report(edit state, key(id), report_of(fixed.name, on_day(model.today), by))
    == objection
  if objection is not none { return }

  model.jobs[id].is_over = true
  for edit repair in model.repairs {
    if repair.id != failed { continue }
    repair.places.push_unique(fixed)
    repair.last_report = model.today
    repair.last_job = max(repair.last_job, id)
    repair.ends = ends
  }

  model.begin_trial(failed, id)
}

fn Model.objection_to_correcting(self, id: Int, job: ModelJob) -> Text? {
  objection = @objection(job, job.place)
  is_taken_up = @repairs_at(job.place, job.symptom)
    .any(it => @return_for(it.id) is not none or job.opened < it.last_report or id < it.last_job)
  if objection == "guaranteed" and not is_taken_up { none } else { objection }
}

fn Model.send_back(edit self, id: Int, failed: Int) {
  for at in 0..@repairs.size {
    if @repairs[at].id == failed and @today >= @repairs[at].ends {
      @repairs[at].released = @repairs[at].fee - @forfeited(failed)
    }
  }

  if @trial_of(failed) is some(at) { @trials[at].failed_by.push(id) }
  @jobs[id].failed = failed
  @jobs[id].sent_back = @today
}

fn try_correcting(edit model: Model, edit state: State, id: Int, symptom: Symptom) {
  job = model.jobs[id]
  code = error_code(() => correct(edit state, key(id), symptom, on_day(model.today)))
  if job.is_over or job.failed is not none {
    expect code == "not_correctable"
  } else if symptom == job.symptom {
    expect code is none
  } else {
    expect code == model.objection_to_correcting(id, ModelJob { ..job, symptom })
    if code is none and model.blame(job.place, symptom, job.opened) is some(failed) {
      model.send_back(id, failed)
    }
  }

  if code is none { model.jobs[id].symptom = symptom }
  current = model.jobs[id].symptom
  stored = state.jobs.get(key(id)) else panic("no such job")
  expect stored.fault.symptom == current
  expect stored.failed_repair() == model.jobs[id].failed.map(failed => key(failed))
  expect stored.first_symptom
    == if current == job.opened_with { none } else { some(job.opened_with) }
}

fn call_off(edit model: Model, edit state: State, id: Int) {
  cancel(edit state, key(id), "It's dry", on_day(model.today))
  model.jobs[id].is_over = true
  model.jobs[id].is_canceled = true
}

fn advance_job(edit model: Model, edit state: State, edit dice: random.Rng, id: Int) {
  job = model.jobs[id]
  if dice.below(8) == 0 {
    call_off(edit model, edit state, id)
  } else if job.failed is some(failed) and not job.is_refused {
    by = model.repair(failed).by
    expect state.jobs.get(key(id))?.stage == some(:sent_back(by.name))
    if dice.below(3) == 0 {
      come_back(edit model, edit state, id, failed, Place.all[dice.below(3)])
    } else {
      may_overrule =
        model.today >= (job.sent_back else job.opened) + 7 or model.failed_visits(failed) >= 2
      code = error_code(() => refuse(edit state, key(id), "meera", "No", on_day(model.today)))
      expect code == if may_overrule { none } else { some("too_soon") }
      if not may_overrule {
        refuse(edit state, key(id), by.name, "No", on_day(model.today))
      }

      model.jobs[id].is_refused = true
    }
  } else {
    (by, fixed) = (Contractor.all[dice.below(3)], Place.all[dice.below(3)])
    do_paid_work(edit model, edit state, id, Offer { by, fee: 1 + dice.below(50), fixed })
  }
}

fn take_step(edit model: Model, edit state: State, edit dice: random.Rng) {
  (place, symptom) = (Place.all[dice.below(3)], Symptom.all[dice.below(2)])
  match dice.below(12) {
    0 => {
      guarantee_days = 1 + dice.below(12)
      trial_days = if dice.below(3) == 0 { 0 } else { 1 + dice.below(min(guarantee_days, 4)) }
      state.terms = Terms { hold_percent: 1 + dice.below(100), guarantee_days, trial_days }
    }
    1 | 2 => model.today += 1
    3..=5 => complain(edit model, edit state, place, symptom, Flat.all[dice.below(2)])
    6 => if model.jobs.size > 0 {
      recent = model.jobs.size - 1 - dice.below(min(model.jobs.size, 4))
      try_confirming(edit model, edit state, recent, Flat.all[dice.below(2)])
    }
    7 => if model.jobs.size > 0 {
      id = model.job_at(place, symptom) else model.jobs.size - 1
      try_correcting(edit model, edit state, id, Symptom.all[dice.below(2)])
    }
    else => if model.job_at(place, symptom) is some(id) {
      advance_job(edit model, edit state, edit dice, id)
    }
  }

  model.pass_trials()
}

// `take_step` seldom has one leak's replacement fail while its first repair is still guaranteed.
fn follow_one_leak(edit model: Model, edit state: State, edit dice: random.Rng) {
  if model.jobs.find_where(job => not job.is_over) is some(id) {
    return advance_job(edit model, edit state, edit dice, id)
  }

  places: List<Place> = model.repairs.last()?.places else [:stack]
  complain(edit model, edit state, places[dice.below(places.size)], :leak, :upper)
}

// Plays a random history. `check` gets the board before and after each step, and the time.
pub fn for_each_step(seed: u64, check: fn(State, State, Moment) fails error.Error) {
  var model = Model {}, dice = random.new(seed)
  var state = board_with(Terms { hold_percent: 20, guarantee_days: 5, trial_days: dice.below(3) })
  for step in 0..200 {
    before = copy state
    if step < 30 {
      follow_one_leak(edit model, edit state, edit dice)
    } else {
      take_step(edit model, edit state, edit dice)
    }

    check(before, state, on_day(model.today))
  }
}

fn expect_same_money(model: Model, state: State) {
  expect state.repairs.size() == model.repairs.size
  for expected in model.repairs {
    Repair { contractor, payment, trial, guarantee_ends, .. } = state.repair(key(expected.id))
    expect guarantee_ends == on_day(expected.ends)
    expect state.repair(key(expected.id)).failed_visits() == model.failed_visits(expected.id)
    expect trial?.ends == model.trial_of(expected.id).map(at => on_day(model.trials[at].ends))
    expect contractor == expected.by.name and payment.fee == expected.fee
    expect payment.held == model.held(expected.id)
    expect payment.forfeited == model.forfeited(expected.id)
    expect payment.recovered == model.forfeits.count(it => it.to == expected.id)
  }
}

fn with_due_money_released(state: State, now: Moment) -> State {
  var settled = copy state
  for id in state.repairs.all().keys() { release_if_due(edit settled, id, now) }
  settled
}

test "the board agrees with a plain model" (seed: u64, releases_on_time: Bool) {
  var model = Model {}, dice = random.new(seed)
  var state = board_with(Terms { hold_percent: 20, guarantee_days: 5, trial_days: dice.below(3) })
  for _ in 0..120 {
    take_step(edit model, edit state, edit dice)
    settled = with_due_money_released(state, on_day(model.today))
    expect_same_money(model, settled)

    // The money comes out the same if the release is late, and steps find due money still held.
    if releases_on_time { state = settled }
  }
}

// `take_step` seldom has one repair come back many times.
test "a repair that keeps coming back agrees with the model" (seed: u64) {
  var model = Model {}, dice = random.new(seed)
  var state = board_with(Terms { hold_percent: 20, guarantee_days: 5, trial_days: 3 })
  for _ in 0..120 {
    waiting = model.jobs.find_where(job => not job.is_over)
    if dice.below(4) == 0 {
      model.today += 1
    } else if waiting is some(id)
        and model.jobs[id].failed is some(failed)
        and not model.jobs[id].is_refused
        and dice.below(3) > 0 {
      come_back(edit model, edit state, id, failed, :stack)
    } else if waiting is none and model.jobs.size > 0 and dice.below(4) == 0 {
      try_confirming(edit model, edit state, model.jobs.size - 1, :upper)
    } else {
      follow_one_leak(edit model, edit state, edit dice)
    }

    model.pass_trials()
    expect_same_money(model, with_due_money_released(state, on_day(model.today)))
  }
}

// A replacement's guarantee lasts a day, so the leak keeps going back to the first repair.
test "a trial passes early only if the one before it didn't fail" (
  history: List<(Gap, Outcome, Bool)>,
) {
  var model = Model {}
  var state = board_with(Terms { hold_percent: 20, guarantee_days: 36_500, trial_days: 4 })
  complain(edit model, edit state, :stack, :leak, :upper)
  do_paid_work(edit model, edit state, 0, Offer { by: :ravi, fee: 50, fixed: :stack })
  state.terms = Terms { hold_percent: 20, guarantee_days: 1 }
  for (gap, outcome, is_confirmed) in history.first_items(12) {
    if is_confirmed {
      try_confirming(edit model, edit state, model.jobs.size - 1, :upper)
    }

    model.today += gap
    model.pass_trials()
    expect_same_money(model, with_due_money_released(state, on_day(model.today)))

    id = model.jobs.size
    complain(edit model, edit state, :stack, :leak, :upper)
    match outcome {
      :visited => come_back(edit model, edit state, id, 0, :stack)
      :replaced => {
        refuse(edit state, key(id), "ravi", "No", on_day(model.today))
        do_paid_work(edit model, edit state, id, Offer { by: :salim, fee: 15, fixed: :stack })
        model.today += 1
      }
      :canceled => call_off(edit model, edit state, id)
    }

    model.pass_trials()
  }
}

// What happens to a leak that has come back, and how many days later.
type Outcome = visited | replaced | canceled
type Gap = Int where 0 <= it <= 5
