// Takes jobs through the real routes at random, and compares the replies and the money with plain
// books. The request search picks requests blindly, and so doesn't reach a replacement that's paid
// from several repairs. This picks the next step of a job, and now and then has others try it.
import json { Json }
import random
import server/scenarios { Reply, day, kill, move_clock, start, wait }
import ./scene { Person, approve, cancel, complain, confirm, log_in, quote, refuse, report }

const pipes: List<Text> = ["a", "b", "c", "d"]
const contractors: List<Text> = ["ravi", "salim", "tara"]

type Stage = open | claimed | approved | sent_back

// `failed` is a position in `Walk.entries`.
data Job { id: Text, opened: Int, failed: Int?, stage: Stage, by: Text = "", fee: Int = 0 }
data Money { released: Int, held: Int, forfeited: Int, recovered: Int }
data Trial { job: Text, ends: Int, may_pass_early: Bool }

// `usual_hold` is what a passed trial leaves held. Each step takes a few seconds, so of two
// guarantees that end on one day, the one whose end was set first ends first.
data Entry {
  id: Text,
  by: Text,
  pipe: Text,
  ends: Int,
  ends_set_in_step: Int,
  money: Money,
  usual_hold: Int,
  trial: Trial? = none,
  has_passed_last_trial: Bool = false,
}

data Listed is Json { id: Text, money: Money }

data Walk {
  dice: random.Rng,
  has_trials: Bool,
  people: Map<Text, Person> = Map(),
  today: Int = 0,
  steps: Int = 0,
  jobs: Map<Text, Job> = Map(),  // The unfinished ones, by pipe.
  entries: List<Entry> = [],
  has_taken_from_two: Bool = false,
}

fn Walk.person(self, name: Str) -> Person { @people.get(name) else panic("no such person") }

fn Walk.log_all_in(edit self) {
  for name in contractors + ["meera", "asha"] { @people[name] = log_in(name) }
}

// Sends a request as `name`. Sometimes everyone who has no part in it tries first.
fn Walk.send(edit self, name: Str, request: fn(Person) -> Reply) {
  if @dice.below(4) == 0 {
    for other in contractors + ["asha"] {
      if other != name { expect request(@person(other)).status() == 403 }
    }
  }

  expect request(@person(name)).status() == 200
}

fn Walk.open_job(edit self, pipe: Str) {
  filed = complain(@person("asha").client, pipe)
  failed = @entries.find_last_where(entry => entry.pipe == pipe and @today < entry.ends)
  var job = Job { id: filed.text_at("job.id"), opened: @today, failed, stage: :open }
  if failed is some(at) { job = Job { ..job, stage: :sent_back, by: @entries[at].by } }
  expect filed.text_at("job.status") == job.stage.name
  @jobs[pipe] = job
}

fn Walk.pay(edit self, pipe: Str, job: Job) {
  var recovered = 0
  if job.failed is some(failed) {
    refusers =
      List.filled_by(@entries.size, at => at).filter(at => @entries[at].by == @entries[failed].by)
    for at in refusers.sorted_by(
      at => (at != failed, @entries[at].ends, @entries[at].ends_set_in_step)
    ) {
      edit money = @entries[at].money
      amount = min(money.held, job.fee - recovered)
      if amount > 0 and recovered > 0 { @has_taken_from_two = true }
      money.held -= amount
      money.forfeited += amount
      recovered += amount
    }
  }

  usual_hold = job.fee - job.fee * 70 / 100
  released = if @has_trials { 0 } else { job.fee - usual_hold }
  money = Money { released, held: job.fee - released, forfeited: 0, recovered }
  @entries.push(Entry {
    id: job.id,
    by: job.by,
    pipe,
    ends: @today + 3,
    ends_set_in_step: @steps,
    money,
    usual_hold,
  })
}

// A job has been reported, and has made the last entry unless it's a return visit.
fn Walk.record_report(edit self, job: Job) {
  if not @has_trials and job.stage is not :sent_back { return }
  var at = @entries.size - 1
  if job.failed is some(failed) {
    @entries[failed].trial = none
    if job.stage is :sent_back { at = failed }
  }

  ends = @today + if @has_trials { 2 } else { 14 }
  may_pass_early = job.stage is :approved or @entries[at].has_passed_last_trial
  if @has_trials {
    @entries[at].trial = Trial { job: job.id, ends, may_pass_early }
  }

  @entries[at].has_passed_last_trial = false
  if ends >= @entries[at].ends {
    @entries[at].ends = ends
    @entries[at].ends_set_in_step = @steps
  }
}

fn Entry.pass_trial(edit self) {
  @trial = none
  @has_passed_last_trial = true
  freed = max(@money.held - @usual_hold, 0)
  @money.released += freed
  @money.held -= freed
}

// Asha is the only one who complains, so her word passes a trial that may pass early.
fn Walk.try_confirming(edit self, pipe: Str) {
  at = @entries.find_last_where(entry => entry.pipe == pipe) else return
  trial = @entries[at].trial else return
  has_failed = @jobs.any((_, job) => job.failed == at)
  expect confirm(@person("asha").client, trial.job).status() == if has_failed { 409 } else { 200 }
  if trial.may_pass_early and not has_failed { @entries[at].pass_trial() }
}

// Returns the job after its next step, or none if that finished it.
fn Walk.advance(edit self, pipe: Str, job: Job) -> Job? {
  if @dice.below(15) == 0 {
    @send("meera", it => cancel(it.client, job.id))
    return none
  }

  match job.stage {
    :open => {
      (by, fee) = (contractors[@dice.below(contractors.size)], 1 + @dice.below(100))
      is_barred = @entries.any(it => it.by == by and it.pipe == pipe and job.opened < it.ends)
      expect quote(@person(by), job.id, fee).status() == if is_barred { 409 } else { 200 }
      if is_barred { job } else { Job { ..job, stage: :claimed, by, fee } }
    }
    :claimed => {
      claimant = @person(job.by)
      @send("meera", it => approve(it.client, job.id, claimant, job.fee))
      Job { ..job, stage: :approved }
    }
    :sent_back if @dice.below(4) > 0 => {
      @send(job.by, it => refuse(it.client, job.id))
      Job { ..job, stage: :open }
    }
    :sent_back | :approved => {
      @send(job.by, it => report(it, job.id))
      if job.stage is :approved { @pay(pipe, job) }
      @record_report(job)
      none
    }
  }
}

fn Walk.take_step(edit self) {
  @steps += 1
  if @dice.below(25) == 0 {
    is_down = @dice.below(2) == 0
    if is_down { kill() }
    move_clock(day)
    if is_down { start([]) }
    @today += 1
    return @log_all_in()
  }

  pipe = pipes[@dice.below(pipes.size)]
  if @has_trials and @dice.below(6) == 0 { return @try_confirming(pipe) }
  job = @jobs.get(pipe) else return @open_job(pipe)
  if @advance(pipe, job) is some(next) { @jobs[pipe] = next } else { _ = @jobs.swap_remove(pipe) }
}

fn Walk.release_what_is_due(edit self) {
  for at in 0..@entries.size {
    if @jobs.any((_, job) => job.failed == at) { continue }
    if @entries[at].trial is some(trial) and @today >= trial.ends { @entries[at].pass_trial() }
    if @today < @entries[at].ends { continue }
    edit money = @entries[at].money
    money.released += money.held
    money.held = 0
  }
}

fn Walk.expect_same_books(self) {
  reply = @person("meera").client.get("/repairs?limit=200")
  listed = json.decode<List<Listed>>(reply.json_at("items")) catch e {
    panic("the repairs can't be read: {e}")
  }

  expected = @entries.map(entry => Listed { id: entry.id, money: entry.money })
  expect listed.sorted_by(it => it.id[..]) == expected.sorted_by(it => it.id[..])
}

pub fn run(seed: u64, has_trials: Bool) {
  meera = log_in("meera").client
  terms = json.object().put("hold_percent", 30).put("guarantee_days", 3)
  _ = meera.put("/terms", terms.put("trial_days", if has_trials { 2 } else { 0 }).finish())
  _ = scene.admit(meera, "asha", `{"role":"resident","apartment":"101"}`)
  for name in contractors { _ = scene.admit(meera, name, `{"role":"contractor"}`) }
  for pipe in pipes {
    _ = meera.put("/fixtures/{pipe}", `{"kind":"pipe","apartments":["101"]}`)
  }

  var walk = Walk { dice: random.new(seed), has_trials }
  walk.log_all_in()
  while not walk.has_taken_from_two or walk.today < 5 {
    walk.take_step()
    wait(5s)
    walk.release_what_is_due()
    walk.expect_same_books()
  }
}
