// The stored data, and the rules that every change to it has to pass.
import json { Json }
import server/saved_state { Tx }
import server/store
import ./building { Apartment, Fault, Fixture }
import ./job { Complaint, Job, Terms }
import ./repair { Repair }

pub type Role = treasurer | contractor | resident(Home)
pub data Home { apartment: Apartment }
pub Home is Json
pub Role is Json { tag = :member("role") }

pub data JobIndexes { unfinished: store.Index<(Text, Text)> }

pub JobIndexes is store.Indexes<Text, Job> {
  fn add_keys(edit self, _id: Text, job: Job) {
    // The store refuses a second unfinished job for one fault.
    if not job.is_finished() { @unfinished.add_unique(job.fault.key()) }
  }
}

pub data RepairIndexes { fault: store.Index<(Text, Text)>, release: store.Due }

pub RepairIndexes is store.Indexes<Text, Repair> {
  fn add_keys(edit self, _id: Text, repair: Repair) {
    @fault.add(repair.fault.key())
    @release.add(repair.release_due())
  }
}

pub type State {
  pub terms: Terms = Terms { hold_percent: 20, guarantee_days: 180 },

  // By member id. Anyone can sign up, but only those who have a role are on the board.
  pub roles: store.Table<Text, Role> = store.Table(),
  pub fixtures: store.Table<Text, Fixture> = store.Table(),
  pub jobs: store.Table<Text, Job, store.InMemory, JobIndexes> = store.Table(),

  // By job and apartment.
  pub complaints: store.Table<(Text, Text), Complaint> = store.Table(),

  // By the id of the job that made the repair.
  pub repairs: store.Table<Text, Repair, store.InMemory, RepairIndexes> = store.Table(),
}

pub State is store.Tables

pub const database = saved_state.Database<State>.new()

// The repairs whose guarantees cover a fault, with their ids, from the oldest job to the newest.
pub fn State.guarantees(self, fault: Fault, at: Moment) -> List<(Text, Repair)> {
  claim every (id, repair) in result { @repairs.row(id) == repair and repair.covers(fault, at) }
  claim every id: Text {
    if @repairs.row(id) is some(repair) and repair.covers(fault, at) { result.has((id, repair)) }
  }

  @repairs
    .all_with_key(it => it.fault, fault.key())
    .to_list()
    .filter(((_, repair)) => repair.covers(fault, at))
}

// The account library's role for a treasurer who is named in the server's settings. It only lets
// her appoint herself as her account is made. From then on, `State.roles` decides.
pub const founder = 1

pub State is saved_state.Stored {
  keeps_members = true

  fn rules(before: State, after: State, edit tx: Tx) {
    State { terms, roles, fixtures, jobs, complaints: _, repairs } = after
    by_treasurer = before.roles.get(tx.user_id) is some(:treasurer)

    appointed = roles.all_changes(before.roles, (id, _, _) => {
      if id == tx.user_id { tx.role == founder and tx.caller_id == "" } else { by_treasurer }
    })

    tx.guard_rule("only a treasurer changes roles, and never her own", appointed)

    recorded = fixtures.all_changes(before.fixtures, (_, _, _) => by_treasurer)
    tx.guard_rule("only a treasurer records fixtures", recorded)

    final = jobs.all_old_rows(before.jobs, job => not job.is_finished())
    tx.guard_rule("a finished job never changes", final)

    tx.guard_rule("only a treasurer sets the terms", by_treasurer or terms == before.terms)

    approved = jobs.all_changes(
      before.jobs,
      (_, _, job) => by_treasurer or job?.stage is not some(:approved(_)),
    )
    tx.guard_rule("only a treasurer approves a fee", approved)

    sent_back = jobs.all_changes(before.jobs, (_, earlier, later) => {
      earlier is not none or (later is some(job) and before.honors_guarantees(job, tx.now))
    })

    kept_sent_back = tx.keeps_rule("a guaranteed fault goes first to its contractor", sent_back)
    proved require kept_sent_back

    unpaid = jobs.all_changes(before.jobs, (_, earlier, later) => {
      earlier?.stage is not some(:sent_back(_)) or (later is some(job) and job.quote() is none)
    })

    kept_unpaid = tx.keeps_rule("a return visit has no fee", unpaid)
    proved require kept_unpaid

    earned = repairs.all_changes(before.repairs, (id, earlier, later) => {
      earlier is not none or (later is some(repair) and before.has_approved(id, repair))
    })

    kept_earned = tx.keeps_rule("a fee is paid only as it was approved", earned)
    proved require kept_earned

    standing = all_edits(before, after, (earlier, later) => {
      later.contractor == earlier.contractor
        and later.guarantee_ends == earlier.guarantee_ends
        and later.payment.fee == earlier.payment.fee
        and later.payment.released >= earlier.payment.released
    })

    kept_standing =
      tx.keeps_rule("a fee and its guarantee stand, and released money isn't taken back", standing)
    proved require kept_standing

    in_time = all_edits(before, after, (earlier, later) => {
      later.payment.released == earlier.payment.released
        or (tx.now >= earlier.guarantee_ends and earlier.open_return is none)
    })

    kept_in_time = tx.keeps_rule("held money isn't released early", in_time)
    proved require kept_in_time
  }
}

fn State.honors_guarantees(self, new_job: Job, now: Moment) -> Bool {
  (_, repair) = @guarantees(new_job.fault, now).last() else return new_job.stage is :open
  new_job.stage == :sent_back(repair.contractor)
}

fn State.has_approved(self, job_id: Str, repair: Repair) -> Bool {
  @jobs.get(job_id)?.stage is some(:approved(quote))
    and quote.contractor == repair.contractor
    and quote.fee == repair.payment.fee
}

// Whether no repair was removed, and each one that was edited passes `rule`.
inline fn all_edits(before: State, after: State, rule: fn(Repair, Repair) -> Bool) -> Bool {
  after.repairs.all_changes(before.repairs, (_, old_row, new_row) => {
    earlier = old_row else return true
    new_row is some(later) and rule(earlier, later)
  })
}
