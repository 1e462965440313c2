// The stored data, and the rules that every change to it has to pass.
import json { Json }
import server/saved_state { Tx }
import server/store
import ./building { Apartment, Fault, Fixture }
import ./job { Complaint, Job, Terms }
import ./repair { net_forfeit, Repair }

pub type Role = treasurer | contractor | resident(Home)
pub data Home { apartment: Apartment }
pub Home is Json
pub Role is Json { tag = :member("role") }

pub data JobIndexes { unfinished: store.Index<(Text, Text)> }

pub JobIndexes is store.Indexes<Text, Job> {
  fn add_keys(edit self, _id: Text, job: Job) {
    // The store refuses a second unfinished job for one fault.
    if not job.is_finished() { @unfinished.add_unique(job.fault.key()) }
  }
}

pub data RepairIndexes {
  fault: store.Index<(Text, Text)>,
  held_from: store.Index<Text>,
  release: store.Due,
}

pub RepairIndexes is store.Indexes<Text, Repair> {
  fn add_keys(edit self, _id: Text, repair: Repair) {
    @fault.add(repair.fault.key())
    if repair.fixed_fixture != repair.fault.fixture {
      @fault.add(Fault { ..repair.fault, fixture: repair.fixed_fixture }.key())
    }

    if repair.payment.held > 0 { @held_from.add(repair.contractor) }
    @release.add(repair.release_due())
  }
}

pub type State {
  pub terms: Terms = Terms { hold_percent: 20, guarantee_days: 180 },

  // By member id. Anyone can sign up, but only those who have a role are on the board.
  pub roles: store.Table<Text, Role> = store.Table(),
  pub fixtures: store.Table<Text, Fixture> = store.Table(),
  pub jobs: store.Table<Text, Job, store.InMemory, JobIndexes> = store.Table(),

  // By job and apartment.
  pub complaints: store.Table<(Text, Text), Complaint> = store.Table(),

  // By the id of the job that made the repair.
  pub repairs: store.Table<Text, Repair, store.InMemory, RepairIndexes> = store.Table(),
}

pub State is store.Tables

pub const database = saved_state.Database<State>.new()

pub fn State.repair(self, id: Str) -> Repair {
  @repairs.get(id) else panic("repairs are never removed")
}

// The repairs whose guarantees cover a fault, with their ids, from the oldest job to the newest.
pub fn State.guarantees(self, fault: Fault, at: Moment) -> List<(Text, Repair)> {
  claim every (id, repair) in result { @repairs.row(id) == repair and repair.covers(fault, at) }
  claim every id: Text {
    if @repairs.row(id) is some(repair) and repair.covers(fault, at) { result.has((id, repair)) }
  }

  @repairs
    .all_with_key(it => it.fault, fault.key())
    .to_list()
    .filter(((_, repair)) => repair.covers(fault, at))
}

// The repair that a fault counts as a failure of. That's the latest one under guarantee, or else
// one that failed in time and hasn't been put right yet.
pub fn State.repair_to_blame(self, fault: Fault, at: Moment) -> (Text, Repair)? {
  if @guarantees(fault, at).last() is some(latest) { return latest }
  earlier = @repairs.all_with_key(it => it.fault, fault.key()).to_list()
  earlier.last_where(((_, repair)) => repair.open_return is not none)
}

// Whether the contractor's guarantee covered the job's fault when the complaint came in.
pub fn State.is_guarantor(self, contractor: Str, job: Job) -> Bool {
  @guarantees(job.fault, job.opened_at).any(((_, repair)) => repair.contractor == contractor)
}

// The contractor's repairs whose held money may go toward a replacement, with their ids.
pub fn State.forfeitable(self, contractor: Str, now: Moment) -> List<(Text, Repair)> {
  claim every (id, repair) in result {
    @repairs.row(id) == repair and repair.contractor == contractor and repair.is_forfeitable(now)
  }

  claim every id: Text {
    if @repairs.row(id) is some(repair)
        and repair.contractor == contractor
        and repair.is_forfeitable(now) {
      result.has((id, repair))
    }
  }

  @repairs
    .all_with_key(it => it.held_from, contractor)
    .to_list()
    .filter(((_, repair)) => repair.is_forfeitable(now))
}

// The account library's role for a treasurer who is named in the server's settings. It only lets
// her appoint herself as her account is made. From then on, `State.roles` decides.
pub const founder = 1

pub State is saved_state.Stored {
  keeps_members = true

  fn rules(before: State, after: State, edit tx: Tx) {
    State { terms, roles, fixtures, jobs, complaints: _, repairs } = after
    by_treasurer = before.roles.get(tx.user_id) is some(:treasurer)

    // Who may change what.
    appointed = roles.all_changes(before.roles, (id, _, _) => {
      if id == tx.user_id { tx.role == founder and tx.caller_id == "" } else { by_treasurer }
    })

    tx.guard_rule("only a treasurer changes roles, and never her own", appointed)

    recorded = fixtures.all_changes(before.fixtures, (_, _, _) => by_treasurer)
    kept_recorded = tx.keeps_rule("only a treasurer records fixtures", recorded)
    proved require kept_recorded

    final = jobs.all_old_rows(before.jobs, job => not job.is_finished())
    kept_final = tx.keeps_rule("a finished job never changes", final)
    proved require kept_final

    terms_set = by_treasurer or terms == before.terms
    kept_terms_set = tx.keeps_rule("only a treasurer sets the terms", terms_set)
    proved require kept_terms_set

    approved = jobs.all_changes(
      before.jobs,
      (_, _, job) => by_treasurer or job?.stage is not some(:approved(_)),
    )
    kept_approved = tx.keeps_rule("only a treasurer approves a fee", approved)
    proved require kept_approved

    // Where a complaint goes.
    sent_back = jobs.all_changes(before.jobs, (_, earlier, later) => {
      earlier is not none or (later is some(job) and before.honors_guarantees(job, tx.now))
    })

    kept_sent_back = tx.keeps_rule("a guaranteed fault goes first to its contractor", sent_back)
    proved require kept_sent_back

    unpaid = jobs.all_changes(before.jobs, (_, earlier, later) => {
      if earlier?.stage is not some(:sent_back(_)) or later == earlier { return true }
      later is some(job)
        and (job.is_finished() or (job.stage is :open and job.kind is :replacement(_, _)))
    })

    kept_unpaid = tx.keeps_rule("a return visit has no fee", unpaid)
    proved require kept_unpaid

    same_case = jobs.all_changes(before.jobs, (_, old_row, new_row) => {
      earlier = old_row else return true
      new_row is some(later)
        and later.fault == earlier.fault
        and later.opened_at == earlier.opened_at
        and later.failed_repair() == earlier.failed_repair()
    })

    kept_same_case =
      tx.keeps_rule("a job keeps its fault, its date and the repair that failed", same_case)
    proved require kept_same_case

    by_another = jobs.all_changes(before.jobs, (_, _, later) => {
      job = later else return true
      not (job.stage is :claimed(quote) and before.is_guarantor(quote.contractor, job))
    })

    kept_by_another =
      tx.keeps_rule("nobody claims a fee for a fault that they guaranteed", by_another)
    proved require kept_by_another

    // How a fee is earned, held and released.
    earned = repairs.all_changes(before.repairs, (id, earlier, later) => {
      earlier is not none or (later is some(repair) and before.has_approved(id, repair))
    })

    kept_earned = tx.keeps_rule("a fee is paid only as it was approved", earned)
    proved require kept_earned

    guaranteed = repairs.all_changes(before.repairs, (id, earlier, later) => {
      earlier is not none or (later is some(repair) and before.starts_guarantee(id, repair, tx.now))
    })

    kept_guaranteed =
      tx.keeps_rule("a new repair has its agreed guarantee, and money held for it", guaranteed)
    proved require kept_guaranteed

    standing = all_edits(before, after, (earlier, later) => {
      later.contractor == earlier.contractor
        and later.fault == earlier.fault
        and later.fixed_fixture == earlier.fixed_fixture
        and later.guarantee_ends == earlier.guarantee_ends
        and later.payment.fee == earlier.payment.fee
        and later.payment.recovered == earlier.payment.recovered
        and later.payment.released >= earlier.payment.released
    })

    kept_standing =
      tx.keeps_rule("a fee and its guarantee stand, and released money isn't taken back", standing)
    proved require kept_standing

    in_time = all_edits(before, after, (earlier, later) => {
      later.payment.released == earlier.payment.released
        or (tx.now >= earlier.guarantee_ends and earlier.open_return is none)
    })

    kept_in_time = tx.keeps_rule("held money isn't released early", in_time)
    proved require kept_in_time

    seen_through = all_edits(before, after, (earlier, later) => {
      id = earlier.open_return else return true
      later.open_return == id or (jobs.get(id) is some(job) and job.is_finished())
    })

    kept_seen_through =
      tx.keeps_rule("a repair's return stays open until that job is finished", seen_through)
    proved require kept_seen_through

    // How held money is forfeited.
    held_first = all_replacements(before, after, (replacement, failed_id) => {
      replacement.payment.paid_by_society() == 0
        or before.forfeitable(before.repair(failed_id).contractor, tx.now)
          .all(((id, _)) => after.repair(id).payment.held == 0)
    })

    kept_held_first =
      tx.keeps_rule("a replacement is paid from held money before the society's", held_first)
    proved require kept_held_first

    failed_first = all_replacements(before, after, (replacement, failed_id) => {
      earlier = before.repair(failed_id).payment
      after.repair(failed_id).payment.forfeited
        == earlier.forfeited + min(replacement.payment.fee, earlier.held)
    })

    kept_failed_first = tx.keeps_rule("the failed repair's money is taken first", failed_first)
    proved require kept_failed_first

    from_refuser = all_replacements(before, after, (_, failed_id) => {
      refuser = before.repair(failed_id).contractor
      all_edits(before, after, (earlier, later) => {
        later.payment.forfeited == earlier.payment.forfeited
          or (earlier.contractor == refuser and earlier.is_forfeitable(tx.now))
      })
    })

    kept_from_refuser =
      tx.keeps_rule("only the refuser loses money, and none that's due for release", from_refuser)
    proved require kept_from_refuser

    // With the next rule, this leaves no way to forfeit money without a replacement.
    refused = repairs.all_changes(before.repairs, (id, old_row, new_row) => {
      later = new_row else return false
      if old_row is some(earlier) { return later.payment.forfeited >= earlier.payment.forfeited }
      later.payment.recovered == 0 or before.jobs.get(id)?.kind is some(:replacement(_, _))
    })

    kept_refused =
      tx.keeps_rule("only a replacement recovers money, and a forfeit is final", refused)
    proved require kept_refused

    balanced = repairs.total_change(before.repairs, net_forfeit) == 0
    kept_balanced = tx.keeps_rule("every forfeited rupee goes toward a replacement's fee", balanced)
    proved require kept_balanced
  }
}

fn State.honors_guarantees(self, new_job: Job, now: Moment) -> Bool {
  (_, repair) = @guarantees(new_job.fault, now).last() else return new_job.stage is :open
  new_job.stage == :sent_back(repair.contractor)
}

fn State.has_approved(self, job_id: Str, repair: Repair) -> Bool {
  @jobs.get(job_id)?.stage is some(:approved(quote))
    and quote.contractor == repair.contractor
    and quote.fee == repair.payment.fee
}

fn State.starts_guarantee(self, job_id: Str, repair: Repair, now: Moment) -> Bool {
  @jobs.get(job_id) is some(job)
    and job.stage is :approved(quote)
    and repair.fault == job.fault
    and repair.guarantee_ends == now + 24h * quote.terms.guarantee_days
    and repair.payment.held > 0
    and repair.payment.forfeited == 0
}

// Whether each new repair that replaces a failed one passes `rule`, which also gets that one's id.
inline fn all_replacements(before: State, after: State, rule: fn(Repair, Str) -> Bool) -> Bool {
  after.repairs.all_changes(before.repairs, (id, old_row, new_row) => {
    (none, some(replacement)) = (old_row, new_row) else return true
    some(:replacement(failed_id, _)) = before.jobs.get(id)?.kind else return true
    rule(replacement, failed_id)
  })
}

// Whether no repair was removed, and each one that was edited passes `rule`.
inline fn all_edits(before: State, after: State, rule: fn(Repair, Repair) -> Bool) -> Bool {
  after.repairs.all_changes(before.repairs, (_, old_row, new_row) => {
    earlier = old_row else return true
    new_row is some(later) and rule(earlier, later)
  })
}
