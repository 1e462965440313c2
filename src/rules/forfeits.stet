// How held money is forfeited.
part of state

fn check_forfeits(before: State, after: State, edit tx: Tx) {
  kept_held_first = tx.keeps_rule(
    "a replacement is paid from held money before the society's",
    held_money_goes_first(before, after, tx.now),
  )
  proved require kept_held_first

  kept_failed_first = tx.keeps_rule(
    "the failed repair's money is taken first",
    failed_repair_goes_first(before, after),
  )
  proved require kept_failed_first

  kept_from_refuser = tx.keeps_rule(
    "only the refuser loses money, and none that's due for release",
    only_refuser_forfeits(before, after, tx.now),
  )
  proved require kept_from_refuser

  kept_in_order = tx.keeps_rule(
    "other money is taken by the guarantee's end, and then the job's age",
    forfeits_are_in_order(before, after, tx.now),
  )
  proved require kept_in_order

  kept_recovery = tx.keeps_rule(
    "only a replacement recovers money, and a forfeit is final",
    only_replacements_recover(before, after),
  )
  proved require kept_recovery

  kept_balanced = tx.keeps_rule(
    "every forfeited rupee goes toward a replacement's fee",
    forfeits_are_recovered(before, after),
  )
  proved require kept_balanced
}

fn held_money_goes_first(before: State, after: State, now: Moment) -> Bool {
  all_replacements(before, after, (replacement, failed_id) => {
    replacement.payment.paid_by_society() == 0
      or before.forfeitable(before.repair(failed_id).contractor, now)
        .all(((id, _)) => after.repair(id).payment.held == 0)
  })
}

fn failed_repair_goes_first(before: State, after: State) -> Bool {
  all_replacements(before, after, (replacement, failed_id) => {
    earlier = before.repair(failed_id).payment
    after.repair(failed_id).payment.forfeited
      == earlier.forfeited + min(replacement.payment.fee, earlier.held)
  })
}

// Apart from the failed repair, nothing is taken beyond the first in line that has money left.
fn forfeits_are_in_order(before: State, after: State, now: Moment) -> Bool {
  all_replacements(before, after, (_, failed_id) => {
    refuser = before.repair(failed_id).contractor
    (next_id, next) = next_in_line(before, after, refuser, now) else return true
    all_edited_repairs(before, after, (id, earlier, later) => {
      later.payment.forfeited == earlier.payment.forfeited
        or id == failed_id
        or (earlier.guarantee_ends, id) <= (next.guarantee_ends, next_id[..])
    })
  })
}

fn next_in_line(before: State, after: State, refuser: Str, now: Moment) -> (Text, Repair)? {
  claim if result is some((id, repair)) {
    before.repairs.row(id) == repair
      and repair.contractor == refuser
      and repair.is_forfeitable(now)
      and after.repairs.row(id)?.payment.held != 0
  }

  claim every id: Text {
    if before.repairs.row(id) is some(repair)
        and repair.contractor == refuser
        and repair.is_forfeitable(now)
        and after.repairs.row(id)?.payment.held != 0 {
      result is some((next_id, next))
        and (next.guarantee_ends, next_id) <= (repair.guarantee_ends, id)
    }
  }

  before.forfeitable(refuser, now)
    .filter(((id, _)) => after.repairs.get(id)?.payment.held != 0)
    .min_by(((id, repair)) => (repair.guarantee_ends, id[..]))
}

fn only_refuser_forfeits(before: State, after: State, now: Moment) -> Bool {
  all_replacements(before, after, (_, failed_id) => {
    refuser = before.repair(failed_id).contractor
    all_edited_repairs(before, after, (_, earlier, later) => {
      later.payment.forfeited == earlier.payment.forfeited
        or (earlier.contractor == refuser and earlier.is_forfeitable(now))
    })
  })
}

// With `forfeits_are_recovered`, this leaves no way to forfeit money without a replacement.
fn only_replacements_recover(before: State, after: State) -> Bool {
  after.repairs.all_changes(before.repairs, (id, old_row, new_row) => {
    later = new_row else return false
    if old_row is some(earlier) { return later.payment.forfeited >= earlier.payment.forfeited }
    later.payment.recovered == 0 or before.jobs.get(id)?.kind is some(:replacement(_, _))
  })
}

fn forfeits_are_recovered(before: State, after: State) -> Bool {
  after.repairs.total_change(before.repairs, net_forfeit) == 0
}
