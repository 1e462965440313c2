// Taking the refuser's held money, to pay for their replacement.
part of board

// The ids of the repairs whose held money goes toward a replacement, in the order that it's taken.
fn forfeit_order(state: State, refuser: Str, failed_id: Str, now: Moment) -> List<Text> {
  claim every id in result {
    state.repairs.row(id) is some(repair)
      and repair.contractor == refuser
      and repair.is_forfeitable(now)
  }

  claim every id: Text {
    if state.repairs.row(id) is some(repair)
        and repair.contractor == refuser
        and repair.is_forfeitable(now) {
      result.has(id)
    }
  }

  claim if result.has(failed_id) { result[0] == failed_id }
  claim every j in 0..result.size {
    every i in 0..j {
      result[i] == failed_id
        or (state.repairs.row(result[i]) is some(first)
          and state.repairs.row(result[j]) is some(second)
          and (first.guarantee_ends, result[i]) <= (second.guarantee_ends, result[j]))
    }
  }

  state.forfeitable(refuser, now)
    .sorted_by(((id, repair)) => (id != failed_id, repair.guarantee_ends, id[..]))
    .map(((id, _)) => id)
}

// Forfeits each repair's held money in turn until the fee is met, and returns how much that was.
fn recover(edit state: State, sources: [Text], fee: Fee, now: Moment) -> Rupees {
  claim result <= fee
  claim only_forfeits(old state, state, sources, now)
  claim result == fee or every id in sources { state.repairs.row(id)?.payment.held == 0 }
  claim state.repairs.sum_change((old state).repairs, net_forfeit) == result
  claim if sources.size > 0 { gave_all_it_could(old state, state, sources[0], fee, now) }
  claim is_taken_in_turn(old state, state, sources, now)

  var recovered: Rupees = 0
  for done, id in sources {
    // Only the sources so far have been touched.
    invariant recovered <= fee and only_forfeits(old state, state, sources[..done], now)

    // Each source so far was emptied before the next was touched, unless the fee has been met.
    invariant is_taken_in_turn(old state, state, sources, now)
    invariant recovered == fee
      or every i in 0..done { state.repairs.row(sources[i])?.payment.held == 0 }

    // What has been forfeited so far is just what has been recovered.
    invariant state.repairs.sum_change((old state).repairs, net_forfeit) == recovered
    invariant if done == 0 {
      recovered == 0 and identical(state, old state)
    } else {
      gave_all_it_could(old state, state, sources[0], fee, now)
    }

    if recovered == fee { break }
    var repair = state.repair(id)
    repair.pass_trial_if_due(now)
    recovered += repair.payment.forfeit_toward(fee - recovered)
    state.repairs.put(id, repair)
  }

  recovered
}

// Whether the repairs are as they were, except that some of `sources` have passed a trial that was
// due, and then forfeited held money.
spec fn only_forfeits(before: State, after: State, sources: [Text], now: Moment) -> Bool {
  every id: Text {
    if before.repairs.row(id) is some(earlier) {
      after.repairs.row(id) is some(later)
        and Repair { ..later, trial: none, earlier_failed_visits: 0 }
          == Repair { ..earlier, trial: none, earlier_failed_visits: 0, payment: later.payment }
        and later.payment.fee == earlier.payment.fee
        and later.payment.recovered == earlier.payment.recovered
        and later.payment.forfeited >= earlier.payment.forfeited
        and (later == earlier or sources.has(id))
        and if later != earlier and is_due_to_pass(earlier, now) {
          later.trial is none
            and later.earlier_failed_visits == 0
            and later.payment.released
              == earlier.payment.released + earlier.payment.held - takeable(earlier, now)
        } else {
          later.trial == earlier.trial
            and later.earlier_failed_visits == earlier.earlier_failed_visits
            and later.payment.released == earlier.payment.released
        }
    } else {
      after.repairs.row(id) is none
    }
  }
}

spec fn takeable(repair: Repair, now: Moment) -> Int {
  held = repair.payment.held
  if is_due_to_pass(repair, now) { min(held, repair.held_after_trial) } else { held }
}

// Whether nothing is taken beyond any source that still has money held.
spec fn is_taken_in_turn(before: State, after: State, sources: [Text], now: Moment) -> Bool {
  every at, id in sources {
    after.repairs.row(id)?.payment.held == 0 or only_forfeits(before, after, sources[..at + 1], now)
  }
}

spec fn gave_all_it_could(before: State, after: State, id: Text, fee: Int, now: Moment) -> Bool {
  before.repairs.row(id) is some(earlier)
    and after.repairs.row(id) is some(later)
    and later.payment.forfeited == earlier.payment.forfeited + min(fee, takeable(earlier, now))
}

// Whether, apart from the failed repair, none lost money while an earlier one in line kept some.
spec fn nobody_is_skipped(before: State, after: State, failed_id: Text, now: Moment) -> Bool {
  every kept_id: Text {
    every taken_id: Text {
      if before.repairs.row(kept_id) is some(kept)
          and kept.contractor == before.repairs.row(failed_id)?.contractor
          and kept.is_forfeitable(now)
          and after.repairs.row(kept_id)?.payment.held != 0
          and before.repairs.row(taken_id) is some(taken)
          and after.repairs.row(taken_id)?.payment.forfeited != taken.payment.forfeited {
        taken_id == failed_id or (taken.guarantee_ends, taken_id) <= (kept.guarantee_ends, kept_id)
      }
    }
  }
}
