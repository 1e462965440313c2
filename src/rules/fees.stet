// How a fee is earned, held and released.
part of state

fn check_fees(before: State, after: State, edit tx: Tx) {
  kept_on_terms = tx.keeps_rule(
    "a claim is for an open job, on the society's terms",
    claims_take_the_terms(before, after),
  )
  proved require kept_on_terms

  kept_as_claimed = tx.keeps_rule(
    "an approval is of the claim that was waiting",
    approvals_match_claims(before, after),
  )
  proved require kept_as_claimed

  kept_earned =
    tx.keeps_rule("a fee is paid only as it was approved", fees_are_as_approved(before, after))
  proved require kept_earned

  kept_guaranteed = tx.keeps_rule(
    "a new repair has its agreed guarantee, and money held for it",
    guarantees_are_as_agreed(before, after, tx.now),
  )
  proved require kept_guaranteed

  kept_share_held = tx.keeps_rule(
    "a new repair holds the agreed share of its fee",
    holds_are_as_agreed(before, after),
  )
  proved require kept_share_held

  kept_reported = tx.keeps_rule(
    "an approved job's report and its repair come together",
    reports_make_repairs(before, after),
  )
  proved require kept_reported

  kept_standing = tx.keeps_rule(
    "a fee and its guarantee stand, and released money isn't taken back",
    repairs_stand(before, after),
  )
  proved require kept_standing

  kept_in_time =
    tx.keeps_rule("held money isn't released early", releases_are_due(before, after, tx.now))
  proved require kept_in_time
}

// With the next two, this follows a quote from its claim, through its approval, to its repair.
fn claims_take_the_terms(before: State, after: State) -> Bool {
  after.jobs.all_changes(before.jobs, (_, earlier, later) => {
    some(:claimed(quote)) = later?.stage else return true
    earlier?.stage == later?.stage
      or (earlier?.stage is some(:open) and quote.terms == before.terms)
  })
}

fn approvals_match_claims(before: State, after: State) -> Bool {
  after.jobs.all_changes(before.jobs, (_, earlier, later) => {
    some(:approved(quote)) = later?.stage else return true
    earlier?.stage == later?.stage or earlier?.stage == some(:claimed(quote))
  })
}

fn fees_are_as_approved(before: State, after: State) -> Bool {
  all_new_repairs(before, after, (id, repair) => {
    before.jobs.get(id)?.stage is some(:approved(quote))
      and quote.contractor == repair.contractor
      and quote.fee == repair.payment.fee
  })
}

fn guarantees_are_as_agreed(before: State, after: State, now: Moment) -> Bool {
  all_new_repairs(before, after, (id, repair) => {
    before.jobs.get(id) is some(job)
      and job.stage is :approved(quote)
      and repair.fault == job.fault
      and repair.guarantee_ends == now + 24h * quote.terms.guarantee_days
      and repair.payment.held > 0
      and repair.payment.forfeited == 0
  })
}

// The usual part is the quote's percentage of the fee, rounded up by less than a rupee. A repair
// that's on trial holds the rest too.
fn holds_are_as_agreed(before: State, after: State) -> Bool {
  all_new_repairs(before, after, (id, repair) => {
    before.jobs.get(id)?.stage is some(:approved(quote))
      and 0 <= repair.held_after_trial * 100 - quote.fee * quote.terms.hold_percent < 100
      and repair.payment.held
        == if quote.terms.trial_days > 0 { quote.fee } else { repair.held_after_trial }
  })
}

// Work is never closed unpaid, and the guarantee covers the fixture that the report names.
fn reports_make_repairs(before: State, after: State) -> Bool {
  is_paid = all_edited_jobs(before, after, (id, earlier, later) => {
    (:approved(_), :fixed(_)) = (earlier.stage, later.stage) else return true
    after.repairs.has(id) and not before.repairs.has(id)
  })

  is_paid and all_new_repairs(before, after, (id, repair) => {
    after.jobs.get(id)?.stage is some(:fixed(report)) and report.fixture == repair.fixed_fixture
  })
}

fn repairs_stand(before: State, after: State) -> Bool {
  all_edited_repairs(before, after, (_, earlier, later) => {
    later.contractor == earlier.contractor
      and later.fault == earlier.fault
      and later.fixed_fixture == earlier.fixed_fixture
      and later.inherited_fixtures == earlier.inherited_fixtures
      and later.guarantee_ends >= earlier.guarantee_ends
      and later.trial_days == earlier.trial_days
      and later.held_after_trial == earlier.held_after_trial
      and later.payment.fee == earlier.payment.fee
      and later.payment.recovered == earlier.payment.recovered
      and later.payment.released >= earlier.payment.released
  })
}

fn releases_are_due(before: State, after: State, now: Moment) -> Bool {
  all_edited_repairs(before, after, (id, earlier, later) => {
    later.payment.released == earlier.payment.released
      or (now >= earlier.guarantee_ends and earlier.open_return is none)
      or (is_passed(after, id, earlier, later, now)
        and later.payment.released == released_by_passing(earlier))
  })
}
