// Which fixtures a guarantee covers.
part of state

fn check_coverage(before: State, after: State, edit tx: Tx) {
  kept_visit_covered = tx.keeps_rule(
    "what's fixed on a return visit is under the failed repair's guarantee",
    visits_are_guaranteed(before, after),
  )
  proved require kept_visit_covered

  kept_inherited = tx.keeps_rule(
    "a guarantee takes over only fixtures of the repair that it replaces",
    only_replacements_inherit(before, after),
  )
  proved require kept_inherited

  kept_paid_once = tx.keeps_rule(
    "a report names no other fixture that's guaranteed or has its own job",
    other_fixtures_are_not_paid_twice(before, after),
  )
  proved require kept_paid_once

  kept_added_free = tx.keeps_rule(
    "a return visit adds no fixture that's guaranteed or has its own job",
    visits_add_free_fixtures(before, after),
  )
  proved require kept_added_free

  kept_added = tx.keeps_rule(
    "a guarantee loses no fixture, and gains only the one in its own return visit's report",
    only_visits_add_fixtures(before, after),
  )
  proved require kept_added
}

// A return visit makes no repair, so the one that failed has to answer for what was fixed.
fn visits_are_guaranteed(before: State, after: State) -> Bool {
  all_visit_reports(before, after, (failed_id, _, report) => {
    after.repair(failed_id).has_fixture(report.fixture)
  })
}

// `fees_cover_every_complaint` says what a guarantee has to cover, and this is the most that it
// may.
fn only_replacements_inherit(before: State, after: State) -> Bool {
  all_new_repairs(before, after, (id, repair) => {
    some(:replacement(failed_id, _)) =
      before.jobs.get(id)?.kind else return repair.inherited_fixtures.is_empty()
    repair.inherited_fixtures.all(fixture => before.repair(failed_id).has_fixture(fixture))
  })
}

// The rules on new jobs and claims only saw the fixture that was complained of.
fn other_fixtures_are_not_paid_twice(before: State, after: State) -> Bool {
  all_new_repairs(before, after, (id, repair) => {
    if repair.fixed_fixture == repair.fault.fixture { return true }
    job = before.jobs.get(id) else return false
    fault = Fault { ..repair.fault, fixture: repair.fixed_fixture }
    blamed = before.repair_to_blame(fault, job.opened_at)
    before.job_under_way(fault) is none
      and (blamed is none or blamed?.0 == job.failed_repair())
      and not before.has_guaranteed(repair.contractor, fault, job.opened_at)
  })
}

// Otherwise a contractor could take over a rival's guarantee, or a fault that's being paid for.
fn visits_add_free_fixtures(before: State, after: State) -> Bool {
  all_visit_reports(before, after, (failed_id, visit, report) => {
    fault = Fault { ..visit.fault, fixture: report.fixture }
    before.repair(failed_id).has_fixture(report.fixture)
      or (before.job_under_way(fault) is none
        and before.repair_to_blame(fault, visit.opened_at) is none)
  })
}

// `repairs_stand` keeps a guarantee's other fixtures as they are.
fn only_visits_add_fixtures(before: State, after: State) -> Bool {
  after.repairs.all_changes(before.repairs, (id, old_row, new_row) => {
    later = new_row else return true
    earlier = old_row else return later.added_fixtures.is_empty()
    if later.added_fixtures == earlier.added_fixtures { return true }
    visit_id = earlier.open_return else return false
    before.jobs.get(visit_id) is some(visit)
      and visit.kind == :return_visit(id)
      and visit.stage is :sent_back(_)
      and after.jobs.get(visit_id)?.stage is some(:fixed(report))
      and not earlier.has_fixture(report.fixture)
      and later.added_fixtures == earlier.added_fixtures + [report.fixture]
  })
}
