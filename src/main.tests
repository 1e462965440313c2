import json
import tasks
import server/access_test { Customer }
import server/request_search
import server/scenarios { Reply, TestClient, anonymous, day, kill, move_clock, start, wait }
import server/two_worlds
import ./building { Symptom }
import ./scenes/scene {
  Person, Society, approve, cancel, complain, confirm, confirm_for, conflict_in, correct,
  expect_bad_parameter, set_terms, job_from, latest_fee, log_in, quote, refuse, report,
  report_fixing, sign_up, society, society_after, with_repair, with_trial,
}
import ./scenes/walk

with scenarios

pub fn with_server(steps: fn()) {
  settings: List<Text> = ["TREASURER_NAME=meera", "TREASURER_PASSWORD=meera password"]
  scenarios.run(main, settings: settings, steps)
}

test "a report can't name a fixture that isn't recorded" {
  with_server(() => {
    people = society()
    id = job_from(people.cyrus, "wall")
    people.hire(id, people.ravi, 5000)
    expect report_fixing(people.ravi, id, "roof").text_at("error") == "unknown_fixture"
    expect report_fixing(people.ravi, id, "stack").status() == 200
  })
}

test "a guarantee covers the pipe that was fixed as well as the wall that was wet" {
  with_server(() => {
    people = society()
    first = people.repair_wall_and_stack(people.cyrus)
    again = complain(people.bina, "stack")
    id = again.text_at("job.id")
    expect again.text_at("job.failed_repair") == first
    expect job_from(people.asha, "wall") == id

    // It's still the same failure after the guarantee ends, and Cyrus can follow its job.
    cyrus = society_after(day * 200).cyrus
    expect cyrus.get("/jobs/{id}").status() == 404
    expect job_from(cyrus, "wall") == id
    expect cyrus.get("/jobs/{id}").status() == 200
  })
}

test "a complaint that joins another fixture's return visit keeps the fixture that it named" {
  with_server(() => {
    first = society()
    _ = first.repair_wall_and_stack(first.asha)

    Society { meera, asha, bina, ravi, salim, .. } = society_after(day * 10)
    visit = job_from(asha, "wall")
    expect job_from(bina, "stack") == visit
    for party in [meera, ravi.client] {
      complaints = party.get("/jobs/{visit}/complaints")
      expect complaints.text_at("items.0.fixture") == "wall"
      expect complaints.text_at("items.1.fixture") == "stack"
    }

    for party in [meera, ravi.client, bina] {
      jobs = party.get("/jobs?fixture=stack")
      expect jobs.int_at("items.size") == 1 and jobs.text_at("items.0.id") == visit
    }

    for other in [asha, salim.client] {
      expect other.get("/jobs?fixture=stack").int_at("items.size") == 0
    }

    expect meera.get("/jobs?fixture=stack&status=open").int_at("items.size") == 0
    expect conflict_in(complain(asha, "stack")) == "already_reported"

    // Any contractor sees an open job's complaints.
    expect refuse(ravi.client, visit).status() == 200
    expect salim.client.get("/jobs?fixture=stack").text_at("items.0.id") == visit
  })
}

test "a leak that a replacement was paid for earns no second fee in its other fixture" {
  time_left = each(1h, day * 100)
  with_server(() => {
    var people = society()
    _ = people.repair_wall_and_stack(people.cyrus)

    people = society_after(day * 180 - time_left)
    replacement = job_from(people.cyrus, "wall")
    expect job_from(people.bina, "stack") == replacement
    expect refuse(people.ravi.client, replacement).status() == 200
    people.have_fixed(replacement, people.salim, 3000)

    // Bina makes the very same complaint a day later. Ravi's guarantee may have ended by then.
    Society { bina, salim, .. } = society_after(day)
    again = complain(bina, "stack")
    expect again.text_at("job.kind") == "return_visit"
    expect again.text_at("job.failed_repair") == replacement
    expect again.text_at("job.contractor") == salim.id
    expect salim.client.get("/repairs?fixture=stack").json_at("items.0.inherited_fixtures")
      == `["stack"]`
  })
}

test "neighbours share one job when the failed guarantee ends before an older one" {
  with_repair(people => {
    expect people.meera.put("/terms", `{"hold_percent":20,"guarantee_days":30}`).status() == 200
    replacement = people.refused_leak("stack", people.ravi)
    people.hire(replacement, people.salim, 3000)
    expect report_fixing(people.salim, replacement, "wall").status() == 200

    Society { bina, cyrus, .. } = society_after(day * 29)
    id = job_from(cyrus, "wall")
    expect job_from(bina, "stack") == id
    expect job_from(society_after(day * 2).asha, "stack") == id
  })
}

test "a complaint about the wall doesn't earn a second fee for the pipe" {
  with_repair(people => {
    id = job_from(people.cyrus, "wall")
    people.hire(id, people.salim, 5000)
    expect conflict_in(report_fixing(people.salim, id, "stack")) == "guaranteed"
    Society { bina, salim, .. } = society_after(day * 200)
    expect conflict_in(report_fixing(salim, id, "stack")) == "guaranteed"
    _ = complain(bina, "stack")
    expect conflict_in(report_fixing(salim, id, "stack")) == "other_job"
  })
}

test "a contractor can't get back to their own guaranteed pipe by way of the wall" {
  with_repair(people => {
    Society { asha, ravi, salim, .. } = people
    first = job_from(asha, "stack")
    _ = refuse(ravi.client, first)
    people.hire(first, salim, 3000)
    expect report_fixing(salim, first, "wall").status() == 200
    second = job_from(asha, "wall")
    _ = refuse(salim.client, second)
    expect conflict_in(quote(ravi, second, 3000)) == "own_guarantee"

    // Anyone else may name the pipe, since Salim's repair has taken over from Ravi's there.
    imran = people.add_contractor("imran")
    people.hire(second, imran, 3000)
    expect report_fixing(imran, second, "stack").status() == 200
  })
}

test "a contractor earns no fee from a job that took a complaint of their own guaranteed pipe" {
  with_repair(people => {
    Society { bina, cyrus, ravi, salim, .. } = people
    first = job_from(bina, "stack")
    _ = refuse(ravi.client, first)
    people.hire(first, salim, 3000)
    expect report_fixing(salim, first, "wall").status() == 200

    second = job_from(cyrus, "wall")
    expect job_from(bina, "stack") == second
    _ = refuse(salim.client, second)
    _ = quote(ravi, second, 4000)
    _ = approve(people.meera, second, ravi, 4000)
    _ = report(ravi, second)
    expect ravi.client.get("/totals").int_at("money.fee") == 5000
  })
}

// Ravi fixed a leak in the wall for 5,000. It's day 10, and he has been sent back to it. `steps`
// gets the ids of the repair and the visit.
fn with_return_visit(steps: fn(Society, Str, Str)) {
  with_server(() => {
    var people = society()
    repair = job_from(people.cyrus, "wall")
    people.have_fixed(repair, people.ravi, 5000)
    people = society_after(day * 10)
    steps(people, repair, job_from(people.cyrus, "wall"))
  })
}

test "a pipe that was fixed on a return visit earns no second fee" {
  with_return_visit((people, _, visit) => {
    expect report_fixing(people.ravi, visit, "stack").status() == 200
    Society { meera, bina, ravi, .. } = society_after(day)
    id = job_from(bina, "stack")
    _ = quote(ravi, id, 5000)
    _ = approve(meera, id, ravi, 5000)
    _ = report(ravi, id)
    expect meera.get("/totals").int_at("money.paid_by_society") == 5000
  })
}

fn added_fixtures(contractor: Person) -> Text {
  contractor.client.get("/repairs").json_at("items.0.added_fixtures")
}

test "a return visit's report adds its fixture to the guarantee, and changes nothing else" {
  restarts = each(false, true)
  with_return_visit((people, repair, visit) => {
    ends = people.meera.get("/repairs").text_at("items.0.guarantee_ends")
    expect added_fixtures(people.ravi) == "[]"
    expect report_fixing(people.ravi, visit, "stack").status() == 200
    if restarts {
      kill()
      start([])
    }

    Society { meera, bina, ravi, .. } = society_after(day)
    again = complain(bina, "stack")
    expect again.text_at("job.kind") == "return_visit"
    expect again.text_at("job.contractor") == ravi.id
    expect again.text_at("job.failed_repair") == repair
    expect meera.get("/repairs").int_at("items.size") == 1
    expect added_fixtures(ravi) == `["stack"]` and latest_fee(ravi) == (4000, 1000, 0)
    expect meera.get("/repairs?fixture=stack").text_at("items.0.guarantee_ends") == ends
    expect meera.get("/totals?fixture=stack").int_at("repairs") == 1
    expect complain(bina, "stack", "seepage").text_at("job.kind") == "paid"
  })
}

test "a replacement takes over a guarantee that a return visit added to" {
  with_return_visit((earlier, repair, visit) => {
    expect report_fixing(earlier.ravi, visit, "stack").status() == 200
    people = society_after(day)
    replacement = people.refused_leak("stack", people.ravi)
    expect conflict_in(quote(people.ravi, replacement, 3000)) == "own_guarantee"
    people.have_fixed(replacement, people.salim, 3000)
    expect people.fee_sources(replacement) == (1000, 2000)
    expect people.salim.client.get("/repairs").json_at("items.0.inherited_fixtures") == `["wall"]`
    expect added_fixtures(people.salim) == "[]"
    expect people.fee_parts(repair) == (4000, 0, 1000)

    // Ravi's guarantee covers the pipe too, but Salim's repair already has it.
    Society { cyrus, salim, .. } = society_after(day)
    again = complain(cyrus, "wall")
    expect again.text_at("job.kind") == "return_visit"
    expect again.text_at("job.contractor") == salim.id
    expect report_fixing(salim, again.text_at("job.id"), "stack").status() == 200
    expect added_fixtures(salim) == "[]"
  })
}

test "a return visit can't add a fixture that has its own job, and can be reported without it" {
  with_server(() => {
    people = society()
    people.have_fixed(job_from(people.cyrus, "wall"), people.ravi, 5000)
    expect complain(society_after(day * 5).bina, "stack").text_at("job.kind") == "paid"
    Society { meera, cyrus, ravi, .. } = society_after(day * 5)
    visit = job_from(cyrus, "wall")
    refused = report_fixing(ravi, visit, "stack")
    expect conflict_in(refused) == "other_job"
    expect meera.get("/jobs/{visit}").text_at("status") == "sent_back"
    expect report(ravi, visit).status() == 200
    expect added_fixtures(ravi) == "[]"
  })
}

test "a return visit can't add a fixture that's under another guarantee" {
  with_server(() => {
    var people = society()
    people.have_fixed(job_from(people.cyrus, "wall"), people.ravi, 5000)
    people = society_after(day)
    people.have_fixed(job_from(people.bina, "stack"), people.salim, 5000)
    people = society_after(day * 9)
    refused = report_fixing(people.ravi, job_from(people.cyrus, "wall"), "stack")
    expect conflict_in(refused) == "guaranteed"
    again = complain(society_after(day).bina, "stack")
    expect again.text_at("job.kind") == "return_visit"
    expect again.text_at("job.contractor") == people.salim.id
  })
}

test "each return visit may add a fixture, and complaints of any of them share a job" {
  with_return_visit((people, _, visit) => {
    expect people.meera.put("/fixtures/drain", `{"kind":"pipe","apartments":["201"]}`).status()
      == 200
    expect report_fixing(people.ravi, visit, "stack").status() == 200
    later = society_after(day * 10)
    expect report_fixing(later.ravi, job_from(later.cyrus, "wall"), "drain").status() == 200
    expect added_fixtures(later.ravi) == `["stack","drain"]`

    Society { bina, cyrus, ravi, .. } = society_after(day * 10)
    again = complain(bina, "drain")
    expect again.text_at("job.kind") == "return_visit"
    expect again.text_at("job.contractor") == ravi.id
    expect job_from(cyrus, "wall") == again.text_at("job.id")
  })
}

test "when a visit's report and a complaint name a pipe at once, it's guaranteed or paid, not both" {
  with_return_visit((Society { meera, bina, ravi, .. }, _, visit) => {
    replies = simulate(only: [], () => tasks.map_index(2, i => {
      if i == 0 { report_fixing(ravi, visit, "stack") } else { complain(bina, "stack") }
    }))

    outcome = (replies[0].status(), replies[1].text_at("job.kind"), added_fixtures(ravi))
    expect outcome == (200, "return_visit", `["stack"]`) or outcome == (409, "paid", "[]")
    expect meera.get("/jobs?fixture=stack").int_at("items.size") == 1
  })
}

test "when two return visits name one pipe at the same time, one guarantee gains it" {
  with_return_visit((people, _, visit) => {
    _ = people.repair_pipe("drain", people.salim, 5000)
    (contractors, visits) = ([people.ravi, people.salim], [visit, job_from(people.asha, "drain")])
    statuses = simulate(only: [], () => tasks.map_index(2, i => {
      report_fixing(contractors[i], visits[i], "stack").status()
    }))

    expect statuses.sorted() == [200, 409]
    for i in 0..2 {
      expect added_fixtures(contractors[i]) == if statuses[i] == 200 { `["stack"]` } else { "[]" }
    }
  })
}

test "the whole fee is held until the trial's time is up, even across a restart" {
  with_trial((first, repair) => {
    expect first.fee_parts(repair) == (0, 5000, 0) and first.trial_ends(repair) == 14
    expect first.failed_visits(repair) == 0
    expect society_after(day * 14 - 1m).fee_parts(repair) == (0, 5000, 0)
    kill()
    move_clock(1m)
    start([])
    people = society_after(0s)
    expect people.fee_parts(repair) == (4000, 1000, 0)
    visit = complain(people.asha, "wall")
    expect visit.text_at("job.kind") == "return_visit"
    expect people.fee_parts(repair) == (4000, 1000, 0) and people.trial_ends(repair) is none

    expect report(people.ravi, visit.text_at("job.id")).status() == 200
    expect people.trial_ends(repair) == 28 and people.guarantee_ends(repair) == 180
    expect society_after(day * 166 - 5m).fee_parts(repair) == (4000, 1000, 0)
    expect society_after(5m).fee_parts(repair) == (5000, 0, 0)
  })
}

test "a failed trial's money pays for the replacement, and the rest waits for the guarantee's end" {
  with_trial((_, repair) => {
    var people = society_after(day)
    replacement = job_from(people.asha, "wall")
    expect conflict_in(confirm(people.asha, repair)) == "not_on_trial"
    expect refuse(people.ravi.client, replacement).status() == 200
    people = society_after(day * 19)
    expect people.fee_parts(repair) == (0, 5000, 0) and people.trial_ends(repair) == 14
    people.have_fixed(replacement, people.salim, 3000)
    expect people.fee_sources(replacement) == (3000, 0)
    expect people.fee_parts(repair) == (0, 2000, 3000) and people.trial_ends(repair) is none
    expect people.fee_parts(replacement) == (0, 3000, 0)

    expect society_after(day * 14).fee_parts(replacement) == (2400, 600, 0)
    expect society_after(day * 146 - 5m).fee_parts(repair) == (0, 2000, 3000)
    expect society_after(5m).fee_parts(repair) == (2000, 0, 3000)
  })
}

test "money that's held for another repair's trial goes toward a replacement" {
  with_trial((_, wall) => {
    var people = society_after(day * 20)
    pipe = people.repair_pipe("pipe", people.ravi, 10_000)
    people = society_after(day)
    people.have_fixed(people.refused_leak("wall", people.ravi), people.salim, 4000)
    expect people.fee_parts(wall) == (4000, 0, 1000)
    expect people.fee_parts(pipe) == (0, 7000, 3000)
    expect society_after(day * 13).fee_parts(pipe) == (5000, 2000, 3000)
  })
}

test "canceling the job that failed a trial lets it pass, even after a refusal" {
  (is_refused, days) = (each(false, true), each(1, 20))
  with_trial((first, repair) => {
    id = job_from(first.asha, "wall")
    if is_refused { expect refuse(first.ravi.client, id).status() == 200 }
    people = society_after(day * days)
    expect cancel(people.meera, id).status() == 200
    expect people.fee_parts(repair) == if days < 14 { (0, 5000, 0) } else { (4000, 1000, 0) }
    expect society_after(day * 13).fee_parts(repair) == (4000, 1000, 0)
  })
}

test "a late return visit's trial lengthens the guarantee" {
  with_trial((_, repair) => {
    visit = job_from(society_after(day * 179).asha, "wall")
    var people = society_after(day * 6)
    expect report(people.ravi, visit).status() == 200
    expect people.trial_ends(repair) == 199 and people.guarantee_ends(repair) == 199
    people = society_after(day * 5)
    expect people.fee_parts(repair) == (4000, 1000, 0)

    second = job_from(people.asha, "wall")
    expect people.failed_visits(repair) == 1
    expect report(people.ravi, second).text_at("kind") == "return_visit"
    expect people.trial_ends(repair) == 204 and people.guarantee_ends(repair) == 204
    people = society_after(day)
    for earlier in [repair, visit] {
      expect conflict_in(confirm(people.asha, earlier)) == "not_on_trial"
    }

    expect people.failed_visits(repair) == 1
    expect confirm(people.asha, second).status() == 200
    expect people.failed_visits(repair) == 1 and people.trial_ends(repair) == 204
    expect society_after(day * 13 - 1m).fee_parts(repair) == (4000, 1000, 0)
    people = society_after(1m)
    expect people.fee_parts(repair) == (5000, 0, 0) and people.failed_visits(repair) == 0
    expect people.trial_ends(repair) is none and people.guarantee_ends(repair) == 204
  })
}

test "a lengthened guarantee stays so when its trial passes early" {
  with_trial((_, repair) => {
    people = society_after(day * 179)
    expect confirm(people.asha, people.revisit_wall()).status() == 200
    expect people.trial_ends(repair) is none and people.guarantee_ends(repair) == 193
    expect society_after(day * 14 - 1m).fee_parts(repair) == (4000, 1000, 0)
    expect society_after(1m).fee_parts(repair) == (5000, 0, 0)
  })
}

test "a return visit's failed trial passes once the job that failed it is canceled" {
  with_trial((_, repair) => {
    _ = society_after(day * 3).revisit_wall()
    visit = job_from(society_after(day * 2).asha, "wall")
    people = society_after(day * 15)
    expect people.fee_parts(repair) == (0, 5000, 0) and people.trial_ends(repair) == 17
    expect people.failed_visits(repair) == 1
    expect cancel(people.meera, visit).status() == 200
    expect people.failed_visits(repair) == 0
    expect people.fee_parts(repair) == (4000, 1000, 0) and people.trial_ends(repair) is none
  })
}

test "a job that was claimed before trials were set has none" {
  with_server(() => {
    var people = society()
    repair = job_from(people.asha, "wall")
    people.hire(repair, people.ravi, 5000)
    expect set_terms(people.meera, 180, 30).status() == 200
    expect report(people.ravi, repair).status() == 200
    expect people.fee_parts(repair) == (4000, 1000, 0) and people.trial_ends(repair) is none
    expect conflict_in(confirm(people.asha, repair)) == "not_on_trial"

    people = society_after(day * 179)
    _ = people.revisit_wall()
    expect people.guarantee_ends(repair) == 193 and people.trial_ends(repair) is none
  })
}

test "a trial passes at once when every apartment that complained has confirmed" {
  with_trial((_, repair) => {
    people = society_after(day * 2)
    Society { meera, asha, ravi, .. } = people
    expect confirm(ravi.client, repair).status() == 403
    stranger = confirm_for(meera, repair, "201")
    expect stranger.status() == 422 and stranger.text_at("error") == "no_complaint"

    expect not meera.get("/jobs/{repair}/complaints").contains("confirmed_at")
    expect confirm(asha, repair).body == asha.get("/jobs/{repair}").body
    first = asha.get("/jobs/{repair}/complaints").text_at("items.0.confirmed_at")
    wait(1m)
    expect confirm(asha, repair).status() == 200
    expect asha.get("/jobs/{repair}/complaints").text_at("items.0.confirmed_at") == first
    expect people.fee_parts(repair) == (0, 5000, 0)

    kill()
    start([])
    expect confirm_for(meera, repair, "102").status() == 200
    expect people.fee_parts(repair) == (4000, 1000, 0) and people.trial_ends(repair) is none
    late = confirm(asha, repair)
    expect conflict_in(late) == "not_on_trial"
  })
}

test "one neighbour can't pass the trial that follows a failed one" {
  with_trial((first, repair) => {
    wider = `{"kind":"wall","apartments":["101","102","201"]}`
    expect first.meera.put("/fixtures/wall", wider).status() == 200
    var people = society_after(day)
    visit = job_from(people.bina, "wall")
    expect report(people.ravi, visit).status() == 200
    for _ in 0..2 {
      expect confirm(people.bina, visit).status() == 200
      expect people.bina.get("/jobs/{visit}/complaints").contains("confirmed_at")
      expect people.fee_parts(repair) == (0, 5000, 0) and people.trial_ends(repair) == 15
      kill()
      start([])
    }

    expect society_after(day * 14 - 1m).fee_parts(repair) == (0, 5000, 0)
    expect society_after(1m).fee_parts(repair) == (4000, 1000, 0)

    // This one follows a trial that passed.
    people = society_after(day * 15)
    later = job_from(people.bina, "wall")
    expect report(people.ravi, later).status() == 200 and people.trial_ends(repair) == 44
    expect confirm(people.bina, later).status() == 200 and people.trial_ends(repair) is none
  })
}

test "a confirmation's refusals come in order" {
  with_trial((Society { meera, asha, bina, ravi, salim, .. }, repair) => {
    for id in [repair, "nothing"] {
      expect confirm(salim.client, id).status() == 403
      expect confirm(bina, id).status() == 404
    }

    expect confirm(meera, repair).status() == 400
    expect confirm_for(asha, repair, "102").status() == 403
    unreported = job_from(asha, "stack")
    expect confirm(bina, unreported).text_at("error") == "no_complaint"
    expect conflict_in(confirm(asha, unreported)) == "not_on_trial"

    // The second of these homes doesn't share the wall.
    for role in [
      `{"role":"resident","apartment":"101"}`,
      `{"role":"resident","apartment":"201"}`,
      `{"role":"treasurer"}`,
    ] {
      expect meera.put("/people/{ravi.id}/role", role).status() == 204
      for reply in [confirm(ravi.client, repair), confirm_for(ravi.client, repair, "101")] {
        expect reply.status() == 403 and reply.text_at("error") == "own_report"
      }
    }
  })
}

test "a confirmation still counts after the job that failed its trial is canceled" {
  with_trial((people, repair) => {
    expect confirm(people.asha, repair).status() == 200
    expect cancel(people.meera, job_from(people.cyrus, "wall")).status() == 200
    expect people.fee_parts(repair) == (0, 5000, 0)
    expect confirm(people.cyrus, repair).status() == 200
    expect people.fee_parts(repair) == (4000, 1000, 0)
  })
}

test "when two neighbours confirm at the same time, the trial passes" {
  with_trial((people, repair) => {
    neighbours = [people.asha, people.cyrus]
    statuses =
      simulate(only: [], () => tasks.map_index(2, i => confirm(neighbours[i], repair).status()))
    expect statuses == [200, 200] and people.fee_parts(repair) == (4000, 1000, 0)
  })
}

test "when the last confirmation and a complaint come at once, the trial passes or fails, not both" {
  with_trial((people, repair) => {
    expect confirm(people.asha, repair).status() == 200
    statuses = simulate(only: [], () => tasks.map_index(2, i => {
      if i == 0 { return confirm(people.cyrus, repair).status() }
      complain(people.asha, "wall").status()
    }))

    outcome = (statuses, people.fee_parts(repair))
    expect outcome == ([200, 201], (4000, 1000, 0)) or outcome == ([409, 201], (0, 5000, 0))
  })
}

test "after two failed visits, the treasurer records a refusal without waiting" {
  with_trial((_, repair) => {
    for failed_visits in 0..2 {
      people = society_after(day * 3)
      visit = job_from(people.asha, "wall")
      expect people.failed_visits(repair) == failed_visits
      expect conflict_in(refuse(people.meera, visit)) == "too_soon"
      expect report(people.ravi, visit).status() == 200
    }

    people = society_after(day * 3)
    last = job_from(people.asha, "wall")
    expect people.meera.get("/jobs/{last}").text_at("contractor") == people.ravi.id
    expect people.failed_visits(repair) == 2
    expect refuse(people.asha, last).status() == 403
    expect refuse(people.meera, last).status() == 200
    people.have_fixed(last, people.salim, 5000)
    expect people.fee_parts(repair) == (0, 0, 5000) and people.failed_visits(repair) == 2
    expect people.meera.get("/totals").int_at("money.paid_by_society") == 5000
  })
}

// Asha has complained of noise in the stack. `steps` gets the job's id.
fn with_noise(steps: fn(Society, Str)) {
  with_server(() => {
    people = society()
    steps(people, job_from(people.asha, "stack", "noise"))
  })
}

test "a corrected job keeps its id, its date and its complaints, even across a restart" {
  with_noise((Society { meera, asha, .. }, id) => {
    opened_at = asha.get("/jobs/{id}").text_at("opened_at")
    complaints = asha.get("/jobs/{id}/complaints")
    expect complaints.text_at("items.0.description") == "Noticed by asha"
    wait(1m)
    job = correct(meera, id, "blockage")
    expect job.status() == 200 and job.text_at("id") == id and job.text_at("opened_at") == opened_at
    expect job.text_at("kind") == "paid" and job.text_at("status") == "open"
    expect job.text_at("symptom") == "blockage" and job.text_at("first_symptom") == "noise"

    kill()
    start([])
    expect asha.get("/jobs/{id}").body == job.body
    expect asha.get("/jobs").json_at("items") == "[{job.body}]"
    expect asha.get("/jobs/{id}/complaints").body == complaints.body
  })
}

test "a corrected job takes complaints of its new symptom, and not of its old one" {
  with_noise((Society { meera, asha, bina, .. }, id) => {
    expect correct(meera, id, "blockage").status() == 200
    joined = complain(bina, "stack", "blockage")
    expect joined.text_at("job.id") == id and joined.text_at("job.first_symptom") == "noise"
    expect conflict_in(complain(asha, "stack", "blockage")) == "already_reported"
    opened = complain(asha, "stack", "noise")
    expect opened.text_at("job.id") != id and opened.text_at("job.kind") == "paid"
    expect not opened.contains("first_symptom")
  })
}

test "a corrected job keeps its approval, and its repair is for the new symptom alone" {
  with_noise((people, id) => {
    Society { meera, ravi, .. } = people
    people.hire(id, ravi, 5000)
    expect meera.put("/terms", `{"hold_percent":50,"guarantee_days":90}`).status() == 200
    job = correct(meera, id, "blockage")
    expect job.text_at("status") == "approved" and job.text_at("contractor") == ravi.id
    expect job.json_at("quote")
      == `{"fee":5000,"hold_percent":20,"guarantee_days":180,"trial_days":0}`
    expect report(ravi, id).text_at("first_symptom") == "noise"
    expect meera.get("/repairs").text_at("items.0.symptom") == "blockage"
    expect people.fee_parts(id) == (4000, 1000, 0) and people.guarantee_ends(id) == 180

    asha = society_after(day * 30).asha
    again = complain(asha, "stack", "blockage")
    expect again.text_at("job.kind") == "return_visit"
      and again.text_at("job.contractor") == ravi.id
    expect not again.contains("first_symptom")
    expect complain(asha, "stack", "noise").text_at("job.kind") == "paid"
  })
}

test "a job has its first symptom for as long as that differs from its symptom" {
  with_noise((Society { meera, .. }, id) => {
    uncorrected = meera.get("/jobs/{id}")
    expect not uncorrected.contains("first_symptom")
    expect correct(meera, id, "noise").body == uncorrected.body
    for symptom in ["smell", "blockage", "blockage"] {
      job = correct(meera, id, symptom)
      expect job.text_at("symptom") == symptom and job.text_at("first_symptom") == "noise"
    }

    expect correct(meera, id, "noise").body == uncorrected.body
  })
}

test "a correction needs a treasurer, a known symptom and a job" {
  with_noise((Society { meera, asha, ravi, .. }, id) => {
    expect quote(ravi, id, 5000).status() == 200
    for other in [ravi.client, asha] {
      for job in [id, "nothing"] { expect correct(other, job, "blockage").status() == 403 }
    }

    expect correct(meera, id, "damp").status() == 400
    expect meera.post("/jobs/{id}/correct", "\{}").status() == 400
    expect correct(meera, "nothing", "blockage").status() == 404
    expect meera.get("/jobs/{id}").text_at("symptom") == "noise"
  })
}

fn expect_not_correctable(treasurer: TestClient, id: Str) {
  for symptom in Symptom.all {
    expect conflict_in(correct(treasurer, id, symptom.name)) == "not_correctable"
  }
}

test "a fixed job, a return visit, a replacement and a canceled job can't be corrected" {
  with_noise((people, id) => {
    Society { meera, asha, ravi, .. } = people
    people.have_fixed(id, ravi, 5000)
    expect_not_correctable(meera, id)
    visit = job_from(asha, "stack", "noise")
    expect_not_correctable(meera, visit)
    expect refuse(ravi.client, visit).text_at("kind") == "replacement"
    expect_not_correctable(meera, visit)
    smell = job_from(asha, "stack", "smell")
    expect cancel(meera, smell).status() == 200
    expect_not_correctable(meera, smell)
  })
}

test "a corrected job's trial waits for those who complained of its first symptom" {
  with_noise((people, id) => {
    Society { meera, asha, bina, ravi, .. } = people
    expect set_terms(meera, 180, 14).status() == 200
    expect job_from(bina, "stack", "noise") == id
    expect quote(ravi, id, 5000).status() == 200
    expect correct(meera, id, "blockage").text_at("status") == "claimed"
    expect approve(meera, id, ravi, 5000).status() == 200
    expect report(ravi, id).status() == 200
    expect confirm(asha, id).status() == 200
    expect people.fee_parts(id) == (0, 5000, 0)
    expect confirm_for(meera, id, "201").status() == 200
    expect people.fee_parts(id) == (4000, 1000, 0)
  })
}

test "a job isn't corrected to a symptom that has its own job, even its first" {
  with_noise((Society { meera, bina, .. }, id) => {
    corrected = correct(meera, id, "blockage")
    other = job_from(bina, "stack", "noise")
    expect conflict_in(correct(meera, id, "noise")) == "other_job"
    expect meera.get("/jobs/{id}").body == corrected.body
    expect cancel(meera, other).status() == 200
    expect correct(meera, id, "noise").status() == 200
  })
}

test "a job that's corrected to a guaranteed symptom goes back unpaid, even once that has ended" {
  with_repair(first => {
    repair = first.meera.get("/repairs").text_at("items.0.id")
    var people = society_after(day * 179)
    id = job_from(people.asha, "stack", "seepage")
    people.hire(id, people.ravi, 5000)
    opened_at = people.meera.get("/jobs/{id}").text_at("opened_at")
    complaints = people.meera.get("/jobs/{id}/complaints")

    people = society_after(day * 2)
    job = correct(people.meera, id, "leak")
    expect job.status() == 200 and job.text_at("id") == id and job.text_at("opened_at") == opened_at
    expect job.text_at("kind") == "return_visit" and job.text_at("status") == "sent_back"
    expect job.text_at("contractor") == people.ravi.id and job.text_at("failed_repair") == repair
    expect job.text_at("first_symptom") == "seepage" and not job.contains("quote")
    expect people.meera.get("/jobs/{id}/complaints").body == complaints.body
    expect people.fee_parts(repair) == (5000, 0, 0)

    kill()
    start([])
    expect job_from(people.bina) == id
    expect conflict_in(refuse(society_after(day * 7 - 1m).meera, id)) == "too_soon"
    people = society_after(1m)
    expect refuse(people.meera, id).status() == 200
    expect conflict_in(quote(people.ravi, id, 3000)) == "own_guarantee"
    people.have_fixed(id, people.salim, 3000)
    expect people.fee_sources(id) == (0, 3000)
  })
}

test "a job that opened after a guarantee had ended stays paid when it's corrected" {
  with_repair(_ => {
    Society { meera, bina, .. } = society_after(day * 180)
    expect correct(meera, job_from(bina, "stack", "smell"), "leak").text_at("kind") == "paid"
  })
}

test "a correction that sends a contractor back fails their trial" {
  with_trial((_, repair) => {
    var people = society_after(day * 5)
    id = job_from(people.asha, "wall", "seepage")
    expect quote(people.salim, id, 2000).status() == 200
    people = society_after(day)
    job = correct(people.meera, id, "leak")
    expect job.status() == 200 and job.text_at("status") == "sent_back"
    expect job.text_at("contractor") == people.ravi.id
    expect_not_correctable(people.meera, id)

    people = society_after(day * 14)
    expect people.fee_parts(repair) == (0, 5000, 0)
    expect refuse(people.ravi.client, id).status() == 200
    people.have_fixed(id, people.salim, 5000)
    expect people.fee_parts(repair) == (0, 0, 5000)
    expect people.meera.get("/totals").int_at("money.paid_by_society") == 5000
  })
}

test "canceling a corrected job revives the trial that it failed, which then passes at once" {
  with_server(() => {
    var people = society()
    expect set_terms(people.meera, 180, 14).status() == 200
    repair = job_from(people.asha)
    people.have_fixed(repair, people.ravi, 1001)
    id = job_from(society_after(day * 5).asha, "stack", "seepage")
    expect correct(society_after(day).meera, id, "leak").status() == 200
    people = society_after(day * 14)
    expect people.fee_parts(repair) == (0, 1001, 0)

    job = cancel(people.meera, id)
    expect job.text_at("kind") == "return_visit" and job.text_at("status") == "canceled"
    expect job.text_at("first_symptom") == "seepage"
    expect people.fee_parts(repair) == (800, 201, 0) and people.trial_ends(repair) is none
  })
}

test "the treasurer is told to cancel a job whose fault has been taken up since it opened" {
  with_repair(_ => {
    id = job_from(society_after(day * 10).asha, "stack", "seepage")
    var people = society_after(day)
    visit = job_from(people.bina)
    waiting = correct(people.meera, id, "leak")
    expect report(society_after(day).ravi, visit).status() == 200
    people = society_after(day)
    mended = correct(people.meera, id, "leak")
    expect conflict_in(waiting) == "other_job" and conflict_in(mended) == "guaranteed"
    for reply in [waiting, mended] { expect reply.text_at("message").contains("cancel") }

    job = people.meera.get("/jobs/{id}")
    expect job.text_at("kind") == "paid" and job.text_at("status") == "open"
    expect job.text_at("symptom") == "seepage"
  })
}

test "when a correction and a complaint name one symptom at once, it gets one job" {
  with_noise((Society { meera, bina, .. }, id) => {
    replies = simulate(only: [], () => tasks.map_index(2, i => {
      if i == 0 { correct(meera, id, "blockage") } else { complain(bina, "stack", "blockage") }
    }))

    symptom = meera.get("/jobs/{id}").text_at("symptom")
    outcome = (replies[0].status(), symptom, replies[1].text_at("job.id") == id)
    expect outcome == (200, "blockage", true) or outcome == (409, "noise", false)
  })
}

test "when a guaranteed leak's job is corrected and reported at once, it's paid or free, not both" {
  with_repair(people => {
    Society { meera, asha, ravi, .. } = people
    id = job_from(asha, "stack", "seepage")
    people.hire(id, ravi, 3000)
    statuses = simulate(only: [], () => tasks.map_index(2, i => {
      if i == 0 { correct(meera, id, "leak").status() } else { report(ravi, id).status() }
    }))

    kind = meera.get("/jobs/{id}").text_at("kind")
    outcome = (statuses, kind, meera.get("/totals").int_at("money.fee"))
    expect outcome == ([200, 200], "return_visit", 5000) or outcome == ([409, 200], "paid", 8000)
  })
}

test "when a job is corrected and reported at once, its repair has the job's symptom" {
  with_noise((people, id) => {
    Society { meera, ravi, .. } = people
    people.hire(id, ravi, 5000)
    statuses = simulate(only: [], () => tasks.map_index(2, i => {
      if i == 0 { correct(meera, id, "blockage").status() } else { report(ravi, id).status() }
    }))

    symptom = meera.get("/jobs/{id}").text_at("symptom")
    expect (statuses, symptom) == ([200, 200], "blockage")
      or (statuses, symptom) == ([409, 200], "noise")
    expect meera.get("/repairs").text_at("items.0.symptom") == symptom
    expect people.fee_parts(id) == (4000, 1000, 0)
  })
}

test "totals show what each fixture has cost, and what each contractor is owed" {
  with_repair(people => {
    Society { meera, asha, ravi, salim, .. } = people
    id = job_from(asha)
    _ = refuse(ravi.client, id)
    people.have_fixed(id, salim, 3000)
    people.have_fixed(job_from(asha, "wall", "crack"), salim, 500)

    stack = meera.get("/totals?fixture=stack")
    expect stack.int_at("repairs") == 2
    expect stack.json_at("money")
      == `{"fee":8000,"released":6400,"held":600,"forfeited":1000,"recovered":1000,"paid_by_society":7000}`
    expect meera.get("/totals").int_at("money.fee") == 8500
    expect meera.get("/repairs?fixture=stack&contractor={salim.id}").int_at("items.size") == 1
    expect salim.client.get("/totals").int_at("money.held") == 700
    expect salim.client.get("/totals?contractor={ravi.id}").int_at("money.fee") == 0
    expect asha.get("/totals").int_at("money.fee") == 0
  })
}

test "a mistyped filter gets 400, and not a believable answer" {
  with_repair((Society { meera, asha, ravi, salim, .. }) => {
    for (path, name) in [
      ("/totals?fixtur=pipe", "fixtur"),
      ("/totals?limit=5", "limit"),
      ("/jobs?symptom=leak", "symptom"),
      ("/totals?contractor=ravi", "contractor"),
      ("/repairs?fixture=stac", "fixture"),
    ] {
      reply = meera.get(path)
      expect_bad_parameter(reply, name)
      expect reply.text_at("message").contains(name)
    }

    expect meera.get("/repairs?fixture=stack&limit=5").int_at("items.size") == 1
    for filter in ["fixture=wall", "contractor={salim.id}"] {
      expect meera.get("/totals?{filter}").json_at("money")
        == `{"fee":0,"released":0,"held":0,"forfeited":0,"recovered":0,"paid_by_society":0}`
    }

    expect meera.delete("/people/{ravi.id}/role").status() == 204
    expect meera.get("/totals?contractor={ravi.id}").json_at("money")
      == `{"fee":5000,"released":4000,"held":1000,"forfeited":0,"recovered":0,"paid_by_society":5000}`
    expect asha.get("/jobs?fixture=stac").int_at("items.size") == 0
    expect_bad_parameter(asha.get("/jobs?fixtur=stack"), "fixtur")
  })
}

table Listing | takes: List<Text> {
  jobs        | ["fixture", "contractor", "status", "from", "limit"]
  repairs     | ["fixture", "contractor", "from", "limit"]
  totals      | ["fixture", "contractor"]
}

// Every slip of one letter: left out, doubled or made a capital.
fn typos_of(word: Str) -> List<Text> {
  List.filled_by(word.size, at => at).flat_map(at => {
    (head, letter, tail) = (word[..at], word[at..at + 1], word[at + 1..])
    ["{head}{tail}", "{head}{letter}{letter}{tail}", "{head}{letter.upper_ascii()}{tail}"]
  })
}

test "a list or a total answers only to the parameters that it takes" (drawn: List<Text>) {
  listing = each(Listing.all)
  with_server(() => {
    meera = log_in("meera").client
    for name in drawn + Listing.jobs.takes + listing.takes.flat_map(it => typos_of(it)) {
      if listing.takes.has(name) { continue }
      reply = meera.get("/{listing}?fixture=&{name.percent_encode()}=")
      if name.is_empty() { expect reply.status() == 400 } else { expect_bad_parameter(reply, name) }
    }

    every_one = listing.takes.map(name => if name == "limit" { "limit=1" } else { "{name}=" })
    expect meera.get("/{listing}?{every_one.join("&")}").status() == 200
  })
}

test "a treasurer's filter has to name something, and nobody else learns whether it does" {
  listing = each(Listing.all)
  with_repair((Society { meera, bina, ravi, salim, .. }) => {
    for (name, right) in [("fixture", "stack"[..]), ("contractor", ravi.id[..])] {
      expect meera.get("/{listing}?{name}={right}").status() == 200
      for wrong in typos_of(right).filter(it => it != right) + ["ravi", "{right}%20"] {
        path = "/{listing}?{name}={wrong}"
        expect_bad_parameter(meera.get(path), name)
        for other in [bina, salim.client] { expect other.get(path).status() == 200 }
      }
    }
  })
}

test "a fixture's id that won't do gets 400, which says what one may be" {
  (id, body) = (each("X", "a_b", "a".repeat(65)), each(`{"kind":"pipe","apartments":[]}`, "\{}"))
  with_server(() => {
    reply = log_in("meera").client.put("/fixtures/{id}", body)
    expect_bad_parameter(reply, "id")
    expect reply.text_at("message").contains("1 to 64 small letters, digits and hyphens")
  })
}

test "a bad id or parameter is refused before the caller's role is, and an unknown fixture after" {
  with_server(() => {
    Society { meera, asha, .. } = society()
    pipe = `{"kind":"pipe","apartments":["101"]}`
    expect asha.put("/fixtures/X", pipe).status() == 400
    expect asha.put("/fixtures/x", pipe).status() == 403

    stranger = sign_up("dev").client
    expect_bad_parameter(stranger.get("/totals?fixtur=stack"), "fixtur")
    unknown = stranger.get("/totals?fixture=stac")
    expect unknown.status() == 403 and unknown.text_at("error") == "not_admitted"

    for path in ["/totals?fixture=wall&fixture=stack", "/jobs?limit=0", "/jobs?limit=201"] {
      expect meera.get(path).status() == 400
    }

    expect meera.get("/fixtures?colour=red").status() == 200
  })
}

// Plays a scene twice, and compares all that outsiders are sent, by every route that reads the
// board.
fn in_two_worlds(steps: concurrent fn(edit two_worlds.Worlds)) {
  two_worlds.run(with_server, steps, except: ["POST /me/password"])
}

// Residents who do and don't share the stack, a third contractor, and someone with no role.
fn bystanders(people: Society) -> List<TestClient> {
  [people.asha, people.cyrus, people.add_contractor("imran").client, sign_up("dev").client]
}

type Progress = claimed | approved | fixed

fn work_for(people: Society, contractor: Person, id: Str, fee: Int, progress: Progress) -> Reply {
  claimed = quote(contractor, id, fee)
  if progress is :claimed { return claimed }
  approved = approve(people.meera, id, contractor, fee)
  if progress is :approved { approved } else { report(contractor, id) }
}

fn try_every_step(client: TestClient, id: Str) {
  _ = client.delete("/jobs/{id}/claim")
  _ = client.post("/jobs/{id}/report", `{"work":"Resealed the joint"}`)
  _ = refuse(client, id)
  _ = confirm(client, id)
}

test "residents and rivals can't tell what a contractor charges" {
  set_time_limit(5m)
  progress = each(Progress.all)
  in_two_worlds(worlds => {
    people = society()
    id = job_from(people.asha)
    outsiders = bystanders(people) + [people.salim.client]
    _ = worlds.secretly_either(
      owner: people.ravi.client,
      outsiders,
      () => work_for(people, people.ravi, id, 5000, progress),
      () => work_for(people, people.ravi, id, 123_456, progress),
    )

    // Each of them guesses the fee, and is right in one world.
    for outsider in outsiders {
      _ = approve(outsider, id, people.ravi, 5000)
      try_every_step(outsider, id)
    }

    worlds.also_get(["/repairs?limit=1", "/jobs?limit=1", "/totals?contractor={people.ravi.id}"])
  })
}

test "bystanders can't tell whether a replacement left any money to release" {
  set_time_limit(5m)
  in_two_worlds(worlds => {
    people = society()
    expect people.meera.put("/terms", `{"hold_percent":20,"guarantee_days":1}`).status() == 200
    (id, outsiders) = (job_from(people.asha), bystanders(people))
    _ = worlds.secretly_either(
      owner: people.ravi.client,
      outsiders,
      () => work_for(people, people.ravi, id, 5000, :fixed),
      () => work_for(people, people.ravi, id, 50_000, :fixed),
    )

    people.have_fixed(people.refused_leak("stack", people.ravi), people.salim, 3000)
    move_clock(day * 2)
    wait(5s)
    expect complain(people.asha).text_at("job.kind") == "paid"
    for outsider in outsiders { try_every_step(outsider, id) }
  })
}

test "a resident who confirms can't tell whether the trial has any money left to release" {
  set_time_limit(5m)
  in_two_worlds(worlds => {
    people = society()
    expect set_terms(people.meera, 180, 14).status() == 200
    (id, outsiders) = (job_from(people.asha), [people.asha, people.bina])
    _ = worlds.secretly_either(
      owner: people.ravi.client,
      outsiders,
      () => work_for(people, people.ravi, id, 500, :fixed),
      () => work_for(people, people.ravi, id, 50_000, :fixed),
    )

    _ = people.repair_pipe("a", people.ravi, 1000)
    people.have_fixed(people.refused_leak("a", people.ravi), people.salim, 3000)
    for outsider in outsiders { try_every_step(outsider, id) }
  })
}

test "a replacement's contractor learns nothing more if the refuser's money covers the fee" {
  set_time_limit(5m)
  in_two_worlds(worlds => {
    people = society()
    id = job_from(people.asha)
    _ = worlds.secretly_either(
      owner: people.ravi.client,
      outsiders: [people.salim.client],
      () => work_for(people, people.ravi, id, 15_000, :fixed),
      () => work_for(people, people.ravi, id, 50_000, :fixed),
    )

    people.have_fixed(people.refused_leak("stack", people.ravi), people.salim, 3000)
    try_every_step(people.salim.client, id)
  })
}

test "a refuser can't tell the fee of a replacement that took all of their money" {
  set_time_limit(5m)
  in_two_worlds(worlds => {
    people = society()
    people.have_fixed(job_from(people.asha), people.ravi, 5000)
    id = people.refused_leak("stack", people.ravi)
    _ = worlds.secretly_either(
      owner: people.salim.client,
      outsiders: [people.ravi.client, people.asha],
      () => work_for(people, people.salim, id, 1000, :fixed),
      () => work_for(people, people.salim, id, 9000, :fixed),
    )

    for outsider in [people.ravi.client, people.asha] { try_every_step(outsider, id) }
  })
}

test "a resident can't tell that a neighbour has complained" {
  set_time_limit(5m)
  in_two_worlds(worlds => {
    Society { asha, bina, cyrus, .. } = society()
    id = job_from(asha)
    _ = worlds.secretly(owner: bina, outsiders: [asha, cyrus], () => complain(bina))
    for outsider in [asha, cyrus] { _ = confirm(outsider, id) }
    worlds.also_get(["/jobs/{id}/complaints?limit=1"])
  })
}

test "a resident and a rival can't tell which fixture a neighbour complained of" {
  set_time_limit(5m)
  in_two_worlds(worlds => {
    people = society()
    _ = people.repair_wall_and_stack(people.cyrus)
    visit = job_from(people.cyrus, "wall")
    outsiders = [people.bina, people.cyrus, people.salim.client]
    _ = worlds.secretly_either(
      owner: people.asha,
      outsiders,
      () => complain(people.asha, "wall"),
      () => complain(people.asha, "stack"),
    )

    for outsider in outsiders { try_every_step(outsider, visit) }
    worlds.also_get(["/jobs?fixture=stack", "/jobs?fixture=stack&limit=1", "/jobs?fixture=wall"])
  })
}

test "a treasurer who has stepped down can't get a fee from a stored reply" {
  with_server(() => {
    Society { meera, asha, ravi, .. } = society()
    dev = scene.admit(meera, "dev", `{"role":"treasurer"}`)
    retrying = dev.client.with_header("idempotency-key", "k")
    id = job_from(asha)
    _ = quote(ravi, id, 123_456)
    for _ in 0..2 {
      expect approve(retrying, id, ravi, 123_456).contains("123456")
    }

    expect meera.put("/people/{dev.id}/role", `{"role":"contractor"}`).status() == 204
    expect not approve(retrying, id, ravi, 123_456).contains("123456")
  })
}

// Adds a person in each role, and takes a leak through every step, for the next test to copy.
fn set_up_wing(name: Str) -> Customer {
  treasurer = scene.admit(log_in("meera").client, name, `{"role":"treasurer"}`).client
  resident = scene.admit(treasurer, "{name}1", `{"role":"resident","apartment":"101"}`).client
  first = scene.admit(treasurer, "{name}2", `{"role":"contractor"}`)
  second = scene.admit(treasurer, "{name}3", `{"role":"contractor"}`)
  removed = scene.admit(treasurer, "{name}4", `{"role":"treasurer"}`)
  _ = treasurer.delete("/people/{removed.id}/role")
  _ = treasurer.put("/terms", `{"hold_percent":20,"guarantee_days":2,"trial_days":1}`)
  _ = treasurer.put("/fixtures/{name}", `{"kind":"pipe","apartments":["101"]}`)

  var id = job_from(resident, name)
  for contractor in [first, second] {
    _ = quote(contractor, id, 9)
    _ = contractor.client.delete("/jobs/{id}/claim")
    _ = quote(contractor, id, 10)
    _ = approve(treasurer, id, contractor, 10)
    _ = report(contractor, id)
    _ = confirm(resident, id)
    id = job_from(resident, name)
    expect refuse(contractor.client, id).status() == 200
  }

  _ = cancel(treasurer, id)
  id = job_from(resident, name, "noise")
  expect correct(treasurer, id, "smell").status() == 200
  _ = cancel(treasurer, id)

  // This leaves jobs that are open, claimed, approved and sent back.
  for at, symptom in Symptom.all {
    id = job_from(resident, name, symptom.name)
    if at >= 1 { _ = quote(first, id, 10) }
    if at >= 2 { _ = approve(treasurer, id, first, 10) }
    if at >= 5 {
      _ = report(first, id)
      _ = complain(resident, name, symptom.name)
    }
  }

  change = json.object().put("password", "{name}5 password").put("new_password", "monsoon ledger")
  _ = sign_up("{name}5").client.post("/me/password", change.finish())

  var refused: List<(TestClient, Text)> = [
    (removed.client, "/* except /me /me/password /join /login /logout /healthz"),
    (first.client, "/jobs/:id/confirm"),
    (resident, "POST DELETE /jobs/* except /jobs/:id/confirm"),
  ]
  for client in [resident, first.client] {
    for route in [
      "/people/*", "PUT /fixtures/:id", "PUT /terms", "/jobs/:id/approve", "/jobs/:id/cancel",
      "/jobs/:id/correct",
    ] {
      refused.push((client, route))
    }
  }

  Customer { people: [treasurer, resident, first.client, second.client], refused }
}

test "each route refuses strangers, and roles that it isn't for" {
  set_time_limit(5m)
  access_test.run(with_server, set_up_wing, [:shared("/*")])
}

// The search replays its set-up in many orders, and does better with a short one. It has to leave
// no job unfinished, or the replayed complaint is refused, and so is every step after it.
fn set_up_search(name: Str) -> Customer {
  meera = log_in("meera").client
  refuser = scene.admit(meera, "{name}1", `{"role":"contractor"}`)
  rival = scene.admit(meera, "{name}2", `{"role":"contractor"}`)
  _ = meera.put("/terms", `{"hold_percent":20,"guarantee_days":1}`)
  _ = meera.put("/fixtures/{name}", `{"kind":"pipe","apartments":["101"]}`)
  complaint = json.object()
    .put("fixture", name)
    .put("symptom", "leak")
    .put("apartment", "101")
    .put("description", "Drips")
    .finish()
  for contractor in [refuser, rival] {
    id = meera.post("/complaints", complaint).text_at("job.id")
    if contractor.id == rival.id {
      _ = refuse(refuser.client, id)
      _ = set_terms(meera, 1, 1)
      _ = quote(rival, id, 9)
      _ = rival.client.delete("/jobs/{id}/claim")
    }

    _ = quote(contractor, id, 10)
    if contractor.id == refuser.id {
      for symptom in ["noise", "leak"] { expect correct(meera, id, symptom).status() == 200 }
    }

    _ = approve(meera, id, contractor, 10)
    expect report(contractor, id).status() == 200
    if contractor.id == rival.id { expect confirm_for(meera, id, "101").status() == 200 }
  }

  Customer { people: [meera, refuser.client, rival.client] }
}

test "no sequence of requests breaks a rule" (seed: request_search.Seed) {
  set_time_limit(5m)
  request_search.run(with_server, seed, set_up_search, except: ["POST /me/password"])
}

test "the server's money agrees with plain books, through a random run of jobs" (seed: u64) {
  set_time_limit(5m)
  with_server(() => walk.run(seed, has_trials: false))
}

test "the server's money agrees with plain books, through a random run of trials" (seed: u64) {
  set_time_limit(5m)
  with_server(() => walk.run(seed, has_trials: true))
}
