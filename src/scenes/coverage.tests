// Guarantees that cover more than one fixture.
import tasks
import server/scenarios { day, kill, start }
import ../main { with_server }
import ./scene {
  Person, Society, approve, complain, conflict_in, job_from, latest_fee, quote, refuse, report,
  report_fixing, society, society_after, with_repair,
}

with scenarios

// Ravi fixed a leak in the wall for 5,000. It's day 10, and he has been sent back to it. `steps`
// gets the ids of the repair and the visit.
fn with_return_visit(steps: fn(Society, Str, Str)) {
  with_server(() => {
    var people = society()
    repair = job_from(people.cyrus, "wall")
    people.have_fixed(repair, people.ravi, 5000)
    people = society_after(day * 10)
    steps(people, repair, job_from(people.cyrus, "wall"))
  })
}

fn added_fixtures(contractor: Person) -> Text {
  contractor.client.get("/repairs").json_at("items.0.added_fixtures")
}

test "a report can't name a fixture that isn't recorded" {
  with_server(() => {
    people = society()
    id = job_from(people.cyrus, "wall")
    people.hire(id, people.ravi, 5000)
    expect report_fixing(people.ravi, id, "roof").text_at("error") == "unknown_fixture"
    expect report_fixing(people.ravi, id, "stack").status() == 200
  })
}

test "a guarantee covers the pipe that was fixed as well as the wall that was wet" {
  with_server(() => {
    people = society()
    first = people.repair_wall_and_stack(people.cyrus)
    again = complain(people.bina, "stack")
    id = again.text_at("job.id")
    expect again.text_at("job.failed_repair") == first
    expect job_from(people.asha, "wall") == id

    // It's still the same failure after the guarantee ends, and Cyrus can follow its job.
    cyrus = society_after(day * 200).cyrus
    expect cyrus.get("/jobs/{id}").status() == 404
    expect job_from(cyrus, "wall") == id
    expect cyrus.get("/jobs/{id}").status() == 200
  })
}

test "a complaint that joins another fixture's return visit keeps the fixture that it named" {
  with_server(() => {
    first = society()
    _ = first.repair_wall_and_stack(first.asha)

    Society { meera, asha, bina, ravi, salim, .. } = society_after(day * 10)
    visit = job_from(asha, "wall")
    expect job_from(bina, "stack") == visit
    for party in [meera, ravi.client] {
      complaints = party.get("/jobs/{visit}/complaints")
      expect complaints.text_at("items.0.fixture") == "wall"
      expect complaints.text_at("items.1.fixture") == "stack"
    }

    for party in [meera, ravi.client, bina] {
      jobs = party.get("/jobs?fixture=stack")
      expect jobs.int_at("items.size") == 1 and jobs.text_at("items.0.id") == visit
    }

    for other in [asha, salim.client] {
      expect other.get("/jobs?fixture=stack").int_at("items.size") == 0
    }

    expect meera.get("/jobs?fixture=stack&status=open").int_at("items.size") == 0
    expect conflict_in(complain(asha, "stack")) == "already_reported"

    // Any contractor sees an open job's complaints.
    expect refuse(ravi.client, visit).status() == 200
    expect salim.client.get("/jobs?fixture=stack").text_at("items.0.id") == visit
  })
}

test "a leak that a replacement was paid for earns no second fee in its other fixture" {
  time_left = each(1h, day * 100)
  with_server(() => {
    var people = society()
    _ = people.repair_wall_and_stack(people.cyrus)

    people = society_after(day * 180 - time_left)
    replacement = job_from(people.cyrus, "wall")
    expect job_from(people.bina, "stack") == replacement
    expect refuse(people.ravi.client, replacement).status() == 200
    people.have_fixed(replacement, people.salim, 3000)

    // Bina makes the very same complaint a day later. Ravi's guarantee may have ended by then.
    Society { bina, salim, .. } = society_after(day)
    again = complain(bina, "stack")
    expect again.text_at("job.kind") == "return_visit"
    expect again.text_at("job.failed_repair") == replacement
    expect again.text_at("job.contractor") == salim.id
    expect salim.client.get("/repairs?fixture=stack").json_at("items.0.inherited_fixtures")
      == `["stack"]`
  })
}

test "neighbours share one job when the failed guarantee ends before an older one" {
  with_repair(people => {
    expect people.meera.put("/terms", `{"hold_percent":20,"guarantee_days":30}`).status() == 200
    replacement = people.refused_leak("stack", people.ravi)
    people.hire(replacement, people.salim, 3000)
    expect report_fixing(people.salim, replacement, "wall").status() == 200

    Society { bina, cyrus, .. } = society_after(day * 29)
    id = job_from(cyrus, "wall")
    expect job_from(bina, "stack") == id
    expect job_from(society_after(day * 2).asha, "stack") == id
  })
}

test "a complaint about the wall doesn't earn a second fee for the pipe" {
  with_repair(people => {
    id = job_from(people.cyrus, "wall")
    people.hire(id, people.salim, 5000)
    expect conflict_in(report_fixing(people.salim, id, "stack")) == "guaranteed"
    Society { bina, salim, .. } = society_after(day * 200)
    expect conflict_in(report_fixing(salim, id, "stack")) == "guaranteed"
    _ = complain(bina, "stack")
    expect conflict_in(report_fixing(salim, id, "stack")) == "other_job"
  })
}

test "a contractor can't get back to their own guaranteed pipe by way of the wall" {
  with_repair(people => {
    Society { asha, ravi, salim, .. } = people
    first = job_from(asha, "stack")
    _ = refuse(ravi.client, first)
    people.hire(first, salim, 3000)
    expect report_fixing(salim, first, "wall").status() == 200
    second = job_from(asha, "wall")
    _ = refuse(salim.client, second)
    expect conflict_in(quote(ravi, second, 3000)) == "own_guarantee"

    // Anyone else may name the pipe, since Salim's repair has taken over from Ravi's there.
    imran = people.add_contractor("imran")
    people.hire(second, imran, 3000)
    expect report_fixing(imran, second, "stack").status() == 200
  })
}

test "a contractor earns no fee from a job that took a complaint of their own guaranteed pipe" {
  with_repair(people => {
    Society { bina, cyrus, ravi, salim, .. } = people
    first = job_from(bina, "stack")
    _ = refuse(ravi.client, first)
    people.hire(first, salim, 3000)
    expect report_fixing(salim, first, "wall").status() == 200

    second = job_from(cyrus, "wall")
    expect job_from(bina, "stack") == second
    _ = refuse(salim.client, second)
    _ = quote(ravi, second, 4000)
    _ = approve(people.meera, second, ravi, 4000)
    _ = report(ravi, second)
    expect ravi.client.get("/totals").int_at("money.fee") == 5000
  })
}

test "a pipe that was fixed on a return visit earns no second fee" {
  with_return_visit((people, _, visit) => {
    expect report_fixing(people.ravi, visit, "stack").status() == 200
    Society { meera, bina, ravi, .. } = society_after(day)
    id = job_from(bina, "stack")
    _ = quote(ravi, id, 5000)
    _ = approve(meera, id, ravi, 5000)
    _ = report(ravi, id)
    expect meera.get("/totals").int_at("money.paid_by_society") == 5000
  })
}

test "a return visit's report adds its fixture to the guarantee, and changes nothing else" {
  restarts = each(false, true)
  with_return_visit((people, repair, visit) => {
    ends = people.meera.get("/repairs").text_at("items.0.guarantee_ends")
    expect added_fixtures(people.ravi) == "[]"
    expect report_fixing(people.ravi, visit, "stack").status() == 200
    if restarts {
      kill()
      start([])
    }

    Society { meera, bina, ravi, .. } = society_after(day)
    again = complain(bina, "stack")
    expect again.text_at("job.kind") == "return_visit"
    expect again.text_at("job.contractor") == ravi.id
    expect again.text_at("job.failed_repair") == repair
    expect meera.get("/repairs").int_at("items.size") == 1
    expect added_fixtures(ravi) == `["stack"]` and latest_fee(ravi) == (4000, 1000, 0)
    expect meera.get("/repairs?fixture=stack").text_at("items.0.guarantee_ends") == ends
    expect meera.get("/totals?fixture=stack").int_at("repairs") == 1
    expect complain(bina, "stack", "seepage").text_at("job.kind") == "paid"
  })
}

test "a replacement takes over a guarantee that a return visit added to" {
  with_return_visit((earlier, repair, visit) => {
    expect report_fixing(earlier.ravi, visit, "stack").status() == 200
    people = society_after(day)
    replacement = people.refused_leak("stack", people.ravi)
    expect conflict_in(quote(people.ravi, replacement, 3000)) == "own_guarantee"
    people.have_fixed(replacement, people.salim, 3000)
    expect people.fee_sources(replacement) == (1000, 2000)
    expect people.salim.client.get("/repairs").json_at("items.0.inherited_fixtures") == `["wall"]`
    expect added_fixtures(people.salim) == "[]"
    expect people.fee_parts(repair) == (4000, 0, 1000)

    // Ravi's guarantee covers the pipe too, but Salim's repair already has it.
    Society { cyrus, salim, .. } = society_after(day)
    again = complain(cyrus, "wall")
    expect again.text_at("job.kind") == "return_visit"
    expect again.text_at("job.contractor") == salim.id
    expect report_fixing(salim, again.text_at("job.id"), "stack").status() == 200
    expect added_fixtures(salim) == "[]"
  })
}

test "a return visit can't add a fixture that has its own job, and can be reported without it" {
  with_server(() => {
    people = society()
    people.have_fixed(job_from(people.cyrus, "wall"), people.ravi, 5000)
    expect complain(society_after(day * 5).bina, "stack").text_at("job.kind") == "paid"
    Society { meera, cyrus, ravi, .. } = society_after(day * 5)
    visit = job_from(cyrus, "wall")
    refused = report_fixing(ravi, visit, "stack")
    expect conflict_in(refused) == "other_job"
    expect meera.get("/jobs/{visit}").text_at("status") == "sent_back"
    expect report(ravi, visit).status() == 200
    expect added_fixtures(ravi) == "[]"
  })
}

test "a return visit can't add a fixture that's under another guarantee" {
  with_server(() => {
    var people = society()
    people.have_fixed(job_from(people.cyrus, "wall"), people.ravi, 5000)
    people = society_after(day)
    people.have_fixed(job_from(people.bina, "stack"), people.salim, 5000)
    people = society_after(day * 9)
    refused = report_fixing(people.ravi, job_from(people.cyrus, "wall"), "stack")
    expect conflict_in(refused) == "guaranteed"
    again = complain(society_after(day).bina, "stack")
    expect again.text_at("job.kind") == "return_visit"
    expect again.text_at("job.contractor") == people.salim.id
  })
}

test "each return visit may add a fixture, and complaints of any of them share a job" {
  with_return_visit((people, _, visit) => {
    expect people.meera.put("/fixtures/drain", `{"kind":"pipe","apartments":["201"]}`).status()
      == 200
    expect report_fixing(people.ravi, visit, "stack").status() == 200
    later = society_after(day * 10)
    expect report_fixing(later.ravi, job_from(later.cyrus, "wall"), "drain").status() == 200
    expect added_fixtures(later.ravi) == `["stack","drain"]`

    Society { bina, cyrus, ravi, .. } = society_after(day * 10)
    again = complain(bina, "drain")
    expect again.text_at("job.kind") == "return_visit"
    expect again.text_at("job.contractor") == ravi.id
    expect job_from(cyrus, "wall") == again.text_at("job.id")
  })
}

test "when a visit's report and a complaint name a pipe at once, it's guaranteed or paid, not both" {
  with_return_visit((Society { meera, bina, ravi, .. }, _, visit) => {
    replies = simulate(only: [], () => tasks.map_index(2, i => {
      if i == 0 { report_fixing(ravi, visit, "stack") } else { complain(bina, "stack") }
    }))

    outcome = (replies[0].status(), replies[1].text_at("job.kind"), added_fixtures(ravi))
    expect outcome == (200, "return_visit", `["stack"]`) or outcome == (409, "paid", "[]")
    expect meera.get("/jobs?fixture=stack").int_at("items.size") == 1
  })
}

test "when two return visits name one pipe at the same time, one guarantee gains it" {
  with_return_visit((people, _, visit) => {
    _ = people.repair_pipe("drain", people.salim, 5000)
    (contractors, visits) = ([people.ravi, people.salim], [visit, job_from(people.asha, "drain")])
    statuses = simulate(only: [], () => tasks.map_index(2, i => {
      report_fixing(contractors[i], visits[i], "stack").status()
    }))

    expect statuses.sorted() == [200, 409]
    for i in 0..2 {
      expect added_fixtures(contractors[i]) == if statuses[i] == 200 { `["stack"]` } else { "[]" }
    }
  })
}
