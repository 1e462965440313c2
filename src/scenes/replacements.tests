// Refusing a return visit, and who pays for the replacement.
import tasks
import server/scenarios { day, kill, start }
import ../main { with_server }
import ./scene {
  Person, Society, cancel, complain, conflict_in, job_from, latest_fee, quote, refuse, report,
  society, society_after, with_repair,
}

with scenarios

// Ravi has fixed pipe a for 5,000 and pipe b for 50,000. `steps` gets those repairs' ids.
fn with_two_repairs(steps: fn(Society, Str, Str)) {
  with_server(() => {
    people = society()
    a = people.repair_pipe("a", people.ravi, 5000)
    b = people.repair_pipe("b", people.ravi, 50_000)
    steps(people, a, b)
  })
}

test "a replacement is paid from the refuser's held money, and then the society's" {
  with_repair(people => {
    Society { bina, ravi, salim, .. } = people
    id = job_from(bina)
    for other in [bina, salim.client] { expect refuse(other, id).status() == 403 }
    expect refuse(ravi.client, id).text_at("kind") == "replacement"
    expect not salim.client.get("/jobs/{id}").contains("Not coming")
    expect latest_fee(ravi) == (4000, 1000, 0)

    people.have_fixed(id, salim, 3000)
    expect latest_fee(ravi) == (4000, 0, 1000)
    expect salim.client.get("/repairs").json_at("items.0.money")
      == `{"fee":3000,"released":2400,"held":600,"forfeited":0,"recovered":1000,"paid_by_society":2000}`
    expect complain(bina).text_at("job.contractor") == salim.id
  })
}

test "a replacement is paid from the refuser's other repairs before the society pays" {
  with_two_repairs((people, a, b) => {
    replacement = people.refused_leak("a", people.ravi)
    people.have_fixed(replacement, people.salim, 6000)
    expect people.fee_sources(replacement) == (6000, 0)
    expect people.fee_parts(replacement) == (4800, 1200, 0)
    expect people.fee_parts(a) == (4000, 0, 1000)
    expect people.fee_parts(b) == (40_000, 5000, 5000)
    expect society_after(day * 180).fee_parts(b) == (45_000, 0, 5000)
  })
}

test "a costly replacement takes nobody else's money, no later earnings and no guarantee" {
  with_two_repairs((people, _, b) => {
    c = people.repair_pipe("c", people.add_contractor("imran"), 10_000)
    replacement = people.refused_leak("a", people.ravi)
    people.have_fixed(replacement, people.salim, 15_000)
    expect people.fee_sources(replacement) == (11_000, 4000)
    expect people.fee_parts(b) == (40_000, 0, 10_000)
    expect people.fee_parts(c) == (8000, 2000, 0)

    later = society_after(day)
    again = complain(later.asha, "b")
    expect again.text_at("job.kind") == "return_visit"
    expect again.text_at("job.contractor") == later.ravi.id
    expect later.fee_parts(later.repair_pipe("d", later.ravi, 5000)) == (4000, 1000, 0)
    expect later.fee_sources(replacement) == (11_000, 4000)
  })
}

test "a cheap replacement leaves the refuser's other repairs alone" {
  with_two_repairs((people, a, b) => {
    people.have_fixed(people.refused_leak("a", people.ravi), people.salim, 600)
    expect people.fee_parts(a) == (4000, 400, 600)
    expect people.fee_parts(b) == (40_000, 10_000, 0)
  })
}

test "when a replacement fails too, only the latest refuser pays" {
  with_repair(people => {
    Society { meera, asha, ravi, salim, .. } = people
    pipe = meera.get("/repairs").text_at("items.0.id")
    wall = job_from(asha, "wall")
    people.have_fixed(wall, ravi, 50_000)
    first = people.refused_leak("stack", ravi)
    people.have_fixed(first, salim, 3000)
    expect people.fee_parts(pipe) == (4000, 0, 1000)
    expect people.fee_parts(wall) == (40_000, 8000, 2000)

    second = people.refused_leak("stack", salim)
    people.have_fixed(second, people.add_contractor("imran"), 2000)
    expect people.fee_sources(second) == (600, 1400)
    expect people.fee_parts(first) == (2400, 0, 600)
    expect people.fee_parts(wall) == (40_000, 8000, 2000)
  })
}

test "after the failed repair, money comes from the guarantee that ends first" {
  with_server(() => {
    var people = society()
    b = people.repair_pipe("b", people.ravi, 10_000)
    expect people.meera.put("/terms", `{"hold_percent":20,"guarantee_days":30}`).status() == 200
    people = society_after(day)
    c = people.repair_pipe("c", people.ravi, 10_000)
    a = people.repair_pipe("a", people.ravi, 5000)
    people = society_after(day)
    people.have_fixed(people.refused_leak("a", people.ravi), people.salim, 4000)
    expect people.fee_parts(a) == (4000, 0, 1000)
    expect people.fee_parts(c) == (8000, 0, 2000)
    expect people.fee_parts(b) == (8000, 1000, 1000)
  })
}

test "money is taken from a repair that awaits its own replacement, and stays taken" {
  with_server(() => {
    people = society()
    a = people.repair_pipe("a", people.ravi, 5000)
    b = people.repair_pipe("b", people.ravi, 5000)
    first = people.refused_leak("a", people.ravi)
    second = people.refused_leak("b", people.ravi)
    people.have_fixed(first, people.salim, 1500)
    expect people.fee_sources(first) == (1500, 0)
    expect people.fee_parts(b) == (4000, 500, 500)

    people.have_fixed(second, people.add_contractor("imran"), 3000)
    expect people.fee_sources(second) == (500, 2500)
    for id in [a, b] { expect people.fee_parts(id) == (4000, 0, 1000) }
    kill()
    start([])
    for id in [a, b] { expect people.fee_parts(id) == (4000, 0, 1000) }
  })
}

test "two replacements that are reported at the same time don't recover the same money" {
  with_two_repairs((people, a, b) => {
    contractors = [people.salim, people.add_contractor("imran")]
    jobs = ["a", "b"].map(pipe => people.refused_leak(pipe, people.ravi))
    for i in 0..2 { people.hire(jobs[i], contractors[i], 6000) }
    statuses =
      simulate(only: [], () => tasks.map_index(2, i => report(contractors[i], jobs[i]).status()))
    expect statuses == [200, 200]
    expect jobs.map(id => people.fee_sources(id)).sorted() == [(5000, 1000), (6000, 0)]
    expect people.fee_parts(a) == (4000, 0, 1000)
    expect people.fee_parts(b) == (40_000, 0, 10_000)
  })
}

test "refusing after the guarantee has ended saves neither the held money nor the job" {
  with_repair(_ => {
    id = job_from(society_after(day * 179).bina)
    expect refuse(society_after(day * 2).ravi.client, id).status() == 200
    people = society_after(day * 30)
    expect conflict_in(quote(people.ravi, id, 300)) == "own_guarantee"
    people.have_fixed(id, people.salim, 300)
    expect latest_fee(society_after(1s).ravi) == (4700, 0, 300)
  })
}

test "the treasurer records a refusal only after a week of silence" {
  with_repair(people => {
    id = job_from(people.bina)
    expect conflict_in(refuse(society_after(day * 7 - 1m).meera, id)) == "too_soon"
    expect refuse(society_after(1m).meera, id).text_at("refusal.contractor") == people.ravi.id
    expect report(people.ravi, id).status() == 403
  })
}

test "a removed contractor is still sent back, and is replaced after a week" {
  with_repair(first => {
    repair = first.meera.get("/repairs").text_at("items.0.id")
    expect first.meera.delete("/people/{first.ravi.id}/role").status() == 204
    var people = society_after(day * 10)
    filed = complain(people.asha)
    id = filed.text_at("job.id")
    expect filed.text_at("job.status") == "sent_back"
    expect filed.text_at("job.contractor") == people.ravi.id
    own = refuse(people.ravi.client, id)
    expect own.status() == 403 and own.text_at("error") == "not_admitted"

    expect conflict_in(refuse(society_after(day * 6).meera, id)) == "too_soon"
    people = society_after(day)
    expect refuse(people.meera, id).status() == 200
    people.have_fixed(id, people.salim, 600)
    expect people.fee_parts(repair) == (4000, 400, 600)
    expect society_after(day * 163).fee_parts(repair) == (4400, 0, 600)
  })
}

test "a contractor who becomes a resident sees their money and can refuse, but can't report" {
  with_repair((Society { meera, asha, ravi, .. }) => {
    id = job_from(asha)
    resident = `{"role":"resident","apartment":"201"}`
    expect meera.put("/people/{ravi.id}/role", resident).status() == 204
    expect ravi.client.get("/totals").json_at("money")
      == `{"fee":5000,"released":4000,"held":1000,"forfeited":0,"recovered":0,"paid_by_society":5000}`
    reported = report(ravi, id)
    expect reported.status() == 403 and reported.text_at("error") == "not_contractor"

    job = refuse(ravi.client, id)
    expect job.status() == 200
    expect job.text_at("kind") == "replacement" and job.text_at("status") == "open"
  })
}

test "two contractors can't take turns being paid for one leak" {
  with_repair(people => {
    Society { bina, ravi, salim, .. } = people
    first = job_from(bina)
    _ = refuse(ravi.client, first)
    people.have_fixed(first, salim, 3000)
    second = job_from(bina)
    _ = refuse(salim.client, second)
    for contractor in [ravi, salim] {
      expect conflict_in(quote(contractor, second, 3000)) == "own_guarantee"
    }
  })
}

test "when a replacement is reported and canceled at the same time, the money follows the winner" {
  with_repair(people => {
    Society { meera, bina, ravi, salim, .. } = people
    id = job_from(bina)
    _ = refuse(ravi.client, id)
    people.hire(id, salim, 300)
    statuses = simulate(only: [], () => tasks.map_index(2, i => {
      if i == 0 { return report(salim, id).status() }
      cancel(meera, id).status()
    }))

    expect statuses == [200, 409] or statuses == [403, 200]
    expect latest_fee(ravi) == if statuses[0] == 200 { (4000, 700, 300) } else { (4000, 1000, 0) }
  })
}

test "whatever fails, an acknowledged report is kept, and a retry doesn't forfeit twice" {
  with_repair(people => {
    Society { bina, ravi, salim, .. } = people
    id = job_from(bina)
    _ = refuse(ravi.client, id)
    people.hire(id, salim, 300)
    retrying = Person { ..salim, client: salim.client.with_header("idempotency-key", "k") }
    first = simulate(() => report(retrying, id))
    if first.end is :status(200) { expect latest_fee(ravi) == (4000, 700, 300) }

    expect report(retrying, id).status() == 200
    expect latest_fee(ravi) == (4000, 700, 300) and latest_fee(salim) == (240, 60, 0)
  })
}
