// Sending a contractor back, and how long their visit has to hold.
import server/scenarios { day, move_clock }
import ./scene {
  Society, cancel, complain, confirm, conflict_in, job_from, latest_fee, quote, report,
  society_after, with_repair,
}

with scenarios

test "a neighbour's complaint of the same leak goes back to its contractor, unpaid" {
  with_repair((Society { meera, bina, ravi, salim, .. }) => {
    books = meera.get("/repairs")
    filed = complain(bina)
    id = filed.text_at("job.id")
    expect filed.text_at("job.kind") == "return_visit"
    expect filed.text_at("job.failed_repair") == books.text_at("items.0.id")
    expect ravi.client.get("/jobs?status=sent_back&contractor={ravi.id}").text_at("items.0.id")
      == id
    expect meera.get("/jobs?contractor={salim.id}").int_at("items.size") == 0
    expect conflict_in(quote(ravi, id, 100)) == "own_guarantee"
    expect conflict_in(quote(salim, id, 100)) == "not_open"
    expect report(salim, id).status() == 403
    expect report(ravi, id).text_at("status") == "fixed"
    expect meera.get("/repairs").body == books.body
    expect complain(bina).text_at("job.kind") == "return_visit"
  })
}

test "a fixture that's recorded again keeps its guarantee, for those who share it now" {
  with_repair((Society { meera, asha, bina, ravi, .. }) => {
    repair = meera.get("/repairs").text_at("items.0.id")
    expect meera.put("/fixtures/stack", `{"kind":"pipe","apartments":["201","102"]}`).status()
      == 200
    unshared = complain(asha)
    expect unshared.status() == 422 and unshared.text_at("error") == "not_shared"
    filed = complain(bina)
    expect filed.text_at("job.kind") == "return_visit"
      and filed.text_at("job.contractor") == ravi.id

    jobs = asha.get("/jobs")
    expect jobs.int_at("items.size") == 1 and jobs.text_at("items.0.id") == repair
    expect asha.get("/jobs/{filed.text_at("job.id")}").status() == 404
  })
}

test "another symptom, another fixture or an ended guarantee makes a paid job" {
  with_repair(people => {
    expect complain(people.asha, "stack", "blockage").text_at("job.kind") == "paid"
    expect complain(people.asha, "wall", "leak").text_at("job.kind") == "paid"
    expect complain(society_after(day * 180).asha).text_at("job.kind") == "paid"
  })
}

test "a return visit keeps the money held past the guarantee, until it's made or canceled" {
  is_made = each(true, false)
  with_repair(_ => {
    id = job_from(society_after(day * 179).bina)
    Society { meera, ravi, .. } = society_after(day * 30)
    expect latest_fee(ravi) == (4000, 1000, 0)
    ended = if is_made { report(ravi, id) } else { cancel(meera, id) }
    expect ended.status() == 200
    if is_made {
      expect latest_fee(society_after(day * 14 - 1m).ravi) == (4000, 1000, 0)
      move_clock(1m)
    }

    expect latest_fee(society_after(1s).ravi) == (5000, 0, 0)
  })
}

test "without trials, a return visit has to hold for 14 days before the money is released" {
  with_repair(first => {
    repair = first.meera.get("/repairs").text_at("items.0.id")
    var people = society_after(day * 100)
    expect report(people.ravi, job_from(people.asha)).status() == 200
    expect people.guarantee_ends(repair) == 180

    late = job_from(society_after(day * 79).asha)
    people = society_after(day * 2)
    expect report(people.ravi, late).status() == 200
    people = society_after(0s)
    expect people.fee_parts(repair) == (4000, 1000, 0)
    expect people.guarantee_ends(repair) == 195 and people.trial_ends(repair) is none
    expect conflict_in(confirm(people.asha, late)) == "not_on_trial"

    people = society_after(day * 13)
    last = job_from(people.asha)
    expect people.failed_visits(repair) == 0
    expect report(people.ravi, last).text_at("kind") == "return_visit"
    expect society_after(day * 14 - 1m).fee_parts(repair) == (4000, 1000, 0)
    people = society_after(1m)
    expect people.fee_parts(repair) == (5000, 0, 0)
    expect complain(people.asha).text_at("job.kind") == "paid"
  })
}
