// A paid job, from its complaint to the release of its fee.
import tasks
import server/scenarios { day, kill, move_clock, start }
import ../main { with_server }
import ./scene {
  Society, approve, cancel, complain, conflict_in, job_from, latest_fee, quote, report, society,
  society_after,
}

with scenarios

test "neighbours who complain of one leak at the same time share one job" {
  with_server(() => {
    Society { meera, asha, bina, .. } = society()
    neighbours = [asha, bina]
    replies = simulate(only: [], () => tasks.map_index(2, i => complain(neighbours[i])))
    expect replies[0].text_at("job.id") == replies[1].text_at("job.id")
    expect replies.count(reply => reply.json_at("joined") == "true") == 1
    expect meera.get("/jobs").int_at("items.size") == 1
  })
}

test "a complaint comes once from an apartment that shares the fixture" {
  with_server(() => {
    Society { meera, asha, cyrus, ravi, .. } = society()
    expect complain(cyrus).text_at("error") == "not_shared"
    expect complain(asha, "roof").text_at("error") == "not_shared"
    expect complain(ravi.client).status() == 403
    expect complain(meera).status() == 400

    for_101 = `{"fixture":"stack","symptom":"leak","description":"By phone","apartment":"101"}`
    expect cyrus.post("/complaints", for_101).status() == 403
    expect meera.post("/complaints", for_101).status() == 201
    expect conflict_in(complain(asha)) == "already_reported"
  })
}

test "residents see their fixtures' jobs, and only their own complaints" {
  with_server(() => {
    Society { meera, asha, bina, cyrus, ravi, .. } = society()
    id = job_from(asha)
    _ = complain(bina)
    expect cyrus.get("/jobs").int_at("items.size") == 0
    expect cyrus.get("/jobs/{id}").status() == 404
    expect cyrus.get("/jobs/{id}/complaints").status() == 404
    seen = bina.get("/jobs/{id}/complaints")
    expect seen.contains("Noticed by bina") and not seen.contains("asha")
    expect ravi.client.get("/jobs/{id}/complaints").int_at("items.size") == 2
    expect meera.get("/jobs?fixture=stack&status=open").int_at("items.size") == 1
    expect meera.get("/jobs?fixture=wall").int_at("items.size") == 0
  })
}

test "the treasurer cancels a job, and the next complaint opens another" {
  with_server(() => {
    Society { meera, asha, .. } = society()
    id = job_from(asha)
    expect cancel(asha, id).status() == 403
    expect cancel(meera, id).text_at("status") == "canceled"
    expect conflict_in(cancel(meera, id)) == "finished"
    expect meera.get("/jobs?status=open").int_at("items.size") == 0
    expect job_from(asha) != id
  })
}

test "when two contractors claim a job at the same time, one gets it" {
  with_server(() => {
    Society { asha, ravi, salim, .. } = society()
    id = job_from(asha)
    rivals = [ravi, salim]
    statuses = simulate(only: [], () => tasks.map_index(2, i => quote(rivals[i], id, 500).status()))
    expect statuses.has(200) and statuses.has(409)
  })
}

test "the treasurer approves only the claim that she saw" {
  with_server(() => {
    Society { meera, asha, ravi, salim, .. } = society()
    id = job_from(asha)
    for fee in [0, -1, 1_000_000_001] { expect quote(ravi, id, fee).status() == 400 }
    expect quote(ravi, id, 500).text_at("status") == "claimed"
    expect salim.client.delete("/jobs/{id}/claim").status() == 403
    expect ravi.client.delete("/jobs/{id}/claim").text_at("status") == "open"
    expect quote(ravi, id, 9000).status() == 200
    expect conflict_in(approve(meera, id, ravi, 500)) == "claim_differs"
    expect conflict_in(approve(meera, id, salim, 9000)) == "claim_differs"
    expect approve(ravi.client, id, ravi, 9000).status() == 403

    expect meera.delete("/people/{ravi.id}/role").status() == 204
    expect conflict_in(approve(meera, id, ravi, 9000)) == "unknown_contractor"
    expect meera.delete("/jobs/{id}/claim").status() == 200
    expect quote(salim, id, 700).status() == 200
    expect approve(meera, id, salim, 700).text_at("status") == "approved"
  })
}

test "a quote keeps its terms, and is hidden from residents and rivals" {
  with_server(() => {
    Society { meera, asha, ravi, salim, .. } = society()
    id = job_from(asha)
    _ = quote(ravi, id, 500)
    terms = `{"hold_percent":50,"guarantee_days":365,"trial_days":14}`
    expect ravi.client.put("/terms", terms).status() == 403
    expect meera.put("/terms", terms).status() == 200
    expect ravi.client.get("/terms").body == terms
    for party in [meera, ravi.client] {
      expect party.get("/jobs/{id}").json_at("quote")
        == `{"fee":500,"hold_percent":20,"guarantee_days":180,"trial_days":0}`
    }

    for other in [asha, salim.client] { expect not other.get("/jobs").contains("quote") }
    expect salim.client.get("/jobs/{id}/complaints").int_at("items.size") == 0
  })
}

test "a report earns the approved fee, once, and only for its contractor" {
  with_server(() => {
    Society { meera, asha, ravi, salim, .. } = society()
    id = job_from(asha)
    _ = quote(ravi, id, 5000)
    expect conflict_in(report(ravi, id)) == "not_under_way"
    _ = approve(meera, id, ravi, 5000)
    expect report(salim, id).status() == 403
    expect report(ravi, id).text_at("report.work") == "Resealed the joint"
    expect conflict_in(report(ravi, id)) == "not_under_way"
    expect conflict_in(cancel(meera, id)) == "finished"

    expect meera.get("/repairs").int_at("items.size") == 1
    for other in [asha, salim.client] { expect other.get("/repairs").int_at("items.size") == 0 }
  })
}

test "part of a fee is held until the guarantee ends, even across a restart" {
  with_server(() => {
    people = society()
    people.have_fixed(job_from(people.asha), people.ravi, 5000)
    expect latest_fee(society_after(day * 180 - 1m).ravi) == (4000, 1000, 0)
    kill()
    move_clock(2m)
    start([])
    expect latest_fee(society_after(1s).ravi) == (5000, 0, 0)
  })
}
