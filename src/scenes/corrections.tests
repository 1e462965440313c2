// Correcting a job's symptom.
import tasks
import server/scenarios { TestClient, day, kill, start, wait }
import ../building { Symptom }
import ../main { with_server }
import ./scene {
  Society, approve, cancel, complain, confirm, confirm_for, conflict_in, correct, job_from, quote,
  refuse, report, set_terms, society, society_after, with_repair, with_trial,
}

with scenarios

// Asha has complained of noise in the stack. `steps` gets the job's id.
fn with_noise(steps: fn(Society, Str)) {
  with_server(() => {
    people = society()
    steps(people, job_from(people.asha, "stack", "noise"))
  })
}

fn expect_not_correctable(treasurer: TestClient, id: Str) {
  for symptom in Symptom.all {
    expect conflict_in(correct(treasurer, id, symptom.name)) == "not_correctable"
  }
}

test "a corrected job keeps its id, its date and its complaints, even across a restart" {
  with_noise((Society { meera, asha, .. }, id) => {
    opened_at = asha.get("/jobs/{id}").text_at("opened_at")
    complaints = asha.get("/jobs/{id}/complaints")
    expect complaints.text_at("items.0.description") == "Noticed by asha"
    wait(1m)
    job = correct(meera, id, "blockage")
    expect job.status() == 200 and job.text_at("id") == id and job.text_at("opened_at") == opened_at
    expect job.text_at("kind") == "paid" and job.text_at("status") == "open"
    expect job.text_at("symptom") == "blockage" and job.text_at("first_symptom") == "noise"

    kill()
    start([])
    expect asha.get("/jobs/{id}").body == job.body
    expect asha.get("/jobs").json_at("items") == "[{job.body}]"
    expect asha.get("/jobs/{id}/complaints").body == complaints.body
  })
}

test "a corrected job takes complaints of its new symptom, and not of its old one" {
  with_noise((Society { meera, asha, bina, .. }, id) => {
    expect correct(meera, id, "blockage").status() == 200
    joined = complain(bina, "stack", "blockage")
    expect joined.text_at("job.id") == id and joined.text_at("job.first_symptom") == "noise"
    expect conflict_in(complain(asha, "stack", "blockage")) == "already_reported"
    opened = complain(asha, "stack", "noise")
    expect opened.text_at("job.id") != id and opened.text_at("job.kind") == "paid"
    expect not opened.contains("first_symptom")
  })
}

test "a corrected job keeps its approval, and its repair is for the new symptom alone" {
  with_noise((people, id) => {
    Society { meera, ravi, .. } = people
    people.hire(id, ravi, 5000)
    expect meera.put("/terms", `{"hold_percent":50,"guarantee_days":90}`).status() == 200
    job = correct(meera, id, "blockage")
    expect job.text_at("status") == "approved" and job.text_at("contractor") == ravi.id
    expect job.json_at("quote")
      == `{"fee":5000,"hold_percent":20,"guarantee_days":180,"trial_days":0}`
    expect report(ravi, id).text_at("first_symptom") == "noise"
    expect meera.get("/repairs").text_at("items.0.symptom") == "blockage"
    expect people.fee_parts(id) == (4000, 1000, 0) and people.guarantee_ends(id) == 180

    asha = society_after(day * 30).asha
    again = complain(asha, "stack", "blockage")
    expect again.text_at("job.kind") == "return_visit"
      and again.text_at("job.contractor") == ravi.id
    expect not again.contains("first_symptom")
    expect complain(asha, "stack", "noise").text_at("job.kind") == "paid"
  })
}

test "a job has its first symptom for as long as that differs from its symptom" {
  with_noise((Society { meera, .. }, id) => {
    uncorrected = meera.get("/jobs/{id}")
    expect not uncorrected.contains("first_symptom")
    expect correct(meera, id, "noise").body == uncorrected.body
    for symptom in ["smell", "blockage", "blockage"] {
      job = correct(meera, id, symptom)
      expect job.text_at("symptom") == symptom and job.text_at("first_symptom") == "noise"
    }

    expect correct(meera, id, "noise").body == uncorrected.body
  })
}

test "a correction needs a treasurer, a known symptom and a job" {
  with_noise((Society { meera, asha, ravi, .. }, id) => {
    expect quote(ravi, id, 5000).status() == 200
    for other in [ravi.client, asha] {
      for job in [id, "nothing"] { expect correct(other, job, "blockage").status() == 403 }
    }

    expect correct(meera, id, "damp").status() == 400
    expect meera.post("/jobs/{id}/correct", "\{}").status() == 400
    expect correct(meera, "nothing", "blockage").status() == 404
    expect meera.get("/jobs/{id}").text_at("symptom") == "noise"
  })
}

test "a fixed job, a return visit, a replacement and a canceled job can't be corrected" {
  with_noise((people, id) => {
    Society { meera, asha, ravi, .. } = people
    people.have_fixed(id, ravi, 5000)
    expect_not_correctable(meera, id)
    visit = job_from(asha, "stack", "noise")
    expect_not_correctable(meera, visit)
    expect refuse(ravi.client, visit).text_at("kind") == "replacement"
    expect_not_correctable(meera, visit)
    smell = job_from(asha, "stack", "smell")
    expect cancel(meera, smell).status() == 200
    expect_not_correctable(meera, smell)
  })
}

test "a corrected job's trial waits for those who complained of its first symptom" {
  with_noise((people, id) => {
    Society { meera, asha, bina, ravi, .. } = people
    expect set_terms(meera, 180, 14).status() == 200
    expect job_from(bina, "stack", "noise") == id
    expect quote(ravi, id, 5000).status() == 200
    expect correct(meera, id, "blockage").text_at("status") == "claimed"
    expect approve(meera, id, ravi, 5000).status() == 200
    expect report(ravi, id).status() == 200
    expect confirm(asha, id).status() == 200
    expect people.fee_parts(id) == (0, 5000, 0)
    expect confirm_for(meera, id, "201").status() == 200
    expect people.fee_parts(id) == (4000, 1000, 0)
  })
}

test "a job isn't corrected to a symptom that has its own job, even its first" {
  with_noise((Society { meera, bina, .. }, id) => {
    corrected = correct(meera, id, "blockage")
    other = job_from(bina, "stack", "noise")
    expect conflict_in(correct(meera, id, "noise")) == "other_job"
    expect meera.get("/jobs/{id}").body == corrected.body
    expect cancel(meera, other).status() == 200
    expect correct(meera, id, "noise").status() == 200
  })
}

test "a job that's corrected to a guaranteed symptom goes back unpaid, even once that has ended" {
  with_repair(first => {
    repair = first.meera.get("/repairs").text_at("items.0.id")
    var people = society_after(day * 179)
    id = job_from(people.asha, "stack", "seepage")
    people.hire(id, people.ravi, 5000)
    opened_at = people.meera.get("/jobs/{id}").text_at("opened_at")
    complaints = people.meera.get("/jobs/{id}/complaints")

    people = society_after(day * 2)
    job = correct(people.meera, id, "leak")
    expect job.status() == 200 and job.text_at("id") == id and job.text_at("opened_at") == opened_at
    expect job.text_at("kind") == "return_visit" and job.text_at("status") == "sent_back"
    expect job.text_at("contractor") == people.ravi.id and job.text_at("failed_repair") == repair
    expect job.text_at("first_symptom") == "seepage" and not job.contains("quote")
    expect people.meera.get("/jobs/{id}/complaints").body == complaints.body
    expect people.fee_parts(repair) == (5000, 0, 0)

    kill()
    start([])
    expect job_from(people.bina) == id
    expect conflict_in(refuse(society_after(day * 7 - 1m).meera, id)) == "too_soon"
    people = society_after(1m)
    expect refuse(people.meera, id).status() == 200
    expect conflict_in(quote(people.ravi, id, 3000)) == "own_guarantee"
    people.have_fixed(id, people.salim, 3000)
    expect people.fee_sources(id) == (0, 3000)
  })
}

test "a job that opened after a guarantee had ended stays paid when it's corrected" {
  with_repair(_ => {
    Society { meera, bina, .. } = society_after(day * 180)
    expect correct(meera, job_from(bina, "stack", "smell"), "leak").text_at("kind") == "paid"
  })
}

test "a correction that sends a contractor back fails their trial" {
  with_trial((_, repair) => {
    var people = society_after(day * 5)
    id = job_from(people.asha, "wall", "seepage")
    expect quote(people.salim, id, 2000).status() == 200
    people = society_after(day)
    job = correct(people.meera, id, "leak")
    expect job.status() == 200 and job.text_at("status") == "sent_back"
    expect job.text_at("contractor") == people.ravi.id
    expect_not_correctable(people.meera, id)

    people = society_after(day * 14)
    expect people.fee_parts(repair) == (0, 5000, 0)
    expect refuse(people.ravi.client, id).status() == 200
    people.have_fixed(id, people.salim, 5000)
    expect people.fee_parts(repair) == (0, 0, 5000)
    expect people.meera.get("/totals").int_at("money.paid_by_society") == 5000
  })
}

test "canceling a corrected job revives the trial that it failed, which then passes at once" {
  with_server(() => {
    var people = society()
    expect set_terms(people.meera, 180, 14).status() == 200
    repair = job_from(people.asha)
    people.have_fixed(repair, people.ravi, 1001)
    id = job_from(society_after(day * 5).asha, "stack", "seepage")
    expect correct(society_after(day).meera, id, "leak").status() == 200
    people = society_after(day * 14)
    expect people.fee_parts(repair) == (0, 1001, 0)

    job = cancel(people.meera, id)
    expect job.text_at("kind") == "return_visit" and job.text_at("status") == "canceled"
    expect job.text_at("first_symptom") == "seepage"
    expect people.fee_parts(repair) == (800, 201, 0) and people.trial_ends(repair) is none
  })
}

test "the treasurer is told to cancel a job whose fault has been taken up since it opened" {
  with_repair(_ => {
    id = job_from(society_after(day * 10).asha, "stack", "seepage")
    var people = society_after(day)
    visit = job_from(people.bina)
    waiting = correct(people.meera, id, "leak")
    expect report(society_after(day).ravi, visit).status() == 200
    people = society_after(day)
    mended = correct(people.meera, id, "leak")
    expect conflict_in(waiting) == "other_job" and conflict_in(mended) == "guaranteed"
    for reply in [waiting, mended] { expect reply.text_at("message").contains("cancel") }

    job = people.meera.get("/jobs/{id}")
    expect job.text_at("kind") == "paid" and job.text_at("status") == "open"
    expect job.text_at("symptom") == "seepage"
  })
}

test "when a correction and a complaint name one symptom at once, it gets one job" {
  with_noise((Society { meera, bina, .. }, id) => {
    replies = simulate(only: [], () => tasks.map_index(2, i => {
      if i == 0 { correct(meera, id, "blockage") } else { complain(bina, "stack", "blockage") }
    }))

    symptom = meera.get("/jobs/{id}").text_at("symptom")
    outcome = (replies[0].status(), symptom, replies[1].text_at("job.id") == id)
    expect outcome == (200, "blockage", true) or outcome == (409, "noise", false)
  })
}

test "when a guaranteed leak's job is corrected and reported at once, it's paid or free, not both" {
  with_repair(people => {
    Society { meera, asha, ravi, .. } = people
    id = job_from(asha, "stack", "seepage")
    people.hire(id, ravi, 3000)
    statuses = simulate(only: [], () => tasks.map_index(2, i => {
      if i == 0 { correct(meera, id, "leak").status() } else { report(ravi, id).status() }
    }))

    kind = meera.get("/jobs/{id}").text_at("kind")
    outcome = (statuses, kind, meera.get("/totals").int_at("money.fee"))
    expect outcome == ([200, 200], "return_visit", 5000) or outcome == ([409, 200], "paid", 8000)
  })
}

test "when a job is corrected and reported at once, its repair has the job's symptom" {
  with_noise((people, id) => {
    Society { meera, ravi, .. } = people
    people.hire(id, ravi, 5000)
    statuses = simulate(only: [], () => tasks.map_index(2, i => {
      if i == 0 { correct(meera, id, "blockage").status() } else { report(ravi, id).status() }
    }))

    symptom = meera.get("/jobs/{id}").text_at("symptom")
    expect (statuses, symptom) == ([200, 200], "blockage")
      or (statuses, symptom) == ([409, 200], "noise")
    expect meera.get("/repairs").text_at("items.0.symptom") == symptom
    expect people.fee_parts(id) == (4000, 1000, 0)
  })
}
