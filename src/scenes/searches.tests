// Tests that choose their own requests.
import json
import server/access_test { Customer }
import server/request_search
import server/scenarios { TestClient }
import ../building { Symptom }
import ../main { with_server }
import ./scene {
  approve, cancel, complain, confirm, confirm_for, correct, job_from, log_in, quote, refuse, report,
  set_terms, sign_up,
}
import ./walk

with scenarios

// Adds a person in each role, and takes a leak through every step, for the next test to copy.
fn set_up_wing(name: Str) -> Customer {
  treasurer = scene.admit(log_in("meera").client, name, `{"role":"treasurer"}`).client
  resident = scene.admit(treasurer, "{name}1", `{"role":"resident","apartment":"101"}`).client
  first = scene.admit(treasurer, "{name}2", `{"role":"contractor"}`)
  second = scene.admit(treasurer, "{name}3", `{"role":"contractor"}`)
  removed = scene.admit(treasurer, "{name}4", `{"role":"treasurer"}`)
  _ = treasurer.delete("/people/{removed.id}/role")
  _ = treasurer.put("/terms", `{"hold_percent":20,"guarantee_days":2,"trial_days":1}`)
  _ = treasurer.put("/fixtures/{name}", `{"kind":"pipe","apartments":["101"]}`)

  var id = job_from(resident, name)
  for contractor in [first, second] {
    _ = quote(contractor, id, 9)
    _ = contractor.client.delete("/jobs/{id}/claim")
    _ = quote(contractor, id, 10)
    _ = approve(treasurer, id, contractor, 10)
    _ = report(contractor, id)
    _ = confirm(resident, id)
    id = job_from(resident, name)
    expect refuse(contractor.client, id).status() == 200
  }

  _ = cancel(treasurer, id)
  id = job_from(resident, name, "noise")
  expect correct(treasurer, id, "smell").status() == 200
  _ = cancel(treasurer, id)

  // This leaves jobs that are open, claimed, approved and sent back.
  for at, symptom in Symptom.all {
    id = job_from(resident, name, symptom.name)
    if at >= 1 { _ = quote(first, id, 10) }
    if at >= 2 { _ = approve(treasurer, id, first, 10) }
    if at >= 5 {
      _ = report(first, id)
      _ = complain(resident, name, symptom.name)
    }
  }

  change = json.object().put("password", "{name}5 password").put("new_password", "monsoon ledger")
  _ = sign_up("{name}5").client.post("/me/password", change.finish())

  var refused: List<(TestClient, Text)> = [
    (removed.client, "/* except /me /me/password /join /login /logout /healthz"),
    (first.client, "/jobs/:id/confirm"),
    (resident, "POST DELETE /jobs/* except /jobs/:id/confirm"),
  ]
  for client in [resident, first.client] {
    for route in [
      "/people/*", "PUT /fixtures/:id", "PUT /terms", "/jobs/:id/approve", "/jobs/:id/cancel",
      "/jobs/:id/correct",
    ] {
      refused.push((client, route))
    }
  }

  Customer { people: [treasurer, resident, first.client, second.client], refused }
}

// The search replays its set-up in many orders, and does better with a short one. It has to leave
// no job unfinished, or the replayed complaint is refused, and so is every step after it.
fn set_up_search(name: Str) -> Customer {
  meera = log_in("meera").client
  refuser = scene.admit(meera, "{name}1", `{"role":"contractor"}`)
  rival = scene.admit(meera, "{name}2", `{"role":"contractor"}`)
  _ = meera.put("/terms", `{"hold_percent":20,"guarantee_days":1}`)
  _ = meera.put("/fixtures/{name}", `{"kind":"pipe","apartments":["101"]}`)
  complaint = json.object()
    .put("fixture", name)
    .put("symptom", "leak")
    .put("apartment", "101")
    .put("description", "Drips")
    .finish()
  for contractor in [refuser, rival] {
    id = meera.post("/complaints", complaint).text_at("job.id")
    if contractor.id == rival.id {
      _ = refuse(refuser.client, id)
      _ = set_terms(meera, 1, 1)
      _ = quote(rival, id, 9)
      _ = rival.client.delete("/jobs/{id}/claim")
    }

    _ = quote(contractor, id, 10)
    if contractor.id == refuser.id {
      for symptom in ["noise", "leak"] { expect correct(meera, id, symptom).status() == 200 }
    }

    _ = approve(meera, id, contractor, 10)
    expect report(contractor, id).status() == 200
    if contractor.id == rival.id { expect confirm_for(meera, id, "101").status() == 200 }
  }

  Customer { people: [meera, refuser.client, rival.client] }
}

test "each route refuses strangers, and roles that it isn't for" {
  set_time_limit(5m)
  access_test.run(with_server, set_up_wing, [:shared("/*")])
}

test "no sequence of requests breaks a rule" (seed: request_search.Seed) {
  set_time_limit(5m)
  request_search.run(with_server, seed, set_up_search, except: ["POST /me/password"])
}

test "the server's money agrees with plain books, through a random run of jobs" (seed: u64) {
  set_time_limit(5m)
  with_server(() => walk.run(seed, has_trials: false))
}

test "the server's money agrees with plain books, through a random run of trials" (seed: u64) {
  set_time_limit(5m)
  with_server(() => walk.run(seed, has_trials: true))
}
