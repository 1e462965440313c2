import json
import tasks
import server/access_test { Customer }
import server/request_search
import server/scenarios { Reply, TestClient, anonymous, day, kill, move_clock, start, wait }
import server/two_worlds
import ./building { Symptom }
import ./scenes/scene {
  Person, Society, approve, cancel, complain, confirm, confirm_for, conflict_in, correct,
  expect_bad_parameter, set_terms, job_from, latest_fee, log_in, quote, refuse, report,
  report_fixing, sign_up, society, society_after, with_repair, with_trial,
}
import ./scenes/walk

with scenarios

pub fn with_server(steps: fn()) {
  settings: List<Text> = ["TREASURER_NAME=meera", "TREASURER_PASSWORD=meera password"]
  scenarios.run(main, settings: settings, steps)
}

test "totals show what each fixture has cost, and what each contractor is owed" {
  with_repair(people => {
    Society { meera, asha, ravi, salim, .. } = people
    id = job_from(asha)
    _ = refuse(ravi.client, id)
    people.have_fixed(id, salim, 3000)
    people.have_fixed(job_from(asha, "wall", "crack"), salim, 500)

    stack = meera.get("/totals?fixture=stack")
    expect stack.int_at("repairs") == 2
    expect stack.json_at("money")
      == `{"fee":8000,"released":6400,"held":600,"forfeited":1000,"recovered":1000,"paid_by_society":7000}`
    expect meera.get("/totals").int_at("money.fee") == 8500
    expect meera.get("/repairs?fixture=stack&contractor={salim.id}").int_at("items.size") == 1
    expect salim.client.get("/totals").int_at("money.held") == 700
    expect salim.client.get("/totals?contractor={ravi.id}").int_at("money.fee") == 0
    expect asha.get("/totals").int_at("money.fee") == 0
  })
}

test "a mistyped filter gets 400, and not a believable answer" {
  with_repair((Society { meera, asha, ravi, salim, .. }) => {
    for (path, name) in [
      ("/totals?fixtur=pipe", "fixtur"),
      ("/totals?limit=5", "limit"),
      ("/jobs?symptom=leak", "symptom"),
      ("/totals?contractor=ravi", "contractor"),
      ("/repairs?fixture=stac", "fixture"),
    ] {
      reply = meera.get(path)
      expect_bad_parameter(reply, name)
      expect reply.text_at("message").contains(name)
    }

    expect meera.get("/repairs?fixture=stack&limit=5").int_at("items.size") == 1
    for filter in ["fixture=wall", "contractor={salim.id}"] {
      expect meera.get("/totals?{filter}").json_at("money")
        == `{"fee":0,"released":0,"held":0,"forfeited":0,"recovered":0,"paid_by_society":0}`
    }

    expect meera.delete("/people/{ravi.id}/role").status() == 204
    expect meera.get("/totals?contractor={ravi.id}").json_at("money")
      == `{"fee":5000,"released":4000,"held":1000,"forfeited":0,"recovered":0,"paid_by_society":5000}`
    expect asha.get("/jobs?fixture=stac").int_at("items.size") == 0
    expect_bad_parameter(asha.get("/jobs?fixtur=stack"), "fixtur")
  })
}

table Listing | takes: List<Text> {
  jobs        | ["fixture", "contractor", "status", "from", "limit"]
  repairs     | ["fixture", "contractor", "from", "limit"]
  totals      | ["fixture", "contractor"]
}

// Every slip of one letter: left out, doubled or made a capital.
fn typos_of(word: Str) -> List<Text> {
  List.filled_by(word.size, at => at).flat_map(at => {
    (head, letter, tail) = (word[..at], word[at..at + 1], word[at + 1..])
    ["{head}{tail}", "{head}{letter}{letter}{tail}", "{head}{letter.upper_ascii()}{tail}"]
  })
}

test "a list or a total answers only to the parameters that it takes" (drawn: List<Text>) {
  listing = each(Listing.all)
  with_server(() => {
    meera = log_in("meera").client
    for name in drawn + Listing.jobs.takes + listing.takes.flat_map(it => typos_of(it)) {
      if listing.takes.has(name) { continue }
      reply = meera.get("/{listing}?fixture=&{name.percent_encode()}=")
      if name.is_empty() { expect reply.status() == 400 } else { expect_bad_parameter(reply, name) }
    }

    every_one = listing.takes.map(name => if name == "limit" { "limit=1" } else { "{name}=" })
    expect meera.get("/{listing}?{every_one.join("&")}").status() == 200
  })
}

test "a treasurer's filter has to name something, and nobody else learns whether it does" {
  listing = each(Listing.all)
  with_repair((Society { meera, bina, ravi, salim, .. }) => {
    for (name, right) in [("fixture", "stack"[..]), ("contractor", ravi.id[..])] {
      expect meera.get("/{listing}?{name}={right}").status() == 200
      for wrong in typos_of(right).filter(it => it != right) + ["ravi", "{right}%20"] {
        path = "/{listing}?{name}={wrong}"
        expect_bad_parameter(meera.get(path), name)
        for other in [bina, salim.client] { expect other.get(path).status() == 200 }
      }
    }
  })
}

test "a fixture's id that won't do gets 400, which says what one may be" {
  (id, body) = (each("X", "a_b", "a".repeat(65)), each(`{"kind":"pipe","apartments":[]}`, "\{}"))
  with_server(() => {
    reply = log_in("meera").client.put("/fixtures/{id}", body)
    expect_bad_parameter(reply, "id")
    expect reply.text_at("message").contains("1 to 64 small letters, digits and hyphens")
  })
}

test "a bad id or parameter is refused before the caller's role is, and an unknown fixture after" {
  with_server(() => {
    Society { meera, asha, .. } = society()
    pipe = `{"kind":"pipe","apartments":["101"]}`
    expect asha.put("/fixtures/X", pipe).status() == 400
    expect asha.put("/fixtures/x", pipe).status() == 403

    stranger = sign_up("dev").client
    expect_bad_parameter(stranger.get("/totals?fixtur=stack"), "fixtur")
    unknown = stranger.get("/totals?fixture=stac")
    expect unknown.status() == 403 and unknown.text_at("error") == "not_admitted"

    for path in ["/totals?fixture=wall&fixture=stack", "/jobs?limit=0", "/jobs?limit=201"] {
      expect meera.get(path).status() == 400
    }

    expect meera.get("/fixtures?colour=red").status() == 200
  })
}

// Plays a scene twice, and compares all that outsiders are sent, by every route that reads the
// board.
fn in_two_worlds(steps: concurrent fn(edit two_worlds.Worlds)) {
  two_worlds.run(with_server, steps, except: ["POST /me/password"])
}

// Residents who do and don't share the stack, a third contractor, and someone with no role.
fn bystanders(people: Society) -> List<TestClient> {
  [people.asha, people.cyrus, people.add_contractor("imran").client, sign_up("dev").client]
}

type Progress = claimed | approved | fixed

fn work_for(people: Society, contractor: Person, id: Str, fee: Int, progress: Progress) -> Reply {
  claimed = quote(contractor, id, fee)
  if progress is :claimed { return claimed }
  approved = approve(people.meera, id, contractor, fee)
  if progress is :approved { approved } else { report(contractor, id) }
}

fn try_every_step(client: TestClient, id: Str) {
  _ = client.delete("/jobs/{id}/claim")
  _ = client.post("/jobs/{id}/report", `{"work":"Resealed the joint"}`)
  _ = refuse(client, id)
  _ = confirm(client, id)
}

test "residents and rivals can't tell what a contractor charges" {
  set_time_limit(5m)
  progress = each(Progress.all)
  in_two_worlds(worlds => {
    people = society()
    id = job_from(people.asha)
    outsiders = bystanders(people) + [people.salim.client]
    _ = worlds.secretly_either(
      owner: people.ravi.client,
      outsiders,
      () => work_for(people, people.ravi, id, 5000, progress),
      () => work_for(people, people.ravi, id, 123_456, progress),
    )

    // Each of them guesses the fee, and is right in one world.
    for outsider in outsiders {
      _ = approve(outsider, id, people.ravi, 5000)
      try_every_step(outsider, id)
    }

    worlds.also_get(["/repairs?limit=1", "/jobs?limit=1", "/totals?contractor={people.ravi.id}"])
  })
}

test "bystanders can't tell whether a replacement left any money to release" {
  set_time_limit(5m)
  in_two_worlds(worlds => {
    people = society()
    expect people.meera.put("/terms", `{"hold_percent":20,"guarantee_days":1}`).status() == 200
    (id, outsiders) = (job_from(people.asha), bystanders(people))
    _ = worlds.secretly_either(
      owner: people.ravi.client,
      outsiders,
      () => work_for(people, people.ravi, id, 5000, :fixed),
      () => work_for(people, people.ravi, id, 50_000, :fixed),
    )

    people.have_fixed(people.refused_leak("stack", people.ravi), people.salim, 3000)
    move_clock(day * 2)
    wait(5s)
    expect complain(people.asha).text_at("job.kind") == "paid"
    for outsider in outsiders { try_every_step(outsider, id) }
  })
}

test "a resident who confirms can't tell whether the trial has any money left to release" {
  set_time_limit(5m)
  in_two_worlds(worlds => {
    people = society()
    expect set_terms(people.meera, 180, 14).status() == 200
    (id, outsiders) = (job_from(people.asha), [people.asha, people.bina])
    _ = worlds.secretly_either(
      owner: people.ravi.client,
      outsiders,
      () => work_for(people, people.ravi, id, 500, :fixed),
      () => work_for(people, people.ravi, id, 50_000, :fixed),
    )

    _ = people.repair_pipe("a", people.ravi, 1000)
    people.have_fixed(people.refused_leak("a", people.ravi), people.salim, 3000)
    for outsider in outsiders { try_every_step(outsider, id) }
  })
}

test "a replacement's contractor learns nothing more if the refuser's money covers the fee" {
  set_time_limit(5m)
  in_two_worlds(worlds => {
    people = society()
    id = job_from(people.asha)
    _ = worlds.secretly_either(
      owner: people.ravi.client,
      outsiders: [people.salim.client],
      () => work_for(people, people.ravi, id, 15_000, :fixed),
      () => work_for(people, people.ravi, id, 50_000, :fixed),
    )

    people.have_fixed(people.refused_leak("stack", people.ravi), people.salim, 3000)
    try_every_step(people.salim.client, id)
  })
}

test "a refuser can't tell the fee of a replacement that took all of their money" {
  set_time_limit(5m)
  in_two_worlds(worlds => {
    people = society()
    people.have_fixed(job_from(people.asha), people.ravi, 5000)
    id = people.refused_leak("stack", people.ravi)
    _ = worlds.secretly_either(
      owner: people.salim.client,
      outsiders: [people.ravi.client, people.asha],
      () => work_for(people, people.salim, id, 1000, :fixed),
      () => work_for(people, people.salim, id, 9000, :fixed),
    )

    for outsider in [people.ravi.client, people.asha] { try_every_step(outsider, id) }
  })
}

test "a resident can't tell that a neighbour has complained" {
  set_time_limit(5m)
  in_two_worlds(worlds => {
    Society { asha, bina, cyrus, .. } = society()
    id = job_from(asha)
    _ = worlds.secretly(owner: bina, outsiders: [asha, cyrus], () => complain(bina))
    for outsider in [asha, cyrus] { _ = confirm(outsider, id) }
    worlds.also_get(["/jobs/{id}/complaints?limit=1"])
  })
}

test "a resident and a rival can't tell which fixture a neighbour complained of" {
  set_time_limit(5m)
  in_two_worlds(worlds => {
    people = society()
    _ = people.repair_wall_and_stack(people.cyrus)
    visit = job_from(people.cyrus, "wall")
    outsiders = [people.bina, people.cyrus, people.salim.client]
    _ = worlds.secretly_either(
      owner: people.asha,
      outsiders,
      () => complain(people.asha, "wall"),
      () => complain(people.asha, "stack"),
    )

    for outsider in outsiders { try_every_step(outsider, visit) }
    worlds.also_get(["/jobs?fixture=stack", "/jobs?fixture=stack&limit=1", "/jobs?fixture=wall"])
  })
}

test "a treasurer who has stepped down can't get a fee from a stored reply" {
  with_server(() => {
    Society { meera, asha, ravi, .. } = society()
    dev = scene.admit(meera, "dev", `{"role":"treasurer"}`)
    retrying = dev.client.with_header("idempotency-key", "k")
    id = job_from(asha)
    _ = quote(ravi, id, 123_456)
    for _ in 0..2 {
      expect approve(retrying, id, ravi, 123_456).contains("123456")
    }

    expect meera.put("/people/{dev.id}/role", `{"role":"contractor"}`).status() == 204
    expect not approve(retrying, id, ravi, 123_456).contains("123456")
  })
}

// Adds a person in each role, and takes a leak through every step, for the next test to copy.
fn set_up_wing(name: Str) -> Customer {
  treasurer = scene.admit(log_in("meera").client, name, `{"role":"treasurer"}`).client
  resident = scene.admit(treasurer, "{name}1", `{"role":"resident","apartment":"101"}`).client
  first = scene.admit(treasurer, "{name}2", `{"role":"contractor"}`)
  second = scene.admit(treasurer, "{name}3", `{"role":"contractor"}`)
  removed = scene.admit(treasurer, "{name}4", `{"role":"treasurer"}`)
  _ = treasurer.delete("/people/{removed.id}/role")
  _ = treasurer.put("/terms", `{"hold_percent":20,"guarantee_days":2,"trial_days":1}`)
  _ = treasurer.put("/fixtures/{name}", `{"kind":"pipe","apartments":["101"]}`)

  var id = job_from(resident, name)
  for contractor in [first, second] {
    _ = quote(contractor, id, 9)
    _ = contractor.client.delete("/jobs/{id}/claim")
    _ = quote(contractor, id, 10)
    _ = approve(treasurer, id, contractor, 10)
    _ = report(contractor, id)
    _ = confirm(resident, id)
    id = job_from(resident, name)
    expect refuse(contractor.client, id).status() == 200
  }

  _ = cancel(treasurer, id)
  id = job_from(resident, name, "noise")
  expect correct(treasurer, id, "smell").status() == 200
  _ = cancel(treasurer, id)

  // This leaves jobs that are open, claimed, approved and sent back.
  for at, symptom in Symptom.all {
    id = job_from(resident, name, symptom.name)
    if at >= 1 { _ = quote(first, id, 10) }
    if at >= 2 { _ = approve(treasurer, id, first, 10) }
    if at >= 5 {
      _ = report(first, id)
      _ = complain(resident, name, symptom.name)
    }
  }

  change = json.object().put("password", "{name}5 password").put("new_password", "monsoon ledger")
  _ = sign_up("{name}5").client.post("/me/password", change.finish())

  var refused: List<(TestClient, Text)> = [
    (removed.client, "/* except /me /me/password /join /login /logout /healthz"),
    (first.client, "/jobs/:id/confirm"),
    (resident, "POST DELETE /jobs/* except /jobs/:id/confirm"),
  ]
  for client in [resident, first.client] {
    for route in [
      "/people/*", "PUT /fixtures/:id", "PUT /terms", "/jobs/:id/approve", "/jobs/:id/cancel",
      "/jobs/:id/correct",
    ] {
      refused.push((client, route))
    }
  }

  Customer { people: [treasurer, resident, first.client, second.client], refused }
}

test "each route refuses strangers, and roles that it isn't for" {
  set_time_limit(5m)
  access_test.run(with_server, set_up_wing, [:shared("/*")])
}

// The search replays its set-up in many orders, and does better with a short one. It has to leave
// no job unfinished, or the replayed complaint is refused, and so is every step after it.
fn set_up_search(name: Str) -> Customer {
  meera = log_in("meera").client
  refuser = scene.admit(meera, "{name}1", `{"role":"contractor"}`)
  rival = scene.admit(meera, "{name}2", `{"role":"contractor"}`)
  _ = meera.put("/terms", `{"hold_percent":20,"guarantee_days":1}`)
  _ = meera.put("/fixtures/{name}", `{"kind":"pipe","apartments":["101"]}`)
  complaint = json.object()
    .put("fixture", name)
    .put("symptom", "leak")
    .put("apartment", "101")
    .put("description", "Drips")
    .finish()
  for contractor in [refuser, rival] {
    id = meera.post("/complaints", complaint).text_at("job.id")
    if contractor.id == rival.id {
      _ = refuse(refuser.client, id)
      _ = set_terms(meera, 1, 1)
      _ = quote(rival, id, 9)
      _ = rival.client.delete("/jobs/{id}/claim")
    }

    _ = quote(contractor, id, 10)
    if contractor.id == refuser.id {
      for symptom in ["noise", "leak"] { expect correct(meera, id, symptom).status() == 200 }
    }

    _ = approve(meera, id, contractor, 10)
    expect report(contractor, id).status() == 200
    if contractor.id == rival.id { expect confirm_for(meera, id, "101").status() == 200 }
  }

  Customer { people: [meera, refuser.client, rival.client] }
}

test "no sequence of requests breaks a rule" (seed: request_search.Seed) {
  set_time_limit(5m)
  request_search.run(with_server, seed, set_up_search, except: ["POST /me/password"])
}

test "the server's money agrees with plain books, through a random run of jobs" (seed: u64) {
  set_time_limit(5m)
  with_server(() => walk.run(seed, has_trials: false))
}

test "the server's money agrees with plain books, through a random run of trials" (seed: u64) {
  set_time_limit(5m)
  with_server(() => walk.run(seed, has_trials: true))
}
