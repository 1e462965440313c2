// What outsiders can't learn from any reply.
import server/scenarios { Reply, TestClient, day, move_clock, wait }
import server/two_worlds
import ../main { with_server }
import ./scene {
  Person, Society, approve, complain, confirm, job_from, quote, refuse, report, set_terms, sign_up,
  society,
}

with scenarios

// Plays a scene twice, and compares all that outsiders are sent, by every route that reads the
// board.
fn in_two_worlds(steps: concurrent fn(edit two_worlds.Worlds)) {
  two_worlds.run(with_server, steps, except: ["POST /me/password"])
}

// Residents who do and don't share the stack, a third contractor, and someone with no role.
fn bystanders(people: Society) -> List<TestClient> {
  [people.asha, people.cyrus, people.add_contractor("imran").client, sign_up("dev").client]
}

type Progress = claimed | approved | fixed

fn work_for(people: Society, contractor: Person, id: Str, fee: Int, progress: Progress) -> Reply {
  claimed = quote(contractor, id, fee)
  if progress is :claimed { return claimed }
  approved = approve(people.meera, id, contractor, fee)
  if progress is :approved { approved } else { report(contractor, id) }
}

fn try_every_step(client: TestClient, id: Str) {
  _ = client.delete("/jobs/{id}/claim")
  _ = client.post("/jobs/{id}/report", `{"work":"Resealed the joint"}`)
  _ = refuse(client, id)
  _ = confirm(client, id)
}

test "residents and rivals can't tell what a contractor charges" {
  set_time_limit(5m)
  progress = each(Progress.all)
  in_two_worlds(worlds => {
    people = society()
    id = job_from(people.asha)
    outsiders = bystanders(people) + [people.salim.client]
    _ = worlds.secretly_either(
      owner: people.ravi.client,
      outsiders,
      () => work_for(people, people.ravi, id, 5000, progress),
      () => work_for(people, people.ravi, id, 123_456, progress),
    )

    // Each of them guesses the fee, and is right in one world.
    for outsider in outsiders {
      _ = approve(outsider, id, people.ravi, 5000)
      try_every_step(outsider, id)
    }

    worlds.also_get(["/repairs?limit=1", "/jobs?limit=1", "/totals?contractor={people.ravi.id}"])
  })
}

test "bystanders can't tell whether a replacement left any money to release" {
  set_time_limit(5m)
  in_two_worlds(worlds => {
    people = society()
    expect people.meera.put("/terms", `{"hold_percent":20,"guarantee_days":1}`).status() == 200
    (id, outsiders) = (job_from(people.asha), bystanders(people))
    _ = worlds.secretly_either(
      owner: people.ravi.client,
      outsiders,
      () => work_for(people, people.ravi, id, 5000, :fixed),
      () => work_for(people, people.ravi, id, 50_000, :fixed),
    )

    people.have_fixed(people.refused_leak("stack", people.ravi), people.salim, 3000)
    move_clock(day * 2)
    wait(5s)
    expect complain(people.asha).text_at("job.kind") == "paid"
    for outsider in outsiders { try_every_step(outsider, id) }
  })
}

test "a resident who confirms can't tell whether the trial has any money left to release" {
  set_time_limit(5m)
  in_two_worlds(worlds => {
    people = society()
    expect set_terms(people.meera, 180, 14).status() == 200
    (id, outsiders) = (job_from(people.asha), [people.asha, people.bina])
    _ = worlds.secretly_either(
      owner: people.ravi.client,
      outsiders,
      () => work_for(people, people.ravi, id, 500, :fixed),
      () => work_for(people, people.ravi, id, 50_000, :fixed),
    )

    _ = people.repair_pipe("a", people.ravi, 1000)
    people.have_fixed(people.refused_leak("a", people.ravi), people.salim, 3000)
    for outsider in outsiders { try_every_step(outsider, id) }
  })
}

test "a replacement's contractor learns nothing more if the refuser's money covers the fee" {
  set_time_limit(5m)
  in_two_worlds(worlds => {
    people = society()
    id = job_from(people.asha)
    _ = worlds.secretly_either(
      owner: people.ravi.client,
      outsiders: [people.salim.client],
      () => work_for(people, people.ravi, id, 15_000, :fixed),
      () => work_for(people, people.ravi, id, 50_000, :fixed),
    )

    people.have_fixed(people.refused_leak("stack", people.ravi), people.salim, 3000)
    try_every_step(people.salim.client, id)
  })
}

test "a refuser can't tell the fee of a replacement that took all of their money" {
  set_time_limit(5m)
  in_two_worlds(worlds => {
    people = society()
    people.have_fixed(job_from(people.asha), people.ravi, 5000)
    id = people.refused_leak("stack", people.ravi)
    _ = worlds.secretly_either(
      owner: people.salim.client,
      outsiders: [people.ravi.client, people.asha],
      () => work_for(people, people.salim, id, 1000, :fixed),
      () => work_for(people, people.salim, id, 9000, :fixed),
    )

    for outsider in [people.ravi.client, people.asha] { try_every_step(outsider, id) }
  })
}

test "a resident can't tell that a neighbour has complained" {
  set_time_limit(5m)
  in_two_worlds(worlds => {
    Society { asha, bina, cyrus, .. } = society()
    id = job_from(asha)
    _ = worlds.secretly(owner: bina, outsiders: [asha, cyrus], () => complain(bina))
    for outsider in [asha, cyrus] { _ = confirm(outsider, id) }
    worlds.also_get(["/jobs/{id}/complaints?limit=1"])
  })
}

test "a resident and a rival can't tell which fixture a neighbour complained of" {
  set_time_limit(5m)
  in_two_worlds(worlds => {
    people = society()
    _ = people.repair_wall_and_stack(people.cyrus)
    visit = job_from(people.cyrus, "wall")
    outsiders = [people.bina, people.cyrus, people.salim.client]
    _ = worlds.secretly_either(
      owner: people.asha,
      outsiders,
      () => complain(people.asha, "wall"),
      () => complain(people.asha, "stack"),
    )

    for outsider in outsiders { try_every_step(outsider, visit) }
    worlds.also_get(["/jobs?fixture=stack", "/jobs?fixture=stack&limit=1", "/jobs?fixture=wall"])
  })
}

test "a treasurer who has stepped down can't get a fee from a stored reply" {
  with_server(() => {
    Society { meera, asha, ravi, .. } = society()
    dev = scene.admit(meera, "dev", `{"role":"treasurer"}`)
    retrying = dev.client.with_header("idempotency-key", "k")
    id = job_from(asha)
    _ = quote(ravi, id, 123_456)
    for _ in 0..2 {
      expect approve(retrying, id, ravi, 123_456).contains("123456")
    }

    expect meera.put("/people/{dev.id}/role", `{"role":"contractor"}`).status() == 204
    expect not approve(retrying, id, ravi, 123_456).contains("123456")
  })
}
