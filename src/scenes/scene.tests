// What the scenario tests share. They run the real server on a simulated network, disk and clock.
import json { Json }
import server/scenarios { Reply, TestClient, anonymous, as_user, move_clock, wait }
import ../main { with_server }

pub data Person { id: Text, client: TestClient }

fn enter(path: Str, name: Str) -> Person {
  reply = anonymous().post(path, "name={name}&password={name}+password", :form)
  Person { id: reply.text_at("id"), client: as_user(name).with_login(reply) }
}

pub fn sign_up(name: Str) -> Person { enter("/join", name) }

pub fn log_in(name: Str) -> Person { enter("/login", name) }

pub fn admit(treasurer: TestClient, name: Str, role: Str) -> Person {
  person = sign_up(name)
  expect treasurer.put("/people/{person.id}/role", role).status() == 204
  person
}

// Meera is the treasurer, and Ravi and Salim are contractors. Asha shares the pipe "stack" with
// Bina, and the wall "wall" with Cyrus.
pub data Society {
  meera: TestClient,
  asha: TestClient,
  bina: TestClient,
  cyrus: TestClient,
  ravi: Person,
  salim: Person,
}

pub fn society() -> Society {
  meera = log_in("meera").client
  expect meera.put("/fixtures/stack", `{"kind":"pipe","apartments":["101","201"]}`).status() == 200
  expect meera.put("/fixtures/wall", `{"kind":"wall","apartments":["101","102"]}`).status() == 200
  Society {
    meera,
    asha: admit(meera, "asha", `{"role":"resident","apartment":"101"}`).client,
    bina: admit(meera, "bina", `{"role":"resident","apartment":"201"}`).client,
    cyrus: admit(meera, "cyrus", `{"role":"resident","apartment":"102"}`).client,
    ravi: admit(meera, "ravi", `{"role":"contractor"}`),
    salim: admit(meera, "salim", `{"role":"contractor"}`),
  }
}

pub fn Society.add_contractor(self, name: Str) -> Person {
  admit(@meera, name, `{"role":"contractor"}`)
}

pub fn complain(resident: TestClient, fixture: Str = "stack", symptom: Str = "leak") -> Reply {
  body = json.object().put("fixture", fixture).put("symptom", symptom)
  resident.post("/complaints", body.put("description", "Noticed by {resident.name}").finish())
}

// Complains, and returns the id of the job.
pub fn job_from(resident: TestClient, fixture: Str = "stack", symptom: Str = "leak") -> Text {
  complain(resident, fixture, symptom).text_at("job.id")
}

pub fn quote(contractor: Person, id: Str, fee: Int) -> Reply {
  contractor.client.post("/jobs/{id}/claim", json.object().put("fee", fee).finish())
}

pub fn approve(treasurer: TestClient, id: Str, contractor: Person, fee: Int) -> Reply {
  body = json.object().put("contractor", contractor.id).put("fee", fee).finish()
  treasurer.post("/jobs/{id}/approve", body)
}

pub fn report(contractor: Person, id: Str) -> Reply {
  contractor.client.post("/jobs/{id}/report", `{"work":"Resealed the joint"}`)
}

pub fn report_fixing(contractor: Person, id: Str, fixture: Str) -> Reply {
  body = json.object().put("work", "Traced and sealed it").put("fixture", fixture).finish()
  contractor.client.post("/jobs/{id}/report", body)
}

pub fn refuse(client: TestClient, id: Str) -> Reply {
  client.post("/jobs/{id}/refuse", `{"reason":"Not coming"}`)
}

pub fn confirm(resident: TestClient, id: Str) -> Reply {
  resident.post("/jobs/{id}/confirm", "\{}")
}

pub fn confirm_for(client: TestClient, id: Str, apartment: Str) -> Reply {
  client.post("/jobs/{id}/confirm", json.object().put("apartment", apartment).finish())
}

pub fn cancel(treasurer: TestClient, id: Str) -> Reply {
  treasurer.post("/jobs/{id}/cancel", `{"reason":"It's dry"}`)
}

pub fn correct(client: TestClient, id: Str, symptom: Str) -> Reply {
  client.post("/jobs/{id}/correct", json.object().put("symptom", symptom).finish())
}

pub fn set_terms(treasurer: TestClient, guarantee_days: Int, trial_days: Int?) -> Reply {
  var body = json.object().put("hold_percent", 20).put("guarantee_days", guarantee_days)
  if trial_days is some(days) { body = body.put("trial_days", days) }
  treasurer.put("/terms", body.finish())
}

// Expects a 409, and returns its code.
pub fn conflict_in(reply: Reply) -> Text {
  expect reply.status() == 409
  reply.text_at("error")
}

pub fn expect_bad_parameter(reply: Reply, name: Str) {
  expect reply.status() == 400 and reply.text_at("field") == name
}

pub fn Society.hire(self, id: Str, contractor: Person, fee: Int) {
  expect quote(contractor, id, fee).status() == 200
  expect approve(@meera, id, contractor, fee).status() == 200
}

pub fn Society.have_fixed(self, id: Str, contractor: Person, fee: Int) {
  @hire(id, contractor, fee)
  expect report(contractor, id).status() == 200
}

// Lets time pass, and logs everyone in again, since a session is shorter than a guarantee.
pub fn society_after(time: Duration) -> Society {
  move_clock(time)
  wait(5s)
  Society {
    meera: log_in("meera").client,
    asha: log_in("asha").client,
    bina: log_in("bina").client,
    cyrus: log_in("cyrus").client,
    ravi: log_in("ravi"),
    salim: log_in("salim"),
  }
}

// Records a pipe, has the contractor fix a leak in it, and returns the repair's id.
pub fn Society.repair_pipe(self, pipe: Str, contractor: Person, fee: Int) -> Text {
  expect @meera.put("/fixtures/{pipe}", `{"kind":"pipe","apartments":["101"]}`).status() == 200
  id = job_from(@asha, pipe)
  @have_fixed(id, contractor, fee)
  id
}

// The resident complains of a leak in the wall, and Ravi traces it to the stack for 5,000. Returns
// the repair's id.
pub fn Society.repair_wall_and_stack(self, resident: TestClient) -> Text {
  id = job_from(resident, "wall")
  @hire(id, @ravi, 5000)
  reported = report_fixing(@ravi, id, "stack")
  expect reported.status() == 200 and reported.text_at("report.fixture") == "stack"
  id
}

// The pipe leaks again, and its contractor won't come back. Returns the replacement job's id.
pub fn Society.refused_leak(self, pipe: Str, contractor: Person) -> Text {
  id = job_from(@asha, pipe)
  expect refuse(contractor.client, id).text_at("kind") == "replacement"
  id
}

// The wall leaks again, and Ravi reports the return visit at once. Returns its id.
pub fn Society.revisit_wall(self) -> Text {
  id = job_from(@asha, "wall")
  expect report(@ravi, id).text_at("kind") == "return_visit"
  id
}

// Ravi has fixed a leak in the stack for 5,000 rupees, of which 1,000 are held for 180 days.
pub fn with_repair(steps: fn(Society)) {
  with_server(() => {
    people = society()
    people.have_fixed(job_from(people.asha), people.ravi, 5000)
    steps(people)
  })
}

// Trials last 14 days. Asha and Cyrus complained of a leak in the wall, and Ravi has just fixed it
// for 5,000. `steps` gets the repair's id.
pub fn with_trial(steps: fn(Society, Str)) {
  with_server(() => {
    people = society()
    expect set_terms(people.meera, 180, 14).status() == 200
    repair = job_from(people.asha, "wall")
    expect job_from(people.cyrus, "wall") == repair
    people.have_fixed(repair, people.ravi, 5000)
    steps(people, repair)
  })
}

data Money { released: Int, held: Int, forfeited: Int, recovered: Int, paid_by_society: Int }

data ListedRepair is Json {
  id: Text,
  fixed_at: Moment,
  guarantee_ends: Moment,
  trial_ends: Moment?,
  failed_visits: Int,
  money: Money,
}

fn repairs_shown_to(client: TestClient) -> List<ListedRepair> {
  json.decode<List<ListedRepair>>(client.get("/repairs").json_at("items")) catch e {
    panic("the repairs can't be read: {e}")
  }
}

fn Society.listed(self, id: Str) -> ListedRepair {
  repairs_shown_to(@meera).first_where(repair => repair.id == id) else panic("no such repair")
}

fn Money.parts(self) -> (Int, Int, Int) { (@released, @held, @forfeited) }

// The released, held and forfeited parts of a repair's fee, as the treasurer is shown them.
pub fn Society.fee_parts(self, id: Str) -> (Int, Int, Int) { @listed(id).money.parts() }

// The same for a contractor's latest repair, as they are shown it.
pub fn latest_fee(contractor: Person) -> (Int, Int, Int) {
  repairs_shown_to(contractor.client)[0].money.parts()
}

// How much of a repair's fee was recovered, and how much the society paid.
pub fn Society.fee_sources(self, id: Str) -> (Int, Int) {
  Money { recovered, paid_by_society, .. } = @listed(id).money
  (recovered, paid_by_society)
}

// A repair was fixed on day 0.
fn ListedRepair.day_of(self, moment: Moment) -> Int { (moment - @fixed_at).seconds() / 86_400 }

pub fn Society.trial_ends(self, id: Str) -> Int? {
  repair = @listed(id)
  repair.trial_ends.map(ends => repair.day_of(ends))
}

pub fn Society.failed_visits(self, id: Str) -> Int { @listed(id).failed_visits }

pub fn Society.guarantee_ends(self, id: Str) -> Int {
  repair = @listed(id)
  repair.day_of(repair.guarantee_ends)
}
