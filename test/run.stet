// Tries the built server, with real sockets and files, on the largest values that it allows.
import exec
import json { Json }
import settings
import web

data Joined is Json { id: Text, token: Text }
data Job is Json { id: Text, kind: Text }
data Filed is Json { job: Job }
data Money is Json { fee: Int, released: Int, held: Int, forfeited: Int, paid_by_society: Int }
data Totals is Json { money: Money }
data Jobs is Json { items: List<Job> }
data Complaint is Json { description: Text }
data Complaints is Json { items: List<Complaint> }
data Repair is Json { inherited_fixtures: List<Text>, added_fixtures: List<Text> }
data Repairs is Json { items: List<Repair> }
data Person { id: Text, api: web.Client }

const largest_fee = 1_000_000_000
const longest_remark = "a".repeat(4_000)

// Starts the server, and waits until it says that it's ready.
fn start() -> exec.Child {
  program = settings.program("PROGRAM") else panic("PROGRAM isn't set")
  options = exec.Start {
    output: :pipe,
    error: :inherit,
    overrides: exec.any_environment(),
    settings: [
      exec.EnvVar { name: "TREASURER_NAME", value: "meera" },
      exec.EnvVar { name: "TREASURER_PASSWORD", value: "meera password" },
    ],
  }

  :started(server) = exec.start(program, options) else panic("the server didn't start")
  if Exec.stream(server, :output)?.next() is none { panic("the server didn't start") }
  server
}

fn enter(name: Str, is_new: Bool) -> Person {
  url = settings.url("URL") else panic("URL isn't set")
  var api = web.Client { site: web.site(url) }
  login = json.object().put("name", name).put("password", "{name} password").finish()
  joined = api.post_json<Joined>(if is_new { "/join" } else { "/login" }, login)
  api.auth = web.bearer_from_secret(copy joined.token, url)
  Person { id: joined.id, api }
}

fn Person.put(self, path: Url, body: json.Whole) {
  _ = @api.request(path, web.Request { method: "PUT", body: :json(body) })
}

fn add_contractor(treasurer: Person, name: Str) -> Person {
  person = enter(name, is_new: true)
  treasurer.put("/people/{person.id}/role", `{"role":"contractor"}`)
  person
}

fn complain(
  treasurer: Person,
  apartment: Str,
  fixture: Str = "stack",
  symptom: Str = "leak",
) -> Job {
  body = json.object().put("fixture", fixture).put("symptom", symptom).put("apartment", apartment)
  treasurer.api.post_json<Filed>(
    "/complaints",
    body.put("description", longest_remark).finish(),
  ).job
}

fn have_fixed(treasurer: Person, contractor: Person, job: Job, fee: Int = largest_fee) {
  approval = json.object().put("contractor", contractor.id).put("fee", fee).finish()
  quote = json.object().put("fee", fee).finish()
  report = json.object().put("work", longest_remark).finish()
  _ = contractor.api.post_json<Job>("/jobs/{job.id}/claim", quote)
  _ = treasurer.api.post_json<Job>("/jobs/{job.id}/approve", approval)
  _ = contractor.api.post_json<Job>("/jobs/{job.id}/report", report)
}

// The largest fee is recovered from a thousand repairs, and leaves the last one's money held.
fn recover_from_many_repairs(treasurer: Person) {
  (imran, sunil) = (add_contractor(treasurer, "imran"), add_contractor(treasurer, "sunil"))
  treasurer.put("/terms", `{"hold_percent":100,"guarantee_days":36500,"trial_days":0}`)
  fee = largest_fee / 1_000
  for number in 0..=1_000 {
    treasurer.put("/fixtures/pipe-{number}", `{"kind":"pipe","apartments":["101"]}`)
    have_fixed(treasurer, imran, complain(treasurer, "101", "pipe-{number}"), fee)
  }

  visit = complain(treasurer, "101", "pipe-500")
  _ = imran.api.post_json<Job>("/jobs/{visit.id}/refuse", `{"reason":"Not coming"}`)
  have_fixed(treasurer, sunil, visit)
  lost = imran.api.get_json<Totals>("/totals").money
  earned = sunil.api.get_json<Totals>("/totals").money
  if (lost.forfeited, lost.held, earned.paid_by_society) != (largest_fee, fee, 0) {
    panic("the fee wasn't recovered from the refuser's repairs")
  }
}

// A thousand return visits each add a fixture with the longest id. A correction makes the next one,
// and a replacement takes them over.
fn add_many_fixtures(treasurer: Person, first: Person, second: Person) {
  pipes = List.filled_by(1_000, number => number.zero_pad(64))
  treasurer.put("/fixtures/wall", `{"kind":"wall","apartments":["101"]}`)
  have_fixed(treasurer, first, complain(treasurer, "101", "wall"))
  for pipe in pipes {
    treasurer.put("/fixtures/{pipe}", `{"kind":"pipe","apartments":["102"]}`)
    visit = complain(treasurer, "101", "wall")
    report = json.object().put("work", longest_remark).put("fixture", pipe).finish()
    _ = first.api.post_json<Job>("/jobs/{visit.id}/report", report)
  }

  refused = complain(treasurer, "101", "wall", "seepage")
  _ = treasurer.api.post_json<Job>("/jobs/{refused.id}/correct", `{"symptom":"leak"}`)
  _ = complain(treasurer, "102", pipes[999])
  if treasurer.api.get_json<Jobs>("/jobs?fixture={pipes[999]}").items
      != [Job { ..refused, kind: "return_visit" }] {
    panic("the corrected job isn't listed by its complaint's fixture")
  }

  _ = first.api.post_json<Job>("/jobs/{refused.id}/refuse", `{"reason":"Not coming"}`)
  have_fixed(treasurer, second, refused)
  expected: List<Repair> = [
    Repair { inherited_fixtures: pipes, added_fixtures: [] },
    Repair { inherited_fixtures: [], added_fixtures: pipes },
  ]

  if treasurer.api.get_json<Repairs>("/repairs?fixture={pipes[999]}").items != expected {
    panic("the guarantees don't cover what the return visits fixed")
  }
}

// A job that every apartment complained of is corrected. They all confirm the longest trial, and
// only the last one releases any of the fee.
fn confirm_for_many_apartments(treasurer: Person, apartments: [Text]) {
  tara = add_contractor(treasurer, "tara")
  treasurer.put("/terms", `{"hold_percent":1,"guarantee_days":90,"trial_days":90}`)
  riser = json.object().put("kind", "pipe").put("apartments", apartments).finish()
  treasurer.put("/fixtures/riser", riser)
  job = apartments.map(apartment => complain(treasurer, apartment, "riser"))[0]
  _ = treasurer.api.post_json<Job>("/jobs/{job.id}/correct", `{"symptom":"blockage"}`)
  have_fixed(treasurer, tara, job)
  for apartment in apartments {
    if tara.api.get_json<Totals>("/totals").money.released != 0 { panic("the trial passed early") }
    confirmation = json.object().put("apartment", apartment).finish()
    _ = treasurer.api.post_json<Job>("/jobs/{job.id}/confirm", confirmation)
  }

  if tara.api.get_json<Totals>("/totals").money.released != 990_000_000 {
    panic("the trial didn't pass")
  }
}

fn main() {
  var server = start()
  meera = enter("meera", is_new: false)
  (ravi, salim) = (add_contractor(meera, "ravi"), add_contractor(meera, "salim"))
  apartments = List.filled_by(3_400, number => number.zero_pad(16))  // These nearly fill a body.
  meera.put(
    "/fixtures/stack",
    json.object().put("kind", "pipe").put("apartments", apartments).finish(),
  )
  meera.put("/terms", `{"hold_percent":99,"guarantee_days":36500}`)

  have_fixed(meera, ravi, complain(meera, apartments[0]))
  visits = apartments.map(apartment => complain(meera, apartment))
  visit = visits[0]
  if visit.kind != "return_visit" or visits.any(other => other != visit) {
    panic("the complaints didn't share one return visit")
  }

  _ = ravi.api.post_json<Job>("/jobs/{visit.id}/refuse", `{"reason":"Not coming"}`)
  have_fixed(meera, salim, visit)

  // It's all really on the disk.
  _ = exec.stop(server, :kill, 0s)
  server = start()
  expected = Money {
    fee: 2_000_000_000,
    released: 20_000_000,
    held: 990_000_000,
    forfeited: 990_000_000,
    paid_by_society: 1_010_000_000,
  }

  if meera.api.get_json<Totals>("/totals").money != expected { panic("the totals are wrong") }
  page = meera.api.get_json<Complaints>("/jobs/{visit.id}/complaints?limit=200")
  if page.items.count(it => it.description == longest_remark) != 200 {
    panic("complaints are lost")
  }

  confirm_for_many_apartments(meera, apartments)
  recover_from_many_repairs(meera)
  add_many_fixtures(meera, ravi, salim)
  if exec.stop(server, :term, 10s) is not :exited(0) { panic("the server didn't stop cleanly") }
}
