// Totals and lists, and the 400s for a mistyped parameter, filter or id.
import server/scenarios
import ../main { with_server }
import ./scene {
  Society, expect_bad_parameter, job_from, log_in, refuse, sign_up, society, with_repair,
}

with scenarios

table Listing | takes: List<Text> {
  jobs        | ["fixture", "contractor", "status", "from", "limit"]
  repairs     | ["fixture", "contractor", "from", "limit"]
  totals      | ["fixture", "contractor"]
}

// Every slip of one letter: left out, doubled or made a capital.
fn typos_of(word: Str) -> List<Text> {
  List.filled_by(word.size, at => at).flat_map(at => {
    (head, letter, tail) = (word[..at], word[at..at + 1], word[at + 1..])
    ["{head}{tail}", "{head}{letter}{letter}{tail}", "{head}{letter.upper_ascii()}{tail}"]
  })
}

test "totals show what each fixture has cost, and what each contractor is owed" {
  with_repair(people => {
    Society { meera, asha, ravi, salim, .. } = people
    id = job_from(asha)
    _ = refuse(ravi.client, id)
    people.have_fixed(id, salim, 3000)
    people.have_fixed(job_from(asha, "wall", "crack"), salim, 500)

    stack = meera.get("/totals?fixture=stack")
    expect stack.int_at("repairs") == 2
    expect stack.json_at("money")
      == `{"fee":8000,"released":6400,"held":600,"forfeited":1000,"recovered":1000,"paid_by_society":7000}`
    expect meera.get("/totals").int_at("money.fee") == 8500
    expect meera.get("/repairs?fixture=stack&contractor={salim.id}").int_at("items.size") == 1
    expect salim.client.get("/totals").int_at("money.held") == 700
    expect salim.client.get("/totals?contractor={ravi.id}").int_at("money.fee") == 0
    expect asha.get("/totals").int_at("money.fee") == 0
  })
}

test "a mistyped filter gets 400, and not a believable answer" {
  with_repair((Society { meera, asha, ravi, salim, .. }) => {
    for (path, name) in [
      ("/totals?fixtur=pipe", "fixtur"),
      ("/totals?limit=5", "limit"),
      ("/jobs?symptom=leak", "symptom"),
      ("/totals?contractor=ravi", "contractor"),
      ("/repairs?fixture=stac", "fixture"),
    ] {
      reply = meera.get(path)
      expect_bad_parameter(reply, name)
      expect reply.text_at("message").contains(name)
    }

    expect meera.get("/repairs?fixture=stack&limit=5").int_at("items.size") == 1
    for filter in ["fixture=wall", "contractor={salim.id}"] {
      expect meera.get("/totals?{filter}").json_at("money")
        == `{"fee":0,"released":0,"held":0,"forfeited":0,"recovered":0,"paid_by_society":0}`
    }

    expect meera.delete("/people/{ravi.id}/role").status() == 204
    expect meera.get("/totals?contractor={ravi.id}").json_at("money")
      == `{"fee":5000,"released":4000,"held":1000,"forfeited":0,"recovered":0,"paid_by_society":5000}`
    expect asha.get("/jobs?fixture=stac").int_at("items.size") == 0
    expect_bad_parameter(asha.get("/jobs?fixtur=stack"), "fixtur")
  })
}

test "a list or a total answers only to the parameters that it takes" (drawn: List<Text>) {
  listing = each(Listing.all)
  with_server(() => {
    meera = log_in("meera").client
    for name in drawn + Listing.jobs.takes + listing.takes.flat_map(it => typos_of(it)) {
      if listing.takes.has(name) { continue }
      reply = meera.get("/{listing}?fixture=&{name.percent_encode()}=")
      if name.is_empty() { expect reply.status() == 400 } else { expect_bad_parameter(reply, name) }
    }

    every_one = listing.takes.map(name => if name == "limit" { "limit=1" } else { "{name}=" })
    expect meera.get("/{listing}?{every_one.join("&")}").status() == 200
  })
}

test "a treasurer's filter has to name something, and nobody else learns whether it does" {
  listing = each(Listing.all)
  with_repair((Society { meera, bina, ravi, salim, .. }) => {
    for (name, right) in [("fixture", "stack"[..]), ("contractor", ravi.id[..])] {
      expect meera.get("/{listing}?{name}={right}").status() == 200
      for wrong in typos_of(right).filter(it => it != right) + ["ravi", "{right}%20"] {
        path = "/{listing}?{name}={wrong}"
        expect_bad_parameter(meera.get(path), name)
        for other in [bina, salim.client] { expect other.get(path).status() == 200 }
      }
    }
  })
}

test "a fixture's id that won't do gets 400, which says what one may be" {
  (id, body) = (each("X", "a_b", "a".repeat(65)), each(`{"kind":"pipe","apartments":[]}`, "\{}"))
  with_server(() => {
    reply = log_in("meera").client.put("/fixtures/{id}", body)
    expect_bad_parameter(reply, "id")
    expect reply.text_at("message").contains("1 to 64 small letters, digits and hyphens")
  })
}

test "a bad id or parameter is refused before the caller's role is, and an unknown fixture after" {
  with_server(() => {
    Society { meera, asha, .. } = society()
    pipe = `{"kind":"pipe","apartments":["101"]}`
    expect asha.put("/fixtures/X", pipe).status() == 400
    expect asha.put("/fixtures/x", pipe).status() == 403

    stranger = sign_up("dev").client
    expect_bad_parameter(stranger.get("/totals?fixtur=stack"), "fixtur")
    unknown = stranger.get("/totals?fixture=stac")
    expect unknown.status() == 403 and unknown.text_at("error") == "not_admitted"

    for path in ["/totals?fixture=wall&fixture=stack", "/jobs?limit=0", "/jobs?limit=201"] {
      expect meera.get(path).status() == 400
    }

    expect meera.get("/fixtures?colour=red").status() == 200
  })
}
