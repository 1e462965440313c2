// Accounts and roles, and the fixtures and terms that the treasurer records.
import server/scenarios { anonymous, kill, start }
import ../main { with_server }
import ./scene { Society, conflict_in, job_from, log_in, quote, set_terms, sign_up, society }

with scenarios

test "a treasurer hands over to another, and nobody else gives out roles" {
  with_server(() => {
    (meera, dev) = (log_in("meera"), sign_up("dev"))
    treasurer = `{"role":"treasurer"}`
    resident = `{"role":"resident","apartment":"A-101"}`
    expect dev.client.put("/people/{dev.id}/role", treasurer).status() == 403
    expect meera.client.put("/people/nobody/role", treasurer).status() == 404
    expect conflict_in(meera.client.put("/people/{meera.id}/role", resident)) == "own_role"

    expect meera.client.put("/people/{dev.id}/role", treasurer).status() == 204
    expect dev.client.put("/people/{meera.id}/role", resident).status() == 204
    kill()
    start([])
    expect meera.client.put("/people/{dev.id}/role", resident).status() == 403
  })
}

test "the first treasurer can't get her role back by logging in or restarting" {
  with_server(() => {
    meera = log_in("meera")
    dev = scene.admit(meera.client, "dev", `{"role":"treasurer"}`)
    expect dev.client.delete("/people/{meera.id}/role").status() == 204
    kill()
    start([])
    again = log_in("meera").client
    expect again.put("/people/{meera.id}/role", `{"role":"treasurer"}`).status() == 403
    expect again.get("/me").json_at("admitted_as") == "null"
  })
}

test "the treasurer sees who is waiting, lets them in and removes them" {
  with_server(() => {
    (meera, ravi) = (log_in("meera"), sign_up("ravi"))
    first = meera.client.get("/people?limit=1")
    second = meera.client.get("/people?limit=1&from={first.text_at("next")}")
    expect second.text_at("items.0.name") == "ravi"
    expect second.json_at("items.0.admitted_as") == "null"

    expect meera.client.put("/people/{ravi.id}/role", `{"role":"contractor"}`).status() == 204
    expect ravi.client.get("/me").text_at("admitted_as.role") == "contractor"
    expect ravi.client.get("/people").text_at("error") == "not_treasurer"

    expect conflict_in(meera.client.delete("/people/{meera.id}/role")) == "own_role"
    expect meera.client.delete("/people/{ravi.id}/role").status() == 204
    expect ravi.client.get("/people").text_at("error") == "not_admitted"
  })
}

test "a restart doesn't bring back the password from the settings" {
  with_server(() => {
    change = `{"password":"meera password","new_password":"monsoon ledger"}`
    expect log_in("meera").client.post("/me/password", change).status() == 200
    kill()
    start([])
    expect anonymous().post("/login", "name=meera&password=meera+password", :form).status() == 401
    expect anonymous().post("/login", "name=meera&password=monsoon+ledger", :form).status() == 200
  })
}

test "residents see the fixtures that the treasurer says they share" {
  with_server(() => {
    Society { meera, asha, bina, .. } = society()
    expect asha.get("/fixtures").int_at("items.size") == 2
    expect bina.get("/fixtures").json_at("items")
      == `[{"id":"stack","kind":"pipe","apartments":["101","201"]}]`

    wider = `{"kind":"wall","apartments":["201","101","201"]}`
    expect bina.put("/fixtures/wall", wider).status() == 403
    expect meera.put("/fixtures/wall", `{"kind":"wall","apartments":["a 1"]}`).status() == 400
    expect meera.put("/fixtures/wall", wider).json_at("apartments") == `["101","201"]`
    expect bina.get("/fixtures").int_at("items.size") == 2
  })
}

test "a trial is 0 to 90 days, fits in the guarantee, and stays as it is if it's left out" {
  with_server(() => {
    Society { meera, asha, ravi, .. } = society()
    expect meera.get("/terms").int_at("trial_days") == 0
    for days in [90, 0, 14] {
      expect set_terms(meera, 180, days).int_at("trial_days") == days
    }

    for days in [-1, 91] { expect set_terms(meera, 180, days).status() == 400 }
    expect set_terms(meera, 20, 21).status() == 400
    for days in [10, 13] { expect set_terms(meera, days, none).status() == 400 }
    expect meera.get("/terms").int_at("guarantee_days") == 180

    for days in [14, 90] { expect set_terms(meera, days, none).status() == 200 }
    expect meera.get("/terms").body == `{"hold_percent":20,"guarantee_days":90,"trial_days":14}`
    expect quote(ravi, job_from(asha), 500).int_at("quote.trial_days") == 14
  })
}
