import server/scenarios { kill, start }
import ./scene { log_in, sign_up }

with scenarios

fn with_server(steps: fn()) { scenarios.run(main, settings: scene.settings, steps) }

test "a treasurer hands over to another, and nobody else gives out roles" {
  with_server(() => {
    (meera, dev) = (log_in("meera"), sign_up("dev"))
    treasurer = `{"role":"treasurer"}`
    resident = `{"role":"resident","apartment":"A-101"}`
    expect dev.client.put("/people/{dev.id}/role", treasurer).status() == 403
    expect meera.client.put("/people/nobody/role", treasurer).status() == 404
    expect meera.client.put("/people/{meera.id}/role", resident).status() == 409

    expect meera.client.put("/people/{dev.id}/role", treasurer).status() == 204
    expect dev.client.put("/people/{meera.id}/role", resident).status() == 204
    kill()
    start([])
    expect meera.client.put("/people/{dev.id}/role", resident).status() == 403
  })
}
