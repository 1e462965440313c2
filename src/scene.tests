// What the scenario tests share. They run the real server on a simulated network, disk and clock.
import server/scenarios { TestClient, anonymous, as_user }

pub const settings: List<Text> = ["TREASURER_NAME=meera", "TREASURER_PASSWORD=meera password"]

pub data Person { id: Text, client: TestClient }

fn enter(path: Str, name: Str) -> Person {
  reply = anonymous().post(path, "name={name}&password={name}+password", :form)
  Person { id: reply.text_at("id"), client: as_user(name).with_login(reply) }
}

pub fn sign_up(name: Str) -> Person { enter("/join", name) }

pub fn log_in(name: Str) -> Person { enter("/login", name) }
