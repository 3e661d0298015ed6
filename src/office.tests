// Helpers for the tests that run the real server on a simulated network, disk and clock.
import json
import server/scenarios { Reply, TestClient, anonymous, as_user }
import ./main

pub fn with_server(scene: fn()) {
  scenarios.run(main.main, settings: ["ADMIN_NAME=admin", "ADMIN_PASSWORD=admin password"], scene)
}

pub fn log_in(name: Str) -> TestClient {
  as_user(name)
    .with_login(anonymous().post("/login", "name={name}&password={name}+password", :form))
}

pub fn join(name: Str, code: Str) -> Reply {
  anonymous().post("/join", "code={code}&password={name}+password", :form)
}

fn hire(admin: TestClient, name: Str, is_salesperson: Bool, subjects: List<Text>) -> TestClient {
  form =
    json.object().put("name", name).put("is_salesperson", is_salesperson).put("subjects", subjects)
  expect join(name, admin.post("/people", form.finish()).text_at("code")).status() == 204
  log_in(name)
}

pub fn expert(admin: TestClient, name: Str, subjects: List<Text>) -> TestClient {
  hire(admin, name, false, subjects)
}

pub fn person_id(client: TestClient, name: Str) -> Text {
  people = client.get("/people")
  for i in 0..people.int_at("people.size") {
    if people.text_at("people.{i}.name") == name { return people.text_at("people.{i}.id") }
  }

  panic("nobody has that name")
}
