// Helpers for the tests that run the real server on a simulated network, disk and clock.
import json { Json }
import server/scenarios { Reply, TestClient, anonymous, as_user }
import ./main

pub fn with_server(scene: fn()) {
  scenarios.run(main.main, settings: ["ADMIN_NAME=admin", "ADMIN_PASSWORD=admin password"], scene)
}

pub fn log_in(name: Str) -> TestClient {
  as_user(name)
    .with_login(anonymous().post("/login", "name={name}&password={name}+password", :form))
}

pub fn join(name: Str, code: Str) -> Reply {
  anonymous().post("/join", "code={code}&password={name}+password", :form)
}

fn hire(admin: TestClient, name: Str, is_salesperson: Bool, subjects: List<Text>) -> TestClient {
  form =
    json.object().put("name", name).put("is_salesperson", is_salesperson).put("subjects", subjects)
  expect join(name, admin.post("/people", form.finish()).text_at("code")).status() == 204
  log_in(name)
}

pub fn expert(admin: TestClient, name: Str, subjects: List<Text>) -> TestClient {
  hire(admin, name, false, subjects)
}

pub fn person_id(client: TestClient, name: Str) -> Text {
  people = client.get("/people")
  for i in 0..people.int_at("people.size") {
    if people.text_at("people.{i}.name") == name { return people.text_at("people.{i}.id") }
  }

  panic("nobody has that name")
}

pub fn salesperson(admin: TestClient, name: Str) -> TestClient { hire(admin, name, true, []) }

// Sam sells. Eve and Fay are both experts in the subjects "general" and "security".
pub data Office { admin: TestClient, sam: TestClient, eve: TestClient, fay: TestClient }

pub fn with_office(scene: fn(Office)) {
  with_server(() => {
    admin = log_in("admin")
    expect admin.put("/subjects/security", `{"keywords":["encryption","access control"]}`).status()
      == 204
    subjects: List<Text> = ["general", "security"]
    scene(Office {
      admin,
      sam: salesperson(admin, "sam"),
      eve: expert(admin, "eve", subjects),
      fay: expert(admin, "fay", subjects),
    })
  })
}

data Line is Json { number: Text, text: Text }

// The questions are numbered Q1, Q2 and so on.
pub fn upload_form(questions: [Text], product: Str = "cloud", region: Str = "eu") -> Text {
  lines = List.filled_by(questions.size, i => Line { number: "Q{i + 1}", text: questions[i] })
  json.object()
    .put("buyer", "Acme")
    .put("product", product)
    .put("region", region)
    .put("questions", lines)
    .finish()
}

// Returns the new questionnaire's id.
pub fn Office.upload(self, questions: [Text], product: Str = "cloud", region: Str = "eu") -> Text {
  @sam.post("/questionnaires", upload_form(questions, product, region)).text_at("id")
}

// One field of each item in a list.
pub fn pluck(reply: Reply, list: Str, field: Str) -> List<Text> {
  var values = List<Text>()
  for i in 0..reply.int_at("{list}.size") { values.push(reply.text_at("{list}.{i}.{field}")) }
  values
}

// One field of each of a questionnaire's tasks.
pub fn Office.column(self, questionnaire_id: Str, field: Str) -> List<Text> {
  pluck(@sam.get("/questionnaires/{questionnaire_id}"), "tasks", field)
}

// Claims a bundle, and returns the ids of its tasks.
pub fn claim_ids(client: TestClient, subject: Str = "general", limit: Int = 25) -> List<Text> {
  form = json.object().put("subject", subject).put("limit", limit)
  pluck(client.post("/bundles", form.finish()), "tasks", "id")
}

// A field that's none isn't sent, so the server's default applies.
data SentAnswer is Json {
  text: Text? = none,
  answer_id: Text? = none,
  valid_for_days: Int?,
  is_reusable: Bool?,
  take_follow_ups: Bool?,
}

pub fn answer(
  client: TestClient,
  task_id: Str,
  text: Text,
  days: Int? = none,
  is_reusable: Bool? = none,
  take_follow_ups: Bool? = none,
) -> Reply {
  form = SentAnswer { text, valid_for_days: days, is_reusable, take_follow_ups }
  client.post("/tasks/{task_id}/answer", json.encode(form))
}

pub fn confirm(
  client: TestClient,
  task_id: Str,
  answer_id: Text,
  days: Int? = none,
  is_reusable: Bool? = none,
  take_follow_ups: Bool? = none,
) -> Reply {
  form = SentAnswer { answer_id, valid_for_days: days, is_reusable, take_follow_ups }
  client.post("/tasks/{task_id}/confirm", json.encode(form))
}

pub fn Office.reply(self, questionnaire_id: Str) -> Reply {
  @sam.get("/questionnaires/{questionnaire_id}/reply")
}

pub fn pass(client: TestClient, task_id: Str, form: Str = `{}`) -> Reply {
  client.post("/tasks/{task_id}/pass", form)
}

// Has Eve answer a question, which puts the answer in the library. The queue has to be empty.
pub fn Office.approve(
  self,
  question: Str,
  text: Str,
  days: Int = 365,
  product: Str = "cloud",
) -> Reply {
  id = @upload([question], product)
  reply = answer(@eve, claim_ids(@eve, @column(id, "subject")[0])[0], text, days)
  expect reply.status() == 201
  reply
}

// Splits a task, and returns the ids of its parts.
pub fn split_ids(client: TestClient, task_id: Str, parts: List<Text>) -> List<Text> {
  pluck(
    client.post("/tasks/{task_id}/split", json.object().put("parts", parts).finish()),
    "tasks",
    "id",
  )
}
