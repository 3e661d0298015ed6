// Helpers for the tests that run the real server on a simulated network, disk and clock.
import json { Json }
import server/scenarios { Reply, TestClient, anonymous, as_user }
import ./main

pub fn with_server(scene: fn()) {
  scenarios.run(main.main, settings: ["ADMIN_NAME=admin", "ADMIN_PASSWORD=admin password"], scene)
}

pub fn log_in(name: Str) -> TestClient {
  as_user(name)
    .with_login(anonymous().post("/login", "name={name}&password={name}+password", :form))
}

pub fn join(name: Str, code: Str) -> Reply {
  anonymous().post("/join", "code={code}&password={name}+password", :form)
}

fn hire(admin: TestClient, name: Str, is_salesperson: Bool, subjects: List<Text>) -> TestClient {
  form =
    json.object().put("name", name).put("is_salesperson", is_salesperson).put("subjects", subjects)
  expect join(name, admin.post("/people", form.finish()).text_at("code")).status() == 204
  log_in(name)
}

pub fn expert(admin: TestClient, name: Str, subjects: List<Text>) -> TestClient {
  hire(admin, name, false, subjects)
}

pub fn person_id(client: TestClient, name: Str) -> Text {
  people = client.get("/people")
  for i in 0..people.int_at("people.size") {
    if people.text_at("people.{i}.name") == name { return people.text_at("people.{i}.id") }
  }

  panic("nobody has that name")
}

pub fn salesperson(admin: TestClient, name: Str) -> TestClient { hire(admin, name, true, []) }

// Sam sells. Eve and Fay are experts in "general" and "security", and Lee in "legal".
pub data Office {
  admin: TestClient,
  sam: TestClient,
  eve: TestClient,
  fay: TestClient,
  lee: TestClient,
}

pub fn with_office(scene: fn(Office)) {
  with_server(() => {
    admin = log_in("admin")
    expect admin.put("/subjects/security", `{"keywords":["encryption","access control"]}`).status()
      == 204
    expect admin.put("/subjects/legal", `{}`).status() == 204
    subjects: List<Text> = ["general", "security"]
    scene(Office {
      admin,
      sam: salesperson(admin, "sam"),
      eve: expert(admin, "eve", subjects),
      fay: expert(admin, "fay", subjects),
      lee: expert(admin, "lee", ["legal"]),
    })
  })
}

// ## Uploading

pub const rest: Text = "Do you encrypt data at rest?"
pub const transit: Text = "Do you encrypt data in transit?"
pub const stored: Text = "Is stored data encrypted at rest?"
pub const breach: Text = "Have you had a data breach?"
pub const describe: Text = "If yes, please describe."

pub data Asked is Json { number: Text, text: Text, subject: Text? = none, follows: Text? = none }

pub fn plain(number: Str, text: Str) -> Asked { Asked { number, text, subject: "security" } }
pub fn under(lead: Str, number: Str, text: Str) -> Asked { Asked { number, text, follows: lead } }

// The questions are numbered Q1, Q2 and so on. Those that start with "If" have no subject.
fn numbered(texts: [Text], subject: Text?) -> List<Asked> {
  List.filled_by(texts.size, i => Asked {
    number: "Q{i + 1}",
    text: texts[i],
    subject: if texts[i].lower_ascii().starts_with("if ") { none } else { subject },
  })
}

fn form_of(questions: List<Asked>, product: Str, region: Str) -> Text {
  json.object()
    .put("buyer", "Acme")
    .put("product", product)
    .put("region", region)
    .put("questions", questions)
    .finish()
}

// For a test that sends an upload itself. The questions have no subject.
pub fn upload_form(texts: [Text], product: Str = "cloud", region: Str = "eu") -> Text {
  form_of(numbered(texts, none), product, region)
}

pub fn Office.send(
  self,
  questions: List<Asked>,
  product: Str = "cloud",
  region: Str = "eu",
) -> Reply {
  @sam.post("/questionnaires", form_of(questions, product, region))
}

pub fn Office.upload(
  self,
  questions: List<Asked>,
  product: Str = "cloud",
  region: Str = "eu",
) -> Buyer {
  @buyer(@send(questions, product, region).text_at("id"))
}

// The usual way to upload. With no subject, the server chooses one for each question.
pub fn Office.ask(
  self,
  texts: [Text],
  product: Str = "cloud",
  region: Str = "eu",
  subject: Text? = "security",
) -> Buyer {
  @upload(numbered(texts, subject), product, region)
}

// ## A buyer's questionnaire

pub data Buyer { sam: TestClient, id: Text }

pub fn Office.buyer(self, questionnaire_id: Str) -> Buyer {
  Buyer { sam: @sam, id: questionnaire_id }
}

// The newest come first.
pub fn Office.buyers(self) -> List<Buyer> {
  pluck(@sam.get("/questionnaires"), "questionnaires", "id").map(id => @buyer(id))
}

pub fn Buyer.path(self) -> Text { "/questionnaires/{@id}" }
pub fn Buyer.progress(self) -> Reply { @sam.get(@path()) }
pub fn Buyer.reply(self) -> Reply { @sam.get("{@path()}/reply") }
pub fn Buyer.recheck(self) { expect @sam.post("{@path()}/recheck", "").status() == 200 }
pub fn Buyer.is_complete(self) -> Bool { json.decode<Bool>(@reply().json_at("is_complete")) }

// One field of each of its tasks.
pub fn Buyer.column(self, field: Str) -> List<Text> { pluck(@progress(), "tasks", field) }

// One field of the answer on each line of the reply.
pub fn Buyer.answers(self, field: Str) -> List<Text> {
  pluck(@reply(), "lines", "parts.0.answer.{field}")
}

pub fn Buyer.suggestion(self, at: Int) -> Text { @progress().text_at("tasks.{at}.suggestion.text") }

// One field of each item in a list.
pub fn pluck(reply: Reply, list: Str, field: Str) -> List<Text> {
  var values = List<Text>()
  for i in 0..reply.int_at("{list}.size") { values.push(reply.text_at("{list}.{i}.{field}")) }
  values
}

// ## An expert's requests

pub data SeenTask { id: Text, question: Text, follows: List<Text>?, lead_answers: List<Text>? }
data SeenTasks is Json { tasks: List<SeenTask> }

pub fn tasks_in(reply: Reply) -> List<SeenTask> { json.decode<SeenTasks>(reply.body).tasks }

data SentClaim is Json { subject: Text, limit: Int? }

fn send_claim(client: TestClient, subject: Text, limit: Int?) -> Reply {
  client.post("/bundles", json.encode(SentClaim { subject, limit }))
}

// Claims a bundle, and returns its tasks.
pub fn bundle(client: TestClient, subject: Text = "security") -> List<SeenTask> {
  tasks_in(send_claim(client, subject, none))
}

// Claims a bundle, and returns just the ids of its tasks.
pub fn claim_ids(client: TestClient, subject: Text = "security", limit: Int? = none) -> List<Text> {
  pluck(send_claim(client, subject, limit), "tasks", "id")
}

// How many questions they could claim, in all of their subjects.
pub fn queue_size(client: TestClient) -> Int {
  pluck(client.get("/queue"), "subjects", "questions").sum(count => json.decode<Int>(count))
}

// A field that's none isn't sent, so the server's default applies.
data SentAnswer is Json {
  text: Text? = none,
  answer_id: Text? = none,
  valid_for_days: Int?,
  is_reusable: Bool?,
  take_follow_ups: Bool?,
}

pub fn answer(
  client: TestClient,
  task_id: Str,
  text: Text,
  days: Int? = none,
  is_reusable: Bool? = none,
  take_follow_ups: Bool? = none,
) -> Reply {
  form = SentAnswer { text, valid_for_days: days, is_reusable, take_follow_ups }
  client.post("/tasks/{task_id}/answer", json.encode(form))
}

pub fn confirm(
  client: TestClient,
  task_id: Str,
  answer_id: Text,
  days: Int? = none,
  is_reusable: Bool? = none,
  take_follow_ups: Bool? = none,
) -> Reply {
  form = SentAnswer { answer_id, valid_for_days: days, is_reusable, take_follow_ups }
  client.post("/tasks/{task_id}/confirm", json.encode(form))
}

pub fn pass(client: TestClient, task_id: Str, form: Str = `{}`) -> Reply {
  client.post("/tasks/{task_id}/pass", form)
}

// Splits a task, and returns the ids of its parts.
pub fn split_ids(client: TestClient, task_id: Str, parts: List<Text>) -> List<Text> {
  pluck(
    client.post("/tasks/{task_id}/split", json.object().put("parts", parts).finish()),
    "tasks",
    "id",
  )
}

pub const narrowly: Text = `{"only_this_question":true}`

pub fn take_back(client: TestClient, answer_id: Str, form: Str = "") -> Reply {
  client.post("/answers/{answer_id}/withdraw", form)
}

// ## Eve's everyday work, which has to succeed

// Has her claim a bundle, which has to hold just this question.
pub fn Office.next(self, question: Str) -> SeenTask {
  claimed = bundle(@eve)
  expect claimed.map(it => it.question) == [question]
  claimed[0]
}

// Has her answer it too, and returns the answer's id.
pub fn Office.write(self, question: Str, text: Str, days: Int? = none) -> Text {
  answer(@eve, @next(question).id, text, days).text_at("id")
}

// Has Eve answer a question, which puts the answer in the library. The queue has to be empty.
pub fn Office.approve(
  self,
  question: Str,
  text: Str,
  days: Int? = none,
  product: Str = "cloud",
) -> Reply {
  _ = @ask([question], product)
  reply = answer(@eve, claim_ids(@eve)[0], text, days)
  expect reply.status() == 201
  reply
}

pub fn Office.withdraw(self, answer_id: Str, form: Str = "") {
  expect take_back(@eve, answer_id, form).status() == 204
}

// One field of each answer in the library, newest first.
pub fn Office.library(self, field: Str) -> List<Text> {
  pluck(@sam.get("/answers"), "answers", field)
}

// Has a buyer ask about encryption, and Eve answer "Yes." and "AES-256.".
pub fn Office.first_buyer(self, lead_days: Int? = none) -> Buyer {
  acme = @ask([rest, describe])
  _ = @write(rest, "Yes.", lead_days)
  _ = @write(describe, "AES-256.")
  acme
}

// Has Eve answer "Yes." and "AES-256." for the cloud, and "No." and "Not applicable." for the desk.
// The second pair lasts longer.
pub fn Office.answer_both_ways(self) {
  _ = @ask([rest, describe])
  _ = @write(rest, "Yes.", days: 30)
  _ = @write(describe, "AES-256.", days: 30)
  _ = @ask([rest, describe], product: "desk")
  _ = @write(rest, "No.")
  _ = @write(describe, "Not applicable.")
}
