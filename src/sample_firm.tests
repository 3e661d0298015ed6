// Helpers for the tests of follow-ups.
import json { Json }
import server/scenarios { Reply, TestClient }
import ./office { answer, pluck }

pub const rest: Text = "Do you encrypt data at rest?"
pub const stored: Text = "Is stored data encrypted at rest?"
pub const breach: Text = "Have you had a data breach?"
pub const describe: Text = "If yes, please describe."

// Eve and Fay are experts in security only, and Lee in legal only.
pub data Firm { sam: TestClient, eve: TestClient, fay: TestClient, lee: TestClient }

pub fn with_firm(scene: fn(Firm)) {
  office.with_server(() => {
    admin = office.log_in("admin")
    for subject in ["security", "legal"] {
      expect admin.put("/subjects/{subject}", `{}`).status() == 204
    }

    scene(Firm {
      sam: office.salesperson(admin, "sam"),
      eve: office.expert(admin, "eve", ["security"]),
      fay: office.expert(admin, "fay", ["security"]),
      lee: office.expert(admin, "lee", ["legal"]),
    })
  })
}

pub data Asked is Json { number: Text, text: Text, subject: Text? = none, follows: Text? = none }

pub fn plain(number: Str, text: Str) -> Asked { Asked { number, text, subject: "security" } }
pub fn under(lead: Str, number: Str, text: Str) -> Asked { Asked { number, text, follows: lead } }

pub fn Firm.send(self, questions: List<Asked>, product: Str = "cloud") -> Reply {
  form = json.object().put("buyer", "Acme").put("product", product).put("region", "eu")
  @sam.post("/questionnaires", form.put("questions", questions).finish())
}

// A buyer's questionnaire.
pub data Buyer { sam: TestClient, path: Text }

pub fn Firm.upload(self, questions: List<Asked>, product: Str = "cloud") -> Buyer {
  Buyer { sam: @sam, path: "/questionnaires/{@send(questions, product).text_at("id")}" }
}

// The questions are numbered from 1, and those that start with "If" have no subject.
pub fn Firm.ask(self, texts: [Text], product: Str = "cloud") -> Buyer {
  questions = List.filled_by(texts.size, i => {
    is_conditional = texts[i].lower_ascii().starts_with("if ")
    Asked { ..plain("{i + 1}", texts[i]), subject: if is_conditional { none } else { "security" } }
  })

  @upload(questions, product)
}

pub fn Buyer.column(self, field: Str) -> List<Text> { pluck(@sam.get(@path), "tasks", field) }

pub data SeenTask { id: Text, question: Text, follows: List<Text>?, lead_answers: List<Text>? }
data SeenTasks is Json { tasks: List<SeenTask> }

pub fn tasks_in(reply: Reply) -> List<SeenTask> { json.decode<SeenTasks>(reply.body).tasks }

// The wordings above each task, joined by slashes, or "-" if it shows none.
pub fn Buyer.leads(self) -> List<Text> {
  tasks_in(@sam.get(@path)).map(task => task.follows.map(it => it.join("/")) else "-")
}

pub fn Buyer.reply(self) -> Reply { @sam.get("{@path}/reply") }
pub fn Buyer.is_complete(self) -> Bool { @reply().json_at("is_complete") == "true" }

pub fn bundle(expert: TestClient, subject: Str = "security") -> List<SeenTask> {
  tasks_in(expert.post("/bundles", json.object().put("subject", subject).finish()))
}

// Has Eve claim a bundle, which has to hold just this question.
pub fn Firm.next(self, question: Str) -> SeenTask {
  claimed = bundle(@eve)
  expect claimed.map(it => it.question) == [question]
  claimed[0]
}

// Has her answer it too, and returns the answer's id.
pub fn Firm.write(self, question: Str, text: Str, days: Int = 365) -> Text {
  answer(@eve, @next(question).id, text, days).text_at("id")
}

pub fn Firm.queue_size(self) -> Int { @eve.get("/queue").int_at("subjects.0.questions") }

pub fn Firm.withdraw(self, answer_id: Str, form: Str = "") {
  expect @eve.post("/answers/{answer_id}/withdraw", form).status() == 204
}

pub fn Firm.library(self, field: Str) -> List<Text> {
  pluck(@sam.get("/answers"), "answers", field)
}

pub fn Buyer.recheck(self) { expect @sam.post("{@path}/recheck", "").status() == 200 }

// One field of the answer on each line of the reply.
pub fn Buyer.answers(self, field: Str) -> List<Text> {
  pluck(@reply(), "lines", "parts.0.answer.{field}")
}

// Has a buyer ask about encryption, and Eve answer "Yes." and "AES-256.".
pub fn Firm.first_buyer(self, lead_days: Int = 365) -> Buyer {
  acme = @ask([rest, describe])
  _ = @write(rest, "Yes.", lead_days)
  _ = @write(describe, "AES-256.")
  acme
}

pub fn Buyer.suggestion(self, at: Int) -> Text {
  @sam.get(@path).text_at("tasks.{at}.suggestion.text")
}

// Has Eve answer "Yes." and "AES-256." for the cloud, and "No." and "Not applicable." for the desk.
// The second pair lasts longer.
pub fn Firm.answer_both_ways(self) {
  _ = @ask([rest, describe])
  _ = @write(rest, "Yes.", days: 30)
  _ = @write(describe, "AES-256.", days: 30)
  _ = @ask([rest, describe], product: "desk")
  _ = @write(rest, "No.")
  _ = @write(describe, "Not applicable.")
}
