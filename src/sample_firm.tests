// Helpers for the tests of follow-ups.
import json { Json }
import server/scenarios { Reply, TestClient }
import ./office { answer, Asked, Buyer, plain, pluck }

pub const rest: Text = "Do you encrypt data at rest?"
pub const stored: Text = "Is stored data encrypted at rest?"
pub const breach: Text = "Have you had a data breach?"
pub const describe: Text = "If yes, please describe."

// Eve and Fay are experts in security only, and Lee in legal only.
pub data Firm { sam: TestClient, eve: TestClient, fay: TestClient, lee: TestClient }

pub fn with_firm(scene: fn(Firm)) {
  office.with_server(() => {
    admin = office.log_in("admin")
    for subject in ["security", "legal"] {
      expect admin.put("/subjects/{subject}", `{}`).status() == 204
    }

    scene(Firm {
      sam: office.salesperson(admin, "sam"),
      eve: office.expert(admin, "eve", ["security"]),
      fay: office.expert(admin, "fay", ["security"]),
      lee: office.expert(admin, "lee", ["legal"]),
    })
  })
}

pub fn Firm.send(self, questions: List<Asked>, product: Str = "cloud") -> Reply {
  form = json.object().put("buyer", "Acme").put("product", product).put("region", "eu")
  @sam.post("/questionnaires", form.put("questions", questions).finish())
}

pub fn Firm.upload(self, questions: List<Asked>, product: Str = "cloud") -> Buyer {
  Buyer { sam: @sam, id: @send(questions, product).text_at("id") }
}

// The questions are numbered from 1, and those that start with "If" have no subject.
pub fn Firm.ask(self, texts: [Text], product: Str = "cloud") -> Buyer {
  questions = List.filled_by(texts.size, i => {
    is_conditional = texts[i].lower_ascii().starts_with("if ")
    Asked { ..plain("{i + 1}", texts[i]), subject: if is_conditional { none } else { "security" } }
  })

  @upload(questions, product)
}

pub data SeenTask { id: Text, question: Text, follows: List<Text>?, lead_answers: List<Text>? }
data SeenTasks is Json { tasks: List<SeenTask> }

pub fn tasks_in(reply: Reply) -> List<SeenTask> { json.decode<SeenTasks>(reply.body).tasks }

pub fn bundle(expert: TestClient, subject: Str = "security") -> List<SeenTask> {
  tasks_in(expert.post("/bundles", json.object().put("subject", subject).finish()))
}

// Has Eve claim a bundle, which has to hold just this question.
pub fn Firm.next(self, question: Str) -> SeenTask {
  claimed = bundle(@eve)
  expect claimed.map(it => it.question) == [question]
  claimed[0]
}

// Has her answer it too, and returns the answer's id.
pub fn Firm.write(self, question: Str, text: Str, days: Int = 365) -> Text {
  answer(@eve, @next(question).id, text, days).text_at("id")
}

pub fn Firm.queue_size(self) -> Int { @eve.get("/queue").int_at("subjects.0.questions") }

pub fn Firm.withdraw(self, answer_id: Str, form: Str = "") {
  expect @eve.post("/answers/{answer_id}/withdraw", form).status() == 204
}

pub fn Firm.library(self, field: Str) -> List<Text> {
  pluck(@sam.get("/answers"), "answers", field)
}

// Has a buyer ask about encryption, and Eve answer "Yes." and "AES-256.".
pub fn Firm.first_buyer(self, lead_days: Int = 365) -> Buyer {
  acme = @ask([rest, describe])
  _ = @write(rest, "Yes.", lead_days)
  _ = @write(describe, "AES-256.")
  acme
}

// Has Eve answer "Yes." and "AES-256." for the cloud, and "No." and "Not applicable." for the desk.
// The second pair lasts longer.
pub fn Firm.answer_both_ways(self) {
  _ = @ask([rest, describe])
  _ = @write(rest, "Yes.", days: 30)
  _ = @write(describe, "AES-256.", days: 30)
  _ = @ask([rest, describe], product: "desk")
  _ = @write(rest, "No.")
  _ = @write(describe, "Not applicable.")
}
