import json { Json }
import server/scenarios { Reply, TestClient }
import ./office { pluck }

with scenarios

const rest: Text = "Do you encrypt data at rest?"
const breach: Text = "Have you had a data breach?"
const describe: Text = "If yes, please describe."

// Eve is an expert in security only, and Lee in legal only.
data Firm { sam: TestClient, eve: TestClient, lee: TestClient }

fn with_firm(scene: fn(Firm)) {
  office.with_server(() => {
    admin = office.log_in("admin")
    for subject in ["security", "legal"] {
      expect admin.put("/subjects/{subject}", `{}`).status() == 204
    }

    scene(Firm {
      sam: office.salesperson(admin, "sam"),
      eve: office.expert(admin, "eve", ["security"]),
      lee: office.expert(admin, "lee", ["legal"]),
    })
  })
}

data Asked is Json { number: Text, text: Text, subject: Text? = none, follows: Text? = none }

fn plain(number: Str, text: Str) -> Asked { Asked { number, text, subject: "security" } }
fn under(lead: Str, number: Str, text: Str) -> Asked { Asked { number, text, follows: lead } }

fn Firm.send(self, questions: List<Asked>) -> Reply {
  form = json.object().put("buyer", "Acme").put("product", "cloud").put("region", "eu")
  @sam.post("/questionnaires", form.put("questions", questions).finish())
}

// A buyer's questionnaire.
data Buyer { sam: TestClient, path: Text }

fn Firm.upload(self, questions: List<Asked>) -> Buyer {
  Buyer { sam: @sam, path: "/questionnaires/{@send(questions).text_at("id")}" }
}

// The questions are numbered from 1, and those that start with "If" have no subject.
fn Firm.ask(self, texts: [Text]) -> Buyer {
  @upload(List.filled_by(texts.size, i => {
    is_conditional = texts[i].lower_ascii().starts_with("if ")
    Asked { ..plain("{i + 1}", texts[i]), subject: if is_conditional { none } else { "security" } }
  }))
}

fn Buyer.column(self, field: Str) -> List<Text> { pluck(@sam.get(@path), "tasks", field) }

data SeenTask { id: Text, question: Text, follows: List<Text>? }
data SeenTasks is Json { tasks: List<SeenTask> }

fn tasks_in(reply: Reply) -> List<SeenTask> { json.decode<SeenTasks>(reply.body).tasks }

// The wordings above each task, joined by slashes, or "-" if it shows none.
fn Buyer.leads(self) -> List<Text> {
  tasks_in(@sam.get(@path)).map(task => task.follows.map(it => it.join("/")) else "-")
}

// ## Marking

test "a follow-up names the nearest earlier question with that number" {
  with_firm(firm => {
    acme = firm.upload([
      plain("1", rest),
      under("1", "2", "Which cipher?"),
      plain("1", breach),
      under("1", "2", "When?"),
    ])
    expect acme.leads() == ["-", rest, "-", breach]
  })
}

test "a question that starts with a condition follows the one before, unless it says otherwise" {
  with_firm(firm => {
    expect firm.ask([rest, describe, " IF\nNOT, why?", "If nothing is logged, why?"]).leads()
      == ["-", rest, rest, "-"]
    expect firm.upload([plain("1", rest), under("", "2", describe)]).leads() == ["-", "-"]
  })
}

test "an upload with a missing lead or a chain of five is refused, and saves nothing" {
  with_firm(firm => {
    chain = List.filled_by(5, i => under(if i == 0 { "" } else { "{i}" }, "{i + 1}", "Q{i + 1}?"))
    for refusal in [firm.send([under("1", "1", rest)]), firm.send(chain)] {
      expect refusal.status() == 400 and refusal.text_at("error") == "bad_follows"
    }

    expect firm.sam.get("/questionnaires").int_at("questionnaires.size") == 0
    expect firm.upload(copy chain[..4]).leads() == ["-", "Q1?", "Q1?/Q2?", "Q1?/Q2?/Q3?"]
  })
}

test "a follow-up's subject is its own, or else the one that its lead got in the upload" {
  with_firm(firm => {
    acme = firm.upload([
      plain("1", rest),
      under("1", "2", "How?"),
      Asked { ..under("2", "3", "Is that in the DPA?"), subject: "legal" },
      under("3", "4", "Where?"),
      under("", "5", "Who owns you?"),
      under("5", "6", "Since when?"),
    ])
    move = firm.sam.post("/tasks/{acme.column("id")[0]}/move", `{"subject":"legal"}`)
    expect move.status() == 204
    expect acme.column("subject") == ["legal", "security", "legal", "legal", "general", "general"]
  })
}
