// What an expert can do with a task that they hold.
import json { Json }
import unicode
import server/http { Created, Reply, Request, Response, SignedIn }
import server/saved_state { Tx }
import server/verbs { Verbs }
import ./access
import ./answer { Answer, Signature }
import ./state { database, State, SubjectName }
import ./views

pub fn add_routes(edit router: http.Router<Text>) {
  router.write("POST /tasks/:id/answer", write_answer)
  router.write("POST /tasks/:id/pass", pass_task)
}

type AnswerText = Text
  where not unicode.trim(it).is_empty() and it.size <= 8_000,
    "must have 1 to 8,000 bytes, and not be blank"

type Days = Int where 1 <= it <= 3_650
const usual_days: Days = 365

data AnswerForm is Json {
  text: AnswerText,
  valid_for_days: Days = usual_days,
  is_reusable: Bool = true,
}

fn write_answer(caller: SignedIn<Text>, request: Request, id: Str, form: AnswerForm) -> Response {
  database.write(request, caller, (state, tx) => {
    var task = access.held_task(state, tx, id)
    answer = Answer {
      scope: state.scope_of(task),
      wording: task.wording,
      subject: task.subject,
      text: form.text,
      written: Signature { person_id: tx.user_id, at: tx.now },
      expires_at: tx.now + 24h * form.valid_for_days,
      standing: if form.is_reusable { :approved } else { :one_off },
    }

    answer_id = tx.new_id()
    state.add_answer(answer_id, answer)
    task.status = :answered(answer_id)
    state.tasks.put(id, task)
    Created(views.answer(state, answer_id, tx.now)).respond()
  })
}

// With no subject, the question is left to the other experts in its present one.
data PassForm is Json { subject: SubjectName? = none }

fn pass_task(caller: SignedIn<Text>, request: Request, id: Str, form: PassForm) -> Response {
  database.write(request, caller, (state, tx) => {
    pass_on(edit state, tx, id, form.subject)
    http.empty(204)
  })
}

fn pass_on(edit state: State, tx: Tx, id: Str, subject: SubjectName?) {
  // The rules in rules.stet keep a task from those whom it lists.
  claim if succeeds {
    state.tasks.row(id) is some(passed) and passed.passed_by.has(tx.user_id)
  }

  var task = access.held_task(state, tx, id)
  if subject is some(new_subject) {
    state.check_subject(new_subject)
    task.subject = new_subject
  }

  task.status = :waiting
  task.passed_by.push(tx.user_id)
  state.tasks.put(id, task)
}
