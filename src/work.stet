// What an expert can do with a task that they hold.
import error
import json { Json }
import server/http { Created, Reply, Request, Response, SignedIn }
import server/saved_state { Tx }
import server/verbs { Verbs }
import ./access
import ./answer { Answer, AnswerText, Confirmation, Signature }
import ./state { database, State, SubjectName }
import ./task { Task }
import ./views

pub fn add_routes(edit router: http.Router<Text>) {
  router.write("POST /tasks/:id/answer", write_answer)
  router.write("POST /tasks/:id/confirm", confirm)
  router.write("POST /tasks/:id/pass", pass_task)
}

type Days = Int where 1 <= it <= 3_650
const usual_days: Days = 365

data AnswerForm is Json {
  text: AnswerText,
  valid_for_days: Days = usual_days,
  is_reusable: Bool = true,
}

fn write_answer(caller: SignedIn<Text>, request: Request, id: Str, form: AnswerForm) -> Response {
  database.write(request, caller, (state, tx) => {
    task = access.held_task(state, tx, id)
    answer = new_answer(state, tx, task, form)
    settle(edit state, edit tx, id, task, answer)
  })
}

data ConfirmForm is Json {
  answer_id: Text,
  valid_for_days: Days = usual_days,
  is_reusable: Bool = true,
}

// Answers with the words of an answer in the library, which is usually the one that was suggested.
// The form names it, so that an expert can't confirm words that they haven't seen.
fn confirm(caller: SignedIn<Text>, request: Request, id: Str, form: ConfirmForm) -> Response {
  database.write(request, caller, (state, tx) => {
    task = access.held_task(state, tx, id)
    source = error.found(state.answers.get(form.answer_id))
    if not may_be_confirmed(state, source) {
      fail error.conflict("That answer isn't the library's current one.", code: "not_current")
    }

    original_id = source.original_id(form.answer_id)
    original = state.answer(original_id)
    copied = AnswerForm {
      text: original.text,
      valid_for_days: form.valid_for_days,
      is_reusable: form.is_reusable,
    }

    var answer = new_answer(state, tx, task, copied)
    answer.confirmation = Confirmation { signature: answer.written, original_id }
    answer.written = original.written
    settle(edit state, edit tx, id, task, answer)
  })
}

fn may_be_confirmed(state: State, source: Answer) -> Bool {
  // Neither a wrong answer nor one that was for a single buyer ever reaches another buyer this way.
  claim if result { source.standing is :approved | :replaced }

  match source.standing {
    :approved => true
    :replaced => state.current_version(source) is some((_, current)) and current.text == source.text
    :one_off | :withdrawn => false
  }
}

fn new_answer(state: State, tx: Tx, task: Task, form: AnswerForm) -> Answer {
  Answer {
    scope: state.scope_of(task),
    wording: task.wording,
    subject: task.subject,
    text: form.text,
    written: Signature { person_id: tx.user_id, at: tx.now },
    expires_at: tx.now + 24h * form.valid_for_days,
    standing: if form.is_reusable { :approved } else { :one_off },
  }
}

fn settle(
  edit state: State,
  edit tx: Tx,
  task_id: Str,
  task: Task,
  take answer: Answer,
) -> Response {
  answer_id = tx.new_id()
  state.add_answer(answer_id, answer)
  state.tasks.put(task_id, Task { ..task, status: :answered(answer_id) })
  Created(views.answer(state, answer_id, tx.now)).respond()
}

// With no subject, the question is left to the other experts in its present one.
data PassForm is Json { subject: SubjectName? = none }

fn pass_task(caller: SignedIn<Text>, request: Request, id: Str, form: PassForm) -> Response {
  database.write(request, caller, (state, tx) => {
    pass_on(edit state, tx, id, form.subject)
    http.empty(204)
  })
}

fn pass_on(edit state: State, tx: Tx, id: Str, subject: SubjectName?) {
  // The rules in rules.stet keep a task from those whom it lists.
  claim if succeeds {
    state.tasks.row(id) is some(passed) and passed.passed_by.has(tx.user_id)
  }

  var task = access.held_task(state, tx, id)
  if subject is some(new_subject) {
    state.check_subject(new_subject)
    task.subject = new_subject
  }

  task.status = :waiting
  task.passed_by.push(tx.user_id)
  state.tasks.put(id, task)
}
