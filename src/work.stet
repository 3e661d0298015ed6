// What an expert can do with a task that they hold.
import error
import format { Flat }
import json { Json }
import server/http { Created, Reply, Request, Response, SignedIn }
import server/saved_state { Tx }
import server/verbs { Verbs }
import ./access
import ./answer { Answer, AnswerText, Confirmation, Signature }
import ./bars { Bar }
import ./context { Context }
import ./leads { Leads }
import ./sorting
import ./state { database, State, SubjectName }
import ./taking { Advice }
import ./task { Task }
import ./views { AnswerView, TaskView }

pub fn add_routes(edit router: http.Router<Text>) {
  // Each of 25 follow-ups may come with 800 KB of its lead's answers, and JSON may take six bytes
  // to write each one.
  router.with(http.Options { cpu: 30s, memory: 512 << 20 }, group => {
    group.write("POST /tasks/:id/answer", write_answer)
    group.write("POST /tasks/:id/confirm", confirm)
  })

  router.write("POST /tasks/:id/pass", pass_task)
}

type Days = Int where 1 <= it <= 3_650
const usual_days: Days = 365

data AnswerForm is Json {
  text: AnswerText,
  valid_for_days: Days = usual_days,
  is_reusable: Bool = true,
  take_follow_ups: Bool = false,
}

fn write_answer(caller: SignedIn<Text>, request: Request, id: Str, form: AnswerForm) -> Response {
  // The answer and any claims are saved in one change.
  claim saved_state.Database.write.calls.size <= 1
  claim saved_state.Database.change never called

  advice: Advice? = if form.take_follow_ups {
    advise(caller, request, id, (state, by) => written_answer(state, by, id, form))
  } else {
    none
  }

  database.write(request, caller, (state, tx) => {
    answer_id = save_written(edit state, edit tx, id, form)
    finish(edit state, tx, id, answer_id, advice)
  })
}

// Returns the new answer's id.
fn save_written(edit state: State, edit tx: Tx, id: Str, form: AnswerForm) -> Text {
  // Its holder can always answer a task, so long as it has the context in which they claimed it.
  claim succeeds
    == ((old state).tasks.row(id) is some(task)
      and task.status is :held(hold)
      and hold.expert_id == tx.user_id
      and (old state).is_expert(tx.user_id, task.subject)
      and leads.has_context(old state, task, hold.context, tx.now))

  claim if succeeds {
    answer_to(state, id) is some(saved)
      and saved.text == form.text
      and is_in_context(saved, old state, id, tx.now)
      and saved.written == Signature { person_id: tx.user_id, at: tx.now }
      and has_terms(saved, old state, id, tx.now, form.valid_for_days, form.is_reusable)
  }

  claim if succeeds and (old state).is_sound() { state.is_sound() }

  by = Signature { person_id: tx.user_id, at: tx.now }
  settle(edit state, edit tx, id, written_answer(state, by, id, form))
}

fn written_answer(state: State, by: Signature, id: Str, form: AnswerForm) -> Answer {
  task = access.held_task(state, by.person_id, id)
  new_answer(state, by, task, access.claimed_context(state, task, by.at), form)
}

data ConfirmForm is Json {
  answer_id: Text,
  valid_for_days: Days = usual_days,
  is_reusable: Bool = true,
  take_follow_ups: Bool = false,
}

// Answers with the words of an answer in the library, which is usually the one that was suggested.
// The form names it, so that an expert can't confirm words that they haven't seen.
fn confirm(caller: SignedIn<Text>, request: Request, id: Str, form: ConfirmForm) -> Response {
  // The answer and any claims are saved in one change.
  claim saved_state.Database.write.calls.size <= 1
  claim saved_state.Database.change never called

  advice: Advice? = if form.take_follow_ups {
    advise(caller, request, id, (state, by) => confirmed_answer(state, by, id, form))
  } else {
    none
  }

  database.write(request, caller, (state, tx) => {
    answer_id = save_confirmed(edit state, edit tx, id, form)
    finish(edit state, tx, id, answer_id, advice)
  })
}

// Returns the new answer's id.
fn save_confirmed(edit state: State, edit tx: Tx, id: Str, form: ConfirmForm) -> Text {
  // Neither a wrong answer nor one that was for a single buyer is ever confirmed.
  claim if succeeds {
    (old state).answers.row(form.answer_id) is some(named)
      and named.standing is :approved | :replaced
      and answer_to(state, id) is some(saved)
      and is_in_context(saved, old state, id, tx.now)
      and saved.confirmation?.original_id == (named.confirmation?.original_id else form.answer_id)
      and (saved.confirmation?.source_id else saved.confirmation?.original_id) == form.answer_id
      and has_terms(saved, old state, id, tx.now, form.valid_for_days, form.is_reusable)
  }

  // Its holder can always confirm an answer in the library, unless its words were withdrawn there,
  // or the question's current answer has other words.
  claim if (old state).tasks.row(id) is some(task)
      and task.status is :held(hold)
      and hold.expert_id == tx.user_id
      and (old state).is_expert(tx.user_id, task.subject)
      and leads.has_context(old state, task, hold.context, tx.now)
      and (old state).questionnaires.row(task.questionnaire_id) is some(questionnaire)
      and (old state).answers.row(form.answer_id) is some(named)
      and named.standing is :approved {
    (scope, asked) = (questionnaire.scope, task.wording)
    first_id = bars.original_of(old state, form.answer_id)
    fails
      == (bars.should_be_barred(old state, first_id, scope, asked, hold.context)
        or any current_id: Text {
          sorting.is_current(old state, current_id, scope, asked, hold.context, tx.now)
            and (old state).answers.row(current_id)?.text != (old state).answers.row(first_id)?.text
        })
  }

  claim if succeeds and (old state).is_sound() { state.is_sound() }

  by = Signature { person_id: tx.user_id, at: tx.now }
  settle(edit state, edit tx, id, confirmed_answer(state, by, id, form))
}

fn confirmed_answer(state: State, by: Signature, id: Str, form: ConfirmForm) -> Answer {
  task = access.held_task(state, by.person_id, id)
  context = access.claimed_context(state, task, by.at)
  source = error.found(state.answers.get(form.answer_id))
  (scope, original_id) = (state.scope_of(task), source.original_id(form.answer_id))
  check_usable(
    bars.find(state, original_id, scope, task.wording, context),
    may_be_confirmed(state, source),
  )

  original = state.answer(original_id)
  if sorting.current_answer(state, scope, task.wording, context, by.at) is some(current_id)
      and state.answer(current_id).text != original.text {
    fail error.conflict(
      "The library has a different answer to this question. Confirm that one, or type a new one.",
      code: "already_answered",
    )
  }

  copied = AnswerForm {
    text: original.text,
    valid_for_days: form.valid_for_days,
    is_reusable: form.is_reusable,
  }

  var answer = new_answer(state, by, task, context, copied)
  source_id = source.confirmation.map(_ => form.answer_id)
  answer.confirmation = Confirmation { signature: answer.written, original_id, source_id }
  answer.written = original.written
  answer
}

// The order tells the expert what to try next. `not_current` sends them to look for a current
// answer with the same words, which is no use if those were withdrawn for this very question. It
// may be if the bar is only on one original's copies, so that comes last, for a copy that's current
// elsewhere.
fn check_usable(bar: Bar?, is_current: Bool) {
  match (bar, is_current) {
    (some(:this_question), _) =>
      fail error.conflict("Those words were withdrawn for this question.", code: "withdrawn")
    (_, false) =>
      fail error.conflict("That answer isn't the library's current one.", code: "not_current")
    (some(:every_question), true) => fail error.conflict(
      "Those words were withdrawn for this product and region.",
      code: "withdrawn",
    )
    (none, true) => {}
  }
}

spec fn answer_to(state: State, task_id: Str) -> Answer? {
  if state.tasks.row(task_id) is some(task) and task.status is :answered(id) {
    state.answers.row(id)
  } else {
    none
  }
}

// Whether an answer records the context that its task has, which takes a complete lead or none.
spec fn is_in_context(answer: Answer, state: State, task_id: Str, now: Moment) -> Bool {
  state.tasks.row(task_id) is some(task) and leads.has_context(state, task, answer.context, now)
}

// Whether an answer lasts as long as its expert said, and is in the library just if they allowed it
// and no answer above its task was for a single buyer.
spec fn has_terms(
  answer: Answer,
  state: State,
  task_id: Str,
  now: Moment,
  days: Days,
  is_reusable: Bool,
) -> Bool {
  task = state.tasks.row(task_id) else return false
  is_shared = is_reusable and not leads.has_one_off_above(state, task)
  answer.expires_at == now + 24h * days
    and answer.standing == if is_shared { :approved } else { :one_off }
}

fn may_be_confirmed(state: State, source: Answer) -> Bool {
  match source.standing {
    :approved => true
    :replaced => state.current_version(source) is some((_, current)) and current.text == source.text
    :one_off | :withdrawn => false
  }
}

fn new_answer(
  state: State,
  by: Signature,
  task: Task,
  context: Context,
  form: AnswerForm,
) -> Answer {
  is_reusable = form.is_reusable and not leads.is_under_one_off(state, task)
  Answer {
    scope: state.scope_of(task),
    wording: task.wording,
    context,
    follows: leads.wordings_above(state, task),
    subject: task.subject,
    text: form.text,
    written: by,
    expires_at: by.at + 24h * form.valid_for_days,
    standing: if is_reusable { :approved } else { :one_off },
  }
}

// Saves the answer as the task's, and returns its id.
fn settle(edit state: State, edit tx: Tx, task_id: Str, take answer: Answer) -> Text {
  answer_id = tx.new_id()
  state.answer_task(task_id, answer_id, answer)
  answer_id
}

// Finds suggestions for the follow-ups that an answer is expected to unblock.
fn advise(
  caller: SignedIn<Text>,
  request: Request,
  task_id: Str,
  make_answer: pure fn(State, Signature) -> Answer fails error.Error,
) -> Advice {
  by = Signature { person_id: caller.id, at: Clock.now() }
  database.read(request, state => {
    // Refusing is left to the write, since this may be a repeat of one that succeeded.
    answer = make_answer(state, by) catch _ { return Advice() }
    taking.foresee(state, task_id, answer)
  })
}

data Settled is Json { answer: Flat<AnswerView>, follow_ups: List<TaskView>? = none }

// Ends the change that saves an answer, so that any claims that come with it are saved there too.
// There's advice just when the expert is taking the follow-ups.
fn finish(edit state: State, tx: Tx, task_id: Str, answer_id: Str, advice: Advice?) -> Response {
  claim if succeeds and (old state).is_sound() { state.is_sound() }

  var settled = Settled { answer: Flat(views.answer(state, answer_id, tx.now)) }
  if advice is some(foreseen) {
    ids = taking.take_follow_ups(edit state, tx, task_id, foreseen)
    var above = Leads(tx.now)
    settled.follow_ups = ids.map(id => views.held_task(state, edit above, id))
  }

  Created(settled).respond()
}

// With no subject, the question is left to the other experts in its present one.
data PassForm is Json { subject: SubjectName? = none }

fn pass_task(caller: SignedIn<Text>, request: Request, id: Str, form: PassForm) -> Response {
  database.write(request, caller, (state, tx) => {
    pass_on(edit state, tx, id, form.subject)
    http.empty(204)
  })
}

fn pass_on(edit state: State, tx: Tx, id: Str, subject: SubjectName?) {
  // The rules in rules.stet keep a task from those whom it lists.
  claim if succeeds {
    state.tasks.row(id) is some(passed) and passed.passed_by.has(tx.user_id)
  }

  var task = access.held_task(state, tx.user_id, id)
  if subject is some(new_subject) {
    state.check_subject(new_subject)
    task.subject = new_subject
  }

  task.status = :waiting
  task.passed_by.push(tx.user_id)
  state.tasks.put(id, task)
}
