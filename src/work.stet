// What an expert can do with a task that they hold.
import error
import format { Flat }
import json { Json }
import server/http { Created, Reply, Request, Response, SignedIn }
import server/saved_state { Tx }
import server/verbs { Verbs }
import ./access
import ./answer { Answer, AnswerText, Confirmation, Signature }
import ./bars { Bar }
import ./context { Context }
import ./leads { Leads }
import ./sorting
import ./state { database, State, SubjectName }
import ./taking { Advice }
import ./task { Task }
import ./views { AnswerView, TaskView }

pub fn add_routes(edit router: http.Router<Text>) {
  // Each of 25 follow-ups may come with 800 KB of its lead's answers, and JSON may take six bytes
  // to write each one.
  router.with(http.Options { cpu: 30s, memory: 512 << 20 }, group => {
    group.write("POST /tasks/:id/answer", write_answer)
    group.write("POST /tasks/:id/confirm", confirm)
  })

  router.write("POST /tasks/:id/pass", pass_task)
}

// ## Answering and confirming

type Days = Int where 1 <= it <= 3_650

// What an expert chooses, whether they type an answer or confirm one.
data Options { valid_for_days: Days = 365, is_reusable: Bool = true, take_follow_ups: Bool = false }

const usual = Options {}

// Each form lists the options itself. A `Flat<Options>` would be read after the other fields, so a
// 400 would no longer name the body's first bad field.
data AnswerForm is Json {
  text: AnswerText,
  valid_for_days: Days = usual.valid_for_days,
  is_reusable: Bool = usual.is_reusable,
  take_follow_ups: Bool = usual.take_follow_ups,
}

// It names an answer in the library, which is usually the one that was suggested, so that an expert
// can't confirm words that they haven't seen.
data ConfirmForm is Json {
  answer_id: Text,
  valid_for_days: Days = usual.valid_for_days,
  is_reusable: Bool = usual.is_reusable,
  take_follow_ups: Bool = usual.take_follow_ups,
}

// Where a new answer's words come from.
type Words = typed(AnswerText) | confirmed(answer_id: Text)

fn write_answer(caller: SignedIn<Text>, request: Request, id: Str, form: AnswerForm) -> Response {
  // The answer and any claims are saved in one change.
  claim saved_state.Database.write.calls.size <= 1
  claim saved_state.Database.change never called

  AnswerForm { text, valid_for_days, is_reusable, take_follow_ups } = form
  options = Options { valid_for_days, is_reusable, take_follow_ups }
  settle(caller, request, id, :typed(text), options)
}

fn confirm(caller: SignedIn<Text>, request: Request, id: Str, form: ConfirmForm) -> Response {
  // The answer and any claims are saved in one change.
  claim saved_state.Database.write.calls.size <= 1
  claim saved_state.Database.change never called

  ConfirmForm { answer_id, valid_for_days, is_reusable, take_follow_ups } = form
  options = Options { valid_for_days, is_reusable, take_follow_ups }
  settle(caller, request, id, :confirmed(answer_id), options)
}

data Settled is Json { answer: Flat<AnswerView>, follow_ups: List<TaskView>? = none }

fn settle(
  caller: SignedIn<Text>,
  request: Request,
  id: Str,
  words: Words,
  options: Options,
) -> Response {
  advice = if options.take_follow_ups {
    get_advice(caller, request, id, words, options)
  } else {
    Advice()
  }

  database.write(request, caller, (state, tx) => {
    answer_id = save_answer(edit state, edit tx, id, words, options)
    var settled = Settled { answer: Flat(views.answer(state, answer_id, tx.now)) }
    if options.take_follow_ups {
      settled.follow_ups = take_and_show(edit state, tx, id, advice)
    }

    Created(settled).respond()
  })
}

// Finds suggestions for the follow-ups that an answer is expected to unblock.
fn get_advice(
  caller: SignedIn<Text>,
  request: Request,
  id: Str,
  words: Words,
  options: Options,
) -> Advice {
  by = Signature { person_id: caller.id, at: Clock.now() }
  database.read(request, state => {
    // Refusing is left to the write, since this may be a repeat of one that succeeded.
    answer = new_answer(state, by, id, words, options) catch _ { return Advice() }
    taking.advise(state, id, answer)
  })
}

fn take_and_show(edit state: State, tx: Tx, id: Str, advice: Advice) -> List<TaskView> {
  claim if succeeds and (old state).is_sound() { state.is_sound() }

  taken_ids = taking.take_follow_ups(edit state, tx, id, advice)
  var above = Leads(tx.now)
  taken_ids.map(taken_id => views.held_task(state, edit above, taken_id))
}

// Saves a new answer as the task's, and returns its id.
fn save_answer(edit state: State, edit tx: Tx, id: Str, words: Words, options: Options) -> Text {
  claim if succeeds {
    answer_to(state, id) is some(saved)
      and is_in_context(saved, old state, id, tx.now)
      and has_terms(saved, old state, id, tx.now, options.valid_for_days, options.is_reusable)
  }

  // Its holder can always answer a task, so long as it has the context in which they claimed it.
  claim if words is :typed(_) { succeeds == may_answer(old state, id, tx.user_id, tx.now) }
  claim if succeeds and words is :typed(text) {
    answer_to(state, id) is some(saved)
      and saved.text == text
      and saved.written == Signature { person_id: tx.user_id, at: tx.now }
  }

  // Neither a wrong answer nor one that was for a single buyer is ever confirmed.
  claim if succeeds and words is :confirmed(named_id) {
    (old state).answers.row(named_id) is some(named)
      and named.standing is :approved | :replaced
      and answer_to(state, id) is some(saved)
      and saved.confirmation?.original_id == (named.confirmation?.original_id else named_id)
      and (saved.confirmation?.source_id else saved.confirmation?.original_id) == named_id
  }

  // Its holder can always confirm an answer in the library, unless its words were withdrawn there,
  // or the question's current answer has other words.
  claim if words is :confirmed(named_id)
      and may_answer(old state, id, tx.user_id, tx.now)
      and (old state).tasks.row(id) is some(task)
      and task.status is :held(hold)
      and (old state).questionnaires.row(task.questionnaire_id) is some(questionnaire)
      and (old state).answers.row(named_id) is some(named)
      and named.standing is :approved {
    (scope, asked) = (questionnaire.scope, task.wording)
    first_id = bars.original_of(old state, named_id)
    fails
      == (bars.should_be_barred(old state, first_id, scope, asked, hold.context)
        or any current_id: Text {
          sorting.is_current(old state, current_id, scope, asked, hold.context, tx.now)
            and (old state).answers.row(current_id)?.text != (old state).answers.row(first_id)?.text
        })
  }

  claim if succeeds and (old state).is_sound() { state.is_sound() }

  answer = new_answer(state, Signature { person_id: tx.user_id, at: tx.now }, id, words, options)
  answer_id = tx.new_id()
  state.answer_task(id, answer_id, answer)
  answer_id
}

// Fails if the expert may not give it.
fn new_answer(state: State, by: Signature, id: Str, words: Words, options: Options) -> Answer {
  task = access.held_task(state, by.person_id, id)
  context = access.claimed_context(state, task, by.at)
  Authorship { text, written, confirmation } = match words {
    :typed(typed) => Authorship { text: typed, written: by }
    :confirmed(named_id) => confirmed_words(state, by, task, context, named_id)
  }

  is_reusable = options.is_reusable and not leads.is_under_one_off(state, task)
  Answer {
    scope: state.scope_of(task),
    wording: task.wording,
    context,
    follows: leads.wordings_above(state, task),
    subject: task.subject,
    text,
    written,
    confirmation,
    expires_at: by.at + 24h * options.valid_for_days,
    standing: if is_reusable { :approved } else { :one_off },
  }
}

// An answer's words, and who stands behind them.
data Authorship { text: AnswerText, written: Signature, confirmation: Confirmation? = none }

// A confirmation has its original's words, author and date.
fn confirmed_words(
  state: State,
  by: Signature,
  task: Task,
  context: Context,
  named_id: Str,
) -> Authorship {
  named = error.found(state.answers.get(named_id))
  (scope, original_id) = (state.scope_of(task), named.original_id(named_id))
  bar = bars.find(state, original_id, scope, task.wording, context)
  check_usable(bar, is_in_library(state, named))

  original = state.answer(original_id)
  if sorting.current_answer(state, scope, task.wording, context, by.at) is some(current_id)
      and state.answer(current_id).text != original.text {
    fail error.conflict(
      "The library has a different answer to this question. Confirm that one, or type a new one.",
      code: "already_answered",
    )
  }

  source_id = named.confirmation.map(_ => copy named_id)
  Authorship {
    text: original.text,
    written: original.written,
    confirmation: Confirmation { signature: by, original_id, source_id },
  }
}

// The order tells the expert what to try next. `not_current` sends them to look for a current
// answer with the same words, which is no use if those were withdrawn for this very question. It
// may be if the bar is only on one original's copies, so that comes last, for a copy that's current
// elsewhere.
fn check_usable(bar: Bar?, is_current: Bool) {
  match (bar, is_current) {
    (some(:this_question), _) =>
      fail error.conflict("Those words were withdrawn for this question.", code: "withdrawn")
    (_, false) =>
      fail error.conflict("That answer isn't the library's current one.", code: "not_current")
    (some(:every_question), true) => fail error.conflict(
      "Those words were withdrawn for this product and region.",
      code: "withdrawn",
    )
    (none, true) => {}
  }
}

// An answer that was replaced by the same words counts as still being there.
fn is_in_library(state: State, answer: Answer) -> Bool {
  match answer.standing {
    :approved => true
    :replaced => state.current_version(answer) is some((_, current)) and current.text == answer.text
    :one_off | :withdrawn => false
  }
}

// ## Passing a task on

// With no subject, the question is left to the other experts in its present one.
data PassForm is Json { subject: SubjectName? = none }

fn pass_task(caller: SignedIn<Text>, request: Request, id: Str, form: PassForm) -> Response {
  database.write(request, caller, (state, tx) => {
    pass_on(edit state, tx, id, form.subject)
    http.empty(204)
  })
}

fn pass_on(edit state: State, tx: Tx, id: Str, subject: SubjectName?) {
  // The rules in rules.stet keep a task from those whom it lists.
  claim if succeeds {
    state.tasks.row(id) is some(passed) and passed.passed_by.has(tx.user_id)
  }

  var task = access.held_task(state, tx.user_id, id)
  if subject is some(new_subject) {
    state.check_subject(new_subject)
    task.subject = new_subject
  }

  task.status = :waiting
  task.passed_by.push(tx.user_id)
  state.tasks.put(id, task)
}

// ## What answering and confirming should do

// Whether an expert in its subject holds the task, and it has the context in which they claimed it.
spec fn may_answer(state: State, task_id: Str, expert_id: Str, now: Moment) -> Bool {
  state.tasks.row(task_id) is some(task)
    and task.status is :held(hold)
    and hold.expert_id == expert_id
    and state.is_expert(expert_id, task.subject)
    and leads.has_context(state, task, hold.context, now)
}

spec fn answer_to(state: State, task_id: Str) -> Answer? {
  if state.tasks.row(task_id) is some(task) and task.status is :answered(id) {
    state.answers.row(id)
  } else {
    none
  }
}

// Whether an answer records the context that its task has, which takes a complete lead or none.
spec fn is_in_context(answer: Answer, state: State, task_id: Str, now: Moment) -> Bool {
  state.tasks.row(task_id) is some(task) and leads.has_context(state, task, answer.context, now)
}

// Whether an answer lasts as long as its expert said, and is in the library just if they allowed it
// and no answer above its task was for a single buyer.
spec fn has_terms(
  answer: Answer,
  state: State,
  task_id: Str,
  now: Moment,
  days: Days,
  is_reusable: Bool,
) -> Bool {
  task = state.tasks.row(task_id) else return false
  is_shared = is_reusable and not leads.has_one_off_above(state, task)
  answer.expires_at == now + 24h * days
    and answer.standing == if is_shared { :approved } else { :one_off }
}
