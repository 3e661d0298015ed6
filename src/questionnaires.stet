// Uploading a buyer's questionnaire, following its progress, and deleting it.
import format { Flat }
import json { Json }
import server/http { Created, Reply, Request, Response, SignedIn }
import server/saved_state { Tx }
import server/verbs { Verbs }
import ./access
import ./answer { Scope }
import ./context { no_context }
import ./leads { Leads }
import ./marking { Marked }
import ./proposals { Proposal }
import ./sorting
import ./state {
  database, general, Name, Question, Questionnaire, QuestionText, State, SubjectName,
}
import ./task { Task }
import ./views { Paging, QuestionnaireView, TaskView }
import ./wording

pub fn add_routes(edit router: http.Router<Text>) {
  router.read("GET /questionnaires", list)
  router.with(http.Options { cpu: 30s }, slow => {
    slow.write("DELETE /questionnaires/:id", delete)

    // The longest list has 8.5 MB of text, and JSON may take six bytes to write each one.
    slow.with(
      http.Options { max_body: 52 << 20 },
      group => group.write("POST /questionnaires", upload),
    )

    slow.with(
      http.Options { memory: views.whole_questionnaire_memory },
      group => group.read("GET /questionnaires/:id", show),
    )
  })
}

data NewQuestion {
  number: Name,
  text: QuestionText,
  subject: SubjectName? = none,
  follows: Text? = none,
}

type NewQuestions = List<NewQuestion> where 1 <= it.size <= 2_000, "must have 1 to 2,000 questions"

data Upload is Json { buyer: Name, product: Name, region: Name, questions: NewQuestions }

fn Upload.scope(self) -> Scope {
  Scope { product: wording.label(@product), region: wording.label(@region) }
}

fn upload(caller: SignedIn<Text>, request: Request, form: Upload) -> Response {
  now = Clock.now()
  (lead_positions, proposed) = database.read(request, state => {
    access.check_salesperson(state, caller.id)
    marked = form.questions.map(new => Marked {
      number: new.number,
      wording: wording.tidy(new.text),
      follows: new.follows,
    })

    found = marking.find_leads(marked)
    (found, proposals.for_upload(state, form.scope(), marked.map(it => it.wording), found, now))
  })

  database.write(request, caller, (state, tx) => {
    access.check_salesperson(state, tx.user_id)
    id = add(edit state, edit tx, form, lead_positions, proposed)
    Created(summarize(state, id)).respond()
  })
}

// Saves the buyer's list, with a task for each question. Returns the questionnaire's id.
fn add(
  edit state: State,
  edit tx: Tx,
  form: Upload,
  lead_positions: [Size?],
  proposed: [Proposal],
) -> Text {
  // An upload is only refused for naming a subject that doesn't exist.
  claim fails == form.questions.any(
    it => it.subject is some(subject) and subject != general and state.subjects.row(subject) is none
  )

  // The list is saved just as the buyer wrote it.
  claim if succeeds {
    state.question_lists.row(result) is some(saved)
      and saved.size == form.questions.size
      and every i in 0..saved.size {
        saved[i].number == form.questions[i].number and saved[i].text == form.questions[i].text
      }
  }

  // It's filed under the product and region that were uploaded.
  claim if succeeds {
    state.questionnaires.row(result) is some(saved)
      and saved.buyer == form.buyer
      and saved.scope.product == wording.label(form.product)
      and saved.scope.region == wording.label(form.region)
  }

  // Each new task has the wording and lead of an uploaded question. If it has no lead, it's sorted
  // by that wording.
  claim every task_id: Text {
    if succeeds
        and (old state).tasks.row(task_id) is none
        and state.tasks.row(task_id) is some(task) {
      task.questionnaire_id == result
        and task.parent_id is none
        and task.position < form.questions.size
        and task.lead == lead_positions[task.position]
        and task.wording == wording.tidy(form.questions[task.position].text)
        and state.questionnaires.row(result) is some(saved)
        and if task.lead is none {
          sorting.is_first_status(task.status, state, saved.scope, task.wording, no_context, tx.now)
        }
    }
  }

  // Each question gets exactly one new task.
  claim if succeeds {
    state.has_gained(old state, result, 0, form.questions.size, 1)
  }

  (id, scope) = (tx.new_id(), form.scope())
  state.questionnaires.insert(id, Questionnaire {
    owner_id: tx.user_id,
    buyer: form.buyer,
    scope,
    uploaded_at: tx.now,
  })

  state.question_lists.insert(id, form.questions.map(new => Question {
    number: new.number,
    text: new.text,
  }))

  var subjects = List<Text>(), above = Leads(tx.now)
  for position, question in form.questions {
    invariant state.has_gained(old state, id, 0, position, 1)

    if question.subject is some(subject) { state.check_subject(subject) }
    (asked, lead) = (wording.tidy(question.text), lead_positions[position])
    subjects.push(
      question.subject else lead.map(at => subjects[at]) else proposed[position].subject
    )
    var task = Task {
      questionnaire_id: id,
      position,
      lead,
      wording: asked,
      subject: subjects[position],
      suggestion_id: proposed[position].suggestion_id,
    }

    task.status = sorting.first_status(state, scope, asked, above.context_of(state, task), tx.now)
    state.tasks.insert(tx.new_id(), task)
  }

  id
}

pub data Tally { reuse: Int = 0, confirm: Int = 0, fresh: Int = 0 }
pub data Summary is Json { questionnaire: Flat<QuestionnaireView>, sorted: Tally }

pub fn summarize(state: State, id: Str) -> Summary {
  var sorted = Tally {}
  for row in state.tasks.all_by(it => it.question).under(id) {
    task = row.value()
    if task.status is :split { continue }
    match task.sorted_as() {
      :reuse => sorted.reuse += 1
      :confirm => sorted.confirm += 1
      :fresh => sorted.fresh += 1
    }
  }

  Summary { questionnaire: Flat(views.questionnaire(state, id)), sorted }
}

data QuestionnairePage { questionnaires: List<QuestionnaireView>, next: Text? }
QuestionnairePage is Json { writes_null = true }

// The newest come first.
fn list(_: SignedIn<Text>, request: Request, paging: Paging) -> QuestionnairePage {
  database.read(request, state => {
    rows = state.questionnaires.all().reversed()
    page = rows.page(paging.from, paging.limit, (id, _) => views.questionnaire(state, id))
    QuestionnairePage { questionnaires: page.items, next: page.next }
  })
}

data Progress is Json { questionnaire: Summary, tasks: List<TaskView> }

fn show(_: SignedIn<Text>, request: Request, id: Str) -> Progress {
  now = Clock.now()
  database.read(request, state => {
    questionnaire = summarize(state, id)
    var above = Leads(now)
    tasks = state.task_ids_of(id).map(task_id => views.task(state, edit above, task_id))
    Progress { questionnaire, tasks }
  })
}

fn delete(caller: SignedIn<Text>, request: Request, id: Str) -> Response {
  database.write(request, caller, (state, tx) => {
    _ = access.own_questionnaire(state, tx.user_id, tx.role, id)
    remove(edit state, id)
    http.empty(204)
  })
}

fn remove(edit state: State, id: Str) {
  // No other questionnaire loses a task.
  claim state.keeps_others(old state, id)

  for task_id in state.task_ids_of(id) { state.tasks.remove(task_id) }

  state.question_lists.remove(id)
  state.questionnaires.remove(id)
}
