// Experts claim bundles of tasks from the queue, and may put them back.
import error
import json { Json }
import server/http { Request, Response, SignedIn }
import server/saved_state { Tx }
import server/verbs { Verbs }
import ./access
import ./leads { Leads }
import ./state { database, State, SubjectName }
import ./views { Paging, QuestionnaireView, TaskView }

pub fn add_routes(edit router: http.Router<Text>) {
  router.read("GET /queue", count_free)

  // Each of 200 follow-ups may come with 800 KB of its lead's answers, and JSON may take six bytes
  // to write each one.
  router.with(
    http.Options { cpu: 30s, memory: 2 << 30 },
    group => group.write("POST /bundles", claim_bundle),
  )

  router.read("GET /tasks", list_held)
  router.write("POST /tasks/:id/release", release)
  router.write("POST /tasks/:id/move", move)
}

data SubjectCount { subject: Text, questions: Int }
data QueueView is Json { subjects: List<SubjectCount> }

// How many questions the caller could claim in each of their subjects.
fn count_free(caller: SignedIn<Text>, request: Request) -> QueueView {
  now = Clock.now()
  database.read(request, state => {
    var subjects = List<SubjectCount>(), above = Leads(now)
    for subject in Set.of(state.subjects_of(caller.id)) {
      var questions = 0
      for row in state.tasks.all_by(it => it.queue).under(subject) {
        task = row.value()
        if task.is_offered_to(caller.id, now) and above.is_ready(state, task) { questions += 1 }
      }

      subjects.push(SubjectCount { subject, questions })
    }

    QueueView { subjects }
  })
}

type BundleSize = Int where 1 <= it <= 200
data BundleForm is Json { subject: SubjectName, limit: BundleSize = 25 }

data Bundle { questionnaire: QuestionnaireView?, tasks: List<TaskView> }
Bundle is Json { writes_null = true }

fn claim_bundle(caller: SignedIn<Text>, request: Request, form: BundleForm) -> Response {
  database.write(request, caller, (state, tx) => {
    access.check_expert(state, tx.user_id, form.subject)
    var above = Leads(tx.now)
    ids = hold_bundle(edit state, edit above, tx, form)
    tasks = ids.map(id => views.held_task(state, edit above, id))
    questionnaire = tasks.first().map(first => views.questionnaire(state, first.questionnaire_id))
    http.json_of(200, Bundle { questionnaire, tasks })
  })
}

// A bundle comes from just one questionnaire, the oldest that has work in the subject, so that its
// expert has one buyer, product and region in mind. Returns the ids of its tasks.
fn hold_bundle(edit state: State, edit above: Leads, tx: Tx, form: BundleForm) -> List<Text> {
  var bundle = List<Text>(), questionnaire_id: Text? = none
  for id in state.tasks.all_by(it => it.queue).under(form.subject).keys() {
    var task = state.tasks.get(id) else panic("the index has just listed it")
    if questionnaire_id is some(chosen) and task.questionnaire_id != chosen { break }
    context = above.context_of(state, task) else continue
    if task.subject != form.subject or not task.try_hold(tx.user_id, context, tx.now) { continue }

    questionnaire_id = task.questionnaire_id
    state.tasks.put(id, task)
    bundle.push(id)
    if bundle.size == form.limit { break }
  }

  bundle
}

data TaskPage { tasks: List<TaskView>, next: Text? }
TaskPage is Json { writes_null = true }

fn list_held(caller: SignedIn<Text>, request: Request, paging: Paging) -> TaskPage {
  now = Clock.now()
  database.read(request, state => {
    rows = state.tasks.all_by(it => it.holder).under(caller.id)
    var above = Leads(now)
    page = rows.page(paging.from, paging.limit, (id, _) => views.held_task(state, edit above, id))
    TaskPage { tasks: page.items, next: page.next }
  })
}

fn release(caller: SignedIn<Text>, request: Request, id: Str) -> Response {
  database.write(request, caller, (state, tx) => {
    var task = access.held_task(state, tx.user_id, id)
    task.status = :waiting
    state.tasks.put(id, task)
    http.empty(204)
  })
}

data MoveForm is Json { subject: SubjectName }

// This is how a salesperson rescues a question that's stranded, or filed under the wrong subject.
fn move(caller: SignedIn<Text>, request: Request, id: Str, form: MoveForm) -> Response {
  database.write(request, caller, (state, tx) => {
    var task = error.found(state.tasks.get(id))
    _ = access.own_questionnaire(state, tx.user_id, tx.role, task.questionnaire_id)
    state.check_subject(form.subject)
    if not task.is_free(tx.now) {
      fail error.conflict("Only a waiting question can be moved.", code: "not_waiting")
    }

    task.subject = form.subject
    task.status = :waiting
    state.tasks.put(id, task)
    http.empty(204)
  })
}

// Puts back the tasks that someone holds in subjects that are no longer theirs.
pub fn release_lost_subjects(edit state: State, person_id: Str) {
  for id in state.tasks.all_by(it => it.holder).under(person_id).keys() {
    var task = state.tasks.get(id) else panic("the index has just listed it")
    if task.is_held_by(person_id) and not state.is_expert(person_id, task.subject) {
      task.status = :waiting
      state.tasks.put(id, task)
    }
  }
}
