// Sorting a questionnaire's questions again, since the library changes while it's being answered.
// A question whose answer is expired, withdrawn or stale is reopened, and a waiting one may find
// that it has been answered for another buyer.
import error
import server/http { Request, Response, SignedIn }
import server/verbs { Verbs }
import ./access
import ./context { Context, no_context }
import ./leads { Leads }
import ./questionnaires
import ./sorting { Asked, Proposal }
import ./state { database, State }
import ./task { Task }

pub fn add_routes(edit router: http.Router<Text>) {
  router.with(
    http.Options { cpu: 30s },
    group => group.write("POST /questionnaires/:id/recheck", recheck),
  )
}

fn recheck(caller: SignedIn<Text>, request: Request, id: Str) -> Response {
  now = Clock.now()
  (task_ids, proposals) = database.read(request, state => {
    scope = access.own_questionnaire(state, caller.id, caller.role, id).scope
    var above = Leads(now)
    due = state.tasks
      .all_by(it => it.question)
      .under(id)
      .to_list()
      .filter(((_, task)) => is_due(state, edit above, task))
    (due.map(row => row.0), sorting.propose(state, scope, foresee(state, due, now)))
  })

  database.write(request, caller, (state, tx) => {
    _ = access.own_questionnaire(state, tx.user_id, tx.role, id)
    var above = Leads(tx.now)

    // These are in the buyer's order, so each lead is sorted before its follow-ups look at it.
    for index, task_id in task_ids {
      sort_again(edit state, edit above, task_id, proposals[index].suggestion_id)
    }

    http.json_of(200, questionnaires.summarize(state, id))
  })
}

// A follow-up's context depends on how its lead is sorted, so this tries the recheck on a copy.
fn foresee(state: State, due: [(Text, Task)], now: Moment) -> List<Asked> {
  has_follow_ups = due.any(((_, task)) => task.lead is not none)
  var draft = copy state, above = Leads(now), questions = List<Asked>()
  for (id, task) in due {
    // allow(lost-edit): it's a dry run.
    if has_follow_ups { sort_again(edit draft, edit above, id, none) }
    questions.push(Asked {
      wording: task.wording,
      lead_wording: leads.lead_wording(state, task),
      context: above.context_of(draft, task),
    })
  }

  questions
}

fn is_due(state: State, edit above: Leads, task: Task) -> Bool {
  if task.answer_id() is none { return task.is_free(above.now) }
  not above.has_valid_answer(state, task)
}

// The task keeps its subject, which someone may have chosen.
pub fn sort_again(edit state: State, edit above: Leads, id: Str, suggestion_id: Text?) {
  // It leaves no expired or withdrawn answer. Nor does it leave open a question that has no lead
  // and that the library can answer, unless an expert's claim on it still lasts.
  claim if succeeds {
    state.tasks.row(id) is some(checked) and match checked.status {
      :answered(answer_id) | :reused(answer_id) => state.answers.row(answer_id) is some(answer)
        and above.now < answer.expires_at
        and answer.standing is not :withdrawn
      :waiting => checked.lead is not none or has_to_wait(state, checked, no_context, above.now)
      :held(hold) => above.now < hold.until
        or checked.lead is not none
        or has_to_wait(state, checked, no_context, above.now)
      :split => true
    }
  }

  // The same goes for a follow-up in the context that it has, and its answer isn't left stale.
  claim every found: Context? {
    if succeeds
        and (old above).is_true_of(old state)
        and (old state).tasks.row(id) is some(was)
        and leads.has_context(old state, was, found, above.now)
        and state.tasks.row(id) is some(checked) {
      match checked.status {
        :answered(answer_id) | :reused(answer_id) =>
          was.lead is none or state.answers.row(answer_id)?.context == found
        :waiting => has_to_wait(state, checked, found, above.now)
        :held(hold) => above.now < hold.until or has_to_wait(state, checked, found, above.now)
        :split => true
      }
    }
  }

  claim above.now == old above.now

  var task = error.found(state.tasks.get(id))

  // An expert may have claimed it since it was read, or sorting its lead may have made it valid.
  if not is_due(state, edit above, task) { return }

  task.suggestion_id = suggestion_id
  context = above.context_of(state, task)
  status = sorting.first_status(state, state.scope_of(task), task.wording, context, above.now)

  // If it still needs an expert, the one whose time is up may yet answer it.
  if status is :reused(_) or not task.needs_expert() { task.status = status }
  state.tasks.put(id, task)
}

spec fn has_to_wait(state: State, task: Task, context: Context?, now: Moment) -> Bool {
  state.questionnaires.row(task.questionnaire_id) is some(questionnaire)
    and sorting.is_first_status(:waiting, state, questionnaire.scope, task.wording, context, now)
}
