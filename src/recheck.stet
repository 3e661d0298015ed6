// Sorting a questionnaire's questions again, since the library changes while it's being answered.
// A question whose answer is expired, withdrawn or stale is reopened, and a waiting one may find
// that it has been answered for another buyer.
import error
import server/http { Request, Response, SignedIn }
import server/saved_state { Tx }
import server/verbs { Verbs }
import ./access
import ./context { no_context }
import ./leads { Leads }
import ./questionnaires
import ./sorting { Asked, Proposal }
import ./state { database, State }
import ./task { Task }

pub fn add_routes(edit router: http.Router<Text>) {
  router.with(
    http.Options { cpu: 30s },
    group => group.write("POST /questionnaires/:id/recheck", recheck),
  )
}

fn recheck(caller: SignedIn<Text>, request: Request, id: Str) -> Response {
  now = Clock.now()
  (task_ids, proposals) = database.read(request, state => {
    scope = access.own_questionnaire(state, caller.id, caller.role, id).scope
    var above = Leads(now)
    due = state.tasks
      .all_by(it => it.question)
      .under(id)
      .to_list()
      .filter(((_, task)) => is_due(state, edit above, task))
    questions = due.map(((_, task)) => Asked {
      wording: task.wording,
      lead_wording: leads.lead_wording(state, task),
    })

    (due.map(row => row.0), sorting.propose(state, scope, questions))
  })

  database.write(request, caller, (state, tx) => {
    _ = access.own_questionnaire(state, tx.user_id, tx.role, id)
    var above = Leads(tx.now)

    // These are in the buyer's order, so each lead is sorted before its follow-ups look at it.
    for index, task_id in task_ids {
      sort_again(edit state, edit above, tx, task_id, proposals[index])
    }

    http.json_of(200, questionnaires.summarize(state, id))
  })
}

fn is_due(state: State, edit above: Leads, task: Task) -> Bool {
  if task.answer_id() is none { return task.is_free(above.now) }
  not above.has_valid_answer(state, task)
}

// The task keeps its subject, which someone may have chosen.
fn sort_again(edit state: State, edit above: Leads, tx: Tx, id: Str, proposal: Proposal) {
  // It leaves no outdated answer, and no question that the library can answer, unless an expert's
  // claim on it still lasts.
  claim if succeeds {
    state.tasks.row(id) is some(checked) and match checked.status {
      :answered(answer_id) | :reused(answer_id) => state.answers.row(answer_id) is some(answer)
        and tx.now < answer.expires_at
        and answer.standing is not :withdrawn
      :waiting => has_to_wait(state, checked, tx.now)
      :held(hold) => tx.now < hold.until or has_to_wait(state, checked, tx.now)
      :split => true
    }
  }

  var task = error.found(state.tasks.get(id))

  // An expert may have claimed it since it was read, or sorting its lead may have made it valid.
  if not is_due(state, edit above, task) { return }

  task.suggestion_id = proposal.suggestion_id
  context = above.context_of(state, task)
  status = sorting.first_status(state, state.scope_of(task), task.wording, context, tx.now)

  // If it still needs an expert, the one whose time is up may yet answer it.
  if status is :reused(_) or not task.needs_expert() { task.status = status }
  state.tasks.put(id, task)
}

spec fn has_to_wait(state: State, task: Task, now: Moment) -> Bool {
  state.questionnaires.row(task.questionnaire_id) is some(questionnaire)
    and if task.lead is none {
      sorting.is_first_status(:waiting, state, questionnaire.scope, task.wording, no_context, now)
    }
}
