// Sorting a questionnaire's questions again, since the library changes while it's being answered.
// A question whose answer is expired, withdrawn or stale is reopened, and a waiting one may find
// that it has been answered for another buyer.
import server/http { Request, Response, SignedIn }
import server/verbs { Verbs }
import ./access
import ./leads { Leads }
import ./proposals { Asked }
import ./questionnaires
import ./sorting
import ./state { database, State }
import ./task { Task }

pub fn add_routes(edit router: http.Router<Text>) {
  router.with(
    http.Options { cpu: 30s },
    group => group.write("POST /questionnaires/:id/recheck", recheck),
  )
}

fn recheck(caller: SignedIn<Text>, request: Request, id: Str) -> Response {
  now = Clock.now()
  (task_ids, proposed) = database.read(request, state => {
    scope = access.own_questionnaire(state, caller.id, caller.role, id).scope
    var above = Leads(now)
    due = state.tasks
      .all_by(it => it.question)
      .under(id)
      .to_list()
      .filter(((_, task)) => sorting.is_due(state, edit above, task))
    (
      due.map(row => row.0),
      proposals.for_questions(state, scope, asked_afterwards(state, due, now)),
    )
  })

  database.write(request, caller, (state, tx) => {
    _ = access.own_questionnaire(state, tx.user_id, tx.role, id)
    var above = Leads(tx.now)

    // These are in the buyer's order, so each lead is sorted before its follow-ups look at it.
    for index, task_id in task_ids {
      _ = sorting.sort_again(edit state, edit above, task_id, proposed[index].suggestion_id)
    }

    http.json_of(200, questionnaires.summarize(state, id))
  })
}

// A follow-up's context depends on how its lead is sorted, so this tries the recheck on a copy.
fn asked_afterwards(state: State, due: [(Text, Task)], now: Moment) -> List<Asked> {
  has_follow_ups = due.any(((_, task)) => task.lead is not none)
  var draft = copy state, above = Leads(now), questions = List<Asked>()
  for (id, task) in due {
    // allow(lost-edit): it's a dry run.
    if has_follow_ups {
      _ = sorting.sort_again(edit draft, edit above, id, task.suggestion_id)
    }

    questions.push(proposals.asked_by(state, task, above.context_of(draft, task)))
  }

  questions
}
