// A follow-up only makes sense under its lead, which is an earlier question in its questionnaire.
import ./state { State }
import ./task { Task }

// The task that has all of one of the buyer's questions, even if it has been split since.
fn whole_task(state: State, questionnaire_id: Str, position: Size) -> Task {
  for row in state.tasks.all_with_key(it => it.question, (questionnaire_id, position)) {
    if row.value().parent_id is none { return row.value() }
  }

  panic("each question gets a task when it's uploaded")
}

// The wordings of the leads above a task, outermost first.
pub fn wordings_above(state: State, task: Task) -> List<Text> {
  lead = whole_task(state, task.questionnaire_id, task.lead else return [])
  wordings_above(state, lead) + [lead.wording]
}
