// Decides whether the library answers a question, or it needs an expert. proposals.stet finds the
// suggestion and the subject that it has in that case.
import error
import ./answer { Scope }
import ./bars
import ./context { Context, no_context }
import ./leads { Leads }
import ./state { State }
import ./task { Status, Task }

// The status that a question starts with. It has no context while its lead is incomplete.
pub fn first_status(
  state: State,
  scope: Scope,
  wording: Str,
  context: Context?,
  now: Moment,
) -> Status {
  claim is_first_status(result, state, scope, wording, context, now)

  (id, answer) =
    state.library_answer(scope, wording, context else return :waiting) else return :waiting
  if answer.is_valid(now) { :reused(id) } else { :waiting }
}

// A question is reused if the library has a valid answer to it, and otherwise waits for an expert.
pub spec fn is_first_status(
  status: Status,
  state: State,
  scope: Scope,
  wording: Str,
  context: Context?,
  now: Moment,
) -> Bool {
  match status {
    :reused(id) => is_reusable(state, id, scope, wording, context, now)
    :waiting => every id: Text { not is_reusable(state, id, scope, wording, context, now) }
    :held(_) | :answered(_) | :split => false
  }
}

pub spec fn is_reusable(
  state: State,
  id: Str,
  scope: Scope,
  wording: Str,
  context: Context?,
  now: Moment,
) -> Bool {
  state.answers.row(id) is some(earlier)
    and earlier.wording == wording
    and earlier.context == context
    and earlier.scope == scope
    and earlier.standing is :approved
    and now < earlier.expires_at
}

// The id of the library's valid answer to exactly this question, if that may be confirmed there.
pub fn current_answer(
  state: State,
  scope: Scope,
  wording: Str,
  context: Context?,
  now: Moment,
) -> Text? {
  claim every id: Text {
    (result == id) == is_current(state, id, scope, wording, context, now)
  }

  (id, answer) = try state.library_answer(scope, wording, try context)
  if not answer.is_valid(now) { return none }
  if bars.is_barred(state, answer.original_id(id), scope, wording, context) { none } else { id }
}

// Whether this is the library's valid answer to exactly that question, and may be confirmed there.
pub spec fn is_current(
  state: State,
  id: Str,
  scope: Scope,
  wording: Str,
  context: Context?,
  now: Moment,
) -> Bool {
  is_reusable(state, id, scope, wording, context, now)
    and not bars.should_be_barred(state, bars.original_of(state, id), scope, wording, context)
}

// ## Sorting again, in a recheck or when an expert takes the follow-ups

// Whether it has an outdated answer, or none and no claim that lasts.
pub fn is_due(state: State, edit above: Leads, task: Task) -> Bool {
  if task.answer_id() is none { return task.is_free(above.now) }
  not above.has_valid_answer(state, task)
}

// If the task is due, this gives it a new status and that suggestion. It keeps its subject, which
// someone may have chosen. Returns whether it was due, and still needs an expert.
pub fn sort_again(edit state: State, edit above: Leads, id: Str, suggestion_id: Text?) -> Bool {
  // It leaves no expired or withdrawn answer. Nor does it leave open a question that has no lead
  // and that the library can answer, unless an expert's claim on it still lasts.
  claim if succeeds {
    state.tasks.row(id) is some(checked) and match checked.status {
      :answered(answer_id) | :reused(answer_id) => state.answers.row(answer_id) is some(answer)
        and above.now < answer.expires_at
        and answer.standing is not :withdrawn
      :waiting => checked.lead is not none or has_to_wait(state, checked, no_context, above.now)
      :held(hold) => above.now < hold.until
        or checked.lead is not none
        or has_to_wait(state, checked, no_context, above.now)
      :split => true
    }
  }

  // The same goes for a follow-up in the context that it has, and its answer isn't left stale.
  claim every found: Context? {
    if succeeds
        and (old above).is_true_of(old state)
        and (old state).tasks.row(id) is some(was)
        and leads.has_context(old state, was, found, above.now)
        and state.tasks.row(id) is some(checked) {
      match checked.status {
        :answered(answer_id) | :reused(answer_id) =>
          was.lead is none or state.answers.row(answer_id)?.context == found
        :waiting => has_to_wait(state, checked, found, above.now)
        :held(hold) => above.now < hold.until or has_to_wait(state, checked, found, above.now)
        :split => true
      }
    }
  }

  claim above.now == old above.now

  var task = error.found(state.tasks.get(id))

  // An expert may have claimed it since it was read, or sorting its lead may have made it valid.
  if not is_due(state, edit above, task) { return false }

  context = above.context_of(state, task)
  status = first_status(state, state.scope_of(task), task.wording, context, above.now)
  needs_expert = status is :waiting

  // If it still needs an expert, the one whose time is up may yet answer it.
  if not needs_expert or not task.needs_expert() { task.status = status }
  task.suggestion_id = suggestion_id
  state.tasks.put(id, task)
  needs_expert
}

spec fn has_to_wait(state: State, task: Task, context: Context?, now: Moment) -> Bool {
  state.questionnaires.row(task.questionnaire_id) is some(questionnaire)
    and is_first_status(:waiting, state, questionnaire.scope, task.wording, context, now)
}
