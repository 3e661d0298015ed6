// Who may change what. Everyone who is signed in is a colleague, and may read everything.
import error
import ./answer { Answer, Reach }
import ./context { Context }
import ./leads { Leads }
import ./state { admin_role, Questionnaire, State }
import ./task { Task }

pub fn check_salesperson(state: State, person_id: Str) {
  if not state.is_salesperson(person_id) {
    fail error.forbidden("Only a salesperson can do that.", code: "not_a_salesperson")
  }
}

// Returns a questionnaire that this person may manage. The admin may manage any, so that none is
// stuck when its salesperson leaves.
pub fn own_questionnaire(state: State, person_id: Str, role: Int, id: Str) -> Questionnaire {
  questionnaire = error.found(state.questionnaires.get(id))
  if role >= admin_role { return questionnaire }
  if questionnaire.owner_id != person_id {
    fail error.forbidden("Only its salesperson or the admin can do that.", code: "not_yours")
  }

  check_salesperson(state, person_id)
  questionnaire
}

pub fn check_expert(state: State, person_id: Str, subject: Str) {
  if not state.is_expert(person_id, subject) {
    fail error.forbidden("You aren't an expert in that subject.", code: "not_an_expert")
  }
}

// Returns a task that this person may work on.
pub fn held_task(state: State, person_id: Str, id: Str) -> Task {
  task = error.found(state.tasks.get(id))
  check_expert(state, person_id, task.subject)
  if not task.is_held_by(person_id) {
    fail error.conflict("You don't hold that question.", code: "not_held")
  }

  task
}

// Returns a held task's context, which has to be the one in which its expert claimed it.
pub fn claimed_context(state: State, task: Task, now: Moment) -> Context {
  claim succeeds
    == (task.status is :held(hold) and leads.has_context(state, task, hold.context, now))
  claim if succeeds { task.status is :held(hold) and result == hold.context }

  var above = Leads(now)
  if task.status is :held(hold) and above.context_of(state, task) == hold.context {
    return hold.context
  }

  fail error.conflict(
    "The answer to the question that this follows has changed. Release it, or pass it on.",
    code: "lead_changed",
  )
}

pub fn check_may_withdraw(state: State, person_id: Str, role: Int, id: Str, reach: Reach) {
  claim if succeeds { may_name(state, person_id, role, id) }
  claim if reach is :narrow and may_name(state, person_id, role, id) { succeeds }

  // A plain withdrawal also takes the right to the original. That's enough, unless the answer was
  // confirmed from a copy, and the original is for another product or region.
  claim if reach is :plain and state.answers.row(id) is some(named) {
    original_id = named.confirmation?.original_id else id
    if state.answers.row(original_id) is some(first) and may_name(state, person_id, role, id) {
      if first.scope != named.scope and named.confirmation?.source_id is some(source_id) {
        fails
          or (may_name(state, person_id, role, original_id)
            and (state.answers.row(source_id)?.scope != named.scope
              or may_name(state, person_id, role, source_id)))
      } else {
        succeeds == may_name(state, person_id, role, original_id)
      }
    }
  }

  answer = error.found(state.answers.get(id))
  if role >= admin_role { return }
  if answer.approval().person_id != person_id { check_expert(state, person_id, answer.subject) }
  if reach is :narrow { return }

  confirmation = answer.confirmation else return
  original = state.answer(confirmation.original_id)
  check_may_take_along(state, person_id, original)
  if original.scope == answer.scope { return }

  // Withdrawing that original wouldn't reach this product and region. So it gives no right to the
  // copies here from which the answer was confirmed.
  var earlier_id = confirmation.source_id
  while earlier_id is some(source_id) {
    invariant earlier_id == confirmation.source_id
      or (confirmation.source_id is some(first_id)
        and (state.answers.row(first_id)?.scope != answer.scope
          or may_name(state, person_id, role, first_id)))

    source = state.answer(source_id)
    if source.scope == answer.scope { check_may_take_along(state, person_id, source) }
    earlier_id = source.confirmation?.source_id
  }
}

fn check_may_take_along(state: State, person_id: Str, earlier: Answer) {
  if earlier.approval().person_id != person_id and not state.is_expert(person_id, earlier.subject) {
    fail error.forbidden(
      `You can't withdraw the answer that this confirms. Send {"only_this_question": true} instead.`,
      code: "not_an_expert",
    )
  }
}

// Whether this person is the admin, approved the answer, or is an expert in its subject.
pub spec fn may_name(state: State, person_id: Str, role: Int, id: Str) -> Bool {
  answer = state.answers.row(id) else return false
  role >= admin_role
    or (answer.confirmation?.signature else answer.written).person_id == person_id
    or state.is_expert(person_id, answer.subject)
}
