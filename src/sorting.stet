// Sorts a question into reuse or work for an expert.
import ./answer { Scope }
import ./state { State }
import ./task { Status }

// The status that a question starts with.
pub fn first_status(state: State, scope: Scope, wording: Str, now: Moment) -> Status {
  claim result is :waiting | :reused(_)
  claim if result is :reused(id) {
    state.answers.row(id) is some(earlier)
      and earlier.wording == wording
      and earlier.scope == scope
      and earlier.standing is :approved
      and now < earlier.expires_at
  }

  // No expert is asked a question that the library has a valid answer to.
  claim every id: Text {
    if state.answers.row(id) is some(earlier)
        and earlier.wording == wording
        and earlier.scope == scope
        and earlier.standing is :approved
        and now < earlier.expires_at {
      result is :reused(_)
    }
  }

  (id, answer) = state.library_answer(scope, wording) else return :waiting
  if answer.is_valid(now) { :reused(id) } else { :waiting }
}
