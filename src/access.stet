// Who may change what. Everyone who is signed in is a colleague, and may read everything.
import error
import server/saved_state { Tx }
import ./state { admin_role, Questionnaire, State }

pub fn check_salesperson(state: State, person_id: Str) {
  if not state.is_salesperson(person_id) {
    fail error.forbidden("Only a salesperson can do that.", code: "not_a_salesperson")
  }
}

// Returns a questionnaire that the caller may manage. The admin may manage any, so that none is
// stuck when its salesperson leaves.
pub fn own_questionnaire(state: State, tx: Tx, id: Str) -> Questionnaire {
  questionnaire = error.found(state.questionnaires.get(id))
  if questionnaire.owner_id != tx.user_id and tx.role < admin_role {
    fail error.forbidden("Only its salesperson or the admin can do that.", code: "not_yours")
  }

  questionnaire
}
