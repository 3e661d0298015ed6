// Withdrawing an answer that's wrong.
import error
import server/http { Request, Response, SignedIn }
import server/verbs { Verbs }
import ./access
import ./state { database, State }

pub fn add_routes(edit router: http.Router<Text>) {
  router.write("POST /answers/:id/withdraw", withdraw)
}

// Words that are wrong for a product and region are wrong however the question is put. So this also
// withdraws every confirmation of the same words there, and the answer that they came from.
fn withdraw(caller: SignedIn<Text>, request: Request, id: Str) -> Response {
  // There may be more copies than one change can write. No more are made once the first has gone.
  loop {
    had_batch = database.change(caller, (state, tx) => {
      access.check_may_withdraw(state, tx, error.found(state.answers.get(id)))
      withdraw_early_batch(edit state, id)
    })

    if not had_batch { break }
  }

  database.write(request, caller, (state, tx) => {
    access.check_may_withdraw(state, tx, error.found(state.answers.get(id)))
    withdraw_with_copies(edit state, id)
    http.empty(204)
  })
}

const batch_size = 500

// Withdraws a batch of an answer's copies if it has more than that, and returns whether it did. The
// answer itself is left for last, so that a withdrawal that's cut short doesn't look finished.
fn withdraw_early_batch(edit state: State, id: Str) -> Bool {
  claim every other_id: Text {
    if (old state).answers.row(other_id) is some(other) {
      state.answers.row(other_id)?.standing == other.standing
        or (other_id != id and is_copy(old state, id, other_id))
    }
  }

  copy_ids = copies_left(state, id).filter(copy_id => copy_id != id)
  if copy_ids.size <= batch_size { return false }
  mark_withdrawn(edit state, copy_ids[..batch_size])
  true
}

fn withdraw_with_copies(edit state: State, id: Str) {
  // No buyer is left with the same words for the same question.
  claim every other_id: Text {
    if (old state).answers.row(id)?.standing != :withdrawn
        and is_duplicate(old state, id, other_id) {
      state.answers.row(other_id)?.standing == :withdrawn
    }
  }

  claim every other_id: Text {
    if (old state).answers.row(other_id) is some(other) {
      state.answers.row(other_id)?.standing
        == if is_copy(old state, id, other_id) { :withdrawn } else { other.standing }
    }
  }

  mark_withdrawn(edit state, copies_left(state, id))
}

// Whether two answers go back to the same original, and are for the same product and region.
spec fn is_copy(state: State, id: Str, other_id: Str) -> Bool {
  state.answers.row(id) is some(named)
    and state.answers.row(other_id) is some(other)
    and other.scope == named.scope
    and (other.confirmation?.original_id else other_id) == (named.confirmation?.original_id else id)
}

spec fn is_duplicate(state: State, id: Str, other_id: Str) -> Bool {
  state.answers.row(id) is some(one)
    and state.answers.row(other_id) is some(other)
    and (one.text, one.wording, one.scope) == (other.text, other.wording, other.scope)
    and one.standing is not :one_off
    and other.standing is not :one_off
}

// The ids of an answer and its copies, apart from those that are already withdrawn.
fn copies_left(state: State, id: Str) -> List<Text> {
  claim every other_id: Text {
    result.has(other_id)
      == (is_copy(state, id, other_id) and state.answers.row(other_id)?.standing != :withdrawn)
  }

  wrong = state.answer(id)
  group = (wrong.scope.product, wrong.scope.region, wrong.original_id(id))
  state.answers.all_with_key(it => it.not_withdrawn, group).keys()
}

fn mark_withdrawn(edit state: State, ids: [Text]) {
  for done, id in ids {
    invariant every other_id: Text {
      if (old state).answers.row(other_id) is some(other) {
        state.answers.row(other_id)?.standing
          == if ids[..done].has(other_id) { :withdrawn } else { other.standing }
      }
    }

    _ = state.answers.update(id, answer => { answer.standing = :withdrawn })
  }
}
