// Withdrawing an answer that's wrong.
import error
import server/http { Request, Response, SignedIn }
import server/saved_state { Tx }
import server/verbs { Verbs }
import ./access
import ./answer { Scope, Withdrawal }
import ./state { database, State }

pub fn add_routes(edit router: http.Router<Text>) {
  router.with(
    http.Options { cpu: 30s },
    group => group.write("POST /answers/:id/withdraw", withdraw),
  )
}

const batch_size = 500

fn withdraw(caller: SignedIn<Text>, request: Request, id: Str) -> Response {
  // It may cover more answers than one change can write.
  batches = database.read(request, state => {
    access.check_may_withdraw(state, caller.id, caller.role, error.found(state.answers.get(id)))
    early_batches(state, id, batch_size)
  })

  for batch in batches {
    database.change(caller, (state, tx) => {
      access.check_may_withdraw(state, tx.user_id, tx.role, state.answer(id))
      mark_withdrawn(edit state, edit tx, batch)
    })
  }

  database.write(request, caller, (state, tx) => {
    access.check_may_withdraw(state, tx.user_id, tx.role, state.answer(id))
    finish(edit state, edit tx, id)
    http.empty(204)
  })
}

// All but the last batch of a withdrawal. The named answer is left for last, so that a withdrawal
// that's cut short doesn't look finished.
fn early_batches(state: State, id: Str, size: Int) -> List<List<Text>> {
  require size > 0

  var batches = ids_left(state, id).filter(it => it != id).chunks(size).map(batch => copy batch)
  _ = batches.pop()
  batches
}

fn finish(edit state: State, edit tx: Tx, id: Str) {
  // No buyer is left with the same words for the same question.
  claim every other_id: Text {
    if (old state).answers.row(id)?.standing != :withdrawn
        and is_duplicate(old state, id, other_id) {
      state.answers.row(other_id)?.standing == :withdrawn
    }
  }

  claim every other_id: Text {
    if (old state).answers.row(other_id) is some(other) {
      state.answers.row(other_id)?.standing
        == if covers(old state, id, other_id) { :withdrawn } else { other.standing }
    }
  }

  mark_withdrawn(edit state, edit tx, ids_left(state, id))
}

fn mark_withdrawn(edit state: State, edit tx: Tx, ids: [Text]) {
  withdrawal_id = tx.new_id()
  for done, id in ids {
    invariant every other_id: Text {
      if (old state).answers.row(other_id) is some(other) {
        state.answers.row(other_id)?.standing
          == if ids[..done].has(other_id) { :withdrawn } else { other.standing }
      }
    }

    _ = state.answers.update(id, answer => {
      if answer.standing is :withdrawn { return }  // Another request got here first.
      answer.withdrawal = Withdrawal { id: withdrawal_id, was_one_off: answer.was_one_off() }
      answer.standing = :withdrawn
    })
  }
}

// ## Finding what a withdrawal covers

// The ids of the answers that it covers, apart from those that are already withdrawn. Words that
// are wrong for a product and region are wrong however the question is put, and whoever typed them.
fn ids_left(state: State, id: Str) -> List<Text> {
  claim every other_id: Text {
    result.has(other_id)
      == (covers(state, id, other_id) and state.answers.row(other_id)?.standing != :withdrawn)
  }

  wrong = state.answer(id)
  group = (wrong.scope.product, wrong.scope.region, wrong.original_id(id))
  copy_ids = state.answers.all_with_key(it => it.copies, group).keys()
  copies_left = copy_ids.filter(it => not is_withdrawn(state, it))

  var others = Set<Text>()
  for duplicate_id in duplicates_of(state, copy_ids) {
    if copies_left.is_empty() and not came_before_withdrawal(state, duplicate_id, id) { continue }
    others.extend(with_confirmations(state, wrong.scope, duplicate_id))
  }

  // The copies come last, since a request counts as a repeat once they have all gone.
  others.difference(Set.of(copy_ids)).keys().filter(it => not is_withdrawn(state, it)) + copies_left
}

fn is_withdrawn(state: State, id: Str) -> Bool { state.answer(id).standing is :withdrawn }

// An answer's id, and those of its confirmations for a product and region.
fn with_confirmations(state: State, scope: Scope, id: Text) -> List<Text> {
  key = (scope.product, scope.region, id)
  state.answers.all_with_key(it => it.copies, key).keys()
    + state.answers.all_with_key(it => it.source, key).keys()
    + [id]
}

// The ids of these answers' duplicates. An answer that can have any is among its own.
fn duplicates_of(state: State, ids: [Text]) -> Set<Text> {
  var found = Set<Text>()
  for id in ids {
    if found.has(id) { continue }  // Its duplicates were found along with it.
    answer = state.answer(id)
    if answer.was_one_off() { continue }
    asked = (answer.scope.product, answer.scope.region, answer.wording)
    for row in state.answers.all_with_key(it => it.question, asked) {
      if row.value().text == answer.text { found.add(row.key()) }
    }
  }

  found
}

// Whether a duplicate was already there when the named answer was withdrawn.
fn came_before_withdrawal(state: State, duplicate_id: Str, id: Str) -> Bool {
  if state.answer(id).withdrawal is some(withdrawal) { return duplicate_id < withdrawal.id }

  // An older release kept neither when that was, nor whether the answer was for a single buyer.
  // Unless it was, it replaced any duplicate that's older than itself.
  duplicate_id < id and state.answer(duplicate_id).standing is not :approved
}

// ## What it should cover

// The named answer's copies, their duplicates, and those duplicates' confirmations.
spec fn covers(state: State, id: Str, other_id: Str) -> Bool {
  is_copy(state, id, other_id) or any duplicate_id: Text {
    (other_id == duplicate_id or confirms(state, other_id, duplicate_id))
      and any copy_id: Text {
        is_copy(state, id, copy_id) and is_duplicate(state, copy_id, duplicate_id)
      }
      and not is_afresh(state, id, duplicate_id)
  }
}

// Whether two answers go back to the same original, and are for the same product and region.
spec fn is_copy(state: State, id: Str, other_id: Str) -> Bool {
  state.answers.row(id) is some(named)
    and state.answers.row(other_id) is some(other)
    and other.scope == named.scope
    and (other.confirmation?.original_id else other_id) == (named.confirmation?.original_id else id)
}

spec fn is_duplicate(state: State, id: Str, other_id: Str) -> Bool {
  state.answers.row(id) is some(one)
    and state.answers.row(other_id) is some(other)
    and (one.text, one.wording, one.scope) == (other.text, other.wording, other.scope)
    and not (one.withdrawal?.was_one_off else (one.standing is :one_off))
    and not (other.withdrawal?.was_one_off else (other.standing is :one_off))
}

// Whether one answer is a confirmation of another, for the same product and region.
spec fn confirms(state: State, id: Str, earlier_id: Str) -> Bool {
  state.answers.row(id) is some(answer)
    and state.answers.row(earlier_id)?.scope == answer.scope
    and answer.confirmation is some(confirmation)
    and (confirmation.original_id == earlier_id or confirmation.source_id == earlier_id)
}

// Whether the named answer's withdrawal has finished, and the other may have come after it.
spec fn is_afresh(state: State, id: Str, other_id: Str) -> Bool {
  named = state.answers.row(id) else return false
  every copy_id: Text {
    if is_copy(state, id, copy_id) { state.answers.row(copy_id)?.standing == :withdrawn }
  }
    and match named.withdrawal {
      some(withdrawal) => other_id >= withdrawal.id
      none => other_id >= id or state.answers.row(other_id)?.standing == :approved
    }
}
