// Withdrawing an answer that's wrong.
import json { Json }
import server/http { Request, Response, SignedIn }
import server/saved_state { Tx }
import server/verbs { Verbs }
import ./access
import ./answer { Reach, Scope }
import ./state { admin_role, database, State }

pub fn add_routes(edit router: http.Router<Text>) {
  router.with(
    http.Options { cpu: 30s },
    group => group.write("POST /answers/:id/withdraw", withdraw),
  )
}

const batch_size = 500

data WithdrawForm is Json { only_this_question: Bool = false }

fn withdraw(
  caller: SignedIn<Text>,
  request: Request,
  id: Str,
  body: http.Body,
  form: http.Later<WithdrawForm>,
) -> Response {
  is_narrow = not body.bytes.is_empty() and form.read().only_this_question
  reach: Reach = if is_narrow { :narrow } else { :plain }

  // It may cover more answers than one change can write.
  batches = database.read(request, state => {
    access.check_may_withdraw(state, caller.id, caller.role, id, reach)
    early_batches(state, id, reach, batch_size)
  })

  for batch in batches {
    database.change(caller, (state, tx) => {
      access.check_may_withdraw(state, tx.user_id, tx.role, id, reach)
      mark_withdrawn(edit state, edit tx, batch, reach)
    })
  }

  database.write(request, caller, (state, tx) => {
    finish(edit state, edit tx, id, reach)
    http.empty(204)
  })
}

// All but the last batch of a withdrawal. The named answer is left for last, so that a withdrawal
// that's cut short doesn't look finished.
fn early_batches(state: State, id: Str, reach: Reach, size: Int) -> List<List<Text>> {
  require size > 0

  others = ids_left(state, id, reach).filter(it => it != id)
  var batches = others.chunks(size).map(batch => copy batch)
  _ = batches.pop()
  batches
}

fn finish(edit state: State, edit tx: Tx, id: Str, reach: Reach) {
  // No buyer is left with the same words for the same question.
  claim every other_id: Text {
    if succeeds and not is_done(old state, id, reach) and is_duplicate(old state, id, other_id) {
      state.answers.row(other_id)?.standing == :withdrawn
    }
  }

  claim every other_id: Text {
    if succeeds and (old state).answers.row(other_id) is some(other) {
      state.answers.row(other_id)?.standing
        == if covers(old state, id, reach, other_id) { :withdrawn } else { other.standing }
    }
  }

  // An answer goes with a confirmation of it only if the caller could have withdrawn it anyway.
  claim if succeeds and (old state).answers.row(id)?.confirmation is some(confirmation) {
    confirmed_id = confirmation.source_id else confirmation.original_id
    if (old state).answers.row(confirmed_id) is some(confirmed)
        and (old state).answers.row(id)?.wording != confirmed.wording
        and state.answers.row(confirmed_id) != confirmed {
      may_name(old state, tx, confirmed_id)
        or (may_name(old state, tx, confirmation.original_id)
          and (old state).answers.row(confirmation.original_id)?.scope == confirmed.scope)
    }
  }

  access.check_may_withdraw(state, tx.user_id, tx.role, id, reach)
  mark_withdrawn(edit state, edit tx, ids_left(state, id, reach), reach)
}

fn mark_withdrawn(edit state: State, edit tx: Tx, ids: [Text], reach: Reach) {
  withdrawal_id = tx.new_id()
  for done, id in ids {
    invariant every other_id: Text {
      if (old state).answers.row(other_id) is some(other) {
        state.answers.row(other_id)?.standing
          == if ids[..done].has(other_id) { :withdrawn } else { other.standing }
      }
    }

    _ = state.answers.update(id, answer => answer.withdraw(reach, withdrawal_id))
  }
}

// ## Finding what a withdrawal covers

// The ids of the answers that it covers, apart from those that are already withdrawn as widely.
fn ids_left(state: State, id: Str, reach: Reach) -> List<Text> {
  claim every other_id: Text {
    result.has(other_id)
      == (covers(state, id, reach, other_id) and not is_done(state, other_id, reach))
  }

  wrong = state.answer(id)
  group = (wrong.scope.product, wrong.scope.region, wrong.original_id(id))
  root_ids: List<Text> = match reach {
    :narrow => [id]
    :plain => state.answers.all_with_key(it => it.copies, group).keys()
  }

  roots_left = not_withdrawn(state, root_ids, reach)
  var others = Set<Text>()
  for duplicate_id in duplicates_of(state, root_ids) {
    if roots_left.is_empty() and not was_there(state, duplicate_id, id, reach) { continue }
    others.add(duplicate_id)
    if reach is :plain {
      others.extend(confirmations_of(state, wrong.scope, duplicate_id))
    }
  }

  // The roots come last, since a request counts as a repeat once they have all gone.
  not_withdrawn(state, others.difference(Set.of(root_ids)).keys(), reach) + roots_left
}

fn not_withdrawn(state: State, ids: [Text], reach: Reach) -> List<Text> {
  ids.filter(id => not state.answer(id).is_withdrawn(reach))
}

// The ids of an answer's confirmations for a product and region. An original is among its own.
fn confirmations_of(state: State, scope: Scope, id: Str) -> List<Text> {
  key = (scope.product, scope.region, id)
  state.answers.all_with_key(it => it.copies, key).keys()
    + state.answers.all_with_key(it => it.source, key).keys()
}

// The ids of these answers' duplicates. An answer that can have any is among its own.
fn duplicates_of(state: State, ids: [Text]) -> Set<Text> {
  var found = Set<Text>()
  for id in ids {
    if found.has(id) { continue }  // Its duplicates were found along with it.
    answer = state.answer(id)
    if answer.was_one_off() { continue }
    asked = (answer.scope.product, answer.scope.region, answer.wording)
    for row in state.answers.all_with_key(it => it.question, asked) {
      if row.value().text == answer.text { found.add(row.key()) }
    }
  }

  found
}

// Whether a duplicate was already there when the named answer was first withdrawn this widely.
fn was_there(state: State, duplicate_id: Str, id: Str, reach: Reach) -> Bool {
  withdrawal = state.answer(id).withdrawal
  narrow_id = if reach is :narrow { withdrawal?.narrow_id } else { none }
  if (narrow_id else withdrawal?.plain_id) is some(first_id) { return duplicate_id < first_id }

  // An older release kept neither when that was, nor whether the answer was for a single buyer.
  // Unless it was, it replaced any duplicate that's older than itself.
  duplicate_id < id and state.answer(duplicate_id).standing is not :approved
}

// ## What it should cover

// Its roots, their duplicates, and if it's plain, those duplicates' confirmations.
spec fn covers(state: State, id: Str, reach: Reach, other_id: Str) -> Bool {
  is_root(state, id, reach, other_id) or any duplicate_id: Text {
    (other_id == duplicate_id or (reach is :plain and confirms(state, other_id, duplicate_id)))
      and any root_id: Text {
        is_root(state, id, reach, root_id) and is_duplicate(state, root_id, duplicate_id)
      }
      and not is_afresh(state, id, reach, duplicate_id)
  }
}

// A narrow withdrawal starts from the named answer alone, and a plain one from all of its copies.
spec fn is_root(state: State, id: Str, reach: Reach, other_id: Str) -> Bool {
  if reach is :narrow { other_id == id } else { is_copy(state, id, other_id) }
}

// Whether two answers go back to the same original, and are for the same product and region.
spec fn is_copy(state: State, id: Str, other_id: Str) -> Bool {
  state.answers.row(id) is some(named)
    and state.answers.row(other_id) is some(other)
    and other.scope == named.scope
    and (other.confirmation?.original_id else other_id) == (named.confirmation?.original_id else id)
}

spec fn is_duplicate(state: State, id: Str, other_id: Str) -> Bool {
  state.answers.row(id) is some(one)
    and state.answers.row(other_id) is some(other)
    and (one.text, one.wording, one.scope) == (other.text, other.wording, other.scope)
    and not (one.withdrawal?.was_one_off else (one.standing is :one_off))
    and not (other.withdrawal?.was_one_off else (other.standing is :one_off))
}

// Whether one answer is a confirmation of another, for the same product and region.
spec fn confirms(state: State, id: Str, earlier_id: Str) -> Bool {
  state.answers.row(id) is some(answer)
    and state.answers.row(earlier_id)?.scope == answer.scope
    and answer.confirmation is some(confirmation)
    and (confirmation.original_id == earlier_id or confirmation.source_id == earlier_id)
}

// Whether an answer has been withdrawn at least this widely.
spec fn is_done(state: State, id: Str, reach: Reach) -> Bool {
  state.answers.row(id) is some(answer)
    and answer.standing is :withdrawn
    and (reach is :narrow
      or answer.withdrawal?.plain_id is not none
      or answer.withdrawal?.narrow_id is none)
}

// Whether this withdrawal has finished before, and the other answer may have come after it.
spec fn is_afresh(state: State, id: Str, reach: Reach, other_id: Str) -> Bool {
  withdrawal = state.answers.row(id)?.withdrawal
  every root_id: Text {
    if is_root(state, id, reach, root_id) { is_done(state, root_id, reach) }
  }
    and match (reach, withdrawal?.narrow_id, withdrawal?.plain_id) {
      (:narrow, some(first_id), _) | (_, _, some(first_id)) => other_id >= first_id
      else => other_id >= id or state.answers.row(other_id)?.standing == :approved
    }
}

// Whether the caller is the admin, approved this answer, or is an expert in its subject.
spec fn may_name(state: State, tx: Tx, id: Str) -> Bool {
  answer = state.answers.row(id) else return false
  tx.role >= admin_role
    or (answer.confirmation?.signature else answer.written).person_id == tx.user_id
    or state.is_expert(tx.user_id, answer.subject)
}
