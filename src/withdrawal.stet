// Withdrawing an answer that's wrong. bars.stet says what can't be suggested or confirmed
// afterwards.
import error
import json { Json }
import server/http { Request, Response, SignedIn }
import server/saved_state { Tx }
import server/verbs { Verbs }
import ./access
import ./answer { Answer, Reach }
import ./state { question_key, database, State }

pub fn add_routes(edit router: http.Router<Text>) {
  router.with(
    http.Options { cpu: 30s },
    group => group.write("POST /answers/:id/withdraw", withdraw),
  )
}

const batch_size = 500

data WithdrawForm is Json { only_this_question: Bool = false }

fn withdraw(
  caller: SignedIn<Text>,
  request: Request,
  id: Str,
  body: http.Body,
  form: http.Later<WithdrawForm>,
) -> Response {
  // Once anything has been saved, it never gets a 4xx, which would say that nothing was.
  claim if saved_state.Database.write returned _ or saved_state.Database.change returned _ {
    if fails error.Error(failure) { failure.status >= 500 }
  }

  is_narrow = not body.bytes.is_empty() and form.read().only_this_question
  reach: Reach = if is_narrow { :narrow } else { :plain }

  steps = database.read(request, state => {
    access.check_may_withdraw(state, caller.id, caller.role, id, reach)
    plan(state, id, reach, batch_size)
  })

  // The first step takes the idempotency key, so a bad one is refused before anything has changed.
  response = database.write(request, caller, (state, tx) => {
    take_step(edit state, edit tx, id, reach, steps[0])
    http.empty(204)
  })

  {
    for step in steps_left(request, id, reach, steps, response.is_repeat) {
      database.change(caller, (state, tx) => take_step(edit state, edit tx, id, reach, step))
    }
  } catch e {
    fail e.as_partly_done()
  }

  response
}

// ## The steps

// A withdrawal may cover more answers than one change can write, so each step is a change of its
// own.
type Step =
  | batch(ids: List<Text>)
  | remainder  // whatever it still covers by then

// Some batches, and then the remainder, which is the only step of most withdrawals. The named
// answer is in that, so that a withdrawal that's cut short doesn't look finished.
fn plan(state: State, id: Str, reach: Reach, size: Int) -> List<Step> {
  require size > 0
  claim result.last() is some(:remainder)
  claim every step in result {
    if step is :batch(ids) {
      every other_id in ids { other_id != id and covers(state, id, reach, other_id) }
    }
  }

  others = ids_left(state, id, reach).filter(it => it != id)
  var steps = others.chunks(size).map(ids => Step.batch(copy ids))

  // The remainder takes the last batch's place, so that a small withdrawal is a single change.
  _ = steps.pop()
  steps.push(:remainder)
  steps
}

// The steps that are still to be taken once `database.write` has returned.
fn steps_left(request: Request, id: Str, reach: Reach, steps: [Step], is_repeat: Bool) -> [Step] {
  if not is_repeat { return steps[1..] }

  // It takes no step for a repeat. If the first request was cut short, this plan is what that one
  // left undone. If it finished, the plan is just an empty remainder, which needs no change.
  is_finished =
    steps.size == 1 and database.read(request, state => ids_left(state, id, reach).is_empty())
  if is_finished { [] } else { steps }
}

fn take_step(edit state: State, edit tx: Tx, id: Str, reach: Reach, step: Step) {
  match step {
    :batch(ids) => {
      access.check_may_withdraw(state, tx.user_id, tx.role, id, reach)
      mark_withdrawn(edit state, edit tx, ids, reach)
    }
    :remainder => withdraw_remainder(edit state, edit tx, id, reach)
  }
}

fn withdraw_remainder(edit state: State, edit tx: Tx, id: Str, reach: Reach) {
  // No buyer is left with the same words for the same question.
  claim every other_id: Text {
    if succeeds and not is_done(old state, id, reach) and is_duplicate(old state, id, other_id) {
      state.answers.row(other_id)?.standing == :withdrawn
    }
  }

  // It withdraws what it covers, and leaves every other answer as it was.
  claim every other_id: Text {
    if succeeds and covers(old state, id, reach, other_id) {
      is_done(state, other_id, reach)
    } else {
      state.answers.row(other_id) == (old state).answers.row(other_id)
    }
  }

  // No other product or region loses an answer, and nor does another question if it's narrow.
  claim every other_id: Text {
    if (old state).answers.row(id) is some(named)
        and (old state).answers.row(other_id) is some(other)
        and (other.scope != named.scope
          or (reach is :narrow and not is_same_question(other, named))) {
      state.answers.row(other_id) == other
    }
  }

  // A narrow one never counts as plain, which would keep good words from other questions.
  claim every other_id: Text {
    if reach is :narrow {
      is_done(state, other_id, :plain) == is_done(old state, other_id, :plain)
    }
  }

  // An answer goes with a confirmation of it only if the caller could have withdrawn it anyway.
  claim if succeeds
      and (old state).answers.row(id) is some(named)
      and named.confirmation is some(confirmation) {
    confirmed_id = confirmation.source_id else confirmation.original_id
    if (old state).answers.row(confirmed_id) is some(confirmed)
        and (old state).answers.row(confirmation.original_id) is some(original)
        and not is_same_question(named, confirmed)
        and state.answers.row(confirmed_id) != confirmed {
      access.may_name(old state, tx.user_id, tx.role, confirmed_id)
        or (original.scope == confirmed.scope
          and access.may_name(old state, tx.user_id, tx.role, confirmation.original_id))
    }
  }

  access.check_may_withdraw(state, tx.user_id, tx.role, id, reach)
  mark_withdrawn(edit state, edit tx, ids_left(state, id, reach), reach)
}

fn mark_withdrawn(edit state: State, edit tx: Tx, ids: [Text], reach: Reach) {
  claim has_marked(state, old state, ids, reach)

  withdrawal_id = tx.new_id()
  for done, id in ids {
    invariant has_marked(state, old state, ids[..done], reach)

    _ = state.answers.update(id, answer => answer.withdraw(reach, withdrawal_id))
  }
}

// ## Finding what a withdrawal covers

// The ids of the answers that it covers, apart from those that are already withdrawn as widely.
fn ids_left(state: State, id: Str, reach: Reach) -> List<Text> {
  claim every other_id: Text {
    result.has(other_id)
      == (covers(state, id, reach, other_id) and not is_done(state, other_id, reach))
  }

  root_ids = roots_of(state, id, reach)
  roots_left = not_withdrawn(state, root_ids, reach)
  all_duplicates = duplicates_of_any(state, root_ids).keys()
  duplicate_ids = if roots_left.is_empty() {
    all_duplicates.filter(it => was_there(state, it, id, reach))
  } else {
    all_duplicates
  }

  prove if not roots_left.is_empty() { roots_left.has(roots_left[0]) }
  prove every other_id: Text {
    duplicate_ids.has(other_id) == is_reached(state, id, reach, other_id)
  }

  others = if reach is :plain {
    with_confirmations(state, duplicate_ids)
  } else {
    Set.of(duplicate_ids)
  }

  prove every other_id: Text {
    covers(state, id, reach, other_id) == (root_ids.has(other_id) or others.has(other_id))
  }

  // The roots come last, since a request counts as a repeat once they have all gone.
  not_withdrawn(state, others.difference(Set.of(root_ids)).keys(), reach) + roots_left
}

// The answers that it starts from.
fn roots_of(state: State, id: Str, reach: Reach) -> List<Text> {
  claim every other_id: Text { result.has(other_id) == is_root(state, id, reach, other_id) }

  wrong = state.answer(id)
  if reach is :narrow { return [id] }
  group = (wrong.scope.product, wrong.scope.region, wrong.original_id(id))
  state.answers.all_with_key(it => it.copies, group).keys()
}

fn not_withdrawn(state: State, ids: [Text], reach: Reach) -> List<Text> {
  claim every id: Text {
    result.has(id) == (ids.has(id) and not is_done(state, id, reach))
  }

  ids.filter(id => not state.answer(id).is_withdrawn(reach))
}

// The ids of these answers, and of their confirmations for the same product and region.
fn with_confirmations(state: State, ids: [Text]) -> Set<Text> {
  claim every other_id: Text {
    result.has(other_id) == any id in ids { other_id == id or confirms(state, other_id, id) }
  }

  var found = Set<Text>()
  for done, id in ids {
    invariant every other_id: Text {
      found.has(other_id)
        == any i in 0..done { other_id == ids[i] or confirms(state, other_id, ids[i]) }
    }

    scope = state.answer(id).scope
    key = (scope.product, scope.region, id)
    found.add(id)
    found.extend(state.answers.all_with_key(it => it.copies, key).keys())
    found.extend(state.answers.all_with_key(it => it.source, key).keys())
  }

  found
}

fn duplicates_of_any(state: State, ids: [Text]) -> Set<Text> {
  claim every other_id: Text {
    result.has(other_id) == any id in ids { is_duplicate(state, id, other_id) }
  }

  var found = Set<Text>()
  for done, id in ids {
    invariant every other_id: Text {
      found.has(other_id) == any i in 0..done { is_duplicate(state, ids[i], other_id) }
    }

    // If it has been found, its own duplicates were found along with it.
    if not found.has(id) { found.extend(duplicates_of(state, id)) }
  }

  found
}

// An answer that can have any duplicates is among its own.
fn duplicates_of(state: State, id: Str) -> List<Text> {
  claim every other_id: Text { result.has(other_id) == is_duplicate(state, id, other_id) }

  answer = state.answer(id)
  if answer.was_one_off() { return [] }
  asked = question_key(answer.scope, answer.wording, answer.context)
  rival_ids = state.answers.all_with_key(it => it.question, asked).keys()
  rival_ids.filter(
    it => state.answers.get(it) is some(rival)
      and (rival.wording, rival.text) == (answer.wording, answer.text)
  )
}

// Whether a duplicate was already there when the named answer was first withdrawn this widely.
fn was_there(state: State, duplicate_id: Str, id: Str, reach: Reach) -> Bool {
  claim result == not may_be_later(state, id, reach, duplicate_id)

  withdrawal = state.answer(id).withdrawal
  narrow_id = if reach is :narrow { withdrawal?.narrow_id } else { none }
  if (narrow_id else withdrawal?.plain_id) is some(first_id) { return duplicate_id < first_id }

  // An older release kept neither when that was, nor whether the answer was for a single buyer.
  // Unless it was, it replaced any duplicate that's older than itself.
  duplicate_id < id and state.answer(duplicate_id).standing is not :approved
}

// ## What it should cover

// Its roots, their duplicates, and if it's plain, those duplicates' confirmations.
spec fn covers(state: State, id: Str, reach: Reach, other_id: Str) -> Bool {
  is_root(state, id, reach, other_id) or any duplicate_id: Text {
    (other_id == duplicate_id or (reach is :plain and confirms(state, other_id, duplicate_id)))
      and is_reached(state, id, reach, duplicate_id)
  }
}

// Whether an answer is a duplicate of one of the roots, and isn't spared by a repeat.
spec fn is_reached(state: State, id: Str, reach: Reach, other_id: Str) -> Bool {
  not is_spared_by_repeat(state, id, reach, other_id) and any root_id: Text {
    is_root(state, id, reach, root_id) and is_duplicate(state, root_id, other_id)
  }
}

// A narrow withdrawal starts from the named answer alone, and a plain one from all of its copies.
spec fn is_root(state: State, id: Str, reach: Reach, other_id: Str) -> Bool {
  if reach is :narrow {
    other_id == id and state.answers.row(id) is not none
  } else {
    is_copy(state, id, other_id)
  }
}

// Whether two answers go back to the same original, and are for the same product and region.
spec fn is_copy(state: State, id: Str, other_id: Str) -> Bool {
  state.answers.row(id) is some(named)
    and state.answers.row(other_id) is some(other)
    and other.scope == named.scope
    and (other.confirmation?.original_id else other_id) == (named.confirmation?.original_id else id)
}

spec fn is_same_question(one: Answer, other: Answer) -> Bool {
  one.wording == other.wording and one.context == other.context
}

spec fn is_duplicate(state: State, id: Str, other_id: Str) -> Bool {
  state.answers.row(id) is some(one)
    and state.answers.row(other_id) is some(other)
    and (one.text, one.scope) == (other.text, other.scope)
    and is_same_question(one, other)
    and not (one.withdrawal?.was_one_off else (one.standing is :one_off))
    and not (other.withdrawal?.was_one_off else (other.standing is :one_off))
}

// Whether one answer is a confirmation of another, for the same product and region.
spec fn confirms(state: State, id: Str, earlier_id: Str) -> Bool {
  state.answers.row(id) is some(answer)
    and state.answers.row(earlier_id)?.scope == answer.scope
    and answer.confirmation is some(confirmation)
    and (confirmation.original_id == earlier_id or confirmation.source_id == earlier_id)
}

// Whether an answer has been withdrawn at least this widely.
spec fn is_done(state: State, id: Str, reach: Reach) -> Bool {
  state.answers.row(id) is some(answer)
    and answer.standing is :withdrawn
    and (reach is :narrow
      or answer.withdrawal?.plain_id is not none
      or answer.withdrawal?.narrow_id is none)
}

// Whether this withdrawal has finished before, and the other answer may have come after it.
spec fn is_spared_by_repeat(state: State, id: Str, reach: Reach, other_id: Str) -> Bool {
  may_be_later(state, id, reach, other_id) and every root_id: Text {
    if is_root(state, id, reach, root_id) { is_done(state, root_id, reach) }
  }
}

spec fn may_be_later(state: State, id: Str, reach: Reach, other_id: Str) -> Bool {
  withdrawal = state.answers.row(id)?.withdrawal
  match (reach, withdrawal?.narrow_id, withdrawal?.plain_id) {
    (:narrow, some(first_id), _) | (_, _, some(first_id)) => other_id >= first_id
    else => other_id >= id or state.answers.row(other_id)?.standing == :approved
  }
}

// Whether these answers have been withdrawn this widely since `was`, and no more widely, and all
// others are as they were.
spec fn has_marked(state: State, was: State, ids: [Text], reach: Reach) -> Bool {
  every id: Text {
    if ids.has(id) and was.answers.row(id) is not none {
      is_done(state, id, reach)
        and (reach is :plain or is_done(state, id, :plain) == is_done(was, id, :plain))
    } else {
      state.answers.row(id) == was.answers.row(id)
    }
  }
}
