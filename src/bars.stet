// What a withdrawal bars from being suggested or confirmed. A bar always covers an original and all
// of its copies, and only in the product and region of the answer that was withdrawn.
//
// - A plain withdrawal of one of those copies bars them from every question.
// - A narrow one bars them from its own question.
// - Either kind also bars any other original with the same text from its own question, unless it
//   was of a single buyer's answer, or that original was typed afresh.
//
// A blocked follow-up has no context, so only the first applies to it.
import ./answer { Answer, Scope }
import ./context { Context }
import ./state { digest, question_key, State, words_key }

pub fn is_barred(
  state: State,
  original_id: Str,
  scope: Scope,
  wording: Str,
  context: Context?,
) -> Bool {
  claim result == should_be_barred(state, original_id, scope, wording, context)

  has_plain_withdrawal(state, original_id, scope)
    or is_barred_by_question(state, original_id, scope, wording, context)
}

pub type Bar = this_question | every_question

// Says what kind of bar there is, for a refusal. If there are both, it names the one on this
// question.
pub fn find(state: State, original_id: Str, scope: Scope, wording: Str, context: Context?) -> Bar? {
  claim (result is not none) == should_be_barred(state, original_id, scope, wording, context)

  if is_barred_by_question(state, original_id, scope, wording, context) { return :this_question }
  if has_plain_withdrawal(state, original_id, scope) { :every_question } else { none }
}

fn is_barred_by_question(
  state: State,
  original_id: Str,
  scope: Scope,
  wording: Str,
  context: Context?,
) -> Bool {
  has_narrow_withdrawal(state, original_id, scope, wording, context)
    or (state.answers.get(original_id) is some(original)
      and last_withdrawal_of_text(state, original.text, scope, wording, context) is some(last_id)
      and not was_typed_afresh(state, original_id, scope, wording, context, last_id))
}

// ## Asking about the whole library

// Calling `is_barred` for each answer and each of an upload's questions could take millions of
// lookups. So `candidate` makes three for each answer, which nearly always settle it, and a Screen
// makes the rest. Together they say what `is_barred` does.
pub type Screen {
  scope: Scope,

  // By a text's digest and a question's position, since thousands of answers may share a text.
  last_withdrawals: Map<(Text, Size), Text?>,
}

pub fn Screen.new(scope: Scope) -> Screen { Screen { scope, last_withdrawals: Map() } }

// An answer that isn't barred from every question.
pub type Candidate {
  original_id: Text,
  text: Str,
  has_any_narrow_withdrawal: Bool,
  withdrawn_digest: Text?,  // its text's digest, if that text was withdrawn for any question
}

// Returns none if the answer is barred from every question.
pub fn candidate(state: State, id: Str, answer: Answer, scope: Scope) -> Candidate? {
  original_id = answer.original_id(id)
  if has_plain_withdrawal(state, original_id, scope) { return none }

  text_digest = digest(answer.text)
  narrow = state.answers
    .all_by(it => it.withdrawn_narrowly)
    .under((scope.product, scope.region, original_id))
  same_text =
    state.answers.all_by(it => it.withdrawn_words).under((scope.product, scope.region, text_digest))
  Candidate {
    original_id,
    text: answer.text,
    has_any_narrow_withdrawal: not narrow.limit(1).keys().is_empty(),
    withdrawn_digest: if same_text.limit(1).keys().is_empty() { none } else { text_digest },
  }
}

// `position` is the question's place in the list, and has to stand for the same one in every call.
pub fn Screen.is_barred(
  edit self,
  state: State,
  candidate: Candidate,
  position: Size,
  wording: Str,
  context: Context?,
) -> Bool {
  if candidate.withdrawn_digest is some(text_digest) {
    last = @last_withdrawals.get_or_insert_by(
      (text_digest, position),
      () => last_withdrawal_of_text(state, candidate.text, @scope, wording, context),
    )
    if last is some(last_id)
        and not was_typed_afresh(state, candidate.original_id, @scope, wording, context, last_id) {
      return true
    }
  }

  candidate.has_any_narrow_withdrawal
    and has_narrow_withdrawal(state, candidate.original_id, @scope, wording, context)
}

// ## Looking up withdrawals

// Whether one of an original's copies was withdrawn plainly for this product and region.
fn has_plain_withdrawal(state: State, original_id: Str, scope: Scope) -> Bool {
  claim result == any id: Text {
    state.answers.row(id) is some(wrong)
      and wrong.standing is :withdrawn
      and (wrong.withdrawal?.plain_id is not none or wrong.withdrawal?.narrow_id is none)
      and wrong.scope == scope
      and (wrong.confirmation?.original_id else id) == original_id
  }

  state.answers.count_by(it => it.withdrawn, (scope.product, scope.region, original_id)) > 0
}

// Whether one of them was withdrawn there for only this question.
fn has_narrow_withdrawal(
  state: State,
  original_id: Str,
  scope: Scope,
  wording: Str,
  context: Context?,
) -> Bool {
  claim result == any id: Text {
    state.answers.row(id) is some(wrong)
      and wrong.withdrawal?.narrow_id is not none
      and wrong.scope == scope
      and wrong.wording == wording
      and wrong.context == context
      and (wrong.confirmation?.original_id else id) == original_id
  }

  asked = question_key(scope, wording, context else return false)
  key = (scope.product, scope.region, original_id, asked.2, asked.3)
  for row in state.answers.all_with_key(it => it.withdrawn_narrowly, key) {
    if row.value().wording == wording { return true }
  }

  false
}

// The id of a text's latest withdrawal for this question. A single buyer's answer doesn't count.
fn last_withdrawal_of_text(
  state: State,
  text: Str,
  scope: Scope,
  wording: Str,
  context: Context?,
) -> Text? {
  claim if result is some(found) {
    any id: Text {
      state.answers.row(id) is some(wrong)
        and is_withdrawn_text(wrong, text, scope, wording, context)
        and wrong.withdrawal_id(id) == found
    }
  }

  claim every id: Text {
    if state.answers.row(id) is some(wrong)
        and is_withdrawn_text(wrong, text, scope, wording, context) {
      result is some(found) and wrong.withdrawal_id(id) <= found
    }
  }

  key = words_key(scope, text, wording, try context)
  latest = state.answers.all_by(it => it.withdrawn_words).under(key).reversed().limit(1).to_list()
  (id, wrong) = try latest.first()
  prove state.answers.row(id) == wrong and wrong.standing is :withdrawn
  prove words_key(wrong.scope, wrong.text, wrong.wording, wrong.context) == key
  prove every other_id: Text {
    if state.answers.row(other_id) is some(other)
        and is_withdrawn_text(other, text, scope, wording, context) {
      other.withdrawal_id(other_id) <= wrong.withdrawal_id(id)
    }
  }

  if (wrong.text, wrong.wording) != (text, wording) { panic("no two texts have the same key") }
  wrong.withdrawal_id(id)
}

// Whether an original was typed for this question after that withdrawal.
fn was_typed_afresh(
  state: State,
  original_id: Str,
  scope: Scope,
  wording: Str,
  context: Context?,
  withdrawal_id: Str,
) -> Bool {
  original_id > withdrawal_id
    and state.answers.read(
      original_id,
      it => it.scope == scope and it.wording == wording and it.context == context,
    ) == true
}

// ## What should be barred

pub spec fn should_be_barred(
  state: State,
  original_id: Str,
  scope: Scope,
  wording: Str,
  context: Context?,
) -> Bool {
  any wrong_id: Text {
    state.answers.row(wrong_id) is some(wrong)
      and wrong.scope == scope
      and (((wrong.confirmation?.original_id else wrong_id) == original_id
          and bars_its_copies(wrong, wording, context))
        or (wrong.wording == wording
          and wrong.context == context
          and bars_same_text(state, original_id, wrong_id)))
  }
}

// Whether an answer was withdrawn plainly, or for only this question.
spec fn bars_its_copies(answer: Answer, wording: Str, context: Context?) -> Bool {
  is_narrow = answer.withdrawal?.narrow_id is not none
  (is_narrow and answer.wording == wording and answer.context == context)
    or (answer.standing is :withdrawn
      and (not is_narrow or answer.withdrawal?.plain_id is not none))
}

// Whether an original has the text of a withdrawn answer that wasn't for a single buyer, and
// wasn't typed afresh for that answer's question.
spec fn bars_same_text(state: State, original_id: Str, wrong_id: Str) -> Bool {
  state.answers.row(original_id) is some(original)
    and state.answers.row(wrong_id) is some(wrong)
    and wrong.standing is :withdrawn
    and wrong.withdrawal?.was_one_off != true
    and original.text == wrong.text
    and not (original.scope == wrong.scope
      and original.wording == wrong.wording
      and original.context == wrong.context
      and original_id > (wrong.withdrawal?.plain_id else wrong.withdrawal?.narrow_id else wrong_id))
}

// Whether an answer gave this text to this question, wasn't for a single buyer, and was withdrawn.
spec fn is_withdrawn_text(
  wrong: Answer,
  text: Str,
  scope: Scope,
  wording: Str,
  context: Context?,
) -> Bool {
  wrong.standing is :withdrawn
    and wrong.withdrawal?.was_one_off != true
    and wrong.scope == scope
    and wrong.text == text
    and wrong.wording == wording
    and wrong.context == context
}

// The id of the answer in which this one's words were typed.
pub spec fn original_of(state: State, id: Str) -> Text {
  state.answers.row(id)?.confirmation?.original_id else id
}
