// An answer that an expert has approved.
import unicode
import ./context { Context, no_context }

pub type AnswerText = Text
  where not unicode.trim(it).is_empty() and it.size <= 8_000,
    "must have 1 to 8,000 bytes, and not be blank"

// What a question is about, and so where its answer applies.
pub data Scope { product: Text, region: Text }

pub data Signature { person_id: Text, at: Moment }

// An expert's word that an earlier answer is right for another question, or is still true.
pub data Confirmation {
  signature: Signature,
  original_id: Text,
  source_id: Text? = none,  // the answer that they named, if that was itself a confirmation
}

// The approved answers make up the library, and only they are reused.
pub type Standing =
  | approved
  | one_off    // for just the buyer who asked
  | replaced   // by a newer answer to the same question
  | withdrawn  // because it's wrong

pub type Reach =
  | narrow  // The words are wrong for one question.
  | plain   // They're wrong for the product and region, whatever the question.

// This has an id for each way in which an answer was withdrawn. Ids rise with time, so they tell
// which answers came afterwards.
pub data Withdrawal { was_one_off: Bool, narrow_id: Text? = none, plain_id: Text? = none }

pub data Answer {
  scope: Scope,
  wording: Text,  // of its question
  context: Context = no_context,
  follows: List<Text> = [],  // the wordings of that question's leads, outermost first
  subject: Text,
  text: AnswerText,
  written: Signature,
  confirmation: Confirmation? = none,
  expires_at: Moment,
  standing: Standing,
  withdrawal: Withdrawal? = none,  // Older releases withdrew plainly, without one.
} where withdrawal is none or standing is :withdrawn

pub fn Answer.is_valid(self, now: Moment) -> Bool {
  now < @expires_at and @standing is not :withdrawn
}

// Whether it has been withdrawn at least this widely.
pub fn Answer.is_withdrawn(self, reach: Reach) -> Bool {
  is_only_narrow = @withdrawal?.narrow_id is not none and @withdrawal?.plain_id is none
  @standing is :withdrawn and (reach is :narrow or not is_only_narrow)
}

pub fn Answer.withdraw(edit self, reach: Reach, withdrawal_id: Text) {
  if @is_withdrawn(reach) { return }
  var withdrawal = @withdrawal else Withdrawal { was_one_off: @standing is :one_off }
  match reach {
    :narrow => withdrawal.narrow_id = withdrawal_id
    :plain => withdrawal.plain_id = withdrawal_id
  }

  @standing = :withdrawn
  @withdrawal = withdrawal
}

// Whether it was for a single buyer, even if it has been withdrawn since.
pub fn Answer.was_one_off(self) -> Bool { @withdrawal?.was_one_off else (@standing is :one_off) }

// The id of its latest withdrawal. An older release kept none, so the answer's own id stands in.
pub fn Answer.withdrawal_id(self, own_id: Str) -> Text {
  @withdrawal?.plain_id else @withdrawal?.narrow_id else own_id
}

// The expert who vouches for it.
pub fn Answer.approval(self) -> Signature { @confirmation?.signature else @written }

// The id of the answer in which these words were first written, given this one's own.
pub fn Answer.original_id(self, own_id: Str) -> Text { @confirmation?.original_id else own_id }
