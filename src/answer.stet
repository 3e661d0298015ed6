// An answer that an expert has approved.
import unicode

pub type AnswerText = Text
  where not unicode.trim(it).is_empty() and it.size <= 8_000,
    "must have 1 to 8,000 bytes, and not be blank"

// What a question is about, and so where its answer applies.
pub data Scope { product: Text, region: Text }

pub data Signature { person_id: Text, at: Moment }

// An expert's word that an earlier answer is right for another question, or is still true.
pub data Confirmation { signature: Signature, original_id: Text }

// The approved answers make up the library, and only they are reused.
pub type Standing =
  | approved
  | one_off    // for just the buyer who asked
  | replaced   // by a newer answer to the same question
  | withdrawn  // because it's wrong

pub data Answer {
  scope: Scope,
  wording: Text,  // of its question
  subject: Text,
  text: AnswerText,
  written: Signature,
  confirmation: Confirmation? = none,
  expires_at: Moment,
  standing: Standing,
}

pub fn Answer.is_valid(self, now: Moment) -> Bool {
  now < @expires_at and @standing is not :withdrawn
}

// The expert who vouches for it.
pub fn Answer.approval(self) -> Signature { @confirmation?.signature else @written }

// The id of the answer in which these words were first written, given this one's own.
pub fn Answer.original_id(self, own_id: Str) -> Text { @confirmation?.original_id else own_id }
