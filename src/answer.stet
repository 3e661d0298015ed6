// An answer that an expert has approved.

// What a question is about, and so where its answer applies.
pub data Scope { product: Text, region: Text }

pub data Signature { person_id: Text, at: Moment }

// The approved answers make up the library, and only they are reused.
pub type Standing =
  | approved
  | one_off   // for just the buyer who asked
  | replaced  // by a newer answer to the same question

pub data Answer {
  scope: Scope,
  wording: Text,  // of its question
  subject: Text,
  text: Text,
  written: Signature,
  expires_at: Moment,
  standing: Standing,
}

pub fn Answer.is_valid(self, now: Moment) -> Bool { now < @expires_at }
