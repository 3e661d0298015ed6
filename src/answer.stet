// An answer that an expert has approved.

// What a question is about, and so where its answer applies.
pub data Scope { product: Text, region: Text }

pub data Signature { person_id: Text, at: Moment }

pub data Answer {
  scope: Scope,
  wording: Text,  // of its question
  subject: Text,
  text: Text,
  written: Signature,
  expires_at: Moment,
}

pub fn Answer.is_valid(self, now: Moment) -> Bool { now < @expires_at }
