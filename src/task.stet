// A task is the work of getting one question answered.

pub type Status = waiting

pub data Task {
  questionnaire_id: Text,
  position: Size,  // of the buyer's question, from 0
  wording: Text,
  subject: Text,
  status: Status = :waiting,
}
