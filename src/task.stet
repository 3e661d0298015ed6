// A task is the work of getting one question answered.

// After this long, another expert may claim the task, so that one absence can't stall a reply.
pub const hold_time = 72h

// An expert's claim on a task.
pub data Hold { expert_id: Text, until: Moment }

pub type Status = waiting | held(Hold) | answered(answer_id: Text)

pub data Task {
  questionnaire_id: Text,
  position: Size,  // of the buyer's question, from 0
  wording: Text,
  subject: Text,
  status: Status = :waiting,
}

// A holder can go on working after their time is up, until someone else claims the task.
pub fn Task.is_held_by(self, expert_id: Str) -> Bool {
  @status is :held(hold) and hold.expert_id == expert_id
}

// Whether an expert in its subject could claim it.
pub fn Task.is_free(self, now: Moment) -> Bool {
  match @status {
    :waiting => true
    :held(hold) => now >= hold.until
    :answered(_) => false
  }
}

pub fn Task.needs_expert(self) -> Bool { @status is :waiting | :held(_) }

pub fn Task.answer_id(self) -> Text? {
  if @status is :answered(id) { id } else { none }
}
