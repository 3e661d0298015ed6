// A task is the work of getting one question answered, or one part of a compound question.
import ./context { Context, no_context }

// After this long, another expert may claim the task, so that one absence can't stall a reply.
const hold_time = 72h

// An expert's claim on a task, with the context that the task had then.
pub data Hold { expert_id: Text, until: Moment, context: Context = no_context }

pub type Status =
  | waiting
  | held(Hold)
  | answered(answer_id: Text)  // by an expert
  | reused(answer_id: Text)    // with no expert
  | split                      // Its parts have tasks of their own.

pub data Task {
  questionnaire_id: Text,
  position: Size,           // of the buyer's question, from 0
  parent_id: Text? = none,  // the task that this is a part of
  path: List<Int> = [],     // [2, 1] is the first part of the question's second part.
  lead: Size? = none,       // the position of the question that it follows
  wording: Text,
  subject: Text,
  suggestion_id: Text? = none,  // an earlier answer that an expert may only need to confirm
  status: Status = :waiting,
  passed_by: List<Text> = [],  // the ids of the experts who have passed it on
} where lead is none or (lead is some(at) and at < position)

// A holder can go on working after their time is up, until someone else claims the task.
pub fn Task.is_held_by(self, expert_id: Str) -> Bool {
  @status is :held(hold) and hold.expert_id == expert_id
}

// Whether it needs an expert, and nobody's claim stands in the way.
pub fn Task.is_free(self, now: Moment) -> Bool {
  match @status {
    :waiting => true
    :held(hold) => now >= hold.until
    :answered(_) | :reused(_) | :split => false
  }
}

pub fn Task.was_passed_by(self, expert_id: Str) -> Bool { @passed_by.any(id => id == expert_id) }

pub fn Task.is_offered_to(self, expert_id: Str, now: Moment) -> Bool {
  @is_free(now) and not @was_passed_by(expert_id)
}

// Has the expert claim it, if they may. Returns whether they did.
pub fn Task.try_hold(edit self, expert_id: Str, context: Context, now: Moment) -> Bool {
  if not @is_offered_to(expert_id, now) { return false }
  @status = :held(Hold { expert_id, until: now + hold_time, context })
  true
}

pub fn Task.needs_expert(self) -> Bool { @status is :waiting | :held(_) }

pub fn Task.answer_id(self) -> Text? {
  if @status is :answered(id) | :reused(id) { id } else { none }
}

// How much of an expert's time a question takes.
pub type Sorting = reuse | confirm | fresh

pub fn Task.sorted_as(self) -> Sorting {
  if @status is :reused(_) { :reuse } else if @suggestion_id is none { :fresh } else { :confirm }
}
