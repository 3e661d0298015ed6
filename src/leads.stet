// A follow-up only makes sense under its lead, which is an earlier question in its questionnaire.
import ./context { Context, Exchange, no_context }
import ./state { State }
import ./task { Task }

// The task that has all of one of the buyer's questions, even if it has been split since.
fn whole_task(state: State, questionnaire_id: Str, position: Size) -> Task {
  for row in state.tasks.all_with_key(it => it.question, (questionnaire_id, position)) {
    if row.value().parent_id is none { return row.value() }
  }

  panic("each question gets a task when it's uploaded")
}

fn lead_of(state: State, task: Task) -> Task? {
  claim (result is none) == (task.lead is none)
  claim if result is some(lead) {
    lead.questionnaire_id == task.questionnaire_id and lead.position == task.lead
  }

  whole_task(state, task.questionnaire_id, try task.lead)
}

pub fn lead_wording(state: State, task: Task) -> Text? { lead_of(state, task)?.wording }

// The wordings of the leads above a task, outermost first.
pub fn wordings_above(state: State, task: Task) -> List<Text> {
  lead = lead_of(state, task) else return []

  // allow(may-not-terminate): an upload is refused if a chain has more than four questions.
  wordings_above(state, lead) + [lead.wording]
}

// Whether any part of any lead above a task has an answer that was for a single buyer.
pub fn is_under_one_off(state: State, task: Task) -> Bool {
  claim result == has_one_off_above(state, task)

  lead = lead_of(state, task) else return false
  parts = state.parts_of(lead.questionnaire_id, lead.position)
  for done, part in parts {
    invariant every i in 0..done { not has_one_off(state, parts[i]) }

    if part.answer_id() is some(id) and state.answer(id).was_one_off() { return true }
  }

  // allow(may-not-terminate): an upload is refused if a chain has more than four questions.
  is_under_one_off(state, lead)
}

// The context that a question gives its follow-ups, if it's complete.
fn context_under(state: State, questionnaire_id: Str, position: Size) -> Context? {
  claim result is not none

  var parts = List<Exchange>()
  for part in state.parts_of(questionnaire_id, position) {
    answer = state.answer(part.answer_id() else panic("each part of a complete lead has an answer"))
    parts.push(Exchange { wording: part.wording, text: answer.text, context: answer.context })
  }

  context.under(whole_task(state, questionnaire_id, position).wording, parts)
}

// Works out how leads stand at one moment. It remembers each, since a lead may have a hundred parts
// and thousands of follow-ups. So don't keep one across an edit to a lead that it has looked at.
pub type Leads { pub readonly now: Moment, known: Map<(Text, Size), Context?> }

pub fn Leads.new(now: Moment) -> Leads { Leads { now, known: Map() } }

// A task's context, or none while its lead's line in the reply is incomplete.
pub fn Leads.context_of(edit self, state: State, task: Task) -> Context? {
  claim @now == old @now
  claim if task.lead is none { result == no_context }
  claim if (old self).is_true_of(state) {
    @is_true_of(state) and has_context(state, task, result, @now)
  }

  lead = task.lead else return no_context
  if @known.get((task.questionnaire_id, lead)) is some(known) { return known }

  // allow(may-not-terminate): an upload is refused if a chain has more than four questions.
  found: Context? = if @is_complete(state, task.questionnaire_id, lead) {
    context_under(state, task.questionnaire_id, lead)
  } else {
    none
  }

  @known[(task.questionnaire_id, lead)] = found
  found
}

// Whether a task has no lead, or a complete one.
pub fn Leads.is_ready(edit self, state: State, task: Task) -> Bool {
  @context_of(state, task) is not none
}

fn Leads.is_complete(edit self, state: State, questionnaire_id: Str, position: Size) -> Bool {
  claim @now == old @now
  claim if (old self).is_true_of(state) {
    @is_true_of(state) and result == is_complete_line(state, questionnaire_id, position, @now)
  }

  parts = state.parts_of(questionnaire_id, position)
  for done, part in parts {
    invariant if (old self).is_true_of(state) {
      @is_true_of(state) and every i in 0..done { is_answered(state, parts[i], @now) }
    }

    if not @has_valid_answer(state, part) { return false }
  }

  not parts.is_empty()
}

// A follow-up's answer also has to have been approved in the context that it has now.
pub fn Leads.has_valid_answer(edit self, state: State, task: Task) -> Bool {
  claim @now == old @now
  claim if result { has_live_answer(state, task, @now) }
  claim if task.lead is none { result == has_live_answer(state, task, @now) }
  claim if (old self).is_true_of(state) {
    @is_true_of(state) and result == is_answered(state, task, @now)
  }

  answer = state.answer(task.answer_id() else return false)
  answer.is_valid(@now) and (task.lead is none or @context_of(state, task) == answer.context)
}

// The texts of the valid answers to a task's lead, in order, if it has a lead.
pub fn Leads.answers_above(edit self, state: State, task: Task) -> List<Text>? {
  var texts = List<Text>()
  for part in state.parts_of(task.questionnaire_id, try task.lead) {
    if part.answer_id() is some(id) and @has_valid_answer(state, part) {
      texts.push(state.answer(id).text)
    }
  }

  texts
}

// ## What those should say

// Whether a task has an answer that's neither expired nor withdrawn.
pub spec fn has_live_answer(state: State, task: Task, now: Moment) -> Bool {
  task.status is :answered(id) | :reused(id)
    and state.answers.row(id) is some(answer)
    and now < answer.expires_at
    and answer.standing is not :withdrawn
}

// Whether that answer isn't stale either.
pub spec fn is_answered(state: State, task: Task, now: Moment) -> Bool {
  decreases (task.position, 0)

  has_live_answer(state, task, now)
    and if task.lead is some(lead) {
      is_complete_line(state, task.questionnaire_id, lead, now)
        and was_approved_under(state, task, lead)
    }
}

pub spec fn was_approved_under(state: State, task: Task, lead: Size) -> Bool {
  task.status is :answered(id) | :reused(id)
    and state.answers.row(id) is some(answer)
    and context_under(state, task.questionnaire_id, lead) == answer.context
}

// Whether a question has parts, and all of them have valid answers.
pub spec fn is_complete_line(
  state: State,
  questionnaire_id: Str,
  position: Size,
  now: Moment,
) -> Bool {
  decreases (position, 1)

  (any id: Text {
    state.tasks.row(id) is some(task) and is_part(task, questionnaire_id, position)
  })
    and every id: Text {
      if state.tasks.row(id) is some(task) and is_part(task, questionnaire_id, position) {
        is_answered(state, task, now)
      }
    }
}

spec fn is_part(task: Task, questionnaire_id: Str, position: Size) -> Bool {
  task.questionnaire_id == questionnaire_id
    and task.position == position
    and task.status is not :split
}

pub spec fn has_one_off_above(state: State, task: Task) -> Bool {
  decreases task.position

  lead = lead_of(state, task) else return false
  has_one_off_above(state, lead) or any id: Text {
    state.tasks.row(id) is some(part)
      and is_part(part, lead.questionnaire_id, lead.position)
      and has_one_off(state, part)
  }
}

spec fn has_one_off(state: State, task: Task) -> Bool {
  task.status is :answered(id) | :reused(id)
    and state.answers.row(id) is some(answer)
    and (answer.withdrawal?.was_one_off else (answer.standing is :one_off))
}

pub spec fn has_context(state: State, task: Task, found: Context?, now: Moment) -> Bool {
  lead = task.lead else return found == no_context
  gives_context(state, task.questionnaire_id, lead, found, now)
}

spec fn gives_context(
  state: State,
  questionnaire_id: Str,
  lead: Size,
  found: Context?,
  now: Moment,
) -> Bool {
  if is_complete_line(state, questionnaire_id, lead, now) {
    found is not none and found == context_under(state, questionnaire_id, lead)
  } else {
    found is none
  }
}

// Whether all that it remembers is right.
pub spec fn Leads.is_true_of(self, state: State) -> Bool {
  every key, found in @known { gives_context(state, key.0, key.1, found, @now) }
}
