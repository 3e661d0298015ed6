// A follow-up only makes sense under its lead, which is an earlier question in its questionnaire.
import ./context { Context, Exchange, no_context }
import ./state { State }
import ./task { Task }

// The task that has all of one of the buyer's questions, even if it has been split since.
fn whole_task(state: State, questionnaire_id: Str, position: Size) -> Task {
  for row in state.tasks.all_with_key(it => it.question, (questionnaire_id, position)) {
    if row.value().parent_id is none { return row.value() }
  }

  panic("each question gets a task when it's uploaded")
}

pub fn lead_wording(state: State, task: Task) -> Text? {
  task.lead.map(lead => whole_task(state, task.questionnaire_id, lead).wording)
}

// The wordings of the leads above a task, outermost first.
pub fn wordings_above(state: State, task: Task) -> List<Text> {
  lead = whole_task(state, task.questionnaire_id, task.lead else return [])
  wordings_above(state, lead) + [lead.wording]
}

// The context that a question gives its follow-ups, if it's complete.
fn context_under(state: State, questionnaire_id: Str, position: Size) -> Context {
  var parts = List<Exchange>()
  for part in state.parts_of(questionnaire_id, position) {
    answer = state.answer(part.answer_id() else panic("each part of a complete lead has an answer"))
    parts.push(Exchange { wording: part.wording, text: answer.text, context: answer.context })
  }

  context.under(whole_task(state, questionnaire_id, position).wording, parts)
}

// Works out how leads stand at one moment. It remembers each, since a lead may have a hundred parts
// and thousands of follow-ups. So don't keep one across an edit to a lead that it has looked at.
pub type Leads { pub readonly now: Moment, known: Map<(Text, Size), Context?> }

pub fn Leads.new(now: Moment) -> Leads { Leads { now, known: Map() } }

// A task's context, or none while its lead's line in the reply is incomplete.
pub fn Leads.context_of(edit self, state: State, task: Task) -> Context? {
  lead = task.lead else return no_context
  if @known.get((task.questionnaire_id, lead)) is some(known) { return known }
  found: Context? = if @is_complete(state, task.questionnaire_id, lead) {
    context_under(state, task.questionnaire_id, lead)
  } else {
    none
  }

  @known[(task.questionnaire_id, lead)] = found
  found
}

// Whether a task has no lead, or a complete one.
pub fn Leads.is_ready(edit self, state: State, task: Task) -> Bool {
  @context_of(state, task) is not none
}

fn Leads.is_complete(edit self, state: State, questionnaire_id: Str, position: Size) -> Bool {
  parts = state.parts_of(questionnaire_id, position)
  for part in parts {
    if not @has_valid_answer(state, part) { return false }
  }

  not parts.is_empty()
}

// A follow-up's answer also has to have been approved in the context that it has now.
pub fn Leads.has_valid_answer(edit self, state: State, task: Task) -> Bool {
  answer = state.answer(task.answer_id() else return false)
  answer.is_valid(@now) and (task.lead is none or @context_of(state, task) == answer.context)
}

// The texts of the valid answers to a task's lead, in order, if it has a lead.
pub fn Leads.answers_above(edit self, state: State, task: Task) -> List<Text>? {
  var texts = List<Text>()
  for part in state.parts_of(task.questionnaire_id, try task.lead) {
    if part.answer_id() is some(id) and @has_valid_answer(state, part) {
      texts.push(state.answer(id).text)
    }
  }

  texts
}
