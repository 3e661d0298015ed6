// The records that several routes send to clients. They're kept apart from the stored rows, so that
// a new stored field isn't sent by accident.
import error
import format { Flat }
import json { Json }
import server/http
import ./bars
import ./context { Context }
import ./leads { Leads }
import ./sorting
import ./state { State }
import ./task { Sorting, Task }

// The most that a request may use to show all of a questionnaire. The largest has 220 MB of text,
// and JSON may take six bytes to write each one.
pub const whole_questionnaire_memory = 2 << 30

pub type PageSize = Int where 1 <= it <= 200
pub data Paging is http.Query { from: Text = "", limit: PageSize = 50 }

pub data QuestionnaireView is Json {
  id: Text,
  buyer: Text,
  product: Text,
  region: Text,
  salesperson: Text,
  uploaded_at: Moment,
}

// Fails with 404 if there's no such questionnaire.
pub fn questionnaire(state: State, id: Str) -> QuestionnaireView {
  stored = error.found(state.questionnaires.get(id))
  QuestionnaireView {
    id,
    buyer: stored.buyer,
    product: stored.scope.product,
    region: stored.scope.region,
    salesperson: state.name_of(stored.owner_id),
    uploaded_at: stored.uploaded_at,
  }
}

// A task is stranded if it's waiting, and no expert is left who could claim it. It's blocked,
// in place of either, while its lead is incomplete.
pub type TaskStatus = waiting | stranded | blocked | claimed | answered | outdated | split

pub data TaskView is Json {
  id: Text,
  questionnaire_id: Text,
  number: Text,
  question: Text,
  whole_question: Text?,  // the buyer's question, if this is a part of it
  follows: List<Text>?,
  subject: Text,
  sorted_as: Sorting,
  status: TaskStatus,
  passed_by: List<Text>,
  holder: Text? = none,
  held_until: Moment? = none,
  suggestion: LibraryEntry? = none,
  lead_answers: List<Text>? = none,
}

// Fails with 404 if there's no such task.
pub fn task(state: State, edit above: Leads, id: Str) -> TaskView {
  claim above.now == old above.now
  claim if (old above).is_true_of(state) { above.is_true_of(state) }

  // No follow-up is blocked while its lead is complete.
  claim if succeeds and (old above).is_true_of(state) and result.status is :blocked {
    state.tasks.row(id) is some(blocked)
      and blocked.lead is some(lead)
      and not leads.is_complete_line(state, blocked.questionnaire_id, lead, above.now)
  }

  // An expert is always shown the library's current answer to their question, if it has one, and
  // never words that were withdrawn there.
  claim every answer_id: Text {
    every found: Context? {
      if succeeds
          and (old above).is_true_of(state)
          and state.tasks.row(id) is some(open)
          and open.status is :waiting | :held(_)
          and state.questionnaires.row(open.questionnaire_id) is some(buyer)
          and leads.has_context(state, open, found, above.now) {
        if result.suggestion?.answer.value.id == answer_id {
          original_id = bars.original_of(state, answer_id)
          not bars.should_be_barred(state, original_id, buyer.scope, open.wording, found)
        } else {
          not sorting.is_current(state, answer_id, buyer.scope, open.wording, found, above.now)
        }
      }
    }
  }

  stored = error.found(state.tasks.get(id))
  original = state.question_of(stored)
  var view = TaskView {
    id,
    questionnaire_id: stored.questionnaire_id,
    number: original.number,
    question: stored.wording,
    whole_question: if stored.parent_id is none { none } else { original.text },
    follows: stored.lead.map(_ => leads.wordings_above(state, stored)),
    subject: stored.subject,
    sorted_as: stored.sorted_as(),
    status: status_of(state, edit above, stored),
    passed_by: stored.passed_by.map(expert_id => state.name_of(expert_id)),
  }

  if stored.status is :held(hold) {
    view.holder = state.name_of(hold.expert_id)
    view.held_until = hold.until
  }

  if stored.needs_expert()
      and suggestion_for(state, stored, above.context_of(state, stored), above.now)
        is some(answer_id) {
    view.suggestion = library_entry(state, answer_id, above.now)
  }

  view
}

// The library may have changed since the task was sorted, and may even have answered it.
fn suggestion_for(state: State, stored: Task, context: Context?, now: Moment) -> Text? {
  scope = state.scope_of(stored)
  if sorting.current_answer(state, scope, stored.wording, context, now) is some(id) { return id }
  (id, closest) = try state.current_version(state.answer(try stored.suggestion_id))
  if bars.is_barred(state, closest.original_id(id), scope, stored.wording, context) {
    none
  } else {
    id
  }
}

// A task as its holder sees it. Only they get its lead's answers, which can be very long.
pub fn held_task(state: State, edit above: Leads, id: Str) -> TaskView {
  var view = task(state, edit above, id)
  view.lead_answers = above.answers_above(state, error.found(state.tasks.get(id)))
  view
}

fn status_of(state: State, edit above: Leads, stored: Task) -> TaskStatus {
  // A task is blocked just when it's free and its lead is incomplete.
  claim if (old above).is_true_of(state) {
    (result is :blocked)
      == (stored.is_free(above.now)
        and stored.lead is some(lead)
        and not leads.is_complete_line(state, stored.questionnaire_id, lead, above.now))
  }

  if stored.answer_id() is not none {
    if above.has_valid_answer(state, stored) { :answered } else { :outdated }
  } else if stored.status is :split {
    :split
  } else if stored.is_free(above.now) {
    if not above.is_ready(state, stored) { return :blocked }
    if state.has_expert_for(stored) { :waiting } else { :stranded }
  } else {
    :claimed
  }
}

// An answer is only ever stale in a reply, where it's a follow-up's and doesn't go with its lead's.
pub type AnswerStatus = valid | stale | expired | withdrawn

pub data AnswerView is Json {
  id: Text,
  text: Text,
  author: Text,
  written_at: Moment,
  confirmed_by: Text?,
  confirmed_at: Moment?,
  expires_at: Moment,
  status: AnswerStatus,
}

// Whether a view shows this stored answer's words, who wrote and confirmed them and when, and
// whether they can still be sent.
pub spec fn shows_answer(view: AnswerView, state: State, id: Str, now: Moment) -> Bool {
  stored = state.answers.row(id) else return false
  is_withdrawn = stored.standing is :withdrawn
  view.id == id
    and view.text == stored.text
    and state.people.row(stored.written.person_id)?.name == view.author
    and view.written_at == stored.written.at
    and match stored.confirmation {
      some(confirmation) => view.confirmed_by is some(name)
        and state.people.row(confirmation.signature.person_id)?.name == name
        and view.confirmed_at == confirmation.signature.at
      none => view.confirmed_by is none and view.confirmed_at is none
    }
    and view.expires_at == stored.expires_at
    and match view.status {
      :valid | :stale => not is_withdrawn and now < stored.expires_at
      :expired => not is_withdrawn and now >= stored.expires_at
      :withdrawn => is_withdrawn
    }
}

pub fn answer(state: State, id: Str, now: Moment) -> AnswerView {
  claim shows_answer(result, state, id, now) and result.status is not :stale

  stored = state.answer(id)
  AnswerView {
    id,
    text: stored.text,
    author: state.name_of(stored.written.person_id),
    written_at: stored.written.at,
    confirmed_by: stored.confirmation.map(it => state.name_of(it.signature.person_id)),
    confirmed_at: stored.confirmation.map(it => it.signature.at),
    expires_at: stored.expires_at,
    status: if stored.is_valid(now) {
      :valid
    } else if stored.standing is :withdrawn {
      :withdrawn
    } else {
      :expired
    },
  }
}

// An answer, with what it was written for.
pub data LibraryEntry is Json {
  question: Text,
  follows: List<Text>?,
  product: Text,
  region: Text,
  subject: Text,
  answer: Flat<AnswerView>,
}

pub fn library_entry(state: State, id: Str, now: Moment) -> LibraryEntry {
  stored = state.answer(id)
  LibraryEntry {
    question: stored.wording,
    follows: if stored.follows.is_empty() { none } else { stored.follows },
    product: stored.scope.product,
    region: stored.scope.region,
    subject: stored.subject,
    answer: Flat(answer(state, id, now)),
  }
}
