// An expert whose answer completes a lead may take its follow-ups with it.
import server/saved_state { Tx }
import ./answer { Answer }
import ./context { Context }
import ./leads { Leads }
import ./proposals
import ./sorting
import ./state { State }
import ./task { Task }

const most_taken = 25

// A follow-up that has been sorted again, and still needs an expert.
pub data Open { id: Text, context: Context }

// The id of each such follow-up's suggestion, if it has one.
pub type Advice = Map<Open, Text?>

// In advice, this stands for the answer that's being given, which may itself be suggested.
const draft_id = "draft"

// Finding suggestions reads the whole library, which can take too long for a change. So this tries
// the answer beforehand, on a copy.
pub fn advise(state: State, task_id: Str, take answer: Answer) -> Advice {
  (by, answered) = (answer.approval(), task_in(state, task_id))
  var draft = copy state

  // allow(lost-edit): it's a dry run.
  draft.answer_task(task_id, draft_id, answer)
  still_open = sort_below(edit draft, answered, by.person_id, by.at)
  suggest(draft, answered, still_open)
}

// Call this in the change that answers the task. Returns the ids of the tasks that the caller got.
pub fn take_follow_ups(edit state: State, tx: Tx, task_id: Str, advice: Advice) -> List<Text> {
  claim if succeeds { result.size <= 25 }
  claim if succeeds { is_fair_taking(old state, state, tx.user_id, tx.now) }

  // Each is the caller's for three days, and in one of their subjects. A rule in rules.stet checks
  // its context, which is all else that it takes to answer it.
  claim if succeeds {
    every id in result { is_claimed_by(state, id, tx.user_id, tx.now) }
  }

  answered = task_in(state, task_id)
  still_open = sort_below(edit state, answered, tx.user_id, tx.now)

  // There are only any of these after a race, as when a colleague has just answered another part.
  late_advice = suggest(state, answered, still_open.filter(open => not advice.has(open)))

  var taken = List<Text>()
  for open in still_open {
    invariant is_fair_taking(old state, state, tx.user_id, tx.now)
    invariant every id in taken { is_claimed_by(state, id, tx.user_id, tx.now) }

    var task = task_in(state, open.id)
    suggested = advice.get(open) else late_advice.get(open) else panic("it's in one or the other")
    task.suggestion_id = if suggested == draft_id { answered.answer_id() } else { suggested }
    if taken.size < most_taken and task.try_hold(tx.user_id, open.context, tx.now) {
      taken.push(open.id)
    }

    state.tasks.put(open.id, task)
  }

  taken
}

// Sorts again the follow-ups that are waiting in the expert's subjects, at any depth below a task
// that has just been answered. None was waiting before, so each one's lead has just been completed.
fn sort_below(edit state: State, answered: Task, expert_id: Str, now: Moment) -> List<Open> {
  claim if succeeds {
    is_fair_taking(old state, state, expert_id, now)
      and every open in result { is_available(old state, open.id, expert_id, now) }
  }

  var still_open = List<Open>(), positions = Set.of([answered.position]), above = Leads(now)

  // These are in the buyer's order, so each lead is sorted before its follow-ups look at it.
  for id in state.task_ids_of(answered.questionnaire_id) {
    invariant above.now == now and is_fair_taking(old state, state, expert_id, now)

    task = task_in(state, id)
    if not positions.has(task.lead else continue) { continue }
    positions.add(task.position)
    if not state.is_expert(expert_id, task.subject) { continue }

    // One that's answered, claimed, blocked or stranded is left alone.
    if not task.is_free(now) { continue }
    context = above.context_of(state, task) else continue
    if not state.has_expert_for(task) { continue }

    // It keeps its suggestion here, and `take_follow_ups` gives it the one for its new context.
    if sorting.sort_again(edit state, edit above, id, task.suggestion_id) {
      still_open.push(Open { id, context })
    }
  }

  still_open
}

fn suggest(state: State, answered: Task, still_open: [Open]) -> Advice {
  var advice = Advice()
  if still_open.is_empty() { return advice }
  questions =
    still_open.map(open => proposals.asked_by(state, task_in(state, open.id), open.context))
  for index, proposal in proposals.for_questions(state, state.scope_of(answered), questions) {
    advice[still_open[index]] = proposal.suggestion_id
  }

  advice
}

fn task_in(state: State, id: Str) -> Task {
  state.tasks.get(id) else panic("it has just been listed or answered")
}

// ## What taking may do

spec fn is_claimed_by(state: State, id: Str, expert_id: Str, now: Moment) -> Bool {
  state.tasks.row(id) is some(task)
    and task.status is :held(hold)
    and hold.expert_id == expert_id
    and hold.until == now + 72h
    and has_subject(state, expert_id, task.subject)
}

spec fn has_subject(state: State, expert_id: Str, subject: Str) -> Bool {
  state.people.row(expert_id) is some(person) and person.subjects.any(it => it == subject)
}

// Whether it's a follow-up in one of their subjects, with no answer and no claim that lasts.
spec fn is_available(state: State, id: Str, expert_id: Str, now: Moment) -> Bool {
  state.tasks.row(id) is some(task)
    and task.lead is not none
    and has_subject(state, expert_id, task.subject)
    and (task.status is :waiting or (task.status is :held(hold) and now >= hold.until))
}

// Whether only such tasks have changed, and only by being sorted or claimed. So no question gains
// or loses a part.
spec fn is_fair_taking(before: State, after: State, expert_id: Str, now: Moment) -> Bool {
  identical(after, State { ..before, tasks: after.tasks })
    and after.keeps_parts(before)
    and every id: Text {
      after.tasks.row(id) == before.tasks.row(id)
        or (is_available(before, id, expert_id, now)
          and before.tasks.row(id) is some(was)
          and after.tasks.row(id) is some(task)
          and is_sorted_or_claimed(before, was, task, expert_id, now))
    }
}

spec fn is_sorted_or_claimed(
  state: State,
  was: Task,
  task: Task,
  expert_id: Str,
  now: Moment,
) -> Bool {
  task == Task { ..was, suggestion_id: task.suggestion_id, status: task.status }
    and (task.status == was.status or match task.status {
      :held(hold) => hold.expert_id == expert_id and not was.passed_by.has(expert_id)
      :reused(id) => state.answers.row(id) is some(answer)
        and state.questionnaires.row(was.questionnaire_id) is some(questionnaire)
        and sorting.is_reusable(state, id, questionnaire.scope, was.wording, answer.context, now)
      :waiting | :answered(_) | :split => false
    })
}
