// The rules that every change to the stored data follows, whichever route makes it. A change that
// breaks one saves nothing. Those with a `proved require` are also proved of every route.
part of state

pub State is saved_state.Stored {
  keeps_members = true

  fn rules(before: State, after: State, edit tx: Tx) {
    // A new table won't compile until it's listed here, so give it some rules below.
    State { subjects: _, people: _, questionnaires: _, question_lists: _, tasks: _, answers: _ } =
      after

    check_people(before, after, edit tx)
    check_questionnaires(before, after, edit tx)
    check_tasks(before, after, edit tx)
    check_claims(before, after, edit tx)
    check_splits(before, after, edit tx)
    check_follow_ups(before, after, edit tx)
    check_answers(before, after, edit tx)

    // Only tests skip these proofs, since package.stet doesn't let a route. The last one is what
    // matters, and the others split up its work.
    if not tx.skips_proof {
      proved require if before.is_sound() { after.tasks_have_questions() }
      proved require if before.is_sound() { after.answers_fit_tasks() }
      proved require if before.is_sound() { after.no_passer_holds() }
      proved require if before.is_sound() { after.is_sound() }
    }
  }
}

// ## People and subjects

inline fn check_people(before: State, after: State, edit tx: Tx) {
  edited_by_admin = after.subjects.all_changes(before.subjects, (_, _, _) => is_admin(tx))
    and after.people.all_changes(before.people, (_, _, _) => is_admin(tx))
  kept_edited_by_admin = tx.keeps_rule("only the admin edits people and subjects", edited_by_admin)
  proved require kept_edited_by_admin

  // An answer holds its author's id, so renaming someone would change who the reply credits.
  names_are_fixed = after.people.all_changes(before.people, (_, was, now) => {
    was is none or was?.name == now?.name
  })

  kept_names_are_fixed = tx.keeps_rule("a person is never removed or renamed", names_are_fixed)
  proved require kept_names_are_fixed
}

// ## Questionnaires

inline fn check_questionnaires(before: State, after: State, edit tx: Tx) {
  managed_by_owner = after.questionnaires.all_changes(
    before.questionnaires,
    (_, was, now) => match (was, now) {
      (none, some(added)) => added.owner_id == tx.user_id and before.is_salesperson(tx.user_id)
      (some(deleted), none) =>
        is_admin(tx) or (deleted.owner_id == tx.user_id and before.is_salesperson(tx.user_id))
      else => was == now
    },
  )

  kept_managed_by_owner =
    tx.keeps_rule("a questionnaire is only added or deleted, by its salesperson", managed_by_owner)
  proved require kept_managed_by_owner

  list_is_fixed = after.question_lists.all_changes(before.question_lists, (id, was, _) => {
    was is none or not after.questionnaires.has(id)
  })

  kept_list_is_fixed = tx.keeps_rule("the buyer's list never changes", list_is_fixed)
  proved require kept_list_is_fixed
}

// ## Tasks

inline fn check_tasks(before: State, after: State, edit tx: Tx) {
  place_is_fixed = after.tasks.all_changes(before.tasks, (_, was, now) => match (was, now) {
    (some(deleted), none) => not after.questionnaires.has(deleted.questionnaire_id)
    (some(old_task), some(task)) => old_task.questionnaire_id == task.questionnaire_id
      and old_task.position == task.position
      and old_task.parent_id == task.parent_id
      and old_task.path == task.path
      and old_task.lead == task.lead
      and old_task.wording == task.wording
    (none, _) => true
  })

  kept_place_is_fixed = tx.keeps_rule("a task stays with its question", place_is_fixed)
  proved require kept_place_is_fixed

  edited_on_duty = after.tasks.all_changes(before.tasks, (_, was, now) => {
    task = was else return true
    was == now
      or is_admin(tx)
      or before.is_salesperson(tx.user_id)
      or before.is_expert(tx.user_id, task.subject)
  })

  kept_edited_on_duty = tx.keeps_rule(
    "only the admin, a salesperson or its subject's expert edits a task",
    edited_on_duty,
  )
  proved require kept_edited_on_duty

  reuse_is_exact = after.tasks.all_changes(before.tasks, (_, was, now) => {
    if now is some(task) and task.status is :reused(answer_id) and was?.status != task.status {
      after.answers.get(answer_id) is some(answer)
        and answer.standing is :approved
        and tx.now < answer.expires_at
        and is_for(after, answer, task)
    } else {
      true
    }
  })

  kept_reuse_is_exact =
    tx.keeps_rule("only an identical question's valid answer skips an expert", reuse_is_exact)
  proved require kept_reuse_is_exact

  // A follow-up's answer may be stale, so `check_follow_ups` decides whether one may be reopened.
  finished_work_stays = after.tasks.all_changes(before.tasks, (_, was, now) => match (was, now) {
    (some(old_task), some(task)) => old_task.status == task.status
      or not is_finished(after, tx, old_task)
      or (task.lead is not none and old_task.status is not :split)
    else => true
  })

  kept_finished_work_stays = tx.keeps_rule(
    "a task that's split, or has a valid answer and no lead, isn't reopened",
    finished_work_stays,
  )
  proved require kept_finished_work_stays
}

fn is_finished(after: State, tx: Tx, task: Task) -> Bool {
  match task.status {
    :waiting | :held(_) => false
    :answered(id) | :reused(id) => after.answers.get(id) is some(answer)
      and tx.now < answer.expires_at
      and answer.standing is not :withdrawn
    :split => true
  }
}

// ## Claiming, passing on and answering

inline fn check_claims(before: State, after: State, edit tx: Tx) {
  claimed_by_expert = after.tasks.all_changes(before.tasks, (_, was, now) => {
    if now is some(task) and task.status is :held(hold) and was?.status != task.status {
      hold.expert_id == tx.user_id and before.is_expert(tx.user_id, task.subject)
    } else {
      true
    }
  })

  kept_claimed_by_expert =
    tx.keeps_rule("only an expert in its subject claims a task", claimed_by_expert)
  proved require kept_claimed_by_expert

  claims_are_respected = after.tasks.all_changes(before.tasks, (_, was, now) => {
    was is none or now is none or was == now or (was is some(task) and is_open_to(after, tx, task))
  })

  kept_claims_are_respected =
    tx.keeps_rule("nobody takes a task from its holder", claims_are_respected)
  proved require kept_claims_are_respected

  passes_are_final = after.tasks.all_changes(before.tasks, (_, was, now) => {
    task = now else return true
    is_new_hold = was?.status != task.status
    if was is some(old_task) and not remembers_passes(task, old_task) { return false }
    not (task.status is :held(hold) and is_new_hold and task.passed_by.has(hold.expert_id))
  })

  kept_passes_are_final =
    tx.keeps_rule("a task never returns to an expert who passed it on", passes_are_final)
  proved require kept_passes_are_final

  answered_by_holder = after.tasks.all_changes(before.tasks, (_, was, now) => {
    if now is some(task) and task.status is :answered(answer_id) and was?.status != task.status {
      was is some(held)
        and is_callers(tx, held)
        and after.answers.get(answer_id) is some(answer)
        and answer.approval().person_id == tx.user_id
        and is_for(after, answer, task)
        and held.status is :held(hold)
        and answer.context == hold.context
    } else {
      true
    }
  })

  kept_answered_by_holder = tx.keeps_rule("only its holder answers a task", answered_by_holder)
  proved require kept_answered_by_holder
}

fn is_open_to(after: State, tx: Tx, task: Task) -> Bool {
  :held(hold) = task.status else return true
  hold.expert_id == tx.user_id
    or tx.now >= hold.until
    or not after.is_expert(hold.expert_id, task.subject)
}

// ## Splitting

inline fn check_splits(before: State, after: State, edit tx: Tx) {
  split_by_holder = after.tasks.all_changes(before.tasks, (_, was, now) => {
    if now is some(task) and task.status is :split and was?.status != task.status {
      was is some(whole) and is_callers(tx, whole)
    } else {
      true
    }
  })

  kept_split_by_holder = tx.keeps_rule("only its holder splits a task", split_by_holder)
  proved require kept_split_by_holder

  split_has_parts = after.tasks.all_changes(before.tasks, (_, was, now) => {
    if now is some(task) and task.status is :split and was?.status != task.status {
      key = (task.questionnaire_id, task.position)
      after.tasks.count_by(it => it.question, key)
        >= before.tasks.count_by(it => it.question, key) + 2
    } else {
      true
    }
  })

  tx.guard_rule("parts take the place of a task that's split", split_has_parts)

  // A part is a new task, so `passes_are_final` alone would let it go to someone who passed on the
  // whole.
  parts_inherit = after.tasks.all_changes(before.tasks, (_, was, now) => {
    (none, some(task)) = (was, now) else return true
    parent_id = task.parent_id else return not before.questionnaires.has(task.questionnaire_id)
    before.tasks.get(parent_id) is some(whole)
      and is_callers(tx, whole)
      and (whole.questionnaire_id, whole.position) == (task.questionnaire_id, task.position)
      and whole.lead == task.lead
      and remembers_passes(task, whole)
  })

  kept_parts_inherit =
    tx.keeps_rule("a part comes from a held task, and remembers who passed that on", parts_inherit)
  proved require kept_parts_inherit

  // Any other such part would depend on the one before, but be reused whatever that one said.
  parts_stand_alone = after.tasks.all_changes(before.tasks, (_, was, now) => {
    (none, some(task)) = (was, now) else return true
    task.parent_id is none
      or (task.lead is not none and task.path.last() == 1)
      or not marking.starts_with_condition(task.wording)
  })

  kept_parts_stand_alone =
    tx.keeps_rule("only a follow-up's first part starts with a condition", parts_stand_alone)
  proved require kept_parts_stand_alone
}

// ## Follow-ups

inline fn check_follow_ups(before: State, after: State, edit tx: Tx) {
  var above = Leads(tx.now)
  worked_in_context = after.tasks.all_changes(before.tasks, (_, was, now) => {
    task = now else return true
    if task.lead is none or was?.status == task.status { return true }
    match task.status {
      :held(hold) => above.context_of(after, task) == hold.context
      :answered(_) | :reused(_) => above.has_valid_answer(after, task)
      :waiting | :split => true
    }
  })

  tx.guard_rule("a follow-up is only claimed, answered or reused in its context", worked_in_context)

  valid_answers_stay = after.tasks.all_changes(before.tasks, (_, was, now) => {
    (some(old_task), some(task)) = (was, now) else return true
    old_task.lead is none
      or old_task.status == task.status
      or not above.has_valid_answer(after, old_task)
  })

  tx.guard_rule("a follow-up that has a valid answer isn't reopened", valid_answers_stay)

  one_offs_are_inherited = after.tasks.all_changes(before.tasks, (_, was, now) => {
    (some(held), some(task)) = (was, now) else return true
    :answered(answer_id) = task.status else return true
    held.status == task.status
      or after.answers.get(answer_id)?.standing == :one_off
      or not leads.is_under_one_off(before, held)
  })

  kept_one_offs_are_inherited = tx.keeps_rule(
    "what's answered under a single buyer's answer is theirs alone",
    one_offs_are_inherited,
  )
  proved require kept_one_offs_are_inherited
}

// ## Answers

inline fn check_answers(before: State, after: State, edit tx: Tx) {
  truly_signed = after.answers.all_changes(before.answers, (_, was, now) => match (was, now) {
    (none, some(added)) => is_truly_signed(before, tx, added)
    (some(old_answer), some(answer)) => answer
      == Answer { ..old_answer, standing: answer.standing, withdrawal: answer.withdrawal }
    (_, none) => was is none
  })

  kept_truly_signed = tx.keeps_rule("an answer keeps its true words, author and date", truly_signed)
  proved require kept_truly_signed

  standing_is_not_restored = after.answers.all_changes(
    before.answers,
    (_, was, now) => match (was, now) {
      (some(old_answer), some(answer)) =>
        may_become(old_answer.standing, answer.standing) and keeps_withdrawal(old_answer, answer)
      else => true
    },
  )

  kept_standing_is_not_restored =
    tx.keeps_rule("an answer is only ever replaced or withdrawn", standing_is_not_restored)
  proved require kept_standing_is_not_restored

  // A confirmation is a new answer, so the rule above alone would let the same words back in.
  bars_are_respected = after.answers.all_changes(before.answers, (_, was, now) => {
    (none, some(added)) = (was, now) else return true
    confirmation = added.confirmation else return true
    not bars.is_barred(before, confirmation.original_id, added.scope, added.wording, added.context)
  })

  kept_bars_are_respected =
    tx.keeps_rule("words aren't confirmed where they were withdrawn", bars_are_respected)
  proved require kept_bars_are_respected

  library_is_not_overruled = after.answers.all_changes(before.answers, (_, was, now) => {
    (none, some(added)) = (was, now) else return true
    if added.confirmation is none { return true }
    (id, current) = before.current_version(added) else return true
    current.text == added.text
      or tx.now >= current.expires_at
      or bars.is_barred(before, current.original_id(id), added.scope, added.wording, added.context)
  })

  kept_library_is_not_overruled = tx.keeps_rule(
    "other words aren't confirmed over the library's valid answer",
    library_is_not_overruled,
  )
  proved require kept_library_is_not_overruled
}

// A new answer is either the caller's own work, or their confirmation of someone's exact words.
fn is_truly_signed(before: State, tx: Tx, answer: Answer) -> Bool {
  by_caller = Signature { person_id: tx.user_id, at: tx.now }
  confirmation = answer.confirmation else return answer.written == by_caller
  original = before.answers.get(confirmation.original_id) else return false
  confirmation.signature == by_caller
    and answer.text == original.text
    and answer.written == original.written
}

// A withdrawn answer stays withdrawn, since any other standing would make it valid in a reply
// again.
fn may_become(was: Standing, now: Standing) -> Bool {
  was == now or now is :withdrawn or (was is :approved and now is :replaced)
}

// A withdrawal may be widened, but narrowing or forgetting one would let its words be confirmed.
fn keeps_withdrawal(was: Answer, now: Answer) -> Bool {
  (now.is_withdrawn(:plain) or not was.is_withdrawn(:plain))
    and (now.withdrawal?.narrow_id is not none or was.withdrawal?.narrow_id is none)
}

// ## Helpers that several groups share

fn is_admin(tx: Tx) -> Bool { tx.role >= admin_role }

// Whether this answers exactly the task's question, for its questionnaire's product and region.
// A follow-up's context has a rule of its own.
fn is_for(after: State, answer: Answer, task: Task) -> Bool {
  answer.wording == task.wording
    and (task.lead is not none or answer.context == no_context)
    and after.questionnaires.get(task.questionnaire_id)?.scope == answer.scope
}

// The routes ask `Task.is_held_by`. The rules don't, so that a slip there can't change them too.
fn is_callers(tx: Tx, task: Task) -> Bool {
  task.status is :held(hold) and hold.expert_id == tx.user_id
}

fn remembers_passes(task: Task, earlier: Task) -> Bool {
  earlier.passed_by.all(expert_id => task.passed_by.has(expert_id))
}
