// The rules that every change to the stored data follows, whichever route makes it. A change that
// breaks one saves nothing. Those with a `proved require` are also proved of every route.
part of state

pub State is saved_state.Stored {
  keeps_members = true

  fn rules(before: State, after: State, edit tx: Tx) {
    // A new table won't compile until it's listed here.
    State { subjects, people, questionnaires, question_lists, tasks, answers } = after

    is_admin = tx.role >= admin_role
    by_admin = subjects.all_changes(before.subjects, (_, _, _) => is_admin)
      and people.all_changes(before.people, (_, _, _) => is_admin)
    kept_by_admin = tx.keeps_rule("only the admin edits people and subjects", by_admin)
    proved require kept_by_admin

    // An answer holds its author's id, so renaming someone would change who the reply credits.
    names_last =
      people.all_changes(before.people, (_, was, now) => { was is none or was?.name == now?.name })

    kept_names_last = tx.keeps_rule("a person is never removed or renamed", names_last)
    proved require kept_names_last

    by_owner = questionnaires.all_changes(before.questionnaires, (_, was, now) => match (was, now) {
      (none, some(added)) => added.owner_id == tx.user_id and before.is_salesperson(tx.user_id)
      (some(deleted), none) =>
        is_admin or (deleted.owner_id == tx.user_id and before.is_salesperson(tx.user_id))
      else => was == now
    })

    kept_by_owner =
      tx.keeps_rule("a questionnaire is only added or deleted, by its salesperson", by_owner)
    proved require kept_by_owner

    list_is_fixed = question_lists.all_changes(before.question_lists, (id, was, _) => {
      was is none or not questionnaires.has(id)
    })

    kept_list_is_fixed = tx.keeps_rule("the buyer's list never changes", list_is_fixed)
    proved require kept_list_is_fixed

    task_stays = tasks.all_changes(before.tasks, (_, was, now) => match (was, now) {
      (some(deleted), none) => not questionnaires.has(deleted.questionnaire_id)
      (some(old_task), some(task)) => old_task.questionnaire_id == task.questionnaire_id
        and old_task.position == task.position
        and old_task.parent_id == task.parent_id
        and old_task.path == task.path
        and old_task.lead == task.lead
        and old_task.wording == task.wording
      (none, _) => true
    })

    kept_task_stays = tx.keeps_rule("a task stays with its question", task_stays)
    proved require kept_task_stays

    work_lasts = tasks.all_changes(before.tasks, (_, was, now) => match (was, now) {
      (some(old_task), some(task)) => old_task.status == task.status
        or not is_finished(after, tx, old_task)
        or (task.lead is not none and old_task.status is not :split)  // It may be stale.
      else => true
    })

    kept_work_lasts =
      tx.keeps_rule("a task that's split, or has a valid answer, isn't reopened", work_lasts)
    proved require kept_work_lasts

    var above = Leads(tx.now)
    only_stale = tasks.all_changes(before.tasks, (_, was, now) => {
      (some(old_task), some(task)) = (was, now) else return true
      old_task.lead is none
        or old_task.status == task.status
        or not above.has_valid_answer(after, old_task)
    })

    tx.guard_rule("a follow-up that has a valid answer isn't reopened", only_stale)

    on_duty = tasks.all_changes(before.tasks, (_, was, now) => {
      task = was else return true
      was == now
        or is_admin
        or before.is_salesperson(tx.user_id)
        or before.is_expert(tx.user_id, task.subject)
    })

    kept_on_duty =
      tx.keeps_rule("only the admin, a salesperson or its subject's expert edits a task", on_duty)
    proved require kept_on_duty

    by_expert = tasks.all_changes(before.tasks, (_, was, now) => {
      if now is some(task) and task.status is :held(hold) and was?.status != task.status {
        hold.expert_id == tx.user_id and before.is_expert(tx.user_id, task.subject)
      } else {
        true
      }
    })

    kept_by_expert = tx.keeps_rule("only an expert in its subject claims a task", by_expert)
    proved require kept_by_expert

    holds_last = tasks.all_changes(before.tasks, (_, was, now) => {
      was is none
        or now is none
        or was == now
        or (was is some(task) and is_open_to(after, tx, task))
    })

    kept_holds_last = tx.keeps_rule("nobody takes a task from its holder", holds_last)
    proved require kept_holds_last

    never_returns = tasks.all_changes(before.tasks, (_, was, now) => {
      task = now else return true
      is_new_hold = was?.status != task.status
      if was is some(old_task) and not remembers_passes(task, old_task) { return false }
      not (task.status is :held(hold) and is_new_hold and task.passed_by.has(hold.expert_id))
    })

    kept_never_returns =
      tx.keeps_rule("a task never returns to an expert who passed it on", never_returns)
    proved require kept_never_returns

    // This is the other half of that rule, since a part is a new task.
    parts_remember = tasks.all_changes(before.tasks, (_, was, now) => {
      (none, some(task)) = (was, now) else return true
      parent_id = task.parent_id else return not before.questionnaires.has(task.questionnaire_id)
      before.tasks.get(parent_id) is some(whole)
        and is_callers(tx, whole)
        and (whole.questionnaire_id, whole.position) == (task.questionnaire_id, task.position)
        and whole.lead == task.lead
        and remembers_passes(task, whole)
    })

    kept_parts_remember = tx.keeps_rule(
      "a part comes from a held task, and remembers who passed that on",
      parts_remember,
    )
    proved require kept_parts_remember

    // Any other such part would depend on the one before, but be reused whatever that one said.
    parts_stand_alone = tasks.all_changes(before.tasks, (_, was, now) => {
      (none, some(task)) = (was, now) else return true
      task.parent_id is none
        or (task.lead is not none and task.path.last() == 1)
        or not marking.starts_with_condition(task.wording)
    })

    kept_parts_stand_alone =
      tx.keeps_rule("only a follow-up's first part starts with a condition", parts_stand_alone)
    proved require kept_parts_stand_alone

    split_by_holder = tasks.all_changes(before.tasks, (_, was, now) => {
      if now is some(task) and task.status is :split and was?.status != task.status {
        was is some(whole) and is_callers(tx, whole)
      } else {
        true
      }
    })

    kept_split_by_holder = tx.keeps_rule("only its holder splits a task", split_by_holder)
    proved require kept_split_by_holder

    split_has_parts = tasks.all_changes(before.tasks, (_, was, now) => {
      if now is some(task) and task.status is :split and was?.status != task.status {
        key = (task.questionnaire_id, task.position)
        tasks.count_by(it => it.question, key) >= before.tasks.count_by(it => it.question, key) + 2
      } else {
        true
      }
    })

    tx.guard_rule("parts take the place of a task that's split", split_has_parts)

    by_holder = tasks.all_changes(before.tasks, (_, was, now) => {
      if now is some(task) and task.status is :answered(answer_id) and was?.status != task.status {
        was is some(held)
          and is_callers(tx, held)
          and answers.get(answer_id) is some(answer)
          and answer.approval().person_id == tx.user_id
          and is_for(after, answer, task)
          and held.status is :held(hold)
          and answer.context == hold.context
      } else {
        true
      }
    })

    kept_by_holder = tx.keeps_rule("only its holder answers a task", by_holder)
    proved require kept_by_holder

    fair_reuse = tasks.all_changes(before.tasks, (_, was, now) => {
      if now is some(task) and task.status is :reused(answer_id) and was?.status != task.status {
        answers.get(answer_id) is some(answer)
          and answer.standing is :approved
          and tx.now < answer.expires_at
          and is_for(after, answer, task)
      } else {
        true
      }
    })

    kept_fair_reuse =
      tx.keeps_rule("only an identical question's valid answer skips an expert", fair_reuse)
    proved require kept_fair_reuse

    in_context = tasks.all_changes(before.tasks, (_, was, now) => {
      task = now else return true
      if task.lead is none or was?.status == task.status { return true }
      match task.status {
        :held(hold) => above.context_of(after, task) == hold.context
        :answered(_) | :reused(_) => above.has_valid_answer(after, task)
        :waiting | :split => true
      }
    })

    tx.guard_rule("a follow-up is only claimed, answered or reused in its context", in_context)

    stays_private = tasks.all_changes(before.tasks, (_, was, now) => {
      (some(held), some(task)) = (was, now) else return true
      :answered(answer_id) = task.status else return true
      held.status == task.status
        or answers.get(answer_id)?.standing == :one_off
        or not leads.is_under_one_off(before, held)
    })

    kept_stays_private =
      tx.keeps_rule("what's answered under a single buyer's answer is theirs alone", stays_private)
    proved require kept_stays_private

    truly_signed = answers.all_changes(before.answers, (_, was, now) => match (was, now) {
      (none, some(added)) => is_truly_signed(before, tx, added)
      (some(old_answer), some(answer)) => answer
        == Answer { ..old_answer, standing: answer.standing, withdrawal: answer.withdrawal }
      (_, none) => was is none
    })

    kept_truly_signed =
      tx.keeps_rule("an answer keeps its true words, author and date", truly_signed)
    proved require kept_truly_signed

    only_falls = answers.all_changes(before.answers, (_, was, now) => match (was, now) {
      (some(old_answer), some(answer)) =>
        may_become(old_answer.standing, answer.standing) and keeps_withdrawal(old_answer, answer)
      else => true
    })

    kept_only_falls = tx.keeps_rule("an answer is only ever replaced or withdrawn", only_falls)
    proved require kept_only_falls

    // A confirmation is a new answer, so that rule alone would let the same words back in.
    stay_out = answers.all_changes(before.answers, (_, was, now) => {
      (none, some(added)) = (was, now) else return true
      confirmation = added.confirmation else return true
      not bars.is_barred(
        before, confirmation.original_id, added.scope, added.wording, added.context,
      )
    })

    kept_stay_out = tx.keeps_rule("words aren't confirmed where they were withdrawn", stay_out)
    proved require kept_stay_out

    not_overruled = answers.all_changes(before.answers, (_, was, now) => {
      (none, some(added)) = (was, now) else return true
      if added.confirmation is none { return true }
      (id, current) = before.current_version(added) else return true
      current.text == added.text
        or tx.now >= current.expires_at
        or bars.is_barred(
          before,
          current.original_id(id),
          added.scope,
          added.wording,
          added.context,
        )
    })

    kept_not_overruled =
      tx.keeps_rule("other words aren't confirmed over the library's valid answer", not_overruled)
    proved require kept_not_overruled

    // Only tests skip these proofs, since package.stet doesn't let a route. The last one is what
    // matters, and the others split up its work.
    if not tx.skips_proof {
      proved require if before.is_sound() { after.tasks_have_questions() }
      proved require if before.is_sound() { after.answers_fit_tasks() }
      proved require if before.is_sound() { after.no_passer_holds() }
      proved require if before.is_sound() { after.is_sound() }
    }
  }
}

// Whether this answers exactly the task's question, for its questionnaire's product and region.
// A follow-up's context has a rule of its own.
fn is_for(after: State, answer: Answer, task: Task) -> Bool {
  answer.wording == task.wording
    and (task.lead is not none or answer.context == no_context)
    and after.questionnaires.get(task.questionnaire_id)?.scope == answer.scope
}

// The routes ask `Task.is_held_by`. The rules don't, so that a slip there can't change them too.
fn is_callers(tx: Tx, task: Task) -> Bool {
  task.status is :held(hold) and hold.expert_id == tx.user_id
}

fn is_open_to(after: State, tx: Tx, task: Task) -> Bool {
  :held(hold) = task.status else return true
  hold.expert_id == tx.user_id
    or tx.now >= hold.until
    or not after.is_expert(hold.expert_id, task.subject)
}

fn is_finished(after: State, tx: Tx, task: Task) -> Bool {
  match task.status {
    :waiting | :held(_) => false
    :answered(id) | :reused(id) => after.answers.get(id) is some(answer)
      and tx.now < answer.expires_at
      and answer.standing is not :withdrawn
    :split => true
  }
}

fn remembers_passes(task: Task, earlier: Task) -> Bool {
  earlier.passed_by.all(expert_id => task.passed_by.has(expert_id))
}

// A new answer is either the caller's own work, or their confirmation of someone's exact words.
fn is_truly_signed(before: State, tx: Tx, answer: Answer) -> Bool {
  by_caller = Signature { person_id: tx.user_id, at: tx.now }
  confirmation = answer.confirmation else return answer.written == by_caller
  original = before.answers.get(confirmation.original_id) else return false
  confirmation.signature == by_caller
    and answer.text == original.text
    and answer.written == original.written
}

// A withdrawn answer stays withdrawn, since any other standing would make it valid in a reply
// again.
fn may_become(was: Standing, now: Standing) -> Bool {
  was == now or now is :withdrawn or (was is :approved and now is :replaced)
}

// A withdrawal may be widened, but narrowing or forgetting one would let its words be confirmed.
fn keeps_withdrawal(was: Answer, now: Answer) -> Bool {
  (now.is_withdrawn(:plain) or not was.is_withdrawn(:plain))
    and (now.withdrawal?.narrow_id is not none or was.withdrawal?.narrow_id is none)
}
