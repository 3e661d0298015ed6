// The rules that every change to the stored data follows, whichever route makes it. A change that
// breaks one saves nothing. Those with a `proved require` are also proved of every route.
import server/saved_state { Tx }
import ./state { admin_role, State }

pub fn check(before: State, after: State, edit tx: Tx) {
  // A new table won't compile until it's listed here.
  State { subjects, people, questionnaires, question_lists, tasks } = after

  is_admin = tx.role >= admin_role
  by_admin = subjects.all_changes(before.subjects, (_, _, _) => is_admin)
    and people.all_changes(before.people, (_, _, _) => is_admin)
  tx.guard_rule("only the admin edits people and subjects", by_admin)

  by_owner = questionnaires.all_changes(before.questionnaires, (_, was, now) => match (was, now) {
    (none, some(added)) => added.owner_id == tx.user_id and before.is_salesperson(tx.user_id)
    (some(deleted), none) => deleted.owner_id == tx.user_id or is_admin
    else => was == now
  })

  kept_by_owner =
    tx.keeps_rule("a questionnaire is only added or deleted, by its salesperson", by_owner)
  proved require kept_by_owner

  list_is_fixed = question_lists.all_changes(before.question_lists, (id, was, _) => {
    was is none or not questionnaires.has(id)
  })

  kept_list_is_fixed = tx.keeps_rule("the buyer's list never changes", list_is_fixed)
  proved require kept_list_is_fixed

  task_stays = tasks.all_changes(before.tasks, (_, was, now) => match (was, now) {
    (some(deleted), none) => not questionnaires.has(deleted.questionnaire_id)
    (some(old_task), some(task)) => old_task.questionnaire_id == task.questionnaire_id
      and old_task.position == task.position
      and old_task.wording == task.wording
    (none, _) => true
  })

  tx.guard_rule("a task stays with its question", task_stays)
}
