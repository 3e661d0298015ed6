// Rechecks the largest questionnaire, when each of its questions is similar to every answer in the
// library, and has had the words of each one withdrawn.
import exec
import json
import tasks
import ./office {
  answer_all, call, check, claim_all, log_in, longest_answer, longest_question, question_count,
  start, timed, upload_form,
}

fn main() {
  server = start()
  api = log_in()
  questions =
    List.filled_by(question_count, i => "Is store {i} kept safe? ".pad_end(longest_question, 'q'))
  _ = call(api, "POST", "/questionnaires", upload_form("north", questions))
  _ = claim_all(api)
  answer_all(api)

  id = call(api, "POST", "/questionnaires", upload_form("south", questions)).at("id").text()
  ids = claim_all(api)
  form = json.object().put("text", "a".repeat(longest_answer)).finish()
  answer_id = call(api, "POST", "/tasks/{ids[0]}/answer", form).at("id").text()
  confirmation = json.object().put("answer_id", answer_id).finish()
  _ = tasks.map(ids[1..], max_tasks: 16, task_id => {
    _ = call(api, "POST", "/tasks/{task_id}/confirm", confirmation)
  })

  _ = call(api, "POST", "/answers/{answer_id}/withdraw")
  summary = timed("recheck, all withdrawn", () => call(api, "POST", "/questionnaires/{id}/recheck"))
  check(summary.at("sorted").at("fresh").int() == question_count, "none has a suggestion")
  check(exec.stop(server, :term, 10s) is :exited(0), "the server stops cleanly")
}
