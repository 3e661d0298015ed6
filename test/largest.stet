// Takes the largest questionnaire that's allowed through the built server, with a crash on the way.
// It also withdraws answers that have been confirmed or typed thousands of times.
import exec
import json
import tasks
import web
import ./office {
  answer_all, call, check, claim_all, log_in, long_question, longest_question, question_count,
  start, task_limit, timed, upload_form,
}

fn upload(api: web.Client, region: Str, expected_sorting: Str) -> Text {
  form = upload_form(region, List.filled_by(question_count, long_question))
  summary =
    timed("upload, all {expected_sorting}", () => call(api, "POST", "/questionnaires", form))
  check(
    summary.at("sorted").at(expected_sorting).int() == question_count,
    "it's sorted as expected",
  )
  summary.at("id").text()
}

// Splits questions until the questionnaire has all the tasks that it may.
fn split_to_limit(api: web.Client, ids: [Text]) {
  split_count = (task_limit - question_count) / 50
  for i in 0..=split_count {
    parts = List.filled_by(50, part => long_question(question_count + 50 * i + part))
    form = json.object().put("parts", parts).finish()
    request = web.Request { method: "POST", body: :bytes("application/json", form.bytes) }
    outcome = api.send("/tasks/{ids[i]}/split", request)
    check(
      outcome.status() == if i < split_count { 201 } else { 409 },
      "only a split past the limit is refused",
    )
  }
}

fn check_reply(api: web.Client, id: Str) {
  reply = timed("reply", () => call(api, "GET", "/questionnaires/{id}/reply"))
  check(reply.at("is_complete").bool(), "the reply is complete")
  var numbers = List<Text>()
  for line in reply.at("lines").items() { numbers.push(line.at("number").text()) }
  check(
    numbers == List.filled_by(question_count, i => "{i}"),
    "each question is there once, in order",
  )
}

// Uploads the longest question this many times, and confirms the answer for each. Returns the
// questionnaire's id.
fn confirm_often(api: web.Client, region: Str, count: Int, answer_id: Str) -> Text {
  form = upload_form(region, List.filled(count, region.pad_end(longest_question, '?')))
  id = call(api, "POST", "/questionnaires", form).at("id").text()
  confirmation = json.object().put("answer_id", answer_id).put("is_reusable", false).finish()
  _ = tasks.map(claim_all(api), max_tasks: 16, task_id => {
    _ = call(api, "POST", "/tasks/{task_id}/confirm", confirmation)
  })

  id
}

fn answers_in(api: web.Client, id: Str, field: Str) -> List<Text> {
  var values = List<Text>()
  reply = call(api, "GET", "/questionnaires/{id}/reply")
  for line in reply.at("lines").items() {
    values.push(line.at("parts").item(0).at("answer").at(field).text())
  }

  values
}

// Together, the confirmations are larger than the 64 MiB that one change to the store may write.
fn withdraw_popular_answer(api: web.Client) {
  first = call(api, "POST", "/questionnaires", upload_form("asia", ["Why?"])).at("id").text()
  _ = claim_all(api)
  answer_all(api)
  answer_id = answers_in(api, first, "id")[0]
  popular = List.filled_by(3, _ => confirm_often(api, "asia", question_count, answer_id))
  abroad = confirm_often(api, "africa", 1, answer_id)

  _ = call(api, "POST", "/answers/{answers_in(api, abroad, "id")[0]}/withdraw")
  check(answers_in(api, abroad, "status") == ["withdrawn"], "a lone copy is withdrawn")
  check(answers_in(api, first, "status") == ["valid"], "another region's is spared")

  _ = timed("withdrawal", () => call(api, "POST", "/answers/{answer_id}/withdraw"))
  for id in popular + [first] {
    check(answers_in(api, id, "status").all(it => it == "withdrawn"), "every copy is withdrawn")
  }
}

// Each of these withdrawals also covers more than one change may write.
fn withdraw_duplicates(api: web.Client, region: Str, form: Text) {
  asked = upload_form(region, List.filled(question_count, "Why?".pad_end(longest_question, '?')))
  ids = List.filled_by(3, _ => call(api, "POST", "/questionnaires", asked).at("id").text())
  _ = claim_all(api)
  answer_all(api)

  path: Url = "/answers/{answers_in(api, ids[0], "id")[0]}/withdraw"
  _ = timed("withdrawal of duplicates", () => call(api, "POST", path, form))
  for id in ids {
    check(
      answers_in(api, id, "status").all(it => it == "withdrawn"),
      "every duplicate is withdrawn",
    )
  }
}

fn main() {
  var server = start()
  api = log_in()
  withdraw_popular_answer(api)
  withdraw_duplicates(api, "arctic", `{"only_this_question":false}`)
  withdraw_duplicates(api, "pacific", `{"only_this_question":true}`)

  // This one is left whole, and fills the library.
  _ = upload(api, "eu", "fresh")
  _ = timed("claims", () => claim_all(api))
  timed("answers", () => answer_all(api))
  check_reply(api, upload(api, "eu", "reuse"))

  id = upload(api, "us", "confirm")
  _ = timed("progress", () => call(api, "GET", "/questionnaires/{id}"))
  _ = timed("recheck", () => call(api, "POST", "/questionnaires/{id}/recheck"))
  timed("splits", () => split_to_limit(api, claim_all(api)))
  timed("answers", () => answer_all(api))

  _ = exec.stop(server, :kill, 0s)
  server = timed("restart", () => start())
  check_reply(api, id)
  _ = timed("progress", () => call(api, "GET", "/questionnaires/{id}"))
  _ = timed("search", () => call(api, "GET", "/answers?containing=nowhere"))
  _ = timed("delete", () => call(api, "DELETE", "/questionnaires/{id}"))
  check(exec.stop(server, :term, 10s) is :exited(0), "the server stops cleanly")
}
