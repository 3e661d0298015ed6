// Has an expert take the follow-ups with their answer, where there's most to sort and most to send.
import exec
import json
import web
import ./office {
  answer_all, call, chained_form, check, claim_all, log_in, long_question, longest_answer,
  question_count, split, start, task_limit, timed,
}

// Every question follows the first.
fn upload(api: web.Client, region: Str, count: Int) -> Text {
  questions = List.filled_by(count, long_question)
  form = chained_form(region, questions, i => if i > 0 { 0 } else { none })
  call(api, "POST", "/questionnaires", form).at("id").text()
}

fn parts(count: Int) -> List<Text> { List.filled_by(count, i => long_question(i + 1)) }

// Claims the only question that isn't blocked, and answers it.
fn answer_lead(api: web.Client, text: Str, is_taking: Bool) -> json.Doc {
  [id] = claim_all(api) else panic("only the lead is offered")
  form = json.object().put("text", text).put("take_follow_ups", is_taking).finish()
  what = if is_taking { "answer, taking" } else { "answer" }
  timed(what, () => call(api, "POST", "/tasks/{id}/answer", form))
}

fn release_all(api: web.Client) {
  id = call(api, "GET", "/people").at("people").item(0).at("id").text()
  _ = call(api, "PUT", "/people/{id}", `{"is_salesperson":true,"subjects":[]}`)
  _ = call(api, "PUT", "/people/{id}", `{"is_salesperson":true,"subjects":["general"]}`)
}

fn reopen(api: web.Client, id: Str, answer: json.Doc) {
  _ = call(api, "POST", "/answers/{answer.at("id").text()}/withdraw")
  _ = timed("recheck", () => call(api, "POST", "/questionnaires/{id}/recheck"))
}

// Puts answers to a questionnaire's follow-ups in the library, and then reopens its lead.
fn fill_library(api: web.Client, region: Str, count: Int) -> Text {
  id = upload(api, region, count)
  first = answer_lead(api, "Yes.", false)
  _ = claim_all(api)
  answer_all(api)
  reopen(api, id, first)
  id
}

// The questionnaire gets all the tasks that it may. Even with only 500 answers in the library,
// finding their suggestions takes longer than a change may.
fn suggest_most(api: web.Client) {
  _ = call(api, "DELETE", "/questionnaires/{fill_library(api, "eu", 500)}")
  id = upload(api, "us", question_count)
  first = answer_lead(api, "No.", false)
  split_count = (task_limit - question_count) / 50
  for task_id in claim_all(api)[..split_count] { _ = split(api, task_id, parts(50)) }
  release_all(api)
  reopen(api, id, first)

  last = answer_lead(api, "Yes.", true).at("follow_ups").item(24)
  check(last.at("question").text() == long_question(25), "the first 25 are taken")
  check(last.at("suggestion").at("region").text() == "eu", "they have suggestions")
  waiting = call(api, "GET", "/queue").at("subjects").item(0).at("questions").int()
  check(waiting == task_limit - split_count - 1 - 25, "the rest are waiting")
  _ = call(api, "DELETE", "/questionnaires/{id}")
}

fn reuse_most(api: web.Client) {
  id = fill_library(api, "africa", question_count)
  check(answer_lead(api, "Yes.", true).at("follow_ups").json() == "[]", "none is left to take")
  check(call(api, "GET", "/questionnaires/{id}/reply").at("is_complete").bool(), "all are reused")
}

// The lead has 98 parts, which is all that it may, and their answers are all characters that JSON
// escapes.
fn send_most(api: web.Client) {
  _ = upload(api, "asia", 26)
  last_id = split(api, split(api, claim_all(api)[0], parts(50)), parts(49))
  _ = call(api, "POST", "/tasks/{last_id}/release")
  answer_all(api, "\u{1}")
  last = answer_lead(api, "\u{1}".repeat(longest_answer), true).at("follow_ups").item(24)
  check(last.at("lead_answers").item(97).opt_text() is not none, "each has all its lead's answers")
}

fn main() {
  server = start()
  api = log_in()
  suggest_most(api)
  reuse_most(api)
  send_most(api)
  check(exec.stop(server, :term, 10s) is :exited(0), "the server stops cleanly")
}
