// Takes the largest contexts, and the most chains of follow-ups, through the built server.
import exec
import json
import web
import ./office {
  answer_all, call, chained_form, check, claim_all, log_in, longest_question, question_count, split,
  start, timed,
}

// Each is a number, and then one word that fills the longest question.
fn padded_questions(first_number: Int, count: Int) -> List<Text> {
  List.filled_by(count, i => "{first_number + i} ".pad_end(longest_question, 'q'))
}

fn upload(api: web.Client, region: Str, lead_of: fn(Int) -> Int?) -> Text {
  form = chained_form(region, padded_questions(0, question_count), lead_of)
  timed("upload", () => call(api, "POST", "/questionnaires", form)).at("id").text()
}

fn count_tasks(api: web.Client, id: Str, status: Str) -> Int {
  var count = 0
  progress = timed("progress", () => call(api, "GET", "/questionnaires/{id}"))
  for task in progress.at("tasks").items() {
    if task.at("status").text() == status { count += 1 }
  }

  count
}

fn reply(api: web.Client, id: Str) -> json.Doc {
  timed("reply", () => call(api, "GET", "/questionnaires/{id}/reply"))
}

fn recheck(api: web.Client, id: Str) {
  _ = timed("recheck", () => call(api, "POST", "/questionnaires/{id}/recheck"))
}

// Three leads have 98 parts each, which is all that they may, and every other question is below
// them.
fn share_largest_context(api: web.Client) {
  id = upload(api, "eu", i => if i > 0 { min(i - 1, 2) } else { none })
  for _ in 0..3 {
    first_part = split(api, claim_all(api)[0], padded_questions(0, 50))
    _ = split(api, first_part, padded_questions(50, 49))
    answer_all(api)
  }

  form = `{"subject":"general","limit":200}`
  bundle = timed("bundle", () => call(api, "POST", "/bundles", form))
  last_answer = bundle.at("tasks").item(199).at("lead_answers").item(97)
  check(last_answer.opt_text() is not none, "a bundle has all of its lead's answers")
  timed("answers", () => answer_all(api))
  check(count_tasks(api, id, "waiting") == question_count - 203, "the others are waiting")

  first_id = reply(api, id).at("lines").item(0).at("parts").item(0).at("answer").at("id").text()
  _ = call(api, "POST", "/answers/{first_id}/withdraw")
  check(count_tasks(api, id, "outdated") == 1 + 2 * 98 + 200, "all that's below it is stale")
  recheck(api, id)
  check(count_tasks(api, id, "blocked") == 2 * 98 + question_count - 3, "and then it's blocked")
  check(claim_all(api).size == 1, "only the lead's part is offered")
  answer_all(api)
  _ = call(api, "DELETE", "/questionnaires/{id}")
}

fn in_fours(position: Int) -> Int? {
  if position % 4 > 0 { position - 1 } else { none }
}

fn reuse_longest_chains(api: web.Client) {
  (_, second) = (upload(api, "us", in_fours), upload(api, "us", in_fours))

  // Bundles come from the older one, which has 500 questions at each depth.
  for _ in 0..4 {
    for _ in 0..5 {
      _ = call(api, "POST", "/bundles", `{"subject":"general","limit":100}`)
    }

    answer_all(api)
  }

  recheck(api, second)
  for id in [second, upload(api, "us", in_fours)] {
    check(reply(api, id).at("is_complete").bool(), "one request reuses every chain")
  }
}

fn main() {
  server = start()
  api = log_in()
  share_largest_context(api)
  reuse_longest_chains(api)
  check(exec.stop(server, :term, 10s) is :exited(0), "the server stops cleanly")
}
