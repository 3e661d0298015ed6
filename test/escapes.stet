// The limits on text count its own bytes, and JSON may take six to write one. This takes the
// largest questionnaire through the built server with every text made of such a character.
import exec
import web
import ./office {
  answer_all, call, check, claim_all, log_in, longest_answer, longest_question, question_count,
  split, start, task_limit, timed, upload_form,
}

const costly = "\u{1}"

// Checks that a page has at least this many of the longest answers in it, without parsing it.
fn check_page(api: web.Client, path: Url, answer_count: Int) {
  response = api.request(path, web.Request { max_body: 1 << 30 })
  check(response.body.size > answer_count * 6 * longest_answer, "the page has every answer")
}

fn main() {
  server = start()
  api = log_in()
  questions = List.filled_by(question_count, i => "{i}".pad_end(longest_question, '\u{1}'))

  // This one fills the library, so that each of the next one's tasks has a suggestion.
  _ = timed("upload", () => call(api, "POST", "/questionnaires", upload_form("eu", questions)))
  _ = claim_all(api)
  answer_all(api, costly)

  id = call(api, "POST", "/questionnaires", upload_form("us", questions)).at("id").text()
  split_count = (task_limit - question_count) / 50
  for task_id in claim_all(api)[..split_count] { _ = split(api, task_id, copy questions[..50]) }

  timed("progress", () => check_page(api, "/questionnaires/{id}", task_limit - split_count))
  answer_all(api, costly)
  timed("reply", () => check_page(api, "/questionnaires/{id}/reply", task_limit - split_count))
  check(exec.stop(server, :term, 10s) is :exited(0), "the server stops cleanly")
}
