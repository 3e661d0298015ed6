// Helpers for the scripts that run the built server.
import exec
import json { Json }
import settings
import tasks
import web

pub const question_count = 2_000
pub const task_limit = 5_000
pub const longest_question = 4_000
pub const longest_answer = 8_000

data Question is Json { number: Text, text: Text, follows: Text? }

pub fn start() -> exec.Child {
  program = settings.program("PROGRAM") else panic("PROGRAM isn't set")
  options = exec.Start {
    output: :pipe,
    overrides: exec.any_environment(),
    settings: [
      exec.EnvVar { name: "ADMIN_NAME", value: "admin" },
      exec.EnvVar { name: "ADMIN_PASSWORD", value: "a long password" },
    ],
  }

  :started(server) = exec.start(program, options) else panic("the server didn't start")
  if Exec.stream(server, :output)?.next() is none { panic("the server didn't start") }
  server
}

pub fn call(api: web.Client, method: Str, path: Url, body: Text = "") -> json.Doc {
  request = web.Request {
    method,
    body: :bytes("application/json", body.bytes),
    max_body: 200 << 20,
  }

  response = api.request(path, request)
  json.parse(if response.body.is_empty() { "null".bytes } else { response.body })
}

// Signs in as the admin, and makes them a salesperson and an expert too.
pub fn log_in() -> web.Client {
  url = settings.url("URL") else panic("URL isn't set")
  var api = web.Client { site: web.site(url), timeout: 120s }
  admin = call(api, "POST", "/login", `{"name":"admin","password":"a long password"}`)
  api.auth = web.bearer_from_secret(admin.at("token").text(), url)
  _ = call(
    api,
    "PUT",
    "/people/{admin.at("id").text()}",
    `{"is_salesperson":true,"subjects":["general"]}`,
  )

  api
}

pub fn timed<T: Owned, E>(what: Str, action: fn() -> T fails E) -> T {
  began = Clock.monotonic()
  result = action()
  Console.print("{what}: {(Clock.monotonic() - began).ms()} ms")
  result
}

pub fn check(holds: Bool, what: Str) {
  if not holds { panic("it isn't true that {what}") }
}

// These all share half of their words, which is hard work for the comparison of wording.
pub fn long_question(number: Int) -> Text {
  words = List.filled_by(500, i => if i % 2 == 0 { "w{i}" } else { "q{number}x{i}" })
  words.join(" ").first_bytes(longest_question - 1).pad_end(longest_question, '?')
}

pub fn upload_form(region: Str, texts: [Text]) -> Text { chained_form(region, texts, _ => none) }

// `lead_of` gives the position of each question's lead.
pub fn chained_form(region: Str, texts: [Text], lead_of: fn(Int) -> Int?) -> Text {
  json.object()
    .put("buyer", "Acme")
    .put("product", "cloud")
    .put("region", region)
    .put("questions", List.filled_by(texts.size, i => Question {
      number: "{i}",
      text: texts[i],
      follows: lead_of(i).map(lead => "{lead}"),
    }))
    .finish()
}

pub fn claim_all(api: web.Client) -> List<Text> {
  var ids = List<Text>()
  loop {
    bundle = call(api, "POST", "/bundles", `{"subject":"general","limit":200}`)
    if bundle.at("questionnaire").at("id").opt_text() is none { return ids }
    for task in bundle.at("tasks").items() { ids.push(task.at("id").text()) }
  }
}

pub fn answer_all(api: web.Client, filler: Str = "a") {
  form = json.object().put("text", filler.repeat(longest_answer)).finish()
  loop {
    page = call(api, "GET", "/tasks?limit=200")
    var ids = List<Text>()
    for task in page.at("tasks").items() { ids.push(task.at("id").text()) }
    if ids.is_empty() { return }
    _ = tasks.map(ids, max_tasks: 16, id => { _ = call(api, "POST", "/tasks/{id}/answer", form) })
  }
}

// Splits a task, and returns the id of its first part.
pub fn split(api: web.Client, id: Str, parts: List<Text>) -> Text {
  form = json.object().put("parts", parts).finish()
  call(api, "POST", "/tasks/{id}/split", form).at("tasks").item(0).at("id").text()
}
