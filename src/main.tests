// Tests of the whole server: who may use each route, generated requests, crashes, and a model.
import json
import tasks
import server/access_test { Customer }
import server/request_search
import server/scenarios { day, Reply, TestClient, wait }
import ./office { answer, claim_ids, log_in, Office, pluck, split_ids, with_office, with_server }

with scenarios

// Makes a salesperson and an expert, and sends each kind of write once, for the searches to vary.
fn set_up_team(name: Str) -> Customer {
  admin = log_in("admin")

  // Each team has its own subject, so that it doesn't claim the other's questions.
  _ = admin.put("/subjects/{name}", json.object().put("keywords", [name]).finish())
  seller = office.salesperson(admin, "{name}-seller")
  expert = office.expert(admin, "{name}-expert", [name])
  leaver = office.expert(admin, "{name}-leaver", [name])

  questions = List.filled_by(9, i => "{name} {i}?")
  id = seller.post("/questionnaires", office.upload_form(questions)).text_at("id")
  ids = claim_ids(expert, name)
  answer_id = answer(expert, ids[0], "An answer by {name}.", days: 1).text_at("id")
  _ = office.confirm(expert, ids[1], answer_id)
  _ = split_ids(expert, ids[2], [questions[0], "A part from {name}?"])
  _ = office.pass(expert, ids[3])
  _ = seller.post("/tasks/{ids[3]}/move", json.object().put("subject", name).finish())
  _ = expert.post("/tasks/{ids[4]}/release", "")
  _ = seller.post("/questionnaires/{id}/recheck", "")

  for_admin = "POST PUT DELETE /people/* /subjects/*"
  Customer {
    people: [admin, seller, expert],
    refused: [
      (seller, for_admin),
      (seller, "POST /bundles /answers/* /tasks/* except /tasks/:id/move"),
      (expert, for_admin),
      (expert, "POST DELETE /questionnaires/* /tasks/:id/move"),
      (leaver, for_admin),
    ],
  }
}

test "each route refuses strangers, and colleagues whose job it isn't" {
  set_time_limit(5m)
  access_test.run(with_server, set_up_team, [:shared("/*")])
}

test "no sequence of requests breaks a rule" (seed: request_search.Seed) {
  set_time_limit(5m)
  request_search.run(with_server, seed, set_up_team)
}

fn post_once(client: TestClient, path: Str, body: Str) -> Reply {
  client.with_header("idempotency-key", "key-{path}").post(path, body)
}

test "whatever fails, acknowledged work is kept, and a retry doesn't do it twice" {
  set_time_limit(5m)
  with_office(team => {
    id = team.upload(["A?", "B and C?", "D?"])
    ids = claim_ids(team.eve)
    writes: List<(TestClient, Text, Text)> = [
      (team.sam, "/questionnaires", office.upload_form(["E?", "F?"])),
      (team.eve, "/tasks/{ids[0]}/answer", `{"text":"Yes."}`),
      (team.eve, "/tasks/{ids[1]}/split", `{"parts":["B?","C?"]}`),
      (team.eve, "/tasks/{ids[2]}/pass", `{}`),
    ]

    firsts =
      simulate(() => tasks.map(writes, ((client, path, body)) => post_once(client, path, body)))
    for i, (client, path, body) in writes {
      retry = post_once(client, path, body)
      expect retry.status() == if i == 3 { 204 } else { 201 }
      if firsts[i].end is :status(201) { expect retry.body == firsts[i].body }
    }

    listed = pluck(team.sam.get("/questionnaires"), "questionnaires", "id")
    expect listed.size == 2 and team.column(listed[0], "question") == ["E?", "F?"]
    expect team.column(id, "status") == ["answered", "split", "claimed", "claimed", "waiting"]
    expect team.sam.get("/questionnaires/{id}").json_at("tasks.4.passed_by") == `["eve"]`
  })
}

// ## A plain model of the spec
// With so few wordings, products and experts, generated steps often meet on the same question.

type Wording = owner | address | backups
type Product = cloud | desktop
type Expert = eve | fay
type Work = answer_briefly | answer_for_long | pass | split(Wording, Wording) | keep

// In a turn, an expert claims a bundle, and then works on the first question that they hold.
type Step = upload(Product, Wording, Wording) | turn(Expert, Work) | wait_a_day
type Steps = List<Step> where it.size <= 24

data ModelAnswer { wording: Wording, product: Product, text: Text, author: Expert, last_day: Int }

// A question, or a part of one.
data ModelPart {
  upload: Int,
  line: Int,
  product: Product,
  wording: Wording,
  answer: ModelAnswer?,
  holder: Expert? = none,
  claimed_on: Int = 0,
  passed_by: List<Expert> = [],
}

data Model {
  today: Int = 0,
  uploads: List<(Text, List<Wording>)> = [],
  parts: List<ModelPart> = [],  // in the order of the replies
  answers: List<ModelAnswer> = [],
}

fn Model.reusable(self, wording: Wording, product: Product) -> ModelAnswer? {
  newest = try @answers.last_where(it => it.wording == wording and it.product == product)
  if @today <= newest.last_day { copy newest } else { none }
}

fn Model.upload(edit self, team: Office, product: Product, wordings: List<Wording>) {
  for line, wording in wordings {
    @parts.push(ModelPart {
      upload: @uploads.size,
      line,
      product,
      wording,
      answer: @reusable(wording, product),
    })
  }

  @uploads.push((team.upload(wordings.map(it => copy it.name), product.name), wordings))
}

// Returns how many questions the bundle has.
fn Model.claim_bundle(edit self, expert: Expert) -> Int {
  var upload: Int? = none, count = 0
  for edit part in @parts {
    is_held = part.holder is not none and @today < part.claimed_on + 3
    if part.answer is not none or is_held or part.passed_by.has(expert) { continue }
    if (upload else part.upload) != part.upload { break }
    upload = part.upload
    part.holder = expert
    part.claimed_on = @today
    count += 1
  }

  count
}

fn Model.work(edit self, team: Office, client: TestClient, expert: Expert, work: Work) {
  at = @parts.find_where(it => it.holder == expert) else return
  var part = @parts[at]
  progress = team.sam.get("/questionnaires/{@uploads[part.upload].0}")
  task_id = nth_unsplit_task(progress, @parts[..at].count(it => it.upload == part.upload))
  match work {
    :answer_briefly | :answer_for_long => {
      (text, days) = ("Answer {@answers.size}", if work is :answer_briefly { 1 } else { 3 })
      expect answer(client, task_id, text, days).status() == 201
      given = ModelAnswer {
        wording: part.wording,
        product: part.product,
        text,
        author: expert,
        last_day: @today + days - 1,
      }

      @answers.push(given)
      @parts[at] = ModelPart { ..part, answer: given, holder: none }
    }
    :pass => {
      expect office.pass(client, task_id).status() == 204
      @parts[at] = ModelPart { ..part, holder: none, passed_by: part.passed_by + [expert] }
    }
    :split(first, second) => {
      expect split_ids(client, task_id, [first.name, second.name]).size == 2
      _ = @parts.remove(at)
      for wording in [second, first] {
        reused = @reusable(wording, part.product)
        holder: Expert? = if reused is none { expert } else { none }
        @parts.insert(at, ModelPart { ..part, wording, answer: reused, holder, claimed_on: @today })
      }
    }
    :keep => {}
  }
}

fn nth_unsplit_task(progress: Reply, n: Int) -> Text {
  (ids, statuses) = (pluck(progress, "tasks", "id"), pluck(progress, "tasks", "status"))
  unsplit = List.filled_by(ids.size, i => i).filter(i => statuses[i] != "split")
  ids[unsplit[n]]
}

fn Model.expect_reply(self, team: Office, upload: Int) {
  (id, wordings) = @uploads[upload]
  (reply, parts) = (team.reply(id), @parts.filter(it => it.upload == upload))
  is_complete = parts.all(it => it.answer is some(given) and @today <= given.last_day)
  expect reply.json_at("is_complete") == "{is_complete}"
  expect pluck(reply, "lines", "number") == List.filled_by(wordings.size, i => "Q{i + 1}")

  for line, wording in wordings {
    expect reply.text_at("lines.{line}.question") == wording.name
    in_line = parts.filter(it => it.line == line)
    expect reply.int_at("lines.{line}.parts.size") == in_line.size
    for i, part in in_line {
      at = "lines.{line}.parts.{i}"
      expect reply.text_at("{at}.question") == part.wording.name
      if part.answer is some(given) {
        expect reply.text_at("{at}.answer.text") == given.text
        expect reply.text_at("{at}.answer.author") == given.author.name
      } else {
        expect reply.json_at("{at}.answer") == "null"
      }
    }
  }
}

test "the server agrees with a plain model" (steps: Steps) {
  set_time_limit(5m)
  with_office(team => {
    var model = Model {}
    model.upload(team, :cloud, [:owner, :address])
    for step in steps {
      match step {
        :upload(product, first, second) => model.upload(team, product, [first, second])
        :turn(expert, work) => {
          client = if expert is :eve { team.eve } else { team.fay }
          expect claim_ids(client, limit: 200).size == model.claim_bundle(expert)
          model.work(team, client, expert, work)
        }
        :wait_a_day => {
          wait(day)
          model.today += 1
        }
      }

      for upload in 0..model.uploads.size { model.expect_reply(team, upload) }
    }
  })
}
