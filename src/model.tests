// Compares the server with a plain model of the spec.
import server/scenarios { day, Reply, TestClient, wait }
import ./office { answer, claim_ids, Office, pluck, split_ids, with_office }

with scenarios

// With so few wordings, products and experts, generated steps often meet on the same question.

type Wording = owner | address | backups
type Product = cloud | desktop
type Expert = eve | fay
type Work = answer_briefly | answer_for_long | pass | split(Wording, Wording) | keep

// In a turn, an expert claims a bundle, and then works on the first question that they hold.
type Step = upload(Product, Wording, Wording) | turn(Expert, Work) | wait_a_day
type Steps = List<Step> where it.size <= 24

data ModelAnswer { wording: Wording, product: Product, text: Text, author: Expert, last_day: Int }

// A question, or a part of one.
data ModelPart {
  upload: Int,
  line: Int,
  product: Product,
  wording: Wording,
  answer: ModelAnswer?,
  holder: Expert? = none,
  claimed_on: Int = 0,
  passed_by: List<Expert> = [],
}

data Model {
  today: Int = 0,
  uploads: List<(Text, List<Wording>)> = [],
  parts: List<ModelPart> = [],  // in the order of the replies
  answers: List<ModelAnswer> = [],
}

fn Model.reusable(self, wording: Wording, product: Product) -> ModelAnswer? {
  newest = try @answers.last_where(it => it.wording == wording and it.product == product)
  if @today <= newest.last_day { copy newest } else { none }
}

fn Model.upload(edit self, team: Office, product: Product, wordings: List<Wording>) {
  for line, wording in wordings {
    @parts.push(ModelPart {
      upload: @uploads.size,
      line,
      product,
      wording,
      answer: @reusable(wording, product),
    })
  }

  @uploads.push((team.upload(wordings.map(it => copy it.name), product.name), wordings))
}

// Returns how many questions the bundle has.
fn Model.claim_bundle(edit self, expert: Expert) -> Int {
  var upload: Int? = none, count = 0
  for edit part in @parts {
    is_held = part.holder is not none and @today < part.claimed_on + 3
    if part.answer is not none or is_held or part.passed_by.has(expert) { continue }
    if (upload else part.upload) != part.upload { break }
    upload = part.upload
    part.holder = expert
    part.claimed_on = @today
    count += 1
  }

  count
}

fn Model.work(edit self, team: Office, client: TestClient, expert: Expert, work: Work) {
  at = @parts.find_where(it => it.holder == expert) else return
  var part = @parts[at]
  progress = team.sam.get("/questionnaires/{@uploads[part.upload].0}")
  task_id = nth_unsplit_task(progress, @parts[..at].count(it => it.upload == part.upload))
  match work {
    :answer_briefly | :answer_for_long => {
      (text, days) = ("Answer {@answers.size}", if work is :answer_briefly { 1 } else { 3 })
      expect answer(client, task_id, text, days).status() == 201
      given = ModelAnswer {
        wording: part.wording,
        product: part.product,
        text,
        author: expert,
        last_day: @today + days - 1,
      }

      @answers.push(given)
      @parts[at] = ModelPart { ..part, answer: given, holder: none }
    }
    :pass => {
      expect office.pass(client, task_id).status() == 204
      @parts[at] = ModelPart { ..part, holder: none, passed_by: part.passed_by + [expert] }
    }
    :split(first, second) => {
      expect split_ids(client, task_id, [first.name, second.name]).size == 2
      _ = @parts.remove(at)
      for wording in [second, first] {
        reused = @reusable(wording, part.product)
        holder: Expert? = if reused is none { expert } else { none }
        @parts.insert(at, ModelPart { ..part, wording, answer: reused, holder, claimed_on: @today })
      }
    }
    :keep => {}
  }
}

fn nth_unsplit_task(progress: Reply, n: Int) -> Text {
  (ids, statuses) = (pluck(progress, "tasks", "id"), pluck(progress, "tasks", "status"))
  unsplit = List.filled_by(ids.size, i => i).filter(i => statuses[i] != "split")
  ids[unsplit[n]]
}

fn Model.expect_reply(self, team: Office, upload: Int) {
  (id, wordings) = @uploads[upload]
  (reply, parts) = (team.reply(id), @parts.filter(it => it.upload == upload))
  is_complete = parts.all(it => it.answer is some(given) and @today <= given.last_day)
  expect reply.json_at("is_complete") == "{is_complete}"
  expect pluck(reply, "lines", "number") == List.filled_by(wordings.size, i => "Q{i + 1}")

  for line, wording in wordings {
    expect reply.text_at("lines.{line}.question") == wording.name
    in_line = parts.filter(it => it.line == line)
    expect reply.int_at("lines.{line}.parts.size") == in_line.size
    for i, part in in_line {
      at = "lines.{line}.parts.{i}"
      expect reply.text_at("{at}.question") == part.wording.name
      if part.answer is some(given) {
        expect reply.text_at("{at}.answer.text") == given.text
        expect reply.text_at("{at}.answer.author") == given.author.name
      } else {
        expect reply.json_at("{at}.answer") == "null"
      }
    }
  }
}

test "the server agrees with a plain model" (steps: Steps) {
  set_time_limit(5m)
  with_office(team => {
    var model = Model {}
    model.upload(team, :cloud, [:owner, :address])
    for step in steps {
      match step {
        :upload(product, first, second) => model.upload(team, product, [first, second])
        :turn(expert, work) => {
          client = if expert is :eve { team.eve } else { team.fay }
          expect claim_ids(client, limit: 200).size == model.claim_bundle(expert)
          model.work(team, client, expert, work)
        }
        :wait_a_day => {
          wait(day)
          model.today += 1
        }
      }

      for upload in 0..model.uploads.size { model.expect_reply(team, upload) }
    }
  })
}
