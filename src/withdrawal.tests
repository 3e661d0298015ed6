import error
import json { Json }
import random
import tasks
import server/saved_state
import server/scenarios { day, Reply, TestClient, wait }
import ./answer { Answer, Confirmation, Scope, Signature, Standing }
import ./context { no_context }
import ./office { claim_ids, confirm, Office, with_office }
import ./state { admin_role }

with scenarios

test "a withdrawn answer isn't reused, suggested or confirmed, and its replies aren't complete" {
  with_office(team => {
    answer_id = team.approve("Are you certified?", "Yes.").text_at("id")
    (reusing, waiting) =
      (team.ask(["Are you certified?"]), team.ask(["Are you certified?"], region: "us"))
    path = "/answers/{answer_id}/withdraw"
    expect each(team.sam, office.expert(team.admin, "gus", ["general"])).post(path, "").status()
      == 403
    expect each(team.fay, team.admin).post(path, "").status() == 204

    expect team.sam.get("/answers").int_at("answers.size") == 0
    expect not reusing.is_complete()
    expect reusing.reply().text_at("lines.0.parts.0.answer.status") == "withdrawn"
    expect not waiting.progress().contains("suggestion")
    expect confirm(team.fay, claim_ids(team.fay)[0], answer_id).status() == 409
    expect team.ask(["Are you certified?"]).column("sorted_as") == ["fresh"]
  })
}

test "withdrawing an answer withdraws its confirmations, but only for its product and region" {
  with_office(team => {
    answer_id = team.approve("Are you certified?", "Yes.").text_at("id")
    _ = team.approve("Do you make backups?", "Yes.")
    (here, abroad) =
      (team.ask(["Is it certified?"]), team.ask(["Are you certified?"], region: "us"))
    for _ in 0..2 {
      expect confirm(team.fay, claim_ids(team.fay)[0], answer_id).status() == 201
    }

    expect team.eve.post("/answers/{answer_id}/withdraw", "").status() == 204
    expect here.column("status") == ["outdated"]
    expect abroad.column("status") == ["answered"]
    expect team.ask(["Do you make backups?"]).column("status") == ["answered"]
  })
}

test "withdrawn words don't come back from their confirmation for another region" {
  with_office(team => {
    asked: Text = "Are you certified?"
    answer_id = team.approve(asked, "Yes.").text_at("id")
    _ = team.ask([asked], region: "us")
    copy_id = confirm(team.fay, claim_ids(team.fay)[0], answer_id).text_at("id")
    expect team.eve.post("/answers/{answer_id}/withdraw", "").status() == 204

    acme = team.ask([asked])
    task_id = claim_ids(team.fay)[0]
    expect confirm(team.fay, task_id, copy_id).status() == 409
    expect acme.column("sorted_as") == ["fresh"]

    // An expert can still write them afresh, under their own name, or confirm them elsewhere.
    expect office.answer(team.fay, task_id, "Yes.").text_at("author") == "fay"
    _ = team.ask([asked], product: "desktop")
    expect confirm(team.fay, claim_ids(team.fay)[0], copy_id).status() == 201
  })
}

test "a suggestion from another region goes once its words are withdrawn for the task's own" {
  with_office(team => {
    answer_id = team.approve("Are you certified?", "Yes.").text_at("id")
    acme = team.ask(["Are you certified?", "Are you certified?"], region: "us")
    copy_id = confirm(team.fay, claim_ids(team.fay)[0], answer_id).text_at("id")
    expect team.fay.post("/answers/{copy_id}/withdraw", "").status() == 204
    expect not acme.progress().contains("suggestion")
  })
}

test "someone who has left an answer's subject can withdraw it only if they approved it" {
  with_office(team => {
    original_id = team.approve("Are you certified?", "Yes.").text_at("id")
    _ = team.ask(["Are you certified?"], region: "us")
    copy_id = confirm(team.fay, claim_ids(team.fay)[0], original_id).text_at("id")
    for name in ["eve", "fay"] {
      path = "/people/{office.person_id(team.admin, name)}"
      expect team.admin.put(path, `{"is_salesperson":false,"subjects":[]}`).status() == 204
    }

    expect team.eve.post("/answers/{copy_id}/withdraw", "").status() == 403
    expect team.fay.post("/answers/{original_id}/withdraw", "").status() == 403
    expect team.fay.post("/answers/{copy_id}/withdraw", "").status() == 403
    expect team.fay.post("/answers/{copy_id}/withdraw", narrowly).status() == 204
    expect team.eve.post("/answers/{original_id}/withdraw", "").status() == 204
  })
}

test "a withdrawal of more than a batch that's cut short isn't shown as done, and can be repeated" {
  set_time_limit(5m)
  with_office(team => {
    answer_id = team.approve("Are you certified?", "Yes.").text_at("id")
    acme = team.ask(List.filled_by(batch_size + 1, i => "Q{i}?"))
    for _ in 0..=batch_size / 200 {
      for task_id in claim_ids(team.fay, limit: 200) {
        expect confirm(team.fay, task_id, answer_id).status() == 201
      }
    }

    path = "/answers/{answer_id}/withdraw"
    expect team.sam.post(path, "").status() == 403
    expect not acme.reply().contains("withdrawn")

    first = simulate(only: [:crash], () => team.eve.post(path, ""))
    is_listed = team.sam.get("/answers?containing=certified").int_at("answers.size") == 1
    if first.end is :status(204) { expect not is_listed }
    if is_listed { expect team.eve.post(path, "").status() == 204 }
    expect team.sam.get("/answers").int_at("answers.size") == 0
    expect not acme.reply().contains(`"valid"`)
  })
}

// ## Which answers a withdrawal reaches

const rest: Text = "Do you encrypt data at rest?"
const transit: Text = "Do you encrypt data in transit?"
const stored: Text = "Is stored data encrypted at rest?"
const words: Text = "Yes, with AES-256."

// Eve is an expert in security only, and Lee in legal only.
data Firm { admin: TestClient, sam: TestClient, eve: TestClient, lee: TestClient }

fn with_firm(scene: fn(Firm)) {
  office.with_server(() => {
    admin = office.log_in("admin")
    for subject in ["security", "legal"] {
      expect admin.put("/subjects/{subject}", `{}`).status() == 204
    }

    scene(Firm {
      admin,
      sam: office.salesperson(admin, "sam"),
      eve: office.expert(admin, "eve", ["security"]),
      lee: office.expert(admin, "lee", ["legal"]),
    })
  })
}

data Asked is Json { number: Text = "1", text: Text, subject: Text }

// A buyer's questionnaire of one question, and the expert in its subject.
data Buyer { sam: TestClient, expert: TestClient, path: Text, subject: Text }

fn Firm.ask(self, question: Str, region: Str = "eu", subject: Str = "security") -> Buyer {
  form = json.object()
    .put("buyer", "Acme")
    .put("product", "cloud")
    .put("region", region)
    .put("questions", List.filled(1, Asked { text: question, subject }))
  id = @sam.post("/questionnaires", form.finish()).text_at("id")
  expert = if subject == "legal" { @lee } else { @eve }
  Buyer { sam: @sam, expert, path: "/questionnaires/{id}", subject }
}

fn Buyer.task(self, field: Str) -> Text { @sam.get(@path).text_at("tasks.0.{field}") }

fn Buyer.work(self, action: Str, form: Str) -> Reply {
  while not claim_ids(@expert, @subject).is_empty() {}
  @expert.post("/tasks/{@task("id")}/{action}", form)
}

// Has the expert type an answer, and returns its id.
fn Buyer.write(self, text: Str = words, is_reusable: Bool = true, days: Int = 365) -> Text {
  form = json.object().put("text", text).put("is_reusable", is_reusable).put("valid_for_days", days)
  @work("answer", form.finish()).text_at("id")
}

fn Buyer.confirm(self, answer_id: Str) -> Reply {
  @work("confirm", json.object().put("answer_id", answer_id).finish())
}

fn Buyer.recheck(self) { expect @sam.post("{@path}/recheck", "").status() == 200 }

// The status of the answer in the buyer's reply, which is complete only if that's valid.
fn Buyer.status(self) -> Text {
  reply = @sam.get("{@path}/reply")
  status = reply.text_at("lines.0.parts.0.answer.status")
  expect reply.json_at("is_complete") == "{status == "valid"}"
  status
}

fn all_are(status: Str, buyers: [Buyer]) -> Bool { buyers.all(it => it.status() == status) }

fn take_back(client: TestClient, answer_id: Str, form: Str = "") -> Reply {
  client.post("/answers/{answer_id}/withdraw", form)
}

test "a withdrawal reaches the same words typed twice, but a repeat spares them written afresh" {
  with_firm(firm => {
    (acme, birch) = (firm.ask(rest), firm.ask(rest))
    (acmes, birchs) = (acme.write(), birch.write())
    cedar = firm.ask(stored)
    expect cedar.confirm(acmes).status() == 201
    expect take_back(firm.eve, birchs).status() == 204
    expect all_are("withdrawn", [acme, birch, cedar])
    expect firm.sam.get("/answers").int_at("answers.size") == 0

    acme.recheck()
    afresh = acme.write()
    expect take_back(firm.eve, each(birchs, acmes)).status() == 204
    expect acme.status() == "valid"
    expect take_back(firm.eve, afresh).status() == 204
    expect acme.status() == "withdrawn"
  })
}

test "other words, another region's and a single buyer's aren't duplicates" {
  (text, is_reusable, region) =
    each(("Yes, with AES-128.", true, "eu"), (words, false, "eu"), (words, true, "us"))
  with_firm(firm => {
    (acme, birch) = (firm.ask(rest, region), firm.ask(rest))
    _ = acme.write(text, is_reusable)
    expect take_back(firm.eve, birch.write()).status() == 204
    expect acme.status() == "valid" and birch.status() == "withdrawn"
  })
}

test "a single buyer's answer has no duplicates, even once it's withdrawn" {
  with_firm(firm => {
    (acme, birch) = (firm.ask(rest), firm.ask(rest))
    _ = acme.write()
    birchs = birch.write(is_reusable: false)
    for _ in 0..2 { expect take_back(firm.eve, birchs).status() == 204 }
    expect acme.status() == "valid" and birch.status() == "withdrawn"
  })
}

test "a duplicate may have expired, and be another expert's" {
  with_firm(firm => {
    (acme, birch) = (firm.ask(rest, subject: "legal"), firm.ask(rest))
    _ = acme.write(days: 1)
    wait(day)
    expect take_back(firm.eve, birch.write()).status() == 204
    expect acme.status() == "withdrawn"
  })
}

test "a withdrawal reaches its copies' duplicates and their confirmations, and no further" {
  with_firm(firm => {
    (named, copied, twin) = (firm.ask(rest), firm.ask(stored), firm.ask(stored))
    (twins_copy, beyond, abroad) = (firm.ask(transit), firm.ask(transit), firm.ask(transit, "us"))
    (named_id, twin_id) = (named.write(), twin.write())
    expect copied.confirm(named_id).status() == 201
    last_id = twins_copy.confirm(twin_id).text_at("id")
    expect abroad.confirm(twin_id).status() == 201
    _ = beyond.write()

    expect take_back(firm.eve, named_id).status() == 204
    expect all_are("withdrawn", [named, copied, twin, twins_copy])
    expect all_are("valid", [beyond, abroad])

    // An answer that went with another still has duplicates of its own.
    expect take_back(firm.eve, last_id).status() == 204
    expect beyond.status() == "withdrawn" and abroad.status() == "valid"
  })
}

test "a duplicate that's a confirmation takes what was confirmed from it, but not its original" {
  with_firm(firm => {
    (first, sibling) = (firm.ask(stored), firm.ask(transit))
    (acme, birch, cedar) = (firm.ask(rest), firm.ask(rest), firm.ask("Is it encrypted?"))
    original_id = first.write()
    duplicate_id = acme.confirm(original_id).text_at("id")
    expect sibling.confirm(original_id).status() == 201
    expect cedar.confirm(duplicate_id).status() == 201

    expect take_back(firm.eve, birch.write()).status() == 204
    expect all_are("withdrawn", [acme, birch, cedar])
    expect all_are("valid", [first, sibling])
  })
}

// ## Withdrawing for only one question

const narrowly: Text = `{"only_this_question": true}`

test "a slip can be undone for its question alone, and a plain withdrawal then reaches the rest" {
  with_firm(firm => {
    acme = firm.ask(rest)
    good_id = acme.write()
    (birch, cedar) = (firm.ask(rest), firm.ask(transit))
    slip_id = cedar.confirm(good_id).text_at("id")
    expect take_back(firm.eve, slip_id, narrowly).status() == 204
    expect all_are("valid", [acme, birch]) and cedar.status() == "withdrawn"

    cedar.recheck()
    expect cedar.task("sorted_as") == "fresh"
    expect not firm.sam.get(cedar.path).contains("suggestion")
    for answer_id in [good_id, slip_id] {
      refusal = cedar.confirm(answer_id)
      expect refusal.status() == 409 and refusal.text_at("error") == "withdrawn"
    }

    (again, similar) = (firm.ask(rest), firm.ask(stored))
    expect again.task("sorted_as") == "reuse" and similar.task("suggestion.id") == good_id
    expect similar.confirm(good_id).status() == 201

    expect take_back(firm.eve, slip_id).status() == 204
    expect all_are("withdrawn", [acme, birch, again, similar])
    expect firm.sam.get("{cedar.path}/reply").json_at("is_complete") == "false"
  })
}

test "a slip that was made twice is undone for both buyers" {
  with_firm(firm => {
    acme = firm.ask(rest)
    good_id = acme.write()
    (birch, cedar) = (firm.ask(transit), firm.ask(transit))
    expect birch.confirm(good_id).status() == 201
    expect take_back(firm.eve, cedar.confirm(good_id).text_at("id"), narrowly).status() == 204
    expect all_are("withdrawn", [birch, cedar]) and acme.status() == "valid"
  })
}

test "an undone slip is no longer suggested there, but is for another region, and others are" {
  with_firm(firm => {
    good_id = firm.ask(rest).write()
    (birch, cedar) = (firm.ask(transit), firm.ask(transit))
    expect birch.task("suggestion.id") == good_id
    expect take_back(firm.eve, cedar.confirm(good_id).text_at("id"), narrowly).status() == 204
    expect not firm.sam.get(birch.path).contains("suggestion")

    abroad = firm.ask(transit, "us")
    expect abroad.task("suggestion.id") == good_id
    copy_id = abroad.confirm(good_id).text_at("id")
    expect birch.confirm(copy_id).text_at("error") == "withdrawn"

    less_close_id = firm.ask("Do you encrypt data on laptops?").write("Yes, with LUKS.")
    expect firm.ask(transit).task("suggestion.id") == less_close_id
  })
}

test "an original can be withdrawn for its own question, and its confirmations stay in use" {
  with_firm(firm => {
    (acme, birch, cedar) = (firm.ask(rest), firm.ask(stored), firm.ask(transit))
    original_id = acme.write()
    copy_id = birch.confirm(original_id).text_at("id")
    expect take_back(firm.eve, original_id, narrowly).status() == 204
    expect acme.status() == "withdrawn" and all_are("valid", [birch, firm.ask(stored)])
    expect firm.ask(rest).confirm(copy_id).text_at("error") == "withdrawn"
    expect cedar.confirm(copy_id).status() == 201
  })
}

test "words written after a narrow withdrawal outlast its repeat, but not a first plain one" {
  with_firm(firm => {
    acme = firm.ask(rest)
    wrong_id = acme.write()
    for form in [narrowly, ""] {
      expect take_back(firm.eve, wrong_id, form).status() == 204
      expect acme.status() == "withdrawn"
      acme.recheck()
      _ = acme.write()
      for repeat in [form, narrowly] {
        expect take_back(firm.eve, wrong_id, repeat).status() == 204
        expect acme.status() == "valid"
      }
    }
  })
}

test "no body, an empty one and false all mean a plain withdrawal, and anything else is refused" {
  with_firm(firm => {
    (acme, birch) = (firm.ask(rest), firm.ask(stored))
    copy_id = birch.confirm(acme.write()).text_at("id")
    for value in [`"yes"`, `"true"`, "1", "0", "null", "[]"] {
      expect take_back(firm.eve, copy_id, "\{\"only_this_question\": {value}}").status() == 400
    }

    for form in [`{"only_this_questoin": true}`, "true", "null", "[]", "only_this_question"] {
      expect take_back(firm.eve, copy_id, form).status() == 400
    }

    expect all_are("valid", [acme, birch])
    plainly = each("", `{}`, `{"only_this_question": false}`)
    expect take_back(firm.eve, copy_id, plainly).status() == 204
    expect all_are("withdrawn", [acme, birch])
  })
}

// ## The same words, typed separately

const rot13: Text = "Yes, with ROT13."

fn Buyer.has_suggestion(self) -> Bool { @sam.get(@path).contains("suggestion") }

fn is_kept_out(reply: Reply) -> Bool {
  reply.status() == 409 and reply.text_at("error") == "withdrawn"
}

test "withdrawn words don't come back from another region, but may be typed afresh" {
  with_firm(firm => {
    (acme, birch) = (firm.ask(rest), firm.ask(rest, "us"))
    (eu_id, us_id) = (acme.write(rot13), birch.write(rot13))
    expect take_back(firm.eve, eu_id, each("", narrowly)).status() == 204
    acme.recheck()
    cedar = firm.ask(rest)
    expect acme.task("sorted_as") == "fresh" and not acme.has_suggestion()
    expect is_kept_out(acme.confirm(us_id)) and is_kept_out(acme.confirm(eu_id))

    afresh_id = acme.write(rot13)
    expect cedar.task("suggestion.id") == afresh_id
    expect is_kept_out(cedar.confirm(us_id))
    expect cedar.confirm(afresh_id).status() == 201
    expect firm.ask(transit).confirm(us_id).status() == 201
  })
}

test "a task that had them as its suggestion shows none, and a recheck finds the next best" {
  with_firm(firm => {
    same_id = firm.ask(rest, "us").write(rot13)
    other_id = firm.ask(transit, "asia").write()
    (acme, birch) = (firm.ask(rest), firm.ask(rest))
    expect birch.task("suggestion.id") == same_id
    form = json.object().put("text", rot13).finish()
    task_id = claim_ids(firm.eve, limit: 1)[0]
    eu_id = firm.eve.post("/tasks/{task_id}/answer", form).text_at("id")
    expect take_back(firm.eve, eu_id, each("", narrowly)).status() == 204
    expect acme.status() == "withdrawn" and not birch.has_suggestion()
    birch.recheck()
    expect birch.task("suggestion.id") == other_id
  })
}

test "words count as afresh only if they're typed for that question, since they were last withdrawn" {
  with_firm(firm => {
    buyers = List.filled_by(5, _ => firm.ask(rest))
    expect take_back(firm.eve, buyers[0].write(), narrowly).status() == 204
    expect is_kept_out(buyers[1].confirm(firm.ask(stored).write()))

    afresh_id = buyers[1].write()
    copy_id = firm.ask(transit, "us").confirm(afresh_id).text_at("id")
    expect buyers[2].confirm(copy_id).status() == 201
    expect take_back(firm.eve, buyers[3].write(), narrowly).status() == 204
    expect is_kept_out(buyers[4].confirm(copy_id))
  })
}

test "withdrawing a single buyer's answer keeps out only its own copies" {
  with_firm(firm => {
    (acme, us_id) = (firm.ask(rest), firm.ask(rest, "us").write())
    expect take_back(firm.eve, acme.write(is_reusable: false), each("", narrowly)).status() == 204
    acme.recheck()
    expect acme.task("suggestion.id") == us_id and acme.confirm(us_id).status() == 201
  })
}

test "the library's own answer is kept out if it's older than the withdrawal, and blocks no other" {
  with_firm(firm => {
    (named, twin) = (firm.ask(rest), firm.ask(rest))
    (copied, spared, last) = (firm.ask(transit), firm.ask(transit), firm.ask(transit))
    (named_id, twin_id) = (named.write(), twin.write())
    expect copied.confirm(twin_id).status() == 201
    spared_id = spared.write()
    expect take_back(firm.eve, named_id).status() == 204
    expect copied.status() == "withdrawn" and spared.status() == "valid"

    expect not last.has_suggestion() and is_kept_out(last.confirm(spared_id))
    expect last.confirm(firm.ask(dpa, "us").write("We will.")).status() == 201
  })
}

// ## A large withdrawal that's refused

// Eve has answered Acme's question, and confirmed that for each of Birch's.
data Popular { team: Office, answer_id: Text, acme: office.Buyer, birch: office.Buyer }

fn with_popular_answer(count: Int, scene: fn(Popular)) {
  with_office(team => {
    acme = team.ask([rest])
    answer_id = office.answer(team.eve, claim_ids(team.eve)[0], "Yes.").text_at("id")
    birch = team.ask(List.filled_by(count, i => "Do you encrypt store {i} at rest?"))
    for _ in 0..count.ceil_div(200) {
      for task_id in claim_ids(team.eve, limit: 200) {
        expect confirm(team.eve, task_id, answer_id).status() == 201
      }
    }

    scene(Popular { team, answer_id, acme, birch })
  })
}

fn Popular.withdrawn_count(self) -> Int {
  [@acme, @birch].sum(buyer => buyer.reply().body.count(`"withdrawn"`))
}

fn Popular.eve_with(self, key: Str) -> TestClient { @team.eve.with_header("idempotency-key", key) }

test "a large withdrawal with an empty or a used key changes nothing" {
  set_time_limit(5m)
  with_popular_answer(600, popular => {
    team = popular.team

    // The test client won't send an empty header, but HTTP trims this one.
    odd = take_back(popular.eve_with(" "), popular.answer_id)
    expect odd.status() == 400 and odd.text_at("error") == "odd_key"
    expect popular.withdrawn_count() == 0

    _ = team.ask([transit])
    copy_id = confirm(team.eve, claim_ids(team.eve)[0], popular.answer_id).text_at("id")
    expect take_back(popular.eve_with("k1"), copy_id, narrowly).status() == 204
    reused = take_back(popular.eve_with("k1"), copy_id)
    expect reused.status() == 409 and reused.text_at("error") == "key_reused"
    expect popular.acme.is_complete() and popular.birch.is_complete()

    for _ in 0..2 {
      expect take_back(popular.eve_with("k2"), copy_id).status() == 204
      expect popular.withdrawn_count() == 601
    }
  })
}

test "a large withdrawal that races another request for its key is done whole, or not at all" {
  set_time_limit(5m)
  with_popular_answer(batch_size + 1, popular => {
    eve = popular.eve_with("k")
    statuses = simulate(only: [], () => tasks.map_index(2, i => if i == 0 {
      take_back(eve, popular.answer_id).status()
    } else {
      eve.post("/bundles", `{"subject":"general"}`).status()
    }))

    expect (statuses == [204, 409] and popular.withdrawn_count() == batch_size + 2)
      or (statuses == [409, 200] and popular.withdrawn_count() == 0)
  })
}

type Upset = loses_right | logs_out | is_dismissed

test "a large withdrawal whose caller is stopped on the way gets a 5xx, and a repeat finishes it" {
  set_time_limit(5m)
  upset = each(Upset.all)
  with_popular_answer(batch_size + 1, popular => {
    (admin, fay) = (popular.team.admin, popular.team.fay)
    path = "/people/{office.person_id(admin, "fay")}"

    // The second request arrives while the first step is being saved.
    scenarios.set_disk_fault(:slow(100ms))
    statuses = tasks.map_index(2, i => {
      if i == 0 {
        return take_back(fay.with_header("idempotency-key", "k"), popular.answer_id).status()
      }

      wait(50ms)
      match upset {
        :loses_right => admin.put(path, `{"is_salesperson":false,"subjects":[]}`).status()
        :logs_out => fay.post("/logout", "").status()
        :is_dismissed => admin.delete(path).status()
      }
    })

    expect statuses == [500, 204] and popular.withdrawn_count() == batch_size

    expect office.join("fay", admin.post("{path}/invitation", "").text_at("code")).status() == 204
    expect admin.put(path, `{"is_salesperson":false,"subjects":["security"]}`).status() == 204
    again = office.log_in("fay").with_header("idempotency-key", "k")
    expect take_back(again, popular.answer_id).status() == 204
    expect popular.withdrawn_count() == batch_size + 2
  })
}

test "repeating a large withdrawal with its key finishes it, wherever it was cut short" {
  set_time_limit(5m)
  with_popular_answer(batch_size + 1, popular => {
    eve = popular.eve_with("k")
    first = simulate(only: [:crash], () => take_back(eve, popular.answer_id))
    if first.end is :status(204) { expect popular.withdrawn_count() == batch_size + 2 }
    expect take_back(eve, popular.answer_id).status() == 204
    expect popular.withdrawn_count() == batch_size + 2
  })
}

// ## Who may withdraw a confirmation

const dpa: Text = "Will you sign our DPA?"

test "confirming another subject's answer only lets an expert withdraw their own confirmation" {
  with_firm(firm => {
    (acme, birch) = (firm.ask(rest), firm.ask(dpa, each("eu", "us"), subject: "legal"))
    good_id = acme.write()
    copy_id = birch.confirm(good_id).text_at("id")
    refusal = take_back(firm.lee, copy_id)
    expect refusal.status() == 403 and refusal.text_at("message").contains("only_this_question")
    expect take_back(firm.lee, copy_id, `{"only_this_question": "yes"}`).status() == 400
    expect take_back(firm.lee, good_id, narrowly).status() == 403
    expect all_are("valid", [acme, birch])

    expect take_back(firm.lee, copy_id, narrowly).status() == 204
    expect acme.status() == "valid" and birch.status() == "withdrawn"
    expect take_back(firm.lee, copy_id).status() == 403
  })
}

test "nor does it let them withdraw a copy of their own answer from another region" {
  with_firm(firm => {
    lees_id = firm.ask(dpa, "us", subject: "legal").write()
    acme = firm.ask(rest)
    var copy_id = acme.confirm(lees_id).text_at("id")
    for question in [dpa, "Will you sign our NDA?"] {
      copy_id = firm.ask(question, subject: "legal").confirm(copy_id).text_at("id")
      expect take_back(firm.lee, copy_id).status() == 403
    }

    expect acme.status() == "valid"
    expect take_back(firm.admin, copy_id).status() == 204
    expect acme.status() == "withdrawn"
  })
}

test "whoever may withdraw an original may withdraw their copy of a copy of it plainly" {
  with_firm(firm => {
    (acme, birch, cedar) = (firm.ask(rest), firm.ask(dpa, subject: "legal"), firm.ask(stored))
    lees_id = birch.confirm(acme.write()).text_at("id")
    expect take_back(firm.eve, cedar.confirm(lees_id).text_at("id")).status() == 204
    expect all_are("withdrawn", [acme, birch, cedar])
  })
}

// ## Drawn libraries

// An answer of the usual words, which Eve or Lee types or confirms in a subject of their own.
fn drawn_answer(edit rng: random.Rng, state: State, by: Text, confirmed_id: Text?) -> Answer {
  signature = Signature { person_id: by, at: Moment.epoch() }
  Answer {
    scope: Scope { product: "cloud", region: if rng.chance(0.7) { "eu" } else { "us" } },
    wording: "Question {rng.below(3)}?",
    subject: by,
    text: words,
    written: signature,
    confirmation: confirmed_id.map(id => Confirmation {
      signature,
      original_id: state.answer(id).original_id(id),
      source_id: state.answer(id).confirmation.map(_ => copy id),
    }),
    expires_at: Moment.epoch() + 1h,
    standing: :approved,
  }
}

// Its answers' ids count up from "!0", and come before any withdrawal's.
fn drawn_library(edit rng: random.Rng, size: Int) -> State {
  var state = State {}
  for i in 0..size {
    confirmed_id: Text? = if i > 0 and rng.chance(0.7) { "!{rng.below(i)}" } else { none }
    by: Text = if rng.chance(0.5) { "eve" } else { "lee" }
    state.add_answer("!{i}", drawn_answer(edit rng, state, by, confirmed_id))
  }

  state
}

// Whether any withdrawal that Lee is allowed would take this answer.
fn lee_can_take(state: State, id: Str) -> Bool {
  for named_id in state.answers.all().keys() {
    for reach in Reach.all {
      var after = copy state, tx = saved_state.fake_tx("lee", Moment.epoch())
      finish(edit after, edit tx, named_id, reach) catch error.Error { status: 403, .. } {
        continue
      }

      if after.answer(id).standing is :withdrawn { return true }
    }
  }

  false
}

test "confirming an answer for a different question never lets someone withdraw it" {
  var rng = random.new(1)
  for _ in 0..1_000 {
    var state = drawn_library(edit rng, 5)
    id = "!{rng.below(5)}"
    confirmation = drawn_answer(edit rng, state, "lee", id)
    if confirmation.wording == state.answer(id).wording or lee_can_take(state, id) { continue }
    state.add_answer("!5", confirmation)
    expect not lee_can_take(state, id)
  }
}

fn withdraw_as_admin(edit state: State, id: Str, reach: Reach) {
  var tx = saved_state.fake_tx("admin", Moment.epoch(), admin_role)
  finish(edit state, edit tx, id, reach)
}

fn withdrawn_ids(state: State, reach: Reach) -> List<Text> {
  state.answers.all().keys().filter(id => state.answer(id).is_withdrawn(reach))
}

test "wherever a withdrawal is cut short, repeating it ends as if it hadn't been" {
  var rng = random.new(1), tx = saved_state.fake_tx("admin", Moment.epoch(), admin_role)
  for _ in 0..500 {
    var state = drawn_library(edit rng, 8)
    withdraw_as_admin(edit state, "!{rng.below(8)}", Reach.all[rng.below(2)])

    // This one comes after that withdrawal.
    state.add_answer("~", drawn_answer(edit rng, state, "eve", none))
    (id, reach) = (state.answers.all().keys()[rng.below(9)], Reach.all[rng.below(2)])
    var whole = copy state
    withdraw_as_admin(edit whole, id, reach)

    named = copy state.answer(id)
    for batch in early_batches(state, id, reach, 1) {
      mark_withdrawn(edit state, edit tx, batch, reach)
      expect state.answer(id) == named
      var repeated = copy state
      withdraw_as_admin(edit repeated, id, reach)
      expect withdrawn_ids(repeated, reach) == withdrawn_ids(whole, reach)
    }
  }
}

// The answers "!0", "!1" and so on, all to one question, as an older release would have left them.
fn older_library(standings: [Standing]) -> State {
  var state = State {}
  for i, standing in standings {
    state.answers.insert("!{i}", Answer {
      scope: Scope { product: "cloud", region: "eu" },
      wording: rest,
      subject: "security",
      text: words,
      written: Signature { person_id: "eve", at: Moment.epoch() },
      expires_at: Moment.epoch() + 1h,
      standing,
    })
  }

  state
}

test "an older release's withdrawal is a plain one, and a repeat reaches only what came before it" {
  var state = older_library([:replaced, :withdrawn, :approved])
  expect state.is_barred(state.answer("!1").scope, stored, no_context, "!1")
  withdraw_as_admin(edit state, "!1", each(Reach.all))
  expect withdrawn_ids(state, :narrow) == ["!0", "!1"]
  expect state.answer("!1").is_withdrawn(:plain)
}

test "repeating an older release's withdrawal of a single buyer's answer spares the library's" {
  var state = older_library([:approved, :withdrawn])
  withdraw_as_admin(edit state, "!1", each(Reach.all))
  expect withdrawn_ids(state, :narrow) == ["!1"]
}

test "an older release's withdrawal keeps out the same words, unless they came after its answer" {
  state = older_library([:replaced, :withdrawn, :approved])
  scope = state.answer("!1").scope
  expect state.is_barred(scope, rest, no_context, "!0")
  expect not state.is_barred(scope, rest, no_context, "!2")
}
