import error
import random
import tasks
import server/saved_state
import server/scenarios { day, Reply, TestClient, wait }
import ./answer { Answer, Confirmation, Scope, Signature, Standing }
import ./bars
import ./context { no_context }
import ./office {
  Buyer, claim_ids, confirm, narrowly, Office, rest, stored, take_back, transit, with_office,
}
import ./state { admin_role }

with scenarios

test "a withdrawn answer isn't reused, suggested or confirmed, and its replies aren't complete" {
  with_office(team => {
    answer_id = team.approve("Are you certified?", "Yes.").text_at("id")
    (reusing, waiting) =
      (team.ask(["Are you certified?"]), team.ask(["Are you certified?"], region: "us"))
    path = "/answers/{answer_id}/withdraw"
    expect each(team.sam, team.lee).post(path, "").status() == 403
    expect each(team.fay, team.admin).post(path, "").status() == 204

    expect team.sam.get("/answers").int_at("answers.size") == 0
    expect not reusing.is_complete()
    expect reusing.reply().text_at("lines.0.parts.0.answer.status") == "withdrawn"
    expect not waiting.has_suggestion()
    expect confirm(team.fay, claim_ids(team.fay)[0], answer_id).status() == 409
    expect team.ask(["Are you certified?"]).column("sorted_as") == ["fresh"]
  })
}

test "withdrawing an answer withdraws its confirmations, but only for its product and region" {
  with_office(team => {
    answer_id = team.approve("Are you certified?", "Yes.").text_at("id")
    _ = team.approve("Do you make backups?", "Yes.")
    (here, abroad) =
      (team.ask(["Is it certified?"]), team.ask(["Are you certified?"], region: "us"))
    for _ in 0..2 {
      expect confirm(team.fay, claim_ids(team.fay)[0], answer_id).status() == 201
    }

    team.withdraw(answer_id)
    expect here.column("status") == ["outdated"]
    expect abroad.column("status") == ["answered"]
    expect team.ask(["Do you make backups?"]).column("status") == ["answered"]
  })
}

test "withdrawn words don't come back from their confirmation for another region" {
  with_office(team => {
    asked: Text = "Are you certified?"
    answer_id = team.approve(asked, "Yes.").text_at("id")
    _ = team.ask([asked], region: "us")
    copy_id = confirm(team.fay, claim_ids(team.fay)[0], answer_id).text_at("id")
    team.withdraw(answer_id)

    acme = team.ask([asked])
    task_id = claim_ids(team.fay)[0]
    expect confirm(team.fay, task_id, copy_id).status() == 409
    expect acme.column("sorted_as") == ["fresh"]

    // An expert can still write them afresh, under their own name, or confirm them elsewhere.
    expect office.answer(team.fay, task_id, "Yes.").text_at("author") == "fay"
    _ = team.ask([asked], product: "desktop")
    expect confirm(team.fay, claim_ids(team.fay)[0], copy_id).status() == 201
  })
}

test "a suggestion from another region goes once its words are withdrawn for the task's own" {
  with_office(team => {
    answer_id = team.approve("Are you certified?", "Yes.").text_at("id")
    acme = team.ask(["Are you certified?", "Are you certified?"], region: "us")
    copy_id = confirm(team.fay, claim_ids(team.fay)[0], answer_id).text_at("id")
    expect take_back(team.fay, copy_id).status() == 204
    expect not acme.has_suggestion()
  })
}

test "someone who has left an answer's subject can withdraw it only if they approved it" {
  with_office(team => {
    original_id = team.approve("Are you certified?", "Yes.").text_at("id")
    _ = team.ask(["Are you certified?"], region: "us")
    copy_id = confirm(team.fay, claim_ids(team.fay)[0], original_id).text_at("id")
    for name in ["eve", "fay"] {
      path = "/people/{office.person_id(team.admin, name)}"
      expect team.admin.put(path, `{"is_salesperson":false,"subjects":[]}`).status() == 204
    }

    expect take_back(team.eve, copy_id).status() == 403
    expect take_back(team.fay, original_id).status() == 403
    expect take_back(team.fay, copy_id).status() == 403
    expect take_back(team.fay, copy_id, narrowly).status() == 204
    team.withdraw(original_id)
  })
}

test "a withdrawal of more than a batch that's cut short isn't shown as done, and can be repeated" {
  set_time_limit(5m)
  with_office(team => {
    answer_id = team.approve("Are you certified?", "Yes.").text_at("id")
    acme = team.ask(List.filled_by(batch_size + 1, i => "Q{i}?"))
    for _ in 0..=batch_size / 200 {
      for task_id in claim_ids(team.fay, limit: 200) {
        expect confirm(team.fay, task_id, answer_id).status() == 201
      }
    }

    path = "/answers/{answer_id}/withdraw"
    expect team.sam.post(path, "").status() == 403
    expect not acme.reply().contains("withdrawn")

    first = simulate(only: [:crash], () => team.eve.post(path, ""))
    is_listed = team.sam.get("/answers?containing=certified").int_at("answers.size") == 1
    if first.end is :status(204) { expect not is_listed }
    if is_listed { expect team.eve.post(path, "").status() == 204 }
    expect team.sam.get("/answers").int_at("answers.size") == 0
    expect not acme.reply().contains(`"valid"`)
  })
}

// ## Which answers a withdrawal reaches

const words: Text = "Yes, with AES-256."

// From here on, most buyers ask one question. This has an expert in its subject claim all that they
// can, and returns that expert and the question's task.
fn Office.holder_for(self, buyer: Buyer) -> (TestClient, Text) {
  subject = buyer.column("subject")[0]
  expert = if subject == "legal" { @lee } else { @eve }
  while not claim_ids(expert, subject).is_empty() {}
  (expert, buyer.column("id")[0])
}

// Returns the answer's id.
fn Office.answer_for(
  self,
  buyer: Buyer,
  text: Str = words,
  days: Int? = none,
  is_reusable: Bool? = none,
) -> Text {
  (expert, task_id) = @holder_for(buyer)
  office.answer(expert, task_id, text, days, is_reusable).text_at("id")
}

fn Office.confirm_for(self, buyer: Buyer, answer_id: Str) -> Reply {
  (expert, task_id) = @holder_for(buyer)
  confirm(expert, task_id, answer_id)
}

// The status of the answer in the buyer's reply, which is complete only if that's valid.
fn Buyer.status(self) -> Text {
  status = @answers("status")[0]
  expect @is_complete() == (status == "valid")
  status
}

fn all_are(status: Str, buyers: [Buyer]) -> Bool { buyers.all(it => it.status() == status) }

fn Buyer.has_suggestion(self) -> Bool { @progress().contains("suggestion") }

test "a withdrawal reaches the same words typed twice, but a repeat spares them written afresh" {
  with_office(team => {
    (acme, birch) = (team.ask([rest]), team.ask([rest]))
    (acmes, birchs) = (team.answer_for(acme), team.answer_for(birch))
    cedar = team.ask([stored])
    expect team.confirm_for(cedar, acmes).status() == 201
    team.withdraw(birchs)
    expect all_are("withdrawn", [acme, birch, cedar])
    expect team.sam.get("/answers").int_at("answers.size") == 0

    acme.recheck()
    afresh = team.answer_for(acme)
    team.withdraw(each(birchs, acmes))
    expect acme.status() == "valid"
    team.withdraw(afresh)
    expect acme.status() == "withdrawn"
  })
}

test "a repeat with the same key spares them too" {
  with_office(team => {
    (acme, eve) = (team.ask([rest]), team.eve.with_header("idempotency-key", "k1"))
    wrong_id = team.write(rest, "Yes.")
    expect take_back(eve, wrong_id).status() == 204
    acme.recheck()
    _ = team.write(rest, "Yes.")
    expect take_back(eve, wrong_id).status() == 204
    expect acme.is_complete()
  })
}

test "other words, another region's and a single buyer's aren't duplicates" {
  (text, is_reusable, region) =
    each(("Yes, with AES-128.", true, "eu"), (words, false, "eu"), (words, true, "us"))
  with_office(team => {
    (acme, birch) = (team.ask([rest], region: region), team.ask([rest]))
    _ = team.answer_for(acme, text, is_reusable: is_reusable)
    team.withdraw(team.answer_for(birch))
    expect acme.status() == "valid" and birch.status() == "withdrawn"
  })
}

test "a single buyer's answer has no duplicates, even once it's withdrawn" {
  with_office(team => {
    (acme, birch) = (team.ask([rest]), team.ask([rest]))
    _ = team.answer_for(acme)
    birchs = team.answer_for(birch, is_reusable: false)
    for _ in 0..2 { team.withdraw(birchs) }
    expect acme.status() == "valid" and birch.status() == "withdrawn"
  })
}

test "a duplicate may have expired, and be another expert's" {
  with_office(team => {
    (acme, birch) = (team.ask([rest], subject: "legal"), team.ask([rest]))
    _ = team.answer_for(acme, days: 1)
    wait(day)
    team.withdraw(team.answer_for(birch))
    expect acme.status() == "withdrawn"
  })
}

test "a withdrawal reaches its copies' duplicates and their confirmations, and no further" {
  with_office(team => {
    (named, copied, twin) = (team.ask([rest]), team.ask([stored]), team.ask([stored]))
    (twins_copy, beyond, abroad) =
      (team.ask([transit]), team.ask([transit]), team.ask([transit], region: "us"))
    (named_id, twin_id) = (team.answer_for(named), team.answer_for(twin))
    expect team.confirm_for(copied, named_id).status() == 201
    last_id = team.confirm_for(twins_copy, twin_id).text_at("id")
    expect team.confirm_for(abroad, twin_id).status() == 201
    _ = team.answer_for(beyond)

    team.withdraw(named_id)
    expect all_are("withdrawn", [named, copied, twin, twins_copy])
    expect all_are("valid", [beyond, abroad])

    // An answer that went with another still has duplicates of its own.
    team.withdraw(last_id)
    expect beyond.status() == "withdrawn" and abroad.status() == "valid"
  })
}

test "a duplicate that's a confirmation takes what was confirmed from it, but not its original" {
  with_office(team => {
    (first, sibling) = (team.ask([stored]), team.ask([transit]))
    (acme, birch, cedar) = (team.ask([rest]), team.ask([rest]), team.ask(["Is it encrypted?"]))
    original_id = team.answer_for(first)
    duplicate_id = team.confirm_for(acme, original_id).text_at("id")
    expect team.confirm_for(sibling, original_id).status() == 201
    expect team.confirm_for(cedar, duplicate_id).status() == 201

    team.withdraw(team.answer_for(birch))
    expect all_are("withdrawn", [acme, birch, cedar])
    expect all_are("valid", [first, sibling])
  })
}

// ## Withdrawing for only one question

test "a slip can be undone for its question alone, and a plain withdrawal then reaches the rest" {
  with_office(team => {
    acme = team.ask([rest])
    good_id = team.answer_for(acme)
    (birch, cedar) = (team.ask([rest]), team.ask([transit]))
    slip_id = team.confirm_for(cedar, good_id).text_at("id")
    team.withdraw(slip_id, narrowly)
    expect all_are("valid", [acme, birch]) and cedar.status() == "withdrawn"

    cedar.recheck()
    expect cedar.column("sorted_as")[0] == "fresh"
    expect not cedar.has_suggestion()
    for answer_id in [good_id, slip_id] {
      refusal = team.confirm_for(cedar, answer_id)
      expect refusal.status() == 409 and refusal.text_at("error") == "withdrawn"
    }

    (again, similar) = (team.ask([rest]), team.ask([stored]))
    expect again.column("sorted_as")[0] == "reuse" and similar.column("suggestion.id")[0] == good_id
    expect team.confirm_for(similar, good_id).status() == 201

    team.withdraw(slip_id)
    expect all_are("withdrawn", [acme, birch, again, similar])
    expect not cedar.is_complete()
  })
}

test "a slip that was made twice is undone for both buyers" {
  with_office(team => {
    acme = team.ask([rest])
    good_id = team.answer_for(acme)
    (birch, cedar) = (team.ask([transit]), team.ask([transit]))
    expect team.confirm_for(birch, good_id).status() == 201
    team.withdraw(team.confirm_for(cedar, good_id).text_at("id"), narrowly)
    expect all_are("withdrawn", [birch, cedar]) and acme.status() == "valid"
  })
}

test "an undone slip is no longer suggested there, but is for another region, and others are" {
  with_office(team => {
    good_id = team.answer_for(team.ask([rest]))
    (birch, cedar) = (team.ask([transit]), team.ask([transit]))
    expect birch.column("suggestion.id")[0] == good_id
    team.withdraw(team.confirm_for(cedar, good_id).text_at("id"), narrowly)
    expect not birch.has_suggestion()

    abroad = team.ask([transit], region: "us")
    expect abroad.column("suggestion.id")[0] == good_id
    copy_id = team.confirm_for(abroad, good_id).text_at("id")
    expect team.confirm_for(birch, copy_id).text_at("error") == "withdrawn"

    less_close_id =
      team.answer_for(team.ask(["Do you encrypt data on laptops?"]), "Yes, with LUKS.")
    expect team.ask([transit]).column("suggestion.id")[0] == less_close_id
  })
}

test "an original can be withdrawn for its own question, and its confirmations stay in use" {
  with_office(team => {
    (acme, birch, cedar) = (team.ask([rest]), team.ask([stored]), team.ask([transit]))
    original_id = team.answer_for(acme)
    copy_id = team.confirm_for(birch, original_id).text_at("id")
    team.withdraw(original_id, narrowly)
    expect acme.status() == "withdrawn" and all_are("valid", [birch, team.ask([stored])])
    expect team.confirm_for(team.ask([rest]), copy_id).text_at("error") == "withdrawn"
    expect team.confirm_for(cedar, copy_id).status() == 201
  })
}

test "words written after a narrow withdrawal outlast its repeat, but not a first plain one" {
  with_office(team => {
    acme = team.ask([rest])
    wrong_id = team.answer_for(acme)
    for form in [narrowly, ""] {
      team.withdraw(wrong_id, form)
      expect acme.status() == "withdrawn"
      acme.recheck()
      _ = team.answer_for(acme)
      for repeat in [form, narrowly] {
        team.withdraw(wrong_id, repeat)
        expect acme.status() == "valid"
      }
    }
  })
}

test "no body, an empty one and false all mean a plain withdrawal, and anything else is refused" {
  with_office(team => {
    (acme, birch) = (team.ask([rest]), team.ask([stored]))
    copy_id = team.confirm_for(birch, team.answer_for(acme)).text_at("id")
    for value in [`"yes"`, `"true"`, "1", "0", "null", "[]"] {
      expect take_back(team.eve, copy_id, "\{\"only_this_question\": {value}}").status() == 400
    }

    for form in [`{"only_this_questoin": true}`, "true", "null", "[]", "only_this_question"] {
      expect take_back(team.eve, copy_id, form).status() == 400
    }

    expect all_are("valid", [acme, birch])
    plainly = each("", `{}`, `{"only_this_question": false}`)
    team.withdraw(copy_id, plainly)
    expect all_are("withdrawn", [acme, birch])
  })
}

// ## The same words, typed separately

const rot13: Text = "Yes, with ROT13."

fn is_kept_out(reply: Reply) -> Bool {
  reply.status() == 409 and reply.text_at("error") == "withdrawn"
}

test "withdrawn words don't come back from another region, but may be typed afresh" {
  with_office(team => {
    (acme, birch) = (team.ask([rest]), team.ask([rest], region: "us"))
    (eu_id, us_id) = (team.answer_for(acme, rot13), team.answer_for(birch, rot13))
    team.withdraw(eu_id, each("", narrowly))
    acme.recheck()
    cedar = team.ask([rest])
    expect acme.column("sorted_as")[0] == "fresh" and not acme.has_suggestion()
    expect is_kept_out(team.confirm_for(acme, us_id)) and is_kept_out(team.confirm_for(acme, eu_id))

    afresh_id = team.answer_for(acme, rot13)
    expect cedar.column("suggestion.id")[0] == afresh_id
    expect is_kept_out(team.confirm_for(cedar, us_id))
    expect team.confirm_for(cedar, afresh_id).status() == 201
    expect team.confirm_for(team.ask([transit]), us_id).status() == 201
  })
}

test "a task that had them as its suggestion shows none, and a recheck finds the next best" {
  with_office(team => {
    same_id = team.answer_for(team.ask([rest], region: "us"), rot13)
    other_id = team.answer_for(team.ask([transit], region: "asia"))
    (acme, birch) = (team.ask([rest]), team.ask([rest]))
    expect birch.column("suggestion.id")[0] == same_id
    task_id = claim_ids(team.eve, limit: 1)[0]
    eu_id = office.answer(team.eve, task_id, rot13).text_at("id")
    team.withdraw(eu_id, each("", narrowly))
    expect acme.status() == "withdrawn" and not birch.has_suggestion()
    birch.recheck()
    expect birch.column("suggestion.id")[0] == other_id
  })
}

test "words count as afresh only if they're typed for that question, since they were last withdrawn" {
  with_office(team => {
    buyers = List.filled_by(5, _ => team.ask([rest]))
    team.withdraw(team.answer_for(buyers[0]), narrowly)
    expect is_kept_out(team.confirm_for(buyers[1], team.answer_for(team.ask([stored]))))

    afresh_id = team.answer_for(buyers[1])
    copy_id = team.confirm_for(team.ask([transit], region: "us"), afresh_id).text_at("id")
    expect team.confirm_for(buyers[2], copy_id).status() == 201
    team.withdraw(team.answer_for(buyers[3]), narrowly)
    expect is_kept_out(team.confirm_for(buyers[4], copy_id))
  })
}

test "withdrawing a single buyer's answer keeps out only its own copies" {
  with_office(team => {
    (acme, us_id) = (team.ask([rest]), team.answer_for(team.ask([rest], region: "us")))
    team.withdraw(team.answer_for(acme, is_reusable: false), each("", narrowly))
    acme.recheck()
    expect acme.column("suggestion.id")[0] == us_id
      and team.confirm_for(acme, us_id).status() == 201
  })
}

test "the library's own answer is kept out if it's older than the withdrawal, and blocks no other" {
  with_office(team => {
    (named, twin) = (team.ask([rest]), team.ask([rest]))
    (copied, spared, last) = (team.ask([transit]), team.ask([transit]), team.ask([transit]))
    (named_id, twin_id) = (team.answer_for(named), team.answer_for(twin))
    expect team.confirm_for(copied, twin_id).status() == 201
    spared_id = team.answer_for(spared)
    team.withdraw(named_id)
    expect copied.status() == "withdrawn" and spared.status() == "valid"

    expect not last.has_suggestion() and is_kept_out(team.confirm_for(last, spared_id))
    expect team.confirm_for(last, team.answer_for(team.ask([dpa], region: "us"), "We will."))
        .status()
      == 201
  })
}

test "a confirmation hears of its own question's withdrawal first, and of its region's last" {
  with_office(team => {
    acmes = team.answer_for(team.ask([rest]), "Yes.")
    birchs = team.confirm_for(team.ask([rest], region: "us"), acmes).text_at("id")
    team.withdraw(acmes)
    _ = team.ask([rest, transit])
    [rest_id, transit_id] = claim_ids(team.eve) else panic("Cedar asks two questions")

    for (task_id, answer_id, code, message) in [
      (rest_id, acmes, "withdrawn", "Those words were withdrawn for this question."),
      (rest_id, birchs, "withdrawn", "Those words were withdrawn for this question."),
      (transit_id, acmes, "not_current", "That answer isn't the library's current one."),
      (transit_id, birchs, "withdrawn", "Those words were withdrawn for this product and region."),
    ] {
      refusal = confirm(team.eve, task_id, answer_id)
      expect refusal.status() == 409 and refusal.text_at("error") == code
      expect refusal.text_at("message") == message
    }

    expect confirm(team.eve, each(rest_id, transit_id), "nope").status() == 404
  })
}

// ## A large withdrawal that's refused

// Eve has answered Acme's question, and confirmed that for each of Birch's.
data Popular { team: Office, answer_id: Text, acme: Buyer, birch: Buyer }

fn with_popular_answer(count: Int, scene: fn(Popular)) {
  with_office(team => {
    acme = team.ask([rest])
    answer_id = office.answer(team.eve, claim_ids(team.eve)[0], "Yes.").text_at("id")
    birch = team.ask(List.filled_by(count, i => "Do you encrypt store {i} at rest?"))
    for _ in 0..count.ceil_div(200) {
      for task_id in claim_ids(team.eve, limit: 200) {
        expect confirm(team.eve, task_id, answer_id).status() == 201
      }
    }

    scene(Popular { team, answer_id, acme, birch })
  })
}

fn Popular.withdrawn_count(self) -> Int {
  [@acme, @birch].sum(buyer => buyer.reply().body.count(`"withdrawn"`))
}

fn Popular.eve_with(self, key: Str) -> TestClient { @team.eve.with_header("idempotency-key", key) }

test "a large withdrawal with an empty or a used key changes nothing" {
  set_time_limit(5m)
  with_popular_answer(600, popular => {
    team = popular.team

    // The test client won't send an empty header, but HTTP trims this one.
    odd = take_back(popular.eve_with(" "), popular.answer_id)
    expect odd.status() == 400 and odd.text_at("error") == "odd_key"
    expect popular.withdrawn_count() == 0

    _ = team.ask([transit])
    copy_id = confirm(team.eve, claim_ids(team.eve)[0], popular.answer_id).text_at("id")
    expect take_back(popular.eve_with("k1"), copy_id, narrowly).status() == 204
    reused = take_back(popular.eve_with("k1"), copy_id)
    expect reused.status() == 409 and reused.text_at("error") == "key_reused"
    expect popular.acme.is_complete() and popular.birch.is_complete()

    for _ in 0..2 {
      expect take_back(popular.eve_with("k2"), copy_id).status() == 204
      expect popular.withdrawn_count() == 601
    }
  })
}

test "a large withdrawal that races another request for its key is done whole, or not at all" {
  set_time_limit(5m)
  with_popular_answer(batch_size + 1, popular => {
    eve = popular.eve_with("k")
    statuses = simulate(only: [], () => tasks.map_index(2, i => if i == 0 {
      take_back(eve, popular.answer_id).status()
    } else {
      eve.post("/bundles", `{"subject":"general"}`).status()
    }))

    expect (statuses == [204, 409] and popular.withdrawn_count() == batch_size + 2)
      or (statuses == [409, 200] and popular.withdrawn_count() == 0)
  })
}

type Upset = loses_right | logs_out | is_dismissed

test "a large withdrawal whose caller is stopped on the way gets a 5xx, and a repeat finishes it" {
  set_time_limit(5m)
  upset = each(Upset.all)
  with_popular_answer(batch_size + 1, popular => {
    (admin, fay) = (popular.team.admin, popular.team.fay)
    path = "/people/{office.person_id(admin, "fay")}"

    // The second request arrives while the first step is being saved.
    scenarios.set_disk_fault(:slow(100ms))
    statuses = tasks.map_index(2, i => {
      if i == 0 {
        return take_back(fay.with_header("idempotency-key", "k"), popular.answer_id).status()
      }

      wait(50ms)
      match upset {
        :loses_right => admin.put(path, `{"is_salesperson":false,"subjects":[]}`).status()
        :logs_out => fay.post("/logout", "").status()
        :is_dismissed => admin.delete(path).status()
      }
    })

    expect statuses == [500, 204] and popular.withdrawn_count() == batch_size

    expect office.join("fay", admin.post("{path}/invitation", "").text_at("code")).status() == 204
    expect admin.put(path, `{"is_salesperson":false,"subjects":["security"]}`).status() == 204
    again = office.log_in("fay").with_header("idempotency-key", "k")
    expect take_back(again, popular.answer_id).status() == 204
    expect popular.withdrawn_count() == batch_size + 2
  })
}

test "repeating a large withdrawal with its key finishes it, wherever it was cut short" {
  set_time_limit(5m)
  with_popular_answer(batch_size + 1, popular => {
    eve = popular.eve_with("k")
    first = simulate(only: [:crash], () => take_back(eve, popular.answer_id))
    if first.end is :status(204) { expect popular.withdrawn_count() == batch_size + 2 }
    expect take_back(eve, popular.answer_id).status() == 204
    expect popular.withdrawn_count() == batch_size + 2
  })
}

// ## Who may withdraw a confirmation

const dpa: Text = "Will you sign our DPA?"

test "confirming another subject's answer only lets an expert withdraw their own confirmation" {
  with_office(team => {
    (acme, birch) = (team.ask([rest]), team.ask([dpa], region: each("eu", "us"), subject: "legal"))
    good_id = team.answer_for(acme)
    copy_id = team.confirm_for(birch, good_id).text_at("id")
    refusal = take_back(team.lee, copy_id)
    expect refusal.status() == 403 and refusal.text_at("message").contains("only_this_question")
    expect take_back(team.lee, copy_id, `{"only_this_question": "yes"}`).status() == 400
    expect take_back(team.lee, good_id, narrowly).status() == 403
    expect all_are("valid", [acme, birch])

    expect take_back(team.lee, copy_id, narrowly).status() == 204
    expect acme.status() == "valid" and birch.status() == "withdrawn"
    expect take_back(team.lee, copy_id).status() == 403
  })
}

test "nor does it let them withdraw a copy of their own answer from another region" {
  with_office(team => {
    lees_id = team.answer_for(team.ask([dpa], region: "us", subject: "legal"))
    acme = team.ask([rest])
    var copy_id = team.confirm_for(acme, lees_id).text_at("id")
    for question in [dpa, "Will you sign our NDA?"] {
      copy_id = team.confirm_for(team.ask([question], subject: "legal"), copy_id).text_at("id")
      expect take_back(team.lee, copy_id).status() == 403
    }

    expect acme.status() == "valid"
    expect take_back(team.admin, copy_id).status() == 204
    expect acme.status() == "withdrawn"
  })
}

test "whoever may withdraw an original may withdraw their copy of a copy of it plainly" {
  with_office(team => {
    (acme, birch, cedar) = (team.ask([rest]), team.ask([dpa], subject: "legal"), team.ask([stored]))
    lees_id = team.confirm_for(birch, team.answer_for(acme)).text_at("id")
    team.withdraw(team.confirm_for(cedar, lees_id).text_at("id"))
    expect all_are("withdrawn", [acme, birch, cedar])
  })
}

// ## Drawn libraries

// An answer of the usual words, which Eve or Lee types or confirms in a subject of their own.
fn drawn_answer(edit rng: random.Rng, state: State, by: Text, confirmed_id: Text?) -> Answer {
  signature = Signature { person_id: by, at: Moment.epoch() }
  Answer {
    scope: Scope { product: "cloud", region: if rng.chance(0.7) { "eu" } else { "us" } },
    wording: "Question {rng.below(3)}?",
    subject: by,
    text: words,
    written: signature,
    confirmation: confirmed_id.map(id => Confirmation {
      signature,
      original_id: state.answer(id).original_id(id),
      source_id: state.answer(id).confirmation.map(_ => copy id),
    }),
    expires_at: Moment.epoch() + 1h,
    standing: :approved,
  }
}

// Its answers' ids count up from "!0", and come before any withdrawal's.
fn drawn_library(edit rng: random.Rng, size: Int) -> State {
  var state = State {}
  for i in 0..size {
    confirmed_id: Text? = if i > 0 and rng.chance(0.7) { "!{rng.below(i)}" } else { none }
    by: Text = if rng.chance(0.5) { "eve" } else { "lee" }
    state.add_answer("!{i}", drawn_answer(edit rng, state, by, confirmed_id))
  }

  state
}

// Whether any withdrawal that Lee is allowed would take this answer.
fn lee_can_take(state: State, id: Str) -> Bool {
  for named_id in state.answers.all().keys() {
    for reach in Reach.all {
      var after = copy state, tx = saved_state.fake_tx("lee", Moment.epoch())
      withdraw_remainder(
        edit after,
        edit tx,
        named_id,
        reach,
      ) catch error.Error { status: 403, .. } {
        continue
      }

      if after.answer(id).standing is :withdrawn { return true }
    }
  }

  false
}

test "confirming an answer for a different question never lets someone withdraw it" {
  var rng = random.new(1)
  for _ in 0..1_000 {
    var state = drawn_library(edit rng, 5)
    id = "!{rng.below(5)}"
    confirmation = drawn_answer(edit rng, state, "lee", id)
    if confirmation.wording == state.answer(id).wording or lee_can_take(state, id) { continue }
    state.add_answer("!5", confirmation)
    expect not lee_can_take(state, id)
  }
}

fn withdraw_as_admin(edit state: State, id: Str, reach: Reach) {
  var tx = saved_state.fake_tx("admin", Moment.epoch(), admin_role)
  withdraw_remainder(edit state, edit tx, id, reach)
}

fn withdrawn_ids(state: State, reach: Reach) -> List<Text> {
  state.answers.all().keys().filter(id => state.answer(id).is_withdrawn(reach))
}

test "wherever a withdrawal is cut short, repeating it ends as if it hadn't been" {
  var rng = random.new(1), tx = saved_state.fake_tx("admin", Moment.epoch(), admin_role)
  for _ in 0..500 {
    var state = drawn_library(edit rng, 8)
    withdraw_as_admin(edit state, "!{rng.below(8)}", Reach.all[rng.below(2)])

    // This one comes after that withdrawal.
    state.add_answer("~", drawn_answer(edit rng, state, "eve", none))
    (id, reach) = (state.answers.all().keys()[rng.below(9)], Reach.all[rng.below(2)])
    var whole = copy state
    withdraw_as_admin(edit whole, id, reach)

    named = copy state.answer(id)
    for step in plan(state, id, reach, 1) {
      if step is :remainder { break }
      take_step(edit state, edit tx, id, reach, step)
      expect state.answer(id) == named
      var repeated = copy state
      withdraw_as_admin(edit repeated, id, reach)
      expect withdrawn_ids(repeated, reach) == withdrawn_ids(whole, reach)
    }
  }
}

test "a screen bars just what is_barred does" {
  context: Text? = each(some(no_context), none)
  var rng = random.new(1), verdicts = Set<Bool>()
  for _ in 0..500 {
    var state = drawn_library(edit rng, 8)
    for _ in 0..2 {
      withdraw_as_admin(edit state, "!{rng.below(8)}", Reach.all[rng.below(2)])
    }

    // This one comes after those withdrawals.
    state.add_answer("~", drawn_answer(edit rng, state, "eve", none))
    scope = state.answer("~").scope
    var screen = bars.Screen(scope)
    for (id, answer) in state.answers.all().to_list() {
      candidate = bars.candidate(state, id, answer, scope)
      for position in 0..3 {
        asked = "Question {position}?"
        is_barred = bars.is_barred(state, answer.original_id(id), scope, asked, context)
        expect is_barred == match candidate {
          some(it) => screen.is_barred(state, it, position, asked, context)
          none => true
        }

        verdicts.add(is_barred)
      }
    }
  }

  expect verdicts.size == 2
}

// The answers "!0", "!1" and so on, all to one question, as an older release would have left them.
fn older_library(standings: [Standing]) -> State {
  var state = State {}
  for i, standing in standings {
    state.answers.insert("!{i}", Answer {
      scope: Scope { product: "cloud", region: "eu" },
      wording: rest,
      subject: "security",
      text: words,
      written: Signature { person_id: "eve", at: Moment.epoch() },
      expires_at: Moment.epoch() + 1h,
      standing,
    })
  }

  state
}

test "an older release's withdrawal is a plain one, and a repeat reaches only what came before it" {
  var state = older_library([:replaced, :withdrawn, :approved])
  expect bars.is_barred(state, "!1", state.answer("!1").scope, stored, no_context)
  withdraw_as_admin(edit state, "!1", each(Reach.all))
  expect withdrawn_ids(state, :narrow) == ["!0", "!1"]
  expect state.answer("!1").is_withdrawn(:plain)
}

test "repeating an older release's withdrawal of a single buyer's answer spares the library's" {
  var state = older_library([:approved, :withdrawn])
  withdraw_as_admin(edit state, "!1", each(Reach.all))
  expect withdrawn_ids(state, :narrow) == ["!1"]
}

test "an older release's withdrawal keeps out the same words, unless they came after its answer" {
  state = older_library([:replaced, :withdrawn, :approved])
  scope = state.answer("!1").scope
  expect bars.is_barred(state, "!0", scope, rest, no_context)
  expect not bars.is_barred(state, "!2", scope, rest, no_context)
}
