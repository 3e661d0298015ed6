import json { Json }
import tasks
import server/scenarios { day, Reply, TestClient, wait }
import ./answer { Answer, Scope, Signature }
import ./office {
  breach, bundle, claim_ids, confirm, describe, narrowly, plain, pluck, queue_size, rest, SeenTask,
  split_ids, under, with_office,
}
import ./state { Person, Questionnaire }

with scenarios

const since_when: Text = "If so, since when?"
const keys: Text = "Who holds the keys?"

data SeenAnswer is Json { follow_ups: List<SeenTask> }

fn follow_ups(reply: Reply) -> List<SeenTask> {
  expect reply.status() == 201
  json.decode<SeenAnswer>(reply.body).follow_ups
}

fn questions_in(reply: Reply) -> List<Text> { follow_ups(reply).map(it => it.question) }

test "an expert takes the follow-ups with their answer, and answers them with no new bundle" {
  with_office(team => {
    acme = team.ask([rest, describe, since_when])
    reply = office.answer(team.eve, team.next(rest).id, "Yes.", take_follow_ups: true)
    expect reply.text_at("text") == "Yes." and questions_in(reply) == [describe, since_when]
    expect pluck(reply, "follow_ups", "status") == ["claimed", "claimed"]
    expect pluck(reply, "follow_ups", "holder") == ["eve", "eve"]
    expect reply.json_at("follow_ups") == team.eve.get("/tasks").json_at("tasks")
    expect queue_size(team.fay) == 0
    for task in follow_ups(reply) {
      expect task.lead_answers == ["Yes."]
      expect office.answer(team.eve, task.id, "So.").status() == 201
    }

    expect acme.is_complete()
  })
}

test "nothing is taken by a refused answer, without the option, or if nothing follows" {
  form = each(`{"text":"Yes."}`, `{"text":"Yes.","take_follow_ups":false}`)
  with_office(team => {
    acme = team.ask([rest, describe])
    id = team.next(rest).id
    refusal = office.answer(team.fay, id, "Yes.", take_follow_ups: true)
    expect refusal.status() == 409 and refusal.text_at("error") == "not_held"
    expect acme.column("status") == ["claimed", "blocked"]

    reply = team.eve.post("/tasks/{id}/answer", form)
    expect reply.status() == 201 and not reply.contains("follow_ups")
    expect acme.column("status") == ["answered", "waiting"]
    expect office.answer(team.eve, team.next(describe).id, "Yes.", take_follow_ups: true)
        .json_at("follow_ups")
      == "[]"
  })
}

test "a refused confirmation takes nothing, and one for a single buyer takes its follow-ups" {
  with_office(team => {
    _ = team.ask([breach], region: "us")
    no_id = team.write(breach, "No.")
    (_, birch) = (team.ask([breach]), team.ask([breach, describe]))
    yes_id = team.write(breach, "Yes, in May.")
    id = claim_ids(team.fay)[0]
    refusal = confirm(team.fay, id, no_id, take_follow_ups: true)
    expect refusal.status() == 409 and refusal.text_at("error") == "already_answered"
    expect birch.column("status") == ["claimed", "blocked"]

    reply = confirm(team.fay, id, yes_id, is_reusable: false, take_follow_ups: true)
    [task] = follow_ups(reply) else panic("it has one")
    expect task.question == describe and task.lead_answers == ["Yes, in May."]
    expect office.answer(team.fay, task.id, "A laptop was stolen.").status() == 201
    expect team.library("id") == [yes_id, no_id]
  })
}

test "a follow-up in another subject goes on waiting" {
  with_office(team => {
    legal = office.Asked { ..plain("3", "If so, will you warrant it?"), subject: "legal" }
    acme = team.upload([plain("1", rest), plain("2", describe), legal])
    expect questions_in(office.answer(team.eve, team.next(rest).id, "Yes.", take_follow_ups: true))
      == [describe]
    expect acme.column("status")[2] == "waiting" and queue_size(team.lee) == 1
  })
}

test "follow-ups come with the answer to their lead's last part" {
  with_office(team => {
    compound: Text = "Do you encrypt data at rest and in transit?"
    acme = team.ask([compound, describe])
    ids = split_ids(team.eve, team.next(compound).id, [rest, "Do you encrypt data in transit?"])
    expect office.answer(team.eve, ids[0], "Yes.", take_follow_ups: true).json_at("follow_ups")
      == "[]"
    expect acme.column("status")[3] == "blocked"
    [task] = follow_ups(office.answer(team.eve, ids[1], "Always.", take_follow_ups: true))
      else panic("it has one")
    expect task.question == describe and task.lead_answers == ["Yes.", "Always."]
  })
}

test "a follow-up that the library can answer is reused, and its own follow-ups are taken" {
  with_office(team => {
    _ = team.ask([rest, describe])
    birch = team.upload([plain("1", rest), plain("2", describe), under("2", "3", keys)])
    yes_id = team.write(rest, "Yes.")
    _ = team.write(describe, "AES-256.")
    [task] = follow_ups(confirm(team.eve, team.next(rest).id, yes_id, take_follow_ups: true))
      else panic("it has one")
    expect task.question == keys and task.lead_answers == ["AES-256."]
    expect birch.column("sorted_as")[1] == "reuse"
    expect birch.column("status") == ["answered", "answered", "claimed"]
    expect office.answer(team.eve, task.id, "We do.").status() == 201 and birch.is_complete()
  })
}

test "a follow-up that's taken gets the suggestion for its new context" {
  with_office(team => {
    team.answer_both_ways()
    phone = team.ask([rest, describe], product: "phone")
    expect phone.column("status")[1] == "blocked" and phone.suggestion(1) == "Not applicable."
    reply = office.answer(team.eve, team.next(rest).id, "Yes.", take_follow_ups: true)
    expect pluck(reply, "follow_ups", "suggestion.text") == ["AES-256."]
  })
}

fn controls(count: Int) -> List<Text> {
  List.filled_by(count, i => "If yes, describe control {i + 1}.")
}

test "an expert takes the first 25, and the rest go on waiting" {
  with_office(team => {
    acme = team.ask([rest] + controls(30))
    reply = office.answer(team.eve, team.next(rest).id, "Yes.", take_follow_ups: true)
    expect pluck(reply, "follow_ups", "number") == List.filled_by(25, i => "Q{i + 2}")
    expect acme.column("status")[26..] == List.filled(5, "waiting") and queue_size(team.fay) == 5
  })
}

test "the buyer's order counts for more than depth, and follow-ups past the 25th are sorted too" {
  with_office(team => {
    _ = team.ask([rest, describe])
    first = [plain("1", rest), plain("2", describe), under("2", "3", keys)]
    birch = team.upload(first + (controls(26) + [describe]).map(text => under("1", "4", text)))
    _ = team.write(rest, "Yes.")
    _ = team.write(describe, "AES-256.")
    expect questions_in(office.answer(team.eve, team.next(rest).id, "Yes.", take_follow_ups: true))
      == [keys] + controls(24)
    expect birch.column("status")[27..] == ["waiting", "waiting", "answered"]
  })
}

test "the follow-ups of a lead that was complete already aren't taken" {
  with_office(team => {
    acme = team.ask([breach, rest, describe, "If not, why?"])
    ids = bundle(team.eve).map(it => it.id)
    expect office.answer(team.eve, ids[1], "Yes.").status() == 201
    expect questions_in(office.answer(team.eve, ids[0], "Yes.", take_follow_ups: true)).is_empty()
    expect questions_in(
      office.answer(team.eve, claim_ids(team.eve, limit: 1)[0], "Yes.", take_follow_ups: true)
    ).is_empty()
    expect acme.column("status")[3] == "waiting"
  })
}

test "a taken follow-up is claimed for three days" {
  with_office(team => {
    _ = team.ask([rest, describe])
    ids = follow_ups(office.answer(team.eve, team.next(rest).id, "Yes.", take_follow_ups: true))
      .map(it => it.id)
    wait(3 * day - 1m)
    expect claim_ids(team.fay).is_empty()
    wait(1m)
    expect claim_ids(team.fay) == ids
  })
}

test "a claim that lasts is left alone, and one that has run out is taken in the new context" {
  (days, is_eves) = (each(0, 3), each(true, false))
  with_office(team => {
    acme = team.ask([rest, describe])
    yes_id = team.write(rest, "Yes.")
    id = bundle(if is_eves { team.eve } else { team.fay })[0].id
    team.withdraw(yes_id)
    acme.recheck()
    wait(days * day)
    taken = questions_in(office.answer(team.eve, team.next(rest).id, "No.", take_follow_ups: true))
    expect taken.size == if days == 3 { 1 } else { 0 }
    expect office.answer(team.eve, id, "Not applicable.").status()
      == if days == 3 { 201 } else { 409 }
  })
}

test "a follow-up that the expert passed on is sorted but not taken, and a stranded one is left" {
  with_office(team => {
    acme = team.ask([rest, describe, since_when, "If not, why?"])
    yes_id = team.write(rest, "Yes.")
    for task in bundle(team.eve) { expect office.pass(team.eve, task.id).status() == 204 }
    expect office.pass(team.fay, claim_ids(team.fay, limit: 1)[0]).status() == 204
    _ = team.ask([rest, describe, since_when])
    for task in bundle(team.eve) {
      expect office.answer(team.eve, task.id, "So.").status() == 201
    }

    // This recheck reopens the lead, and blocks the others.
    team.withdraw(yes_id)
    acme.recheck()
    expect questions_in(office.answer(team.eve, team.next(rest).id, "Yes.", take_follow_ups: true))
      .is_empty()
    expect acme.column("status") == ["answered", "stranded", "answered", "waiting"]
  })
}

test "a taken follow-up can be answered, whatever characters it's made of" {
  with_office(team => {
    odd = ["\u{0}", "\u{1}"].map(it => it.repeat(4_000))
    questions = [plain("1", rest), under("1", "2", odd[0]), under("1", "3", odd[1])]
    product = "\u{1}".repeat(200)
    _ = team.upload(questions, product)
    for i, task in follow_ups(
      office.answer(team.eve, team.next(rest).id, "Yes.", take_follow_ups: true)
    ) {
      expect office.answer(team.eve, task.id, "Answer {i}").status() == 201
    }

    birch = team.upload(questions, product)
    expect birch.answers("text") == ["Yes.", "Answer 0", "Answer 1"]
    team.withdraw(birch.answers("id")[1], narrowly)
    expect birch.answers("status") == ["valid", "withdrawn", "valid"]
  })
}

// A recheck that reopens a lead reopens its follow-ups too, so it takes a race to get here.
test "an outdated follow-up still waits for a recheck" {
  (now, scope) = (Moment.epoch(), Scope { product: "cloud", region: "eu" })
  var sample = State {}
  sample.people.insert("eve", Person { name: "eve", subjects: ["general"] })
  sample.questionnaires.insert("acme", Questionnaire {
    owner_id: "sam",
    buyer: "Acme",
    scope,
    uploaded_at: now,
  })

  lead = Task { questionnaire_id: "acme", position: 0, wording: rest, subject: "general" }
  yes = Answer {
    scope,
    wording: rest,
    subject: "general",
    text: "Yes.",
    written: Signature { person_id: "eve", at: now },
    expires_at: now + 1h,
    standing: :approved,
  }

  sample.add_answer("yes", yes)
  sample.add_answer("stale", Answer { ..yes, wording: describe, context: "another" })
  outdated = Task { ..lead, position: 1, lead: 0, wording: describe, status: :answered("stale") }
  sample.tasks.insert("lead", Task { ..lead, status: :answered("yes") })
  sample.tasks.insert("outdated", outdated)
  sample.tasks.insert("waiting", Task { ..outdated, position: 2, status: :waiting })
  expect sort_below(edit sample, lead, "eve", now).map(it => it.id) == ["waiting"]
  expect sample.tasks.get("outdated") == outdated
}

// ## At the same time, and when things fail

test "of two experts who answer a lead's last parts at once, one takes its follow-ups" {
  with_office(team => {
    team.answer_both_ways()
    phone = team.ask([rest, describe], product: "phone")
    ids = split_ids(team.eve, team.next(rest).id, ["On disks?", "On tapes?"])
    expect team.eve.post("/tasks/{ids[1]}/release", "").status() == 204
    expect claim_ids(team.fay) == [ids[1]]

    // The best suggestion is newer than the upload, so only sorting it again finds that.
    _ = team.ask([rest, describe], product: "tablet")
    _ = team.write(rest, "Partly.")
    _ = team.write(describe, "Only backups.", days: 999)

    experts = [team.eve, team.fay]
    replies = simulate(
      only: [],
      () => tasks.map_index(
        2,
        i => office.answer(experts[i], ids[i], "Yes.", take_follow_ups: true),
      ),
    )
    expect replies.map(it => follow_ups(it).size).sorted() == [0, 1]
    expect phone.suggestion(3) == "Only backups."
    for i, reply in replies {
      for task in follow_ups(reply) {
        expect office.answer(experts[i], task.id, "AES-256.").status() == 201
      }
    }

    expect phone.is_complete()
  })
}

test "no colleague gets between an answer and its follow-ups" {
  with_office(team => {
    acme = team.ask([rest, describe, since_when])
    id = team.next(rest).id
    counts = simulate(only: [], () => tasks.map_index(3, i => match i {
      0 => follow_ups(office.answer(team.eve, id, "Yes.", take_follow_ups: true)).size
      1 => bundle(team.fay).size
      else => {
        acme.recheck()
        queue_size(team.fay)
      }
    }))

    expect counts == [2, 0, 0] and acme.column("status") == ["answered", "claimed", "claimed"]
  })
}

test "whatever fails, an answer and its claims are saved together, and a retry gets them" {
  set_time_limit(5m)
  is_confirmation = each(false, true)
  with_office(team => {
    _ = team.ask([breach])
    yes_id = team.write(breach, "Yes.")
    acme = team.ask([rest, describe, since_when])
    (id, eve) = (team.next(rest).id, team.eve.with_header("idempotency-key", "once"))
    first = simulate(() => settle_taking(eve, id, is_confirmation, yes_id))
    done: List<Text> = ["answered", "claimed", "claimed"]
    statuses = acme.column("status")
    expect statuses == done
      or (statuses == ["claimed", "blocked", "blocked"] and first.end is not :status(201))

    retry = settle_taking(eve, id, is_confirmation, yes_id)
    expect questions_in(retry) == [describe, since_when] and acme.column("status") == done
    if first.end is :status(201) { expect retry.body == first.body }
  })
}

fn settle_taking(expert: TestClient, task_id: Str, is_confirmation: Bool, yes_id: Str) -> Reply {
  if is_confirmation {
    confirm(expert, task_id, yes_id, take_follow_ups: true)
  } else {
    office.answer(expert, task_id, "Yes.", take_follow_ups: true)
  }
}
