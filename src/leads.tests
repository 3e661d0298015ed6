import json { Json }
import tasks
import server/scenarios { day, Reply, TestClient, wait }
import ./office {
  answer, Asked, breach, bundle, Buyer, describe, narrowly, plain, pluck, queue_size, rest,
  split_ids, stored, tasks_in, under, with_office,
}

with scenarios

// ## Marking

// The wordings above each task, joined by slashes, or "-" if it shows none.
fn Buyer.leads(self) -> List<Text> {
  tasks_in(@progress()).map(task => task.follows.map(it => it.join("/")) else "-")
}

test "a follow-up names the nearest earlier question with that number" {
  with_office(team => {
    acme = team.upload([
      plain("1", rest),
      under("1", "2", "Which cipher?"),
      plain("1", breach),
      under("1", "2", "When?"),
    ])
    expect acme.leads() == ["-", rest, "-", breach]
  })
}

test "a question that starts with a condition follows the one before, unless it says otherwise" {
  with_office(team => {
    expect team.ask([rest, describe, " IF\nNOT, why?", "If nothing is logged, why?"]).leads()
      == ["-", rest, rest, "-"]
    expect team.upload([plain("1", rest), under("", "2", describe)]).leads() == ["-", "-"]
  })
}

test "an upload with a missing lead or a chain of five is refused, and saves nothing" {
  with_office(team => {
    chain = List.filled_by(5, i => under(if i == 0 { "" } else { "{i}" }, "{i + 1}", "Q{i + 1}?"))
    for refusal in [team.send([under("1", "1", rest)]), team.send(chain)] {
      expect refusal.status() == 400 and refusal.text_at("error") == "bad_follows"
    }

    expect team.sam.get("/questionnaires").int_at("questionnaires.size") == 0
    expect team.upload(copy chain[..4]).leads() == ["-", "Q1?", "Q1?/Q2?", "Q1?/Q2?/Q3?"]
  })
}

test "a follow-up's subject is its own, or else the one that its lead got in the upload" {
  with_office(team => {
    acme = team.upload([
      plain("1", rest),
      under("1", "2", "How?"),
      Asked { ..under("2", "3", "Is that in the DPA?"), subject: "legal" },
      under("3", "4", "Where?"),
      under("", "5", "Who owns you?"),
      under("5", "6", "Since when?"),
    ])
    move = team.sam.post("/tasks/{acme.column("id")[0]}/move", `{"subject":"legal"}`)
    expect move.status() == 204
    expect acme.column("subject") == ["legal", "security", "legal", "legal", "general", "general"]
  })
}

// ## Working

test "a follow-up is blocked until its lead is answered, and then comes with that answer" {
  with_office(team => {
    acme = team.ask([rest, describe])
    expect acme.column("subject") == ["security", "security"] and acme.leads() == ["-", rest]
    expect acme.column("status") == ["waiting", "blocked"] and queue_size(team.eve) == 1
    lead = team.next(rest)
    expect lead.lead_answers is none and queue_size(team.eve) == 0
    expect answer(team.eve, lead.id, "Yes.").status() == 201
    expect acme.column("status") == ["answered", "waiting"] and queue_size(team.eve) == 1

    follow_up = team.next(describe)
    expect follow_up.follows == [rest] and follow_up.lead_answers == ["Yes."]
    expect tasks_in(team.eve.get("/tasks")) == [follow_up]
    expect not acme.progress().contains("lead_answers")
    expect answer(team.eve, follow_up.id, "AES-256.").status() == 201
    expect acme.is_complete()
  })
}

test "a follow-up waits for all of its lead's parts, and its own parts share its lead" {
  with_office(team => {
    compound: Text = "Do you encrypt data and sign DPAs?"
    acme = team.ask([compound, describe])
    ids = split_ids(team.eve, team.next(compound).id, [rest, "Will you sign our DPA?"])
    expect answer(team.eve, ids[0], "Yes.").status() == 201
    expect office.pass(team.eve, ids[1], `{"subject":"legal"}`).status() == 204
    expect acme.column("status") == ["split", "answered", "waiting", "blocked"]
    expect answer(team.lee, bundle(team.lee, "legal")[0].id, "We will.").status() == 201

    follow_up = team.next(describe)
    expect follow_up.lead_answers == ["Yes.", "We will."]
    parts = tasks_in(
      team.eve.post("/tasks/{follow_up.id}/split", `{"parts":["Which cipher?","Which clauses?"]}`)
    )
    expect parts.size == 2
    for part in parts {
      expect part.follows == [compound] and not acme.is_complete()
      expect answer(team.eve, part.id, "These.").status() == 201
    }

    expect acme.is_complete() and acme.reply().int_at("lines.size") == 2
  })
}

test "a blocked follow-up can be moved, and is only stranded once its lead is complete" {
  with_office(team => {
    acme = team.ask([rest, describe])
    expect team.admin.put("/subjects/unstaffed", `{}`).status() == 204
    move = team.sam.post("/tasks/{acme.column("id")[1]}/move", `{"subject":"unstaffed"}`)
    expect move.status() == 204 and acme.column("status") == ["waiting", "blocked"]
    _ = team.write(rest, "Yes.")
    expect acme.column("status") == ["answered", "stranded"]
  })
}

test "a bundle skips a questionnaire whose work is all blocked" {
  with_office(team => {
    _ = team.upload([Asked { ..plain("1", rest), subject: "legal" }, plain("2", describe)])
    _ = team.ask([breach])
    _ = team.next(breach)
  })
}

test "a claimed follow-up whose lead expires is blocked once the claim runs out" {
  with_office(team => {
    acme = team.ask([rest, describe])
    _ = team.write(rest, "Yes.", days: 1)
    _ = team.next(describe)
    wait(day)
    expect acme.column("status") == ["outdated", "claimed"]
    expect tasks_in(team.eve.get("/tasks"))[0].lead_answers == List<Text>()
    wait(2 * day)
    expect acme.column("status") == ["outdated", "blocked"]
    expect queue_size(team.eve) == 0 and bundle(team.eve).is_empty()
  })
}

fn is_lead_changed(reply: Reply) -> Bool {
  reply.status() == 409 and reply.text_at("error") == "lead_changed"
}

test "a follow-up whose lead has changed has to be claimed again before it's worked on" {
  with_office(team => {
    acme = team.ask([rest, describe])
    yes_id = team.write(rest, "Yes.")
    id = team.next(describe).id
    team.withdraw(yes_id)
    expect is_lead_changed(answer(team.eve, id, "AES-256."))
    expect pluck(team.eve.get("/tasks"), "tasks", "id") == [id]

    acme.recheck()
    no_id = team.write(rest, "No.")
    expect is_lead_changed(answer(team.eve, id, "AES-256."))
    expect is_lead_changed(office.confirm(team.eve, id, no_id))
    expect is_lead_changed(team.eve.post("/tasks/{id}/split", `{"parts":["A?","B?"]}`))
    expect acme.column("status") == ["answered", "claimed"]

    expect team.eve.post("/tasks/{id}/release", "").status() == 204
    expect team.next(describe).lead_answers == ["No."]
    expect answer(team.eve, id, "Not applicable.").status() == 201
  })
}

test "such a follow-up can be passed on, or answered once its lead has the same words again" {
  with_office(team => {
    acme = team.ask([rest, describe, "If not, why?"])
    yes_id = team.write(rest, "Yes.")
    ids = bundle(team.eve).map(it => it.id)
    team.withdraw(yes_id)
    expect office.pass(team.eve, ids[1]).status() == 204
    acme.recheck()
    _ = team.write(rest, "Yes.")
    expect answer(team.eve, ids[0], "AES-256.").status() == 201
  })
}

// ## Sorting

test "a follow-up is reused only under the same lead" {
  with_office(team => {
    _ = team.first_buyer()
    birch = team.ask([rest, describe, breach, describe])
    expect birch.column("status") == ["answered", "answered", "waiting", "blocked"]
    expect birch.column("sorted_as") == ["reuse", "reuse", "fresh", "fresh"]
    _ = team.write(breach, "Yes.")
    birch.recheck()
    expect birch.column("status")[3] == "waiting"
    unmarked = team.upload([plain("1", rest), Asked { ..plain("2", describe), follows: "" }])
    expect unmarked.column("status")[1] == "waiting" and unmarked.column("sorted_as")[1] == "fresh"

    library = team.sam.get("/answers")
    expect library.json_at("answers.1.follows") == json.encode([rest])
    expect not library.json_at("answers.0").contains("follows")
  })
}

test "an answer to a question that had no lead isn't reused for a follow-up" {
  with_office(team => {
    _ = team.upload([plain("1", describe), plain("2", rest)])
    for task in bundle(team.eve) { expect answer(team.eve, task.id, "Yes.").status() == 201 }
    acme = team.ask([rest, describe])
    expect acme.column("status")[1] == "waiting" and acme.column("sorted_as") == ["reuse", "fresh"]
  })
}

test "one upload or recheck reuses a whole chain, but only if all that's above is the same" {
  with_office(team => {
    below: List<Asked> = [
      under("1", "2", "How?"),
      under("2", "3", "Why?"),
      under("3", "4", "When?"),
    ]
    (_, birch) = (team.upload([plain("1", rest)] + below), team.upload([plain("1", rest)] + below))
    for question in [rest, "How?", "Why?", "When?"] {
      id = office.claim_ids(team.eve, limit: 1)[0]
      expect answer(team.eve, id, "About {question}").status() == 201
    }

    birch.recheck()
    expect birch.is_complete() and team.upload([plain("1", rest)] + below).is_complete()

    cedar = team.upload([plain("1", breach)] + below)
    _ = team.write(breach, "About {rest}")
    _ = team.write("How?", "About How?")
    cedar.recheck()
    expect cedar.column("status") == ["answered", "answered", "waiting", "blocked"]
  })
}

test "the parts of a follow-up are reused in its context" {
  with_office(team => {
    _ = team.first_buyer()
    birch = team.ask([rest, "If so, describe it and say since when."])
    _ = split_ids(team.eve, bundle(team.eve)[0].id, [describe, rest])
    expect birch.column("status") == ["answered", "split", "answered", "claimed"]
  })
}

// ## Suggesting

test "a follow-up's suggestion is an answer that was given under a similar lead" {
  with_office(team => {
    _ = team.first_buyer()
    cedar = team.ask([stored, describe])
    for _ in 0..2 {
      expect cedar.column("sorted_as") == ["confirm", "confirm"]
      expect cedar.suggestion(1) == "AES-256."
      expect cedar.progress().json_at("tasks.1.suggestion.follows") == json.encode([rest])
      cedar.recheck()
    }

    _ = team.write(stored, "Yes.")
    _ = split_ids(team.eve, team.next(describe).id, ["If yes, describe it.", rest])
    expect cedar.suggestion(2) == "AES-256." and cedar.column("sorted_as")[3] == "fresh"
  })
}

test "the closest wording is suggested, then the closest lead, and then the latest expiry" {
  with_office(team => {
    (exact, longer) = ("If so, are keys rotated?", "If so, are keys rotated yearly?")
    _ = team.ask([
      rest,
      longer,
      stored,
      exact,
      longer,
      "Do you encrypt stored data at rest?",
      exact,
    ])
    for task in bundle(team.eve) { expect answer(team.eve, task.id, "Yes.").status() == 201 }
    for i, task in bundle(team.eve) {
      expect answer(team.eve, task.id, "Answer {i}", days: [1, 3, 3, 2][i]).status() == 201
    }

    birch = team.ask(["Is data encrypted at rest?", exact, longer])
    expect birch.suggestion(1) == "Answer 1" and birch.suggestion(2) == "Answer 0"
  })
}

test "an answer from a follow-up's own context wins a tie, in a recheck, an upload or a split" {
  with_office(team => {
    team.answer_both_ways()
    phone = team.ask([rest, describe], product: "phone")
    expect phone.column("status")[1] == "blocked" and phone.suggestion(1) == "Not applicable."
    _ = team.write(rest, "Yes.")
    expect phone.suggestion(1) == "Not applicable."
    phone.recheck()
    expect phone.suggestion(1) == "AES-256."

    _ = split_ids(team.eve, team.next(describe).id, [describe, "Since when?"])
    expect phone.suggestion(2) == "AES-256."
    expect team.ask([rest, describe], product: "phone").suggestion(1) == "AES-256."
  })
}

test "its own context counts for more than identical wording, and less than closer wording" {
  exact: Text = "If so, are keys rotated?"
  (near, expected) = each(
    ("If so, are the keys rotated?", "Under yes."),
    ("If so, are keys rotated yearly?", "Under no."),
  )
  with_office(team => {
    _ = team.ask([rest, exact], product: "desk")
    _ = team.write(rest, "No.")
    _ = team.write(exact, "Under no.")
    _ = team.ask([rest, near])
    _ = team.write(rest, "Yes.")
    _ = team.write(near, "Under yes.")
    expect team.ask([rest, exact]).suggestion(1) == expected
  })
}

test "an expert may confirm any answer for a follow-up, and a follow-up's for any question" {
  with_office(team => {
    ids = team.first_buyer().answers("id")
    questions: List<Text> = [breach, describe]
    birch = team.ask(questions)
    for i, question in questions {
      expect office.confirm(team.eve, team.next(question).id, ids[1 - i]).status() == 201
    }

    expect birch.is_complete() and team.ask(questions).answers("text") == ["AES-256.", "Yes."]
    expect team.sam.get("/answers").json_at("answers.0.follows") == json.encode([breach])
    expect not team.sam.get("/answers").json_at("answers.1").contains("follows")
  })
}

// ## Under an answer for a single buyer

const contract: Text = "Do you already have a contract with us?"
const its_number: Text = "If yes, give its number."

test "what's answered under a single buyer's answer isn't reused or suggested for the next buyer" {
  with_office(team => {
    acme = team.ask([contract, its_number])
    expect answer(team.eve, team.next(contract).id, "Yes.", is_reusable: false).status() == 201
    _ = team.write(its_number, "ACME-4471")
    expect acme.is_complete() and team.library("text").is_empty()

    birch = team.ask([contract, its_number])
    reply =
      answer(team.eve, team.next(contract).id, "Yes.", is_reusable: false, take_follow_ups: true)
    expect pluck(reply, "follow_ups", "question") == [its_number]
    expect not reply.contains("suggestion") and not birch.is_complete()
  })
}

test "one part of a lead that's for a single buyer is enough, however far above it is" {
  (private_at, parts) =
    (each(0, 1), ["Do you have a contract with us?", "Do you have a named contact?"])
  with_office(team => {
    (compound, signer) = ("Do you have a contract with us and a named contact?", "Who signed it?")
    acme = team.upload([plain("1", compound), plain("2", describe), under("2", "3", signer)])
    ids = split_ids(team.eve, team.next(compound).id, parts.map(it => copy it))
    expect answer(team.eve, ids[private_at], "Yes.", is_reusable: false).status() == 201
    expect answer(team.eve, ids[1 - private_at], "So.", is_reusable: true).status() == 201
    for question in [describe[..], signer] {
      expect answer(team.eve, team.next(question).id, "So.", is_reusable: true).status() == 201
    }

    expect acme.is_complete() and team.library("question") == [parts[1 - private_at]]
  })
}

test "a confirmation there is for a single buyer too, even if the lead in between was reused" {
  with_office(team => {
    birch = team.upload([plain("1", rest), plain("2", describe), under("2", "3", "Which keys?")])
    lead_id = team.next(rest).id
    aes_id = team.first_buyer().answers("id")[1]
    expect answer(team.eve, lead_id, "Yes.", is_reusable: false).status() == 201
    birch.recheck()
    expect birch.column("sorted_as")[1] == "reuse"

    expect office.confirm(team.eve, team.next("Which keys?").id, aes_id).status() == 201
    expect birch.is_complete() and team.library("question") == [describe, rest]
  })
}

// ## Withdrawing

test "the same words under different leads neither replace nor duplicate each other" {
  with_office(team => {
    acme = team.ask([rest, describe, breach, describe])
    for text in ["No.", "Not applicable."] {
      for task in bundle(team.eve) { expect answer(team.eve, task.id, text).status() == 201 }
    }

    expect team.library("text") == ["Not applicable.", "Not applicable.", "No.", "No."]
    team.withdraw(acme.answers("id")[1])
    expect pluck(acme.reply(), "lines", "is_complete") == ["true", "false", "true", "true"]
  })
}

test "the same words typed twice in one context are duplicates" {
  with_office(team => {
    acme = team.ask([rest, describe, rest, describe])
    for text in ["Yes.", "AES-256."] {
      for task in bundle(team.eve) { expect answer(team.eve, task.id, text).status() == 201 }
    }

    team.withdraw(acme.answers("id")[1], each("", narrowly))
    expect acme.answers("status") == ["valid", "withdrawn", "valid", "withdrawn"]
  })
}

test "a narrow withdrawal keeps words from a follow-up only in that context" {
  with_office(team => {
    (aes_id, early) = (team.first_buyer().answers("id")[1], team.ask([stored, describe]))
    birch = team.ask([stored, describe])
    expect office.pass(team.eve, team.next(stored).id).status() == 204
    _ = team.write(stored, "No.")
    team.withdraw(office.confirm(team.eve, team.next(describe).id, aes_id).text_at("id"), narrowly)
    expect team.ask([rest, describe]).is_complete()

    // This recheck and this upload only give the follow-up its context as they sort its lead.
    expect early.suggestion(1) == "AES-256."
    early.recheck()
    for buyer in [early, team.ask([stored, describe])] {
      expect buyer.column("sorted_as") == ["reuse", "fresh"]
    }

    id = team.next(describe).id
    expect office.confirm(team.eve, id, aes_id).text_at("error") == "withdrawn"
    _ = split_ids(team.eve, id, [describe, "Since when?"])
    expect early.column("sorted_as")[2] == "fresh"

    team.withdraw(birch.answers("id")[0])
    birch.recheck()
    _ = team.write(stored, "Yes.")
    expect birch.suggestion(1) == "AES-256."
    expect office.confirm(team.eve, team.next(describe).id, aes_id).status() == 201
  })
}

test "a follow-up's withdrawn words are kept out only in its context, wherever they were typed" {
  with_office(team => {
    acme = team.first_buyer()
    _ = team.ask([rest, describe], product: "desk")
    _ = team.write(rest, "Yes.")
    desk_id = team.write(describe, "AES-256.")
    team.withdraw(acme.answers("id")[1], each("", narrowly))
    acme.recheck()
    expect acme.column("sorted_as")[1] == "fresh"
    expect office.confirm(team.eve, team.next(describe).id, desk_id).text_at("error") == "withdrawn"

    birch = team.ask([stored, describe])
    _ = team.write(stored, "Yes.")
    expect birch.suggestion(1) == "AES-256."
    expect office.confirm(team.eve, team.next(describe).id, desk_id).status() == 201
  })
}

// ## When a lead's answer changes

test "a follow-up's answer is stale once its lead's is withdrawn, and a recheck sorts both again" {
  with_office(team => {
    (acme, birch) = (team.first_buyer(), team.ask([rest, describe]))
    expect birch.column("sorted_as") == ["reuse", "reuse"]
    team.withdraw(acme.answers("id")[0], narrowly)
    for buyer in [acme, birch] {
      expect buyer.answers("status") == ["withdrawn", "stale"]
      expect pluck(buyer.reply(), "lines", "is_complete") == ["false", "false"]
      expect buyer.column("status") == ["outdated", "outdated"]
    }

    acme.recheck()
    expect acme.column("status") == ["waiting", "blocked"]
    _ = team.write(rest, "No.")
    _ = team.write(describe, "Not applicable.")
    birch.recheck()
    expect birch.answers("text") == ["No.", "Not applicable."] and birch.is_complete()
    expect team.library("text") == ["Not applicable.", "No.", "AES-256."]
    expect team.library("status") == ["valid", "valid", "valid"]
  })
}

test "a follow-up's answer is reused once its expired lead's has been confirmed" {
  with_office(team => {
    acme = team.first_buyer(lead_days: 1)
    yes_id = acme.answers("id")[0]
    wait(2 * day)
    expect acme.answers("status") == ["expired", "stale"]
    acme.recheck()
    expect office.confirm(team.eve, team.next(rest).id, yes_id).status() == 201
    expect acme.column("status") == ["answered", "waiting"]
    acme.recheck()
    expect acme.answers("text") == ["Yes.", "AES-256."] and acme.is_complete()
  })
}

test "a recheck keeps a stale answer only if its lead gets the same words again" {
  text = each("Yes.", "No.")
  with_office(team => {
    acme = team.ask([rest, describe])
    _ = team.write(rest, "Yes.", days: 1)
    id = team.next(describe).id
    expect answer(team.eve, id, "With Acme's own key.", is_reusable: false).status() == 201
    wait(day)
    _ = team.ask([rest])
    _ = team.write(rest, text)
    acme.recheck()
    expect acme.column("status")
      == ["answered", if text == "Yes." { "answered" } else { "waiting" }]
  })
}

test "a whole chain goes stale, apart from answers that are themselves expired or withdrawn" {
  with_office(team => {
    acme = team.upload([
      plain("1", rest),
      under("1", "2", "How?"),
      under("2", "3", "Why?"),
      under("3", "4", "When?"),
      under("3", "5", "Where?"),
      under("3", "6", "Who?"),
    ])
    _ = team.write(rest, "Yes.", days: 2)
    for question in ["How?", "Why?"] { _ = team.write(question, "So.") }
    for i, task in bundle(team.eve) {
      expect answer(team.eve, task.id, "So.", days: i * 5 + 1).status() == 201
    }

    team.withdraw(acme.answers("id")[4])
    wait(2 * day)
    expect acme.answers("status") == ["expired", "stale", "stale", "expired", "withdrawn", "stale"]
  })
}

// ## At the same time

test "a follow-up isn't left valid if its lead's answer is withdrawn while it's settled" {
  action = each("answer", "recheck", "upload")
  with_office(team => {
    _ = team.ask([rest, describe, "If not, why?"])
    yes_id = team.write(rest, "Yes.")
    ids = bundle(team.eve).map(it => it.id)
    birch = team.ask([rest, describe])
    expect answer(team.eve, ids[0], "AES-256.").status() == 201
    simulate(only: [], () => {
      _ = tasks.map_index(3, i => {
        if i == 0 {
          team.withdraw(yes_id)
        } else if action == "answer" {
          reply = answer(team.eve, ids[1], "Not applicable.")
          expect reply.status() == 201 or reply.text_at("error") is "lead_changed" | "not_held"
        } else if action == "recheck" {
          birch.recheck()
        } else {
          _ = team.ask([rest, describe])
        }
      })
    })

    for buyer in team.buyers() {
      expect not buyer.reply().contains(`"valid"`)
      expect buyer.column("status")[1..].all(it => it is "outdated" | "blocked" | "claimed")
    }
  })
}
