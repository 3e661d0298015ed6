import json
import server/scenarios { TestClient }
import ./office { answer, breach, claim_ids, describe, pass, pluck, rest, split_ids, with_office }

with scenarios

test "a split question is in the reply once, with each part's answer and author in order" {
  with_office(team => {
    acme = team.ask(["A, B and C?", "D?"])
    ids = claim_ids(team.eve)
    halves = split_ids(team.eve, ids[0], ["A and B?", "C?"])
    quarters = split_ids(team.eve, halves[0], ["A?", "B?"])
    expect acme.column("question") == ["A, B and C?", "A and B?", "A?", "B?", "C?", "D?"]
    expect acme.progress().text_at("tasks.3.whole_question") == "A, B and C?"

    expect pass(team.eve, quarters[1]).status() == 204
    for task_id in [ids[1], halves[1], quarters[0]] {
      expect answer(team.eve, task_id, "Yes.").status() == 201
    }

    expect not acme.is_complete()
    expect claim_ids(team.fay) == [quarters[1]]
    expect answer(team.fay, quarters[1], "No.").status() == 201

    reply = acme.reply()
    expect reply.json_at("is_complete") == "true"
    expect pluck(reply, "lines", "number") == ["Q1", "Q2"]
    expect pluck(reply, "lines", "question") == ["A, B and C?", "D?"]
    expect pluck(reply, "lines.0.parts", "question") == ["A?", "B?", "C?"]
    expect pluck(reply, "lines.0.parts", "answer.author") == ["eve", "fay", "eve"]
  })
}

test "ten parts or more stay in order, whichever is split first" {
  with_office(team => {
    acme = team.ask(["Everything?"])
    names = List.filled_by(12, i => "Part {i + 1}?")
    parts = split_ids(team.eve, claim_ids(team.eve)[0], names)
    _ = split_ids(team.eve, parts[9], ["Y?", "X?"])
    _ = split_ids(team.eve, parts[0], ["B?", "A?"])
    expect pluck(acme.reply(), "lines.0.parts", "question").join(" ")
      == "B? A? {names[1..9].join(" ")} Y? X? Part 11? Part 12?"
  })
}

test "no part goes to an expert who passed the whole question on" {
  with_office(team => {
    acme = team.ask(["A and B?"])
    expect pass(team.eve, claim_ids(team.eve)[0]).status() == 204
    parts = split_ids(team.fay, claim_ids(team.fay)[0], ["A?", "B?"])
    expect pass(team.fay, parts[0]).status() == 204
    expect team.fay.post("/tasks/{parts[1]}/release", "").status() == 204
    expect claim_ids(team.eve).is_empty()
    expect acme.column("status") == ["split", "stranded", "waiting"]
  })
}

test "parts are sorted as an upload's questions are" {
  with_office(team => {
    _ = team.approve("Who owns you?", "Our staff.")
    _ = team.ask(["Tell us about your owners, and where you're based."])
    form = `{"parts":["Who  owns you?","By whom are you owned?","Where are you based?"]}`
    parts = team.eve.post("/tasks/{claim_ids(team.eve)[0]}/split", form)
    expect pluck(parts, "tasks", "sorted_as") == ["reuse", "confirm", "fresh"]
    expect pluck(parts, "tasks", "status") == ["answered", "claimed", "claimed"]
  })
}

test "only its holder splits a question, into two parts or more, and the whole is then closed" {
  with_office(team => {
    _ = team.ask(["A and B?"])
    task_id = claim_ids(team.eve)[0]
    (path, two) = ("/tasks/{task_id}/split", `{"parts":["A?","B?"]}`)
    expect team.fay.post(path, two).status() == 409
    expect team.eve.post(path, `{"parts":["A?"]}`).status() == 400
    expect team.eve.post(path, two).status() == 201
    expect team.eve.post(path, two).status() == 409
    expect answer(team.eve, task_id, "Both.").status() == 409
  })
}

test "a question has at most 100 tasks" {
  with_office(team => {
    _ = team.ask(["Everything?"])
    parts = split_ids(team.eve, claim_ids(team.eve)[0], List.filled(50, "Something?"))
    expect split_ids(team.eve, parts[0], List.filled(47, "Anything?")).size == 47
    expect team.eve.post("/tasks/{parts[1]}/split", `{"parts":["A?","B?","C?"]}`).status() == 409
    expect split_ids(team.eve, parts[1], ["A?", "B?"]).size == 2
  })
}

// ## Parts that don't stand alone

fn expect_dependent(expert: TestClient, task_id: Str, parts: List<Text>, number: Int) {
  reply = expert.post("/tasks/{task_id}/split", json.object().put("parts", parts).finish())
  expect reply.status() == 400 and reply.text_at("error") == "dependent_part"
  message = reply.text_at("message")
  expect message.starts_with("Part {number} ") and message.contains("stands alone")
}

test "a split is refused if a part starts as a follow-up does" {
  with_office(team => {
    compound: Text = "{breach} {describe}"
    acme = team.ask([compound])
    id = team.next(compound).id
    expect_dependent(team.eve, id, [breach, describe], 2)
    expect_dependent(team.eve, id, [breach, "IF SO: when?"], 2)
    expect_dependent(team.eve, id, [describe, breach], 1)
    expect_dependent(team.eve, id, [breach, "If nothing is lost, why?", " if\n not, why?"], 3)
    expect acme.column("status") == ["claimed"] and acme.column("holder") == ["eve"]

    form = json.object().put("parts", [breach, describe]).finish()
    expect team.fay.post("/tasks/{id}/split", form).text_at("error") == "not_held"
    expect split_ids(team.eve, id, [breach, "Describe any data breach that you have had."]).size
      == 2
  })
}

test "only the first part of a follow-up may start that way" {
  with_office(team => {
    compound: Text = "If yes, name the cipher and the key size."
    _ = team.ask([rest, compound])
    _ = team.write(rest, "Yes.")
    id = team.next(compound).id
    expect_dependent(team.eve, id, ["If yes, name the cipher.", "If yes, name the key size."], 2)
    expect split_ids(team.eve, id, ["If yes, name the cipher.", "Name the key size."]).size == 2
  })
}

test "too many parts are refused before one that doesn't stand alone" {
  with_office(team => {
    _ = team.ask([rest])
    parts = List.filled_by(50, i => "Part {i}?")
    id = split_ids(team.eve, team.next(rest).id, parts)[0]
    form = json.object().put("parts", parts[..49] + [describe]).finish()
    refusal = team.eve.post("/tasks/{id}/split", form)
    expect refusal.status() == 409 and refusal.text_at("error") == "too_many_parts"
    expect_dependent(team.eve, id, parts[..48] + [describe], 49)
  })
}
