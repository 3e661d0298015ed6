import tasks
import server/scenarios { day, wait }
import ./office { answer, breach, claim_ids, describe, pass, pluck, rest, with_office }

with scenarios

test "only its holder can answer a question, and only once" {
  with_office(team => {
    task_id = team.ask(["Why?"]).column("id")[0]
    expect answer(team.eve, task_id, "Because.").status() == 409
    expect claim_ids(team.eve) == [task_id]
    expect answer(team.fay, task_id, "Because.").status() == 409
    expect answer(team.sam, task_id, "Because.").status() == 403
    expect answer(team.eve, task_id, " ").status() == 400
    expect answer(team.eve, task_id, "Because.").status() == 201
    expect answer(team.eve, task_id, "No reason.").status() == 409

    wait(4 * day)
    expect claim_ids(team.fay).is_empty()
  })
}

test "when a late answer races another expert's claim, just one of them works" {
  with_office(team => {
    _ = team.ask(["Why?"])
    task_id = claim_ids(team.eve)[0]
    wait(4 * day)
    worked = simulate(only: [], () => tasks.map_index(2, i => {
      if i == 0 {
        answer(team.eve, task_id, "Because.").status() == 201
      } else {
        claim_ids(team.fay) == [task_id]
      }
    }))

    expect worked[0] != worked[1]
  })
}

test "a question that's passed on doesn't come back, even by way of another subject" {
  with_office(team => {
    acme = team.ask(["Why?"])
    task_id = claim_ids(team.eve)[0]
    expect pass(team.fay, task_id).status() == 409
    expect pass(team.eve, task_id, `{"subject":"astrology"}`).status() == 400
    expect pass(team.eve, task_id, `{"subject":"general"}`).status() == 204
    expect claim_ids(team.eve, "general").is_empty()
    expect team.eve.get("/queue").int_at("subjects.0.questions") == 0
    expect answer(team.eve, task_id, "Because.").status() == 409

    // Nor does it when the next expert's claim runs out.
    expect claim_ids(team.fay, "general") == [task_id]
    wait(4 * day)
    expect claim_ids(team.eve, "general").is_empty()

    expect pass(team.fay, task_id, `{"subject":"security"}`).status() == 204
    expect claim_ids(each(team.eve, team.fay)).is_empty()
    expect acme.progress().json_at("tasks.0.passed_by") == `["eve","fay"]`
  })
}

test "a question that every expert has passed on is stranded, until its salesperson moves it" {
  with_office(team => {
    gus = office.expert(team.admin, "gus", ["legal", "legal"])
    acme = team.ask(["Why?"])
    expect pass(team.eve, claim_ids(team.eve)[0]).status() == 204
    expect acme.column("status") == ["waiting"]

    task_id = claim_ids(team.fay)[0]
    (move, to_legal) = ("/tasks/{task_id}/move", `{"subject":"legal"}`)
    expect team.sam.post(move, to_legal).status() == 409
    expect pass(team.fay, task_id).status() == 204
    expect acme.column("status") == ["stranded"]

    expect gus.post(move, to_legal).status() == 403
    expect team.sam.post(move, to_legal).status() == 204
    expect acme.column("status") == ["waiting"]
    expect claim_ids(gus, "legal") == [task_id]
  })
}

test "a confirmed answer keeps its author and date, and is then reused for its new question" {
  with_office(team => {
    source = team.approve("Is data encrypted?", "Yes.", days: 1)
    wait(2 * day)
    acme = team.ask(["Do you encrypt data?"], region: "us")
    task_id = claim_ids(team.fay)[0]
    expect office.confirm(team.eve, task_id, source.text_at("id")).status() == 409
    expect office.confirm(team.fay, task_id, acme.column("suggestion.id")[0]).status() == 201

    reply = team.ask(["Do you encrypt data?"], region: "us").reply()
    at = "lines.0.parts.0.answer"
    expect reply.text_at("{at}.text") == "Yes." and reply.text_at("{at}.author") == "eve"
    expect reply.text_at("{at}.written_at") == source.text_at("written_at")
    expect reply.text_at("{at}.confirmed_by") == "fay"
    expect reply.text_at("{at}.confirmed_at").starts_with("2027-03-03")

    // The source itself is as expired as it was.
    expect team.ask(["Is data encrypted?"]).column("sorted_as") == ["confirm"]
  })
}

test "a suggestion can't be confirmed once it has been replaced by different words" {
  with_office(team => {
    old_id = team.approve("Is data encrypted?", "Yes.", days: 1).text_at("id")
    wait(day)
    acme = team.ask(List.filled(4, "Is data encrypted?"))
    ids = claim_ids(team.fay)
    expect office.confirm(team.fay, ids[0], old_id).status() == 201
    expect office.confirm(team.fay, ids[1], old_id).status() == 201
    expect answer(team.fay, ids[2], "Only in transit.").status() == 201
    expect office.confirm(team.fay, ids[3], old_id).text_at("error") == "not_current"
    expect acme.progress().text_at("tasks.3.suggestion.text") == "Only in transit."
  })
}

test "an answer for just one buyer can't be confirmed, even if the library has the same words" {
  with_office(team => {
    _ = team.ask(List.filled(3, "Why?"))
    ids = claim_ids(team.eve)
    one_off_id = answer(team.eve, ids[0], "Because.", is_reusable: false).text_at("id")
    expect office.confirm(team.eve, ids[2], one_off_id).status() == 409
    expect answer(team.eve, ids[1], "Because.").status() == 201
    expect office.confirm(team.eve, ids[2], one_off_id).status() == 409
  })
}

test "an answer or a confirmation lasts a year unless its expert says otherwise" {
  with_office(team => {
    _ = team.ask(["Why?", "Why?"])
    ids = claim_ids(team.eve)
    written = answer(team.eve, ids[0], "Because.")
    expect written.text_at("expires_at").starts_with("2028-02-29")
    wait(day)
    confirmed = office.confirm(team.eve, ids[1], written.text_at("id"))
    expect confirmed.text_at("expires_at").starts_with("2028-03-01")
  })
}

test "an answer or a confirmation may last 1 to 3,650 days, and neither takes the other's field" {
  with_office(team => {
    _ = team.ask([rest, rest])
    ids = claim_ids(team.eve)
    for days in [0, 3_651] {
      expect answer(team.eve, ids[0], "Yes.", days).status() == 400
    }

    written = answer(team.eve, ids[0], "Yes.", days: 3_650)
    expect written.status() == 201

    yes_id = written.text_at("id")
    both = json.object().put("text", "Yes.").put("answer_id", yes_id).finish()
    for action in ["answer", "confirm"] {
      expect team.eve.post("/tasks/{ids[1]}/{action}", both).status() == 400
    }

    for days in [0, 3_651] {
      expect office.confirm(team.eve, ids[1], yes_id, days).status() == 400
    }

    expect office.confirm(team.eve, ids[1], yes_id, days: 3_650).status() == 201
  })
}

test "a refusal of either form names its first bad field" {
  with_office(team => {
    (action, field) = each(("answer", `"text":1`), ("confirm", `"answer_id":1`))
    path = "/tasks/{team.ask([rest]).column("id")[0]}/{action}"
    refusal = team.eve.post(path, `{"valid_for_days":0,` + field + "}")
    expect refusal.status() == 400 and refusal.text_at("field") == "valid_for_days"
  })
}

test "a question doesn't return to an expert who passed it on, left and came back" {
  with_office(team => {
    _ = team.ask(["Why?"])
    expect pass(team.eve, claim_ids(team.eve)[0]).status() == 204
    path = "/people/{office.person_id(team.admin, "eve")}"
    expect team.admin.delete(path).status() == 204
    code = team.admin.post("{path}/invitation", "").text_at("code")
    expect office.join("eve", code).status() == 204
    expect team.admin.put(path, `{"is_salesperson":false,"subjects":["security"]}`).status() == 204
    expect claim_ids(office.log_in("eve")).is_empty()
    expect claim_ids(team.fay).size == 1
  })
}

// ## When the library has answered a question since it was sorted

test "a task suggests the library's newer answer, and older words can't be confirmed over it" {
  with_office(team => {
    _ = team.ask([breach], region: "us")
    no_id = answer(team.eve, claim_ids(team.eve)[0], "No.").text_at("id")
    (_, birch) = (team.ask([breach]), team.ask([breach]))
    (eves, fays) = (claim_ids(team.eve)[0], claim_ids(team.fay)[0])
    expect pluck(team.fay.get("/tasks"), "tasks", "suggestion.text") == ["No."]

    yes_id = answer(team.eve, eves, "Yes, in May.").text_at("id")
    expect pluck(team.fay.get("/tasks"), "tasks", "suggestion.id") == [yes_id]
    expect birch.column("suggestion.id") == [yes_id]
    refusal = office.confirm(team.fay, fays, no_id)
    expect refusal.status() == 409 and refusal.text_at("error") == "already_answered"
    expect birch.column("status") == ["claimed"] and birch.column("holder") == ["fay"]

    expect office.confirm(team.fay, fays, yes_id).status() == 201
    expect team.ask([breach]).reply().text_at("lines.0.parts.0.answer.text") == "Yes, in May."
  })
}

test "a fresh task suggests it too, and its expert may still type another answer" {
  with_office(team => {
    (_, birch) = (team.ask([breach]), team.ask([breach]))
    expect answer(team.eve, claim_ids(team.eve)[0], "No.").status() == 201
    expect birch.column("status") == ["waiting"]
    bundle = team.fay.post("/bundles", `{"subject":"security"}`)
    expect pluck(bundle, "tasks", "sorted_as") == ["fresh"]
    expect pluck(bundle, "tasks", "suggestion.text") == ["No."]

    expect answer(team.fay, bundle.text_at("tasks.0.id"), "Yes, last week.").status() == 201
    expect team.ask([breach]).reply().text_at("lines.0.parts.0.answer.text") == "Yes, last week."
  })
}

test "that refusal comes last, spares the same words, and ends when the library's answer expires" {
  with_office(team => {
    (no_id, yes_id) = (
      team.approve(breach, "No.", product: "desk").text_at("id"),
      team.approve(breach, "Yes.", product: "phone").text_at("id"),
    )
    acme = team.ask(List.filled(4, breach))
    ids = claim_ids(team.eve)
    one_off_id = answer(team.eve, ids[0], "Not Acme's.", is_reusable: false).text_at("id")
    expect answer(team.eve, ids[1], "Yes.", days: 1).status() == 201
    expect office.confirm(team.fay, ids[2], no_id).text_at("error") == "not_held"
    expect office.confirm(team.eve, ids[2], one_off_id).text_at("error") == "not_current"

    expect office.confirm(team.eve, ids[2], no_id, is_reusable: false).text_at("error")
      == "already_answered"
    expect office.confirm(team.eve, ids[2], yes_id, days: 1).status() == 201

    wait(day)
    expect acme.progress().text_at("tasks.3.suggestion.id") == yes_id
    expect office.confirm(team.eve, ids[3], no_id).status() == 201
  })
}

test "a follow-up suggests the library's answer once it has that answer's context" {
  with_office(team => {
    birch = team.ask([rest, describe])
    lead_id = team.next(rest).id
    ids = team.first_buyer().answers("id")
    expect not birch.progress().json_at("tasks.1").contains("suggestion")
    expect office.confirm(team.eve, lead_id, ids[0]).status() == 201
    expect birch.suggestion(1) == "AES-256."
    expect office.confirm(team.eve, team.next(describe).id, ids[0]).text_at("error")
      == "already_answered"
  })
}

test "older words that are confirmed while a colleague answers never replace that answer" {
  with_office(team => {
    no_id = team.approve(breach, "No.", product: "desk").text_at("id")
    _ = team.ask([breach, breach])
    (eves, fays) = (claim_ids(team.eve, limit: 1)[0], claim_ids(team.fay)[0])
    statuses = simulate(only: [], () => tasks.map_index(2, i => if i == 0 {
      answer(team.eve, eves, "Yes, in May.").status()
    } else {
      office.confirm(team.fay, fays, no_id).status()
    }))

    expect statuses == [201, 201] or statuses == [201, 409]
    expect team.ask([breach]).reply().text_at("lines.0.parts.0.answer.text") == "Yes, in May."
  })
}
