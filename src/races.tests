// Requests that touch the same question at the same time, in each order that they can take.
import tasks
import server/scenarios { day, wait }
import ./office { answer, claim_ids, confirm, narrowly, pluck, take_back, with_office }

with scenarios

// Sends the requests numbered 0 and 1 at once, and returns what `send` made of their replies.
fn race(send: concurrent fn(Int) -> Int) -> List<Int> {
  simulate(only: [], () => tasks.map_index(2, i => send(i)))
}

test "an answer that's withdrawn during an upload or a confirmation is never left valid" {
  is_upload = each(true, false)
  with_office(team => {
    answer_id = team.approve("Are you certified?", "Yes.").text_at("id")
    _ = team.ask(["Is it certified?"])
    task_id = claim_ids(team.fay)[0]
    statuses = race(i => if i == 0 {
      take_back(team.eve, answer_id).status()
    } else if is_upload {
      team.sam.post("/questionnaires", office.upload_form(["Are you certified?"])).status()
    } else {
      confirm(team.fay, task_id, answer_id).status()
    })

    expect statuses == [204, 201] or (not is_upload and statuses == [204, 409])
    expect team.sam.get("/answers").int_at("answers.size") == 0
    for buyer in team.buyers() { expect not buyer.is_complete() }
  })
}

test "a duplicate that's confirmed or withdrawn during a withdrawal is never left valid" {
  (form, is_confirmation) = (each("", narrowly), each(true, false))
  with_office(team => {
    acme = team.ask(List.filled(3, "Why?"))
    task_ids = claim_ids(team.fay)
    answer_ids = task_ids[..2].map(task_id => answer(team.fay, task_id, "Because.").text_at("id"))
    statuses = race(i => if i == 0 {
      take_back(team.eve, answer_ids[0], form).status()
    } else if is_confirmation {
      confirm(team.fay, task_ids[2], answer_ids[1]).status()
    } else {
      take_back(team.fay, answer_ids[1]).status()
    })

    expect statuses[0] == 204
    expect if is_confirmation { statuses[1] is 201 | 409 } else { statuses[1] == 204 }
    expect not acme.reply().contains(`"valid"`)
  })
}

test "two experts who answer the same words at once both keep their answers, and one is reused" {
  with_office(team => {
    acme = team.ask(["Why?", "Why?"])
    experts = [team.eve, team.fay]
    ids = experts.map(expert => claim_ids(expert, limit: 1)[0])
    expect race(i => answer(experts[i], ids[i], "Reason {i}.").status()) == [201, 201]
    expect acme.answers("text") == ["Reason 0.", "Reason 1."]

    newest = acme.answers("id").sorted()[1]
    expect pluck(team.sam.get("/answers"), "answers", "id") == [newest]
    expect team.ask(["Why?"]).reply().text_at("lines.0.parts.0.answer.id") == newest
  })
}

test "a late split either leaves its parts with their expert, or the whole with the next one" {
  with_office(team => {
    acme = team.ask(["A and B?"])
    task_id = claim_ids(team.eve)[0]
    wait(4 * day)
    outcomes = race(i => if i == 0 {
      team.eve.post("/tasks/{task_id}/split", `{"parts":["A?","B?"]}`).status()
    } else {
      claim_ids(team.fay).size
    })

    parts = pluck(acme.reply(), "lines.0.parts", "question")
    expect (outcomes == [201, 0] and parts == ["A?", "B?"])
      or (outcomes == [409, 1] and parts == ["A and B?"])
  })
}

test "a questionnaire that's deleted during a split leaves no task behind" {
  with_office(team => {
    acme = team.ask(["A and B?"])
    task_id = claim_ids(team.eve)[0]
    statuses = race(i => if i == 0 {
      team.sam.delete(acme.path()).status()
    } else {
      team.eve.post("/tasks/{task_id}/split", `{"parts":["A?","B?"]}`).status()
    })

    expect statuses == [204, 201] or statuses == [204, 404]
    expect scenarios.stored_rows("tasks").is_empty()
  })
}
