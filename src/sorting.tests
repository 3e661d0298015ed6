import server/scenarios { day, wait }
import ./office { answer, claim_ids, with_office }

with scenarios

const asked: Text = "Is data kept in the US?"

test "an identical question skips the experts, and keeps its answer's author and date" {
  with_office(team => {
    approved = team.approve(asked, "No.")
    wait(day)
    uploaded = team.sam.post(
      "/questionnaires",
      office.upload_form([" Is data kept\nin the US? "], "Cloud", "EU"),
    )
    expect uploaded.int_at("sorted.reuse") == 1
    expect claim_ids(team.fay).is_empty()

    reply = team.reply(uploaded.text_at("id"))
    expect reply.json_at("is_complete") == "true"
    expect reply.json_at("lines.0.parts.0.answer") == approved.body
  })
}

test "any other wording, product or region needs an expert" {
  with_office(team => {
    _ = team.approve(asked, "No.")
    for id in [
      team.upload(["Is data kept in the us?"]),
      team.upload(["Is data kept in the US"]),
      team.upload(["Is data not kept in the US?"]),
      team.upload([asked], product: "desktop"),
      team.upload([asked], region: "us"),
      team.upload([asked], product: "eu", region: "cloud"),
    ] {
      expect team.column(id, "status") == ["waiting"]
    }
  })
}

test "an answer is reused until it expires" {
  with_office(team => {
    _ = team.approve(asked, "No.", days: 2)
    wait(2 * day - 1m)
    expect team.column(team.upload([asked]), "status") == ["answered"]
    wait(1m)
    expect team.column(team.upload([asked]), "status") == ["waiting"]
  })
}

test "an answer for just one buyer isn't reused" {
  with_office(team => {
    id = team.upload([asked])
    expect answer(team.eve, claim_ids(team.eve)[0], "Not Acme's.", is_reusable: false).status()
      == 201
    expect team.reply(id).json_at("is_complete") == "true"
    expect team.column(team.upload([asked]), "sorted_as") == ["fresh"]
  })
}

test "the newest answer replaces an older one, even one that would have outlasted it" {
  with_office(team => {
    _ = team.upload([asked, asked])
    ids = claim_ids(team.eve)
    expect answer(team.eve, ids[0], "No.").status() == 201
    expect answer(team.eve, ids[1], "Only backups.", days: 1).status() == 201
    expect team.reply(team.upload([asked])).text_at("lines.0.parts.0.answer.text")
      == "Only backups."
    wait(day)
    expect team.column(team.upload([asked]), "status") == ["waiting"]
  })
}

test "an upload is sorted into reuse, confirmation and fresh work" {
  with_office(team => {
    _ = team.approve(asked, "No.")
    _ = team.approve("Do you run background checks?", "Yes.", product: "desktop")
    _ = team.approve("Who owns you?", "Our staff.", days: 1)
    wait(day)

    id = team.upload([
      asked,
      "Is our data kept in the US?",
      "Do you run background checks?",
      "Who owns you?",
      "Do you have a status page?",
    ])
    expect team.column(id, "sorted_as") == ["reuse", "confirm", "confirm", "confirm", "fresh"]
    expect team.sam.get("/questionnaires/{id}").json_at("questionnaire.sorted")
      == `{"reuse":1,"confirm":3,"fresh":1}`

    bundle = team.fay.post("/bundles", `{"subject":"general"}`)
    expect bundle.text_at("tasks.0.suggestion.question") == asked
    expect bundle.text_at("tasks.1.suggestion.product") == "desktop"
    expect bundle.text_at("tasks.2.suggestion.status") == "expired"
  })
}

test "the closest wording is suggested, and among equals the one for the same product" {
  with_office(team => {
    _ = team.approve("Are backups tested and audited yearly?", "Less close.")
    _ = team.approve("Are backups tested yearly?", "Same product.")
    _ = team.approve("Are backups tested yearly?", "Newer.", product: each("appliance", "desktop"))
    id = team.upload(["Do you test backups yearly?"])
    expect team.column(id, "suggestion.text") == ["Same product."]
  })
}

test "a question goes to the subject in which a similar one was answered" {
  with_office(team => {
    _ = team.upload([asked])
    task_id = claim_ids(team.eve)[0]
    expect office.pass(team.eve, task_id, `{"subject":"security"}`).status() == 204
    expect answer(team.fay, claim_ids(team.fay, "security")[0], "No.").status() == 201
    expect team.column(team.upload([asked], region: "us"), "subject") == ["security"]
  })
}

test "a fresh question goes to the subject that has most of its keywords" {
  with_office(team => {
    expect team.admin.put("/subjects/legal", `{"keywords":["contract"]}`).status() == 204
    id = team.upload([
      "Are laptops ENCRYPTED?",
      "Who controls access to servers?",
      "Who controls the budget?",
      "Does the contract cover encryption?",
      "Does the contract cover encryption and access controls?",
    ])
    expect team.column(id, "subject") == ["security", "security", "general", "legal", "security"]
  })
}
