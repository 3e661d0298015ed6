import server/scenarios { day, wait }
import ./office { answer, claim_ids, with_office }

with scenarios

const asked: Text = "Is data kept in the US?"

test "an identical question skips the experts, and keeps its answer's author and date" {
  with_office(team => {
    approved = team.approve(asked, "No.")
    wait(day)
    uploaded = team.sam.post(
      "/questionnaires",
      office.upload_form([" Is data kept\nin the US? "], "Cloud", "EU"),
    )
    expect uploaded.int_at("sorted.reuse") == 1
    expect claim_ids(team.fay).is_empty()

    reply = team.buyer(uploaded.text_at("id")).reply()
    expect reply.json_at("is_complete") == "true"
    expect reply.json_at("lines.0.parts.0.answer") == approved.body
  })
}

test "any other wording, product or region needs an expert" {
  with_office(team => {
    _ = team.approve(asked, "No.")
    for buyer in [
      team.ask(["Is data kept in the us?"]),
      team.ask(["Is data kept in the US"]),
      team.ask(["Is data not kept in the US?"]),
      team.ask([asked], product: "desktop"),
      team.ask([asked], region: "us"),
      team.ask([asked], product: "eu", region: "cloud"),
    ] {
      expect buyer.column("status") == ["waiting"]
    }
  })
}

test "an answer is reused until it expires" {
  with_office(team => {
    _ = team.approve(asked, "No.", days: 2)
    wait(2 * day - 1m)
    expect team.ask([asked]).column("status") == ["answered"]
    wait(1m)
    expect team.ask([asked]).column("status") == ["waiting"]
  })
}

test "an answer for just one buyer isn't reused" {
  with_office(team => {
    acme = team.ask([asked])
    expect answer(team.eve, claim_ids(team.eve)[0], "Not Acme's.", is_reusable: false).status()
      == 201
    expect acme.is_complete()
    expect team.ask([asked]).column("sorted_as") == ["fresh"]
  })
}

test "the newest answer replaces an older one, even one that would have outlasted it" {
  with_office(team => {
    _ = team.ask([asked, asked])
    ids = claim_ids(team.eve)
    expect answer(team.eve, ids[0], "No.").status() == 201
    expect answer(team.eve, ids[1], "Only backups.", days: 1).status() == 201
    expect team.ask([asked]).reply().text_at("lines.0.parts.0.answer.text") == "Only backups."
    wait(day)
    expect team.ask([asked]).column("status") == ["waiting"]
  })
}

test "an upload is sorted into reuse, confirmation and fresh work" {
  with_office(team => {
    _ = team.approve(asked, "No.")
    _ = team.approve("Do you run background checks?", "Yes.", product: "desktop")
    _ = team.approve("Who owns you?", "Our staff.", days: 1)
    wait(day)

    acme = team.ask([
      asked,
      "Is our data kept in the US?",
      "Do you run background checks?",
      "Who owns you?",
      "Do you have a status page?",
    ])
    expect acme.column("sorted_as") == ["reuse", "confirm", "confirm", "confirm", "fresh"]
    expect acme.progress().json_at("questionnaire.sorted") == `{"reuse":1,"confirm":3,"fresh":1}`

    bundle = team.fay.post("/bundles", `{"subject":"security"}`)
    expect bundle.text_at("tasks.0.suggestion.question") == asked
    expect bundle.text_at("tasks.1.suggestion.product") == "desktop"
    expect bundle.text_at("tasks.2.suggestion.status") == "expired"
  })
}
