import server/scenarios
import ./office { Office, with_office }

with scenarios

test "an upload gets a task for each question, in the buyer's order and under their numbers" {
  with_office(team => {
    uploaded = team.sam.post(
      "/questionnaires",
      `
        {"buyer":"Acme","product":" Cloud","region":"EU","questions":[
          {"number":"9","text":"Do you  encrypt\ndata?","subject":"security"},
          {"number":"1.a","text":"Who owns you?"},
          {"number":"9","text":"Who owns you?"}]}
        `,
    )
    expect uploaded.status() == 201
    expect uploaded.text_at("product") == "cloud" and uploaded.text_at("salesperson") == "sam"

    acme = team.buyer(uploaded.text_at("id"))
    expect acme.column("number") == ["9", "1.a", "9"]
    expect acme.column("subject") == ["security", "general", "general"]
    expect acme.column("question")[0] == "Do you encrypt data?"
  })
}

test "a bad upload saves nothing" {
  with_office(team => {
    good = `{"number":"1","text":"Why?"}`
    for questions in [
      "",
      good + `,{"number":"2","text":" \u00a0"}`,
      good + `,{"number":"","text":"How?"}`,
      good + `,{"number":"2","text":"How?","subject":"astrology"}`,
    ] {
      body = `{"buyer":"Acme","product":"cloud","region":"eu","questions":[` + questions + "]}"
      expect team.sam.post("/questionnaires", body).status() == 400
    }

    expect team.sam.get("/questionnaires").int_at("questionnaires.size") == 0
  })
}

test "only a salesperson uploads, and only they or the admin delete" {
  with_office(team => {
    expect team.eve.post("/questionnaires", office.upload_form(["Why?"])).status() == 403
    acme = team.ask(["Why?"])
    expect office.salesperson(team.admin, "sue").delete(acme.path()).status() == 403
    expect each(team.sam, team.admin).delete(acme.path()).status() == 204
    expect acme.progress().status() == 404
    expect scenarios.stored_rows("tasks").is_empty()
  })
}

test "questionnaires are listed newest first, in pages" {
  with_office(team => {
    (older, newer) = (team.ask(["Why?"]), team.ask(["How?"]))
    first = team.eve.get("/questionnaires?limit=1")
    expect first.text_at("questionnaires.0.id") == newer.id
    second = team.eve.get("/questionnaires?limit=1&from={first.text_at("next")}")
    expect second.text_at("questionnaires.0.id") == older.id and second.json_at("next") == "null"
  })
}
