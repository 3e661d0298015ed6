import tasks
import server/scenarios { wait }
import ./office { breach, claim_ids, person_id, pluck, rest, transit, with_office }

with scenarios

test "a bundle has one subject's questions from the oldest questionnaire, in the buyer's order" {
  with_office(team => {
    (older, newer) = (team.ask(["A?", "B?", "C?"]), team.ask(["D?"]))
    expect team.eve.get("/queue").json_at("subjects")
      == `[{"subject":"general","questions":0},{"subject":"security","questions":4}]`
    expect claim_ids(team.eve, "general").is_empty()

    first = team.eve.post("/bundles", `{"subject":"security","limit":2}`)
    expect first.text_at("questionnaire.id") == older.id
    expect pluck(first, "tasks", "question") == ["A?", "B?"]
    expect claim_ids(team.fay) == older.column("id")[2..]
    expect claim_ids(team.fay) == newer.column("id")
    expect claim_ids(team.fay).is_empty()

    expect pluck(team.fay.get("/tasks"), "tasks", "question") == ["C?", "D?"]
    expect older.column("holder") == ["eve", "eve", "fay"]
  })
}

test "an expert's tasks are listed in the buyer's order, in pages" {
  with_office(team => {
    _ = team.ask([rest, breach, transit])
    _ = claim_ids(team.eve)
    first = team.eve.get("/tasks?limit=2")
    expect pluck(first, "tasks", "question") == [rest, breach]
    second = team.eve.get("/tasks?limit=2&from={first.text_at("next")}")
    expect pluck(second, "tasks", "question") == [transit] and second.json_at("next") == "null"
  })
}

test "the queue counts each question once, even if the admin gave an expert its subject twice" {
  with_office(team => {
    _ = team.ask(["A?"], subject: "general")
    gus = office.expert(team.admin, "gus", ["security", "general", "security", "general"])
    expect gus.get("/queue").json_at("subjects")
      == `[{"subject":"security","questions":0},{"subject":"general","questions":1}]`
  })
}

test "only an expert in the subject can claim its questions" {
  with_office(team => {
    _ = team.ask(["A?"])
    gus = office.expert(team.admin, "gus", ["general"])
    expect each(gus, team.sam, team.admin).post("/bundles", `{"subject":"security"}`).status()
      == 403
  })
}

test "experts who claim at the same time never get the same question" {
  with_office(team => {
    acme = team.ask(["A?", "B?", "C?"])
    experts = [team.eve, team.fay, team.eve]
    bundles = simulate(only: [], () => tasks.map_index(3, i => claim_ids(experts[i], limit: 2)))
    expect bundles.flat_map(bundle => bundle).sorted() == acme.column("id")
  })
}

test "a claim lasts for three days, and then another expert can take the question" {
  with_office(team => {
    _ = team.ask(["A?"])
    ids = claim_ids(team.eve)
    wait(71h + 59m)
    expect claim_ids(team.fay).is_empty()
    wait(1m)
    expect claim_ids(team.fay) == ids
    expect team.eve.post("/tasks/{ids[0]}/release", "").status() == 409
  })
}

test "a released question can be claimed by anyone, including the same expert" {
  with_office(team => {
    _ = team.ask(["A?"])
    ids = claim_ids(team.eve)
    expect team.fay.post("/tasks/{ids[0]}/release", "").status() == 409
    expect team.eve.post("/tasks/{ids[0]}/release", "").status() == 204
    expect claim_ids(each(team.eve, team.fay)) == ids
  })
}

test "an expert's questions go back to the queue when they lose the subject" {
  with_office(team => {
    acme = team.ask(["A?"])
    _ = claim_ids(team.eve)
    eve = "/people/{person_id(team.admin, "eve")}"
    expect team.admin.put(eve, `{"is_salesperson":false,"subjects":["security"]}`).status() == 204
    expect acme.column("status") == ["claimed"]
    expect team.admin.delete(eve).status() == 204
    expect acme.column("status") == ["waiting"]
  })
}

test "only its own salesperson or the admin moves or rechecks, and only to a subject that exists" {
  with_office(team => {
    acme = team.ask(["A?"], subject: "general")
    (move, recheck) = ("/tasks/{acme.column("id")[0]}/move", "{acme.path()}/recheck")
    sue = office.salesperson(team.admin, "sue")
    expect sue.post(move, `{"subject":"security"}`).status() == 403
    expect sue.post(recheck, "").status() == 403

    manager = each(team.sam, team.admin)
    expect manager.post(move, `{"subject":"astrology"}`).status() == 400
    expect manager.post(move, `{"subject":"security"}`).status() == 204
    expect manager.post(recheck, "").status() == 200
    expect acme.column("subject") == ["security"]
  })
}
