// Tests of the whole server: who may use each route, generated requests and crashes.
import json
import tasks
import server/access_test { Customer }
import server/request_search
import server/scenarios { day, Reply, TestClient, wait }
import ./office { answer, claim_ids, log_in, Office, split_ids, with_office, with_server }

with scenarios

// Makes a salesperson and an expert, and sends each kind of write once, for the searches to vary.
fn set_up_team(name: Str) -> Customer {
  admin = log_in("admin")

  // Each team has its own subject, so that it doesn't claim the other's questions.
  _ = admin.put("/subjects/{name}", json.object().put("keywords", [name]).finish())
  seller = office.salesperson(admin, "{name}-seller")
  expert = office.expert(admin, "{name}-expert", [name])
  leaver = office.expert(admin, "{name}-leaver", [name])

  questions = List.filled_by(9, i => "{name} {i}?")
  id = seller.post("/questionnaires", office.upload_form(questions)).text_at("id")
  ids = claim_ids(expert, name)
  answer_id = answer(expert, ids[0], "An answer by {name}.", days: 1).text_at("id")
  _ = office.confirm(expert, ids[1], answer_id)
  _ = split_ids(expert, ids[2], [questions[0], "A part from {name}?"])
  _ = office.pass(expert, ids[3])
  _ = seller.post("/tasks/{ids[3]}/move", json.object().put("subject", name).finish())
  _ = expert.post("/tasks/{ids[4]}/release", "")
  _ = seller.post("/questionnaires/{id}/recheck", "")

  for_admin = "POST PUT DELETE /people/* /subjects/*"
  Customer {
    people: [admin, seller, expert],
    refused: [
      (seller, for_admin),
      (seller, "POST /bundles /answers/* /tasks/* except /tasks/:id/move"),
      (expert, for_admin),
      (expert, "POST DELETE /questionnaires/* /tasks/:id/move"),
      (leaver, for_admin),
    ],
  }
}

test "each route refuses strangers, and colleagues whose job it isn't" {
  set_time_limit(5m)
  access_test.run(with_server, set_up_team, [:shared("/*")])
}

test "no sequence of requests breaks a rule" (seed: request_search.Seed) {
  set_time_limit(5m)
  request_search.run(with_server, seed, set_up_team)
}

fn post_once(client: TestClient, path: Str, body: Str) -> Reply {
  client.with_header("idempotency-key", "key-{path}").post(path, body)
}

test "whatever fails, acknowledged work is kept, and a retry doesn't do it twice" {
  set_time_limit(5m)
  with_office(team => {
    acme = team.ask(["A?", "B and C?", "D?"])
    ids = claim_ids(team.eve)
    writes: List<(TestClient, Text, Text)> = [
      (team.sam, "/questionnaires", office.upload_form(["E?", "F?"])),
      (team.eve, "/tasks/{ids[0]}/answer", `{"text":"Yes."}`),
      (team.eve, "/tasks/{ids[1]}/split", `{"parts":["B?","C?"]}`),
      (team.eve, "/tasks/{ids[2]}/pass", `{}`),
    ]

    firsts =
      simulate(() => tasks.map(writes, ((client, path, body)) => post_once(client, path, body)))
    for i, (client, path, body) in writes {
      retry = post_once(client, path, body)
      expect retry.status() == if i == 3 { 204 } else { 201 }
      if firsts[i].end is :status(201) { expect retry.body == firsts[i].body }
    }

    listed = team.buyers()
    expect listed.size == 2 and listed[0].column("question") == ["E?", "F?"]
    expect acme.column("status") == ["answered", "split", "claimed", "claimed", "waiting"]
    expect acme.progress().json_at("tasks.4.passed_by") == `["eve"]`
  })
}
