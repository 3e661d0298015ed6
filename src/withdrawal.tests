import server/scenarios
import ./office { claim_ids, confirm, with_office }

with scenarios

test "a withdrawn answer isn't reused, suggested or confirmed, and its replies aren't complete" {
  with_office(team => {
    answer_id = team.approve("Are you certified?", "Yes.").text_at("id")
    (reusing, waiting) =
      (team.upload(["Are you certified?"]), team.upload(["Are you certified?"], region: "us"))
    path = "/answers/{answer_id}/withdraw"
    expect each(team.sam, office.expert(team.admin, "gus", ["security"])).post(path, "").status()
      == 403
    expect each(team.fay, team.admin).post(path, "").status() == 204

    expect team.sam.get("/answers").int_at("answers.size") == 0
    expect team.reply(reusing).json_at("is_complete") == "false"
    expect team.reply(reusing).text_at("lines.0.parts.0.answer.status") == "withdrawn"
    expect not team.sam.get("/questionnaires/{waiting}").contains("suggestion")
    expect confirm(team.fay, claim_ids(team.fay)[0], answer_id).status() == 409
    expect team.column(team.upload(["Are you certified?"]), "sorted_as") == ["fresh"]
  })
}

test "withdrawing an answer withdraws its confirmations, but only for its product and region" {
  with_office(team => {
    answer_id = team.approve("Are you certified?", "Yes.").text_at("id")
    _ = team.approve("Do you make backups?", "Yes.")
    (here, abroad) =
      (team.upload(["Is it certified?"]), team.upload(["Are you certified?"], region: "us"))
    for _ in 0..2 {
      expect confirm(team.fay, claim_ids(team.fay)[0], answer_id).status() == 201
    }

    expect team.eve.post("/answers/{answer_id}/withdraw", "").status() == 204
    expect team.column(here, "status") == ["outdated"]
    expect team.column(abroad, "status") == ["answered"]
    expect team.column(team.upload(["Do you make backups?"]), "status") == ["answered"]
  })
}

test "withdrawn words don't come back from their confirmation for another region" {
  with_office(team => {
    asked: Text = "Are you certified?"
    answer_id = team.approve(asked, "Yes.").text_at("id")
    _ = team.upload([asked], region: "us")
    copy_id = confirm(team.fay, claim_ids(team.fay)[0], answer_id).text_at("id")
    expect team.eve.post("/answers/{answer_id}/withdraw", "").status() == 204

    id = team.upload([asked])
    task_id = claim_ids(team.fay)[0]
    expect confirm(team.fay, task_id, copy_id).status() == 409
    expect team.column(id, "sorted_as") == ["fresh"]

    // An expert can still write them afresh, under their own name, or confirm them elsewhere.
    expect office.answer(team.fay, task_id, "Yes.").text_at("author") == "fay"
    _ = team.upload([asked], product: "desktop")
    expect confirm(team.fay, claim_ids(team.fay)[0], copy_id).status() == 201
  })
}

test "a suggestion from another region goes once its words are withdrawn for the task's own" {
  with_office(team => {
    answer_id = team.approve("Are you certified?", "Yes.").text_at("id")
    id = team.upload(["Are you certified?", "Are you certified?"], region: "us")
    copy_id = confirm(team.fay, claim_ids(team.fay)[0], answer_id).text_at("id")
    expect team.fay.post("/answers/{copy_id}/withdraw", "").status() == 204
    expect not team.sam.get("/questionnaires/{id}").contains("suggestion")
  })
}

test "someone who has left an answer's subject can withdraw it only if they approved it" {
  with_office(team => {
    original_id = team.approve("Are you certified?", "Yes.").text_at("id")
    _ = team.upload(["Are you certified?"], region: "us")
    copy_id = confirm(team.fay, claim_ids(team.fay)[0], original_id).text_at("id")
    for name in ["eve", "fay"] {
      path = "/people/{office.person_id(team.admin, name)}"
      expect team.admin.put(path, `{"is_salesperson":false,"subjects":[]}`).status() == 204
    }

    expect team.eve.post("/answers/{copy_id}/withdraw", "").status() == 403
    expect team.fay.post("/answers/{original_id}/withdraw", "").status() == 403
    expect team.fay.post("/answers/{copy_id}/withdraw", "").status() == 204
    expect team.eve.post("/answers/{original_id}/withdraw", "").status() == 204
  })
}

test "a withdrawal of more than a batch that's cut short isn't shown as done, and can be repeated" {
  set_time_limit(5m)
  with_office(team => {
    answer_id = team.approve("Are you certified?", "Yes.").text_at("id")
    id = team.upload(List.filled_by(batch_size + 1, i => "Q{i}?"))
    for _ in 0..=batch_size / 200 {
      for task_id in claim_ids(team.fay, limit: 200) {
        expect confirm(team.fay, task_id, answer_id).status() == 201
      }
    }

    path = "/answers/{answer_id}/withdraw"
    expect team.sam.post(path, "").status() == 403
    expect not team.reply(id).contains("withdrawn")

    first = simulate(only: [:crash], () => team.eve.post(path, ""))
    is_listed = team.sam.get("/answers?containing=certified").int_at("answers.size") == 1
    if first.end is :status(204) { expect not is_listed }
    if is_listed { expect team.eve.post(path, "").status() == 204 }
    expect team.sam.get("/answers").int_at("answers.size") == 0
    expect not team.reply(id).contains(`"valid"`)
  })
}
