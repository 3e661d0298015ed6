import server/scenarios
import ./office { answer, claim_ids, with_office }

with scenarios

test "the closest wording is suggested, and among equals the one for the same product" {
  with_office(team => {
    _ = team.approve("Are backups tested and audited yearly?", "Less close.")
    _ = team.approve("Are backups tested yearly?", "Same product.")
    _ = team.approve("Are backups tested yearly?", "Newer.", product: each("appliance", "desktop"))
    acme = team.ask(["Do you test backups yearly?"])
    expect acme.column("suggestion.text") == ["Same product."]
  })
}

test "a question goes to the subject in which a similar one was answered" {
  with_office(team => {
    _ = team.ask(["Is data kept in the US?"], subject: none)
    task_id = claim_ids(team.eve, "general")[0]
    expect office.pass(team.eve, task_id, `{"subject":"security"}`).status() == 204
    expect answer(team.fay, claim_ids(team.fay)[0], "No.").status() == 201
    expect team.ask(["Is data kept in the US?"], region: "us", subject: none).column("subject")
      == ["security"]
  })
}

test "a fresh question goes to the subject that has most of its keywords" {
  with_office(team => {
    expect team.admin.put("/subjects/legal", `{"keywords":["contract"]}`).status() == 204
    acme = team.ask(
      [
        "Are laptops ENCRYPTED?",
        "Who controls access to servers?",
        "Who controls the budget?",
        "Does the contract cover encryption?",
        "Does the contract cover encryption and access controls?",
      ],
      subject: none,
    )
    expect acme.column("subject") == ["security", "security", "general", "legal", "security"]
  })
}
