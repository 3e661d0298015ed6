import tasks
import server/scenarios { day, wait }
import ./office { answer, claim_ids, with_office }

with scenarios

test "only its holder can answer a question, and only once" {
  with_office(team => {
    task_id = team.column(team.upload(["Why?"]), "id")[0]
    expect answer(team.eve, task_id, "Because.").status() == 409
    expect claim_ids(team.eve) == [task_id]
    expect answer(team.fay, task_id, "Because.").status() == 409
    expect answer(team.sam, task_id, "Because.").status() == 403
    expect answer(team.eve, task_id, " ").status() == 400
    expect answer(team.eve, task_id, "Because.").status() == 201
    expect answer(team.eve, task_id, "No reason.").status() == 409

    wait(4 * day)
    expect claim_ids(team.fay).is_empty()
  })
}

test "when a late answer races another expert's claim, just one of them works" {
  with_office(team => {
    _ = team.upload(["Why?"])
    task_id = claim_ids(team.eve)[0]
    wait(4 * day)
    worked = simulate(only: [], () => tasks.map_index(2, i => {
      if i == 0 {
        answer(team.eve, task_id, "Because.").status() == 201
      } else {
        claim_ids(team.fay) == [task_id]
      }
    }))

    expect worked[0] != worked[1]
  })
}
