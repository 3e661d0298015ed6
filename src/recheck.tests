import tasks
import server/scenarios { day, wait }
import ./office { answer, claim_ids, confirm, pass, with_office }

with scenarios

test "a recheck reopens just the outdated questions, and not for those who passed them on" {
  with_office(team => {
    acme = team.ask(["Who owns you?", "Where are you based?"])
    ids = claim_ids(team.eve)
    expect answer(team.eve, ids[1], "In Oslo.").status() == 201
    expect pass(team.eve, ids[0]).status() == 204
    answer_id = answer(team.fay, claim_ids(team.fay)[0], "Our staff.", days: 1).text_at("id")
    wait(day)
    expect acme.column("status") == ["outdated", "answered"]

    expect team.eve.post("{acme.path()}/recheck", "").status() == 403
    expect team.sam.post("{acme.path()}/recheck", "").int_at("sorted.confirm") == 1
    expect claim_ids(team.eve).is_empty()
    expect claim_ids(team.fay) == [ids[0]]
    expect confirm(team.fay, ids[0], answer_id).status() == 201
    expect acme.is_complete()
  })
}

test "a recheck reuses an answer that came after the upload, unless an expert holds the question" {
  with_office(team => {
    acme = team.ask(["Why?", "Why?", "Why?"])
    expect answer(team.eve, claim_ids(team.eve, limit: 2)[0], "Because.").status() == 201
    expect team.sam.post("{acme.path()}/recheck", "").int_at("sorted.reuse") == 1
    expect acme.column("status") == ["answered", "claimed", "answered"]
  })
}

test "a recheck reuses an answer for a question whose claim has run out" {
  with_office(team => {
    acme = team.ask(["Why?", "How?", "Why?"])
    ids = claim_ids(team.eve, limit: 2)
    expect answer(team.fay, claim_ids(team.fay)[0], "Because.").status() == 201
    wait(3 * day)
    expect acme.column("status") == ["waiting", "waiting", "answered"]

    acme.recheck()
    expect acme.column("status") == ["answered", "waiting", "answered"]
    expect answer(team.eve, ids[0], "No reason.").status() == 409

    // The library has no answer to the other one, so its late expert can still give one.
    expect answer(team.eve, ids[1], "Carefully.").status() == 201
  })
}

test "a recheck doesn't take a question from an expert who claims it at the same time" {
  with_office(team => {
    acme = team.ask(["Why?"])
    simulate(only: [], () => {
      _ = tasks.map_index(2, i => {
        if i == 0 { acme.recheck() } else { expect claim_ids(team.eve).size == 1 }
      })
    })

    expect acme.column("status") == ["claimed"]
  })
}
