import server/scenarios { day, wait }
import ./office { answer, claim_ids, pluck, with_office }

with scenarios

test "the reply is in the buyer's order and words, whatever order the answers came in" {
  with_office(team => {
    acme = team.ask(["Who  owns you?", "Where are you based?"])
    (first, second) = (claim_ids(team.eve, limit: 1)[0], claim_ids(team.fay)[0])
    expect answer(team.fay, second, "In Oslo.").status() == 201

    draft = acme.reply()
    expect draft.json_at("is_complete") == "false"
    expect draft.json_at("lines.0.parts.0.answer") == "null"
    expect draft.json_at("lines.1.is_complete") == "true"

    wait(day)
    expect answer(team.eve, first, "Our staff.").status() == 201
    reply = acme.reply()
    expect reply.json_at("is_complete") == "true"
    expect pluck(reply, "lines", "number") == ["Q1", "Q2"]
    expect pluck(reply, "lines", "question") == ["Who  owns you?", "Where are you based?"]
    expect pluck(reply, "lines", "parts.0.answer.text") == ["Our staff.", "In Oslo."]
    expect pluck(reply, "lines", "parts.0.answer.author") == ["eve", "fay"]
    dates = pluck(reply, "lines", "parts.0.answer.written_at").map(time => copy time[..10])
    expect dates == ["2027-03-02", "2027-03-01"]
  })
}

test "a reply stops being complete when one of its answers expires" {
  with_office(team => {
    acme = team.ask(["Who owns you?"])
    expect answer(team.eve, claim_ids(team.eve)[0], "Our staff.", days: 2).status() == 201
    wait(2 * day - 1m)
    expect acme.is_complete()
    wait(1m)
    expect not acme.is_complete()
    expect acme.reply().text_at("lines.0.parts.0.answer.status") == "expired"
  })
}
