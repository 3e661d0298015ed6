import server/scenarios
import ./office { answer, breach, claim_ids, pluck, rest, transit, with_office }

with scenarios

test "the library is searched by its questions and its answers" {
  with_office(team => {
    _ = team.approve("Who owns you?", "Our staff.")
    _ = team.approve("How many staff do you have?", "Ninety.")
    _ = team.approve("Where are you based?", "In Oslo.")
    expect team.sam.get("/answers").int_at("answers.size") == 3
    expect pluck(team.sam.get("/answers?containing=STAFF"), "answers", "text")
      == ["Ninety.", "Our staff."]
  })
}

test "a search finds a question as the buyer spaced it, and an answer as it was written" {
  with_office(team => {
    _ = team.approve("Who  owns\nyou?", "Our  staff.")
    words = each("Who++owns%0Ayou", "who+owns+you", "Our++staff")
    expect pluck(team.sam.get("/answers?containing={words}"), "answers", "text") == ["Our  staff."]
  })
}

test "the library lists neither replaced answers nor those for a single buyer" {
  with_office(team => {
    _ = team.ask(List.filled(3, "Why?"))
    ids = claim_ids(team.eve)
    for i, form in [
      `{"text":"Old."}`,
      `{"text":"New."}`,
      `{"text":"Acme's.","is_reusable":false}`,
    ] {
      expect team.eve.post("/tasks/{ids[i]}/answer", form).status() == 201
    }

    expect pluck(team.sam.get("/answers"), "answers", "text") == ["New."]
  })
}

test "the library is listed newest first, in pages" {
  with_office(team => {
    _ = team.ask([rest, breach, transit])
    for id in claim_ids(team.eve) { expect answer(team.eve, id, "Yes.").status() == 201 }
    first = team.eve.get("/answers?limit=2")
    expect pluck(first, "answers", "question") == [transit, breach]
    second = team.eve.get("/answers?limit=2&from={first.text_at("next")}")
    expect pluck(second, "answers", "question") == [rest] and second.json_at("next") == "null"
  })
}
