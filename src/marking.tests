test "a condition is one of four pairs of whole words, in any case" {
  for wording in [
    "If yes, how?", "IF NOT why?", "if so", "If No: why?", "If yes—how?", "If no one?",
  ] {
    expect starts_with_condition(wording)
  }

  for wording in [
    "If nothing?", "If some?", "If yesterday?", "If noël?", "If no2?", "(If so) how?",
  ] {
    expect not starts_with_condition(wording)
  }
}

fn asked(number: Str, wording: Str, follows: Text? = none) -> Marked {
  Marked { number, wording, follows }
}

test "a named lead is the nearest earlier question with exactly that number" {
  first = asked("1a", "A?")
  expect find_leads([first, first, asked("1a", "If so?", "1a"), asked("2", "B?", "1a"), first])
    == [none, none, 1, 2, none]
  expect find_leads([
    first,
    asked("2", "B?", each("1A", "1a ", " ", "2", "3")),
    asked("3", "C?"),
  ]) fails error.Error { status: 400, .. }
}

test "an unnamed lead is the nearest earlier question that has no condition" {
  expect find_leads([
    asked("1", "If so?"),
    asked("2", "If not?"),
    asked("3", "A?"),
    asked("4", "B?", "3"),
    asked("5", "If yes?", ""),
    asked("6", "If no?"),
  ]) == [none, none, none, 2, none, 3]
}

test "an unnamed lead counts toward the length of a chain" {
  chain: List<Marked> = [asked("1", "A?"), asked("2", "B?", "1"), asked("3", "C?", "2")]
  expect find_leads(chain + [asked("4", "If so?"), asked("5", "If not?")]) == [none, 0, 1, 2, 2]
  expect find_leads(chain + [asked("4", "D?", "3"), asked("5", "If so?")]) fails error.Error {
    status: 400,
    ..,
  }
}
