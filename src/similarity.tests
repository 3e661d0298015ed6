fn are_similar(first: Text, second: Text) -> Bool {
  not Finder([first]).similar_to(second).is_empty()
}

test "rewordings are similar" {
  expect are_similar("Do you encrypt customer data at rest?", "Is customer data encrypted at rest?")
  expect are_similar("Describe your backup policy.", "What are your policies for BACKUPS?")
  expect are_similar("Where is data stored?", "Where do you store our data?")
  expect are_similar("Do you have a SOC 2 report?", "Please provide your latest SOC 2 report")
}

test "sharing filler words or a topic isn't enough" {
  expect not are_similar("Do you have a privacy officer?", "Do you have a status page?")
  expect not are_similar(
    "Is customer data encrypted at rest?",
    "How long is customer data retained?",
  )
  expect not are_similar("Who are you?", "Where are you?")
}

test "any text is wholly similar to itself" (text: Text) {
  expect Finder([text]).similar_to(text) == [Match { position: 0, percent: 100 }]
}

type Word = audit | backup | cloud | disk | mail | port

fn sentence(words: [Word]) -> Text { words.map(word => copy word.name).join(" ") }

test "the index agrees with comparing each pair" (
  questions: List<List<Word>>,
  first: Word,
  rest: List<Word>,
) {
  earlier = rest + [first]
  var expected = List<Match>()
  for position, question in questions {
    in_both = Word.all.count(word => question.has(word) and earlier.has(word))
    total = Set.of(question).size + Set.of(earlier).size
    percent = 200 * in_both / total
    if percent >= 60 { expected.push(Match { position, percent }) }
  }

  expect Finder(questions.map(sentence)).similar_to(sentence(earlier)) == expected
}
