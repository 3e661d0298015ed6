// Finds questions with much the same words. That only ever leads to a suggestion for an expert, so
// a mistake here costs time, and can't send a buyer a wrong answer.
import text_search
import unicode

const filler_words: Set<Text> = Set.of(
  unicode.words("""
    a an and any are as at be been by can describe do does explain for from has have how if in is it
    its of on or our please provide that the their there these this to we what when where whether
    which who will with you your
    """)
    .map(word => copy word)
)

// Two texts are similar if at least this much of their terms is common to both.
const least_percent = 60

// The words that carry a text's meaning, without their case, accents or usual English endings.
pub fn terms(text: Str) -> Set<Text> {
  folded = text_search.fold(text)
  words = unicode
    .split_where(folded, c => not unicode.is_letter(c) and not unicode.is_digit(c))
    .filter(word => not word.is_empty())

  var found = Set<Text>()
  for word in words {
    if not filler_words.has(word) { found.add(stem(word)) }
  }

  // A text such as "Who are you?" is still similar to itself.
  if found.is_empty() { found.add(folded) }
  found
}

fn stem(word: Str) -> Text {
  if word.size > 4 and (word.ends_with("ies") or word.ends_with("ied")) {
    return "{word[..word.size - 3]}y"
  }

  singular = if word.ends_with("ss") { word } else { without_ending(word, "s") }
  for ending in ["ing", "ion", "ed", "e"] {
    if singular.ends_with(ending) { return without_ending(singular, ending) }
  }

  singular
}

// A short word keeps its ending, so that "aws" and "red" stay as they are.
fn without_ending(word: Str, ending: Str) -> Str {
  if word.strip_suffix(ending) is some(rest) and rest.size >= 3 { rest } else { word }
}

// An index of some questions. They're indexed, and not the library, so that memory goes by the size
// of an upload however large the library grows.
pub type Finder {
  positions_by_term: Map<Text, List<Size>>,
  term_counts: List<Size>,  // by position
}

pub fn Finder.new(questions: [Text]) -> Finder {
  var finder = Finder { positions_by_term: Map(), term_counts: [] }
  for position, question in questions {
    its_terms = terms(question)
    finder.term_counts.push(its_terms.size)
    for term in its_terms {
      finder.positions_by_term.get_or_insert(term, []).push(position)
    }
  }

  finder
}

pub data Match { position: Size, percent: Int }

// The questions that are similar to `text`, in order, each with its Dice coefficient.
pub fn Finder.similar_to(self, text: Str) -> List<Match> {
  its_terms = terms(text)
  var shared_counts = List.filled(@term_counts.size, 0)
  for term in its_terms {
    positions = @positions_by_term.get(term) else continue
    for position in positions { shared_counts[position] += 1 }
  }

  var matches = List<Match>()
  for position, shared_count in shared_counts {
    total = its_terms.size + @term_counts[position]
    if 200 * shared_count >= least_percent * total {
      matches.push(Match { position, percent: 200 * shared_count / total })
    }
  }

  matches
}

// The same, with an entry for every question, which is none if that one isn't similar.
pub fn Finder.percents(self, text: Str) -> List<Int?> {
  var percents: List<Int?> = List.filled(@term_counts.size, none)
  for similar in @similar_to(text) { percents[similar.position] = similar.percent }
  percents
}
