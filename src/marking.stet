// Finds which of an upload's questions are follow-ups, and the lead of each.
import error
import unicode

const longest_chain = 4

// An uploaded question. Its wording has its spaces evened out.
pub data Marked { number: Text, wording: Text, follows: Text? = none }

// Returns the position of each question's lead, if it has one.
pub fn find_leads(questions: [Marked]) -> List<Size?> {
  var leads = List<Size?>(), chain_sizes = List<Int>()
  var latest_by_number = Map<Text, Size>(), latest_unconditional: Size? = none
  for position, question in questions {
    is_conditional = starts_with_condition(question.wording)
    lead: Size? = match question.follows {
      none => if is_conditional { latest_unconditional } else { none }
      some("") => none
      some(number) => latest_by_number.get(number)
        else fail bad_follows(position, "follows a number that no earlier question has")
    }

    chain_size = if lead is some(at) { chain_sizes[at] + 1 } else { 1 }
    if chain_size > longest_chain {
      fail bad_follows(position, "makes a chain of more than four questions")
    }

    leads.push(lead)
    chain_sizes.push(chain_size)
    latest_by_number[question.number] = position
    if not is_conditional { latest_unconditional = position }
  }

  leads
}

// The buyer's numbers may repeat, so this counts the questions.
fn bad_follows(position: Size, problem: Literal) -> error.Error {
  error.bad_request("Question {position + 1} in the list {problem}.", code: "bad_follows")
}

// Whether a wording starts with the words that mark a follow-up.
pub fn starts_with_condition(wording: Str) -> Bool {
  start = wording.first_bytes(16).lower_ascii()
  ["if yes", "if no", "if so", "if not"].any(
    words => start.strip_prefix(words) is some(rest) and not continues_word(rest)
  )
}

fn continues_word(rest: Str) -> Bool {
  rest.char_list().first() is some(next) and (unicode.is_letter(next) or unicode.is_digit(next))
}
