// Sorts questions into reuse, quick confirmation or fresh work, and picks their subjects.
import ./answer { Answer, Scope }
import ./bars { Screen }
import ./context { Context, no_context }
import ./similarity { Finder }
import ./state { general, State }
import ./task { Status }

// The status that a question starts with. It has no context while its lead is incomplete.
pub fn first_status(
  state: State,
  scope: Scope,
  wording: Str,
  context: Context?,
  now: Moment,
) -> Status {
  claim is_first_status(result, state, scope, wording, context, now)

  (id, answer) =
    state.library_answer(scope, wording, context else return :waiting) else return :waiting
  if answer.is_valid(now) { :reused(id) } else { :waiting }
}

// A question is reused if the library has a valid answer to it, and otherwise waits for an expert.
pub spec fn is_first_status(
  status: Status,
  state: State,
  scope: Scope,
  wording: Str,
  context: Context?,
  now: Moment,
) -> Bool {
  match status {
    :reused(id) => is_reusable(state, id, scope, wording, context, now)
    :waiting => every id: Text { not is_reusable(state, id, scope, wording, context, now) }
    :held(_) | :answered(_) | :split => false
  }
}

pub spec fn is_reusable(
  state: State,
  id: Str,
  scope: Scope,
  wording: Str,
  context: Context?,
  now: Moment,
) -> Bool {
  state.answers.row(id) is some(earlier)
    and earlier.wording == wording
    and earlier.context == context
    and earlier.scope == scope
    and earlier.standing is :approved
    and now < earlier.expires_at
}

// The id of the library's valid answer to exactly this question, if that may be confirmed there.
pub fn current_answer(
  state: State,
  scope: Scope,
  wording: Str,
  context: Context?,
  now: Moment,
) -> Text? {
  claim every id: Text {
    (result == id) == is_current(state, id, scope, wording, context, now)
  }

  (id, answer) = try state.library_answer(scope, wording, try context)
  if not answer.is_valid(now) { return none }
  if bars.is_barred(state, answer.original_id(id), scope, wording, context) { none } else { id }
}

// Whether this is the library's valid answer to exactly that question, and may be confirmed there.
pub spec fn is_current(
  state: State,
  id: Str,
  scope: Scope,
  wording: Str,
  context: Context?,
  now: Moment,
) -> Bool {
  is_reusable(state, id, scope, wording, context, now)
    and not bars.should_be_barred(state, bars.original_of(state, id), scope, wording, context)
}

// What to do with a question if it needs an expert.
pub data Proposal { subject: Text, suggestion_id: Text? = none }

// A question that needs a proposal, with the context that it's expected to have once it's sorted.
pub data Asked { wording: Text, lead_wording: Text?, context: Context? }

// Returns a proposal for each question. This reads the whole library, so call it before a
// change and not inside one. A proposal is only advice, and does no harm if it's out of date.
pub fn propose(state: State, scope: Scope, questions: [Asked]) -> List<Proposal> {
  topics = topics_of(state)
  var proposals = List<Proposal>()
  for position, closest in closest_answers(state, scope, questions) {
    proposals.push(match closest {
      some(id) => Proposal { subject: state.answer(id).subject, suggestion_id: id }
      none => Proposal { subject: subject_by_keywords(topics, questions[position].wording) }
    })
  }

  proposals
}

// A subject, with the terms in each of its keywords.
data Topic { subject: Text, keywords: List<Set<Text>> }

fn topics_of(state: State) -> List<Topic> {
  state.subjects.all().map(row => Topic {
    subject: row.key(),
    keywords: row.value().map(keyword => similarity.terms(keyword)),
  })
}

// The subject that has the most keywords in the wording. A tie goes to the first by name.
fn subject_by_keywords(topics: [Topic], wording: Str) -> Text {
  terms = similarity.terms(wording)
  var best: Text = general, most_hits = 0
  for topic in topics {
    hits = topic.keywords.count(keyword => terms.has_all(keyword))
    if hits > most_hits {
      best = topic.subject
      most_hits = hits
    }
  }

  best
}

// How well an answer suits a question. The earlier fields count for more.
data Fit is Ordered {
  percent: Int,
  lead_percent: Int,
  is_same_context: Bool,
  is_identical: Bool,
  is_same_product: Bool,
  is_same_region: Bool,
  expires_at: Moment,
}

fn fit(answer: Answer, percent: Int, lead_percent: Int, scope: Scope, asked: Asked) -> Fit {
  Fit {
    percent,
    lead_percent,
    is_same_context: answer.context == asked.context,
    is_identical: answer.wording == asked.wording,
    is_same_product: answer.scope.product == scope.product,
    is_same_region: answer.scope.region == scope.region,
    expires_at: answer.expires_at,
  }
}

// For each question, the id of the library's best answer to a similar one, if it has one.
fn closest_answers(state: State, scope: Scope, questions: [Asked]) -> List<Text?> {
  finder = Finder(questions.map(it => it.wording))
  lead_finder = Finder(questions.map(it => it.lead_wording else ""))
  var best: List<(Fit, Text)?> = List.filled(questions.size, none)
  var screen = Screen(scope)
  for row in state.answers.all_by(it => it.library) {
    answer = row.value()
    matches = finder.similar_to(answer.wording)
    if matches.is_empty() { continue }
    candidate = bars.candidate(state, row.key(), answer, scope) else continue
    lead_percents = answer.follows.last().map(lead => lead_finder.percents(lead))
    for similar in matches {
      Asked { wording, lead_wording, context } = questions[similar.position]
      lead_percent = match (lead_wording, lead_percents) {
        (none, none) => 100
        (some(_), some(percents)) => percents[similar.position] else continue
        else => continue
      }

      its_fit = fit(answer, similar.percent, lead_percent, scope, questions[similar.position])
      if best[similar.position] is some((best_fit, _)) and its_fit <= best_fit { continue }
      if screen.is_barred(state, candidate, similar.position, wording, context) { continue }
      best[similar.position] = (its_fit, row.key())
    }
  }

  best.map(found => found.map(((_, id)) => id))
}
