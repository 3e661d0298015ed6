// Proposes a suggestion and a subject for each question that may need an expert. That reads the
// whole library, so do it before a change and not inside one. A proposal is only advice, and does
// no harm if it's out of date.
import ./answer { Answer, Scope }
import ./bars { Screen }
import ./context { Context, Exchange, no_context }
import ./leads { Leads }
import ./similarity { Finder }
import ./sorting
import ./state { general, State }
import ./task { Task }

// What to do with a question if it needs an expert. Each `for_` function returns one for each
// question that it's given, in their order.
pub data Proposal { subject: Text, suggestion_id: Text? = none }

// A question that needs a proposal, with the context that it's expected to have once it's sorted.
pub data Asked { wording: Text, lead_wording: Text?, context: Context? }

pub fn asked_by(state: State, task: Task, context: Context?) -> Asked {
  Asked { wording: task.wording, lead_wording: leads.lead_wording(state, task), context }
}

// A follow-up will only have a context if the library answers its lead.
pub fn for_upload(
  state: State,
  scope: Scope,
  wordings: [Text],
  lead_positions: [Size?],
  now: Moment,
) -> List<Proposal> {
  var questions = List<Asked>()
  for position, asked in wordings {
    questions.push(match lead_positions[position] {
      none => Asked { wording: asked, lead_wording: none, context: no_context }
      some(at) => Asked {
        wording: asked,
        lead_wording: wordings[at],
        context: context_if_reused(state, scope, questions[at], now),
      }
    })
  }

  for_questions(state, scope, questions)
}

fn context_if_reused(state: State, scope: Scope, lead: Asked, now: Moment) -> Context? {
  :reused(id) = sorting.first_status(state, scope, lead.wording, lead.context, now) else return none
  answer = state.answer(id)
  context.under(lead.wording, [
    Exchange { wording: lead.wording, text: answer.text, context: answer.context },
  ])
}

// The parts of a split task have its lead and its context.
pub fn for_parts(state: State, whole: Task, wordings: [Text], now: Moment) -> List<Proposal> {
  var above = Leads(now)
  asked = asked_by(state, whole, above.context_of(state, whole))
  for_questions(state, state.scope_of(whole), wordings.map(wording => Asked { ..asked, wording }))
}

pub fn for_questions(state: State, scope: Scope, questions: [Asked]) -> List<Proposal> {
  topics = topics_of(state)
  var proposals = List<Proposal>()
  for position, closest in closest_answers(state, scope, questions) {
    proposals.push(match closest {
      some(id) => Proposal { subject: state.answer(id).subject, suggestion_id: id }
      none => Proposal { subject: subject_by_keywords(topics, questions[position].wording) }
    })
  }

  proposals
}

// ## Choosing a subject

// A subject, with the terms in each of its keywords.
data Topic { subject: Text, keywords: List<Set<Text>> }

fn topics_of(state: State) -> List<Topic> {
  state.subjects.all().map(row => Topic {
    subject: row.key(),
    keywords: row.value().map(keyword => similarity.terms(keyword)),
  })
}

// The subject that has the most keywords in the wording. A tie goes to the first by name.
fn subject_by_keywords(topics: [Topic], wording: Str) -> Text {
  terms = similarity.terms(wording)
  var best: Text = general, most_hits = 0
  for topic in topics {
    hits = topic.keywords.count(keyword => terms.has_all(keyword))
    if hits > most_hits {
      best = topic.subject
      most_hits = hits
    }
  }

  best
}

// ## Choosing a suggestion

// How well an answer suits a question. The earlier fields count for more.
data Fit is Ordered {
  percent: Int,
  lead_percent: Int,
  is_same_context: Bool,
  is_identical: Bool,
  is_same_product: Bool,
  is_same_region: Bool,
  expires_at: Moment,
}

fn fit(answer: Answer, percent: Int, lead_percent: Int, scope: Scope, asked: Asked) -> Fit {
  Fit {
    percent,
    lead_percent,
    is_same_context: answer.context == asked.context,
    is_identical: answer.wording == asked.wording,
    is_same_product: answer.scope.product == scope.product,
    is_same_region: answer.scope.region == scope.region,
    expires_at: answer.expires_at,
  }
}

// For each question, the id of the library's best answer to a similar one, if it has one.
fn closest_answers(state: State, scope: Scope, questions: [Asked]) -> List<Text?> {
  finder = Finder(questions.map(it => it.wording))
  lead_finder = Finder(questions.map(it => it.lead_wording else ""))
  var best: List<(Fit, Text)?> = List.filled(questions.size, none)
  var screen = Screen(scope)
  for row in state.answers.all_by(it => it.library) {
    answer = row.value()
    matches = finder.similar_to(answer.wording)
    if matches.is_empty() { continue }
    candidate = bars.candidate(state, row.key(), answer, scope) else continue
    lead_percents = answer.follows.last().map(lead => lead_finder.percents(lead))
    for similar in matches {
      Asked { wording, lead_wording, context } = questions[similar.position]
      lead_percent = match (lead_wording, lead_percents) {
        (none, none) => 100
        (some(_), some(percents)) => percents[similar.position] else continue
        else => continue
      }

      its_fit = fit(answer, similar.percent, lead_percent, scope, questions[similar.position])
      if best[similar.position] is some((best_fit, _)) and its_fit <= best_fit { continue }
      if screen.is_barred(state, candidate, similar.position, wording, context) { continue }
      best[similar.position] = (its_fit, row.key())
    }
  }

  best.map(found => found.map(((_, id)) => id))
}
