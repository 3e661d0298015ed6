// The reply to the buyer, which puts the experts' answers back in the buyer's order.
import error
import json { Json }
import server/http { Request, SignedIn }
import server/verbs { Verbs }
import ./answer { Scope }
import ./leads { Leads }
import ./state { database, State }
import ./task { Task }
import ./views { AnswerView, QuestionnaireView }

pub fn add_routes(edit router: http.Router<Text>) {
  router.with(
    http.Options { cpu: 30s, memory: views.whole_questionnaire_memory },
    group => group.read("GET /questionnaires/:id/reply", show),
  )
}

data Part { question: Text, answer: AnswerView? }
Part is Json { writes_null = true }

// One of the buyer's questions. It has one part, unless an expert has split it.
data Line { number: Text, question: Text, is_complete: Bool, parts: List<Part> }

data Reply is Json { questionnaire: QuestionnaireView, is_complete: Bool, lines: List<Line> }

fn show(_: SignedIn<Text>, request: Request, id: Str) -> Reply {
  now = Clock.now()
  database.read(request, state => assemble(state, id, now))
}

fn assemble(state: State, id: Str, now: Moment) -> Reply {
  // Each of the buyer's questions appears exactly once, in its place and under its number.
  claim if succeeds {
    state.question_lists.row(id) is some(asked)
      and result.lines.size == asked.size
      and every i in 0..asked.size {
        result.lines[i].number == asked[i].number and result.lines[i].question == asked[i].text
      }
  }

  // Under each question stand its own parts, each with the answer that was given to it.
  claim if succeeds {
    every i in 0..result.lines.size {
      tasks = state.parts_of(id, i)
      result.lines[i].parts.size == tasks.size
        and every j in 0..tasks.size { shows_task(result.lines[i].parts[j], state, tasks[j], now) }
    }
  }

  // A line or a reply is called complete just when the buyer would find nothing missing from it.
  claim if succeeds {
    every line in result.lines { line.is_complete == lacks_nothing(line) }
      and result.is_complete == every line in result.lines { lacks_nothing(line) }
  }

  // The buyer is never sent an answer that was approved for another question, product or region.
  claim if succeeds and state.is_sound() {
    state.questionnaires.row(id) is some(questionnaire) and every line in result.lines {
      every shown in line.parts { is_own_answer(shown, state, questionnaire.scope) }
    }
  }

  // Even a draft has something under each question.
  claim if succeeds and state.is_sound() {
    every line in result.lines { line.parts.size > 0 }
  }

  // Every questionnaire has a reply.
  claim succeeds
    == (state.question_lists.row(id) is not none and state.questionnaires.row(id) is not none)

  // A follow-up's answer is only called valid under a complete line, and if it was approved in the
  // context that this line gives it.
  claim if succeeds {
    every i in 0..result.lines.size {
      tasks = state.parts_of(id, i)
      every j in 0..tasks.size {
        if tasks[j].lead is some(lead) and result.lines[i].parts[j].answer?.status == :valid {
          result.lines[lead].is_complete and leads.was_approved_under(state, tasks[j], lead)
        }
      }
    }
  }

  // The lines that are called complete are just those that unblock their follow-ups.
  claim if succeeds {
    every i in 0..result.lines.size {
      result.lines[i].is_complete == leads.is_complete_line(state, id, i, now)
    }
  }

  // A reply that's called complete has a valid answer to every part of every question.
  claim if succeeds and result.is_complete {
    every task_id: Text {
      if state.tasks.row(task_id) is some(task)
          and task.questionnaire_id == id
          and task.position < result.lines.size
          and task.status is not :split {
        leads.is_answered(state, task, now)
      }
    }
  }

  questions = error.found(state.question_lists.get(id))
  var lines = List<Line>(), above = Leads(now)
  for position, question in questions {
    invariant above.now == now and above.is_true_of(state) and lines.size == position
    invariant every i in 0..position {
      lines[i].is_complete == leads.is_complete_line(state, id, i, now)
    }

    tasks = state.parts_of(id, position)
    parts = tasks.map(task => part(state, edit above, task))
    is_complete = not parts.is_empty()
      and parts.all(it => it.answer is some(answer) and answer.status is :valid)
    prove parts.size == tasks.size
      and every j in 0..tasks.size { shows_task(parts[j], state, tasks[j], now) }
    prove is_complete
      == (tasks.size > 0 and every j in 0..tasks.size { leads.is_answered(state, tasks[j], now) })
    prove if tasks.size > 0 { tasks.has(tasks[0]) }
    prove is_complete == leads.is_complete_line(state, id, position, now)
    lines.push(Line { number: question.number, question: question.text, is_complete, parts })
  }

  Reply {
    questionnaire: views.questionnaire(state, id),
    is_complete: lines.all(line => line.is_complete),
    lines,
  }
}

fn part(state: State, edit above: Leads, task: Task) -> Part {
  claim above.now == old above.now
  claim if (old above).is_true_of(state) {
    above.is_true_of(state) and shows_task(result, state, task, above.now)
  }

  id = task.answer_id() else return Part { question: task.wording, answer: none }
  var answer = views.answer(state, id, above.now)
  if answer.status is :valid and not above.has_valid_answer(state, task) { answer.status = :stale }
  Part { question: task.wording, answer }
}

spec fn shows_task(shown: Part, state: State, task: Task, now: Moment) -> Bool {
  shown.question == task.wording and match task.status {
    :answered(id) | :reused(id) => shown.answer is some(view)
      and views.shows_answer(view, state, id, now)
      and (view.status is :valid) == leads.is_answered(state, task, now)
    :waiting | :held(_) | :split => shown.answer is none
  }
}

spec fn is_own_answer(shown: Part, state: State, scope: Scope) -> Bool {
  view = shown.answer else return true
  state.answers.row(view.id) is some(answer)
    and answer.wording == shown.question
    and answer.scope == scope
}

spec fn lacks_nothing(line: Line) -> Bool {
  line.parts.size > 0 and every shown in line.parts { shown.answer?.status == :valid }
}
