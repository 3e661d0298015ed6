// Splitting a compound question into parts, which are then answered or passed on one by one.
import error
import json { Json }
import server/http { Created, Reply, Request, Response, SignedIn }
import server/saved_state { Tx }
import server/verbs { Verbs }
import ./access
import ./leads { Leads }
import ./marking
import ./proposals { Proposal }
import ./sorting
import ./state { database, QuestionText, State }
import ./task { Task }
import ./views { TaskView }
import ./wording

pub fn add_routes(edit router: http.Router<Text>) {
  // The parts may have 200 KB of text, and JSON may take six bytes to write each one.
  router.with(
    http.Options { max_body: 2 << 20, cpu: 30s },
    group => group.write("POST /tasks/:id/split", split),
  )
}

// These keep a reply small enough to send.
const max_tasks_per_question = 100
const max_tasks_per_questionnaire = 5_000

type Parts = List<QuestionText> where 2 <= it.size <= 50, "must have 2 to 50 parts"
data SplitForm is Json { parts: Parts }
data NewTasks is Json { tasks: List<TaskView> }

fn split(caller: SignedIn<Text>, request: Request, id: Str, form: SplitForm) -> Response {
  wordings = form.parts.map(text => wording.tidy(text))
  now = Clock.now()
  proposed = database.read(request, state => {
    whole = error.found(state.tasks.get(id))
    access.check_expert(state, caller.id, whole.subject)
    proposals.for_parts(state, whole, wordings, now)
  })

  database.write(request, caller, (state, tx) => {
    ids = replace_with_parts(edit state, edit tx, id, wordings, proposed)
    var above = Leads(tx.now)
    Created(NewTasks { tasks: ids.map(part_id => views.task(state, edit above, part_id)) })
      .respond()
  })
}

// The expert goes on holding each part that the library can't answer. Returns the parts' ids.
fn replace_with_parts(
  edit state: State,
  edit tx: Tx,
  id: Str,
  wordings: [Text],
  proposed: [Proposal],
) -> List<Text> {
  require wordings.size >= 2

  // The parts take the whole's place under its question, and no other question gains or loses any.
  claim if succeeds {
    (old state).tasks.row(id) is some(was)
      and state.has_gained(
        old state,
        was.questionnaire_id,
        was.position,
        was.position + 1,
        wordings.size - 1,
      )
  }

  // Each part has the wording that the expert gave it, and is numbered in their order.
  claim if succeeds {
    (old state).tasks.row(id) is some(was)
      and result.size == wordings.size
      and every i in 0..result.size {
        state.tasks.row(result[i]) is some(part)
          and part.wording == wordings[i]
          and part.path == was.path + [i + 1]
      }
  }

  whole = access.held_task(state, tx.user_id, id)
  context = access.claimed_context(state, whole, tx.now)
  check_room(state, whole, wordings.size)
  check_stand_alone(whole, wordings)
  scope = state.scope_of(whole)
  spec before = whole
  state.tasks.put(id, Task { ..whole, status: :split })

  var ids = List<Text>()
  for index, asked in wordings {
    invariant state.has_gained(
      old state,
      before.questionnaire_id,
      before.position,
      before.position + 1,
      index - 1,
    )

    var part = Task {
      questionnaire_id: whole.questionnaire_id,
      position: whole.position,
      parent_id: id,
      path: whole.path + [index + 1],
      lead: whole.lead,
      wording: asked,
      subject: whole.subject,
      suggestion_id: proposed[index].suggestion_id,
      status: sorting.first_status(state, scope, asked, context, tx.now),
      passed_by: whole.passed_by,
    }

    _ = part.try_hold(tx.user_id, context, tx.now)
    part_id = tx.new_id()
    state.tasks.insert(part_id, part)
    ids.push(part_id)
  }

  ids
}

fn check_room(state: State, whole: Task, part_count: Int) {
  in_question = state.tasks.count_by(it => it.question, (whole.questionnaire_id, whole.position))
  in_questionnaire = state.tasks.all_by(it => it.question).under(whole.questionnaire_id).count()
  if in_question + part_count > max_tasks_per_question
      or in_questionnaire + part_count > max_tasks_per_questionnaire {
    fail error.conflict("That would make too many parts.", code: "too_many_parts")
  }
}

// A part gets no lead of its own, so an "If yes" can only mean the lead that the whole has.
fn check_stand_alone(whole: Task, wordings: [Text]) {
  for index, asked in wordings {
    if (index > 0 or whole.lead is none) and marking.starts_with_condition(asked) {
      fail error.bad_request(
        "Part {index + 1} depends on what comes before it. Give it wording that stands alone.",
        code: "dependent_part",
      )
    }
  }
}
