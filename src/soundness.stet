// Facts about all of the stored rows together, where rules.stet has those about one change. A new
// server starts out with them, and `State.rules` has every route prove that it keeps them. They
// never run, so they cost nothing.
part of state

pub spec fn State.is_sound(self) -> Bool {
  @tasks_have_questions()
    and @answers_fit_tasks()
    and @no_passer_holds()
    and @questions_have_tasks()
}

pub proof fn new_state_is_sound() { claim State {}.is_sound() }

// Every task is for one of a buyer's questions. Unless it's a part, it has that question's wording.
spec fn State.tasks_have_questions(self) -> Bool {
  every id: Text {
    if @tasks.row(id) is some(task) {
      @questionnaires.row(task.questionnaire_id) is not none
        and @question_lists.row(task.questionnaire_id) is some(asked)
        and task.position < asked.size
        and if task.parent_id is none and wording.tidy(asked[task.position].text) returns tidied {
          task.wording == tidied
        }
    }
  }
}

// A task never has an answer that was approved for another question, product or region.
spec fn State.answers_fit_tasks(self) -> Bool {
  every id: Text {
    if @tasks.row(id) is some(task) and task.status is :answered(answer_id) | :reused(answer_id) {
      @answers.row(answer_id) is some(answer)
        and answer.wording == task.wording
        and (task.lead is not none or answer.context == no_context)
        and @questionnaires.row(task.questionnaire_id)?.scope == answer.scope
    }
  }
}

// Nobody holds a task that they have passed on.
spec fn State.no_passer_holds(self) -> Bool {
  every id: Text {
    if @tasks.row(id) is some(task) and task.status is :held(hold) {
      not task.passed_by.has(hold.expert_id)
    }
  }
}

// No question is left without a task that can take an answer, however it's split.
spec fn State.questions_have_tasks(self) -> Bool {
  every id: Text {
    if @question_lists.row(id) is some(asked) {
      every position in 0..asked.size { @part_count(id, position) > 0 }
    }
  }
}

// How many of a question's tasks haven't been split.
pub spec fn State.part_count(self, id: Str, position: Int) -> Int {
  claim result >= 0
  claim if result > 0 {
    any task_id: Text {
      @tasks.row(task_id) is some(task)
        and task.questionnaire_id == id
        and task.position == position
        and task.status is not :split
    }
  }

  @tasks.sum(
    task => if task.questionnaire_id == id
        and task.position == position
        and task.status is not :split {
      1
    } else {
      0
    }
  )
}

// Whether a questionnaire's questions at `start..end` each have `count` more parts than they had in
// `was`, and every other question has as many as it had.
pub spec fn State.has_gained(self, was: State, id: Str, start: Int, end: Int, count: Int) -> Bool {
  every key: Text {
    every position: Int {
      gain = if key == id and start <= position < end { count } else { 0 }
      @part_count(key, position) == was.part_count(key, position) + gain
    }
  }
}

// Whether the questions outside this questionnaire have as many parts as they had in `was`.
pub spec fn State.keeps_others(self, was: State, id: Str) -> Bool {
  every key: Text {
    every position: Int {
      key == id or @part_count(key, position) == was.part_count(key, position)
    }
  }
}

// Whether every question has as many parts as it had in `was`.
pub spec fn State.keeps_parts(self, was: State) -> Bool {
  every key: Text {
    every position: Int { @part_count(key, position) == was.part_count(key, position) }
  }
}
