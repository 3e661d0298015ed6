// The stored data. rules.stet has the rules that every change to it follows.
part rules, soundness

import codec
import error
import sha256
import unicode
import server/saved_state { Tx }
import server/store
import ./answer { Answer, Scope, Signature, Standing }
import ./bars
import ./context { Context, no_context }
import ./leads { Leads }
import ./marking
import ./task { Task }
import ./wording

// The role that server/members gives the admin.
pub const admin_role = 1

pub type SubjectName = Text
  where 1 <= it.size <= 40 and it.bytes.all(byte => byte is 'a'..='z' | '0'..='9' | '-'),
    "must have 1 to 40 lower-case letters, digits and hyphens"

pub type Keyword = Text where not it.is_blank() and it.size <= 100, "must have 1 to 100 bytes"
pub type Keywords = List<Keyword> where it.size <= 200, "must have at most 200 keywords"

// This subject always exists, and takes the questions that fit no other.
pub const general: SubjectName = "general"

pub type Subjects = List<SubjectName> where it.size <= 200, "must have at most 200 subjects"

// An expert is someone who has subjects.
pub data Person { name: Text, is_salesperson: Bool = false, subjects: Subjects = [] }

// What a buyer, a product, a region or a question is called.
pub type Name = Text
  where not unicode.trim(it).is_empty() and it.size <= 200,
    "must have 1 to 200 bytes, and not be blank"

pub type QuestionText = Text
  where not unicode.trim(it).is_empty() and it.size <= 4_000,
    "must have 1 to 4,000 bytes, and not be blank"

pub data Questionnaire { owner_id: Text, buyer: Text, scope: Scope, uploaded_at: Moment }

// A question exactly as the buyer wrote it.
pub data Question { number: Text, text: Text }

// Each key ends with a task's questionnaire and position. Ids rise with time, so that puts the
// oldest questionnaire first, and its tasks in the buyer's order.
pub data TaskIndexes {
  question: store.Index<(Text, Int)>,
  queue: store.Index<(Text, Text, Int)>,  // the tasks that need an expert, by subject
  holder: store.Index<(Text, Text, Int)>,
}

pub TaskIndexes is store.Indexes<Text, Task> {
  fn add_keys(edit self, _id: Text, task: Task) {
    @question.add((task.questionnaire_id, task.position))
    if task.needs_expert() {
      @queue.add((task.subject, task.questionnaire_id, task.position))
    }

    if task.status is :held(hold) {
      @holder.add((hold.expert_id, task.questionnaire_id, task.position))
    }
  }
}

pub data AnswerIndexes {
  // These group answers by product, region, wording and context.
  library: store.Index<(Text, Text, Text, Text)>,   // the approved ones
  question: store.Index<(Text, Text, Text, Text)>,  // all that weren't for a single buyer

  // These group an answer with its confirmations, by product, region and the original's id.
  copies: store.Index<(Text, Text, Text)>,
  withdrawn: store.Index<(Text, Text, Text)>,  // plainly
  // and then by wording and context
  withdrawn_narrowly: store.Index<(Text, Text, Text, Text, Text)>,

  source: store.Index<(Text, Text, Text)>,  // confirmations, by product, region and source_id

  // The withdrawn ones that weren't for a single buyer, by `words_key` and then withdrawal id.
  withdrawn_words: store.Index<(Text, Text, Text, Text, Text, Text)>,
}

pub fn question_key(scope: Scope, asked: Str, context: Context) -> (Text, Text, Text, Text) {
  (scope.product, scope.region, wording.key(asked), context)
}

// An answer's text is too long for a key.
pub fn digest(text: Str) -> Text { codec.hex(sha256.sha256(text)) }

pub fn words_key(
  scope: Scope,
  text: Str,
  asked: Str,
  context: Context,
) -> (Text, Text, Text, Text, Text) {
  (scope.product, scope.region, digest(text), wording.key(asked), context)
}

pub AnswerIndexes is store.Indexes<Text, Answer> {
  fn add_keys(edit self, id: Text, answer: Answer) {
    asked = question_key(answer.scope, answer.wording, answer.context)
    if answer.standing is :approved { @library.add_unique(asked) }
    if not answer.was_one_off() { @question.add(asked) }

    group = (answer.scope.product, answer.scope.region, answer.original_id(id))
    @copies.add(group)
    if answer.is_withdrawn(:plain) { @withdrawn.add(group) }
    if answer.withdrawal?.narrow_id is not none {
      @withdrawn_narrowly.add((group.0, group.1, group.2, asked.2, answer.context))
    }

    if answer.standing is :withdrawn and not answer.was_one_off() {
      key = words_key(answer.scope, answer.text, answer.wording, answer.context)
      @withdrawn_words.add((key.0, key.1, key.2, key.3, key.4, answer.withdrawal_id(id)))
    }

    if answer.confirmation?.source_id is some(source_id) {
      @source.add((answer.scope.product, answer.scope.region, source_id))
    }
  }
}

pub data PersonIndexes { subject: store.Index<Text> }

pub PersonIndexes is store.Indexes<Text, Person> {
  fn add_keys(edit self, _id: Text, person: Person) {
    for subject in person.subjects { @subject.add(subject) }
  }
}

pub type State {
  pub subjects: store.Table<Text, Keywords> = store.Table(),
  // by account id
  pub people: store.Table<Text, Person, store.InMemory, PersonIndexes> = store.Table(),
  pub questionnaires: store.Table<Text, Questionnaire> = store.Table(),
  pub question_lists: store.Table<Text, List<Question>> = store.Table(),  // by questionnaire
  pub tasks: store.Table<Text, Task, store.InMemory, TaskIndexes> = store.Table(),
  pub answers: store.Table<Text, Answer, store.InMemory, AnswerIndexes> = store.Table(),
}

pub State is store.Tables

pub fn State.check_subject(self, subject: Str) {
  if subject != general and not @subjects.has(subject) {
    fail error.bad_request("There is no such subject.", code: "unknown_subject")
  }
}

pub fn State.name_of(self, person_id: Str) -> Text {
  @people.get(person_id)?.name else panic("a person is never removed")
}

pub fn State.is_salesperson(self, person_id: Str) -> Bool {
  @people.get(person_id) is some(person) and person.is_salesperson
}

pub fn State.subjects_of(self, person_id: Str) -> Subjects {
  @people.get(person_id)?.subjects else []
}

pub fn State.is_expert(self, person_id: Str, subject: Str) -> Bool {
  claim result
    == (@people.row(person_id) is some(person) and person.subjects.any(it => it == subject))

  @subjects_of(person_id).any(it => it == subject)
}

// Whether its subject has an expert who hasn't passed it on.
pub fn State.has_expert_for(self, task: Task) -> Bool {
  for row in @people.all_with_key(it => it.subject, task.subject) {
    if not task.was_passed_by(row.key()) { return true }
  }

  false
}

// The ids of a questionnaire's tasks, in the buyer's order, with each one's parts after it.
pub fn State.task_ids_of(self, questionnaire_id: Str) -> List<Text> {
  claim every id: Text {
    result.has(id) == (@tasks.row(id) is some(task) and task.questionnaire_id == questionnaire_id)
  }

  rows = @tasks.all_by(it => it.question).under(questionnaire_id).to_list()
  prove every row in rows {
    @tasks.row(row.0) == row.1 and row.1.questionnaire_id == questionnaire_id
  }

  places = rows.map(((id, task)) => (task.position, task.path, id))
  prove every place in places { @tasks.row(place.2)?.questionnaire_id == questionnaire_id }

  prove every id: Text {
    if @tasks.row(id) is some(task) and task.questionnaire_id == questionnaire_id {
      rows.has((id, task)) and places.has((task.position, task.path, id))
    }
  }

  spec unsorted = places
  sorted = places.sorted()
  prove every place in unsorted { sorted.has(place) }

  ids = sorted.map(((_, _, id)) => id)
  prove every place in sorted { ids.has(place.2) }

  ids
}

// The tasks whose answers make up the answer to one of the buyer's questions, in order.
pub fn State.parts_of(self, questionnaire_id: Str, position: Int) -> List<Task> {
  claim every part in result {
    part.questionnaire_id == questionnaire_id
      and part.position == position
      and part.status is not :split
      and any id: Text { @tasks.row(id) == part }
  }

  claim every id: Text {
    if @tasks.row(id) is some(task)
        and task.questionnaire_id == questionnaire_id
        and task.position == position
        and task.status is not :split {
      result.has(task)
    }
  }

  claim every i in 1..result.size { not (result[i].path < result[i - 1].path) }

  tasks = @tasks.all_with_key(it => it.question, (questionnaire_id, position)).values()
  prove every task in tasks {
    task.questionnaire_id == questionnaire_id
      and task.position == position
      and any id: Text { @tasks.row(id) == task }
  }

  in_order(tasks.filter(task => task.status is not :split))
}

fn in_order(take parts: List<Task>) -> List<Task> {
  claim is_permutation(result, old parts)
  claim every i in 1..result.size { not (result[i].path < result[i - 1].path) }

  parts.sorted_by(task => task.path)
}

pub fn State.scope_of(self, task: Task) -> Scope {
  @questionnaires.get(task.questionnaire_id)?.scope
    else panic("a task is deleted with its questionnaire")
}

pub fn State.answer(self, id: Str) -> Answer {
  @answers.get(id) else panic("an answer is never removed")
}

// The approved answer to exactly this question, with its id. It may have expired.
pub fn State.library_answer(self, scope: Scope, wording: Str, context: Context) -> (Text, Answer)? {
  found = try @answers.find(it => it.library, question_key(scope, wording, context))
  if found.1.wording != wording { panic("no two tidy wordings have the same key") }
  found
}

// The library's answer to the same question as this one, which may have been replaced since.
pub fn State.current_version(self, answer: Answer) -> (Text, Answer)? {
  @library_answer(answer.scope, answer.wording, answer.context)
}

pub fn State.add_answer(edit self, id: Str, take answer: Answer) {
  if answer.standing is :approved and @current_version(answer) is some((old_id, _)) {
    _ = @answers.update(old_id, older => { older.standing = :replaced })
  }

  @answers.insert(id, answer)
}

pub fn State.answer_task(edit self, task_id: Str, answer_id: Str, take answer: Answer) {
  task = @tasks.get(task_id) else panic("an answer is made for a task that's held")
  @add_answer(answer_id, answer)
  @tasks.put(task_id, Task { ..task, status: :answered(answer_id) })
}

pub fn State.question_of(self, task: Task) -> Question {
  @question_lists.read(task.questionnaire_id, questions => questions[task.position])
    else panic("a task is deleted with its questionnaire")
}

pub const database = saved_state.Database<State>.new()
