// These tests break each rule on purpose. The routes never do, so nothing else
// would notice if a rule were weakened or removed. They're in the order of the rules.
import ./answer { Confirmation, Withdrawal }
import ./task { Hold, Status }

const cloud_in_eu = Scope { product: "cloud", region: "eu" }

fn questionnaire_of(owner_id: Str) -> Questionnaire {
  Questionnaire { owner_id, buyer: "Acme", scope: cloud_in_eu, uploaded_at: Moment.epoch() }
}

fn new_task() -> Task {
  Task { questionnaire_id: "acme", position: 0, wording: "Why?", subject: "general" }
}

fn held_by(expert_id: Str) -> Status { :held(Hold { expert_id, until: Moment.epoch() + 1h }) }

fn answer_by(person_id: Str) -> Answer {
  Answer {
    scope: cloud_in_eu,
    wording: "Why?",
    subject: "general",
    text: "Because.",
    written: Signature { person_id, at: Moment.epoch() },
    expires_at: Moment.epoch() + 1h,
    standing: :approved,
  }
}

fn sample_state() -> State {
  var sample = State {}
  sample.people.insert("sam", Person { name: "sam", is_salesperson: true })
  for name in ["eve", "fay"] {
    sample.people.insert(name, Person { name, subjects: ["general"] })
  }

  sample.questionnaires.insert("acme", questionnaire_of("sam"))
  sample.question_lists.insert("acme", [Question { number: "1", text: "Why?" }])
  sample.tasks.insert("waiting", new_task())
  sample.tasks.insert("held by eve", Task {
    ..new_task(),
    status: held_by("eve"),
    passed_by: ["gus"],
  })

  sample.tasks.insert("passed by eve", Task { ..new_task(), passed_by: ["eve"] })
  sample.answers.insert("by eve", answer_by("eve"))
  sample
}

// Fay's confirmation of an answer that has Eve's words.
fn confirmation_of(original_id: Text, wording: Text = "Why?") -> Answer {
  confirmation = Confirmation { signature: answer_by("fay").written, original_id }
  Answer { ..answer_by("eve"), wording, confirmation }
}

const under_because =
  context.under("Why?", [context.Exchange { wording: "Why?", text: "Because." }])

fn follow_up(status: Status) -> Task { Task { ..new_task(), position: 1, lead: 0, status } }

// A follow-up, whose lead has this status. The library has an answer to it under "Because.", and
// another under other words.
fn state_with_follow_up(lead_status: Status, status: Status) -> State {
  var sample = sample_state()
  for id in sample.tasks.all().keys() { sample.tasks.remove(id) }
  sample.tasks.insert("lead", Task { ..new_task(), status: lead_status })
  sample.tasks.insert("follow-up", follow_up(status))
  sample.answers.insert("fits", Answer { ..answer_by("eve"), context: under_because })
  sample.answers.insert("differs", Answer { ..answer_by("eve"), context: "another" })
  sample
}

// Returns the name of the rule that this edit of the sample breaks, if any.
fn broken_rule(user_id: Str, make_edit: fn(edit State)) -> Text? {
  broken_from(sample_state(), user_id, make_edit)
}

fn broken_from(before: State, user_id: Str, make_edit: fn(edit State)) -> Text? {
  role = if user_id == "admin" { admin_role } else { 0 }
  var after = copy before, tx = saved_state.fake_tx(user_id, Moment.epoch(), role)
  make_edit(edit after)
  saved_state.run_rules(before, after, edit tx)
  tx.broken_rule.map(rule => "{rule.text()}")
}

// Returns the rule that's broken by this edit of one of the sample's tasks.
fn broken_by_edit(user_id: Str, task_id: Str, make_edit: fn(edit Task)) -> Text? {
  broken_rule(user_id, state => { expect state.tasks.update(task_id, make_edit) })
}

// ## People and subjects

test "only the admin edits people and subjects" {
  rule = "only the admin edits people and subjects"
  expect broken_rule("admin", state => state.subjects.put("legal", [])) is none
  expect broken_rule("eve", state => state.subjects.put("legal", [])) == rule
  expect broken_rule("eve", state => state.people.put("eve", Person { name: "eve" })) == rule
}

test "a person is never removed or renamed" {
  rule = "a person is never removed or renamed"
  expect broken_rule("admin", state => state.people.put("gus", Person { name: "gus" })) is none
  expect broken_rule("admin", state => state.people.put("eve", Person { name: "eve" })) is none
  expect broken_rule("admin", state => state.people.put("eve", Person { name: "gus" })) == rule
  expect broken_rule("admin", state => state.people.remove("eve")) == rule
}

// ## Questionnaires

test "a questionnaire is only added or deleted, by its salesperson" {
  rule = "a questionnaire is only added or deleted, by its salesperson"
  expect broken_rule("sam", state => state.questionnaires.put("new", questionnaire_of("sam")))
    is none
  expect broken_rule("eve", state => state.questionnaires.put("new", questionnaire_of("eve")))
    == rule
  expect broken_rule("sam", state => state.questionnaires.put("new", questionnaire_of("eve")))
    == rule
  expect broken_rule("eve", state => state.questionnaires.remove("acme")) == rule
  expect broken_rule("sam", state => _ =
      state.questionnaires.update("acme", it => { it.scope.region = "us" }))
    == rule
}

test "someone who has left sales can't delete a questionnaire, or edit its tasks" {
  var before = sample_state()
  before.people.put("sam", Person { name: "sam", subjects: ["legal"] })
  expect broken_from(before, "sam", state => state.questionnaires.remove("acme"))
    == "a questionnaire is only added or deleted, by its salesperson"

  moved = Task { ..new_task(), subject: "legal" }
  expect broken_from(before, "sam", state => state.tasks.put("waiting", moved))
    == "only the admin, a salesperson or its subject's expert edits a task"
  expect broken_from(before, each("admin", "eve"), state => state.tasks.put("waiting", moved))
    is none
  expect broken_rule("sam", state => state.tasks.put("waiting", moved)) is none
}

test "the buyer's list never changes" {
  rule = "the buyer's list never changes"
  expect broken_rule("sam", state => state.question_lists.put("acme", [])) == rule
  expect broken_rule("sam", state => state.question_lists.remove("acme")) == rule
}

// ## Tasks

test "a task stays with its question" {
  rule = "a task stays with its question"
  expect broken_rule("sam", state => state.tasks.remove("waiting")) == rule
  expect broken_by_edit("sam", "waiting", it => { it.position = 1 }) == rule
  expect broken_by_edit("sam", "waiting", it => { it.wording = "How?" }) == rule
  expect broken_by_edit("sam", "waiting", it => { it.questionnaire_id = "other" }) == rule
  expect broken_by_edit("sam", "waiting", it => { it.parent_id = "held by eve" }) == rule
  expect broken_by_edit("sam", "waiting", it => { it.path = [1] }) == rule
}

// Returns the rule that's broken by reusing an answer that differs from a good one by this edit.
fn broken_by_reuse(make_edit: fn(edit Answer)) -> Text? {
  var answer = answer_by("fay")
  make_edit(edit answer)
  broken_rule("fay", state => {
    state.add_answer("new", answer)
    state.tasks.put("waiting", Task { ..new_task(), status: :reused("new") })
  })
}

test "only an identical question's valid answer skips an expert" {
  rule = "only an identical question's valid answer skips an expert"
  expect broken_by_reuse(_ => {}) is none
  expect broken_by_reuse(it => { it.wording = "why?" }) == rule
  expect broken_by_reuse(it => { it.context = under_because }) == rule
  expect broken_by_reuse(it => { it.scope.product = "desktop" }) == rule
  expect broken_by_reuse(it => { it.scope.region = "us" }) == rule
  expect broken_by_reuse(it => { it.expires_at = Moment.epoch() }) == rule
  expect broken_by_reuse(it => { it.standing = :one_off }) == rule
}

// Returns the rule that's broken by putting a task back in the queue, given its status and answer.
fn broken_by_reopening(status: Status, answer: Answer) -> Text? {
  var before = sample_state()
  before.answers.put("by eve", answer)
  before.tasks.put("done", Task { ..new_task(), status })
  broken_from(before, "sam", state => state.tasks.put("done", new_task()))
}

test "a task that's split, or has a valid answer and no lead, isn't reopened" {
  rule = "a task that's split, or has a valid answer and no lead, isn't reopened"
  (status, valid) = (each(Status.answered("by eve"), :reused("by eve")), answer_by("eve"))
  expect broken_by_reopening(status, Answer { ..valid, expires_at: Moment.epoch() }) is none
  expect broken_by_reopening(status, Answer { ..valid, standing: :withdrawn }) is none
  expect broken_by_reopening(status, valid) == rule
  expect broken_by_reopening(status, Answer { ..valid, standing: :replaced }) == rule
  expect broken_by_reopening(:split, valid) == rule
}

// ## Claiming, passing on and answering

test "only an expert in its subject claims a task" {
  rule = "only an expert in its subject claims a task"
  expect broken_by_edit("eve", "waiting", it => { it.status = held_by("eve") }) is none
  expect broken_by_edit("sam", "waiting", it => { it.status = held_by("sam") }) == rule
  expect broken_by_edit("fay", "waiting", it => { it.status = held_by("eve") }) == rule
}

test "nobody takes a task from its holder" {
  rule = "nobody takes a task from its holder"
  expect broken_by_edit("eve", "held by eve", it => { it.status = :waiting }) is none
  expect broken_by_edit("fay", "held by eve", it => { it.status = held_by("fay") }) == rule
  expect broken_by_edit("admin", "held by eve", it => { it.status = :waiting }) == rule
}

// Returns the rule that's broken if Fay takes a task that Eve holds for this much longer.
fn broken_by_taking(time_left: Duration) -> Text? {
  var before = sample_state()
  hold = Hold { expert_id: "eve", until: Moment.epoch() + time_left }
  before.tasks.put("held by eve", Task { ..new_task(), status: :held(hold) })
  broken_from(before, "fay", state => {
    state.tasks.put("held by eve", Task { ..new_task(), status: held_by("fay") })
  })
}

test "a claim is safe until its last moment" {
  expect broken_by_taking(1ms) == "nobody takes a task from its holder"
  expect broken_by_taking(0s) is none
}

test "a task never returns to an expert who passed it on" {
  rule = "a task never returns to an expert who passed it on"
  expect broken_by_edit("fay", "passed by eve", it => { it.status = held_by("fay") }) is none
  expect broken_by_edit("eve", "passed by eve", it => { it.status = held_by("eve") }) == rule
  expect broken_by_edit("eve", "passed by eve", it => { it.passed_by = [] }) == rule
}

test "only its holder answers a task" {
  rule = "only its holder answers a task"
  expect broken_by_edit("eve", "held by eve", it => { it.status = :answered("by eve") }) is none
  expect broken_by_edit("eve", "waiting", it => { it.status = :answered("by eve") }) == rule
  expect broken_by_edit("eve", "held by eve", it => { it.status = :answered("missing") }) == rule
}

// Returns the rule that's broken if Eve answers her task with this answer.
fn broken_by_answering(answer: Answer) -> Text? {
  var before = sample_state()
  before.answers.put("by eve", answer)
  broken_from(before, "eve", state => {
    expect state.tasks.update("held by eve", it => { it.status = :answered("by eve") })
  })
}

test "a holder's answer is one that they approved, for that question, product and region" {
  (rule, own) = ("only its holder answers a task", answer_by("eve"))
  expect broken_by_answering(own) is none
  expect broken_by_answering(answer_by("fay")) == rule
  expect broken_by_answering(Answer { ..own, wording: "How?" }) == rule
  expect broken_by_answering(Answer { ..own, context: under_because }) == rule
  expect broken_by_answering(Answer { ..own, scope: Scope { ..cloud_in_eu, region: "us" } }) == rule
}

// ## Splitting

// Returns the rule that's broken if Eve marks a task as split, and adds parts of the one she holds.
fn broken_by_splitting(task_id: Str, part_count: Int) -> Text? {
  part = Task { ..new_task(), parent_id: "held by eve", passed_by: ["gus"] }
  broken_rule("eve", state => {
    expect state.tasks.update(task_id, it => { it.status = :split })
    for i in 0..part_count { state.tasks.put("part {i}", part) }
  })
}

test "only its holder splits a task, and parts take its place" {
  expect broken_by_splitting("held by eve", 2) is none
  expect broken_by_splitting("held by eve", each(0, 1))
    == "parts take the place of a task that's split"
  expect broken_by_splitting("waiting", each(0, 2)) == "only its holder splits a task"
}

test "a part comes from a held task, and remembers who passed that on" {
  rule = "a part comes from a held task, and remembers who passed that on"
  part = Task { ..new_task(), parent_id: "held by eve", passed_by: ["gus"] }
  expect broken_rule("eve", state => state.tasks.put("part", part)) is none
  expect broken_rule("fay", state => state.tasks.put("part", part)) == rule
  expect broken_rule("eve", state => state.tasks.put("part", Task { ..part, passed_by: [] }))
    == rule
  expect broken_rule("eve", state => state.tasks.put("part", Task { ..part, position: 1 })) == rule
  expect broken_rule("eve", state => state.tasks.put("part", new_task())) == rule
}

test "a follow-up keeps its lead, and so do its parts" {
  before = state_with_follow_up(:waiting, held_by("eve"))
  unmarked = Task { ..follow_up(:waiting), lead: none }
  expect broken_from(before, "eve", state => state.tasks.put("follow-up", unmarked))
    == "a task stays with its question"

  part = Task { ..follow_up(:waiting), parent_id: "follow-up" }
  expect broken_from(before, "eve", state => state.tasks.put("part", part)) is none
  expect broken_from(before, "eve", state => state.tasks.put("part", Task { ..part, lead: none }))
    == "a part comes from a held task, and remembers who passed that on"
}

test "only a follow-up's first part starts with a condition" {
  rule = "only a follow-up's first part starts with a condition"
  before = state_with_follow_up(held_by("eve"), held_by("eve"))
  first = Task { ..follow_up(:waiting), parent_id: "follow-up", path: [1], wording: "If so, why?" }
  expect broken_from(before, "eve", state => state.tasks.put("part", first)) is none
  for part in [
    Task { ..first, path: [2] },
    Task { ..first, parent_id: "lead", position: 0, lead: none },
  ] {
    expect broken_from(before, "eve", state => state.tasks.put("part", part)) == rule
  }
}

// ## Follow-ups

// Returns the rule that's broken if Eve changes the follow-up's status.
fn broken_by_follow_up(lead_status: Status, was: Status, now: Status) -> Text? {
  before = state_with_follow_up(lead_status, was)
  broken_from(before, "eve", state => state.tasks.put("follow-up", follow_up(now)))
}

fn held_in(claimed_in: Context) -> Status {
  :held(Hold { expert_id: "eve", until: Moment.epoch() + 1h, context: claimed_in })
}

test "a follow-up is only claimed, answered or reused in its context" {
  rule = "a follow-up is only claimed, answered or reused in its context"
  (was, good) = each(
    (Status.waiting, held_in(under_because)),
    (Status.waiting, Status.reused("fits")),
    (held_in(under_because), Status.answered("fits")),
  )
  complete = Status.reused("by eve")
  expect broken_by_follow_up(complete, was, good) is none
  expect broken_by_follow_up(:waiting, was, good) == rule
  for bad in [held_in("another"), :reused("differs"), :reused("by eve")] {
    expect broken_by_follow_up(complete, :waiting, bad) == rule
  }

  expect broken_by_follow_up(complete, held_in("another"), :answered("differs")) == rule
  expect broken_by_follow_up(complete, held_in("another"), :answered("fits"))
    == "only its holder answers a task"
}

test "a follow-up is reopened if its answer is stale, but not if it's valid" {
  expect broken_by_follow_up(:waiting, :reused("fits"), :waiting) is none
  expect broken_by_follow_up(:reused("by eve"), :reused("differs"), :waiting) is none
  expect broken_by_follow_up(:reused("by eve"), each(:reused("fits"), :answered("fits")), :waiting)
    == "a follow-up that has a valid answer isn't reopened"
  expect broken_by_follow_up(:waiting, :split, :waiting)
    == "a task that's split, or has a valid answer and no lead, isn't reopened"
}

test "what's answered under a single buyer's answer is theirs alone" {
  (lead_standing, standing) = (each(Standing.approved, :one_off), each(Standing.approved, :one_off))
  var before = state_with_follow_up(:answered("by eve"), held_in(under_because))
  expect before.answers.update("by eve", it => { it.standing = lead_standing })
  expect before.answers.update("fits", it => { it.standing = standing })
  broken = broken_from(before, "eve", it => it.tasks.put("follow-up", follow_up(:answered("fits"))))
  if lead_standing is :one_off and standing is :approved {
    expect broken == "what's answered under a single buyer's answer is theirs alone"
  } else {
    expect broken is none
  }
}

// ## Answers

test "an answer keeps its true words, author and date" {
  rule = "an answer keeps its true words, author and date"
  expect broken_rule("fay", state => state.answers.put("new", answer_by("fay"))) is none
  expect broken_rule("fay", state => state.answers.put("new", answer_by("eve"))) == rule
  expect broken_rule("eve", state => state.answers.remove("by eve")) == rule
  reworded = Answer { ..answer_by("eve"), text: "No reason." }
  expect broken_rule("eve", state => state.answers.put("by eve", reworded)) == rule

  confirmed = confirmation_of("by eve")
  expect broken_rule("fay", state => state.answers.put("new", confirmed)) is none
  expect broken_rule("eve", state => state.answers.put("new", confirmed)) == rule
  expect broken_rule("fay", state => state.answers.put("new", Answer {
    ..confirmed,
    text: "No reason.",
  })) == rule
}

test "an answer can't be backdated, or confirmed under another author or date" {
  rule = "an answer keeps its true words, author and date"
  (by_eve, by_fay) = (answer_by("eve").written, answer_by("fay").written)
  earlier = Moment.epoch() - 1ms
  backdated = Answer { ..answer_by("fay"), written: Signature { ..by_fay, at: earlier } }
  confirmed = confirmation_of("by eve")
  for forged in [
    backdated,
    Answer { ..confirmed, written: by_fay },
    Answer { ..confirmed, written: Signature { ..by_eve, at: earlier } },
    confirmation_of("missing"),
  ] {
    expect broken_rule("fay", state => state.answers.put("new", forged)) == rule
  }

  prolonged = Answer { ..answer_by("eve"), expires_at: Moment.epoch() + 2h }
  expect broken_rule("eve", state => state.answers.put("by eve", prolonged)) == rule
}

// Returns the rule that's broken by changing the standing of the sample's answer.
fn broken_by_standing(was: Standing, now: Standing) -> Text? {
  var before = sample_state()
  before.answers.put("by eve", Answer { ..answer_by("eve"), standing: was })
  broken_from(before, "eve", state => {
    state.answers.put("by eve", Answer { ..answer_by("eve"), standing: now })
  })
}

test "an answer is only ever replaced or withdrawn" {
  rule = "an answer is only ever replaced or withdrawn"
  expect broken_by_standing(:approved, :replaced) is none
  expect broken_by_standing(each(Standing.all), :withdrawn) is none
  expect broken_by_standing(:withdrawn, each(:approved, :one_off, :replaced)) == rule
  expect broken_by_standing(:replaced, each(:approved, :one_off)) == rule
  expect broken_by_standing(:one_off, each(:approved, :replaced)) == rule
  expect broken_by_standing(:approved, :one_off) == rule
}

// Returns the rule that's broken by changing how the sample's answer was withdrawn.
fn broken_by_withdrawal(was: Withdrawal?, now: Withdrawal?) -> Text? {
  withdrawn = Answer { ..answer_by("eve"), standing: :withdrawn }
  var before = sample_state()
  before.answers.put("by eve", Answer { ..withdrawn, withdrawal: was })
  broken_from(before, "eve", state => {
    state.answers.put("by eve", Answer { ..withdrawn, withdrawal: now })
  })
}

test "a withdrawal is only ever widened" {
  rule = "an answer is only ever replaced or withdrawn"
  narrow = Withdrawal { was_one_off: false, narrow_id: "first" }
  widened = Withdrawal { ..narrow, plain_id: "second" }
  expect broken_by_withdrawal(narrow, widened) is none
  expect broken_by_withdrawal(widened, narrow) == rule
  expect broken_by_withdrawal(none, narrow) == rule
  expect broken_by_withdrawal(narrow, none) == rule
}

// Returns the rule that's broken if Fay confirms Eve's answer for the cloud in the EU, once this
// copy of it has been withdrawn.
fn broken_by_confirming(withdrawn_id: Str, withdrawn_for: Scope) -> Text? {
  confirmed = confirmation_of("by eve", wording: "How?")
  var before = sample_state()
  before.answers.put("copy", Answer { ..confirmed, standing: :replaced })
  before.answers.put("unrelated", Answer { ..answer_by("eve"), standing: :replaced })
  expect before.answers.update(withdrawn_id, it => {
    it.scope = withdrawn_for
    it.standing = :withdrawn
  })

  broken_from(before, "fay", state => state.answers.put("new", confirmed))
}

test "words aren't confirmed where they were withdrawn" {
  (rule, id) = ("words aren't confirmed where they were withdrawn", each("by eve", "copy"))
  expect broken_by_confirming(id, cloud_in_eu) == rule
  expect broken_by_confirming(id, Scope { ..cloud_in_eu, region: "us" }) is none
  expect broken_by_confirming(id, Scope { ..cloud_in_eu, product: "desktop" }) is none
  expect broken_by_confirming("unrelated", cloud_in_eu) is none
}

test "words that were withdrawn for only one question are kept from just that one" {
  var before = sample_state()
  expect before.answers.update("by eve", it => it.withdraw(:narrow, "first"))
  confirmed = confirmation_of("by eve")
  expect broken_from(before, "fay", state => state.answers.put("new", confirmed))
    == "words aren't confirmed where they were withdrawn"

  elsewhere = each(
    Answer { ..confirmed, wording: "How?" },
    Answer { ..confirmed, context: under_because },
    Answer { ..confirmed, scope: Scope { ..cloud_in_eu, region: "us" } },
  )
  expect broken_from(before, "fay", state => state.answers.put("new", elsewhere)) is none
}

// Returns the rule that's broken if Fay confirms this original, once Eve's has been withdrawn.
fn broken_by_same_words(original_id: Text, original: Answer) -> Text? {
  var before = sample_state()
  expect before.answers.update("by eve", it => it.withdraw(each(:narrow, :plain), "2 withdrawal"))
  before.answers.put(original_id, original)
  broken_from(before, "fay", state => state.add_answer("new", confirmation_of(original_id)))
}

test "nor are the same words confirmed from another original, unless that was typed afresh" {
  (rule, own) = ("words aren't confirmed where they were withdrawn", answer_by("eve"))
  elsewhere = Answer { ..own, scope: Scope { ..cloud_in_eu, region: "us" } }
  expect broken_by_same_words("1 before", own) == rule
  expect broken_by_same_words("3 after", elsewhere) == rule
  expect broken_by_same_words("3 after", own) is none
}

// Returns the rule that's broken if Fay confirms Eve's answer for "How?", which has this answer.
fn broken_by_overruling(current: Answer) -> Text? {
  var before = sample_state()
  before.answers.put("current", Answer { ..current, wording: "How?" })
  confirmed = confirmation_of("by eve", wording: "How?")
  broken_from(before, "fay", state => state.add_answer("new", confirmed))
}

test "other words aren't confirmed over the library's valid answer" {
  other = Answer { ..answer_by("eve"), text: "Carefully." }
  expect broken_by_overruling(other)
    == "other words aren't confirmed over the library's valid answer"
  expect broken_by_overruling(answer_by("eve")) is none
  expect broken_by_overruling(Answer { ..other, expires_at: Moment.epoch() }) is none
  expect broken_by_overruling(Answer { ..other, standing: :one_off }) is none
}
