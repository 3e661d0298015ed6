// Compares the server with a plain model of the spec. With so few wordings, markets and experts,
// generated steps often meet on the same question.
import json { Json }
import random
import server/scenarios { day, kill, Reply, start, TestClient, wait }
import ./office { claim_ids, log_in, Office, split_ids, with_office }

with scenarios

// No two of these are similar.
table Wording | text: Str {
  owner       | "owner"
  address     | "address"
  backups     | "backups"
  if_so       | "If so, how?"
}

type Expert = eve | fay
type Subject = general | security

table Market | product: Str | region: Str {
  cloud_eu   | "cloud"      | "eu"
  cloud_us   | "cloud"      | "us"
  desktop_eu | "desktop"    | "eu"
}

table Terms | days: Int | is_reusable: Bool {
  brief     | 1         | true
  lasting   | 3         | true
  one_buyer | 3         | false
}

// The positions of the leads of an upload's second and third questions.
table Shape | second: Int? | third: Int? {
  chain     | 0            | 1
  fork      | 0            | 0
  late      | none         | 1
}

// Picks an answer, a task or a questionnaire, counting back from the newest and wrapping around.
type Pick = Int where 0 <= it <= 5

fn picked(pick: Pick, count: Int) -> Int? {
  if count > 0 { count - 1 - pick % count } else { none }
}

type Reach = plain | narrow

type Work =
  | write(Terms)  // words that nobody has written before
  | paste(Terms)  // always the same words
  | confirm(Pick, Terms)
  | pass(Subject)
  | split(Wording, Wording)
  | release
  | keep

// In a turn, an expert claims a bundle, and then works on the first question that they hold.
type Step =
  | upload(Market, Wording, Wording)
  | upload_follow_ups(Market, Shape, Wording, Wording, Wording)
  | turn(Expert, Subject, Work)
  | taking_turn(Expert, Subject, Work)  // If they answer, they take the follow-ups too.
  | withdraw(Pick, Reach)
  | recheck(Pick)
  | move(Pick, Subject)
  | delete(Pick)
  | wait_a_day
  | crash

data Signed { name: Text, date: Text }

// A follow-up's context, in full: each lead's wording, with its parts' wordings and answers.
type Above = List<(Wording, List<(Wording, Text)>)>

data ModelAnswer {
  id: Text,
  wording: Wording,
  above: Above,
  market: Market,
  text: Text,
  written: Signed,
  confirmed: Signed?,
  original: Int,  // the position of the answer in which its words were written
  source: Int?,   // and of the one that the expert confirmed
  last_day: Int,
  is_reusable: Bool,
  withdrawals: Map<Reach, Int> = Map(),  // with how many answers there were at the time
}

fn ModelAnswer.is_withdrawn(self) -> Bool { not @withdrawals.is_empty() }

fn ModelAnswer.is_done_with(self, reach: Reach) -> Bool {
  @withdrawals.has(reach) or @withdrawals.has(:plain)
}

fn ModelAnswer.is_copy_of(self, other: ModelAnswer) -> Bool {
  @original == other.original and @market == other.market
}

fn ModelAnswer.is_duplicate_of(self, other: ModelAnswer) -> Bool {
  (@text, @wording, @market) == (other.text, other.wording, other.market)
    and @above == other.above
    and @is_reusable
    and other.is_reusable
}

data ModelUpload { id: Text, market: Market, wordings: List<Wording> }

// A question, or a part of one.
data ModelPart {
  id: Text,
  upload_id: Text,
  line: Int,
  lead: Int?,
  market: Market,
  wording: Wording,
  subject: Subject = :general,
  answer: Int?,  // its position in the model's answers
  holder: Expert? = none,
  claimed_on: Int = 0,
  claimed_under: Above = [],
  passed_by: List<Expert> = [],
}

data Model {
  today: Int = 0,
  uploads: List<ModelUpload> = [],
  parts: List<ModelPart> = [],  // in the order of the replies
  answers: List<ModelAnswer> = [],
  events: Set<Text> = Set(),  // the rarer things that have happened
}

fn Model.status(self, at: Int) -> Text {
  given = @answers[at]
  if given.is_withdrawn() {
    "withdrawn"
  } else if @today > given.last_day {
    "expired"
  } else {
    "valid"
  }
}

// The status of a part's answer in its reply.
fn Model.status_in_reply(self, part: ModelPart) -> Text {
  at = part.answer else return "waiting"
  if @status(at) == "valid" and @above(part) != @answers[at].above { "stale" } else { @status(at) }
}

fn Model.lead_parts(self, part: ModelPart) -> List<ModelPart> {
  @parts.filter(it => it.upload_id == part.upload_id and it.line == part.lead)
}

fn Model.lead_wording(self, part: ModelPart) -> Wording? {
  upload = try @uploads.first_where(it => it.id == part.upload_id)
  upload.wordings[try part.lead]
}

// This is none while the part's lead is incomplete.
fn Model.above(self, part: ModelPart) -> Above? {
  wording = @lead_wording(part) else return Above()
  parts = @lead_parts(part)
  if not @is_complete(parts) { return none }
  said = parts.filter_map(it => it.answer.map(at => (it.wording, @answers[at].text)))
  (try @above(parts[0])) + [(wording, said)]
}

fn Model.is_under_one_buyer(self, part: ModelPart) -> Bool {
  @lead_parts(part)
    .any(it => (it.answer is some(at) and not @answers[at].is_reusable) or @is_under_one_buyer(it))
}

// The library's answer to a question, which may have expired.
fn Model.in_library(self, wording: Wording, above: Above?, market: Market) -> Int? {
  at = try @answers.find_last_where(
    it => it.is_reusable and it.wording == wording and it.above == above and it.market == market
  )
  if @answers[at].is_withdrawn() { none } else { at }
}

fn Model.reusable(self, part: ModelPart) -> Int? {
  at = try @in_library(part.wording, @above(part), part.market)
  if @status(at) == "valid" { at } else { none }
}

fn Model.is_wrong_for(self, part: ModelPart, original: Int) -> Bool {
  @has_lost_copy(part, original) or @has_lost_words(part, original)
}

fn Model.has_lost_copy(self, part: ModelPart, original: Int) -> Bool {
  @answers.any(
    it => it.market == part.market
      and it.original == original
      and (it.withdrawals.has(:plain) or (it.is_withdrawn() and @is_for(part, it)))
  )
}

fn Model.has_lost_words(self, part: ModelPart, original: Int) -> Bool {
  typed = @answers[original]
  @answers.any(
    it => it.is_reusable
      and it.text == typed.text
      and @is_for(part, it)
      and it.withdrawals.any((_, count) => original < count or not @is_for(part, typed))
  )
}

fn Model.is_for(self, part: ModelPart, given: ModelAnswer) -> Bool {
  (given.market, given.wording) == (part.market, part.wording) and given.above == @above(part)
}

// The library's valid answer to a part, if that may be confirmed there.
fn Model.current(self, part: ModelPart) -> ModelAnswer? {
  given = @answers[try @reusable(part)]
  if @is_wrong_for(part, given.original) { none } else { given }
}

// The answer that suits a part best. Wordings are either identical here, or not similar at all.
fn Model.suggestion(self, part: ModelPart) -> Int? {
  var candidates = List<Int>()
  for at, given in @answers {
    if given.wording == part.wording
        and given.above.last().map(it => it.0) == @lead_wording(part)
        and @in_library(given.wording, given.above, given.market) == at
        and not @is_wrong_for(part, given.original) {
      candidates.push(at)
    }
  }

  candidates.max_by(at => {
    given = @answers[at]
    (
      given.above == @above(part),
      given.market.product == part.market.product,
      given.market.region == part.market.region,
      (given.last_day, at),
    )
  })
}

// How a part should be sorted, if that has just been done.
fn Model.sorting(self, part: ModelPart) -> SeenSorting {
  if part.answer is not none { return SeenSorting { id: part.id, sorted_as: "reuse" } }
  at = @suggestion(part) else return SeenSorting { id: part.id, sorted_as: "fresh" }
  SeenSorting { id: part.id, sorted_as: "confirm", suggestion: SeenId { id: @answers[at].id } }
}

fn Model.is_free(self, part: ModelPart) -> Bool {
  part.answer is none and (part.holder is none or @today >= part.claimed_on + 3)
}

// ## The steps

fn Model.upload(
  edit self,
  team: Office,
  market: Market,
  wordings: List<Wording>,
  leads: List<Int?>,
) {
  lines = List.filled_by(wordings.size, i => {
    json.object()
      .put("number", number(i))
      .put("text", as_asked(wordings[i]))
      .put("subject", "general")
      .put("follows", leads[i].map(number) else "")
      .finish()
  })

  head = json.object()
    .put("buyer", "Acme")
    .put("product", market.product)
    .put("region", market.region)
    .finish()
  id = team.sam.post(
    "/questionnaires",
    head.trim_suffix("}") + `,"questions":[` + lines.join(",") + "]}",
  ).text_at("id")

  sortings = sortings_in(team, id)
  expect sortings.size == wordings.size
  @uploads.push(ModelUpload { id, market, wordings })
  for line, wording in wordings {
    var part = ModelPart {
      id: sortings[line].id,
      upload_id: id,
      line,
      lead: leads[line],
      market,
      wording,
      answer: none,
    }

    part.answer = @reusable(part)
    expect sortings[line] == @sorting(part)
    @note(part, "sorted as {sortings[line].sorted_as}")
    @parts.push(part)
  }
}

fn Model.note(edit self, part: ModelPart, event: Str) {
  @events.add(if part.lead is none { event } else { "follow-up: {event}" })
}

// The buyer counts down, and spaces their questions oddly.
fn number(line: Int) -> Text { "{9 - line}" }
fn as_asked(wording: Wording) -> Text { " {wording.text}\n" }

fn Model.offered(self, expert: Expert, subject: Subject) -> List<ModelPart> {
  @parts.filter(
    it => @is_free(it)
      and it.subject == subject
      and not it.passed_by.has(expert)
      and @above(it) is not none
  )
}

// Returns the ids of the bundle's tasks.
fn Model.claim_bundle(edit self, expert: Expert, subject: Subject, limit: Int) -> List<Text> {
  offered = @offered(expert, subject)
  oldest = offered.first() else return []
  ids = offered.filter(it => it.upload_id == oldest.upload_id).first_items(limit).map(it => it.id)
  @hold(expert, ids)
  ids
}

fn Model.hold(edit self, expert: Expert, ids: [Text]) {
  for at in 0..@parts.size {
    if not ids.has(@parts[at].id) { continue }
    above = @above(@parts[at]) else panic("it was offered")
    edit part = @parts[at]
    if part.holder is some(holder) and holder != expert { @events.add("took over") }
    part.holder = expert
    part.claimed_on = @today
    part.claimed_under = above
  }
}

fn client_of(team: Office, expert: Expert) -> TestClient {
  if expert is :eve { team.eve } else { team.fay }
}

fn Model.work(edit self, team: Office, expert: Expert, work: Work, is_taking: Bool) {
  client = client_of(team, expert)
  at = @parts.find_where(it => it.holder == expert) else return
  part = @parts[at]
  by_expert = Signed { name: expert.name, date: date_of(Clock.now()) }
  if @above(part) != part.claimed_under
      and work is :write(_) | :paste(_) | :confirm(_, _) | :split(_, _) {
    (action, form) = match work {
      :confirm(_, _) => ("confirm", json.object().put("answer_id", @answers[0].id).finish())
      :split(_, _) => ("split", `{"parts":["A?","B?"]}`)
      else => ("answer", `{"text":"Yes."}`)
    }

    expect client.post("/tasks/{part.id}/{action}", form).text_at("error") == "lead_changed"
    return @note(part, if @above(part) is none { "lead incomplete" } else { "lead changed" })
  }

  match work {
    :write(terms) | :paste(terms) => {
      text: Text = if work is :paste(_) { "Yes." } else { "Answer {@answers.size}" }
      form = json.object()
        .put("text", text)
        .put("valid_for_days", terms.days)
        .put("is_reusable", terms.is_reusable)
        .put("take_follow_ups", is_taking)
      reply = client.post("/tasks/{part.id}/answer", form.finish())
      @settle(at, reply.text_at("id"), text, by_expert, none, terms)
      if is_taking { @take_follow_ups(team, expert, part, reply) }
    }
    :confirm(pick, terms) => {
      source_at = picked(pick, @answers.size) else return
      source = @answers[source_at]
      form = json.object()
        .put("answer_id", source.id)
        .put("valid_for_days", terms.days)
        .put("is_reusable", terms.is_reusable)
        .put("take_follow_ups", is_taking)
      reply = client.post("/tasks/{part.id}/confirm", form.finish())
      is_current = @in_library(source.wording, source.above, source.market) is some(current)
        and @answers[current].text == source.text
      is_in_library = is_current and source.is_reusable and not source.is_withdrawn()
      is_allowed = is_in_library and not @is_wrong_for(part, source.original)
      if is_in_library and not is_allowed { @note(part, "kept withdrawn words out") }
      if is_in_library and not is_allowed and not @has_lost_copy(part, source.original) {
        @events.add("kept out the same words")
      }

      may_confirm = is_allowed and (@current(part)?.text else source.text) == source.text
      expect reply.contains("already_answered") == (is_allowed and not may_confirm)
      if is_allowed and not may_confirm { @note(part, "already answered") }
      expect reply.status() == if may_confirm { 201 } else { 409 }
      @events.add(if may_confirm { "confirmed" } else { "refused a confirmation" })
      if may_confirm {
        @settle(at, reply.text_at("id"), source.text, by_expert, source_at, terms)
        if is_taking { @take_follow_ups(team, expert, part, reply) }
      }
    }
    :pass(subject) => {
      expect office.pass(client, part.id, json.object().put("subject", subject.name).finish())
          .status()
        == 204
      @parts[at] = ModelPart { ..part, subject, holder: none, passed_by: part.passed_by + [expert] }
    }
    :split(first, second) => {
      parts: List<Text> = [as_asked(first), as_asked(second)]
      if second is :if_so or (first is :if_so and part.lead is none) {
        reply = client.post("/tasks/{part.id}/split", json.object().put("parts", parts).finish())
        expect reply.text_at("error") == "dependent_part"
        return @note(part, "refused a split")
      }

      ids = split_ids(client, part.id, parts)
      expect ids.size == 2
      if not part.passed_by.is_empty() { @events.add("split after a pass") }
      if part.lead is not none { @note(part, "split") }
      _ = @parts.remove(at)
      for i, wording in [first, second] {
        answer = @reusable(ModelPart { ..part, wording })
        holder: Expert? = if answer is none { expert } else { none }
        @parts.insert(at + i, ModelPart {
          ..part,
          id: ids[i],
          wording,
          answer,
          holder,
          claimed_on: @today,
        })
      }
    }
    :release => {
      expect client.post("/tasks/{part.id}/release", "").status() == 204
      @parts[at].holder = none
    }
    :keep => {}
  }
}

fn date_of(moment: Moment) -> Text { "{moment}".first_bytes(10) }

fn Model.settle(
  edit self,
  at: Int,
  id: Text,
  text: Text,
  by_expert: Signed,
  source_at: Int?,
  terms: Terms,
) {
  source = source_at.map(position => @answers[position])
  is_reusable = terms.is_reusable and not @is_under_one_buyer(@parts[at])
  if is_reusable != terms.is_reusable { @note(@parts[at], "kept for one buyer") }
  @parts[at].answer = @answers.size
  @parts[at].holder = none
  @answers.push(ModelAnswer {
    id,
    wording: @parts[at].wording,
    above: @parts[at].claimed_under,
    market: @parts[at].market,
    text,
    written: source?.written else by_expert,
    confirmed: source.map(_ => by_expert),
    original: source?.original else @answers.size,
    source: source_at,
    last_day: @today + terms.days - 1,
    is_reusable,
  })
}

// Both experts have both subjects, and no upload here has as many as 25 follow-ups.
fn Model.take_follow_ups(
  edit self,
  team: Office,
  expert: Expert,
  answered: ModelPart,
  reply: Reply,
) {
  sortings = sortings_in(team, answered.upload_id)
  var lines: List<Int> = [answered.line], open_ids = List<Text>()
  while lines.pop() is some(line) {
    in_line = @parts.filter(it => it.upload_id == answered.upload_id and it.line == line)
    if not @is_complete(in_line) { continue }
    for at in 0..@parts.size {
      part = @parts[at]
      if part.upload_id != answered.upload_id or part.lead != line { continue }
      status = @as_task(part).status
      if status != "waiting" {
        @events.add("taking: left one {status}")
        continue
      }

      @parts[at].answer = @reusable(part)
      expect sortings.first_where(it => it.id == part.id) == @sorting(@parts[at])
      @events.add("taking: sorted as {@sorting(@parts[at]).sorted_as}")
      if @parts[at].answer is not none {
        @parts[at].holder = none
        lines.push_unique(part.line)
      } else if part.passed_by.has(expert) {
        @events.add("taking: left one that they had passed on")
      } else {
        open_ids.push(part.id)
        if part.holder is not none { @events.add("taking: took one whose claim had run out") }
        if line != answered.line { @events.add("taking: took one under a reused answer") }
      }
    }
  }

  @hold(expert, open_ids)
  expect json.decode<SeenFollowUps>(reply.body).follow_ups
    == @parts.filter(it => open_ids.has(it.id)).map(it => @as_held(it))
}

fn Model.withdraw(edit self, team: Office, at: Int, reach: Reach) {
  all = copy @answers
  wrong = all[at]
  form = json.object().put("only_this_question", reach is :narrow).finish()
  expect team.admin.post("/answers/{wrong.id}/withdraw", form).status() == 204

  copies = all.filter(it => if reach is :plain { it.is_copy_of(wrong) } else { it == wrong })
  is_repeat = copies.all(it => it.is_done_with(reach))
  first_time = wrong.withdrawals.get(reach) else wrong.withdrawals.get(:plain)
  earlier = if is_repeat and first_time is some(count) { all[..count] } else { all[..] }
  duplicates = earlier.filter(it => copies.any(other => it.is_duplicate_of(other)))
  for position, other in all {
    if other.is_done_with(reach) { continue }
    reason: Text? = if copies.has(other) {
      "a copy"
    } else if duplicates.has(other) {
      "a duplicate"
    } else if reach is :plain
        and other.market == wrong.market
        and other.source is some(source)
        and (duplicates.has(all[source]) or duplicates.has(all[other.original])) {
      "a duplicate's confirmation"
    } else {
      none
    }

    if reason is some(what) {
      @answers[position].withdrawals[reach] = all.size
      if other.is_withdrawn() { @events.add("withdrew plainly after narrowly") }
      if position != at { @events.add("withdrew {what}") }
    } else if other.is_duplicate_of(wrong) {
      @events.add("spared words written afresh")
    } else if other.is_copy_of(wrong) {
      @events.add("spared another question's copy")
    } else if other.original == wrong.original {
      @events.add("spared a copy")
    }
  }
}

fn Model.recheck(edit self, team: Office, upload_id: Text) {
  expect team.sam.post("/questionnaires/{upload_id}/recheck", "").status() == 200
  sortings = sortings_in(team, upload_id)
  stale_ids = @parts.filter(it => @status_in_reply(it) == "stale").map(it => it.id)
  for at in 0..@parts.size {
    part = @parts[at]
    if part.upload_id != upload_id or (part.answer is none and not @is_free(part)) { continue }
    status = @status_in_reply(part)
    if status == "valid" and stale_ids.has(part.id) { @note(part, "valid again") }
    if status == "valid" { continue }
    @parts[at].answer = @reusable(part)
    expect sortings.first_where(it => it.id == part.id) == @sorting(@parts[at])
    if @parts[at].answer is not none { @parts[at].holder = none }
    if part.holder is not none { @events.add("rechecked a lapsed claim") }
    @note(
      part,
      if @parts[at].answer is none { "left {status} open" } else { "reused on a recheck" },
    )
  }
}

fn Model.move(edit self, team: Office, at: Int, subject: Subject) {
  part = @parts[at]
  reply =
    team.sam.post("/tasks/{part.id}/move", json.object().put("subject", subject.name).finish())
  expect reply.status() == if @is_free(part) { 204 } else { 409 }
  @events.add(if @is_free(part) { "moved" } else { "refused a move" })
  if @is_free(part) { @parts[at] = ModelPart { ..part, subject, holder: none } }
}

fn Model.take_step(edit self, team: Office, step: Step) {
  match step {
    :upload(market, first, second) => @upload(team, market, [first, second], [none, none])
    :upload_follow_ups(market, shape, first, second, third) =>
      @upload(team, market, [first, second, third], [none, shape.second, shape.third])
    :turn(expert, subject, work) | :taking_turn(expert, subject, work) => {
      client = client_of(team, expert)
      expect claim_ids(client, subject.name, limit: 2) == @claim_bundle(expert, subject, 2)
      @work(team, expert, work, step is :taking_turn(_, _, _))
      @expect_workload(client, expert)
    }
    :withdraw(pick, reach) => @withdraw(team, picked(pick, @answers.size) else return, reach)
    :recheck(pick) => @recheck(team, @uploads[picked(pick, @uploads.size) else return].id)
    :move(pick, subject) => @move(team, picked(pick, @parts.size) else return, subject)
    :delete(pick) => {
      id = @uploads.remove(picked(pick, @uploads.size) else return).id
      expect team.sam.delete("/questionnaires/{id}").status() == 204
      expect team.buyer(id).reply().status() == 404
      @parts.retain(it => it.upload_id != id)
    }
    :wait_a_day => {
      wait(day)
      @today += 1
    }
    :crash => {
      kill()
      start([])
    }
  }
}

// ## What the server shows

data SeenAnswer {
  id: Text,
  text: Text,
  author: Text,
  written_at: Moment,
  confirmed_by: Text?,
  confirmed_at: Moment?,
  status: Text,
}

data SeenPart { question: Text, answer: SeenAnswer? }
data SeenLine { number: Text, question: Text, is_complete: Bool, parts: List<SeenPart> }
data SeenReply is Json { is_complete: Bool, lines: List<SeenLine> }

fn Model.is_complete(self, parts: [ModelPart]) -> Bool {
  parts.all(it => @status_in_reply(it) == "valid")
}

fn Model.expect_reply(self, team: Office, upload: ModelUpload) {
  reply = json.decode<SeenReply>(team.buyer(upload.id).reply().body)
  parts = @parts.filter(it => it.upload_id == upload.id)
  expect reply.is_complete == @is_complete(parts)
  expect reply.lines.map(it => it.question) == upload.wordings.map(as_asked)
  for line, seen in reply.lines {
    in_line = parts.filter(it => it.line == line)
    expect seen.number == number(line) and seen.is_complete == @is_complete(in_line)
    expect seen.parts.map(it => it.question) == in_line.map(it => copy it.wording.text)
    for i, part in in_line {
      expect seen.parts[i].answer?.id == part.answer.map(at => @answers[at].id)
      (some(shown), some(at)) = (seen.parts[i].answer, part.answer) else continue
      given = @answers[at]
      expect shown.text == given.text and shown.status == @status_in_reply(part)
      expect Signed { name: shown.author, date: date_of(shown.written_at) } == given.written
      expect shown.confirmed_by == given.confirmed?.name
      expect shown.confirmed_at.map(date_of) == given.confirmed?.date
    }
  }
}

data SeenTask { id: Text, subject: Text, status: Text, holder: Text?, passed_by: List<Text> }
data SeenProgress is Json { tasks: List<SeenTask> }

fn Model.as_task(self, part: ModelPart) -> SeenTask {
  status = if part.answer is not none {
    if @status_in_reply(part) == "valid" { "answered" } else { "outdated" }
  } else if not @is_free(part) {
    "claimed"
  } else if @above(part) is none {
    "blocked"
  } else if Expert.all.all(expert => part.passed_by.has(expert)) {
    "stranded"
  } else {
    "waiting"
  }

  SeenTask {
    id: part.id,
    subject: part.subject.name,
    status,
    holder: part.holder.map(it => copy it.name),
    passed_by: part.passed_by.map(it => copy it.name),
  }
}

fn Model.expect_progress(self, team: Office, upload: ModelUpload) {
  body = team.sam.get("/questionnaires/{upload.id}").body
  parts = @parts.filter(it => it.upload_id == upload.id)
  expect json.decode<SeenProgress>(body).tasks.filter(it => it.status != "split")
    == parts.map(it => @as_task(it))

  for seen in json.decode<SeenSortings>(body).tasks {
    part = parts.first_where(it => it.id == seen.id and it.answer is none) else continue
    if @current(part) is some(current) { expect seen.suggestion?.id == current.id }
    suggested = @answers.first_where(it => it.id == seen.suggestion?.id) else continue
    expect not @is_wrong_for(part, suggested.original)
  }
}

data SeenId { id: Text }
data SeenSorting { id: Text, sorted_as: Text, suggestion: SeenId? = none }
data SeenSortings is Json { tasks: List<SeenSorting> }

fn sortings_in(team: Office, upload_id: Str) -> List<SeenSorting> {
  json.decode<SeenSortings>(team.sam.get("/questionnaires/{upload_id}").body).tasks
}

data SeenHeld { id: Text, lead_answers: List<Text>? }
data SeenHeldPage is Json { tasks: List<SeenHeld> }
data SeenFollowUps is Json { follow_ups: List<SeenHeld> }

fn Model.as_held(self, part: ModelPart) -> SeenHeld {
  valid = @lead_parts(part).filter(it => @status_in_reply(it) == "valid")
  texts = valid.filter_map(it => it.answer.map(at => @answers[at].text))
  SeenHeld { id: part.id, lead_answers: part.lead.map(_ => texts) }
}

fn Model.expect_workload(self, client: TestClient, expert: Expert) {
  expect office.pluck(client.get("/queue"), "subjects", "questions")
    == Subject.all.map(subject => "{@offered(expert, subject).size}")
  held = json.decode<SeenHeldPage>(client.get("/tasks?limit=200").body).tasks
  expect held.size == @parts.count(it => it.holder == expert)
  for part in @parts.filter(it => it.holder == expert) { expect held.has(@as_held(part)) }
}

// ## The tests

// Takes the steps in both, compares them after each one, and returns the events that happened.
fn compare(first_day: Office, steps: [Step]) -> Set<Text> {
  var model = Model {}, team = copy first_day
  model.upload(team, :cloud_eu, [:owner, :address], [none, none])
  for step in steps {
    model.take_step(team, step)
    if step is :wait_a_day {  // A long run would outlast their sessions.
      team = Office {
        admin: log_in("admin"),
        sam: log_in("sam"),
        eve: log_in("eve"),
        fay: log_in("fay"),
        lee: log_in("lee"),
      }
    }

    for upload in model.uploads {
      model.expect_reply(team, upload)
      model.expect_progress(team, upload)
    }
  }

  model.events
}

type Steps = List<Step> where it.size <= 24

test "the server agrees with a plain model" (steps: Steps) {
  set_time_limit(5m)
  with_office(team => { _ = compare(team, steps) })
}

// Most of these steps are turns, since it takes several before there's much to withdraw or recheck.
fn busy_step(edit rng: random.Rng) -> Step {
  (first, second) = (Wording.all[rng.below(3)], Wording.all[rng.below(3)])
  (pick, terms) = (rng.below(6), Terms.all[rng.below(3)])
  subject: Subject = if rng.chance(0.25) { :security } else { :general }
  work: Work = match rng.below(14) {
    0..=3 => :write(terms)
    4..=8 => :confirm(pick, terms)
    9..=10 => :pass(Subject.all[rng.below(2)])
    11 => :split(first, second)
    12 => :release
    else => :keep
  }

  match rng.below(40) {
    0..=4 => :upload(Market.all[rng.below(3)], first, second)
    5..=6 => :withdraw(pick, :plain)
    7..=10 => :recheck(pick)
    11..=12 => :move(pick, subject)
    13..=15 => :delete(pick)
    16..=19 => :wait_a_day
    20 => :crash
    else => :turn(Expert.all[rng.below(2)], subject, work)
  }
}

test "it agrees through a long, busy run, in which all of the rarer things happen" {
  set_time_limit(5m)
  var rng = random.new(1)
  steps = List.filled_by(400, _ => busy_step(edit rng))
  with_office(team => {
    expect compare(team, steps).keys().sorted() == [
      "already answered",
      "confirmed",
      "kept withdrawn words out",
      "left expired open",
      "left waiting open",
      "left withdrawn open",
      "moved",
      "rechecked a lapsed claim",
      "refused a confirmation",
      "refused a move",
      "reused on a recheck",
      "sorted as confirm",
      "sorted as fresh",
      "sorted as reuse",
      "spared a copy",
      "split after a pass",
      "took over",
      "withdrew a copy",
    ]
  })
}

// The long run seldom gets here, since its experts are too busy to leave a claim for three days.
test "it agrees when a recheck meets claims that last, and claims that have run out" {
  steps: List<Step> = [
    :turn(:eve, :general, :keep),
    :wait_a_day,
    :wait_a_day,
    :upload(:cloud_eu, :owner, :backups),
    :turn(:fay, :general, :write(:lasting)),
    :recheck(1),
    :wait_a_day,
    :recheck(1),
  ]

  with_office(team => { expect compare(team, steps).has("rechecked a lapsed claim") })
}

test "it agrees on which parts may start with a condition" {
  work = Work.split(each(:owner, :if_so), each(:owner, :if_so))
  steps: List<Step> = [
    :turn(:eve, :general, work),
    :delete(0),
    :upload_follow_ups(:cloud_eu, :fork, :owner, :if_so, :if_so),
    :turn(:eve, :general, :write(:lasting)),
    :turn(:eve, :general, work),
  ]

  with_office(team => { _ = compare(team, steps) })
}

// A day on which the same words are typed and confirmed for several buyers, and then withdrawn.
fn hasty_day(edit rng: random.Rng) -> List<Step> {
  var steps = List<Step>()
  for market in [Market.cloud_eu, Market.all[rng.below(2)], :cloud_eu] {
    steps.push(:upload(market, Wording.all[rng.below(3)], Wording.all[rng.below(3)]))
  }

  for turn in 0..10 {
    terms: Terms = if rng.chance(0.15) { :one_buyer } else { :brief }
    work: Work = if rng.chance(0.5) { :paste(terms) } else { :confirm(rng.below(3), terms) }
    steps.push(:turn(:eve, :general, work))
    if turn < 6 { continue }
    steps.append([:withdraw(rng.below(6), Reach.all[rng.below(2)]), :recheck(rng.below(3))])
  }

  steps + [:wait_a_day, :delete(0), :delete(0), :delete(0)]
}

test "it agrees through a run of hasty answers, in which each kind of answer is withdrawn" {
  set_time_limit(5m)
  var rng = random.new(1)
  var steps = List<Step>()
  for _ in 0..12 { steps.append(hasty_day(edit rng)) }

  // Drawn steps seldom get to a duplicate's confirmation, or to a copy for another market.
  steps.append([
    :upload(:desktop_eu, :owner, :owner),
    :upload(:desktop_eu, :address, :backups),
    :upload(:cloud_us, :backups, :backups),
    :turn(:eve, :general, :paste(:brief)),
    :turn(:eve, :general, :paste(:brief)),
    :turn(:eve, :general, :confirm(0, :brief)),
    :withdraw(2, :plain),
    :turn(:eve, :general, :write(:brief)),
    :turn(:eve, :general, :confirm(0, :brief)),
    :withdraw(0, :plain),
  ])

  with_office(team => {
    events = compare(team, steps).keys().sorted()
    expect events.has("kept out the same words")
    expect events.filter(it => it.starts_with("spared") or it.starts_with("withdrew")) == [
      "spared a copy",
      "spared another question's copy",
      "spared words written afresh",
      "withdrew a copy",
      "withdrew a duplicate",
      "withdrew a duplicate's confirmation",
      "withdrew plainly after narrowly",
    ]
  })
}

// Two days on which buyers ask much the same chains, and the answers to their leads keep changing.
fn unsettled_days(edit rng: random.Rng) -> List<Step> {
  var steps = List<Step>()
  for _ in 0..3 {
    lead: Wording = if rng.chance(0.8) { :owner } else { :address }
    market: Market = if rng.chance(0.8) { :cloud_eu } else { :cloud_us }
    steps.push(:upload_follow_ups(market, Shape.all[rng.below(3)], lead, :backups, :backups))
  }

  for turn in 0..24 {
    terms = Terms.all[rng.below(3)]
    work: Work = match rng.below(12) {
      0 => :write(terms)
      1..=5 => :paste(terms)
      6..=8 => :confirm(rng.below(6), terms)
      9 => :split(:backups, :address)
      else => :release
    }

    steps.push(:turn(Expert.all[rng.below(2)], :general, work))
    if rng.chance(0.15) { steps.push(:withdraw(rng.below(6), Reach.all[rng.below(2)])) }
    if rng.chance(0.4) { steps.push(:recheck(rng.below(3))) }
    if turn == 15 { steps.push(:wait_a_day) }
  }

  steps + [:wait_a_day, :crash, :delete(0), :delete(0), :delete(0)]
}

test "it agrees through a run of follow-ups, whose leads expire, are withdrawn and are replaced" {
  set_time_limit(5m)
  var rng = random.new(1)

  // Drawn steps seldom meet a narrow withdrawal's question again, or leave a claim for long enough.
  var steps: List<Step> = [
    :delete(0),
    :upload_follow_ups(:desktop_eu, :fork, :owner, :backups, :backups),
    :turn(:eve, :general, :paste(:lasting)),
    :turn(:eve, :general, :confirm(0, :lasting)),
    :withdraw(0, :narrow),
    :turn(:eve, :general, :confirm(1, :lasting)),
    :withdraw(1, :narrow),
    :recheck(0),
    :turn(:fay, :general, :write(:lasting)),
    :turn(:fay, :general, :write(:lasting)),
    :turn(:eve, :general, :write(:lasting)),
    :delete(0),
  ]

  for _ in 0..14 { steps.append(unsettled_days(edit rng)) }

  // Nor do they often recheck a lead that has expired, and has the same words in the library again.
  steps.append([
    :upload_follow_ups(:desktop_eu, :late, :address, :backups, :owner),
    :turn(:eve, :general, :write(:lasting)),
    :turn(:eve, :general, :paste(:brief)),
    :turn(:eve, :general, :write(:lasting)),
    :wait_a_day,
    :upload(:desktop_eu, :backups, :backups),
    :turn(:eve, :general, :paste(:lasting)),
    :recheck(1),
  ])

  with_office(team => {
    events = compare(team, steps).keys().sorted()
    expect events.filter_map(it => it.strip_prefix("follow-up: ")) == [
      "kept for one buyer",
      "kept withdrawn words out",
      "lead changed",
      "lead incomplete",
      "left expired open",
      "left stale open",
      "left waiting open",
      "left withdrawn open",
      "reused on a recheck",
      "sorted as confirm",
      "sorted as fresh",
      "sorted as reuse",
      "split",
      "valid again",
    ]
  })
}

// The same days, with most answers taking their follow-ups, and some questions being passed on.
fn as_taking(step: Step, edit rng: random.Rng) -> Step {
  :turn(expert, subject, work) = step else return step
  if work is :release and rng.chance(0.4) { return :turn(expert, subject, :pass(:general)) }
  if rng.chance(0.8) { :taking_turn(expert, subject, work) } else { step }
}

test "it agrees through a run in which experts take the follow-ups with their answers" {
  set_time_limit(5m)
  var rng = random.new(1)

  // Drawn steps seldom get to these.
  var steps: List<Step> = [
    :delete(0),

    // The second buyer's chain is reused halfway.
    :upload_follow_ups(:desktop_eu, :chain, :owner, :backups, :address),
    :upload_follow_ups(:desktop_eu, :chain, :owner, :backups, :address),
    :taking_turn(:eve, :general, :paste(:lasting)),
    :taking_turn(:eve, :general, :write(:lasting)),
    :taking_turn(:eve, :general, :write(:one_buyer)),
    :taking_turn(:eve, :general, :paste(:lasting)),
    :delete(0),
    :delete(0),

    // A lead is answered again, after its follow-ups have been passed on.
    :upload_follow_ups(:desktop_eu, :fork, :backups, :owner, :owner),
    :taking_turn(:eve, :general, :write(:lasting)),
    :turn(:eve, :general, :pass(:general)),
    :turn(:eve, :general, :pass(:general)),
    :turn(:fay, :general, :pass(:general)),
    :turn(:fay, :general, :release),
    :withdraw(0, :plain),
    :recheck(0),
    :taking_turn(:eve, :general, :write(:lasting)),
    :delete(0),

    // In a chain of one wording, a lead's new answer is itself suggested. Then a claim runs out.
    :upload_follow_ups(:desktop_eu, :chain, :address, :address, :address),
    :taking_turn(:eve, :general, :write(:lasting)),
    :taking_turn(:eve, :general, :write(:lasting)),
    :wait_a_day,
    :wait_a_day,
    :wait_a_day,
    :recheck(0),
    :taking_turn(:fay, :general, :confirm(1, :lasting)),
    :taking_turn(:fay, :general, :confirm(1, :lasting)),
    :delete(0),
  ]

  for _ in 0..10 {
    steps.append(unsettled_days(edit rng).map(step => as_taking(step, edit rng)))
  }

  with_office(team => {
    events = compare(team, steps).keys().sorted()
    expect events.filter_map(it => it.strip_prefix("taking: ")) == [
      "left one claimed",
      "left one stranded",
      "left one that they had passed on",
      "sorted as confirm",
      "sorted as fresh",
      "sorted as reuse",
      "took one under a reused answer",
      "took one whose claim had run out",
    ]
  })
}
