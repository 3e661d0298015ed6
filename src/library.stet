// Searching the approved answers, and withdrawing one that's wrong.
import error
import json { Json }
import text_search
import server/http { Request, Response, SignedIn }
import server/verbs { Verbs }
import ./access
import ./state { database, Name, State }
import ./views { LibraryEntry, PageSize }

pub fn add_routes(edit router: http.Router<Text>) {
  router.with(http.Options { cpu: 10s }, group => group.read("GET /answers", search))
  router.write("POST /answers/:id/withdraw", withdraw)
}

data Search is http.Query { containing: Name? = none, from: Text = "", limit: PageSize = 50 }

data AnswerPage { answers: List<LibraryEntry>, next: Text? }
AnswerPage is Json { writes_null = true }

// The newest come first.
fn search(_: SignedIn<Text>, request: Request, wanted: Search) -> AnswerPage {
  now = Clock.now()
  database.read(request, state => {
    page = state.answers.all().reversed().page(wanted.from, wanted.limit, (id, answer) => {
      if answer.standing is not :approved { return none }
      if wanted.containing is some(words)
          and not text_search.contains(answer.wording, words)
          and not text_search.contains(answer.text, words) {
        return none
      }

      some(views.library_entry(state, id, now))
    })

    AnswerPage { answers: page.items, next: page.next }
  })
}

fn withdraw(caller: SignedIn<Text>, request: Request, id: Str) -> Response {
  database.write(request, caller, (state, tx) => {
    access.check_may_withdraw(state, tx, error.found(state.answers.get(id)))
    withdraw_with_copies(edit state, id)
    http.empty(204)
  })
}

// Words that are wrong for a product and region are wrong however the question is put. So this also
// withdraws every confirmation of the same words there, and the answer that they came from.
fn withdraw_with_copies(edit state: State, id: Str) {
  claim every other_id: Text {
    if (old state).answers.row(id) is some(named)
        and (old state).answers.row(other_id) is some(other) {
      is_copy = other.scope == named.scope
        and (other.confirmation?.original_id else other_id)
          == (named.confirmation?.original_id else id)
      state.answers.row(other_id)?.standing == if is_copy { :withdrawn } else { other.standing }
    }
  }

  wrong = state.answer(id)
  copy_ids = state.answers.all_with_key(it => it.original, wrong.original_id(id)).keys()
  for done, copy_id in copy_ids {
    invariant every other_id: Text {
      if (old state).answers.row(other_id) is some(other) {
        is_withdrawn = other.scope == wrong.scope and copy_ids[..done].has(other_id)
        state.answers.row(other_id) is some(current)
          and current.scope == other.scope
          and current.standing == if is_withdrawn { :withdrawn } else { other.standing }
      }
    }

    _ = state.answers.update(copy_id, answer => {
      if answer.scope == wrong.scope { answer.standing = :withdrawn }
    })
  }
}
