// Searching the approved answers, and withdrawing one that's wrong.
import error
import json { Json }
import text_search
import server/http { Request, Response, SignedIn }
import server/verbs { Verbs }
import ./access
import ./state { database, Name }
import ./views { LibraryEntry, PageSize }

pub fn add_routes(edit router: http.Router<Text>) {
  router.with(http.Options { cpu: 10s }, group => group.read("GET /answers", search))
  router.write("POST /answers/:id/withdraw", withdraw)
}

data Search is http.Query { containing: Name? = none, from: Text = "", limit: PageSize = 50 }

data AnswerPage { answers: List<LibraryEntry>, next: Text? }
AnswerPage is Json { writes_null = true }

// The newest come first.
fn search(_: SignedIn<Text>, request: Request, wanted: Search) -> AnswerPage {
  now = Clock.now()
  database.read(request, state => {
    page = state.answers.all().reversed().page(wanted.from, wanted.limit, (id, answer) => {
      if answer.standing is not :approved { return none }
      if wanted.containing is some(words)
          and not text_search.contains(answer.wording, words)
          and not text_search.contains(answer.text, words) {
        return none
      }

      some(views.library_entry(state, id, now))
    })

    AnswerPage { answers: page.items, next: page.next }
  })
}

// Words that are wrong for a product and region are wrong however the question is put. So this also
// withdraws every confirmation of the same words there, and the answer that they came from.
fn withdraw(caller: SignedIn<Text>, request: Request, id: Str) -> Response {
  database.write(request, caller, (state, tx) => {
    wrong = error.found(state.answers.get(id))
    access.check_may_withdraw(state, tx, wrong)
    for copy_id in state.answers.all_with_key(it => it.original, wrong.original_id(id)).keys() {
      _ = state.answers.update(copy_id, answer => {
        if answer.scope == wrong.scope { answer.standing = :withdrawn }
      })
    }

    http.empty(204)
  })
}
