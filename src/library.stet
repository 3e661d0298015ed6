// Searching the approved answers.
import json { Json }
import text_search
import server/http { Request, SignedIn }
import server/verbs { Verbs }
import ./state { database, Name }
import ./views { LibraryEntry, PageSize }
import ./wording

pub fn add_routes(edit router: http.Router<Text>) {
  router.with(http.Options { cpu: 10s }, group => group.read("GET /answers", search))
}

data Search is http.Query { containing: Name? = none, from: Text = "", limit: PageSize = 50 }

data AnswerPage { answers: List<LibraryEntry>, next: Text? }
AnswerPage is Json { writes_null = true }

// The newest come first.
fn search(_: SignedIn<Text>, request: Request, wanted: Search) -> AnswerPage {
  now = Clock.now()
  database.read(request, state => {
    page = state.answers.all().reversed().page(wanted.from, wanted.limit, (id, answer) => {
      if answer.standing is not :approved { return none }
      if wanted.containing is some(words)
          and not text_search.contains(answer.wording, wording.tidy(words))
          and not text_search.contains(answer.text, words) {
        return none
      }

      some(views.library_entry(state, id, now))
    })

    AnswerPage { answers: page.items, next: page.next }
  })
}
