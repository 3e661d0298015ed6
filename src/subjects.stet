// The subjects that questions are filed under.
import error
import json { Json }
import server/http { Request, Response, SignedIn, Staff }
import server/verbs { Verbs }
import ./state { database, general, Keywords, SubjectName }

pub fn add_routes(edit router: http.Router<Text>) {
  router.read("GET /subjects", list)
  router.write("PUT /subjects/:name", save)
}

data SubjectView { name: Text, keywords: Keywords }
data SubjectList is Json { subjects: List<SubjectView> }

fn list(_: SignedIn<Text>, request: Request) -> SubjectList {
  database.read(request, state => {
    var subjects =
      state.subjects.all().map(row => SubjectView { name: row.key(), keywords: row.value() })
    if not state.subjects.has(general) {
      subjects.push(SubjectView { name: general, keywords: [] })
    }

    SubjectList { subjects }
  })
}

data SubjectForm is Json { keywords: Keywords = [] }

fn save(admin: Staff<Text>, request: Request, name: Str, form: SubjectForm) -> Response {
  subject = error.check_field(
    "name",
    SubjectName.of(name),
    "must have 1 to 40 lower-case letters, digits and hyphens",
  )
  database.write(request, admin, (state, _) => {
    state.subjects.put(subject, form.keywords)
    http.empty(204)
  })
}
