// The company's salespeople and experts. Nobody joins without the admin's invitation.
import error
import json { Json }
import server/auth
import server/http { Created, Reply, Request, Response, SignedIn, Staff }
import server/members
import server/password_reset
import server/verbs { Verbs }
import ./queue
import ./state { database, Person, State, Subjects }

pub fn add_routes(edit router: http.Router<Text>) {
  router.read("GET /people", list)
  router.write("POST /people", invite)
  router.write("PUT /people/:id", set_duties)
  router.write("DELETE /people/:id", dismiss)
  router.write("POST /people/:id/invitation", invite_again)
}

data PersonView is Json { id: Text, name: Text, is_salesperson: Bool, subjects: Subjects }
data PersonList is Json { people: List<PersonView> }

fn view(id: Str, person: Person) -> PersonView {
  PersonView {
    id,
    name: person.name,
    is_salesperson: person.is_salesperson,
    subjects: person.subjects,
  }
}

fn list(_: SignedIn<Text>, request: Request) -> PersonList {
  database.read(request, state => {
    PersonList { people: state.people.all().map(row => view(row.key(), row.value())) }
  })
}

data Invitation is Json { name: Text, is_salesperson: Bool = false, subjects: Subjects = [] }

fn invite(admin: Staff<Text>, request: Request, form: Invitation) -> Response {
  code = auth.new_token()
  response = database.write(request, admin, (state, tx) => {
    for subject in form.subjects { state.check_subject(subject) }
    member =
      password_reset.invite_by_hand(edit tx, form.name, code, members.as_staff(admin), database)

    // server/members also accepts the name of someone who hasn't used their invitation yet.
    if state.people.has(member.id) { fail error.conflict("That name is taken.", code: "taken") }
    person = Person {
      name: member.name,
      is_salesperson: form.is_salesperson,
      subjects: form.subjects,
    }

    state.people.insert(member.id, person)
    Created(view(member.id, person)).respond()
  })

  response.with_token("code", code)
}

// For someone who has lost their password or their code, or who has come back. They keep their
// id, and so the questions that they passed on still don't return to them.
fn invite_again(admin: Staff<Text>, request: Request, id: Str) -> Response {
  code = auth.new_token()
  response = database.write(request, admin, (state, tx) => {
    person = error.found(state.people.get(id))
    members.enable(edit tx, id, members.as_staff(admin), database)
    members.set_password(edit tx, id, members.no_password(), members.as_staff(admin), database)
    _ = password_reset.invite_by_hand(edit tx, person.name, code, members.as_staff(admin), database)
    Created(view(id, person)).respond()
  })

  response.with_token("code", code)
}

data Duties is Json { is_salesperson: Bool, subjects: Subjects }

fn set_duties(admin: Staff<Text>, request: Request, id: Str, duties: Duties) -> Response {
  database.write(request, admin, (state, _) => {
    assign(edit state, id, duties)
    http.empty(204)
  })
}

// The account is disabled and not removed, so that nobody else can sign answers with its name.
fn dismiss(admin: Staff<Text>, request: Request, id: Str) -> Response {
  database.write(request, admin, (state, tx) => {
    assign(edit state, id, Duties { is_salesperson: false, subjects: [] })
    members.disable(edit tx, id, members.as_staff(admin), database)
    http.empty(204)
  })
}

fn assign(edit state: State, id: Str, duties: Duties) {
  var person = error.found(state.people.get(id))
  for subject in duties.subjects { state.check_subject(subject) }
  person.is_salesperson = duties.is_salesperson
  person.subjects = duties.subjects
  state.people.put(id, person)
  queue.release_lost_subjects(edit state, id)
}
