// A queue that shares out the questions in buyers' questionnaires among a company's experts.
// NOTES.md lists what must always hold, and rules.stet enforces it.

import cores
import settings
import system
import server/auth
import server/config
import server/http
import server/members
import server/saved_state
import ./accounts
import ./library
import ./people
import ./questionnaires
import ./queue
import ./recheck
import ./reply
import ./splitting
import ./state { admin_role, database, Person }
import ./subjects
import ./withdrawal
import ./work

fn add_routes(edit router: http.Router<Text>) {
  // A route that saves in several steps has to take the care that a withdrawal does.
  claim never uses saved_state.Database.change except [withdrawal.add_routes]

  accounts.add_routes(edit router)
  people.add_routes(edit router)
  subjects.add_routes(edit router)
  questionnaires.add_routes(edit router)
  queue.add_routes(edit router)
  work.add_routes(edit router)
  splitting.add_routes(edit router)
  recheck.add_routes(edit router)
  reply.add_routes(edit router)
  library.add_routes(edit router)
  withdrawal.add_routes(edit router)
  router.health("/healthz", () => true)
}

fn sign_in(request: http.SignInRequest) -> auth.SignIn<Text> {
  members.identify_caller(request, database.members())
}

pub fn main() {
  system.private_file_modes()  // so that this machine's other users can't read what it saves
  host = settings.host("HOST") else "127.0.0.1"
  port = settings.port("PORT") else 8080
  http_config = http.Config { max_body: 262_144, staff_role: admin_role, logged_params: ["id"] }

  // Check the settings first, since opening the data may upgrade it, and that can't be undone.
  http_config.validate(host)
  with saved_state.Store = database.open() {
    members.add_admin_from_env_with(
      "ADMIN_NAME",
      "ADMIN_PASSWORD",
      database,
      admin_role,
      (draft, admin) => {
        draft.state.people.insert(admin.id, Person { name: admin.name })
      },
    )

    cores.each(config.core_count(port), _ => {
      http.serve(
        host,
        port,
        http_config,
        sign_in,
        http.coded_errors,
        add_routes,
        store: database.upkeep(),
      )
    })
  }
}
