// A practice service for scroll painting apprentices. It guides the construction of a proportion
// grid, and traces later errors to the first misplaced line. NOTES.md lists what must always hold.

import cores
import settings
import system
import server/auth
import server/config
import server/http
import server/members
import server/private_rows
import server/saved_state
import ./access
import ./accounts
import ./construction_routes
import ./grid
import ./grid_routes
import ./practice_routes
import ./review_routes
import ./state { database, teacher_role }

// An apprentice's stored work is only opened for them or a teacher. That takes this claim and those
// in access.stet, and it trusts sign-in.
claim never uses private_rows.read_as except [access.Viewer.open, state.State.rules]

// Only the teacher's route approves a grid. `State.rules` checks the role again at every change.
claim never uses grid.Grid.approve except [review_routes.approve]

fn add_routes(edit router: http.Router<Text>) {
  accounts.add_routes(edit router)
  construction_routes.add_routes(edit router)
  grid_routes.add_routes(edit router)
  review_routes.add_routes(edit router)
  practice_routes.add_routes(edit router)
  router.health("/healthz", () => true)
}

fn sign_in(request: http.SignInRequest) -> auth.SignIn<Text> {
  members.identify_caller(request, database.members())
}

fn main() {
  system.private_file_modes()  // so that this machine's other users can't read what it saves
  host = settings.host("HOST") else "127.0.0.1"
  port = settings.port("PORT") else 8080
  http_config = http.Config { max_body: 65_536, staff_role: teacher_role, logged_params: ["id"] }

  // The default allows a name only 64 bytes, which is 21 characters of Devanagari.
  options = saved_state.Options { members: members.Options { names: :custom } }

  // Check the settings first, since opening the data may upgrade it, and that can't be undone.
  http_config.validate(host)
  with saved_state.Store = database.open(options) {
    members.add_admin_from_env("TEACHER_NAME", "TEACHER_PASSWORD", database, teacher_role)
    cores.each(config.core_count(port), _ => {
      http.serve(
        host,
        port,
        http_config,
        sign_in,
        http.coded_errors,
        add_routes,
        store: database.upkeep(),
      )
    })
  }
}
