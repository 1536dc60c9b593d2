// A service that tells employees' laptops when to ask for, postpone or insist on a restart.
// NOTES.md lists what must always hold.

import cores
import settings
import system
import server/auth
import server/config
import server/http
import server/members
import server/private_rows
import server/saved_state
import ./access
import ./accounts
import ./emergencies
import ./fleet
import ./owners
import ./privacy
import ./reports
import ./state { admin_role, database }

// These are the only ways to look inside a saved row.
claim never uses private_rows.read_as except [
  access.read_as_owner,
  access.read_as_admin,
  access.reporter,
  state.State.rules,
]

fn add_routes(edit router: http.Router<Text>) {
  accounts.add_routes(edit router)
  emergencies.add_routes(edit router)
  fleet.add_routes(edit router)
  owners.add_routes(edit router)
  reports.add_routes(edit router)
  router.health("/healthz", () => true)
}

fn sign_in(request: http.SignInRequest) -> auth.SignIn<Text> {
  members.identify_caller(request, database.members())
}

// A name that's taken adds nobody. Asking a higher role for it would only have the library warn
// that its administrator doesn't work.
fn add_admin() {
  people = database.members()
  is_taken = Env.get("ADMIN_NAME") is some(name) and people.by_name(name) is not none
  role = if is_taken { admin_role } else { access.role_for_new_admin(people.list().items) }
  members.add_admin_from_env("ADMIN_NAME", "ADMIN_PASSWORD", database, role)
}

// HOSTS lists the names that the server answers to, and DATA is the folder for its data.
pub fn main() {
  system.private_file_modes()  // so that this machine's other users can't read what it saves
  host = settings.host("HOST") else "127.0.0.1"
  port = settings.port("PORT") else 8080

  http_config = http.Config {
    max_body: 65_536,
    staff_role: admin_role,
    logged_params: ["id"],  // The log shows each write's :id, so it mustn't be a secret.
  }

  // Check the settings first, since opening the data may upgrade it, and that can't be undone.
  http_config.validate(host)
  with saved_state.Store = database.open() {
    add_admin()

    // Up to four cores serve requests. They share what's provided above, and each has its own
    // copy of anything that's created inside this call.
    cores.each(config.core_count(port), _ => {
      http.serve(
        host,
        port,
        http_config,
        sign_in,
        http.coded_errors,
        add_routes,
        store: database.upkeep(),
      )
    })
  }
}
