// A store of mechanism drawings, which finds the file set for any serial number. NOTES.md lists the
// rules that must always hold, and README.md says what's proved and what's tested.

import cores
import settings
import system
import server/attachments
import server/auth
import server/config
import server/http
import server/members
import server/saved_state
import ./access { Role }
import ./account_routes
import ./drawing_routes
import ./part_routes
import ./recall_routes
import ./repair_routes
import ./run_routes
import ./state { database }
import ./unit_routes

const store_options = saved_state.Options {
  files: attachments.Options { max_bytes_per_owner: 1 << 40, max_files_per_owner: 1_000_000 },
}

// The first account outranks everyone who's given a role later, so that it can remove them.
claim before members.set_role(role: level) { level < Role.owner.level }

fn add_routes(edit router: http.Router<Text>) {
  account_routes.add_routes(edit router)
  drawing_routes.add_routes(edit router)
  part_routes.add_routes(edit router)
  recall_routes.add_routes(edit router)
  repair_routes.add_routes(edit router)
  run_routes.add_routes(edit router)
  unit_routes.add_routes(edit router)
  router.health("/healthz", () => true)
}

fn sign_in(request: http.SignInRequest) -> auth.SignIn<Text> {
  members.identify_caller(request, database.members())
}

// HOSTS lists the names that the server answers to, and DATA is the folder for its data.
fn main() {
  system.private_file_modes()  // so that this machine's other users can't read what it saves
  host = settings.host("HOST") else "127.0.0.1"
  port = settings.port("PORT") else 8080

  http_config = http.Config {
    max_body: 256 << 10,
    staff_role: Role.admin.level,
    logged_params: ["id", "part", "label", "serial", "number"],
  }

  // Check the settings first, since opening the data may upgrade it, and that can't be undone.
  http_config.validate(host)
  with saved_state.Store = database.open(store_options) {
    members.add_admin_from_env("OWNER_NAME", "OWNER_PASSWORD", database, role: Role.owner.level)
    cores.each(config.core_count(port), _ => {
      http.serve(
        host,
        port,
        http_config,
        sign_in,
        http.coded_errors,
        add_routes,
        store: database.upkeep(),
      )
    })
  }
}
