// The close-interval survey archive. NOTES.md lists the rules that must always hold, and README.md
// says how each one is checked.

import cores
import settings
import system
import server/auth
import server/compression
import server/config
import server/http
import server/members
import server/saved_state
import ./accounts
import ./archive
import ./pipelines
import ./state { admin_role, database }
import ./stations
import ./surveys

fn add_routes(edit router: http.Router<Text>) {
  // A stranger can only sign in, or ask whether the server is up.
  claim before http.Router.adds(_, route, _) {
    route.entry is :credential | :staff or route.text is "POST /login" | "GET /healthz"
  }

  accounts.add_routes(edit router)
  pipelines.add_routes(edit router)
  surveys.add_routes(edit router)
  stations.add_routes(edit router)
  archive.add_routes(edit router)
  router.health("/healthz", () => true)
}

fn sign_in(request: http.SignInRequest) -> auth.SignIn<Text> {
  members.identify_caller(request, database.members())
}

// HOSTS lists the names that the server answers to, and DATA is the folder for its data.
fn main() {
  system.private_file_modes()  // so that this machine's other users can't read what it saves
  host = settings.host("HOST") else "127.0.0.1"
  port = settings.port("PORT") else 8080

  http_config = http.Config { max_body: 65_536, staff_role: admin_role }

  // Check the settings first, since opening the data may upgrade it, and that can't be undone.
  http_config.validate(host)
  with saved_state.Store = database.open() {
    role = accounts.next_admin_role(database.members())
    members.add_admin_from_env("ADMIN_NAME", "ADMIN_PASSWORD", database, role)
    cores.each(config.core_count(port), _ => {
      http.serve(
        host,
        port,
        http_config,
        sign_in,
        http.coded_errors,
        add_routes,
        store: database.upkeep(),
        order: compression.Gzipped(),
      )
    })
  }
}
