// Stores observers' snow pits, and finds the layer of each that's most likely to fail. NOTES.md has
// the rules that must always hold, and README.md says what checks them.
import cores
import settings
import system
import server/attachments
import server/auth
import server/config
import server/http
import server/members
import server/saved_state
import ./accounts
import ./map
import ./pits
import ./state { database, office_role }

const store_options = saved_state.Options {
  // A session is a cookie, since a browser can't add a token to an event stream or a picture.
  members: members.Options { token_transport: :cookie },
  // Every pit has a file, so these limit a member's pits too.
  files: attachments.Options { max_bytes_per_owner: 20_000_000_000, max_files_per_owner: 100_000 },
}

// None of these reads a pit for a stranger. `map.show_map` claims that of "GET /".
const public_routes: List<Text> = [
  "POST /login", "POST /map/login", "GET /", "GET /map.js", "GET /map.css", "GET /healthz",
]

fn add_routes(edit router: http.Router<Text>) {
  claim before http.Router.adds(_, route, _) {
    route.entry is :credential | :staff or public_routes.has(route.text)
  }

  claim before http.Router.adds(_, route, _) {
    if route.text == "GET /members" { route.entry is :staff }
  }

  accounts.add_routes(edit router)
  pits.add_routes(edit router)
  map.add_routes(edit router)
  router.health("/healthz", () => true)
}

fn sign_in(request: http.SignInRequest) -> auth.SignIn<Text> {
  members.identify_caller(request, database.members())
}

fn main() {
  system.private_file_modes()  // so that this machine's other users can't read what it saves
  host = settings.host("HOST") else "127.0.0.1"
  port = settings.port("PORT") else 8080
  http_config = http.Config { max_body: 65_536, staff_role: office_role, logged_params: ["id"] }

  // Check the settings first, since opening the data may upgrade it, and that can't be undone.
  http_config.validate(host)

  with saved_state.Store = database.open(store_options) {
    members.add_admin_from_env_with(
      "OFFICE_NAME",
      "OFFICE_PASSWORD",
      database,
      office_role,
      (draft, office) => { draft.state.add_office(office.id) },
    )

    cores.each(config.core_count(port), _ => {
      http.serve(
        host,
        port,
        http_config,
        sign_in,
        http.coded_errors,
        add_routes,
        store: database.upkeep(),
      )
    })
  }
}
