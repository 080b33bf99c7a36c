// A service in which a designer posts rounds of sketches, and her colleagues choose between them
// two at a time. NOTES.md lists the rules that must always hold, and README.md says what checks
// each of them.

import cores
import error
import settings
import system
import server/auth
import server/config
import server/http
import server/members
import server/saved_state
import ./accounts
import ./colleagues
import ./feed
import ./pages/account_pages
import ./pages/closing_page
import ./pages/colleagues_page
import ./pages/feed_pages
import ./pages/layout
import ./pages/posting_page
import ./pages/ranked_page
import ./pages/withdrawing_page
import ./results
import ./rounds
import ./state { database, designer_role }

// The routes that someone who isn't signed in may call. None of them shows a round.
const public_routes: List<Text> = [
  "GET /join", "POST /join", "GET /login", "POST /login", "POST /api/join", "POST /api/login",
  "GET /healthz",
]

fn add_routes(edit router: http.Router<Text>) {
  claim before http.Router.adds(_, route, _) {
    route.entry is :credential | :staff | :maybe_staff or public_routes.has(route.text)
  }

  accounts.add_routes(edit router)
  colleagues.add_routes(edit router)
  rounds.add_routes(edit router)
  feed.add_routes(edit router)
  results.add_routes(edit router)
  account_pages.add_routes(edit router)
  feed_pages.add_routes(edit router)
  ranked_page.add_routes(edit router)
  posting_page.add_routes(edit router)
  closing_page.add_routes(edit router)
  withdrawing_page.add_routes(edit router)
  colleagues_page.add_routes(edit router)
  router.health("/healthz", () => true)
}

fn sign_in(request: http.SignInRequest) -> auth.SignIn<Text> {
  members.identify_caller(request, database.members())
}

// The API reports a failure as JSON, and the rest of the site as a page.
fn error_response(request: http.Request, failure: error.Error) -> http.Response {
  if request.path.starts_with("/api/") { return http.coded_errors(request, failure) }
  if failure.status == 401 and request.method == "GET" { return http.redirect("/login") }
  layout.refusal(failure)
}

fn main() {
  system.private_file_modes()  // so that this machine's other users can't read what it saves
  host = settings.host("HOST") else "127.0.0.1"
  port = settings.port("PORT") else 8080

  // The designer may read the log, so it leaves out the lines for signed-in writes and, by `quiet`,
  // for refused requests. Both kinds have the caller's id, which would tell her who chose.
  http_config = http.Config {
    max_body: 65_536,
    staff_role: designer_role,
    audit_before_write: false,
    quiet: true,
  }

  // Check the settings first, since opening the data may upgrade it, and that can't be undone.
  http_config.validate(host)

  // A session is a cookie, so that one sign-in serves both the pages and the API.
  options = saved_state.Options { members: members.Options { token_transport: :cookie } }
  with saved_state.Store = database.open(options) {
    members.add_admin_from_env("DESIGNER_NAME", "DESIGNER_PASSWORD", database, designer_role)
    cores.each(config.core_count(port), _ => {
      http.serve(
        host,
        port,
        http_config,
        sign_in,
        error_response,
        add_routes,
        store: database.upkeep(),
      )
    })
  }
}
