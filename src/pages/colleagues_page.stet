// The page on which the designer manages her colleagues.
import error
import markup
import unicode
import client/new_token
import server/auth
import server/http { Request, Response, Staff }
import server/members { Members }
import server/verbs { Verbs }
import ./layout
import /src/colleagues { ColleagueView, Department, Invitation }
import /src/state { database, State }

pub fn add_routes(edit router: http.Router<Text>) {
  router.read("GET /colleagues", show)
  router.write("POST /colleagues", invite)
}

fn show(_: Staff<Text>, request: Request) -> Response {
  accounts = database.members()
  database.read(request, state => list_page(state, accounts, "", :nothing, 200))
}

data InviteForm is http.Form { name: Text = "", department: Text = "" }

fn invite(designer: Staff<Text>, request: Request, form: InviteForm) -> Response {
  site = site_address(request)
  database.write(request, designer, (state, tx) => {
    invitation = Invitation { name: form.name, department: read_department(form.department) }
    code = auth.new_token()
    invited = colleagues.add_invited(edit state, edit tx, designer, invitation, code)

    // `with_token` can put a code on a page, but not in a link.
    notice = join_link(invited.name, site, new_token.any_token_text(code))
    list_page(state, tx.members, notice, :nothing, 200).header("cache-control", "no-store")
  }) catch failure {
    refuse(request, failure, :invitation(form))
  }
}

// The address at which the designer reached this site. A client can make up these headers, but the
// link is only shown to whoever sent them. Behind a proxy, only Origin says whether it's https.
fn site_address(request: Request) -> Text {
  if request.header("origin") is some(origin) and origin != "null" { return origin }
  request.header("host").map(host => "http://{host}") else ""
}

fn join_link(name: Str, site: Str, code: Str) -> Html {
  """
    <p class="notice">Pass this link on to {name}. It works once, for a week, and won't be shown again.
      <a href="/join?code={code}">{site}/join?code={code}</a>
    </p>
    """
}

fn read_department(typed: Str) -> Department {
  Department.of(typed) else fail error.bad_request("A department must have 1 to 60 characters.")
}

// What she typed in a form that was refused.
type Typed = nothing | invitation(InviteForm)

// A failure that isn't about the form, such as a full disk, gets the usual page.
fn refuse(request: Request, failure: error.Error, typed: Typed) -> Response {
  if failure.status is not 400 | 404 | 409 { fail failure }
  (accounts, notice) = (database.members(), layout.notice(layout.explain(failure)))
  database.read(request, state => list_page(state, accounts, notice, typed, failure.status))
}

fn list_page(state: State, accounts: Members, notice: Html, typed: Typed, status: u16) -> Response {
  listed = colleagues.everyone(state, accounts).sorted_by(it => unicode.name_key(it.name))
  form = if typed is :invitation(sent) { sent } else { InviteForm {} }
  layout.respond(
    "Colleagues",
    """
      {notice}
      <h2>Invite someone</h2>
      <form method="post" action="/colleagues">
        <label>Name <input name="name" value="{form.name}" autocomplete="off" required></label>
        <label>Department <input name="department" value="{form.department}" required></label>
        <button>Invite</button>
      </form>
      <table>
        <tr><th>Name<th>Department<th>Status</tr>
        {listed.map(row)}
      </table>
      """,
    status,
  )
}

fn row(colleague: ColleagueView) -> Html {
  ColleagueView { name, department, has_joined, has_left, .. } = colleague
  status = if has_left { "left" } else if has_joined { "joined" } else { "invited" }
  "<tr><td>{name}<td>{department}<td>{status}</tr>"
}
