// The page on which the designer manages her colleagues.
import error
import markup
import unicode
import client/new_token
import server/auth
import server/http { Request, Response, Staff }
import server/members { Members }
import server/verbs { Verbs }
import ./layout
import /src/colleagues { Changes, ColleagueView, Invitation }
import /src/departments
import /src/state { database, State }

pub fn add_routes(edit router: http.Router<Text>) {
  router.read("GET /colleagues", show)
  router.write("POST /colleagues", invite)
  router.write("POST /colleagues/:id/department", change_department)
  router.write("POST /colleagues/:id/left", mark_as_left)
  router.write("POST /colleagues/:id/back", mark_as_back)
}

fn show(_: Staff<Text>, request: Request) -> Response {
  accounts = database.members()
  database.read(request, state => list_page(state, accounts, "", :nothing, 200))
}

data InviteForm is http.Form { name: Text = "", department: Text = "" }

fn invite(designer: Staff<Text>, request: Request, form: InviteForm) -> Response {
  site = site_address(request)
  database.write(request, designer, (state, tx) => {
    invitation = Invitation { name: form.name, department: form.department }
    code = auth.new_token()
    invited = colleagues.add_invited(edit state, edit tx, designer, invitation, code)

    // `with_token` can put a code on a page, but not in a link.
    notice = join_link(invited.name, site, new_token.any_token_text(code))
    list_page(state, tx.members, notice, :nothing, 200).header("cache-control", "no-store")
  }) catch failure {
    refuse(request, failure, :invitation(form))
  }
}

// The address at which the designer reached this site. A client can make up these headers, but the
// link is only shown to whoever sent them. Behind a proxy, only Origin says whether it's https.
fn site_address(request: Request) -> Text {
  if request.header("origin") is some(origin) and origin != "null" { return origin }
  request.header("host").map(host => "http://{host}") else ""
}

fn join_link(name: Str, site: Str, code: Str) -> Html {
  layout.notice("""
    Pass this link on to {name}. It works once, for a week, and won't be shown again.
      <a href="/join?code={code}">{site}/join?code={code}</a>
    """)
}

data DepartmentForm is http.Form { department: Text = "" }

fn change_department(
  designer: Staff<Text>,
  request: Request,
  id: Str,
  form: DepartmentForm,
) -> Response {
  update(designer, request, id, Changes { department: form.department })
}

fn mark_as_left(designer: Staff<Text>, request: Request, id: Str) -> Response {
  update(designer, request, id, Changes { has_left: true })
}

fn mark_as_back(designer: Staff<Text>, request: Request, id: Str) -> Response {
  update(designer, request, id, Changes { has_left: false })
}

fn update(designer: Staff<Text>, request: Request, id: Str, changes: Changes) -> Response {
  database.write(request, designer, (state, tx) => {
    _ = colleagues.apply_changes(edit state, edit tx, designer, id, changes)
    http.redirect("/colleagues")
  }) catch failure {
    typed: Typed = if changes.department is some(text) { :department(id, text) } else { :nothing }
    refuse(request, failure, typed)
  }
}

// What she typed in a form that was refused.
type Typed = nothing | invitation(InviteForm) | department(id: Text, text: Text)

// A failure that isn't about the form, such as a full disk, gets the usual page.
fn refuse(request: Request, failure: error.Error, typed: Typed) -> Response {
  reason = match failure.status {
    400 if error.field_of(failure) == "department" =>
      "A department must have 1 to {departments.max_typed_characters} characters."
    400 | 409 => layout.explain(failure)
    404 if typed is :department(_, text) => "There's no such colleague to move to {text}."
    404 => "There's no such colleague."
    else => fail failure
  }

  (accounts, notice) = (database.members(), layout.notice("{reason}"))
  database.read(request, state => list_page(state, accounts, notice, typed, failure.status))
}

fn list_page(state: State, accounts: Members, notice: Html, typed: Typed, status: u16) -> Response {
  listed = colleagues.everyone(state, accounts).sorted_by(it => unicode.name_key(it.name))
  form = if typed is :invitation(sent) { sent } else { InviteForm {} }
  layout.respond(
    "Colleagues",
    """
      {notice}
      <h2>Invite someone</h2>
      <form method="post" action="/colleagues">
        <label>Name <input name="name" value="{form.name}" autocomplete="off" required></label>
        <label>Department <input name="department" value="{form.department}" required></label>
        <button>Invite</button>
      </form>
      <table>
        <tr><th>Name<th>Department<th>Status<th><th></tr>
        {listed.map(colleague => row(colleague, typed))}
      </table>
      """,
    status,
  )
}

fn row(colleague: ColleagueView, typed: Typed) -> Html {
  ColleagueView { id, name, department, has_joined, has_left } = colleague
  status = if has_left { "left" } else if has_joined { "joined" } else { "invited" }
  mark = if has_left { "back" } else { "left" }
  in_field = if typed is :department(moved, text) and moved == id { text } else { department }
  """
    <tr>
      <td>{name}<td>{department}<td>{status}
      <td><form method="post" action="/colleagues/{id}/department">
        <input name="department" value="{in_field}" aria-label="Department" required>
        <button>Change department</button>
      </form>
      <td><form method="post" action="/colleagues/{id}/{mark}"><button>Mark as {mark}</button></form>
    </tr>
    """
}
