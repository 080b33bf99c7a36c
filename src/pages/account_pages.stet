// The forms for joining, and for logging in and out.
import error
import server/account
import server/http { Anyone, NoLimit, Request, Response, SignedIn }
import server/members
import server/password_reset
import server/verbs { Verbs }
import ./layout
import /src/state { database }

pub fn add_routes(edit router: http.Router<Text>) {
  router.read("GET /join", join_form)
  router.read("GET /login", login_form)
  router.write("POST /logout", log_out)
  router.with(members.slow, group => {
    group.write("POST /join", join)
    group.write("POST /login", log_in)
  })
}

data Invitation is http.Query { code: Text = "" }

fn join_form(_: Anyone, invitation: Invitation) -> Response {
  layout.respond(
    "Join",
    """
      <form method="post" action="/join">
        <label>Invitation code <input name="code" value="{invitation.code}" required></label>
        <label>Choose a password <input name="password" type="password" minlength="8" required></label>
        <button>Join</button>
      </form>
      <p><a href="/login">Already joined? Log in.</a></p>
      """,
  )
}

fn join(_: Anyone<NoLimit>, request: Request) -> Response {
  // `text_in` refuses a code that's missing or has a NUL. To the person, that's just another code
  // that doesn't work, so it gets the same page.
  code = account.text_in(request, "code") catch error.Error { status: 400, .. } {
    return bad_code_page()
  }

  password = account.password_in(request)
  password_reset.finish(request, code, password, database, (_, _) => {
    http.redirect("/login")
  }) catch failure {
    if failure.code != "bad_code" { fail failure }
    bad_code_page()
  }
}

// After a double click on Join, this is all that's seen by someone who has just joined.
fn bad_code_page() -> Response {
  layout.respond(
    "Join",
    """
      <p>That invitation has been used or has expired. If you've already chosen a password, log in. Otherwise ask the designer for another.</p>
      <p><a href="/login">Log in</a></p>
      """,
    403,
  )
}

fn login_form(_: Anyone) -> Response {
  layout.respond(
    "Log in",
    """
      <form method="post" action="/login">
        <label>Name <input name="name" autocomplete="username" required></label>
        <label>Password <input name="password" type="password" required></label>
        <button>Log in</button>
      </form>
      """,
  )
}

fn log_in(_: Anyone<NoLimit>, request: Request) -> Response {
  members.log_in(request, members.login_in(request, "name"), database, (_, _) => http.redirect("/"))
}

fn log_out(caller: SignedIn<Text>, request: Request) -> Response {
  members.log_out(request, caller, database, http.redirect("/login"))
}
