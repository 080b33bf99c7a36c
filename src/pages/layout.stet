// What the pages have in common.
import error
import markup
import server/http { Response }
import server/page
import /src/rounds { SketchView }

const style: Html = embed "style.html"

pub fn respond(title: Str, content: Html, status: u16 = 200) -> Response {
  page.html(status, """
    <!doctype html>
    <html lang="en">
    <meta charset="utf-8">
    <meta name="viewport" content="width=device-width, initial-scale=1">
    <title>{title}</title>
    {style}
    <header><a href="/">Two Sketches at a Time</a></header>
    <main><h1>{title}</h1>{content}</main>
    </html>
    """)
}

pub fn refusal(failure: error.Error) -> Response {
  respond(
    "That didn't work",
    """
      <p>{explain(failure)}</p>
      <p>Go back to try again, or <a href="/">go to the start</a>.</p>
      """,
    failure.status,
  )
}

// The library's refusals about accounts have only a code, which would mean little to a person.
pub fn explain(failure: error.Error) -> Text {
  match (failure.status, failure.code[..]) {
    (401, "bad_password") => "The name or the password is wrong."
    (400, "bad_password") => "Choose a password of at least 8 characters that isn't a common one."
    (_, "shut_out") => "The designer has closed this account."
    (_, "taken") => "That name is already taken."
    (_, "bad_name") =>
      "That isn't a valid name. It can't be blank or very long, or have stray spaces."
    (429, _) => "There have been too many tries. Wait a while."
    else => failure.public_message()
  }
}

pub fn notice(content: Html) -> Html { "<p class='notice'>{content}</p>" }

pub fn sketch_link(sketch: SketchView) -> Html {
  "<a href='{sketch.link}' target='_blank' rel='noreferrer'>{sketch.title}</a>"
}
