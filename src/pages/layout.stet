// What the pages have in common.
import error
import markup
import server/http { Response }
import server/page
import /src/rounds { SketchView }

const style: Html = embed "style.html"

pub fn respond(title: Str, content: Html, status: u16 = 200) -> Response {
  page.html(status, """
    <!doctype html>
    <html lang="en">
    <meta charset="utf-8">
    <meta name="viewport" content="width=device-width, initial-scale=1">
    <title>{title}</title>
    {style}
    <header><a href="/">Two Sketches at a Time</a></header>
    <main><h1>{title}</h1>{content}</main>
    </html>
    """)
}

pub fn refusal(failure: error.Error) -> Response {
  respond(
    "That didn't work",
    """
      <p>{failure.public_message()}</p>
      <p>Go back to try again, or <a href="/">go to the start</a>.</p>
      """,
    failure.status,
  )
}

pub fn sketch_link(sketch: SketchView) -> Html {
  "<a href='{sketch.link}' target='_blank' rel='noreferrer'>{sketch.title}</a>"
}
