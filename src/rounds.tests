import server/scenarios { TestClient }
import ./pages/reader { links }
import ./samples { unseen_text, UnseenRun }
import ./scenes { log_in, round_json, with_server }

with scenarios

fn post_with_link(designer: TestClient, link: Str) -> scenarios.Reply {
  designer.post("/api/rounds", round_json(2).replace(`"https://example.com/1"`, json.quote(link)))
}

test "a link with a user name or a backslash is refused, since no page could lead to it" {
  link = each("https://guest:secret@example.com/fox", `https://example.com/?file=logos\fox`)
  with_server(() => {
    reply = post_with_link(log_in("dee"), link)
    expect reply.status() == 400 and reply.text_at("field") == "sketches[1].link"
  })
}

test "a link with a non-ASCII host is refused, and its xn-- form is accepted" {
  with_server(() => {
    dee = log_in("dee")
    expect post_with_link(dee, "https://bücher.example").status() == 400
    expect post_with_link(dee, "https://xn--bcher-kva.example").status() == 201
  })
}

test "every link that's accepted leads from the page to where the designer said" {
  pattern = each(
    "*https://example.com",
    "https://*@example.com",
    "https://exa*mple.com",
    "https://example.com/a*b",
    "https://example.com/?a*b",
    "https://example.com/#a*",
  )
  characters = List.filled_by(128, code => Char(u8(code))) + "é🎨\u{a0}\u{200b}".char_list()
  with_server(() => {
    dee = log_in("dee")
    for character in characters {
      link = pattern.replace("*", "{character}")
      reply = post_with_link(dee, link)
      if reply.status() == 400 { continue }
      page = dee.get("/rounds/{reply.text_at("id")}/ranking")
      expect links(page).last_items(2)[0] == ("Logo 1", link.trim().replace(" ", "%20"))
    }
  })
}

test "a link is accepted as a browser or a design tool gives it" {
  with_server(() => {
    dee = log_in("dee")
    for link in [
      " HTTP://example.com/café menu[1].png\n",
      "https://example.com/@dee/logo?node-id=1%3A2&zoom=100%#top",
      "http://[::1]:3000",
    ] {
      expect post_with_link(dee, link).status() == 201
    }
  })
}

test "a round can't be titled with a zero-width space" {
  with_server(() => {
    body = round_json(2).replace(`"Logo"`, `"\u200b"`)
    expect log_in("dee").post("/api/rounds", body).status() == 400
  })
}

test "a title is accepted just if it has something to read" (run: UnseenRun, has_letter: Bool) {
  title = unseen_text(run) + if has_letter { "A" } else { "" }
  with_server(() => {
    dee = log_in("dee")
    for usual in [`"Logo"`, `"Logo 1"`] {
      reply = dee.post("/api/rounds", round_json(2).replace(usual, json.quote(title)))
      expect reply.status() == if has_letter { 201 } else { 400 }
    }
  })
}
