// Posting and listing rounds through the API, and what a round may have.
import server/scenarios { TestClient, anonymous }
import ./pages/reader { links }
import ./samples { unseen_text, UnseenRun }
import ./scenes { log_in, post_round, round_json, with_server }

with scenarios

// ## Posting and listing

test "the designer posts a round, whose share is 10 pairs or all that there are" {
  with_server(() => {
    dee = log_in("dee")
    round = dee.post("/api/rounds", round_json(3))
    expect round.status() == 201 and round.int_at("share") == 3
    expect round.json_at("sketches.2") == `{"id":2,"title":"Logo 2","link":"https://example.com/2"}`
    expect dee.post("/api/rounds", round_json(50)).int_at("share") == 10
    expect dee.post("/api/rounds", round_json(6, share: 15)).int_at("share") == 15
    expect anonymous().post("/api/rounds", round_json(3)).status() == 401
  })
}

test "a round that can't be shown or finished is refused" {
  with_server(() => {
    dee = log_in("dee")
    for body in [
      round_json(1),
      round_json(51),
      round_json(3, share: 0),
      round_json(3, share: 4),
      round_json(2).replace(`"Logo"`, `" "`),
      round_json(2).replace("https://example.com/1", "javascript:alert(1)"),
    ] {
      expect dee.post("/api/rounds", body).status() == 400
    }
  })
}

test "a title and a link are taken up to their limits, and no further" {
  (excess, status) = each((0, 201), (1, 400))
  with_server(() => {
    dee = log_in("dee")
    (title, link) = ("é".repeat(200 + excess), "https://example.com/".pad_end(2_000 + excess, 'a'))
    for (usual, long) in [
      (`"Logo"`, title),
      (`"Logo 1"`, title),
      (`"https://example.com/1"`, link),
    ] {
      expect dee.post("/api/rounds", round_json(2).replace(usual, "\"{long}\"")).status() == status
    }
  })
}

test "a refusal gives the limit that's enforced" {
  (title, link) = (sketches.max_title_characters, sketches.max_link_bytes.with_commas())
  with_server(() => {
    dee = log_in("dee")
    for (body, limit) in [
      (round_json(1), "{sketches.min_sketches} to {sketches.max_sketches} sketches"),
      (round_json(2).replace(`"Logo"`, `""`), "1 to {title} characters"),
      (round_json(2).replace("https://example.com/1", ""), "up to {link} bytes"),
    ] {
      expect dee.post("/api/rounds", body).text_at("message").ends_with(limit)
    }
  })
}

test "rounds are listed newest first, a page at a time" {
  with_server(() => {
    dee = log_in("dee")
    for title in ["A", "B", "C"] { _ = dee.post("/api/rounds", round_json(2, title: title)) }
    first = dee.get("/api/rounds?limit=2")
    expect first.int_at("rounds.size") == 2 and first.text_at("rounds.0.title") == "C"
    second = dee.get("/api/rounds?from={first.text_at("next")}")
    expect second.json_at("next") == "null"
    expect dee.get("/api/rounds/{second.text_at("rounds.0.id")}").text_at("sketches.1.title")
      == "A 1"
  })
}

test "a list has 50 items to a page, unless it's asked for 1 to 200" {
  with_server(() => {
    dee = log_in("dee")
    posted = List.filled_by(51, _ => post_round(dee, 2))
    first = dee.get("/api/rounds")
    expect first.int_at("rounds.size") == 50 and first.json_at("next") != "null"
    expect links(dee.get("/")).last()?.0 == "Older rounds"
    whole = dee.get("/api/rounds?limit=200")
    expect whole.int_at("rounds.size") == 51 and whole.json_at("next") == "null"
    for path in ["/api/rounds", "/api/feed", "{posted[0].api}/comments", "/"] {
      for limit in [0, 201] { expect dee.get("{path}?limit={limit}").status() == 400 }
    }
  })
}

test "the API takes two sketches with the same title and the same link" {
  with_server(() => {
    body = round_json(2).replace("Logo 1", "Logo 0").replace("example.com/1", "example.com/0")
    round = log_in("dee").post("/api/rounds", body)
    expect round.status() == 201
    for at in 0..2 {
      expect round.text_at("sketches.{at}.title") == "Logo 0"
      expect round.text_at("sketches.{at}.link") == "https://example.com/0"
    }
  })
}

// ## Links

fn post_with_link(designer: TestClient, link: Str) -> scenarios.Reply {
  designer.post("/api/rounds", round_json(2).replace(`"https://example.com/1"`, json.quote(link)))
}

test "a link with a user name or a backslash is refused, since no page could lead to it" {
  link = each("https://guest:secret@example.com/fox", `https://example.com/?file=logos\fox`)
  with_server(() => {
    reply = post_with_link(log_in("dee"), link)
    expect reply.status() == 400 and reply.text_at("field") == "sketches[1].link"
  })
}

test "a link with a non-ASCII host is refused, and its xn-- form is accepted" {
  with_server(() => {
    dee = log_in("dee")
    expect post_with_link(dee, "https://bücher.example").status() == 400
    expect post_with_link(dee, "https://xn--bcher-kva.example").status() == 201
  })
}

test "every link that's accepted leads from the page to where the designer said" {
  pattern = each(
    "*https://example.com",
    "https://*@example.com",
    "https://exa*mple.com",
    "https://example.com/a*b",
    "https://example.com/?a*b",
    "https://example.com/#a*",
  )
  characters = List.filled_by(128, code => Char(u8(code))) + "é🎨\u{a0}\u{200b}".char_list()
  with_server(() => {
    dee = log_in("dee")
    for character in characters {
      link = pattern.replace("*", "{character}")
      reply = post_with_link(dee, link)
      if reply.status() == 400 { continue }
      page = dee.get("/rounds/{reply.text_at("id")}/ranking")
      expect links(page).last_items(2)[0] == ("Logo 1", link.trim().replace(" ", "%20"))
    }
  })
}

test "a link is accepted as a browser or a design tool gives it" {
  with_server(() => {
    dee = log_in("dee")
    for link in [
      " HTTP://example.com/café menu[1].png\n",
      "https://example.com/@dee/logo?node-id=1%3A2&zoom=100%#top",
      "http://[::1]:3000",
    ] {
      expect post_with_link(dee, link).status() == 201
    }
  })
}

// ## Titles

test "a round can't be titled with a zero-width space" {
  with_server(() => {
    body = round_json(2).replace(`"Logo"`, `"\u200b"`)
    expect log_in("dee").post("/api/rounds", body).status() == 400
  })
}

test "a title is accepted just if it has something to read" (run: UnseenRun, has_letter: Bool) {
  title = unseen_text(run) + if has_letter { "A" } else { "" }
  with_server(() => {
    dee = log_in("dee")
    for usual in [`"Logo"`, `"Logo 1"`] {
      reply = dee.post("/api/rounds", round_json(2).replace(usual, json.quote(title)))
      expect reply.status() == if has_letter { 201 } else { 400 }
    }
  })
}
