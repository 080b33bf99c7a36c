const three_lines =
  "Fox https://example.com/fox\nOwl https://example.com/owl\nWave http://example.com"

fn reasons_for(sketch_lines: Str, share: Str = "", title: Str = "Logo") -> List<Text> {
  _ = read_round(title, share, sketch_lines) catch refusal { return refusal.reasons }
  []
}

fn numbered_lines(count: Size) -> Text {
  List.filled_by(count, id => "Logo {id} https://example.com/{id}").join("\n")
}

test "a link runs from the first http:// or https://, in any case, and both parts are trimmed" {
  (line, title, link) = each(
    ("  Red  fox \t https://a.example/red%20fox  ", "Red  fox", "https://a.example/red%20fox"),
    ("Hare HtTpS://a.example/?to=http://b", "Hare", "HtTpS://a.example/?to=http://b"),
    ("http fox:HTTP://a.example/?to=https://b", "http fox:", "HTTP://a.example/?to=https://b"),
    ("\u{3000}İ狐\u{3000}https://a.example\u{a0}", "İ狐", "https://a.example"),
  )
  expect read_round("Logo", "", "{line}\r\n{three_lines}").sketches[0] == Sketch { title, link }
}

test "a blank share is the default, and any other has to be a number of the round's pairs" {
  expect read_round("Logo", " ", three_lines).share == 3
  expect read_round("Logo", "", numbered_lines(6)).share == 10
  expect read_round("Logo", "1", three_lines).share == 1
  expect read_round("Logo", " 1225 ", numbered_lines(50)).share == 1_225
  expect reasons_for(three_lines, each("0", "4", "-1", "many", "1.5", "99999999999999999999"))
    == ["The share must be blank, or a number of pairs from 1 to 3."]
}

test "a round needs a title, and 2 to 50 sketches" {
  for title in ["", " \u{200b}", "é".repeat(201)] {
    expect reasons_for(three_lines, title: title)
      == ["The round's title must have 1 to 200 characters."]
  }

  for count in [0, 1, 51] {
    expect reasons_for(numbered_lines(count), "2")
      == ["A round must have 2 to 50 sketches, and this has {count}."]
  }

  expect reasons_for(numbered_lines(2), title: "é".repeat(200)).is_empty()
}

test "a line has the API's limits" {
  not_an_address =
    "Its link must be a web address with an ASCII host, and no user name or backslash."
  for (title, link, fault) in [
    ("é".repeat(201), "https://a.example", "Its title has more than 200 characters."),
    ("\u{200b}", "https://a.example", "It has no title before its link."),
    ("Hare", "https://a.example/".pad_end(2_001, 'a'), "Its link has more than 2,000 bytes."),
    ("Hare", "https://", not_an_address),
    ("Hare", "https://guest@a.example", not_an_address),
    ("Hare", `https://a.example/?a\b`, not_an_address),
    ("Hare", "https://bücher.example", not_an_address),
  ] {
    expect reasons_for("{three_lines}\n{title} {link}") == ["Line 4: {fault}"]
  }
}

const put_it_last = "Put its link last, with no spaces in it or brackets around it."

// What a link may really have. Its brackets are only counted, so their order doesn't matter.
table OwnPart | text: Str {
  word        | "é"
  space       | "%20"
  round       | "(red)"
  square      | "?v[]=2"
  reversed    | ")](["
}

type OwnParts = List<OwnPart> where it.size <= 4

table Wrapping | before: Str | after: Str {
  round        | "("         | ")"
  square       | "["         | "]"
  angle        | "<"         | ">"
  markdown     | "[a]("      | ")."
  markup       | "<b>"       | "</b"
  words        | ""          | " (the red one)"
  second_link  | ""          | "\thttps://example.com/3"
}

test "a link is posted just as it is, or not at all if what's around it would get in" (
  parts: OwnParts,
  wrapping: Wrapping,
) {
  link = "https://example.com/{parts.map(it => it.text).join("")}"
  expect read_round("Logo", "", "Hare {link} \n{three_lines}").sketches[0].link == link
  expect reasons_for("Hare {wrapping.before}{link}{wrapping.after}\n{three_lines}")
    == ["Line 1: {put_it_last}"]
}

test "a link may have none of Unicode's white space, and may leave a bracket open" {
  spaces =
    "\t\u{b}\u{c}\r \u{85}\u{a0}\u{1680}\u{2000}\u{200a}\u{2028}\u{2029}\u{202f}\u{205f}\u{3000}"
  for space in spaces.chars {
    expect reasons_for("Hare https://a.example/a{space}b\n{three_lines}")
      == ["Line 1: {put_it_last}"]
  }

  expect reasons_for("Hare https://a.example/([\n{three_lines}") == []
  expect reasons_for("Hare https://a.example/{each("(]", "[)")}\n{three_lines}")
    == ["Line 1: {put_it_last}"]
}

test "stray text is the only reason given about its link, and doesn't hide one about the title" {
  link: Text = each(
    "https://a.example",
    "https://",
    "https://guest@a.example",
    "https://a.example/".pad_end(2_001, 'a'),
  )
  expect reasons_for("Hare {link} a\nHare {link} a")
    == ["Line 1: {put_it_last}", "Line 2: It has the same title as line 1. {put_it_last}"]
}

test "only an exact repeat is refused" {
  expect reasons_for("{three_lines}\nfox https://example.com/Fox").is_empty()
  expect reasons_for("{three_lines}\n Fox   https://example.com/owl ")
    == ["Line 4: It has the same title as line 1. It has the same link as line 2."]
}

test "one fault doesn't hide another" {
  expect reasons_for("{numbered_lines(51)}\nOwl", "many", "").size == 4
}

table Part | title: Str | link: Str {
  missing  | ""         | ""
  fox      | "Fox"      | "https://example.com/fox"
  owl      | "Owl"      | "HTTP://example.com/owl"
  wave     | "波 2"     | "https://example.com/go?to=http://example.com/wave"
}

type Typed = List<(Part, Part)> where it.size <= 5

test "just the bad lines are named, and otherwise each line is a sketch" (typed: Typed) {
  var expected = List<Sketch>(), bad = List<Text>()
  for at, (title, link) in typed {
    if title == :missing and link == :missing { continue }
    if title == :missing
        or link == :missing
        or typed[..at].any(it => it.0 == title or it.1 == link) {
      bad.push("Line {at + 1}")
    } else {
      expected.push(Sketch { title: title.title, link: link.link })
    }
  }

  text = typed.map(((title, link)) => " {title.title} {link.link}\r\n").join("") + numbered_lines(2)
  expect reasons_for(text).map(reason => copy reason.cut(':').0) == bad
  if bad.is_empty() {
    posted = read_round("Logo", "", text).sketches
    expect posted[..posted.size - 2] == expected
  }
}

test "nothing that's typed causes a panic" (title: Text, share: Text, before: Text, after: Text) {
  typed = "{before}https://{after}\n{three_lines}"
  expect reasons_for(typed, share, title).size <= 3 + typed.lines().size
}
