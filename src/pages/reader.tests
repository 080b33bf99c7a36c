// Reads and uses a page as a person does, by the words on it.
import html { Tag }
import server/scenarios { BrowserClient, Reply }

// An element with the text that follows its start tag, up to the next tag.
data Labeled { tag: Tag, label: Text }

fn elements(page: Reply) -> List<Labeled> {
  tokens = html.tokens(page.body)
  var found = List<Labeled>()
  for at, token in tokens {
    :start(tag) = token else continue
    var label = ""
    for next in tokens[at + 1..] {
      :text(text) = next else break
      label.add(text)
    }

    found.push(Labeled { tag, label })
  }

  found
}

// Each link's words and address, in order.
pub fn links(page: Reply) -> List<(Text, Text)> {
  elements(page).filter(it => it.tag.name == "a").map(it => (it.label, attribute(it.tag, "href")))
}

pub fn follow(edit browser: BrowserClient, page: Reply, words: Str) -> Reply {
  browser.get(links(page).first_where(it => it.0 == words)?.1 else panic("there's no such link"))
}

// The value of this attribute in each element of that name that has it.
pub fn attributes(page: Reply, element: Str, name: Str) -> List<Text> {
  elements(page).filter(it => it.tag.name == element).filter_map(it => copy try it.tag.get(name))
}

pub fn buttons(page: Reply) -> List<Text> {
  elements(page).filter(it => it.tag.name == "button").map(it => it.label)
}

pub fn notices_on(page: Reply) -> List<Text> {
  elements(page).filter(it => it.tag.get("class") == "notice").map(it => it.label)
}

// The words that label each field.
pub fn labels(page: Reply) -> List<Text> {
  elements(page).filter(it => it.tag.name == "label").map(it => it.label.words().list().join(" "))
}

pub data FilledForm { action: Text, body: Text }

// What a browser would send for the first form that has this button, with `typed` in place of what
// the fields of those names hold. `row` has it start looking at the table cell with those words.
pub fn fill(page: Reply, button: Str, typed: [(Str, Str)] = [], row: Str? = none) -> FilledForm {
  shown = elements(page)
  first = shown.find_where(it => row is none or (it.tag.name == "td" and it.label == row))
    else panic("the page has no such row")
  var action = "", fields = List<Text>()
  for Labeled { tag, label } in shown[first..] {
    match tag.name[..] {
      "form" => {
        expect tag.get("method") == "post"
        (action, fields) = (attribute(tag, "action"), [])
      }
      "input" | "textarea" => {
        held = if tag.name == "input" { tag.get("value") else "" } else { label.trim_prefix("\n") }
        value = typed.first_where(it => it.0 == tag.get("name"))?.1 else held
        fields.push(field(tag, value.replace("\n", "\r\n")))
      }
      "button" if label == button => {
        for (name, _) in typed { expect fields.any(it => it.starts_with("{name}=")) }
        if tag.get("name") is not none { fields.push(field(tag, attribute(tag, "value"))) }
        return FilledForm { action, body: fields.join("&") }
      }
      else => {}
    }
  }

  panic("the page has no such button")
}

pub fn send(edit browser: BrowserClient, form: FilledForm) -> Reply {
  browser.post(form.action, form.body)
}

// Fills a form and sends it at once.
pub fn press(
  edit browser: BrowserClient,
  page: Reply,
  button: Str,
  typed: [(Str, Str)] = [],
  row: Str? = none,
) -> Reply {
  send(edit browser, fill(page, button, typed, row))
}

fn attribute(tag: Tag, name: Str) -> Text { tag.get(name) else panic("an attribute is missing") }
fn field(tag: Tag, value: Str) -> Text { "{attribute(tag, "name")}={value.percent_encode()}" }

// The words of each heading, paragraph, list item and table row, with " | " between a row's cells.
pub fn lines(page: Reply) -> List<Text> {
  var found = List<Text>()
  for token in html.tokens(page.body.cut_text("<main>").1 else panic("the page has no content")) {
    match token {
      :start(tag) => match tag.name[..] {
        "h1" | "h2" | "p" | "li" | "br" | "tr" => found.push("")
        "th" | "td" => found[found.size - 1].add(" | ")
        else => {}
      }
      :text(text) => found[found.size - 1].add(text)
      else => {}
    }
  }

  found.map(line => line.words().list().join(" "))
}

// The rows of the table of turnout, with a space between their cells.
pub fn turnout_on(page: Reply) -> List<Text> {
  shown = lines(page)
  heading = shown.find("| Department | Finished | Partway | People") else return []
  var rows = List<Text>()
  for line in shown[heading + 1..] {
    rows.push((line.strip_prefix("| ") else break).replace(" | ", " "))
  }

  rows
}

// Each colleague's name, department and status, on /colleagues.
pub fn colleagues_on(page: Reply) -> List<Text> {
  rows = lines(page).filter_map(line => copy try line.strip_prefix("| "))
  rows[1..].map(row => row.split_text(" | ").list()[..3].join(" "))
}
