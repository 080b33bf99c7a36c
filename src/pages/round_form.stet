// Reads a round from what the designer typed, or gives every reason that it can't be posted.
import unicode
import /src/legible { as_read }
import /src/sketches {
  is_allowed_count, is_allowed_share, max_link_bytes, max_sketches, max_title_characters,
  min_sketches, new_round, NewLink, NewTitle, pair_count, Round, Sketch,
}

pub data Refusal { reasons: List<Text> }

pub fn read_round(title: Str, share: Str, sketch_lines: Str) -> Round {
  lines = split_lines(sketch_lines)
  var reasons = List<Text>()
  if NewTitle.of(title) is none {
    reasons.push("The round's title must have 1 to {max_title_characters} characters.")
  }

  if not is_allowed_count(lines.size) {
    reasons.push(
      "A round must have {min_sketches} to {max_sketches} sketches, and this has {lines.size.with_commas()}."
    )
  }

  typed_share = unicode.trim(share)
  if share_fault(typed_share, lines.size) is some(fault) { reasons.push(fault) }
  reasons.append(line_faults(lines))
  if not reasons.is_empty() { fail Refusal { reasons } }

  posted = lines.map(line => Sketch { title: line.title, link: line.link })
  new_round(title, posted, typed_share.to_int()) else panic("a bad share has been refused")
}

fn share_fault(typed: Str, sketch_count: Size) -> Text? {
  if typed.is_empty() { return none }

  // If the number of sketches has to change, any share that some round allows may yet be right.
  count = if is_allowed_count(sketch_count) { sketch_count } else { max_sketches }
  if typed.to_int() is some(share) and is_allowed_share(share, count) { return none }
  "The share must be blank, or a number of pairs from 1 to {pair_count(count)}."
}

// A line that isn't blank. A part that it lacks is empty.
data Line { number: Int, title: Str, link: Str }

fn split_lines(typed: Str) -> List<Line> {
  var lines = List<Line>()
  for index, line in typed.lines() {
    if as_read(line).is_empty() { continue }
    at = link_start(line)
    lines.push(Line {
      number: index + 1,
      title: unicode.trim(line[..at]),
      link: unicode.trim(line[at..]),
    })
  }

  lines
}

// This is the line's end if it has no link.
fn link_start(line: Str) -> Int {
  lower = line.lower_ascii()
  min(lower.find_bytes("http://") else line.size, lower.find_bytes("https://") else line.size)
}

// A bad line's title and link count as taken, so that mending it doesn't bring up a new fault.
fn line_faults(lines: [Line]) -> List<Text> {
  var reasons = List<Text>(), titles = Map<Text, Int>(), links = Map<Text, Int>()
  for Line { number, title, link } in lines {
    var faults = List<Text>()
    if title_fault(title, earlier_line(edit titles, title, number)) is some(fault) {
      faults.push(fault)
    }

    if link_fault(link, earlier_line(edit links, link, number)) is some(fault) {
      faults.push(fault)
    }

    if not faults.is_empty() { reasons.push("Line {number}: {faults.join(" ")}") }
  }

  reasons
}

// Records that this line has this text, and returns the first line that had it before.
fn earlier_line(edit first_lines: Map<Text, Int>, text: Str, number: Int) -> Int? {
  first = copy first_lines.get_or_insert(text, number)
  if first < number { first } else { none }
}

fn title_fault(title: Str, same_as: Int?) -> Text? {
  if NewTitle.of(title) is none {
    if as_read(title).is_empty() { return "It has no title before its link." }
    return "Its title has more than {max_title_characters} characters."
  }

  same_as.map(line => "It has the same title as line {line}.")
}

fn link_fault(link: Str, same_as: Int?) -> Text? {
  if link.is_empty() {
    return "It has no link that starts with http:// or https://."
  }

  if has_stray_text(link) {
    return "Put its link last, with no spaces in it or brackets around it."
  }

  if link.size > max_link_bytes {
    return "Its link has more than {max_link_bytes.with_commas()} bytes."
  }

  if NewLink.of(link) is none {
    return "Its link must be a web address with an ASCII host, and no user name or backslash."
  }

  same_as.map(line => "It has the same link as line {line}.")
}

// A link runs to the end of its line, so it takes in any words or closing bracket after it.
fn has_stray_text(link: Str) -> Bool {
  link.chars.any(it => it.is_space() or it is '<' | '>')
    or link.count(")") > link.count("(")
    or link.count("]") > link.count("[")
}
