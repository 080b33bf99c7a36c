// What a round may have, whether it's posted by the API or by the form. A sketch's id is its
// position in its round, counting from 0.
import json { Json }
import unicode
import url
import ./legible { as_read }

// A type's message can't name a constant, so those below spell these out. rounds.tests compares
// them.
pub const min_sketches = 2
pub const max_sketches = 50
pub const max_title_characters = 200
pub const max_link_bytes = 2_000

pub const usual_share = 10

pub type Title = Text
  where not unicode.trim(it).is_empty() and it.char_count() <= max_title_characters,
    "must have 1 to 200 characters"

pub type Link = Text
  where it.size <= max_link_bytes and is_web_address(it),
    "must be an http or https link of up to 2,000 bytes"

// A link that's copied from a browser may have spaces or accents in its path, so those are allowed.
fn is_web_address(text: Str) -> Bool {
  repaired = url.repair(text) else return false
  parts = url.parse(repaired) else return false
  parts.normalized_scheme() is some("http" | "https")
}

pub data Sketch { title: Title, link: Link }
pub Sketch is Json

pub type Sketches = List<Sketch>
  where min_sketches <= it.size <= max_sketches, "must have 2 to 50 sketches"

// `share` is the number of pairs that each colleague is asked about, unless withdrawals leave
// fewer.
pub data Round {
  title: Title,
  sketches: Sketches,
  share: Int,
  is_open: Bool = true,
  withdrawn: List<Int> = [],  // the sketches' ids, in the order that they were withdrawn
} where 1 <= share <= pair_count(sketches.size)

pub fn Round.has_withdrawn_either(self, one: Int, other: Int) -> Bool {
  @withdrawn.has(one) or @withdrawn.has(other)
}

pub type SketchCount = Int where 0 <= it <= max_sketches

pub fn pair_count(sketch_count: SketchCount) -> Int { sketch_count * (sketch_count - 1) / 2 }

// What may be posted. The stored types allow more, since older rounds have to stay readable.
pub type NewTitle = Title where not as_read(it).is_empty(), "can't be blank"
pub type NewLink = Link where safe_href(it) is not none, "can't have a user name or a backslash"
pub data NewSketch { title: NewTitle, link: NewLink }
pub type NewSketches = List<NewSketch> where is_allowed_count(it.size), "must have 2 to 50 sketches"

pub fn is_allowed_count(sketch_count: Int) -> Bool { min_sketches <= sketch_count <= max_sketches }

pub fn is_allowed_share(share: Int, sketch_count: SketchCount) -> Bool {
  1 <= share <= pair_count(sketch_count)
}

// Returns none if the share that's asked for isn't allowed.
pub fn new_round(take title: Title, take sketches: Sketches, asked_share: Int?) -> Round? {
  share = asked_share else min(usual_share, pair_count(sketches.size))
  if not is_allowed_share(share, sketches.size) { return none }
  Round { title, sketches, share }
}

expect is_web_address("https://example.com/file?node-id=1-2#top")
expect is_web_address("HTTP://example.com/café menu.png")
expect not is_web_address(each("", "example.com", "//example.com", "javascript:alert(1)", "https:"))
