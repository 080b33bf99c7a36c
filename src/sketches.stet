// What the designer posts. A sketch's id is its position in its round, counting from 0.
import json { Json }
import unicode
import url

pub const max_sketches = 50

pub type Title = Text
  where not unicode.trim(it).is_empty() and it.char_count() <= 200, "must have 1 to 200 characters"

pub type Link = Text
  where it.size <= 2_000 and is_web_address(it),
    "must be an http or https link of up to 2,000 bytes"

// A link that's copied from a browser may have spaces or accents in its path, so those are allowed.
fn is_web_address(text: Str) -> Bool {
  repaired = url.repair(text) else return false
  parts = url.parse(repaired) else return false
  parts.normalized_scheme() is some("http" | "https")
}

pub data Sketch { title: Title, link: Link }
pub Sketch is Json

pub type Sketches = List<Sketch> where 2 <= it.size <= max_sketches, "must have 2 to 50 sketches"

// `share` is the number of pairs that each colleague is asked about, unless withdrawals leave
// fewer.
pub data Round {
  title: Title,
  sketches: Sketches,
  share: Int,
  is_open: Bool = true,
  withdrawn: List<Int> = [],  // the sketches' ids, in the order that they were withdrawn
} where 1 <= share <= pair_count(sketches.size)

pub fn Round.has_withdrawn_either(self, one: Int, other: Int) -> Bool {
  @withdrawn.has(one) or @withdrawn.has(other)
}

pub type SketchCount = Int where 0 <= it <= max_sketches

pub fn pair_count(sketch_count: SketchCount) -> Int { sketch_count * (sketch_count - 1) / 2 }

expect is_web_address("https://example.com/file?node-id=1-2#top")
expect is_web_address("HTTP://example.com/café menu.png")
expect not is_web_address(each("", "example.com", "//example.com", "javascript:alert(1)", "https:"))
