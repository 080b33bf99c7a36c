// Text as a person reads it on a page.
import unicode

// Leaves out the characters that can't be seen, and puts one space between words.
pub fn as_read(text: Str) -> Text {
  var seen = ""
  for character in text.chars {
    is_unseen = unicode.is_default_ignorable(character) or character.is_unsafe_to_print()
    if character.is_space() or not is_unseen { seen.push_char(character) }
  }

  unicode.words(seen).join(" ")
}
