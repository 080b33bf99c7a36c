// Turns the department that the designer typed into the name to store. "Sales" and "sales " have to
// be one department, or it could disagree with itself.
import error
import unicode
import server/http { Staff }
import ./legible { as_read }
import ./state { State }

pub const max_typed_characters = 60

// Returns the spelling that's in use, or else the typed one, tidied and in lower case.
pub fn name_to_store(state: State, designer: Staff<Text>, typed: Str) -> Text {
  tidied = unicode.lower(as_read(typed))
  in_use = state.spelling_in_use(designer, tidied)

  // A department can be shown longer than it was typed, and she has to be able to send it back.
  if in_use == typed { return typed }

  if tidied.is_empty() or typed.char_count() > max_typed_characters { fail bad_length() }
  in_use else tidied
}

fn bad_length() -> error.Error {
  refusal = error.bad_request("must have 1 to {max_typed_characters} characters")
  error.with_field(refusal, "department")
}
