// Refuses text that looks blank. A saved type's `where` has to go on admitting what older rows
// have, so a mutation calls this for each such text that it adds or changes.
import calls
import ../share/words { has_words }

// Each has the message that its type has for a blank.
pub table Required | field: Str | message: Str {
  term_name        | "name"     | "Enter a name of up to 80 characters."
  user_name        | "name"     | "Enter a name of up to 100 characters."
  title            | "title"    | "Enter a title of up to 120 characters."
  outage           | "reason"   | "Give a reason, in up to 200 characters."
  method           | "method"   | "Say how you did it, in up to 4,000 characters, so that a colleague can repeat it."
}

pub fn refuse(required: Required, text: Str) {
  claim succeeds == has_words(text)

  if not has_words(text) { fail calls.invalid(required.message, field: required.field) }
}
