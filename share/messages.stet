// A `where` has to have its message written out, so other code that needs one reads it from there.
import json { Json }

// What a form says of text that doesn't fit this type, which has to limit its length. Use it in a
// constant or a table, so that it's worked out once, as the app is built.
pub fn message_of<T: Json + Owned>() -> Text {
  too_long = json.encode("x".repeat(100_000))
  refusal = json.find_read_error<T>(too_long) else panic("this type has no limit")
  if not refusal.has_own_message() { panic("this type has no message") }
  "{refusal.reason}"
}
