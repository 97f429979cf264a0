// Text that can't be left blank. Only `has_words` decides what counts as blank.
//
// A new type says that in its `where`, as Reason does. The others were saved before `has_words` was
// written, and a stricter `where` would stop older rows from opening. So each keeps the test that
// it began with, which only catches some blanks, and a mutation passes any such text that it adds
// or changes to `refuse_blank`.
import calls
import unicode
import ../share/messages { message_of }
import ../share/words { has_words }

// Why someone objects to an entry, withdraws one or abandons a run.
pub type Reason = Text
  where has_words(it) and it.char_count() <= 1_000, "Give a reason, in up to 1,000 characters."

// Of a kind, a program or a feature.
pub type TermName = Text
  where not unicode.trim(it).is_empty() and it.char_count() <= 80,
    "Enter a name of up to 80 characters."

// Why a program is out of use.
pub type Outage = Text
  where not unicode.trim(it).is_empty() and it.char_count() <= 200,
    "Give a reason, in up to 200 characters."

pub type Method = Text
  where not unicode.trim(it).is_empty() and it.char_count() <= 4_000,
    "Say how you did it, in up to 4,000 characters, so that a colleague can repeat it."

pub type UserName = Text
  where not it.is_blank() and it.char_count() <= 100, "Enter a name of up to 100 characters."

// Of a plan or a collection.
pub type Title = Text
  where not it.is_blank() and it.char_count() <= 120, "Enter a title of up to 120 characters."

pub table Required | field: Str | message: Text {
  term_name        | "name"     | message_of<TermName>()
  outage           | "reason"   | message_of<Outage>()
  method           | "method"   | message_of<Method>()
  user_name        | "name"     | message_of<UserName>()
  title            | "title"    | message_of<Title>()
}

pub fn refuse_blank(required: Required, text: Str) {
  claim succeeds == has_words(text)

  if not has_words(text) { fail calls.invalid(required.message, field: required.field) }
}
