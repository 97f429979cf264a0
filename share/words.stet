// How text reads to a person, whatever characters it's made of.
import unicode

// Two names that have the same key would be taken for each other. A pasted name may have no-break
// spaces, soft hyphens or ligatures, and a page draws a run of spaces as one.
pub fn key_of_name(name: Str) -> Text {
  var seen = ""
  for char in unicode.nfkd(name).chars {
    if unicode.is_default_ignorable(char) { continue }
    seen.push_char(if unicode.category(char) == :dash_punctuation { '-' } else { char })
  }

  unicode.name_key(unicode.words(seen).join(" "))
}

// False if it has only spaces and invisible characters.
pub fn has_words(text: Str) -> Bool {
  for char in text.chars {
    if not is_unseen(char) { return true }
  }

  false
}

fn is_unseen(char: Char) -> Bool {
  char.is_space()
    or unicode.is_default_ignorable(char)
    or unicode.category(char) is :control | :format
    or char == '\u{2800}'  // an empty Braille cell
}
