// The catalogue's terms are the words that entries are written in. Everyone picks from the same
// ones, so that one entry's result can be the next one's starting point.
import ../share/words { key_of_name }
import ./required_text { Outage, TermName }

pub type Category = kind | program | feature

// A form shows the message that follows each `where`.
pub type Detail = Text where it.char_count() <= 80, "Keep this to 80 characters."
pub type Description = Text where it.char_count() <= 1_000, "Keep this to 1,000 characters."

// `detail` is a kind's file extensions, what a program runs on, or a feature's group.
pub data Wording { name: TermName, detail: Detail = "", description: Description = "" }

// `outage` says why a program is out of use, and is none while it's in use.
pub data Term { category: Category, wording: Wording, outage: Outage? = none }

pub fn Term.name_key(self) -> Text { "{@category.name} {key_of_name(@wording.name)}" }

// What an entry says by naming this term. Word 6.0 on a Macintosh isn't the program that was tested
// on Windows, so what a program runs on is part of that. A feature's description says what was
// tested.
pub fn Term.meaning(self) -> (Category, Text, Text) {
  claim result.0 == @category and result.1 == @wording.name
  claim if @category == :program { result.2 == @wording.detail }
  claim if @category == :feature { result.2 == @wording.description }

  match @category {
    :kind => (:kind, @wording.name, "")
    :program => (:program, @wording.name, @wording.detail)
    :feature => (:feature, @wording.name, @wording.description)
  }
}
