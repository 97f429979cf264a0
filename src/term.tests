import ./required_text { TermName }

// Ways to type or paste the same name, which a reader can't tell apart.
const spaces: List<Text> = [
  " ",
  "  ",
  "\t",
  "\u{a0}",
  "\u{2009}",
  "\u{202f}",
  "\u{3000}",
  " \u{200b} ",
]

const unseen: List<Text> = [
  "",
  "\u{ad}",
  "\u{200b}",
  "\u{200e}",
  "\u{2060}",
  "\u{fe0f}",
  "\u{feff}",
]

const dashes: List<Text> = ["-", "\u{2010}", "\u{2011}", "\u{2013}"]
const accented: List<Text> = ["ë", "Ë", "e\u{308}", "e\u{ad}\u{308}"]
const digraphs: List<Text> = ["ij", "IJ", "\u{133}"]

fn key_of(name: Str) -> Text {
  Term {
    category: :kind,
    wording: Wording { name: TermName.of(name) else panic("that's a name") },
  }.name_key()
}

test "every way of writing a name has one key" (picks: [u8; 8]) {
  choices = [spaces, unseen, accented, unseen, spaces, digraphs, dashes, spaces]
  [a, b, c, d, e, f, g, h] = List.filled_by(8, i => copy choices[i][picks[i] % choices[i].size])
    else panic("there are eight")
  expect key_of("{a}Re{b}{c}el{d}{e}l{f}st 1{g}2{h}") == key_of("Reëel lijst 1-2")
}

test "names that read differently have different keys" {
  names = [
    "Word 6.0", "Word 60", "Word 6 0", "Word 6-0", "Word6.0", "Wörd 6.0", "Word 6.0+", "Ворд 6.0",
  ]
  expect Set.of(names.map(name => key_of(name))).size == names.size
}
