// Well-known names to start a catalogue with. There are no sample entries, since an entry says that
// someone really ran the test.
import ./required_text { TermName }
import ./term { Category, Detail, Term, Wording }

pub fn all() -> List<Term> {
  as_terms(:kind, kinds) + as_terms(:program, programs) + as_terms(:feature, features)
}

fn as_terms(category: Category, rows: [(TermName, Detail)]) -> List<Term> {
  rows.map(((name, detail)) => Term { category, wording: Wording { name, detail } })
}

const kinds: List<(TermName, Detail)> = [
  ("WordStar 4 document", ".ws"),
  ("WordPerfect 4.2 document", ".wp"),
  ("WordPerfect 5.1 document", ".wp5, .wp"),
  ("MacWrite II document", ".mw"),
  ("Ami Pro document", ".sam"),
  ("Word 97–2003 document", ".doc"),
  ("Rich Text Format", ".rtf"),
  ("OpenDocument text", ".odt"),
  ("Lotus 1-2-3 worksheet", ".wk1"),
  ("Quattro Pro worksheet", ".wq1"),
  ("Excel 97–2003 workbook", ".xls"),
  ("OpenDocument spreadsheet", ".ods"),
  ("Plain text", ".txt"),
  ("PDF/A", ".pdf"),
]

const programs: List<(TermName, Detail)> = [
  ("WordPerfect 5.1", "MS-DOS"),
  ("Word 6.0", "Windows 3.1"),
  ("Word 97", "Windows 98"),
  ("Ami Pro 3.1", "Windows 3.1"),
  ("MacWrite II", "Macintosh System 7"),
  ("Quattro Pro 4", "MS-DOS"),
  ("Excel 97", "Windows 98"),
  ("LibreOffice 7.6", "Linux"),
]

const features: List<(TermName, Detail)> = [
  ("Accented letters", "Text"),
  ("Bold and italics", "Text"),
  ("Footnotes", "Text"),
  ("Comments", "Text"),
  ("Tracked changes", "Text"),
  ("Equations", "Text"),
  ("Headers and footers", "Layout"),
  ("Page breaks", "Layout"),
  ("Tables", "Layout"),
  ("Pictures", "Layout"),
  ("Formulas", "Spreadsheets"),
  ("Number formats", "Spreadsheets"),
  ("Charts", "Spreadsheets"),
  ("Macros", "Spreadsheets"),
]
