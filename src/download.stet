// All the entries as a spreadsheet, so that the unit's notes can outlive this app too.
import csv
import server/backend
import server/http { Request, SignedIn }
import server/sheets
import server/verbs { Verbs }
import ./account
import ./catalogue
import ./entries
import ./entry { Notes }
import ./state { database, State }

pub fn add_route(edit router: backend.Router) {
  router.read("GET /entries.csv", (_: SignedIn<Text>, request: Request) => {
    database.read(request, db => sheets.download("entries.csv", sheet_of(db)))
  })
}

const headings: List<Text> = [
  "From", "Program", "To", "Status", "Written by", "Confirmed by", "Method", "Test file",
]

// It has a row for each entry, and after the headings above, a column for each feature.
pub fn sheet_of(db: State) -> csv.Writer {
  features = catalogue.terms_in(db, :feature)
  var sheet = csv.Writer.for_people(',', List.filled(headings.size + features.size, :words))
  sheet.write_row(headings + features.map(it => copy it.wording.name))
  for row in db.entries.all() {
    saved = row.value()
    summary = entries.summary_of(db, row.key(), saved)
    confirmer = if saved.status is :confirmed(id) { account.name_of(db, id) } else { "" }
    cells: List<Text> = [
      summary.from, summary.program, summary.to, summary.standing.name, summary.authors, confirmer,
      saved.notes.method, saved.notes.test_file,
    ]
    sheet.write_row(cells + features.map(it => result_cell(saved.notes, it.id)))
  }

  sheet
}

fn result_cell(notes: Notes, feature_id: Str) -> Text {
  outcome = notes.outcome(feature_id).name
  remark = notes.findings.get(feature_id)?.remark else ""
  if remark.is_empty() { outcome } else { "{outcome}: {remark}" }
}
