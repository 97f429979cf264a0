// An entry's notes as its form holds them, and the checks on what comes back from one.
import calls
import ./entry { Finding, Method, Notes, Outcome, Remark }
import ./state { State }
import ./term { Category }

pub data FormFinding { key feature_id: Text, outcome: Outcome, remark: Remark = "" }

pub data EntryForm {
  program_id: Text?,
  from_id: Text?,
  to_id: Text?,
  findings: List<FormFinding> = [],  // An untested feature has no row.
  method: Method,
  test_file: Remark = "",
}

pub fn form_of(notes: Notes) -> EntryForm {
  Notes { program_id, from_id, to_id, findings, method, test_file } = notes
  rows = findings.map((feature_id, it) => FormFinding {
    feature_id,
    outcome: it.outcome,
    remark: it.remark,
  })

  EntryForm { program_id, from_id, to_id, findings: rows, method, test_file }
}

// Refuses a form that doesn't make sense, with a message for the field that's at fault.
pub fn notes_of(db: State, form: EntryForm) -> Notes {
  from_id = chosen(db, :kind, form.from_id, "from_id")
  program_id = chosen(db, :program, form.program_id, "program_id")
  to_id = chosen(db, :kind, form.to_id, "to_id")
  if from_id == to_id {
    fail calls.invalid(
      "Choose a different kind from the one that you started with.",
      field: "to_id",
    )
  }

  findings = findings_of(db, form.findings)
  Notes { program_id, from_id, to_id, findings, method: form.method, test_file: form.test_file }
}

fn chosen(db: State, category: Category, choice: Text?, field: Str) -> Text {
  if choice is some(id) and db.has_term(category, id) { return id }
  fail calls.invalid("Choose a {category.name} that's in the catalogue.", field: field)
}

fn findings_of(db: State, rows: [FormFinding]) -> Map<Text, Finding> {
  var findings = Map<Text, Finding>()
  for FormFinding { feature_id, outcome, remark } in rows {
    // The form no longer shows a feature that has been removed, so she couldn't unmark it.
    if not db.has_term(:feature, feature_id) { continue }
    if findings.has(feature_id) { fail calls.invalid("Give each feature just one result.") }
    findings[feature_id] = Finding { outcome, remark }
  }

  findings.retain((_, finding) => finding.outcome != :untested)
  findings
}
