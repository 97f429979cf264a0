// An entry's notes as its form holds them, and the checks on what comes back from one.
import calls
import ./entry { Finding, Notes, Outcome, Remark }
import ./required_text { Method }
import ./state { State }
import ./term { Category }

pub data FormFinding { key feature_id: Text, outcome: Outcome, remark: Remark = "" }

pub data EntryForm {
  program_id: Text?,
  from_id: Text?,
  to_id: Text?,
  findings: List<FormFinding> = [],  // An untested feature has no row.
  method: Method,
  test_file: Remark = "",
}

pub fn form_of(notes: Notes) -> EntryForm {
  claim (result.from_id, result.program_id, result.to_id)
    == (some(notes.from_id), some(notes.program_id), some(notes.to_id))
  claim result.method == notes.method and result.test_file == notes.test_file
  claim every row: FormFinding {
    result.findings.has(row)
      == (notes.findings.get(row.feature_id)
        == Finding { outcome: row.outcome, remark: row.remark })
  }

  Notes { program_id, from_id, to_id, findings, method, test_file } = notes
  rows = findings.map((feature_id, it) => FormFinding {
    feature_id,
    outcome: it.outcome,
    remark: it.remark,
  })

  EntryForm { program_id, from_id, to_id, findings: rows, method, test_file }
}

pub spec fn makes_sense(db: State, form: EntryForm) -> Bool {
  (form.from_id is some(from_id) and db.has_term(:kind, from_id))
    and (form.program_id is some(program_id) and db.has_term(:program, program_id))
    and (form.to_id is some(to_id) and db.has_term(:kind, to_id))
    and form.from_id != form.to_id
    and has_no_repeats(db, form.findings)
}

spec fn has_no_repeats(db: State, rows: [FormFinding]) -> Bool {
  every i, row in rows {
    every j in 0..i {
      rows[j].feature_id != row.feature_id or not db.has_term(:feature, row.feature_id)
    }
  }
}

pub spec fn says_what_was_entered(db: State, notes: Notes, form: EntryForm) -> Bool {
  form.from_id == notes.from_id
    and form.program_id == notes.program_id
    and form.to_id == notes.to_id
    and form.method == notes.method
    and form.test_file == notes.test_file
    and are_the_tested_rows(db, notes.findings, form.findings)
}

// No finding is made up, changed or left out.
spec fn are_the_tested_rows(db: State, findings: Map<Text, Finding>, rows: [FormFinding]) -> Bool {
  (every id, finding in findings {
    db.has_term(:feature, id)
      and rows.has(FormFinding { feature_id: id, outcome: finding.outcome, remark: finding.remark })
  })
    and every row in rows {
      if row.outcome != :untested and db.has_term(:feature, row.feature_id) {
        findings.get(row.feature_id) == Finding { outcome: row.outcome, remark: row.remark }
      }
    }
}

// Refuses a form that doesn't make sense, with a message for the field that's at fault.
pub fn notes_of(db: State, form: EntryForm) -> Notes {
  claim succeeds == makes_sense(db, form)
  claim if succeeds { says_what_was_entered(db, result, form) }

  from_id = chosen(db, :kind, form.from_id, "from_id")
  program_id = chosen(db, :program, form.program_id, "program_id")
  to_id = chosen(db, :kind, form.to_id, "to_id")
  if from_id == to_id {
    fail calls.invalid(
      "Choose a different kind from the one that you started with.",
      field: "to_id",
    )
  }

  findings = findings_of(db, form.findings)
  Notes { program_id, from_id, to_id, findings, method: form.method, test_file: form.test_file }
}

fn chosen(db: State, category: Category, choice: Text?, field: Str) -> Text {
  if choice is some(id) and db.has_term(category, id) { return id }
  fail calls.invalid("Choose a {category.name} that's in the catalogue.", field: field)
}

fn findings_of(db: State, rows: [FormFinding]) -> Map<Text, Finding> {
  claim succeeds == has_no_repeats(db, rows)
  claim if succeeds { are_the_tested_rows(db, result, rows) }

  var findings = Map<Text, Finding>()
  for done, FormFinding { feature_id, outcome, remark } in rows {
    invariant has_no_repeats(db, rows[..done]) and are_the_tested_rows(db, findings, rows[..done])
    invariant every row in rows[..done] {
      findings.has(row.feature_id) == db.has_term(:feature, row.feature_id)
    }

    // The form no longer shows a feature that has been removed, so she couldn't unmark it.
    if not db.has_term(:feature, feature_id) { continue }
    if findings.has(feature_id) { fail calls.invalid("Give each feature just one result.") }
    findings[feature_id] = Finding { outcome, remark }
  }

  findings.retain((_, finding) => finding.outcome != :untested)
  findings
}
