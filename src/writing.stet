// Writing an entry, and editing one.
import calls { Edit }
import server/backend { Tx, User }
import ./access
import ./entry { Entry, Notes }
import ./entry_form { EntryForm, form_of, notes_of }
import ./state { State }

export query form(_: User, db: State, id: Text) -> EntryForm {
  form_of(access.entry_to_read(db, id).notes)
}

export mutation add(edit db: State, edit tx: Tx, form: EntryForm) -> Text {
  access.check_tester(tx.role)
  id = tx.new_id()
  if db.entries.has(id) { panic("a new id isn't in use") }
  db.save_version(tx, id, Entry { notes: notes_of(db, form), authors: [tx.user_id] }, :wrote)
  id
}

export mutation update(
  edit db: State,
  edit tx: Tx,
  id: Text,
  change: Edit<EntryForm>,
) -> EntryForm {
  saved = access.entry_to_change(db, tx.user_id, tx.role, id, :revise)
  notes = notes_of(db, change.over(form_of(saved.notes)))

  // Saving the form as it was mustn't cost the entry its confirmation.
  if notes == saved.notes { return form_of(saved.notes) }

  var authors = copy saved.authors
  if not authors.has(tx.user_id) { authors.push(tx.user_id) }
  edited = Entry { notes, authors, status: :waiting, version: saved.version + 1 }
  db.save_version(tx, id, edited, :edited(as_text(db, saved.notes), as_text(db, notes)))
  form_of(notes)
}

// The history compares two of these to show what an edit changed.
fn as_text(db: State, notes: Notes) -> Text {
  var lines: List<Text> = [
    "From: {db.term_name(notes.from_id)}",
    "Program: {db.term_name(notes.program_id)}",
    "To: {db.term_name(notes.to_id)}",
  ]

  findings = notes.findings.map((feature_id, finding) => {
    remark = if finding.remark.is_empty() { "" } else { " ({finding.remark})" }
    "{db.term_name(feature_id)}: {finding.outcome.name}{remark}"
  })

  lines.append(findings.sorted())
  if not notes.test_file.is_empty() { lines.push("Test file: {notes.test_file}") }
  lines.push("Method: {notes.method}")
  lines.join("\n")
}
