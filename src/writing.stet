// Writing an entry, and editing one.
import calls { Edit }
import server/backend { Tx, User }
import ../share/words { has_words }
import ./access
import ./entry { Entry, Notes }
import ./entry_form { EntryForm, form_of, notes_of }
import ./promises
import ./required_text { refuse_blank }
import ./roles { Role }
import ./state { State }

export query form(_: User, db: State, id: Text) -> EntryForm {
  form_of(access.entry_to_read(db, id).notes)
}

export mutation add(edit db: State, edit tx: Tx, form: EntryForm) -> Text {
  claim succeeds
    == (tx.role >= Role.tester.rank()
      and entry_form.makes_sense(old db, form)
      and has_words(form.method))
  claim if succeeds {
    (old db).entries.row(result) is none
      and db.entries.row(result) is some(added)
      and entry_form.says_what_was_entered(old db, added.notes, form)
      and (added.status == :waiting and added.authors == [tx.user_id])
      and db.adds_just_a_version(old db, tx, result, :wrote)
  }

  access.check_tester(tx.role)
  refuse_blank(:method, form.method)
  id = tx.new_id()
  if db.entries.has(id) { panic("a new id isn't in use") }
  db.save_version(tx, id, Entry { notes: notes_of(db, form), authors: [tx.user_id] }, :wrote)
  id
}

export mutation update(
  edit db: State,
  edit tx: Tx,
  id: Text,
  change: Edit<EntryForm>,
) -> EntryForm {
  // Any tester can edit an entry that isn't withdrawn, if nobody else has since her form was
  // filled.
  claim succeeds
    == (tx.role >= Role.tester.rank()
      and (old db).entries.row(id) is some(was)
      and was.status != :withdrawn
      and typed_over(change, was.notes) is some(typed)
      and entry_form.makes_sense(old db, typed)
      and (typed.method == was.notes.method or has_words(typed.method)))

  // What she typed is saved, and unless it's what the entry said already, it awaits confirmation.
  claim if succeeds {
    (old db).entries.row(id) is some(was)
      and db.entries.row(id) is some(now)
      and typed_over(change, was.notes) is some(typed)
      and entry_form.says_what_was_entered(old db, now.notes, typed)
      and if now.notes == was.notes {
        identical(db, old db)
      } else {
        now.status == :waiting and db.entries.differs_only_at((old db).entries, id)
      }
  }

  claim if succeeds { promises.lifts_no_dispute(old db, db, id) }

  saved = access.entry_to_change(db, tx.user_id, tx.role, id, :revise)
  notes = notes_of(db, change.over(form_of(saved.notes)))
  if notes.method != saved.notes.method { refuse_blank(:method, notes.method) }

  // Saving the form as it was mustn't cost the entry its confirmation.
  if notes == saved.notes { return form_of(saved.notes) }

  var authors = copy saved.authors
  if not authors.has(tx.user_id) { authors.push(tx.user_id) }
  edited = Entry { ..saved, notes, authors, status: :waiting, version: saved.version + 1 }
  db.save_version(tx, id, edited, :edited(as_text(db, saved.notes), as_text(db, notes)))
  form_of(notes)
}

// Only claims call this. It returns none if the form was filled from other notes than these.
fn typed_over(change: Edit<EntryForm>, notes: Notes) -> EntryForm? {
  change.over(form_of(notes)) catch _ { return none }
}

// The history compares two of these to show what an edit changed.
fn as_text(db: State, notes: Notes) -> Text {
  var lines: List<Text> = [
    "From: {db.term_name(notes.from_id)}",
    "Program: {db.term_name(notes.program_id)}",
    "To: {db.term_name(notes.to_id)}",
  ]

  findings = notes.findings.map((feature_id, finding) => {
    remark = if finding.remark.is_empty() { "" } else { " ({finding.remark})" }
    "{db.term_name(feature_id)}: {finding.outcome.name}{remark}"
  })

  lines.append(findings.sorted())
  if not notes.test_file.is_empty() { lines.push("Test file: {notes.test_file}") }
  lines.push("Method: {notes.method}")
  lines.join("\n")
}
