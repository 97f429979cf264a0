// Reading entries: the list of them all, and one in full.
import fields
import server/backend { User }
import ./access { EntryAction }
import ./account
import ./catalogue
import ./disputes { OtherTest }
import ./entry { Action, Entry, Notes, Outcome, Status, Version }
import ./state { State }

pub type Standing = confirmed | waiting | objected | withdrawn

// An entry as a list shows it.
pub data Summary {
  key id: Text,
  from: Text,
  program: Text,
  to: Text,
  standing: Standing,
  kept: Int,
  lost: Int,
  authors: Text,
  changed: Moment,
}

pub Summary is fields.Fields

pub data FeatureResult { key id: Text, name: Text, outcome: Outcome, remark: Text }
pub data Happening { key version: Int, who: Text, at: Moment, action: Action }

// Another test of the same conversion, whether or not it's confirmed. The field `disputed` keeps
// the name that it's sent under, but it names all that the two disagree about, and not just
// disputes.
pub data Rival { summary: Summary, disputed: List<Text> }

// An entry's losses that still count though it isn't confirmed. They may be for another conversion
// than it has now.
pub data HeldLosses { from: Text, program: Text, to: Text, features: List<Text> }

pub data FullEntry {
  version: Version,
  summary: Summary,
  runs_on: Text,
  method: Text,
  test_file: Text,
  results: List<FeatureResult>,  // for every feature in the catalogue
  history: List<Happening>,      // newest first
  rivals: List<Rival>,
  held_losses: HeldLosses?,
  is_mine: Bool,
  allowed: List<EntryAction>,
}

export query list(_: User, db: State) -> List<Summary> {
  db.entries.all().map(row => summary_of(db, row.key(), row.value()))
}

export query one(user: User, db: State, id: Text) -> FullEntry {
  saved = access.entry_to_read(db, id)
  FullEntry {
    version: Version { id, number: saved.version },
    summary: summary_of(db, id, saved),
    runs_on: db.terms.get(saved.notes.program_id)?.wording.detail else "",
    method: saved.notes.method,
    test_file: saved.notes.test_file,
    results: results_of(db, saved.notes),
    history: db.history.all().under(id).reversed().map(row => happening(db, id, row.key().1)),
    rivals: disputes.other_tests(db, id, saved.notes).map(it => rival(db, saved.notes, it)),
    held_losses: saved.held_losses.map(it => HeldLosses {
      from: db.term_name(it.conversion.from_id),
      program: db.term_name(it.conversion.program_id),
      to: db.term_name(it.conversion.to_id),
      features: db.sorted_names(it.feature_ids),
    }),
    is_mine: saved.authors.has(user.id),
    allowed: EntryAction.all.filter(
      it => access.entry_refusal(user.id, user.role, saved, it) is none
    ),
  }
}

pub fn summary_of(db: State, id: Str, saved: Entry) -> Summary {
  notes = saved.notes
  Summary {
    id,
    from: db.term_name(notes.from_id),
    program: db.term_name(notes.program_id),
    to: db.term_name(notes.to_id),
    standing: standing_of(saved.status),
    kept: notes.findings.count((_, it) => it.outcome == :kept),
    lost: notes.findings.count((_, it) => it.outcome == :lost),
    authors: saved.authors.map(author_id => account.name_of(db, author_id)).join(", "),
    changed: happening(db, id, saved.version).at,
  }
}

pub table standing_of(status: Status) -> Standing {
  :confirmed(_) => :confirmed
  :waiting      => :waiting
  :objected     => :objected
  :withdrawn    => :withdrawn
}

// What made this version of an entry.
pub fn happening(db: State, id: Str, version: Int) -> Happening {
  event = db.history.get((id, version)) else panic("every version is in the history")
  Happening { version, who: account.name_of(db, event.user_id), at: event.at, action: event.action }
}

fn results_of(db: State, notes: Notes) -> List<FeatureResult> {
  catalogue.terms_in(db, :feature).map(feature => FeatureResult {
    id: feature.id,
    name: feature.wording.name,
    outcome: notes.outcome(feature.id),
    remark: notes.findings.get(feature.id)?.remark else "",
  })
}

fn rival(db: State, notes: Notes, other: OtherTest) -> Rival {
  Rival {
    summary: summary_of(db, other.id, other.entry),
    disputed: db.sorted_names(other.disagreements(notes)),
  }
}
