// Reading entries: the list of them all, and one in full.
import fields
import server/backend { User }
import ./access { EntryAction }
import ./account
import ./catalogue
import ./entry { Action, Entry, Notes, Outcome, Status, Version }
import ./promises
import ./state { State }

pub type Standing = confirmed | waiting | objected | withdrawn

// An entry as a list shows it.
pub data Summary {
  key id: Text,
  from: Text,
  program: Text,
  to: Text,
  standing: Standing,
  kept: Int,
  lost: Int,
  authors: Text,
  changed: Moment,
}

pub Summary is fields.Fields

pub data FeatureResult { key id: Text, name: Text, outcome: Outcome, remark: Text }
pub data Happening { key version: Int, who: Text, at: Moment, action: Action }

// Another entry for the same conversion, and the features that one keeps and the other loses.
pub data Rival { summary: Summary, disputed: List<Text> }

pub data FullEntry {
  version: Version,
  summary: Summary,
  runs_on: Text,
  method: Text,
  test_file: Text,
  results: List<FeatureResult>,  // for every feature in the catalogue
  history: List<Happening>,      // newest first
  rivals: List<Rival>,
  is_mine: Bool,
  allowed: List<EntryAction>,
}

export query list(_: User, db: State) -> List<Summary> {
  db.entries.all().map(row => summary_of(db, row.key(), row.value()))
}

export query one(user: User, db: State, id: Text) -> FullEntry {
  saved = access.entry_to_read(db, id)
  FullEntry {
    version: Version { id, number: saved.version },
    summary: summary_of(db, id, saved),
    runs_on: db.terms.get(saved.notes.program_id)?.wording.detail else "",
    method: saved.notes.method,
    test_file: saved.notes.test_file,
    results: results_of(db, saved.notes),
    history: db.history.all().under(id).reversed().map(row => happening(db, id, row.key().1)),
    rivals: rivals_of(db, id, saved.notes),
    is_mine: saved.authors.has(user.id),
    allowed: EntryAction.all.filter(
      it => access.entry_refusal(user.id, user.role, saved, it) is none
    ),
  }
}

pub fn summary_of(db: State, id: Str, saved: Entry) -> Summary {
  notes = saved.notes
  Summary {
    id,
    from: db.term_name(notes.from_id),
    program: db.term_name(notes.program_id),
    to: db.term_name(notes.to_id),
    standing: standing_of(saved.status),
    kept: notes.findings.count((_, it) => it.outcome == :kept),
    lost: notes.findings.count((_, it) => it.outcome == :lost),
    authors: saved.authors.map(author_id => account.name_of(db, author_id)).join(", "),
    changed: happening(db, id, saved.version).at,
  }
}

pub table standing_of(status: Status) -> Standing {
  :confirmed(_) => :confirmed
  :waiting      => :waiting
  :objected     => :objected
  :withdrawn    => :withdrawn
}

// What made this version of an entry.
pub fn happening(db: State, id: Str, version: Int) -> Happening {
  event = db.history.get((id, version)) else panic("every version is in the history")
  Happening { version, who: account.name_of(db, event.user_id), at: event.at, action: event.action }
}

fn results_of(db: State, notes: Notes) -> List<FeatureResult> {
  catalogue.terms_in(db, :feature).map(feature => FeatureResult {
    id: feature.id,
    name: feature.wording.name,
    outcome: notes.outcome(feature.id),
    remark: notes.findings.get(feature.id)?.remark else "",
  })
}

pub fn rivals_of(db: State, id: Str, notes: Notes) -> List<Rival> {
  proved require db.entries.row(id) is some(saved) and identical(saved.notes, notes)
  claim every other_id: Text { lists_contradictions(db, id, other_id, result) }

  conversion = notes.conversion()
  var rivals = List<Rival>()
  for row in db.entries.all_with_key(it => it.term, notes.from_id) {
    invariant every other_id: Text {
      _rest.rows_left().has(other_id) or lists_contradictions(db, id, other_id, rivals)
    }

    // A collection asks this for hundreds of steps, so only a rival is copied.
    if row.read(it => it.notes.conversion() != conversion) { continue }
    (other_id, other) = (row.key(), row.value())
    if other_id == id or other.status is :withdrawn { continue }
    disputed = notes.findings.keys().filter(feature_id => {
      theirs = other.notes.outcome(feature_id)
      theirs != :untested and theirs != notes.outcome(feature_id)
    })

    names = disputed.map(feature_id => db.term_name(feature_id))
    rivals.push(Rival { summary: summary_of(db, other_id, other), disputed: names.sorted() })
  }

  rivals
}

// If the other entry lost a feature that this one kept, a confirmed rival disputes that feature.
spec fn lists_contradictions(db: State, id: Str, other_id: Str, rivals: [Rival]) -> Bool {
  every feature_id: Text {
    if promises.is_contradicted(db, id, other_id, feature_id) {
      any it in rivals {
        it.summary.standing == :confirmed and it.disputed.has(db.term_name(feature_id))
      }
    }
  }
}
