// Reading entries: the list of them all, and one in full.
import fields
import server/backend { User }
import ./access { EntryAction }
import ./account
import ./catalogue
import ./entry { Action, Conversion, Entry, Notes, Outcome, Status, Version }
import ./promises
import ./state { State }

pub type Standing = confirmed | waiting | objected | withdrawn

// An entry as a list shows it.
pub data Summary {
  key id: Text,
  from: Text,
  program: Text,
  to: Text,
  standing: Standing,
  kept: Int,
  lost: Int,
  authors: Text,
  changed: Moment,
}

pub Summary is fields.Fields

pub data FeatureResult { key id: Text, name: Text, outcome: Outcome, remark: Text }
pub data Happening { key version: Int, who: Text, at: Moment, action: Action }

// Another entry for the same conversion, and the features that one keeps and the other loses.
pub data Rival { summary: Summary, disputed: List<Text> }

// An entry's losses that still count though it isn't confirmed. They may be for another conversion
// than it has now.
pub data HeldLosses { from: Text, program: Text, to: Text, features: List<Text> }

pub data FullEntry {
  version: Version,
  summary: Summary,
  runs_on: Text,
  method: Text,
  test_file: Text,
  results: List<FeatureResult>,  // for every feature in the catalogue
  history: List<Happening>,      // newest first
  rivals: List<Rival>,
  held_losses: HeldLosses?,
  is_mine: Bool,
  allowed: List<EntryAction>,
}

export query list(_: User, db: State) -> List<Summary> {
  db.entries.all().map(row => summary_of(db, row.key(), row.value()))
}

export query one(user: User, db: State, id: Text) -> FullEntry {
  saved = access.entry_to_read(db, id)
  FullEntry {
    version: Version { id, number: saved.version },
    summary: summary_of(db, id, saved),
    runs_on: db.terms.get(saved.notes.program_id)?.wording.detail else "",
    method: saved.notes.method,
    test_file: saved.notes.test_file,
    results: results_of(db, saved.notes),
    history: db.history.all().under(id).reversed().map(row => happening(db, id, row.key().1)),
    rivals: others_for(db, id, saved.notes).map(it => rival(db, saved.notes, it)),
    held_losses: saved.held_losses.map(it => HeldLosses {
      from: db.term_name(it.conversion.from_id),
      program: db.term_name(it.conversion.program_id),
      to: db.term_name(it.conversion.to_id),
      features: it.feature_ids.map(feature_id => db.term_name(feature_id)).sorted(),
    }),
    is_mine: saved.authors.has(user.id),
    allowed: EntryAction.all.filter(
      it => access.entry_refusal(user.id, user.role, saved, it) is none
    ),
  }
}

pub fn summary_of(db: State, id: Str, saved: Entry) -> Summary {
  notes = saved.notes
  Summary {
    id,
    from: db.term_name(notes.from_id),
    program: db.term_name(notes.program_id),
    to: db.term_name(notes.to_id),
    standing: standing_of(saved.status),
    kept: notes.findings.count((_, it) => it.outcome == :kept),
    lost: notes.findings.count((_, it) => it.outcome == :lost),
    authors: saved.authors.map(author_id => account.name_of(db, author_id)).join(", "),
    changed: happening(db, id, saved.version).at,
  }
}

pub table standing_of(status: Status) -> Standing {
  :confirmed(_) => :confirmed
  :waiting      => :waiting
  :objected     => :objected
  :withdrawn    => :withdrawn
}

// What made this version of an entry.
pub fn happening(db: State, id: Str, version: Int) -> Happening {
  event = db.history.get((id, version)) else panic("every version is in the history")
  Happening { version, who: account.name_of(db, event.user_id), at: event.at, action: event.action }
}

fn results_of(db: State, notes: Notes) -> List<FeatureResult> {
  catalogue.terms_in(db, :feature).map(feature => FeatureResult {
    id: feature.id,
    name: feature.wording.name,
    outcome: notes.outcome(feature.id),
    remark: notes.findings.get(feature.id)?.remark else "",
  })
}

// Another test of a conversion, and the ids of the features whose loss counts for that.
pub data OtherTest { id: Text, entry: Entry, lost: List<Text> }

// The other entries for the conversion in these notes, along with any that has been edited to
// another but whose losses still count for this one. None is withdrawn.
pub fn others_for(db: State, id: Str, notes: Notes) -> List<OtherTest> {
  claim every other_id: Text { lists_losses_of(db, id, notes, other_id, result) }
  claim every it in result { has_just_counted_losses(db, id, notes, it) }

  conversion = notes.conversion()
  var others = List<OtherTest>()
  for row in db.entries.all_with_key(it => it.term, notes.from_id) {
    invariant every other_id: Text {
      _rest.rows_left().has(other_id) or lists_losses_of(db, id, notes, other_id, others)
    }

    invariant every it in others { has_just_counted_losses(db, id, notes, it) }

    // A collection asks this for hundreds of steps, so only a rival is copied.
    if row.key() == id or not row.read(it => is_test_of(it, conversion)) { continue }
    other = row.value()
    others.push(OtherTest { id: row.key(), lost: other.lost_in(conversion), entry: other })
  }

  others
}

fn is_test_of(saved: Entry, conversion: Conversion) -> Bool {
  saved.status is not :withdrawn
    and (saved.notes.conversion() == conversion or saved.held_losses?.conversion == conversion)
}

spec fn lists_losses_of(
  db: State,
  id: Str,
  notes: Notes,
  other_id: Str,
  others: [OtherTest],
) -> Bool {
  every feature_id: Text {
    if other_id != id
        and db.entries.row(other_id) is some(other)
        and promises.loss_counts(other, notes, feature_id) {
      any it in others { it.id == other_id and it.lost.has(feature_id) }
    }
  }
}

spec fn has_just_counted_losses(db: State, id: Str, notes: Notes, test: OtherTest) -> Bool {
  test.id != id
    and db.entries.row(test.id) is some(other)
    and every feature_id in test.lost { promises.loss_counts(other, notes, feature_id) }
}

// The features that one keeps and the other loses. The other's notes are only compared if it
// `is_heeded`, but its counted losses always are.
pub fn OtherTest.disagrees_about(self, db: State, notes: Notes, is_heeded: Bool) -> List<Text> {
  claim every id in @lost {
    if notes.outcome(id) == :kept { result.has(db.term_name(id)) }
  }

  is_compared = is_heeded and @entry.notes.conversion() == notes.conversion()
  disputed = notes.findings.keys().filter(feature_id => {
    (mine, theirs) = (notes.outcome(feature_id), @entry.notes.outcome(feature_id))
    (mine == :kept and @lost.has(feature_id))
      or (is_compared and theirs != :untested and theirs != mine)
  })

  disputed.map(feature_id => db.term_name(feature_id)).sorted()
}

fn rival(db: State, notes: Notes, other: OtherTest) -> Rival {
  Rival {
    summary: summary_of(db, other.id, other.entry),
    disputed: other.disagrees_about(db, notes, is_heeded: true),
  }
}
