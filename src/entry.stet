// An entry records one test: a program turned one kind of document into another, and these features
// survived. These are its saved types.
import ./required_text { Method }

pub type Outcome = kept | lost | untested

pub type Remark = Text where it.char_count() <= 200, "Keep a remark to 200 characters."
pub type Comment = Text where it.char_count() <= 1_000, "Keep this to 1,000 characters."

pub data Finding { outcome: Outcome, remark: Remark = "" }

// All that an entry says. A change to any of it is an edit.
pub data Notes {
  program_id: Text,
  from_id: Text,
  to_id: Text,
  findings: Map<Text, Finding>,  // by the feature's id
  method: Method,
  test_file: Remark = "",
} where from_id != to_id

pub fn Notes.outcome(self, feature_id: Str) -> Outcome {
  // Silence about a feature never counts as keeping it.
  claim if @findings.get(feature_id) is some(finding) {
    result == finding.outcome
  } else {
    result == :untested
  }

  @findings.get(feature_id)?.outcome else :untested
}

pub spec fn Notes.uses(self, term_id: Str) -> Bool {
  term_id == @program_id or term_id == @from_id or term_id == @to_id or @findings.has(term_id)
}

pub fn Notes.term_ids(self) -> List<Text> { @findings.keys() + [@program_id, @from_id, @to_id] }

// Entries that share this are tests of the same thing, whatever their methods.
pub data Conversion { from_id: Text, program_id: Text, to_id: Text }

pub fn Notes.conversion(self) -> Conversion {
  Conversion { from_id: @from_id, program_id: @program_id, to_id: @to_id }
}

// The features that a test of one conversion lost.
pub data Losses { conversion: Conversion, feature_ids: List<Text> }

spec fn Losses.uses(self, term_id: Str) -> Bool {
  Conversion { from_id, program_id, to_id } = @conversion
  term_id == program_id or term_id == from_id or term_id == to_id or @feature_ids.has(term_id)
}

fn Losses.term_ids(self) -> List<Text> {
  @feature_ids + [@conversion.program_id, @conversion.from_id, @conversion.to_id]
}

pub fn Notes.losses(self) -> Losses? {
  claim every id: Text {
    (@outcome(id) == :lost) == (result is some(lost) and lost.feature_ids.has(id))
  }

  claim if result is some(lost) { lost.conversion == @conversion() }

  var feature_ids = List<Text>()
  for id, finding in @findings {
    if finding.outcome == :lost { feature_ids.push(id) }
  }

  if feature_ids.is_empty() { none } else { Losses { conversion: @conversion(), feature_ids } }
}

pub type Status = waiting | confirmed(by: Text) | objected | withdrawn

pub data Entry {
  notes: Notes,
  authors: List<Text>,  // The ids of whoever wrote it, and of everyone who has edited it since.
  status: Status = :waiting,
  version: Int = 1,  // This goes up with each change, to its notes or its status.

  // What it lost when it was last confirmed, if it has been edited or objected to since.
  held_losses: Losses? = none,
} where not is_self_confirmed(status, authors)

fn is_self_confirmed(status: Status, authors: [Text]) -> Bool {
  status is :confirmed(tester_id) and authors.has(tester_id)
}

// Those of its losses that count against other entries.
pub fn Entry.losses(self) -> Losses? {
  match @status {
    :confirmed(_) => @notes.losses()
    :waiting | :objected => @held_losses
    :withdrawn => none
  }
}

// The ids of the features whose loss counts for this conversion.
pub fn Entry.lost_in(self, conversion: Conversion) -> List<Text> {
  if @losses() is some(lost) and lost.conversion == conversion { lost.feature_ids } else { [] }
}

// A loss would stop counting if its terms left the catalogue, so they're in use too.
pub spec fn Entry.uses(self, term_id: Str) -> Bool {
  @notes.uses(term_id) or (@held_losses is some(held) and held.uses(term_id))
}

pub fn Entry.term_ids(self) -> List<Text> { @notes.term_ids() + (@held_losses?.term_ids() else []) }

// An entry as it was at some time.
pub data Version { id: Text, number: Int }

// An edit keeps the notes as they read then, since a term that it dropped may be removed later.
pub type Action =
  | wrote
  | edited(before: Text, after: Text)
  | confirmed(comment: Text)
  | objected(reason: Text)
  | withdrew(reason: Text)
  | restored

// What made one version of an entry.
pub data Event { user_id: Text, at: Moment, action: Action }
