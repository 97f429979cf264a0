// Weighs each entry against the other tests of its conversion. Its "kept" is disputed while a
// confirmed entry with the same starting kind, program and target says "lost".
import ./entry { Conversion, Entry }
import ./promises
import ./state { State }
import ./survival { Evidence }

// `disputed` has the features' ids.
pub data Weighed { entry: Entry, disputed: List<Text> }

// Every entry, by its id.
pub type Entries = Map<Text, Weighed>

pub fn Weighed.evidence(self, feature_id: Str) -> Evidence {
  match @entry.notes.outcome(feature_id) {
    :kept => if @disputed.any(it => it == feature_id) { :disputed } else { :kept }
    :lost => :lost
    :untested => :untested
  }
}

pub fn weigh_all(db: State) -> Entries {
  claim promises.is_copy_of(db, result)

  saved = db.entries.all().to_map()
  losses = confirmed_losses(saved)
  var weighed = Entries()
  for id, it in take saved {
    lost = losses.get(it.notes.conversion())?.keys() else []
    disputed = lost.filter(feature_id => it.notes.outcome(feature_id) == :kept)
    weighed[id] = Weighed { entry: it, disputed }
  }

  weighed
}

// The features that any confirmed test of each conversion has lost.
fn confirmed_losses(saved: Map<Text, Entry>) -> Map<Conversion, Set<Text>> {
  var losses = Map<Conversion, Set<Text>>()
  for _, it in saved {
    if it.status is not :confirmed(_) { continue }
    edit lost = losses.get_or_insert(it.notes.conversion(), Set())
    for feature_id, finding in it.notes.findings {
      if finding.outcome == :lost { lost.add(feature_id) }
    }
  }

  losses
}
