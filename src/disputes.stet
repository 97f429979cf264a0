// Weighs each entry against the other tests of its conversion. Its "kept" is disputed while a
// confirmed entry with the same starting kind, program and target says "lost".
import ./entry { Conversion, Entry, Notes }
import ./promises
import ./state { State }
import ./survival { Evidence }

// `disputed` has the features' ids.
pub data Weighed { entry: Entry, disputed: List<Text> }

// Every entry, by its id.
pub type Entries = Map<Text, Weighed>

pub fn Weighed.evidence(self, feature_id: Str) -> Evidence {
  match @entry.notes.outcome(feature_id) {
    :kept => if @disputed.any(it => it == feature_id) { :disputed } else { :kept }
    :lost => :lost
    :untested => :untested
  }
}

pub fn weigh_all(db: State) -> Entries {
  claim promises.is_copy_of(db, result)

  saved = db.entries.all().to_map()
  losses = confirmed_losses(saved)
  var weighed = Entries()
  for id, it in saved {
    invariant every key: Text {
      identical(weighed.get(key)?.entry, if _rest.has(key) { none } else { saved.get(key) })
    }

    invariant every _, done in weighed {
      every feature_id: Text {
        done.disputed.has(feature_id)
          == (done.entry.notes.outcome(feature_id) == :kept
            and lists(losses, done.entry.notes.conversion(), feature_id))
      }
    }

    lost = losses.get(it.notes.conversion())?.keys() else []
    disputed = lost.filter(feature_id => it.notes.outcome(feature_id) == :kept)
    weighed[id] = Weighed { entry: it, disputed }
  }

  prove every id, it in weighed {
    every feature_id: Text {
      it.disputed.has(feature_id) == promises.is_disputed(db, id, feature_id)
    }
  } by {
    disputed_if_lost(db, saved, id, it.entry, feature_id)
  }

  weighed
}

// The features that any confirmed test of each conversion has lost.
fn confirmed_losses(saved: Map<Text, Entry>) -> Map<Conversion, Set<Text>> {
  claim every conversion: Conversion {
    every feature_id: Text {
      lists(result, conversion, feature_id)
        == any _, it in saved { has_lost(it, conversion, feature_id) }
    }
  }

  var losses = Map<Conversion, Set<Text>>()
  for _, it in saved {
    invariant every conversion: Conversion {
      every feature_id: Text {
        lists(losses, conversion, feature_id)
          == any id, done in saved { not _rest.has(id) and has_lost(done, conversion, feature_id) }
      }
    }

    if it.status is :confirmed(_) {
      add_losses(edit losses.get_or_insert(it.notes.conversion(), Set()), it.notes)
    }
  }

  losses
}

fn add_losses(edit lost: Set<Text>, notes: Notes) {
  claim every id: Text {
    lost.has(id) == ((old lost).has(id) or notes.outcome(id) == :lost)
  }

  for id, finding in notes.findings {
    if finding.outcome == :lost { lost.add(id) }
  }
}

spec fn lists(losses: Map<Conversion, Set<Text>>, conversion: Conversion, feature_id: Str) -> Bool {
  losses.get(conversion) is some(lost) and lost.has(feature_id)
}

spec fn has_lost(saved: Entry, conversion: Conversion, feature_id: Str) -> Bool {
  saved.status is :confirmed(_)
    and saved.notes.conversion() == conversion
    and saved.notes.outcome(feature_id) == :lost
}

proof fn disputed_if_lost(
  db: State,
  saved: Map<Text, Entry>,
  id: Str,
  mine: Entry,
  feature_id: Str,
) {
  require every key: Text { identical(saved.get(key), db.entries.row(key)) }
  require identical(saved.get(id), some(mine))
  claim promises.is_disputed(db, id, feature_id)
    == (mine.notes.outcome(feature_id) == :kept
      and any _, it in saved { has_lost(it, mine.notes.conversion(), feature_id) })
}
