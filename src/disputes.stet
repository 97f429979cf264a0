// Weighs each entry against the other tests of its conversion. Its "kept" is disputed while another
// entry's loss counts for the same starting kind, program and target.
import ./entry { Conversion, Entry }
import ./promises
import ./state { State }
import ./survival { Evidence }

// `disputed` has the features' ids.
pub data Weighed { entry: Entry, disputed: List<Text> }

// Every entry, by its id.
pub type Entries = Map<Text, Weighed>

pub fn Weighed.evidence(self, feature_id: Str) -> Evidence {
  match @entry.notes.outcome(feature_id) {
    :kept => if @disputed.any(it => it == feature_id) { :disputed } else { :kept }
    :lost => :lost
    :untested => :untested
  }
}

pub fn weigh_all(db: State) -> Entries {
  claim promises.is_copy_of(db, result)

  saved = db.entries.all().to_map()
  losses = counted_losses(saved)
  var weighed = Entries()
  for id, it in saved {
    invariant every key: Text {
      identical(weighed.get(key)?.entry, if _rest.has(key) { none } else { saved.get(key) })
    }

    invariant every key, done in weighed {
      every feature_id: Text {
        done.disputed.has(feature_id)
          == (done.entry.notes.outcome(feature_id) == :kept
            and lists(losses, done.entry.notes.conversion(), feature_id, key))
      }
    }

    disputed = if losses.get(it.notes.conversion()) is some(lost) {
      lost.keys().filter(feature_id => {
        it.notes.outcome(feature_id) == :kept and is_lost_by_another(lost, feature_id, id)
      })
    } else {
      []
    }

    weighed[id] = Weighed { entry: it, disputed }
  }

  prove every id, it in weighed {
    every feature_id: Text {
      it.disputed.has(feature_id) == promises.is_disputed(db, id, feature_id)
    }
  } by {
    disputed_if_lost(db, saved, id, it.entry, feature_id)
  }

  weighed
}

// Which entries' loss of a feature counts. An edited entry may now keep what it lost, and doesn't
// dispute itself.
type Losers = just(id: Text) | several

// By the feature's id.
type Lost = Map<Text, Losers>

fn is_lost_by_another(lost: Lost, feature_id: Str, id: Str) -> Bool {
  match lost.get(feature_id) {
    none => false
    some(:just(loser_id)) => loser_id != id
    some(:several) => true
  }
}

fn counted_losses(saved: Map<Text, Entry>) -> Map<Conversion, Lost> {
  claim every conversion: Conversion {
    every feature_id: Text {
      every id: Text {
        lists(result, conversion, feature_id, id)
          == any key, it in saved { key != id and it.lost_in(conversion).has(feature_id) }
      }
    }
  }

  var losses = Map<Conversion, Lost>()
  for loser_id, it in saved {
    invariant every conversion: Conversion {
      every feature_id: Text {
        every id: Text {
          lists(losses, conversion, feature_id, id) == any key, done in saved {
            not _rest.has(key) and key != id and done.lost_in(conversion).has(feature_id)
          }
        }
      }
    }

    if it.losses() is some(lost) {
      add_losses(edit losses.get_or_insert(lost.conversion, Lost()), loser_id, lost.feature_ids)
    }
  }

  losses
}

fn add_losses(edit lost: Lost, loser_id: Str, feature_ids: [Text]) {
  claim every feature_id: Text {
    every id: Text {
      is_lost_by_another(lost, feature_id, id)
        == (is_lost_by_another(old lost, feature_id, id)
          or (id != loser_id and feature_ids.has(feature_id)))
    }
  }

  for feature_id in feature_ids {
    is_shared = is_lost_by_another(lost, feature_id, loser_id)
    lost[feature_id] = if is_shared { :several } else { :just(loser_id) }
  }
}

spec fn lists(
  losses: Map<Conversion, Lost>,
  conversion: Conversion,
  feature_id: Str,
  id: Str,
) -> Bool {
  losses.get(conversion) is some(lost) and is_lost_by_another(lost, feature_id, id)
}

proof fn disputed_if_lost(
  db: State,
  saved: Map<Text, Entry>,
  id: Str,
  mine: Entry,
  feature_id: Str,
) {
  require every key: Text { identical(saved.get(key), db.entries.row(key)) }
  require identical(saved.get(id), some(mine))
  claim promises.is_disputed(db, id, feature_id)
    == (mine.notes.outcome(feature_id) == :kept and any key, it in saved {
      key != id and it.lost_in(mine.notes.conversion()).has(feature_id)
    })
}
