// What the other tests of a conversion say of an entry. All of it is worked out here, by the
// features' ids. Another test can bear on one of an entry's features in three ways:
// - It *disputes* the feature if the entry keeps it, and the other test's loss of it counts. Only
//   this affects chains, plans and runs.
// - It *disagrees* if one of the two keeps the feature and the other loses it, whichever way round.
//   Every dispute is a disagreement too.
// - It *adds a loss* if the entry leaves the feature untested, and the other test's loss counts.
//
// `weigh_all` finds every entry's disputes in one pass, since a search needs them all.
// `other_tests` is for telling someone about one entry, and about which tests say what.
import ./entry { Conversion, Entry, Notes }
import ./promises
import ./state { State }
import ./survival { Evidence }

// ## Every entry's disputes

pub data Weighed { entry: Entry, disputed_ids: List<Text> }

// Every entry, by its id.
pub type Entries = Map<Text, Weighed>

pub fn Weighed.evidence(self, feature_id: Str) -> Evidence {
  match @entry.notes.outcome(feature_id) {
    :kept => if @disputed_ids.any(it => it == feature_id) { :disputed } else { :kept }
    :lost => :lost
    :untested => :untested
  }
}

pub fn weigh_all(db: State) -> Entries {
  claim promises.is_copy_of(db, result)

  saved = db.entries.all().to_map()
  losses = counted_losses(saved)
  var weighed = Entries()
  for id, it in saved {
    invariant every key: Text {
      identical(weighed.get(key)?.entry, if _rest.has(key) { none } else { saved.get(key) })
    }

    invariant every key, done in weighed {
      every feature_id: Text {
        done.disputed_ids.has(feature_id)
          == (done.entry.notes.outcome(feature_id) == :kept
            and lists(losses, done.entry.notes.conversion(), feature_id, key))
      }
    }

    disputed_ids = if losses.get(it.notes.conversion()) is some(lost) {
      lost.keys().filter(feature_id => {
        it.notes.outcome(feature_id) == :kept and has_loser_besides(lost, feature_id, id)
      })
    } else {
      []
    }

    weighed[id] = Weighed { entry: it, disputed_ids }
  }

  prove every id, it in weighed {
    every feature_id: Text {
      it.disputed_ids.has(feature_id) == promises.is_disputed(db, id, feature_id)
    }
  } by {
    disputed_if_lost(db, saved, id, it.entry, feature_id)
  }

  weighed
}

// Which entries' loss of a feature counts. An edited entry may now keep what it lost, and doesn't
// dispute itself.
type Losers = just(id: Text) | several

// By the feature's id.
type Lost = Map<Text, Losers>

fn has_loser_besides(lost: Lost, feature_id: Str, id: Str) -> Bool {
  match lost.get(feature_id) {
    none => false
    some(:just(loser_id)) => loser_id != id
    some(:several) => true
  }
}

fn counted_losses(saved: Map<Text, Entry>) -> Map<Conversion, Lost> {
  claim every conversion: Conversion {
    every feature_id: Text {
      every id: Text {
        lists(result, conversion, feature_id, id)
          == any key, it in saved { key != id and it.lost_in(conversion).has(feature_id) }
      }
    }
  }

  var losses = Map<Conversion, Lost>()
  for loser_id, it in saved {
    invariant every conversion: Conversion {
      every feature_id: Text {
        every id: Text {
          lists(losses, conversion, feature_id, id) == any key, done in saved {
            not _rest.has(key) and key != id and done.lost_in(conversion).has(feature_id)
          }
        }
      }
    }

    if it.losses() is some(lost) {
      add_losses(edit losses.get_or_insert(lost.conversion, Lost()), loser_id, lost.feature_ids)
    }
  }

  losses
}

fn add_losses(edit lost: Lost, loser_id: Str, feature_ids: [Text]) {
  claim every feature_id: Text {
    every id: Text {
      has_loser_besides(lost, feature_id, id)
        == (has_loser_besides(old lost, feature_id, id)
          or (id != loser_id and feature_ids.has(feature_id)))
    }
  }

  for feature_id in feature_ids {
    is_shared = has_loser_besides(lost, feature_id, loser_id)
    lost[feature_id] = if is_shared { :several } else { :just(loser_id) }
  }
}

spec fn lists(
  losses: Map<Conversion, Lost>,
  conversion: Conversion,
  feature_id: Str,
  id: Str,
) -> Bool {
  losses.get(conversion) is some(lost) and has_loser_besides(lost, feature_id, id)
}

proof fn disputed_if_lost(
  db: State,
  saved: Map<Text, Entry>,
  id: Str,
  mine: Entry,
  feature_id: Str,
) {
  require every key: Text { identical(saved.get(key), db.entries.row(key)) }
  require identical(saved.get(id), some(mine))
  claim promises.is_disputed(db, id, feature_id)
    == (mine.notes.outcome(feature_id) == :kept and any key, it in saved {
      key != id and it.lost_in(mine.notes.conversion()).has(feature_id)
    })
}

// ## One entry's other tests

// Another test of a conversion, and the ids of the features whose loss counts for that.
pub data OtherTest { id: Text, entry: Entry, lost_ids: List<Text> }

// The other entries for the conversion in these notes, along with any that has been edited to
// another but whose losses still count for this one. None is withdrawn.
pub fn other_tests(db: State, id: Str, notes: Notes) -> List<OtherTest> {
  claim every other_id: Text { lists_losses_of(db, id, notes, other_id, result) }
  claim every it in result { has_just_counted_losses(db, id, notes, it) }

  conversion = notes.conversion()
  var others = List<OtherTest>()
  for row in db.entries.all_with_key(it => it.term, notes.from_id) {
    invariant every other_id: Text {
      _rest.rows_left().has(other_id) or lists_losses_of(db, id, notes, other_id, others)
    }

    invariant every it in others { has_just_counted_losses(db, id, notes, it) }

    // A collection asks this for hundreds of steps, so only a match is copied.
    if row.key() == id or not row.read(it => is_test_of(it, conversion)) { continue }
    other = row.value()
    others.push(OtherTest { id: row.key(), lost_ids: other.lost_in(conversion), entry: other })
  }

  others
}

fn is_test_of(saved: Entry, conversion: Conversion) -> Bool {
  saved.status is not :withdrawn
    and (saved.notes.conversion() == conversion or saved.held_losses?.conversion == conversion)
}

spec fn lists_losses_of(
  db: State,
  id: Str,
  notes: Notes,
  other_id: Str,
  others: [OtherTest],
) -> Bool {
  every feature_id: Text {
    if other_id != id
        and db.entries.row(other_id) is some(other)
        and promises.loss_counts(other, notes, feature_id) {
      any it in others { it.id == other_id and it.lost_ids.has(feature_id) }
    }
  }
}

spec fn has_just_counted_losses(db: State, id: Str, notes: Notes, test: OtherTest) -> Bool {
  test.id != id
    and db.entries.row(test.id) is some(other)
    and every feature_id in test.lost_ids { promises.loss_counts(other, notes, feature_id) }
}

fn OtherTest.disputes(self, notes: Notes) -> List<Text> {
  claim every id: Text {
    result.has(id) == (@lost_ids.has(id) and notes.outcome(id) == :kept)
  }

  @lost_ids.filter(id => notes.outcome(id) == :kept)
}

// An entry's screen asks this. It goes by what the other test says now, confirmed or not, and by
// its counted losses.
pub fn OtherTest.disagreements(self, notes: Notes) -> List<Text> {
  disputed = @disputes(notes)
  if @entry.notes.conversion() != notes.conversion() { return disputed }
  disputed + notes.findings.keys().filter(id => {
    theirs = @entry.notes.outcome(id)
    theirs != :untested and theirs != notes.outcome(id) and not disputed.has(id)
  })
}

// A chain's warning asks this. It goes only by what a second tester has vouched for, which for a
// test that isn't confirmed now is just its counted losses.
fn OtherTest.confirmed_disagreements(self, notes: Notes) -> List<Text> {
  if @entry.status is :confirmed(_) { @disagreements(notes) } else { @disputes(notes) }
}

// The names in that warning, each once. They're in the tests' order, and then in their own.
pub fn names_to_warn_of(db: State, notes: Notes, others: [OtherTest]) -> List<Text> {
  claim every it in others { names_disputes_of(db, notes, it, result) }

  var names = List<Text>()
  for done, other in others {
    invariant every it in others[..done] { names_disputes_of(db, notes, it, names) }

    its_names = db.sorted_names(other.confirmed_disagreements(notes))
    names.append(its_names.filter(name => not names.has(name)))
  }

  names
}

spec fn names_disputes_of(db: State, notes: Notes, other: OtherTest, names: [Text]) -> Bool {
  every id in other.lost_ids {
    if notes.outcome(id) == :kept { names.has(db.term_name(id)) }
  }
}

pub fn OtherTest.added_losses(self, notes: Notes) -> List<Text> {
  @lost_ids.filter(id => notes.outcome(id) == :untested)
}
