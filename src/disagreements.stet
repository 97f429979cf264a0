// Describes disputes for those who have to settle them: which entries say what about which
// features.
import extra/text_order
import ./disputes { Entries }
import ./entries { Summary }
import ./entry { Conversion }
import ./state { State }

// The confirmed tests of one conversion that disagree. Features are given by their names.
pub data Disagreement { key conversion: Conversion, features: List<Text>, sides: List<Side> }
pub data Side { summary: Summary, kept: List<Text>, lost: List<Text> }

// `topics` has the ids of the disputed features to tell of, for each conversion.
pub fn about(db: State, saved: Entries, topics: Map<Conversion, Set<Text>>) -> List<Disagreement> {
  var sides = Map<Conversion, List<Side>>()
  for id, it in saved {
    if it.entry.status is not :confirmed(_) { continue }
    notes = it.entry.notes
    feature_ids = topics.get(notes.conversion()) else continue
    tested = notes.findings.keys().filter(feature_id => feature_ids.has(feature_id))
    if tested.is_empty() { continue }
    sides.get_or_insert(notes.conversion(), []).push(Side {
      summary: entries.summary_of(db, id, it.entry),
      kept: names(db, tested.filter(feature_id => notes.outcome(feature_id) == :kept)),
      lost: names(db, tested.filter(feature_id => notes.outcome(feature_id) == :lost)),
    })
  }

  topics.map((conversion, feature_ids) => Disagreement {
    conversion,
    features: names(db, feature_ids.keys()),
    sides: sides[conversion],
  })
}

fn names(db: State, feature_ids: [Text]) -> List<Text> {
  var listed = feature_ids.map(id => db.term_name(id))
  text_order.sort_by(edit listed, it => it)
  listed
}
