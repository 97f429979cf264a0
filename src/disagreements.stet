// Describes the disputes that disputes.stet has found, for those who have to settle them: which
// entries say what about which features.
import extra/text_order
import ./disputes { Entries }
import ./entries { Summary }
import ./entry { Conversion }
import ./state { State }

// The tests of one conversion that disagree. Features are given by their names. A side that isn't
// confirmed has just what it lost when it last was.
pub data Disagreement { key conversion: Conversion, features: List<Text>, sides: List<Side> }
pub data Side { summary: Summary, kept: List<Text>, lost: List<Text> }

// `topics` has the ids of the disputed features to tell of, for each conversion.
pub fn about(db: State, saved: Entries, topics: Map<Conversion, Set<Text>>) -> List<Disagreement> {
  var sides = Map<Conversion, List<Side>>()
  for id, it in saved {
    (notes, losses) = (it.entry.notes, it.entry.losses())
    conversion = losses?.conversion else notes.conversion()
    feature_ids = topics.get(conversion) else continue
    lost = (losses?.feature_ids else []).filter(feature_id => feature_ids.has(feature_id))
    kept = feature_ids.keys().filter(feature_id => {
      it.entry.status is :confirmed(_) and notes.outcome(feature_id) == :kept
    })

    if kept.is_empty() and lost.is_empty() { continue }
    sides.get_or_insert(conversion, []).push(Side {
      summary: entries.summary_of(db, id, it.entry),
      kept: names(db, kept),
      lost: names(db, lost),
    })
  }

  topics.map((conversion, feature_ids) => Disagreement {
    conversion,
    features: names(db, feature_ids.keys()),
    sides: sides[conversion],
  })
}

fn names(db: State, feature_ids: [Text]) -> List<Text> {
  var listed = feature_ids.map(id => db.term_name(id))
  text_order.sort_by(edit listed, it => it)
  listed
}
