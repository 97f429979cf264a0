// What to tell a curator who has no chain yet: where she can start, where she can get to, and what
// stands in her way. None of this is a recommendation.
import extra/text_order
import ./advice { Question }
import ./disagreements { Disagreement }
import ./disputes { Entries }
import ./entries { Summary }
import ./entry { Conversion }
import ./search { Link }
import ./state { State }

// A kind of document or a feature, and a number that goes with it.
pub data Lead { key id: Text, name: Text, count: Int }

// The kinds that something converts from, each with its number of conversions.
pub fn starts(db: State, saved: Entries, must_keep: [Text]) -> List<Lead> {
  var counts = Map<Text, Int>()
  for link in advice.usable_links(saved, must_keep) { counts.get_or_insert(link.from, 0) += 1 }
  named(db, counts)
}

// The kinds that she can get to from her own, each with its number of steps.
pub fn destinations(db: State, saved: Entries, question: Question) -> List<Lead> {
  var steps = search.steps_from(advice.usable_links(saved, question.must_keep), question.from_id)
  steps.retain((_, count) => count > 0)
  named(db, steps)
}

pub data DeadEnd {
  // The features that alone stand in the way, each with the steps that it takes without that one.
  obstacles: List<Lead>,
  has_chain_at_any_cost: Bool,
  unconfirmed: List<Summary>,         // Confirming all of these would complete a chain.
  disagreements: List<Disagreement>,  // There would be a chain but for these.
  destinations: List<Lead>,
}

pub fn dead_end(db: State, saved: Entries, question: Question) -> DeadEnd {
  var steps_without = Map<Text, Int>()
  for feature_id in Set.of(question.must_keep) {
    others = question.must_keep.filter(id => id != feature_id)
    if steps_keeping(saved, question, others) is some(steps) { steps_without[feature_id] = steps }
  }

  DeadEnd {
    obstacles: named(db, steps_without),
    has_chain_at_any_cost: steps_keeping(saved, question, []) is not none,
    unconfirmed: unconfirmed(db, saved, question),
    disagreements: disagreements.about(db, saved, disputed_on_the_way(saved, question)),
    destinations: destinations(db, saved, question),
  }
}

fn steps_keeping(saved: Entries, question: Question, must_keep: [Text]) -> Int? {
  search.steps_from(advice.usable_links(saved, must_keep), question.from_id).get(question.to_id)
}

fn unconfirmed(db: State, saved: Entries, question: Question) -> List<Summary> {
  // The confirmed links go first, so that the search prefers them.
  var links = advice.usable_links(saved, question.must_keep)
  for id, it in saved {
    if it.entry.status is :waiting and advice.keeps_all(it, question.must_keep) {
      links.push(advice.link_of(id, it.entry.notes))
    }
  }

  search.shortest_chains(links, question.from_id, question.to_id, 1)
    .flat_map(chain => chain.filter_map(link => summary_if_waiting(db, saved, link)))
}

fn summary_if_waiting(db: State, saved: Entries, link: Link) -> Summary? {
  step = (try saved.get(link.id)).entry
  if step.status is :waiting { entries.summary_of(db, link.id, step) } else { none }
}

// The features that she needs and that are disputed, at each step of a chain that would be shortest
// if they counted as kept.
fn disputed_on_the_way(saved: Entries, question: Question) -> Map<Conversion, Set<Text>> {
  // The undisputed links go first, so that the search prefers them.
  var links = advice.usable_links(saved, question.must_keep)
  for id, it in saved {
    if it.entry.status is :confirmed(_)
        and not it.disputed_ids.is_empty()
        and question.must_keep.all(feature_id => it.entry.notes.outcome(feature_id) == :kept) {
      links.push(advice.link_of(id, it.entry.notes))
    }
  }

  var topics = Map<Conversion, Set<Text>>()
  for chain in search.shortest_chains(links, question.from_id, question.to_id, 1) {
    for link in chain {
      step = saved[link.id]
      disputed = question.must_keep.filter(id => step.evidence(id) == :disputed)
      if not disputed.is_empty() { topics[step.entry.notes.conversion()] = Set.of(disputed) }
    }
  }

  topics
}

fn named(db: State, counts: Map<Text, Int>) -> List<Lead> {
  var leads = counts.map((id, count) => Lead { id, name: db.term_name(id), count })
  text_order.sort_by(edit leads, it => it.name)
  leads
}
