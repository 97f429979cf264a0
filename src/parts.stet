// The parts of a collection, and what can be done with each today.
import calls { Edit, Seen }
import server/backend { Tx, User }
import server/private_rows { Private }
import ./access
import ./advice { Question }
import ./collection { NamedPart, Part, SavedPart }
import ./disputes { Entries }
import ./entry { Version }
import ./finder { Offer }
import ./plans
import ./runs { ShownRun }
import ./search { Link }
import ./state { State }

const most_parts = 30

export mutation add(
  user: User,
  edit db: State,
  edit tx: Tx,
  collection_id: Text,
  part: Part,
) -> Text {
  _ = access.own_collection(db, user, collection_id)
  if db.parts.count_under((user.id, collection_id)) >= most_parts {
    fail calls.invalid("A collection can have {most_parts} parts, and this one is full.")
  }

  check_terms(db, part)
  id = tx.new_id()
  db.parts.insert((user.id, collection_id, id), Private(user.id, SavedPart { part }))
  id
}

export mutation update(
  user: User,
  edit db: State,
  collection_id: Text,
  id: Text,
  change: Edit<Part>,
) -> Part {
  part = change.over(access.part_to_change(db, user, collection_id, id))
  check_terms(db, part)
  db.parts.put((user.id, collection_id, id), Private(user.id, SavedPart { part }))
  part
}

export mutation remove(
  user: User,
  edit db: State,
  collection_id: Text,
  id: Text,
  seen: Seen<Part>,
) {
  seen.check_unchanged(access.part_to_change(db, user, collection_id, id))
  db.parts.remove((user.id, collection_id, id))
}

fn check_terms(db: State, part: Part) {
  if part.from_id.is_empty() { fail calls.invalid("Choose a starting kind.") }
  if is_outdated(db, part) {
    fail calls.invalid("This names something that's no longer in the catalogue. Take that out.")
  }
}

fn is_outdated(db: State, part: Part) -> Bool {
  not (db.has_term(:kind, part.from_id)
    and part.target_ids.all(id => db.has_term(:kind, id))
    and part.must_keep.all(id => db.has_term(:feature, id)))
}

pub fn named(db: State, part: Part) -> NamedPart {
  NamedPart {
    part,
    from: db.term_name(part.from_id),
    targets: part.target_ids.map(id => db.term_name(id)),
    must_keep: part.must_keep.map(id => db.term_name(id)),
  }
}

pub type Prospect = outdated | needs_nothing | ready(Offer) | blocked | live_run(ShownRun)

// What a part's files count as.
pub type Stage = outdated | needs_nothing | ready | blocked | started | finished

pub table stage_of(prospect: Prospect) -> Stage {
  :outdated      => :outdated
  :needs_nothing => :needs_nothing
  :ready(_)      => :ready
  :blocked       => :blocked
  :live_run(run) => if run.finished is none { :started } else { :finished }
}

// This is for a part with no live run.
pub fn prospect(db: State, saved: Entries, part: Part) -> Prospect {
  if is_outdated(db, part) { return :outdated }
  if part.target_ids.has(part.from_id) { return :needs_nothing }
  aim = nearest(saved, part) else return :blocked
  :ready(finder.offer(db, saved, aim.question))
}

// Returns none unless the part is ready, and these very versions are a shortest chain to its
// target.
pub fn chain_to_run(db: State, saved: Entries, part: Part, steps: [Version]) -> List<Link>? {
  if is_outdated(db, part) or part.target_ids.has(part.from_id) { return none }
  aim = try nearest(saved, part)
  chain = try plans.unchanged_chain(db, saved, aim.question, steps)
  if chain.size == aim.steps { chain } else { none }
}

// The question for one of a part's targets, and how many steps that takes.
data Aim { question: Question, steps: Int }

// Her order breaks ties.
fn nearest(saved: Entries, part: Part) -> Aim? {
  var best: Aim? = none
  for to_id in part.target_ids {
    question = Question { from_id: part.from_id, to_id, must_keep: part.must_keep }
    chains = advice.recommended(saved, question, limit: 1)
    shortest = chains.first() else continue
    if best is some(earlier) and earlier.steps <= shortest.size { continue }
    best = Aim { question, steps: shortest.size }
  }

  best
}
