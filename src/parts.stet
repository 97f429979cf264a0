// The parts of a collection, and what can be done with each today.
import calls { Edit, Seen }
import server/backend { Tx, User }
import server/private_rows { Private }
import ./access
import ./advice { Question }
import ./collection { NamedPart, Part, SavedPart }
import ./collection_promises { is_best_for, is_unbeaten, question_for }
import ./disputes { Entries }
import ./entry { Version }
import ./finder { Offer }
import ./plans
import ./promises
import ./runs { ShownRun }
import ./search { Link }
import ./state { State }

const most_parts = 30

export mutation add(
  user: User,
  edit db: State,
  edit tx: Tx,
  collection_id: Text,
  part: Part,
) -> Text {
  _ = access.own_collection(db, user, collection_id)
  if db.parts.count_under((user.id, collection_id)) >= most_parts {
    fail calls.invalid("A collection can have {most_parts} parts, and this one is full.")
  }

  check_terms(db, part)
  id = tx.new_id()
  db.parts.insert((user.id, collection_id, id), Private(user.id, SavedPart { part }))
  id
}

export mutation update(
  user: User,
  edit db: State,
  collection_id: Text,
  id: Text,
  change: Edit<Part>,
) -> Part {
  part = change.over(access.part_to_change(db, user, collection_id, id))
  check_terms(db, part)
  db.parts.put((user.id, collection_id, id), Private(user.id, SavedPart { part }))
  part
}

export mutation remove(
  user: User,
  edit db: State,
  collection_id: Text,
  id: Text,
  seen: Seen<Part>,
) {
  seen.check_unchanged(access.part_to_change(db, user, collection_id, id))
  db.parts.remove((user.id, collection_id, id))
}

fn check_terms(db: State, part: Part) {
  if part.from_id.is_empty() { fail calls.invalid("Choose a starting kind.") }
  if is_outdated(db, part) {
    fail calls.invalid("This names something that's no longer in the catalogue. Take that out.")
  }
}

fn is_outdated(db: State, part: Part) -> Bool {
  not (db.has_term(:kind, part.from_id)
    and part.target_ids.all(id => db.has_term(:kind, id))
    and part.must_keep.all(id => db.has_term(:feature, id)))
}

pub fn named(db: State, part: Part) -> NamedPart {
  NamedPart {
    part,
    from: db.term_name(part.from_id),
    targets: part.target_ids.map(id => db.term_name(id)),
    must_keep: part.must_keep.map(id => db.term_name(id)),
  }
}

pub type Prospect = outdated | needs_nothing | ready(Offer) | blocked | live_run(ShownRun)

// What a part's files count as.
pub type Stage = outdated | needs_nothing | ready | blocked | started | finished

pub table stage_of(prospect: Prospect) -> Stage {
  :outdated      => :outdated
  :needs_nothing => :needs_nothing
  :ready(_)      => :ready
  :blocked       => :blocked
  :live_run(run) => if run.finished is none { :started } else { :finished }
}

// This is for a part with no live run.
pub fn prospect(db: State, saved: Entries, part: Part) -> Prospect {
  proved require promises.is_copy_of(db, saved)
  claim succeeds and collection_promises.is_prospect_of(db, part, result)

  if is_outdated(db, part) { return :outdated }
  if part.target_ids.has(part.from_id) { return :needs_nothing }
  aim = nearest(db, saved, part) else return :blocked
  :ready(finder.offer(db, saved, aim.question))
}

// Returns none unless the part is ready, and these very versions are a shortest chain to its
// target.
pub fn chain_to_run(db: State, saved: Entries, part: Part, steps: [Version]) -> List<Link>? {
  proved require promises.is_copy_of(db, saved)
  claim (result is not none)
    == (collection_promises.needs_a_chain(db, part) and is_best_for(db, part, steps))
  claim if result is some(chain) { promises.versions_of(db, chain) == steps }

  if is_outdated(db, part) or part.target_ids.has(part.from_id) { return none }
  aim = try nearest(db, saved, part)
  chain = try plans.unchanged_chain(db, saved, aim.question, steps)
  if chain.size == aim.steps { chain } else { none }
}

// The question for the target that's `at` this place in her order, and how many steps that takes.
data Aim { at: Int, question: Question, steps: Int }

fn nearest(db: State, saved: Entries, part: Part) -> Aim? {
  proved require promises.is_copy_of(db, saved) and not part.target_ids.has(part.from_id)
  claim is_nearest(db, part, part.target_ids.size, result)

  var best: Aim? = none
  for at, to_id in part.target_ids {
    invariant is_nearest(db, part, at, best)

    question = Question { from_id: part.from_id, to_id, must_keep: part.must_keep }
    chains = advice.recommended(saved, question, limit: 1)
    proof promises.carry_over(db, saved, question, chains)
    shortest = chains.first() else continue
    if best is some(earlier) and earlier.steps <= shortest.size { continue }
    best = Aim { at, question, steps: shortest.size }
  }

  best
}

// Of her first `count` targets, this is the nearest. It's none if none of those can be reached.
spec fn is_nearest(db: State, part: Part, count: Int, best: Aim?) -> Bool {
  if best is some(aim) {
    0 <= aim.at < count <= part.target_ids.size
      and aim.question == question_for(part, part.target_ids[aim.at])
      and (any steps: List<Version> {
        promises.qualifies(db, aim.question, steps) and steps.size == aim.steps
      })
      and every rival in 0..count { is_unbeaten(db, part, aim.at, aim.steps, rival) }
  } else {
    count <= part.target_ids.size and every i in 0..count {
      not promises.has_chain(db, question_for(part, part.target_ids[i]))
    }
  }
}
