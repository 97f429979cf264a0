// The entries that are waiting for a tester to do something.
import server/backend { User }
import ./access
import ./disagreements { Disagreement }
import ./disputes
import ./entries { Summary, summary_of }
import ./entry { Conversion, Entry }
import ./state { State }

// `disputed` keeps the name that it's sent under, but has nothing to do with disputes.stet. It's
// for a colleague's entry that someone has objected to.
pub type Pile = to_confirm | to_answer | disputed | with_colleagues

pub data Queued { pile: Pile, summary: Summary }

// Gives those that have waited longest first.
export query list(user: User, db: State) -> List<Queued> {
  var queued = List<Queued>()
  for row in db.entries.all() {
    saved = row.value()
    pile = pile_of(user, saved) else continue
    queued.push(Queued { pile, summary: summary_of(db, row.key(), saved) })
  }

  queued.sorted_by(it => it.summary.changed)
}

// How many can't go on without this tester, or another like her.
export query count(user: User, db: State) -> Int {
  db.entries.all()
    .map(row => pile_of(user, row.value()))
    .count(it => it is some(:to_confirm | :to_answer))
}

// These don't add to the count.
export query to_settle(user: User, db: State) -> List<Disagreement> {
  saved = disputes.weigh_all(db)
  var topics = Map<Conversion, Set<Text>>()
  for _, it in saved {
    if it.entry.status is not :confirmed(_) { continue }
    if access.entry_refusal(user.id, user.role, it.entry, :revise) is not none { continue }
    for feature_id in it.disputed_ids {
      topics.get_or_insert(it.entry.notes.conversion(), Set()).add(feature_id)
    }
  }

  disagreements.about(db, saved, topics)
}

fn pile_of(user: User, saved: Entry) -> Pile? {
  if access.entry_refusal(user.id, user.role, saved, :revise) is not none { return none }
  may_confirm = access.entry_refusal(user.id, user.role, saved, :confirm) is none
  match saved.status {
    :waiting => if may_confirm { :to_confirm } else { :with_colleagues }
    :objected => if may_confirm { :disputed } else { :to_answer }
    :confirmed(_) | :withdrawn => none
  }
}
