// Answers a curator's question, from the entries as they are now.
import server/backend { User }
import ./advice { Question }
import ./leads { DeadEnd, Lead }
import ./report { Report }
import ./state { State }

const most_shown = 5

pub type Answer =
  | outdated  // The question names something that isn't in the catalogue.
  | needs_start(starts: List<Lead>)
  | needs_target(destinations: List<Lead>)
  | same_kind
  | found(question: Question, best: List<Report>, equally_short: Int)
  | dead_end(DeadEnd)

// An id is empty if she hasn't chosen that kind yet.
export query ask(_: User, db: State, question: Question) -> Answer {
  claim if succeeds and result is :found(_, best, _) {
    every shown in best { cannot_mislead(db, question, shown) }
  }

  if not is_in_catalogue(db, question) { return :outdated }
  saved = db.entries.all().to_map()
  if question.from_id.is_empty() {
    return :needs_start(leads.starts(db, saved, question.must_keep))
  }

  if question.to_id.is_empty() {
    return :needs_target(leads.destinations(db, saved, question))
  }

  if question.from_id == question.to_id { return :same_kind }

  chains = advice.recommended(saved, question)
  if chains.is_empty() { return :dead_end(leads.dead_end(db, saved, question)) }
  best = chains[..min(chains.size, most_shown)]
  :found(question, best.map(chain => report.describe(db, saved, chain)), chains.size)
}

// The harm that must never happen, from the saved rows to what's sent: a curator follows a step
// that no second person vouches for, or counts on a feature that some step wasn't found to keep.
spec fn cannot_mislead(db: State, question: Question, shown: Report) -> Bool {
  every step in shown.steps {
    db.entries.row(step.version.id) is some(saved)
      and saved.status is :confirmed(tester_id)
      and not saved.authors.has(tester_id)
      and (every id in question.must_keep { saved.notes.findings.get(id)?.outcome == :kept })
      and every trail in shown.trails {
        trail.fate != :preserved or saved.notes.findings.get(trail.feature_id)?.outcome == :kept
      }
  }
}

fn is_in_catalogue(db: State, question: Question) -> Bool {
  [question.from_id, question.to_id].all(id => id.is_empty() or db.has_term(:kind, id))
    and question.must_keep.all(id => db.has_term(:feature, id))
}
