// Answers a curator's question, from the entries as they are now.
import server/backend { User }
import ./advice { Question }
import ./catalogue
import ./disputes { Entries }
import ./leads { DeadEnd, Lead }
import ./promises
import ./report { Report }
import ./state { State }

const most_shown = 5

pub type Answer =
  | outdated  // The question names something that isn't in the catalogue.
  | needs_start(starts: List<Lead>)
  | needs_target(destinations: List<Lead>)
  | same_kind
  | found(question: Question, best: List<Report>, equally_short: Int, runnable: Int)
  | dead_end(DeadEnd)

// An id is empty if she hasn't chosen that kind yet.
export query ask(_: User, db: State, question: Question) -> Answer {
  // A proper question gets a chain whenever there is one, and otherwise a dead end.
  claim succeeds and (result is :found(_, _, _, _) | :dead_end(_)) == is_answerable(db, question)
  claim if succeeds and result is :dead_end(_) { not promises.has_chain(db, question) }
  claim if succeeds and result is :found(asked, best, equally_short, _) {
    asked == question
      and best.size == min(equally_short, 5)
      and promises.are_fit_to_offer(db, question, best)
  }

  if not is_in_catalogue(db, question) { return :outdated }
  saved = disputes.weigh_all(db)
  if question.from_id.is_empty() {
    return :needs_start(leads.starts(db, saved, question.must_keep))
  }

  if question.to_id.is_empty() {
    return :needs_target(leads.destinations(db, saved, question))
  }

  if question.from_id == question.to_id { return :same_kind }

  Offer { best, equally_short, runnable, .. } = offer(db, saved, question)
  if best.is_empty() { return :dead_end(leads.dead_end(db, saved, question)) }
  :found(question, best, equally_short, runnable)
}

// The best few of the shortest chains, how many were compared, and how many of those are runnable.
pub data Offer { question: Question, best: List<Report>, equally_short: Int, runnable: Int }

pub fn offer(db: State, saved: Entries, question: Question) -> Offer {
  proved require promises.is_copy_of(db, saved) and question.from_id != question.to_id
  claim succeeds
  claim if succeeds {
    result.question == question
      and result.best.size == min(result.equally_short, 5)
      and result.best.is_empty() != promises.has_chain(db, question)
      and (result.best.is_empty() or promises.are_fit_to_offer(db, question, result.best))
  }

  out_of_use = catalogue.out_of_use(db)
  chains = advice.recommended(saved, question, out_of_use)
  proof promises.carry_over(db, saved, question, chains)
  if chains.first() is some(first) {
    proof promises.carry_over_first(db, saved, question, out_of_use, first)
  }

  best = chains[..min(chains.size, most_shown)].map(chain => report.describe(db, saved, chain))
  prove every shown in best { promises.cannot_mislead(db, question, shown) } by {
    promises.rule_out_harm(db, question, shown)
  }

  runnable = chains.count(chain => advice.is_runnable(chain, saved, out_of_use))
  Offer { question, best, equally_short: chains.size, runnable }
}

// She has chosen two different kinds, and all that she names is in the catalogue.
spec fn is_answerable(db: State, question: Question) -> Bool {
  question.from_id != question.to_id
    and (every id in [question.from_id, question.to_id] {
      not id.is_empty() and db.terms.row(id)?.category == :kind
    })
    and every id in question.must_keep { db.terms.row(id)?.category == :feature }
}

fn is_in_catalogue(db: State, question: Question) -> Bool {
  [question.from_id, question.to_id].all(id => id.is_empty() or db.has_term(:kind, id))
    and question.must_keep.all(id => db.has_term(:feature, id))
}
