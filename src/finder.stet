// Answers a curator's question, from the entries as they are now.
import server/backend { User }
import ./advice { Entries, Question }
import ./report { Report }
import ./state { State }

const most_shown = 5

pub type Answer =
  | incomplete
  | outdated  // The question names something that isn't in the catalogue.
  | same_kind
  | found(question: Question, best: List<Report>, equally_short: Int)
  | dead_end

export query ask(_: User, db: State, question: Question) -> Answer {
  if question.from_id.is_empty() or question.to_id.is_empty() { return :incomplete }
  if not is_in_catalogue(db, question) { return :outdated }
  if question.from_id == question.to_id { return :same_kind }

  saved = db.entries.all().to_map()
  chains = advice.recommended(saved, question)
  if chains.is_empty() { return :dead_end }
  best = chains[..min(chains.size, most_shown)]
  :found(question, best.map(chain => report.describe(db, saved, chain)), chains.size)
}

fn is_in_catalogue(db: State, question: Question) -> Bool {
  db.has_term(:kind, question.from_id)
    and db.has_term(:kind, question.to_id)
    and question.must_keep.all(id => db.has_term(:feature, id))
}
