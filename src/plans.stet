// A plan is a chain that someone has saved for a piece of work. It's hers alone, since its title
// may name a donor or a collection that isn't public yet.
import calls
import server/backend { Tx, User }
import server/private_rows { Private }
import ./access
import ./advice { Entries, Question }
import ./entry { Version }
import ./search { Link }
import ./state { Plan, PlanTitle, State }

const most_plans = 200

// How a plan compares with what would be recommended today.
pub type Health = holds | replaced | broken

pub data ListedPlan {
  key id: Text,
  title: Text,
  question: Question,
  steps: List<Version>,
  from: Text,
  to: Text,
  must_keep: List<Text>,
  saved_at: Moment,
  health: Health,
}

// Gives the newest first.
export query list(user: User, db: State) -> List<ListedPlan> {
  saved = db.entries.all().to_map()
  access.own_plans(db, user).map(((id, plan)) => ListedPlan {
    id,
    title: plan.title,
    question: plan.question,
    steps: plan.steps,
    from: db.term_name(plan.question.from_id),
    to: db.term_name(plan.question.to_id),
    must_keep: plan.question.must_keep.map(feature_id => db.term_name(feature_id)),
    saved_at: plan.saved_at,
    health: health_of(saved, plan),
  })
}

// `steps` are the entries as she was shown them, which may be out of date by now.
export mutation save(
  edit db: State,
  edit tx: Tx,
  question: Question,
  steps: List<Version>,
  title: PlanTitle,
) {
  if db.plans.count_under(tx.user_id) >= most_plans {
    fail calls.invalid("You have {most_plans} plans. Delete one to make room.")
  }

  plan = Plan { title, question, steps, saved_at: tx.now }
  if steps.is_empty() or health_of(db.entries.all().to_map(), plan) != :holds {
    fail calls.invalid(
      "That chain is no longer recommended, as an entry has changed. Close this and look again."
    )
  }

  id = tx.new_id()
  db.plans.insert((tx.user_id, id), Private(tx.user_id, plan))
}

export mutation delete(edit db: State, edit tx: Tx, id: Text) {
  if not db.plans.has((tx.user_id, id)) { fail calls.not_found("That plan has been deleted.") }
  db.plans.remove((tx.user_id, id))
}

fn health_of(saved: Entries, plan: Plan) -> Health {
  chains = advice.recommended(saved, plan.question)
  if chains.is_empty() { return :broken }
  if chains.any(chain => versions_of(saved, chain) == plan.steps) { :holds } else { :replaced }
}

fn versions_of(saved: Entries, chain: [Link]) -> List<Version> {
  chain.map(link => Version { id: link.id, number: saved.get(link.id)?.version else 0 })
}
