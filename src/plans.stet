// A plan is a chain that someone has saved for a piece of work. It's hers alone, since its title
// may name a donor or a collection that isn't public yet.
import calls
import server/backend { Tx, User }
import server/private_rows { Private }
import ./access
import ./advice { Entries, Question }
import ./entry { Version }
import ./report { Report }
import ./search { Link }
import ./state { Plan, PlanTitle, State }

const most_plans = 200

// How a plan compares with what would be recommended today.
pub type Health = holds | replaced | broken

pub data ListedPlan {
  key id: Text,
  title: Text,
  question: Question,
  from: Text,
  to: Text,
  must_keep: List<Text>,
  saved_at: Moment,
  health: Health,
}

// A chain that's no longer recommended isn't shown, so that nobody follows it by mistake.
pub data FullPlan { plan: ListedPlan, chain: Report? }

// Gives the newest first.
export query list(user: User, db: State) -> List<ListedPlan> {
  saved = db.entries.all().to_map()
  access.own_plans(db, user).map(((id, plan)) => listed(db, id, plan, look_up(saved, plan).health))
}

export query one(user: User, db: State, id: Text) -> FullPlan {
  plan = access.own_plan(db, user, id)
  saved = db.entries.all().to_map()
  Checked { health, chain } = look_up(saved, plan)
  FullPlan {
    plan: listed(db, id, plan, health),
    chain: chain.map(it => report.describe(db, saved, it)),
  }
}

// `steps` are the entries as she was shown them, which may be out of date by now.
export mutation save(
  edit db: State,
  edit tx: Tx,
  question: Question,
  steps: List<Version>,
  title: PlanTitle,
) {
  if db.plans.count_under(tx.user_id) >= most_plans {
    fail calls.invalid("You have {most_plans} plans. Delete one to make room.")
  }

  plan = Plan { title, question, steps, saved_at: tx.now }
  if look_up(db.entries.all().to_map(), plan).health != :holds {
    fail calls.invalid(
      "That chain is no longer recommended, as an entry has changed. Close this and look again."
    )
  }

  id = tx.new_id()
  db.plans.insert((tx.user_id, id), Private(tx.user_id, plan))
}

export mutation delete(edit db: State, edit tx: Tx, id: Text) {
  if not db.plans.has((tx.user_id, id)) { fail calls.not_found("That plan has been deleted.") }
  db.plans.remove((tx.user_id, id))
}

fn listed(db: State, id: Str, plan: Plan, health: Health) -> ListedPlan {
  ListedPlan {
    id,
    title: plan.title,
    question: plan.question,
    from: db.term_name(plan.question.from_id),
    to: db.term_name(plan.question.to_id),
    must_keep: plan.question.must_keep.map(feature_id => db.term_name(feature_id)),
    saved_at: plan.saved_at,
    health,
  }
}

data Checked { health: Health, chain: List<Link>? = none }

// The plan's own steps are checked, since it may be beyond the chains that a search compares.
fn look_up(saved: Entries, plan: Plan) -> Checked {
  claim if result.chain is some(chain) { advice.answers(chain, saved, plan.question) }

  if plan.question.from_id == plan.question.to_id { return Checked { health: :broken } }
  chains = advice.recommended(saved, plan.question, limit: 1)
  shortest = chains.first() else return Checked { health: :broken }
  if unchanged_chain(saved, plan) is some(chain) and chain.size == shortest.size {
    return Checked { health: :holds, chain }
  }

  Checked { health: :replaced }
}

// Returns none if one of its entries has changed, or if its steps don't answer its question.
fn unchanged_chain(saved: Entries, plan: Plan) -> List<Link>? {
  if not plan.steps.all(step => saved.get(step.id)?.version == step.number) { return none }
  chain = plan.steps.map(step => advice.link_of(step.id, saved[step.id].notes))
  if advice.is_answer(chain, saved, plan.question) { chain } else { none }
}
