// A plan is a chain that someone has saved for a piece of work. It's hers alone, since its title
// may name a donor or a collection that isn't public yet.
import calls
import server/backend { Tx, User }
import server/private_rows { Private }
import ../share/words { has_words }
import ./access
import ./advice { Question }
import ./disputes { Entries }
import ./entry { Version }
import ./promises
import ./report { Report }
import ./required_text { Title, refuse_blank }
import ./search { Link }
import ./state { Plan, State }

const most_plans = 200

// How a plan compares with what would be recommended today.
pub type Health = holds | replaced | broken

pub data ListedPlan {
  key id: Text,
  title: Text,
  question: Question,
  from: Text,
  to: Text,
  must_keep: List<Text>,
  saved_at: Moment,
  health: Health,
}

// A chain that's no longer recommended isn't shown, so that nobody follows it by mistake.
pub data FullPlan { plan: ListedPlan, chain: Report? }

// Gives the newest first.
export query list(user: User, db: State) -> List<ListedPlan> {
  claim succeeds and every id: Text {
    every plan: Plan {
      if db.has_plan(user.id, id, plan) {
        any it in result { it.id == id and lists(db, plan, it) }
      }
    }
  }

  claim succeeds and every it in result { db.plans.row((user.id, it.id))?.owner == user.id }

  saved = disputes.weigh_all(db)
  access.own_plans(db, user)
    .map(((id, plan)) => listed(db, id, plan, look_up(db, saved, plan).health))
}

export query one(user: User, db: State, id: Text) -> FullPlan {
  claim succeeds == (db.plans.row((user.id, id)) is not none)
  claim every plan: Plan {
    if succeeds and db.has_plan(user.id, id, plan) {
      lists(db, plan, result.plan)
        and (result.chain is not none) == (result.plan.health == :holds)
        and if result.chain is some(shown) {
          promises.versions_in(shown) == plan.steps and promises.is_faithful(db, shown)
        }
    }
  }

  claim if succeeds and result.chain is some(shown) {
    promises.cannot_mislead(db, result.plan.question, shown)
      and promises.warns_of_outages(db, shown)
  }

  plan = access.own_plan(db, user, id)
  saved = disputes.weigh_all(db)
  Checked { health, chain } = look_up(db, saved, plan)
  described = chain.map(it => report.describe(db, saved, it))
  if described is some(shown) {
    proof promises.rule_out_harm(db, plan.question, shown)
  }

  FullPlan { plan: listed(db, id, plan, health), chain: described }
}

// `steps` are the entries as she was shown them, which may be out of date by now.
export mutation save(
  edit db: State,
  edit tx: Tx,
  question: Question,
  steps: List<Version>,
  title: Title,
) {
  claim succeeds
    == ((old db).plans.count_in(:under(tx.user_id)) < 200
      and has_words(title)
      and promises.is_shortest(old db, question, steps))
  claim if succeeds {
    any id: Text {
      (old db).plans.row((tx.user_id, id)) is none
        and db.plans.differs_only_at((old db).plans, (tx.user_id, id))
        and db.has_plan(tx.user_id, id, Plan { title, question, steps, saved_at: tx.now })
    }
  }

  // Nothing of a plan is copied to where others could read it.
  claim identical(db, State { ..old db, plans: db.plans })

  refuse_blank(:title, title)
  if db.plans.count_under(tx.user_id) >= most_plans {
    fail calls.invalid("You have {most_plans} plans. Delete one to make room.")
  }

  plan = Plan { title, question, steps, saved_at: tx.now }
  if look_up(db, disputes.weigh_all(db), plan).health != :holds {
    fail calls.invalid(
      "That chain is no longer recommended, as an entry has changed. Close this and look again."
    )
  }

  id = tx.new_id()
  db.plans.insert((tx.user_id, id), Private(tx.user_id, plan))
}

export mutation delete(edit db: State, edit tx: Tx, id: Text) {
  claim succeeds == ((old db).plans.row((tx.user_id, id)) is not none)
  claim if succeeds {
    db.plans.row((tx.user_id, id)) is none
      and db.plans.differs_only_at((old db).plans, (tx.user_id, id))
  }

  claim identical(db, State { ..old db, plans: db.plans })

  if not db.plans.has((tx.user_id, id)) { fail calls.not_found("That plan has been deleted.") }
  db.plans.remove((tx.user_id, id))
}

spec fn lists(db: State, plan: Plan, shown: ListedPlan) -> Bool {
  shown.title == plan.title
    and shown.question == plan.question
    and is_health_of(db, plan, shown.health)
}

// A plan holds if the very versions that were saved are still a shortest chain.
spec fn is_health_of(db: State, plan: Plan, health: Health) -> Bool {
  (health == :holds) == promises.is_shortest(db, plan.question, plan.steps)
    and (health == :broken) == not promises.has_chain(db, plan.question)
}

fn listed(db: State, id: Str, plan: Plan, health: Health) -> ListedPlan {
  ListedPlan {
    id,
    title: plan.title,
    question: plan.question,
    from: db.term_name(plan.question.from_id),
    to: db.term_name(plan.question.to_id),
    must_keep: plan.question.must_keep.map(feature_id => db.term_name(feature_id)),
    saved_at: plan.saved_at,
    health,
  }
}

data Checked { health: Health, chain: List<Link>? = none }

// The plan's own steps are checked, since it may be beyond the chains that a search compares.
fn look_up(db: State, saved: Entries, plan: Plan) -> Checked {
  proved require promises.is_copy_of(db, saved)
  claim is_health_of(db, plan, result.health)
  claim (result.chain is not none) == (result.health == :holds)
  claim if result.chain is some(chain) { promises.versions_of(db, chain) == plan.steps }
  claim if result.chain is some(chain) { advice.answers(chain, saved, plan.question) }

  if plan.question.from_id == plan.question.to_id { return Checked { health: :broken } }
  chains = advice.recommended(saved, plan.question, limit: 1)
  proof promises.carry_over(db, saved, plan.question, chains)
  shortest = chains.first() else return Checked { health: :broken }
  if unchanged_chain(db, saved, plan.question, plan.steps) is some(chain)
      and chain.size == shortest.size {
    return Checked { health: :holds, chain }
  }

  Checked { health: :replaced }
}

// Returns none if one of the entries has changed, or if the steps don't answer the question.
pub fn unchanged_chain(
  db: State,
  saved: Entries,
  question: Question,
  steps: [Version],
) -> List<Link>? {
  proved require promises.is_copy_of(db, saved) and question.from_id != question.to_id
  claim (result is not none) == promises.qualifies(db, question, steps)
  claim if result is some(chain) {
    promises.versions_of(db, chain) == steps and advice.answers(chain, saved, question)
  }

  if not steps.all(step => saved.get(step.id)?.entry.version == step.number) { return none }
  chain = steps.map(step => advice.link_of(step.id, saved[step.id].entry.notes))
  if advice.is_answer(chain, saved, question) { chain } else { none }
}
