// Proves that no reply depends on another person's plans. Each function here makes the same call
// twice, with one plan added, changed or removed in between, and compares all that comes of it.
// Nothing calls this code. Add each new export to it.
import calls { Edit, Seen }
import server/backend { Tx, User }
import server/private_rows { Private }
import ./access
import ./account
import ./advice { Question }
import ./catalogue
import ./download
import ./entries
import ./entry { Comment, Version }
import ./entry_form { EntryForm }
import ./finder
import ./plans
import ./promises
import ./queue
import ./reviews { Reason }
import ./state { Plan, PlanTitle, State }
import ./term { Category, Wording }
import ./writing

// What's saved as one of `owner`'s plans, or none if she has no such plan.
pub data Secret { owner: Text, id: Text, row: Private<Plan>? }

fn with_secret(db: State, secret: Secret) -> State {
  var other = copy db
  if secret.row is some(row) {
    other.plans.put((secret.owner, secret.id), row)
  } else {
    other.plans.remove((secret.owner, secret.id))
  }

  other
}

type Outcome<T, E> = replied(T) | refused(E)

fn outcome<T, E>(call: fn() -> T fails E) -> Outcome<T, E> {
  :replied(call() catch failure { return :refused(failure) })
}

// ## Queries

fn hides<T, E>(db: State, secret: Secret, query: fn(State) -> T fails E) -> ProofOnly<Bool>
    fails nothing {
  other = with_secret(db, secret)
  (before, after) = (outcome(() => query(db)), outcome(() => query(other)))
  proof_only(identical(before, after))
}

pub type Read =
  | me
  | terms(Category)
  | all_terms
  | all_entries
  | entry(id: Text)
  | form(id: Text)
  | ask(Question)
  | queue
  | queue_count
  | to_settle
  | sheet

// These don't depend on anyone's plans, even the caller's.
pub fn reading_the_reference_hides_plans(
  db: State,
  secret: Secret,
  user: User,
  call: Read,
) -> ProofOnly<Bool> fails nothing {
  claim result

  match call {
    :me => hides(db, secret, it => account.me(user, it))
    :terms(category) => hides(db, secret, it => catalogue.list(user, it, category))
    :all_terms => hides(db, secret, it => catalogue.everything(user, it))
    :all_entries => hides(db, secret, it => entries.list(user, it))
    :entry(id) => hides(db, secret, it => entries.one(user, it, id))
    :form(id) => hides(db, secret, it => writing.form(user, it, id))
    :ask(question) => hides(db, secret, it => finder.ask(user, it, question))
    :queue => hides(db, secret, it => queue.list(user, it))
    :queue_count => hides(db, secret, it => queue.count(user, it))
    :to_settle => hides(db, secret, it => queue.to_settle(user, it))
    :sheet => hides(db, secret, it => download.sheet_of(it))
  }
}

pub fn opening_a_plan_hides_others(
  db: State,
  secret: Secret,
  user: User,
  id: Text,
) -> ProofOnly<Bool> fails nothing {
  claim result

  if secret.owner == user.id { return proof_only(true) }
  hides(db, secret, it => plans.one(user, it, id))
}

pub fn listing_plans_hides_others(db: State, secret: Secret, user: User) -> ProofOnly<Bool>
    fails nothing {
  claim result

  if secret.owner == user.id { return proof_only(true) }
  other = with_secret(db, secret)
  proof finds_the_same_plans(db, other, user)
  hides(db, secret, it => plans.list(user, it))
}

proof fn finds_the_same_plans(db: State, other: State, user: User) {
  require every id: Text {
    identical(db.plans.row((user.id, id)), other.plans.row((user.id, id)))
  }

  claim identical(access.own_plans(db, user), access.own_plans(other, user))

  (first, second) = (access.own_plans(db, user), access.own_plans(other, user))
  prove every it in first {
    db.has_plan(user.id, it.0, it.1) and second.has((it.0, it.1))
  }

  prove every it in second {
    other.has_plan(user.id, it.0, it.1) and first.has((it.0, it.1))
  }

  same_members_sorted(first, second, (a, b) => a.0 > b.0)
}

// ## Mutations

// The reply is the same, and so is all that's saved apart from the secret, so that isn't copied.
fn keeps<T, E>(
  db: State,
  tx: Tx,
  secret: Secret,
  mutation: fn(edit State, edit Tx) -> T fails E,
) -> ProofOnly<Bool> fails nothing {
  (before, first) = dry_run(copy db, copy tx, mutation)
  (after, second) = dry_run(with_secret(db, secret), copy tx, mutation)
  proof_only(identical(before, after) and differ_only_in(first, second, secret))
}

fn dry_run<T, E>(
  take db: State,
  take tx: Tx,
  mutation: fn(edit State, edit Tx) -> T fails E,
) -> (Outcome<T, E>, State) fails nothing {
  // allow(lost-edit): neither copy is meant to be saved.
  reply = outcome(() => mutation(edit db, edit tx))
  (reply, db)
}

spec fn differ_only_in(db: State, other: State, secret: Secret) -> Bool {
  State {
    names,
    former_names,
    senders,
    terms,
    entries: saved,
    history,
    plans: saved_plans,
    collections,
    parts: saved_parts,
    runs: saved_runs,
  } = db

  (every id: Text { identical(names.row(id), other.names.row(id)) })
    and (every id: Text { identical(former_names.row(id), other.former_names.row(id)) })
    and (every id: Text { identical(senders.row(id), other.senders.row(id)) })
    and (every id: Text { identical(terms.row(id), other.terms.row(id)) })
    and (every id: Text { identical(saved.row(id), other.entries.row(id)) })
    and (every key: (Text, Int) { identical(history.row(key), other.history.row(key)) })
    and (every key: (Text, Text) { identical(collections.row(key), other.collections.row(key)) })
    and (every key: state.ItemKey { identical(saved_parts.row(key), other.parts.row(key)) })
    and (every key: state.ItemKey { identical(saved_runs.row(key), other.runs.row(key)) })
    and saved_plans.differs_only_at(other.plans, (secret.owner, secret.id))
}

pub fn adding_a_term_hides_plans(
  db: State,
  tx: Tx,
  secret: Secret,
  category: Category,
  wording: Wording,
) -> ProofOnly<Bool> fails nothing {
  claim result

  keeps(db, tx, secret, (edit d, edit t) => catalogue.add(edit d, edit t, category, wording))
}

pub fn adding_common_terms_hides_plans(db: State, tx: Tx, secret: Secret) -> ProofOnly<Bool>
    fails nothing {
  claim result

  keeps(db, tx, secret, (edit d, edit t) => catalogue.add_common(edit d, edit t))
}

pub fn editing_a_term_hides_plans(
  db: State,
  tx: Tx,
  secret: Secret,
  id: Text,
  change: Edit<Wording>,
) -> ProofOnly<Bool> fails nothing {
  claim result

  keeps(db, tx, secret, (edit d, edit t) => catalogue.update(edit d, edit t, id, change))
}

pub fn removing_a_term_hides_plans(
  db: State,
  tx: Tx,
  secret: Secret,
  id: Text,
  seen: Seen<Wording>,
) -> ProofOnly<Bool> fails nothing {
  claim result

  keeps(db, tx, secret, (edit d, edit t) => catalogue.remove(edit d, edit t, id, seen))
}

pub type Decision = confirm(Comment) | object(Reason) | withdraw(Reason) | restore

pub fn deciding_hides_plans(
  db: State,
  tx: Tx,
  secret: Secret,
  seen: Seen<Version>,
  call: Decision,
) -> ProofOnly<Bool> fails nothing {
  claim result

  keeps(db, tx, secret, (edit d, edit t) => match call {
    :confirm(comment) => reviews.confirm(edit d, edit t, seen, comment)
    :object(reason) => reviews.object(edit d, edit t, seen, reason)
    :withdraw(reason) => reviews.withdraw(edit d, edit t, seen, reason)
    :restore => reviews.restore(edit d, edit t, seen)
  })
}

pub fn writing_hides_plans(db: State, tx: Tx, secret: Secret, form: EntryForm) -> ProofOnly<Bool>
    fails nothing {
  claim result

  keeps(db, tx, secret, (edit d, edit t) => writing.add(edit d, edit t, form))
}

pub fn editing_hides_plans(
  db: State,
  tx: Tx,
  secret: Secret,
  id: Text,
  change: Edit<EntryForm>,
) -> ProofOnly<Bool> fails nothing {
  claim result

  keeps(db, tx, secret, (edit d, edit t) => writing.update(edit d, edit t, id, change))
}

pub fn saving_a_plan_hides_others(
  db: State,
  tx: Tx,
  secret: Secret,
  question: Question,
  steps: List<Version>,
  title: PlanTitle,
) -> ProofOnly<Bool> fails nothing {
  claim result

  if secret.owner == tx.user_id { return proof_only(true) }

  // These steps make the proof much quicker.
  other = with_secret(db, secret)
  prove db.plans.count_in(:under(tx.user_id)) == other.plans.count_in(:under(tx.user_id))
  prove promises.is_shortest(db, question, steps) == promises.is_shortest(other, question, steps)
  keeps(db, tx, secret, (edit d, edit t) => plans.save(edit d, edit t, question, steps, title))
}

pub fn deleting_a_plan_hides_others(db: State, tx: Tx, secret: Secret, id: Text) -> ProofOnly<Bool>
    fails nothing {
  claim result

  if secret.owner == tx.user_id { return proof_only(true) }
  keeps(db, tx, secret, (edit d, edit t) => plans.delete(edit d, edit t, id))
}
