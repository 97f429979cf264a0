// Proves that no reply depends on another person's plans or collections. Each function here makes
// the same call twice, with one plan, collection, part or run added, changed or removed in between,
// and compares all that comes of it. Nothing calls this code. Add each new export to it.
//
// A function whose name ends in `hides_secrets` covers everyone's plans and collections, even the
// caller's. One that ends in `hides_others` is for an export that's meant to use the caller's own.
import calls { Edit, Seen }
import server/backend { Tx, User }
import server/private_rows { Private }
import ./access
import ./account
import ./advice { Question }
import ./catalogue
import ./collection { Collection, Part, Run, SavedPart }
import ./collections
import ./disputes
import ./download
import ./entries
import ./entry { Comment, Version }
import ./entry_form { EntryForm }
import ./finder
import ./parts
import ./plans
import ./promises
import ./queue
import ./required_text { Outage, Reason, Title }
import ./reviews
import ./runs { Choice }
import ./state { ItemKey, Plan, State }
import ./term { Category, Wording }
import ./writing

// What's saved as one of `owner`'s plans or collections, or as a part or a run in that collection.
// It's none if she has no such thing.
pub data Secret { owner: Text, id: Text, row: Row }

pub type Row =
  | plan(Private<Plan>?)
  | collection(Private<Collection>?)
  | part(id: Text, Private<SavedPart>?)
  | run(id: Text, Run?)

fn with_secret(db: State, secret: Secret) -> State {
  var other = copy db
  match secret.row {
    :plan(some(row)) => other.plans.put((secret.owner, secret.id), row)
    :plan(none) => other.plans.remove((secret.owner, secret.id))
    :collection(some(row)) => other.collections.put((secret.owner, secret.id), row)
    :collection(none) => other.collections.remove((secret.owner, secret.id))
    :part(id, some(row)) => other.parts.put((secret.owner, secret.id, id), row)
    :part(id, none) => other.parts.remove((secret.owner, secret.id, id))
    :run(id, some(row)) => other.runs.put((secret.owner, secret.id, id), row)
    :run(id, none) => other.runs.remove((secret.owner, secret.id, id))
  }

  other
}

type Outcome<T, E> = replied(T) | refused(E)

fn outcome<T, E>(call: fn() -> T fails E) -> Outcome<T, E> {
  :replied(call() catch failure { return :refused(failure) })
}

// ## Queries

fn has_same_reply<T, E>(db: State, secret: Secret, query: fn(State) -> T fails E) -> ProofOnly<Bool>
    fails nothing {
  other = with_secret(db, secret)
  (before, after) = (outcome(() => query(db)), outcome(() => query(other)))
  proof_only(identical(before, after))
}

pub type Read =
  | me
  | terms(Category)
  | all_terms
  | all_entries
  | entry(id: Text)
  | form(id: Text)
  | ask(Question)
  | queue
  | queue_count
  | to_settle
  | sheet

pub fn reading_the_reference_hides_secrets(
  db: State,
  secret: Secret,
  user: User,
  call: Read,
) -> ProofOnly<Bool> fails nothing {
  claim result

  match call {
    :me => has_same_reply(db, secret, it => account.me(user, it))
    :terms(category) => has_same_reply(db, secret, it => catalogue.list(user, it, category))
    :all_terms => has_same_reply(db, secret, it => catalogue.everything(user, it))
    :all_entries => has_same_reply(db, secret, it => entries.list(user, it))
    :entry(id) => has_same_reply(db, secret, it => entries.one(user, it, id))
    :form(id) => has_same_reply(db, secret, it => writing.form(user, it, id))
    :ask(question) => has_same_reply(db, secret, it => finder.ask(user, it, question))
    :queue => has_same_reply(db, secret, it => queue.list(user, it))
    :queue_count => has_same_reply(db, secret, it => queue.count(user, it))
    :to_settle => has_same_reply(db, secret, it => queue.to_settle(user, it))
    :sheet => has_same_reply(db, secret, it => download.sheet_of(it))
  }
}

pub fn opening_a_plan_hides_others(
  db: State,
  secret: Secret,
  user: User,
  id: Text,
) -> ProofOnly<Bool> fails nothing {
  claim result

  if secret.owner == user.id { return proof_only(true) }
  has_same_reply(db, secret, it => plans.one(user, it, id))
}

pub fn listing_plans_hides_others(db: State, secret: Secret, user: User) -> ProofOnly<Bool>
    fails nothing {
  claim result

  if secret.owner == user.id { return proof_only(true) }

  // Her list is built by a loop over the table of plans. If the secret is in that table, it takes a
  // lemma to show that the loop finds the same rows.
  if secret.row is not :plan(_) {
    return has_same_reply(db, secret, it => plans.list(user, it))
  }

  other = with_secret(db, secret)
  proof finds_the_same_plans(db, other, user)
  has_same_reply(db, secret, it => plans.list(user, it))
}

proof fn finds_the_same_plans(db: State, other: State, user: User) {
  require every id: Text {
    identical(db.plans.row((user.id, id)), other.plans.row((user.id, id)))
  }

  claim identical(access.own_plans(db, user), access.own_plans(other, user))

  (first, second) = (access.own_plans(db, user), access.own_plans(other, user))
  prove every it in first {
    db.has_plan(user.id, it.0, it.1) and second.has((it.0, it.1))
  }

  prove every it in second {
    other.has_plan(user.id, it.0, it.1) and first.has((it.0, it.1))
  }

  same_members_sorted(first, second, (a, b) => a.0 > b.0)
}

// ## Mutations

fn has_same_effect<T, E>(
  db: State,
  tx: Tx,
  secret: Secret,
  mutation: fn(edit State, edit Tx) -> T fails E,
) -> ProofOnly<Bool> fails nothing {
  try_both(db, with_secret(db, secret), tx, mutation).are_alike(secret)
}

// What came of a mutation on the data as it is, and on the other data that has the secret. A proof
// that needs steps between the calls and the comparison uses this in place of `has_same_effect`.
data Trials<T, E> { reply: Outcome<T, E>, db: State, other_reply: Outcome<T, E>, other_db: State }

fn try_both<T, E>(
  db: State,
  other: State,
  tx: Tx,
  mutation: fn(edit State, edit Tx) -> T fails E,
) -> Trials<T, E> fails nothing {
  (reply, saved) = dry_run(copy db, copy tx, mutation)
  (other_reply, other_db) = dry_run(copy other, copy tx, mutation)
  Trials { reply, db: saved, other_reply, other_db }
}

// The reply is the same, and so is all that's saved apart from the secret itself. So nothing of the
// secret is copied to where others could read it.
fn Trials.are_alike<T, E>(self, secret: Secret) -> ProofOnly<Bool> {
  proof_only(identical(@reply, @other_reply) and differ_only_in(@db, @other_db, secret))
}

fn dry_run<T, E>(
  take db: State,
  take tx: Tx,
  mutation: fn(edit State, edit Tx) -> T fails E,
) -> (Outcome<T, E>, State) fails nothing {
  // allow(lost-edit): neither copy is meant to be saved.
  reply = outcome(() => mutation(edit db, edit tx))
  (reply, db)
}

spec fn differ_only_in(db: State, other: State, secret: Secret) -> Bool {
  State {
    names,
    former_names,
    senders,
    terms,
    entries: saved,
    history,
    plans: saved_plans,
    collections: saved_collections,
    parts: saved_parts,
    runs: saved_runs,
  } = db

  (every id: Text { identical(names.row(id), other.names.row(id)) })
    and (every id: Text { identical(former_names.row(id), other.former_names.row(id)) })
    and (every id: Text { identical(senders.row(id), other.senders.row(id)) })
    and (every id: Text { identical(terms.row(id), other.terms.row(id)) })
    and (every id: Text { identical(saved.row(id), other.entries.row(id)) })
    and (every key: (Text, Int) { identical(history.row(key), other.history.row(key)) })
    and saved_collections.differs_only_at(other.collections, (secret.owner, secret.id))
    and (every key: ItemKey {
      (key.0 == secret.owner and key.1 == secret.id)
        or (identical(saved_parts.row(key), other.parts.row(key))
          and identical(saved_runs.row(key), other.runs.row(key)))
    })
    and saved_plans.differs_only_at(other.plans, (secret.owner, secret.id))
}

pub fn adding_a_term_hides_secrets(
  db: State,
  tx: Tx,
  secret: Secret,
  category: Category,
  wording: Wording,
) -> ProofOnly<Bool> fails nothing {
  claim result

  has_same_effect(
    db,
    tx,
    secret,
    (edit d, edit t) => catalogue.add(edit d, edit t, category, wording),
  )
}

pub fn adding_common_terms_hides_secrets(db: State, tx: Tx, secret: Secret) -> ProofOnly<Bool>
    fails nothing {
  claim result

  has_same_effect(db, tx, secret, (edit d, edit t) => catalogue.add_common(edit d, edit t))
}

pub fn editing_a_term_hides_secrets(
  db: State,
  tx: Tx,
  secret: Secret,
  id: Text,
  change: Edit<Wording>,
) -> ProofOnly<Bool> fails nothing {
  claim result

  has_same_effect(db, tx, secret, (edit d, edit t) => catalogue.update(edit d, edit t, id, change))
}

pub fn removing_a_term_hides_secrets(
  db: State,
  tx: Tx,
  secret: Secret,
  id: Text,
  seen: Seen<Wording>,
) -> ProofOnly<Bool> fails nothing {
  claim result

  has_same_effect(db, tx, secret, (edit d, edit t) => catalogue.remove(edit d, edit t, id, seen))
}

pub fn marking_a_program_hides_secrets(
  db: State,
  tx: Tx,
  secret: Secret,
  id: Text,
  seen: Seen<Outage?>,
  outage: Outage?,
) -> ProofOnly<Bool> fails nothing {
  claim result

  has_same_effect(db, tx, secret, (edit d, edit t) => match outage {
    some(reason) => catalogue.mark_out_of_use(edit d, edit t, id, seen, reason)
    none => catalogue.put_back_in_use(edit d, edit t, id, seen)
  })
}

pub type Decision = confirm(Comment) | object(Reason) | withdraw(Reason) | restore

pub fn deciding_hides_secrets(
  db: State,
  tx: Tx,
  secret: Secret,
  seen: Seen<Version>,
  call: Decision,
) -> ProofOnly<Bool> fails nothing {
  claim result

  has_same_effect(db, tx, secret, (edit d, edit t) => match call {
    :confirm(comment) => reviews.confirm(edit d, edit t, seen, comment)
    :object(reason) => reviews.object(edit d, edit t, seen, reason)
    :withdraw(reason) => reviews.withdraw(edit d, edit t, seen, reason)
    :restore => reviews.restore(edit d, edit t, seen)
  })
}

pub fn writing_hides_secrets(db: State, tx: Tx, secret: Secret, form: EntryForm) -> ProofOnly<Bool>
    fails nothing {
  claim result

  has_same_effect(db, tx, secret, (edit d, edit t) => writing.add(edit d, edit t, form))
}

pub fn editing_hides_secrets(
  db: State,
  tx: Tx,
  secret: Secret,
  id: Text,
  change: Edit<EntryForm>,
) -> ProofOnly<Bool> fails nothing {
  claim result

  has_same_effect(db, tx, secret, (edit d, edit t) => writing.update(edit d, edit t, id, change))
}

pub fn saving_a_plan_hides_others(
  db: State,
  tx: Tx,
  secret: Secret,
  question: Question,
  steps: List<Version>,
  title: Title,
) -> ProofOnly<Bool> fails nothing {
  claim result

  if secret.owner == tx.user_id { return proof_only(true) }

  // These steps show that both of the save's tests have the same result each time.
  other = with_secret(db, secret)
  prove db.plans.count_in(:under(tx.user_id)) == other.plans.count_in(:under(tx.user_id))
  prove promises.is_shortest(db, question, steps) == promises.is_shortest(other, question, steps)

  both =
    try_both(db, other, tx, (edit d, edit t) => plans.save(edit d, edit t, question, steps, title))

  // Comparing a piece at a time makes the proof much quicker.
  prove (both.reply is :replied(_)) == (both.other_reply is :replied(_))
  prove identical(both.reply, both.other_reply)
  prove both.db.plans.differs_only_at(both.other_db.plans, (secret.owner, secret.id))
  both.are_alike(secret)
}

pub fn deleting_a_plan_hides_others(db: State, tx: Tx, secret: Secret, id: Text) -> ProofOnly<Bool>
    fails nothing {
  claim result

  if secret.owner == tx.user_id { return proof_only(true) }
  has_same_effect(db, tx, secret, (edit d, edit t) => plans.delete(edit d, edit t, id))
}

// ## Her own collections
// `collections.list` and `collections.one` aren't here. access.tests compares their replies
// instead.

pub fn opening_a_run_hides_others(
  db: State,
  secret: Secret,
  user: User,
  collection_id: Text,
  id: Text,
) -> ProofOnly<Bool> fails nothing {
  claim result

  if secret.owner == user.id { return proof_only(true) }
  has_same_reply(db, secret, it => runs.one(user, it, collection_id, id))
}

pub fn counting_doubts_hides_others(db: State, secret: Secret, user: User) -> ProofOnly<Bool>
    fails nothing {
  claim result

  if secret.owner == user.id { return proof_only(true) }
  (was, now) = (runs.in_doubt(db, user), runs.in_doubt(with_secret(db, secret), user))
  prove every key in was { now.has(key) }
  prove every key in now { was.has(key) }
  proof same_members_sorted(was, now, (a, b) => a < b)
  has_same_reply(db, secret, it => runs.count_in_doubt(user, it))
}

pub fn adding_a_collection_hides_others(
  db: State,
  tx: Tx,
  secret: Secret,
  title: Title,
) -> ProofOnly<Bool> fails nothing {
  claim result

  if secret.owner == tx.user_id { return proof_only(true) }
  has_same_effect(db, tx, secret, (edit d, edit t) => collections.add(edit d, edit t, title))
}

pub fn renaming_a_collection_hides_others(
  db: State,
  tx: Tx,
  secret: Secret,
  user: User,
  id: Text,
  change: Edit<Title>,
) -> ProofOnly<Bool> fails nothing {
  claim result

  if secret.owner == user.id { return proof_only(true) }
  has_same_effect(db, tx, secret, (edit d, edit _) => collections.rename(user, edit d, id, change))
}

pub fn deleting_a_collection_hides_others(
  db: State,
  tx: Tx,
  secret: Secret,
  user: User,
  id: Text,
) -> ProofOnly<Bool> fails nothing {
  claim result

  if secret.owner == user.id { return proof_only(true) }
  has_same_effect(db, tx, secret, (edit d, edit _) => collections.delete(user, edit d, id))
}

pub fn adding_a_part_hides_others(
  db: State,
  tx: Tx,
  secret: Secret,
  user: User,
  id: Text,
  part: Part,
) -> ProofOnly<Bool> fails nothing {
  claim result

  if secret.owner == user.id { return proof_only(true) }
  has_same_effect(db, tx, secret, (edit d, edit t) => parts.add(user, edit d, edit t, id, part))
}

pub fn editing_a_part_hides_others(
  db: State,
  tx: Tx,
  secret: Secret,
  user: User,
  id: Text,
  part_id: Text,
  change: Edit<Part>,
) -> ProofOnly<Bool> fails nothing {
  claim result

  if secret.owner == user.id { return proof_only(true) }

  // Her part's live run is found by an index of everyone's runs. This step, which shows that the
  // secret doesn't affect that, saves a long search.
  other = with_secret(db, secret)
  (had_run, has_run) =
    (db.has_live_run((user.id, id, part_id)), other.has_live_run((user.id, id, part_id)))
  prove had_run == has_run
  has_same_effect(
    db,
    tx,
    secret,
    (edit d, edit _) => parts.update(user, edit d, id, part_id, change),
  )
}

pub fn removing_a_part_hides_others(
  db: State,
  tx: Tx,
  secret: Secret,
  user: User,
  id: Text,
  part_id: Text,
  seen: Seen<Part>,
) -> ProofOnly<Bool> fails nothing {
  claim result

  if secret.owner == user.id { return proof_only(true) }
  has_same_effect(db, tx, secret, (edit d, edit _) => parts.remove(user, edit d, id, part_id, seen))
}

pub fn starting_a_run_hides_others(
  db: State,
  tx: Tx,
  secret: Secret,
  user: User,
  id: Text,
  part_id: Text,
  seen: Seen<Choice>,
) -> ProofOnly<Bool> fails nothing {
  claim result

  if secret.owner == user.id { return proof_only(true) }

  // These steps show that each of the start's tests has the same result both times.
  other = with_secret(db, secret)
  (had_run, has_run) =
    (db.has_live_run((user.id, id, part_id)), other.has_live_run((user.id, id, part_id)))
  prove had_run == has_run
  prove db.runs.count_in(:under((user.id, id))) == other.runs.count_in(:under((user.id, id)))
  prove identical(db.parts.row((user.id, id, part_id)), other.parts.row((user.id, id, part_id)))
  Choice { part, steps } = seen.value
  chain = parts.chain_to_run(db, disputes.weigh_all(db), part, steps)
  other_chain = parts.chain_to_run(other, disputes.weigh_all(other), part, steps)
  prove identical(chain, other_chain)

  both =
    try_both(db, other, tx, (edit d, edit t) => runs.start(user, edit d, edit t, id, part_id, seen))

  // The proof is only found if the replies are compared a piece at a time.
  prove (both.reply is :replied(_)) == (both.other_reply is :replied(_))
  prove if both.reply is :replied(_) { identical(both.reply, both.other_reply) }
  prove identical(both.reply, both.other_reply)
  both.are_alike(secret)
}

pub fn finishing_a_run_hides_others(
  db: State,
  tx: Tx,
  secret: Secret,
  user: User,
  id: Text,
  run_id: Text,
  note: Comment,
) -> ProofOnly<Bool> fails nothing {
  claim result

  if secret.owner == user.id { return proof_only(true) }
  has_same_effect(
    db,
    tx,
    secret,
    (edit d, edit t) => runs.finish(user, edit d, edit t, id, run_id, note),
  )
}

pub fn abandoning_a_run_hides_others(
  db: State,
  tx: Tx,
  secret: Secret,
  user: User,
  id: Text,
  run_id: Text,
  reason: Reason,
) -> ProofOnly<Bool> fails nothing {
  claim result

  if secret.owner == user.id { return proof_only(true) }
  has_same_effect(
    db,
    tx,
    secret,
    (edit d, edit t) => runs.abandon(user, edit d, edit t, id, run_id, reason),
  )
}
