// The kinds of document, the programs and the features that entries can name.
import calls { Edit, Seen }
import fields
import extra/text_order
import server/backend { Tx, User }
import server/store
import ../share/words { has_words }
import ./access
import ./collection { Run }
import ./collection_promises { is_doubted }
import ./common_terms
import ./promises
import ./required_text { Outage, refuse_blank }
import ./roles { Role }
import ./state { Plan, State, TermIndexes }
import ./term { Category, Term, Wording }

pub data ListedTerm { key id: Text, wording: Wording, uses: Int, outage: Outage? = none }

pub ListedTerm is fields.Fields

export query list(_: User, db: State, category: Category) -> List<ListedTerm> {
  terms_in(db, category)
}

pub data Catalogue {
  kinds: List<ListedTerm>,
  programs: List<ListedTerm>,
  features: List<ListedTerm>,
}

export query everything(_: User, db: State) -> Catalogue {
  Catalogue {
    kinds: terms_in(db, :kind),
    programs: terms_in(db, :program),
    features: terms_in(db, :feature),
  }
}

// Gives one category's terms, in the order of their names.
pub fn terms_in(db: State, category: Category) -> List<ListedTerm> {
  claim every id: Text {
    result.count(it => it.id == id) == if db.terms.row(id)?.category == category { 1 } else { 0 }
  }

  claim every it in result { db.terms.row(it.id)?.wording == it.wording }

  var listed = List<ListedTerm>()
  for row in db.terms.all() {
    invariant every id: Text {
      is_due = db.terms.row(id)?.category == category and not _rest.rows_left().has(id)
      listed.count(it => it.id == id) == if is_due { 1 } else { 0 }
    }

    saved = row.value()
    if saved.category == category {
      listed.push(ListedTerm {
        id: row.key(),
        wording: saved.wording,
        uses: db.uses_of(row.key()),
        outage: saved.outage,
      })
    }
  }

  text_order.sort_by(edit listed, it => it.wording.name)
  listed
}

// The ids of the programs that are out of use.
pub fn out_of_use(db: State) -> Set<Text> {
  claim every id: Text { result.has(id) == (db.terms.row(id)?.outage is not none) }

  var ids = Set<Text>()
  for row in db.terms.all() {
    invariant every id: Text {
      ids.has(id) == (db.terms.row(id)?.outage is not none and not _rest.rows_left().has(id))
    }

    if row.value().outage is not none { ids.add(row.key()) }
  }

  ids
}

export mutation add(edit db: State, edit tx: Tx, category: Category, wording: Wording) -> Text {
  access.check_tester(tx.role)
  refuse_blank(:term_name, wording.name)
  (id, added) = (tx.new_id(), Term { category, wording })
  check_name_is_free(db, id, added)
  db.terms.insert(id, added)
  id
}

// Adds those of the well-known names that the catalogue doesn't have yet.
export mutation add_common(edit db: State, edit tx: Tx) {
  access.check_tester(tx.role)
  add_missing(edit db.terms, edit tx)
}

// This is given only the catalogue, so that privacy.stet needn't look inside its loop.
fn add_missing(edit terms: store.Table<Text, Term, store.InMemory, TermIndexes>, edit tx: Tx) {
  for common in common_terms.all() {
    if terms.count_by(it => it.name, common.name_key()) == 0 { terms.insert(tx.new_id(), common) }
  }
}

export mutation update(edit db: State, edit tx: Tx, id: Text, change: Edit<Wording>) -> Wording {
  saved = access.term_to_change(db, tx.role, id)
  edited = Term { ..saved, wording: change.over(saved.wording) }
  if edited.wording.name != saved.wording.name { refuse_blank(:term_name, edited.wording.name) }

  if edited.meaning() == saved.meaning() {
    db.terms.put(id, edited)
    return edited.wording
  }

  check_unused(db, id)
  check_name_is_free(db, id, edited)

  // It gets a new id, so that it doesn't take the old term's place in someone's draft.
  db.terms.insert(tx.new_id(), edited)
  db.terms.remove(id)
  edited.wording
}

export mutation remove(edit db: State, edit tx: Tx, id: Text, seen: Seen<Wording>) {
  saved = access.term_to_change(db, tx.role, id)
  seen.check_unchanged(saved.wording)
  check_unused(db, id)
  db.terms.remove(id)
}

export mutation mark_out_of_use(
  edit db: State,
  edit tx: Tx,
  id: Text,
  seen: Seen<Outage?>,
  reason: Outage,
) {
  claim succeeds == (may_set_outage(old db, tx.role, id, seen) and has_words(reason))
  claim if succeeds { sets_just_an_outage(old db, db, id, reason) }
  claim if succeeds { upsets_no_plan_or_run(old db, db) }

  refuse_blank(:outage, reason)
  set_outage(edit db, tx.role, id, seen, reason)
}

export mutation put_back_in_use(edit db: State, edit tx: Tx, id: Text, seen: Seen<Outage?>) {
  claim succeeds == may_set_outage(old db, tx.role, id, seen)
  claim if succeeds { sets_just_an_outage(old db, db, id, none) }
  claim if succeeds { upsets_no_plan_or_run(old db, db) }

  set_outage(edit db, tx.role, id, seen, none)
}

fn set_outage(edit db: State, rank: Int, id: Str, seen: Seen<Outage?>, outage: Outage?) {
  saved = access.term_to_change(db, rank, id)
  if saved.category != :program { fail calls.invalid("Only a program can be out of use.") }
  seen.check_unchanged(saved.outage)
  db.terms.put(id, Term { ..saved, outage })
}

spec fn may_set_outage(db: State, rank: Int, id: Str, seen: Seen<Outage?>) -> Bool {
  rank >= Role.tester.rank()
    and db.terms.row(id) is some(saved)
    and (saved.category == :program and saved.outage == seen.value)
}

spec fn sets_just_an_outage(before: State, after: State, id: Str, outage: Outage?) -> Bool {
  before.terms.row(id) is some(was)
    and after.terms.row(id) == Term { ..was, outage }
    and after.terms.differs_only_at(before.terms, id)
    and identical(after, State { ..before, terms: after.terms })
}

// The harm that must never happen: a machine's failure stops a plan from holding, or puts a run in
// doubt.
spec fn upsets_no_plan_or_run(before: State, after: State) -> Bool {
  (every plan: Plan {
    promises.is_shortest(after, plan.question, plan.steps)
      == promises.is_shortest(before, plan.question, plan.steps)
  })
    and every run: Run {
      is_doubted(after, run.record.owner, run) == is_doubted(before, run.record.owner, run)
    }
}

// Renaming Footnotes to Formulas would change what confirmed entries say, with nobody confirming
// it.
fn check_unused(db: State, id: Str) {
  if db.uses_of(id) > 0 {
    fail calls.invalid("An entry uses this, so it can't be removed or made into something else.")
  }
}

fn check_name_is_free(db: State, id: Str, wanted: Term) {
  for row in db.terms.all_with_key(it => it.name, wanted.name_key()) {
    if row.key() == id { continue }
    fail calls.invalid("The catalogue already has “{row.value().wording.name}”.", field: "name")
  }
}
