// What the server saves, and the rules that it follows. Rows are held in memory, and each change is
// synced to a log on disk before the reply is sent.
import server/members
import server/private_rows { Private }
import server/saved_state
import server/store
import ../share/words
import ./advice { Question }
import ./collection { Collection, Run, SavedPart }
import ./entry { Action, Entry, Event, Notes, Version }
import ./roles { Role }
import ./rules
import ./term { Category, Term }

pub type UserName = Text
  where not it.is_blank() and it.char_count() <= 100, "Enter a name of up to 100 characters."

pub type PlanTitle = Text
  where not it.is_blank() and it.char_count() <= 120, "Enter a title of up to 120 characters."

pub data Plan { title: PlanTitle, question: Question, steps: List<Version>, saved_at: Moment }

// The ids of an owner, of one of her collections, and of something in it.
pub type ItemKey = (Text, Text, Text)

pub type State {
  // By user id. Show these to others, and not email addresses.
  pub names: store.Table<Text, UserName> = store.Table(),
  pub former_names: store.Table<Text, List<UserName>> = store.Table(),  // by user id

  // Who last sent each unaccepted invitation, by the invitee's id. Older invitations have no row.
  pub senders: store.Table<Text, Text> = store.Table(),
  pub terms: store.Table<Text, Term, store.InMemory, TermIndexes> = store.Table(),  // by id
  pub entries: store.Table<Text, Entry, store.InMemory, EntryIndexes> = store.Table(),  // by id
  pub history: store.Table<(Text, Int), Event> = store.Table(),  // by entry id and version
  pub plans: store.Table<(Text, Text), Private<Plan>> = store.Table(),  // by owner and id
  pub collections: store.Table<(Text, Text), Private<Collection>> = store.Table(),  // likewise
  pub parts: store.Table<ItemKey, Private<SavedPart>> = store.Table(),
  pub runs: store.Table<ItemKey, Run, store.InMemory, RunIndexes> = store.Table(),
}

pub State is store.Tables

pub data TermIndexes { name: store.Index<Text> }

pub TermIndexes is store.Indexes<Text, Term> {
  // Older rows may share a key, and with `add_unique` the server wouldn't start on them. So
  // `State.rules` keeps new names apart.
  fn add_keys(edit self, _id: Text, saved: Term) { @name.add(saved.name_key()) }
}

pub data EntryIndexes { term: store.Index<Text> }

pub EntryIndexes is store.Indexes<Text, Entry> {
  fn add_keys(edit self, _id: Text, saved: Entry) {
    claim every id: Text { @term.has(id) == ((old self).term.has(id) or saved.uses(id)) }

    spec term_ids = saved.term_ids()
    spec var done = 0
    for term_id in saved.term_ids() {
      invariant 0 <= done <= term_ids.size and every id: Text {
        @term.has(id) == ((old self).term.has(id) or term_ids[..done].has(id))
      }

      @term.add(term_id)
      spec done += 1
    }
  }
}

// Finds a live run by its part's key. The store refuses a second one.
pub data RunIndexes { live: store.Index<ItemKey> }

pub RunIndexes is store.Indexes<ItemKey, Run> {
  fn add_keys(edit self, key: ItemKey, run: Run) {
    if run.abandoned is none { @live.add_unique((key.0, key.1, run.part_id)) }
  }
}

pub fn State.has_live_run(self, part_key: ItemKey) -> Bool {
  @runs.count_by(it => it.live, part_key) > 0
}

// Whether another account has this name or has had it, however it's written.
pub fn State.is_anothers_name(self, user_id: Str, name: Str) -> Bool {
  claim result == any id: Text { id != user_id and @has_had_name(id, words.key_of_name(name)) }

  key = words.key_of_name(name)
  @names.all().to_map().any((id, it) => id != user_id and words.key_of_name(it) == key)
    or @former_names.all().to_map().any((id, former) => {
      id != user_id and former.any(it => words.key_of_name(it) == key)
    })
}

spec fn State.has_had_name(self, user_id: Str, key: Str) -> Bool {
  (@names.row(user_id) is some(name) and words.key_of_name(name) == key)
    or (@former_names.row(user_id) is some(former)
      and any it in former { words.key_of_name(it) == key })
}

// How many entries name this term, including those that are withdrawn.
pub fn State.uses_of(self, term_id: Str) -> Int {
  claim (result > 0) == any id: Text { @entries.row(id) is some(saved) and saved.uses(term_id) }

  @entries.count_by(it => it.term, term_id)
}

pub fn State.term_name(self, id: Str) -> Text {
  @terms.get(id)?.wording.name else "(no longer in the catalogue)"
}

pub fn State.sorted_names(self, term_ids: [Text]) -> List<Text> {
  term_ids.map(id => @term_name(id)).sorted()
}

pub fn State.has_term(self, category: Category, id: Str) -> Bool {
  @terms.get(id)?.category == category
}

pub fn State.has_terms_of(self, notes: Notes) -> Bool {
  @has_term(:program, notes.program_id)
    and @has_term(:kind, notes.from_id)
    and @has_term(:kind, notes.to_id)
    and notes.findings.all((feature_id, _) => @has_term(:feature, feature_id))
}

pub spec fn State.has_plan(self, user_id: Str, id: Str, plan: Plan) -> Bool {
  identical(@plans.row((user_id, id)), some(Private(user_id, plan)))
}

// One entry has changed, its history says who did what and when, and all else is as it was.
pub spec fn State.adds_just_a_version(
  self,
  before: State,
  tx: saved_state.Tx,
  id: Str,
  action: Action,
) -> Bool {
  @entries.row(id) is some(saved)
    and @history.row((id, saved.version)) is some(event)
    and (event.user_id == tx.user_id and event.at == tx.now and event.action == action)
    and @entries.differs_only_at(before.entries, id)
    and @history.differs_only_at(before.history, (id, saved.version))
    and identical(self, State { ..before, entries: @entries, history: @history })
}

// Saves a version of an entry, and the line of its history that says how that came about. Its
// losses go on counting, unless it's confirmed or withdrawn.
pub fn State.save_version(
  edit self,
  tx: saved_state.Tx,
  id: Str,
  take next: Entry,
  take action: Action,
) {
  @history.insert((id, next.version), Event { user_id: tx.user_id, at: tx.now, action })
  held_losses = if next.status is :waiting | :objected { @entries.get(id)?.losses() } else { none }
  @entries.put(id, Entry { ..next, held_losses })
}

fn is_active_admin(tx: saved_state.Tx, id: Str) -> Bool {
  tx.members.get(id) is some(member) and member.role >= Role.admin.rank() and not member.disabled
}

pub const database = saved_state.Database<State>.new()

// Users sign in with an email address that they've shown is theirs. Their session is in a cookie.
pub const store_options: saved_state.Options = saved_state.Options {
  members: members.Options {
    token_transport: :cookie,
    names: :confirmed_emails,
    top_role: Role.admin.rank(),  // so that an admin who leaves can be removed by another
  },
}

pub State is saved_state.Stored {
  keeps_members = true
  keeps_jobs = true
  staff_role = Role.admin.rank()  // Only an admin can call an export that takes `Staff`.

  // This runs after every change, whichever mutation, job or sign-up made it. If a rule is broken,
  // nothing is saved. `proved require` has `stet prove` show that no mutation breaks that rule.
  fn rules(before: State, after: State, edit tx: saved_state.Tx) {
    State {
      names,
      former_names,
      senders,
      terms,
      entries,
      history,
      plans,
      collections,
      parts,
      runs,
    } = after

    // A name signs entries, so someone who could change hers could confirm as a colleague.
    is_joining = names.all_changes(before.names, (member_id, was, _) => {
      member_id == tx.user_id and was is none
    })

    kept_names = tx.keeps_rule(
      "only an admin changes a name, or sets someone else's",
      is_joining or tx.role >= Role.admin.rank(),
    )
    proved require kept_names

    // Namesakes who were saved earlier stay, since their names don't change.
    are_own_names = names.all_changes(before.names, (id, was, now) => {
      name = now else return true
      was == now or not after.is_anothers_name(id, name)
    })

    kept_signatures =
      tx.keeps_rule("nobody is given a name that has been a colleague's", are_own_names)
    proved require kept_signatures

    are_remembered = names.all_changes(before.names, (id, was, now) => {
      (some(name), some(_)) = (was, now) else return true
      was == now or (former_names.get(id) is some(former) and former.has(name))
    })

    stay_remembered = former_names.all_changes(before.former_names, (id, was, now) => {
      former = was else return true
      not names.has(id) or (now is some(later) and former.all(name => later.has(name)))
    })

    kept_former =
      tx.keeps_rule("someone's earlier names stay on record", are_remembered and stay_remembered)
    proved require kept_former

    // This isn't proved, since a proof doesn't know what the library does to an account.
    tx.guard_rule(
      "a name is only removed along with its account",
      names.all_changes(
        before.names,
        (id, _, now) => now is not none or tx.members.get(id) is none,
      ),
    )

    // This reads every row, since it's broken by a change to the sender's account.
    tx.guard_rule(
      "an unaccepted invitation's sender is an active admin",
      senders.all().values().all(sender_id => is_active_admin(tx, sender_id)),
    )

    only_own_plans = plans.all_changes(before.plans, (key, _, now) => {
      key.0 == tx.user_id and (now is none or now?.owner == tx.user_id)
    })

    kept_plans = tx.keeps_rule("only its owner can save or delete a plan", only_own_plans)
    proved require kept_plans

    only_own_collections = collections.all_changes(before.collections, (key, _, now) => {
      key.0 == tx.user_id and (now is none or now?.owner == tx.user_id)
    })

    only_own_parts = parts.all_changes(before.parts, (key, _, now) => {
      key.0 == tx.user_id and (now is none or now?.owner == tx.user_id)
    })

    only_own_runs = runs.all_changes(before.runs, (key, _, now) => {
      key.0 == tx.user_id and (now?.is_owned_by(tx.user_id) else true)
    })

    kept_collections = tx.keeps_rule(
      "only its owner can change a collection",
      only_own_collections and only_own_parts and only_own_runs,
    )
    proved require kept_collections

    tx.guard_rule(
      "a deleted collection leaves nothing behind",
      collections.all_changes(before.collections, (key, _, now) => {
        now is not none or (parts.count_under(key) == 0 and runs.count_under(key) == 0)
      }),
    )

    keeps_records = runs.all_changes(before.runs, (key, was, now) => {
      previous = was else return true
      current = now else return not collections.has((key.0, key.1))
      rules.only_adds_an_ending(previous, current)
    })

    kept_records = tx.keeps_rule(
      "what a run recorded never changes, and only goes with its collection",
      keeps_records,
    )
    proved require kept_records

    kept_parts = tx.keeps_rule(
      "a part with a live run isn't edited or removed",
      parts.all_changes(before.parts, (key, was, _) => {
        was is none or not after.has_live_run(key) or not collections.has((key.0, key.1))
      }),
    )
    proved require kept_parts

    is_only_reading = terms.all_changes(before.terms, (_, _, _) => false)
      and entries.all_changes(before.entries, (_, _, _) => false)
    kept_to_testers = tx.keeps_rule(
      "only a tester can change the reference",
      is_only_reading or tx.role >= Role.tester.rank(),
    )
    proved require kept_to_testers

    kept_authors = tx.keeps_rule(
      "whoever writes or edits an entry is one of its authors for good, and nobody else is",
      entries.all_changes(
        before.entries,
        (_, was, now) => rules.names_its_authors(was, now, tx.user_id),
      ),
    )
    proved require kept_authors

    kept_second_tester = tx.keeps_rule(
      "nobody confirms her own entry, or in another's name",
      entries.all_changes(
        before.entries,
        (_, was, now) => rules.is_confirmed_by_another(was, now, tx.user_id),
      ),
    )
    proved require kept_second_tester

    kept_edits_unconfirmed = tx.keeps_rule(
      "an entry that's written or edited isn't confirmed",
      entries.all_changes(
        before.entries,
        (_, was, now) => rules.is_unconfirmed_if_edited(was, now),
      ),
    )
    proved require kept_edits_unconfirmed

    kept_losses = tx.keeps_rule(
      "an entry's losses count until it's withdrawn or confirmed again",
      entries.all_changes(before.entries, (_, was, now) => rules.keeps_its_losses(was, now)),
    )
    proved require kept_losses

    kept_withdrawals = tx.keeps_rule(
      "only an author or an admin withdraws or restores an entry",
      entries.all_changes(
        before.entries,
        (_, was, now) => rules.is_withdrawn_by_an_author(was, now, tx.user_id, tx.role),
      ),
    )
    proved require kept_withdrawals

    kept_withdrawn = tx.keeps_rule(
      "a withdrawn entry isn't edited or confirmed",
      entries.all_changes(
        before.entries,
        (_, was, now) => rules.is_only_restored_if_withdrawn(was, now),
      ),
    )
    proved require kept_withdrawn

    is_recorded = entries.all_changes(before.entries, (id, was, now) => {
      rules.is_next_version(was, now)
        and history.get((id, now?.version else 0))?.user_id == tx.user_id
    })

    kept_record =
      tx.keeps_rule("no entry is deleted, and each change is in its history", is_recorded)
    proved require kept_record

    kept_history =
      tx.keeps_rule("history is never rewritten", history.all_old_rows(before.history, _ => false))
    proved require kept_history

    keeps_meaning = terms.all_changes(before.terms, (id, was, now) => {
      was is none or before.uses_of(id) == 0 or was?.meaning() == now?.meaning()
    })

    kept_meaning =
      tx.keeps_rule("a term that an entry uses isn't renamed or removed", keeps_meaning)
    proved require kept_meaning

    // A half-written entry, a link and a plan hold ids too, and the server can't see them all.
    ids_keep_meaning = terms.all_changes(before.terms, (_, was, now) => {
      was is none or now is none or was?.meaning() == now?.meaning()
    })

    kept_ids = tx.keeps_rule("a term's id never comes to mean something else", ids_keep_meaning)
    proved require kept_ids

    // This isn't proved, since a proof doesn't know that `tx.new_id` gives one that's unused.
    are_new_ids =
      terms.all_changes(before.terms, (id, was, _) => was is not none or before.uses_of(id) == 0)
    tx.guard_rule("a new term doesn't take an id that an entry uses", are_new_ids)

    are_new_names = terms.all_new_values(
      before.terms,
      it => it.name_key(),
      key => terms.count_by(it => it.name, key) == 1,
    )

    tx.guard_rule("a new name can't be taken for another in its category", are_new_names)

    has_terms =
      entries.all_new_values(before.entries, it => it.notes, notes => after.has_terms_of(notes))
    kept_terms = tx.keeps_rule("an entry names only what's in the catalogue", has_terms)
    proved require kept_terms

    is_true = history.all_changes(before.history, ((id, version), _, line) => {
      (some(event), some(now)) = (line, entries.get(id)) else return false
      was = before.entries.get(id)
      now.version == version
        and was?.version != version
        and event.at == tx.now
        and rules.is_told_by(event.action, was, now)
    })

    kept_true = tx.keeps_rule("a line of history tells of a change that was made", is_true)
    proved require kept_true
  }
}
