// What the server saves. Rows are held in memory, and each change is synced to a log on disk before
// the reply is sent.
import server/members
import server/private_rows { Private }
import server/saved_state
import server/store
import ../share/words
import ./advice { Question }
import ./collection { Collection, Run, SavedPart }
import ./entry { Action, Entry, Event, Notes, Version }
import ./required_text { Title, UserName }
import ./roles { Role }
import ./rules/for_collections
import ./rules/for_entries
import ./rules/for_history
import ./rules/for_people
import ./rules/for_plans
import ./rules/for_terms
import ./term { Category, Term }

pub data Plan { title: Title, question: Question, steps: List<Version>, saved_at: Moment }

// The ids of an owner, of one of her collections, and of something in it.
pub type ItemKey = (Text, Text, Text)

pub type State {
  // By user id. Show these to others, and not email addresses.
  pub names: store.Table<Text, UserName> = store.Table(),
  pub former_names: store.Table<Text, List<UserName>> = store.Table(),  // by user id

  // Who last sent each unaccepted invitation, by the invitee's id. Older invitations have no row.
  pub senders: store.Table<Text, Text> = store.Table(),
  pub terms: store.Table<Text, Term, store.InMemory, TermIndexes> = store.Table(),  // by id
  pub entries: store.Table<Text, Entry, store.InMemory, EntryIndexes> = store.Table(),  // by id
  pub history: store.Table<(Text, Int), Event> = store.Table(),  // by entry id and version
  pub plans: store.Table<(Text, Text), Private<Plan>> = store.Table(),  // by owner and id
  pub collections: store.Table<(Text, Text), Private<Collection>> = store.Table(),  // likewise
  pub parts: store.Table<ItemKey, Private<SavedPart>> = store.Table(),
  pub runs: store.Table<ItemKey, Run, store.InMemory, RunIndexes> = store.Table(),
}

pub State is store.Tables

pub data TermIndexes { name: store.Index<Text> }

pub TermIndexes is store.Indexes<Text, Term> {
  // Older rows may share a key, and with `add_unique` the server wouldn't start on them. So
  // rules/for_terms.stet keeps new names apart.
  fn add_keys(edit self, _id: Text, saved: Term) { @name.add(saved.name_key()) }
}

pub data EntryIndexes { term: store.Index<Text> }

pub EntryIndexes is store.Indexes<Text, Entry> {
  fn add_keys(edit self, _id: Text, saved: Entry) {
    claim every id: Text { @term.has(id) == ((old self).term.has(id) or saved.uses(id)) }

    spec term_ids = saved.term_ids()
    spec var done = 0
    for term_id in saved.term_ids() {
      invariant 0 <= done <= term_ids.size and every id: Text {
        @term.has(id) == ((old self).term.has(id) or term_ids[..done].has(id))
      }

      @term.add(term_id)
      spec done += 1
    }
  }
}

// Finds a live run by its part's key. The store refuses a second one.
pub data RunIndexes { live: store.Index<ItemKey> }

pub RunIndexes is store.Indexes<ItemKey, Run> {
  fn add_keys(edit self, key: ItemKey, run: Run) {
    if run.abandoned is none { @live.add_unique((key.0, key.1, run.part_id)) }
  }
}

pub fn State.has_live_run(self, part_key: ItemKey) -> Bool {
  @runs.count_by(it => it.live, part_key) > 0
}

// Whether another account has this name or has had it, however it's written.
pub fn State.is_anothers_name(self, user_id: Str, name: Str) -> Bool {
  claim result == any id: Text { id != user_id and @has_had_name(id, words.key_of_name(name)) }

  key = words.key_of_name(name)
  @names.all().to_map().any((id, it) => id != user_id and words.key_of_name(it) == key)
    or @former_names.all().to_map().any((id, former) => {
      id != user_id and former.any(it => words.key_of_name(it) == key)
    })
}

spec fn State.has_had_name(self, user_id: Str, key: Str) -> Bool {
  (@names.row(user_id) is some(name) and words.key_of_name(name) == key)
    or (@former_names.row(user_id) is some(former)
      and any it in former { words.key_of_name(it) == key })
}

// How many entries name this term, including those that are withdrawn.
pub fn State.uses_of(self, term_id: Str) -> Int {
  claim (result > 0) == any id: Text { @entries.row(id) is some(saved) and saved.uses(term_id) }

  @entries.count_by(it => it.term, term_id)
}

pub fn State.term_name(self, id: Str) -> Text {
  @terms.get(id)?.wording.name else "(no longer in the catalogue)"
}

pub fn State.sorted_names(self, term_ids: [Text]) -> List<Text> {
  term_ids.map(id => @term_name(id)).sorted()
}

pub fn State.has_term(self, category: Category, id: Str) -> Bool {
  @terms.get(id)?.category == category
}

pub fn State.has_terms_of(self, notes: Notes) -> Bool {
  @has_term(:program, notes.program_id)
    and @has_term(:kind, notes.from_id)
    and @has_term(:kind, notes.to_id)
    and notes.findings.all((feature_id, _) => @has_term(:feature, feature_id))
}

pub spec fn State.has_plan(self, user_id: Str, id: Str, plan: Plan) -> Bool {
  identical(@plans.row((user_id, id)), some(Private(user_id, plan)))
}

// One entry has changed, its history says who did what and when, and all else is as it was.
pub spec fn State.adds_just_a_version(
  self,
  before: State,
  tx: saved_state.Tx,
  id: Str,
  action: Action,
) -> Bool {
  @entries.row(id) is some(saved)
    and @history.row((id, saved.version)) is some(event)
    and (event.user_id == tx.user_id and event.at == tx.now and event.action == action)
    and @entries.differs_only_at(before.entries, id)
    and @history.differs_only_at(before.history, (id, saved.version))
    and identical(self, State { ..before, entries: @entries, history: @history })
}

// Saves a version of an entry, and the line of its history that says how that came about. Its
// losses go on counting, unless it's confirmed or withdrawn.
pub fn State.save_version(
  edit self,
  tx: saved_state.Tx,
  id: Str,
  take next: Entry,
  take action: Action,
) {
  @history.insert((id, next.version), Event { user_id: tx.user_id, at: tx.now, action })
  held_losses = if next.status is :waiting | :objected { @entries.get(id)?.losses() } else { none }
  @entries.put(id, Entry { ..next, held_losses })
}

pub const database = saved_state.Database<State>.new()

// Users sign in with an email address that they've shown is theirs. Their session is in a cookie.
pub const store_options: saved_state.Options = saved_state.Options {
  members: members.Options {
    token_transport: :cookie,
    names: :confirmed_emails,
    top_role: Role.admin.rank(),  // so that an admin who leaves can be removed by another
  },
}

pub State is saved_state.Stored {
  keeps_members = true
  keeps_jobs = true
  staff_role = Role.admin.rank()  // Only an admin can call an export that takes `Staff`.

  // This runs after every change, whichever mutation or job made it. If a rule is broken, nothing
  // is saved. Each rule is a function in rules/, where `proved require` has `stet prove` show that
  // no mutation breaks it. A row's `was` is none if it's added, and its `now` if it's removed.
  fn rules(before: State, after: State, edit tx: saved_state.Tx) {
    // A new table won't compile until it's listed here, which is the time to give it rules.
    State {
      names: _,
      former_names: _,
      senders: _,
      terms: _,
      entries: _,
      history: _,
      plans: _,
      collections: _,
      parts: _,
      runs: _,
    } = after

    for_people.only_admins_give_names(before, after, edit tx)
    for_people.names_are_never_shared(before, after, edit tx)
    for_people.earlier_names_stay_on_record(before, after, edit tx)
    for_people.a_name_only_goes_with_its_account(before, after, edit tx)
    for_people.senders_are_active_admins(before, after, edit tx)

    for_plans.only_its_owner_changes_it(before, after, edit tx)

    for_collections.only_its_owner_changes_it(before, after, edit tx)
    for_collections.deleting_leaves_nothing_behind(before, after, edit tx)
    for_collections.a_run_only_gains_an_ending(before, after, edit tx)
    for_collections.a_live_run_freezes_its_part(before, after, edit tx)

    // This one is about two tables. It also has to be here, since only a function that has a
    // `proved require` of its own leaves those of its helpers for each mutation to prove.
    holds = tx.role >= Role.tester.rank()
      or (after.terms.all_changes(before.terms, (_, _, _) => false)
        and after.entries.all_changes(before.entries, (_, _, _) => false))
    kept = tx.keeps_rule("only a tester can change the reference", holds)
    proved require kept

    for_terms.a_used_term_stays_as_it_is(before, after, edit tx)
    for_terms.an_id_keeps_its_meaning(before, after, edit tx)
    for_terms.a_new_term_has_an_unused_id(before, after, edit tx)
    for_terms.a_new_name_is_unique(before, after, edit tx)

    for_entries.authors_are_those_who_wrote_it(before, after, edit tx)
    for_entries.a_second_tester_confirms_it(before, after, edit tx)
    for_entries.an_edit_ends_its_confirmation(before, after, edit tx)
    for_entries.losses_go_on_counting(before, after, edit tx)
    for_entries.only_an_author_or_admin_withdraws_it(before, after, edit tx)
    for_entries.a_withdrawn_entry_is_only_restored(before, after, edit tx)
    for_entries.each_change_is_a_version_in_its_history(before, after, edit tx)
    for_entries.its_terms_are_in_the_catalogue(before, after, edit tx)

    for_history.it_is_never_rewritten(before, after, edit tx)
    for_history.each_line_is_true(before, after, edit tx)
  }
}
