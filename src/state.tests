// These tests break each rule on purpose. The mutations never do, so nothing else would notice if a
// rule were weakened or removed.
import ./collection { Ending, NamedPart, Part, Record }
import ./entry { Finding, Status }
import ./required_text { TermName, UserName }
import ./term { Wording }

fn named(name: TermName, category: Category = :feature) -> Term {
  Term { category, wording: Wording { name } }
}

fn notes_that(outcome: entry.Outcome) -> Notes {
  var findings = Map<Text, Finding>()
  findings["footnotes"] = Finding { outcome }
  Notes { program_id: "word", from_id: "wp5", to_id: "doc", findings, method: "Save as." }
}

// Ann wrote all three entries, and Bo has confirmed the one that's called "confirmed".
fn starting_state() -> State {
  var db = State {}
  db.names.insert("di", "Di de Wit")
  db.former_names.insert("di", ["Di"])
  db.terms.insert("word", named("Word 97", :program))
  db.terms.insert("wp5", named("WordPerfect 5.1", :kind))
  db.terms.insert("doc", named("Word document", :kind))
  db.terms.insert("footnotes", named("Footnotes"))
  db.terms.insert("unused", named("Macros"))
  waiting = Entry { notes: notes_that(:lost), authors: ["ann"] }
  db.entries.insert("waiting", waiting)
  db.entries.insert("confirmed", Entry { ..waiting, status: :confirmed("bo") })
  db.entries.insert("withdrawn", Entry { ..waiting, status: :withdrawn })
  db.history.insert(("waiting", 1), Event { user_id: "ann", at: Moment.epoch(), action: :wrote })
  db
}

fn change_by(user_id: Str, role: Role) -> saved_state.Tx {
  saved_state.fake_tx(user_id, Moment.epoch(), role.rank())
}

// Returns the name of the rule that stops this edit, or "" if none does.
fn broken_in(take tx: saved_state.Tx, before: State, make_edit: fn(edit State)) -> Text {
  var after = copy before
  make_edit(edit after)
  saved_state.run_rules(before, after, edit tx)
  if tx.broken_rule is some(rule) { "{rule.text()}" } else { "" }
}

// The same for someone's edit of the starting state.
fn broken_by(user_id: Str, role: Role = :tester, make_edit: fn(edit State)) -> Text {
  broken_in(change_by(user_id, role), starting_state(), make_edit)
}

// The same for saving an entry's next version, along with its line of history.
fn broken_by_saving(
  user_id: Str,
  id: Str,
  footnotes: entry.Outcome,
  authors: List<Text>,
  status: Status,
  action: Action = :wrote,
  role: Role = :tester,
) -> Text {
  broken_by(user_id, role, db => {
    version = (db.entries.get(id)?.version else 0) + 1
    held_losses = if status is :waiting | :objected { db.entries.get(id)?.losses() } else { none }
    db.entries.put(id, Entry {
      notes: notes_that(footnotes),
      authors,
      status,
      version,
      held_losses,
    })

    db.history.insert((id, version), Event { user_id, at: Moment.epoch(), action })
  })
}

// ## People

test "only an admin can set someone else's name" {
  expect broken_by("ann", db => db.names.put("ann", "Ann")) == ""
  expect broken_by("bo", db => db.names.put("ann", "Ann")).contains("only an admin")
  expect broken_by("bo", :admin, db => db.names.put("ann", "Ann")) == ""
}

test "only an admin can change a name that has been set, even her own" {
  var before = starting_state()
  before.names.put("ann", "Ann")
  (role, is_renamed) = (each(Role.tester, Role.admin), each(true, false))
  broken = broken_in(change_by("ann", role), before, db => if is_renamed {
    db.names.put("ann", "Bo")
    db.former_names.put("ann", ["Ann"])
  } else {
    db.names.remove("ann")
  })

  expect (broken == "") == (role == :admin)
}

test "nobody is given a name that has been a colleague's" {
  name: UserName = each("Di de Wit", "Di", " di\u{a0}DE  wit")
  expect broken_by("ann", :admin, db => db.names.put("ann", name)).contains("a colleague's")
  expect broken_by("ann", :admin, db => {
    db.names.put("ann", "Bo")
    db.names.put("bo", "Bo")
  }).contains("a colleague's")

  expect broken_by("ann", :admin, db => {
    db.names.put("di", name)
    db.former_names.put("di", ["Di", "Di de Wit"])
  }) == ""
}

test "a name that someone has had isn't forgotten" {
  expect broken_by("ann", :admin, db => db.names.put("di", "Dien")).contains("stay on record")
  expect broken_by("ann", :admin, db => db.former_names.remove("di")).contains("stay on record")
  expect broken_by("ann", :admin, db => db.former_names.put("di", [])).contains("stay on record")
}

// An admin's change, on a server where Eve has an account. This also returns her id.
fn with_eve(role: Role, is_disabled: Bool) -> (saved_state.Tx, Text) {
  var tx = change_by("ann", :admin)
  id = copy members.add_account(edit tx, "eve@example.com", members.no_password(), database).id
  members.set_role(edit tx, id, role.rank(), members.allowed_by_app(), database)
  if is_disabled {
    members.disable(edit tx, id, members.allowed_by_app(), database)
  }

  (tx, id)
}

test "a name isn't freed while its account stays" {
  (change, id) = with_eve(:tester, each(false, true))
  var before = starting_state()
  before.names.put(id, "Eve")
  expect broken_in(change, before, db => db.names.remove(id)).contains("along with its account")
}

test "no invitation is left from someone who isn't an active admin" {
  expect broken_by("ann", :admin, db => db.senders.put("fay", "eve")).contains("an active admin")

  (role, is_disabled) = (each(Role.all), each(false, true))
  (change, id) = with_eve(role, is_disabled)
  var before = starting_state()
  before.senders.put("fay", id)
  expect (broken_in(change, before, _ => {}) == "") == (role == :admin and not is_disabled)
}

// ## Entries

test "a curator can't write or confirm an entry" {
  expect broken_by_saving("cy", "new", :kept, ["cy"], :waiting) == ""
  expect broken_by_saving("cy", "new", :kept, ["cy"], :waiting, :wrote, :curator)
    .contains("only a tester")
  expect broken_by_saving(
    "cy",
    "waiting",
    :lost,
    ["ann"],
    :confirmed("cy"),
    :confirmed(""),
    :curator,
  ).contains("only a tester")
}

test "nobody writes or edits an entry without becoming an author, or stops being one" {
  expect broken_by_saving("bo", "waiting", :kept, ["ann", "bo"], :waiting, :edited("", "")) == ""
  expect broken_by_saving("bo", each("new", "waiting"), :kept, ["ann"], :waiting)
    .contains("one of its authors")
  expect broken_by_saving("ann", "waiting", :lost, ["bo"], :waiting).contains("one of its authors")
}

test "nobody is named as an author of what she didn't write or edit" {
  expect broken_by_saving("ann", "new", :kept, ["ann", "bo"], :waiting).contains("nobody else is")
  expect broken_by_saving("ann", "waiting", :kept, ["ann", "bo"], :waiting, :edited("", ""))
    .contains("nobody else is")
  expect broken_by_saving("bo", "waiting", :lost, ["ann", "bo"], :objected, :objected(""))
    .contains("nobody else is")
}

test "an author can't confirm an entry by using someone else's name" {
  expect broken_by_saving("bo", "waiting", :lost, ["ann"], :confirmed("bo"), :confirmed("")) == ""
  expect broken_by_saving(each("ann", "cy"), "waiting", :lost, ["ann"], :confirmed("bo"))
    .contains("nobody confirms")
}

test "an entry can't stay confirmed through an edit" {
  expect broken_by_saving("ann", "confirmed", :kept, ["ann"], :waiting, :edited("", "")) == ""
  expect broken_by_saving("ann", "confirmed", :kept, ["ann"], :confirmed("bo"))
    .contains("written or edited")
}

test "no loss stops counting through an edit or an objection, or counts before it's confirmed" {
  (id, status) = (each("confirmed", "waiting"), each(Status.waiting, Status.objected))
  held_losses = each(none, notes_that(:lost).losses())
  broken = broken_by("ann", db => {
    edited = Entry { notes: notes_that(:kept), authors: ["ann"], status, version: 2, held_losses }
    db.entries.put(id, edited)
    db.history.insert((id, 2), Event {
      user_id: "ann",
      at: Moment.epoch(),
      action: :edited("", ""),
    })
  })

  is_right = (id == "confirmed") == (held_losses is not none)
  expect broken
    == if is_right {
      ""
    } else {
      "an entry's losses count until it's withdrawn or confirmed again"
    }
}

test "only an author or an admin withdraws an entry" {
  expect broken_by_saving("ann", "confirmed", :lost, ["ann"], :withdrawn, :withdrew("")) == ""
  expect broken_by_saving("cy", "confirmed", :lost, ["ann"], :withdrawn, :withdrew(""), :admin)
    == ""
  expect broken_by_saving("cy", "confirmed", :lost, ["ann"], :withdrawn).contains("only an author")
}

test "a withdrawn entry is only restored, even by an admin" {
  expect broken_by_saving("cy", "withdrawn", :lost, ["ann"], :waiting, :restored, :admin) == ""
  expect broken_by_saving(
    "cy",
    "withdrawn",
    :lost,
    ["ann"],
    :confirmed("cy"),
    :confirmed(""),
    :admin,
  ).contains("a withdrawn entry")
  expect broken_by_saving(
    "ann",
    "withdrawn",
    :kept,
    ["ann"],
    each(:waiting, :withdrawn),
    :edited("", ""),
  ).contains("a withdrawn entry")
}

// ## History

test "the history doesn't pass one change off as another, or tell of one that wasn't made" {
  action: Action =
    each(:wrote, :edited("", ""), :confirmed(""), :objected(""), :withdrew(""), :restored)
  verdicts = [
    (broken_by_saving("ann", "new", :kept, ["ann"], :waiting, action), action is :wrote),
    (broken_by_saving("ann", "waiting", :kept, ["ann"], :waiting, action), action is :edited(_, _)),
    (
      broken_by_saving("bo", "waiting", :lost, ["ann"], :confirmed("bo"), action),
      action is :confirmed(_),
    ),
    (broken_by_saving("bo", "waiting", :lost, ["ann"], :objected, action), action is :objected(_)),
    (
      broken_by_saving("ann", "waiting", :lost, ["ann"], :withdrawn, action),
      action is :withdrew(_),
    ),
    (broken_by_saving("ann", "withdrawn", :lost, ["ann"], :waiting, action), action is :restored),
    (broken_by_saving("ann", "confirmed", :lost, ["ann"], :waiting, action), false),
  ]

  for (rule, is_true) in verdicts {
    expect rule == if is_true { "" } else { "a line of history tells of a change that was made" }
  }

  made_up = Event { user_id: "bo", at: Moment.epoch(), action }
  for key in [("confirmed", 1), ("waiting", 2), ("new", 1)] {
    expect broken_by("bo", db => db.history.insert(key, made_up)).contains("a line of history")
  }
}

test "a line of history has the time of its change" {
  expect broken_by("ann", db => {
    db.entries.put("new", Entry { notes: notes_that(:kept), authors: ["ann"] })
    db.history.insert(("new", 1), Event { user_id: "ann", at: Moment.epoch() + 1h, action: :wrote })
  }).contains("a line of history")
}

test "nothing is deleted, changed off the record or rewritten" {
  expect broken_by("ann", db => db.entries.remove("waiting")).contains("no entry is deleted")
  unrecorded = Entry { notes: notes_that(:kept), authors: ["ann"], version: each(1, 2) }
  expect broken_by("ann", db => db.entries.put("waiting", unrecorded)).contains("in its history")
  expect broken_by("ann", db => db.history.remove(("waiting", 1))).contains("never rewritten")
}

// ## Terms

test "a curator can't change the catalogue" {
  expect broken_by("ann", db => db.terms.put("tables", named("Tables"))) == ""
  expect broken_by("ann", :curator, db => db.terms.put("tables", named("Tables")))
    .contains("only a tester")
  expect broken_by("ann", :curator, db => db.terms.remove("unused")).contains("only a tester")
  marked = Term { ..named("Word 97", :program), outage: "The disk has failed" }
  expect broken_by("ann", db => db.terms.put("word", marked)) == ""
  expect broken_by("ann", :curator, db => db.terms.put("word", marked)).contains("only a tester")
}

test "an entry's terms exist, and keep their names" {
  expect broken_by("ann", db => db.terms.remove("unused")) == ""
  expect broken_by("ann", db => db.terms.put("footnotes", named("Formulas")))
    .contains("isn't renamed")
  used = each("footnotes", "word", "wp5", "doc")
  expect broken_by("ann", db => db.terms.remove(used)).contains("isn't renamed")
  expect broken_by("ann", db => {
    db.entries.put("new", Entry {
      notes: Notes { ..notes_that(:kept), to_id: "unused" },
      authors: ["ann"],
    })

    db.history.insert(("new", 1), Event { user_id: "ann", at: Moment.epoch(), action: :wrote })
  }).contains("only what's in the catalogue")
}

test "a program that an entry uses keeps what it runs on, and a term keeps its category" {
  moved = Term { category: :program, wording: Wording { name: "Word 97", detail: "Macintosh" } }
  expect broken_by("ann", db => db.terms.put("word", moved)).contains("isn't renamed")
  expect broken_by("ann", db => db.terms.put("word", named("Word 97", :kind)))
    .contains("isn't renamed")
}

test "even an unused term's id keeps its meaning, though its group can change" {
  described = Term { category: :feature, wording: Wording { name: "Macros", description: "Any." } }
  changed = each(named("Formulas"), named("Macros", :kind), described)
  expect broken_by("ann", db => db.terms.put("unused", changed)).contains("mean something else")
  grouped = Term { category: :feature, wording: Wording { name: "Macros", detail: "Text" } }
  expect broken_by("ann", db => db.terms.put("unused", grouped)) == ""
}

test "a new name can't look like another, but a twin that's there already can be regrouped" {
  twin = named("Foot\u{ad}notes")
  expect broken_by("ann", db => db.terms.put("twin", twin)).contains("a new name")
  expect broken_by("ann", db => db.terms.put("twin", Term { ..twin, category: :kind })) == ""

  var before = starting_state()
  before.terms.put("twin", twin)
  regrouped = Term { ..twin, wording: Wording { ..twin.wording, detail: "Old" } }
  expect broken_in(change_by("ann", :tester), before, db => db.terms.put("twin", regrouped)) == ""
}

test "a term that has gone missing isn't replaced by another" {
  var before = starting_state()
  before.terms.remove("footnotes")
  expect broken_in(change_by("ann", :tester), before, db => {
    db.terms.put("footnotes", named("Formulas"))
  }).contains("a new term")
}

// ## Plans

test "nobody saves a plan for someone else" {
  question = Question { from_id: "wp5", to_id: "doc", must_keep: [] }
  plan = Plan { title: "Letters", question, steps: [], saved_at: Moment.epoch() }
  expect broken_by("cy", :curator, db => db.plans.put(("cy", "1"), Private("cy", plan))) == ""
  (key_owner, row_owner) = each(("ann", "cy"), ("cy", "ann"), ("ann", "ann"))
  expect broken_by("cy", :admin, db => db.plans.put((key_owner, "1"), Private(row_owner, plan)))
    .contains("only its owner")
}

test "nobody changes or deletes another's plan" {
  question = Question { from_id: "wp5", to_id: "doc", must_keep: [] }
  plan = Plan { title: "Letters", question, steps: [], saved_at: Moment.epoch() }
  var before = starting_state()
  before.plans.put(("cy", "1"), Private("cy", plan))
  (user_id, is_removed) = (each("cy", "ann"), each(true, false))
  broken = broken_in(change_by(user_id, :admin), before, db => if is_removed {
    db.plans.remove(("cy", "1"))
  } else {
    db.plans.put(("cy", "1"), Private(user_id, Plan { ..plan, title: "Mine" }))
  })

  expect (broken == "") == (user_id == "cy")
}

// ## Collections

const letters = Collection { title: "Letters", created_at: Moment.epoch() }

test "nobody saves a collection for someone else" {
  expect broken_by("cy", :curator, db => db.collections.put(("cy", "1"), Private("cy", letters)))
    == ""
  (key_owner, row_owner) = each(("ann", "cy"), ("cy", "ann"), ("ann", "ann"))
  expect broken_by("cy", :admin, db => {
    db.collections.put((key_owner, "1"), Private(row_owner, letters))
  }).contains("only its owner")
}

const disks = SavedPart {
  part: Part { from_id: "wp5", files: 40, target_ids: ["doc"], must_keep: [] },
}

const first: ItemKey = ("cy", "1", "1")

// The same as `broken_by`, when Cy has a collection with one part, and perhaps a run.
fn broken_in_collection(user_id: Str, run: Run? = none, make_edit: fn(edit State)) -> Text {
  var before = starting_state()
  before.collections.put(("cy", "1"), Private("cy", letters))
  before.parts.put(first, Private("cy", disks))
  if run is some(saved) { before.runs.put(first, saved) }
  broken_in(change_by(user_id, :admin), before, make_edit)
}

fn run_of(owner: Str, from: Str = "WordPerfect 5.1") -> Run {
  named = NamedPart { part: disks.part, from, targets: ["Word document"], must_keep: [] }
  record = Record { started_at: Moment.epoch(), named, steps: [], trails: [] }
  Run { part_id: "1", record: Private(owner, record) }
}

fn ending(owner: Str, words: Str) -> Private<Ending> {
  Private(owner, Ending { at: Moment.epoch(), words })
}

test "nobody changes what's in another's collection" {
  (user_id, owner, choice) = (each("cy", "ann"), each("cy", "ann"), each(0..6))
  broken = broken_in_collection(user_id, db => match choice {
    0 => db.collections.put(("cy", "1"), Private(owner, Collection { ..letters, title: "Mine" }))
    1 => db.parts.put(first, Private(owner, SavedPart { part: Part { ..disks.part, files: 1 } }))
    2 => db.runs.put(first, run_of(owner))
    3 => db.runs.put(first, Run { ..run_of("cy"), finished: ending(owner, "Done.") })
    4 => db.runs.put(first, Run { ..run_of("cy"), abandoned: ending(owner, "No.") })
    else => db.parts.put(("cy", "1", "2"), Private(owner, disks))
  })

  expect broken.contains("only its owner") == (user_id != "cy" or owner != "cy")
  expect broken_in_collection("ann", db => db.parts.remove(first)).contains("only its owner")
}

test "a deleted collection leaves nothing behind" {
  expect broken_in_collection("cy", db => db.collections.remove(("cy", "1"))).contains("behind")
  is_thorough = each(false, true)
  broken = broken_in_collection("cy", run_of("cy"), db => {
    db.collections.remove(("cy", "1"))
    db.parts.remove(first)
    if is_thorough { db.runs.remove(first) }
  })

  expect if is_thorough { broken == "" } else { broken.contains("behind") }
}

test "all that can happen to a run is that it's finished once, and abandoned once" {
  started = run_of("cy")
  finished = Run { ..started, finished: ending("cy", "Done.") }
  abandoned = Run { ..started, abandoned: ending("cy", "No.") }
  both = Run { ..finished, abandoned: abandoned.abandoned }
  for (was, now) in [(started, finished), (started, abandoned), (finished, both)] {
    expect broken_in_collection("cy", was, db => db.runs.put(first, now)) == ""
  }

  for (was, now) in [
    (started, run_of("cy", from: "WordStar")),
    (started, Run { ..started, part_id: "2" }),
    (finished, started),
    (finished, Run { ..finished, finished: ending("cy", "Done again.") }),
    (abandoned, started),
    (abandoned, both),
  ] {
    expect broken_in_collection("cy", was, db => db.runs.put(first, now)).contains("never changes")
    expect broken_in_collection("cy", was, db => db.runs.remove(first)).contains("never changes")
  }
}

test "a part with a live run isn't edited or removed" {
  (is_live, is_removed) = (each(true, false), each(true, false))
  run = Run { ..run_of("cy"), abandoned: if is_live { none } else { ending("cy", "No.") } }
  edited = Private("cy", SavedPart { part: Part { ..disks.part, files: 1 } })
  broken = broken_in_collection("cy", run, db => {
    if is_removed { db.parts.remove(first) } else { db.parts.put(first, edited) }
  })

  expect if is_live { broken.contains("a live run") } else { broken == "" }
}
