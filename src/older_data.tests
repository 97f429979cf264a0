// Starts the server on data that older builds saved.
import calls { Edit }
import server/members
import server/password_reset
import server/private_rows { Private }
import server/rules
import server/saved_state
import server/scenarios { Checkpoint, anonymous, checkpoint }
import server/store
import ./account { mailed_code, signed_in }
import ./advice { Question }
import ./bequest { saved_bequest }
import ./catalogue
import ./collection { Collection, Ending, NamedPart, Part, Record, Run }
import ./collections
import ./entry { Event, Finding, Notes, Status }
import ./entry_form
import ./main { play_with, serve }
import ./people { id_of, invited }
import ./plans
import ./required_text { TermName, UserName }
import ./reset
import ./runs
import ./state { ItemKey, Plan }
import ./term { Category, Wording }
import ./unit { Unit, change_method, confirm_as, new_unit }
import ./writing

with scenarios

// Each older build is a type with just the tables that it had, and none of today's rules. This
// saves what `fill` adds to those, and then starts today's server on that.
fn serve_after<S: saved_state.Stored>(
  older: saved_state.Database<S>,
  fill: fn(edit S, edit saved_state.Tx, members.PasswordHash),
) -> u8 {
  {
    with saved_state.Store = older.open(state.store_options) {
      password = members.hash_password("a-password", older)
      older.change(rules.no_caller(), (db, tx) => fill(edit db, edit tx, password))
    }
  } catch e {
    panic("{e}")
  }

  serve()
}

// ## Before senders, earlier names and collections

type StateWithPlans {
  names: store.Table<Text, UserName> = store.Table(),
  plans: store.Table<(Text, Text), Private<Plan>> = store.Table(),
}

StateWithPlans is store.Tables

StateWithPlans is saved_state.Stored {
  keeps_members = true
  keeps_jobs = true

  fn rules(_before: StateWithPlans, _after: StateWithPlans, edit _tx: saved_state.Tx) {}
}

// Two people are called Bo, and so is a third who hasn't accepted her invitation.
fn main_with_namesakes() -> u8 {
  older = saved_state.Database<StateWithPlans>.new()
  serve_after(older, (db, tx, password) => {
    for login in ["bo", "bob"] {
      id = copy members.add_account(edit tx, "{login}@example.com", password, older).id
      db.names.insert(id, "Bo")
      question = Question { from_id: "wp5", to_id: "doc", must_keep: [] }
      plan = Plan { title: "Letters", question, steps: [], saved_at: tx.now }
      db.plans.insert((id, "1"), Private(id, plan))
    }

    invitee = password_reset.invite(edit tx, "fay@example.com", members.allowed_by_app(), older)
    db.names.insert(invitee.id, "Bo")
  })
}

test "older namesakes and invitations stay" {
  play_with(main_with_namesakes, () => {
    (admin, (eve, _)) = (signed_in("admin"), invited("Eve", :admin))
    for login in ["bo", "bob"] {
      expect signed_in(login).send(Server.account.me()).name == "Bo"
    }

    id = id_of(admin, each("bo", "bob"))
    _ = admin.send(Server.people.rename(id, Edit.of("Bo", "Bo")))
    _ = admin.send(Server.people.rename(id, Edit.of("Bo", "Bo de Wit")))
    expect admin.send(Server.people.rename(id, Edit.of("Bo de Wit", "Bo"))) fails e
      and e.message.contains("someone else's name")

    // Her sender wasn't recorded, so it doesn't matter who leaves.
    var code = mailed_code("fay", Checkpoint {})
    eve.send(Server.people.set_disabled(id_of(eve, "admin"), true))
    if each(false, true) {
      since = checkpoint()
      eve.send(Server.people.invite("Bo", "fay@example.com", :curator))
      code = mailed_code("fay", since)
    }

    anonymous().send(Server.reset.set_password(code, "a-password"))
    expect signed_in("fay").send(Server.account.me()).name == "Bo"
  })
}

test "older data opens with its plans, and no collections" {
  play_with(main_with_namesakes, () => {
    bo = signed_in("bo")
    expect bo.send(Server.plans.list()).map(it => copy it.title) == ["Letters"]
    expect bo.send(Server.collections.list()).is_empty()
      and bo.send(Server.runs.count_in_doubt()) == 0
    _ = bo.send(Server.collections.add("Disks"))
  })
}

// ## Before runs had a limit, and programs had marks

data UnmarkedTerm { category: Category, wording: Wording }

type StateWithRuns {
  terms: store.Table<Text, UnmarkedTerm> = store.Table(),
  collections: store.Table<(Text, Text), Private<Collection>> = store.Table(),
  runs: store.Table<ItemKey, Run> = store.Table(),
}

StateWithRuns is store.Tables

StateWithRuns is saved_state.Stored {
  keeps_members = true
  keeps_jobs = true

  fn rules(_before: StateWithRuns, _after: StateWithRuns, edit _tx: saved_state.Tx) {}
}

fn main_with_101_runs() -> u8 {
  older = saved_state.Database<StateWithRuns>.new()
  serve_after(older, (db, tx, password) => {
    id = copy members.add_account(edit tx, "gus@example.com", password, older).id
    db.terms.insert("p", UnmarkedTerm { category: :program, wording: Wording { name: "P" } })
    db.collections.insert((id, "disks"), Private(id, Collection {
      title: "Disks",
      created_at: tx.now,
    }))

    part = Part { from_id: "a", files: 40, target_ids: ["b"], must_keep: [] }
    named = NamedPart { part, from: "A", targets: ["B"], must_keep: [] }
    run = Run {
      part_id: "removed",
      record: Private(id, Record { started_at: tx.now, named, steps: [], trails: [] }),
      abandoned: Private(id, Ending { at: tx.now, words: "Not now." }),
    }

    for i in 0..101 { db.runs.insert((id, "disks", "{i}"), run) }
  })
}

test "an older program is in use, and a collection keeps its 101 runs but starts no more" {
  play_with(main_with_101_runs, () => {
    lab = Unit { ..new_unit(), cy: signed_in("gus") }
    expect lab.term(:program, "P") == "p" and lab.outage("P") is none
    _ = lab.confirmed("A > P > B")
    work = saved_bequest(lab)
    expect work.start(work.add(40, "A", ["B"])) fails e and e.message.contains("100 runs")
    expect work.shown().abandoned.size == 101
  })
}

// ## Before entries held their losses, and invisible text was refused

data OlderEntry { notes: Notes, authors: List<Text>, status: Status, version: Int }

type StateWithEntries {
  terms: store.Table<Text, UnmarkedTerm> = store.Table(),
  entries: store.Table<Text, OlderEntry> = store.Table(),
  history: store.Table<(Text, Int), Event> = store.Table(),
}

StateWithEntries is store.Tables

StateWithEntries is saved_state.Stored {
  keeps_members = true
  keeps_jobs = true

  fn rules(_before: StateWithEntries, _after: StateWithEntries, edit _tx: saved_state.Tx) {}
}

// From A to B, each of three programs has a confirmed entry that keeps Footnotes, and another that
// loses them. That one is confirmed for P, waiting for Q and objected to for R. Every method is
// invisible, and so is the name of B.
fn main_with_entries() -> u8 {
  terms: List<(Text, Category, TermName)> = [
    ("a", :kind, "A"), ("b", :kind, "\u{200b}"), ("f", :feature, "Footnotes"), ("P", :program, "P"),
    ("Q", :program, "Q"), ("R", :program, "R"),
  ]

  losers: List<(Text, Status)> = [("P", :confirmed("hal")), ("Q", :waiting), ("R", :objected)]
  serve_after(saved_state.Database<StateWithEntries>.new(), (db, tx, _) => {
    for (id, category, name) in terms {
      db.terms.insert(id, UnmarkedTerm { category, wording: Wording { name } })
    }

    for (program_id, status) in losers {
      for outcome in [entry.Outcome.kept, entry.Outcome.lost] {
        var findings = Map<Text, Finding>()
        findings["f"] = Finding { outcome }
        id = "{program_id} {outcome.name}"
        db.history.insert((id, 1), Event { user_id: "gus", at: tx.now, action: :wrote })
        db.entries.insert(id, OlderEntry {
          notes: Notes { program_id, from_id: "a", to_id: "b", findings, method: "\u{200b}" },
          authors: ["gus"],
          status: if outcome == :kept { :confirmed("hal") } else { status },
          version: 1,
        })
      }
    }
  })
}

fn programs_keeping_footnotes(lab: Unit) -> List<Text> {
  lab.programs("A", "\u{200b}", ["Footnotes"])
}

test "in older data, just the confirmed entries' losses count" {
  play_with(main_with_entries, () => {
    lab = new_unit()
    expect programs_keeping_footnotes(lab) == ["Q", "R"]
    for id in ["P lost", "Q lost"] { change_method(lab.ann, id, "Another way.") }
    expect programs_keeping_footnotes(lab) == ["Q", "R"]
    confirm_as(lab.bo, "Q lost")
    expect programs_keeping_footnotes(lab) == ["R"]
    confirm_as(lab.bo, "R lost")
    expect programs_keeping_footnotes(lab).is_empty()
  })
}

test "an invisible name or method that was saved stays, and doesn't stop other edits" {
  play_with(main_with_entries, () => {
    lab = new_unit()
    [step] = lab.reports("A", "\u{200b}", ["Footnotes"])[0].steps else panic("it has one step")
    expect step.to == "\u{200b}" and step.method == "\u{200b}"

    wording = Wording { name: "\u{200b}" }
    described = Wording { ..wording, description: "Nobody knows." }
    expect lab.ann.send(Server.catalogue.update("b", Edit.of(wording, described))) == described

    form = lab.ann.send(Server.writing.form("Q kept"))
    edited = entry_form.EntryForm { ..form, test_file: "letter.wp5" }
    expect lab.ann.send(Server.writing.update("Q kept", Edit.of(form, edited))) == edited
  })
}
