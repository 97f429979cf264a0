// Who may do what. Everyone who is signed in may read the whole reference, only testers may change
// it, and a plan or a collection is its owner's alone. Queries and mutations don't test the user
// themselves.
import calls
import server/backend { User }
import server/private_rows { Private }
import ./collection { Collection, Part, Run }
import ./entry { Entry, Status }
import ./roles { Role }
import ./state { Plan, State }
import ./term { Term }

const only_testers = "Only testers can change the reference. An admin can make you one."

pub fn check_tester(rank: Int) {
  claim succeeds == (rank >= Role.tester.rank())

  if rank < Role.tester.rank() { fail calls.forbidden(only_testers) }
}

pub fn term_to_change(db: State, rank: Int, id: Str) -> Term {
  check_tester(rank)
  db.terms.get(id) else fail calls.not_found("That has been renamed, redefined or removed.")
}

pub type EntryAction = revise | confirm | object | withdraw | restore

// Returns why this person may not do `action` to an entry, or none if they may. The screens ask
// this too, so they offer only what the server would allow.
pub fn entry_refusal(user_id: Str, rank: Int, saved: Entry, action: EntryAction) -> Str? {
  // The rules would all hold if nobody could confirm anything, so this says exactly who can.
  claim if action is :confirm {
    (result is none)
      == (rank >= Role.tester.rank()
        and not saved.authors.has(user_id)
        and saved.status is :waiting | :objected)
  }

  if rank < Role.tester.rank() { return only_testers }
  entry_rules(
    action,
    saved.status,
    is_author: saved.authors.has(user_id),
    is_admin: rank >= Role.admin.rank(),
  )
}

// The first row that matches wins.
table entry_rules(action: EntryAction, status: Status, is_author: Bool, is_admin: Bool) -> Str? {
  :withdraw or :restore | _             | false | false => "Only its authors or an admin can do that."
  :restore              | :withdrawn    | _     | _     => none
  :restore              | _             | _     | _     => "This entry isn't withdrawn."
  _                     | :withdrawn    | _     | _     => "This entry has been withdrawn."
  :confirm              | _             | true  | _     => "You wrote or edited this entry, so another tester has to confirm it."
  :confirm              | :confirmed(_) | _     | _     => "This entry is already confirmed."
  :object               | _             | true  | _     => "This is your own entry, so edit it or withdraw it instead."
  :object               | :objected     | _     | _     => "Someone has already objected to this entry."
  _                     | _             | _     | _     => none
}

pub fn entry_to_read(db: State, id: Str) -> Entry {
  db.entries.get(id) else fail calls.not_found("There's no such entry.")
}

pub fn entry_to_change(db: State, user_id: Str, rank: Int, id: Str, action: EntryAction) -> Entry {
  saved = entry_to_read(db, id)
  if entry_refusal(user_id, rank, saved, action) is some(reason) { fail calls.forbidden(reason) }
  saved
}

// Returns none if the row is someone else's.
pub fn own<T>(user: User, stored: Private<T>) -> read T? {
  from stored

  claim if result is not none { stored.owner == user.id }

  stored.read(private_rows.read_as(user.id))
}

pub fn own_plan(db: State, user: User, id: Str) -> Plan {
  stored = db.plans.get((user.id, id)) else fail calls.not_found("You have no such plan.")
  own(user, stored) else panic("a plan is saved under its owner's id")
}

// Gives each with its id, newest first.
pub fn own_plans(db: State, user: User) -> List<(Text, Plan)> {
  claim every id: Text {
    every plan: Plan { result.has((id, plan)) == db.has_plan(user.id, id, plan) }
  }

  claim result.strictly_sorted((a, b) => a.0 > b.0)

  var plans = List<(Text, Plan)>()
  keys = db.plans.all().under(user.id).reversed().keys()

  prove every key in keys { key.0 == user.id }
  prove every i in 0..keys.size {
    every j in 0..i { keys[j].1 > keys[i].1 }
  }

  for done, key in keys {
    invariant every id: Text {
      every plan: Plan {
        plans.has((id, plan))
          == (db.has_plan(user.id, id, plan) and keys[..done].has((user.id, id)))
      }
    }

    invariant every it in plans {
      every i in done..keys.size { it.0 > keys[i].1 }
    }

    stored = db.plans.get(key) else continue
    if own(user, stored) is some(plan) { plans.push((key.1, plan)) }
  }

  plans
}

pub fn own_collection(db: State, user: User, id: Str) -> Collection {
  stored =
    db.collections.get((user.id, id)) else fail calls.not_found("You have no such collection.")
  own(user, stored) else panic("a collection is saved under its owner's id")
}

pub fn own_part(db: State, user: User, collection_id: Str, id: Str) -> Part {
  stored = db.parts.get((user.id, collection_id, id))
    else fail calls.not_found("That part has been removed.")
  own(user, stored)?.part else panic("a part is saved under its owner's id")
}

pub fn part_to_change(db: State, user: User, collection_id: Str, id: Str) -> Part {
  part = own_part(db, user, collection_id, id)
  if db.has_live_run((user.id, collection_id, id)) {
    fail calls.invalid("This part already has a run, which would have to be abandoned first.")
  }

  part
}

pub fn own_run(db: State, user: User, collection_id: Str, id: Str) -> Run {
  run = db.runs.get((user.id, collection_id, id)) else fail calls.not_found("You have no such run.")
  if not run.is_owned_by(user.id) { panic("a run is saved under its owner's id") }
  run
}

pub fn run_to_change(db: State, user: User, collection_id: Str, id: Str) -> Run {
  run = own_run(db, user, collection_id, id)
  if run.abandoned is not none { fail calls.invalid("This run has been abandoned.") }
  run
}
