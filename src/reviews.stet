// Deciding about an entry: confirming it, objecting to it, withdrawing it and restoring it. Each
// takes the version that was shown in place of an id, so nobody vouches for notes that she hasn't
// read.
import calls { Seen }
import server/backend { Tx }
import ./access { EntryAction }
import ./entry { Action, Comment, Entry, Status, Version }
import ./promises
import ./required_text { Reason }
import ./roles { Role }
import ./state { State }

export mutation confirm(edit db: State, edit tx: Tx, seen: Seen<Version>, comment: Comment) {
  // Any tester who isn't an author can confirm an entry that's open to it, and nobody else can.
  claim succeeds
    == (as_shown(old db, seen) is some(saved)
      and tx.role >= Role.tester.rank()
      and not saved.authors.has(tx.user_id)
      and saved.status is :waiting | :objected)
  claim if succeeds {
    is_recorded(old db, db, tx, seen, :confirmed(tx.user_id), :confirmed(comment))
  }

  next = next_version(db, tx, seen, :confirm)
  db.save_version(
    tx,
    seen.value.id,
    Entry { ..next, status: :confirmed(tx.user_id) },
    :confirmed(comment),
  )
}

export mutation object(edit db: State, edit tx: Tx, seen: Seen<Version>, reason: Reason) {
  claim succeeds
    == (as_shown(old db, seen) is some(saved)
      and tx.role >= Role.tester.rank()
      and not saved.authors.has(tx.user_id)
      and saved.status is :waiting | :confirmed(_))
  claim if succeeds {
    is_recorded(old db, db, tx, seen, :objected, :objected(reason))
  }

  claim if succeeds { promises.lifts_no_dispute(old db, db, seen.value.id) }

  next = next_version(db, tx, seen, :object)
  db.save_version(tx, seen.value.id, Entry { ..next, status: :objected }, :objected(reason))
}

export mutation withdraw(edit db: State, edit tx: Tx, seen: Seen<Version>, reason: Reason) {
  claim succeeds
    == (as_shown(old db, seen) is some(saved)
      and is_in_charge(tx, saved)
      and saved.status != :withdrawn)
  claim if succeeds {
    is_recorded(old db, db, tx, seen, :withdrawn, :withdrew(reason))
  }

  next = next_version(db, tx, seen, :withdraw)
  db.save_version(tx, seen.value.id, Entry { ..next, status: :withdrawn }, :withdrew(reason))
}

export mutation restore(edit db: State, edit tx: Tx, seen: Seen<Version>) {
  claim succeeds
    == (as_shown(old db, seen) is some(saved)
      and is_in_charge(tx, saved)
      and saved.status == :withdrawn)
  claim if succeeds { is_recorded(old db, db, tx, seen, :waiting, :restored) }

  next = next_version(db, tx, seen, :restore)
  db.save_version(tx, seen.value.id, Entry { ..next, status: :waiting }, :restored)
}

fn next_version(db: State, tx: Tx, seen: Seen<Version>, action: EntryAction) -> Entry {
  claim if succeeds { db.entries.row(seen.value.id)?.version == seen.value.number }

  id = seen.value.id
  saved = access.entry_to_change(db, tx.user_id, tx.role, id, action)
  seen.check_unchanged(Version { id, number: saved.version })
  Entry { ..saved, version: saved.version + 1 }
}

// The entry, if it's still at the version that she was shown.
spec fn as_shown(db: State, seen: Seen<Version>) -> Entry? {
  saved = try db.entries.row(seen.value.id)
  if saved.version == seen.value.number { saved } else { none }
}

spec fn is_in_charge(tx: Tx, saved: Entry) -> Bool {
  tx.role >= Role.admin.rank() or (tx.role >= Role.tester.rank() and saved.authors.has(tx.user_id))
}

// The entry that she was shown has a new status, and the same notes and authors.
spec fn is_recorded(
  before: State,
  after: State,
  tx: Tx,
  seen: Seen<Version>,
  status: Status,
  action: Action,
) -> Bool {
  as_shown(before, seen) is some(was)
    and after.entries.row(seen.value.id) is some(now)
    and now.status == status
    and now.version == was.version + 1
    and identical(now.notes, was.notes)
    and now.authors == was.authors
    and after.adds_just_a_version(before, tx, seen.value.id, action)
}
