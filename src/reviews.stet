// Deciding about an entry: confirming it, objecting to it, withdrawing it and restoring it. Each
// takes the version that was shown in place of an id, so nobody vouches for notes that she hasn't
// read.
import calls { Seen }
import unicode
import server/backend { Tx }
import ./access { EntryAction }
import ./entry { Comment, Entry, Version }
import ./state { State }

pub type Reason = Text
  where not unicode.trim(it).is_empty() and it.char_count() <= 1_000,
    "Give a reason, in up to 1,000 characters."

export mutation confirm(edit db: State, edit tx: Tx, seen: Seen<Version>, comment: Comment) {
  next = next_version(db, tx, seen, :confirm)
  db.save_version(
    tx,
    seen.value.id,
    Entry { ..next, status: :confirmed(tx.user_id) },
    :confirmed(comment),
  )
}

export mutation object(edit db: State, edit tx: Tx, seen: Seen<Version>, reason: Reason) {
  next = next_version(db, tx, seen, :object)
  db.save_version(tx, seen.value.id, Entry { ..next, status: :objected }, :objected(reason))
}

export mutation withdraw(edit db: State, edit tx: Tx, seen: Seen<Version>, reason: Reason) {
  next = next_version(db, tx, seen, :withdraw)
  db.save_version(tx, seen.value.id, Entry { ..next, status: :withdrawn }, :withdrew(reason))
}

export mutation restore(edit db: State, edit tx: Tx, seen: Seen<Version>) {
  next = next_version(db, tx, seen, :restore)
  db.save_version(tx, seen.value.id, Entry { ..next, status: :waiting }, :restored)
}

fn next_version(db: State, tx: Tx, seen: Seen<Version>, action: EntryAction) -> Entry {
  claim if succeeds { db.entries.row(seen.value.id)?.version == seen.value.number }

  id = seen.value.id
  saved = access.entry_to_change(db, tx.user_id, tx.role, id, action)
  seen.check_unchanged(Version { id, number: saved.version })
  Entry { ..saved, version: saved.version + 1 }
}
