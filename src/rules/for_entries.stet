// How the table `entries` may change. `State.rules` also keeps it to testers.
import server/saved_state { Tx }
import ../roles { Role }
import ../state { State }

pub fn authors_are_those_who_wrote_it(before: State, after: State, edit tx: Tx) {
  holds = after.entries.all_changes(before.entries, (_, was, now) => {
    current = now else return true
    previous = was else return current.authors == [tx.user_id[..]]
    if current.notes == previous.notes { return current.authors == previous.authors }
    current.authors.has(tx.user_id)
      and previous.authors.all(id => current.authors.has(id))
      and current.authors.all(id => id == tx.user_id or previous.authors.has(id))
  })

  kept = tx.keeps_rule(
    "whoever writes or edits an entry is one of its authors for good, and nobody else is",
    holds,
  )
  proved require kept
}

pub fn a_second_tester_confirms_it(before: State, after: State, edit tx: Tx) {
  holds = after.entries.all_changes(before.entries, (_, was, now) => {
    current = now else return true
    :confirmed(tester_id) = current.status else return true
    if was is some(previous) and previous.status == current.status { return true }
    tester_id == tx.user_id and not current.authors.has(tx.user_id)
  })

  kept = tx.keeps_rule("nobody confirms her own entry, or in another's name", holds)
  proved require kept
}

pub fn an_edit_ends_its_confirmation(before: State, after: State, edit tx: Tx) {
  holds = after.entries.all_changes(before.entries, (_, was, now) => {
    current = now else return true
    current.status is not :confirmed(_)
      or (was is some(previous) and previous.notes == current.notes)
  })

  kept = tx.keeps_rule("an entry that's written or edited isn't confirmed", holds)
  proved require kept
}

pub fn losses_go_on_counting(before: State, after: State, edit tx: Tx) {
  holds = after.entries.all_changes(before.entries, (_, was, now) => {
    current = now else return true
    current.status is :confirmed(_) | :withdrawn or current.losses() == was?.losses()
  })

  kept = tx.keeps_rule("an entry's losses count until it's withdrawn or confirmed again", holds)
  proved require kept
}

pub fn only_an_author_or_admin_withdraws_it(before: State, after: State, edit tx: Tx) {
  holds = after.entries.all_changes(before.entries, (_, was, now) => {
    (some(previous), some(current)) = (was, now) else return true
    (previous.status is :withdrawn) == (current.status is :withdrawn)
      or previous.authors.has(tx.user_id)
      or tx.role >= Role.admin.rank()
  })

  kept = tx.keeps_rule("only an author or an admin withdraws or restores an entry", holds)
  proved require kept
}

pub fn a_withdrawn_entry_is_only_restored(before: State, after: State, edit tx: Tx) {
  holds = after.entries.all_changes(before.entries, (_, was, now) => {
    (some(previous), some(current)) = (was, now) else return true
    previous.status != :withdrawn
      or (current.status == :waiting and current.notes == previous.notes)
  })

  kept = tx.keeps_rule("a withdrawn entry isn't edited or confirmed", holds)
  proved require kept
}

pub fn each_change_is_a_version_in_its_history(before: State, after: State, edit tx: Tx) {
  holds = after.entries.all_changes(before.entries, (id, was, now) => {
    current = now else return false
    current.version - 1 == (was?.version else 0)
      and after.history.get((id, current.version))?.user_id == tx.user_id
  })

  kept = tx.keeps_rule("no entry is deleted, and each change is in its history", holds)
  proved require kept
}

pub fn its_terms_are_in_the_catalogue(before: State, after: State, edit tx: Tx) {
  holds = after.entries.all_new_values(before.entries, it => it.notes, it => after.has_terms_of(it))

  kept = tx.keeps_rule("an entry names only what's in the catalogue", holds)
  proved require kept
}
