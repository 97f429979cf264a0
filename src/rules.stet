// How an entry or a run may change. `State.rules` asks these about each one that a change touches,
// where `was` is none for one that's added, and `now` for one that's removed.
import ./collection { Run }
import ./entry { Action, Entry }
import ./roles { Role }

// Whoever writes or edits an entry becomes one of its authors, and stays one. Nobody else does.
pub fn names_its_authors(was: Entry?, now: Entry?, user_id: Str) -> Bool {
  current = now else return true
  previous = was else return current.authors == [user_id]
  if current.notes == previous.notes { return current.authors == previous.authors }
  current.authors.has(user_id)
    and previous.authors.all(id => current.authors.has(id))
    and current.authors.all(id => id == user_id or previous.authors.has(id))
}

// A confirmation is given by the person whom it names, and not by an author.
pub fn is_confirmed_by_another(was: Entry?, now: Entry?, user_id: Str) -> Bool {
  current = now else return true
  :confirmed(tester_id) = current.status else return true
  if was is some(previous) and previous.status == current.status { return true }
  tester_id == user_id and not current.authors.has(user_id)
}

// No change leaves an entry confirmed if it has touched the notes.
pub fn is_unconfirmed_if_edited(was: Entry?, now: Entry?) -> Bool {
  current = now else return true
  current.status is not :confirmed(_) or (was is some(previous) and previous.notes == current.notes)
}

// Only confirming or withdrawing an entry changes which of its losses count.
pub fn keeps_its_losses(was: Entry?, now: Entry?) -> Bool {
  current = now else return true
  current.status is :confirmed(_) | :withdrawn or current.losses() == was?.losses()
}

pub fn is_withdrawn_by_an_author(was: Entry?, now: Entry?, user_id: Str, rank: Int) -> Bool {
  (some(previous), some(current)) = (was, now) else return true
  (previous.status is :withdrawn) == (current.status is :withdrawn)
    or previous.authors.has(user_id)
    or rank >= Role.admin.rank()
}

pub fn is_next_version(was: Entry?, now: Entry?) -> Bool {
  current = now else return false
  current.version - 1 == (was?.version else 0)
}

// All that can happen to a withdrawn entry is that it's restored, and it then needs confirming.
pub fn is_only_restored_if_withdrawn(was: Entry?, now: Entry?) -> Bool {
  (some(previous), some(current)) = (was, now) else return true
  previous.status != :withdrawn or (current.status == :waiting and current.notes == previous.notes)
}

// Whether a line of history says what really happened to its entry.
pub fn is_told_by(action: Action, was: Entry?, now: Entry) -> Bool {
  previous = was else return action is :wrote
  if now.notes != previous.notes { return action is :edited(_, _) }
  match now.status {
    :confirmed(_) => action is :confirmed(_)
    :objected => action is :objected(_)
    :withdrawn => action is :withdrew(_)
    :waiting => action is :restored and previous.status is :withdrawn
  }
}

// A run is finished once at most, and nothing happens to it after it's abandoned.
pub fn only_adds_an_ending(was: Run, now: Run) -> Bool {
  now.part_id == was.part_id
    and now.record == was.record
    and was.abandoned is none
    and (was.finished is none or now.finished == was.finished)
}
