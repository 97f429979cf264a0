// How the tables `collections`, `parts` and `runs` may change.
import server/saved_state { Tx }
import ../state { State }

pub fn only_its_owner_changes_it(before: State, after: State, edit tx: Tx) {
  own_collections = after.collections.all_changes(before.collections, (key, _, now) => {
    key.0 == tx.user_id and (now is none or now?.owner == tx.user_id)
  })

  own_parts = after.parts.all_changes(before.parts, (key, _, now) => {
    key.0 == tx.user_id and (now is none or now?.owner == tx.user_id)
  })

  own_runs = after.runs.all_changes(before.runs, (key, _, now) => {
    key.0 == tx.user_id and (now?.is_owned_by(tx.user_id) else true)
  })

  holds = own_collections and own_parts and own_runs

  kept = tx.keeps_rule("only its owner can change a collection", holds)
  proved require kept
}

pub fn deleting_leaves_nothing_behind(before: State, after: State, edit tx: Tx) {
  holds = after.collections.all_changes(before.collections, (key, _, now) => {
    now is not none or (after.parts.count_under(key) == 0 and after.runs.count_under(key) == 0)
  })

  tx.guard_rule("a deleted collection leaves nothing behind", holds)
}

// A run is finished once at most, and nothing happens to it after it's abandoned.
pub fn a_run_only_gains_an_ending(before: State, after: State, edit tx: Tx) {
  holds = after.runs.all_changes(before.runs, (key, was, now) => {
    previous = was else return true
    current = now else return not after.collections.has((key.0, key.1))
    current.part_id == previous.part_id
      and current.record == previous.record
      and previous.abandoned is none
      and (previous.finished is none or current.finished == previous.finished)
  })

  kept =
    tx.keeps_rule("what a run recorded never changes, and only goes with its collection", holds)
  proved require kept
}

pub fn a_live_run_freezes_its_part(before: State, after: State, edit tx: Tx) {
  holds = after.parts.all_changes(before.parts, (key, was, _) => {
    was is none or not after.has_live_run(key) or not after.collections.has((key.0, key.1))
  })

  kept = tx.keeps_rule("a part with a live run isn't edited or removed", holds)
  proved require kept
}
