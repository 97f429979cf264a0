// How the table `plans` may change.
import server/saved_state { Tx }
import ../state { State }

pub fn only_its_owner_changes_it(before: State, after: State, edit tx: Tx) {
  holds = after.plans.all_changes(before.plans, (key, _, now) => {
    key.0 == tx.user_id and (now is none or now?.owner == tx.user_id)
  })

  kept = tx.keeps_rule("only its owner can save or delete a plan", holds)
  proved require kept
}
