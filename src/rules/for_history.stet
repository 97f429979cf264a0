// How the table `history` may change. for_entries.stet has the rule that each change adds to it.
import server/saved_state { Tx }
import ../entry { Action, Entry }
import ../state { State }

pub fn it_is_never_rewritten(before: State, after: State, edit tx: Tx) {
  holds = after.history.all_old_rows(before.history, _ => false)

  kept = tx.keeps_rule("history is never rewritten", holds)
  proved require kept
}

pub fn each_line_is_true(before: State, after: State, edit tx: Tx) {
  holds = after.history.all_changes(before.history, ((id, version), _, line) => {
    (some(event), some(now)) = (line, after.entries.get(id)) else return false
    was = before.entries.get(id)
    now.version == version
      and was?.version != version
      and event.at == tx.now
      and is_told_by(event.action, was, now)
  })

  kept = tx.keeps_rule("a line of history tells of a change that was made", holds)
  proved require kept
}

// Whether a line of history says what really happened to its entry.
fn is_told_by(action: Action, was: Entry?, now: Entry) -> Bool {
  previous = was else return action is :wrote
  if now.notes != previous.notes { return action is :edited(_, _) }
  match now.status {
    :confirmed(_) => action is :confirmed(_)
    :objected => action is :objected(_)
    :withdrawn => action is :withdrew(_)
    :waiting => action is :restored and previous.status is :withdrawn
  }
}
