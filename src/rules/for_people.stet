// How the tables `names`, `former_names` and `senders` may change.
import server/saved_state { Tx }
import ../roles { Role }
import ../state { State }

// A name signs entries, so someone who could change hers could confirm as a colleague.
pub fn only_admins_give_names(before: State, after: State, edit tx: Tx) {
  holds = tx.role >= Role.admin.rank()
    or after.names.all_changes(before.names, (id, was, _) => id == tx.user_id and was is none)

  kept = tx.keeps_rule("only an admin changes a name, or sets someone else's", holds)
  proved require kept
}

// Namesakes who were saved earlier stay, since their names don't change.
pub fn names_are_never_shared(before: State, after: State, edit tx: Tx) {
  holds = after.names.all_changes(before.names, (id, was, now) => {
    name = now else return true
    was == now or not after.is_anothers_name(id, name)
  })

  kept = tx.keeps_rule("nobody is given a name that has been a colleague's", holds)
  proved require kept
}

pub fn earlier_names_stay_on_record(before: State, after: State, edit tx: Tx) {
  are_added = after.names.all_changes(before.names, (id, was, now) => {
    (some(name), some(_)) = (was, now) else return true
    was == now or (after.former_names.get(id) is some(former) and former.has(name))
  })

  holds = are_added and after.former_names.all_changes(before.former_names, (id, was, now) => {
    former = was else return true
    not after.names.has(id) or (now is some(later) and former.all(name => later.has(name)))
  })

  kept = tx.keeps_rule("someone's earlier names stay on record", holds)
  proved require kept
}

// This isn't proved, since a proof doesn't know what the library does to an account.
pub fn a_name_only_goes_with_its_account(before: State, after: State, edit tx: Tx) {
  holds = after.names.all_changes(before.names, (id, _, now) => {
    now is not none or tx.members.get(id) is none
  })

  tx.guard_rule("a name is only removed along with its account", holds)
}

// This reads every row, since it's broken by a change to the sender's account.
pub fn senders_are_active_admins(_before: State, after: State, edit tx: Tx) {
  holds = after.senders.all().values().all(id => {
    tx.members.get(id) is some(sender) and sender.role >= Role.admin.rank() and not sender.disabled
  })

  tx.guard_rule("an unaccepted invitation's sender is an active admin", holds)
}
