// How the catalogue's table, `terms`, may change. `State.rules` also keeps it to testers.
import server/saved_state { Tx }
import ../state { State }

pub fn a_used_term_stays_as_it_is(before: State, after: State, edit tx: Tx) {
  holds = after.terms.all_changes(before.terms, (id, was, now) => {
    was is none or before.uses_of(id) == 0 or was?.meaning() == now?.meaning()
  })

  kept = tx.keeps_rule("a term that an entry uses isn't renamed or removed", holds)
  proved require kept
}

// A half-written entry, a link and a plan hold ids too, and the server can't see them all.
pub fn an_id_keeps_its_meaning(before: State, after: State, edit tx: Tx) {
  holds = after.terms.all_changes(before.terms, (_, was, now) => {
    was is none or now is none or was?.meaning() == now?.meaning()
  })

  kept = tx.keeps_rule("a term's id never comes to mean something else", holds)
  proved require kept
}

// This isn't proved, since a proof doesn't know that `tx.new_id` gives one that's unused.
pub fn a_new_term_has_an_unused_id(before: State, after: State, edit tx: Tx) {
  holds = after.terms.all_changes(before.terms, (id, was, _) => {
    was is not none or before.uses_of(id) == 0
  })

  tx.guard_rule("a new term doesn't take an id that an entry uses", holds)
}

pub fn a_new_name_is_unique(before: State, after: State, edit tx: Tx) {
  holds = after.terms.all_new_values(
    before.terms,
    it => it.name_key(),
    key => after.terms.count_by(it => it.name, key) == 1,
  )

  tx.guard_rule("a new name can't be taken for another in its category", holds)
}
