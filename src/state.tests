// These tests break each rule on purpose. The mutations never do, so nothing else would notice if a
// rule were weakened or removed.
import ./term { Wording }

fn named(name: term.Name) -> Term { Term { category: :feature, wording: Wording { name } } }

// Returns the name of the rule that stops this edit, or "" if none does.
fn broken_by(user_id: Str, role: Role = :tester, make_edit: fn(edit State)) -> Text {
  var before = State {}
  before.terms.insert("footnotes", named("Footnotes"))
  var after = copy before, tx = saved_state.fake_tx(user_id, Moment.epoch(), role.rank())
  make_edit(edit after)
  saved_state.run_rules(before, after, edit tx)
  if tx.broken_rule is some(rule) { "{rule.text()}" } else { "" }
}

test "only an admin can set someone else's name" {
  expect broken_by("ann", db => db.names.put("ann", "Ann")) == ""
  expect broken_by("bo", db => db.names.put("ann", "Ann")).contains("only an admin")
  expect broken_by("bo", :admin, db => db.names.put("ann", "Ann")) == ""
}

test "a curator can't change the catalogue" {
  expect broken_by("ann", db => db.terms.put("tables", named("Tables"))) == ""
  expect broken_by("ann", :curator, db => db.terms.put("tables", named("Tables")))
    .contains("only a tester")
  expect broken_by("ann", :curator, db => db.terms.remove("footnotes")).contains("only a tester")
}
