// A confirmed loss goes on disputing other entries until it's taken back.
import calls { Edit, Seen }
import test_tabs { css }
import server/scenarios { TestClient, kill, start }
import ./bequest { Bequest, bequest_in }
import ./catalogue
import ./disagreements { Disagreement }
import ./main { play }
import ./people { invited }
import ./plans
import ./queue
import ./required_text { TermName }
import ./runs
import ./term { Wording }
import ./unit {
  change_method, confirm_as, edit_as, entry_ids_in, new_unit, object_as, restore_as, withdraw_as,
}
import ./writing

with scenarios

// Cy has a plan and a run by E1 and E2, keeping Footnotes. Di has written L, which loses them at
// the first step.
data Quarrel { work: Bequest, di: TestClient, l: Text, run_id: Text }

fn unconfirmed_quarrel() -> Quarrel {
  (lab, (di, _)) = (new_unit(), invited("Di", :tester))
  work = bequest_in(lab, [
    lab.confirmed("A > P > B", kept: ["Footnotes", "Tables"]),
    lab.confirmed("B > Q > C", kept: ["Footnotes", "Tables"]),
  ])

  work.lab.save_plan("A", "C", ["Footnotes"])
  run_id = work.start(work.add(40, "A", ["C"], ["Footnotes"]))
  l = di.send(Server.writing.add(work.lab.form("A > P > B", kept: ["Tables"], lost: ["Footnotes"])))
  Quarrel { work, di, l, run_id }
}

fn new_quarrel() -> Quarrel {
  quarrel = unconfirmed_quarrel()
  quarrel.confirm()
  quarrel
}

fn Quarrel.confirm(self) { confirm_as(@work.lab.bo, @l) }

type Meddling = full_stop | objection | keeps_footnotes | other_program

fn Quarrel.meddle(self, meddling: Meddling) {
  lab = @work.lab
  match meddling {
    :full_stop => change_method(@di, @l, "Open it in P, and save it as B..")
    :objection => object_as(lab.ann, @l)
    :keeps_footnotes => edit_as(@di, @l, lab.form("A > P > B", kept: ["Footnotes", "Tables"]))
    :other_program => edit_as(@di, @l, lab.form("A > Q > B", kept: ["Tables"], lost: ["Footnotes"]))
  }
}

fn sides_in(listed: [Disagreement]) -> List<(Text, List<Text>, List<Text>)> {
  listed.flat_map(
    it => it.sides.map(side => (copy side.summary.id, copy side.kept, copy side.lost))
  )
}

fn Quarrel.expect_dispute(self) {
  lab = @work.lab
  sides: List<(Text, List<Text>, List<Text>)> = [
    (@work.entry(1), ["Footnotes"], []),
    (@l, [], ["Footnotes"]),
  ]
  expect lab.answer("A", "C", ["Footnotes"]) is :dead_end(hints)
    and sides_in(hints.disagreements) == sides
  expect sides_in(lab.bo.send(Server.queue.to_settle())) == sides
  expect lab.cy.send(Server.plans.list()).map(it => it.health) == [:broken]
  expect @work.run(@run_id).today.doubts.map(it => it.step) == [0]
  expect lab.cy.send(Server.runs.count_in_doubt()) == 1
}

fn Quarrel.expect_peace(self) {
  lab = @work.lab
  expect lab.cy.send(Server.plans.list()).map(it => it.health) == [:holds]
  expect @work.run(@run_id).today.doubts.is_empty()
  expect lab.bo.send(Server.queue.to_settle()).is_empty()
}

test "a dispute outlasts an edit or an objection, and a restart" {
  play(() => {
    quarrel = new_quarrel()
    quarrel.expect_dispute()
    quarrel.meddle(each(Meddling.all))
    for _ in 0..2 {
      quarrel.expect_dispute()
      [chain] = quarrel.work.lab.reports("A", "B", ["Tables"]) else panic("there's just one")
      expect chain.steps.map(it => (copy it.version.id, copy it.disputed))
        == [(quarrel.work.entry(1), ["Footnotes"])]
      expect chain.trails[0].marks == [:disputed_here] and chain.trails[0].fate == :unknown
      kill()
      start([])
    }
  })
}

test "it ends when the entry is withdrawn, or is confirmed without that loss" {
  play(() => {
    (quarrel, meddling) = (new_quarrel(), each(Meddling.all))
    quarrel.meddle(meddling)
    is_withdrawn = each(true, false)
    if is_withdrawn { withdraw_as(quarrel.di, quarrel.l) } else { quarrel.confirm() }
    if is_withdrawn or meddling is :keeps_footnotes | :other_program {
      quarrel.expect_peace()
    } else {
      quarrel.expect_dispute()
    }
  })
}

test "a restored entry's loss counts once it's confirmed again" {
  play(() => {
    quarrel = new_quarrel()
    quarrel.meddle(:objection)
    withdraw_as(quarrel.di, quarrel.l)
    restore_as(quarrel.di, quarrel.l)
    quarrel.expect_peace()
    quarrel.confirm()
    quarrel.expect_dispute()
  })
}

test "a loss that has never been confirmed disputes nothing" {
  play(() => {
    quarrel = unconfirmed_quarrel()
    quarrel.expect_peace()
    quarrel.meddle(each(Meddling.all))
    quarrel.expect_peace()
  })
}

test "an entry doesn't dispute itself, so a dead end says that confirming it would open a way" {
  play(() => {
    quarrel = new_quarrel()
    quarrel.meddle(:keeps_footnotes)
    lab = quarrel.work.lab
    expect lab.answer("A", "C", ["Footnotes"]) is :dead_end(hints)
      and hints.unconfirmed.map(it => copy it.id) == [copy quarrel.l]
  })
}

test "what a counted loss names stays in the catalogue, though its entry no longer names it" {
  play(() => {
    lab = new_unit()
    id = lab.confirmed("A > P > B", lost: ["Tables"])
    edit_as(lab.ann, id, lab.form("C > Q > D"))
    (category, name): (term.Category, TermName) =
      each((:kind, "A"), (:program, "P"), (:kind, "B"), (:feature, "Tables"))
    removal = Server.catalogue.remove(lab.term(category, name), Seen.of(Wording { name }))
    expect lab.ann.send(removal) fails e and e.message.contains("An entry uses this")
    confirm_as(lab.bo, id)
    lab.ann.send(removal)
  })
}

test "the screens lead to an edited entry, and say what it lost when it was confirmed"
    with test_tabs {
  play(() => {
    quarrel = new_quarrel()
    quarrel.meddle(each(Meddling.all))
    Quarrel { work, l, .. } = quarrel
    tab = work.lab.bo.open_tab("/")
    for address in [work.lab.address("A", "C", ["Footnotes"]), "/to-confirm"] {
      tab.visit(address)
      expect tab.texts(css(".findings span"))
        == ["Keeps Footnotes", "Lost Footnotes when it was last confirmed"]
      expect tab.attribute(css(".disagreement li:first-child a"), "href")
        == "/entries/{work.entry(1)}"
      expect tab.attribute(css(".disagreement li:last-child a"), "href") == "/entries/{l}"
    }

    tab.visit(work.lab.address("A", "B"))
    tab.click("Compare their methods")
    expect tab.is_visible("Disagrees about Footnotes")
    tab.click(css(".entry .list a"))
    expect tab.address() == "/entries/{l}"
    expect tab.has_text(css(".alert"), "it lost Footnotes from A to B with P.")
  })
}

// ## A chain's warning and an entry's screen ask different questions

test "an edited test's kept feature leaves a chain's warning, but stays on an entry's screen"
    with test_tabs {
  play(() => {
    lab = new_unit()
    k = lab.confirmed("A > P > B", kept: ["Footnotes"])
    l = lab.confirmed("A > P > B", kept: ["Tables"], lost: ["Footnotes"])
    expect lab.reports("A", "B", ["Tables"]).map(entry_ids_in) == [[copy l]]
    tab = lab.cy.open_tab(lab.address("A", "B", ["Tables"]))
    expect tab.texts(css(".lost-here li")) == ["Footnotes"]
    expect tab.texts(css(".alert"))
      == ["Another confirmed test of step 1 disagrees about Footnotes. Compare their methods"]

    change_method(lab.ann, k, "Another way.")
    tab.reload()
    expect tab.texts(css(".leg")) == ["P"] and tab.count(css(".alert")) == 0
    tab.visit("/entries/{l}")
    expect tab.attribute(css(".entry .list a"), "href") == "/entries/{k}"
    expect tab.texts(css(".entry .list span")) == ["Disagrees about Footnotes", "Unconfirmed"]
  })
}

test "an entry that now keeps what it lost opens no way while a second test loses that too"
    with test_tabs {
  play(() => {
    lab = new_unit()
    [l, m] = List.filled_by(2, _ => lab.confirmed("A > P > B", lost: ["Footnotes"])) else never
    edit_as(lab.ann, l, lab.form("A > P > B", kept: ["Footnotes"]))
    tab = lab.cy.open_tab(lab.address("A", "B", ["Footnotes"]))
    expect tab.texts(css("main h2")) == ["No confirmed chain does that"]

    withdraw_as(lab.ann, m)
    tab.reload()
    expect tab.texts(css("main h2")) == ["No confirmed chain does that", "A way could open"]
    expect tab.attribute(css(".list a"), "href") == "/entries/{l}"

    confirm_as(lab.bo, l)
    tab.reload()
    expect lab.reports("A", "B", ["Footnotes"]).map(entry_ids_in) == [[copy l]]
    expect tab.texts(css(".fate")) == ["Preserved"] and tab.count(css(".alert")) == 0
  })
}

test "a loss stays with the program that was confirmed, however often that's changed"
    with test_tabs {
  play(() => {
    lab = new_unit()
    k = lab.confirmed("A > P > B", kept: ["Footnotes"])
    l = lab.confirmed("A > P > B", lost: ["Footnotes"])
    n = lab.confirmed("A > Q > B", kept: ["Footnotes"])
    for conversion in ["A > Q > B", "A > R > B"] {
      edit_as(lab.ann, l, lab.form(conversion, lost: ["Footnotes"]))
    }

    expect lab.reports("A", "B", ["Footnotes"]).map(entry_ids_in) == [[n]]
    tab = lab.cy.open_tab(lab.address("A", "B", ["Footnotes"]))
    expect tab.texts(css(".leg")) == ["Q"] and tab.count(css(".alert")) == 0
    tab.visit("/entries/{k}")
    expect tab.attribute(css(".entry .list a"), "href") == "/entries/{l}"
    expect tab.is_visible("Disagrees about Footnotes")
    tab.visit("/entries/{l}")
    expect not tab.is_visible("Other tests of this conversion")
    expect tab.has_text(css(".alert"), "it lost Footnotes from A to B with P.")
    expect lab.cy.send(Server.catalogue.list(:program)).map(it => it.uses) == [2, 1, 1]
  })
}

test "a step names each disagreement once, by the order of the other tests and then by name" {
  play(() => {
    lab = new_unit()
    _ = lab.confirmed("A > P > B", kept: ["Tables", "Macros", "Index", "Styles"], lost: ["Bold"])
    _ = lab.confirmed("A > P > B", lost: ["Tables", "Macros"])
    _ = lab.confirmed("A > P > B", kept: ["Bold"], lost: ["Tables", "Index"])
    [chain] = lab.reports("A", "B", ["Styles"]) else panic("there's just one")
    expect chain.steps[0].disputed == ["Macros", "Tables", "Bold", "Index"]
  })
}
