// What curators and testers are told when two confirmed tests of one conversion disagree.
import test_tabs { css, wait }
import server/scenarios
import ./main { play }
import ./plans { Health }
import ./report { Report }
import ./survival { Fate }
import ./unit {
  Unit, change_method, confirm_as, entry_ids_in, new_unit, object_as, save_plan_by_form,
  withdraw_as,
}
import ./queue

with scenarios

// Ann writes the entry that keeps Footnotes, or the one that loses them. Each returns its id.
fn keeper(lab: Unit) -> Text { lab.written("A > P > B", kept: ["Footnotes", "Tables"]) }

fn loser(lab: Unit) -> Text {
  lab.written("A > P > B", kept: ["Tables"], lost: ["Footnotes"])
}

// Bo confirms both.
fn disagreeing(lab: Unit) -> (Text, Text) {
  ids = (keeper(lab), loser(lab))
  confirm_as(lab.bo, ids.0)
  confirm_as(lab.bo, ids.1)
  ids
}

// What becomes of Footnotes, and of Tables.
fn fates(shown: Report) -> List<Fate> { shown.trails.map(it => it.fate) }

test "a feature that another confirmed test lost isn't preserved, but the entry's others are" {
  play(() => {
    lab = new_unit()
    (kept, lost) = disagreeing(lab)
    expect lab.reports("A", "B", ["Footnotes"]).is_empty()
    chains = lab.reports("A", "B", ["Tables"])
    expect chains.map(entry_ids_in) == [[copy kept], [lost]]
    expect chains.map(fates) == [[:unknown, :preserved], [:lost, :preserved]]
    expect lab.standing(kept) == :confirmed
  })
}

test "an undisputed chain is given even if it's longer, and comes first if it's as short" {
  play(() => {
    lab = new_unit()
    _ = disagreeing(lab)
    detour = ["A > Q > C", "C > Q > B"].map(it => lab.confirmed(it, kept: ["Footnotes", "Tables"]))
    chains = lab.reports("A", "B", ["Footnotes"])
    expect chains.map(entry_ids_in) == [detour] and fates(chains[0]) == [:preserved, :preserved]

    _ = lab.confirmed("A > Q > B", kept: ["Footnotes", "Tables"])
    expect lab.programs("A", "B", ["Tables"]) == ["Q", "P", "P"]
  })
}

// Each of Cy's plans, oldest first, with what becomes of Footnotes in its chain.
fn plans_of(lab: Unit) -> List<(Health, Fate?)> {
  lab.cy.send(Server.plans.list()).reversed().map(plan => {
    (plan.health, lab.cy.send(Server.plans.one(plan.id)).chain.map(it => fates(it)[0]))
  })
}

test "a plan has no chain for just as long as a feature that it needs is disputed" {
  play(() => {
    lab = new_unit()
    confirm_as(lab.bo, keeper(lab))
    steps = lab.steps("A", "B")
    for feature in ["Footnotes", "Tables"] { lab.save_plan("A", "B", [feature], steps) }

    lost = loser(lab)
    expect plans_of(lab) == [(:holds, some(:preserved)), (:holds, some(:preserved))]
    confirm_as(lab.bo, lost)
    expect plans_of(lab) == [(:broken, none), (:holds, some(:unknown))]
    expect lab.save_plan("A", "B", ["Footnotes"], steps) fails e
      and e.message.contains("no longer recommended")
    withdraw_as(lab.ann, lost)
    expect plans_of(lab) == [(:holds, some(:preserved)), (:holds, some(:preserved))]
  })
}

test "only a confirmed loss in the very same conversion disputes a feature" {
  play(() => {
    lab = new_unit()
    kept = keeper(lab)
    confirm_as(lab.bo, kept)
    _ = lab.confirmed("A > P > B", kept: ["Tables"])
    for other in ["A > Q > B", "A > P > C", "C > P > B", "B > P > A"] {
      _ = lab.confirmed(other, lost: ["Footnotes"])
    }

    doubted = loser(lab)
    object_as(lab.bo, doubted)
    chains = lab.reports("A", "B", ["Footnotes"])
    expect chains.map(entry_ids_in) == [[kept]] and fates(chains[0]) == [:preserved, :preserved]
  })
}

test "a dead end doesn't say that confirming a disputed entry would open a way" {
  play(() => {
    lab = new_unit()
    confirm_as(lab.bo, loser(lab))
    _ = keeper(lab)
    answer = lab.answer("A", "B", ["Footnotes"])
    expect answer is :dead_end(hints) and hints.unconfirmed.is_empty()
  })
}

// ## Through the page

test "a dead end says that tests disagree, links to them, and offers to do without" with test_tabs {
  play(() => {
    lab = new_unit()
    (kept, lost) = disagreeing(lab)
    tab = lab.cy.open_tab(lab.address("A", "B", ["Footnotes"]))
    expect tab.texts(css(".disagreement h3")) == ["Tests disagree about Footnotes"]
    expect tab.texts(css(".findings span")) == ["Keeps Footnotes", "Loses Footnotes"]
    expect tab.attribute(css(".disagreement li:first-child a"), "href") == "/entries/{kept}"
    expect tab.attribute(css(".disagreement li:last-child a"), "href") == "/entries/{lost}"
    tab.click("Do without Footnotes (1 step)")
    expect tab.is_visible("A chain of 1 step")
  })
}

test "a dead end names just the disputes that are in her way, on one shortest chain"
    with test_tabs {
  play(() => {
    (lab, all) = (new_unit(), ["Bold", "Footnotes", "Index", "Tables"])
    for conversion in ["A > P > B", "B > P > C", "C > P > D", "A > P > E", "E > P > B"] {
      _ = lab.confirmed(conversion, kept: all)
    }

    _ = lab.confirmed("A > P > B", lost: ["Footnotes", "Index"])
    _ = lab.confirmed("A > P > B", kept: ["Footnotes"], lost: ["Bold"])
    _ = lab.confirmed("A > P > B", lost: ["Index"])
    _ = lab.written("A > P > B", lost: ["Bold"])
    _ = lab.confirmed("B > P > C", lost: ["Index"])
    _ = lab.confirmed("C > P > D", lost: ["Tables"])
    _ = lab.confirmed("A > P > E", lost: ["Tables"])
    tab = lab.cy.open_tab(lab.address("A", "D", ["Tables", "Footnotes", "Bold"]))
    expect tab.texts(css(".disagreement h3"))
      == ["Tests disagree about Bold, Footnotes", "Tests disagree about Tables"]
    expect tab.texts(css(".disagreement a, .findings span")) == [
      "A → B", "Keeps Bold, Footnotes", "A → B", "Loses Footnotes", "A → B", "Keeps Footnotes",
      "Loses Bold", "C → D", "Keeps Tables", "C → D", "Loses Tables",
    ]

    // Macros are untested, so settling the dispute wouldn't help her.
    tab.visit(lab.address("A", "D", ["Footnotes", "Macros"]))
    expect tab.is_visible("No confirmed chain does that") and tab.count(css(".disagreement")) == 0
  })
}

test "a plan whose feature has been disputed says so, and leads to the dead end" with test_tabs {
  play(() => {
    lab = new_unit()
    confirm_as(lab.bo, keeper(lab))
    tab = lab.cy.open_tab(lab.address("A", "B", ["Footnotes"]))
    save_plan_by_form(tab)
    tab.click("Plans")
    confirm_as(lab.bo, loser(lab))
    wait(15s)
    expect tab.is_visible("No chain now")
    tab.click("Letters")
    expect tab.has_text(css(".empty"), "a feature that you need is now disputed")
    tab.click("See today's answer")
    expect tab.is_visible("Tests disagree about Footnotes")
  })
}

test "a tester's queue lists a disagreement until it's settled, and doesn't count it"
    with test_tabs {
  play(() => {
    lab = new_unit()
    (kept, lost) = disagreeing(lab)
    _ = lab.confirmed("A > Q > B", kept: ["Footnotes"])
    tab = each(copy lab.ann, copy lab.bo).open_tab("/to-confirm")
    expect tab.texts(css(".disagreement h3")) == ["Tests disagree about Footnotes"]
    expect tab.texts(css(".findings span")) == ["Keeps Footnotes", "Loses Footnotes"]
    expect tab.attribute(css(".disagreement li:first-child a"), "href") == "/entries/{kept}"
    expect tab.attribute(css(".disagreement li:last-child a"), "href") == "/entries/{lost}"
    expect tab.count(css("nav .badge, .empty")) == 0 and lab.bo.send(Server.queue.count()) == 0
    expect lab.cy.open_tab("/to-confirm").is_visible("Nothing is waiting for you.")

    match each(0..3) {
      0 => change_method(lab.ann, kept, "Another way.")
      1 => object_as(lab.bo, kept)
      else => withdraw_as(lab.ann, lost)
    }

    wait(15s)
    expect tab.count(css(".disagreement")) == 0
  })
}
