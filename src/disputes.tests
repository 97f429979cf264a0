// What curators and testers are told when two confirmed tests of one conversion disagree.
import server/scenarios
import ./main { play }
import ./plans { Health }
import ./report { Report }
import ./reviews
import ./survival { Fate }
import ./unit { Unit, confirm_as, new_unit, seen_by }
import ./finder

with scenarios

// Ann writes the entry that keeps Footnotes, or the one that loses them. Each returns its id.
fn keeper(lab: Unit) -> Text { lab.written("A > P > B", kept: ["Footnotes", "Tables"]) }

fn loser(lab: Unit) -> Text {
  lab.written("A > P > B", kept: ["Tables"], lost: ["Footnotes"])
}

// Bo confirms both.
fn disagreeing(lab: Unit) -> (Text, Text) {
  ids = (keeper(lab), loser(lab))
  confirm_as(lab.bo, ids.0)
  confirm_as(lab.bo, ids.1)
  ids
}

fn ids_in(shown: Report) -> List<Text> { shown.steps.map(it => copy it.version.id) }

// What becomes of Footnotes, and of Tables.
fn fates(shown: Report) -> List<Fate> { shown.trails.map(it => it.fate) }

test "a feature that another confirmed test lost isn't preserved, but the entry's others are" {
  play(() => {
    lab = new_unit()
    (kept, lost) = disagreeing(lab)
    expect lab.reports("A", "B", ["Footnotes"]).is_empty()
    chains = lab.reports("A", "B", ["Tables"])
    expect chains.map(ids_in) == [[copy kept], [lost]]
    expect chains.map(fates) == [[:unknown, :preserved], [:lost, :preserved]]
    expect lab.standing(kept) == :confirmed
  })
}

test "an undisputed chain is given even if it's longer, and comes first if it's as short" {
  play(() => {
    lab = new_unit()
    _ = disagreeing(lab)
    detour = ["A > Q > C", "C > Q > B"].map(it => lab.confirmed(it, kept: ["Footnotes", "Tables"]))
    chains = lab.reports("A", "B", ["Footnotes"])
    expect chains.map(ids_in) == [detour] and fates(chains[0]) == [:preserved, :preserved]

    _ = lab.confirmed("A > Q > B", kept: ["Footnotes", "Tables"])
    expect lab.reports("A", "B", ["Tables"]).map(it => it.steps.map(step => step.program).join(""))
      == ["Q", "P", "P"]
  })
}

// Each of Cy's plans, oldest first, with what becomes of Footnotes in its chain.
fn plans_of(lab: Unit) -> List<(Health, Fate?)> {
  lab.cy.send(Server.plans.list()).reversed().map(plan => {
    (plan.health, lab.cy.send(Server.plans.one(plan.id)).chain.map(it => fates(it)[0]))
  })
}

test "a plan has no chain for just as long as a feature that it needs is disputed" {
  play(() => {
    lab = new_unit()
    confirm_as(lab.bo, keeper(lab))
    steps = lab.reports("A", "B")[0].steps.map(it => copy it.version)
    for feature in ["Footnotes", "Tables"] {
      lab.cy.send(Server.plans.save(lab.question("A", "B", [feature]), steps, "Letters"))
    }

    lost = loser(lab)
    expect plans_of(lab) == [(:holds, some(:preserved)), (:holds, some(:preserved))]
    confirm_as(lab.bo, lost)
    expect plans_of(lab) == [(:broken, none), (:holds, some(:unknown))]
    again = Server.plans.save(lab.question("A", "B", ["Footnotes"]), steps, "Letters")
    expect lab.cy.send(again) fails e and e.message.contains("no longer recommended")
    lab.ann.send(Server.reviews.withdraw(seen_by(lab.ann, lost), "Wrong disk."))
    expect plans_of(lab) == [(:holds, some(:preserved)), (:holds, some(:preserved))]
  })
}

test "only a confirmed loss in the very same conversion disputes a feature" {
  play(() => {
    lab = new_unit()
    kept = keeper(lab)
    confirm_as(lab.bo, kept)
    _ = lab.confirmed("A > P > B", kept: ["Tables"])
    for other in ["A > Q > B", "A > P > C", "C > P > B", "B > P > A"] {
      _ = lab.confirmed(other, lost: ["Footnotes"])
    }

    doubted = loser(lab)
    confirm_as(lab.bo, doubted)
    lab.bo.send(Server.reviews.object(seen_by(lab.bo, doubted), "They were there."))
    chains = lab.reports("A", "B", ["Footnotes"])
    expect chains.map(ids_in) == [[kept]] and fates(chains[0]) == [:preserved, :preserved]
  })
}

test "a dead end doesn't say that confirming a disputed entry would open a way" {
  play(() => {
    lab = new_unit()
    confirm_as(lab.bo, loser(lab))
    _ = keeper(lab)
    answer = lab.cy.send(Server.finder.ask(lab.question("A", "B", ["Footnotes"])))
    expect answer is :dead_end(hints) and hints.unconfirmed.is_empty()
  })
}
