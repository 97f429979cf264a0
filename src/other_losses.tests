// What a chain says of a feature that a step's entry didn't test, but another test of it lost.
import test_tabs { BrowserTab, css }
import server/scenarios
import ./bequest { Bequest, bequest_in, new_bequest }
import ./main { play }
import ./plans
import ./queue
import ./runs
import ./unit { change_method, new_unit, withdraw_as }

with scenarios, test_tabs

const warning = "Another test of step 1 lost Tables."

// E1 keeps Footnotes and says nothing of Tables. E2 loses Tables and says nothing of Footnotes.
fn two_tests() -> Bequest {
  lab = new_unit()
  bequest_in(lab, [
    lab.confirmed("A > P > B", kept: ["Footnotes"]),
    lab.confirmed("A > P > B", lost: ["Tables"]),
  ])
}

// The addresses of the finder, of a plan, of a collection with a ready part, and of a run.
fn offer_everywhere(work: Bequest) -> List<Text> {
  lab = work.lab
  lab.save_plan("A", "B", ["Footnotes"])
  _ = work.add(40, "A", ["B"], ["Footnotes"])
  other = bequest_in(work.lab)
  run_id = other.start(other.add(7, "A", ["B"], ["Footnotes"]))
  [
    lab.address("A", "B", ["Footnotes"]),
    "/plans/{lab.cy.send(Server.plans.list())[0].id}",
    "/collections/{work.id}",
    "/collections/{other.id}/runs/{run_id}",
  ]
}

fn warnings(tab: BrowserTab) -> List<Text> { tab.texts(css(".alert > span")) }

const as_recorded = "Another test of step 1 lost Tables, as recorded when this run started."

test "a chain warns of it, leads to that test, and doesn't say that nothing is known" {
  play(() => {
    work = two_tests()
    _ = work.lab.term(:feature, "Macros")
    tab = work.lab.cy.open_tab(work.lab.address("A", "B", ["Footnotes"]))
    expect warnings(tab) == [warning] and tab.count(css("[role=tab]")) == 0
    expect tab.texts(css(".trails tbody th, .fate"))
      == ["Footnotes Required", "Preserved", "Tables", "Unknown"]
    expect tab.texts(css(".never-tested")) == ["Unknown, as no step was tested for them: Macros."]
    expect tab.texts(css(".costs :is(p, h5, li)")) == ["Lost in another test", "Tables"]
    tab.click("See that test")
    expect tab.address() == "/entries/{work.entry(2)}"
  })
}

test "so do a plan, a folded part and a new run, on screen and on paper" {
  set_time_limit(2m)
  play(() => {
    work = two_tests()
    tab = work.lab.cy.open_tab("/")
    for i, address in offer_everywhere(work) {
      tab.visit(address)
      for is_printing in [false, true] {
        tab.set_printing(is_printing)
        expect warnings(tab) == [if i == 3 { as_recorded } else { warning }]
      }

      expect not tab.has_text(css("main"), "no step was tested")
      expect not tab.has_text(css("main"), "No new loss")
      tab.set_printing(false)
    }

    expect work.lab.cy.send(Server.runs.count_in_doubt()) == 0
    expect work.lab.bo.send(Server.queue.to_settle()).is_empty()
  })
}

test "the warning outlasts an edit, and once that test is withdrawn only a run has it" {
  play(() => {
    work = two_tests()
    addresses = offer_everywhere(work)
    tab = work.lab.cy.open_tab("/")
    change_method(work.lab.ann, work.entry(2), "Another way.")
    for is_withdrawn in [false, true] {
      if is_withdrawn { withdraw_as(work.lab.ann, work.entry(2)) }
      for i, address in addresses {
        tab.visit(address)
        due: List<Text> = if i == 3 { [as_recorded] } else if is_withdrawn { [] } else { [warning] }
        expect warnings(tab) == due
      }
    }

    tab.click("See that test")
    expect tab.address() == "/entries/{work.entry(2)}"
  })
}

test "there's no warning of another program's loss, or of one that was never confirmed" {
  play(() => {
    lab = new_unit()
    _ = lab.confirmed("A > P > B", kept: ["Footnotes"])
    _ = lab.confirmed("A > Q > B", lost: ["Tables"])
    _ = lab.written("A > P > B", lost: ["Tables"])
    tab = lab.cy.open_tab(lab.address("A", "B", ["Footnotes"]))
    expect tab.count(css(".alert")) == 0 and tab.is_visible("No new loss is recorded here.")
    expect tab.is_visible("Unknown, as no step was tested for them: Tables.")
  })
}

test "a step has one warning, with a link to each test, even if an earlier step lost the feature" {
  play(() => {
    lab = new_unit()
    _ = lab.confirmed("A > P > B", kept: ["Footnotes"], lost: ["Tables"])
    _ = lab.confirmed("B > Q > C", kept: ["Footnotes"])
    _ = lab.confirmed("B > Q > C", lost: ["Tables"])
    both = lab.confirmed("B > Q > C", lost: ["Tables", "Index"])
    tab = lab.cy.open_tab(lab.address("A", "C", ["Footnotes"]))
    expect warnings(tab) == ["Another test of step 2 lost Index, Tables."]
    expect tab.texts(css(".alert a"))
      == ["See the one that lost Tables", "See the one that lost Index, Tables"]
    tab.click("See the one that lost Index, Tables")
    expect tab.address() == "/entries/{both}"
  })
}

test "a folded part names what its own entries lose too" {
  play(() => {
    work = new_bequest()
    for target in ["C", "D"] { _ = work.add(40, "A", [target], ["Footnotes"]) }
    expect work.open().texts(css(".losses, .leg"))
      == ["P", "Q", "This chain loses Tables.", "P", "Q"]
  })
}
