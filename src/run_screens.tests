// Starting, reading and ending a run, through the page.
import test_tabs { BrowserTab, css, wait }
import server/scenarios
import ./bequest { new_bequest, part_of, with_run }
import ./main { play }
import ./unit { change_method, confirm_as, withdraw_as }
import ./collections

with scenarios, test_tabs

fn nav_count(tab: BrowserTab) -> List<Text> { tab.texts(css("nav a[href='/collections'] .badge")) }

test "a chain that changes while she's looking isn't started until she has looked again" {
  play(() => {
    work = new_bequest()
    id = work.add(40, "A", ["C"], ["Footnotes"])
    (tab, pause) = (work.open(), each(0s, 15s))
    change_method(work.lab.ann, work.entry(2), "Another way.")
    wait(pause)
    confirm_as(work.lab.bo, work.entry(2))
    wait(each(0s, 15s))
    tab.click("Start a run")
    expect work.part(id).stage == :ready and tab.screen().contains("changed")
    wait(15s)
    tab.click("Start a run")
    expect tab.texts(css(".part h2")) == ["40 files: A → C Started"]
    expect not tab.is_visible("Edit") and not tab.is_visible("Remove")
    tab.click("What survives, and the steps")
    expect tab.is_visible("Another way.")
  })
}

test "she starts the alternative that she picked, for that part alone" {
  play(() => {
    work = new_bequest()
    _ = work.lab.confirmed("A > Q > B", kept: ["Footnotes"])
    ids = [work.add(40, "A", ["B"]), work.add(7, "A", ["B"])]
    tab = work.open()
    tab.click(css("[aria-label^='7 files'] [role=tab]", text: "Alternative 1"))
    expect tab.texts(css(".leg")) == ["P", "Q"]
    tab.click(css("[aria-label^='7 files'] button", text: "Start a run"))
    expect work.part(ids[0]).stage == :ready
    expect work.part(ids[1]).prospect is :live_run(run) and run.chain.steps[0].program == "Q"
  })
}

test "a run in doubt says which step and why, is counted and listed first, and can be finished" {
  play(() => {
    (work, _, id) = with_run()
    _ = work.lab.cy.send(Server.collections.add("Newer"))
    tab = work.lab.cy.open_tab("/collections")
    expect tab.texts(css(".list a")) == ["Newer", "The Mulder bequest"] and nav_count(tab) == []
    rival = work.lab.confirmed("A > P > B", lost: ["Footnotes"])
    wait(15s)
    expect tab.texts(css(".list a")) == ["The Mulder bequest", "Newer"] and nav_count(tab) == ["1"]
    expect tab.texts(css(".list .badge")) == ["1 run in doubt"]

    tab.click("The Mulder bequest")
    tab.click(each("What survives, and the steps", "Open this run"))
    expect tab.texts(css(".doubts li"))
      == ["Step 1, P: another confirmed test of it loses Footnotes."]
    expect tab.attribute(css(".doubts a"), "href") == "/entries/{work.entry(1)}"
    expect tab.texts(css(".end-fate")) == ["Recorded", "Today"]
    expect tab.texts(css(".trails tbody th")) == ["Footnotes Required", "Charts", "Tables"]
    expect tab.texts(css(".fate")) == ["Preserved", "Unknown", "Unknown", "Unknown", "Lost", "Lost"]
    tab.click("Finish")
    tab.click("Finish it")
    expect work.run(id).finished?.words == "" and not tab.is_visible("Finish")

    withdraw_as(work.lab.ann, rival)
    wait(15s)
    expect tab.count(css(".alert")) == 0 and nav_count(tab) == []
    expect tab.texts(css(".fate"))[..2] == ["Preserved", "Preserved"]
  })
}

test "a run flags what has changed, and tells a dispute of its own day from today's" {
  play(() => {
    work = new_bequest()
    rival = work.lab.confirmed("A > P > B", lost: ["Tables"])
    id = work.start(work.add(40, "A", ["C"], ["Footnotes"]))
    withdraw_as(work.lab.ann, rival)
    work.lab.revise(work.entry(2), "B > Q > C", kept: ["Index"], lost: ["Charts", "Footnotes"])
    tab = work.lab.cy.open_tab("/collections/{work.id}/runs/{id}")
    expect tab.texts(css(".doubts li")) == ["Step 2, Q: its entry now loses Footnotes."]
    expect tab.texts(css(".changed a")) == ["Step 2, Q"]
    expect tab.texts(css(".steps h4")) == ["1. P", "2. Q Entry changed since"]
    expect tab.texts(css(".fate")) == ["Preserved", "Lost", "Unknown", "Lost", "Lost", "Lost"]
    expect tab.has_text(css("main"), "When this run started, another confirmed test of step 1")
    expect tab.has_text(css(".added-since"), "added to the catalogue since: Index.")
  })
}

test "an abandoned run keeps its files, target, note, reason and dates beside the new one" {
  play(() => {
    (work, part_id, _) = with_run()
    tab = work.open()
    tab.click("Finish")
    tab.type("Note (optional)", "All 40 opened.")
    tab.click("Finish it")
    withdraw_as(work.lab.ann, work.entry(2))
    wait(2h)
    expect tab.texts(css(".doubts li")) == ["Step 2, Q: its entry has been withdrawn."]
    tab.click("Abandon")
    tab.type("Reason", " ")
    tab.click("Abandon it")
    expect tab.has_text(css("dialog"), "Give a reason") and nav_count(tab) == ["1"]
    tab.type("Reason", "Q garbles them.")
    tab.click("Abandon it")
    expect tab.texts(css(".part h2")) == ["40 files: A → C Blocked", "40 files: A → C Abandoned"]
    expect nav_count(tab) == [] and tab.count(css(".doubts")) == 0

    work.change(part_id, part_of(work.lab, 38, "A", ["D"], ["Footnotes"]))
    tab.reload()
    tab.click("Start a run")
    expect tab.texts(css(".part h2")) == ["38 files: A → D Started", "40 files: A → C Abandoned"]
    expect tab.texts(css("[aria-label^=Abandoned] .dates li")) == [
      "Started Mar 1, 2027, 9:00 AM. This is a record, and not a recommendation.",
      "Finished Mar 1, 2027, 9:00 AM. Note: All 40 opened.",
      "Abandoned Mar 1, 2027, 11:00 AM. Reason: Q garbles them.",
    ]
  })
}

test "a feature that's added after a run is lost today while a standing step loses it" {
  play(() => {
    (work, _, id) = with_run()
    unknown = "Unknown today, as they were added to the catalogue since: Macros."
    _ = work.lab.term(:feature, "Macros")
    tab = work.lab.cy.open_tab("/collections/{work.id}/runs/{id}")
    expect tab.texts(css(".added-since")) == [unknown]

    work.lab.revise(work.entry(1), "A > P > B", kept: ["Footnotes", "Macros"])
    work.lab.revise(work.entry(2), "B > Q > C", kept: ["Footnotes", "Macros"])
    wait(15s)
    expect tab.texts(css(".added-since")) == [unknown]

    work.lab.revise(work.entry(2), "B > Q > C", kept: ["Footnotes"], lost: ["Macros"])
    wait(15s)
    expect tab.texts(css(".added-since"))
      == ["Lost today, though the run has no record of them: Macros."]
    expect tab.texts(css(".trails tbody th")) == ["Footnotes Required", "Charts", "Tables"]
    expect tab.count(css(".doubts")) == 0 and nav_count(tab) == []

    withdraw_as(work.lab.ann, work.entry(2))
    wait(15s)
    expect tab.texts(css(".added-since")) == [unknown]
  })
}
