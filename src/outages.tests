// Programs that are out of use, from the catalogue to the chains that need them.
import calls { Edit, Seen }
import tasks
import test_tabs { BrowserTab, css, wait }
import server/scenarios { kill, start }
import ./account { signed_in }
import ./bequest { Bequest, bequest_in }
import ./catalogue
import ./entries
import ./main { play }
import ./plans
import ./required_text { Outage }
import ./runs
import ./term { Wording }
import ./unit { change_method, confirm_as, new_unit, save_plan_by_form, versions_in }

with scenarios, test_tabs

// There are two ways from A to C, and the one by Q preserves more.
fn two_ways() -> Bequest {
  lab = new_unit()
  _ = lab.ann.send(Server.catalogue.add(:program, Wording { name: "P", detail: "MS-DOS" }))
  _ = lab.ann.send(Server.catalogue.add(:program, Wording { name: "Q", detail: "Linux" }))
  _ = lab.ann.send(Server.catalogue.add(:program, Wording { name: "R", detail: "Windows 98" }))
  bequest_in(lab, [
    lab.confirmed("A > P > B", kept: ["Footnotes", "Tables"]),
    lab.confirmed("B > Q > C", kept: ["Footnotes", "Tables"]),
    lab.confirmed("B > R > C", kept: ["Footnotes"], lost: ["Tables"]),
  ])
}

fn seen_in_use() -> Seen<Outage?> { Seen.of(none) }

// ## The catalogue

test "a tester or an admin marks a program and puts it back, and a curator only sees that" {
  play(() => {
    lab = two_ways().lab
    keeper = if each(true, false) { copy lab.bo } else { signed_in("admin") }
    (tab, hers) = (
      keeper.open_tab("/catalogue?category=program"),
      lab.cy.open_tab("/catalogue?category=program"),
    )
    tab.click("Mark out of use: Q")
    tab.type("Reason", " ")
    tab.click("Mark it")
    expect tab.is_visible("Give a reason, in up to 200 characters.")
    tab.type("Reason", "The disk has failed")
    tab.click("Mark it")
    wait(15s)
    expect hers.texts(css("tbody td:nth-child(3)")) == ["", "Out of use The disk has failed", ""]
    expect hers.count(css("tbody button")) == 0

    (p, q) = (lab.term(:program, "P"), lab.term(:program, "Q"))
    expect lab.cy.send(Server.catalogue.mark_out_of_use(p, seen_in_use(), "No.")) fails e
      and e.kind is :forbidden
    expect lab.cy.send(Server.catalogue.put_back_in_use(q, Seen.of(lab.outage("Q")))) fails e
      and e.kind is :forbidden

    tab.click("Put back in use: Q")
    wait(15s)
    expect hers.count(css(".outage")) == 0
    tab.click("Mark out of use: Q")
    expect tab.value("Reason") == ""
  })
}

test "a phone shows the mark of a program that has no description, however long its reason" {
  set_time_limit(2m)
  play(() => {
    lab = new_unit()
    lab.mark("Q", Outage.of("W".repeat(200)) else panic("it fits"))
    tab = lab.cy.open_tab("/catalogue?category=program")
    tab.resize(390, 800)
    note = tab.bounding_box(css(".outage"))
    expect tab.is_visible(css(".outage")) and note.width > 0.0 and note.x + note.width <= 390.0
  })
}

test "only a program is marked, with a reason of 1 to 200 characters" {
  play(() => {
    lab = two_ways().lab
    for id in [lab.term(:kind, "A"), lab.term(:feature, "Tables")] {
      expect lab.ann.send(Server.catalogue.mark_out_of_use(id, seen_in_use(), "No.")) fails e
        and e.message == "Only a program can be out of use."
    }

    expect not lab.ann.open_tab("/catalogue").is_visible("Mark out of use: A")
    q = lab.term(:program, "Q")
    statuses = ["", " \u{a0}", "x".repeat(201), "é".repeat(200)].map(reason => {
      body = "\{\"id\":\"{q}\",\"seen\":null,\"reason\":\"{reason}\"}"
      lab.ann.post("/_calls/catalogue/mark_out_of_use", body).status()
    })

    expect statuses == [400, 400, 400, 200] and lab.outage("Q") == "é".repeat(200)
  })
}

test "a mark outlasts an edit, a rename and a restart" {
  play(() => {
    lab = two_ways().lab
    lab.mark("Q")
    lab.mark("Unused", "It's on loan")
    was = Wording { name: "Q", detail: "Linux" }
    describing = Edit.of(was, Wording { ..was, description: "In room 2" })
    renaming = Edit.of(Wording { name: "Unused" }, Wording { name: "S", detail: "CP/M" })
    _ = lab.bo.send(Server.catalogue.update(lab.term(:program, "Q"), describing))
    _ = lab.bo.send(Server.catalogue.update(lab.term(:program, "Unused"), renaming))
    kill()
    start([])
    expect lab.outage("Q") == "The disk has failed" and lab.outage("S") == "It's on loan"
  })
}

test "a marked program's entries are written, edited and confirmed as before" {
  play(() => {
    lab = two_ways().lab
    lab.mark("Q")
    id = lab.confirmed("C > Q > D")
    change_method(lab.ann, id, "Another way.")
    confirm_as(lab.bo, id)
    expect lab.standing(id) == :confirmed and lab.outage("Q") == "The disk has failed"
  })
}

test "of two marks at once only one is saved, and a mark that she hasn't seen isn't lifted" {
  play(() => {
    lab = two_ways().lab
    (q, testers) = (lab.term(:program, "Q"), [copy lab.ann, copy lab.bo])
    reasons: List<Outage> = ["The disk has failed", "It's on loan"]
    statuses = tasks.map_index(2, i => {
      testers[i].post_call(Server.catalogue.mark_out_of_use(q, seen_in_use(), reasons[i])).status()
    })

    winner = statuses.find(200) else panic("one of them is saved")
    expect statuses[1 - winner] != 200 and lab.outage("Q") == reasons[winner]

    late = Server.catalogue.put_back_in_use(q, Seen.of(lab.outage("Q")))
    lab.mark("Q", "It has caught fire")
    expect lab.bo.send(late) fails e and e.code == "changed_elsewhere"
  })
}

test "a colleague's mark that arrives behind her dialog is shown before she can replace it" {
  play(() => {
    lab = two_ways().lab
    tab = lab.bo.open_tab("/catalogue?category=program")
    tab.click("Mark out of use: Q")
    tab.type("Reason", "It's on loan")
    lab.mark("Q")
    wait(each(0s, 15s))
    tab.click("Mark it")
    wait(15s)
    expect lab.outage("Q") == "The disk has failed"
    expect tab.has_text(css("dialog"), "The disk has failed")
    tab.click("Mark it")
    expect lab.outage("Q") == "It's on loan"
  })
}

// ## Warnings

const about_p = "Step 1 needs P, which is out of use: It's on loan"
const about_q = "Step 2 needs Q, which is out of use: The disk has failed"

fn warnings(tab: BrowserTab) -> List<Text> { tab.texts(css("main .alert")) }

test "a chain that isn't runnable is offered and saved, and warns on screen and on paper" {
  set_time_limit(2m)
  play(() => {
    lab = two_ways().lab
    lab.mark("Q")
    tab = lab.cy.open_tab(lab.address("A", "C", ["Tables"]))
    expect tab.texts(css(".leg")) == ["P", "Q"] and warnings(tab) == [about_q]
    save_plan_by_form(tab)
    tab.click("Plans")
    tab.click("Letters")
    expect tab.is_visible("Still holds") and warnings(tab) == [about_q]
    tab.set_printing(true)
    expect warnings(tab) == [about_q]

    lab.mark("P", "It's on loan")
    finder = lab.cy.open_tab(lab.address("A", "C", ["Footnotes"]))
    expect finder.texts(css(".leg")) == ["P", "Q"] and warnings(finder) == [about_p, about_q]
    finder.set_printing(true)
    expect warnings(finder) == [about_p, about_q]
  })
}

test "marking a program and putting it back change no entry, plan or run" {
  play(() => {
    work = two_ways()
    (lab, run_id) = (work.lab, work.start(work.add(40, "A", ["C"], ["Footnotes"])))
    work.finish(run_id, "All 40 opened.")
    run = work.run(run_id)
    lab.save_plan("A", "C", ["Footnotes"], steps: versions_in(run.chain))
    (e2, listed) =
      (lab.cy.send(Server.entries.one(work.entry(2))), lab.cy.send(Server.plans.list()))
    plan_tab = lab.cy.open_tab("/plans/{listed[0].id}")
    run_tab = lab.cy.open_tab("/collections/{work.id}/runs/{run_id}")
    run_screen = run_tab.screen()

    for is_marked in [true, false] {
      if is_marked { lab.mark("Q") } else { lab.put_back("Q") }
      wait(15s)
      expect lab.cy.send(Server.entries.one(work.entry(2))) == e2
      expect lab.cy.send(Server.plans.list()) == listed and plan_tab.is_visible("Still holds")
      expect warnings(plan_tab).join("") == if is_marked { about_q } else { "" }
      expect work.run(run_id) == run and run_tab.screen() == run_screen
      expect lab.cy.send(Server.runs.count_in_doubt()) == 0
    }
  })
}

test "a folded part and the list of programs warn of a mark, and its run says nothing of it" {
  play(() => {
    work = two_ways()
    work.lab.mark("Q")
    _ = work.add(7, "A", ["C"], ["Tables"])
    tab = work.open()
    expect tab.texts(css(".steps h4")).is_empty() and warnings(tab) == [about_q]
    expect tab.texts(css(".programs li"))
      == ["P on MS-DOS", "Q on Linux Out of use The disk has failed"]

    tab.click("Start a run")
    tab.click(each("What survives, and the steps", "Open this run"))
    expect tab.texts(css(".steps h4")) == ["1. P", "2. Q"]
    expect tab.count(css(".outage")) == 0 and not tab.screen().contains("The disk has failed")
  })
}

// ## The order of chains

test "a runnable chain comes first, though it preserves less, until the other is runnable again" {
  play(() => {
    lab = two_ways().lab
    first_answer = lab.reports("A", "C", ["Footnotes"])
    tab = lab.cy.open_tab(lab.address("A", "C", ["Footnotes"]))
    expect tab.texts(css(".leg")) == ["P", "Q"] and first_answer[1].steps[1].program == "R"

    lab.mark("Q")
    wait(15s)
    expect tab.texts(css(".leg")) == ["P", "R"] and warnings(tab).is_empty()
    expect tab.texts(css(".lost-here li")) == ["Tables"]
    expect tab.has_text(css("main"), "2 chains are this short. Those whose programs are all in use")
    tab.click("Alternative 1")
    expect tab.texts(css(".leg")) == ["P", "Q"] and warnings(tab) == [about_q]

    lab.put_back("Q")
    wait(15s)
    expect lab.reports("A", "C", ["Footnotes"]) == first_answer and warnings(tab).is_empty()
    expect tab.has_text(css("main"), "The first preserves at least as much as the others.")
  })
}

test "two runnable chains come before the best three of five that preserve more" {
  play(() => {
    (lab, features) = (new_unit(), ["Bold", "Footnotes", "Index", "Links", "Styles", "Tables"])
    for i in 0..=6 { _ = lab.confirmed("A > P{i} > B", kept: features[..i]) }
    for i in 2..=6 { lab.mark("P{i}") }
    expect lab.programs("A", "B") == ["P1", "P0", "P6", "P5", "P4"]
    tab = lab.cy.open_tab(lab.address("A", "B"))
    expect tab.is_visible(
      "More chains are just as short. Those whose programs are all in use come first, even if they preserve less."
    )

    expect warnings(tab).is_empty()
    for i in 1..5 {
      tab.click("Alternative {i}")
      expect warnings(tab).size == if i == 1 { 0 } else { 1 }
    }
  })
}

test "a ready part moves to a runnable chain, and can still be started by the other" {
  set_time_limit(2m)
  play(() => {
    work = two_ways()
    first = work.add(40, "A", ["C"], ["Footnotes"])
    (tab, by_q) = (work.open(), work.choice(first))
    expect tab.texts(css(".programs li")) == ["P on MS-DOS", "Q on Linux"]
    work.lab.mark("Q")
    wait(15s)
    expect tab.texts(css(".programs li")) == ["P on MS-DOS", "R on Windows 98"]

    second = work.add(7, "A", ["C"], ["Tables"])
    wait(15s)
    expect tab.texts(css(".leg")) == ["P", "R", "P", "Q"] and warnings(tab) == [about_q]
    expect tab.texts(css(".programs li"))
      == ["P on MS-DOS", "R on Windows 98", "Q on Linux Out of use The disk has failed"]

    // The list has columns, and the mark has to stay in Q's.
    expect tab.bounding_box(css(".programs .outage")).x
      <= tab.bounding_box(css(".programs li:last-child .muted")).x

    _ = work.lab.cy.send(Server.runs.start(work.id, first, by_q))
    _ = work.start(second)
    wait(15s)
    expect tab.texts(css(".leg")) == ["P", "Q", "P", "Q"] and tab.count(css(".outage")) == 0
  })
}

test "a mark brings no longer chain, and no other target" {
  play(() => {
    work = two_ways()
    direct = work.lab.confirmed("A > S > C")
    _ = work.lab.confirmed("A > P > D")
    work.lab.mark("S")
    expect work.lab.programs("A", "C") == ["S"]
    expect work.chains(work.add(40, "A", ["C", "D"])) == [[direct]]
  })
}

test "the one runnable chain of 625 comes first, and the others keep their order" {
  set_time_limit(2m)
  play(() => {
    (work, names) = (two_ways(), ["V", "W", "X", "Y", "Z"])
    for name in names {
      // The best of the 500 that are compared is the last of them to be found.
      for i in 1..=4 {
        is_best = name == if i == 4 { "Y" } else { "Z" }
        kept: List<Str> = if is_best { ["Tables"] } else { [] }
        _ = work.lab.confirmed("K{i} > {name} > K{i + 1}", kept: kept)
      }
    }

    (before, part_id) = (work.lab.programs("K1", "K5"), work.add(1, "K1", ["K5"]))
    expect before[0] == "Z, Z, Z, Y"
    for name in names { work.lab.mark(name) }
    for name in names {
      work.lab.put_back(name)
      (offered, runnable) = (work.lab.programs("K1", "K5"), "{name}, {name}, {name}, {name}")
      expect offered[0] == runnable and offered[1..] == before.filter(it => it != runnable)[..4]
      expect work.part(part_id).prospect is :ready(offer)
        and offer.best == work.lab.reports("K1", "K5")
        and (offer.equally_short, offer.runnable) == (500, 1)
      work.lab.mark(name)
    }
  })
}
