import tasks
import test_tabs { css }
import server/scenarios
import ./account { signed_in }
import ./bequest { new_bequest, part_of }
import ./collections
import ./main { play }
import ./required_text { TermName }
import ./term { Wording }
import ./unit { pick }

with scenarios

test "a part goes to the target that takes the fewest steps, and her order breaks ties" {
  play(() => {
    work = new_bequest()
    ids = work.add_five()
    expect work.shown().parts.map(it => copy it.id) == ids
    expect work.chains(ids[0]) == [[work.entry(1), work.entry(2)]]
    expect work.chains(ids[1]) == [[work.entry(1), work.entry(3)]]
    expect work.chains(ids[2]) == [[work.entry(1)]]
    expect work.part(ids[3]).prospect == :needs_nothing
    expect work.part(ids[4]).prospect == :blocked
    expect work.chains(work.add(1, "A", ["D", "C"])) == [[work.entry(1), work.entry(3)]]
  })
}

test "a ready part has just the chains that the finder has now" {
  play(() => {
    work = new_bequest()
    id = work.add(40, "A", ["C"], ["Footnotes"])
    for i in 0..6 {
      _ = work.lab.confirmed("A > Word {i} > B", kept: ["Footnotes"])
    }

    expect work.part(id).prospect is :ready(offer)
      and offer.best == work.lab.reports("A", "C", ["Footnotes"])
      and (offer.best.size, offer.equally_short) == (5, 7)
  })
}

test "a part needs 1 to 1,000,000 files, and one to five different targets" {
  play(() => {
    work = new_bequest()
    (files, targets, status) = each(
      (1, "A", 200),
      (1_000_000, "B C D E F", 200),
      (0, "B", 400),
      (1_000_001, "B", 400),
      (1, "", 400),
      (1, "B C B", 400),
      (1, "B C D E F G", 400),
    )

    ids = targets.words().list().map(it => "\"{work.lab.term(:kind, it)}\"").join(",")
    start = "\"from_id\":\"{work.lab.term(:kind, "A")}\",\"files\":{files}"
    part = "\{{start},\"target_ids\":[{ids}],\"must_keep\":[]}"
    body = "\{\"collection_id\":\"{work.id}\",\"part\":{part}}"
    expect work.lab.cy.post("/_calls/parts/add", body).status() == status
  })
}

test "of three parts that are added at once, only one gets the thirtieth place" {
  play(() => {
    work = new_bequest()
    (cy, part) = (work.lab.cy, part_of(work.lab, 1, "A", ["A"]))
    adding = Server.parts.add(work.id, part)
    for _ in 0..29 { _ = cy.send(adding) }
    expect tasks.map_index(3, _ => cy.post_call(adding).status()).sorted() == [200, 400, 400]
    expect cy.send(adding) fails e and e.message.contains("this one is full")
    _ = cy.send(Server.parts.add(cy.send(Server.collections.add("More")), part))
    work.remove(work.shown().parts[0].id)
    _ = cy.send(adding)
  })
}

test "a part doesn't keep a term in the catalogue, and is outdated until she edits it" {
  play(() => {
    work = new_bequest()
    part = part_of(work.lab, 2, "X", ["Y", "X"], ["Charts"])
    id = work.lab.cy.send(Server.parts.add(work.id, part))
    (category, name) = each((term.Category.feature, "Charts"), (:kind, "X"), (:kind, "Y"))
    work.lab.remove_term(category, Wording { name: TermName.of(name) else panic("it's short") })

    expect work.part(id).prospect == :outdated
    expect work.change(id, Part { ..part, files: 3 }) fails e and e.message.contains("catalogue")
    expect work.lab.cy.send(Server.parts.add(work.id, part)) fails e
      and e.message.contains("catalogue")

    work.change(id, part_of(work.lab, 2, "A", ["B"]))
    expect work.chains(id) == [[work.entry(1)]]
  })
}

test "a part isn't edited or removed by a tab that's out of date, or by anyone else" {
  play(() => {
    work = new_bequest()
    id = work.add(40, "A", ["C"])
    was = copy work.part(id).named.part
    updating = Server.parts.update(work.id, id, Edit.of(was, Part { ..was, files: 1 }))
    removing = Server.parts.remove(work.id, id, Seen.of(was))
    for other in [copy work.lab.ann, signed_in("admin")] {
      expect other.send(Server.parts.add(work.id, was)) fails e and e.kind is :not_found
      expect other.send(updating) fails e and e.kind is :not_found
      expect other.send(removing) fails e and e.kind is :not_found
    }

    work.change(id, Part { ..was, files: 38 })
    expect work.lab.cy.send(updating) fails e and e.code == "changed_elsewhere"
    expect work.lab.cy.send(removing) fails e and e.code == "changed_elsewhere"
    expect work.shown().parts.map(it => it.named.part.files) == [38]
  })
}

// ## Through the page

test "each part says what can be done with it, and a blocked one links to the finder"
    with test_tabs {
  play(() => {
    work = new_bequest()
    _ = work.add_five()
    _ = work.add(1_000, "D", ["A", "B"], ["Tables"])
    tab = work.open()
    expect tab.texts(css(".part h2")) == [
      "40 files: A → C or D Ready",
      "7 files: A → C or D Ready",
      "5 files: A → D or B Ready",
      "3 files: C → D or C Needs nothing",
      "2 files: A → C Blocked",
      "1,000 files: D → A or B Blocked",
    ]

    expect tab.texts(css(".stop")) == ["A", "B", "C", "A", "B", "D", "A", "B"]
    target = each("A", "B")
    tab.click("D → {target}")
    expect tab.address() == work.lab.address("D", target, ["Tables"])
  })
}

test "a curator adds a part, reorders its targets, and removes it" with test_tabs {
  play(() => {
    work = new_bequest()
    tab = work.open()
    tab.click("Add a part")
    pick(tab, "Starting kind", "A")
    tab.type("Number of files", "40")
    tab.click("Add")
    expect tab.has_text(css("dialog"), "Choose one to five different targets.")
    pick(tab, "Acceptable targets, best first", "C")
    pick(tab, "Acceptable targets, best first", "D")
    pick(tab, "It must keep", "Footnotes")
    tab.click("Add")
    expect work.shown().parts.map(it => copy it.named.part)
      == [part_of(work.lab, 40, "A", ["C", "D"], ["Footnotes"])]
    expect tab.is_visible("To keep: Footnotes")

    tab.click("Edit")
    for key in ["space", "up", "space"] { tab.press_in("Move D", key) }
    tab.click("Save")
    expect tab.texts(css(".part h2")) == ["40 files: A → D or C Ready"]
    expect tab.texts(css(".stop")) == ["A", "B", "D"]

    tab.click("Remove")
    tab.click("Remove it")
    expect tab.has_text(css("main"), "There are no parts yet.")
  })
}

test "a feature that has gone stays in an outdated part's form until she takes it out"
    with test_tabs {
  play(() => {
    work = new_bequest()
    _ = work.add(2, "A", ["C"], ["Charts", "Footnotes"])
    work.lab.remove_term(:feature, Wording { name: "Charts" })
    tab = work.open()
    expect tab.texts(css(".part h2")) == ["2 files: A → C Outdated"] and tab.count(css(".leg")) == 0
    tab.click("Edit")
    tab.type("Number of files", "3")
    tab.click("Save")
    expect tab.has_text(css("dialog"), "Take that out.")
    tab.click("Remove: (no longer in the catalogue)")
    tab.click("Save")
    expect tab.texts(css(".part h2")) == ["3 files: A → C Ready"]
    expect tab.is_visible("To keep: Footnotes")
  })
}

test "the form says what's wrong with a part, and starts afresh for the next one" with test_tabs {
  play(() => {
    work = new_bequest()
    for name in ["E", "F"] { _ = work.lab.term(:kind, name) }
    tab = work.open()
    tab.click("Add a part")
    tab.type("Number of files", "0")
    for name in ["A", "B", "C", "D", "E", "F"] { pick(tab, "Acceptable targets, best first", name) }
    tab.click("Add")
    expect tab.has_text(css("dialog"), "Enter a number from 1 to 1,000,000.")
    expect tab.has_text(css("dialog"), "Choose one to five different targets.")
    tab.type("Number of files", "1")
    tab.click("Remove: A")
    tab.click("Add")
    expect tab.has_text(css("dialog"), "Choose a starting kind.")
    pick(tab, "Starting kind", "A")
    tab.click("Add")
    expect tab.texts(css(".part h2")) == ["1 file: A → B or C or D or E or F Ready"]
    tab.click("Add a part")
    expect tab.value("Starting kind") == "" and tab.count(css(".target")) == 0
  })
}
