import test_tabs { css }
import server/scenarios
import ./main { play }
import ./people { invited }
import ./unit { new_unit }

with scenarios, test_tabs

test "a tester adds, edits and removes a kind" {
  play(() => {
    tab = invited("ann", :tester).0.open_tab("/catalogue")
    expect tab.is_visible("No kinds of document yet.")
    tab.click("Add a kind")
    tab.type("Name", " ")
    tab.click("Add")
    expect tab.is_visible("Enter a name of up to 80 characters.")
    tab.type("Name", "WordPerfect 5")
    tab.type("File extensions", ".wp5")
    tab.click("Add")
    expect tab.texts(css("tbody strong")) == ["WordPerfect 5"] and tab.is_visible(".wp5")

    tab.click("Edit WordPerfect 5")
    tab.type("Name", "WordPerfect 5.1")
    tab.click("Save")
    expect tab.texts(css("tbody strong")) == ["WordPerfect 5.1"]

    tab.click("Remove WordPerfect 5.1")
    tab.click("Remove")
    expect tab.is_visible("No kinds of document yet.")
  })
}

test "a curator sees each category in order, and can change nothing" {
  play(() => {
    ((ann, _), cy) = (invited("ann", :tester), invited("cy").0)
    for name in ["Word 97", "Word 6.0", "ami Pro"] {
      _ = ann.send(Server.catalogue.add(:kind, Wording { name }))
    }

    wording = Wording { name: "Footnotes" }
    id = ann.send(Server.catalogue.add(:feature, wording))
    tab = cy.open_tab("/catalogue")
    expect tab.texts(css("tbody strong")) == ["ami Pro", "Word 6.0", "Word 97"]
    expect not tab.is_visible("Add a kind") and not tab.is_visible("Edit Word 97")
    tab.click("Features")
    expect tab.texts(css("tbody strong")) == ["Footnotes"]

    expect cy.send(Server.catalogue.add(:kind, wording)) fails e and e.kind is :forbidden
    expect cy.send(Server.catalogue.update(id, Edit.of(wording, Wording { name: "Notes" }))) fails e
      and e.kind is :forbidden
    expect cy.send(Server.catalogue.remove(id, Seen.of(wording))) fails e and e.kind is :forbidden
  })
}

test "a term isn't edited or removed from a screen that's out of date" {
  play(() => {
    (ann, _) = invited("ann", :tester)
    (first, second) = (Wording { name: "Notes" }, Wording { name: "Notes", detail: "Text" })
    id = ann.send(Server.catalogue.add(:feature, first))
    _ = ann.send(Server.catalogue.update(id, Edit.of(first, second)))
    expect ann.send(Server.catalogue.update(id, Edit.of(first, Wording {
      name: "Endnotes",
    }))) fails e and e.code == "changed_elsewhere"

    expect ann.send(Server.catalogue.remove(id, Seen.of(first))) fails e
      and e.code == "changed_elsewhere"
  })
}

test "a term that has been renamed isn't edited or removed under its old name" {
  play(() => {
    (ann, _) = invited("ann", :tester)
    first = Wording { name: "Notes" }
    id = ann.send(Server.catalogue.add(:feature, first))
    _ = ann.send(Server.catalogue.update(id, Edit.of(first, Wording { name: "Footnotes" })))
    late = Edit.of(first, Wording { name: "Endnotes" })
    expect ann.send(Server.catalogue.update(id, late)) fails e and e.kind is :not_found
    expect ann.send(Server.catalogue.remove(id, Seen.of(first))) fails e and e.kind is :not_found
    expect ann.send(Server.catalogue.list(:feature)).map(it => copy it.wording.name)
      == ["Footnotes"]
  })
}

test "a rename can change just the capitals, and one to a name that's taken changes nothing" {
  play(() => {
    lab = new_unit()
    (id, _) = (lab.term(:kind, "rtf"), lab.term(:kind, "PDF"))
    was = Wording { name: "rtf" }
    expect lab.ann.send(Server.catalogue.update(id, Edit.of(was, Wording { name: "pdf" }))) fails e
      and e.message == "The catalogue already has “PDF”."
    _ = lab.ann.send(Server.catalogue.update(id, Edit.of(was, Wording { name: "RTF" })))
    expect lab.cy.send(Server.catalogue.list(:kind)).map(it => copy it.wording.name)
      == ["PDF", "RTF"]
  })
}

test "a feature that an entry uses can't be redefined, but its group can change" {
  play(() => {
    lab = new_unit()
    _ = lab.confirmed("A > P > B", kept: ["Footnotes"])
    was = Wording { name: "Footnotes" }
    redefining = Edit.of(was, Wording { ..was, description: "Also endnotes" })
    expect lab.bo.send(Server.catalogue.update(lab.term(:feature, "Footnotes"), redefining)) fails e
      and e.message.contains("An entry uses this")

    tab = lab.bo.open_tab("/catalogue?category=feature")
    tab.click("Edit Footnotes")
    expect tab.is_visible("Entries rely on its name and on its description, so that can't change.")
    expect tab.attribute("Description", "readonly") is not none
    tab.type("Group", "Text")
    tab.click("Save")
    expect lab.cy.send(Server.catalogue.list(:feature)).map(it => copy it.wording)
      == [Wording { ..was, detail: "Text" }]
  })
}

type Part = name | detail | description

table says_what_was_tested(category: Category, part: Part) -> Bool {
  _        | :name        => true
  :program | :detail      => true
  :feature | :description => true
  _        | _            => false
}

test "what was tested is frozen once it's used and replaces the term until then, unlike an aid" {
  play(() => {
    (lab, category, part, is_used) =
      (new_unit(), each(Category.all), each(Part.all), each(true, false))
    if is_used { _ = lab.written("Old > Old > New", kept: ["Old"]) }
    (id, was) = (lab.term(category, "Old"), Wording { name: "Old" })
    now = match part {
      :name => Wording { name: "Other" }
      :detail => Wording { ..was, detail: "Other" }
      :description => Wording { ..was, description: "Other" }
    }

    status = lab.bo.post_call(Server.catalogue.update(id, Edit.of(was, now))).status()
    listed = lab.cy.send(Server.catalogue.list(category))
    under_its_id = listed.first_where(it => it.id == id)?.wording
    if not says_what_was_tested(category, part) {
      expect status == 200 and under_its_id == now
    } else if is_used {
      expect status == 400 and under_its_id == was
    } else {
      expect status == 200 and under_its_id is none and listed.any(it => it.wording == now)
    }
  })
}

test "a name is taken once in each category, however it's typed" {
  play(() => {
    (ann, _) = invited("ann", :tester)
    _ = ann.send(Server.catalogue.add(:kind, Wording { name: "WordStar 4" }))
    expect ann.send(Server.catalogue.add(:kind, Wording { name: " wordstar  4" })) fails e
      and e.message == "The catalogue already has “WordStar 4”."
    _ = ann.send(Server.catalogue.add(:program, Wording { name: "WordStar 4" }))
  })
}

test "a name that's pasted with a no-break space or a soft hyphen isn't a new one" {
  play(() => {
    lab = new_unit()
    _ = lab.term(:kind, "WordStar 4")
    (was, pasted) =
      (Wording { name: "RTF" }, Wording { name: each("WordStar\u{a0}4", "Word\u{ad}Star 4") })
    expect lab.bo.send(Server.catalogue.add(:kind, pasted)) fails e
      and e.message == "The catalogue already has “WordStar 4”."
    expect lab.bo.send(
      Server.catalogue.update(lab.term(:kind, "RTF"), Edit.of(was, pasted))
    ) fails e and e.message == "The catalogue already has “WordStar 4”."
  })
}

test "a tester starts a new server off with common names, which are added once" {
  play(() => {
    ((ann, _), cy) = (invited("ann", :tester), invited("cy").0)
    expect not cy.open_tab("/").is_visible("Add common names")
    expect cy.send(Server.catalogue.add_common()) fails e and e.kind is :forbidden

    _ = ann.send(Server.catalogue.add(:feature, Wording { name: "footnotes" }))
    tab = ann.open_tab("/")
    tab.click("Add common names")
    expect tab.is_visible("I have")
    ann.send(Server.catalogue.add_common())
    terms = cy.send(Server.catalogue.everything())
    expect (terms.kinds.size, terms.programs.size, terms.features.size) == (14, 8, 14)
  })
}

test "each kind shows how many entries use it, and only an unused one can be removed" {
  play(() => {
    lab = new_unit()
    _ = lab.confirmed("WordStar > Word 6 > RTF")
    _ = lab.written("RTF > Writer > PDF")
    _ = lab.term(:kind, "Ami Pro")
    tab = lab.ann.open_tab("/catalogue")
    expect tab.texts(css("tbody strong")) == ["Ami Pro", "PDF", "RTF", "WordStar"]
    expect tab.texts(css("tbody td:nth-child(4)")) == ["0", "1", "2", "1"]
    expect tab.is_visible("Remove Ami Pro") and not tab.is_visible("Remove RTF")
  })
}
