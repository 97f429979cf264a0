// What comes of a name that's typed, and not picked, in the finder or in a part's form.
import test_tabs { BrowserTab, css, wait }
import server/scenarios
import ./bequest { Bequest, part_of }
import ./collection { Part }
import ./collections
import ./main { play }
import ./plans
import ./unit { new_unit }

with scenarios, test_tabs

const targets = "Acceptable targets, best first"

// S goes from A to C in one step, but loses Footnotes.
fn with_shortcut() -> Bequest {
  lab = new_unit()
  _ = lab.term(:feature, "Nested tables")
  for name in ["Text", "OpenDocument text"] { _ = lab.term(:kind, name) }
  Bequest {
    id: lab.cy.send(Server.collections.add("Disks")),
    e1: lab.confirmed("A > P > B", kept: ["Footnotes", "Tables"]),
    e2: lab.confirmed("B > Q > C", kept: ["Footnotes", "Tables"]),
    e3: lab.confirmed("A > S > C", kept: ["Tables"], lost: ["Footnotes"]),
    lab,
  }
}

fn saved_parts(work: Bequest) -> List<Part> { work.shown().parts.map(it => copy it.named.part) }

// ## A part's forms

fn half_filled(work: Bequest) -> BrowserTab {
  tab = work.open()
  tab.click("Add a part")
  for (field, name) in [("Starting kind", "A"), (targets, "C")] {
    tab.type(field, name)
    tab.click(css("[role=option]", text: name))
  }

  tab.type("Number of files", "40")
  tab
}

test "a part keeps a feature whose name was typed in full" {
  set_time_limit(2m)
  play(() => {
    work = with_shortcut()
    tab = half_filled(work)
    tab.type("It must keep", each("Footnotes", "footnotes"))
    if each(true, false) { tab.press("tab") }
    tab.click("Add")
    expect saved_parts(work) == [part_of(work.lab, 40, "A", ["C"], ["Footnotes"])]
    expect tab.texts(css(".leg")) == ["P", "Q"]
  })
}

test "other text stops a part's form, with a message at its field" {
  set_time_limit(2m)
  play(() => {
    work = with_shortcut()
    tab = half_filled(work)
    if each(true, false) {
      tab.type("It must keep", "Voetnoten")
      tab.press("enter")
    } else {
      tab.type("It must keep", "Foot")
      tab.press("tab")
      tab.click("Add")
    }

    expect saved_parts(work).is_empty() and tab.is_focused("It must keep")
    expect tab.texts(css(".feature-picker .field-error"))
      == ["Pick one from the list, or clear this."]
  })
}

test "editing a part takes a typed starting kind or target" {
  set_time_limit(2m)
  play(() => {
    work = with_shortcut()
    id = work.add(40, "A", ["C"], ["Footnotes"])
    tab = work.open()
    tab.click("Edit")
    is_start = each(true, false)
    tab.type(if is_start { "Starting kind" } else { targets }, "B")
    tab.click("Save")
    if is_start {
      expect work.part(id).named.from == "B" and work.chains(id) == [[copy work.e2]]
    } else {
      expect work.part(id).named.targets == ["C", "B"] and work.chains(id) == [[copy work.e1]]
    }
  })
}

// ## The finder

fn finder_tab(work: Bequest) -> BrowserTab { work.lab.cy.open_tab(work.lab.address("A", "C")) }

test "leaving the finder's field takes a full name, and drops other text" {
  play(() => {
    tab = finder_tab(with_shortcut())
    tab.type("It must keep", "Voetnoten")
    tab.press("tab")
    expect tab.value("It must keep") == "" and tab.texts(css(".leg")) == ["S"]
    tab.type("It must keep", "Footnotes")
    tab.press("tab")
    expect tab.value("It must keep") == "" and tab.texts(css(".leg")) == ["P", "Q"]
  })
}

test "a full name wins over a longer one, unless she picks that" {
  play(() => {
    work = with_shortcut()
    tab = finder_tab(work)
    tab.type("It must keep", "Tables")
    if each(true, false) {
      tab.press("enter")
      expect tab.address() == work.lab.address("A", "C", ["Tables"])
    } else {
      tab.click(css("[role=option]", text: "Nested tables"))
      expect tab.address() == work.lab.address("A", "C", ["Nested tables"])
    }

    tab.type("I have", "Text")
    tab.press("enter")
    expect tab.value("I have") == "Text"
  })
}

test "going straight to Save as a plan doesn't save one without the typed feature" {
  play(() => {
    work = with_shortcut()
    tab = finder_tab(work)
    tab.type("It must keep", "Footnotes")

    // The answer to her new question can't come, so the old one stays on the screen.
    tab.set_network(:offline)
    tab.focus("Save as a plan")
    tab.press("enter")
    expect tab.count(css("dialog[open]")) == 0
    tab.set_network(:ok)
    wait(20s)
    tab.click("Save as a plan")
    tab.type("Title", "Letters")
    tab.click("Save")
    expect work.lab.cy.send(Server.plans.list()).map(it => copy it.must_keep) == [["Footnotes"]]
  })
}
