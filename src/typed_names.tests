// What comes of a name that's typed, and not picked, in the finder or in a part's form.
import test_tabs { BrowserTab, css, wait }
import unicode
import server/scenarios
import ./bequest { Bequest, bequest_in, part_of }
import ./collection { NamedPart, Part }
import ./main { play }
import ./plans
import ./unit { new_unit, save_plan_by_form }

with scenarios, test_tabs

const targets = "Acceptable targets, best first"

// S goes from A to C in one step, but loses Footnotes.
fn with_shortcut() -> Bequest {
  lab = new_unit()
  _ = lab.term(:feature, "Nested tables")
  for name in ["Text", "OpenDocument text"] { _ = lab.term(:kind, name) }
  bequest_in(lab, [
    lab.confirmed("A > P > B", kept: ["Footnotes", "Tables"]),
    lab.confirmed("B > Q > C", kept: ["Footnotes", "Tables"]),
    lab.confirmed("A > S > C", kept: ["Tables"], lost: ["Footnotes"]),
  ])
}

fn saved_parts(work: Bequest) -> List<Part> { work.shown().parts.map(it => copy it.named.part) }

// ## A part's forms

fn half_filled(work: Bequest) -> BrowserTab {
  tab = work.open()
  tab.click("Add a part")
  for (field, name) in [("Starting kind", "A"), (targets, "C")] {
    tab.type(field, name)
    tab.click(css("[role=option]", text: name))
  }

  tab.type("Number of files", "40")
  tab
}

test "a part keeps a feature whose name was typed in full" {
  set_time_limit(2m)
  play(() => {
    work = with_shortcut()
    tab = half_filled(work)
    tab.type("It must keep", each("Footnotes", "footnotes"))
    if each(true, false) {
      tab.press("tab")
      expect tab.is_focused("Cancel")
    }

    tab.click("Add")
    expect saved_parts(work) == [part_of(work.lab, 40, "A", ["C"], ["Footnotes"])]
    expect tab.texts(css(".leg")) == ["P", "Q"]
  })
}

test "other text stops a part's form, with a message at its field" {
  set_time_limit(2m)
  play(() => {
    work = with_shortcut()
    tab = half_filled(work)
    if each(true, false) {
      tab.type("It must keep", "Voetnoten")
      tab.press("enter")
    } else {
      tab.type("It must keep", "Foot")
      tab.press("tab")
      tab.click("Add")
    }

    expect saved_parts(work).is_empty() and tab.is_focused("It must keep")
    expect tab.texts(css(".feature-picker .field-error"))
      == ["Pick one from the list, or clear this."]
  })
}

test "editing a part takes a typed starting kind or target" {
  set_time_limit(2m)
  play(() => {
    work = with_shortcut()
    id = work.add(40, "A", ["C"], ["Footnotes"])
    tab = work.open()
    tab.click("Edit")
    is_start = each(true, false)
    tab.type(if is_start { "Starting kind" } else { targets }, "B")
    tab.click("Save")
    if is_start {
      expect work.part(id).named.from == "B" and work.chains(id) == [[work.entry(2)]]
    } else {
      expect work.part(id).named.targets == ["C", "B"] and work.chains(id) == [[work.entry(1)]]
    }
  })
}

test "a name that's chosen already isn't taken a second time" {
  set_time_limit(2m)
  play(() => {
    work = with_shortcut()
    _ = work.add(40, "A", ["B"], ["Footnotes"])
    tab = work.open()
    tab.click("Edit")
    tab.type("It must keep", "footnotes")
    expect tab.texts(css("[role=option]")) == ["Footnotes (already chosen)"]
    tab.press("enter")
    tab.type(targets, "B")
    tab.press("tab")
    tab.click("Save")
    expect tab.count(css("dialog[open]")) == 0
    expect saved_parts(work) == [part_of(work.lab, 40, "A", ["B"], ["Footnotes"])]
  })
}

// ## The finder

fn finder_tab(work: Bequest) -> BrowserTab { work.lab.cy.open_tab(work.lab.address("A", "C")) }

test "leaving the finder's field takes a full name, and drops other text" {
  play(() => {
    tab = finder_tab(with_shortcut())
    tab.type("It must keep", "Voetnoten")
    tab.press("tab")
    expect tab.value("It must keep") == "" and tab.texts(css(".leg")) == ["S"]
    tab.type("It must keep", "Footnotes")
    tab.press("tab")
    expect tab.value("It must keep") == "" and tab.texts(css(".leg")) == ["P", "Q"]
  })
}

test "a full name wins over a longer one, unless she picks that" {
  play(() => {
    work = with_shortcut()
    tab = finder_tab(work)
    tab.type("It must keep", "Tables")
    way = each(0..3)
    if way == 1 { tab.press("down") }
    if way == 2 {
      tab.click(css("[role=option]", text: "Nested tables"))
    } else {
      tab.press("enter")
    }

    tab.focus("I have")
    expect tab.address()
      == work.lab.address("A", "C", [if way == 0 { "Tables" } else { "Nested tables" }])
    tab.type("I have", "Text")
    tab.press("enter")
    expect tab.value("I have") == "Text"
  })
}

test "taking a feature out doesn't disturb the one that she's typing" {
  play(() => {
    lab = with_shortcut().lab
    tab = lab.cy.open_tab(lab.address("A", "C", ["Tables"]))
    tab.type("It must keep", "Footnotes")
    tab.click("Remove: Tables")
    tab.click(css("h1"))
    expect tab.address() == lab.address("A", "C", ["Footnotes"])
  })
}

test "going straight to Save as a plan doesn't save one without the typed feature" {
  play(() => {
    work = with_shortcut()
    tab = finder_tab(work)
    tab.type("It must keep", "Footnotes")

    // The answer to her new question can't come, so the old one stays on the screen.
    tab.set_network(:offline)
    tab.focus("Save as a plan")
    tab.press("enter")
    expect tab.count(css("dialog[open]")) == 0
    tab.set_network(:ok)
    wait(20s)
    save_plan_by_form(tab)
    expect work.lab.cy.send(Server.plans.list()).map(it => copy it.must_keep) == [["Footnotes"]]
  })
}

// ## Any text, in any picker

// Some are within a longer name that comes before them in the catalogue. None begins with two
// letters that are a name themselves.
const names: List<Text> = ["Open text, 2", "Text", "Open text", "Old Zoë-1", "Zoë-1"]

type Picker = start | target | feature
type Spelling = as_saved | capitals | spaced | cut_short | misspelled
type Ending = enter | escape_and_enter | tab | click_away
type Which = Int where 0 <= it < 5

data Typing { picker: Picker, which: Which, spelling: Spelling, ending: Ending }

fn Typing.text(self) -> Text {
  name = names[@which]
  match @spelling {
    :as_saved => name
    :capitals => unicode.upper(name)
    :spaced => " {name} "
    :cut_short => name.first_bytes(2)
    :misspelled => "{name}q"
  }
}

fn Typing.is_in_full(self) -> Bool { @spelling is not :cut_short | :misspelled }

// Enter picks the highlighted option, so that only leaves text unpicked if there's none.
fn Typing.end(self, tab: BrowserTab, elsewhere: Str) {
  match @ending {
    :enter | :escape_and_enter => {
      if @ending == :escape_and_enter or @spelling == :cut_short { tab.press("escape") }
      tab.press("enter")
    }
    :tab => tab.press("tab")
    :click_away => tab.click(elsewhere)
  }
}

// Every name is both a kind and a feature.
fn with_names() -> Bequest {
  work = with_shortcut()
  for name in names {
    _ = (work.lab.term(:kind, name), work.lab.term(:feature, name))
  }

  work
}

// What the names are for each picker, after she has typed one in full.
fn Typing.applied_to(self, chosen: [List<Text>]) -> List<List<Text>> {
  var after: List<List<Text>> = chosen
  edit list = after[Int(@picker)]
  if @picker == :start { list.clear() }
  if not list.has(names[@which]) { list.push(names[@which]) }
  after
}

// She edits a part that has the `chosen` names. This returns those that it should then have.
fn Typing.try_on_part(self, tab: BrowserTab, chosen: [List<Text>]) -> List<List<Text>> {
  field = ["Starting kind", targets, "It must keep"][Int(@picker)]
  tab.click("Edit")
  tab.type(field, @text())
  @end(tab, elsewhere: "Save")
  if tab.count(css("dialog[open]")) > 0 { tab.click("Save") }
  if @is_in_full() { return @applied_to(chosen) }
  expect tab.count(css("dialog .field-error")) == 1
  expect tab.value(field) == @text() and tab.attribute(field, "aria-invalid") == "true"
  tab.press_in("Cancel", "enter")
  chosen
}

test "a part is saved with just what its form shows, or else isn't saved" (typings: [Typing; 4]) {
  set_time_limit(5m)
  play(() => {
    work = with_names()
    id = work.add(40, "A", ["Text"], ["Text"])
    var chosen: List<List<Text>> = [["A"], ["Text"], ["Text"]]
    tab = work.open()
    for typing in typings {
      chosen = typing.try_on_part(tab, chosen)
      NamedPart { from, targets: to, must_keep, .. } = work.part(id).named
      expect [[from], to, must_keep] == chosen
    }
  })
}

// A field that's cleared and filled again moves to the end of the address.
fn query_of(address: Str) -> List<Text> {
  address[2..].split('&').list().map(it => Text(it)).sorted()
}

test "the finder answers just the question that its fields show" (typings: [Typing; 3]) {
  set_time_limit(5m)
  play(() => {
    lab = with_names().lab
    var chosen: List<List<Text>> = [["A"], ["C"], ["Text"]]
    tab = lab.cy.open_tab(lab.address("A", "C", ["Text"]))
    for typing in typings {
      tab.type(["I have", "I want", "It must keep"][Int(typing.picker)], typing.text())
      typing.end(tab, elsewhere: css("h1"))
      if typing.is_in_full() {
        if typing.picker == :target { chosen[1].clear() }
        chosen = typing.applied_to(chosen)
      } else {
        tab.click(css("h1"))
      }

      (from, to) = (chosen[0][0], chosen[1][0])
      expect query_of(tab.address()) == query_of(lab.address(from, to, chosen[2].map(it => it[..])))
      expect ["I have", "I want", "It must keep"].map(it => tab.value(it))
        == [copy from, copy to, ""]
    }
  })
}
