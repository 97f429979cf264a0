import calls { Seen }
import tasks
import test_tabs { BrowserTab, css, wait }
import server/scenarios { anonymous, kill, start }
import ./entry_form { FormFinding }
import ./main { play }
import ./term { Wording }
import ./unit { Unit, change_method, new_unit, pick }
import ./catalogue
import ./entries

with scenarios

test "an entry is written once, even if it's sent again after the server is killed" {
  play(() => {
    lab = new_unit()
    filled = lab.form("WordStar > Word 6 > RTF", kept: ["Footnotes"], lost: ["Tables"])
    same_call = lab.ann.with_header("idempotency-key", "k1")
    id = same_call.send(Server.writing.add(filled))
    kill()
    start([])
    expect same_call.send(Server.writing.add(filled)) == id
    expect lab.cy.send(Server.writing.form(id)) == filled
    expect lab.cy.send(Server.catalogue.list(:program))[0].uses == 1
  })
}

test "a curator or a visitor can't write or edit an entry" {
  play(() => {
    lab = new_unit()
    (id, filled) = (lab.written("WordStar > Word 6 > RTF"), lab.form("RTF > Word 97 > Word"))
    expect lab.cy.send(Server.writing.add(filled)) fails e and e.message.contains("Only testers")
    expect lab.cy.send(Server.writing.update(id, Edit.of(filled, filled))) fails e
      and e.message.contains("Only testers")
    expect anonymous().send(Server.writing.add(filled)) fails e and e.kind is :signed_out
    expect anonymous().send(Server.writing.form(id)) fails e and e.kind is :signed_out
  })
}

test "a form that makes no sense is refused, and says why" {
  play(() => {
    lab = new_unit()
    good = lab.form("WordStar > Word 6 > RTF", kept: ["Footnotes"])
    also_lost = FormFinding { ..good.findings[0], outcome: :lost }
    mistakes = [
      (EntryForm { ..good, to_id: good.from_id }, "Choose a different kind"),
      (EntryForm { ..good, from_id: none }, "Choose a kind"),
      (EntryForm { ..good, to_id: good.program_id }, "Choose a kind"),
      (EntryForm { ..good, program_id: good.to_id }, "Choose a program"),
      (EntryForm { ..good, findings: good.findings + [also_lost] }, "just one result"),
    ]

    for (filled, message) in mistakes {
      expect lab.ann.send(Server.writing.add(filled)) fails e and e.message.contains(message)
    }
  })
}

test "an edit doesn't overwrite one that was saved meanwhile" {
  play(() => {
    lab = new_unit()
    id = lab.written("WordStar > Word 6 > RTF")
    was = lab.ann.send(Server.writing.form(id))
    change_method(lab.bo, id, "Bo's way.")
    late = Edit.of(was, EntryForm { ..was, method: "Ann's way." })
    expect lab.ann.send(Server.writing.update(id, late)) fails e and e.code == "changed_elsewhere"
    expect lab.ann.send(Server.writing.form(id)).method == "Bo's way."
  })
}

test "a term that an entry uses can be described, but not renamed or removed" {
  play(() => {
    lab = new_unit()
    _ = lab.written("WordStar > Word 6 > RTF", kept: ["Footnotes"])
    (id, was) = (lab.term(:feature, "Footnotes"), Wording { name: "Footnotes" })
    renaming = Server.catalogue.update(id, Edit.of(was, Wording { name: "Formulas" }))
    expect lab.bo.send(renaming) fails e and e.message.contains("An entry uses this")
    expect lab.bo.send(Server.catalogue.remove(id, Seen.of(was))) fails e
      and e.message.contains("An entry uses this")
    _ = lab.bo.send(Server.catalogue.update(id, Edit.of(was, Wording { ..was, detail: "Text" })))

    program = Wording { name: "Word 6" }
    moving = Edit.of(program, Wording { ..program, detail: "Macintosh" })
    expect lab.bo.send(Server.catalogue.update(lab.term(:program, "Word 6"), moving)) fails e
      and e.message.contains("An entry uses this")
  })
}

test "if a kind is removed as an entry that names it is written, just one of them succeeds" {
  play(() => {
    simulate(only: [], () => {
      lab = new_unit()
      filled = lab.form("WordStar > Word 6 > RTF")
      removing = Server.catalogue.remove(lab.term(:kind, "RTF"), Seen.of(Wording { name: "RTF" }))
      (written, removed) = tasks.all(
        () => lab.ann.post_call(Server.writing.add(filled)).status(),
        () => lab.bo.post_call(removing).status(),
      )

      targets = lab.cy.send(Server.entries.list()).map(it => copy it.to)
      kinds = lab.cy.send(Server.catalogue.list(:kind)).map(it => copy it.wording.name)
      if written == 200 {
        expect removed == 400 and targets == ["RTF"] and kinds == ["RTF", "WordStar"]
      } else {
        expect (written, removed) == (400, 200) and targets.is_empty() and kinds == ["WordStar"]
      }
    })
  })
}

// ## Through the page

// Opens the form for Ann, and fills it in.
fn filled_in(lab: Unit) -> BrowserTab {
  _ = lab.form("WordStar > Word 6 > RTF", kept: ["Bold", "Footnotes", "Index", "Tables"])
  tab = lab.ann.open_tab("/entries")
  tab.click("Write an entry")
  pick(tab, "Starting kind", "WordStar")
  pick(tab, "Program", "Word 6")
  pick(tab, "Resulting kind", "RTF")
  tab.type("How you did it", "File, Save As.")
  for mark in ["Index: Kept", "Bold: Kept", "Tables: Kept", "Tables: Lost"] { tab.click(mark) }
  tab.type("Remark on Tables", "They become tabs.")
  tab.click("Index: Not tested")
  tab
}

test "a tester writes an entry once, whatever the network does" with test_tabs {
  play(() => {
    lab = new_unit()
    tab = filled_in(lab)
    tab.set_network(each(:ok, :lost_request(1), :lost_reply(1)))
    tab.click("Save entry")
    wait(45s)
    expect tab.texts(css("h1")) == ["WordStar → RTF"] and tab.is_visible("File, Save As.")
    expect tab.texts(css(".kept li")) == ["Bold"]
    expect tab.texts(css(".lost li")) == ["Tables They become tabs."]
    expect tab.is_visible("Not tested: Footnotes, Index")
    expect lab.cy.send(Server.entries.list()).size == 1
  })
}

test "a mistake is explained, and what was entered lasts through a reload" with test_tabs {
  play(() => {
    tab = filled_in(new_unit())
    pick(tab, "Resulting kind", "WordStar")
    tab.click("Save entry")
    expect tab.is_visible("Choose a different kind from the one that you started with.")
    wait(5s)
    tab.reload()
    expect tab.value("Program") == "Word 6" and tab.value("Remark on Tables") == "They become tabs."
    expect tab.attribute("Tables: Lost", "aria-pressed") == "true"
  })
}

test "a tester is warned what an edit will cost, and then makes it" with test_tabs {
  play(() => {
    lab = new_unit()
    id = lab.confirmed("WordStar > Word 6 > RTF", kept: ["Bold", "Tables"])
    tab = lab.bo.open_tab("/entries/{id}/edit")
    expect tab.has_text(css("main"), "takes it out of chains")
    expect tab.has_text(css("main"), "never be able to confirm it")
    expect tab.value("Starting kind") == "WordStar"
    tab.click("Bold: Lost")
    tab.click("Save changes")
    expect tab.texts(css(".kept li")) == ["Tables"] and tab.is_visible("Unconfirmed")
  })
}

test "two testers edit different parts at once, and neither's change is lost" with test_tabs {
  play(() => {
    lab = new_unit()
    id = lab.written("WordStar > Word 6 > RTF", kept: ["Bold"])
    tab = lab.ann.open_tab("/entries/{id}/edit")
    tab.click("Bold: Lost")
    change_method(lab.bo, id, "Bo's way.")
    wait(15s)
    tab.click("Save changes")
    expect tab.address().ends_with("/edit") and tab.value("How you did it") == "Bo's way."
    tab.click("Save changes")
    expect tab.texts(css(".lost li")) == ["Bold"] and tab.texts(css(".method")) == ["Bo's way."]
  })
}

test "Cancel throws away what was entered" with test_tabs {
  play(() => {
    tab = filled_in(new_unit())
    tab.click("Cancel")
    tab.click("Write an entry")
    expect tab.value("How you did it") == "" and not tab.is_visible("Remark on Tables")
  })
}

test "a feature that's removed while she writes doesn't keep her from saving" with test_tabs {
  play(() => {
    lab = new_unit()
    tab = filled_in(lab)
    bold = Seen.of(Wording { name: "Bold" })
    lab.bo.send(Server.catalogue.remove(lab.term(:feature, "Bold"), bold))
    wait(15s)
    tab.click("Save entry")
    expect tab.texts(css("h1")) == ["WordStar → RTF"]
    expect lab.cy.send(Server.entries.list()).map(it => (it.kept, it.lost)) == [(0, 1)]
  })
}

test "a feature that's renamed while she writes doesn't take over her mark" with test_tabs {
  play(() => {
    lab = new_unit()
    tab = filled_in(lab)
    renaming = Edit.of(Wording { name: "Bold" }, Wording { name: "Formulas" })
    _ = lab.bo.send(Server.catalogue.update(lab.term(:feature, "Bold"), renaming))
    wait(each(0s, 15s))
    tab.click("Save entry")
    expect tab.texts(css("h1")) == ["WordStar → RTF"] and tab.count(css(".kept li")) == 0
    expect tab.is_visible("Not tested: Footnotes, Formulas, Index")
  })
}

test "a program that's moved to another machine while she writes has to be chosen again"
    with test_tabs {
  play(() => {
    lab = new_unit()
    tab = filled_in(lab)
    moving = Edit.of(Wording { name: "Word 6" }, Wording { name: "Word 6", detail: "Macintosh" })
    _ = lab.bo.send(Server.catalogue.update(lab.term(:program, "Word 6"), moving))
    wait(15s)
    tab.click("Save entry")
    expect lab.cy.send(Server.entries.list()).is_empty()
    expect tab.is_visible("Choose a program that's in the catalogue.")
    pick(tab, "Program", "Word 6")
    tab.click("Save entry")
    expect tab.is_visible("With Word 6, on Macintosh")
  })
}

test "she's told of a mark that won't be saved, and can make it again" with test_tabs {
  play(() => {
    lab = new_unit()
    tab = filled_in(lab)
    expect tab.count(css("form .alert")) == 0
    renaming = Edit.of(Wording { name: "Tables" }, Wording { name: "Text tables" })
    _ = lab.bo.send(Server.catalogue.update(lab.term(:feature, "Tables"), renaming))
    wait(15s)
    if each(false, true) { tab.reload() }
    expect tab.has_text(css("form"), "won't be saved. Your remark was “They become tabs.”")
    tab.click("Text tables: Lost")
    tab.click("Save entry")
    expect tab.texts(css(".lost li")) == ["Text tables"]
  })
}

test "a feature that's redefined while she writes loses her mark, and she's told" with test_tabs {
  play(() => {
    lab = new_unit()
    tab = filled_in(lab)
    redefining =
      Edit.of(Wording { name: "Bold" }, Wording { name: "Bold", description: "Or italic" })
    _ = lab.bo.send(Server.catalogue.update(lab.term(:feature, "Bold"), redefining))
    wait(15s)
    expect tab.has_text(css("form"), "redefined or removed, so that mark won't be saved.")
    tab.click("Save entry")
    expect tab.is_visible("Not tested: Bold, Footnotes, Index")
  })
}
