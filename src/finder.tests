import test_tabs { BrowserTab, css, wait }
import server/scenarios
import ./main { play }
import ./unit { change_method, confirm_as, new_unit, object_as, pick, restore_as, withdraw_as }
import ./catalogue
import ./writing

with scenarios

test "the shortest chain is passed over if it loses a feature, or wasn't tested for it" {
  play(() => {
    lab = new_unit()
    _ = lab.confirmed("WordStar > Direct > PDF", kept: ["Bold"], lost: ["Footnotes"])
    _ = lab.confirmed("WordStar > Word 6 > RTF", kept: ["Bold", "Footnotes", "Tables"])
    _ = lab.confirmed("RTF > Writer > PDF", kept: ["Bold", "Footnotes", "Tables", "Index"])
    expect lab.programs("WordStar", "PDF") == ["Direct"]
    expect lab.programs("WordStar", "PDF", ["Bold"]) == ["Direct"]
    expect lab.programs("WordStar", "PDF", ["Bold", "Footnotes"]) == ["Word 6, Writer"]
    expect lab.programs("WordStar", "PDF", ["Tables"]) == ["Word 6, Writer"]
    expect lab.programs("WordStar", "PDF", ["Index"]).is_empty()
    expect lab.programs("PDF", "WordStar").is_empty()
  })
}

test "an entry is in chains only while it's confirmed" {
  play(() => {
    lab = new_unit()
    _ = lab.confirmed("WordStar > Word 6 > RTF")
    _ = lab.confirmed("RTF > Writer > PDF")
    id = lab.written("WordStar > Direct > PDF")
    expect lab.programs("WordStar", "PDF") == ["Word 6, Writer"]
    for change in 0..3 {
      confirm_as(lab.bo, id)
      expect lab.programs("WordStar", "PDF") == ["Direct"]
      match change {
        0 => change_method(lab.ann, id, "Another way.")
        1 => object_as(lab.bo, id)
        else => withdraw_as(lab.ann, id)
      }

      expect lab.programs("WordStar", "PDF") == ["Word 6, Writer"]
    }

    restore_as(lab.ann, id)
    expect lab.programs("WordStar", "PDF") == ["Word 6, Writer"]
  })
}

test "of equally short chains, the one that preserves the most to the end comes first" {
  play(() => {
    lab = new_unit()
    _ = lab.confirmed("WordStar > Promising > RTF", kept: ["Tables", "Index", "Bold"])
    _ = lab.confirmed("WordStar > Modest > RTF", kept: ["Footnotes", "Bold"])
    _ = lab.confirmed("RTF > Writer > PDF", kept: ["Footnotes", "Bold"], lost: ["Tables"])
    expect lab.programs("WordStar", "PDF") == ["Modest, Writer", "Promising, Writer"]
  })
}

test "a feature that's added later is unknown, and not preserved" {
  play(() => {
    lab = new_unit()
    _ = lab.confirmed("WordStar > Word 6 > RTF", kept: ["Bold"])
    _ = lab.term(:feature, "Macros")
    expect lab.reports("WordStar", "RTF")[0].trails.map(it => it.fate) == [:preserved, :unknown]
  })
}

test "a question that makes no sense gets no chain" {
  play(() => {
    lab = new_unit()
    _ = lab.confirmed("WordStar > Word 6 > RTF", kept: ["Bold"])
    good = lab.question("WordStar", "RTF")
    expect lab.cy.send(Server.finder.ask(Question { ..good, to_id: good.from_id })) is :same_kind
    expect lab.cy.send(Server.finder.ask(Question { ..good, must_keep: ["gone"] })) is :outdated
    expect lab.cy.send(Server.finder.ask(Question { ..good, to_id: "gone" })) is :outdated
  })
}

// ## Through the page

// Each row of the drawing, as its name, its marks and its fate.
fn drawing(tab: BrowserTab) -> List<Text> {
  width = tab.count(css(".trails thead th"))
  cells = tab.texts(css(".trails tbody th, .trails .sr-only, .trails .fate"))
  cells.chunks(width).map(row => row.join(" | "))
}

test "a curator sees what's lost at each step, and what's left at the end" with test_tabs {
  play(() => {
    lab = new_unit()
    _ = lab.confirmed("WordStar > Direct > PDF", lost: ["Footnotes"])
    _ = lab.confirmed(
      "WordStar > Word 6 > RTF",
      kept: ["Bold", "Footnotes", "Images", "Styles"],
      lost: ["Index", "Tabs"],
    )
    _ = lab.confirmed("RTF > Writer > PDF", kept: ["Bold", "Footnotes", "Index", "Tables"], lost: [
      "Links", "Styles", "Tabs",
    ])
    _ = lab.term(:feature, "Macros")
    tab = lab.cy.open_tab("/")
    pick(tab, "I have", "words")
    pick(tab, "I want", "PDF")
    expect tab.is_visible("A chain of 1 step")
    pick(tab, "It must keep", "Footnotes")
    if each(false, true) { tab.reload() }

    expect tab.is_visible("A chain of 2 steps that keeps Footnotes")
    expect tab.texts(css(".route > *")) == ["WordStar", "Word 6", "RTF", "Writer", "PDF"]
    expect drawing(tab) == [
      "Footnotes Required | Kept | Kept | Preserved",
      "Bold | Kept | Kept | Preserved",
      "Images | Kept | Not tested here | Unknown",
      "Tables | Not tested here | Kept here, if it got this far | Unknown",
      "Index | Lost here | Already lost | Lost",
      "Links | Not tested here | Lost here | Lost",
      "Styles | Kept | Lost here | Lost",
      "Tabs | Lost here | Already lost | Lost",
    ]
    expect tab.is_visible("Unknown, as no step was tested for them: Macros.")
    expect tab.texts(css(".step:nth-child(1) .lost-here li")) == ["Index", "Tabs"]
    expect tab.texts(css(".step:nth-child(1) .untested-here li")) == ["Links", "Tables"]
    expect tab.texts(css(".step:nth-child(2) .lost-here li")) == ["Links", "Styles"]
    expect tab.texts(css(".step:nth-child(2) .untested-here li")) == ["Images"]
    expect tab.texts(css(".method"))[1] == "Open it in Writer, and save it as PDF."
    expect tab.texts(css(".signatures"))
      .all(it => it.starts_with("Tested by Ann. Confirmed by Bo,"))
  })
}

test "a disputed step is marked as that, and the feature ends as unknown or lost" with test_tabs {
  play(() => {
    lab = new_unit()
    _ = lab.confirmed("WordStar > Word 6 > RTF", kept: ["Bold", "Footnotes", "Styles"])
    _ = lab.confirmed("WordStar > Word 6 > RTF", lost: ["Footnotes", "Index", "Styles"])
    _ = lab.confirmed("RTF > Writer > PDF", kept: ["Bold", "Footnotes", "Index"], lost: ["Styles"])
    tab = lab.cy.open_tab(lab.address("WordStar", "PDF", ["Bold"]))
    expect drawing(tab) == [
      "Bold Required | Kept | Kept | Preserved",
      "Footnotes | Disputed here | Kept here, if it got this far | Unknown",
      "Index | Not tested here | Kept here, if it got this far | Unknown",
      "Styles | Disputed here | Lost here | Lost",
    ]
    expect tab.texts(css(".step:nth-child(1) .disputed-here li")) == ["Footnotes", "Styles"]
    expect tab.texts(css(".step:nth-child(1) .lost-by-others li")) == ["Index"]
    expect tab.count(css(".step:nth-child(2) .disputed-here")) == 0
  })
}

test "a chain leaves a curator's open screen when one of its entries is edited" with test_tabs {
  play(() => {
    lab = new_unit()
    _ = lab.confirmed("WordStar > Word 6 > RTF", kept: ["Bold"])
    id = lab.confirmed("WordStar > Word 97 > RTF")
    tab = lab.cy.open_tab(lab.address("WordStar", "RTF"))
    expect tab.has_text(css("main"), "2 chains are this short")
    tab.click("Alternative 1")
    expect tab.texts(css(".leg")) == ["Word 97"]
    change_method(lab.ann, id, "Another way.")
    wait(15s)
    expect tab.texts(css(".leg")) == ["Word 6"] and not tab.is_visible("Alternative 1")
  })
}

test "of many equally short chains, the best five are offered" with test_tabs {
  play(() => {
    lab = new_unit()
    for i in 1..=6 { _ = lab.confirmed("WordStar > Word {i} > RTF") }
    _ = lab.confirmed("WordStar > Word 7 > RTF", kept: ["Bold"])
    tab = lab.cy.open_tab(lab.address("WordStar", "RTF"))
    expect tab.has_text(css("main"), "These 5 preserve the most of the 7")
    expect tab.count(css("[role=tab]")) == 5 and tab.texts(css(".leg")) == ["Word 7"]
  })
}

test "a curator is warned if another confirmed test of a step disagrees" with test_tabs {
  play(() => {
    lab = new_unit()
    _ = lab.confirmed("WordStar > Word 6 > RTF", kept: ["Bold", "Tables"])
    _ = lab.confirmed("RTF > Writer > PDF", kept: ["Bold", "Tables"])
    _ = lab.written("RTF > Writer > PDF", lost: ["Tables"])
    tab = lab.cy.open_tab(lab.address("WordStar", "PDF", ["Tables"]))
    expect tab.count(css(".alert")) == 0
    for _ in 0..2 { _ = lab.confirmed("RTF > Writer > PDF", lost: ["Bold"]) }
    wait(15s)
    expect tab.has_text(css(".alert"), "Another confirmed test of step 2 disagrees about Bold.")
  })
}

test "a kind is found by its extension, and a step has its machine and its remarks" with test_tabs {
  play(() => {
    lab = new_unit()
    lab.ann.send(Server.catalogue.add_common())
    var filled =
      lab.form("Ami Pro document > Word 97 > PDF/A", kept: ["Footnotes"], lost: ["Tables"])
    filled.findings[0].remark = "Renumbered."
    filled.findings[1].remark = "They become tabs."
    id = lab.ann.send(Server.writing.add(filled))
    confirm_as(lab.bo, id)

    tab = lab.cy.open_tab("/")
    pick(tab, "I have", ".SAM")
    pick(tab, "I want", ".pdf")
    expect tab.is_visible("Ami Pro document → PDF/A, on Windows 98")
    expect tab.texts(css(".remarked li")) == ["Footnotes: Renumbered."]
    expect tab.texts(css(".lost-here li")) == ["Tables: They become tabs."]
    tab.click("Entry for step 1")
    expect tab.address() == "/entries/{id}" and tab.is_visible("With Word 97, on Windows 98")
  })
}

test "the alternative that she chose stays on her screen when a better one is confirmed"
    with test_tabs {
  play(() => {
    lab = new_unit()
    _ = lab.confirmed("WordStar > Word 6 > RTF", kept: ["Bold"])
    _ = lab.confirmed("WordStar > Word 97 > RTF")
    tab = lab.cy.open_tab(lab.address("WordStar", "RTF"))
    tab.click("Alternative 1")
    _ = lab.confirmed("WordStar > Writer > RTF", kept: ["Bold", "Tables"])
    wait(15s)
    expect tab.texts(css(".leg")) == ["Word 97"]
    expect tab.texts(css("[role=tab][aria-selected=true]")) == ["Alternative 2"]
  })
}

// Colleagues confirm another chain that keeps so many features, or edit one of the earlier ones.
type Change = add(features: Few) | spoil(Few)
type Few = Int where 0 <= it <= 3

test "she sees the chain that she chose while it's offered, and otherwise the best" (
  chosen: Few,
  changes: [Change; 3],
) with test_tabs {
  set_time_limit(5m)
  play(() => {
    (lab, features) = (new_unit(), ["Bold", "Index", "Tables"])
    ids = List.filled_by(4, i => lab.confirmed("WordStar > Word {i} > RTF", kept: features[..i]))
    tab = lab.cy.open_tab(lab.address("WordStar", "RTF"))
    mine = copy lab.programs("WordStar", "RTF")[chosen]
    tab.click("Alternative 1")  // so that going back to the first is a choice too
    tab.click(if chosen == 0 { "Recommended" } else { "Alternative {chosen}" })
    for i, change in changes {
      match change {
        :add(count) => _ = lab.confirmed("WordStar > Writer {i} > RTF", kept: features[..count])
        :spoil(at) => change_method(lab.ann, ids[at], "Another way.")
      }

      wait(15s)
      offered = lab.programs("WordStar", "RTF")
      expect tab.texts(css(".leg")) == [if offered.has(mine) { copy mine } else { copy offered[0] }]
    }
  })
}
