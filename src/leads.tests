import test_tabs { css }
import server/scenarios
import ./main { play }
import ./unit { confirm_as, new_unit, object_as }

with scenarios, test_tabs

test "a curator finds her way by tiles, which count only confirmed conversions" {
  play(() => {
    lab = new_unit()
    _ = lab.written("Ami Pro > Word 6 > RTF")
    tab = lab.cy.open_tab("/")
    expect tab.is_visible("No confirmed conversion fits yet.")
    for conversion in [
      "WordStar > Word 6 > RTF",
      "WordStar > Word 6 > Text",
      "RTF > Writer > PDF",
    ] {
      _ = lab.confirmed(conversion)
    }

    tab.reload()
    expect tab.texts(css(".tile strong")) == ["RTF", "WordStar"]
    expect tab.texts(css(".tile small")) == ["1 confirmed conversion", "2 confirmed conversions"]
    tab.click("WordStar")
    expect tab.value("I have") == "WordStar" and tab.count(css(".tile")) == 3
    expect tab.texts(css(".steps-1 strong")) == ["RTF", "Text"]
    expect tab.texts(css(".steps-2 strong")) == ["PDF"]
    tab.click("PDF")
    expect tab.is_visible("A chain of 2 steps")
  })
}

test "at a dead end she's told which feature stands in the way, and can do without it" {
  play(() => {
    lab = new_unit()
    _ = lab.confirmed("WordStar > Direct > PDF")
    _ = lab.confirmed("WordStar > Word 6 > RTF", kept: ["Bold", "Index", "Tables"])
    _ = lab.confirmed("RTF > Writer > PDF", kept: ["Bold"], lost: ["Tables"])
    tab = lab.cy.open_tab(lab.address("WordStar", "PDF", ["Bold", "Tables"]))
    expect tab.texts(css(".dead-end button")) == ["Do without Tables (2 steps)"]
    expect tab.texts(css(".tile strong")) == ["RTF"]
    tab.click("Do without Tables (2 steps)")
    expect tab.is_visible("A chain of 2 steps that keeps Bold")

    tab.visit(lab.address("WordStar", "PDF", ["Index", "Tables"]))
    tab.click("Show the shortest chain, whatever it loses")
    expect tab.is_visible("A chain of 1 step")

    tab.visit(lab.address("PDF", "WordStar", ["Bold"]))
    expect tab.has_text(css(".dead-end"), "whatever you give up")
    expect tab.count(css(".dead-end button")) == 0
  })
}

test "at a dead end she's shown the entries whose confirmation would open a way" {
  play(() => {
    lab = new_unit()
    _ = lab.confirmed("WordStar > Word 6 > RTF", kept: ["Bold"])
    _ = lab.written("WordStar > Lossy > PDF", lost: ["Bold"])
    doubted = lab.written("WordStar > Doubted > PDF", kept: ["Bold"])
    object_as(lab.bo, doubted)
    needed = lab.written("RTF > Writer > PDF", kept: ["Bold"])
    tab = lab.cy.open_tab(lab.address("WordStar", "PDF", ["Bold"]))
    expect tab.texts(css(".list a")) == ["RTF → PDF"] and tab.count(css(".route")) == 0
    confirm_as(lab.bo, needed)
    test_tabs.wait(15s)
    expect tab.is_visible("A chain of 2 steps that keeps Bold")
  })
}

test "a link that requires a feature which has gone isn't answered as if it didn't" {
  play(() => {
    lab = new_unit()
    _ = lab.confirmed("WordStar > Word 6 > RTF")
    tab = lab.cy.open_tab("{lab.address("WordStar", "RTF")}&keep=gone")
    expect tab.count(css(".route")) == 0
    tab.click("Start again")
    expect tab.is_visible("What have you got?")
  })
}
