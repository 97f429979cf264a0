// How a report fits a sheet of paper. These tests need a layout, so they run in Chromium.
import test_tabs { BrowserTab, css }
import server/scenarios
import ./main { play }
import ./unit { new_unit }

with scenarios, test_tabs

// Gives a chain whose last step loses Footnotes, as it's printed between the margins of A4.
fn printed(steps: Int, program: Str) -> BrowserTab {
  lab = new_unit()
  for i in 1..steps {
    _ = lab.confirmed("Kind {i - 1} > {program} > Kind {i}", kept: ["Footnotes"])
  }

  _ = lab.confirmed("Kind {steps - 1} > {program} > PDF", lost: ["Footnotes"])
  tab = lab.cy.open_tab(lab.address("Kind 0", "PDF"))
  tab.resize(718, 1_047)
  tab.set_printing(true)
  tab
}

test "a printed chain of seven steps shows what's lost at the last" {
  set_time_limit(2m)
  play(() => {
    tab = printed(7, "WordPerfect 5.1")
    fate = tab.bounding_box(css(".fate"))
    expect tab.texts(css(".fate")) == ["Lost"] and fate.x + fate.width <= 718.0
  })
}

test "nothing runs off the paper, however long the chain or its names" {
  set_time_limit(5m)
  play(() => {
    tab = printed(each(1, 4, 5, 20), each("Word 6", "W".repeat(80)))
    expect not tab.overflows_horizontally(css("html, .scroller, .route"))
  })
}

test "a printed chain tells a disputed step from an untested one, without color" {
  set_time_limit(2m)
  play(() => {
    lab = new_unit()
    _ = lab.confirmed("A > P > B", kept: ["Footnotes", "Tables"])
    _ = lab.confirmed("A > P > B", lost: ["Footnotes"])
    _ = lab.confirmed("B > Q > C", kept: ["Footnotes", "Index", "Tables"])
    tab = lab.cy.open_tab(lab.address("A", "C", ["Tables"]))
    tab.resize(718, 1_047)
    tab.set_printing(true)
    expect tab.is_visible(css(".trails .dot-disputed_here svg"))
    expect tab.texts(css(".trails .dot-untested_here")) == ["?"]
    expect tab.texts(css(".costs h5")) == ["Disputed here", "Not tested here"]
  })
}
