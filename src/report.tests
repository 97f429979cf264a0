// How a report fits a sheet of paper. These tests need a layout, so they run in Chromium.
import test_tabs { BrowserTab, css }
import server/scenarios
import ./bequest { new_bequest, with_run }
import ./main { play }
import ./required_text { Outage }
import ./unit { new_unit, withdraw_as }

with scenarios, test_tabs

// Gives a chain whose last step loses Footnotes, as it's printed between the margins of A4.
fn printed(steps: Int, program: Str) -> BrowserTab {
  lab = new_unit()
  for i in 1..steps {
    _ = lab.confirmed("Kind {i - 1} > {program} > Kind {i}", kept: ["Footnotes"])
  }

  _ = lab.confirmed("Kind {steps - 1} > {program} > PDF", lost: ["Footnotes"])
  tab = lab.cy.open_tab(lab.address("Kind 0", "PDF"))
  tab.resize(718, 1_047)
  tab.set_printing(true)
  tab
}

test "a printed chain of seven steps shows what's lost at the last" {
  set_time_limit(2m)
  play(() => {
    tab = printed(7, "WordPerfect 5.1")
    fate = tab.bounding_box(css(".fate"))
    expect tab.texts(css(".fate")) == ["Lost"] and fate.x + fate.width <= 718.0
  })
}

test "nothing runs off the paper, however long the chain or its names" {
  set_time_limit(5m)
  play(() => {
    tab = printed(each(1, 4, 5, 20), each("Word 6", "W".repeat(80)))
    expect not tab.overflows_horizontally(css("html, .scroller, .route"))
  })
}

test "a printed chain tells a disputed step from an untested one, without color" {
  set_time_limit(2m)
  play(() => {
    lab = new_unit()
    _ = lab.confirmed("A > P > B", kept: ["Footnotes", "Tables"])
    _ = lab.confirmed("A > P > B", lost: ["Footnotes"])
    _ = lab.confirmed("B > Q > C", kept: ["Footnotes", "Index", "Tables"])
    tab = lab.cy.open_tab(lab.address("A", "C", ["Tables"]))
    tab.resize(718, 1_047)
    tab.set_printing(true)
    expect tab.is_visible(css(".trails .dot-disputed_here svg"))
    expect tab.texts(css(".trails .dot-untested_here")) == ["?"]
    expect tab.texts(css(".costs h5")) == ["Disputed here", "Not tested here"]
  })
}

test "a printed collection has its chains, runs and doubts in full, though they're folded on screen" {
  set_time_limit(2m)
  play(() => {
    (work, _, _) = with_run()
    work.abandon(work.start(work.add(5, "B", ["C"])), "Not now.")
    _ = work.lab.confirmed("A > P > B", lost: ["Footnotes"])
    tab = work.open()
    expect tab.texts(css(".steps h4")).is_empty()
    tab.resize(718, 1_047)
    tab.set_printing(true)
    expect tab.texts(css(".steps h4")) == ["1. P", "2. Q", "1. Q", "1. Q"]
    expect tab.texts(css(".doubts li"))
      == ["Step 1, P: another confirmed test of it loses Footnotes."]
    expect tab.texts(css(".end-fate")) == ["Recorded", "Today", "At the end", "Recorded", "Today"]
    expect tab.texts(css(".fate"))[..2] == ["Preserved", "Unknown"]
    expect tab.texts(css("main button")).is_empty()
  })
}

test "what's folded is drawn for paper, and not when she opens the collection again" {
  play(() => {
    (work, _, _) = with_run()
    tab = work.open()
    for _ in 0..2 {
      expect tab.count(css(".steps")) == 0
      tab.set_printing(true)
      expect tab.texts(css(".steps h4")) == ["1. P", "2. Q"]
      tab.set_printing(false)
      tab.click("Open this run")
      tab.back()
    }
  })
}

test "nothing of a collection runs off the paper, however long its chains or its names" {
  set_time_limit(5m)
  play(() => {
    (work, steps, long) = (new_bequest(), each(4, 20), "W".repeat(77))
    ids = List.filled_by(steps, i => {
      work.lab.confirmed("{long} {i} > {long} > {long} {i + 1}", kept: [long])
    })

    part_ids = List.filled_by(2, _ => work.add(1_000_000, "{long} 0", ["{long} {steps}"], [long]))
    work.finish(work.start(part_ids[0]), entry.Comment.of("W".repeat(1_000)) else panic("it fits"))
    _ = work.lab.confirmed("{long} 0 > Other > {long} 1", kept: [long])
    withdraw_as(work.lab.ann, ids[0])
    work.lab.mark(long, Outage.of("W".repeat(200)) else panic("it fits"))
    tab = work.open()
    tab.resize(718, 1_047)
    tab.set_printing(true)
    expect tab.count(css(".trails")) == 2
    expect tab.texts(css(".alert.outage")).size == steps - 1
    expect tab.is_visible(css(".programs .outage"))
    expect not tab.overflows_horizontally(css("html, .part, .scroller, .route, .fate, .totals dd"))
  })
}
