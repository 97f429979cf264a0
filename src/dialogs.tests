// What all the dialogs that have a form do alike.
import test_tabs { css, wait }
import server/scenarios
import ./account { signed_in }
import ./bequest { Bequest, with_run }
import ./main { play }
import ./people
import ./plans

with scenarios, test_tabs

// All that these dialogs could change.
fn saved(work: Bequest) -> Text {
  people = signed_in("admin").send(Server.people.list())
  "{work.shown()} {work.lab.cy.send(Server.plans.list())} {work.lab.outage("P") else ""} {people}"
}

test "Cancel and Escape close a dialog, and save nothing that was typed" {
  play(() => {
    (work, _, _) = with_run()
    (lab, before) = (work.lab, saved(work))
    (tab, opener, fields): (test_tabs.BrowserTab, Str, List<Str>) = match each(0..6) {
      0 => (work.open(), "Rename", ["Title"])
      1 => (work.open(), "Finish", ["Note (optional)"])
      2 => (work.open(), "Abandon", ["Reason"])
      3 => (lab.cy.open_tab(lab.address("A", "C")), "Save as a plan", ["Title"])
      4 => (lab.ann.open_tab("/catalogue?category=program"), "Mark out of use: P", ["Reason"])
      else =>
        (signed_in("admin").open_tab("/people"), "Invite someone", ["Their name", "Their email"])
    }

    for is_by_key in [false, true] {
      tab.click(opener)
      for field in fields {
        expect tab.value(field) != "di@example.com"
        tab.type(field, "di@example.com")
      }

      if is_by_key { tab.press("escape") } else { tab.click("Cancel") }
      expect tab.count(css("dialog")) == 0
      wait(15s)
      expect saved(work) == before
    }
  })
}
