import tasks
import test_tabs { BrowserTab, css, wait }
import server/scenarios
import ./account { signed_in }
import ./bequest { new_bequest }
import ./main { play }
import ./unit { new_unit }
import ./term

with scenarios

test "nobody else can list, open, change or delete a collection, not even an admin" {
  play(() => {
    lab = new_unit()
    id = lab.cy.send(Server.collections.add("Letters"))
    for other in [copy lab.ann, signed_in("admin")] {
      expect other.send(Server.collections.list()).is_empty()
      expect other.send(Server.collections.one(id)) fails e and e.kind is :not_found
      expect other.send(Server.collections.rename(id, Edit.of("Letters", "Mine"))) fails e
        and e.kind is :not_found
      expect other.send(Server.collections.delete(id)) fails e and e.kind is :not_found
    }

    expect lab.cy.send(Server.collections.one(id)).title == "Letters"
  })
}

test "of three collections that are added at once, only one gets the hundredth place" {
  play(() => {
    lab = new_unit()
    adding = Server.collections.add("Letters")
    for _ in 0..99 { _ = lab.cy.send(adding) }
    expect tasks.map_index(3, _ => lab.cy.post_call(adding).status()).sorted() == [200, 400, 400]
    expect lab.cy.send(adding) fails e and e.message.contains("Delete one to make room")
    expect lab.cy.send(Server.collections.list()).size == 100
    _ = lab.ann.send(adding)
  })
}

// ## Through the page

test "a curator creates a collection, renames it, and deletes it after a warning" with test_tabs {
  play(() => {
    lab = new_unit()
    _ = lab.cy.send(Server.collections.add("Older"))
    tab = lab.cy.open_tab("/")
    tab.click("Collections")
    tab.click("New collection")
    tab.type("Title", "Letters")
    tab.click("Create")
    tab.click("Rename")
    expect tab.value("Title") == "Letters"
    tab.type("Title", "The Mulder bequest")
    tab.click("Save")
    tab.click("Collections")
    expect tab.texts(css(".list a")) == ["The Mulder bequest", "Older"]

    tab.click("The Mulder bequest")
    tab.click("Delete")
    expect tab.has_text(css("dialog"), "the record of every run")
    tab.click("Delete it")
    expect tab.texts(css(".list a")) == ["Older"]
  })
}

fn totals_in(tab: BrowserTab) -> List<Text> { tab.texts(css(".totals dd")) }

test "a collection totals its files, and lists the programs that its ready parts need"
    with test_tabs {
  play(() => {
    work = new_bequest()
    ids = work.add_five()
    _ = work.lab.confirmed("A > R > B")  // It's only an alternative, so R isn't needed.
    tab = work.open()
    expect tab.texts(css(".totals dt"))
      == ["Outdated", "Needs nothing", "Ready", "Blocked", "Started", "Finished"]
    expect totals_in(tab) == ["0", "3", "52", "2", "0", "0"]
    expect tab.texts(css(".programs li")) == ["P on MS-DOS", "Q on Linux"]

    work.finish(work.start(ids[0]), "")
    second = work.start(ids[1])
    wait(15s)
    expect totals_in(tab) == ["0", "3", "5", "2", "7", "40"]
    expect tab.texts(css(".programs li")) == ["P on MS-DOS"]

    work.abandon(second, "Not now.")
    work.lab.remove_term(:feature, term.Wording { name: "Charts" })
    wait(15s)
    expect totals_in(tab) == ["2", "3", "12", "0", "0", "40"]
  })
}
