import calls { Edit }
import test_tabs { css }
import server/scenarios
import ./main { play }
import ./unit { edit_as, new_unit, withdraw_as }
import ./writing

with scenarios, test_tabs

test "the table has each entry's counts and status, and can be searched" {
  play(() => {
    lab = new_unit()
    tab = lab.cy.open_tab("/entries")
    expect tab.is_visible("Nobody has written an entry yet.")
      and not tab.is_visible("Write an entry")
    _ = lab.confirmed("WordStar > Word 6 > RTF", kept: ["Bold", "Footnotes"], lost: ["Tables"])
    _ = lab.written("Ami Pro > Word 97 > Word", lost: ["Bold", "Tables", "Index"])
    tab.reload()
    expect tab.texts(css("tbody td")).join("|")
      == "Ami Pro|Word 97|Word|0|3|Unconfirmed|Ann|WordStar|Word 6|RTF|2|1|Confirmed|Ann"
    tab.type(css("input[type=search]"), "rtf")
    test_tabs.wait(1s)
    expect tab.texts(css("tbody a")) == ["WordStar"]
  })
}

test "an entry shows what was kept, lost and untested, and what an edit changed" {
  play(() => {
    lab = new_unit()
    id = lab.confirmed("WordStar > Word 6 > RTF", kept: ["Tables", "Bold"], lost: ["Index"])
    _ = lab.term(:feature, "Macros")
    var edited = lab.ann.send(Server.writing.form(id))
    edited.findings[0].outcome = :lost
    edit_as(lab.ann, id, edited)

    tab = lab.cy.open_tab("/entries/{id}")
    expect tab.texts(css("h1")) == ["WordStar → RTF"] and tab.is_visible("With Word 6")
    expect tab.texts(css(".kept li")) == ["Bold"]
    expect tab.texts(css(".lost li")) == ["Index", "Tables"]
    expect tab.is_visible("Not tested: Macros")
    expect tab.texts(css(".deed")) == ["Ann edited it", "Bo confirmed it", "Ann wrote it"]
    tab.click("See what changed")
    expect tab.has_text(css(".history del"), "kept") and tab.has_text(css(".history ins"), "lost")
  })
}

test "an entry points out another test of the same conversion that disagrees" {
  play(() => {
    lab = new_unit()
    id = lab.confirmed("WordStar > Word 6 > RTF", kept: ["Bold", "Index", "Tables"])
    _ = lab.written("WordStar > Word 6 > RTF", kept: ["Bold"], lost: ["Tables", "Macros"])
    _ = lab.written("WordStar > Word 97 > RTF", lost: ["Bold"])
    _ = lab.written("RTF > Word 6 > WordStar", lost: ["Bold"])
    gone = lab.written("WordStar > Word 6 > RTF", lost: ["Index"])
    withdraw_as(lab.ann, gone)
    tab = lab.cy.open_tab("/entries/{id}")
    expect tab.count(css(".list li")) == 1 and tab.is_visible("Disagrees about Tables")
  })
}

test "a link to an entry that doesn't exist says so" {
  play(() => {
    expect new_unit().cy.open_tab("/entries/none").is_visible("There's no such entry.")
  })
}
