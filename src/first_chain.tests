// Follows "Finding your first chain" in README.md, so change the two together.
import test_tabs { BrowserTab, css, open_tab }
import server/scenarios { checkpoint }
import ./account { mailed_code, sign_in_by_form }
import ./main { play }
import ./unit { pick }

with scenarios, test_tabs

fn write_entry(tab: BrowserTab, from: Str, program: Str, to: Str, method: Str, tables: Str) {
  tab.click("Entries")
  tab.click("Write an entry")
  pick(tab, "Starting kind", from)
  pick(tab, "Program", program)
  pick(tab, "Resulting kind", to)
  tab.type("How you did it", method)
  tab.click("Footnotes: Kept")
  tab.click("Tables: {tables}")
  tab.click("Save entry")
}

test "a newcomer gets from an empty server to a chain, as README.md says" {
  play(() => {
    (you, since) = (open_tab("/"), checkpoint())
    sign_in_by_form(you, "admin", "a-password")
    you.click("Add common names")

    you.click("People")
    you.click("Invite someone")
    you.type("Their name", "Bo")
    you.type("Their email", "bo@example.com")
    you.type("Their role", "Tester: also writes and confirms entries")
    you.click("Invite")

    (wp, rtf, odt) = ("WordPerfect 5.1 document", "Rich Text Format", "OpenDocument text")
    write_entry(you, wp, "Word 97", rtf, "Open it, and save it as RTF.", tables: "Kept")
    write_entry(you, rtf, "LibreOffice 7.6", odt, "Open it, and save it as ODT.", tables: "Lost")

    bo = open_tab("/reset#{mailed_code("bo", since)}", browser: "private")
    bo.type("Password", "a-password")
    bo.click("Set password")
    bo.click("Sign in with it")
    sign_in_by_form(bo, "bo", "a-password")

    for link in ["{wp} → {rtf}", "{rtf} → {odt}"] {
      bo.click(css("nav a[href='/to-confirm']"))
      bo.click(link)
      bo.click("Confirm")
      bo.click("I got the same results")
    }

    tab = if each(true, false) { you } else { bo }
    tab.click("Find")
    pick(tab, "I have", wp)
    pick(tab, "I want", odt)
    pick(tab, "It must keep", "Footnotes")
    expect tab.is_visible("A chain of 2 steps that keeps Footnotes")
    expect tab.texts(css(".trails :is(th, .sr-only, .fate)")).chunks(4).map(it => it.join(" | "))
      == [
        "Feature | 1. Word 97 | 2. LibreOffice 7.6 | At the end",
        "Footnotes Required | Kept | Kept | Preserved",
        "Tables | Kept | Lost here | Lost",
      ]
    expect tab.has_text(css(".never-tested"), "Unknown, as no step was tested for them")

    pick(tab, "It must keep", "Tables")
    expect tab.is_visible("No confirmed chain does that")
    expect tab.is_visible("Do without Tables (2 steps)")
  })
}
