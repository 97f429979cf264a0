// A second tester's work, through the page.
import test_tabs { css, wait }
import server/scenarios
import ./main { play }
import ./unit { change_method, new_unit, object_as, withdraw_as }

with scenarios, test_tabs

test "each tester's queue sorts entries by what she can do about them, oldest first" {
  play(() => {
    lab = new_unit()
    edited = lab.written("A > Word 6 > RTF")
    _ = lab.written("B > Word 6 > RTF")
    _ = lab.confirmed("C > Word 6 > RTF")
    object_as(lab.bo, lab.written("D > Word 6 > RTF"))
    withdraw_as(lab.ann, lab.written("E > Word 6 > RTF"))
    wait(1h)
    change_method(lab.ann, edited, "Another way.")

    bo = lab.bo.open_tab("/to-confirm")
    expect bo.texts(css(".pile-to_confirm a")) == ["B → RTF", "A → RTF"]
    expect bo.texts(css(".pile-disputed a")) == ["D → RTF"] and bo.count(css("main li")) == 3
    expect bo.texts(css("nav .badge")) == ["2"]

    ann = lab.ann.open_tab("/to-confirm")
    expect ann.texts(css(".pile-with_colleagues a")) == ["B → RTF", "A → RTF"]
    expect ann.texts(css(".pile-to_answer a")) == ["D → RTF"] and ann.count(css("main li")) == 3
    expect ann.texts(css("nav .badge")) == ["1"]
    expect lab.cy.open_tab("/to-confirm").is_visible("Nothing is waiting for you.")
  })
}

test "a second tester confirms an entry, and its author sees that happen" {
  play(() => {
    lab = new_unit()
    id = lab.written("WordStar > Word 6 > RTF")
    (ann, bo) = (lab.ann.open_tab("/entries/{id}"), lab.bo.open_tab("/to-confirm"))
    expect ann.is_visible("Edit") and not ann.is_visible("Confirm")
    bo.click("WordStar → RTF")
    bo.click("Confirm")
    bo.type("Comment (optional)", "Also tried with 200 pages.")
    bo.set_network(each(:ok, :lost_reply(1)))
    bo.click("I got the same results")
    wait(45s)
    expect ann.is_visible("Bo confirmed this entry, so it can be used in chains.")
    expect bo.texts(css(".deed")) == ["Bo confirmed it", "Ann wrote it"]
    expect bo.is_visible("Also tried with 200 pages.") and bo.count(css("dialog, nav .badge")) == 0
  })
}

test "an entry that's edited while a tester is confirming it stays unconfirmed" {
  play(() => {
    lab = new_unit()
    id = lab.written("WordStar > Word 6 > RTF")
    tab = lab.bo.open_tab("/entries/{id}")
    tab.click("Confirm")
    tab.type("Comment (optional)", "Tried twice.")
    change_method(lab.ann, id, "Another way.")
    wait(each(0s, 15s))
    tab.click("I got the same results")
    expect tab.has_text(css("body"), "changed since") and lab.standing(id) == :waiting

    // The dialog has closed, so that she reads the entry again.
    expect tab.count(css("dialog")) == 0
    wait(15s)
    tab.click("Confirm")
    expect tab.value("Comment (optional)") == "Tried twice."
  })
}

test "an objection needs a reason, and its author can then withdraw and restore the entry" {
  play(() => {
    lab = new_unit()
    id = lab.confirmed("WordStar > Word 6 > RTF")
    bo = lab.bo.open_tab("/entries/{id}")
    bo.click("Object")
    bo.type("What went differently?", " ")
    bo.click("Send objection")
    expect bo.texts(css(".form-error")) == ["Give a reason, in up to 1,000 characters."]
    expect lab.standing(id) == :confirmed
    bo.type("What went differently?", "It hangs.")
    bo.click("Send objection")

    ann = lab.ann.open_tab("/entries/{id}")
    expect ann.is_visible("Bo objected, so this entry is out of chains: “It hangs.”")
    ann.click("Withdraw")
    ann.type("Why withdraw it?", "Bad disk.")
    ann.click("Withdraw it")
    expect ann.is_visible("Withdrawn") and not ann.is_visible("Edit")
    ann.click("Restore")
    expect ann.is_visible("Unconfirmed")
  })
}
