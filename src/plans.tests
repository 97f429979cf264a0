import tasks
import test_tabs { css, wait }
import server/scenarios { kill, start }
import ./account { signed_in }
import ./main { play }
import ./unit { Unit, change_method, confirm_as, new_unit, save_plan_by_form, versions_in }

with scenarios

fn health(lab: Unit) -> Health { lab.cy.send(Server.plans.list())[0].health }

test "a plan is broken by an edit, and still stands out once that's confirmed" {
  play(() => {
    lab = new_unit()
    _ = lab.confirmed("WordStar > Word 6 > RTF")
    id = lab.confirmed("RTF > Writer > PDF")
    lab.save_plan("WordStar", "PDF")
    kill()
    start([])
    expect health(lab) == :holds
    change_method(lab.ann, id, "Another way.")
    expect health(lab) == :broken
    confirm_as(lab.bo, id)
    expect health(lab) == :replaced
  })
}

test "a plan is replaced by a shorter chain, but not by one that's just as short" {
  play(() => {
    lab = new_unit()
    _ = lab.confirmed("WordStar > Word 6 > RTF")
    _ = lab.confirmed("RTF > Writer > PDF")
    lab.save_plan("WordStar", "PDF")
    _ = lab.confirmed("WordStar > Word 97 > RTF")
    expect health(lab) == :holds
    _ = lab.confirmed("WordStar > Direct > PDF")
    expect health(lab) == :replaced
  })
}

test "a plan still holds once there are more equally short chains than are compared" {
  play(() => {
    lab = new_unit()
    for i in 0..4 { _ = lab.confirmed("Kind {i} > Word 6 > Kind {i + 1}") }
    _ = lab.confirmed("Kind 4 > Lossy > PDF")
    _ = lab.confirmed("Kind 4 > Writer > PDF", kept: ["Bold"])
    chain = lab.reports("Kind 0", "PDF").first_where(it => it.steps[4].program == "Writer")
      else panic("both chains are offered")
    lab.save_plan("Kind 0", "PDF", steps: versions_in(chain))

    // That makes 625 chains that end with Lossy, and the search comes to those first.
    for i in 0..16 {
      _ = lab.confirmed("Kind {i / 4} > Other {i} > Kind {i / 4 + 1}")
    }

    expect health(lab) == :holds
    id = copy lab.cy.send(Server.plans.list())[0].id
    expect lab.cy.send(Server.plans.one(id)).chain?.steps == chain.steps
  })
}

test "only a chain that's recommended now can be saved" {
  play(() => {
    lab = new_unit()
    id = lab.confirmed("WordStar > Word 6 > RTF", kept: ["Bold"])
    _ = lab.confirmed("WordStar > Word 6 > Text")
    _ = lab.confirmed("RTF > Writer > PDF")
    stale = lab.steps("WordStar", "PDF")
    change_method(lab.ann, id, "Another way.")
    confirm_as(lab.bo, id)
    (question, current) = (lab.question("WordStar", "PDF"), lab.steps("WordStar", "PDF"))
    mistakes = [
      (copy question, stale),
      (copy question, current.reversed()),
      (lab.question("WordStar", "PDF", ["Bold"]), current),
      (lab.question("WordStar", "RTF"), lab.steps("WordStar", "Text")),
      (lab.question("PDF", "PDF"), List<Version>()),
    ]

    for (asked, steps) in mistakes {
      expect lab.cy.send(Server.plans.save(asked, steps, "Letters")) fails e
        and e.message.contains("no longer recommended")
    }
  })
}

test "a question that names a feature over and over is neither searched nor saved" {
  play(() => {
    lab = new_unit()
    id = lab.confirmed("WordStar > Word 6 > RTF", kept: ["Bold"])
    Question { from_id, to_id, must_keep } = lab.question("WordStar", "RTF", ["Bold"])
    times = each(1, 2, 1_000)
    ids = List.filled(times, "\"{must_keep[0]}\"").join(",")
    asked =
      `"question":{"from_id":"` + from_id + `","to_id":"` + to_id + `","must_keep":[` + ids + "]}"
    steps = `"steps":[{"id":"` + id + `","number":2}]`
    status = if times == 1 { 200 } else { 400 }
    expect lab.cy.post("/_calls/finder/ask", "\{{asked}}").status() == status
    expect lab.cy.post("/_calls/plans/save", "\{{asked},{steps},\"title\":\"Letters\"}").status()
      == status
  })
}

test "nobody else can see or delete a plan, not even an admin" {
  play(() => {
    lab = new_unit()
    _ = lab.confirmed("WordStar > Word 6 > RTF")
    lab.save_plan("WordStar", "RTF")
    id = copy lab.cy.send(Server.plans.list())[0].id
    deleting = Server.plans.delete(id)
    for other in [copy lab.ann, signed_in("admin")] {
      expect other.send(Server.plans.list()).is_empty()
      expect other.send(Server.plans.one(id)) fails e and e.kind is :not_found
      expect other.send(deleting) fails e and e.kind is :not_found
    }

    lab.cy.send(deleting)
    expect lab.cy.send(Server.plans.list()).is_empty()
  })
}

test "nobody keeps more than 200 plans" {
  play(() => {
    lab = new_unit()
    _ = lab.confirmed("WordStar > Word 6 > RTF")
    saving = lab.saving_plan("WordStar", "RTF")
    for _ in 0..200 { lab.cy.send(saving) }
    expect lab.cy.send(saving) fails e and e.message.contains("Delete one to make room")
    lab.ann.send(saving)
  })
}

test "of three plans that are saved at once, only one gets the last place" {
  play(() => {
    lab = new_unit()
    _ = lab.confirmed("WordStar > Word 6 > RTF")
    saving = lab.saving_plan("WordStar", "RTF")
    for _ in 0..199 { lab.cy.send(saving) }
    expect tasks.map_index(3, _ => lab.cy.post_call(saving).status()).sorted() == [200, 400, 400]
    expect lab.cy.send(Server.plans.list()).size == 200
  })
}

// ## Through the page

test "a curator saves the alternative that she chose, and is told when it stops holding"
    with test_tabs {
  play(() => {
    lab = new_unit()
    _ = lab.confirmed("WordStar > Word 6 > RTF", kept: ["Bold", "Index", "Tables"])
    id = lab.confirmed("WordStar > Word 97 > RTF", kept: ["Bold", "Index"])
    tab = lab.cy.open_tab(lab.address("WordStar", "RTF", ["Bold", "Index"]))
    tab.click("Alternative 1")
    save_plan_by_form(tab)
    tab.click("Plans")
    expect tab.is_visible("WordStar → RTF, keeping Bold, Index") and tab.is_visible("Still holds")
    tab.click("Letters")
    expect tab.texts(css(".leg")) == ["Word 97"]

    change_method(lab.ann, id, "Another way.")
    wait(15s)
    expect tab.is_visible("Chain has changed") and tab.count(css(".leg")) == 0
    tab.click("See today's answer")
    expect tab.is_visible("A chain of 1 step that keeps Bold, Index")
    expect tab.texts(css(".leg")) == ["Word 6"]

    tab.back()
    tab.click("Delete")
    tab.click("Delete it")
    expect tab.has_text(css("main"), "You have no plans yet.")
  })
}

test "a chain that changes while she's naming her plan isn't saved" with test_tabs {
  play(() => {
    lab = new_unit()
    id = lab.confirmed("WordStar > Word 6 > RTF", kept: ["Bold"])
    _ = lab.confirmed("WordStar > Word 97 > RTF")
    tab = lab.cy.open_tab(lab.address("WordStar", "RTF"))
    tab.click("Save as a plan")
    tab.type("Title", "Letters")
    change_method(lab.ann, id, "Another way.")
    wait(each(0s, 15s))
    tab.click("Save")
    expect tab.has_text(css("dialog"), "no longer recommended")
    expect lab.cy.send(Server.plans.list()).is_empty()
  })
}

test "a link that names a feature twice requires it once" with test_tabs {
  play(() => {
    lab = new_unit()
    _ = lab.confirmed("WordStar > Word 6 > RTF", kept: ["Bold"])
    tab = lab.cy.open_tab(
      "{lab.address("WordStar", "RTF", ["Bold"])}&keep={lab.term(:feature, "Bold")}"
    )
    expect tab.count("Remove: Bold") == 1
    save_plan_by_form(tab)
    tab.click("Plans")
    expect tab.is_visible("WordStar → RTF, keeping Bold")
  })
}
