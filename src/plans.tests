import server/scenarios { kill, start }
import ./account { signed_in }
import ./main { play }
import ./unit { Unit, change_method, confirm_as, new_unit }

with scenarios

fn steps_of(lab: Unit, from: Str, to: Str) -> List<Version> {
  lab.reports(from, to)[0].steps.map(it => copy it.version)
}

// Cy saves the chain that she's recommended.
pub fn save_plan(lab: Unit, from: Str, to: Str, title: PlanTitle) {
  lab.cy.send(Server.plans.save(lab.question(from, to), steps_of(lab, from, to), title))
}

fn health(lab: Unit) -> Health { lab.cy.send(Server.plans.list())[0].health }

test "a plan is broken by an edit, and still stands out once that's confirmed" {
  play(() => {
    lab = new_unit()
    _ = lab.confirmed("WordStar > Word 6 > RTF")
    id = lab.confirmed("RTF > Writer > PDF")
    save_plan(lab, "WordStar", "PDF", "Letters")
    kill()
    start([])
    expect health(lab) == :holds
    change_method(lab.ann, id, "Another way.")
    expect health(lab) == :broken
    confirm_as(lab.bo, id)
    expect health(lab) == :replaced
  })
}

test "a plan is replaced by a shorter chain, but not by one that's just as short" {
  play(() => {
    lab = new_unit()
    _ = lab.confirmed("WordStar > Word 6 > RTF")
    _ = lab.confirmed("RTF > Writer > PDF")
    save_plan(lab, "WordStar", "PDF", "Letters")
    _ = lab.confirmed("WordStar > Word 97 > RTF")
    expect health(lab) == :holds
    _ = lab.confirmed("WordStar > Direct > PDF")
    expect health(lab) == :replaced
  })
}

test "only a chain that's recommended now can be saved" {
  play(() => {
    lab = new_unit()
    id = lab.confirmed("WordStar > Word 6 > RTF", kept: ["Bold"])
    _ = lab.confirmed("WordStar > Word 6 > Text")
    _ = lab.confirmed("RTF > Writer > PDF")
    stale = steps_of(lab, "WordStar", "PDF")
    change_method(lab.ann, id, "Another way.")
    confirm_as(lab.bo, id)
    (question, current) = (lab.question("WordStar", "PDF"), steps_of(lab, "WordStar", "PDF"))
    mistakes = [
      (copy question, stale),
      (copy question, current.reversed()),
      (lab.question("WordStar", "PDF", ["Bold"]), current),
      (lab.question("WordStar", "RTF"), steps_of(lab, "WordStar", "Text")),
      (lab.question("PDF", "PDF"), List<Version>()),
    ]

    for (asked, steps) in mistakes {
      expect lab.cy.send(Server.plans.save(asked, steps, "Letters")) fails e
        and e.message.contains("no longer recommended")
    }
  })
}

test "nobody else can see or delete a plan, not even an admin" {
  play(() => {
    lab = new_unit()
    _ = lab.confirmed("WordStar > Word 6 > RTF")
    save_plan(lab, "WordStar", "RTF", "Letters")
    deleting = Server.plans.delete(lab.cy.send(Server.plans.list())[0].id)
    for other in [copy lab.ann, signed_in("admin")] {
      expect other.send(Server.plans.list()).is_empty()
      expect other.send(deleting) fails e and e.kind is :not_found
    }

    lab.cy.send(deleting)
    expect lab.cy.send(Server.plans.list()).is_empty()
  })
}
