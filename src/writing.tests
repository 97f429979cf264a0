import calls { Seen }
import server/scenarios { anonymous, kill, start }
import ./entry_form { FormFinding }
import ./main { play }
import ./term { Wording }
import ./unit { change_method, new_unit }
import ./catalogue

with scenarios

test "an entry is written once, even if it's sent again after the server is killed" {
  play(() => {
    lab = new_unit()
    filled = lab.form("WordStar > Word 6 > RTF", kept: ["Footnotes"], lost: ["Tables"])
    same_call = lab.ann.with_header("idempotency-key", "k1")
    id = same_call.send(Server.writing.add(filled))
    kill()
    start([])
    expect same_call.send(Server.writing.add(filled)) == id
    expect lab.cy.send(Server.writing.form(id)) == filled
    expect lab.cy.send(Server.catalogue.list(:program))[0].uses == 1
  })
}

test "a curator or a visitor can't write or edit an entry" {
  play(() => {
    lab = new_unit()
    (id, filled) = (lab.written("WordStar > Word 6 > RTF"), lab.form("RTF > Word 97 > Word"))
    expect lab.cy.send(Server.writing.add(filled)) fails e and e.message.contains("Only testers")
    expect lab.cy.send(Server.writing.update(id, Edit.of(filled, filled))) fails e
      and e.message.contains("Only testers")
    expect anonymous().send(Server.writing.add(filled)) fails e and e.kind is :signed_out
    expect anonymous().send(Server.writing.form(id)) fails e and e.kind is :signed_out
  })
}

test "a form that makes no sense is refused, and says why" {
  play(() => {
    lab = new_unit()
    good = lab.form("WordStar > Word 6 > RTF", kept: ["Footnotes"])
    also_lost = FormFinding { ..good.findings[0], outcome: :lost }
    unknown = FormFinding { feature_id: "nothing", outcome: :kept }
    mistakes = [
      (EntryForm { ..good, to_id: good.from_id }, "Choose a different kind"),
      (EntryForm { ..good, from_id: none }, "Choose a kind"),
      (EntryForm { ..good, to_id: good.program_id }, "Choose a kind"),
      (EntryForm { ..good, program_id: good.to_id }, "Choose a program"),
      (EntryForm { ..good, findings: good.findings + [also_lost] }, "just one result"),
      (EntryForm { ..good, findings: [unknown] }, "removed from the catalogue"),
    ]

    for (filled, message) in mistakes {
      expect lab.ann.send(Server.writing.add(filled)) fails e and e.message.contains(message)
    }
  })
}

test "an edit doesn't overwrite one that was saved meanwhile" {
  play(() => {
    lab = new_unit()
    id = lab.written("WordStar > Word 6 > RTF")
    was = lab.ann.send(Server.writing.form(id))
    change_method(lab.bo, id, "Bo's way.")
    late = Edit.of(was, EntryForm { ..was, method: "Ann's way." })
    expect lab.ann.send(Server.writing.update(id, late)) fails e and e.code == "changed_elsewhere"
    expect lab.ann.send(Server.writing.form(id)).method == "Bo's way."
  })
}

test "a term that an entry uses can be described, but not renamed or removed" {
  play(() => {
    lab = new_unit()
    _ = lab.written("WordStar > Word 6 > RTF", kept: ["Footnotes"])
    (id, was) = (lab.term(:feature, "Footnotes"), Wording { name: "Footnotes" })
    renaming = Server.catalogue.update(id, Edit.of(was, Wording { name: "Formulas" }))
    expect lab.bo.send(renaming) fails e and e.message.contains("An entry uses this")
    expect lab.bo.send(Server.catalogue.remove(id, Seen.of(was))) fails e
      and e.message.contains("An entry uses this")
    _ = lab.bo.send(Server.catalogue.update(id, Edit.of(was, Wording { ..was, detail: "Text" })))
  })
}
