import calls { Edit }
import tasks
import server/scenarios { kill, power_loss, start }
import ./account { signed_in }
import ./entry_form { EntryForm, FormFinding }
import ./main { play }
import ./people { invited }
import ./unit {
  change_method, confirm_as, edit_as, new_unit, object_as, restore_as, seen_by, withdraw_as,
}
import ./writing
import ./entries

with scenarios

test "nobody confirms her own entry, not even an admin" {
  play(() => {
    (lab, (boss, _)) = (new_unit(), invited("Di", :admin))
    for author in [copy lab.ann, boss] {
      id = author.send(Server.writing.add(lab.form("WordStar > Word 6 > RTF")))
      expect confirm_as(author, id) fails e and e.message.contains("another tester has to confirm")
      expect lab.standing(id) == :waiting
      confirm_as(lab.bo, id)
      expect lab.standing(id) == :confirmed
    }
  })
}

test "once two people have worked on an entry, it takes a third to confirm it" {
  play(() => {
    (lab, (di, _)) = (new_unit(), invited("Di", :tester))
    id = lab.confirmed("WordStar > Word 6 > RTF")
    change_method(lab.bo, id, "Bo's way.")
    change_method(lab.ann, id, "Ann's way again.")
    for author in [copy lab.ann, copy lab.bo] {
      expect confirm_as(author, id) fails e and e.message.contains("You wrote or edited")
    }

    confirm_as(di, id)
    expect lab.cy.send(Server.entries.one(id)).summary.authors == "Ann, Bo"
  })
}

test "an edit to any part of an entry takes away its confirmation" {
  play(() => {
    lab = new_unit()
    was = lab.form("WordStar > Word 6 > RTF", kept: ["Footnotes"])
    other = lab.form("Ami Pro > Word 97 > Word")
    edits = [
      EntryForm { ..was, from_id: other.from_id },
      EntryForm { ..was, program_id: other.program_id },
      EntryForm { ..was, to_id: other.to_id },
      EntryForm { ..was, method: "Another way." },
      EntryForm { ..was, test_file: "BRIEF.WS" },
      EntryForm { ..was, findings: [] },
      EntryForm { ..was, findings: [FormFinding { ..was.findings[0], outcome: :lost }] },
      EntryForm { ..was, findings: [FormFinding { ..was.findings[0], remark: "Renumbered." }] },
    ]

    for edited in edits {
      id = lab.confirmed("WordStar > Word 6 > RTF", kept: ["Footnotes"])
      edit_as(lab.ann, id, edited)
      expect lab.standing(id) == :waiting
    }
  })
}

test "saving an entry as it was isn't an edit, whatever the order of its findings" {
  play(() => {
    lab = new_unit()
    id = lab.confirmed("WordStar > Word 6 > RTF", kept: ["Footnotes", "Tables"])
    was = lab.bo.send(Server.writing.form(id))
    edit_as(lab.bo, id, EntryForm { ..was, findings: was.findings.reversed() })
    shown = lab.cy.send(Server.entries.one(id))
    expect shown.summary.standing == :confirmed and shown.summary.authors == "Ann"
  })
}

test "a confirmation of an older version is refused, even if the edit has been undone" {
  play(() => {
    lab = new_unit()
    id = lab.written("WordStar > Word 6 > RTF")
    (seen, method) = (seen_by(lab.bo, id), lab.ann.send(Server.writing.form(id)).method)
    change_method(lab.ann, id, "Another way.")
    if each(true, false) { change_method(lab.ann, id, method) }
    expect lab.bo.send(Server.reviews.confirm(seen, "")) fails e and e.code == "changed_elsewhere"
  })
}

test "if an edit races three confirmations, the edited entry is never left confirmed" {
  play(() => {
    simulate(only: [], () => {
      lab = new_unit()
      id = lab.written("WordStar > Word 6 > RTF")
      testers = [copy lab.bo, invited("Di", :tester).0, invited("Ed", :tester).0]
      seen = seen_by(lab.bo, id)
      were_saved = tasks.map_index(4, i => {
        if i == 2 { change_method(lab.ann, id, "Another way.") }
        i != 2 and testers[min(i, 2)].post_call(Server.reviews.confirm(seen, "")).status() == 200
      })

      shown = lab.cy.send(Server.entries.one(id))
      expect shown.summary.standing == :waiting and shown.method == "Another way."
      expect were_saved.count(it => it) <= 1
      expect shown.history.size == 2 + were_saved.count(it => it)
    })
  })
}

test "a confirmation or an edit that was accepted outlasts a power cut" {
  play(() => {
    lab = new_unit()
    id = lab.confirmed("WordStar > Word 6 > RTF")
    power_loss()
    start([])
    expect lab.reports("WordStar", "RTF").map(it => it.steps[0].confirmed_by) == ["Bo"]
    change_method(lab.ann, id, "Another way.")
    power_loss()
    start([])
    expect lab.reports("WordStar", "RTF").is_empty()
  })
}

test "a tester who has been made a curator can't confirm, but what she confirmed stands" {
  play(() => {
    (lab, (di, di_id)) = (new_unit(), invited("Di", :tester))
    (first, second) = (lab.written("WordStar > Word 6 > RTF"), lab.written("RTF > Writer > PDF"))
    confirm_as(di, first)
    seen = seen_by(di, second)
    signed_in("admin").send(Server.people.set_role(di_id, :curator))
    expect di.send(Server.reviews.confirm(seen, "")) fails e and e.kind is :forbidden
    expect lab.standing(second) == :waiting
    expect lab.reports("WordStar", "RTF").map(it => it.steps[0].confirmed_by) == ["Di"]
  })
}

test "an entry's history lasts through a restart" {
  play(() => {
    lab = new_unit()
    id = lab.confirmed("WordStar > Word 6 > RTF")
    object_as(lab.bo, id, "It hangs on long files.")
    withdraw_as(lab.ann, id)
    restore_as(lab.ann, id)
    kill()
    start([])
    shown = lab.cy.send(Server.entries.one(id))
    expect shown.summary.standing == :waiting
    expect shown.history.map(it => it.who) == ["Ann", "Ann", "Bo", "Bo", "Ann"]
    expect shown.history[2].action == :objected("It hangs on long files.")
  })
}

test "each person is offered just what they may do, and the server refuses the rest" {
  play(() => {
    (lab, (boss, _)) = (new_unit(), invited("Di", :admin))
    id = lab.written("WordStar > Word 6 > RTF")
    people = [copy lab.ann, copy lab.bo, copy lab.cy, boss]
    expect offers(people, id)
      == ["revise withdraw", "revise confirm object", "", "revise confirm object withdraw"]
    confirm_as(lab.bo, id)
    expect offers(people, id) == ["revise withdraw", "revise object", "", "revise object withdraw"]
    object_as(lab.bo, id)
    expect offers(people, id)
      == ["revise withdraw", "revise confirm", "", "revise confirm withdraw"]
    withdraw_as(lab.ann, id)
    expect offers(people, id) == ["restore", "", "", "restore"]
  })
}

// Returns what each person is offered, after checking that every other action is refused.
fn offers(people: [scenarios.TestClient], id: Str) -> List<Text> {
  people.map(person => {
    (allowed, seen) = (person.send(Server.entries.one(id)).allowed, seen_by(person, id))
    for action in EntryAction.all.filter(it => not allowed.has(it)) {
      expect attempt(person, seen, action) fails e and e.kind is :forbidden
    }

    allowed.map(it => it.name).join(" ")
  })
}

fn attempt(person: scenarios.TestClient, seen: Seen<Version>, action: EntryAction) {
  match action {
    :revise => change_method(person, seen.value.id, "Another way.")
    :confirm => person.send(Server.reviews.confirm(seen, ""))
    :object => person.send(Server.reviews.object(seen, "No."))
    :withdraw => person.send(Server.reviews.withdraw(seen, "No."))
    :restore => person.send(Server.reviews.restore(seen))
  }
}
