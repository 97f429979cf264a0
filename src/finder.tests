import server/scenarios
import ./main { play }
import ./unit { Unit, change_method, confirm_as, new_unit, seen_by }
import ./reviews

with scenarios

// Returns each recommended chain's programs, with the best chain first.
fn programs(lab: Unit, from: Str, to: Str, must_keep: [Str] = []) -> List<Text> {
  lab.reports(from, to, must_keep).map(it => it.steps.map(step => step.program).join(", "))
}

test "the shortest chain is passed over if it loses a feature, or wasn't tested for it" {
  play(() => {
    lab = new_unit()
    _ = lab.confirmed("WordStar > Direct > PDF", kept: ["Bold"], lost: ["Footnotes"])
    _ = lab.confirmed("WordStar > Word 6 > RTF", kept: ["Bold", "Footnotes", "Tables"])
    _ = lab.confirmed("RTF > Writer > PDF", kept: ["Bold", "Footnotes", "Tables", "Index"])
    expect programs(lab, "WordStar", "PDF") == ["Direct"]
    expect programs(lab, "WordStar", "PDF", ["Bold"]) == ["Direct"]
    expect programs(lab, "WordStar", "PDF", ["Bold", "Footnotes"]) == ["Word 6, Writer"]
    expect programs(lab, "WordStar", "PDF", ["Tables"]) == ["Word 6, Writer"]
    expect programs(lab, "WordStar", "PDF", ["Index"]).is_empty()
    expect programs(lab, "PDF", "WordStar").is_empty()
  })
}

test "an entry is in chains only while it's confirmed" {
  play(() => {
    lab = new_unit()
    _ = lab.confirmed("WordStar > Word 6 > RTF")
    _ = lab.confirmed("RTF > Writer > PDF")
    id = lab.written("WordStar > Direct > PDF")
    expect programs(lab, "WordStar", "PDF") == ["Word 6, Writer"]
    for change in 0..3 {
      confirm_as(lab.bo, id)
      expect programs(lab, "WordStar", "PDF") == ["Direct"]
      match change {
        0 => change_method(lab.ann, id, "Another way.")
        1 => lab.bo.send(Server.reviews.object(seen_by(lab.bo, id), "It hangs."))
        else => lab.ann.send(Server.reviews.withdraw(seen_by(lab.ann, id), "It hangs."))
      }

      expect programs(lab, "WordStar", "PDF") == ["Word 6, Writer"]
    }

    lab.ann.send(Server.reviews.restore(seen_by(lab.ann, id)))
    expect programs(lab, "WordStar", "PDF") == ["Word 6, Writer"]
  })
}

test "of equally short chains, the one that preserves the most to the end comes first" {
  play(() => {
    lab = new_unit()
    _ = lab.confirmed("WordStar > Promising > RTF", kept: ["Tables", "Index", "Bold"])
    _ = lab.confirmed("WordStar > Modest > RTF", kept: ["Footnotes", "Bold"])
    _ = lab.confirmed("RTF > Writer > PDF", kept: ["Footnotes", "Bold"], lost: ["Tables"])
    expect programs(lab, "WordStar", "PDF") == ["Modest, Writer", "Promising, Writer"]
  })
}

test "a feature that's added later is unknown, and not preserved" {
  play(() => {
    lab = new_unit()
    _ = lab.confirmed("WordStar > Word 6 > RTF", kept: ["Bold"])
    _ = lab.term(:feature, "Macros")
    expect lab.reports("WordStar", "RTF")[0].trails.map(it => it.fate) == [:preserved, :unknown]
  })
}

test "a question that makes no sense gets no chain" {
  play(() => {
    lab = new_unit()
    _ = lab.confirmed("WordStar > Word 6 > RTF", kept: ["Bold"])
    good = lab.question("WordStar", "RTF")
    expect lab.cy.send(Server.finder.ask(Question { ..good, to_id: good.from_id })) is :same_kind
    expect lab.cy.send(Server.finder.ask(Question { ..good, must_keep: ["gone"] })) is :outdated
    expect lab.cy.send(Server.finder.ask(Question { ..good, to_id: "gone" })) is :outdated
  })
}
