import test_tabs { css }
import server/scenarios
import ./account { joined }
import ./main { play }
import ./people { invited }

with scenarios, test_tabs

test "a tester adds kinds, and a curator sees them in order" {
  play(() => {
    (ann, _) = invited("ann", :tester)
    for name in ["Word 97", "Word 6.0", "ami Pro"] {
      _ = ann.send(Server.catalogue.add(:kind, Wording { name }))
    }

    _ = ann.send(Server.catalogue.add(:feature, Wording { name: "Footnotes" }))
    expect joined("cy").open_tab("/").texts(css("main li")) == ["ami Pro", "Word 6.0", "Word 97"]
  })
}

test "a name is taken once in each category, however it's typed" {
  play(() => {
    (ann, _) = invited("ann", :tester)
    _ = ann.send(Server.catalogue.add(:kind, Wording { name: "WordStar 4" }))
    expect ann.send(Server.catalogue.add(:kind, Wording { name: " wordstar  4" })) fails e
      and e.message == "The catalogue already has “WordStar 4”."
    _ = ann.send(Server.catalogue.add(:program, Wording { name: "WordStar 4" }))
  })
}
