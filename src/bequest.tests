// A collection of Cy's for scenes to start from, and what she can do with it.
import calls { Edit, Seen }
import test_tabs { BrowserTab }
import ./catalogue
import ./collection { FileCount, Part, Targets }
import ./collections { FullCollection, ShownPart }
import ./entry { Comment }
import ./parts
import ./required_text { Reason }
import ./runs { Choice, ShownRun }
import ./term { Wording }
import ./unit { Unit, entry_ids_in, new_unit, versions_in }

pub type Bequest { pub readonly lab: Unit, pub readonly id: Text, entry_ids: List<Text> }

// Cy starts a collection, in a unit whose scene has confirmed these entries.
pub fn bequest_in(lab: Unit, entry_ids: [Text] = []) -> Bequest {
  Bequest { lab, id: lab.cy.send(Server.collections.add("The Mulder bequest")), entry_ids }
}

// The one that she has already.
pub fn saved_bequest(lab: Unit) -> Bequest {
  [only] = lab.cy.send(Server.collections.list()) else panic("she has just one")
  Bequest { lab, id: only.id, entry_ids: [] }
}

// The id of E1, E2 and so on, in the order that they were given.
pub fn Bequest.entry(self, number: Int) -> Text { @entry_ids[number - 1] }

// Most scenes start with these entries. Nobody has tested Charts.
pub fn new_bequest() -> Bequest {
  lab = new_unit()
  _ = lab.ann.send(Server.catalogue.add(:program, Wording { name: "P", detail: "MS-DOS" }))
  _ = lab.ann.send(Server.catalogue.add(:program, Wording { name: "Q", detail: "Linux" }))
  _ = lab.term(:feature, "Charts")
  bequest_in(lab, [
    lab.confirmed("A > P > B", kept: ["Footnotes", "Tables"]),
    lab.confirmed("B > Q > C", kept: ["Footnotes"], lost: ["Tables"]),
    lab.confirmed("B > Q > D", kept: ["Footnotes", "Tables"]),
  ])
}

pub fn part_of(lab: Unit, files: FileCount, from: Str, targets: [Str], keep: [Str] = []) -> Part {
  Part {
    from_id: lab.term(:kind, from),
    files,
    target_ids: Targets.of(targets.map(it => lab.term(:kind, it))) else panic("bad targets"),
    must_keep: keep.map(it => lab.term(:feature, it)),
  }
}

// Adds a part, and returns its id.
pub fn Bequest.add(self, files: FileCount, from: Str, targets: [Str], keep: [Str] = []) -> Text {
  @lab.cy.send(Server.parts.add(@id, part_of(@lab, files, from, targets, keep)))
}

pub fn Bequest.add_five(self) -> List<Text> {
  [
    @add(40, "A", ["C", "D"], ["Footnotes"]),
    @add(7, "A", ["C", "D"], ["Tables"]),
    @add(5, "A", ["D", "B"]),
    @add(3, "C", ["D", "C"]),
    @add(2, "A", ["C"], ["Charts"]),
  ]
}

pub fn Bequest.shown(self) -> FullCollection { @lab.cy.send(Server.collections.one(@id)) }

pub fn Bequest.part(self, part_id: Str) -> ShownPart {
  copy (@shown().parts.first_where(it => it.id == part_id) else panic("there's no such part"))
}

// The entries of each chain that a part offers.
pub fn Bequest.chains(self, part_id: Str) -> List<List<Text>> {
  :ready(offer) = @part(part_id).prospect else return []
  offer.best.map(entry_ids_in)
}

pub fn Bequest.change(self, part_id: Str, part: Part) {
  _ = @lab.cy.send(Server.parts.update(@id, part_id, Edit.of(@part(part_id).named.part, part)))
}

pub fn Bequest.remove(self, part_id: Str) {
  @lab.cy.send(Server.parts.remove(@id, part_id, Seen.of(@part(part_id).named.part)))
}

pub fn Bequest.open(self) -> BrowserTab { @lab.cy.open_tab("/collections/{@id}") }

// A ready part and its first chain, as she sees them now.
pub fn Bequest.choice(self, part_id: Str) -> Seen<Choice> {
  ShownPart { named, prospect, .. } = @part(part_id)
  :ready(offer) = prospect else panic("that part isn't ready")
  Seen.of(Choice { part: named.part, steps: versions_in(offer.best[0]) })
}

pub fn Bequest.start(self, part_id: Str) -> Text {
  @lab.cy.send(Server.runs.start(@id, part_id, @choice(part_id)))
}

// Cy has started a run by E1 and E2. This also gives the ids of its part and of the run.
pub fn with_run() -> (Bequest, Text, Text) {
  work = new_bequest()
  part_id = work.add(40, "A", ["C"], ["Footnotes"])
  run_id = work.start(part_id)
  (work, part_id, run_id)
}

pub fn Bequest.run(self, run_id: Str) -> ShownRun { @lab.cy.send(Server.runs.one(@id, run_id)) }

pub fn Bequest.finish(self, run_id: Str, note: Comment) {
  @lab.cy.send(Server.runs.finish(@id, run_id, note))
}

pub fn Bequest.abandon(self, run_id: Str, reason: Reason) {
  @lab.cy.send(Server.runs.abandon(@id, run_id, reason))
}
