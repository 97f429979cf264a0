// A small preservation unit for scenes to start from. Ann and Bo are testers, and Cy is a curator.
//
// `Server.FILE.NAME(…)` makes the call that the page would. A client's `send` sends it and returns
// the result, or fails as it would on the page. `post_call` returns the whole reply.
import calls { Edit, Seen }
import test_tabs { BrowserTab, css }
import server/scenarios { TestClient }
import ./advice { Question }
import ./catalogue
import ./entries { Standing }
import ./entry { Version }
import ./entry_form { EntryForm, FormFinding }
import ./finder { Answer }
import ./people { invited }
import ./plans
import ./report { Report }
import ./required_text { Outage, Reason, Title }
import ./reviews
import ./term { Category, Wording }
import ./writing

pub data Unit { ann: TestClient, bo: TestClient, cy: TestClient }

pub fn new_unit() -> Unit {
  Unit { ann: invited("Ann", :tester).0, bo: invited("Bo", :tester).0, cy: invited("Cy").0 }
}

// ## The catalogue

// Returns a term's id, and adds it to the catalogue if it isn't there.
pub fn Unit.term(self, category: Category, name: Str) -> Text {
  listed = @ann.send(Server.catalogue.list(category))
  if listed.first_where(it => it.wording.name == name) is some(found) { return copy found.id }
  @ann.send(Server.catalogue.add(category, Wording { name }))
}

// Ann removes a term that has no description.
pub fn Unit.remove_term(self, category: Category, wording: Wording) {
  @ann.send(Server.catalogue.remove(@term(category, wording.name), Seen.of(wording)))
}

// Ann marks a program out of use.
pub fn Unit.mark(self, program: Str, reason: Outage = "The disk has failed") {
  @ann.send(
    Server.catalogue.mark_out_of_use(@term(:program, program), Seen.of(@outage(program)), reason)
  )
}

pub fn Unit.put_back(self, program: Str) {
  @ann.send(Server.catalogue.put_back_in_use(@term(:program, program), Seen.of(@outage(program))))
}

// What the catalogue tells Cy.
pub fn Unit.outage(self, program: Str) -> Outage? {
  listed = @cy.send(Server.catalogue.list(:program))
  copy listed.first_where(it => it.wording.name == program)?.outage
}

// ## Entries to start from

// Fills in the form for a conversion such as "WordStar > Word 6 > RTF".
pub fn Unit.form(self, conversion: Str, kept: [Str] = [], lost: [Str] = []) -> EntryForm {
  [from, program, to] = conversion.split_text(" > ").list() else panic("that needs three names")
  EntryForm {
    from_id: @term(:kind, from),
    program_id: @term(:program, program),
    to_id: @term(:kind, to),
    findings: kept.map(name => FormFinding { feature_id: @term(:feature, name), outcome: :kept })
      + lost.map(name => FormFinding { feature_id: @term(:feature, name), outcome: :lost }),
    method: "Open it in {program}, and save it as {to}.",
  }
}

// Ann writes an entry. This returns its id.
pub fn Unit.written(self, conversion: Str, kept: [Str] = [], lost: [Str] = []) -> Text {
  @ann.send(Server.writing.add(@form(conversion, kept, lost)))
}

// The same, and Bo confirms it.
pub fn Unit.confirmed(self, conversion: Str, kept: [Str] = [], lost: [Str] = []) -> Text {
  id = @written(conversion, kept, lost)
  confirm_as(@bo, id)
  id
}

// Ann edits an entry, and Bo confirms it again.
pub fn Unit.revise(self, id: Str, conversion: Str, kept: [Str] = [], lost: [Str] = []) {
  edit_as(@ann, id, @form(conversion, kept, lost))
  confirm_as(@bo, id)
}

pub fn Unit.standing(self, id: Str) -> Standing {
  @cy.send(Server.entries.one(id)).summary.standing
}

// ## Chains

pub fn Unit.question(self, from: Str, to: Str, must_keep: [Str] = []) -> Question {
  Question {
    from_id: @term(:kind, from),
    to_id: @term(:kind, to),
    must_keep: must_keep.map(name => @term(:feature, name)),
  }
}

// Where the page asks that question.
pub fn Unit.address(self, from: Str, to: Str, must_keep: [Str] = []) -> Text {
  Question { from_id, to_id, must_keep: ids } = @question(from, to, must_keep)
  "/?from={from_id}&to={to_id}{ids.map(id => "&keep={id}").join("")}"
}

// What the finder tells Cy.
pub fn Unit.answer(self, from: Str, to: Str, must_keep: [Str] = []) -> Answer {
  @cy.send(Server.finder.ask(@question(from, to, must_keep)))
}

// The chains that she's recommended, with the best first.
pub fn Unit.reports(self, from: Str, to: Str, must_keep: [Str] = []) -> List<Report> {
  if @answer(from, to, must_keep) is :found(_, best, _, _) { copy best } else { [] }
}

// Each of those chains as its programs, such as "Word 6, Writer".
pub fn Unit.programs(self, from: Str, to: Str, must_keep: [Str] = []) -> List<Text> {
  @reports(from, to, must_keep).map(chain => chain.steps.map(step => step.program).join(", "))
}

// The versions in the best of them.
pub fn Unit.steps(self, from: Str, to: Str, must_keep: [Str] = []) -> List<Version> {
  versions_in(@reports(from, to, must_keep)[0])
}

pub fn versions_in(chain: Report) -> List<Version> { chain.steps.map(it => copy it.version) }

pub fn entry_ids_in(chain: Report) -> List<Text> { chain.steps.map(it => copy it.version.id) }

// Cy saves a plan, of the best chain unless other `steps` are given.
pub fn Unit.save_plan(
  self,
  from: Str,
  to: Str,
  must_keep: [Str] = [],
  steps: List<Version>? = none,
  title: Title = "Letters",
) {
  @cy.send(@saving_plan(from, to, must_keep, steps, title))
}

// The same call, for a test to send by itself.
pub fn Unit.saving_plan(
  self,
  from: Str,
  to: Str,
  must_keep: [Str] = [],
  steps: List<Version>? = none,
  title: Title = "Letters",
) -> calls.ExportCall<()> {
  Server.plans.save(@question(from, to, must_keep), steps else @steps(from, to, must_keep), title)
}

// ## What someone does to an entry, having just read it

pub fn seen_by(person: TestClient, id: Str) -> Seen<Version> {
  Seen.of(person.send(Server.entries.one(id)).version)
}

pub fn confirm_as(tester: TestClient, id: Str) {
  tester.send(Server.reviews.confirm(seen_by(tester, id), ""))
}

pub fn object_as(tester: TestClient, id: Str, reason: Reason = "It hangs.") {
  tester.send(Server.reviews.object(seen_by(tester, id), reason))
}

pub fn withdraw_as(author: TestClient, id: Str) {
  author.send(Server.reviews.withdraw(seen_by(author, id), "It was a mistake."))
}

pub fn restore_as(author: TestClient, id: Str) {
  author.send(Server.reviews.restore(seen_by(author, id)))
}

pub fn edit_as(tester: TestClient, id: Str, form: EntryForm) {
  _ = tester.send(Server.writing.update(id, Edit.of(tester.send(Server.writing.form(id)), form)))
}

pub fn change_method(tester: TestClient, id: Str, method: Str) {
  edit_as(tester, id, EntryForm { ..tester.send(Server.writing.form(id)), method })
}

// ## On the page

// Chooses the one term that matches, in one of the page's pickers.
pub fn pick(tab: BrowserTab, field: Str, name: Str) {
  tab.type(field, name)
  tab.click(css("[role=option]"))
}

// Saves the finder's chain as a plan called "Letters".
pub fn save_plan_by_form(tab: BrowserTab) {
  tab.click("Save as a plan")
  tab.type("Title", "Letters")
  tab.click("Save")
}
