// What a curator is promised about a chain that she's sent. All of it is in terms of the saved rows,
// and none of it calls the code that chooses or describes a chain, so a slip there can't change it.
import ./entry { Outcome }
import ./report { Report, Step, Trail }
import ./state { State }
import ./survival

// A report says what its entries do, and leaves no feature out.
pub spec fn is_faithful(db: State, shown: Report) -> Bool {
  (every step in shown.steps { shows_its_entry(db, step) })
    and lists_each_feature_once(db, shown.trails)
    and every trail in shown.trails { follows_the_steps(db, shown.steps, trail) }
}

pub spec fn shows_its_entry(db: State, step: Step) -> Bool {
  db.entries.row(step.version.id) is some(saved)
    and step.version.number == saved.version
    and step.method == saved.notes.method
    and is_name_of(db, saved.notes.from_id, step.from)
    and is_name_of(db, saved.notes.program_id, step.program)
    and is_name_of(db, saved.notes.to_id, step.to)
    and step.runs_on == (db.terms.row(saved.notes.program_id)?.wording.detail else "")
    and saved.status is :confirmed(tester_id)
    and step.confirmed_by == (db.names.row(tester_id) else "")
}

spec fn is_name_of(db: State, term_id: Str, name: Str) -> Bool {
  if db.terms.row(term_id) is some(saved) { name == saved.wording.name } else { true }
}

spec fn lists_each_feature_once(db: State, trails: [Trail]) -> Bool {
  every id: Text {
    trails.count(it => it.feature_id == id)
      == if db.terms.row(id)?.category == :feature { 1 } else { 0 }
  }
}

pub spec fn follows_the_steps(db: State, steps: [Step], trail: Trail) -> Bool {
  found = steps.map(step => outcome_at(db, step, trail.feature_id))
  is_name_of(db, trail.feature_id, trail.name)
    and (trail.fate == :preserved) == (every outcome in found { outcome == :kept })
    and (trail.fate == :lost) == (any outcome in found { outcome == :lost })
    and trail.is_tested_anywhere == (any outcome in found { outcome != :untested })
    and survival.are_marks_of(trail.marks, found)
    and trail.remarks.size == steps.size
    and every i, step in steps { trail.remarks[i] == remark_at(db, step, trail.feature_id) }
}

spec fn outcome_at(db: State, step: Step, feature_id: Str) -> Outcome {
  db.entries.row(step.version.id)?.notes.findings.get(feature_id)?.outcome else :untested
}

spec fn remark_at(db: State, step: Step, feature_id: Str) -> Str {
  db.entries.row(step.version.id)?.notes.findings.get(feature_id)?.remark else ""
}
