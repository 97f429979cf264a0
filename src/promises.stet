// What a curator is promised about a chain that she's sent. All of it is in terms of the saved
// rows, and none of it calls the code that chooses or describes a chain, so a slip there can't
// change it.
import ./advice { Question }
import ./disputes { Entries }
import ./entry { Entry, Notes, Version }
import ./report { OtherLoss, Report, Step, Trail }
import ./search { Link }
import ./state { State }
import ./survival { Evidence }

// The harm that must never happen, from the saved rows to what's sent: a curator follows a step
// that no second person vouches for, or counts on a feature that some step wasn't found to keep, or
// that its program has lost in a confirmed test of that step which nobody has taken back. Nor is
// such a loss ever kept from her.
pub spec fn cannot_mislead(db: State, question: Question, shown: Report) -> Bool {
  every step in shown.steps {
    db.entries.row(step.version.id) is some(saved)
      and saved.status is :confirmed(tester_id)
      and not saved.authors.has(tester_id)
      and (every id in question.must_keep { can_be_counted_on(db, saved.notes, id) })
      and every trail in shown.trails {
        (trail.fate != :preserved or can_be_counted_on(db, saved.notes, trail.feature_id))
          and (is_called_lost(step, trail) or is_never_lost(db, saved.notes, trail.feature_id))
      }
  }
}

spec fn is_called_lost(step: Step, trail: Trail) -> Bool {
  trail.fate == :lost
    or step.disputed.has(trail.name)
    or any it in step.other_losses { it.feature_ids.has(trail.feature_id) }
}

pub spec fn can_be_counted_on(db: State, notes: Notes, feature_id: Str) -> Bool {
  notes.findings.get(feature_id)?.outcome == :kept and is_never_lost(db, notes, feature_id)
}

spec fn is_never_lost(db: State, notes: Notes, feature_id: Str) -> Bool {
  every id: Text {
    if db.entries.row(id) is some(other) { not loss_counts(other, notes, feature_id) }
  }
}

// The other entry lost the feature when it was last confirmed, for the conversion in these notes,
// and hasn't been withdrawn since.
pub spec fn loss_counts(other: Entry, notes: Notes, feature_id: Str) -> Bool {
  match other.status {
    :confirmed(_) => other.notes.findings.get(feature_id)?.outcome == :lost
      and other.notes.from_id == notes.from_id
      and other.notes.program_id == notes.program_id
      and other.notes.to_id == notes.to_id
    :waiting | :objected => other.held_losses is some(held)
      and held.feature_ids.has(feature_id)
      and held.conversion.from_id == notes.from_id
      and held.conversion.program_id == notes.program_id
      and held.conversion.to_id == notes.to_id
    :withdrawn => false
  }
}

// Nor may a change to one entry end a dispute of any other's, unless it takes a loss back.
pub spec fn lifts_no_dispute(before: State, after: State, changed_id: Str) -> Bool {
  every id: Text {
    every feature_id: Text {
      if id != changed_id and is_disputed(before, id, feature_id) {
        is_disputed(after, id, feature_id)
      }
    }
  }
}

// All that's promised of the chains that she's offered for a question, which have the best first.
pub spec fn are_fit_to_offer(db: State, question: Question, best: [Report]) -> Bool {
  best.first() is some(first)
    and is_runnable_if_any_is(db, question, versions_in(first))
    and every shown in best {
      is_shortest(db, question, versions_in(shown))
        and is_faithful(db, shown)
        and warns_of_outages(db, shown)
        and cannot_mislead(db, question, shown)
    }
}

// ## Which chain

// These steps lead from her kind to a different one that she wants, and each may be used.
pub spec fn qualifies(db: State, question: Question, steps: [Version]) -> Bool {
  question.from_id != question.to_id
    and not steps.is_empty()
    and start_of(db, steps[0]) == question.from_id
    and (every i in 1..steps.size { start_of(db, steps[i]) == end_of(db, steps[i - 1]) })
    and end_of(db, steps[steps.size - 1]) == question.to_id
    and every step in steps { may_be_used(db, step, question.must_keep) }
}

spec fn start_of(db: State, step: Version) -> Str { db.entries.row(step.id)?.notes.from_id else "" }
spec fn end_of(db: State, step: Version) -> Str { db.entries.row(step.id)?.notes.to_id else "" }

// It's the current version of a confirmed entry, which keeps each of the features beyond dispute.
spec fn may_be_used(db: State, step: Version, must_keep: [Text]) -> Bool {
  db.entries.row(step.id) is some(saved)
    and saved.version == step.number
    and saved.status is :confirmed(_)
    and every id in must_keep {
      saved.notes.findings.get(id)?.outcome == :kept and not is_disputed(db, step.id, id)
    }
}

pub spec fn is_disputed(db: State, id: Str, feature_id: Str) -> Bool {
  any other_id: Text { is_contradicted(db, id, other_id, feature_id) }
}

pub spec fn has_chain(db: State, question: Question) -> Bool {
  any steps: List<Version> { qualifies(db, question, steps) }
}

pub spec fn is_shortest(db: State, question: Question, steps: [Version]) -> Bool {
  qualifies(db, question, steps) and every other: List<Version> {
    if qualifies(db, question, other) { steps.size <= other.size }
  }
}

spec fn is_runnable(db: State, steps: [Version]) -> Bool {
  every step in steps {
    db.entries.row(step.id) is some(saved) and db.terms.row(saved.notes.program_id)?.outage is none
  }
}

// She isn't sent to a dead machine while a chain that's just as short could be run.
pub spec fn is_runnable_if_any_is(db: State, question: Question, steps: [Version]) -> Bool {
  opaque
  is_runnable(db, steps) or every other: List<Version> {
    if qualifies(db, question, other) and is_runnable(db, other) { steps.size < other.size }
  }
}

// ## What's said of it

pub spec fn versions_in(shown: Report) -> [Version] { shown.steps.map(step => step.version) }

// A report says what its entries do, and leaves no feature out.
pub spec fn is_faithful(db: State, shown: Report) -> Bool {
  (every step in shown.steps {
    shows_its_entry(db, step)
      and warns_of_losses(db, step.version.id, step.disputed)
      and tells_of_other_losses(db, step.version.id, step.other_losses)
  })
    and lists_each_feature_once(db, shown.trails)
    and every trail in shown.trails { follows_the_steps(db, versions_in(shown), trail) }
}

pub spec fn shows_its_entry(db: State, step: Step) -> Bool {
  db.entries.row(step.version.id) is some(saved)
    and step.version.number == saved.version
    and step.method == saved.notes.method
    and is_name_of(db, saved.notes.from_id, step.from)
    and is_name_of(db, saved.notes.program_id, step.program)
    and is_name_of(db, saved.notes.to_id, step.to)
    and step.runs_on == (db.terms.row(saved.notes.program_id)?.wording.detail else "")
    and saved.status is :confirmed(tester_id)
    and step.confirmed_by == (db.names.row(tester_id) else "")
}

// She's told just which steps' programs are out of use, and why.
pub spec fn warns_of_outages(db: State, shown: Report) -> Bool {
  shown.outages.size == shown.steps.size and every i, step in shown.steps {
    db.entries.row(step.version.id) is some(saved)
      and shown.outages[i] == db.terms.row(saved.notes.program_id)?.outage
  }
}

// If a step keeps a feature whose loss in another test counts, she's told.
pub spec fn warns_of_losses(db: State, id: Str, warnings: [Text]) -> Bool {
  every other_id: Text {
    every feature_id: Text {
      if is_contradicted(db, id, other_id, feature_id) {
        any name in warnings { is_name_of(db, feature_id, name) }
      }
    }
  }
}

// She's told of just those features that a step leaves untested and whose loss in another test
// counts, and of which tests those are.
pub spec fn tells_of_other_losses(db: State, id: Str, told: [OtherLoss]) -> Bool {
  every other_id: Text {
    every feature_id: Text {
      (any it in told { it.entry_id == other_id and it.feature_ids.has(feature_id) })
        == (db.entries.row(id) is some(saved)
          and db.entries.row(other_id) is some(other)
          and other_id != id
          and (saved.notes.findings.get(feature_id)?.outcome else :untested) == :untested
          and loss_counts(other, saved.notes, feature_id))
    }
  }
}

pub spec fn is_contradicted(db: State, id: Str, other_id: Str, feature_id: Str) -> Bool {
  db.entries.row(id) is some(saved)
    and db.entries.row(other_id) is some(other)
    and other_id != id
    and saved.notes.findings.get(feature_id)?.outcome == :kept
    and loss_counts(other, saved.notes, feature_id)
}

spec fn is_name_of(db: State, term_id: Str, name: Str) -> Bool {
  if db.terms.row(term_id) is some(saved) { name == saved.wording.name } else { true }
}

spec fn lists_each_feature_once(db: State, trails: [Trail]) -> Bool {
  every id: Text {
    trails.count(it => it.feature_id == id)
      == if db.terms.row(id)?.category == :feature { 1 } else { 0 }
  }
}

pub spec fn follows_the_steps(db: State, steps: [Version], trail: Trail) -> Bool {
  opaque
  found = steps.map(step => evidence_at(db, step, trail.feature_id))
  is_name_of(db, trail.feature_id, trail.name)
    and (trail.fate == :preserved) == (every outcome in found { outcome == :kept })
    and (trail.fate == :lost) == (any outcome in found { outcome == :lost })
    and trail.is_tested_anywhere == (any outcome in found { outcome != :untested })
    and survival.are_marks_of(trail.marks, found)
    and trail.remarks.size == steps.size
    and every i, step in steps { trail.remarks[i] == remark_at(db, step, trail.feature_id) }
}

pub spec fn evidence_at(db: State, step: Version, feature_id: Str) -> Evidence {
  match db.entries.row(step.id)?.notes.findings.get(feature_id)?.outcome else :untested {
    :kept => if is_disputed(db, step.id, feature_id) { :disputed } else { :kept }
    :lost => :lost
    :untested => :untested
  }
}

spec fn remark_at(db: State, step: Version, feature_id: Str) -> Str {
  db.entries.row(step.id)?.notes.findings.get(feature_id)?.remark else ""
}

// ## From the search to the rows
// The search works on links, and on a copy of the entries that says what's disputed.

pub spec fn is_copy_of(db: State, saved: Entries) -> Bool {
  (every id: Text { identical(saved.get(id)?.entry, db.entries.row(id)) })
    and every id, it in saved {
      every feature_id: Text {
        it.disputed_ids.has(feature_id) == is_disputed(db, id, feature_id)
      }
    }
}

pub spec fn versions_of(db: State, chain: [Link]) -> [Version] {
  chain.map(link => Version { id: link.id, number: db.entries.row(link.id)?.version else 0 })
}

spec fn links_of(db: State, steps: [Version]) -> [Link] {
  steps.map(step => Link { id: step.id, from: start_of(db, step), to: end_of(db, step) })
}

// What `advice.recommended` claims of its chains gives the promises above.
pub proof fn carry_over(db: State, saved: Entries, question: Question, chains: [List<Link>]) {
  require is_copy_of(db, saved) and question.from_id != question.to_id
  require advice.are_shortest(chains, saved, question)
  claim has_chain(db, question) == not chains.is_empty()
  claim every chain in chains { is_shortest(db, question, versions_of(db, chain)) }

  prove every steps: List<Version> {
    if qualifies(db, question, steps) { advice.answers(links_of(db, steps), saved, question) }
  }

  prove every chain in chains { qualifies(db, question, versions_of(db, chain)) }
}

// The same for what it claims of its first chain.
pub proof fn carry_over_first(
  db: State,
  saved: Entries,
  question: Question,
  out_of_use: Set<Text>,
  first: [Link],
) {
  require is_copy_of(db, saved)
  require every id: Text { out_of_use.has(id) == (db.terms.row(id)?.outage is not none) }
  require every other: List<Link> {
    if advice.answers(other, saved, question) and advice.is_runnable(other, saved, out_of_use) {
      first.size < other.size or advice.is_runnable(first, saved, out_of_use)
    }
  }

  claim is_runnable_if_any_is(db, question, versions_of(db, first))

  prove every steps: List<Version> {
    if qualifies(db, question, steps) { advice.answers(links_of(db, steps), saved, question) }
  }

  prove every steps: List<Version> {
    if is_runnable(db, steps) { advice.is_runnable(links_of(db, steps), saved, out_of_use) }
  }

  prove if advice.is_runnable(first, saved, out_of_use) { is_runnable(db, versions_of(db, first)) }
}

// A faithful report of steps that qualify can't do the harm at the top of this file.
pub proof fn rule_out_harm(db: State, question: Question, shown: Report) {
  require qualifies(db, question, versions_in(shown)) and is_faithful(db, shown)
  claim cannot_mislead(db, question, shown)

  prove every step in shown.steps {
    every feature_id: Text {
      if evidence_at(db, step.version, feature_id) == :kept {
        db.entries.row(step.version.id) is some(saved)
          and can_be_counted_on(db, saved.notes, feature_id)
      }
    }
  }
}
