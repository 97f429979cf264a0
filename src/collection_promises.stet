// What a curator is promised about her parts and runs. As in promises.stet, all of it is in terms
// of the saved rows, and none of it calls the code that it judges.
import server/private_rows { Private }
import ./advice { Question }
import ./collection { Part, Record, RecordedStep, Run }
import ./doubts { Today }
import ./entry { Version }
import ./parts { Prospect }
import ./promises
import ./report { Report, Step, Trail }
import ./runs { ShownRun }
import ./state { State }
import ./survival { Fate }

// ## Parts

pub spec fn question_for(part: Part, to_id: Str) -> Question {
  Question { from_id: part.from_id, to_id, must_keep: part.must_keep }
}

spec fn is_in_catalogue(db: State, part: Part) -> Bool {
  db.terms.row(part.from_id)?.category == :kind
    and (every id in part.target_ids { db.terms.row(id)?.category == :kind })
    and every id in part.must_keep { db.terms.row(id)?.category == :feature }
}

pub spec fn needs_a_chain(db: State, part: Part) -> Bool {
  is_in_catalogue(db, part) and not part.target_ids.has(part.from_id)
}

// No chain to this target has fewer steps than `count`, and none to one that she prefers has as
// few.
pub spec fn is_unbeaten(db: State, part: Part, at: Int, count: Int, rival: Int) -> Bool {
  0 <= rival < part.target_ids.size and every other: List<Version> {
    if promises.qualifies(db, question_for(part, part.target_ids[rival]), other) {
      count < other.size or (count == other.size and at <= rival)
    }
  }
}

// These steps are a shortest chain to any of the part's targets, and her order breaks ties.
pub spec fn is_best_for(db: State, part: Part, steps: [Version]) -> Bool {
  any at in 0..part.target_ids.size {
    promises.qualifies(db, question_for(part, part.target_ids[at]), steps)
      and every rival in 0..part.target_ids.size { is_unbeaten(db, part, at, steps.size, rival) }
  }
}

pub spec fn is_prospect_of(db: State, part: Part, prospect: Prospect) -> Bool {
  match prospect {
    :outdated => not is_in_catalogue(db, part)
    :needs_nothing => is_in_catalogue(db, part) and part.target_ids.has(part.from_id)
    :blocked => needs_a_chain(db, part)
      and every to_id in part.target_ids { not promises.has_chain(db, question_for(part, to_id)) }
    :ready(offer) => needs_a_chain(db, part)
      and offer.question.must_keep == part.must_keep
      and not offer.best.is_empty()
      and promises.is_runnable_if_any_is(db, offer.question, promises.versions_in(offer.best[0]))
      and promises.qualifies(db, offer.question, promises.versions_in(offer.best[0]))
      and every shown in offer.best {
        is_best_for(db, part, promises.versions_in(shown))
          and promises.is_faithful(db, shown)
          and promises.cannot_mislead(db, offer.question, shown)
          and promises.warns_of_outages(db, shown)
      }
    :live_run(_) => false
  }
}

// ## What a run records

pub spec fn chain_in(record: Record) -> Report {
  Report { steps: record.steps.map(it => it.step), trails: record.trails, outages: [] }
}

pub spec fn has_ids_of_its_entry(db: State, it: RecordedStep) -> Bool {
  db.entries.row(it.step.version.id) is some(saved)
    and it.conversion.from_id == saved.notes.from_id
    and it.conversion.program_id == saved.notes.program_id
    and it.conversion.to_id == saved.notes.to_id
    and it.author_ids == saved.authors
    and saved.status == :confirmed(it.confirmer_id)
}

// All that can differ from the record is people's names.
pub spec fn shows_its_record(db: State, record: Record, shown: ShownRun) -> Bool {
  shown.started_at == record.started_at
    and shown.named == record.named
    and shown.chain.trails == record.trails
    and (every it in shown.chain.outages { it is none })
    and shown.chain.steps.size == record.steps.size
    and every i, it in record.steps {
      shown.chain.steps[i] == Step {
        ..it.step,
        tested_by: shown.chain.steps[i].tested_by,
        confirmed_by: db.names.row(it.confirmer_id) else "",
      }
    }
}

// ## What's known of it today

// The harm that must never happen: she's told that her files still have a feature which the run
// wasn't recorded to preserve, or which one of its conversions can no longer be counted on to keep.
pub spec fn cannot_reassure_falsely(db: State, record: Record, today: Today) -> Bool {
  every feature_id, fate in today.fates {
    if fate == :preserved {
      (any it in record.trails { it.feature_id == feature_id and it.fate == :preserved })
        and every it in record.steps {
          stands(db, it)
            and db.entries.row(it.step.version.id) is some(saved)
            and promises.can_be_counted_on(db, saved.notes, feature_id)
        }
    }
  }
}

pub spec fn stands(db: State, it: RecordedStep) -> Bool {
  db.entries.row(it.step.version.id) is some(saved)
    and saved.status is :confirmed(_)
    and saved.notes.from_id == it.conversion.from_id
    and saved.notes.program_id == it.conversion.program_id
    and saved.notes.to_id == it.conversion.to_id
}

// It stands, and keeps each of the features beyond dispute.
pub spec fn is_sound(db: State, it: RecordedStep, feature_ids: [Text]) -> Bool {
  stands(db, it)
    and every id in feature_ids { promises.evidence_at(db, it.step.version, id) == :kept }
}

pub spec fn is_lost_today(db: State, steps: [RecordedStep], feature_id: Str) -> Bool {
  any it in steps {
    stands(db, it) and promises.evidence_at(db, it.step.version, feature_id) == :lost
  }
}

pub spec fn is_fate_today(db: State, steps: [RecordedStep], recorded: Trail, fate: Fate) -> Bool {
  id = recorded.feature_id
  is_kept = every it in steps {
    stands(db, it) and promises.evidence_at(db, it.step.version, id) == :kept
  }

  (fate == :lost) == (recorded.fate == :lost or is_lost_today(db, steps, id))
    and (fate == :preserved) == (recorded.fate == :preserved and is_kept)
}

pub spec fn is_judged_today(db: State, record: Record, is_live: Bool, today: Today) -> Bool {
  (every it in record.trails { today.fates.has(it.feature_id) })
    and (every id, fate in today.fates {
      any it in record.trails {
        it.feature_id == id and is_fate_today(db, record.steps, it, fate)
      }
    })
    and (every added in today.added_features {
      added.is_lost == is_lost_today(db, record.steps, added.id)
    })
    and every i, it in record.steps {
      (any doubt in today.doubts { doubt.step == i })
          == (is_live and not is_sound(db, it, record.named.part.must_keep))
        and today.changed_steps.has(i)
          == (db.entries.row(it.step.version.id)?.version != it.step.version.number)
    }
}

// Judging a run by those rules can't do the harm above.
pub proof fn rule_out_harm(db: State, record: Record, is_live: Bool, today: Today) {
  require is_judged_today(db, record, is_live, today)
  claim cannot_reassure_falsely(db, record, today)

  prove every it in record.steps {
    every feature_id: Text {
      if stands(db, it) and promises.evidence_at(db, it.step.version, feature_id) == :kept {
        db.entries.row(it.step.version.id) is some(saved)
          and promises.can_be_counted_on(db, saved.notes, feature_id)
      }
    }
  }
}

pub spec fn is_doubted(db: State, user_id: Str, run: Run) -> Bool {
  opaque
  run.abandoned is none and every record: Record {
    if identical(run.record, Private(user_id, record)) {
      any it in record.steps { not is_sound(db, it, record.named.part.must_keep) }
    }
  }
}

pub spec fn shows_run(db: State, user_id: Str, run: Run, shown: ShownRun) -> Bool {
  opaque
  run.record.owner == user_id
    and (shown.finished is none) == (run.finished is none)
    and (shown.abandoned is none) == (run.abandoned is none)
    and every record: Record {
      if identical(run.record, Private(user_id, record)) {
        shows_its_record(db, record, shown)
          and is_judged_today(db, record, run.abandoned is none, shown.today)
          and cannot_reassure_falsely(db, record, shown.today)
      }
    }
}
