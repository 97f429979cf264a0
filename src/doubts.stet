// Compares what a run recorded with the entries as they are today.
import ./advice
import ./catalogue
import ./collection { Record, RecordedStep }
import ./collection_promises
import ./disputes { Entries, Weighed }
import ./entries { Standing }
import ./promises
import ./report { Trail }
import ./state { State }
import ./survival { Evidence, Fate }

// A feature that the run had to keep, and what a standing step's tests now say of it.
pub data Shortfall { name: Text, evidence: Evidence }

pub type Cause = not_confirmed(Standing) | other_conversion | falls_short(List<Shortfall>)

// `step` is a position in the chain, from 0.
pub data Doubt { key step: Int, cause: Cause }

// A feature that the run has no record of. Unless it's lost today, it's unknown.
pub data AddedFeature { id: Text, name: Text, is_lost: Bool }

pub data Today {
  fates: Map<Text, Fate>,  // for each recorded feature, by its id
  added_features: List<AddedFeature>,
  changed_steps: List<Int>,
  doubts: List<Doubt>,
}

pub fn today(db: State, saved: Entries, record: Record, is_live: Bool) -> Today {
  proved require promises.is_copy_of(db, saved)
  claim succeeds and collection_promises.is_judged_today(db, record, is_live, result)

  claim succeeds and collection_promises.cannot_reassure_falsely(db, record, result)

  judged = Today {
    fates: Map.of(record.trails, it => (it.feature_id, fate_today(db, saved, record.steps, it))),
    added_features: added_since(db, saved, record),
    changed_steps: changed_steps(saved, record.steps),
    doubts: if is_live { doubts_about(db, saved, record) } else { [] },
  }

  proof collection_promises.rule_out_harm(db, record, is_live, judged)
  judged
}

fn added_since(db: State, saved: Entries, record: Record) -> List<AddedFeature> {
  catalogue.terms_in(db, :feature)
    .filter(feature => not record.trails.any(it => it.feature_id == feature.id))
    .map(feature => AddedFeature {
      id: feature.id,
      name: feature.wording.name,
      is_lost: record.steps.any(it => standing_entry(saved, it)?.evidence(feature.id) == :lost),
    })
}

fn doubts_about(db: State, saved: Entries, record: Record) -> List<Doubt> {
  proved require promises.is_copy_of(db, saved)
  claim every i, step in record.steps {
    (any doubt in result { doubt.step == i })
      != collection_promises.is_sound(db, step, record.named.part.must_keep)
  }

  var found = List<Doubt>()
  for i, step in record.steps {
    invariant every doubt in found { doubt.step < i }
    invariant every j in 0..i {
      (any doubt in found { doubt.step == j })
        != collection_promises.is_sound(db, record.steps[j], record.named.part.must_keep)
    }

    if casts_doubt(db, saved, step, record.named.part.must_keep) {
      found.push(Doubt { step: i, cause: cause(saved, record, step) })
    }
  }

  found
}

// This is for a live run. It recorded all that it had to keep as preserved, so only a step can put
// one of those in doubt.
pub fn is_in_doubt(db: State, saved: Entries, record: Record) -> Bool {
  proved require promises.is_copy_of(db, saved)

  record.steps.any(step => casts_doubt(db, saved, step, record.named.part.must_keep))
}

fn casts_doubt(db: State, saved: Entries, step: RecordedStep, must_keep: [Text]) -> Bool {
  proved require promises.is_copy_of(db, saved)
  claim result != collection_promises.is_sound(db, step, must_keep)

  now = standing_entry(saved, step) else return true
  not advice.keeps_all(now, must_keep)
}

// Returns none if the step doesn't stand.
fn standing_entry(saved: Entries, step: RecordedStep) -> read Weighed? {
  from saved

  now = try saved.get(step.step.version.id)
  if now.entry.status is :confirmed(_) and now.entry.notes.conversion() == step.conversion {
    now
  } else {
    none
  }
}

fn fate_today(db: State, saved: Entries, steps: [RecordedStep], recorded: Trail) -> Fate {
  proved require promises.is_copy_of(db, saved)
  claim collection_promises.is_fate_today(db, steps, recorded, result)

  found = steps.map(it => standing_entry(saved, it)?.evidence(recorded.feature_id) else :untested)
  worse_fate(recorded.fate, survival.fate(found))
}

// A later test can't vouch for files that were converted another way.
table worse_fate(recorded: Fate, now: Fate) -> Fate {
  :lost      | _          => :lost
  _          | :lost      => :lost
  :preserved | :preserved => :preserved
  _          | _          => :unknown
}

fn changed_steps(saved: Entries, steps: [RecordedStep]) -> List<Int> {
  claim every i, it in steps { result.has(i) == has_changed(saved, it) }

  var positions = List<Int>()
  for i, it in steps {
    invariant every j: Int {
      positions.has(j) == (0 <= j < i and has_changed(saved, steps[j]))
    }

    if has_changed(saved, it) { positions.push(i) }
  }

  positions
}

fn has_changed(saved: Entries, recorded: RecordedStep) -> Bool {
  saved.get(recorded.step.version.id)?.entry.version != recorded.step.version.number
}

fn cause(saved: Entries, record: Record, step: RecordedStep) -> Cause {
  now = saved.get(step.step.version.id) else panic("no entry is deleted")
  standing = entries.standing_of(now.entry.status)
  if standing != :confirmed { return :not_confirmed(standing) }
  if now.entry.notes.conversion() != step.conversion { return :other_conversion }
  shortfalls = record.trails
    .filter(it => record.named.part.must_keep.has(it.feature_id))
    .map(it => Shortfall { name: it.name, evidence: now.evidence(it.feature_id) })
  :falls_short(shortfalls.filter(it => it.evidence != :kept))
}
