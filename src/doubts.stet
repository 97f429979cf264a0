// Compares what a run recorded with the entries as they are today.
import ./advice
import ./catalogue
import ./collection { Record, RecordedStep }
import ./disputes { Entries, Weighed }
import ./entries { Standing }
import ./report { Trail }
import ./state { State }
import ./survival { Evidence, Fate }

// A feature that the run had to keep, and what a standing step's tests now say of it.
pub data Shortfall { name: Text, evidence: Evidence }

pub type Cause = not_confirmed(Standing) | other_conversion | falls_short(List<Shortfall>)

// `step` is a position in the chain, from 0.
pub data Doubt { key step: Int, cause: Cause }

pub data Today {
  fates: Map<Text, Fate>,      // for each recorded feature, by its id
  added_features: List<Text>,  // The run has no record of these, so they're unknown.
  changed_steps: List<Int>,
  doubts: List<Doubt>,
}

pub fn today(db: State, saved: Entries, record: Record, is_live: Bool) -> Today {
  positions = List.filled_by(record.steps.size, i => Int(i))
  doubted = positions.filter(
    i => is_live and casts_doubt(saved, record.steps[i], record.named.part.must_keep)
  )
  Today {
    fates: Map.of(record.trails, it => (it.feature_id, fate_today(saved, record.steps, it))),
    added_features: catalogue.terms_in(db, :feature)
      .filter(feature => not record.trails.any(it => it.feature_id == feature.id))
      .map(feature => Text(feature.wording.name)),
    changed_steps: positions.filter(i => has_changed(saved, record.steps[i])),
    doubts: doubted.map(i => Doubt { step: i, cause: cause(saved, record, record.steps[i]) }),
  }
}

// This is for a live run. It recorded all that it had to keep as preserved, so only a step can put
// one of those in doubt.
pub fn is_in_doubt(saved: Entries, record: Record) -> Bool {
  record.steps.any(step => casts_doubt(saved, step, record.named.part.must_keep))
}

fn casts_doubt(saved: Entries, step: RecordedStep, must_keep: [Text]) -> Bool {
  now = standing_entry(saved, step) else return true
  not advice.keeps_all(now, must_keep)
}

// Returns none if the step doesn't stand.
fn standing_entry(saved: Entries, step: RecordedStep) -> read Weighed? {
  from saved

  now = try saved.get(step.step.version.id)
  if now.entry.status is :confirmed(_) and now.entry.notes.conversion() == step.conversion {
    now
  } else {
    none
  }
}

fn fate_today(saved: Entries, steps: [RecordedStep], recorded: Trail) -> Fate {
  found = steps.map(it => standing_entry(saved, it)?.evidence(recorded.feature_id) else :untested)
  worse_fate(recorded.fate, survival.fate(found))
}

// A later test can't vouch for files that were converted another way.
table worse_fate(recorded: Fate, now: Fate) -> Fate {
  :lost      | _          => :lost
  _          | :lost      => :lost
  :preserved | :preserved => :preserved
  _          | _          => :unknown
}

fn has_changed(saved: Entries, recorded: RecordedStep) -> Bool {
  saved.get(recorded.step.version.id)?.entry.version != recorded.step.version.number
}

fn cause(saved: Entries, record: Record, step: RecordedStep) -> Cause {
  now = saved.get(step.step.version.id) else panic("no entry is deleted")
  standing = entries.standing_of(now.entry.status)
  if standing != :confirmed { return :not_confirmed(standing) }
  if now.entry.notes.conversion() != step.conversion { return :other_conversion }
  shortfalls = record.trails
    .filter(it => record.named.part.must_keep.has(it.feature_id))
    .map(it => Shortfall { name: it.name, evidence: now.evidence(it.feature_id) })
  :falls_short(shortfalls.filter(it => it.evidence != :kept))
}
