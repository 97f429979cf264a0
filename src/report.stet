// Describes a recommended chain for a curator: its steps, and what becomes of every feature.
import ./account
import ./advice
import ./catalogue
import ./disputes { Entries }
import ./entries
import ./entry { Version }
import ./promises
import ./required_text { Outage }
import ./search { Link }
import ./state { State }
import ./survival { Fate, Mark }

pub data Step {
  version: Version,
  from: Text,
  program: Text,
  runs_on: Text,
  to: Text,
  method: Text,
  tested_by: Text,
  confirmed_by: Text,
  confirmed_at: Moment,

  // The features about which another test disagrees, going by what it said when it was confirmed.
  // It may have been edited or objected to since. This keeps the name that runs save it under, but
  // it has more than disputes: it also has what this step lost and a confirmed test keeps.
  disputed: List<Text>,
  other_losses: List<OtherLoss> = [],
}

// The features that a step's entry leaves untested, but whose loss in this other entry counts.
pub data OtherLoss { key entry_id: Text, feature_ids: List<Text> }

// One feature's way along the chain. There's a mark and a remark for each step.
pub data Trail {
  key feature_id: Text,
  name: Text,
  marks: List<Mark>,
  remarks: List<Text>,
  fate: Fate,
  is_tested_anywhere: Bool,
}

// For each step, `outages` says why its program is out of use, if it is. That isn't in Step, since
// a run saves those.
pub data Report { steps: List<Step>, trails: List<Trail>, outages: List<Outage?> }

pub fn describe(db: State, saved: Entries, chain: [Link]) -> Report {
  proved require promises.is_copy_of(db, saved)
  claim if succeeds { promises.is_faithful(db, result) }
  claim if succeeds { promises.warns_of_outages(db, result) }
  claim if succeeds {
    result.steps.size == chain.size
      and every i, link in chain { result.steps[i].version.id == link.id }
      and promises.versions_in(result) == promises.versions_of(db, chain)
  }

  // A feature that's lost, untested or disputed at any step is never reported as preserved at the
  // end.
  claim if succeeds {
    every it in result.trails {
      (it.fate == :preserved) == is_always_kept(saved, chain, it.feature_id)
    }
  }

  shown = Report {
    steps: chain.map(link => step(db, link.id)),
    trails: catalogue.terms_in(db, :feature).map(feature => trail(db, saved, chain, feature.id)),
    outages: chain.map(link => outage_at(db, saved, link)),
  }

  // This makes the proof much quicker.
  prove promises.versions_in(shown) == promises.versions_of(db, chain)
  shown
}

fn outage_at(db: State, saved: Entries, link: Link) -> Outage? {
  db.terms.get(saved[link.id].entry.notes.program_id)?.outage
}

spec fn is_always_kept(saved: Entries, chain: [Link], feature_id: Str) -> Bool {
  every link in chain { saved.get(link.id)?.evidence(feature_id) == :kept }
}

fn trail(db: State, saved: Entries, chain: [Link], feature_id: Str) -> Trail {
  proved require promises.is_copy_of(db, saved)
  claim if succeeds {
    result.feature_id == feature_id
      and (result.fate == :preserved) == is_always_kept(saved, chain, feature_id)
      and promises.follows_the_steps(db, promises.versions_of(db, chain), result)
  }

  outcomes = advice.outcomes(saved, chain, feature_id)
  prove outcomes
    == promises.versions_of(db, chain).map(it => promises.evidence_at(db, it, feature_id))
  Trail {
    feature_id,
    name: db.term_name(feature_id),
    marks: survival.marks(outcomes),
    remarks: chain.map(
      link => saved.get(link.id)?.entry.notes.findings.get(feature_id)?.remark else ""
    ),
    fate: survival.fate(outcomes),
    is_tested_anywhere: outcomes.any(it => it != :untested),
  }
}

fn step(db: State, id: Str) -> Step {
  claim if succeeds {
    result.version.id == id
      and promises.shows_its_entry(db, result)
      and promises.warns_of_losses(db, id, result.disputed)
      and promises.tells_of_other_losses(db, id, result.other_losses)
  }

  saved = db.entries.get(id) else panic("a chain is made of saved entries")
  summary = entries.summary_of(db, id, saved)
  :confirmed(tester_id) = saved.status else panic("a chain is made of confirmed entries")
  others = disputes.other_tests(db, id, saved.notes)
  Step {
    version: Version { id, number: saved.version },
    from: summary.from,
    program: summary.program,
    runs_on: db.terms.get(saved.notes.program_id)?.wording.detail else "",
    to: summary.to,
    method: saved.notes.method,
    tested_by: summary.authors,
    confirmed_by: account.name_of(db, tester_id),
    confirmed_at: summary.changed,  // Any later change would have ended the confirmation.
    disputed: disputes.names_to_warn_of(db, saved.notes, others),
    other_losses: others
      .map(it => OtherLoss { entry_id: it.id, feature_ids: it.added_losses(saved.notes) })
      .filter(it => not it.feature_ids.is_empty()),
  }
}
