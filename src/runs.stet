// A run is the record of converting a part's files by one chain.
import calls { Seen }
import server/backend { Tx, User }
import server/private_rows { Private }
import ./access
import ./account
import ./collection { Ending, NamedPart, Part, Record, RecordedStep, Run, SavedPart }
import ./collection_promises { chain_in, is_doubted, shows_run }
import ./disputes { Entries }
import ./doubts { Today }
import ./entry { Comment, Version }
import ./parts
import ./promises
import ./report { Report, Step }
import ./required_text { Reason }
import ./state { ItemKey, State }

const most_runs = 100

// A part and one of its chains, as she was shown them.
pub data Choice { part: Part, steps: List<Version> }

const no_longer_offered =
  "The reference has changed, so that isn't one of this part's shortest chains. Look at it again."

export mutation start(
  user: User,
  edit db: State,
  edit tx: Tx,
  collection_id: Text,
  part_id: Text,
  seen: Seen<Choice>,
) -> Text {
  spec part_key = (user.id, collection_id, part_id)
  spec choice = seen.value
  claim succeeds
    == (identical(
      (old db).parts.row(part_key),
      some(Private(user.id, SavedPart { part: choice.part })),
    )
      and not (old db).has_live_run(part_key)
      and (old db).runs.count_in(:under((user.id, collection_id))) < 100
      and collection_promises.needs_a_chain(old db, choice.part)
      and collection_promises.is_best_for(old db, choice.part, choice.steps))
  claim if succeeds {
    any record: Record {
      identical(
        db.runs.row((user.id, collection_id, result)),
        some(Run { part_id, record: Private(user.id, record) }),
      )
        and (record.started_at == tx.now and record.named.part == choice.part)
        and promises.versions_in(chain_in(record)) == choice.steps
        and promises.is_faithful(old db, chain_in(record))
        and every it in record.steps { collection_promises.has_ids_of_its_entry(old db, it) }
    }
  }

  part = access.part_to_change(db, user, collection_id, part_id)
  if db.runs.count_under((user.id, collection_id)) >= most_runs {
    fail calls.invalid(
      "A collection can have {most_runs} runs, counting abandoned ones. Carry on in a new one."
    )
  }

  steps = seen.value.steps
  seen.check_unchanged(Choice { part, steps }, "This part has changed. Look at it again.")
  saved = disputes.weigh_all(db)

  // The code says that she's been told, so the page doesn't stop her again when it catches up.
  chain = parts.chain_to_run(db, saved, part, steps)
    else fail calls.invalid(no_longer_offered).with_code("changed_elsewhere")

  described = report.describe(db, saved, chain)
  record = Record {
    started_at: tx.now,
    named: parts.named(db, part),
    steps: described.steps.map(step => recorded(db, step)),
    trails: described.trails,
  }

  id = tx.new_id()
  db.runs.insert((user.id, collection_id, id), Run { part_id, record: Private(user.id, record) })
  id
}

fn recorded(db: State, step: Step) -> RecordedStep {
  saved = db.entries.get(step.version.id) else panic("a chain is made of saved entries")
  :confirmed(confirmer_id) = saved.status else panic("a chain is made of confirmed entries")
  RecordedStep {
    step,
    conversion: saved.notes.conversion(),
    author_ids: saved.authors,
    confirmer_id,
  }
}

export mutation finish(
  user: User,
  edit db: State,
  edit tx: Tx,
  collection_id: Text,
  id: Text,
  note: Comment,
) {
  run = access.run_to_change(db, user, collection_id, id)
  if run.finished is not none { fail calls.invalid("This run is already finished.") }
  finished = Private(user.id, Ending { at: tx.now, words: note })
  db.runs.put((user.id, collection_id, id), Run { ..run, finished })
}

export mutation abandon(
  user: User,
  edit db: State,
  edit tx: Tx,
  collection_id: Text,
  id: Text,
  reason: Reason,
) {
  run = access.run_to_change(db, user, collection_id, id)
  abandoned = Private(user.id, Ending { at: tx.now, words: reason })
  db.runs.put((user.id, collection_id, id), Run { ..run, abandoned })
}

pub data ShownEnding { at: Moment, words: Text }

pub data ShownRun {
  key id: Text,
  started_at: Moment,
  named: NamedPart,
  chain: Report,
  today: Today,
  finished: ShownEnding?,
  abandoned: ShownEnding?,
}

export query one(user: User, db: State, collection_id: Text, id: Text) -> ShownRun {
  claim succeeds == (db.runs.row((user.id, collection_id, id)) is not none)
  claim if succeeds {
    db.runs.row((user.id, collection_id, id)) is some(saved)
      and shows_run(db, user.id, saved, result)
  }

  run = access.own_run(db, user, collection_id, id)
  shown(db, disputes.weigh_all(db), user, id, run)
}

export query count_in_doubt(user: User, db: State) -> Int {
  claim succeeds and result == in_doubt(db, user).size

  in_doubt(db, user).size
}

// Every screen asks for this, so it doesn't copy her runs, which are large.
pub fn in_doubt(db: State, user: User) -> List<ItemKey> {
  claim every key: ItemKey {
    result.has(key)
      == (key.0 == user.id and db.runs.row(key) is some(run) and is_doubted(db, user.id, run))
  }

  claim result.strictly_sorted((a, b) => a < b)

  keys = db.runs.all().under(user.id).keys()
  if keys.is_empty() { return [] }
  saved = disputes.weigh_all(db)
  var doubted = List<ItemKey>()
  prove every key: ItemKey {
    keys.has(key) == (key.0 == user.id and db.runs.row(key) is not none)
  }

  for done, key in keys {
    invariant every it: ItemKey {
      doubted.has(it)
        == (keys[..done].has(it) and db.runs.row(it) is some(run) and is_doubted(db, user.id, run))
    }

    invariant doubted.strictly_sorted((a, b) => a < b) and every it in doubted {
      every i in done..keys.size { it < keys[i] }
    }

    if db.runs.read(key, run => is_in_doubt(db, saved, user, run)) == true { doubted.push(key) }
  }

  doubted
}

fn is_in_doubt(db: State, saved: Entries, user: User, run: Run) -> Bool {
  proved require promises.is_copy_of(db, saved)
  claim result == is_doubted(db, user.id, run)

  record = access.own(user, run.record) else panic("a run is saved under its owner's id")
  run.abandoned is none and doubts.is_in_doubt(db, saved, record)
}

pub fn shown(db: State, saved: Entries, user: User, id: Str, run: Run) -> ShownRun {
  proved require promises.is_copy_of(db, saved)
  claim succeeds and result.id == id and shows_run(db, user.id, run, result)

  record = access.own(user, run.record) else panic("a run is saved under its owner's id")
  ShownRun {
    id,
    started_at: record.started_at,
    named: record.named,
    chain: Report {
      steps: record.steps.map(it => signed_today(db, it)),
      trails: record.trails,
      outages: List.filled(record.steps.size, none),
    },
    today: doubts.today(db, saved, record, is_live: run.abandoned is none),
    finished: shown_ending(user, run.finished),
    abandoned: shown_ending(user, run.abandoned),
  }
}

fn signed_today(db: State, it: RecordedStep) -> Step {
  Step {
    ..it.step,
    tested_by: it.author_ids.map(id => account.name_of(db, id)).join(", "),
    confirmed_by: account.name_of(db, it.confirmer_id),
  }
}

fn shown_ending(user: User, stored: Private<Ending>?) -> ShownEnding? {
  ending = access.own(user, try stored) else panic("a run is saved under its owner's id")
  ShownEnding { at: ending.at, words: ending.words }
}
