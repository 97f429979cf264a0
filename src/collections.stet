// Someone's collections, and one of them in full. Like plans, they're hers alone.
import calls { Edit }
import server/backend { Tx, User }
import server/private_rows { Private }
import ./access
import ./collection { Collection, NamedPart, SavedPart }
import ./collection_promises { is_prospect_of, shows_run }
import ./disputes { Entries }
import ./parts { Prospect, Stage }
import ./promises
import ./required_text { Outage, Title, refuse_blank }
import ./runs { ShownRun }
import ./state { State }

const most_collections = 100

pub data ListedCollection { key id: Text, title: Text, created_at: Moment, runs_in_doubt: Int }

// Gives those with a run in doubt first, and otherwise the newest first.
export query list(user: User, db: State) -> List<ListedCollection> {
  doubted = runs.in_doubt(db, user)
  db.collections.all()
    .under(user.id)
    .reversed()
    .keys()
    .map(key => listed(db, user, key.1, doubted.count(it => it.1 == key.1)))
    .sorted_by(it => it.runs_in_doubt == 0)
}

fn listed(db: State, user: User, id: Str, runs_in_doubt: Int) -> ListedCollection {
  Collection { title, created_at } = access.own_collection(db, user, id)
  ListedCollection { id, title, created_at, runs_in_doubt }
}

pub data ShownPart { key id: Text, named: NamedPart, stage: Stage, prospect: Prospect }

pub data Total { key stage: Stage, files: Int }
pub data Program { name: Text, runs_on: Text, outage: Outage? }

pub data FullCollection {
  title: Title,
  created_at: Moment,
  totals: List<Total>,
  programs: List<Program>,
  parts: List<ShownPart>,
  abandoned: List<ShownRun>,  // newest first
}

export query one(user: User, db: State, id: Text) -> FullCollection {
  claim succeeds == (db.collections.row((user.id, id)) is not none)
  claim if succeeds {
    every it in result.parts { shows_part(db, user.id, id, it) }
  }

  claim if succeeds {
    every it in result.abandoned {
      db.runs.row((user.id, id, it.id)) is some(run) and shows_run(db, user.id, run, it)
    }
  }

  Collection { title, created_at } = access.own_collection(db, user, id)
  saved = disputes.weigh_all(db)
  keys = db.parts.all().under((user.id, id)).keys()

  // This saves a long search.
  prove every key in keys { db.parts.row((user.id, id, key.2)) is not none }
  shown = keys.map(key => shown_part(db, saved, user, id, key.2))
  FullCollection {
    title,
    created_at,
    totals: totals(shown),
    programs: programs_needed(shown),
    parts: shown,
    abandoned: abandoned_runs(db, saved, user, id),
  }
}

fn abandoned_runs(db: State, saved: Entries, user: User, collection_id: Str) -> List<ShownRun> {
  proved require promises.is_copy_of(db, saved)
  claim succeeds and every it in result {
    db.runs.row((user.id, collection_id, it.id)) is some(run) and shows_run(db, user.id, run, it)
  }

  var shown = List<ShownRun>()
  for key in db.runs.all().under((user.id, collection_id)).reversed().keys() {
    run = access.own_run(db, user, collection_id, key.2)
    if run.abandoned is not none { shown.push(runs.shown(db, saved, user, key.2, run)) }
  }

  shown
}

fn totals(shown: [ShownPart]) -> List<Total> {
  Stage.all.map(stage => Total {
    stage,
    files: shown.filter(it => it.stage == stage).sum(it => Int(it.named.part.files)),
  })
}

// Those of the ready parts' first chains, in the order that they come up.
fn programs_needed(shown: [ShownPart]) -> List<Program> {
  var needed = Set<Program>()
  for part in shown {
    :ready(offer) = part.prospect else continue
    first = offer.best[0]
    for i, step in first.steps {
      needed.add(Program { name: step.program, runs_on: step.runs_on, outage: first.outages[i] })
    }
  }

  needed.keys()
}

fn shown_part(db: State, saved: Entries, user: User, collection_id: Str, id: Str) -> ShownPart {
  proved require promises.is_copy_of(db, saved)
  proved require db.parts.row((user.id, collection_id, id)) is not none
  claim succeeds and shows_part(db, user.id, collection_id, result)

  (named, prospect) = if db.runs.find(it => it.live, (user.id, collection_id, id))
      is some((key, run)) {
    shown = runs.shown(db, saved, user, key.2, run)
    (shown.named, Prospect.live_run(shown))
  } else {
    part = access.own_part(db, user, collection_id, id)
    (parts.named(db, part), parts.prospect(db, saved, part))
  }

  ShownPart { id, named, stage: parts.stage_of(prospect), prospect }
}

spec fn shows_part(db: State, user_id: Str, collection_id: Str, shown: ShownPart) -> Bool {
  key = (user_id, collection_id, shown.id)
  if shown.prospect is :live_run(it) {
    db.runs.row((user_id, collection_id, it.id)) is some(run)
      and (run.part_id == shown.id and run.abandoned is none)
      and shows_run(db, user_id, run, it)
  } else {
    identical(db.parts.row(key), some(Private(user_id, SavedPart { part: shown.named.part })))
      and not db.has_live_run(key)
      and is_prospect_of(db, shown.named.part, shown.prospect)
  }
}

export mutation add(edit db: State, edit tx: Tx, title: Title) -> Text {
  refuse_blank(:title, title)
  if db.collections.count_under(tx.user_id) >= most_collections {
    fail calls.invalid("You have {most_collections} collections. Delete one to make room.")
  }

  id = tx.new_id()
  db.collections.insert((tx.user_id, id), Private(tx.user_id, Collection {
    title,
    created_at: tx.now,
  }))

  id
}

export mutation rename(user: User, edit db: State, id: Text, change: Edit<Title>) -> Title {
  saved = access.own_collection(db, user, id)
  title = change.over(saved.title)
  if title != saved.title { refuse_blank(:title, title) }
  db.collections.put((user.id, id), Private(user.id, Collection { ..saved, title }))
  title
}

export mutation delete(user: User, edit db: State, id: Text) {
  _ = access.own_collection(db, user, id)
  db.collections.remove((user.id, id))
  _ = db.parts.remove_range(:under((user.id, id)))
  _ = db.runs.remove_range(:under((user.id, id)))
}
