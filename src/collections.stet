// Someone's collections, and one of them in full. Like plans, they're hers alone.
import calls { Edit }
import server/backend { Tx, User }
import server/private_rows { Private }
import ./access
import ./collection { Collection, NamedPart }
import ./disputes
import ./parts { Prospect, Stage }
import ./state { PlanTitle, State }

const most_collections = 100

pub data ListedCollection { key id: Text, title: Text, created_at: Moment }

// Gives the newest first.
export query list(user: User, db: State) -> List<ListedCollection> {
  db.collections.all().under(user.id).reversed().keys().map(key => listed(db, user, key.1))
}

fn listed(db: State, user: User, id: Str) -> ListedCollection {
  Collection { title, created_at } = access.own_collection(db, user, id)
  ListedCollection { id, title, created_at }
}

pub data ShownPart { key id: Text, named: NamedPart, stage: Stage, prospect: Prospect }
pub data FullCollection { title: PlanTitle, created_at: Moment, parts: List<ShownPart> }

export query one(user: User, db: State, id: Text) -> FullCollection {
  Collection { title, created_at } = access.own_collection(db, user, id)
  saved = disputes.weigh_all(db)
  shown = db.parts.all().under((user.id, id)).keys().map(key => {
    part = access.own_part(db, user, id, key.2)
    prospect = parts.prospect(db, saved, part)
    ShownPart { id: key.2, named: parts.named(db, part), stage: parts.stage_of(prospect), prospect }
  })

  FullCollection { title, created_at, parts: shown }
}

export mutation add(edit db: State, edit tx: Tx, title: PlanTitle) -> Text {
  if db.collections.count_under(tx.user_id) >= most_collections {
    fail calls.invalid("You have {most_collections} collections. Delete one to make room.")
  }

  id = tx.new_id()
  db.collections.insert((tx.user_id, id), Private(tx.user_id, Collection {
    title,
    created_at: tx.now,
  }))

  id
}

export mutation rename(user: User, edit db: State, id: Text, change: Edit<PlanTitle>) -> PlanTitle {
  saved = access.own_collection(db, user, id)
  title = change.over(saved.title)
  db.collections.put((user.id, id), Private(user.id, Collection { ..saved, title }))
  title
}

export mutation delete(user: User, edit db: State, id: Text) {
  _ = access.own_collection(db, user, id)
  db.collections.remove((user.id, id))
  _ = db.parts.remove_range(:under((user.id, id)))
}
