// Starting a gathering, and listing a person's own.
import server/backend { Tx, User }
import ./access
import ./gathering { Details, Gathering }
import ./state { State }

pub data Summary { key id: Text, title: Text }

export query mine(user: User, db: State) -> List<Summary> {
  access.all_for(db, user).map(((id, gathering)) => Summary { id, title: gathering.details.title })
}

export mutation create(edit db: State, edit tx: Tx, details: Details) -> Text {
  id = tx.new_id()
  db.add(id, Gathering { organizer_id: tx.user_id, details })
  id
}
