// Starting a gathering, and listing a person's own.
import calls
import server/backend { Tx, User }
import ./access
import ./dates
import ./gathering { Details, Gathering, Slot }
import ./state { State }

pub data Summary { key id: Text, title: Text }

export query mine(user: User, db: State) -> List<Summary> {
  access.all_for(db, user.id)
    .map(((id, gathering)) => Summary { id, title: gathering.details.title })
}

const max_organized = 200

// What an organizer starts with.
pub data Plan { details: Details, time_zone: Text, slots: List<Slot> }

export mutation create(edit db: State, edit tx: Tx, plan: Plan) -> Text {
  if db.gatherings.count_by(it => it.organizer, tx.user_id) >= max_organized {
    fail calls.invalid(
      "You can organize up to {max_organized} gatherings. Delete an old one first."
    )
  }

  var gathering = Gathering {
    organizer_id: tx.user_id,
    details: plan.details,
    time_zone: plan.time_zone,
  }

  dates.propose(edit gathering, plan.slots, tx.now)
  id = tx.new_id()
  db.add(id, gathering)
  id
}
