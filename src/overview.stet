// A gathering's screen, as one person may see it.
import server/backend { Now, User }
import ./access
import ./account
import ./board { Board }
import ./gathering { Slot }
import ./state { State }

pub data ListedDate { key id: Int, slot: Slot }

pub data Overview {
  title: Text,
  place: Text,
  note: Text,
  organizer: Text,
  time_zone: Text,
  dates: List<ListedDate>,
  board: Board?,  // Only the organizer gets this.
}

export query show(user: User, db: State, now: Now, id: Text) -> Overview {
  gathering = access.as_anyone_included(db, user.id, id)
  Overview {
    title: gathering.details.title,
    place: gathering.details.place,
    note: gathering.details.note,
    organizer: account.name_of(db, gathering.organizer_id),
    time_zone: gathering.time_zone,
    board: access.board_for(gathering, user.id, now),
    dates: gathering.dates_in_order()
      .map(((date_id, date)) => ListedDate { id: date_id, slot: date.slot }),
  }
}
