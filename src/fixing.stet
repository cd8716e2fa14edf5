// Fixing the date, and reopening the choice.
import calls
import server/backend { Tx }
import ../share/names { isolated }
import ./access
import ./dates
import ./effects { is_upcoming }
import ./gathering { Gathering }
import ./news_mail
import ./state { State }
import ./verdict

// The screen says only which date. Whether it works is decided here, from the answers as they are
// now.
export mutation fix(edit db: State, edit tx: Tx, id: Text, date_id: Int) {
  claim succeeds
    == ((old db).saved(id) is some(was)
      and was.organizer_id == tx.user_id
      and was.fixed_date_id is none
      and is_upcoming(was, date_id, tx.now)
      and verdict.works(was, date_id))
  claim if succeeds {
    db.has_edit(old db, id, (was, saved) => {
      identical(saved, Gathering { ..was, fixed_date_id: date_id })
    })
  }

  var gathering = access.as_organizer(db, tx.user_id, id)
  dates.check_none_fixed(gathering)
  dates.check_upcoming(gathering, date_id, tx.now)
  if not verdict.works(gathering, date_id) {
    fail calls.invalid(
      "That date doesn't work now, so it wasn't fixed. {obstacle(gathering, date_id)}"
    )
  }

  gathering.fixed_date_id = date_id
  news_mail.tell_guests(edit tx, id, gathering.guests.values(), :fixed)
  db.save(id, gathering)
}

// This takes the date, so that a stale screen can't undo the fixing of another.
export mutation reopen(edit db: State, edit tx: Tx, id: Text, date_id: Int) {
  claim succeeds
    == ((old db).saved(id) is some(was)
      and was.organizer_id == tx.user_id
      and was.fixed_date_id == date_id)
  claim if succeeds {
    db.has_edit(old db, id, (was, saved) => {
      identical(saved, Gathering { ..was, fixed_date_id: none })
    })
  }

  var gathering = access.as_organizer(db, tx.user_id, id)
  if gathering.fixed_date_id != date_id { fail calls.invalid("That's no longer the fixed date.") }
  gathering.fixed_date_id = none
  news_mail.tell_guests(edit tx, id, gathering.guests.values(), :reopened)
  db.save(id, gathering)
}

// Says why a date doesn't work.
fn obstacle(gathering: Gathering, date_id: Int) -> Text {
  for _, guest in gathering.guests {
    if guest.is_essential and not guest.says_yes(date_id) {
      return "It needs a yes from {isolated(guest.name)}."
    }
  }

  "It has {verdict.turnout(gathering, date_id)} of the {gathering.details.min_turnout} needed."
}
