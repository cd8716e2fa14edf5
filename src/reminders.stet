// The organizer's reminders to guests who owe answers.
import calls
import server/backend { Tx }
import ./access
import ./gathering { Gathering, Guest, Reminder }
import ./news_mail
import ./owing { Excuse }
import ./state { State }

export mutation send(edit db: State, edit tx: Tx, id: Text, guest_id: Int) {
  var gathering = access.as_organizer(db, tx.user_id, id)
  guest = copy (gathering.guests.get(guest_id)
    else fail calls.invalid("That guest is no longer on the list."))
  if owing.excuse(gathering, guest, tx.now) is some(excuse) {
    fail calls.invalid(explain(excuse, guest.name))
  }

  record(edit gathering, guest, tx.now)
  news_mail.tell_guests(edit tx, id, [guest], :reminder)
  db.save(id, gathering)
}

// Returns the names of those who were reminded.
export mutation send_to_all(edit db: State, edit tx: Tx, id: Text) -> List<Text> {
  var gathering = access.as_organizer(db, tx.user_id, id)
  reminded = record_all(edit gathering, tx.now)
  news_mail.tell_guests(edit tx, id, reminded, :reminder)
  db.save(id, gathering)
  reminded.map(guest => guest.name)
}

// Saves a reminder for each guest who can be reminded, and returns them.
pub fn record_all(edit gathering: Gathering, now: Moment) -> List<Guest> {
  due = gathering.guests.values().filter(guest => owing.excuse(gathering, guest, now) is none)
  for guest in due { record(edit gathering, guest, now) }
  due
}

fn record(edit gathering: Gathering, guest: Guest, now: Moment) {
  :joined(user_id) = guest.seat else panic("anyone else has an excuse")
  gathering.reminders[user_id] = Reminder { sent_at: now, date_ids: gathering.dates.keys() }
}

fn explain(excuse: Excuse, name: Str) -> Text {
  match excuse {
    :date_is_fixed => "The date has already been fixed."
    :has_not_joined => "{name} hasn't joined yet. Send them their link instead."
    :has_left => "{name} has left."
    :is_organizer => "You can't remind yourself."
    :owes_nothing => "{name} has nothing left to answer."
    :was_just_reminded => "{name} was reminded less than 24 hours ago."
  }
}
