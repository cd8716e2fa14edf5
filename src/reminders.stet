// The organizer's reminders to guests who owe answers.
import calls
import server/backend { Tx }
import ../share/names { isolated }
import ./access
import ./gathering { Gathering, Guest, Reminder }
import ./news_mail
import ./owing { Excuse, can_be_reminded }
import ./state { State }

export mutation send(edit db: State, edit tx: Tx, id: Text, guest_id: Int) {
  claim succeeds
    == ((old db).saved(id) is some(was)
      and was.organizer_id == tx.user_id
      and was.guests.get(guest_id) is some(guest)
      and can_be_reminded(was, guest, tx.now))
  claim if succeeds {
    db.has_edit(old db, id, (was, saved) => {
      was.guests.get(guest_id) is some(guest) and reminds_just([guest], was, saved, tx.now)
    })
  }

  var gathering = access.as_organizer(db, tx.user_id, id)
  guest = copy (gathering.guests.get(guest_id)
    else fail calls.invalid("That guest is no longer on the list."))
  if owing.excuse(gathering, guest, tx.now) is some(excuse) {
    fail calls.invalid(explain(excuse, isolated(guest.name)))
  }

  record(edit gathering, guest, tx.now)
  news_mail.tell_guests(edit tx, id, [guest], :reminder)
  db.save(id, gathering)
}

// Returns the names of those who were reminded.
export mutation send_to_all(edit db: State, edit tx: Tx, id: Text) -> List<Text> {
  claim succeeds == ((old db).saved(id) is some(was) and was.organizer_id == tx.user_id)
  claim if succeeds {
    db.has_edit(old db, id, (was, saved) => {
      reminds_just(all_who_can_be(was, tx.now), was, saved, tx.now)
        and result == all_who_can_be(was, tx.now).map(guest => guest.name)
    })
  }

  var gathering = access.as_organizer(db, tx.user_id, id)
  reminded = record_all(edit gathering, tx.now)
  news_mail.tell_guests(edit tx, id, reminded, :reminder)
  db.save(id, gathering)
  reminded.map(guest => guest.name)
}

// Saves a reminder for each guest who can be reminded, and returns them.
pub fn record_all(edit gathering: Gathering, now: Moment) -> List<Guest> {
  claim identical(result[..], all_who_can_be(old gathering, now))
  claim reminds_just(result, old gathering, gathering, now)

  due = gathering.guests.values().filter(guest => owing.excuse(gathering, guest, now) is none)
  for done, guest in due {
    invariant reminds_just(due[..done], old gathering, gathering, now)

    record(edit gathering, guest, now)
  }

  due
}

fn record(edit gathering: Gathering, guest: Guest, now: Moment) {
  :joined(user_id) = guest.seat else panic("anyone else has an excuse")
  gathering.reminders[user_id] = Reminder { sent_at: now, date_ids: gathering.dates.keys() }
}

spec fn all_who_can_be(gathering: Gathering, now: Moment) -> [Guest] {
  gathering.guests.values().filter(guest => can_be_reminded(gathering, guest, now))
}

// Whether these guests are now reminded of the listed dates, and nothing else has changed.
spec fn reminds_just(guests: [Guest], was: Gathering, saved: Gathering, now: Moment) -> Bool {
  identical(saved, Gathering { ..was, reminders: saved.reminders }) and every user_id: Text {
    if any guest in guests { guest.seat == :joined(user_id) } {
      saved.reminders.get(user_id) is some(sent)
        and sent.sent_at == now
        and sent.date_ids == was.dates.keys()
    } else {
      identical(saved.reminders.get(user_id), was.reminders.get(user_id))
    }
  }
}

fn explain(excuse: Excuse, name: Str) -> Text {
  match excuse {
    :date_is_fixed => "The date has already been fixed."
    :has_not_joined => "{name} hasn't joined yet. Send them their link instead."
    :has_left => "{name} has left."
    :is_organizer => "You can't remind yourself."
    :owes_nothing => "{name} has nothing left to answer."
    :was_just_reminded => "{name} was reminded less than 24 hours ago."
  }
}
