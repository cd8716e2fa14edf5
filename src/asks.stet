// The organizer's requests that someone rearrange, and the replies.
import calls
import server/backend { Tx }
import ../share/names { isolated }
import ./access
import ./dates
import ./effects { changes_only, is_upcoming, is_waiting, with_reply }
import ./gathering { Answer, Ask, Note }
import ./news_mail
import ./state { State }
import ./verdict

export mutation send(
  edit db: State,
  edit tx: Tx,
  id: Text,
  date_id: Int,
  guest_id: Int,
  note: Note,
) {
  claim succeeds
    == ((old db).saved(id) is some(was)
      and was.organizer_id == tx.user_id
      and was.fixed_date_id is none
      and is_upcoming(was, date_id, tx.now)
      and verdict.can_rescue(was, date_id, guest_id)
      and not is_waiting(was.ask(guest_id, date_id)))
  claim if succeeds {
    db.has_edit(old db, id, (was, saved) => {
      saved.ask(guest_id, date_id) == Ask { note, sent_at: tx.now, reply: none }
        and saved.answer(guest_id, date_id) == was.answer(guest_id, date_id)
        and changes_only(was, saved, guest_id, date_id)
    })
  }

  var gathering = access.as_organizer(db, tx.user_id, id)
  dates.check_none_fixed(gathering)
  dates.check_upcoming(gathering, date_id, tx.now)
  if verdict.works(gathering, date_id) {
    fail calls.invalid("Good news: that date works now, so there's no need to ask.")
  }

  if not verdict.can_rescue(gathering, date_id, guest_id) {
    fail calls.invalid("Things have changed, and that guest can no longer rescue this date.")
  }

  spec was = gathering
  edit guest = gathering.guests[guest_id]
  if guest.owes_reply(date_id) {
    fail calls.invalid("You've already asked {isolated(guest.name)} about that date.")
  }

  guest.asks[date_id] = Ask { note, sent_at: tx.now }
  news_mail.tell_guests(edit tx, id, [guest], :request)
  prove changes_only(was, gathering, guest_id, date_id)
  db.save(id, gathering)
}

export mutation withdraw(edit db: State, edit tx: Tx, id: Text, date_id: Int, guest_id: Int) {
  claim succeeds
    == ((old db).saved(id) is some(was)
      and was.organizer_id == tx.user_id
      and was.ask(guest_id, date_id)?.reply is none)
  claim if succeeds {
    db.has_edit(old db, id, (was, saved) => {
      saved.ask(guest_id, date_id) is none
        and saved.answer(guest_id, date_id) == was.answer(guest_id, date_id)
        and (identical(saved, was) or changes_only(was, saved, guest_id, date_id))
    })
  }

  var gathering = access.as_organizer(db, tx.user_id, id)
  edit guest = gathering.guests.get(guest_id) else return
  if guest.asks.get(date_id)?.reply is not none {
    fail calls.invalid("{isolated(guest.name)} has already replied.")
  }

  guest.asks.swap_remove(date_id)
  db.save(id, gathering)
}

export mutation reply(
  edit db: State,
  edit tx: Tx,
  id: Text,
  date_id: Int,
  is_yes: Bool,
  note: Note,
) {
  claim succeeds
    == ((old db).saved(id) is some(was)
      and access.own_place(was, tx.user_id) is some(own_id)
      and was.fixed_date_id is none
      and is_upcoming(was, date_id, tx.now)
      and is_waiting(was.ask(own_id, date_id)))
  claim if succeeds {
    db.has_edit(old db, id, (was, saved) => {
      access.own_place(was, tx.user_id) is some(own_id)
        and saved.ask(own_id, date_id) == with_reply(was.ask(own_id, date_id), is_yes, note, tx.now)
        and saved.answer(own_id, date_id) == (if is_yes { Answer.yes } else { Answer.no })
        and changes_only(was, saved, own_id, date_id)
    })
  }

  var (gathering, guest_id) = access.as_guest(db, tx.user_id, id)
  dates.check_none_fixed(gathering)
  dates.check_upcoming(gathering, date_id, tx.now)
  edit guest = gathering.guests[guest_id]
  if not guest.owes_reply(date_id) {
    fail calls.invalid(
      "That request is no longer waiting for a reply. You can still change your answer for the date."
    )
  }

  guest.give_answer(date_id, if is_yes { :yes } else { :no }, note, tx.now)
  news_mail.tell(edit tx, id, gathering.organizer_id, :reply)
  db.save(id, gathering)
}
