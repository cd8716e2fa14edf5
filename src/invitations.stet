// Joining a gathering by a link, and leaving it.
import server/backend { Tx, User }
import ./access
import ./account
import ./gathering { Gathering, Guest }
import ./guests
import ./news_mail
import ./rules
import ./state { State }
import ./verdict

pub data Preview {
  title: Text,
  place: Text,
  note: Text,
  organizer: Text,
  addressee: Text?,     // whom a personal link is for
  gathering_id: Text?,  // for someone who can open the gathering already
}

export query preview(user: User, db: State, code: Text) -> Preview {
  access.Admission { id, gathering, guest_id } = access.by_link(db, user.id, code)
  Preview {
    title: gathering.details.title,
    place: gathering.details.place,
    note: gathering.details.note,
    organizer: account.name_of(db, gathering.organizer_id),
    addressee: if guest_id is some(kept) { gathering.guests.get(kept)?.name } else { none },
    gathering_id: if gathering.includes(user.id) { id } else { none },
  }
}

// Returns the gathering's id.
export mutation accept(edit db: State, edit tx: Tx, code: Text) -> Text {
  claim if succeeds {
    db.has_edit(old db, result, (was, saved) => admits(was, saved, tx.user_id, code))
  }

  admission = access.by_link(db, tx.user_id, code)
  var gathering = admission.gathering
  seat(edit gathering, tx.user_id, account.name_of(db, tx.user_id), admission.guest_id)
  db.save(admission.id, gathering)
  admission.id
}

// Whether the user has joined, by one of the gathering's links, and has taken a place that was kept
// only if this is that place's link. The rules can't see a link, so they can't say that.
spec fn admits(was: Gathering, saved: Gathering, user_id: Str, code: Str) -> Bool {
  (any _, guest in saved.guests { guest.seat == :joined(user_id) })
    and (was.group_code == code or any _, guest in was.guests { guest.link?.code == code })
    and every id, guest in was.guests {
      if guest.seat is :invited and guest.link?.code != code {
        saved.guests.get(id)?.seat is some(:invited)
      }
    }
}

fn seat(edit gathering: Gathering, user_id: Str, name: Str, kept_place: Int?) {
  proved require if kept_place is some(id) {
    gathering.organizer_id != user_id
      and gathering.guests.get(id) is some(kept)
      and (kept.seat is :invited or kept.seat.belongs_to(user_id))
  }

  claim if succeeds { rules.hold_for_guests(old gathering, gathering, user_id) }
  claim if succeeds {
    any _, guest in gathering.guests { guest.seat == :joined(user_id) }
  }

  claim every id, guest in old gathering.guests {
    if succeeds and guest.seat is :invited and kept_place != id {
      gathering.guests.get(id)?.seat is some(:invited)
    }
  }

  // Someone who has a place already keeps that one, so that they never count twice.
  if gathering.place_of(user_id) is some(own_id) {
    gathering.guests[own_id].seat = :joined(user_id)
  } else if kept_place is some(kept_id) {
    edit guest = gathering.guests[kept_id]
    guest.name = name
    guest.seat = :joined(user_id)
  } else {
    guests.put_on_list(edit gathering, Guest { name, seat: :joined(user_id) })
  }
}

// The place stays on the list. If it went, an essential guest could make a date work by leaving.
export mutation leave(edit db: State, edit tx: Tx, id: Text) {
  var (gathering, guest_id) = access.as_guest(db, tx.user_id, id)
  was_failing = verdict.fixed_date_fails(gathering, tx.now)
  edit guest = gathering.guests[guest_id]
  guest.seat = :left(tx.user_id)
  guest.answers.clear()
  guest.asks.clear()
  gathering.dismiss_reminder(tx.user_id)
  news_mail.tell_if_stopped_working(edit tx, id, gathering, was_failing)
  db.save(id, gathering)
}

export mutation replace_group_link(edit db: State, edit tx: Tx, id: Text) {
  var gathering = access.as_organizer(db, tx.user_id, id)
  gathering.group_code = tx.new_id()
  db.save(id, gathering)
}
