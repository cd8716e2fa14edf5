// The organizer's guest list.
import calls
import server/backend { Tx }
import ../share/limits { max_guests }
import ./access
import ./effects { changes_only_guest }
import ./gathering { Gathering, Guest, PersonalLink }
import ./state { State }

pub type GuestName = state.UserName
pub data NewGuest { name: GuestName, is_essential: Bool }

export mutation add(edit db: State, edit tx: Tx, id: Text, guest: NewGuest) {
  var gathering = access.as_organizer(db, tx.user_id, id)
  invite(edit gathering, guest, code: tx.new_id())
  db.save(id, gathering)
}

export mutation set_essential(
  edit db: State,
  edit tx: Tx,
  id: Text,
  guest_id: Int,
  is_essential: Bool,
) {
  claim succeeds
    == ((old db).saved(id) is some(was)
      and was.organizer_id == tx.user_id
      and was.guests.has(guest_id))
  claim if succeeds {
    db.has_edit(old db, id, (was, saved) => {
      was.guests.get(guest_id) is some(listed)
        and identical(saved.guests.get(guest_id), some(Guest { ..listed, is_essential }))
        and changes_only_guest(was, saved, guest_id)
    })
  }

  var gathering = access.as_organizer(db, tx.user_id, id)
  edit guest =
    gathering.guests.get(guest_id) else fail calls.invalid("That guest is no longer on the list.")
  guest.is_essential = is_essential
  db.save(id, gathering)
}

export mutation remove(edit db: State, edit tx: Tx, id: Text, guest_id: Int) {
  var gathering = access.as_organizer(db, tx.user_id, id)
  removed = gathering.guests.swap_remove(guest_id)
  if removed?.seat is some(:joined(user_id)) { gathering.dismiss_reminder(user_id) }
  db.save(id, gathering)
}

// Keeps a place for someone, which they take by opening the link that has `code` in it.
pub fn invite(edit gathering: Gathering, guest: NewGuest, code: Str) {
  name = guest.name.trim()
  link = PersonalLink { name, code }
  put_on_list(edit gathering, Guest {
    name,
    seat: :invited,
    link,
    is_essential: guest.is_essential,
  })
}

pub fn put_on_list(edit gathering: Gathering, take guest: Guest) {
  claim if succeeds { only_adds(old guest, old gathering, gathering) }

  if gathering.guests.size >= max_guests {
    fail calls.invalid("The guest list is full. A gathering can have up to {max_guests} guests.")
  }

  guest_id = gathering.new_id()
  gathering.guests[guest_id] = guest
}

pub spec fn only_adds(guest: Guest, was: Gathering, changed: Gathering) -> Bool {
  identical(changed, Gathering { ..was, guests: changed.guests, last_id: changed.last_id })
    and changed.last_id == was.last_id + 1
    and not was.guests.has(changed.last_id)
    and identical(changed.guests.get(changed.last_id), some(guest))
    and every id: Int {
      id == changed.last_id or identical(changed.guests.get(id), was.guests.get(id))
    }
}
