// Who may see and do what. Saved gatherings are private, so queries and mutations get them from
// these functions, and don't test the user themselves.
import calls
import server/private_rows { Private }
import ./board { Board }
import ./gathering { Gathering }
import ./state { State }

// Returns none unless the user organizes this gathering or is a guest at it.
pub fn open(stored: Private<Gathering>, user_id: Str) -> Gathering? {
  claim if result is some(found) { found.includes(user_id) }

  saved = try stored.read(private_rows.read_as(stored.owner))
  if saved.includes(user_id) { saved } else { none }
}

// `open` and its claim both call `includes`, so only this would notice a mistake in that.
pub proof fn includes_only_its_people(gathering: Gathering, user_id: Str) {
  claim if gathering.includes(user_id) and gathering.organizer_id != user_id {
    any _, guest in gathering.guests { guest.seat is :joined(holder) and holder == user_id }
  }

  // Nor does it leave any of them out.
  claim gathering.includes(gathering.organizer_id)
  claim every _, guest in gathering.guests {
    if guest.seat == :joined(user_id) { gathering.includes(user_id) }
  }
}

// The user's gatherings with their ids, newest first.
pub fn all_for(db: State, user_id: Str) -> List<(Text, Gathering)> {
  claim every entry in result {
    identical(db.saved(entry.0), some(entry.1)) and entry.1.includes(user_id)
  }

  ids = db.gatherings.all_with_key(it => it.person, user_id).reversed().keys()
  ids.filter_map(id => (copy id, try open(try db.gatherings.get(id), user_id)))
}

// A stranger is told the same whether or not the gathering exists.
pub fn as_anyone_included(db: State, user_id: Str, id: Str) -> Gathering {
  claim succeeds == (db.saved(id) is some(saved) and saved.includes(user_id))
  claim if succeeds { identical(db.saved(id), some(result)) }

  if db.gatherings.get(id) is some(stored) and open(stored, user_id) is some(found) { return found }
  fail calls.not_found("This gathering has been deleted, or you aren't on its guest list.")
}

pub fn as_organizer(db: State, user_id: Str, id: Str) -> Gathering {
  claim if succeeds { result.organizer_id == user_id }

  found = as_anyone_included(db, user_id, id)
  if not organizes(found, user_id) { fail calls.forbidden("Only the organizer can do that.") }
  found
}

// Returns the gathering, and the id of the user's own place on its guest list.
pub fn as_guest(db: State, user_id: Str, id: Str) -> (Gathering, Int) {
  found = as_anyone_included(db, user_id, id)
  guest_id = own_place(found, user_id) else fail calls.forbidden("You aren't on the guest list.")
  (found, guest_id)
}

pub fn own_place(gathering: Gathering, user_id: Str) -> Int? {
  claim if result is some(id) { gathering.guests.get(id)?.seat == :joined(user_id) }

  // Nobody has two places (rules.stet), so whoever has joined hasn't also left.
  claim if result is none {
    (every _, guest in gathering.guests { guest.seat != :joined(user_id) })
      or any _, guest in gathering.guests { guest.seat == :left(user_id) }
  }

  guest_id = try gathering.place_of(user_id)
  if gathering.guests[guest_id].seat is :joined(_) { guest_id } else { none }
}

pub fn organizes(gathering: Gathering, user_id: Str) -> Bool { gathering.organizer_id == user_id }

pub fn board_for(gathering: Gathering, user_id: Str, now: Moment) -> Board? {
  claim (result is not none) == (gathering.organizer_id == user_id)
  claim if result is some(shown) { shown.is_true_of(gathering, now) }

  if organizes(gathering, user_id) { Board(gathering, now) } else { none }
}

// What a link opens. `guest_id` is the place that a personal link keeps.
pub data Admission { id: Text, gathering: Gathering, guest_id: Int? }

const dead_link = "This invitation link doesn't work. Ask the organizer for a new one."

pub fn by_link(db: State, user_id: Str, code: Str) -> Admission {
  claim if succeeds { identical(db.saved(result.id), some(result.gathering)) }
  claim if succeeds {
    match result.guest_id {
      none => result.gathering.group_code == code
      some(kept_id) => result.gathering.guests.get(kept_id) is some(kept)
        and result.gathering.organizer_id != user_id
        and kept.link?.code == code
        and (kept.seat is :invited or kept.seat.belongs_to(user_id))
    }
  }

  [id] = db.gatherings.all_with_key(it => it.link, state.link_key(code)).keys()
    else fail calls.not_found(dead_link)
  stored = db.gatherings.get(id) else panic("the index has just found it")
  gathering = stored.read(private_rows.read_as(stored.owner)) else panic("that's its owner")
  if gathering.group_code == code { return Admission { id, gathering, guest_id: none } }

  // An organizer who tries a personal link mustn't end up answering in that guest's place.
  if organizes(gathering, user_id) {
    fail calls.forbidden("That link is for one of your guests, so only they can use it.")
  }

  guest_id = place_kept_by(gathering, code, user_id) else fail calls.not_found(
    "Someone else has used this personal link. Ask the organizer for your own."
  )
  Admission { id, gathering, guest_id }
}

fn place_kept_by(gathering: Gathering, code: Str, user_id: Str) -> Int? {
  for guest_id, guest in gathering.guests {
    is_available = guest.seat is :invited or guest.seat.belongs_to(user_id)
    if guest.link?.code == code and is_available { return guest_id }
  }

  none
}
