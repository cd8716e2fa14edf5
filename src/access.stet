// Who may see and do what. Saved gatherings are private, so queries and mutations get them from
// these functions, and don't test the user themselves.
import calls
import server/private_rows { Private }
import ./board { Board }
import ./gathering { Gathering }
import ./state { State }

// Returns none unless the user organizes this gathering or is a guest at it.
pub fn open(stored: Private<Gathering>, user_id: Str) -> Gathering? {
  claim if result is some(found) { found.includes(user_id) }

  saved = try stored.read(private_rows.read_as(stored.owner))
  if saved.includes(user_id) { saved } else { none }
}

// The user's gatherings with their ids, newest first.
pub fn all_for(db: State, user_id: Str) -> List<(Text, Gathering)> {
  ids = db.gatherings.all_with_key(it => it.organizer, user_id).reversed().keys()
  ids.filter_map(id => (copy id, try open(try db.gatherings.get(id), user_id)))
}

// A stranger is told the same whether or not the gathering exists.
pub fn as_anyone_included(db: State, user_id: Str, id: Str) -> Gathering {
  if db.gatherings.get(id) is some(stored) and open(stored, user_id) is some(found) { return found }
  fail calls.not_found("This gathering has been deleted, or you aren't on its guest list.")
}

pub fn as_organizer(db: State, user_id: Str, id: Str) -> Gathering {
  claim if succeeds { result.organizer_id == user_id }

  found = as_anyone_included(db, user_id, id)
  if found.organizer_id != user_id { fail calls.forbidden("Only the organizer can do that.") }
  found
}

pub fn board_for(gathering: Gathering, user_id: Str, now: Moment) -> Board? {
  claim (result is not none) == (gathering.organizer_id == user_id)

  if gathering.organizer_id == user_id { Board(gathering, now) } else { none }
}
