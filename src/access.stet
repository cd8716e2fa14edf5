// Who may see and do what. Saved gatherings are private, so queries and mutations get them from
// these functions, and don't test the user themselves.
import server/backend { User }
import server/private_rows { Private }
import ./gathering { Gathering }
import ./state { State }

// Returns none unless the user organizes this gathering or is a guest at it.
pub fn open(stored: Private<Gathering>, user_id: Str) -> Gathering? {
  claim if result is some(found) { found.includes(user_id) }

  saved = try stored.read(private_rows.read_as(stored.owner))
  if saved.includes(user_id) { saved } else { none }
}

// The user's gatherings with their ids, newest first.
pub fn all_for(db: State, user: User) -> List<(Text, Gathering)> {
  ids = db.gatherings.all_with_key(it => it.person, user.id).reversed().keys()
  ids.filter_map(id => (copy id, try open(try db.gatherings.get(id), user.id)))
}
