// The organizer's word that a guest whom they named is someone who has joined by another link.
// That's called a match. Since `match` is a keyword in Stet, the verb for making one is `merge`.
import calls
import server/backend { Tx }
import ../share/names { isolated }
import ./access
import ./gathering { Gathering, Guest }
import ./rules
import ./state { State }

export mutation merge(edit db: State, edit tx: Tx, id: Text, named_id: Int, picked_id: Int) {
  claim succeeds
    == ((old db).saved(id) is some(was)
      and was.organizer_id == tx.user_id
      and can_merge(was, named_id, picked_id))
  claim if succeeds {
    db.has_edit(old db, id, (was, saved) => merges(was, saved, named_id, picked_id))
  }

  var gathering = access.as_organizer(db, tx.user_id, id)
  merge_places(edit gathering, named_id, picked_id)
  db.save(id, gathering)
}

// The picked guest's place is the one that stays, so nothing of theirs has to be moved.
fn merge_places(edit gathering: Gathering, named_id: Int, picked_id: Int) {
  claim succeeds == can_merge(old gathering, named_id, picked_id)
  claim if succeeds { merges(old gathering, gathering, named_id, picked_id) }
  claim if succeeds {
    rules.hold_for_guests(old gathering, gathering, gathering.organizer_id)
  }

  named = copy (gathering.guests.get(named_id)
    else fail calls.invalid("The guest that you named is no longer on the list."))
  if named.seat is not :invited {
    fail calls.invalid("{isolated(named.name)} has already joined by that guest's link.")
  }

  edit picked = gathering.guests.get(picked_id)
    else fail calls.invalid("The guest that you picked is no longer on the list.")
  match picked.seat {
    :invited => fail calls.invalid("{isolated(picked.name)} hasn't joined yet.")
    :left(_) => fail calls.invalid("{isolated(picked.name)} has left.")
    :joined(user_id) if user_id == gathering.organizer_id =>
      fail calls.invalid("You can't take a place that's kept for a guest.")
    :joined(_) => {}
  }

  picked.matched_to.push(named.name)
  picked.is_essential = picked.is_essential or named.is_essential

  // Guests see who said yes in this order, which `swap_remove` would change.
  gathering.guests.retain((id, _) => id != named_id)
}

pub spec fn can_merge(gathering: Gathering, named_id: Int, picked_id: Int) -> Bool {
  gathering.guests.get(named_id)?.seat is some(:invited)
    and gathering.guests.get(picked_id)?.seat is some(:joined(user_id))
    and user_id != gathering.organizer_id
}

// Whether the named guest's place has gone, the picked guest has its name and any star, and nothing
// else has changed.
pub spec fn merges(was: Gathering, saved: Gathering, named_id: Int, picked_id: Int) -> Bool {
  identical(saved, Gathering { ..was, guests: saved.guests })
    and was.guests.get(named_id) is some(named)
    and was.guests.get(picked_id) is some(picked)
    and not saved.guests.has(named_id)
    and saved.guests.get(picked_id) is some(merged)
    and merged.matched_to == picked.matched_to + [named.name]
    and identical(merged, Guest {
      ..picked,
      matched_to: merged.matched_to,
      is_essential: picked.is_essential or named.is_essential,
    })
    and every id: Int {
      id == named_id or id == picked_id or identical(saved.guests.get(id), was.guests.get(id))
    }
}
