// The organizer's word that a guest whom they named is someone who has joined by another link.
import calls
import server/backend { Tx }
import ./access
import ./gathering { Gathering }
import ./state { State }

export mutation merge(edit db: State, edit tx: Tx, id: Text, named_id: Int, picked_id: Int) {
  var gathering = access.as_organizer(db, tx.user_id, id)
  merge_places(edit gathering, named_id, picked_id)
  db.save(id, gathering)
}

// The picked guest's place is the one that stays, so nothing of theirs has to be moved.
fn merge_places(edit gathering: Gathering, named_id: Int, picked_id: Int) {
  named = copy (gathering.guests.get(named_id)
    else fail calls.invalid("The guest that you named is no longer on the list."))
  if named.seat is not :invited {
    fail calls.invalid("{named.name} has already joined by that guest's link.")
  }

  edit picked = gathering.guests.get(picked_id)
    else fail calls.invalid("The guest that you picked is no longer on the list.")
  match picked.seat {
    :invited => fail calls.invalid("{picked.name} hasn't joined yet.")
    :left(_) => fail calls.invalid("{picked.name} has left.")
    :joined(user_id) if user_id == gathering.organizer_id =>
      fail calls.invalid("You can't take a place that's kept for a guest.")
    :joined(_) => {}
  }

  picked.matched_to = named.name
  picked.is_essential = picked.is_essential or named.is_essential

  // Guests see who said yes in this order, which `swap_remove` would change.
  gathering.guests.retain((id, _) => id != named_id)
}
