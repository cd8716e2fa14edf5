// Starting a gathering, editing its details and deleting it.
import calls { Edit, Seen }
import server/backend { Tx }
import ./access
import ./account
import ./answer_by
import ./dates
import ./gathering { Answer, Details, Gathering, Guest, Slot }
import ./guests { NewGuest }
import ./news_mail
import ./state { State }

const max_organized = 200

// What an organizer starts with.
pub data Plan {
  details: Details,
  time_zone: Text,
  slots: List<Slot>,
  guests: List<NewGuest> = [],
  organizer_comes: Bool = false,
}

export mutation create(edit db: State, edit tx: Tx, plan: Plan) -> Text {
  if db.gatherings.count_by(it => it.organizer, tx.user_id) >= max_organized {
    fail calls.invalid(
      "You can organize up to {max_organized} gatherings. Delete an old one first."
    )
  }

  var gathering = Gathering {
    organizer_id: copy tx.user_id,
    details: plan.details,
    time_zone: plan.time_zone,
    group_code: tx.new_id(),
  }

  dates.propose(edit gathering, plan.slots, tx.now)
  gathering.deadline = answer_by.deadline_for(gathering, plan.details.answer_by, tx.now)
  if plan.organizer_comes {
    seat_organizer(edit gathering, account.name_of(db, tx.user_id))
  }

  spec own_id = gathering.last_id
  for guest in plan.guests {
    invariant gathering.organizer_id == tx.user_id and gathering.fixed_date_id is none
    invariant gathering.last_id >= 0
    invariant every id, listed in gathering.guests { listed.seat is :invited or id == own_id }
    invariant every id, _ in gathering.dates { 0 < id <= gathering.last_id }
    invariant every id, _ in gathering.guests { 0 < id <= gathering.last_id }
    invariant every _, listed in gathering.guests {
      every date_id, _ in listed.answers { gathering.dates.has(date_id) }
    }

    invariant every _, listed in gathering.guests {
      listed.asks.is_empty()
        and listed.matched_to.is_empty()
        and ((listed.seat == :joined(tx.user_id) and listed.link is none)
          or (listed.seat is :invited and listed.answers.is_empty()))
    }

    guests.invite(edit gathering, guest, code: tx.new_id())
  }

  id = tx.new_id()
  db.add(id, gathering)
  id
}

export mutation update(edit db: State, edit tx: Tx, id: Text, change: Edit<Details>) -> Details {
  claim if succeeds {
    db.has_edit(old db, id, (was, saved) => {
      identical(saved, Gathering { ..was, details: result, deadline: saved.deadline })
        and (saved.deadline == was.deadline or result.answer_by != was.details.answer_by)
    })
  }

  var gathering = access.as_organizer(db, tx.user_id, id)
  details = change.over(gathering.details)
  if details.answer_by != gathering.details.answer_by {
    gathering.deadline = answer_by.deadline_for(gathering, details.answer_by, tx.now)
  }

  if details.place != gathering.details.place and gathering.is_on(tx.now) {
    news_mail.tell_guests(edit tx, id, gathering.guests.values(), :place_changed)
  }

  gathering.details = details
  db.save(id, gathering)
  details
}

// `fixed_date_id` is what the screen showed, so that nobody unknowingly deletes a settled plan.
export mutation delete(edit db: State, edit tx: Tx, id: Text, fixed_date_id: Seen<Int?>) {
  gathering = access.as_organizer(db, tx.user_id, id)
  fixed_date_id.check_unchanged(gathering.fixed_date_id)
  if gathering.is_on(tx.now) {
    title = gathering.details.title
    news_mail.tell_guests(edit tx, id, gathering.guests.values(), :called_off, deleted_title: title)
  }

  db.gatherings.remove(id)
}

// The organizer has said that they're essential, and can make every date that they've listed.
fn seat_organizer(edit gathering: Gathering, name: Str) {
  answers = Map.of(gathering.dates.keys(), date_id => (date_id, Answer.yes))
  organizer = Guest { name, seat: :joined(gathering.organizer_id), is_essential: true, answers }
  guests.put_on_list(edit gathering, organizer)
}
