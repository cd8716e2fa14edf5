// What must never happen to a guest. A rule that allows too much is proved as easily as a sound
// one, so these show that the rules together leave no way round. Nothing calls them.
import ./facts
import ./gathering { Gathering }
import ./matching
import ./rules
import ./verdict

// After anyone else's change, each of a guest's answers is one that they'd given, for that very day
// and time. The `require` on `before` is kept too, so several changes can do no more than one.
pub proof fn no_answer_is_forged(
  before: Gathering,
  after: Gathering,
  user_id: Str,
  guest_id: Int,
  date_id: Int,
) {
  require facts.names_only_listed_dates(before)
  require rules.hold_for_guests(before, after, user_id), rules.moves_no_date(before, after)

  claim facts.names_only_listed_dates(after)
  claim if after.guests.get(guest_id) is some(guest)
      and not guest.seat.belongs_to(user_id)
      and guest.answers.get(date_id) is some(answer) {
    before.guests.get(guest_id) is some(was)
      and was.seat == guest.seat
      and was.name == guest.name
      and was.answers.get(date_id) == answer
      and before.dates.get(date_id) is some(date)
      and after.dates.get(date_id) == date
      and after.time_zone == before.time_zone
  }
}

spec fn has_at_most_one_place(gathering: Gathering, person_id: Str) -> Bool {
  every id, guest in gathering.guests {
    every other_id, other in gathering.guests {
      if guest.seat.belongs_to(person_id) and other.seat.belongs_to(person_id) { id == other_id }
    }
  }
}

pub proof fn nobody_counts_twice(
  before: Gathering,
  after: Gathering,
  user_id: Str,
  person_id: Str,
) {
  require has_at_most_one_place(before, person_id), rules.hold_for_guests(before, after, user_id)

  claim has_at_most_one_place(after, person_id)
}

// Someone who isn't the organizer, and doesn't get onto the list, changes nothing at all. A change
// that's made by no user can only be the answer-by day's.
pub proof fn a_stranger_changes_nothing(
  before: Gathering,
  after: Gathering,
  user_id: Str,
  now: Moment,
) {
  require facts.names_only_listed_dates(before), rules.hold_for_guests(before, after, user_id)
  require rules.hold_for_chasing(before, after, user_id, now)
  require before.organizer_id != user_id
  require every _, guest in after.guests { not guest.seat.belongs_to(user_id) }

  claim after == Gathering { ..before, deadline: after.deadline, reminders: after.reminders }
  claim if not (user_id == "" and before.deadline?.due_at() is some(due_at) and due_at <= now) {
    after == before
  }

  prove every id, guest in after.guests {
    before.guests.get(id) is some(was) and every date_id: Int {
      guest.answers.get(date_id) == was.answers.get(date_id)
        and guest.asks.get(date_id) == was.asks.get(date_id)
    }
  }

  prove every id, guest in after.guests {
    before.guests.get(id) is some(was) and guest.answers == was.answers
  }

  prove every id, guest in after.guests {
    before.guests.get(id) is some(was) and guest.asks == was.asks
  }

  prove every id, guest in after.guests { before.guests.get(id) is some(was) and guest == was }
}

// Whoever makes a change, and whatever else it does, it doesn't pester someone or cost them an
// answer.
pub proof fn no_reminder_does_harm(
  before: Gathering,
  after: Gathering,
  user_id: Str,
  person_id: Str,
  now: Moment,
) {
  require rules.hold_for_chasing(before, after, user_id, now)

  claim if before.reminders.get(person_id) is some(last) {
    after.reminders.get(person_id) is some(next)
      and (next.sent_at == last.sent_at or next.sent_at - last.sent_at >= 24h)
  }

  claim if after.reminders.get(person_id)?.sent_at != before.reminders.get(person_id)?.sent_at {
    after.guests == before.guests
      and after.dates == before.dates
      and after.details == before.details
      and any _, guest in before.guests {
        guest.seat == :joined(person_id)
          and any date_id, _ in before.dates { not guest.answers.has(date_id) }
      }
  }
}

// Saying who a named guest is costs nobody anything that they've said or been sent, and never lets
// a date work without someone who had to be there, or takes their name off the list.
pub proof fn no_match_does_harm(
  before: Gathering,
  after: Gathering,
  named_id: Int,
  picked_id: Int,
  date_id: Int,
) {
  require matching.can_merge(before, named_id, picked_id)
  require matching.merges(before, after, named_id, picked_id)

  claim every id, guest in before.guests {
    if guest.seat is :joined(_) {
      after.guests.get(id)?.seat == guest.seat
        and after.answer(id, date_id) == before.answer(id, date_id)
        and after.ask(id, date_id) == before.ask(id, date_id)
        and after.reminder_for(guest) == before.reminder_for(guest)
    }
  }

  claim every id, guest in before.guests {
    if guest.is_essential and verdict.works(after, date_id) {
      before.answer(if id == named_id { picked_id } else { id }, date_id) is some(:yes)
    }
  }

  claim before.guests.get(named_id) is some(named)
    and after.guests.get(picked_id) is some(picked)
    and picked.invited_as().has(named.name)
}

// Whoever makes a change, a guest who stays on the list goes on standing for each named guest that
// they stood for.
pub proof fn no_name_is_lost(before: Gathering, after: Gathering, user_id: Str, name: Text) {
  require rules.hold_for_guests(before, after, user_id)

  claim every id, guest in after.guests {
    if before.guests.get(id) is some(was) and was.invited_as().has(name) {
      guest.invited_as().has(name)
    }
  }
}

// The rules compare a new gathering with an empty one, so this is where each fact begins.
pub proof fn each_fact_starts_true(gathering: Gathering, person_id: Str) {
  claim facts.names_only_listed_dates(gathering.emptied())
  claim facts.hears_only_from_joined_guests(gathering.emptied())
  claim facts.lists_its_fixed_date(gathering.emptied())
  claim has_at_most_one_place(gathering.emptied(), person_id)
}
