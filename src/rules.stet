// How a gathering may change. `State.rules` applies each of these to every change that's saved,
// with the gathering as it was `before` and `after`, and the user who made the change.
import ./facts
import ./gathering { Ask, Deadline, Gathering, Guest }
import ./verdict

// Removing a guest or a date takes its answers along, and doesn't count as changing them.
pub fn keeps_others_answers(before: Gathering, after: Gathering, user_id: Str) -> Bool {
  after.guests.all((guest_id, guest) => {
    guest.seat.belongs_to(user_id)
      or (guest.answers.all((date_id, answer) => before.answer(guest_id, date_id) == answer)
        and after.dates.all(
          (date_id, _) => guest.answers.get(date_id) == before.answer(guest_id, date_id)
        ))
  })
}

// If a date could be moved, a yes would move with it to a day that the guest never agreed to.
// Changing the time zone moves them all.
pub fn moves_no_date(before: Gathering, after: Gathering) -> Bool {
  after.dates.all((id, date) => {
    not before.dates.has(id)
      or (before.dates.get(id) == date and before.time_zone == after.time_zone)
  })
}

// Each new date or guest gets an id that has never been used, so that a stale screen can't answer
// for the wrong date or remove the wrong guest.
pub fn reuses_no_id(before: Gathering, after: Gathering) -> Bool {
  before.last_id <= after.last_id
    and after.dates.all((id, _) => before.dates.has(id) or before.last_id < id <= after.last_id)
    and after.guests.all((id, _) => before.guests.has(id) or before.last_id < id <= after.last_id)
}

// A yes is shown under its guest's name, and whoever could rewrite a link could take its place.
pub fn keeps_names_and_links(before: Gathering, after: Gathering, user_id: Str) -> Bool {
  after.guests.all((id, guest) => {
    was = before.guests.get(id) else return true

    // A new field won't compile until it's listed here. The rest have rules of their own.
    Guest { name, link, seat, is_essential: _, answers: _, asks: _, matched_to: _ } = guest
    link == was.link and (name == was.name or seat == :joined(user_id))
  })
}

pub fn keeps_others_seats(before: Gathering, after: Gathering, user_id: Str) -> Bool {
  after.guests.all((id, guest) => match before.guests.get(id)?.seat {
    none | some(:invited) => guest.seat is :invited or guest.seat.belongs_to(user_id)
    some(taken) =>
      guest.seat == taken or (taken.belongs_to(user_id) and guest.seat.belongs_to(user_id))
  })
}

// A place that's kept for a named guest is never the organizer's to take.
pub fn keeps_organizer_out_of_kept_places(before: Gathering, after: Gathering) -> Bool {
  after.guests.all((id, guest) => {
    was = before.guests.get(id)
    is_kept = if was is some(place) { place.seat is :invited } else { guest.link is not none }
    not (is_kept and guest.seat.belongs_to(before.organizer_id))
  })
}

// Only the organizer says who a named guest is, and it's another guest who has joined. The unused
// place goes, and that guest gains its name and any star, and keeps all that was theirs.
pub fn keeps_matches_genuine(before: Gathering, after: Gathering, user_id: Str) -> Bool {
  after.guests.all((id, guest) => {
    was = before.guests.get(id) else return guest.matched_to.is_empty()
    if guest.matched_to == was.matched_to { return true }
    before.organizer_id == user_id
      and was.seat is :joined(holder)
      and holder != before.organizer_id
      and guest.seat == was.seat
      and guest.answers == was.answers
      and guest.asks == was.asks
      and after.reminders == before.reminders
      and guest.matched_to.size == was.matched_to.size + 1
      and guest.matched_to[..was.matched_to.size] == was.matched_to
      and before.guests.any((named_id, named) => {
        named.seat is :invited
          and not after.guests.has(named_id)
          and guest.matched_to.last() == named.name
          and guest.is_essential == (was.is_essential or named.is_essential)
      })
  })
}

// Whoever takes a place has no other. Nobody can take one for someone else (`keeps_others_seats`),
// so this only has to look at the user's.
pub fn takes_no_second_place(before: Gathering, after: Gathering, user_id: Str) -> Bool {
  after.guests.all((id, guest) => {
    not guest.seat.belongs_to(user_id)
      or (before.guests.get(id) is some(was) and was.seat.belongs_to(user_id))
      or after.guests.all((other_id, other) => other_id == id or not other.seat.belongs_to(user_id))
  })
}

// Whether a change leaves alone all that's the organizer's to decide.
pub fn keeps_plan(before: Gathering, after: Gathering, user_id: Str) -> Bool {
  // A new field won't compile until it's listed here. The last two have rules of their own.
  Gathering {
    organizer_id,
    details,
    time_zone,
    group_code,
    dates,
    fixed_date_id,
    guests,
    last_id,
    deadline: _,
    reminders: _,
  } = after

  organizer_id == before.organizer_id
    and details == before.details
    and time_zone == before.time_zone
    and group_code == before.group_code
    and dates == before.dates
    and fixed_date_id == before.fixed_date_id
    and (last_id == before.last_id or adds_next_guest(before, after))
    and before.guests.all((id, _) => guests.has(id))
    and guests.all((id, guest) => match before.guests.get(id) {
      some(was) => guest.is_essential == was.is_essential
      none => guest.seat.belongs_to(user_id) and not guest.is_essential
    })
}

// Whether a change uses up just one id, for a guest that it adds.
fn adds_next_guest(before: Gathering, after: Gathering) -> Bool {
  before.last_id.checked_add(1) == after.last_id
    and after.guests.has(after.last_id)
    and not before.guests.has(after.last_id)
}

// Only the organizer makes a request, and only of a rescuer. Only that guest replies to it.
pub fn keeps_requests_genuine(before: Gathering, after: Gathering, user_id: Str) -> Bool {
  is_organizer = before.organizer_id == user_id
  after.guests.all((guest_id, guest) => {
    is_own = guest.seat.belongs_to(user_id)
    after.dates.all((date_id, _) => {
      earlier = before.ask(guest_id, date_id)
      if guest.asks.get(date_id) == earlier { return true }
      match guest.asks.get(date_id) {
        none => is_organizer or is_own
        some(ask) if ask.reply is none =>
          is_organizer and verdict.can_rescue(before, date_id, guest_id)
        some(replied) => is_own and earlier == Ask { ..replied, reply: none }
      }
    })
  })
}

// A guest who stays loses no answer and no reply for a date that stays. A request only goes if the
// organizer withdraws it while it's waiting.
pub fn drops_nothing(before: Gathering, after: Gathering, user_id: Str) -> Bool {
  is_organizer = before.organizer_id == user_id
  after.guests.all((id, guest) => {
    was = before.guests.get(id) else return true
    if guest.seat is :left(_) { return true }
    was.answers.all((date_id, _) => guest.answers.has(date_id) or not after.dates.has(date_id))
      and was.asks.all((date_id, ask) => {
        guest.asks.has(date_id)
          or not after.dates.has(date_id)
          or (is_organizer and ask.reply is none)
      })
  })
}

pub fn fixes_only_what_works(before: Gathering, after: Gathering, now: Moment) -> Bool {
  date_id = after.fixed_date_id else return true
  if before.fixed_date_id == date_id { return true }
  after.dates.get(date_id) is some(date) and now < date.passes_at and verdict.works(after, date_id)
}

// Only the organizer or their answer-by day reminds, and only another guest who has joined and owes
// an answer. This reads the gathering for itself, so that a slip in owing.stet can't change it too.
pub fn reminds_only_who_owes(
  before: Gathering,
  after: Gathering,
  user_id: Str,
  now: Moment,
) -> Bool {
  after.reminders.all((person_id, _) => {
    if not is_reminded(before, after, person_id) { return true }
    (before.organizer_id == user_id or is_the_days_reminder(before, after, user_id, now))
      and before.organizer_id != person_id
      and before.fixed_date_id is none
      and before.guests.any((_, guest) => {
        guest.seat == :joined(person_id)
          and before.dates.any((id, date) => now < date.passes_at and not guest.answers.has(id))
      })
  })
}

// The day's changes are made by no user, and it has only one turn to remind.
fn is_the_days_reminder(before: Gathering, after: Gathering, user_id: Str, now: Moment) -> Bool {
  user_id == ""
    and before.deadline is some(deadline)
    and deadline.next is :remind
    and deadline.reminds_at <= now < deadline.ends_at
    and after.deadline?.next is some(:report)
}

// A deadline comes and goes with the day, which is the organizer's to choose (`keeps_plan`).
// Otherwise it only moves on from a duty that's due.
pub fn keeps_deadline(before: Gathering, after: Gathering, user_id: Str, now: Moment) -> Bool {
  if after.details.answer_by != before.details.answer_by {
    return (after.deadline is none) == (after.details.answer_by is none)
  }

  if after.deadline == before.deadline { return true }
  was = before.deadline else return false
  user_id == ""
    and was.due_at() is some(due_at)
    and due_at <= now
    and after.deadline
      == Deadline { ..was, next: if now < was.ends_at { :report } else { :nothing } }
    and changes_only_chasing(before, after)
}

fn changes_only_chasing(before: Gathering, after: Gathering) -> Bool {
  after == Gathering { ..before, deadline: after.deadline, reminders: after.reminders }
}

// No reminder is forgotten or backdated, so each comes a full day after the one before.
pub fn spaces_reminders(before: Gathering, after: Gathering, now: Moment) -> Bool {
  before.reminders.all((person_id, _) => after.reminders.has(person_id))
    and after.reminders.all((person_id, reminder) => {
      if not is_reminded(before, after, person_id) { return true }
      if before.reminders.get(person_id) is some(last) and now - last.sent_at < 24h { return false }
      reminder.sent_at == now
    })
}

// A change that reminds someone does nothing else. Any other can only take a reminder off the
// screen, for the organizer or for a guest who leaves.
pub fn keeps_reminders_apart(before: Gathering, after: Gathering, user_id: Str) -> Bool {
  after.reminders.all((person_id, reminder) => {
    before.reminders.get(person_id) == reminder
      or is_reminded(before, after, person_id)
      or (reminder.date_ids.is_empty()
        and (before.organizer_id == user_id
          or (person_id == user_id
            and after.guests.any((_, guest) => guest.seat == :left(user_id)))))
  })
    and (after.reminders.all((person_id, _) => not is_reminded(before, after, person_id))
      or changes_only_chasing(before, after))
}

fn is_reminded(before: Gathering, after: Gathering, person_id: Str) -> Bool {
  after.reminders.get(person_id)?.sent_at != before.reminders.get(person_id)?.sent_at
}

pub spec fn hold_for_chasing(
  before: Gathering,
  after: Gathering,
  user_id: Str,
  now: Moment,
) -> Bool {
  reminds_only_who_owes(before, after, user_id, now)
    and spaces_reminders(before, after, now)
    and keeps_reminders_apart(before, after, user_id)
    and keeps_deadline(before, after, user_id, now)
}

// The rules that go through the guest list. If the proofs of `State.rules` get lost in a mutation,
// move its edit to a function that claims this, which is much quicker to prove there.
pub spec fn hold_for_guests(before: Gathering, after: Gathering, user_id: Str) -> Bool {
  keeps_others_answers(before, after, user_id)
    and reuses_no_id(before, after)
    and keeps_names_and_links(before, after, user_id)
    and keeps_others_seats(before, after, user_id)
    and keeps_organizer_out_of_kept_places(before, after)
    and keeps_matches_genuine(before, after, user_id)
    and takes_no_second_place(before, after, user_id)
    and (before.organizer_id == user_id or keeps_plan(before, after, user_id))
    and keeps_requests_genuine(before, after, user_id)
    and drops_nothing(before, after, user_id)
    and (facts.names_only_listed_dates(after) or not facts.names_only_listed_dates(before))
    and (facts.hears_only_from_joined_guests(after)
      or not facts.hears_only_from_joined_guests(before))
}
