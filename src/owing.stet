// Which answers a gathering is still waiting for, and who can be reminded of them.
import ./gathering { Gathering, Guest }

// Even a guest who hasn't joined owes an answer.
pub fn owes(gathering: Gathering, guest: Guest, date_id: Int, now: Moment) -> Bool {
  claim result
    == (gathering.dates.get(date_id) is some(date)
      and now < date.passes_at
      and guest.answers.get(date_id) is none
      and guest.seat is :invited | :joined(_)
      and gathering.fixed_date_id is none)

  if gathering.fixed_date_id is not none or guest.seat is :left(_) { return false }
  not guest.answers.has(date_id) and gathering.dates.get(date_id)?.has_passed(now) == false
}

pub fn owes_any(gathering: Gathering, guest: Guest, now: Moment) -> Bool {
  gathering.dates.any((date_id, _) => owes(gathering, guest, date_id, now))
}

pub fn is_anything_owed(gathering: Gathering, now: Moment) -> Bool {
  gathering.guests.any((_, guest) => owes_any(gathering, guest, now))
}

// Why a guest can't be reminded.
pub type Excuse =
  | date_is_fixed
  | has_not_joined
  | has_left
  | is_organizer
  | owes_nothing
  | was_just_reminded

pub const reminder_gap = 24h

pub spec fn can_be_reminded(gathering: Gathering, guest: Guest, now: Moment) -> Bool {
  guest.seat is :joined(user_id)
    and user_id != gathering.organizer_id
    and (any date_id, _ in gathering.dates { owes(gathering, guest, date_id, now) })
    and if gathering.reminders.get(user_id) is some(last) { now - last.sent_at >= 24h }
}

pub fn excuse(gathering: Gathering, guest: Guest, now: Moment) -> Excuse? {
  claim (result is none) == can_be_reminded(gathering, guest, now)

  if gathering.fixed_date_id is not none { return :date_is_fixed }
  match guest.seat {
    :invited => :has_not_joined
    :left(_) => :has_left
    :joined(user_id) if user_id == gathering.organizer_id => :is_organizer
    :joined(_) if not owes_any(gathering, guest, now) => :owes_nothing
    :joined(user_id)
      if gathering.reminders.get(user_id) is some(last) and now - last.sent_at < reminder_gap =>
        :was_just_reminded
    :joined(_) => none
  }
}

// How many answers this guest's screens say that they owe, or none if no reminder shows.
pub fn reminded_to_answer(gathering: Gathering, own_id: Int?, now: Moment) -> Int? {
  claim is_reminder_for(result, gathering, own_id, now)

  guest = try gathering.guests.get(try own_id)
  reminder = try gathering.reminder_for(guest)
  if not reminder.date_ids.any(date_id => owes(gathering, guest, date_id, now)) { return none }
  gathering.dates.count((date_id, _) => owes(gathering, guest, date_id, now))
}

// A reminder shows while a date that it's about is still owed, and counts all that's owed.
pub spec fn is_reminder_for(shown: Int?, gathering: Gathering, own_id: Int?, now: Moment) -> Bool {
  guest_id = own_id else return shown is none
  guest = gathering.guests.get(guest_id) else return shown is none
  if guest.seat is :joined(user_id)
      and gathering.reminders.get(user_id) is some(sent)
      and any date_id in sent.date_ids { owes(gathering, guest, date_id, now) } {
    shown == gathering.dates.count((date_id, _) => owes(gathering, guest, date_id, now))
  } else {
    shown is none
  }
}
