// The organizer's list of possible dates.
import calls
import time
import tzdata
import zone { LocalTime }
import server/backend { Tx }
import ../share/limits { max_dates }
import ./access
import ./gathering { Candidate, Gathering, Guest, Slot }
import ./news_mail
import ./rules
import ./state { State }

export mutation add(edit db: State, edit tx: Tx, id: Text, slots: List<Slot>) {
  var gathering = access.as_organizer(db, tx.user_id, id)
  check_none_fixed(gathering)
  listed = gathering.dates.size
  propose(edit gathering, slots, tx.now)
  if gathering.dates.size > listed {
    news_mail.tell_guests(edit tx, id, gathering.guests.values(), :new_dates)
  }

  db.save(id, gathering)
}

export mutation remove(edit db: State, edit tx: Tx, id: Text, date_id: Int) {
  var gathering = access.as_organizer(db, tx.user_id, id)
  check_none_fixed(gathering)
  take_off(edit gathering, date_id)
  db.save(id, gathering)
}

fn take_off(edit gathering: Gathering, date_id: Int) {
  claim rules.hold_for_guests(old gathering, gathering, old gathering.organizer_id)

  gathering.dates.swap_remove(date_id)
  forget(edit gathering.guests, date_id)
}

// Removes every guest's answer and request for a date.
fn forget(edit guests: Map<Int, Guest>, date_id: Int) {
  claim every id, _ in old guests { guests.has(id) }
  claim every id, kept in guests {
    (old guests).get(id) is some(was) and has_lost_only(date_id, was, kept)
  }

  claim every _, kept in guests { not kept.answers.has(date_id) and not kept.asks.has(date_id) }

  for _, edit guest in guests {
    invariant every id, kept in guests {
      (old guests).get(id) is some(was) and has_lost_only(date_id, was, kept)
    }

    guest.answers.swap_remove(date_id)
    guest.asks.swap_remove(date_id)
  }
}

spec fn has_lost_only(date_id: Int, was: Guest, kept: Guest) -> Bool {
  kept.name == was.name
    and kept.seat == was.seat
    and kept.link == was.link
    and kept.is_essential == was.is_essential
    and kept.answers.size <= was.answers.size
    and kept.asks.size <= was.asks.size
    and (every id, answer in kept.answers { was.answers.get(id) == answer })
    and (every id, _ in kept.asks { was.asks.has(id) })
    and every other: Int {
      if other != date_id {
        was.answers.get(other) == kept.answers.get(other)
          and was.asks.get(other) == kept.asks.get(other)
      }
    }
}

pub fn check_none_fixed(gathering: Gathering) {
  if gathering.fixed_date_id is not none { fail calls.invalid("The date has already been fixed.") }
}

pub fn check_upcoming(gathering: Gathering, date_id: Int, now: Moment) {
  date =
    gathering.dates.get(date_id) else fail calls.invalid("That date has been taken off the list.")
  if date.has_passed(now) { fail calls.invalid("That date has already passed.") }
}

// Adds the slots that aren't listed yet.
pub fn propose(edit gathering: Gathering, slots: [Slot], now: Moment) {
  claim only_adds_dates(old gathering, gathering)

  if slots.is_empty() { fail calls.invalid("Pick at least one date.") }

  for slot in slots {
    invariant only_adds_dates(old gathering, gathering)

    if gathering.dates.any((_, date) => date.slot == slot) { continue }
    if gathering.dates.size >= max_dates {
      fail calls.invalid("A gathering can have up to {max_dates} dates.")
    }

    passes_at = passing_moment(slot, gathering.time_zone)
    if passes_at <= now {
      fail calls.invalid("One of those dates has already passed. Check its day and time.")
    }

    date_id = gathering.new_id()
    gathering.dates[date_id] = Candidate { slot, passes_at }
  }
}

spec fn only_adds_dates(was: Gathering, changed: Gathering) -> Bool {
  identical(changed, Gathering { ..was, dates: changed.dates, last_id: changed.last_id })
    and changed.last_id >= was.last_id
    and (every id, date in was.dates { changed.dates.get(id) == date })
    and every id, _ in changed.dates { was.dates.has(id) or was.last_id < id <= changed.last_id }
}

// A slot passes when it starts, or at the end of its day if it has no time.
pub fn passing_moment(slot: Slot, zone_name: Str) -> Moment {
  local_zone =
    tzdata.load(zone_name) else fail calls.invalid("We don't know your device's time zone.")
  next_day = slot.day.plus_days(1) else fail calls.invalid("That date is too far away.")
  if slot.starts is some(starts) {
    return match local_zone.to_moment(LocalTime { date: slot.day, time: starts }) {
      :unique(moment) | :ambiguous(moment, _) | :skipped(_, moment) => moment
    }
  }

  local_zone.start_of_day(next_day)
}
