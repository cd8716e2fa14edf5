// Whether a date works, who could rescue one that doesn't, and what answers could yet do for it.
import ./gathering { Gathering, Guest }
import ./owing { owes }

pub fn turnout(gathering: Gathering, date_id: Int) -> Int {
  gathering.guests.count((_, guest) => guest.says_yes(date_id))
}

pub fn works(gathering: Gathering, date_id: Int) -> Bool {
  // This reads the answers for itself, so that a slip in a helper can't change it too.
  claim result
    == ((every _, guest in gathering.guests {
      if guest.is_essential { guest.answers.get(date_id) is some(:yes) }
    })
      and gathering.guests.count((_, guest) => guest.answers.get(date_id) is some(:yes))
        >= gathering.details.min_turnout)

  // Nobody is told that a date works when not one guest is coming.
  claim if result {
    any _, guest in gathering.guests { guest.answers.get(date_id) is some(:yes) }
  }

  gathering.guests.all((_, guest) => not guest.is_essential or guest.says_yes(date_id))
    and turnout(gathering, date_id) >= gathering.details.min_turnout
}

// Whether the organizer could fix a date now.
pub fn has_date_to_fix(gathering: Gathering, now: Moment) -> Bool {
  gathering.fixed_date_id is none
    and gathering.dates.any((id, date) => not date.has_passed(now) and works(gathering, id))
}

// Once the date has passed, it no longer matters who backs out.
pub fn fixed_date_fails(gathering: Gathering, now: Moment) -> Bool {
  date_id = gathering.fixed_date_id else return false
  gathering.dates.get(date_id) is some(date)
    and not date.has_passed(now)
    and not works(gathering, date_id)
}

// Whether the date is one ask away, with this guest as the one to ask.
pub fn can_rescue(gathering: Gathering, date_id: Int, guest_id: Int) -> Bool {
  gathering.answer(guest_id, date_id) is some(:could_rearrange)
    and not works(gathering, date_id)
    and gathering.guests.all(
      (id, guest) => id == guest_id or not guest.is_essential or guest.says_yes(date_id)
    )
    and turnout(gathering, date_id) + 1 >= gathering.details.min_turnout
}

// `can_rescue` takes a shortcut. This shows that it agrees with really changing the answer.
pub fn rescuing_is_exact(edit gathering: Gathering, date_id: Int, guest_id: Int) -> Bool {
  claim result

  (is_named, worked) = (can_rescue(gathering, date_id, guest_id), works(gathering, date_id))
  edit guest = gathering.guests.get(guest_id) else return not is_named
  had_offered = guest.answers.get(date_id) is some(:could_rearrange)
  guest.answers[date_id] = :yes
  is_named == (had_offered and not worked and works(gathering, date_id))
}

// Whether the date would work, or be one ask away, if everyone who owes it an answer said yes,
// apart from this many who aren't essential.
pub fn is_within_reach(gathering: Gathering, date_id: Int, now: Moment, declining: Int) -> Bool {
  hoped_for =
    gathering.guests.count((_, guest) => may_say_yes(gathering, guest, date_id, now)) - declining
  if hoped_for >= gathering.details.min_turnout and lacks_no_star(gathering, date_id, now, none) {
    return true
  }

  hoped_for + 1 >= gathering.details.min_turnout and gathering.guests.any((id, guest) => {
    guest.answers.get(date_id) is some(:could_rearrange)
      and lacks_no_star(gathering, date_id, now, id)
  })
}

fn may_say_yes(gathering: Gathering, guest: Guest, date_id: Int, now: Moment) -> Bool {
  guest.says_yes(date_id) or owes(gathering, guest, date_id, now)
}

fn lacks_no_star(gathering: Gathering, date_id: Int, now: Moment, rescuer_id: Int?) -> Bool {
  gathering.guests.all((id, guest) => {
    not guest.is_essential or id == rescuer_id or may_say_yes(gathering, guest, date_id, now)
  })
}
