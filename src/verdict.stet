// Whether a date works, who could rescue one that doesn't, and what answers could yet do for it.
import ./gathering { Gathering, Guest }
import ./owing { owes }

pub fn turnout(gathering: Gathering, date_id: Int) -> Int {
  gathering.guests.count((_, guest) => guest.says_yes(date_id))
}

pub fn works(gathering: Gathering, date_id: Int) -> Bool {
  // This reads the answers for itself, so that a slip in a helper can't change it too.
  claim result
    == ((every _, guest in gathering.guests {
      if guest.is_essential { guest.answers.get(date_id) is some(:yes) }
    })
      and gathering.guests.count((_, guest) => guest.answers.get(date_id) is some(:yes))
        >= gathering.details.min_turnout)

  // Nobody is told that a date works when not one guest is coming.
  claim if result {
    any _, guest in gathering.guests { guest.answers.get(date_id) is some(:yes) }
  }

  gathering.guests.all((_, guest) => not guest.is_essential or guest.says_yes(date_id))
    and turnout(gathering, date_id) >= gathering.details.min_turnout
}

// Whether the organizer could fix a date now.
pub fn has_date_to_fix(gathering: Gathering, now: Moment) -> Bool {
  gathering.fixed_date_id is none
    and gathering.dates.any((id, date) => not date.has_passed(now) and works(gathering, id))
}

// Once the date has passed, it no longer matters who backs out.
pub fn fixed_date_fails(gathering: Gathering, now: Moment) -> Bool {
  date_id = gathering.fixed_date_id else return false
  gathering.dates.get(date_id) is some(date)
    and not date.has_passed(now)
    and not works(gathering, date_id)
}

pub fn is_one_ask_away(gathering: Gathering, date_id: Int) -> Bool {
  claim result == any id, _ in gathering.guests { can_rescue(gathering, date_id, id) }

  gathering.guests.any((id, _) => can_rescue(gathering, date_id, id))
}

// Whether the date is one ask away, with this guest as the one to ask.
pub fn can_rescue(gathering: Gathering, date_id: Int, guest_id: Int) -> Bool {
  gathering.answer(guest_id, date_id) is some(:could_rearrange)
    and not works(gathering, date_id)
    and gathering.guests.all(
      (id, guest) => id == guest_id or not guest.is_essential or guest.says_yes(date_id)
    )
    and turnout(gathering, date_id) + 1 >= gathering.details.min_turnout
}

// `can_rescue` takes a shortcut. This shows that it agrees with really changing the answer, in a
// copy. Nothing calls it, and it would be a `proof fn` if one of those could edit a Map.
pub fn rescuing_is_exact(gathering: Gathering, date_id: Int, guest_id: Int) -> ProofOnly<Bool> {
  claim result

  (is_named, worked) = (can_rescue(gathering, date_id, guest_id), works(gathering, date_id))
  var imagined = copy gathering
  edit guest = imagined.guests.get(guest_id) else return proof_only(not is_named)
  had_offered = guest.answers.get(date_id) is some(:could_rearrange)
  guest.answers[date_id] = :yes
  proof_only(is_named == (had_offered and not worked and works(imagined, date_id)))
}

// Whether the date would work, or be one ask away, if everyone who owes it an answer said yes,
// apart from this many who aren't essential.
pub fn is_within_reach(gathering: Gathering, date_id: Int, now: Moment, declining: Int) -> Bool {
  hoped_for =
    gathering.guests.count((_, guest) => may_say_yes(gathering, guest, date_id, now)) - declining
  if hoped_for >= gathering.details.min_turnout and lacks_no_star(gathering, date_id, now, none) {
    return true
  }

  hoped_for + 1 >= gathering.details.min_turnout and gathering.guests.any((id, guest) => {
    guest.answers.get(date_id) is some(:could_rearrange)
      and lacks_no_star(gathering, date_id, now, id)
  })
}

fn may_say_yes(gathering: Gathering, guest: Guest, date_id: Int, now: Moment) -> Bool {
  guest.says_yes(date_id) or owes(gathering, guest, date_id, now)
}

fn lacks_no_star(gathering: Gathering, date_id: Int, now: Moment, rescuer_id: Int?) -> Bool {
  gathering.guests.all((id, guest) => {
    not guest.is_essential or id == rescuer_id or may_say_yes(gathering, guest, date_id, now)
  })
}

// Whether the date would work, or be one ask away, once all who owe it an answer had said yes,
// apart from one who says no.
pub spec fn would_come_close(
  gathering: Gathering,
  date_id: Int,
  now: Moment,
  decliner_id: Int?,
) -> Bool {
  would_work(gathering, date_id, now, decliner_id, none) or any id, guest in gathering.guests {
    guest.answers.get(date_id) is some(:could_rearrange)
      and would_work(gathering, date_id, now, decliner_id, id)
  }
}

spec fn would_work(
  gathering: Gathering,
  date_id: Int,
  now: Moment,
  decliner_id: Int?,
  rescuer_id: Int?,
) -> Bool {
  (every id, guest in gathering.guests {
    if guest.is_essential {
      would_come(gathering, id, guest, date_id, now, decliner_id, rescuer_id)
    }
  })
    and would_be_coming(gathering, date_id, now, decliner_id, rescuer_id)
      >= gathering.details.min_turnout
}

spec fn would_be_coming(
  gathering: Gathering,
  date_id: Int,
  now: Moment,
  decliner_id: Int?,
  rescuer_id: Int?,
) -> Int {
  gathering.guests.count(
    (id, guest) => would_come(gathering, id, guest, date_id, now, decliner_id, rescuer_id)
  )
}

spec fn would_come(
  gathering: Gathering,
  id: Int,
  guest: Guest,
  date_id: Int,
  now: Moment,
  decliner_id: Int?,
  rescuer_id: Int?,
) -> Bool {
  guest.answers.get(date_id) is some(:yes)
    or id == rescuer_id
    or (id != decliner_id and owes(gathering, guest, date_id, now))
}

// `is_within_reach` takes a shortcut. This shows that it agrees, with or without a guest's no.
pub proof fn reach_is_exact(gathering: Gathering, date_id: Int, now: Moment, decliner_id: Int?) {
  require if decliner_id is some(id) {
    gathering.guests.get(id) is some(guest) and owes(gathering, guest, date_id, now)
  }

  claim would_come_close(gathering, date_id, now, decliner_id) == match decliner_id {
    none => is_within_reach(gathering, date_id, now, 0)
    some(id) => gathering.guests.get(id)?.is_essential == false
      and is_within_reach(gathering, date_id, now, 1)
  }

  spec hoped_for = gathering.guests.count((_, guest) => may_say_yes(gathering, guest, date_id, now))
    - Int(decliner_id is not none)
  prove would_be_coming(gathering, date_id, now, decliner_id, none) == hoped_for
  prove every id, guest in gathering.guests {
    if guest.answers.get(date_id) is some(:could_rearrange) {
      would_be_coming(gathering, date_id, now, decliner_id, id) == hoped_for + 1
    }
  }
}
