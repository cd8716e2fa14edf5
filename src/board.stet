// What only the organizer sees: how each date stands, and all that's known about each guest.
import ./gathering { Answer, Ask, Candidate, Details, Gathering, Guest, Slot }
import ./verdict

pub type Outlook = works | one_ask_away | further_off | passed

// A guest who matters to one date, with their answer for it.
pub data KeyGuest { key id: Int, name: Text, is_essential: Bool, answer: Answer?, ask: Ask? }

pub data DateReport {
  key id: Int,
  slot: Slot,
  outlook: Outlook,
  turnout: Int,
  offers: Int,
  unanswered: Int,
  missing_essentials: List<KeyGuest>,
  rescuers: List<KeyGuest>,
  asked: List<KeyGuest>,
}

pub type Standing = invited(code: Text) | joined | left

pub data GuestReport {
  key id: Int,
  name: Text,
  is_essential: Bool,
  standing: Standing,
  invited_as: Text?,
  answers: Map<Int, Answer>,  // by date id
}

pub data Board {
  details: Details,
  group_code: Text,
  dates: List<DateReport>,
  guests: List<GuestReport>,
}

pub fn Board.new(gathering: Gathering, now: Moment) -> Board {
  Board {
    details: gathering.details,
    group_code: gathering.group_code,
    dates: gathering.dates_in_order().map(((id, date)) => report_date(gathering, id, date, now)),
    guests: gathering.guests.map(report_guest).sorted_by(guest => guest.id),
  }
}

fn report_date(gathering: Gathering, id: Int, date: Candidate, now: Moment) -> DateReport {
  everyone = gathering.guests
    .map((guest_id, guest) => KeyGuest {
      id: guest_id,
      name: guest.name,
      is_essential: guest.is_essential,
      answer: guest.answers.get(id),
      ask: guest.asks.get(id),
    })
    .sorted_by(guest => guest.id)

  DateReport {
    id,
    slot: date.slot,
    outlook: if date.has_passed(now) { :passed } else { outlook(gathering, id) },
    turnout: verdict.turnout(gathering, id),
    offers: everyone.count(guest => guest.answer is some(:could_rearrange)),
    unanswered: everyone.count(guest => guest.answer is none),
    missing_essentials: everyone.filter(
      guest => guest.is_essential and guest.answer is not some(:yes)
    ),
    rescuers: everyone.filter(guest => verdict.can_rescue(gathering, id, guest.id)),
    asked: everyone.filter(guest => guest.ask is not none),
  }
}

// How a date stands, if it's still to come.
pub fn outlook(gathering: Gathering, date_id: Int) -> Outlook {
  claim (result is :works) == verdict.works(gathering, date_id)
  claim (result is :one_ask_away)
    == any id, _ in gathering.guests { verdict.can_rescue(gathering, date_id, id) }

  if verdict.works(gathering, date_id) { return :works }
  has_rescuer = gathering.guests.any((id, _) => verdict.can_rescue(gathering, date_id, id))
  if has_rescuer { :one_ask_away } else { :further_off }
}

fn report_guest(id: Int, guest: Guest) -> GuestReport {
  GuestReport {
    id,
    name: guest.name,
    is_essential: guest.is_essential,
    standing: match guest.seat {
      :invited => :invited(guest.link?.code else panic("an invited guest has a link"))
      :joined(_) => :joined
      :left(_) => :left
    },
    invited_as: guest.link?.name,
    answers: guest.answers,
  }
}
