// What only the organizer sees: how each date stands, and all that's known about each guest.
import ./gathering { Answer, Ask, Candidate, Details, Gathering, Guest, Slot }
import ./owing
import ./verdict

// The group that a date is shown in. `outlook_of` decides it.
pub type Outlook = works | one_ask_away | waiting | further_off | passed

// A guest who matters to one date, with their answer for it.
pub data KeyGuest {
  key id: Int,
  name: Text,
  is_essential: Bool,
  has_left: Bool,
  answer: Answer?,
  ask: Ask?,
}

// A guest who owes a date an answer. They're needed if their no would send it further off.
pub data Awaited { key id: Int, is_needed: Bool }

pub data DateReport {
  key id: Int,
  slot: Slot,
  outlook: Outlook,
  turnout: Int,
  offers: Int,
  unanswered: Int,
  missing_essentials: List<KeyGuest>,
  rescuers: List<KeyGuest>,
  asked: List<KeyGuest>,
  awaited: List<Awaited>,  // only while it's waiting on answers
}

pub type Standing = invited(code: Text) | joined | left

pub data GuestReport {
  key id: Int,
  name: Text,
  is_essential: Bool,
  standing: Standing,
  invited_as: List<Text>,
  answers: Map<Int, Answer>,  // by date id
  reminded_at: Moment?,
  offers_reminder: Bool,  // whether they can be reminded, now or when their 24 hours are up
  can_be_picked: Bool,    // as who a named guest turned out to be
}

pub data Board {
  details: Details,
  group_code: Text,
  dates: List<DateReport>,
  guests: List<GuestReport>,
}

// Every date and every guest is reported, and reported truly.
pub spec fn Board.is_true_of(self, gathering: Gathering, now: Moment) -> Bool {
  (every id, _ in gathering.dates {
    any report in @dates { report.id == id }
  })
    and (every report in @dates {
      gathering.dates.get(report.id) is some(date) and report.is_true_of(gathering, date, now)
    })
    and (every id, _ in gathering.guests {
      any report in @guests { report.id == id }
    })
    and (every report in @guests {
      gathering.guests.get(report.id) is some(guest) and report.is_true_of(guest)
    })
    and @details == gathering.details
}

spec fn GuestReport.is_true_of(self, guest: Guest) -> Bool {
  @name == guest.name
    and @is_essential == guest.is_essential
    and @invited_as == guest.invited_as()
    and identical(@answers, guest.answers)
    and match @standing {
      :invited(code) => guest.seat is :invited and guest.link?.code == code
      :joined => guest.seat is :joined(_)
      :left => guest.seat is :left(_)
    }
}

spec fn DateReport.is_true_of(self, gathering: Gathering, date: Candidate, now: Moment) -> Bool {
  is_upcoming = now < date.passes_at
  @slot == date.slot
    and (@outlook is :passed) == (not is_upcoming)
    and (@outlook is :works) == (is_upcoming and verdict.works(gathering, @id))
    and (@outlook is :one_ask_away) == (is_upcoming and @rescuers.size > 0)
    and (@outlook is :waiting)
      == (is_upcoming
        and @outlook is not :works | :one_ask_away
        and verdict.would_come_close(gathering, @id, now, none))
    and (if @outlook is :waiting { are_awaited(@awaited, gathering, @id, now) })
    and @turnout == gathering.guests.count((_, guest) => guest.answers.get(@id) is some(:yes))
    and names_just(
      @rescuers,
      gathering,
      @id,
      (guest_id, _) => verdict.can_rescue(gathering, @id, guest_id),
    )
    and names_just(@asked, gathering, @id, (_, guest) => guest.asks.has(@id))
    and names_just(@missing_essentials, gathering, @id, (_, guest) => {
      guest.is_essential and guest.answers.get(@id) is not some(:yes)
    })
}

// Whether a list has just those who owe the date an answer, and marks just those whose no would
// send it further off.
spec fn are_awaited(listed: [Awaited], gathering: Gathering, date_id: Int, now: Moment) -> Bool {
  (every id, guest in gathering.guests {
    if owing.owes(gathering, guest, date_id, now) {
      any named in listed { named.id == id }
    }
  })
    and every named in listed {
      gathering.guests.get(named.id) is some(guest)
        and owing.owes(gathering, guest, date_id, now)
        and named.is_needed == not verdict.would_come_close(gathering, date_id, now, named.id)
    }
}

// Whether a list has each guest who `belongs` and no other, with their own name, answer and
// request.
spec fn names_just(
  listed: [KeyGuest],
  gathering: Gathering,
  date_id: Int,
  belongs: fn(Int, Guest) -> Bool,
) -> Bool {
  (every id, guest in gathering.guests {
    if belongs(id, guest) {
      any named in listed { named.id == id }
    }
  })
    and every named in listed {
      gathering.guests.get(named.id) is some(guest)
        and belongs(named.id, guest)
        and named.name == guest.name
        and named.is_essential == guest.is_essential
        and named.has_left == (guest.seat is :left(_))
        and named.answer == guest.answers.get(date_id)
        and named.ask == guest.asks.get(date_id)
    }
}

pub fn Board.new(gathering: Gathering, now: Moment) -> Board {
  claim result.is_true_of(gathering, now)

  Board {
    details: gathering.details,
    group_code: gathering.group_code,
    dates: gathering.dates_in_order().map(((id, date)) => report_date(gathering, id, date, now)),
    guests: gathering.guests
      .map((id, guest) => report_guest(gathering, id, guest, now))
      .sorted_by(guest => guest.id),
  }
}

fn report_date(gathering: Gathering, id: Int, date: Candidate, now: Moment) -> DateReport {
  claim result.id == id and result.is_true_of(gathering, date, now)

  everyone = key_guests(gathering, id)
  outlook = outlook_of(gathering, id, date, now)
  rescuers = everyone.filter(guest => verdict.can_rescue(gathering, id, guest.id))
  prove (outlook is :one_ask_away) == (now < date.passes_at and rescuers.size > 0)
  DateReport {
    id,
    slot: date.slot,
    outlook,
    turnout: verdict.turnout(gathering, id),
    offers: everyone.count(guest => guest.answer is some(:could_rearrange)),
    unanswered: everyone.count(guest => guest.answer is none and not guest.has_left),
    missing_essentials: everyone.filter(
      guest => guest.is_essential and guest.answer is not some(:yes)
    ),
    rescuers,
    asked: everyone.filter(guest => guest.ask is not none),
    awaited: if outlook is :waiting { awaited_guests(gathering, id, now) } else { [] },
  }
}

fn outlook_of(gathering: Gathering, id: Int, date: Candidate, now: Moment) -> Outlook {
  spec is_upcoming = now < date.passes_at
  claim (result is :passed) == not is_upcoming
  claim (result is :works) == (is_upcoming and verdict.works(gathering, id))
  claim (result is :one_ask_away)
    == (is_upcoming
      and any guest_id, _ in gathering.guests { verdict.can_rescue(gathering, id, guest_id) })
  claim (result is :waiting)
    == (is_upcoming
      and result is not :works | :one_ask_away
      and verdict.would_come_close(gathering, id, now, none))

  proof verdict.reach_is_exact(gathering, id, now, none)
  if date.has_passed(now) { return :passed }
  if verdict.works(gathering, id) { return :works }
  if verdict.is_one_ask_away(gathering, id) { return :one_ask_away }
  if verdict.is_within_reach(gathering, id, now, declining: 0) { :waiting } else { :further_off }
}

// Those who are needed come first.
fn awaited_guests(gathering: Gathering, date_id: Int, now: Moment) -> List<Awaited> {
  claim are_awaited(result, gathering, date_id, now)

  prove every id, guest in gathering.guests {
    if owing.owes(gathering, guest, date_id, now) {
      verdict.would_come_close(gathering, date_id, now, id)
        == (not guest.is_essential and verdict.is_within_reach(gathering, date_id, now, 1))
    }
  } by {
    if owing.owes(gathering, guest, date_id, now) {
      verdict.reach_is_exact(gathering, date_id, now, id)
    }
  }

  needs_everyone = not verdict.is_within_reach(gathering, date_id, now, declining: 1)
  gathering.guests
    .map((id, guest) => Awaited { id, is_needed: needs_everyone or guest.is_essential })
    .filter(awaited => owing.owes(gathering, gathering.guests[awaited.id], date_id, now))
    .sorted_by(awaited => (not awaited.is_needed, awaited.id))
}

fn key_guests(gathering: Gathering, date_id: Int) -> List<KeyGuest> {
  claim names_just(result, gathering, date_id, (_, _) => true)

  gathering.guests
    .map((id, guest) => KeyGuest {
      id,
      name: guest.name,
      is_essential: guest.is_essential,
      has_left: guest.seat is :left(_),
      answer: guest.answers.get(date_id),
      ask: guest.asks.get(date_id),
    })
    .sorted_by(guest => guest.id)
}

fn report_guest(gathering: Gathering, id: Int, guest: Guest, now: Moment) -> GuestReport {
  GuestReport {
    id,
    name: guest.name,
    is_essential: guest.is_essential,
    standing: match guest.seat {
      :invited => :invited(guest.link?.code else panic("an invited guest has a link"))
      :joined(_) => :joined
      :left(_) => :left
    },
    invited_as: guest.invited_as(),
    answers: guest.answers,
    reminded_at: gathering.reminder_for(guest)?.sent_at,
    offers_reminder: owing.excuse(gathering, guest, now) is none | some(:was_just_reminded),
    can_be_picked: guest.seat is :joined(user_id) and user_id != gathering.organizer_id,
  }
}
