// A gathering's screen, as one person may see it.
import time
import server/backend { Now, User }
import ./access
import ./account
import ./board { Board }
import ./effects { is_waiting }
import ./gathering { Answer, Candidate, Gathering, Guest, Slot }
import ./owing
import ./state { State }
import ./verdict

// Every guest gets this, so it mustn't say whether the date works. That would show who is
// essential.
pub data ListedDate {
  key id: Int,
  slot: Slot,
  starts_at: Moment?,
  has_passed: Bool,
  coming: List<Text>,  // the names of those who said yes
  my_answer: Answer?,
}

// A request that's waiting for this person's reply. It's decisive while their yes would rescue the
// date.
pub data Request { key date_id: Int, slot: Slot, note: Text, is_decisive: Bool }

pub data Overview {
  title: Text,
  place: Text,
  note: Text,
  organizer: Text,
  time_zone: Text,
  answer_by: time.Date?,  // none while a date is fixed
  is_guest: Bool,
  dates: List<ListedDate>,
  fixed: ListedDate?,
  requests: List<Request>,
  reminded_to_answer: Int?,  // how many answers they owe, while a reminder shows
  board: Board?,             // Only the organizer gets this.
}

export query show(user: User, db: State, now: Now, id: Text) -> Overview {
  claim succeeds == (db.saved(id) is some(saved) and saved.includes(user.id))
  claim if succeeds and db.saved(id) is some(saved) {
    if result.board is some(shown) {
      saved.organizer_id == user.id and shown.is_true_of(saved, now)
    } else {
      saved.organizer_id != user.id
    }
  }

  claim if succeeds and db.saved(id) is some(saved) {
    are_requests_for(result.requests, saved, access.own_place(saved, user.id), now)
  }

  claim if succeeds and db.saved(id) is some(saved) { is_fixed_date(result.fixed, saved) }
  claim if succeeds and db.saved(id) is some(saved) {
    are_dates_for(result.dates, saved, access.own_place(saved, user.id), now)
  }

  claim if succeeds and db.saved(id) is some(saved) {
    owing.is_reminder_for(result.reminded_to_answer, saved, access.own_place(saved, user.id), now)
  }

  gathering = access.as_anyone_included(db, user.id, id)
  own_id = access.own_place(gathering, user.id)
  dates = list_dates(gathering, own_id, now)
  Overview {
    title: gathering.details.title,
    place: gathering.details.place,
    note: gathering.details.note,
    organizer: account.name_of(db, gathering.organizer_id),
    time_zone: gathering.time_zone,
    answer_by: gathering.shown_answer_by(),
    board: access.board_for(gathering, user.id, now),
    is_guest: own_id is not none,
    fixed: dates.first_where(date => date.id == gathering.fixed_date_id),
    dates,
    requests: list_requests(gathering, own_id, now),
    reminded_to_answer: owing.reminded_to_answer(gathering, own_id, now),
  }
}

pub fn list_dates(gathering: Gathering, own_id: Int?, now: Moment) -> List<ListedDate> {
  claim are_dates_for(result, gathering, own_id, now)

  guests = gathering.guests.values()
  gathering.dates_in_order().map(((id, date)) => ListedDate {
    id,
    slot: date.slot,
    starts_at: if date.slot.starts is none { none } else { date.passes_at },
    has_passed: date.has_passed(now),
    coming: guests.filter(guest => guest.says_yes(id)).map(guest => guest.name),
    my_answer: if own_id is some(guest_id) { gathering.answer(guest_id, id) } else { none },
  })
}

pub spec fn are_dates_for(
  dates: [ListedDate],
  gathering: Gathering,
  own_id: Int?,
  now: Moment,
) -> Bool {
  dates.size == gathering.dates_in_order().size and every i in 0..dates.size {
    dates[i].is_true_of(gathering, gathering.dates_in_order()[i], own_id, now)
  }
}

pub spec fn ListedDate.is_true_of(
  self,
  gathering: Gathering,
  entry: (Int, Candidate),
  own_id: Int?,
  now: Moment,
) -> Bool {
  (id, date) = entry
  @id == id
    and @slot == date.slot
    and @starts_at == (if date.slot.starts is none { none } else { some(date.passes_at) })
    and @has_passed == (now >= date.passes_at)
    and @coming == said_yes(gathering.guests.values(), id)
    and @my_answer == (if own_id is some(guest_id) { gathering.answer(guest_id, id) } else { none })
}

pub spec fn said_yes(guests: [Guest], date_id: Int) -> [Text] {
  guests.filter(guest => guest.answers.get(date_id) is some(:yes)).map(guest => guest.name)
}

pub fn list_requests(gathering: Gathering, own_id: Int?, now: Moment) -> List<Request> {
  claim are_requests_for(result, gathering, own_id, now)

  guest_id = own_id else return []
  if gathering.fixed_date_id is not none { return [] }
  gathering.dates_in_order()
    .filter_map(((date_id, date)) => request_for(gathering, guest_id, date_id, date, now))
}

pub fn request_for(
  gathering: Gathering,
  guest_id: Int,
  date_id: Int,
  date: Candidate,
  now: Moment,
) -> Request? {
  ask = try gathering.ask(guest_id, date_id)
  if ask.reply is not none or date.has_passed(now) { return none }
  is_decisive = verdict.can_rescue(gathering, date_id, guest_id)
  Request { date_id, slot: date.slot, note: ask.note, is_decisive }
}

// Whether these are all the requests that a guest can reply to, and no others, and each says truly
// whether their yes is all that its date needs.
pub spec fn are_requests_for(
  requests: [Request],
  gathering: Gathering,
  own_id: Int?,
  now: Moment,
) -> Bool {
  guest_id = own_id else return requests.is_empty()
  if gathering.fixed_date_id is not none { return requests.is_empty() }
  (every date_id, date in gathering.dates {
    if is_waiting(gathering.ask(guest_id, date_id)) and now < date.passes_at {
      any request in requests { request.date_id == date_id }
    }
  })
    and every request in requests {
      gathering.dates.get(request.date_id) is some(date)
        and now < date.passes_at
        and request.slot == date.slot
        and gathering.ask(guest_id, request.date_id) is some(ask)
        and ask.reply is none
        and request.note == ask.note
        and request.is_decisive == verdict.can_rescue(gathering, request.date_id, guest_id)
    }
}

pub spec fn is_fixed_date(shown: ListedDate?, gathering: Gathering) -> Bool {
  date_id = gathering.fixed_date_id else return shown is none
  shown?.slot == gathering.dates.get(date_id)?.slot
}
