// A line or two about each of a person's gatherings.
import time
import server/backend { Now, User }
import ./access
import ./account
import ./gathering { Gathering }
import ./overview { ListedDate, Request }
import ./owing
import ./state { State }
import ./verdict

// How far the search for a date has come.
pub data Progress {
  working: Int,
  one_ask_away: Int,
  guests: Int,
  guests_answered: Int,
  has_stopped_working: Bool,
}

pub data Summary {
  key id: Text,
  title: Text,
  place: Text,
  organizer: Text,
  time_zone: Text,
  answer_by: time.Date?,  // none while a date is fixed
  fixed: ListedDate?,
  is_over: Bool,
  unanswered: Int,  // how many dates are waiting for this person's answer
  requests: List<Request>,
  reminded_to_answer: Int?,  // how many answers they owe, while a reminder shows
  progress: Progress?,       // Only the organizer gets this.
}

spec fn Summary.is_true_of(self, gathering: Gathering, user_id: Str, now: Moment) -> Bool {
  overview.are_requests_for(@requests, gathering, access.own_place(gathering, user_id), now)
    and owing.is_reminder_for(
      @reminded_to_answer,
      gathering,
      access.own_place(gathering, user_id),
      now,
    )
    and overview.is_fixed_date(@fixed, gathering)
    and (@progress is not none) == (gathering.organizer_id == user_id)
}

export query list(user: User, db: State, now: Now) -> List<Summary> {
  claim succeeds and every summary in result {
    db.saved(summary.id) is some(saved)
      and saved.includes(user.id)
      and summary.is_true_of(saved, user.id, now)
  }

  access.all_for(db, user.id).map(((id, gathering)) => summarize(db, user.id, id, gathering, now))
}

pub fn summarize(db: State, user_id: Str, id: Str, gathering: Gathering, now: Moment) -> Summary {
  claim result.id == id and result.is_true_of(gathering, user_id, now)

  own_id = access.own_place(gathering, user_id)
  dates = overview.list_dates(gathering, own_id, now)
  upcoming = dates.filter(date => not date.has_passed)
  fixed = copy dates.first_where(date => date.id == gathering.fixed_date_id)
  is_answering = own_id is not none and fixed is none
  Summary {
    id,
    title: gathering.details.title,
    place: gathering.details.place,
    organizer: account.name_of(db, gathering.organizer_id),
    time_zone: gathering.time_zone,
    answer_by: gathering.shown_answer_by(),
    fixed,
    is_over: fixed?.has_passed else upcoming.is_empty(),
    unanswered: if is_answering { upcoming.count(date => date.my_answer is none) } else { 0 },
    requests: overview.list_requests(gathering, own_id, now),
    reminded_to_answer: owing.reminded_to_answer(gathering, own_id, now),
    progress: if access.organizes(gathering, user_id) {
      progress(gathering, upcoming, now)
    } else {
      none
    },
  }
}

fn progress(gathering: Gathering, upcoming: [ListedDate], now: Moment) -> Progress {
  failing = upcoming.map(date => date.id).filter(date_id => not verdict.works(gathering, date_id))
  Progress {
    working: upcoming.size - failing.size,
    one_ask_away: failing.count(date_id => verdict.is_one_ask_away(gathering, date_id)),
    has_stopped_working: verdict.fixed_date_fails(gathering, now),
    guests: gathering.guests.count((_, guest) => guest.seat is not :left(_)),
    guests_answered: gathering.guests.count(
      (_, guest) => upcoming.all(date => guest.answers.has(date.id))
    ),
  }
}
