// Proves that a gathering's screen gives away nothing that its reader may not know. Nothing calls
// this code.
import calls { CallError }
import error
import server/backend { Now, User }
import ./access
import ./effects { is_waiting }
import ./gathering { Candidate, Details, Gathering, Guest }
import ./home
import ./overview { Overview, request_for }
import ./owing
import ./state { State }
import ./verdict

type Outcome = shown(Overview) | refused(CallError) | failed(error.Error)

fn outcome(user: User, db: State, now: Now, id: Text) -> Outcome {
  shown = overview.show(user, db, now, id) catch failure {
    return match failure {
      CallError(refusal) => :refused(refusal)
      error.Error(other) => :failed(other)
    }
  }

  :shown(shown)
}

spec fn is_stranger(db: State, user_id: Str, id: Str) -> Bool {
  saved = db.saved(id) else return true
  saved.organizer_id != user_id
    and every _, guest in saved.guests { guest.seat != :joined(user_id) }
}

// A stranger can't even tell whether a gathering exists.
pub fn tells_a_stranger_nothing(
  user: User,
  db: State,
  other_db: State,
  now: Now,
  id: Text,
) -> ProofOnly<Bool> fails nothing {
  claim result

  (one, other) = (outcome(user, db, now, id), outcome(user, other_db, now, id))
  proof_only(
    if is_stranger(db, user.id, id) and is_stranger(other_db, user.id, id) {
      one is :refused(_) and identical(one, other)
    }
  )
}

// Whether two gatherings differ only in what's hidden from this guest: the turnout that's needed,
// the stars, the links, when and how they were reminded, and all about other guests apart from the
// name on each yes.
spec fn look_alike(a: Gathering, b: Gathering, own_id: Int) -> Bool {
  a.organizer_id == b.organizer_id
    and a.details == Details { ..b.details, min_turnout: a.details.min_turnout }
    and a.time_zone == b.time_zone
    and identical(a.dates, b.dates)
    and a.fixed_date_id == b.fixed_date_id
    and a.guests.get(own_id) is some(in_a)
    and b.guests.get(own_id) is some(in_b)
    and in_a.seat == in_b.seat
    and a.reminder_for(in_a)?.date_ids == b.reminder_for(in_b)?.date_ids
    and (every date_id: Int {
      identical(names_coming(a, date_id), names_coming(b, date_id))
    })
    and every date_id: Int {
      a.answer(own_id, date_id) == b.answer(own_id, date_id)
        and a.ask(own_id, date_id) == b.ask(own_id, date_id)
        // A guest with a waiting request is meant to learn whether their yes would rescue that
        // date.
        and if is_waiting(a.ask(own_id, date_id)) {
          verdict.can_rescue(a, date_id, own_id) == verdict.can_rescue(b, date_id, own_id)
        }
    }
}

// This reads the answers for itself, so that a slip in overview.stet can't change it too.
spec fn names_coming(gathering: Gathering, date_id: Int) -> [Text] {
  gathering.guests.values()
    .filter(guest => guest.answers.get(date_id) is some(:yes))
    .map(guest => guest.name)
}

spec fn look_alike_to(user_id: Str, db: State, other_db: State, id: Str) -> Bool {
  identical(db.names, other_db.names)
    and db.saved(id) is some(a)
    and other_db.saved(id) is some(b)
    and a.organizer_id != user_id
    and access.own_place(a, user_id) is some(own_id)
    and access.own_place(b, user_id) == own_id
    and look_alike(a, b, own_id)
}

pub fn tells_a_guest_no_secret(
  user: User,
  db: State,
  other_db: State,
  now: Now,
  id: Text,
) -> ProofOnly<Bool> fails nothing {
  claim result

  (one, other) = (outcome(user, db, now, id), outcome(user, other_db, now, id))
  proof if db.saved(id) is some(a)
      and other_db.saved(id) is some(b)
      and access.own_place(a, user.id) is some(own_id)
      and look_alike(a, b, own_id) {
    same_dates(a, b, own_id, now)
    same_requests(a, b, own_id, now)
    same_reminder(a, b, own_id, now)
  }

  proof_only(if look_alike_to(user.id, db, other_db, id) { identical(one, other) })
}

// The same goes for the gathering's lines on a guest's first screen.
pub fn summary_tells_a_guest_no_secret(
  db: State,
  user_id: Str,
  id: Str,
  a: Gathering,
  b: Gathering,
  now: Moment,
) -> ProofOnly<Bool> fails nothing {
  claim result

  own_id = access.own_place(a, user_id) else return proof_only(true)
  if a.organizer_id == user_id or access.own_place(b, user_id) != own_id { return proof_only(true) }
  (one, other) = (home.summarize(db, user_id, id, a, now), home.summarize(db, user_id, id, b, now))
  proof if look_alike(a, b, own_id) {
    same_dates(a, b, own_id, now)
    same_requests(a, b, own_id, now)
    same_reminder(a, b, own_id, now)
  }

  proof_only(if look_alike(a, b, own_id) { identical(one, other) })
}

// ## Lemmas

proof fn same_dates(a: Gathering, b: Gathering, own_id: Int, now: Moment) {
  require look_alike(a, b, own_id)
  claim if overview.list_dates(a, own_id, now) returns one
      and overview.list_dates(b, own_id, now) returns other {
    identical(one, other)
  }
}

proof fn same_reminder(a: Gathering, b: Gathering, own_id: Int, now: Moment) {
  require look_alike(a, b, own_id)
  claim owing.reminded_to_answer(a, own_id, now) == owing.reminded_to_answer(b, own_id, now)

  if a.guests.get(own_id) is some(in_a) and b.guests.get(own_id) is some(in_b) {
    prove every date_id: Int {
      owing.owes(a, in_a, date_id, now) == owing.owes(b, in_b, date_id, now)
    }
  }
}

proof fn same_requests(a: Gathering, b: Gathering, own_id: Int, now: Moment) {
  require look_alike(a, b, own_id)
  claim if overview.list_requests(a, own_id, now) returns one
      and overview.list_requests(b, own_id, now) returns other {
    identical(one, other)
  }

  same_requests_among(a.dates_in_order(), a, b, own_id, now)
}

proof fn same_requests_among(
  dates: [(Int, Candidate)],
  a: Gathering,
  b: Gathering,
  own_id: Int,
  now: Moment,
) {
  require look_alike(a, b, own_id)
  claim identical(
    dates.filter_map(((date_id, date)) => request_for(a, own_id, date_id, date, now)),
    dates.filter_map(((date_id, date)) => request_for(b, own_id, date_id, date, now)),
  )

  if dates.last() is some((date_id, date)) {
    prove identical(
      request_for(a, own_id, date_id, date, now),
      request_for(b, own_id, date_id, date, now),
    )
    same_requests_among(dates[..dates.size - 1], a, b, own_id, now)
  }
}
