// Words for the claims that say when a mutation is accepted, and just what it then saves. The rules
// would all hold for a server that refused or ignored every call, and those claims wouldn't.
import ./gathering { Ask, Gathering, Guest, Note, Reply }

pub spec fn is_upcoming(gathering: Gathering, date_id: Int, now: Moment) -> Bool {
  gathering.dates.get(date_id) is some(date) and now < date.passes_at
}

pub spec fn is_waiting(ask: Ask?) -> Bool { ask is some(sent) and sent.reply is none }

// A request that isn't waiting is left as it is.
pub spec fn with_reply(ask: Ask?, is_yes: Bool, note: Note, now: Moment) -> Ask? {
  sent = try ask
  Ask { ..sent, reply: sent.reply else Reply { is_yes, note, sent_at: now } }
}

pub spec fn changes_only_guest(was: Gathering, saved: Gathering, guest_id: Int) -> Bool {
  identical(saved, Gathering { ..was, guests: saved.guests }) and every id: Int {
    id == guest_id or identical(saved.guests.get(id), was.guests.get(id))
  }
}

// Whether all is as it was, apart from one guest's answer and request for one date.
pub spec fn changes_only(was: Gathering, saved: Gathering, guest_id: Int, date_id: Int) -> Bool {
  changes_only_guest(was, saved, guest_id)
    and was.guests.get(guest_id) is some(before)
    and saved.guests.get(guest_id) is some(after)
    and changes_only_date(before, after, date_id)
}

pub spec fn changes_only_date(before: Guest, after: Guest, date_id: Int) -> Bool {
  identical(after, Guest { ..before, answers: after.answers, asks: after.asks }) and every id: Int {
    if id != date_id {
      after.answers.get(id) == before.answers.get(id) and after.asks.get(id) == before.asks.get(id)
    }
  }
}
