// A gathering as it's saved. Nothing here knows about the store or about who is calling.
import time
import server/store
import ./effects { changes_only_date, is_waiting, with_reply }

// A form shows the message that follows each `where`.
pub type Title = Text
  where not it.is_blank() and it.char_count() <= 80, "Give it a name of up to 80 characters."

pub type Place = Text where it.char_count() <= 120, "Keep the place to 120 characters."
pub type Note = Text where it.char_count() <= 500, "Keep the note to 500 characters."
pub type Turnout = Int where 1 <= it <= 100, "Choose a number from 1 to 100."

pub data Details {
  title: Title,
  place: Place = "",
  note: Note = "",
  min_turnout: Turnout,
  answer_by: time.Date? = none,
}

// A day, and perhaps a time, as they're shown where the gathering takes place.
pub data Slot { day: time.Date, starts: time.TimeOfDay? = none }

// One of the possible dates.
pub data Candidate { slot: Slot, passes_at: Moment }

pub fn Candidate.has_passed(self, now: Moment) -> Bool { now >= @passes_at }

pub type Answer = yes | could_rearrange | no

// Whose a place on the guest list is. One that's `invited` waits for whoever opens its personal
// link.
pub type Seat = invited | joined(user_id: Text) | left(user_id: Text)

pub fn Seat.belongs_to(self, user_id: Str) -> Bool {
  claim result == (self == :joined(user_id) or self == :left(user_id))

  match self {
    :invited => false
    :joined(holder) | :left(holder) => holder == user_id
  }
}

pub fn Seat.holder(self) -> Text? {
  match self {
    :invited => none
    :joined(user_id) | :left(user_id) => user_id
  }
}

// The organizer's request that one guest rearrange for one date.
pub data Ask { note: Note, sent_at: Moment, reply: Reply? = none }
pub data Reply { is_yes: Bool, note: Note, sent_at: Moment }

// What the organizer called a guest, and the secret in that guest's link.
pub data PersonalLink { name: Text, code: Text }

pub data Guest {
  name: Text,
  seat: Seat,
  link: PersonalLink? = none,
  is_essential: Bool = false,
  answers: Map<Int, Answer> = Map(),  // by date id
  asks: Map<Int, Ask> = Map(),        // by date id
  matched_to: List<Text> = [],        // each named guest who the organizer has said this is
}

pub Guest is store.Row {
  version = 2

  fn upgrade(take old: GuestV1) -> Guest {
    GuestV1 { name, seat, link, is_essential, answers, asks, matched_to } = take old
    names: List<Text> = if matched_to is some(named) { [named] } else { [] }
    Guest { name, seat, link, is_essential, answers, asks, matched_to: names }
  }
}

// A Guest as earlier releases saved it, with at most one match.
data GuestV1 {
  name: Text,
  seat: Seat,
  link: PersonalLink? = none,
  is_essential: Bool = false,
  answers: Map<Int, Answer> = Map(),
  asks: Map<Int, Ask> = Map(),
  matched_to: Text? = none,
}

pub GuestV1 is store.Row

// The name of each named place that this guest has, in the order that they gained them.
pub fn Guest.invited_as(self) -> List<Text> {
  claim every name: Text {
    result.has(name) == (@link?.name == name or @matched_to.has(name))
  }

  if @link is some(link) { [link.name] + @matched_to } else { @matched_to }
}

pub fn Guest.says_yes(self, date_id: Int) -> Bool { @answers.get(date_id) is some(:yes) }

pub fn Guest.owes_reply(self, date_id: Int) -> Bool {
  @asks.get(date_id) is some(ask) and ask.reply is none
}

// A yes or a no also replies, with `note`, to any request for that date. Returns whether it did.
pub fn Guest.give_answer(
  edit self,
  date_id: Int,
  answer: Answer,
  note: Note,
  now: Moment,
) -> ignorable Bool {
  spec asked = old @asks.get(date_id)
  claim @answers.get(date_id) == answer and changes_only_date(old self, self, date_id)
  claim @asks.get(date_id) == match answer {
    :could_rearrange => asked
    :yes | :no => with_reply(asked, answer is :yes, note, now)
  }

  claim result == (answer is not :could_rearrange and is_waiting(asked))

  @answers[date_id] = answer
  is_reply = answer is not :could_rearrange and @owes_reply(date_id)
  if is_reply {
    @asks[date_id].reply = Reply { is_yes: answer is :yes, note, sent_at: now }
  }

  is_reply
}

// The last reminder that a person was sent. It's about the dates that were listed then, or about
// none once they've left or been removed.
pub data Reminder { sent_at: Moment, date_ids: List<Int> }

// What an answer-by day has still to do: remind the guests, or report its end to the organizer.
pub type Duty = remind | report | nothing

pub data Deadline { reminds_at: Moment, ends_at: Moment, next: Duty }

pub fn Deadline.due_at(self) -> Moment? {
  match @next {
    :remind => @reminds_at
    :report => @ends_at
    :nothing => none
  }
}

pub data Gathering {
  organizer_id: Text,
  details: Details,
  time_zone: Text = "UTC",
  group_code: Text,                    // the secret in the link that anyone may join by
  dates: Map<Int, Candidate> = Map(),  // by id
  guests: Map<Int, Guest> = Map(),     // by id
  fixed_date_id: Int? = none,
  last_id: Int = 0,
  deadline: Deadline? = none,  // for `details.answer_by`

  // By user id, so that someone who is removed and joins again isn't reminded any sooner.
  reminders: Map<Text, Reminder> = Map(),
}

pub fn Gathering.includes(self, user_id: Str) -> Bool {
  @organizer_id == user_id or @guests.any((_, guest) => guest.seat == :joined(user_id))
}

// The id of this person's place on the guest list, even if they've left.
pub fn Gathering.place_of(self, user_id: Str) -> Int? {
  claim if result is some(id) {
    @guests.get(id) is some(guest) and guest.seat.belongs_to(user_id)
  } else {
    every _, guest in @guests { not guest.seat.belongs_to(user_id) }
  }

  for id, guest in @guests {
    if guest.seat.belongs_to(user_id) { return id }
  }

  none
}

pub fn Gathering.answer(self, guest_id: Int, date_id: Int) -> Answer? {
  (try @guests.get(guest_id)).answers.get(date_id)
}

pub fn Gathering.ask(self, guest_id: Int, date_id: Int) -> Ask? {
  (try @guests.get(guest_id)).asks.get(date_id)
}

pub fn Gathering.shown_answer_by(self) -> time.Date? {
  if @fixed_date_id is none { @details.answer_by } else { none }
}

// Whether guests are planning to turn up: a date is fixed, and hasn't passed.
pub fn Gathering.is_on(self, now: Moment) -> Bool {
  @fixed_date_id is some(date_id) and @dates.get(date_id)?.has_passed(now) == false
}

pub fn Gathering.reminder_for(self, guest: Guest) -> Reminder? {
  @reminders.get(try guest.seat.holder())
}

pub fn Gathering.dismiss_reminder(edit self, user_id: Str) {
  if edit @reminders.get(user_id) is some(reminder) { reminder.date_ids.clear() }
}

pub fn Gathering.emptied(self) -> Gathering {
  Gathering {
    ..self,
    dates: Map(),
    guests: Map(),
    fixed_date_id: none,
    last_id: 0,
    reminders: Map(),
  }
}

// An id for a date or a guest. None is used twice, so a stale screen can't act on the wrong one.
pub fn Gathering.new_id(edit self) -> Int {
  @last_id += 1
  if @dates.has(@last_id) or @guests.has(@last_id) { panic("the id is in use") }
  @last_id
}

// The dates with their ids, earliest first.
pub fn Gathering.dates_in_order(self) -> List<(Int, Candidate)> {
  claim every entry in result { identical(@dates.get(entry.0), some(entry.1)) }
  claim every id, _ in @dates {
    any entry in result { entry.0 == id }
  }

  @dates.map((id, date) => (id, date)).sorted_by(((_, date)) => (date.slot.day, date.passes_at))
}
