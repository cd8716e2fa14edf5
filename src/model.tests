// A plain model of one gathering, written from NOTES.md. It calls none of the server's code, so
// that a slip there can't change it too. walker.tests takes the two through the same steps.
import ./gathering { Answer }

pub type Person = ann | bo | cy | di
pub type Request = waiting | agreed | declined

pub data Place {
  name: Text,
  holder: Person?,
  has_left: Bool = false,
  is_essential: Bool = false,
  invited_as: List<Text> = [],
}

pub type Step =
  | answer(date_id: Int, answer: Answer)
  | reply(date_id: Int, is_yes: Bool)
  | join
  | take_place(guest_id: Int)
  | leave
  | ask(date_id: Int, guest_id: Int)
  | withdraw(date_id: Int, guest_id: Int)
  | fix(date_id: Int)
  | reopen(date_id: Int)
  | star(guest_id: Int, is_essential: Bool)
  | set_turnout(needed: Int)
  | move(venue: Text)
  | invite(name: Text, is_essential: Bool)
  | merge(named_id: Int, picked_id: Int)
  | remove_guest(guest_id: Int)
  | add_date(day: Int)
  | remove_date(date_id: Int)
  | remind(guest_id: Int)
  | remind_all
  | choose_day(day: Int?)

// Ann is the organizer, each day is in March, and people take their steps at noon.
pub data Model {
  today: Int = 1,
  needed: Int,
  venue: Text,
  last_id: Int,
  days: Map<Int, Int>,                         // by date id
  places: Map<Int, Place>,                     // by guest id
  answers: Map<(Int, Int), Answer> = Map(),    // by guest id and date id
  requests: Map<(Int, Int), Request> = Map(),  // likewise
  fixed_id: Int? = none,
  answer_by: Int? = none,
  reminded_at: Map<Person, Int> = Map(),        // as 24 times the day, plus the hour
  reminded_of: Map<Person, List<Int>> = Map(),  // the date ids
  overdue_mails: Int = 0,
}

pub fn Model.place_of(self, person: Person) -> Int? {
  @places.keys().first_where(id => @places[id].holder == person and not @places[id].has_left)
}

pub fn Model.is_upcoming(self, date_id: Int) -> Bool {
  @days.get(date_id) is some(day) and day >= @today
}

pub fn Model.who_said(self, answer: Answer?, date_id: Int) -> List<Int> {
  @places.keys().filter(id => @answers.get((id, date_id)) == answer).sorted()
}

fn Model.are_enough(self, coming: [Int]) -> Bool {
  coming.size >= @needed and @places.all((id, place) => coming.has(id) or not place.is_essential)
}

pub fn Model.works(self, date_id: Int) -> Bool { @are_enough(@who_said(:yes, date_id)) }

pub fn Model.rescuers(self, date_id: Int) -> List<Int> {
  if @works(date_id) { return [] }
  @who_said(:could_rearrange, date_id).filter(id => @are_enough(@who_said(:yes, date_id) + [id]))
}

pub fn Model.owing(self, date_id: Int) -> List<Int> {
  if @fixed_id is not none or not @is_upcoming(date_id) { return [] }
  @who_said(none, date_id).filter(id => not @places[id].has_left)
}

// Whether the date would work or be one ask away if all who owe it an answer said yes, apart from
// one who says no.
pub fn Model.could_come_close(self, date_id: Int, decliner_id: Int? = none) -> Bool {
  var imagined = copy self
  for id in @owing(date_id) {
    imagined.answers[(id, date_id)] = if id == decliner_id { :no } else { :yes }
  }

  imagined.works(date_id) or not imagined.rescuers(date_id).is_empty()
}

pub fn Model.owed_by(self, guest_id: Int) -> List<Int> {
  @days.keys().filter(date_id => @owing(date_id).has(guest_id))
}

pub fn Model.can_remind(self, guest_id: Int, hour: Int) -> Bool {
  person = @places.get(guest_id)?.holder else return false
  is_too_soon = @reminded_at.get(person) is some(last) and 24 * @today + hour < last + 24
  person is not :ann and not @owed_by(guest_id).is_empty() and not is_too_soon
}

pub fn Model.can_pick(self, guest_id: Int) -> Bool {
  [Person.bo, :cy, :di].any(person => @place_of(person) == guest_id)
}

// How many answers this person's reminder says that they owe, if it shows.
pub fn Model.reminder_of(self, person: Person) -> Int? {
  (owed, listed) = (@owed_by(try @place_of(person)), try @reminded_of.get(person))
  if owed.any(date_id => listed.has(date_id)) { owed.size } else { none }
}

// The day on which this guest expects to turn up, and where.
pub fn Model.appointment_of(self, person: Person) -> (Int, Text)? {
  date_id = try @fixed_id
  if person is :ann or @place_of(person) is none or not @is_upcoming(date_id) { return none }
  (@days[date_id], @venue)
}

// From one noon to the next.
pub fn Model.pass_a_day(edit self) {
  @today += 1
  is_owed = @places.any((id, _) => not @owed_by(id).is_empty())
  if @answer_by == @today - 1 and is_owed { @overdue_mails += 1 }
  if @answer_by == @today { @remind(@places.keys(), hour: 9) }
}

pub fn Model.allows(self, person: Person, step: Step) -> Bool {
  (organizes, is_open, own_id) = (person is :ann, @fixed_id is none, @place_of(person))
  match step {
    :answer(date_id, _) =>
      own_id is not none and @is_upcoming(date_id) and (is_open or @fixed_id == date_id)
    :reply(date_id, _) => own_id is some(id)
      and @is_upcoming(date_id)
      and is_open
      and @requests.get((id, date_id)) is some(:waiting)
    :join => true
    :take_place(id) =>
      not organizes and @places.get(id) is some(place) and (place.holder else person) == person
    :leave => own_id is not none
    :ask(date_id, id) => organizes
      and is_open
      and @is_upcoming(date_id)
      and @rescuers(date_id).has(id)
      and @requests.get((id, date_id)) is not some(:waiting)
    :withdraw(date_id, id) => organizes and @requests.get((id, date_id)) is none | some(:waiting)
    :fix(date_id) => organizes and is_open and @is_upcoming(date_id) and @works(date_id)
    :reopen(date_id) => organizes and @fixed_id == date_id
    :star(id, _) => organizes and @places.has(id)
    :set_turnout(_) | :move(_) | :invite(_, _) | :remove_guest(_) => organizes
    :merge(named_id, picked_id) => organizes
      and @places.get(named_id) is some(named)
      and named.holder is none
      and @can_pick(picked_id)
    :add_date(day) => organizes and is_open and (day >= @today or @days.values().has(day))
    :remove_date(_) => organizes and is_open
    :remind(id) => organizes and @can_remind(id, hour: 12)
    :remind_all => organizes
    :choose_day(day) => organizes and (day == @answer_by or (day else @today) >= @today)
  }
}

// Takes a step that's allowed.
pub fn Model.apply(edit self, person: Person, step: Step) {
  match step {
    :answer(date_id, answer) => @answer(person, date_id, answer)
    :reply(date_id, is_yes) => @answer(person, date_id, if is_yes { :yes } else { :no })
    :join => @join(person, none)
    :take_place(id) => @join(person, id)
    :leave => {
      id = @place_of(person) else panic("only a guest may")
      @places[id].has_left = true
      @reminded_of.swap_remove(person)
      @forget(key => key.0 == id)
    }
    :ask(date_id, id) => @requests[(id, date_id)] = :waiting
    :withdraw(date_id, id) => @requests.retain((key, _) => key != (id, date_id))
    :fix(date_id) => @fixed_id = date_id
    :reopen(_) => @fixed_id = none
    :star(id, is_essential) => @places[id].is_essential = is_essential
    :set_turnout(needed) => @needed = needed
    :move(venue) => @venue = venue
    :invite(name, is_essential) =>
      @add_place(Place { name, holder: none, is_essential, invited_as: [name] })
    :merge(named_id, picked_id) => {
      named = @places.swap_remove(named_id) else panic("it's on the list")
      @places[picked_id].invited_as.push(named.name)
      if named.is_essential { @places[picked_id].is_essential = true }
    }
    :remove_guest(id) => {
      if @places.swap_remove(id)?.holder is some(removed) { @reminded_of.swap_remove(removed) }
      @forget(key => key.0 == id)
    }
    :add_date(day) => if not @days.values().has(day) {
      @last_id += 1
      @days[@last_id] = day
    }
    :remove_date(date_id) => {
      @days.swap_remove(date_id)
      @forget(key => key.1 == date_id)
    }
    :remind(id) => @remind([id], hour: 12)
    :remind_all => @remind(@places.keys(), hour: 12)
    :choose_day(day) => @answer_by = day
  }
}

pub table name_of(person: Person) -> Str {
  :ann => "Ann"
  :bo  => "Bo"
  :cy  => "Cy"
  :di  => "Di"
}

fn Model.answer(edit self, person: Person, date_id: Int, answer: Answer) {
  key = (@place_of(person) else panic("only a guest may"), date_id)
  @answers[key] = answer
  match (@requests.get(key), answer) {
    (some(:waiting), :yes) => @requests[key] = :agreed
    (some(:waiting), :no) => @requests[key] = :declined
    else => {}
  }
}

fn Model.join(edit self, person: Person, kept_id: Int?) {
  name = name_of(person)
  if @places.keys().first_where(id => @places[id].holder == person) is some(own_id) {
    @places[own_id].has_left = false
  } else if kept_id is some(id) {
    @places[id] = Place { ..@places[id], name, holder: person }
  } else {
    @add_place(Place { name, holder: person })
  }
}

fn Model.remind(edit self, guest_ids: [Int], hour: Int) {
  for id in guest_ids.filter(it => @can_remind(it, hour)) {
    person = @places[id].holder else panic("they've joined")
    @reminded_at[person] = 24 * @today + hour
    @reminded_of[person] = @days.keys()
  }
}

fn Model.add_place(edit self, place: Place) {
  @last_id += 1
  @places[@last_id] = place
}

fn Model.forget(edit self, goes: fn((Int, Int)) -> Bool) {
  @answers.retain((key, _) => not goes(key))
  @requests.retain((key, _) => not goes(key))
}
