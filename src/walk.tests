// Takes the server and the plain model through the same random steps, and after each one compares
// whether it was accepted and what everyone then sees.
import calls { Seen }
import random { Rng }
import time
import server/scenarios { Checkpoint, TestClient, checkpoint, kill, set_peer, start, wait }
import ./answers
import ./asks
import ./board { Board, DateReport, Outlook }
import ./cast {
  Supper, bo_id, board_of, changing_details, cy_id, di_id, friday, march, saturday, start_supper,
  sunday, supper_plan, working_supper,
}
import ./dates
import ./fixing
import ./gathering { Answer, Ask, Details }
import ./gatherings
import ./guests { NewGuest }
import ./home { Progress }
import ./invitations
import ./mailbag { mail_since }
import ./main { play }
import ./matching
import ./model { Model, Person, Place, Request, Step, name_of }
import ./overview
import ./reminders

test "the server agrees with a plain model" (seed: u64) with scenarios {
  set_time_limit(5m)
  play(() => {
    Supper { id, ann, bo, cy, di } = start_supper()
    (clients, since) = ([copy ann, bo, cy, di], checkpoint())
    var rng = random.new(seed), expected = model_of_supper(), codes = Map<Int, Text>()
    wait(3h)
    for _ in 0..70 {
      take_step(edit rng, edit expected, edit codes, clients, id)
      if rng.chance(0.08) {
        // The clock jumps through a long wait, so the minutes around 09:00 are a short one.
        for stretch in [20h + 58m, 4m, 2h + 58m] { wait(stretch) }
        expected.pass_a_day()
      } else if rng.chance(0.02) {
        kill()
        start([])
      }

      for reader in Person.all { compare_screens(clients[Int(reader)], reader, id, expected) }
    }

    expect mail_since(since)
        .to("Ann")
        .subjects()
        .count(it => it.starts_with("The answer-by day has ended"))
      == expected.overdue_mails
  })
}

test "nobody is mailed the same news twice in ten minutes, and the last word is true" (seed: u64)
    with scenarios {
  set_time_limit(5m)
  play(() => {
    Supper { id, ann, bo, cy, di } = start_supper()
    (clients, since) = ([ann, bo, cy, di], checkpoint())
    var rng = random.new(seed), expected = model_of_supper(), codes = Map<Int, Text>()
    var stayers: List<Person> = [:bo, :cy, :di]
    for _ in 0..70 {
      take_step(edit rng, edit expected, edit codes, clients, id)
      stayers.retain(person => expected.place_of(person) is not none)
      wait(8s)
    }

    for person in Person.all {
      expect most_repeats(mail_since(since).to(name_of(person)).subjects()) <= 1
    }

    wait(30m)
    for person in Person.all {
      expect most_repeats(mail_since(since).to(name_of(person)).subjects()) <= 2
    }

    (fixed, reopened) = ("A date has been fixed", "The date is open again")
    for person in stayers {
      last_word = copy mail_since(since)
        .to(name_of(person))
        .subjects()
        .last_where(it => it == fixed or it == reopened)
      expect (last_word == fixed) == (expected.fixed_id is not none)
    }
  })
}

test "a guest who plans to turn up is mailed whenever that plan ends or changes" (seed: u64)
    with scenarios {
  set_time_limit(5m)
  play(() => {
    Supper { id, ann, bo, cy, di } = working_supper()
    ann.send(Server.fixing.fix(id, friday))
    clients = [copy ann, bo, cy, di]
    var rng = random.new(seed), expected = model_of_fixed_supper(), codes = Map<Int, Text>()
    wait(3h)
    for _ in 0..rng.below(25) {
      (since, before) = (checkpoint(), copy expected)
      take_step(edit rng, edit expected, edit codes, clients, id)
      wait(11m, jumps: 10)
      for person in Person.all {
        (was, next) = (before.appointment_of(person), expected.appointment_of(person))
        subjects = mail_since(since).to(name_of(person)).subjects()
        if was is not none and next != was and expected.place_of(person) is not none {
          expect subjects.size == 1
        }

        expect subjects.has("The place has changed")
          == (was is some(earlier) and next is some(later) and earlier.1 != later.1)
      }

      if rng.chance(0.03) {
        wait(24h * 5)
        for _ in 0..5 { expected.pass_a_day() }
      }
    }

    since = checkpoint()
    ann.send(Server.gatherings.delete(id, Seen.of(expected.fixed_id)))
    wait(30m)
    for person in Person.all {
      expect mail_since(since).to(name_of(person)).subjects()
        == if expected.appointment_of(person) is none {
          []
        } else {
          ["This gathering has been called off"]
        }
    }
  })
}

test "whatever the relay does, news is paced, repeats come as one, and none is lost" (seed: u64)
    with scenarios {
  set_time_limit(5m)
  play(() => {
    Supper { id, ann, bo, cy, di } = working_supper()
    ann.send(Server.fixing.fix(id, friday))
    (clients, since) = ([ann, bo, cy, di], checkpoint())
    var rng = random.new(seed), expected = model_of_fixed_supper(), codes = Map<Int, Text>()
    var stayers: List<Person> = [:bo, :cy, :di]
    var latest = Map<Text, Checkpoint>()  // by subject
    for _ in 0..70 {
      if rng.chance(0.1) {
        set_peer("smtp", pick(edit rng, [:ok, :down, :down, :slow(5s)]), optional: true)
      }

      (moment, before) = (checkpoint(), copy expected)
      take_step(edit rng, edit expected, edit codes, clients, id)
      if news_for_guests(before, expected) is some(subject) { latest[subject] = moment }
      latest.retain((subject, _) => still_holds(subject, expected))
      stayers.retain(person => expected.place_of(person) is not none)
      wait(pick(edit rng, [1s, 20s, 3m, 11m]), jumps: 10)
    }

    wait(2m)  // for any mail that's on its way
    after_last_step = checkpoint()
    set_peer("smtp", :ok, optional: true)
    wait(40m, jumps: 40)
    for person in Person.all {
      expect most_repeats(mail_since(after_last_step).to(name_of(person)).subjects()) <= 1
      var last_at = Map<Text, Int>()
      for mail in mail_since(since).to(name_of(person)).mails {
        if last_at.get(mail.subject) is some(last) { expect mail.sent_at - last >= 10m.ms() }
        last_at[mail.subject] = mail.sent_at
      }
    }

    for subject, moment in latest {
      for person in stayers {
        expect mail_since(moment).to(name_of(person)).subjects().has(subject)
      }
    }
  })
}

// What a step gives every guest to hear.
fn news_for_guests(before: Model, after: Model) -> Str? {
  if after.days.size > before.days.size { return "There are new dates to answer" }
  if after.fixed_id != before.fixed_id {
    return if after.fixed_id is none { "The date is open again" } else { "A date has been fixed" }
  }

  if after.fixed_id is not none and after.venue != before.venue {
    "The place has changed"
  } else {
    none
  }
}

fn still_holds(subject: Str, expected: Model) -> Bool {
  match subject {
    "There are new dates to answer" => true
    "The date is open again" => expected.fixed_id is none
    else => expected.fixed_id is not none
  }
}

fn most_repeats(subjects: [Text]) -> Int {
  subjects.map(subject => subjects.count(it => it == subject)).max() else 0
}

// `codes` has each personal link that there has been, by guest id.
fn take_step(
  edit rng: Rng,
  edit expected: Model,
  edit codes: Map<Int, Text>,
  clients: [TestClient],
  id: Str,
) {
  ann = clients[Int(Person.ann)]
  for guest in board_of(ann, id).guests {
    if guest.standing is :invited(code) { codes[guest.id] = code }
  }

  (person, step) = draw_move(edit rng, expected, codes.keys())
  code = if step is :take_place(guest_id) {
    copy codes[guest_id]
  } else {
    board_of(ann, id).group_code
  }

  status = send(clients[Int(person)], step, id, code, details_of(expected))
  if expected.allows(person, step) {
    expect status == 200
    expected.apply(person, step)
  } else {
    expect status is 400 | 403 | 404
  }
}

fn details_of(expected: Model) -> Details {
  Details {
    ..supper_plan(expected.needed).details,
    place: expected.venue,
    answer_by: in_march(expected.answer_by),
  }
}

fn in_march(day: Int?) -> time.Date? { day.map(it => march(it).day) }

fn model_of_supper() -> Model {
  Model {
    needed: 2,
    venue: "Ann's flat",
    last_id: di_id,
    days: Map.of_pairs([(friday, 5), (saturday, 6), (sunday, 7)]),
    places: Map.of_pairs([
      (bo_id, Place { name: "Bo", holder: :bo, is_essential: true }),
      (cy_id, Place { name: "Cy", holder: :cy }),
      (di_id, Place { name: "Di", holder: :di }),
    ]),
  }
}

fn model_of_fixed_supper() -> Model {
  var expected = model_of_supper()
  for person in [Person.bo, :cy] { expected.apply(person, :answer(friday, :yes)) }
  expected.apply(:di, :answer(friday, :could_rearrange))
  expected.apply(:ann, :fix(friday))
  expected
}

// ## Drawing a step

// Most random moves are refused, so this usually looks for one of the same kind that isn't.
fn draw_move(edit rng: Rng, expected: Model, kept_ids: [Int]) -> (Person, Step) {
  (roll, tries) = (rng.below(131), if rng.chance(0.75) { 200 } else { 0 })
  var move = (pick(edit rng, Person.all), draw_step(edit rng, roll, expected, kept_ids))
  for _ in 0..tries {
    if expected.allows(move.0, move.1) { break }
    move = (pick(edit rng, Person.all), draw_step(edit rng, roll, expected, kept_ids))
  }

  move
}

fn draw_step(edit rng: Rng, roll: Int, expected: Model, kept_ids: [Int]) -> Step {
  any_id = rng.below(expected.last_id + 2)  // It may be stale, unused or of the wrong kind.
  date_id = pick(edit rng, expected.days.keys() + [any_id])
  guest_id = pick(edit rng, expected.places.keys() + [any_id])
  match roll {
    0..=39 =>
      :answer(date_id, pick(edit rng, [Answer.yes, :yes, :could_rearrange, :could_rearrange, :no]))
    40..=54 => :ask(date_id, guest_id)
    55..=62 => :reply(date_id, rng.chance(0.6))
    63..=65 => :withdraw(date_id, guest_id)
    66..=71 => :fix(date_id)
    72..=78 => :reopen(date_id)
    79..=82 => :star(guest_id, rng.chance(0.3))
    83..=85 => :set_turnout(pick(edit rng, [1, 1, 2, 3]))
    86..=87 => :leave
    88..=89 | 116..=118 => :invite(pick(edit rng, ["Gran", "Uncle"]), rng.chance(0.3))
    90 => :remove_guest(guest_id)
    91 => :add_date(pick(edit rng, [2, 5, 7, 9]))
    92 => :remove_date(date_id)
    93..=96 if not kept_ids.is_empty() => :take_place(pick(edit rng, kept_ids))
    100..=105 => :remind(guest_id)
    106..=107 => :remind_all
    108 => :choose_day(none)
    109..=115 => :choose_day(max(1, expected.today + pick(edit rng, [-1, 0, 1, 1, 2])))
    119..=122 => :merge(pick(edit rng, kept_ids + [any_id]), guest_id)
    123..=130 => :move(pick(edit rng, ["Ann's flat", "The Crown", ""]))
    else => :join
  }
}

fn pick<T: Copy>(edit rng: Rng, choices: [T]) -> T { rng.choice(choices) else panic("no choices") }

// Returns the reply's status. `code` is the link to join by, and `shown` is what's on screen.
fn send(client: TestClient, step: Step, id: Str, code: Str, shown: Details) -> Int {
  reply = match step {
    :answer(date_id, answer) => client.post_call(Server.answers.set(id, date_id, answer))
    :reply(date_id, is_yes) => client.post_call(Server.asks.reply(id, date_id, is_yes, ""))
    :join | :take_place(_) => client.post_call(Server.invitations.accept(code))
    :leave => client.post_call(Server.invitations.leave(id))
    :ask(date_id, guest_id) => client.post_call(Server.asks.send(id, date_id, guest_id, ""))
    :withdraw(date_id, guest_id) => client.post_call(Server.asks.withdraw(id, date_id, guest_id))
    :fix(date_id) => client.post_call(Server.fixing.fix(id, date_id))
    :reopen(date_id) => client.post_call(Server.fixing.reopen(id, date_id))
    :star(guest_id, is_essential) =>
      client.post_call(Server.guests.set_essential(id, guest_id, is_essential))
    :set_turnout(wanted) =>
      client.post_call(changing_details(id, shown, it => { it.min_turnout = wanted }))
    :move(venue) => client.post_call(changing_details(id, shown, it => { it.place = venue }))
    :choose_day(day) =>
      client.post_call(changing_details(id, shown, it => { it.answer_by = in_march(day) }))
    :remind(guest_id) => client.post_call(Server.reminders.send(id, guest_id))
    :remind_all => client.post_call(Server.reminders.send_to_all(id))
    :invite(name, is_essential) =>
      client.post_call(Server.guests.add(id, NewGuest { name, is_essential }))
    :merge(named_id, picked_id) => client.post_call(Server.matching.merge(id, named_id, picked_id))
    :remove_guest(guest_id) => client.post_call(Server.guests.remove(id, guest_id))
    :add_date(day) => client.post_call(Server.dates.add(id, [march(day)]))
    :remove_date(date_id) => client.post_call(Server.dates.remove(id, date_id))
  }

  reply.status()
}

// ## Comparing

fn compare_screens(client: TestClient, reader: Person, id: Str, expected: Model) {
  (own_id, summaries) = (expected.place_of(reader), client.send(Server.home.list()))
  if own_id is none and reader is not :ann {
    expect client.send(Server.overview.show(id)) fails e and e.kind is :not_found
    expect summaries.is_empty()
    return
  }

  shown = client.send(Server.overview.show(id))
  date_ids = expected.days.keys().sorted_by(date_id => expected.days[date_id])
  expect shown.dates.map(date => date.id) == date_ids and shown.place == expected.venue
  expect shown.fixed?.id == expected.fixed_id and shown.is_guest == (own_id is not none)
  for date in shown.dates {
    coming = expected.who_said(:yes, date.id).map(guest_id => expected.places[guest_id].name)
    expect date.coming.sorted() == coming.sorted()
    expect date.slot.day.day == expected.days[date.id]
    expect date.my_answer
      == (if own_id is some(own) { expected.answers.get((own, date.id)) } else { none })
  }

  to_answer: List<(Int, Int)> = if own_id is some(own) and expected.fixed_id is none {
    date_ids.filter(date_id => expected.is_upcoming(date_id)).map(date_id => (own, date_id))
  } else {
    []
  }

  waiting = to_answer.filter(key => expected.requests.get(key) is some(:waiting))
  expect shown.requests.map(it => (it.date_id, it.is_decisive))
    == waiting.map(((own, date_id)) => (date_id, expected.rescuers(date_id).has(own)))

  expect shown.reminded_to_answer == expected.reminder_of(reader)
  expect shown.answer_by
    == in_march(if expected.fixed_id is none { expected.answer_by } else { none })

  [summary] = summaries else panic("it should be listed once")
  expect summary.reminded_to_answer == shown.reminded_to_answer
  expect summary.answer_by == shown.answer_by
  expect summary.requests == shown.requests and summary.fixed == shown.fixed
  expect summary.unanswered == to_answer.count(key => not expected.answers.has(key))
  expect summary.is_over == not date_ids.any(
    date_id => expected.is_upcoming(date_id) and (expected.fixed_id else date_id) == date_id
  )
  expect summary.progress == (if reader is :ann { some(progress_of(expected)) } else { none })
  expect (shown.board is not none) == (reader is :ann)
  if shown.board is some(reports) { compare_board(reports, date_ids, expected) }
}

fn progress_of(expected: Model) -> Progress {
  upcoming = expected.days.keys().filter(date_id => expected.is_upcoming(date_id))
  Progress {
    working: upcoming.count(date_id => expected.works(date_id)),
    one_ask_away: upcoming.count(date_id => not expected.rescuers(date_id).is_empty()),
    guests: expected.places.count((_, place) => not place.has_left),
    guests_answered: expected.places.count(
      (id, _) => upcoming.all(date_id => expected.answers.has((id, date_id)))
    ),
    has_stopped_working: upcoming.any(
      date_id => expected.fixed_id == date_id and not expected.works(date_id)
    ),
  }
}

fn compare_board(shown: Board, date_ids: [Int], expected: Model) {
  expect shown.dates.map(date => date.id) == date_ids
  for date in shown.dates { compare_date(date, expected) }

  expect shown.guests.map(guest => guest.id) == expected.places.keys().sorted()
  expect shown.guests.sum(guest => guest.answers.size) == expected.answers.size
  for guest in shown.guests {
    place = expected.places[guest.id]
    expect guest.name == place.name and guest.is_essential == place.is_essential
    expect guest.invited_as == place.invited_as
    expect guest.can_be_picked == expected.can_pick(guest.id)
    expect (guest.standing is :left) == place.has_left
    expect (guest.standing is :invited(_)) == (place.holder is none)
    expect guest.offers_reminder == expected.can_remind(guest.id, hour: 12 + 24)
    expect guest.reminded_at.map(hours_of)
      == (if place.holder is some(person) { expected.reminded_at.get(person) } else { none })
    expect guest.answers.all(
      (date_id, answer) => expected.answers.get((guest.id, date_id)) == answer
    )
  }
}

fn hours_of(moment: Moment) -> Int { 24 * time.date(moment).day + moment.ms() / 1h.ms() % 24 }

fn compare_date(date: DateReport, expected: Model) {
  (guest_ids, coming) = (expected.places.keys().sorted(), expected.who_said(:yes, date.id))
  expect date.outlook == outlook_of(date.id, expected)
  expect date.rescuers.map(guest => guest.id) == expected.rescuers(date.id)
  expect date.turnout == coming.size
  expect date.offers == expected.who_said(:could_rearrange, date.id).size
  expect date.unanswered
    == expected.who_said(none, date.id).count(id => not expected.places[id].has_left)
  expect date.missing_essentials.map(guest => guest.id)
    == guest_ids.filter(id => expected.places[id].is_essential and not coming.has(id))
  expect date.asked.map(guest => (guest.id, standing_of(guest.ask)))
    == guest_ids.filter_map(id => (id, try expected.requests.get((id, date.id))))

  owing: List<Int> = if date.outlook is :waiting { expected.owing(date.id) } else { [] }
  needed = owing.filter(id => not expected.could_come_close(date.id, decliner_id: id))
  expect date.awaited.map(guest => (guest.id, guest.is_needed))
    == needed.map(id => (id, true)) + owing.filter(id => not needed.has(id)).map(id => (id, false))
}

fn outlook_of(date_id: Int, expected: Model) -> Outlook {
  if not expected.is_upcoming(date_id) { return :passed }
  if expected.works(date_id) { return :works }
  if not expected.rescuers(date_id).is_empty() { return :one_ask_away }
  if expected.could_come_close(date_id) { :waiting } else { :further_off }
}

fn standing_of(ask: Ask?) -> Request {
  reply = ask?.reply else return :waiting
  if reply.is_yes { :agreed } else { :declined }
}
