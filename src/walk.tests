// On a random walk (walker.tests), compares what everyone is sent with the plain model after each
// step.
import time
import server/scenarios { TestClient, checkpoint, kill, start, wait }
import ./board { Board, DateReport, Outlook }
import ./gathering { Ask }
import ./home { Progress }
import ./mailbag { mail_since }
import ./main { play }
import ./model { Model, Person, Request }
import ./overview
import ./walker { Walker, in_march }

test "the server agrees with a plain model" (seed: u64) with scenarios {
  set_time_limit(5m)
  play(() => {
    var walker = Walker.at_supper(seed)
    since = checkpoint()
    wait(3h)
    for _ in 0..70 {
      walker.take_step()
      if walker.rng.chance(0.08) {
        // The clock jumps through a long wait, so the minutes around 09:00 are a short one.
        for stretch in [20h + 58m, 4m, 2h + 58m] { wait(stretch) }
        walker.expected.pass_a_day()
      } else if walker.rng.chance(0.02) {
        kill()
        start([])
      }

      for reader in Person.all {
        compare_screens(walker.client(reader), reader, walker.id, walker.expected)
      }
    }

    subjects = mail_since(since).to("Ann").subjects()
    expect subjects.count(it => it.starts_with("The answer-by day has ended"))
      == walker.expected.overdue_mails
  })
}

fn compare_screens(client: TestClient, reader: Person, id: Str, expected: Model) {
  (own_id, summaries) = (expected.place_of(reader), client.send(Server.home.list()))
  if own_id is none and reader is not :ann {
    expect client.send(Server.overview.show(id)) fails e and e.kind is :not_found
    expect summaries.is_empty()
    return
  }

  shown = client.send(Server.overview.show(id))
  date_ids = expected.days.keys().sorted_by(date_id => expected.days[date_id])
  expect shown.dates.map(date => date.id) == date_ids and shown.place == expected.venue
  expect shown.fixed?.id == expected.fixed_id and shown.is_guest == (own_id is not none)
  for date in shown.dates {
    coming = expected.who_said(:yes, date.id).map(guest_id => expected.places[guest_id].name)
    expect date.coming.sorted() == coming.sorted()
    expect date.slot.day.day == expected.days[date.id]
    expect date.my_answer
      == (if own_id is some(own) { expected.answers.get((own, date.id)) } else { none })
  }

  to_answer: List<(Int, Int)> = if own_id is some(own) and expected.fixed_id is none {
    date_ids.filter(date_id => expected.is_upcoming(date_id)).map(date_id => (own, date_id))
  } else {
    []
  }

  waiting = to_answer.filter(key => expected.requests.get(key) is some(:waiting))
  expect shown.requests.map(it => (it.date_id, it.is_decisive))
    == waiting.map(((own, date_id)) => (date_id, expected.rescuers(date_id).has(own)))

  expect shown.reminded_to_answer == expected.reminder_of(reader)
  expect shown.answer_by
    == in_march(if expected.fixed_id is none { expected.answer_by } else { none })

  [summary] = summaries else panic("it should be listed once")
  expect summary.reminded_to_answer == shown.reminded_to_answer
  expect summary.answer_by == shown.answer_by
  expect summary.requests == shown.requests and summary.fixed == shown.fixed
  expect summary.unanswered == to_answer.count(key => not expected.answers.has(key))
  expect summary.is_over == not date_ids.any(
    date_id => expected.is_upcoming(date_id) and (expected.fixed_id else date_id) == date_id
  )
  expect summary.progress == (if reader is :ann { some(progress_of(expected)) } else { none })
  expect (shown.board is not none) == (reader is :ann)
  if shown.board is some(reports) { compare_board(reports, date_ids, expected) }
}

fn progress_of(expected: Model) -> Progress {
  upcoming = expected.days.keys().filter(date_id => expected.is_upcoming(date_id))
  Progress {
    working: upcoming.count(date_id => expected.works(date_id)),
    one_ask_away: upcoming.count(date_id => not expected.rescuers(date_id).is_empty()),
    guests: expected.places.count((_, place) => not place.has_left),
    guests_answered: expected.places.count(
      (id, _) => upcoming.all(date_id => expected.answers.has((id, date_id)))
    ),
    has_stopped_working: upcoming.any(
      date_id => expected.fixed_id == date_id and not expected.works(date_id)
    ),
  }
}

fn compare_board(shown: Board, date_ids: [Int], expected: Model) {
  expect shown.dates.map(date => date.id) == date_ids
  for date in shown.dates { compare_date(date, expected) }

  expect shown.guests.map(guest => guest.id) == expected.places.keys().sorted()
  expect shown.guests.sum(guest => guest.answers.size) == expected.answers.size
  for guest in shown.guests {
    place = expected.places[guest.id]
    expect guest.name == place.name and guest.is_essential == place.is_essential
    expect guest.invited_as == place.invited_as
    expect guest.can_be_picked == expected.can_pick(guest.id)
    expect (guest.standing is :left) == place.has_left
    expect (guest.standing is :invited(_)) == (place.holder is none)
    expect guest.offers_reminder == expected.can_remind(guest.id, hour: 12 + 24)
    expect guest.reminded_at.map(hours_of)
      == (if place.holder is some(person) { expected.reminded_at.get(person) } else { none })
    expect guest.answers.all(
      (date_id, answer) => expected.answers.get((guest.id, date_id)) == answer
    )
  }
}

fn hours_of(moment: Moment) -> Int { 24 * time.date(moment).day + moment.ms() / 1h.ms() % 24 }

fn compare_date(date: DateReport, expected: Model) {
  (guest_ids, coming) = (expected.places.keys().sorted(), expected.who_said(:yes, date.id))
  expect date.outlook == outlook_of(date.id, expected)
  expect date.rescuers.map(guest => guest.id) == expected.rescuers(date.id)
  expect date.turnout == coming.size
  expect date.offers == expected.who_said(:could_rearrange, date.id).size
  expect date.unanswered
    == expected.who_said(none, date.id).count(id => not expected.places[id].has_left)
  expect date.missing_essentials.map(guest => guest.id)
    == guest_ids.filter(id => expected.places[id].is_essential and not coming.has(id))
  expect date.asked.map(guest => (guest.id, standing_of(guest.ask)))
    == guest_ids.filter_map(id => (id, try expected.requests.get((id, date.id))))

  owing: List<Int> = if date.outlook is :waiting { expected.owing(date.id) } else { [] }
  needed = owing.filter(id => not expected.could_come_close(date.id, decliner_id: id))
  expect date.awaited.map(guest => (guest.id, guest.is_needed))
    == needed.map(id => (id, true)) + owing.filter(id => not needed.has(id)).map(id => (id, false))
}

fn outlook_of(date_id: Int, expected: Model) -> Outlook {
  if not expected.is_upcoming(date_id) { return :passed }
  if expected.works(date_id) { return :works }
  if not expected.rescuers(date_id).is_empty() { return :one_ask_away }
  if expected.could_come_close(date_id) { :waiting } else { :further_off }
}

fn standing_of(ask: Ask?) -> Request {
  reply = ask?.reply else return :waiting
  if reply.is_yes { :agreed } else { :declined }
}
