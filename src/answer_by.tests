// Berlin is an hour ahead of UTC until March 28, and two from then on.
import calls { Seen }
import server/scenarios { checkpoint, kill, set_peer, start, wait }
import ./answers
import ./cast {
  Reunion, board_of, change_details, changing_details, join_by_group_link, march, refusal,
  reminder_of, reminding, start_reunion, supper_plan, waiting_for_you,
}
import ./fixing
import ./gathering { Details }
import ./gatherings { Plan }
import ./guests { NewGuest }
import ./invitations
import ./mailbag { mail_since }
import ./main { play }
import ./overview

with scenarios

// Waits for a day of March, and a time in UTC. Ten seconds past the minute, its mail has gone.
fn wait_until(day: Int, clock: Str) {
  moment = time.parse("{march(day).day}T{clock}Z") else panic("no such time")
  wait(Duration.from_ms(moment.ms() - checkpoint().at))
}

// Sets the answer-by day to a day of March, or clears it.
fn choose_day(reunion: Reunion, day: Int?) {
  change_details(reunion.oz, reunion.id, it => { it.answer_by = day.map(n => march(n).day) })
}

const day_is_over = "That answer-by day is already over."

// Its day is March 3. The first date works, and only Al owes an answer.
fn reunion_waiting_for_al() -> Reunion {
  reunion = start_reunion(date_count: 1)
  for guest in [copy reunion.eve, copy reunion.bea, copy reunion.cal] {
    guest.send(Server.answers.set(reunion.id, 1, :yes))
  }

  choose_day(reunion, 3)
  wait(10s)
  reunion
}

const overdue = "The answer-by day has ended with answers missing"

test "the day reminds those who can be at 09:00, tells the organizer at its end, and closes nothing" {
  play(() => {
    reunion = start_reunion(date_count: 1)
    Reunion { id, oz, eve, al, bea, cal } = reunion
    for guest in [bea, cal] { guest.send(Server.answers.set(id, 1, :yes)) }
    choosing = changing_details(id, board_of(oz, id).details, it => { it.answer_by = march(3).day })
    expect refusal(al, choosing) == "Only the organizer can do that."
    choose_day(reunion, 3)
    wait_until(2, "19:00:00")
    expect reminding(oz, id, "Eve") == ""
    wait(10s)

    (since, before) = (checkpoint(), board_of(oz, id).dates)
    wait_until(3, "07:59:10")
    expect mail_since(since).about(waiting_for_you).is_empty()
    expect reminder_of(al, id) is none
    wait_until(3, "08:00:10")
    expect mail_since(since).about(waiting_for_you).recipients() == ["Al"]
    expect reminder_of(al, id) == 1
    expect al.send(Server.overview.show(id)) == eve.send(Server.overview.show(id))
    wait_until(3, "22:59:10")
    expect mail_since(since).to("Oz").is_empty()
    wait_until(3, "23:00:10")
    expect mail_since(since).to("Oz").subjects() == [overdue]
    expect choose_day(reunion, 2) fails e and e.message == day_is_over

    change_details(oz, id, it => { it.title = "Do" })
    wait_until(6, "12:00:10")
    expect mail_since(since).to("Oz").subjects() == [overdue]
    expect mail_since(since).about(waiting_for_you).recipients() == ["Al"]
    expect board_of(oz, id).dates == before
    al.send(Server.answers.set(id, 1, :yes))
    expect board_of(oz, id).dates[0].turnout == 3
  })
}

test "a server that was down reminds when it's back, unless the day is over" {
  play(() => {
    _ = reunion_waiting_for_al()
    (since, is_back_in_time) = (checkpoint(), each(true, false))
    wait_until(3, "07:00:00")
    kill()
    wait(if is_back_in_time { 3h } else { 16h })
    for _ in 0..2 {
      start([])
      wait(20s)
      expect mail_since(since).about(waiting_for_you).recipients()
        == if is_back_in_time { ["Al"] } else { [] }
      expect mail_since(since).to("Oz").subjects() == if is_back_in_time { [] } else { [overdue] }
      kill()
    }
  })
}

test "a day that's moved sends nothing until the new one" {
  play(() => {
    reunion = reunion_waiting_for_al()
    since = checkpoint()
    wait_until(2, "12:00:00")
    choose_day(reunion, 5)
    wait_until(5, "07:59:00")
    expect mail_since(since).is_empty()
    wait_until(5, "08:00:10")
    expect mail_since(since).about(waiting_for_you).recipients() == ["Al"]
  })
}

test "the day sends nothing if it's cleared, a date is fixed, all have answered or it's all deleted" {
  play(() => {
    reunion = reunion_waiting_for_al()
    Reunion { id, oz, al, .. } = reunion
    wait_until(2, "12:00:00")
    match each("cleared", "fixed", "answered", "left", "deleted") {
      "cleared" => choose_day(reunion, none)
      "fixed" => oz.send(Server.fixing.fix(id, 1))
      "answered" => al.send(Server.answers.set(id, 1, :no))
      "left" => al.send(Server.invitations.leave(id))
      else => oz.send(Server.gatherings.delete(id, Seen.of(none)))
    }

    wait(10s)
    since = checkpoint()
    wait_until(4, "12:00:00")
    expect mail_since(since).is_empty()
  })
}

test "a day that's chosen after its 09:00 reminds nobody, and can be chosen until its midnight" {
  play(() => {
    reunion = reunion_waiting_for_al()
    since = checkpoint()
    wait_until(2, each("08:01:00", "22:59:00"))
    choose_day(reunion, 2)
    wait_until(2, "23:00:10")
    expect mail_since(since).to("Oz").subjects() == [overdue]
    expect mail_since(since).about(waiting_for_you).is_empty()
    choose_day(reunion, none)
    expect choose_day(reunion, 2) fails e and e.message == day_is_over
  })
}

test "a day that's put off by one reminds again, though its first reminders went out late" {
  play(() => {
    reunion = reunion_waiting_for_al()
    since = checkpoint()
    wait_until(3, "07:59:00")
    kill()
    wait(80s)
    start([])
    wait(10s)
    expect mail_since(since).about(waiting_for_you).recipients() == ["Al"]
    choose_day(reunion, 4)
    wait_until(4, "07:59:00")
    wait(2m)
    expect mail_since(since).about(waiting_for_you).recipients() == ["Al", "Al"]
  })
}

test "a plan's day goes by summer time, and waits for a guest who hasn't joined" {
  play(() => {
    Reunion { oz, al, .. } = start_reunion()
    id = oz.send(Server.gatherings.create(Plan {
      details: Details { ..supper_plan().details, answer_by: march(28).day },
      time_zone: "Europe/Berlin",
      slots: [march(30)],
      guests: [NewGuest { name: "Dot", is_essential: false }],
    }))

    join_by_group_link([al], oz, id)
    since = checkpoint()
    wait_until(28, "06:59:10")
    expect mail_since(since).about(waiting_for_you).is_empty()
    wait_until(28, "07:00:10")
    expect mail_since(since).about(waiting_for_you).recipients() == ["Al"]
    al.send(Server.answers.set(id, 1, :no))
    wait_until(28, "21:59:10")
    expect mail_since(since).to("Oz").is_empty()
    wait_until(28, "22:00:10")
    expect mail_since(since).to("Oz").subjects() == [overdue]
  })
}

test "the organizer's mail isn't sent if the answers come, or the day is put off, while it waits" {
  play(() => {
    reunion = reunion_waiting_for_al()
    wait_until(3, "22:59:00")
    set_peer("smtp", :down)
    wait(2m)
    (since, change) = (checkpoint(), each("nothing", "answered", "put off", "cleared"))
    if change == "answered" { reunion.al.send(Server.answers.set(reunion.id, 1, :no)) }
    if change == "put off" { choose_day(reunion, 9) }
    if change == "cleared" { choose_day(reunion, none) }
    set_peer("smtp", :ok)
    wait(30m)
    expect mail_since(since).to("Oz").subjects() == if change == "nothing" { [overdue] } else { [] }
  })
}
