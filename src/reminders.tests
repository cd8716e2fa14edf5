import tasks
import server/scenarios { TestClient, checkpoint, kill, start, wait }
import ./account
import ./answers
import ./cast {
  Reunion, april, guest_named, join_by_group_link, refusal, reminder_of, reminding, start_reunion,
  waiting_for_you,
}
import ./dates
import ./fixing
import ./guests { NewGuest }
import ./invitations
import ./mailbag { mail_since }
import ./main { play }
import ./overview

with scenarios

test "a reminder counts down with the answers, and there's no other for 24 hours" {
  play(() => {
    Reunion { id, oz, eve, al, .. } = start_reunion()
    (since, unreminded) = (checkpoint(), al.send(Server.overview.show(id)))
    expect reminding(oz, id, "Eve") == ""
    wait(10s)
    expect mail_since(since).about(waiting_for_you).recipients() == ["Eve"]
    expect mail_since(since).texts()
      == ["Reunion: {waiting_for_you}\n\nhttps://app.example/gatherings/{id}"]
    expect reminder_of(eve, id) == 3 and reminder_of(al, id) is none
    expect al.send(Server.overview.show(id)) == unreminded

    eve.send(Server.answers.set(id, 1, :could_rearrange))
    expect reminder_of(eve, id) == 2
    for date_id in [2, 3] { eve.send(Server.answers.set(id, date_id, :no)) }
    expect reminder_of(eve, id) is none
    oz.send(Server.dates.add(id, [april(9)]))
    expect reminder_of(eve, id) is none

    kill()
    start([])
    wait(24h - 1m)
    expect reminding(oz, id, "Eve") == "Eve was reminded less than 24 hours ago."
    wait(1m)
    expect reminding(oz, id, "Eve") == "" and reminder_of(eve, id) == 1
    wait(10s)
    expect mail_since(since).about(waiting_for_you).recipients() == ["Eve", "Eve"]
  })
}

test "a reminder that still shows counts the dates that were added since" {
  play(() => {
    Reunion { id, oz, eve, .. } = start_reunion(date_count: 1)
    expect reminding(oz, id, "Eve") == ""
    oz.send(Server.dates.add(id, [april(9)]))
    expect reminder_of(eve, id) == 2
    oz.send(Server.dates.remove(id, 1))
    expect reminder_of(eve, id) is none
  })
}

test "reminding all skips whoever can't be, and reminding one of those says why" {
  play(() => {
    Reunion { id, oz, eve, al, bea, cal } = start_reunion()
    join_by_group_link([oz], oz, id)
    for date_id in 1..=3 { bea.send(Server.answers.set(id, date_id, :no)) }
    cal.send(Server.invitations.leave(id))
    oz.send(Server.guests.add(id, NewGuest { name: "Dot", is_essential: false }))
    expect reminding(oz, id, "Eve") == ""
    wait(1h)
    eve.send(Server.invitations.leave(id))
    join_by_group_link([eve], oz, id)
    expect reminder_of(eve, id) is none

    since = checkpoint()
    expect oz.send(Server.reminders.send_to_all(id)) == ["Al"] and reminder_of(al, id) == 3
    expect ["Oz", "Eve", "Bea", "Cal", "Dot"].map(name => reminding(oz, id, name)) == [
      "You can't remind yourself.",
      "Eve was reminded less than 24 hours ago.",
      "Bea has nothing left to answer.",
      "Cal has left.",
      "Dot hasn't joined yet. Send them their link instead.",
    ]
    expect refusal(oz, Server.reminders.send(id, 99)) == "That guest is no longer on the list."
    expect oz.send(Server.reminders.send_to_all(id)).is_empty()
    wait(10s)
    expect mail_since(since).about(waiting_for_you).recipients() == ["Al"]
  })
}

test "a guest who is removed and comes back sees no reminder, and gets no second one" {
  play(() => {
    Reunion { id, oz, eve, .. } = start_reunion()
    expect reminding(oz, id, "Eve") == ""
    oz.send(Server.guests.remove(id, guest_named(oz, id, "Eve").id))
    join_by_group_link([eve], oz, id)
    expect reminder_of(eve, id) is none
    expect reminding(oz, id, "Eve") == "Eve was reminded less than 24 hours ago."
  })
}

test "a reminder is put aside while a date is fixed" {
  play(() => {
    Reunion { id, oz, eve, al, bea, cal } = start_reunion()
    for guest in [eve, al, bea, copy cal] { guest.send(Server.answers.set(id, 1, :yes)) }
    expect reminding(oz, id, "Cal") == ""
    wait(48h)
    since = checkpoint()
    oz.send(Server.fixing.fix(id, 1))
    expect reminder_of(cal, id) is none
    expect reminding(oz, id, "Cal") == "The date has already been fixed."
    oz.send(Server.fixing.reopen(id, 1))
    expect reminder_of(cal, id) == 2
    wait(10s)
    expect mail_since(since).about(waiting_for_you).is_empty()
  })
}

test "nobody owes an answer for a date that has passed" {
  play(() => {
    Reunion { id, oz, eve, .. } = start_reunion(date_count: 2)
    expect reminding(oz, id, "Eve") == ""
    scenarios.move_clock(24h * 32)
    eve_again = account.signed_in("Eve")
    expect reminder_of(eve_again, id) == 1
    eve_again.send(Server.answers.set(id, 2, :no))
    expect reminder_of(eve_again, id) is none
    expect reminding(account.signed_in("Oz"), id, "Eve") == "Eve has nothing left to answer."
  })
}

test "reminders that are sent at the same moment reach each guest once" {
  play(() => {
    Reunion { id, oz, .. } = start_reunion()
    (since, eve_id) = (checkpoint(), guest_named(oz, id, "Eve").id)
    all = Server.reminders.send_to_all(id)
    calls = [oz.new_call(Server.reminders.send(id, eve_id)), oz.new_call(all), oz.new_call(all)]
    replies = simulate(only: [], () => tasks.map(calls, call => call.send()))
    expect replies[1..].all(reply => reply.status() == 200)
    expect Int(replies[0].status() == 200) + replies[1..].count(it => it.contains("Eve")) == 1
    wait(10s)
    expect mail_since(since).about(waiting_for_you).recipients() == ["Al", "Bea", "Cal", "Eve"]
  })
}

test "a reminder that waits for the relay is mailed once, and only if it still shows" {
  play(() => {
    Reunion { id, oz, eve, al, .. } = start_reunion(date_count: 1)
    scenarios.set_peer("smtp", :down)
    _ = oz.send(Server.reminders.send_to_all(id))
    eve.send(Server.answers.set(id, 1, :no))
    al.send(Server.invitations.leave(id))
    join_by_group_link([al], oz, id)
    wait(25h)
    expect reminding(oz, id, "Bea") == ""
    since = checkpoint()
    scenarios.set_peer("smtp", :ok)
    wait(30m)
    expect mail_since(since).about(waiting_for_you).recipients() == ["Bea", "Cal"]
  })
}
