import tasks
import server/scenarios { TestClient, checkpoint, kill, start, wait }
import ./account { joined }
import ./asks
import ./cast {
  Party, al_id, bea_id, board_of, friday, gran_id, guest_named, join_by_group_link,
  joining_by_group_link, march, meg_id, personal_code, refusal, reminder_of, reminding, saturday,
  start_party, uncle_id,
}
import ./dates
import ./fixing
import ./guests { NewGuest }
import ./home { Summary }
import ./invitations
import ./mailbag { mail_since }
import ./main { play }
import ./overview { Overview }

with scenarios

// Each row's name, what it was invited as, and its star.
fn rows(oz: TestClient, id: Str) -> List<(Text, List<Text>, Bool)> {
  board_of(oz, id).guests.map(it => (it.name, it.invited_as, it.is_essential))
}

fn screens(guest: TestClient, id: Str) -> (Overview, List<Summary>) {
  (guest.send(Server.overview.show(id)), guest.send(Server.home.list()))
}

test "two rows become one, the dates are regrouped, and no guest can tell" {
  play(() => {
    Party { id, oz, meg, al, .. } = start_party()
    for date in board_of(oz, id).dates {
      expect date.outlook is :waiting
        and date.awaited[0].id == gran_id
        and date.awaited[0].is_needed
    }

    (since, megs_screens, als_screens) = (checkpoint(), screens(meg, id), screens(al, id))
    oz.send(Server.matching.merge(id, gran_id, meg_id))
    if each(false, true) {
      kill()
      start([])
    }

    expect rows(oz, id) == [
      ("Uncle Bo", ["Uncle Bo"], false),
      ("Meg", ["Gran"], true),
      ("Al", [], false),
      ("Bea", [], false),
    ]
    reports = board_of(oz, id).dates
    expect reports.map(it => it.outlook) == [:works, :one_ask_away, :further_off]
    expect reports[1].rescuers.map(it => it.name) == ["Meg"]
    expect screens(meg, id) == megs_screens and screens(al, id) == als_screens
    wait(30m)
    expect mail_since(since).is_empty()
    oz.send(Server.fixing.fix(id, friday))
  })
}

test "the row is essential if either was" {
  play(() => {
    Party { id, oz, .. } = start_party()
    (is_uncle_essential, is_bea_essential) = (each(false, true), each(false, true))
    oz.send(Server.guests.set_essential(id, uncle_id, is_uncle_essential))
    oz.send(Server.guests.set_essential(id, bea_id, is_bea_essential))
    gran = guest_named(oz, id, "Gran")
    oz.send(Server.matching.merge(id, uncle_id, bea_id))
    expect guest_named(oz, id, "Bea").is_essential == (is_uncle_essential or is_bea_essential)
    expect guest_named(oz, id, "Gran") == gran
  })
}

test "the picked guest keeps their request, their reminder and their reply" {
  play(() => {
    Party { id, oz, meg, .. } = start_party()
    oz.send(Server.guests.set_essential(id, gran_id, false))
    oz.send(Server.asks.send(id, saturday, meg_id, "Please?"))
    oz.send(Server.dates.add(id, [march(9)]))
    expect reminding(oz, id, "Meg") == ""

    oz.send(Server.matching.merge(id, gran_id, meg_id))
    expect meg.send(Server.overview.show(id)).requests.map(it => it.note) == ["Please?"]
    expect reminder_of(meg, id) == 1
    expect reminding(oz, id, "Meg") == "Meg was reminded less than 24 hours ago."
    meg.send(Server.asks.reply(id, saturday, true, "Gladly."))
    expect board_of(oz, id).dates[1].outlook is :works

    oz.send(Server.matching.merge(id, uncle_id, meg_id))
    expect board_of(oz, id).dates[1].asked.map(it => it.ask?.reply?.note) == [some("Gladly.")]
  })
}

test "the unused link stops working, and the star and the name outlast leaving" {
  play(() => {
    Party { id, oz, meg, .. } = start_party()
    (code, newcomer) = (personal_code(oz, id, "Gran"), joined("Mal"))
    oz.send(Server.matching.merge(id, gran_id, meg_id))
    dead_link = "This invitation link doesn't work. Ask the organizer for a new one."
    expect refusal(newcomer, Server.invitations.preview(code)) == dead_link
    expect refusal(newcomer, Server.invitations.accept(code)) == dead_link

    meg.send(Server.invitations.leave(id))
    join_by_group_link([meg], oz, id)
    listed = guest_named(oz, id, "Meg")
    expect listed.standing is :joined and listed.is_essential and listed.invited_as == ["Gran"]
  })
}

test "a guest who came by a link of their own can be picked, and that link still works" {
  play(() => {
    Party { id, oz, .. } = start_party()
    (bo, accepting) = (joined("Bo"), Server.invitations.accept(personal_code(oz, id, "Uncle Bo")))
    _ = bo.send(accepting)
    oz.send(Server.matching.merge(id, gran_id, uncle_id))
    bo.send(Server.invitations.leave(id))
    expect bo.send(accepting) == id and rows(oz, id)[0] == ("Bo", ["Uncle Bo", "Gran"], true)
  })
}

test "it's refused with the reason if either row has changed meanwhile" {
  play(() => {
    Party { id, oz, meg, .. } = start_party()
    code = personal_code(oz, id, "Gran")
    reason = match each("left", "removed", "named removed", "named joined") {
      "left" => {
        meg.send(Server.invitations.leave(id))
        "Meg has left."
      }
      "removed" => {
        oz.send(Server.guests.remove(id, meg_id))
        "The guest that you picked is no longer on the list."
      }
      "named removed" => {
        oz.send(Server.guests.remove(id, gran_id))
        "The guest that you named is no longer on the list."
      }
      else => {
        _ = joined("Rosa").send(Server.invitations.accept(code))
        "Rosa has already joined by that guest's link."
      }
    }

    before = board_of(oz, id)
    expect refusal(oz, Server.matching.merge(id, gran_id, meg_id)) == reason
    expect board_of(oz, id) == before
  })
}

test "a guest can't say who it is, and it can't be the organizer or someone who hasn't joined" {
  play(() => {
    Party { id, oz, al, .. } = start_party()
    join_by_group_link([oz], oz, id)
    before = board_of(oz, id)
    expect refusal(al, Server.matching.merge(id, gran_id, meg_id))
      == "Only the organizer can do that."
    expect refusal(oz, Server.matching.merge(id, gran_id, guest_named(oz, id, "Oz").id))
      == "You can't take a place that's kept for a guest."
    expect refusal(oz, Server.matching.merge(id, gran_id, uncle_id))
      == "Uncle Bo hasn't joined yet."
    expect refusal(oz, Server.matching.merge(id, gran_id, gran_id)) == "Gran hasn't joined yet."
    expect board_of(oz, id) == before
  })
}

test "of two matches and a newcomer who race for one place, just one gets it and its star" {
  play(() => {
    Party { id, oz, .. } = start_party()
    (rosa, code) = (joined("Rosa"), personal_code(oz, id, "Gran"))
    simulate(only: [], () => {
      replies = tasks.map_index(3, i => match i {
        0 => oz.post_call(Server.matching.merge(id, gran_id, meg_id))
        1 => oz.post_call(Server.matching.merge(id, gran_id, al_id))
        else => rosa.post_call(Server.invitations.accept(code))
      })

      expect replies.count(reply => reply.status() == 200) == 1

      winner = replies.find_where(reply => reply.status() == 200) else panic("there's one")
      names: List<Text> = ["Meg", "Al", "Rosa"]
      expect rows(oz, id).filter(row => row.2) == [(names[winner], ["Gran"], true)]
    })
  })
}

test "it works while a date is fixed, and the only mail is about the fixing" {
  play(() => {
    Party { id, oz, .. } = start_party()
    since = checkpoint()
    oz.send(Server.matching.merge(id, gran_id, meg_id))
    oz.send(Server.fixing.fix(id, friday))
    oz.send(Server.matching.merge(id, uncle_id, bea_id))
    expect oz.send(Server.overview.show(id)).fixed?.coming == some(["Meg", "Al", "Bea"])
    expect guest_named(oz, id, "Bea").invited_as == ["Uncle Bo"]
    wait(30m)
    expect mail_since(since).subjects() == List.filled(3, "A date has been fixed")
  })
}

test "it frees one place on a full list" {
  play(() => {
    Party { id, oz, .. } = start_party()
    for _ in 0..95 {
      oz.send(Server.guests.add(id, NewGuest { name: "Cousin", is_essential: false }))
    }

    (cy, accepting) = (joined("Cy"), joining_by_group_link(oz, id))
    expect refusal(cy, accepting).starts_with("The guest list is full.")
    oz.send(Server.matching.merge(id, gran_id, meg_id))
    expect refusal(cy, accepting) == ""
    expect refusal(joined("Di"), accepting).starts_with("The guest list is full.")
  })
}
