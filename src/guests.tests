import server/scenarios
import ./account { joined }
import ./cast { board_of, guest_named, refusal, supper_plan }
import ./gatherings { Plan }
import ./main { play }

with scenarios

test "an essential guest holds every date back, even before they've joined" {
  play(() => {
    ann = joined("Ann")
    id = ann.send(Server.gatherings.create(Plan { ..supper_plan(1), organizer_comes: true }))
    expect board_of(ann, id).dates.all(date => date.outlook is :works and date.turnout == 1)

    ann.send(Server.guests.add(id, NewGuest { name: "Gran", is_essential: true }))
    expect board_of(ann, id).dates.all(date => date.outlook is :waiting)

    gran = guest_named(ann, id, "Gran").id
    ann.send(Server.guests.set_essential(id, gran, false))
    expect board_of(ann, id).dates.all(date => date.outlook is :works)

    ann.send(Server.guests.remove(id, gran))
    expect refusal(ann, Server.guests.set_essential(id, gran, true))
      == "That guest is no longer on the list."
  })
}

test "a guest list holds a hundred people" {
  play(() => {
    ann = joined("Ann")
    crowd = List.filled(100, NewGuest { name: "Cousin", is_essential: false })
    id = ann.send(Server.gatherings.create(Plan { ..supper_plan(), guests: crowd }))
    expect refusal(ann, Server.guests.add(id, crowd[0])).starts_with("The guest list is full.")
  })
}
