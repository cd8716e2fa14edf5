import tasks
import server/scenarios { anonymous }
import ./account { joined }
import ./cast {
  Supper, board_of, guest_named, join_by_group_link, joining_by_group_link, personal_code, refusal,
  start_supper, supper_plan,
}
import ./gatherings { Plan }
import ./guests { NewGuest }
import ./main { play }
import ./overview

with scenarios

fn plan_with_gran() -> Plan {
  Plan { ..supper_plan(), guests: [NewGuest { name: "Gran", is_essential: true }] }
}

test "a personal link gives its place to one account, and goes on working for them" {
  play(() => {
    (ann, rosa) = (joined("Ann"), joined("Rosa"))
    id = ann.send(Server.gatherings.create(plan_with_gran()))
    code = personal_code(ann, id, "Gran")
    expect rosa.send(Server.invitations.preview(code)).gathering_id is none
    expect refusal(ann, Server.invitations.accept(code))
      .starts_with("That link is for one of your guests")
    expect anonymous().send(Server.invitations.accept(code)) fails e and e.kind is :signed_out

    expect rosa.send(Server.invitations.accept(code)) == id
    listed = guest_named(ann, id, "Rosa")
    expect listed.is_essential and listed.invited_as == ["Gran"] and listed.standing is :joined
    expect rosa.send(Server.invitations.preview(code)).gathering_id == id
    expect refusal(joined("Mal"), Server.invitations.accept(code))
      .starts_with("Someone else has used")
  })
}

test "of three people who race for one personal link, just one gets in" {
  play(() => {
    ann = joined("Ann")
    id = ann.send(Server.gatherings.create(plan_with_gran()))
    accepting = Server.invitations.accept(personal_code(ann, id, "Gran"))
    racers = ["Bo", "Cy", "Di"].map(name => joined(name))
    simulate(only: [], () => {
      replies = tasks.map_index(racers.size, i => racers[i].post_call(accepting))
      expect replies.count(reply => reply.status() == 200) == 1
    })
  })
}

test "nobody gets onto the list twice, by either kind of link" {
  play(() => {
    Supper { id, ann, cy, .. } = start_supper()
    ann.send(Server.guests.add(id, NewGuest { name: "Gran", is_essential: true }))
    before = board_of(ann, id)
    join_by_group_link([cy], ann, id)
    _ = cy.send(Server.invitations.accept(personal_code(ann, id, "Gran")))
    expect board_of(ann, id) == before
  })
}

test "a guest who is removed is kept out once the group link is replaced" {
  play(() => {
    Supper { id, ann, cy, .. } = start_supper()
    by_old_link = joining_by_group_link(ann, id)
    ann.send(Server.guests.remove(id, guest_named(ann, id, "Cy").id))
    ann.send(Server.invitations.replace_group_link(id))
    expect cy.send(Server.overview.show(id)) fails e and e.kind is :not_found
    expect refusal(cy, by_old_link).starts_with("This invitation link doesn't work")
  })
}

test "an essential guest who leaves is still essential, and can come back" {
  play(() => {
    Supper { id, ann, bo, .. } = start_supper()
    bo.send(Server.invitations.leave(id))
    expect bo.send(Server.overview.show(id)) fails e and e.kind is :not_found
    expect guest_named(ann, id, "Bo").standing is :left and guest_named(ann, id, "Bo").is_essential

    join_by_group_link([bo], ann, id)
    expect guest_named(ann, id, "Bo").standing is :joined and board_of(ann, id).guests.size == 3
  })
}
