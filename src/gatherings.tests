import test_tabs { css }
import server/scenarios
import ./account { joined }
import ./cast { Supper, board_of, changing_details, friday, refusal, supper_plan, working_supper }
import ./fixing
import ./home
import ./main { play }

with scenarios

test "a gathering is listed for its organizer alone" with test_tabs {
  play(() => {
    ann = joined("ann")
    _ = ann.send(Server.gatherings.create(supper_plan()))
    expect ann.open_tab("/").texts(css("main h3")) == ["Supper"]
    expect joined("bo").send(Server.home.list()).is_empty()
  })
}

test "only the organizer changes the turnout, and the dates follow it" {
  play(() => {
    Supper { id, ann, bo, .. } = working_supper()
    raising = changing_details(id, supper_plan().details, it => { it.min_turnout = 3 })
    expect refusal(bo, raising) == "Only the organizer can do that."
    _ = ann.send(raising)
    expect board_of(ann, id).dates[0].rescuers.map(it => it.name) == ["Di"]
    expect ann.send(raising) fails e and e.code == "changed_elsewhere"
  })
}

test "only the organizer deletes a gathering, and it then goes from everyone's list" {
  play(() => {
    Supper { id, ann, bo, .. } = working_supper()
    ann.send(Server.fixing.fix(id, friday))
    expect ann.send(Server.gatherings.delete(id, Seen.of(none))) fails e
      and e.code == "changed_elsewhere"
    deleting = Server.gatherings.delete(id, Seen.of(some(friday)))
    expect refusal(bo, deleting) == "Only the organizer can do that."
    expect bo.send(Server.home.list()) is [summary] and summary.progress is none
    ann.send(deleting)
    expect bo.send(Server.home.list()).is_empty()
  })
}

test "one person organizes up to two hundred gatherings" {
  play(() => {
    (ann, creating) = (joined("Ann"), Server.gatherings.create(supper_plan()))
    for _ in 0..200 { _ = ann.send(creating) }
    expect refusal(ann, creating).starts_with("You can organize up to 200 gatherings.")
  })
}
