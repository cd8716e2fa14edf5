import tasks
import server/scenarios { kill, start, wait }
import ./account { joined }
import ./cast { Supper, board_of, friday, refusal, saturday, start_supper, sunday }
import ./invitations
import ./main { play }
import ./overview

with scenarios

test "an answer changes the caller's own, and a date's outlook follows" {
  play(() => {
    Supper { id, ann, bo, cy, .. } = start_supper()
    cy.send(Server.answers.set(id, friday, :yes))
    expect board_of(ann, id).dates[0].outlook is :waiting
    bo.send(Server.answers.set(id, friday, :could_rearrange))
    expect board_of(ann, id).dates[0].rescuers.map(it => it.name) == ["Bo"]
    bo.send(Server.answers.set(id, friday, :yes))
    expect board_of(ann, id).dates[0].outlook is :works
    expect board_of(ann, id).guests.map(it => it.answers.size) == [1, 1, 0]

    bo.send(Server.invitations.leave(id))
    expect board_of(ann, id).dates[0].outlook is :further_off
  })
}

test "only a guest can answer, and only for a date that's still to come" {
  play(() => {
    Supper { id, ann, bo, .. } = start_supper()
    answering = Server.answers.set(id, friday, :yes)
    expect refusal(ann, answering) == "You aren't on the guest list."
    expect joined("Mal").send(answering) fails e and e.kind is :not_found

    ann.send(Server.dates.remove(id, sunday))
    expect refusal(bo, Server.answers.set(id, sunday, :yes))
      == "That date has been taken off the list."
    wait(24h * 5)
    expect refusal(bo, answering) == "That date has already passed."
    bo.send(Server.answers.set(id, saturday, :yes))
  })
}

test "a guest sees their own answers and who said yes, and these outlast a crash" {
  play(() => {
    Supper { id, bo, cy, di, .. } = start_supper()
    bo.send(Server.answers.set(id, friday, :could_rearrange))
    cy.send(Server.answers.set(id, friday, :no))
    di.send(Server.answers.set(id, friday, :yes))
    kill()
    start([])
    shown = cy.send(Server.overview.show(id))
    expect shown.board is none and shown.dates[0].coming == ["Di"]
    expect shown.dates.map(date => date.my_answer) == [some(:no), none, none]
  })
}

test "when three guests answer at the same time, each answer is kept" {
  play(() => {
    Supper { id, ann, bo, cy, di } = start_supper()
    (racers, given) = ([bo, cy, di], [Answer.could_rearrange, :yes, :no])
    simulate(only: [], () => {
      replies =
        tasks.map_index(3, i => racers[i].post_call(Server.answers.set(id, friday, given[i])))
      expect replies.all(reply => reply.status() == 200)
      expect board_of(ann, id).guests.map(guest => guest.answers[friday]) == given
    })
  })
}
