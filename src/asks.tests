import tasks
import server/scenarios { wait }
import ./answers
import ./cast { Supper, bo_id, board_of, cy_id, di_id, friday, nearly_working_supper, refusal }
import ./main { play }
import ./overview

with scenarios

test "a request reaches just that guest, and their reply becomes their answer" {
  play(() => {
    Supper { id, ann, bo, cy, .. } = nearly_working_supper()
    ann.send(Server.asks.send(id, friday, bo_id, "Please?"))
    expect bo.send(Server.overview.show(id)).requests.map(it => it.note) == ["Please?"]
    expect cy.send(Server.overview.show(id)).requests.is_empty()
    expect board_of(ann, id).dates[0].outlook is :one_ask_away

    is_yes = each(true, false)
    bo.send(Server.asks.reply(id, friday, is_yes, "I tried."))
    report = copy board_of(ann, id).dates[0]
    expect report.outlook == if is_yes { :works } else { :further_off }
    expect report.asked[0].ask?.reply is some(sent)
      and sent.is_yes == is_yes
      and sent.note == "I tried."
    expect bo.send(Server.overview.show(id)).requests.is_empty()
    expect refusal(ann, Server.asks.withdraw(id, friday, bo_id)) == "Bo has already replied."
  })
}

test "only the organizer asks, only a rescuer is asked, and only once at a time" {
  play(() => {
    Supper { id, ann, bo, cy, .. } = nearly_working_supper()
    asking_bo = Server.asks.send(id, friday, bo_id, "")
    expect refusal(cy, asking_bo) == "Only the organizer can do that."
    for other_id in [cy_id, di_id, 99] {
      expect refusal(ann, Server.asks.send(id, friday, other_id, "")).contains("no longer rescue")
    }

    ann.send(asking_bo)
    expect refusal(ann, asking_bo) == "You've already asked Bo about that date."
    bo.send(Server.answers.set(id, friday, :yes))
    expect refusal(ann, asking_bo).starts_with("Good news")
    bo.send(Server.answers.set(id, friday, :could_rearrange))
    ann.send(asking_bo)
  })
}

test "nobody replies for someone else, or to a request that's been withdrawn" {
  play(() => {
    Supper { id, ann, bo, cy, .. } = nearly_working_supper()
    agreeing = Server.asks.reply(id, friday, true, "")
    ann.send(Server.asks.send(id, friday, bo_id, ""))
    expect refusal(ann, agreeing) == "You aren't on the guest list."
    expect refusal(cy, agreeing).starts_with("That request is no longer waiting")
    ann.send(Server.asks.withdraw(id, friday, bo_id))
    expect refusal(bo, agreeing).starts_with("That request is no longer waiting")
    expect board_of(ann, id).dates[0].turnout == 1
  })
}

test "a request stops promising a rescue once that's untrue, and goes when its date passes" {
  play(() => {
    Supper { id, ann, bo, cy, .. } = nearly_working_supper()
    ann.send(Server.asks.send(id, friday, bo_id, ""))
    expect bo.send(Server.overview.show(id)).requests[0].is_decisive
    cy.send(Server.answers.set(id, friday, :no))
    expect not bo.send(Server.overview.show(id)).requests[0].is_decisive
    wait(24h * 5)
    expect bo.send(Server.overview.show(id)).requests.is_empty()
  })
}

test "of a reply and a withdrawal that cross, just one takes effect" {
  play(() => {
    Supper { id, ann, bo, .. } = nearly_working_supper()
    ann.send(Server.asks.send(id, friday, bo_id, ""))
    racers = [bo, copy ann]
    moves = [Server.asks.reply(id, friday, true, ""), Server.asks.withdraw(id, friday, bo_id)]
    simulate(only: [], () => {
      statuses = tasks.map_index(2, i => racers[i].post_call(moves[i]).status())
      report = copy board_of(ann, id).dates[0]
      if statuses == [200, 400] {
        expect report.outlook is :works and report.asked[0].ask?.reply?.is_yes == true
      } else {
        expect statuses == [400, 200]
          and report.outlook is :one_ask_away
          and report.asked.is_empty()
      }
    })
  })
}

test "a reply that's sent again is saved whole, even if the server crashes or its disk fails" {
  play(() => {
    Supper { id, ann, bo, .. } = nearly_working_supper()
    ann.send(Server.asks.send(id, friday, bo_id, "Please?"))
    same_call = bo.with_header("idempotency-key", "agreeing-to-friday")
    agreeing = Server.asks.reply(id, friday, true, "Done.")
    _ = simulate(() => same_call.post_call(agreeing))
    same_call.send(agreeing)
    report = copy board_of(ann, id).dates[0]
    expect report.outlook is :works
    expect report.asked[0].ask is some(ask) and ask.note == "Please?" and ask.reply?.note == "Done."
  })
}
