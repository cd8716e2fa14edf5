import tasks
import server/scenarios { wait }
import ./answers
import ./asks
import ./cast {
  Supper, bo_id, friday, march, nearly_working_supper, refusal, saturday, working_supper,
}
import ./main { play }
import ./overview

with scenarios

const not_fixed = "That date doesn't work now, so it wasn't fixed."

test "only the organizer fixes or reopens a date, and every guest reads it" {
  play(() => {
    Supper { id, ann, bo, di, .. } = working_supper()
    expect refusal(bo, Server.fixing.fix(id, friday)) == "Only the organizer can do that."
    ann.send(Server.fixing.fix(id, friday))
    expect di.send(Server.overview.show(id)).fixed?.slot == march(5)

    expect refusal(bo, Server.fixing.reopen(id, friday)) == "Only the organizer can do that."
    expect refusal(ann, Server.fixing.reopen(id, saturday)) == "That's no longer the fixed date."
    ann.send(Server.fixing.reopen(id, friday))
    expect di.send(Server.overview.show(id)).fixed is none
  })
}

test "a date that has stopped working, or has passed, isn't fixed" {
  play(() => {
    Supper { id, ann, bo, cy, di } = working_supper()
    fixing_friday = Server.fixing.fix(id, friday)
    bo.send(Server.answers.set(id, friday, :could_rearrange))
    expect refusal(ann, fixing_friday) == "{not_fixed} It needs a yes from Bo."
    bo.send(Server.answers.set(id, friday, :yes))
    cy.send(Server.answers.set(id, friday, :no))
    expect refusal(ann, fixing_friday) == "{not_fixed} It has 1 of the 2 needed."
    di.send(Server.answers.set(id, friday, :yes))
    wait(24h * 5)
    expect refusal(ann, fixing_friday) == "That date has already passed."
  })
}

test "once a date is fixed, only the answers for that date can change" {
  play(() => {
    Supper { id, ann, bo, .. } = working_supper()
    ann.send(Server.fixing.fix(id, friday))
    closed = "The date has already been fixed."
    expect refusal(bo, Server.answers.set(id, saturday, :yes)) == closed
    expect refusal(bo, Server.asks.reply(id, saturday, true, "")) == closed
    expect refusal(ann, Server.fixing.fix(id, saturday)) == closed
    expect refusal(ann, Server.dates.add(id, [march(9)])) == closed
    expect refusal(ann, Server.dates.remove(id, friday)) == closed

    bo.send(Server.answers.set(id, friday, :could_rearrange))
    expect refusal(ann, Server.asks.send(id, friday, bo_id, "")) == closed
    expect bo.send(Server.overview.show(id)).fixed is some(date) and date.coming == ["Cy"]
  })
}

test "a request is put aside while another date is fixed" {
  play(() => {
    Supper { id, ann, bo, cy, .. } = nearly_working_supper()
    ann.send(Server.asks.send(id, friday, bo_id, ""))
    for guest in [copy bo, cy] { guest.send(Server.answers.set(id, saturday, :yes)) }
    ann.send(Server.fixing.fix(id, saturday))
    expect bo.send(Server.overview.show(id)).requests.is_empty()
    ann.send(Server.fixing.reopen(id, saturday))
    expect bo.send(Server.overview.show(id)).requests.size == 1
  })
}

test "of two dates that are fixed at the same time, just one is" {
  play(() => {
    Supper { id, ann, bo, cy, .. } = working_supper()
    for guest in [bo, cy] { guest.send(Server.answers.set(id, saturday, :yes)) }
    simulate(only: [], () => {
      choices = [friday, saturday]
      replies = tasks.map_index(2, i => ann.post_call(Server.fixing.fix(id, choices[i])))
      fixed_id = ann.send(Server.overview.show(id)).fixed?.id
      expect fixed_id is not none
      for i, reply in replies { expect (reply.status() == 200) == (fixed_id == choices[i]) }
    })
  })
}

test "a fix that's sent again succeeds, even if the server crashes or its disk fails" {
  play(() => {
    Supper { id, ann, bo, .. } = working_supper()
    same_call = ann.with_header("idempotency-key", "fixing-friday")
    _ = simulate(() => same_call.post_call(Server.fixing.fix(id, friday)))
    same_call.send(Server.fixing.fix(id, friday))
    expect bo.send(Server.overview.show(id)).fixed?.id == friday
  })
}
