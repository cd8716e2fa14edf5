// A request's way from the organizer's screen to a guest's, and back.
import test_tabs { css }
import server/scenarios { becomes_true, checkpoint, wait }
import ../answers
import ../asks
import ../cast { Supper, bo_id, di_id, fixed_supper, friday, nearly_working_supper }
import ../guests
import ../main { play }

with scenarios, test_tabs

test "the organizer asks the one person who can help, and sees their reply" {
  play(() => {
    Supper { id, ann, bo, .. } = nearly_working_supper()
    (organizer, guest) = (ann.open_tab("/gatherings/{id}"), bo.open_tab("/gatherings/{id}"))
    expect organizer.texts(css(".rescuer p")) == ["Works if Bo rearranges. They're essential."]
    organizer.click("Ask Bo")
    organizer.type("A few words (optional)", "Please?")
    organizer.click("Send the request")
    expect organizer.has_text(css(".rescuer p"), "Waiting for Bo to reply")

    expect becomes_true(3s, () => guest.is_visible("Could you rearrange for Friday, Mar 5?"))
    expect guest.is_visible("“Please?”")
      and guest.is_visible("Your yes is all that this date needs.")
    wait(1s)
    guest.type("A word back", "I tried.")
    agrees = each(true, false)
    guest.click(if agrees { "Yes, I'll be there" } else { "Sorry, I can't" })
    expect guest.is_visible("Ann has your reply.") and guest.count(css(".request")) == 0

    outcome = if agrees { "rearranged and said yes" } else { "couldn't rearrange" }
    expect becomes_true(
      3s,
      () => organizer.texts(css(".rescuer p")) == ["Bo {outcome}. “I tried.”"],
    )
    expect organizer.is_visible("Fix this date: Friday, Mar 5") == agrees
  })
}

test "if either of two guests would do, the second is told once the first has agreed" {
  play(() => {
    Supper { id, ann, bo, di, .. } = nearly_working_supper()
    ann.send(Server.guests.set_essential(id, bo_id, false))
    expect ann.open_tab("/gatherings/{id}").texts(css(".ask")) == ["Ask Bo", "Ask Di"]
    for guest_id in [bo_id, di_id] { ann.send(Server.asks.send(id, friday, guest_id, "")) }
    bo.send(Server.asks.reply(id, friday, true, ""))

    guest = di.open_tab("/gatherings/{id}")
    expect guest.has_text(css(".stakes"), "no longer depends on you alone")
    ann.open_tab("/gatherings/{id}").click("Withdraw the request to Di")
    expect becomes_true(3s, () => guest.count(css(".request")) == 0)
  })
}

test "a yes that's been taken back isn't shown as if it stood" {
  play(() => {
    Supper { id, ann, bo, .. } = nearly_working_supper()
    ann.send(Server.asks.send(id, friday, bo_id, ""))
    bo.send(Server.asks.reply(id, friday, true, ""))
    bo.send(Server.answers.set(id, friday, :no))
    expect ann.open_tab("/gatherings/{id}").texts(css(".rescuer p"))
      == ["Bo rearranged and said yes, but has since changed their answer."]
  })
}

test "while a date is fixed, the organizer sees the replies, and no guest does" {
  play(() => {
    Supper { id, ann, cy, .. } = fixed_supper()
    (organizer, guest) = (ann.open_tab("/gatherings/{id}"), cy.open_tab("/gatherings/{id}"))
    expect organizer.texts(css(".works .rescuer p"))
      == ["Bo rearranged and said yes. “I need a lift”"]
    expect organizer.count(css(".rescuer")) == 1 and organizer.count(css(".date button")) == 0
    expect guest.is_visible("The date is fixed") and not guest.received_text().contains("a lift")
  })
}

test "a reply that comes after the date is fixed is on the screen that its mail links to" {
  play(() => {
    (Supper { id, ann, di, .. }, since) = (fixed_supper(), checkpoint())
    di.send(Server.answers.set(id, friday, :no))
    wait(30s)
    [mail] = since.outgoing_calls("MAIL Ann@example.com") else panic("there should be just one")
    expect mail.header("subject") == "Your request has a reply"
    tab = ann.open_tab(mail.body.lines()[2].replace("https://app.example", ""))
    expect tab.texts(css(".rescuer p"))
      == ["Bo rearranged and said yes. “I need a lift”", "Di couldn't rearrange."]
    expect tab.texts(css(".fixed h2, .coming, .alert"))
      == ["Friday, Mar 5", "2 said yes: Bo and Cy"]
  })
}
