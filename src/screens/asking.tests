// A request's way from the organizer's screen to a guest's, and back.
import test_tabs { css }
import server/scenarios { becomes_true, checkpoint, wait }
import ../answers
import ../asks
import ../cast {
  Supper, bo_id, di_id, fixed_supper, friday, join_by_group_link, nearly_working_supper, saturday,
  start_supper, sunday,
}
import ../fixing
import ../guests
import ../mailbag { mail_since }
import ../main { play }

with scenarios, test_tabs

test "the organizer asks the one person who can help, and sees their reply" {
  play(() => {
    Supper { id, ann, bo, .. } = nearly_working_supper()
    (organizer, guest) = (ann.open_tab("/gatherings/{id}"), bo.open_tab("/gatherings/{id}"))
    expect organizer.texts(css(".rescuer p")) == ["Works if Bo rearranges. They're essential."]
    organizer.click("Ask Bo")
    organizer.type("A few words (optional)", "Please?")
    organizer.click("Send the request")
    expect organizer.has_text(css(".rescuer p"), "Waiting for Bo to reply")

    expect becomes_true(3s, () => guest.is_visible("Could you rearrange for Friday, Mar 5?"))
    expect guest.is_visible("“Please?”")
      and guest.is_visible("Your yes is all that this date needs.")
    wait(1s)
    guest.type("A word back", "I tried.")
    agrees = each(true, false)
    guest.click(if agrees { "Yes, I'll be there" } else { "Sorry, I can't" })
    expect guest.is_visible("Ann has your reply.") and guest.count(css(".request")) == 0

    outcome = if agrees { "rearranged and said yes" } else { "couldn't rearrange" }
    expect becomes_true(
      3s,
      () => organizer.texts(css(".rescuer p")) == ["Bo {outcome}. “I tried.”"],
    )
    expect organizer.is_visible("Fix this date: Friday, Mar 5") == agrees
  })
}

test "if either of two guests would do, the second is told once the first has agreed" {
  play(() => {
    Supper { id, ann, bo, di, .. } = nearly_working_supper()
    ann.send(Server.guests.set_essential(id, bo_id, false))
    expect ann.open_tab("/gatherings/{id}").texts(css(".ask")) == ["Ask Bo", "Ask Di"]
    for guest_id in [bo_id, di_id] { ann.send(Server.asks.send(id, friday, guest_id, "")) }
    bo.send(Server.asks.reply(id, friday, true, ""))

    guest = di.open_tab("/gatherings/{id}")
    expect guest.has_text(css(".stakes"), "no longer depends on you alone")
    ann.open_tab("/gatherings/{id}").click("Withdraw the request to Di")
    expect becomes_true(3s, () => guest.count(css(".request")) == 0)
  })
}

test "a yes that's been taken back isn't shown as if it stood" {
  play(() => {
    Supper { id, ann, bo, .. } = nearly_working_supper()
    ann.send(Server.asks.send(id, friday, bo_id, ""))
    bo.send(Server.asks.reply(id, friday, true, ""))
    bo.send(Server.answers.set(id, friday, :no))
    expect ann.open_tab("/gatherings/{id}").texts(css(".rescuer p"))
      == ["Bo rearranged and said yes, but has since changed their answer."]
  })
}

test "while a date is fixed, the organizer sees the replies, and no guest does" {
  play(() => {
    Supper { id, ann, cy, .. } = fixed_supper()
    (organizer, guest) = (ann.open_tab("/gatherings/{id}"), cy.open_tab("/gatherings/{id}"))
    expect organizer.texts(css(".works .rescuer p"))
      == ["Bo rearranged and said yes. “I need a lift”"]
    expect organizer.count(css(".rescuer")) == 1 and organizer.count(css(".date button")) == 0
    expect guest.is_visible("The date is fixed") and not guest.received_text().contains("a lift")
  })
}

test "a reply that comes after the date is fixed is on the screen that its mail links to" {
  play(() => {
    (Supper { id, ann, di, .. }, since) = (fixed_supper(), checkpoint())
    di.send(Server.answers.set(id, friday, :no))
    wait(30s)
    [mail] = mail_since(since).to("Ann").mails else panic("there should be just one")
    expect mail.subject == "Your request has a reply"
    tab = ann.open_tab(mail.lines[2].replace("https://app.example", ""))
    expect tab.texts(css(".rescuer p"))
      == ["Bo rearranged and said yes. “I need a lift”", "Di couldn't rearrange."]
    expect tab.texts(css(".fixed h2, .coming, .alert"))
      == ["Friday, Mar 5", "2 said yes: Bo and Cy"]
  })
}

type Fate = unasked | waiting | agreed | declined
type DateId = Int where friday <= it <= sunday
type Days = Int where 0 <= it <= 7

// `fates` has what becomes of Bo and of Di, for each date.
test "whichever date is fixed, each card has just its own replies and nothing to press" (
  fates: [(Fate, Fate); 3],
  fixed_id: DateId,
  days_later: Days,
) {
  set_time_limit(5m)
  play(() => {
    Supper { id, ann, bo, cy, di } = start_supper()
    ann.send(Server.guests.set_essential(id, bo_id, false))
    var replies = List<(Text, Text)>()
    for i, (date_id, day) in [(friday, "Friday"), (saturday, "Saturday"), (sunday, "Sunday")] {
      cy.send(Server.answers.set(id, date_id, :yes))
      people = [("Bo", bo_id, copy bo, fates[i].0), ("Di", di_id, copy di, fates[i].1)]
      for (_, guest_id, guest, fate) in people {
        guest.send(Server.answers.set(id, date_id, :could_rearrange))
        if fate is not :unasked { ann.send(Server.asks.send(id, date_id, guest_id, "")) }
      }

      for (name, _, guest, fate) in people {
        if fate is :unasked | :waiting { continue }
        guest.send(Server.asks.reply(id, date_id, fate is :agreed, "{name} on {day}"))
        outcome = if fate is :agreed { "rearranged and said yes" } else { "couldn't rearrange" }
        replies.push(("{day}, Mar", "{name} {outcome}. “{name} on {day}”"))
      }
    }

    join_by_group_link([ann], ann, id)
    ann.send(Server.answers.set(id, fixed_id, :yes))
    ann.send(Server.fixing.fix(id, fixed_id))
    wait(24h * days_later)
    tab = ann.open_tab("/gatherings/{id}")
    expect tab.texts(css(".rescuer p")).sorted() == replies.map(((_, line)) => line).sorted()
    for (heading, line) in replies { expect tab.has_text(css(".date", showing: heading), line) }
    expect tab.count(css(".date")) == 3 and tab.count(css(".date button")) == 0
  })
}
