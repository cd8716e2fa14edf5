// The organizer's dates, and fixing one.
import test_tabs { css }
import server/scenarios { becomes_true, checkpoint, wait }
import ../account { signed_in }
import ../answers
import ../cast {
  Supper, change_details, fixed_supper, friday, nearly_working_supper, saturday, sunday,
  working_supper,
}
import ../fixing
import ../invitations
import ../mailbag { mail_since }
import ../main { play }
import ../overview
import ../people { id_of }

with scenarios, test_tabs

test "each date is in the right group, with its figures and what it lacks" {
  play(() => {
    Supper { id, ann, bo, cy, di } = nearly_working_supper()
    bo.send(Server.answers.set(id, saturday, :no))
    for guest in [bo, cy, di] { guest.send(Server.answers.set(id, sunday, :yes)) }
    tab = ann.open_tab("/gatherings/{id}")
    expect tab.texts(css(".group h2, .group h3")) == [
      "Works now",
      "Sunday, Mar 7",
      "One ask away",
      "Friday, Mar 5",
      "Further off",
      "Saturday, Mar 6 at 7:00 PM",
    ]
    expect tab.texts(css(".tally")) == [
      "3 yes, 2 needed",
      "1 yes, 2 needed · 2 could rearrange",
      "0 yes, 2 needed · 2 yet to answer",
    ]
    expect tab.texts(css(".obstacles")) == ["Needs a yes from Bo (said no) and 1 more guest."]
    expect tab.texts(css(".date .primary")) == ["Fix this date"]
    expect tab.count(css(".one_ask_away i")) == 2 and tab.count(css(".one_ask_away .filled")) == 1

    tab.close()
    wait(24h * 5)
    expect ann.open_tab("/gatherings/{id}").texts(css(".passed h3")) == ["Friday, Mar 5"]
  })
}

test "the note that no date works is as wide as the cards" {
  play(() => {
    Supper { id, ann, .. } = nearly_working_supper()
    tab = ann.open_tab("/gatherings/{id}")
    tab.resize(each(390, 1280), 800)
    expect tab.bounding_box(css(".nothing")).width == tab.bounding_boxes(css(".date"))[0].width
  })
}

test "the organizer adds and removes dates" {
  play(() => {
    Supper { id, ann, .. } = working_supper()
    tab = ann.open_tab("/gatherings/{id}")
    for step in [
      "Add dates",
      "March 2, 2027",
      "Add these dates",
      "Remove Friday, Mar 5",
      "Remove",
    ] {
      tab.click(step)
    }

    expect tab.texts(css(".leaf b")) == ["2", "6", "7"] and tab.is_visible("No date works yet.")

    // Neither what's been added nor what's been canceled is offered again.
    tab.click("Add dates")
    expect tab.is_visible("Pick a few days in the calendar.")
    for step in ["March 3, 2027", "Cancel", "Add dates"] { tab.click(step) }
    expect tab.is_visible("Pick a few days in the calendar.")
  })
}

test "a fixed date reaches a guest's screen, and the organizer is warned if they back out" {
  play(() => {
    Supper { id, ann, bo, .. } = working_supper()
    (organizer, guest) = (ann.open_tab("/gatherings/{id}"), bo.open_tab("/gatherings/{id}"))
    organizer.click("Fix this date: Friday, Mar 5")
    organizer.click("Fix it")
    expect becomes_true(3s, () => guest.texts(css(".fixed h2")) == ["Friday, Mar 5"])
    expect guest.texts(css(".coming")) == ["2 said yes: Bo and Cy"]
    expect organizer.count(css(".alert")) == 0 and not guest.is_visible("Reopen the choice")

    wait(1s)
    guest.click("No: Friday, Mar 5")
    warning = "This date has stopped working. Needs a yes from Bo (said no)."
    expect becomes_true(3s, () => organizer.texts(css(".alert")) == [warning])
    wait(1s)
    organizer.click("Reopen the choice")
    organizer.click("Reopen")
    expect becomes_true(3s, () => guest.is_visible("When can you come?"))
  })
}

test "a date that stops working while the organizer decides isn't fixed, and they're told why" {
  play(() => {
    Supper { id, ann, bo, .. } = working_supper()
    tab = ann.open_tab("/gatherings/{id}")
    tab.click("Fix this date: Friday, Mar 5")

    // Bo backs out while the question is open, or else while the request is on its way.
    is_overtaken = each(false, true)
    if is_overtaken {
      tab.set_network(:late_request(2s))
      tab.click("Fix it")
    }

    bo.send(Server.answers.set(id, friday, :could_rearrange))
    wait(5s)
    if not is_overtaken { tab.click("Fix it") }
    expect tab.is_visible("That date doesn't work now, so it wasn't fixed. It needs a yes from Bo.")
    expect bo.send(Server.overview.show(id)).fixed is none
  })
}

test "the organizer raises the turnout, and then deletes the gathering" {
  play(() => {
    Supper { id, ann, .. } = working_supper()
    tab = ann.open_tab("/gatherings/{id}")
    for step in ["Manage this gathering", "Edit details and turnout"] { tab.click(step) }
    tab.type("Smallest worthwhile turnout", "3")
    tab.click("Save")
    expect tab.texts(css(".rescuer p")) == ["Works if Di rearranges. They'd complete the turnout."]

    for step in ["Manage this gathering", "Delete this gathering", "Delete"] { tab.click(step) }
    expect tab.address() == "/" and tab.has_text(css("main"), "Nothing is coming up.")
  })
}

test "the organizer isn't left waiting for a guest who has left" {
  play(() => {
    Supper { id, ann, bo, .. } = working_supper()
    ann.send(Server.fixing.fix(id, friday))
    bo.send(Server.invitations.leave(id))
    tab = ann.open_tab("/gatherings/{id}")
    expect tab.texts(css(".alert"))
      == ["This date has stopped working. Needs a yes from Bo (has left)."]
    expect tab.texts(css(".tally"))[0] == "1 yes, 2 needed · 1 could rearrange"
  })
}

test "deleting and editing say that guests will be mailed, just while a fixed date is to come" {
  play(() => {
    Supper { id, ann, .. } = fixed_supper()
    stage = each("fixed", "passed", "reopened")
    if stage == "passed" { wait(24h * 5) }
    if stage == "reopened" { ann.send(Server.fixing.reopen(id, friday)) }
    tab = ann.open_tab("/gatherings/{id}")
    for (item, warning) in [
      ("Edit details and turnout", "If you change the place, your guests will be mailed."),
      ("Delete this gathering", "Your guests will be mailed that it has been called off."),
    ] {
      for step in ["Manage this gathering", item] { tab.click(step) }
      expect tab.has_text(css("dialog"), if stage == "fixed" { warning } else { "mailed" })
        == (stage == "fixed")
      tab.click("Cancel")
    }
  })
}

test "a guest whose account is disabled still counts, but isn't mailed" {
  play(() => {
    (Supper { id, ann, .. }, admin) = (fixed_supper(), signed_in("admin"))
    admin.send(Server.people.set_disabled(id_of(admin, "Cy"), true))
    (tab, since) = (ann.open_tab("/gatherings/{id}"), checkpoint())
    expect tab.texts(css(".coming, .alert")) == ["2 said yes: Bo and Cy"]

    for step in ["Manage this gathering", "Delete this gathering", "Delete"] { tab.click(step) }
    tab.close()
    wait(1h)
    called_off = "Supper: This gathering has been called off"
    expect mail_since(since).recipients() == ["Bo", "Di"]
    expect mail_since(since).texts() == [called_off, called_off]
  })
}

test "an organizer who stops the fixed date from working is warned, and not mailed then or later" {
  play(() => {
    (Supper { id, ann, cy, .. }, since) = (fixed_supper(), checkpoint())
    change_details(ann, id, it => { it.min_turnout = 3 })
    tab = ann.open_tab("/gatherings/{id}")
    expect tab.texts(css(".alert"))
      == ["This date has stopped working. Needs a yes from 1 more guest."]
    expect tab.texts(css(".one_ask_away :is(h2, h3)")) == ["One ask away", "Friday, Mar 5"]
    expect tab.count(css(".date")) == 3 and tab.count(css(".date button")) == 0

    tab.close()
    cy.send(Server.invitations.leave(id))
    wait(1h)
    expect mail_since(since).is_empty()
  })
}

test "a date that has passed shows its replies only until the choice is reopened" {
  play(() => {
    Supper { id, ann, .. } = fixed_supper()
    wait(24h * 5)
    tab = ann.open_tab("/gatherings/{id}")
    expect tab.texts(css(".passed :is(h2, h3, .rescuer p)"))
      == ["Passed", "Friday, Mar 5", "Bo rearranged and said yes. “I need a lift”"]

    for step in ["Reopen the choice", "Reopen"] { tab.click(step) }
    expect tab.texts(css(".passed h3")) == ["Friday, Mar 5"] and tab.count(css(".rescuer")) == 0
    expect tab.texts(css(".waiting :is(h2, h3)"))
      == ["Waiting on answers", "Saturday, Mar 6 at 7:00 PM", "Sunday, Mar 7"]
    tab.visit("/")
    expect tab.texts(css(".gathering :is(h3, .badge)")) == ["Supper"]
  })
}
