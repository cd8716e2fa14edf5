// A guest's screens.
import test_tabs { css, open_blank_tab, open_tab }
import server/scenarios { becomes_true, wait }
import ../account { join_by_form, joined, sign_in_by_form }
import ../answers
import ../cast {
  Supper, board_of, friday, join_by_group_link, nearly_working_supper, saturday, start_supper,
}
import ../fixing
import ../main { play }

with scenarios, test_tabs

test "a newcomer follows a link, creates an account, joins and answers" {
  play(() => {
    Supper { id, ann, .. } = nearly_working_supper()
    tab = open_tab("/join/{board_of(ann, id).group_code}")
    join_by_form(tab, "Ed")
    expect tab.is_visible("Ann invites you to") and tab.is_visible("Ann's flat")
    tab.click("Join and see the dates")
    expect tab.texts(css(".sheet h3"))
      == ["Friday, Mar 5", "Saturday, Mar 6 at 7:00 PM", "Sunday, Mar 7"]
    expect tab.texts(css(".leaf b")) == ["5", "6", "7"] and tab.is_visible("3 dates to answer")

    tab.click("Yes: Friday, Mar 5")
    tab.click("Could rearrange: Saturday, Mar 6 at 7:00 PM")
    expect tab.is_visible("1 date to answer")
    tab.click("No: Sunday, Mar 7")
    tab.reload()
    expect tab.texts(css("[aria-pressed=true]")) == ["Yes", "Could rearrange", "No"]
    expect tab.texts(css(".sheet p"))
      == ["Yes from Cy and Ed", "Nobody has said yes yet", "Nobody has said yes yet"]
    expect tab.is_visible("All answered")
  })
}

test "an answer shows at once, and goes back if it can't be saved" {
  play(() => {
    Supper { id, bo, .. } = start_supper()
    tab = bo.open_tab("/gatherings/{id}")
    tab.set_network(:offline)
    tab.click("Yes: Friday, Mar 5")
    expect tab.texts(css("[aria-pressed=true]")) == ["Yes"]
    wait(1m)
    expect tab.count(css("[aria-pressed=true]")) == 0
    expect tab.has_text(css("body"), "The server can't be reached")
  })
}

test "a date that has passed is no longer offered, and a traveler is told whose time it is" {
  play(() => {
    Supper { id, bo, .. } = start_supper()
    wait(24h * 5)
    tab = bo.open_tab("/gatherings/{id}")
    expect tab.texts(css(".leaf b")) == ["6", "7"] and not tab.is_visible("UTC time")

    abroad = open_blank_tab()
    abroad.set_time_zone("Asia/Tokyo")
    abroad.visit("/gatherings/{id}")
    sign_in_by_form(abroad, "Bo", "a-password")
    expect abroad.is_visible("UTC time") and abroad.is_visible("Saturday, Mar 6 at 7:00 PM")
  })
}

test "a guest leaves, and a wrong address or link is explained" {
  play(() => {
    Supper { id, bo, .. } = start_supper()
    tab = bo.open_tab("/gatherings/{id}")
    tab.click("Leave this gathering")
    tab.click("Leave")
    expect becomes_true(1s, () => tab.address() == "/")
    tab.visit("/gatherings/{id}")
    expect tab.is_visible("This gathering has been deleted, or you aren't on its guest list.")
    tab.visit("/join/nonsense")
    expect tab.is_visible("This invitation link doesn't work. Ask the organizer for a new one.")
  })
}

test "a guest takes the fixed date to their calendar, with its time if it has one" {
  play(() => {
    Supper { id, ann, bo, cy, .. } = start_supper()
    (date_id, start) =
      each((friday, "DTSTART;VALUE=DATE:20270305"), (saturday, "DTSTART:20270306T190000Z"))
    for guest in [copy bo, cy] { guest.send(Server.answers.set(id, date_id, :yes)) }
    ann.send(Server.fixing.fix(id, date_id))
    tab = bo.open_tab("/gatherings/{id}")
    tab.click("Add to my calendar")
    [file] = tab.downloads() else panic("there should be one")
    expect file.name == "Supper.ics"
    expect file.body.contains("\r\n{start}\r\nSUMMARY:Supper\r\nLOCATION:Ann's flat\r\n")
  })
}

test "a long list of yeses ends in a count" {
  play(() => {
    Supper { id, ann, bo, .. } = start_supper()
    for name in ["Ed", "Flo", "Gus", "Hal", "Ivy"] {
      guest = joined(name)
      join_by_group_link([guest], ann, id)
      guest.send(Server.answers.set(id, friday, :yes))
    }

    expect bo.open_tab("/gatherings/{id}").is_visible("Yes from Ed, Flo, Gus, and 2 others")
  })
}
