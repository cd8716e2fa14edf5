// A reminder's way from the organizer's screen to a guest's.
import test_tabs { css }
import server/scenarios { becomes_true, wait }
import ../answers
import ../cast { Reunion, copied_code, join_by_group_link, personal_code, reminding, start_reunion }
import ../guests { NewGuest }
import ../invitations
import ../main { play }

with scenarios, test_tabs

test "the organizer reminds a guest from a date's card, and is told why not a second time" {
  play(() => {
    Reunion { id, oz, .. } = start_reunion(date_count: 1)
    oz.send(Server.guests.add(id, NewGuest { name: "Dot", is_essential: false }))
    tab = oz.open_tab("/gatherings/{id}")
    tab.click("Remind Eve")
    expect tab.is_visible("Reminded Eve.")
    expect tab.count(css(".awaited time")) == 1
      and tab.has_text(css(".awaited li:first-child"), "Reminded")
    wait(2s)
    tab.click("Remind Eve")
    expect tab.has_text(css("body"), "Eve was reminded less than 24 hours ago.")

    expect not tab.is_visible("Remind Dot")
    tab.click("Copy Dot's link")
    expect copied_code(tab) == personal_code(oz, id, "Dot")
  })
}

test "the guest list says whom reminding all has reached, and when each guest last was" {
  play(() => {
    Reunion { id, oz, eve, bea, cal, .. } = start_reunion(date_count: 1)
    join_by_group_link([oz], oz, id)
    bea.send(Server.answers.set(id, 1, :yes))
    oz.send(Server.guests.add(id, NewGuest { name: "Dot", is_essential: false }))
    expect reminding(oz, id, "Eve") == ""
    wait(61m)
    for leaver in [copy eve, cal] { leaver.send(Server.invitations.leave(id)) }
    join_by_group_link([eve], oz, id)

    tab = oz.open_tab("/gatherings/{id}?section=guests")
    tab.click("Remind all who owe answers")
    expect tab.texts(css(".outcome")) == ["Reminded Al."]
    expect tab.texts(css(".who")) == [
      "Eve Answered 0 of 1 Reminded 1 hour ago Remind",
      "Al Answered 0 of 1 Reminded now Remind",
      "Bea Answered 1 of 1",
      "Cal Has left",
      "Oz Answered 0 of 1",
      "Dot Hasn't joined yet Copy their link Already here?",
    ]

    wait(2s)
    tab.click("Remind all who owe answers")
    expect tab.has_text(css(".outcome"), "Nobody was reminded.")
  })
}

test "a guest's two screens say who is waiting, until they've answered" {
  play(() => {
    Reunion { id, oz, eve, al, .. } = start_reunion(date_count: 2)
    (tab, lines) = (eve.open_tab("/"), css(".reminder :is(h2, p)"))
    expect reminding(oz, id, "Eve") == ""
    expected: List<Text> = [
      "Oz is waiting for your answers",
      "You have 2 dates to answer for Reunion.",
    ]
    expect becomes_true(3s, () => tab.texts(lines) == expected)
    expect al.open_tab(if each(true, false) { "/" } else { "/gatherings/{id}" }).count(lines) == 0

    wait(1s)
    tab.click("Answer now: Reunion")
    expect tab.address() == "/gatherings/{id}" and tab.texts(lines) == expected
    tab.click("Could rearrange: Thursday, Apr 1")
    expect tab.texts(lines)[1] == "You have 1 date to answer for Reunion."
    tab.click("No: Friday, Apr 2")
    expect tab.count(lines) == 0
  })
}

test "the parts of a guest's line on the list are set apart, at any width" {
  play(() => {
    Reunion { id, oz, .. } = start_reunion()
    expect reminding(oz, id, "Eve") == ""
    tab = oz.open_tab("/gatherings/{id}?section=guests")
    for width in [320, 390, 1000] {
      tab.resize(width, 800)
      parts = tab.bounding_boxes(css(".guests li:first-child .standing > *"))
      expect parts.size == 3
      for i in 1..parts.size {
        (last, part) = (parts[i - 1], parts[i])
        expect part.x == parts[0].x or part.x - (last.x + last.width) >= 20.0
      }
    }
  })
}

test "on a phone, \"Answer now\" is below the reminder's words, which keep their room" {
  play(() => {
    Reunion { id, oz, eve, .. } = start_reunion()
    expect reminding(oz, id, "Eve") == ""
    tab = eve.open_tab("/")
    for width in [320, 390, 430, 1000] {
      tab.resize(width, 800)
      words = tab.bounding_box(css(".reminder .grow"))
      expect (tab.bounding_box("Answer now: Reunion").y >= words.y + words.height) == (width < 1000)
      expect words.width > F64(width) * 0.6
    }
  })
}
