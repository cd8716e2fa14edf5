// The dates that are waiting on answers.
import test_tabs { css }
import server/scenarios { becomes_true }
import ../answers
import ../asks
import ../cast { Reunion, guest_named, refusal, start_reunion }
import ../fixing
import ../gathering { Answer }
import ../guests { NewGuest }
import ../invitations
import ../main { play }

with scenarios, test_tabs

// For each date, what Eve, Al, Bea and Cal say.
const said: [[Answer?; 4]] = [
  [none, :yes, :yes, none],
  [:no, none, none, none],
  [:could_rearrange, :yes, :yes, none],
  [none, :could_rearrange, :could_rearrange, :no],
  [none, :yes, :could_rearrange, :no],
  [:yes, :no, none, none],
]

fn partly_answered_reunion() -> Reunion {
  reunion = start_reunion(date_count: 6)
  for row, given in said {
    for i, guest in [copy reunion.eve, copy reunion.al, copy reunion.bea, copy reunion.cal] {
      if given[i] is some(answer) { guest.send(Server.answers.set(reunion.id, row + 1, answer)) }
    }
  }

  reunion
}

test "a date waits on answers if they could bring it close, and its card says whose" {
  play(() => {
    Reunion { id, oz, eve, cal, .. } = partly_answered_reunion()
    tab = oz.open_tab("/gatherings/{id}")
    expect tab.texts(css(".group h2, .leaf b, .awaited p")) == [
      "Works now",
      "One ask away",
      "3",
      "Waiting on answers",
      "1",
      "Eve Can't do without",
      "Cal",
      "5",
      "Eve Can't do without",
      "6",
      "Bea Can't do without",
      "Cal Can't do without",
      "Further off",
      "2",
      "4",
    ]

    eve.send(Server.answers.set(id, 5, :yes))
    cal.send(Server.invitations.leave(id))
    expect becomes_true(3s, () => tab.texts(css(".further_off .leaf b")) == ["2", "4", "6"])
    expect tab.texts(css(".one_ask_away :is(.leaf b, .ask)")) == ["3", "Ask Eve", "5", "Ask Bea"]
  })
}

test "a date that's waiting on answers can't be fixed or asked about" {
  play(() => {
    Reunion { id, oz, .. } = partly_answered_reunion()
    expect refusal(oz, Server.fixing.fix(id, 1)).starts_with("That date doesn't work now")
    for name in ["Eve", "Bea"] {
      asking = Server.asks.send(id, 5, guest_named(oz, id, name).id, "")
      expect refusal(oz, asking).ends_with("can no longer rescue this date.")
    }
  })
}

test "a long list is shortened, and those who are needed stay at its top" {
  play(() => {
    Reunion { id, oz, .. } = start_reunion(date_count: 1)
    oz.send(Server.guests.add(id, NewGuest { name: "Dot", is_essential: false }))
    tab = oz.open_tab("/gatherings/{id}")
    expect tab.texts(css(".awaited strong")) == ["Eve", "Al", "Bea", "Cal", "Dot"]

    oz.send(Server.guests.add(id, NewGuest { name: "Gran", is_essential: true }))
    expect becomes_true(3s, () => tab.texts(css(".awaited strong")) == ["Eve", "Gran", "Al", "Bea"])
    tab.click("and 2 others")
    expect tab.texts(css(".awaited strong")) == ["Eve", "Gran", "Al", "Bea", "Cal", "Dot"]
    expect tab.count(css(".awaited .badge")) == 2
  })
}
