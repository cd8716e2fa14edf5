// The screen where an organizer starts a gathering.
import random { Rng }
import test_tabs { BrowserTab, css, open_blank_tab }
import server/scenarios { wait }
import ../account { joined, sign_in_by_form }
import ../cast { Supper, board_of, march, start_supper }
import ../home
import ../main { play }
import ../overview

with scenarios, test_tabs

test "an organizer picks dates, names guests and sets the turnout, and a lost reply is harmless" {
  play(() => {
    ann = joined("Ann")
    tab = ann.open_tab("/new")
    tab.type("Name", "Supper")
    for day in [9, 5, 7, 7] { tab.click("March {day}, 2027") }
    tab.type("Friday, Mar 5", "19:00")
    tab.click("Use 7:00 PM for the rest")
    tab.type("Guest 1", "Gran")
    tab.click("Guest 1 is essential")
    tab.click("Another guest")
    tab.type("Guest 3", "Cy")
    tab.type("Smallest worthwhile turnout", "4")
    tab.set_network(:lost_reply(1))
    tab.click("Create and get the links")
    wait(45s)

    [summary] = ann.send(Server.home.list()) else panic("there should be just one")
    expect tab.address().starts_with("/gatherings/{summary.id}")
    board = board_of(ann, summary.id)
    expect board.details.min_turnout == 4
      and board.dates.map(it => it.slot) == [march(5, 19), march(9, 19)]
    expect board.guests.map(it => it.name) == ["Ann", "Gran", "Cy"]
    expect board.guests.map(it => it.is_essential) == [true, true, false]
  })
}

test "a plan that's half made outlasts a reload" {
  play(() => {
    tab = joined("Ann").open_tab("/new")
    tab.type("Name", "Supper")
    tab.click("March 5, 2027")
    tab.reload()
    expect tab.attribute("March 5, 2027", "aria-pressed") == "true"
    expect tab.value("Name") == "Supper"
  })
}

test "a kept day that has passed can be dropped, and a plan that's been sent isn't kept" {
  play(() => {
    ann = joined("Ann")
    var tab = ann.open_tab("/new")
    tab.type("Name", "Supper")
    for day in [1, 5] { tab.click("March {day}, 2027") }
    tab.close()
    wait(24h)
    tab = ann.open_tab("/new")
    tab.click("Create and get the links")
    expect tab.is_visible("One of those dates has already passed. Check its day and time.")
    for step in ["Drop Monday, Mar 1", "Create and get the links"] { tab.click(step) }
    id = copy ann.send(Server.home.list())[0].id
    expect board_of(ann, id).dates.map(it => it.slot) == [march(5)]
    tab.visit("/new")
    expect tab.value("Name") == "" and tab.is_visible("Pick a few days in the calendar.")
  })
}

test "a mistake is explained, and what was typed stays" {
  play(() => {
    tab = joined("Ann").open_tab("/new")
    tab.type("Name", "Supper")
    tab.click("Create and get the links")
    expect tab.is_visible("Pick at least one date.") and tab.value("Name") == "Supper"
    tab.type("Smallest worthwhile turnout", "500")
    tab.click("Create and get the links")
    expect tab.is_visible("Choose a number from 1 to 100.")
  })
}

test "the calendar puts each day under its weekday, and offers none that have passed" {
  play(() => {
    ann = joined("Ann")
    wait(24h)
    tab = ann.open_tab("/new")
    expect tab.is_disabled("March 1, 2027") and not tab.is_disabled("March 2, 2027")

    // April 2027 begins on a Thursday.
    tab.click("Next month")
    expect tab.is_visible("April 2027") and tab.count(css(".days button")) == 30
    expect tab.texts(css(".days small"))[tab.count(css(".days span"))] == "Thu"
  })
}

test "a gathering takes its time zone from the organizer's device" {
  play(() => {
    (ann, tab) = (joined("Ann"), open_blank_tab())
    tab.set_time_zone("Asia/Tokyo")
    tab.visit("/new")
    sign_in_by_form(tab, "Ann", "a-password")
    tab.type("Name", "Supper")
    tab.click("March 5, 2027")
    tab.click("Create and get the links")
    id = copy ann.send(Server.home.list())[0].id
    expect ann.send(Server.overview.show(id)).time_zone == "Asia/Tokyo"
  })
}

test "whatever is put in a form with a calendar is there when the organizer comes back" {
  play(() => {
    Supper { id, ann, .. } = start_supper()
    (is_new, way) = (each(true, false), each(Absence.all))
    address: Text = if is_new { "/new" } else { "/gatherings/{id}" }
    var rng = random.new(u64(Int(way))), tab = ann.open_tab(address)
    if is_new { fill_plan(tab, edit rng) } else { tab.click("Add dates") }
    fill_calendar(tab, edit rng)
    wait(2s)
    before = tab.screen()
    match way {
      :reload => tab.reload()
      :other_screen => {
        tab.visit("/")
        tab.back()
      }
      :closed_tab => {
        tab.close()
        tab = ann.open_tab(address)
      }
    }

    if not is_new { tab.click("Add dates") }
    wait(2s)
    after = tab.screen()
    expect before.lines().filter(line => not after.contains(line)) == []
  })
}

type Absence = reload | other_screen | closed_tab

fn fill_plan(tab: BrowserTab, edit rng: Rng) {
  for label in [
    "Name",
    "Place (optional)",
    "Note for your guests (optional)",
    "Smallest worthwhile turnout",
  ] {
    tab.type(label, "{4 + rng.below(90)}")
  }

  tab.click(css("[type=checkbox]"))
  for number in 1..=5 {
    tab.type("Guest {number}", "Cousin {rng.below(100)}")
    if rng.chance(0.5) { tab.click("Guest {number} is essential") }
    tab.click("Another guest")
  }
}

fn fill_calendar(tab: BrowserTab, edit rng: Rng) {
  tab.click("March 12, 2027")
  tab.type("Friday, Mar 12", "{10 + rng.below(10)}:30")
  for _ in 0..8 { tab.click("March {9 + 2 * rng.below(5)}, 2027") }
}
