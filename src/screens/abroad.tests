// The screens of someone whose device isn't in the gathering's time zone.
import test_tabs { BrowserTab, css, open_blank_tab }
import server/scenarios { wait }
import ../account { sign_in_by_form }
import ../answers
import ../asks
import ../cast { Supper, bo_id, change_details, march, saturday, start_supper }
import ../fixing
import ../main { play }

with scenarios, test_tabs

fn tab_in(zone: Str, name: Str) -> BrowserTab {
  tab = open_blank_tab()
  tab.set_time_zone(zone)
  tab.visit("/")
  sign_in_by_form(tab, name, "a-password")
  tab
}

fn supper_with_bo_asked() -> Supper {
  supper = start_supper()
  supper.cy.send(Server.answers.set(supper.id, saturday, :yes))
  supper.bo.send(Server.answers.set(supper.id, saturday, :could_rearrange))
  supper.ann.send(Server.asks.send(supper.id, saturday, bo_id, ""))
  supper
}

test "a request on the first screen says whose time it's in" {
  play(() => {
    _ = supper_with_bo_asked()
    expect tab_in("Asia/Tokyo", "Bo").texts(css(".request h2"))
      == ["Could you rearrange for Saturday, Mar 6 at 7:00 PM, UTC time?"]
  })
}

test "an answer-by day says whose time it's in" {
  play(() => {
    Supper { id, ann, .. } = start_supper()
    change_details(ann, id, it => { it.answer_by = march(3).day })
    expect tab_in("Asia/Tokyo", "Bo").texts(css(".answer-by"))
      == ["Answer by Wednesday, Mar 3, UTC time"]
  })
}

test "a screen that shows a time names its zone exactly when that isn't the reader's" {
  play(() => {
    Supper { id, ann, bo, .. } = supper_with_bo_asked()
    zone = each("Asia/Tokyo", "UTC")
    tab = tab_in(zone, each("Ann", "Bo"))
    for is_fixed in [false, true] {
      if is_fixed {
        bo.send(Server.answers.set(id, saturday, :yes))
        ann.send(Server.fixing.fix(id, saturday))
      }

      addresses: List<Text> = ["/", "/gatherings/{id}", "/gatherings/{id}?section=answers"]
      for address in addresses {
        tab.visit(address)
        shown = tab.screen()
        if shown.contains("7:00") { expect shown.contains("UTC time") == (zone != "UTC") }
      }
    }
  })
}

test "an organizer who is abroad is offered the days that are still to come at the gathering" {
  play(() => {
    Supper { id, .. } = start_supper()

    // It's March 2 at the gathering, but March 1 in Honolulu, or March 3 in Tokyo.
    (zone, delay) = each(("Pacific/Honolulu", 16h), ("Asia/Tokyo", 31h))
    wait(delay)
    tab = tab_in(zone, "Ann")
    tab.visit("/gatherings/{id}")
    tab.click("Add dates")
    expect tab.is_disabled("March 1, 2027") and not tab.is_disabled("March 2, 2027")
    tab.click("March 2, 2027")
    expect tab.is_visible("1 date picked. Start times are optional, and in UTC time.")
  })
}

// A time and a zone make the heading long enough to break near its date.
test "a request's heading keeps the month and the day on one line, however narrow the phone" {
  play(() => {
    _ = supper_with_bo_asked()
    (tab, day) = (tab_in("Asia/Tokyo", "Bo"), css(".request .day", text: "Mar 6"))
    one_line = tab.bounding_box(day).height
    for width in 320..=500 by 10 {
      tab.resize(width, 800)
      expect tab.bounding_box(day).height < one_line * 1.5
    }
  })
}
