// Choosing an answer-by day, and reading it.
import test_tabs { BrowserTab, css }
import server/scenarios { TestClient, wait }
import ../account { joined }
import ../cast { Supper, friday, working_supper }
import ../fixing
import ../main { play }

with scenarios, test_tabs

const day_field = "Answer by (optional)"

fn edit_details(tab: BrowserTab, field: Str, value: Str) {
  for step in ["Manage this gathering", "Edit details and turnout"] { tab.click(step) }
  tab.type(field, value)
  tab.click("Save")
}

// What the first screen says of the day, which the gathering's says too.
fn day_shown_to(person: TestClient, id: Str) -> List<Text> {
  tab = person.open_tab("/")
  lines = tab.texts(css(".answer-by"))
  tab.visit("/gatherings/{id}")
  expect tab.texts(css(".answer-by")) == lines
  tab.close()
  lines
}

test "a plan can have an answer-by day, unless it's over" {
  play(() => {
    tab = joined("Ann").open_tab("/new")
    tab.type("Name", "Supper")
    tab.click("March 5, 2027")
    tab.type(day_field, "2027-02-28")
    tab.click("Create and get the links")
    expect tab.is_visible("That answer-by day is already over.")
    tab.type(day_field, "2027-03-01")
    tab.click("Create and get the links")
    expect tab.texts(css(".answer-by")) == ["Answer by Monday, Mar 1"]
  })
}

test "everyone sees the day on both screens, until it's cleared or a date is fixed" {
  play(() => {
    Supper { id, ann, di, .. } = working_supper()
    expect day_shown_to(di, id).is_empty()
    tab = ann.open_tab("/gatherings/{id}")
    edit_details(tab, day_field, "2027-03-03")
    for person in [copy ann, copy di] {
      expect day_shown_to(person, id) == ["Answer by Wednesday, Mar 3"]
    }

    if each(true, false) {
      edit_details(tab, day_field, "")
    } else {
      ann.send(Server.fixing.fix(id, friday))
    }

    for person in [ann, di] { expect day_shown_to(person, id).is_empty() }
  })
}

test "a day that's over blocks no other edit, but another such day can't be chosen" {
  play(() => {
    Supper { id, ann, .. } = working_supper()
    var tab = ann.open_tab("/gatherings/{id}")
    edit_details(tab, day_field, "2027-03-03")
    tab.close()
    wait(72h)
    tab = ann.open_tab("/gatherings/{id}")
    edit_details(tab, "Name", "Late supper")
    expect tab.texts(css("h1")) == ["Late supper"]
    edit_details(tab, day_field, "2027-03-02")
    expect tab.is_visible("That answer-by day is already over.")
    expect day_shown_to(ann, id) == ["Answer by Wednesday, Mar 3"]
  })
}
