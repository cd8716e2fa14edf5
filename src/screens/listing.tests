// The first screen.
import test_tabs { css }
import server/scenarios { TestClient, wait }
import ../answers
import ../asks
import ../cast { Supper, bo_id, friday, nearly_working_supper, saturday, sunday, working_supper }
import ../dates
import ../fixing
import ../main { play }

with scenarios, test_tabs

fn lines_for(person: TestClient) -> List<Text> {
  tab = person.open_tab("/")
  lines = tab.texts(css("main > h2, .gathering p, .gathering .badge"))
  tab.close()
  lines
}

test "the organizer sees how far things have come, and each guest what's left to do" {
  play(() => {
    Supper { id, ann, bo, cy, di } = nearly_working_supper()
    for guest in [copy bo, cy] {
      for date_id in [saturday, sunday] { guest.send(Server.answers.set(id, date_id, :yes)) }
    }

    expect lines_for(ann)
      == ["You're organizing · 2 of 3 answered", "2 dates work", "1 is one ask away"]
    expect lines_for(bo) == ["Organized by Ann", "You've answered"]
    expect lines_for(di) == ["Organized by Ann", "2 dates to answer"]
  })
}

test "a fixed date is shown, flagged if it stops working, and filed away once it's over" {
  play(() => {
    Supper { id, ann, cy, di, .. } = working_supper()
    ann.send(Server.fixing.fix(id, friday))
    byline = "Friday, Mar 5 · Ann's flat"
    expect lines_for(ann) == [byline, "Date fixed"]
    cy.send(Server.answers.set(id, friday, :no))
    expect lines_for(ann) == [byline, "Stopped working"] and lines_for(di) == [byline, "Date fixed"]
    wait(24h * 5)
    expect lines_for(di) == ["Past", byline]
  })
}

test "a guest can reply to a request from the first screen" {
  play(() => {
    Supper { id, ann, bo, .. } = nearly_working_supper()
    ann.send(Server.asks.send(id, friday, bo_id, ""))
    bo.open_tab("/").click("Yes, I'll be there")
    expect lines_for(ann).has("1 date works")
  })
}

test "a gathering with no dates left doesn't say that everyone has answered" {
  play(() => {
    Supper { id, ann, .. } = nearly_working_supper()
    if each(true, false) {
      wait(24h * 7)
    } else {
      for date_id in [friday, saturday, sunday] { ann.send(Server.dates.remove(id, date_id)) }
    }

    expect lines_for(ann) == ["Past", "You're organizing", "No dates left"]
  })
}
