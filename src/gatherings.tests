import test_tabs { css }
import server/scenarios
import ./account { joined }
import ./cast { supper_plan }
import ./main { play }

with scenarios

test "a gathering is listed for its organizer alone" with test_tabs {
  play(() => {
    ann = joined("ann")
    _ = ann.send(Server.gatherings.create(supper_plan()))
    expect ann.open_tab("/").texts(css("main li")) == ["Supper"]
    expect joined("bo").send(Server.gatherings.mine()).is_empty()
  })
}
