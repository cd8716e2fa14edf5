import server/scenarios
import ./account { joined }
import ./cast { march, refusal, saturday, supper_plan }
import ./gatherings
import ./main { play }
import ./overview

test "a date passes when it starts, or with its day, where the gathering is" {
  expect passing_moment(march(5, 19), "Asia/Tokyo") == time.parse("2027-03-05T10:00:00Z")
  expect passing_moment(march(5), "America/New_York") == time.parse("2027-03-06T05:00:00Z")

  // New York's clocks skip from 2:00 to 3:00 that night.
  expect passing_moment(march(14, 2), "America/New_York") == time.parse("2027-03-14T07:00:00Z")
  expect passing_moment(march(5), "Atlantis") fails _
}

test "the calendar's last day is refused, with or without a time" {
  last_day = time.Date.of(9999, 12, 31) else panic("no such day")
  expect passing_moment(
    Slot { day: last_day, starts: each(none, time.TimeOfDay.of(23, 0, 0)) },
    "America/New_York",
  ) fails _
}

test "dates are listed once each, in order, until they're removed" with scenarios {
  play(() => {
    ann = joined("ann")
    id = ann.send(Server.gatherings.create(supper_plan()))
    ann.send(Server.dates.add(id, [march(6, 12), march(1), march(5), march(1)]))
    ann.send(Server.dates.remove(id, saturday))
    listed = ann.send(Server.overview.show(id)).dates.map(date => date.slot)
    expect listed == [march(1), march(5), march(6, 12), march(7)]
  })
}

test "a date that has passed is refused, and so is the thirty-first" with scenarios {
  play(() => {
    ann = joined("ann")
    id = ann.send(Server.gatherings.create(supper_plan()))
    expect refusal(ann, Server.dates.add(id, [])) == "Pick at least one date."
    expect refusal(ann, Server.dates.add(id, [march(1, 8)])).contains("has already passed")
    ann.send(Server.dates.add(id, List.filled_by(27, i => march(i + 2, 10))))
    expect refusal(ann, Server.dates.add(id, [march(31)])) == "A gathering can have up to 30 dates."
  })
}
