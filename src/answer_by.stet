// The day by which the organizer would like answers.
import calls
import time
import ./dates
import ./gathering { Gathering, Slot }

// Call this when a day is chosen. One that's already set may be over, and that's no fault.
pub fn check_not_over(gathering: Gathering, chosen: time.Date?, now: Moment) {
  day = chosen else return
  if dates.passing_moment(Slot { day }, gathering.time_zone) <= now {
    fail calls.invalid("That answer-by day is already over.")
  }
}
