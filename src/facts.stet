// What's true of a gathering from its start. `State.rules` lets no change make one of these false.
import ./gathering { Gathering }

// Anything that was kept under another id would come to count if a date were given that id.
pub fn names_only_listed_dates(gathering: Gathering) -> Bool {
  gathering.guests.all((_, guest) => {
    guest.answers.all((date_id, _) => gathering.dates.has(date_id))
      and guest.asks.all((date_id, _) => gathering.dates.has(date_id))
  })
}

// Otherwise someone who has left, or has never come, would count toward the turnout.
pub fn hears_only_from_joined_guests(gathering: Gathering) -> Bool {
  gathering.guests.all(
    (_, guest) => guest.seat is :joined(_) or (guest.answers.is_empty() and guest.asks.is_empty())
  )
}

pub fn lists_its_fixed_date(gathering: Gathering) -> Bool {
  date_id = gathering.fixed_date_id else return true
  gathering.dates.has(date_id)
}
