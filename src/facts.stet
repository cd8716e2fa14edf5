// What's true of a gathering from its start. `State.rules` lets no change make one of these false.
import ./gathering { Gathering }

// Anything that was kept under another id would come to count if a date were given that id.
pub fn names_only_listed_dates(gathering: Gathering) -> Bool {
  gathering.guests.all((_, guest) => {
    guest.answers.all((date_id, _) => gathering.dates.has(date_id))
      and guest.asks.all((date_id, _) => gathering.dates.has(date_id))
  })
}
