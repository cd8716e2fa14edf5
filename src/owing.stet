// Which answers a gathering is still waiting for.
import ./gathering { Gathering, Guest }

// Even a guest who hasn't joined owes an answer.
pub fn owes(gathering: Gathering, guest: Guest, date_id: Int, now: Moment) -> Bool {
  claim result
    == (gathering.dates.get(date_id) is some(date)
      and now < date.passes_at
      and guest.answers.get(date_id) is none
      and guest.seat is :invited | :joined(_)
      and gathering.fixed_date_id is none)

  if gathering.fixed_date_id is not none or guest.seat is :left(_) { return false }
  not guest.answers.has(date_id) and gathering.dates.get(date_id)?.has_passed(now) == false
}
