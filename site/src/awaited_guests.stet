// The foot of a date's card while it's waiting on answers: who owes it one.
import ../../share/names { isolated }
import ../../src/board { DateReport, GuestReport }

const most_listed = 5

pub view AwaitedGuests(date: DateReport, guests: List<GuestReport>, actions: view(GuestReport)) {
  var shows_all = false
  live is_shortened = date.awaited.size > most_listed and not @shows_all
  live listed = if @is_shortened { most_listed - 1 } else { date.awaited.size }

  <ul class="awaited" aria-label="Yet to answer">
    for awaited in date.awaited[..@listed] {
      guest = guests.first_where(it => it.id == awaited.id) else continue
      <li class="row">
        <p class="grow">
          <strong>{isolated(guest.name)}</strong>
          if awaited.is_needed { " " <span class="badge primary">"Can't do without"</span> }
        </p>
        actions(guest)
      </li>
    }
    if @is_shortened {
      <li class="row">
        <button class="link" on.click={@shows_all = true}>
          "and {date.awaited.size - @listed} others"
        </button>
      </li>
    }
  </ul>
}
