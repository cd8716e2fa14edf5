// The organizer's reminders to guests who owe answers.
import icons { Icon }
import locale
import widgets/relative_time { RelativeTime }
import widgets/toasts
import ../../share/names { isolated }
import ../../src/board { GuestReport }
import ../../src/reminders

pub view LastReminded(moment: Moment) {
  <small class="muted">"Reminded " <RelativeTime at={moment} is_past={true}/></small>
}

// The button stays for someone who was just reminded, since their 24 hours may end while the screen
// is open. Until then, pressing it says why they can't be.
pub view RemindGuest(id: Text, guest: GuestReport) {
  <button
    class="link"
    aria-label="Remind {guest.name}"
    on.click={
      await Server.reminders.send(id, guest.id)
      toasts.show("Reminded {isolated(guest.name)}.", kind: :success)
    }
  >
    "Remind"
  </button>
}

// The names may be too many to read in a toast.
pub view RemindAll(id: Text) {
  var reminded: List<Text>? = none

  <div class="row">
    <button on.click={@reminded = await Server.reminders.send_to_all(id)}>
      <Icon name={icons.bell}/>"Remind all who owe answers"
    </button>
    <p class="grow outcome" role="status">
      match @reminded {
        none => ""
        some([]) => "Nobody was reminded. A guest can be reminded once in 24 hours."
        some(names) => "Reminded {locale.list(names.map(isolated))}."
      }
    </p>
  </div>
}
