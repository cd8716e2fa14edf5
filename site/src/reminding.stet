// The organizer's ways to chase guests who owe answers.
import icons { Icon }
import locale
import widgets/relative_time { RelativeTime }
import widgets/toasts
import ../../share/names { isolated }
import ../../src/board { GuestReport }
import ../../src/reminders
import ./invitation_links

// The button stays for someone who was just reminded, since their 24 hours may end while the screen
// is open. Until then, pressing it says why they can't be.
pub view ChaseGuest(id: Text, guest: GuestReport, can_pick_anyone: Bool, on.merge) {
  if guest.reminded_at is some(moment) {
    <small class="muted">"Reminded " <RelativeTime at={moment} is_past={true}/></small>
  }
  if guest.standing is :invited(code) {
    <span class="row links">
      <button
        class="link"
        aria-label="Copy {guest.name}'s link"
        on.click={invitation_links.copy_link(code, "{isolated(guest.name)}'s link")}
      >
        "Copy their link"
      </button>
      if can_pick_anyone {
        <button class="link" aria-label="Already here? {guest.name}" on.click={on.merge()}>
          "Already here?"
        </button>
      }
    </span>
  } else if guest.offers_reminder {
    <button
      class="link"
      aria-label="Remind {guest.name}"
      on.click={
        await Server.reminders.send(id, guest.id)
        toasts.show("Reminded {isolated(guest.name)}.", kind: :success)
      }
    >
      "Remind"
    </button>
  }
}

// The names may be too many to read in a toast.
pub view RemindAll(id: Text) {
  var reminded: List<Text>? = none

  <div class="row">
    <button on.click={@reminded = await Server.reminders.send_to_all(id)}>
      <Icon name={icons.bell}/>"Remind all who owe answers"
    </button>
    <p class="grow outcome" role="status">
      match @reminded {
        none => ""
        some([]) => "Nobody was reminded. A guest can be reminded once in 24 hours."
        some(names) => "Reminded {locale.list(names.map(isolated))}."
      }
    </p>
  </div>
}
