// What the organizer can do about one guest, on the guest list and on a waiting date's card.
import ../../share/names { isolated }
import ../../src/board { GuestReport }
import ./invitation_links
import ./reminding { LastReminded, RemindGuest }

pub view GuestActions(id: Text, guest: GuestReport, offers_match: Bool, on.start_match) {
  if guest.reminded_at is some(moment) { <LastReminded moment={moment}/> }
  if guest.standing is :invited(code) {
    <span class="row links">
      <button
        class="link"
        aria-label="Copy {guest.name}'s link"
        on.click={invitation_links.copy_link(code, "{isolated(guest.name)}'s link")}
      >
        "Copy their link"
      </button>
      if offers_match {
        <button class="link" aria-label="Already here? {guest.name}" on.click={on.start_match()}>
          "Already here?"
        </button>
      }
    </span>
  } else if guest.offers_reminder {
    <RemindGuest id={id} guest={guest}/>
  }
}
