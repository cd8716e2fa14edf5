// What an invitation link opens.
import icons { Icon }
import router
import ../../share/names { isolated }
import ../../src/invitations
import ./layout { Shell }

view JoinScreen(code: Text) at "/join/{code}" in Shell {
  live invitation = await Server.invitations.preview(code)

  <title>"You're invited"</title>
  <div class="card stack invitation">
    <span class="seal"><Icon name={icons.mail_open}/></span>
    <p class="muted">
      "{isolated(@invitation.organizer)} invites {isolated(@invitation.addressee else "you")} to"
    </p>
    <h1>{isolated(@invitation.title)}</h1>
    if not @invitation.place.is_blank() { <p class="muted">{@invitation.place}</p> }
    if not @invitation.note.is_blank() { <p class="note">{@invitation.note}</p> }
    if @invitation.gathering_id is some(id) {
      <a class="button primary" href="/gatherings/{id}">"Open the gathering"</a>
    } else {
      <button
        class="primary"
        on.click={
          joined_id = await Server.invitations.accept(code)
          router.replace("/gatherings/{joined_id}")
        }
      >
        "Join and see the dates"
      </button>
    }
  </div>
}
