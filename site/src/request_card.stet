// A request to rearrange, as the guest who was asked sees it.
import icons { Icon }
import locale
import widgets/toasts
import ../../share/names { isolated }
import ../../src/asks
import ../../src/overview { Request }
import ./date_parts { DateLeaf, zoned_slot_text }

pub view RequestCard(id: Text, title: Text, organizer: Text, time_zone: Text, request: Request) {
  <form
    class="card request tone-could_rearrange"
    on.submit={
      await Server.asks.reply(id, request.date_id, form)
      toasts.show("{isolated(organizer)} has your reply.", kind: :success)
    }
  >
    <div class="row">
      <DateLeaf slot={request.slot}/>
      <div class="grow">
        <p class="muted">"{isolated(organizer)} asks about {isolated(title)}"</p>
        day = locale.date(request.slot.day, :month_and_day)
        (before, after) = zoned_slot_text(request.slot, time_zone).cut_text(day)
        <h2>
          "Could you rearrange for {before}" <span class="day">{day}</span> "{after else ""}?"
        </h2>
      </div>
    </div>
    <p class="stakes">
      if request.is_decisive {
        "Your yes is all that this date needs."
      } else {
        "Things have changed since, and this date no longer depends on you alone."
      }
    </p>
    if not request.note.is_blank() { <p class="note">"“{request.note}”"</p> }

    // In an input, Enter would press the first button, and so say yes by accident.
    <textarea name="note" aria-label="A word back" placeholder="A word back (optional)"></textarea>
    <div class="row">
      <button class="primary" name="is_yes" value="true">
        <Icon name={icons.check}/>"Yes, I'll be there"
      </button>
      <button name="is_yes" value="false">"Sorry, I can't"</button>
    </div>
  </form>
}
