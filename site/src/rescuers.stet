// The foot of a date's card: whom the organizer could ask, and what became of those they've asked.
// While a date is fixed, it has only the replies.
import avatar { Avatar }
import widgets/dialog
import widgets/relative_time { RelativeTime }
import ../../share/names { isolated }
import ../../src/asks
import ../../src/board { DateReport, KeyGuest }
import ../../src/gathering { Answer, Reply }
import ./date_parts { slot_text }

pub view Rescuers(id: Text, date: DateReport, is_open: Bool, on.ask: KeyGuest) {
  live asked = date.asked.filter(guest => is_open or guest.ask?.reply is not none)
  live unasked = date.rescuers.filter(guest => guest.ask is none or guest.ask?.reply is not none)

  for guest in @asked {
    ask = guest.ask else continue
    <div class="row rescuer">
      <Avatar name={guest.name}/>
      if ask.reply is some(reply) {
        <p class="grow">
          <strong>{isolated(guest.name)}</strong>" {reply_text(reply, guest.answer)}"
          if not reply.note.is_blank() { " " <i>"“{reply.note}”"</i> }
        </p>
      } else {
        <p class="grow">
          "Waiting for " <strong>{isolated(guest.name)}</strong> " to reply "
          <span class="muted">"· " <RelativeTime at={ask.sent_at} is_past={true}/></span>
        </p>
        <button
          class="ghost"
          aria-label="Withdraw the request to {guest.name}"
          on.click={await Server.asks.withdraw(id, date.id, guest.id)}
        >
          "Withdraw"
        </button>
      }
    </div>
  }
  for guest in @unasked if is_open {
    <div class="row rescuer">
      <Avatar name={guest.name}/>
      <p class="grow">
        "Works if " <strong>{isolated(guest.name)}</strong> " rearranges. "
        <span class="muted">
          if guest.is_essential { "They're essential." } else { "They'd complete the turnout." }
        </span>
      </p>
      <button class="ask" on.click={on.ask(guest)}>"Ask {isolated(guest.name)}"</button>
    </div>
  }
}

// A reply is only a record, so this says if the answer that counts is now something else.
fn reply_text(reply: Reply, current: Answer?) -> Text {
  said = if reply.is_yes { "rearranged and said yes" } else { "couldn't rearrange" }
  given = if reply.is_yes { Answer.yes } else { Answer.no }
  if current == given { "{said}." } else { "{said}, but has since changed their answer." }
}

pub view AskDialog(id: Text, date: DateReport, guest: KeyGuest, on.close) {
  <dialog.Dialog aria-label="Your request" on.close={on.close()}>
    <form
      key={(date.id, guest.id)}
      on.submit={
        await Server.asks.send(id, date.id, guest.id, form)
        on.close()
      }
    >
      <h2>"Ask {isolated(guest.name)} to rearrange"</h2>
      <p class="muted">
        "They'll see that their yes would make {slot_text(date.slot)} work. No other guest sees this."
      </p>
      <label>
        "A few words (optional)"
        <textarea
          name="note"
          placeholder="It wouldn't be the same without you."
          autofocus
        ></textarea>
      </label>
      <footer>
        <button type="button" on.click={on.close()}>"Cancel"</button>
        <button class="primary">"Send the request"</button>
      </footer>
    </form>
  </dialog.Dialog>
}
