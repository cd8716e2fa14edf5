// The foot of a date's card: whom the organizer could ask, and what became of those they've asked.
import avatar { Avatar }
import widgets/dialog
import widgets/relative_time { RelativeTime }
import ../../share/names { isolated }
import ../../src/asks
import ../../src/board { DateReport, KeyGuest, Outlook }
import ../../src/gathering { Answer, Ask, Reply }
import ./date_parts { slot_text }

type Shown = everything | only_replies | nothing

// While a date is fixed, requests are put aside, but what guests wrote back may still be needed.
table shown_when(is_open: Bool, outlook: Outlook) -> Shown {
  false | _       => :only_replies
  true  | :passed => :nothing
  true  | _       => :everything
}

pub view Rearranging(id: Text, date: DateReport, is_open: Bool, on.ask: KeyGuest) {
  live shown = shown_when(is_open, date.outlook)

  if @shown is :nothing { return }
  for guest in date.asked {
    ask = guest.ask else continue
    if ask.reply is some(reply) {
      <Replied guest={guest} reply={reply}/>
    } else if @shown is :everything {
      <AwaitingReply id={id} date_id={date.id} guest={guest} ask={ask}/>
    }
  }
  for guest in date.rescuers if @shown is :everything {
    if guest.ask is none or guest.ask?.reply is not none {
      <Rescuer guest={guest} on.ask={on.ask(guest)}/>
    }
  }
}

view Rescuer(guest: KeyGuest, on.ask) {
  <div class="row rescuer">
    <Avatar name={guest.name}/>
    <p class="grow">
      "Works if " <strong>{isolated(guest.name)}</strong> " rearranges. "
      <span class="muted">
        if guest.is_essential { "They're essential." } else { "They'd complete the turnout." }
      </span>
    </p>
    <button class="ask" on.click={on.ask()}>"Ask {isolated(guest.name)}"</button>
  </div>
}

view AwaitingReply(id: Text, date_id: Int, guest: KeyGuest, ask: Ask) {
  <div class="row rescuer">
    <Avatar name={guest.name}/>
    <p class="grow">
      "Waiting for " <strong>{isolated(guest.name)}</strong> " to reply "
      <span class="muted">"· " <RelativeTime at={ask.sent_at} is_past={true}/></span>
    </p>
    <button
      class="ghost"
      aria-label="Withdraw the request to {guest.name}"
      on.click={await Server.asks.withdraw(id, date_id, guest.id)}
    >
      "Withdraw"
    </button>
  </div>
}

view Replied(guest: KeyGuest, reply: Reply) {
  <div class="row rescuer">
    <Avatar name={guest.name}/>
    <p class="grow">
      <strong>{isolated(guest.name)}</strong>" {reply_text(reply, guest.answer)}"
      if not reply.note.is_blank() { " " <i>"“{reply.note}”"</i> }
    </p>
  </div>
}

// A reply is only a record, so this says if the answer that counts is now something else.
fn reply_text(reply: Reply, current: Answer?) -> Text {
  said = if reply.is_yes { "rearranged and said yes" } else { "couldn't rearrange" }
  given = if reply.is_yes { Answer.yes } else { Answer.no }
  if current == given { "{said}." } else { "{said}, but has since changed their answer." }
}

pub view AskDialog(id: Text, date: DateReport, guest: KeyGuest, on.close) {
  <dialog.Dialog aria-label="Your request" on.close={on.close()}>
    <form
      key={(date.id, guest.id)}
      on.submit={
        await Server.asks.send(id, date.id, guest.id, form)
        on.close()
      }
    >
      <h2>"Ask {isolated(guest.name)} to rearrange"</h2>
      <p class="muted">
        "They'll see that their yes would make {slot_text(date.slot)} work. No other guest sees this."
      </p>
      <label>
        "A few words (optional)"
        <textarea
          name="note"
          placeholder="It wouldn't be the same without you."
          autofocus
        ></textarea>
      </label>
      <footer>
        <button type="button" on.click={on.close()}>"Cancel"</button>
        <button class="primary">"Send the request"</button>
      </footer>
    </form>
  </dialog.Dialog>
}
