// The organizer's dates, in groups by how close each is to working.
import drafts
import editing { Draft }
import icons { Icon }
import widgets/dialog
import ../../src/board { Board, DateReport, GuestReport, KeyGuest, Outlook }
import ../../src/dates
import ../../src/fixing
import ../../src/gathering { Slot }
import ./awaited_guests { AwaitedGuests }
import ./date_card { DateCard }
import ./date_parts { slot_text }
import ./date_picker { DatePicker }
import ./rearranging { AskDialog, Rearranging }

table heading(outlook: Outlook) -> Str {
  :works        => "Works now"
  :one_ask_away => "One ask away"
  :waiting      => "Waiting on answers"
  :further_off  => "Further off"
  :passed       => "Passed"
}

// A group with none of these is left out while it's empty.
table empty_text(outlook: Outlook) -> Str? {
  :works        => "No date works yet."
  :one_ask_away => "No date needs just one person to rearrange."
  else          => none
}

pub view DateBoard(
  id: Text,
  board: Board,
  time_zone: Text,
  is_open: Bool,
  guest_actions: view(GuestReport),
) {
  var is_adding = false

  // These dialogs aren't in the card, which moves to another group if an answer changes meanwhile.
  // They have to outlast that, so that the organizer is told why they've been refused.
  var asking: (DateReport, KeyGuest)? = none
  var confirming: DateReport? = none

  if not is_open {
    <p class="muted">"To pick another date or ask someone to rearrange, reopen the choice."</p>
  }
  for outlook in Outlook.all key outlook {
    group = board.dates.filter(date => date.outlook == outlook)
    if group.is_empty() and (empty_text(outlook) is none or not is_open) { continue }
    <div class="group {outlook.name}">
      <h2>{heading(outlook)}</h2>
      if group.is_empty() {
        <p class="nothing muted">{empty_text(outlook) else ""}</p>
      } else {
        <ul class="cards">
          for date in group {
            <DateCard
              id={id}
              date={date}
              min_turnout={board.details.min_turnout}
              is_open={is_open}
              on.fix={@confirming = date}
            >
              if date.outlook is :waiting {
                <AwaitedGuests date={date} guests={board.guests} actions={guest_actions}/>
              }
              <Rearranging id={id} date={date} is_open={is_open} on.ask={@asking = (date, value)}/>
            </DateCard>
          }
        </ul>
      }
    </div>
  }
  if is_open {
    <p><button on.click={@is_adding = true}><Icon name={icons.plus}/>"Add dates"</button></p>
  }
  if @asking is some((date, guest)) {
    <AskDialog id={id} date={date} guest={guest} on.close={@asking = none}/>
  }
  if @confirming is some(date) {
    <FixDialog id={id} date={date} on.close={@confirming = none}/>
  }
  if @is_adding {
    <NewDatesDialog id={id} time_zone={time_zone} on.close={@is_adding = false}/>
  }
}

view FixDialog(id: Text, date: DateReport, on.close) {
  <dialog.Dialog aria-label="Fix the date" on.close={on.close()}>
    <form
      on.submit={
        await Server.fixing.fix(id, date.id)
        on.close()
      }
    >
      <h2>"Fix {slot_text(date.slot)}?"</h2>
      <p class="muted">"Everyone will see it. You can reopen the choice later."</p>
      <footer>
        <button type="button" on.click={on.close()}>"Cancel"</button>
        <button class="primary">"Fix it"</button>
      </footer>
    </form>
  </dialog.Dialog>
}

view NewDatesDialog(id: Text, time_zone: Text, on.close) {
  var slots = Draft<List<Slot>>.blank()

  <dialog.Dialog aria-label="More dates" class="roomy" on.close={on.close()}>
    <form
      edits={edit @slots}
      key={id}
      on.submit={
        await Server.dates.add(id, form)
        on.close()
      }
    >
      <h2>"Which other dates are possible?"</h2>
      <DatePicker slots={edit @slots} time_zone={time_zone}/>
      <drafts.Autosave name="more dates"/>
      <footer>
        <button
          type="button"
          on.click={
            form.reset()
            on.close()
          }
        >
          "Cancel"
        </button>
        <button class="primary">"Add these dates"</button>
      </footer>
    </form>
  </dialog.Dialog>
}
