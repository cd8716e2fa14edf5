// How one date stands, and what the organizer can do about it.
import icons { Icon }
import locale
import widgets/dialog
import ../../share/names { isolated }
import ../../src/board { DateReport, KeyGuest, Outlook }
import ../../src/dates
import ./date_parts { DateLeaf, slot_text }

table tone(outlook: Outlook) -> Literal {
  :works                              => "tone-yes"
  :one_ask_away                       => "tone-could_rearrange"
  :waiting or :further_off or :passed => "tone-quiet"
}

// The children are the card's foot.
pub view DateCard(
  id: Text,
  date: DateReport,
  min_turnout: Int,
  is_open: Bool,
  children: view(),
  on.fix,
) {
  live when = slot_text(date.slot)

  action remove() {
    skip if running

    detail = "Everyone's answers for it will be erased."
    if await dialog.confirm("Remove {@when}?", detail, accept: "Remove", is_destructive: true) {
      await Server.dates.remove(id, date.id)
    }
  }

  <li class="card date {tone(date.outlook)}">
    <div class="row summary">
      <DateLeaf slot={date.slot}/>
      <div class="grow">
        <h3>{@when}</h3>
        <p class="tally muted">
          <TurnoutDots turnout={date.turnout} needed={min_turnout}/>
          {tally_text(date, min_turnout)}
        </p>
        if date.outlook is :further_off {
          <p class="obstacles">{obstacles_text(date, min_turnout)}</p>
        }
      </div>
      if is_open and date.outlook is :works {
        <button class="primary" aria-label="Fix this date: {@when}" on.click={on.fix()}>
          "Fix this date"
        </button>
      }
      if is_open {
        <button class="ghost icon small remove" aria-label="Remove {@when}" on.click={remove()}>
          <Icon name={icons.x}/>
        </button>
      }
    </div>
    children()
  </li>
}

// A filled dot for each yes, and a hollow one for each that's still needed.
view TurnoutDots(turnout: Int, needed: Int) {
  <span class="dots" aria-hidden="true">
    for position in 0..max(turnout, needed) { <i class.filled={position < turnout}></i> }
  </span>
}

fn tally_text(date: DateReport, min_turnout: Int) -> Text {
  var text: Text = "{date.turnout} yes, {min_turnout} needed"
  if date.offers > 0 { text += " · {date.offers} could rearrange" }
  if date.unanswered > 0 { text += " · {date.unanswered} yet to answer" }
  text
}

// Says all that a date lacks. Each missing essential guest would add to its turnout too.
pub fn obstacles_text(date: DateReport, min_turnout: Int) -> Text {
  var needs = date.missing_essentials.map(describe)
  others = min_turnout - date.turnout - needs.size
  if others > 0 { needs.push(others.with_noun("more guest", "more guests")) }
  "Needs a yes from {locale.list(needs)}."
}

fn describe(guest: KeyGuest) -> Text {
  name = isolated(guest.name)
  match guest.answer {
    none if guest.has_left => "{name} (has left)"
    none => "{name} (no answer yet)"
    some(:could_rearrange) => "{name} (could rearrange)"
    some(answer) => "{name} (said {answer.name})"
  }
}
