// The fixed date, for everyone to read.
import browser
import icons { Icon }
import locale
import widgets/dialog
import ../../share/calendar_file { Event, Start }
import ../../share/names { isolated }
import ../../src/board { Board }
import ../../src/fixing
import ../../src/overview { ListedDate, Overview }
import ./answer_sheet { AnswerButtons }
import ./date_card { obstacles_text }
import ./date_parts { DateLeaf, slot_text }

pub view FixedBanner(id: Text, shown: Overview, date: ListedDate) {
  <div class="card stack fixed tone-yes">
    <div class="row">
      <DateLeaf slot={date.slot}/>
      <div class="grow">
        <p class="eyebrow">
          if date.has_passed { "The date was" } else { "The date is fixed" }
        </p>
        <h2>{slot_text(date.slot)}</h2>
      </div>
      if not date.has_passed {
        <button class="primary" on.click={download_event(id, shown, date)}>
          <Icon name={icons.calendar_plus}/>"Add to my calendar"
        </button>
      }
    </div>
    <p class="coming">
      if date.coming.is_empty() {
        "Nobody is saying yes."
      } else {
        <strong>"{date.coming.size} said yes: "</strong>
        {locale.list(date.coming.map(isolated))}
      }
    </p>
    if shown.board is some(board) { <Reopening id={id} board={board} date_id={date.id}/> }
  </div>
  if shown.is_guest and not date.has_passed {
    <div class="card row">
      <div class="grow">
        <h3>"Your answer"</h3>
        <p class="muted">"If your plans change, say so here."</p>
      </div>
      <AnswerButtons id={id} date={date}/>
    </div>
  }
}

fn download_event(id: Str, shown: Overview, date: ListedDate) {
  start: Start = if date.starts_at is some(moment) { :at(moment) } else { :all_day(date.slot.day) }
  entry = Event { id, title: shown.title, place: shown.place, note: shown.note, start }
  Files.download(File([calendar_file.write(entry, Clock.now())], "{shown.title}.ics"))
}

view Reopening(id: Text, board: Board, date_id: Int) {
  live report = board.dates.first_where(date => date.id == date_id)

  action reopen(seen_id: Int) {
    skip if running

    detail = "Guests will see that the date is no longer fixed. All answers are kept."
    if await dialog.confirm("Reopen the choice?", detail, accept: "Reopen") {
      await Server.fixing.reopen(id, seen_id)
    }
  }

  if @report is some(date) and date.outlook is :one_ask_away | :further_off {
    <p class="alert warning" role="alert">
      "This date has stopped working. {obstacles_text(date, board.details.min_turnout)}"
    </p>
  }
  <p><button class="link" on.click={reopen(date_id)}>"Reopen the choice"</button></p>
}
