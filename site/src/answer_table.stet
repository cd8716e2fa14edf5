// Everyone's answers at a glance, for the organizer.
import fields
import icons { Icon }
import locale
import extra/data_table
import ../../share/names { isolated }
import ../../src/board { Board }
import ../../src/gathering { Answer, Slot }
import ./answer_parts { AnswerIcon, answer_label }

data Row { guest_id: Int, name: Text, is_essential: Bool }
Row is fields.Fields

pub view AnswerTable(board: Board) {
  live rows = board.guests.map(guest => Row {
    guest_id: guest.id,
    name: guest.name,
    is_essential: guest.is_essential,
  })

  // Each date's column is named by the date's id.
  live columns = [data_table.column("name", "Guest", width: 170)] + board.dates.map(
    date => data_table.column("{date.id}", heading(date.slot), width: 110, has_data: false)
  )
  live grid = data_table.table(@rows, row => "{row.guest_id}", @columns, is_paged: false)

  <div class="row legend muted" aria-hidden="true">
    for answer in Answer.all key answer {
      <span><AnswerChip given={answer}/>{answer_label(answer)}</span>
    }
    <span><AnswerChip given={none}/>"No answer"</span>
  </div>
  <data_table.Table
    table={@grid}
    label="Everyone's answers"
    empty="Nobody is on the list yet."
    cards={false}
    class="pin-first grid"
  >
    view cell(row, field) {
      if field.to_int() is some(date_id) {
        <AnswerChip given={answer_of(board, row.guest_id, date_id)}/>
      } else {
        if row.is_essential {
          <span class="star" role="img" aria-label="essential"><Icon name={icons.star}/></span>
        }
        {isolated(row.name)}
      }
    }
  </data_table.Table>
}

fn heading(slot: Slot) -> Text {
  day: Text = "{locale.date(slot.day, :short_weekday)}, {locale.date(slot.day, :month_and_day)}"
  if slot.starts is some(starts) { "{day}\n{locale.time(starts)}" } else { day }
}

fn answer_of(board: Board, guest_id: Int, date_id: Int) -> Answer? {
  (try board.guests.first_where(guest => guest.id == guest_id)).answers.get(date_id)
}

view AnswerChip(given: Answer?) {
  if given is some(answer) {
    <span class="answer tone-{answer.name}">
      <AnswerIcon answer={answer}/><span class="sr-only">{answer_label(answer)}</span>
    </span>
  } else {
    <span class="answer missing"><span class="sr-only">"No answer"</span></span>
  }
}
