// The parts of a gathering's screen that are only for its organizer.
import widgets/tabs
import ../../src/board { Board, GuestReport }
import ../../src/overview { Overview }
import ./answer_sheet { AnswerSheet }
import ./answer_table { AnswerTable }
import ./date_board { DateBoard }
import ./guest_actions { GuestActions }
import ./guest_list { GuestList }
import ./match_dialog { MatchDialog }

pub table Section | label: Str {
  dates           | "Dates"
  guests          | "Guests"
  answers         | "Answers"
  mine            | "My answers"
}

pub view OrganizerTabs(id: Text, shown: Overview, board: Board, edit section: Section) {
  live is_answering = shown.is_guest and shown.fixed is none
  live unanswered = shown.dates.count(date => not date.has_passed and date.my_answer is none)
  live offered = Section.all.filter(it => it is not :mine or @is_answering)
  live current = if @offered.has(@section) { @section } else { Section.dates }

  // The dialog has to outlast the row or the card that opened it, which any change can take away.
  var matching: GuestReport? = none
  live offers_match = board.guests.any(guest => guest.can_be_picked)

  <tabs.Tabs
    id="sections"
    aria-label="Sections"
    items={@offered}
    selected={@current}
    on.select={@section = value}
  >
    view label(item) {
      {item.label}
      if item is :mine and @unanswered > 0 { <span class="badge primary">"{@unanswered}"</span> }
    }
  </tabs.Tabs>
  <tabs.Panel id="sections" class="stack">
    match @current {
      :dates => <DateBoard
        id={id}
        board={board}
        time_zone={shown.time_zone}
        is_open={shown.fixed is none}
      >
        view guest_actions(guest) {
          <GuestActions
            id={id}
            guest={guest}
            offers_match={@offers_match}
            on.start_match={@matching = guest}
          />
        }
      </DateBoard>
      :guests => <GuestList id={id} board={board} is_on_list={shown.is_guest}>
        view guest_actions(guest) {
          <GuestActions
            id={id}
            guest={guest}
            offers_match={@offers_match}
            on.start_match={@matching = guest}
          />
        }
      </GuestList>
      :answers => <AnswerTable board={board}/>
      :mine => <AnswerSheet id={id} dates={shown.dates}/>
    }
  </tabs.Panel>
  if @matching is some(named) {
    <MatchDialog id={id} named={named} guests={board.guests} on.close={@matching = none}/>
  }
}
