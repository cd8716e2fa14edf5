// One gathering, for its guests and its organizer.
import icons { Icon }
import router
import widgets/dialog
import ../../share/names { isolated }
import ../../src/invitations
import ../../src/overview { Overview }
import ./answer_sheet { AnswerSheet }
import ./date_parts { answer_by_text, foreign_zone_text }
import ./fixed_banner { FixedBanner }
import ./layout { Shell }
import ./organizer_menu { OrganizerMenu }
import ./organizer_tabs { OrganizerTabs, Section }
import ./reminder_card { ReminderCard }
import ./request_card { RequestCard }

view GatheringScreen(id: Text, edit section: Section = :dates) at "/gatherings/{id}" in Shell {
  live shown = await Server.overview.show(id)

  <title>{@shown.title}</title>
  <header>
    <Heading shown={@shown}/>
    if @shown.board is some(board) {
      <OrganizerMenu
        id={id}
        details={board.details}
        time_zone={@shown.time_zone}
        fixed_date_id={@shown.fixed?.id}
        mails_guests={@shown.fixed?.has_passed == false}
      />
    }
  </header>
  for request in @shown.requests {
    <RequestCard
      id={id}
      title={@shown.title}
      organizer={@shown.organizer}
      time_zone={@shown.time_zone}
      request={request}
    />
  }
  if @shown.reminded_to_answer is some(owed) {
    <ReminderCard title={@shown.title} organizer={@shown.organizer} owed={owed}></ReminderCard>
  }
  if @shown.fixed is some(date) { <FixedBanner id={id} shown={@shown} date={date}/> }
  if @shown.board is some(board) {
    <OrganizerTabs id={id} shown={@shown} board={board} section={edit @section}/>
  } else {
    if @shown.fixed is none { <AnswerSheet id={id} dates={@shown.dates}/> }
    <LeaveButton id={id}/>
  }
}

view Heading(shown: Overview) {
  live has_times = shown.dates.any(date => date.slot.starts is not none)

  <div class="stack grow heading">
    <a class="back" href="/"><Icon name={icons.arrow_left}/>"Your gatherings"</a>
    <h1>{isolated(shown.title)}</h1>
    <p class="facts muted">
      <span><Icon name={icons.user}/>"Organized by {isolated(shown.organizer)}"</span>
      if not shown.place.is_blank() { <span><Icon name={icons.map_pin}/>{shown.place}</span> }
      if shown.answer_by is some(day) {
        <span class="answer-by">
          <Icon name={icons.alarm_clock}/>{answer_by_text(day, shown.time_zone)}
        </span>
      }
      if @has_times and foreign_zone_text(shown.time_zone) is some(zone) {
        <span><Icon name={icons.globe}/>{zone}</span>
      }
    </p>
    if not shown.note.is_blank() { <p class="note">{shown.note}</p> }
  </div>
}

view LeaveButton(id: Text) {
  action leave() {
    skip if running

    detail = "Your answers will be erased, and the organizer will see that you've left."
    if await dialog.confirm(
      "Leave this gathering?",
      detail,
      accept: "Leave",
      is_destructive: true,
    ) {
      await Server.invitations.leave(id)
      router.replace("/")
    }
  }

  <p><button class="link" on.click={leave()}>"Leave this gathering"</button></p>
}
