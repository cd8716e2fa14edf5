// The first screen has any requests and reminders that are waiting for a person, and then their
// gatherings.
import icons { Icon }
import ../../share/names { isolated }
import ../../src/home { Summary }
import ./date_parts { DateLeaf, answer_by_text, zoned_slot_text }
import ./layout { Shell }
import ./reminder_card { ReminderCard }
import ./request_card { RequestCard }

view HomeScreen() at "/" in Shell {
  live mine = await Server.home.list()
  live past = @mine.filter(summary => summary.is_over)

  for summary in @mine {
    for request in summary.requests {
      <RequestCard
        id={summary.id}
        title={summary.title}
        organizer={summary.organizer}
        time_zone={summary.time_zone}
        request={request}
      />
    }
    if summary.reminded_to_answer is some(owed) {
      <ReminderCard title={summary.title} organizer={summary.organizer} owed={owed}>
        <a
          class="button answer-now"
          href="/gatherings/{summary.id}"
          aria-label="Answer now: {summary.title}"
        >
          "Answer now"
        </a>
      </ReminderCard>
    }
  }
  <header>
    <h1>"Your gatherings"</h1>
    <a class="button primary" href="/new"><Icon name={icons.plus}/>"Plan a gathering"</a>
  </header>
  if @mine.size == @past.size {
    <p class="empty">
      "Nothing is coming up. Plan a gathering, or open the invitation link that a friend has sent you."
    </p>
  } else {
    <Gatherings summaries={@mine.filter(summary => not summary.is_over)}/>
  }
  if not @past.is_empty() {
    <h2>"Past"</h2>
    <Gatherings summaries={@past}/>
  }
}

view Gatherings(summaries: List<Summary>) {
  <ul class="cards">
    for summary in summaries {
      <li>
        <a
          class="card row gathering"
          class.tone-yes={not summary.is_over}
          href="/gatherings/{summary.id}"
        >
          if summary.fixed is some(date) {
            <DateLeaf slot={date.slot}/>
          } else {
            <span class="undecided"><Icon name={icons.calendar_search}/></span>
          }
          <div class="grow">
            <h3>{isolated(summary.title)}</h3>
            <p class="muted">{byline(summary)}</p>
            if summary.answer_by is some(day) {
              <p class="muted answer-by">{answer_by_text(day, summary.time_zone)}</p>
            }
          </div>
          <div class="row badges"><Badges summary={summary}/></div>
        </a>
      </li>
    }
  </ul>
}

fn byline(summary: Summary) -> Text {
  if summary.fixed is some(date) {
    when = zoned_slot_text(date.slot, summary.time_zone)
    return if summary.place.is_blank() { when } else { "{when} · {summary.place}" }
  }

  progress = summary.progress else return "Organized by {isolated(summary.organizer)}"
  if summary.is_over { return "You're organizing" }
  "You're organizing · {progress.guests_answered} of {progress.guests} answered"
}

view Badges(summary: Summary) {
  if summary.is_over {
    if summary.fixed is none { <span class="badge">"No dates left"</span> }
  } else if summary.progress?.has_stopped_working == true {
    <span class="badge danger">"Stopped working"</span>
  } else if summary.fixed is not none {
    <span class="badge success">"Date fixed"</span>
  } else {
    if summary.progress is some(progress) {
      if progress.working > 0 {
        <span class="badge success">{progress.working.with_noun("date works", "dates work")}</span>
      }
      if progress.one_ask_away > 0 {
        <span class="badge warning">
          "{progress.one_ask_away.with_noun("is", "are")} one ask away"
        </span>
      }
    }
    if summary.unanswered > 0 {
      <span class="badge primary">"{summary.unanswered.with_noun("date", "dates")} to answer"</span>
    } else if summary.progress is none {
      <span class="badge">"You've answered"</span>
    }
  }
}
