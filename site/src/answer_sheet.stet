// Where a guest answers for each date.
import locale
import ../../share/names { isolated }
import ../../src/answers
import ../../src/gathering { Answer }
import ../../src/overview { ListedDate }
import ./answer_parts { AnswerIcon, answer_label }
import ./date_parts { DateLeaf, slot_text }

pub view AnswerSheet(id: Text, dates: List<ListedDate>) {
  live upcoming = dates.filter(date => not date.has_passed)
  live unanswered = @upcoming.count(date => date.my_answer is none)

  <div class="stack">
    <div class="row">
      <h2 class="grow">"When can you come?"</h2>
      if @unanswered > 0 {
        <span class="badge primary" role="status">
          "{@unanswered.with_noun("date", "dates")} to answer"
        </span>
      } else if not @upcoming.is_empty() {
        <span class="badge success" role="status">"All answered"</span>
      }
    </div>
    <p class="muted">
      "“Could rearrange” never counts as a yes. It lets the organizer ask you, if you're the one person who could make that date work."
    </p>
    if @upcoming.is_empty() {
      <p class="empty">"There are no upcoming dates to choose from."</p>
    }
    <ul class="cards sheet">
      for date in @upcoming {
        <li class="card row">
          <DateLeaf slot={date.slot}/>
          <div class="grow">
            <h3>{slot_text(date.slot)}</h3>
            <p class="muted">{yes_text(date.coming.map(isolated))}</p>
          </div>
          <AnswerButtons id={id} date={date}/>
        </li>
      }
    </ul>
  </div>
}

fn yes_text(names: [Text]) -> Text {
  match names.size {
    0 => "Nobody has said yes yet"
    1..=4 => "Yes from {locale.list(names)}"
    else => "Yes from {names[..3].join(", ")}, and {names.size - 3} others"
  }
}

// A press shows at once, and goes back if the server refuses it.
pub view AnswerButtons(id: Text, date: ListedDate) {
  live saving = Server.answers.set.pending.last_where(
    call => call.args.id == id and call.args.date_id == date.id
  )
  live chosen = if @saving is some(call) { some(call.args.answer) } else { date.my_answer }

  <div class="answers" role="group" aria-label="Your answer">
    for answer in Answer.all key answer {
      <button
        class="tone-{answer.name}"
        aria-label="{answer_label(answer)}: {slot_text(date.slot)}"
        aria-pressed={@chosen == answer}
        on.click={Server.answers.set(id, date.id, answer)}
      >
        <AnswerIcon answer={answer}/>
        {answer_label(answer)}
      </button>
    }
  </div>
}
