// The day by which the organizer would like answers, and what the server does on it.
import calls
import time
import server/backend { Tx }
import server/jobs
import ./access
import ./dates
import ./gathering { Deadline, Gathering, Slot }
import ./news_mail
import ./owing
import ./reminders
import ./state { database, State }

const reminder_time = time.TimeOfDay.of(9, 0, 0)

// Call this only when the day changes. One that's already set may be over, and that's no fault.
pub fn deadline_for(gathering: Gathering, chosen: time.Date?, now: Moment) -> Deadline? {
  claim if succeeds { (result is none) == (chosen is none) }

  day = try chosen
  ends_at = dates.passing_moment(Slot { day }, gathering.time_zone)
  if ends_at <= now { fail calls.invalid("That answer-by day is already over.") }

  // Reminders go out a moment after 09:00. So if the day is then put off by one, the next have to
  // wait out that moment, or they'd all be skipped as too soon.
  nine = dates.passing_moment(Slot { day, starts: reminder_time }, gathering.time_zone)
  gap_ends = gathering.reminders.map((_, last) => last.sent_at + owing.reminder_gap)
  reminds_at = gap_ends.filter(moment => nine < moment < nine + 1m).max() else nine
  Deadline { reminds_at, ends_at, next: if now <= nine { :remind } else { :report } }
}

// Does what each day calls for when its time comes, until the server stops.
pub fn keep_days() {
  jobs.when_due(database, db => db.gatherings.times(it => it.deadline), do_what_is_due)
}

fn do_what_is_due(edit db: State, edit tx: Tx, id: Str) {
  stored = db.gatherings.get(id) else panic("a row that's due is there")
  var gathering = access.open(stored, stored.owner) else panic("its organizer can open it")
  deadline = copy (gathering.deadline else panic("only a deadline is ever due"))
  is_due = tx.user_id == "" and deadline.due_at() is some(due_at) and due_at <= tx.now
  if not is_due { panic("a step runs for no user, once its time has come") }
  if tx.now >= deadline.ends_at {
    gathering.deadline = Deadline { ..deadline, next: :nothing }
    if owing.is_anything_owed(gathering, tx.now) {
      news_mail.tell(edit tx, id, gathering.organizer_id, :answers_overdue)
    }
  } else {
    reminded = reminders.record_all(edit gathering, tx.now)
    gathering.deadline = Deadline { ..deadline, next: :report }
    news_mail.tell_guests(edit tx, id, reminded, :reminder)
  }

  db.save(id, gathering)
}
