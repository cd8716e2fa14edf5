// Mail that brings someone back to a gathering. It only says that there's news, since it may arrive
// late, and the gathering's screen is always right.
import error
import json { Json }
import smtp
import server/backend { Tx }
import server/jobs
import server/mail
import ./access
import ./account_mail
import ./gathering { Gathering, Guest }
import ./mail_settings { Mailer }
import ./overview
import ./owing
import ./state { database, State }
import ./verdict

pub type News =
  | new_dates
  | request
  | reply
  | fixed
  | reopened
  | stopped_working
  | reminder
  | answers_overdue
  | date_works
  | place_changed
  | called_off

pub News is Json

table headline(news: News) -> Str {
  :new_dates       => "There are new dates to answer"
  :request         => "Could you rearrange?"
  :reply           => "Your request has a reply"
  :fixed           => "A date has been fixed"
  :reopened        => "The date is open again"
  :stopped_working => "The fixed date has stopped working"
  :reminder        => "The organizer is waiting for your answers"
  :answers_overdue => "The answer-by day has ended with answers missing"
  :date_works      => "A date works now"
  :place_changed   => "The place has changed"
  :called_off      => "This gathering has been called off"
}

data Letter {
  gathering_id: Text,
  user_id: Text,
  news: News,
  deleted_title: Text? = none,  // for a gathering that's no longer there to be read
}

Letter is Json { is_saved = true }

data Letters {}

Letters is jobs.Queue {
  name = "news"
  Value = Letter
}

// Each letter begins a pause, and all of its repeats meanwhile are sent as one when that ends.
// Otherwise whoever kept changing their mind could flood a mailbox, and fill the queue.
const pause_length = 10m

data Pause { letter: Letter, ends_at: Moment, has_repeat: Bool = false }
Pause is Json { is_saved = true }

data Pauses {}

Pauses is jobs.Queue {
  name = "news_pauses"
  Value = Pause
}

// A queue finds a job by its owner, so this owns the letter's pause.
fn Letter.topic(self) -> Text { "{@gathering_id} {@user_id} {@news.name}" }

pub fn tell(edit tx: Tx, gathering_id: Str, user_id: Str, news: News) {
  enqueue(edit tx, Letter { gathering_id, user_id, news })
}

pub fn tell_guests(edit tx: Tx, gathering_id: Str, guests: [Guest], news: News) {
  for guest in guests {
    if guest.seat is :joined(user_id) { tell(edit tx, gathering_id, user_id, news) }
  }
}

pub fn tell_called_off(edit tx: Tx, gathering_id: Str, deleted: Gathering) {
  for _, guest in deleted.guests {
    :joined(user_id) = guest.seat else continue
    enqueue(edit tx, Letter {
      gathering_id,
      user_id,
      news: :called_off,
      deleted_title: deleted.details.title,
    })
  }
}

// Nobody is told of what they did themselves.
fn enqueue(edit tx: Tx, letter: Letter) {
  if letter.user_id == tx.user_id { return }

  // After a rollback a newer release's pause may be unreadable, which mustn't refuse the call.
  found = Pauses {}.first_for(tx, letter.topic()) catch _ { none }
  pause = found else return post(edit tx, letter)
  if not pause.value.has_repeat {
    Pauses {}.cancel(edit tx, pause)
    Pauses {}.add(edit tx, letter.topic(), Pause { ..pause.value, has_repeat: true })
  }
}

fn post(edit tx: Tx, letter: Letter) {
  Letters {}.add(edit tx, letter.gathering_id, letter)
  Pauses {}.add(edit tx, letter.topic(), Pause { letter, ends_at: tx.now + pause_length })
}

// Ends each pause when its time comes, until the server stops.
pub fn end_pauses() { Pauses {}.run(database, :exact, wait_out, post_repeat) }

fn wait_out(job: jobs.Job<Pause>) {
  left = job.value.ends_at - Clock.now()
  if left > 0s { fail jobs.again_in(left) }
}

fn post_repeat(edit _db: State, edit tx: Tx, pause: Pause, _: ()) {
  if pause.has_repeat { post(edit tx, pause.letter) }
}

// Sends the mail until the server stops. account_mail.stet logs what's wrong with the settings.
pub fn send_all() {
  (mailer, site_url) = account_mail.read_settings() catch _ { return }
  Letters {}.run_calls(database, :one_peer, job => send(mailer, site_url, job.value, job.added_at))
}

fn send(mailer: Mailer, site_url: Href, letter: Letter, posted_at: Moment) {
  text = compose(site_url, letter, posted_at) else return
  member = database.members().get(letter.user_id) else return
  if member.disabled { return }

  address =
    smtp.Address.parse_international(member.name) else fail jobs.give_up(error.other("bad address"))
  message = smtp.Mail {
    sender: smtp.Mailbox { name: "One Ask Away", address: mailer.sender },
    to: [smtp.Mailbox { name: "", address }],
    subject: headline(letter.news),
    text,
  }

  with mail.Transport = mailer.relay { jobs.require_sent(mail.try_send("", message)) }
}

// Returns none if there's no longer anything to tell this person.
fn compose(site_url: Href, letter: Letter, posted_at: Moment) -> Text? {
  if letter.deleted_title is some(title) { return "{title}: {headline(letter.news)}\n" }

  // They may have left by now, or the gathering may have been deleted.
  stored = try database.state().gatherings.get(letter.gathering_id)
  gathering = try access.open(stored, letter.user_id)
  if not letter.is_still_true(gathering, posted_at, Clock.now()) { return none }
  link: Href = "{site_url}/gatherings/{letter.gathering_id}"
  "{gathering.details.title}: {headline(letter.news)}\n\n{link}\n"
}

// A letter can wait for a pause or an outage, and be overtaken by the opposite news.
fn Letter.is_still_true(self, gathering: Gathering, posted_at: Moment, now: Moment) -> Bool {
  match @news {
    :new_dates | :reply => true
    :request =>
      not overview.list_requests(gathering, access.own_place(gathering, @user_id), now).is_empty()
    :fixed => gathering.fixed_date_id is not none
    :reopened => gathering.fixed_date_id is none
    :place_changed => gathering.is_on(now)
    :called_off => false  // since it's still there
    :stopped_working => verdict.fixed_date_fails(gathering, now)
    :date_works => verdict.has_date_to_fix(gathering, now)
    :answers_overdue =>
      gathering.deadline?.next is some(:nothing) and owing.is_anything_owed(gathering, now)

    // If they've been reminded again since, that has a letter of its own.
    :reminder => gathering.reminders.get(@user_id) is some(last)
      and last.sent_at <= posted_at
      and owing.reminded_to_answer(gathering, access.own_place(gathering, @user_id), now)
        is not none
  }
}
