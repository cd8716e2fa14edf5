// Mail that brings someone back to a gathering. It only says that there's news, since it may arrive
// late, and the gathering's screen is always right.
import error
import json { Json }
import smtp
import server/backend { Tx }
import server/jobs
import server/mail
import ./access
import ./account_mail
import ./gathering { Gathering, Guest }
import ./mail_settings { Mailer }
import ./overview
import ./owing
import ./state { database, State }
import ./verdict

pub type News =
  | new_dates
  | request
  | reply
  | fixed
  | reopened
  | stopped_working
  | reminder
  | answers_overdue
  | date_works
  | place_changed
  | called_off

pub News is Json

table headline(news: News) -> Str {
  :new_dates       => "There are new dates to answer"
  :request         => "Could you rearrange?"
  :reply           => "Your request has a reply"
  :fixed           => "A date has been fixed"
  :reopened        => "The date is open again"
  :stopped_working => "The fixed date has stopped working"
  :reminder        => "The organizer is waiting for your answers"
  :answers_overdue => "The answer-by day has ended with answers missing"
  :date_works      => "A date works now"
  :place_changed   => "The place has changed"
  :called_off      => "This gathering has been called off"
}

data Letter {
  gathering_id: Text,
  user_id: Text,
  news: News,
  told_at: Moment = Moment.epoch(),
  deleted_title: Text? = none,  // for a gathering that's no longer there to be read
}

Letter is Json { is_saved = true }

// A queue finds a job by its owner, which is this. A topic has at most one letter and one pause.
fn Letter.topic(self) -> Text { "{@gathering_id} {@user_id} {@news.name}" }

data Letters {}

Letters is jobs.Queue {
  name = "news_by_topic"
  Value = Letter
}

// Each mail that goes begins a pause, and all of its repeats meanwhile are sent as one when that
// ends. Otherwise whoever kept changing their mind could flood a mailbox, and fill the queue. A
// repeat of a letter that hasn't gone yet is kept in a pause too, in case that letter misses it.
const pause_length = 10m

// If there's a repeat, `letter` is the latest.
data Pause { letter: Letter, ends_at: Moment, has_repeat: Bool = false }
Pause is Json { is_saved = true }

data Pauses {}

Pauses is jobs.Queue {
  name = "news_pauses"
  Value = Pause
}

pub fn tell(edit tx: Tx, gathering_id: Str, user_id: Str, news: News) {
  post(edit tx, Letter { gathering_id, user_id, news, told_at: tx.now })
}

pub fn tell_guests(edit tx: Tx, gathering_id: Str, guests: [Guest], news: News) {
  for guest in guests {
    if guest.seat is :joined(user_id) { tell(edit tx, gathering_id, user_id, news) }
  }
}

pub fn tell_called_off(edit tx: Tx, gathering_id: Str, deleted: Gathering) {
  for _, guest in deleted.guests {
    :joined(user_id) = guest.seat else continue
    post(edit tx, Letter {
      gathering_id,
      user_id,
      news: :called_off,
      told_at: tx.now,
      deleted_title: deleted.details.title,
    })
  }
}

// Nobody is told of what they did themselves.
fn post(edit tx: Tx, letter: Letter) {
  if letter.user_id == tx.user_id { return }
  pause = take_pause(edit tx, letter.topic())
  if pause is none and Letters {}.count_for(tx, letter.topic()) == 0 {
    return Letters {}.add(edit tx, letter.topic(), letter)
  }

  ends_at = pause?.ends_at else (tx.now + pause_length)
  Pauses {}.add(edit tx, letter.topic(), Pause { letter, ends_at, has_repeat: true })
}

fn take_pause(edit tx: Tx, topic: Str) -> Pause? {
  // After a rollback a newer release's pause may be unreadable, which mustn't refuse the call.
  job = try (Pauses {}.first_for(tx, topic) catch _ { none })
  Pauses {}.cancel(edit tx, job)
  job.value
}

// Ends each pause when its time comes, until the server stops.
pub fn end_pauses() { Pauses {}.run(database, :exact, wait_out, post_repeat) }

fn wait_out(job: jobs.Job<Pause>) {
  left = job.value.ends_at - Clock.now()
  if left > 0s { fail jobs.again_in(left) }
}

fn post_repeat(edit _db: State, edit tx: Tx, pause: Pause, _: ()) {
  if pause.has_repeat { post(edit tx, pause.letter) }
}

// Earlier releases queued letters here, by gathering, and may have left several on one topic.
data OldLetters {}

OldLetters is jobs.Queue {
  name = "news"
  Value = Letter
}

pub fn post_old_letters() { OldLetters {}.run(database, :exact, _ => (), post_together) }

// A gathering's are all posted at once, so that its repeats come as one mail.
fn post_together(edit _db: State, edit tx: Tx, letter: Letter, _: ()) {
  post(edit tx, letter)
  while OldLetters {}.first_for(tx, letter.gathering_id) is some(job) {
    OldLetters {}.cancel(edit tx, job)
    post(edit tx, job.value)
  }
}

// Sends the mail until the server stops. account_mail.stet logs what's wrong with the settings.
pub fn send_all() {
  (mailer, site_url) = account_mail.read_settings() catch _ { return }
  Letters {}.run(database, :one_peer, job => send(mailer, site_url, job.value), follow_up)
}

// A mail covers all that was told before it was written.
type Outcome = sent(written_at: Moment) | dropped

fn send(mailer: Mailer, site_url: Href, letter: Letter) -> Outcome {
  now = Clock.now()
  text = compose(site_url, letter, now) else return :dropped
  member = database.members().get(letter.user_id) else return :dropped
  if member.disabled { return :dropped }

  address =
    smtp.Address.parse_international(member.name) else fail jobs.give_up(error.other("bad address"))
  message = smtp.Mail {
    sender: smtp.Mailbox { name: "One Ask Away", address: mailer.sender },
    to: [smtp.Mailbox { name: "", address }],
    subject: headline(letter.news),
    text,
  }

  with mail.Transport = mailer.relay { jobs.require_sent(mail.try_send("", message)) }
  :sent(now)
}

fn follow_up(edit _db: State, edit tx: Tx, letter: Letter, outcome: Outcome) {
  repeat = take_pause(edit tx, letter.topic())?.letter
  match outcome {
    :sent(written_at) => Pauses {}.add(edit tx, letter.topic(), Pause {
      has_repeat: repeat is some(latest) and latest.told_at >= written_at,
      letter: repeat else letter,
      ends_at: tx.now + pause_length,
    })

    // The repeat may have made the news true again, just after it was looked at.
    :dropped => if repeat is some(latest) { post(edit tx, latest) }
  }
}

// Returns none if there's no longer anything to tell this person.
fn compose(site_url: Href, letter: Letter, now: Moment) -> Text? {
  if letter.deleted_title is some(title) { return "{title}: {headline(letter.news)}\n" }

  // They may have left by now, or the gathering may have been deleted.
  stored = try database.state().gatherings.get(letter.gathering_id)
  gathering = try access.open(stored, letter.user_id)
  if not letter.is_still_true(gathering, now) { return none }
  link: Href = "{site_url}/gatherings/{letter.gathering_id}"
  "{gathering.details.title}: {headline(letter.news)}\n\n{link}\n"
}

// A letter can wait for a pause or an outage, and be overtaken by the opposite news.
fn Letter.is_still_true(self, gathering: Gathering, now: Moment) -> Bool {
  match @news {
    :new_dates | :reply => true
    :request =>
      not overview.list_requests(gathering, access.own_place(gathering, @user_id), now).is_empty()
    :fixed => gathering.fixed_date_id is not none
    :reopened => gathering.fixed_date_id is none
    :place_changed => gathering.is_on(now)
    :called_off => false  // since it's still there
    :stopped_working => verdict.fixed_date_fails(gathering, now)
    :date_works => verdict.has_date_to_fix(gathering, now)
    :answers_overdue =>
      gathering.deadline?.next is some(:nothing) and owing.is_anything_owed(gathering, now)
    :reminder =>
      owing.reminded_to_answer(gathering, access.own_place(gathering, @user_id), now) is not none
  }
}
