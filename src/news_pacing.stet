// When each letter goes. Without pacing, whoever kept changing their mind could flood a mailbox,
// and fill the queue.
//
// A *topic* is one kind of news about one gathering for one person. It has at most one letter in
// the queue, and one pause, which holds its latest repeat. These are all that happen to it:
//
//   News is posted       It's queued if there's no letter or pause, and otherwise it's the repeat.
//   The letter is sent   A new pause begins. It keeps a repeat that came too late for that mail.
//   It's dropped unsent  Any pause ends at once.
//   The pause ends       Its repeat, if it has one, is posted.
import error
import json { Json }
import server/backend { Tx }
import server/jobs
import ./news { Letter }
import ./state { database, State }

const pause_length = 10m

// If there's a repeat, `letter` is the latest.
data Pause { letter: Letter, ends_at: Moment, has_repeat: Bool = false }
Pause is Json { is_saved = true }

// A mail covers all that was told before it was written.
pub type Outcome = sent(written_at: Moment) | dropped

pub fn post(edit tx: Tx, letter: Letter) {
  pause = take_pause(edit tx, letter)
  if pause is none and Letters {}.count_for(tx, topic(letter)) == 0 {
    return Letters {}.add(edit tx, topic(letter), letter)
  }

  // The repeat of a letter that hasn't gone yet is kept too, in case that letter misses it.
  ends_at = pause?.ends_at else (tx.now + pause_length)
  put_pause(edit tx, Pause { letter, ends_at, has_repeat: true })
}

fn after_letter(edit _db: State, edit tx: Tx, letter: Letter, outcome: Outcome) {
  repeat = take_pause(edit tx, letter)?.letter
  match outcome {
    :sent(written_at) => put_pause(edit tx, Pause {
      has_repeat: repeat is some(latest) and latest.told_at >= written_at,
      letter: repeat else letter,
      ends_at: tx.now + pause_length,
    })

    // The repeat may have made the news true again, just after it was looked at.
    :dropped => if repeat is some(latest) { post(edit tx, latest) }
  }
}

fn after_pause(edit _db: State, edit tx: Tx, pause: Pause, _: ()) {
  if pause.has_repeat { post(edit tx, pause.letter) }
}

// ## The two queues

// A queue finds a job by its owner, which is this.
fn topic(letter: Letter) -> Text { "{letter.gathering_id} {letter.user_id} {letter.news.name}" }

data Letters {}

Letters is jobs.Queue {
  name = "news_by_topic"
  Value = Letter
}

// Gives each letter to `send` when its turn comes, until the server stops.
pub fn hand_out_letters(send: concurrent fn(Letter) -> Outcome fails error.Error) {
  Letters {}.run(database, :one_peer, job => send(job.value), after_letter)
}

data Pauses {}

Pauses is jobs.Queue {
  name = "news_pauses"
  Value = Pause
}

// Ends each pause when its time comes, until the server stops.
pub fn end_pauses() { Pauses {}.run(database, :exact, wait_out, after_pause) }

fn wait_out(job: jobs.Job<Pause>) {
  left = job.value.ends_at - Clock.now()
  if left > 0s { fail jobs.again_in(left) }
}

fn put_pause(edit tx: Tx, pause: Pause) { Pauses {}.add(edit tx, topic(pause.letter), pause) }

// Removes the pause on this letter's topic, and returns it.
fn take_pause(edit tx: Tx, letter: Letter) -> Pause? {
  // After a rollback a newer release's pause may be unreadable, which mustn't refuse the call.
  job = try (Pauses {}.first_for(tx, topic(letter)) catch _ { none })
  Pauses {}.cancel(edit tx, job)
  job.value
}
