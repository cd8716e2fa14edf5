// Earlier releases queued their letters by gathering, and may have left several on one topic. This
// posts those again, so that they're paced like any others.
import server/backend { Tx }
import server/jobs
import ./news { Letter }
import ./news_pacing
import ./state { database, State }

data OldLetters {}

OldLetters is jobs.Queue {
  name = "news"
  Value = Letter
}

pub fn drain() { OldLetters {}.run(database, :exact, _ => (), post_together) }

// A gathering's are all posted at once, so that its repeats come as one mail.
fn post_together(edit _db: State, edit tx: Tx, letter: Letter, _: ()) {
  news_pacing.post(edit tx, letter)
  while OldLetters {}.first_for(tx, letter.gathering_id) is some(job) {
    OldLetters {}.cancel(edit tx, job)
    news_pacing.post(edit tx, job.value)
  }
}
