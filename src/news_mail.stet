// How a change tells people that there's news. A mail says no more than that, since it may arrive
// late, and the gathering's screen is always right. Each letter (news.stet) waits its turn in
// news_pacing.stet, and is then written and sent by news_sending.stet.
import server/backend { Tx }
import ./gathering { Gathering, Guest }
import ./news { Letter, News }
import ./news_pacing
import ./verdict

// Nobody is told of what they did themselves.
pub fn tell(edit tx: Tx, gathering_id: Str, user_id: Str, news: News, deleted_title: Text? = none) {
  if user_id == tx.user_id { return }
  news_pacing.post(edit tx, Letter { gathering_id, user_id, news, told_at: tx.now, deleted_title })
}

pub fn tell_guests(
  edit tx: Tx,
  gathering_id: Str,
  guests: [Guest],
  news: News,
  deleted_title: Text? = none,
) {
  for guest in guests {
    if guest.seat is :joined(user_id) {
      tell(edit tx, gathering_id, user_id, news, deleted_title: deleted_title)
    }
  }
}

// Tells the organizer if a guest's change is what has stopped the fixed date from working.
pub fn tell_if_stopped_working(
  edit tx: Tx,
  gathering_id: Str,
  changed: Gathering,
  was_failing: Bool,
) {
  if not was_failing and verdict.fixed_date_fails(changed, tx.now) {
    tell(edit tx, gathering_id, changed.organizer_id, :stopped_working)
  }
}
