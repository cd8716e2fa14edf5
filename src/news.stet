// What news there is to mail, how it's worded, and whether it still holds.
import json { Json }
import ./access
import ./gathering { Gathering }
import ./overview
import ./owing
import ./verdict

pub type News =
  | new_dates
  | request
  | reply
  | fixed
  | reopened
  | stopped_working
  | reminder
  | answers_overdue
  | date_works
  | place_changed
  | called_off

pub News is Json

pub table News.headline(self) -> Str {
  :new_dates       => "There are new dates to answer"
  :request         => "Could you rearrange?"
  :reply           => "Your request has a reply"
  :fixed           => "A date has been fixed"
  :reopened        => "The date is open again"
  :stopped_working => "The fixed date has stopped working"
  :reminder        => "The organizer is waiting for your answers"
  :answers_overdue => "The answer-by day has ended with answers missing"
  :date_works      => "A date works now"
  :place_changed   => "The place has changed"
  :called_off      => "This gathering has been called off"
}

// One piece of news for one person, as it's saved until it's mailed.
pub data Letter {
  gathering_id: Text,
  user_id: Text,
  news: News,

  // An earlier release's letters don't say when. They're older than any mail that's written now, so
  // with the epoch the next mail covers them.
  told_at: Moment = Moment.epoch(),
  deleted_title: Text? = none,  // for a gathering that's no longer there to be read
}

pub Letter is Json { is_saved = true }

// A letter can wait for a pause or an outage, and be overtaken by the opposite news. `current` is
// none if the gathering has been deleted, or this person is no longer part of it.
pub fn Letter.still_holds(self, current: Gathering?, now: Moment) -> Bool {
  match (@news, current) {
    (:called_off, _) => true
    (_, none) => false
    (:new_dates | :reply, some(_)) => true
    (:request, some(gathering)) =>
      not overview.list_requests(gathering, access.own_place(gathering, @user_id), now).is_empty()
    (:fixed, some(gathering)) => gathering.fixed_date_id is not none
    (:reopened, some(gathering)) => gathering.fixed_date_id is none
    (:place_changed, some(gathering)) => gathering.is_on(now)
    (:stopped_working, some(gathering)) => verdict.fixed_date_fails(gathering, now)
    (:date_works, some(gathering)) => verdict.has_date_to_fix(gathering, now)
    (:answers_overdue, some(gathering)) =>
      gathering.deadline?.next is some(:nothing) and owing.is_anything_owed(gathering, now)
    (:reminder, some(gathering)) =>
      owing.reminded_to_answer(gathering, access.own_place(gathering, @user_id), now) is not none
  }
}
