// A guest's own answers.
import server/backend { Tx }
import ./access
import ./dates
import ./effects { changes_only, is_upcoming, with_reply }
import ./gathering { Answer }
import ./news_mail
import ./state { State }
import ./verdict

// There's no way to say whose answer this is. It's always the caller's.
export mutation set(edit db: State, edit tx: Tx, id: Text, date_id: Int, answer: Answer) {
  claim succeeds
    == ((old db).saved(id) is some(was)
      and access.own_place(was, tx.user_id) is not none
      and is_upcoming(was, date_id, tx.now)
      and (was.fixed_date_id is none or was.fixed_date_id == date_id))
  claim if succeeds {
    db.has_edit(old db, id, (was, saved) => {
      access.own_place(was, tx.user_id) is some(own_id)
        and saved.answer(own_id, date_id) == answer
        and changes_only(was, saved, own_id, date_id)
        and saved.ask(own_id, date_id) == match answer {
          :could_rearrange => was.ask(own_id, date_id)
          :yes | :no => with_reply(was.ask(own_id, date_id), answer is :yes, "", tx.now)
        }
    })
  }

  var (gathering, guest_id) = access.as_guest(db, tx.user_id, id)
  if gathering.fixed_date_id != date_id { dates.check_none_fixed(gathering) }
  dates.check_upcoming(gathering, date_id, tx.now)
  was_failing = verdict.fixed_date_fails(gathering, tx.now)
  had_date = verdict.has_date_to_fix(gathering, tx.now)
  is_reply = gathering.guests[guest_id].give_answer(date_id, answer, "", tx.now)
  if is_reply {
    news_mail.tell(edit tx, id, gathering.organizer_id, :reply)
  } else if not had_date and verdict.has_date_to_fix(gathering, tx.now) {
    news_mail.tell(edit tx, id, gathering.organizer_id, :date_works)
  }

  news_mail.tell_if_stopped_working(edit tx, id, gathering, was_failing)
  db.save(id, gathering)
}
