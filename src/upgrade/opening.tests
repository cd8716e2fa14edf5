// What an earlier release saved still opens.
import server/scenarios { checkpoint, wait }
import ../account { signed_in }
import ../cast { board_of, bo_id, di_id, friday, saturday }
import ../home
import ../main { play_from }
import ../overview
import ../reminders

// The last release without reminders wrote this, in a scene that began with
// `nearly_working_supper`. For Saturday, Bo then said yes and Di declined a request, and Bo was
// asked about Friday.
const journal: [u8] = embed "before_reminders.journal"

test "an old gathering has its answers and requests, no answer-by day and nobody reminded"
    with scenarios {
  play_from([("data/state.1", journal)], () => {
    (ann, bo, since) = (signed_in("Ann"), signed_in("Bo"), checkpoint())
    [summary] = ann.send(Server.home.list()) else panic("there should be just one")
    board = board_of(ann, summary.id)
    expect board.guests.map(it => (it.answers.get(friday), it.answers.get(saturday))) == [
      (some(:could_rearrange), some(:yes)),
      (some(:yes), none),
      (some(:could_rearrange), some(:no)),
    ]
    expect board.dates[1].asked is [asked]
      and asked.id == di_id
      and asked.ask?.reply?.note == "Sorry."
    expect board.details.answer_by is none and board.guests.all(it => it.reminded_at is none)

    wait(48h)  // This scene's calls reuse the old one's idempotency keys, which have to expire.
    shown = bo.send(Server.overview.show(summary.id))
    expect shown.requests.map(it => it.note) == ["Please?"] and shown.reminded_to_answer is none
    expect since.outgoing_calls("MAIL").is_empty()
    ann.send(Server.reminders.send(summary.id, bo_id))
    expect bo.send(Server.overview.show(summary.id)).reminded_to_answer == 1
  })
}
