// What an earlier release saved still opens.
import server/scenarios { checkpoint, kill, start, wait }
import ../account { signed_in }
import ../cast { board_of, bo_id, di_id, friday, gran_id, guest_named, meg_id, saturday }
import ../guests { NewGuest }
import ../home
import ../mailbag { mail_since }
import ../main { play_from }
import ../matching
import ../overview
import ../reminders

// The last release without reminders wrote this, in a scene that began with
// `nearly_working_supper`. For Saturday, Bo then said yes and Di declined a request, and Bo was
// asked about Friday.
const journal: [u8] = embed "before_reminders.journal"

test "an old gathering has its answers and requests, no answer-by day and nobody reminded"
    with scenarios {
  play_from([("data/state.1", journal)], () => {
    (ann, bo, since) = (signed_in("Ann"), signed_in("Bo"), checkpoint())
    [summary] = ann.send(Server.home.list()) else panic("there should be just one")
    board = board_of(ann, summary.id)
    expect board.guests.map(it => (it.answers.get(friday), it.answers.get(saturday))) == [
      (some(:could_rearrange), some(:yes)),
      (some(:yes), none),
      (some(:could_rearrange), some(:no)),
    ]
    expect board.dates[1].asked is [asked]
      and asked.id == di_id
      and asked.ask?.reply?.note == "Sorry."
    expect board.details.answer_by is none and board.guests.all(it => it.reminded_at is none)

    wait(48h)  // This scene's calls reuse the old one's idempotency keys, which have to expire.
    shown = bo.send(Server.overview.show(summary.id))
    expect shown.requests.map(it => it.note) == ["Please?"] and shown.reminded_to_answer is none
    expect mail_since(since).is_empty()
    ann.send(Server.reminders.send(summary.id, bo_id))
    expect bo.send(Server.overview.show(summary.id)).reminded_to_answer == 1
  })
}

// The last release without matching wrote this, in a scene that was just `start_party`.
const party_journal: [u8] = embed "before_matching.journal"

test "an old gathering opens as it was, and its named guests can be matched" with scenarios {
  play_from([("data/state.0", party_journal)], () => {
    oz = signed_in("Oz")
    [summary] = oz.send(Server.home.list()) else panic("there should be just one")
    board = board_of(oz, summary.id)
    expect board.guests.map(it => (it.name, it.invited_as, it.is_essential, it.answers.size)) == [
      ("Gran", ["Gran"], true, 0),
      ("Uncle Bo", ["Uncle Bo"], false, 0),
      ("Meg", [], false, 3),
      ("Al", [], false, 3),
      ("Bea", [], false, 3),
    ]
    expect board.dates.map(it => it.outlook) == [:waiting, :waiting, :waiting]

    wait(48h)  // as above
    oz.send(Server.matching.merge(summary.id, gran_id, meg_id))
    expect guest_named(oz, summary.id, "Meg").invited_as == ["Gran"]
    expect board_of(oz, summary.id).dates.map(it => it.outlook)
      == [:works, :one_ask_away, :further_off]
  })
}

// The last release that kept one match for each guest wrote this, after `start_party`. Rosa joined
// by Uncle Bo's link and was picked for Gran, and Meg was picked for Aunt Vi. Then the relay went
// down, and Oz added a date three times, 11 minutes apart.
const matched_journal: [u8] = embed "before_name_lists.journal"

test "an old gathering has each name that its guests were saved with, and can gain more"
    with scenarios {
  play_from([("data/state.1", matched_journal)], () => {
    oz = signed_in("Oz")
    [summary] = oz.send(Server.home.list()) else panic("there should be just one")
    expect board_of(oz, summary.id).guests
        .map(it => (it.name, it.invited_as, it.is_essential, it.answers.size))
      == [
        ("Rosa", ["Uncle Bo", "Gran"], true, 0),
        ("Meg", ["Aunt Vi"], false, 3),
        ("Al", [], false, 3),
        ("Bea", [], false, 3),
      ]

    wait(48h)  // as above
    oz.send(Server.guests.add(summary.id, NewGuest { name: "Vi", is_essential: false }))
    oz.send(Server.matching.merge(summary.id, guest_named(oz, summary.id, "Vi").id, meg_id))
    kill()
    start([])
    expect guest_named(oz, summary.id, "Meg").invited_as == ["Aunt Vi", "Vi"]
  })
}

test "the letters that an old release left waiting come as one mail for each guest" with scenarios {
  play_from([("data/state.1", matched_journal)], () => {
    since = checkpoint()
    wait(2h)
    for name in ["Rosa", "Meg", "Al", "Bea"] {
      expect mail_since(since).to(name).subjects() == ["There are new dates to answer"]
    }
  })
}

// The last release whose mail was all in news_mail.stet wrote this, after `fixed_supper`. Ann moved
// the supper at 10:00, which was mailed, and again 30 seconds later. Then the relay went down, and
// she deleted a fixed lunch whose one guest was Bo.
const waiting_mail_journal: [u8] = embed "waiting_mail.journal"

test "an old release's waiting letter goes once, and so do its repeats when their pause ends"
    with scenarios {
  play_from([("data/state.0", waiting_mail_journal)], () => {
    since = checkpoint()
    wait(1h + 9m)  // A scene begins at 09:00.
    expect mail_since(since).recipients() == ["Bo"]
    expect mail_since(since).texts() == ["Lunch: This gathering has been called off"]

    after_pause = checkpoint()
    wait(2h)
    expect mail_since(after_pause).recipients() == ["Bo", "Cy", "Di"]
    expect mail_since(after_pause).first_lines() == List.filled(3, "Supper: The place has changed")
  })
}
