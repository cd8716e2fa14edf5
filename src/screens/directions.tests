// A name changes the direction of nothing but itself. test/directions.sh tries that in Chromium.
import test_tabs { BrowserTab, css }
import server/scenarios { wait }
import ../account { joined, joined_as, signed_in }
import ../answers
import ../asks
import ../cast { board_of, friday, joining_by_group_link, refusal, saturday, supper_plan }
import ../fixing
import ../gathering { Answer, Details }
import ../gatherings { Plan }
import ../guests { NewGuest }
import ../invitations
import ../main { play }
import ../matching
import ../reminders

with scenarios, test_tabs

table Piece     | text: Str {
  override      | "\u{202e}"
  embedding     | "\u{202b}"
  end_embedding | "\u{202c}"
  isolate       | "\u{2067}"
  end_isolate   | "\u{2069}"
  mark          | "\u{200f}"
  hebrew        | "ש"
  arabic        | "م"
  arabic_digit  | "٣"
  adlam         | "\u{1e900}"
  end_paragraph | "\u{85}"
  punctuation   | "!"
}

// The part of Unicode's bidirectional algorithm that matters here: only an isolate keeps a piece
// from acting on its neighbors, and none of the page's own words may be inside one. A name's only
// Latin letter is Q.
fn expect_contained(text: Str) {
  var depth = 0
  for char in text.chars {
    match char {
      '\u{2066}'..='\u{2068}' => depth += 1
      '\u{2069}' => depth = max(0, depth - 1)
      '\u{85}' => depth = 0
      'a'..='z' => expect depth == 0
      else => if Piece.all.any(it => it is not :punctuation and it.text == "{char}") {
        expect depth > 0
      }
    }
  }

  expect depth == 0 and text.contains("Q")
}

// Takes each step, and reads the whole screen before and after.
fn look(tab: BrowserTab, steps: [Text] = []) {
  expect_contained(tab.texts(css("body"))[0])
  for step in steps {
    tab.click(step)
    expect_contained(tab.texts(css("body"))[0])
  }
}

// Everyone has the drawn name, and so has the gathering. It begins and ends with Q, so that an
// avatar's initials are plain.
test "on every screen and in every refusal, a name acts on no other words" (pieces: [Piece; 4]) {
  set_time_limit(5m)
  play(() => {
    name: Text = "Q{pieces.map(it => it.text).join("")} Q"
    (ann, people) = (joined_as(name, "ann"), List.filled_by(5, i => joined_as(name, "guest{i}")))
    id = ann.send(Server.gatherings.create(Plan {
      ..supper_plan(),
      details: Details { title: name, min_turnout: 5 },
      guests: List.filled(3, NewGuest { name: "{name}Q", is_essential: false }),
    }))

    (named_id, own_link_id, bo_id, bo) = (5, 6, 7, people[0])
    :invited(code) = board_of(ann, id).guests[2].standing else panic("it's unused")
    look(bo.open_tab("/join/{code}"))
    for i, person in people {
      _ = person.send(
        if i == 4 { Server.invitations.accept(code) } else { joining_by_group_link(ann, id) }
      )
      person.send(
        Server.answers.set(id, friday, if i == 0 { Answer.could_rearrange } else { :yes })
      )
    }

    bo.send(Server.answers.set(id, saturday, :no))
    for guest_id in [bo_id, bo_id + 1] { ann.send(Server.guests.set_essential(id, guest_id, true)) }
    expect_contained(refusal(ann, Server.fixing.fix(id, friday)))

    organizer = ann.open_tab("/gatherings/{id}")
    look(organizer, [
      css(".ask"),
      "Send the request",
      "Manage this gathering",
      "Delete this gathering",
      "Cancel",
      "Guests",
    ])
    look(organizer, [
      css(".guests li:first-child .ghost"),
      "Cancel",
      css(".guests li:first-child button", text: "Copy their link"),
      css(".guests li:last-child button", text: "Remind"),
      "Remind all who owe answers",
      css(".guests li:first-child button", text: "Already here?"),
      css("[role=option]", showing: "invited as"),
      "Confirm",
    ])

    expect_contained(refusal(ann, Server.asks.send(id, friday, bo_id, "")))
    expect_contained(refusal(ann, Server.reminders.send(id, bo_id)))
    expect_contained(refusal(ann, Server.matching.merge(id, own_link_id, bo_id)))
    expect_contained(refusal(ann, Server.matching.merge(id, named_id, named_id)))

    guest = bo.open_tab("/")
    look(guest, [css(".gathering"), "Yes, I'll be there"])
    expect_contained(refusal(ann, Server.asks.withdraw(id, friday, bo_id)))
    ann.send(Server.fixing.fix(id, friday))
    people[1].send(Server.invitations.leave(id))
    expect_contained(refusal(ann, Server.matching.merge(id, named_id, bo_id + 1)))
    wait(5s)
    look(guest)
    look(organizer, ["Dates"])
    look(signed_in("admin").open_tab("/people"))
  })
}

// The table needs Chromium, which is too slow for drawn names.
test "nor does it in the table of answers" {
  play(() => {
    ann = joined("Ann")
    named = NewGuest { name: "\u{2069}\u{202e}Q", is_essential: true }
    id = ann.send(Server.gatherings.create(Plan { ..supper_plan(), guests: [named] }))
    look(ann.open_tab("/gatherings/{id}?section=answers"))
  })
}
