// What the scenes share, apart from accounts (account.tests) and reading mail (mailbag.tests). Each
// scene begins on Monday, March 1, 2027, just after 09:00 UTC.
import calls { Edit, ExportCall }
import test_tabs { BrowserTab }
import time
import server/scenarios { TestClient, wait }
import ./account { joined }
import ./answers
import ./asks
import ./board { Board, GuestReport }
import ./fixing
import ./gathering { Answer, Details, Slot, Turnout }
import ./gatherings { Plan }
import ./guests { NewGuest }
import ./home
import ./invitations
import ./overview
import ./reminders

// ## Gatherings to start from

// The ids of a supper's dates, which are March 5, 6 and 7.
pub const friday = 1
pub const saturday = 2
pub const sunday = 3

// The ids of their places on its guest list.
pub const bo_id = 4
pub const cy_id = 5
pub const di_id = 6

pub fn march(day: Int, hour: Int? = none) -> Slot {
  starts = hour.map(it => time.TimeOfDay.of(it, 0, 0) else panic("no such hour"))
  Slot { day: time.Date.of(2027, 3, day) else panic("no such day"), starts }
}

pub fn supper_plan(min_turnout: Turnout = 2) -> Plan {
  Plan {
    details: Details { title: "Supper", place: "Ann's flat", min_turnout },
    time_zone: "UTC",
    slots: [march(5), march(6, 19), march(7)],
  }
}

pub data Supper { id: Text, ann: TestClient, bo: TestClient, cy: TestClient, di: TestClient }

// Ann organizes a supper that needs two guests. Bo, Cy and Di have joined, and Bo is essential.
pub fn start_supper() -> Supper {
  (ann, bo, cy, di) = (joined("Ann"), joined("Bo"), joined("Cy"), joined("Di"))
  id = ann.send(Server.gatherings.create(supper_plan()))
  join_by_group_link([bo, cy, di], ann, id)
  ann.send(Server.guests.set_essential(id, bo_id, true))
  Supper { id, ann, bo, cy, di }
}

// Cy says yes to Friday, and Bo and Di could rearrange. Only Bo can rescue it, being essential.
pub fn nearly_working_supper() -> Supper {
  supper = start_supper()
  supper.cy.send(Server.answers.set(supper.id, friday, :yes))
  supper.bo.send(Server.answers.set(supper.id, friday, :could_rearrange))
  supper.di.send(Server.answers.set(supper.id, friday, :could_rearrange))
  supper
}

// Bo has rearranged, so Friday just works.
pub fn working_supper() -> Supper {
  supper = nearly_working_supper()
  supper.bo.send(Server.answers.set(supper.id, friday, :yes))
  supper
}

// Nobody is essential, and Ed has joined and left. Ann asked Bo and Di about Friday, Bo agreed, and
// she fixed it an hour ago.
pub fn fixed_supper() -> Supper {
  supper = nearly_working_supper()
  (id, ann, ed) = (supper.id, supper.ann, joined("Ed"))
  join_by_group_link([ed], ann, id)
  ed.send(Server.invitations.leave(id))
  ann.send(Server.guests.set_essential(id, bo_id, false))
  for guest_id in [bo_id, di_id] { ann.send(Server.asks.send(id, friday, guest_id, "")) }
  supper.bo.send(Server.asks.reply(id, friday, true, "I need a lift"))
  ann.send(Server.fixing.fix(id, friday))
  wait(1h)
  supper
}

pub data Reunion {
  id: Text,
  oz: TestClient,
  eve: TestClient,
  al: TestClient,
  bea: TestClient,
  cal: TestClient,
}

pub fn april(day: Int) -> Slot {
  Slot { day: time.Date.of(2027, 4, day) else panic("no such day") }
}

// Oz organizes a reunion in Berlin that needs three guests. Eve, Al, Bea and Cal have joined, and
// Eve is essential. Its dates are the first days of April, and each one's id is its day.
pub fn start_reunion(date_count: Int = 3) -> Reunion {
  (oz, eve, al) = (joined("Oz"), joined("Eve"), joined("Al"))
  (bea, cal) = (joined("Bea"), joined("Cal"))
  id = oz.send(Server.gatherings.create(Plan {
    details: Details { title: "Reunion", min_turnout: 3 },
    time_zone: "Europe/Berlin",
    slots: List.filled_by(date_count, i => april(i + 1)),
  }))

  join_by_group_link([eve, al, bea, cal], oz, id)
  oz.send(Server.guests.set_essential(id, guest_named(oz, id, "Eve").id, true))
  Reunion { id, oz, eve, al, bea, cal }
}

pub data Party { id: Text, oz: TestClient, meg: TestClient, al: TestClient, bea: TestClient }

// The ids of the places on a party's guest list.
pub const gran_id = 4
pub const uncle_id = 5
pub const meg_id = 6
pub const al_id = 7
pub const bea_id = 8

// Oz's party needs three guests, and has a supper's dates. He has named Gran, who is essential, and
// Uncle Bo, and neither link has been used. Meg, Al and Bea have joined by the group link. Al and
// Bea say yes to every date, and Meg says yes, could rearrange and no.
pub fn start_party() -> Party {
  (oz, meg, al, bea) = (joined("Oz"), joined("Meg"), joined("Al"), joined("Bea"))
  id = oz.send(Server.gatherings.create(party_plan()))
  join_by_group_link([meg, al, bea], oz, id)
  for (date_id, answer) in [(friday, Answer.yes), (saturday, :could_rearrange), (sunday, :no)] {
    meg.send(Server.answers.set(id, date_id, answer))
    for guest in [copy al, copy bea] { guest.send(Server.answers.set(id, date_id, :yes)) }
  }

  Party { id, oz, meg, al, bea }
}

pub fn party_plan() -> Plan {
  Plan {
    ..supper_plan(),
    details: Details { title: "Party", min_turnout: 3 },
    guests: [
      NewGuest { name: "Gran", is_essential: true },
      NewGuest { name: "Uncle Bo", is_essential: false },
    ],
  }
}

// ## Steps

pub fn join_by_group_link(people: [TestClient], organizer: TestClient, id: Str) {
  joining = joining_by_group_link(organizer, id)
  for person in people { _ = person.send(joining) }
}

// The call that does that, for a scene that sends it later or has it refused.
pub fn joining_by_group_link(organizer: TestClient, id: Str) -> ExportCall<Text> {
  Server.invitations.accept(board_of(organizer, id).group_code)
}

pub fn change_details(organizer: TestClient, id: Str, change: fn(edit Details)) {
  _ = organizer.send(changing_details(id, board_of(organizer, id).details, change))
}

// The call that does that, from a form that began with `shown`.
pub fn changing_details(id: Str, shown: Details, change: fn(edit Details)) -> ExportCall<Details> {
  var wanted = copy shown
  change(edit wanted)
  Server.gatherings.update(id, Edit.of(shown, wanted))
}

// Reminds one guest, and returns the refusal or "".
pub fn reminding(organizer: TestClient, id: Str, name: Str) -> Text {
  refusal(organizer, Server.reminders.send(id, guest_named(organizer, id, name).id))
}

// What the person is told when the call is refused, or "" if it isn't.
pub fn refusal<T: Owned>(person: TestClient, call: ExportCall<T>) -> Text {
  _ = person.send(call) catch error { return error.message }
  ""
}

// ## What people see

pub fn board_of(organizer: TestClient, id: Str) -> Board {
  organizer.send(Server.overview.show(id)).board else panic("not the organizer")
}

pub fn guest_named(organizer: TestClient, id: Str, name: Str) -> GuestReport {
  board_of(organizer, id).guests.first_where(it => it.name == name) else panic("not on the list")
}

pub fn personal_code(organizer: TestClient, id: Str, name: Str) -> Text {
  :invited(code) = guest_named(organizer, id, name).standing else panic("they've joined")
  code
}

// The code in the invitation link that was last copied.
pub fn copied_code(tab: BrowserTab) -> Text {
  link = tab.copied() else panic("nothing was copied")
  link.cut_text("/join/").1 else panic("that isn't an invitation")
}

// How many answers a person's reminder says that they owe, which is the same on both screens.
pub fn reminder_of(person: TestClient, id: Str) -> Int? {
  shown = person.send(Server.overview.show(id)).reminded_to_answer
  expect person.send(Server.home.list()).map(it => it.reminded_to_answer) == [shown]
  shown
}

// The subject of a reminder's mail.
pub const waiting_for_you = "The organizer is waiting for your answers"
