import calls { ExportCall, Seen }
import server/access_test { Customer }
import server/request_search
import server/scenarios { TestClient, anonymous, wait }
import server/two_worlds
import ./account { joined, signed_in }
import ./answers
import ./asks
import ./cast {
  Party, Supper, al_id, bo_id, board_of, change_details, changing_details, cy_id, di_id, friday,
  gran_id, guest_named, join_by_group_link, joining_by_group_link, march, meg_id,
  nearly_working_supper, saturday, start_party, sunday, supper_plan,
}
import ./dates
import ./fixing
import ./gathering { Details }
import ./gatherings
import ./guests { NewGuest }
import ./invitations
import ./main { play }
import ./matching
import ./people { invited }
import ./overview
import ./reminders

// This fails if a user can see or change what's another's, or use what's only for staff. It finds
// each export by itself.
test "each route keeps users apart" with scenarios {
  set_time_limit(5m)
  access_test.run(play, set_up_users, [
    :shared("/_calls/account/join"),
    :shared("/_calls/reset/*"),
    // An invitation link is meant to work for whoever has it.
    :shared_input("POST /_calls/invitations/preview", "code"),
    :shared_input("POST /_calls/invitations/accept", "code"),
  ])
}

test "a guest, a stranger and an admin are each refused all that's the organizer's" with scenarios {
  play(() => {
    Supper { id, ann, bo, .. } = nearly_working_supper()
    (stranger, admin, before) = (joined("Mal"), signed_in("admin"), board_of(ann, id))
    attempts = [
      Server.dates.add(id, [march(9)]),
      Server.dates.remove(id, friday),
      Server.guests.add(id, NewGuest { name: "Mal", is_essential: true }),
      Server.guests.set_essential(id, bo_id, false),
      Server.guests.remove(id, cy_id),
      Server.matching.merge(id, di_id, cy_id),
      Server.invitations.replace_group_link(id),
      Server.asks.send(id, friday, bo_id, ""),
      Server.asks.withdraw(id, friday, bo_id),
      Server.reminders.send(id, cy_id),
      Server.fixing.fix(id, friday),
      Server.fixing.reopen(id, friday),
      Server.gatherings.delete(id, Seen.of(none)),
    ]
    for attempt in attempts {
      expect bo.send(attempt) fails e and e.message == "Only the organizer can do that."
      expect stranger.send(attempt) fails e and e.kind is :not_found
      expect admin.send(attempt) fails e and e.kind is :not_found
    }

    expect bo.send(Server.reminders.send_to_all(id)) fails e and e.kind is :forbidden
    expect stranger.send(Server.reminders.send_to_all(id)) fails e and e.kind is :not_found
    expect admin.send(Server.overview.show(id)) fails e and e.kind is :not_found
    expect board_of(ann, id) == before
  })
}

// Each of the next tests plays a scene twice, changing only a secret, and fails if any route then
// sends an outsider something different.
test "only staff can tell what a member's email address is" with scenarios {
  set_time_limit(5m)
  two_worlds.run(play, worlds => {
    (admin, (bo, _)) = (signed_in("admin"), invited("bo"))
    _ = start_own_supper(bo)
    _ = worlds.secretly_either(
      owner: admin,
      outsiders: [bo, anonymous()],
      () => admin.post_call(Server.people.invite("Ann", "ann@example.com", :member)),
      () => admin.post_call(Server.people.invite("Ann", "amy@example.com", :member)),
    )
  })
}

test "a guest can't tell who is essential, who was asked or reminded, or another's no from an offer"
    with scenarios {
  set_time_limit(10m)
  (delay, except) = when_to_look()
  two_worlds.run(play, except: except, worlds => {
    Supper { id, ann, cy, di, .. } = nearly_working_supper()
    _ = start_own_supper(cy)
    _ = worlds.secretly(owner: ann, outsiders: [cy], () => {
      ann.send(Server.asks.send(id, friday, bo_id, "Please?"))
      ann.send(Server.reminders.send(id, di_id))
      wait(delay)
      di.send(Server.answers.set(id, friday, :no))
      ann.send(Server.guests.set_essential(id, cy_id, true))
      ann.post_call(Server.guests.set_essential(id, di_id, true))
    })
  })
}

test "a guest can't tell the turnout needed, who has joined or how another replied" with scenarios {
  set_time_limit(10m)
  (delay, except) = when_to_look()
  two_worlds.run(play, except: except, worlds => {
    Supper { id, ann, bo, cy, .. } = nearly_working_supper()
    _ = start_own_supper(cy)
    ann.send(Server.asks.send(id, friday, bo_id, ""))
    (ed, joining) = (joined("Ed"), joining_by_group_link(ann, id))
    _ = worlds.secretly(owner: ann, outsiders: [cy], () => {
      bo.send(Server.asks.reply(id, friday, false, "I'm in hospital."))
      _ = ed.send(joining)
      wait(delay)
      ann.post_call(raising_the_turnout(id))
    })
  })
}

test "a reminder reads the same whoever else got one, and whatever the stars and the turnout"
    with scenarios {
  set_time_limit(10m)
  two_worlds.run(play, except: reply_at_random, worlds => {
    Supper { id, ann, cy, .. } = nearly_working_supper()
    _ = start_own_supper(cy)
    try_to_organize(cy, id)
    _ = worlds.secretly_either(
      owner: ann,
      outsiders: [cy],
      () => ann.post_call(Server.reminders.send_to_all(id)),
      () => {
        ann.send(Server.guests.set_essential(id, cy_id, true))
        _ = ann.send(raising_the_turnout(id))
        ann.post_call(Server.reminders.send(id, cy_id))
      },
    )
  })
}

// Whoever has Gran's link is meant to find that it no longer works, so it goes in both worlds.
test "no guest can tell who a named guest turned out to be, not even the one who was picked"
    with scenarios {
  set_time_limit(10m)
  two_worlds.run(play, worlds => {
    Party { id, oz, meg, al, .. } = start_party()
    for outsider in [copy meg, copy al] {
      _ = start_own_supper(outsider)
      try_to_organize(outsider, id)
    }

    _ = worlds.secretly_either(
      owner: oz,
      outsiders: [meg, al],
      () => oz.post_call(Server.matching.merge(id, gran_id, meg_id)),
      () => oz.post_call(Server.matching.merge(id, gran_id, al_id)),
    )
  })
}

test "neither a link nor having once been a guest shows the dates or the answers" with scenarios {
  set_time_limit(10m)
  (delay, except) = when_to_look()
  two_worlds.run(
    play,
    worlds => {
      Supper { id, ann, bo, di, .. } = nearly_working_supper()
      stranger = joined("Mal")
      _ = start_own_supper(stranger)
      _ = stranger.send(Server.invitations.preview(board_of(ann, id).group_code))
      di.send(Server.invitations.leave(id))
      for outsider in [copy stranger, copy di] { try_to_organize(outsider, id) }
      _ = worlds.secretly(owner: ann, outsiders: [stranger, di], () => {
        ann.send(Server.dates.add(id, [march(9)]))
        bo.send(Server.answers.set(id, friday, :yes))
        reply = ann.post_call(Server.fixing.fix(id, friday))
        wait(delay)
        reply
      })
    },
    except: except + ["POST /_calls/invitations/accept"],
  )  // Joining is meant to show them.
}

test "no request breaks a rule or panics" (seed: request_search.Seed) with scenarios {
  set_time_limit(5m)
  request_search.run(play, seed, set_up_users)
}

// How long after a secret the outsiders look, and which writes they leave out. They look at once,
// and also when the mail's pauses have ended. Until then a queue draws from the simulation's one
// stream of random numbers, so a new id or cookie would differ between the worlds with no leak.
fn when_to_look() -> (Duration, List<Str>) {
  if each(true, false) { (0s, reply_at_random) } else { (30m, []) }
}

const reply_at_random: List<Str> = [
  "POST /_calls/gatherings/create",
  "POST /_calls/account/sign_in",
]

// The tests above can't make up a date, so they copy these calls.
fn start_own_supper(organizer: TestClient) -> Text {
  id = organizer.send(Server.gatherings.create(supper_plan(1)))
  organizer.send(Server.dates.add(id, [march(5), march(6, 19)]))
  id
}

// Nor can they make up the arguments of these.
fn try_to_organize(outsider: TestClient, id: Str) {
  _ = outsider.post_call(Server.asks.send(id, friday, bo_id, ""))
  _ = outsider.post_call(Server.reminders.send(id, bo_id))
  _ = outsider.post_call(Server.matching.merge(id, di_id, bo_id))
  _ = outsider.post_call(Server.fixing.reopen(id, friday))
  _ = outsider.post_call(Server.gatherings.delete(id, Seen.of(none)))
  _ = outsider.post_call(raising_the_turnout(id))
}

fn raising_the_turnout(id: Str) -> ExportCall<Details> {
  changing_details(id, supper_plan().details, it => { it.min_turnout = 3 })
}

// Takes a gathering through each stage, and leaves it with a date that works and a waiting request.
fn plan_together(organizer: TestClient, guest: TestClient, onlooker: TestClient) {
  organizer.send(Server.gatherings.delete(start_own_supper(organizer), Seen.of(none)))
  id = start_own_supper(organizer)
  change_details(organizer, id, it => {
    it.note = "Come hungry."
    it.answer_by = march(3).day
  })

  join_by_group_link([guest, onlooker], organizer, id)
  organizer.send(Server.guests.add(id, NewGuest { name: "Gran", is_essential: false }))
  organizer.send(Server.guests.remove(id, guest_named(organizer, id, "Gran").id))
  guest_id = board_of(organizer, id).guests[0].id
  organizer.send(Server.guests.add(id, NewGuest { name: "Gran", is_essential: false }))
  organizer.send(Server.matching.merge(id, guest_named(organizer, id, "Gran").id, guest_id))
  organizer.send(Server.guests.set_essential(id, guest_id, true))
  organizer.send(Server.reminders.send(id, guest_id))
  _ = organizer.send(Server.reminders.send_to_all(id))
  for date_id in [friday, saturday, sunday] {
    guest.send(Server.answers.set(id, date_id, :could_rearrange))
    organizer.send(Server.asks.send(id, date_id, guest_id, ""))
  }

  guest.send(Server.asks.reply(id, friday, true, ""))
  organizer.send(Server.asks.withdraw(id, sunday, guest_id))
  organizer.send(Server.fixing.fix(id, friday))
  organizer.send(Server.fixing.reopen(id, friday))
}

// What staff may use comes after `except`, so that a route that's added later has to refuse them.
const only_for_admins = """
  /_calls/people/* except /_calls/people/list /_calls/people/invite /_calls/people/withdraw
  /_calls/people/set_disabled
  """

// This is called for each of two users, on one server. The tests learn how to call each export
// from the calls that it makes.
fn set_up_users(name: Str) -> Customer {
  (user, signed_out, admin) = (joined(name), joined("old-{name}"), signed_in("admin"))
  expect signed_out.post("/_calls/sign_out", "").status() == 204
  ((clerk, _), (leaver, leaver_id)) =
    (invited("clerk-{name}", :staff), invited("left-{name}", :staff))
  guest = joined("guest-{name}")
  plan_together(user, guest, leaver)
  Customer {
    people: [user, guest],
    staff: [copy admin, copy clerk],
    staff_only: ["/_calls/people/*"],
    refused: [(signed_out, "/_calls/account/my_name"), (clerk, only_for_admins)],
    leavers: [(leaver, admin.new_call(Server.people.set_disabled(leaver_id, true)))],
  }
}
