// These tests break each rule in `State.rules` on purpose. The mutations never do, so nothing else
// would notice if a rule were weakened or removed.
import time
import ./gathering {
  Ask, Candidate, Deadline, Details, Duty, Guest, PersonalLink, Reminder, Reply, Seat, Slot,
}

const friday = 1
const bo = 2
const cy = 3

// Ann's supper needs one guest. Bo is essential and could rearrange, and Cy hasn't joined yet.
fn supper() -> Gathering {
  var sample = Gathering {
    organizer_id: "ann",
    group_code: "code",
    details: Details { title: "Supper", min_turnout: 1 },
    last_id: cy,
  }

  sample.dates[friday] = Candidate {
    slot: Slot { day: time.date(Moment.epoch()) },
    passes_at: Moment.epoch() + 24h,
  }

  sample.guests[bo] = Guest { name: "Bo", seat: :joined("bo"), is_essential: true }
  sample.guests[bo].answers[friday] = :could_rearrange
  sample.guests[cy] = Guest { name: "Cy", seat: :invited }
  sample
}

fn passes_rules(
  before: State,
  after: State,
  user_id: Str,
  role: Int = 0,
  now: Moment = Moment.epoch(),
) -> Bool {
  var tx = saved_state.fake_tx(user_id, now, role)
  saved_state.run_rules(before, after, edit tx)
  tx.broken_rule is none
}

fn holding(saved: Gathering) -> State {
  var current = State {}
  current.save("1", saved)
  current
}

fn is_allowed(user_id: Str, make_edit: fn(edit Gathering)) -> Bool {
  is_allowed_from(supper(), user_id, make_edit)
}

fn is_allowed_from(saved: Gathering, user_id: Str, make_edit: fn(edit Gathering)) -> Bool {
  var edited = copy saved
  make_edit(edit edited)
  passes_rules(holding(saved), holding(edited), user_id)
}

fn remove_friday(edit sample: Gathering) {
  sample.dates.swap_remove(friday)
  for _, edit guest in sample.guests { guest.answers.swap_remove(friday) }
}

fn bo_leaves(edit sample: Gathering) {
  sample.guests[bo].seat = :left("bo")
  sample.guests[bo].answers.clear()
}

fn add_guest(edit sample: Gathering, seat: Seat, link: PersonalLink? = none) {
  id = sample.new_id()
  sample.guests[id] = Guest { name: "Di", seat, link }
}

test "only staff can set someone else's name" {
  var named = State {}
  named.names.put("ann", "Ann")
  expect passes_rules(State {}, named, "ann")
  expect not passes_rules(State {}, named, "bo")
  expect passes_rules(State {}, named, "bo", Role.staff.rank())
}

test "only guests change their own answers" {
  expect is_allowed("bo", it => { it.guests[bo].answers[friday] = :yes })
  other = each("ann", "mal", "")
  expect not is_allowed(other, it => { it.guests[bo].answers[friday] = :yes })
  expect not is_allowed(other, it => it.guests[bo].answers.clear())
  expect not is_allowed(other, it => { it.guests[cy].answers[friday] = :yes })
}

// Other rules refuse these too, so only a direct call would notice if this one stopped.
test "the rule on answers refuses a planted or an erased one by itself" {
  var edited = supper()
  if each(true, false) {
    edited.guests[bo].answers[9] = :yes
  } else {
    edited.guests[bo].answers.clear()
  }

  expect not rules.keeps_others_answers(supper(), edited, "ann")
}

test "a yes or a request can't be planted for a date that's added later" {
  user_id = each("ann", "bo", "mal")
  expect not is_allowed(user_id, it => { it.guests[bo].answers[9] = :yes })
  ask = Ask { note: "", sent_at: Moment.epoch() }
  expect not is_allowed(user_id, it => { it.guests[bo].asks[9] = ask })
}

test "a date that's removed leaves no answers behind" {
  expect is_allowed("ann", remove_friday)
  expect not is_allowed("ann", it => it.dates.clear())
}

test "a date is never moved" {
  expect not is_allowed("ann", it => { it.dates[friday].slot.starts = time.TimeOfDay.of(9, 0, 0) })
  expect not is_allowed("ann", it => { it.time_zone = "Asia/Tokyo" })
}

test "no id is used twice" {
  expect not is_allowed(each("ann", "bo", "mal"), it => { it.last_id = 0 })

  (date, guest) = (supper().dates[friday], supper().guests[cy])
  id = each(friday, cy, cy + 1, cy + 2)
  cleared = Gathering { ..supper(), dates: Map(), guests: Map() }
  expect is_allowed_from(cleared, "ann", it => {
    it.last_id = cy + 1
    if each(true, false) { it.dates[id] = date } else { it.guests[id] = guest }
  }) == (id == cy + 1)
}

test "nobody but the organizer can use up the ids" {
  expect not is_allowed(each("bo", "mal"), it => { it.last_id += 1 })
  expect not is_allowed("mal", it => {
    it.last_id = Int.max_value() - 1
    add_guest(edit it, :joined("mal"))
  })

  expect not is_allowed_from(Gathering { ..supper(), last_id: bo }, "mal", it => {
    it.last_id = cy
  })
}

test "nobody renames another guest or changes a personal link" {
  user_id = each("ann", "bo", "mal", "")
  expect is_allowed(user_id, it => { it.guests[bo].name = "Gran" }) == (user_id == "bo")
  expect not is_allowed(user_id, it => { it.guests[cy].name = "Gran" })
  link = PersonalLink { name: "Cy", code: "known" }
  expect not is_allowed(user_id, it => { it.guests[cy].link = link })
}

test "nobody joins or leaves for someone else" {
  expect is_allowed("cy", it => { it.guests[cy].seat = :joined("cy") })
  expect is_allowed("bo", bo_leaves)
  expect not is_allowed("ann", it => { it.guests[cy].seat = :joined("cy") })
  seat: Seat = each(:joined("ann"), :left("bo"), :invited)
  expect not is_allowed("ann", it => { it.guests[bo].seat = seat })
}

test "nobody takes a second place, even after leaving the first" {
  expect is_allowed("di", it => add_guest(edit it, :joined("di")))
  expect not is_allowed("bo", it => add_guest(edit it, :joined("bo")))
  expect not is_allowed("bo", it => { it.guests[cy].seat = :joined("bo") })
  expect not is_allowed("ann", it => for _ in 0..2 { add_guest(edit it, :joined("ann")) })
  expect not is_allowed("bo", it => {
    bo_leaves(edit it)
    add_guest(edit it, :joined("bo"))
  })
}

test "the organizer takes no place that's kept for a guest" {
  expect is_allowed("ann", it => add_guest(edit it, :joined("ann")))
  expect not is_allowed("ann", it => { it.guests[cy].seat = :joined("ann") })
  link = PersonalLink { name: "Di", code: "for-di" }
  expect not is_allowed("ann", it => add_guest(edit it, :joined("ann"), link))
}

fn say_cy_is_bo(edit sample: Gathering) {
  sample.guests.swap_remove(cy)
  sample.guests[bo].matched_to = ["Cy"]
}

test "only the organizer says who a named guest is, and that place then goes" {
  user_id = each("ann", "bo", "mal", "")
  expect is_allowed(user_id, say_cy_is_bo) == (user_id == "ann")
  expect not is_allowed(user_id, it => { it.guests[bo].matched_to = ["Cy"] })
  expect not is_allowed(user_id, it => {
    say_cy_is_bo(edit it)
    it.guests[bo].matched_to = ["Gran"]
  })

  expect not is_allowed("di", it => {
    add_guest(edit it, :joined("di"))
    it.guests[cy + 1].matched_to = ["Cy"]
  })

  var sample = supper()
  say_cy_is_bo(edit sample)
  expect not is_allowed_from(sample, user_id, it => { it.guests[bo].matched_to = [] })
}

test "a second match adds its name after the first" {
  var sample = supper()
  sample.guests[bo].matched_to = ["Gran"]
  names: List<Text> = each(["Gran", "Cy"], ["Cy"], ["Cy", "Gran"], ["Cy", "Cy"], [])
  expect is_allowed_from(sample, "ann", it => {
    it.guests.swap_remove(cy)
    it.guests[bo].matched_to = names
  }) == (names == ["Gran", "Cy"])
}

test "a match is of an unused place with another guest who has joined" {
  var sample = unanswered_supper()
  if each(true, false) {
    sample.guests[bo].seat = each(:joined("ann"), :left("bo"), :invited)
  } else {
    sample.guests[cy].seat = each(:joined("cy"), :left("cy"))
  }

  expect not is_allowed_from(sample, "ann", say_cy_is_bo)
}

test "a match loses no star, and makes up none" {
  var sample = supper()
  (bos_star, cys_star, merged_star) = (each(true, false), each(true, false), each(true, false))
  sample.guests[bo].is_essential = bos_star
  sample.guests[cy].is_essential = cys_star
  expect is_allowed_from(sample, "ann", it => {
    say_cy_is_bo(edit it)
    it.guests[bo].is_essential = merged_star
  }) == (merged_star == (bos_star or cys_star))
}

// The organizer could withdraw this request or end this reminder, but not as part of a match.
test "a match costs the picked guest no request and no reminder" {
  var sample = supper()
  sample.guests[bo].asks[friday] = Ask { note: "", sent_at: Moment.epoch() }
  remind(edit sample, "bo")
  expect is_allowed_from(sample, "ann", say_cy_is_bo)
  expect not is_allowed_from(sample, "ann", it => {
    say_cy_is_bo(edit it)
    if each(true, false) { it.guests[bo].asks.clear() } else { it.dismiss_reminder("bo") }
  })
}

test "a guest who has left keeps no answer and no request" {
  expect not is_allowed("bo", it => { it.guests[bo].seat = :left("bo") })

  var sample = supper()
  bo_leaves(edit sample)
  expect not is_allowed_from(sample, "bo", it => { it.guests[bo].answers[friday] = :yes })

  sample = supper()
  sample.guests[bo].asks[friday] = Ask { note: "", sent_at: Moment.epoch() }
  expect not is_allowed_from(sample, "bo", bo_leaves)
}

test "the fixed date stays on the list until it's reopened" {
  fixed = Gathering { ..supper(), fixed_date_id: friday }
  expect not is_allowed_from(fixed, "ann", remove_friday)
  expect is_allowed_from(fixed, "ann", it => { it.fixed_date_id = none })
}

test "only the organizer changes the plan" {
  user_id = each("ann", "bo")
  may = user_id == "ann"
  expect is_allowed(user_id, it => { it.details.min_turnout = 2 }) == may
  expect is_allowed(user_id, it => { it.guests[bo].is_essential = false }) == may
  expect is_allowed(user_id, it => it.guests.retain((id, _) => id != cy)) == may
  expect is_allowed(user_id, remove_friday) == may
  expect is_allowed_from(supper().emptied(), user_id, it => { it.time_zone = "Asia/Tokyo" }) == may
  expect is_allowed(user_id, it => { it.group_code = "known" }) == may
  expect is_allowed(user_id, it => add_guest(edit it, :invited)) == may
}

test "nobody joins as an essential guest" {
  expect not is_allowed("di", it => {
    add_guest(edit it, :joined("di"))
    it.guests[cy + 1].is_essential = true
  })
}

test "a guest who said no isn't asked, and a reply can't make up or reword its request" {
  ask = Ask { note: "Please?", sent_at: Moment.epoch() }
  var sample = supper()
  sample.guests[bo].answers[friday] = :no
  expect not is_allowed_from(sample, "ann", it => { it.guests[bo].asks[friday] = ask })

  replied = Ask { ..ask, reply: Reply { is_yes: false, note: "", sent_at: Moment.epoch() } }
  expect not is_allowed_from(sample, "bo", it => { it.guests[bo].asks[friday] = replied })
  sample.guests[bo].asks[friday] = Ask { ..ask, note: "No pressure." }
  expect not is_allowed_from(sample, "bo", it => { it.guests[bo].asks[friday] = replied })
}

test "the organizer asks a rescuer, who alone replies" {
  ask = Ask { note: "", sent_at: Moment.epoch() }
  expect is_allowed("ann", it => { it.guests[bo].asks[friday] = ask })
  expect not is_allowed("bo", it => { it.guests[bo].asks[friday] = ask })
  expect not is_allowed("ann", it => { it.guests[cy].asks[friday] = ask })

  var sample = supper()
  sample.guests[bo].asks[friday] = ask
  asked = holding(sample)
  sample.guests[bo].asks[friday].reply = Reply { is_yes: true, note: "", sent_at: Moment.epoch() }
  expect passes_rules(asked, holding(sample), "bo")
  expect not passes_rules(asked, holding(sample), "ann")
  expect not passes_rules(asked, holding(supper()), "cy")
}

test "no answer, request or reply is dropped" {
  expect not is_allowed("bo", it => it.guests[bo].answers.clear())

  user_id = each("ann", "bo")
  var sample = supper()
  sample.guests[bo].asks[friday] = Ask { note: "", sent_at: Moment.epoch() }
  expect is_allowed_from(sample, user_id, it => it.guests[bo].asks.clear()) == (user_id == "ann")
  sample.guests[bo].asks[friday].reply = Reply { is_yes: false, note: "", sent_at: Moment.epoch() }
  expect not is_allowed_from(sample, user_id, it => it.guests[bo].asks.clear())
}

test "a date is fixed only while it works, before it has passed, and by the organizer" {
  expect not is_allowed("ann", it => { it.fixed_date_id = friday })

  var working = supper()
  working.guests[bo].answers[friday] = :yes
  (open, fixed) = (holding(working), holding(Gathering { ..working, fixed_date_id: friday }))
  expect passes_rules(open, fixed, "ann")
  expect not passes_rules(open, fixed, "ann", now: Moment.epoch() + 24h)
  expect not passes_rules(open, fixed, "bo") and not passes_rules(fixed, open, "bo")
}

test "only the organizer starts or deletes a gathering" {
  user_id = each("ann", "bo")
  blank = holding(supper().emptied())
  expect passes_rules(State {}, blank, user_id) == (user_id == "ann")
  expect passes_rules(blank, State {}, user_id) == (user_id == "ann")
  expect not is_allowed(user_id, it => { it.organizer_id = "bo" })
}

// Bo has yet to answer.
fn unanswered_supper() -> Gathering {
  var sample = supper()
  sample.guests[bo].answers.clear()
  sample
}

fn remind(edit sample: Gathering, user_id: Str, sent_at: Moment = Moment.epoch()) {
  sample.reminders[user_id] = Reminder { sent_at, date_ids: [friday] }
}

test "the organizer reminds a guest who owes an answer" {
  user_id = each("ann", "bo", "mal", "")
  expect is_allowed_from(unanswered_supper(), user_id, it => remind(edit it, "bo"))
    == (user_id == "ann")

  var sample = unanswered_supper()
  add_guest(edit sample, :joined("ann"))
  expect not is_allowed_from(sample, "ann", it => remind(edit it, each("ann", "cy")))

  match each("answered", "left", "fixed", "passed") {
    "answered" => sample.guests[bo].answers[friday] = :could_rearrange
    "left" => bo_leaves(edit sample)
    "fixed" => sample.fixed_date_id = friday
    else => sample.dates[friday].passes_at = Moment.epoch()
  }

  expect not is_allowed_from(sample, "ann", it => remind(edit it, "bo"))
}

test "nobody is reminded twice within 24 hours, and no reminder is forgotten or backdated" {
  var sample = unanswered_supper()
  expect not is_allowed_from(sample, "ann", it => remind(edit it, "bo", Moment.epoch() - 24h))

  gap = each(24h - 1ms, 24h)
  remind(edit sample, "bo", Moment.epoch() - gap)
  expect is_allowed_from(sample, "ann", it => remind(edit it, "bo")) == (gap == 24h)
  expect not is_allowed_from(sample, each("ann", "bo"), it => it.reminders.clear())
}

test "a reminder changes nothing else, and isn't reworded" {
  var sample = unanswered_supper()
  expect not is_allowed_from(sample, "ann", it => {
    remind(edit it, "bo")
    it.guests[bo].is_essential = false
  })

  remind(edit sample, "bo")
  user_id = each("ann", "bo", "mal")
  expect not is_allowed_from(sample, user_id, it => it.reminders["bo"].date_ids.push(9))
  expect is_allowed_from(sample, user_id, it => it.dismiss_reminder("bo")) == (user_id == "ann")
  expect is_allowed_from(sample, "bo", it => {
    bo_leaves(edit it)
    it.dismiss_reminder("bo")
  })
}

// Its answer-by day reminds after an hour, and ends after two.
fn supper_with_day(next: Duty) -> Gathering {
  var sample = unanswered_supper()
  sample.details.answer_by = time.date(Moment.epoch())
  sample.deadline = Deadline { reminds_at: Moment.epoch() + 1h, ends_at: Moment.epoch() + 2h, next }
  sample
}

test "the answer-by day reminds once, between its hour and its end" {
  (user_id, elapsed) = (each("", "bo"), each(1h - 1ms, 1h, 2h - 1ms, 2h))
  (from, to) = (each(Duty.remind, :report), each(Duty.remind, :report, :nothing))
  var reminded = supper_with_day(to)
  now = Moment.epoch() + elapsed
  remind(edit reminded, "bo", now)
  expect passes_rules(holding(supper_with_day(from)), holding(reminded), user_id, now: now)
    == (user_id == "" and 1h <= elapsed < 2h and from is :remind and to is :report)
}

test "an answer-by day does each duty once, and nothing else" {
  (waiting, ended) = (holding(supper_with_day(:report)), holding(supper_with_day(:nothing)))
  (user_id, now) = (each("", "ann", "bo"), Moment.epoch() + 2h)
  expect passes_rules(waiting, ended, user_id, now: now) == (user_id == "")
  expect not passes_rules(waiting, ended, user_id, now: now - 1ms)
  expect not passes_rules(ended, waiting, user_id, now: now)

  // Clearing the day is for the organizer, and has to clear its deadline too.
  expect passes_rules(waiting, holding(unanswered_supper()), user_id) == (user_id == "ann")
  expect not is_allowed_from(supper_with_day(:remind), user_id, it => {
    it.details.answer_by = none
  })

  var closed = supper_with_day(:nothing)
  closed.guests[bo].answers[friday] = :no
  expect not rules.keeps_deadline(supper_with_day(:report), closed, "", now)
}
